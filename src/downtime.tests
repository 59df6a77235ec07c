test "a phone is down once it has sent its last message" {
  var downtime = Downtime { sends_left: Map.of_pairs([(1, 2)]) }
  expect downtime.allows_send(:phone(1)) and not downtime.is_down(:phone(1), 0)
  expect downtime.allows_send(:phone(1)) and downtime.is_down(:phone(1), 0)
  expect not downtime.allows_send(:phone(1))
  expect downtime.allows_send(:phone(0)) and downtime.allows_send(:collector(1))
}

test "a collector is down only during its outage" {
  downtime = Downtime { outages: Map.of_pairs([(1, Outage { from: 10, until: 20 })]) }
  expect [9, 10, 19, 20].map(tick => downtime.is_down(:collector(1), tick))
    == [false, true, true, false]
  expect not downtime.is_down(:collector(0), 15) and not downtime.is_down(:phone(1), 15)
}

test "phones drop out before, between and after their shares" {
  var rng = random.new(1)
  setup = Setup { phones: 50, collectors: 3, minimum: 3 }
  downtime = Downtime.draw(Risks { dropouts: 100 }, setup, edit rng)
  expect downtime.dropouts().size == 50 and downtime.outages.is_empty()
  expect Set.of(downtime.sends_left.values()) == Set.of([0, 1, 2, 3])
}

test "dropouts and outages each happen as often as asked" {
  var rng = random.new(1)
  setup = Setup { phones: 10_000, collectors: 10_000, minimum: 3 }
  downtime = Downtime.draw(Risks { dropouts: 15, outages: 65 }, setup, edit rng)
  expect 1350 <= downtime.dropouts().size <= 1650
  expect 6350 <= downtime.outages.size <= 6650
}

test "an outage starts at any tick, and ends with its round at the latest" {
  var rng = random.new(1)
  setup = Setup { phones: 1, collectors: 2000, minimum: 3 }
  outages = Downtime.draw(Risks { outages: 100 }, setup, edit rng).outages.values()
  expect outages.all(outage => 0 <= outage.from < outage.until <= 100)
  expect Set.of(outages.map(outage => outage.from)).size == 100
}

test "a staged outage replaces its collector's own, and changes nothing else" (seed: Int) {
  var rng = random.new(seed), staged_rng = random.new(seed)
  setup = Setup { phones: 6, collectors: 3, minimum: 3 }
  outage = Outage { from: 45, until: 100 }
  risks = Risks { dropouts: 50, outages: 50 }
  staged_risks = Risks { ..risks, staged: Map.of_pairs([(1, outage)]) }
  for _ in 0..5 {
    var expected = Downtime.draw(risks, setup, edit rng)
    expected.outages[1] = outage
    staged = Downtime.draw(staged_risks, setup, edit staged_rng)
    expect staged == expected and staged.outages.keys().is_sorted()
  }
}
