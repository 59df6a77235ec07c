import ./shares { Share }

fn new_analyst() -> Analyst {
  Analyst.new(7, Setup { phones: 5, collectors: 2, minimum: 3 })
}

fn Analyst.hear(edit self, collector: Size, contributors: [Size], sum: Share?, round: Size = 7) {
  verdict = Verdict { contributors, sum }
  @receive(Message { round, from: :collector(collector), to: :analyst, body: :verdict(verdict) })
}

test "it asks until it has every sum, and then adds them up" {
  var analyst = new_analyst()
  expect analyst.wake(59).is_empty()
  expect analyst.wake(60).map(message => message.to) == [:collector(0), :collector(1)]

  for _ in 0..2 { analyst.hear(1, [0, 2, 4], modulus - 10) }
  expect analyst.wake(65).map(message => message.to) == [:collector(0)]
  expect analyst.outcome() == :no_verdict([0])

  analyst.hear(0, [0, 2, 4], 100)
  expect analyst.outcome() == :published([0, 2, 4], 90)
}

test "a sum from an earlier round doesn't count" {
  var analyst = new_analyst()
  analyst.hear(0, [0, 2, 4], 100)
  analyst.hear(1, [0, 2, 4], 100, round: 6)
  expect analyst.outcome() == :no_verdict([1])
}

test "one refusal abandons the round" {
  var analyst = new_analyst()
  analyst.hear(1, [0, 2], none)
  expect analyst.outcome() == :too_few([0, 2])
}

test "it publishes nothing for a small group, even if the collectors give sums" {
  var analyst = new_analyst()
  for collector in 0..2 { analyst.hear(collector, [0, 2], 100) }
  expect analyst.outcome() == :too_few([0, 2])
}

test "it doesn't add up sums for different lists" {
  var analyst = new_analyst()
  analyst.hear(0, [0, 2, 4], 100)
  analyst.hear(1, [0, 2, 3], 100)
  expect analyst.outcome() == :lists_differ
}
