// Sends 100 numbered messages from phone 0 to collector 0, and lists what arrives at each tick.
fn arrivals(faults: Faults) -> List<List<Size>> {
  var network = Network.new(faults, random.new(1)), ticks = List<List<Size>>()
  for number in 0..100 {
    _ = network.send(Message { round: number, from: :phone(0), to: :collector(0), body: :receipt })
  }

  for _ in 0..6 {
    var numbers = List<Size>()
    while network.next_arrival() is some(message) { numbers.push(message.round) }
    ticks.push(numbers)
    network.pass_tick()
  }

  ticks
}

fn count_arrivals(faults: Faults) -> Int { arrivals(faults).sum(numbers => numbers.size) }

const all_numbers = List.filled_by(100, number => Size(number))

test "without faults, everything arrives in order at the next tick" {
  expect arrivals(Faults {}) == [[], all_numbers, [], [], [], []]
}

test "delays reorder messages, and lose none" {
  ticks = arrivals(Faults { max_delay: 3 })
  expect ticks.map(numbers => numbers.size > 0) == [false, true, true, true, false, false]
  expect ticks.flat_map(numbers => copy numbers).sorted() == all_numbers
}

test "messages are lost and repeated as often as asked" {
  expect count_arrivals(Faults { loss: 100 }) == 0
  expect 60 <= count_arrivals(Faults { loss: 30 }) <= 80
  expect count_arrivals(Faults { duplicates: 100 }) == 200
  expect 120 <= count_arrivals(Faults { duplicates: 30 }) <= 140
}

test "a chance is right to within half a percent, and 0 and 100 are certain" {
  var rng = random.new(1)
  for chance in [Percent(0), 1, 37, 99, 100] {
    var times = 0
    for _ in 0..100_000 {
      if happens(chance, edit rng) { times += 1 }
    }

    expect (times - 1000 * chance).abs() <= if chance is 0 | 100 { 0 } else { 500 }
  }
}

fn cut_between(a: Node, b: Node) -> Faults { Faults { cuts: Set.of([Link { a, b }]) } }

test "a cut stops both directions of its own link, and no other" {
  expect count_arrivals(cut_between(:phone(0), :collector(0))) == 0
  expect count_arrivals(cut_between(:collector(0), :phone(0))) == 0
  expect count_arrivals(cut_between(:phone(0), :collector(1))) == 100
}

test "each of many cuts works, however long the run" {
  cuts = List.filled_by(10, id => Link { a: :phone(id), b: :collector(0) })
  var network = Network.new(Faults { cuts: Set.of(cuts) }, random.new(1))
  for _ in 0..300 {
    for cut in cuts {
      expect network.send(Message { round: 1, from: cut.a, to: cut.b, body: :receipt }) == :link_cut
    }

    network.pass_tick()
  }
}
