import ./protocol { Body, Node }

// The first of three collectors in round 7, with shares of 10, 20, 30 and 40 from phones 0 to 3.
fn collector_with_shares(quorum: Size? = none) -> Collector {
  var collector = Collector.new(0, 7, Setup { phones: 5, collectors: 3, minimum: 2, quorum })
  for phone in reverse 0..4 { _ = collector.hear(:phone(phone), :share(10 * (phone + 1))) }
  collector
}

// Returns the body of the reply.
fn Collector.hear(edit self, from: Node, body: Body, round: Size = 7) -> Body? {
  @receive(Message { round, from, to: :collector(0), body })?.body
}

fn Collector.hear_roster(edit self, peer: Size, phones: [Size]) {
  _ = @hear(:collector(peer), :roster(Frozen.of(Set.of(phones))))
}

test "it adds up only the phones that reached every collector" {
  var collector = collector_with_shares()
  expect collector.wake(40).map(message => message.to) == [:collector(1), :collector(2)]
  collector.hear_roster(1, [3, 0, 1, 4])
  expect collector.wake(45).map(message => message.to) == [:collector(2)]
  expect collector.hear(:analyst, :verdict_request) is none

  collector.hear_roster(2, [0, 2, 3, 4])
  expect collector.wake(50).is_empty()
  expect collector.hear(:analyst, :verdict_request)
    == :verdict(Verdict { contributors: [0, 3], sum: 50 })
}

test "it gives no sum for a group below the minimum" {
  var collector = collector_with_shares()
  _ = collector.wake(40)
  collector.hear_roster(1, [0, 1])
  collector.hear_roster(2, [1, 2])
  expect collector.verdict == Verdict { contributors: [1], sum: none }
}

test "a second roster from a peer can't draw out a second sum" {
  var collector = collector_with_shares()
  _ = collector.wake(40)
  for peer in 1..3 { collector.hear_roster(peer, [0, 1, 2]) }
  collector.hear_roster(each(0, 1, 2, 3), [0, 1])
  expect collector.hear(:analyst, :verdict_request)
    == :verdict(Verdict { contributors: [0, 1, 2], sum: 60 })
}

test "it keeps a phone's first share, and takes none once it has closed" {
  var collector = collector_with_shares()
  expect collector.hear(:phone(0), :share(99)) == :receipt
  expect collector.wake(39).is_empty()
  expect collector.hear(:collector(1), :roster_request) is none

  _ = collector.wake(40)
  expect collector.hear(:phone(4), :share(50)) is none
  expect collector.held == Map.of_pairs([(0, 10), (1, 20), (2, 30), (3, 40)])
  expect collector.hear(:collector(1), :roster_request) == :roster(Frozen.of(Set.of([0, 1, 2, 3])))
}

test "it ignores a share from another round" {
  var collector = collector_with_shares()
  expect collector.hear(:phone(4), :share(50), each(6, 8)) is none
  expect not collector.held.has(4)
}

test "with a quorum, it swaps no rosters, and answers the analyst once it has closed" {
  var collector = collector_with_shares(quorum: 2)
  expect collector.hear(:analyst, :roster_request) is none
  expect collector.hear(:analyst, :sum_request([0, 1])) is none

  expect collector.wake(40).is_empty()
  for peer in 1..3 { collector.hear_roster(peer, [0, 1, 2]) }
  expect collector.hear(:collector(1), :roster_request) is none
  expect collector.hear(:analyst, :roster_request) == :roster(Frozen.of(Set.of([0, 1, 2, 3])))
  expect collector.hear(:analyst, :sum_request([0, 3]))
    == :verdict(Verdict { contributors: [0, 3], sum: 50 })
}

test "a second list from the analyst can't draw out a second sum" {
  var collector = collector_with_shares(quorum: 2)
  _ = collector.wake(40)
  first = collector.hear(:analyst, :sum_request([0, 1, 2]))
  expect first == :verdict(Verdict { contributors: [0, 1, 2], sum: 60 })
  expect collector.hear(:analyst, :sum_request([0, 1])) == first
}

test "it gives no sum for a list that's short, repeats a phone or names one that it lacks" {
  var collector = collector_with_shares(quorum: 2)
  _ = collector.wake(40)
  expect collector.hear(:analyst, :sum_request([1, 1])) is none
  expect collector.hear(:analyst, :sum_request([1, 2, 1])) is none
  expect collector.hear(:analyst, :sum_request([1, 4])) is none
  expect collector.hear(:analyst, :sum_request([1]))
    == :verdict(Verdict { contributors: [1], sum: none })
}

test "without a quorum, the analyst gets no roster, and can't choose the list" {
  var collector = collector_with_shares()
  _ = collector.wake(40)
  expect collector.hear(:analyst, :roster_request) is none
  expect collector.hear(:analyst, :sum_request([0, 1])) is none
}
