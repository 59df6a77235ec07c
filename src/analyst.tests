import ./shares { Share }

fn new_analyst() -> Analyst {
  Analyst.new(7, Setup { phones: 5, collectors: 2, minimum: 3 })
}

fn Analyst.hear(edit self, collector: Size, contributors: [Size], sum: Share?, round: Size = 7) {
  verdict = Verdict { contributors, sum }
  @receive(Message { round, from: :collector(collector), to: :analyst, body: :verdict(verdict) })
}

test "it asks until it has every sum, and then adds them up" {
  var analyst = new_analyst()
  expect analyst.wake(59).is_empty()
  expect analyst.wake(60).map(message => message.to) == [:collector(0), :collector(1)]

  for _ in 0..2 { analyst.hear(1, [0, 2, 4], modulus_without_quorum - 10) }
  expect analyst.wake(65).map(message => message.to) == [:collector(0)]
  expect analyst.outcome() == :no_verdict([0])

  analyst.hear(0, [0, 2, 4], 100)
  expect analyst.outcome() == :published([0, 2, 4], 90)
}

test "a sum from an earlier round doesn't count" {
  var analyst = new_analyst()
  analyst.hear(0, [0, 2, 4], 100)
  analyst.hear(1, [0, 2, 4], 100, round: 6)
  expect analyst.outcome() == :no_verdict([1])
}

test "one refusal abandons the round" {
  var analyst = new_analyst()
  analyst.hear(1, [0, 2], none)
  expect analyst.outcome() == :too_few([0, 2])
}

test "it publishes nothing for a small group, even if the collectors give sums" {
  var analyst = new_analyst()
  for collector in 0..2 { analyst.hear(collector, [0, 2], 100) }
  expect analyst.outcome() == :too_few([0, 2])
}

test "it doesn't add up sums for different lists" {
  var analyst = new_analyst()
  analyst.hear(0, [0, 2, 4], 100)
  analyst.hear(1, [0, 2, 3], 100)
  expect analyst.outcome() == :lists_differ
}

fn analyst_for_two_of_three() -> Analyst {
  Analyst.new(7, Setup { phones: 5, collectors: 3, minimum: 3, quorum: 2 })
}

fn Analyst.hear_roster(edit self, collector: Size, phones: [Size], round: Size = 7) {
  roster = Frozen.of(Set.of(phones))
  @receive(Message { round, from: :collector(collector), to: :analyst, body: :roster(roster) })
}

fn Analyst.expect_requests(edit self, tick: Int, body: Body, collectors: [Size]) {
  expect @wake(tick) == requests(body, collectors)
}

fn requests(body: Body, collectors: [Size]) -> List<Message> {
  collectors.map(id => Message { round: 7, from: :analyst, to: :collector(id), body })
}

test "with a quorum, it asks for rosters, then for the panel's sums, and any two give the total" {
  var analyst = analyst_for_two_of_three()
  expect analyst.wake(39).is_empty()
  analyst.expect_requests(40, :roster_request, [0, 1, 2])
  for id in 0..2 { analyst.hear_roster(id, [0, 1, 2, 4]) }
  analyst.expect_requests(55, :roster_request, [2])
  analyst.hear_roster(2, [0, 2, 3, 4])
  analyst.expect_requests(60, :sum_request([0, 2, 4]), [0, 1, 2])

  (first, second, silent) = each((0, 1, 2), (0, 2, 1), (2, 1, 0))
  analyst.hear(first, [0, 2, 4], 100 + 10 * first)
  expect analyst.outcome() is :no_verdict([_, _])
  analyst.hear(second, [0, 2, 4], 100 + 10 * second)
  analyst.expect_requests(65, :sum_request([0, 2, 4]), [silent])
  expect analyst.outcome() == :published([0, 2, 4], 90)

  analyst.hear(silent, [0, 1, 2], 5)
  expect analyst.outcome() == :lists_differ
}

test "a roster that comes after tick 95 changes neither the panel nor its list" {
  var analyst = analyst_for_two_of_three()
  analyst.hear_roster(0, [0, 1, 2, 3])
  analyst.hear_roster(1, [0, 1, 2], round: 6)
  analyst.expect_requests(90, :roster_request, [1, 2])
  analyst.hear_roster(2, [0, 1, 2, 3])
  analyst.expect_requests(95, :sum_request([0, 1, 2, 3]), [0, 2])
  analyst.hear_roster(1, [0, 1, 2])
  analyst.expect_requests(99, :sum_request([0, 1, 2, 3]), [0, 2])
  expect analyst.outcome() == :no_verdict([0, 2])
}

test "a roster that comes after tick 95 counts as unheard" {
  var analyst = analyst_for_two_of_three()
  analyst.hear_roster(0, [0, 1, 2])
  expect analyst.wake(95).is_empty()
  analyst.hear_roster(1, [0, 1, 2])
  expect analyst.outcome() == :no_quorum([1, 2])
}

test "it asks for no sums if too few phones reached the whole panel" {
  var analyst = analyst_for_two_of_three()
  for id in 0..2 { analyst.hear_roster(id, [id, 3, 4]) }
  expect analyst.wake(60).is_empty()
  expect analyst.outcome() == :too_few([3, 4])
}

test "nobody is asked to join, or joins, a panel that has too few phones" {
  var analyst = analyst_for_two_of_three()
  for id in 0..2 { analyst.hear_roster(id, [id, 3, 4]) }
  for tick in [60, 65] { expect analyst.wake(tick).is_empty() }
  analyst.hear_roster(2, [0, 3, 4])
  expect analyst.wake(70).is_empty() and not analyst.relies_on(2)
}

// It has fixed a panel without collector 0, and has just collector 1's sum.
fn analyst_short_of_a_sum() -> Analyst {
  var analyst = analyst_for_two_of_three()
  for id in 1..3 { analyst.hear_roster(id, [0, 1, 2, 3]) }
  analyst.expect_requests(60, :sum_request([0, 1, 2, 3]), [1, 2])
  analyst.hear(1, [0, 1, 2, 3], 110)
  analyst
}

test "while it's short of sums, it asks for them, and then up to tick 90 for missing rosters" {
  var analyst = analyst_short_of_a_sum()
  for_sums = requests(:sum_request([0, 1, 2, 3]), [2])
  for tick in 65..=90 by 5 {
    expect analyst.wake(tick) == for_sums + requests(:roster_request, [0])
  }

  expect analyst.wake(95) == for_sums
}

test "a late collector joins when the analyst next wakes, and its sum counts" {
  var analyst = analyst_short_of_a_sum()
  analyst.hear_roster(0, [0, 1, 2, 3, 4])
  expect analyst.outcome() == :no_verdict([2])
  analyst.expect_requests(each(65, 95), :sum_request([0, 1, 2, 3]), [0, 2])
  expect analyst.outcome() == :no_verdict([0, 2])
  analyst.hear(0, [0, 1, 2, 3], 100)
  expect analyst.outcome() == :published([0, 1, 2, 3], 90)
}

test "once it has a quorum of sums, nobody is asked to join, or joins" {
  var analyst = analyst_short_of_a_sum()
  if each(false, true) { analyst.hear_roster(0, [0, 1, 2, 3]) }
  analyst.hear(2, [0, 1, 2, 3], 120)
  expect analyst.wake(65).is_empty() and not analyst.relies_on(0)
}

test "a late collector that lacks a contributor is asked for nothing more, and the list stays" {
  var analyst = analyst_short_of_a_sum()
  analyst.hear_roster(0, [0, 1, 2, 4])
  analyst.expect_requests(65, :sum_request([0, 1, 2, 3]), [2])
  expect analyst.outcome() == :no_verdict([2])
}
