import ./downtime { Risks }
import ./helpers { Joining, joinings_of }
import ./network { Faults }
import ./protocol { Verdict }
import ./simulation { Simulation }

// What follows a share's line in round 3.
fn remark_for(round: Size, fate: Fate) -> Text? {
  message = Message { round, from: :phone(0), to: :collector(1), body: :share(42) }
  events = [Event { tick: 5, step: :message(message, fate) }]
  ended = RoundResult { round: 3, outcome: :too_few([]), excluded: [], events }
  setup = Setup { phones: 1, collectors: 2, minimum: 2 }
  round_lines(ended, [], [], setup)[1].strip_prefix("| tick  5  phone 1 -> collector 2: share 42")
}

test remark_for {
  3, :delivered            => ""
  3, :too_late             => " (ignored: collector 2 has closed)"
  3, :lost(:by_chance)     => " (lost)"
  3, :lost(:link_cut)      => " (lost: the link is cut)"
  3, :lost(:receiver_down) => " (lost: collector 2 is down)"
  2, :delivered            => " (ignored: it's from round 2)"
  2, :too_late             => " (ignored: it's from round 2)"
}

expect split_line(Phone.new(0, 1, 30, [5, 7]), 30) == "| phone 1 played 30 = 5 + 7 + 18"

expect polynomial_line(Phone.for_quorum(0, 1, 30, [5, 7], 4), 30)
  == "| phone 1 played 30, and collector x gets 30 + 5 x + 7 x^2: 42, 68, 108, 162"

expect event_line(Event { tick: 100, step: :weighing([100, none, 120], 90) }, 1)
  == "| tick 100  analyst weighs the sums: 3 * 100 - 1 * 120 = 2 * 90"

expect describe(:roster(Frozen.of(Set.of([3, 0])))) == "roster of phones 1, 4"
expect describe(:sum_request([0, 2])) == "what's your sum for phones 1, 3?"
expect describe(:verdict(Verdict { contributors: [0, 1, 2], sum: 9 })) == "sum 9 for phones 1-3"
expect describe(:verdict(Verdict { contributors: [1], sum: none })) == "too few, with phone 2"

// Traces rounds in which many messages come after closing, in an outage or in a later round.
fn each_slow_round(seed: Int, check: fn(RoundResult, [Text])) {
  minutes: List<Minutes> = [30, 45, 0, 120]
  setup = Setup { phones: 4, collectors: 3, minimum: 2 }
  faults = Faults { loss: 30, duplicates: 20, max_delay: 45 }
  var world = Simulation.new(setup, faults, Risks { dropouts: 20, outages: 50 }, seed)
  for _ in 0..3 {
    ended = world.run_round(minutes, is_traced: true)
    check(ended, round_lines(ended, minutes, world.nodes.phones, setup))
  }
}

test "a phone missed a collector just if no share between them is shown without a remark" (
  seed: Int,
) {
  each_slow_round(seed, (ended, lines) => {
    for phone in 0..4 {
      for collector in 0..3 {
        share = "phone {phone + 1} -> collector {collector + 1}: share "
        is_shown_taken = lines.any(line => line.contains(share) and not line.contains("("))
        is_missed = ended.excluded.any(left => left.phone == phone and left.missed.has(collector))
        expect is_shown_taken != is_missed
      }
    }
  })
}

test "whatever became of a message, its round is named just if that's an earlier one" (
  tick: Int,
  message: Message,
  fate: Fate,
) {
  for (sent_in, shown_in) in [(1, 1), (1, 2), (2, 2), (2, 9)] {
    sent = Message { ..message, round: sent_in }
    line = event_line(Event { tick, step: :message(sent, fate) }, shown_in)
    expect line.contains("from round {sent_in}") == (sent_in < shown_in)
  }
}

// Works out one side of a printed equation, such as "3 * 100 - 1 * 120", as a student would.
fn worked_out(side: Str) -> i128 {
  var total: i128 = 0
  for term in side.replace(" - ", " + -").split_text(" + ") {
    [a, b] = term.words().filter_map(word => word.to_int()) else panic("it should be a product")
    total += i128(a) * b
  }

  total.floor_mod(999_999_999_999_999_989)
}

test "with a quorum, the panel is shown in its place, and the sums are shown to give the total" {
  minutes: List<Minutes> = [30, 45, 0, 120]
  setup = Setup { phones: 4, collectors: 5, minimum: 2, quorum: 3 }
  faults = Faults { loss: 30, duplicates: 20, max_delay: 16 }
  var world = Simulation.new(setup, faults, Risks { outages: 30 }, 1), published = 0, late = 0
  for _ in 0..100 {
    ended = world.run_round(minutes, is_traced: true)
    lines = round_lines(ended, minutes, world.nodes.phones, setup)
    place = lines.find_where(line => line.contains("analyst fixes the panel"))
    expect (place is none) == (ended.panel is none)
    fixed = place else continue
    expect lines[5..]
      .map(line => line.words().get(2)?.to_int() else panic("it has a tick"))
      .is_sorted()
    for at, line in lines {
      if line.contains("from round") { continue }
      if line.contains("what's your sum") { expect at > fixed }
      if line.contains("roster of") and not line.contains("(lost") {
        expect not line.contains("ignored")
        if at > fixed { late += 1 }
      }
    }

    :published(_, total) = ended.outcome else continue
    (_, some(weighing)) = lines[lines.size - 1].cut_text("sums: ") else panic("it's the last line")
    (left, some(right)) = weighing.cut_text(" = ") else panic("it has two sides")
    expect worked_out(left) == worked_out(right) and right.ends_with(" * {total}")
    published += 1
  }

  expect published >= 10 and late >= 10
}

test "a roster is marked as too late just if the analyst has given up on a panel" {
  setup = Setup { phones: 3, collectors: 3, minimum: 2, quorum: 2 }
  var world = Simulation.new(setup, Faults { loss: 40, max_delay: 40 }, Risks {}, 1), marked = 0
  for _ in 0..100 {
    ended = world.run_round([30, 45, 7], is_traced: true)
    for event in ended.events {
      :message(message, fate) = event.step else continue
      if message.round != ended.round or message.body is not :roster(_) { continue }
      is_marked = event_line(event, ended.round).ends_with("(ignored: it's too late)")
      expect is_marked == (ended.panel is none and event.tick > 95 and fate is not :lost(_))
      if is_marked { marked += 1 }
    }
  }

  expect marked >= 10
}

fn joining_line(joining: Joining) -> Text {
  "| tick {joining.tick}  collector {joining.collector + 1} joins the panel"
}

test "a joining is shown after its tick's arrivals, and before its collector is asked for a sum" {
  minutes: List<Minutes> = [30, 45, 7]
  setup = Setup { phones: 3, collectors: 7, minimum: 2, quorum: 4 }
  faults = Faults { loss: 35, duplicates: 20, max_delay: 12 }
  var world = Simulation.new(setup, faults, Risks { outages: 30 }, 1), shown = 0
  for _ in 0..100 {
    ended = world.run_round(minutes, is_traced: true)
    lines = round_lines(ended, minutes, world.nodes.phones, setup)
    joinings = joinings_of(ended.panel else continue)
    expect lines.filter(line => line.contains("joins")) == joinings.map(joining_line)
    for joining in joinings {
      place = lines.find(joining_line(joining)) else panic("it's shown")
      for at, line in lines {
        is_asked = line.contains("collector {joining.collector + 1}: what's your sum")
        if is_asked and not line.contains("from round") { expect at > place }
        if line.starts_with("| tick {joining.tick} ") and line.contains("->") {
          expect (at > place) == (line.contains("analyst ->") and line.ends_with("(lost)"))
        }
      }

      shown += 1
    }
  }

  expect shown >= 50
}
