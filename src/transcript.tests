import ./downtime { Risks }
import ./network { Faults, Loss }
import ./protocol { Message, Setup, Verdict }
import ./simulation { Simulation }

fn line_for(round: Size, loss: Loss?) -> Text {
  message = Message { round, from: :phone(0), to: :collector(1), body: :share(42) }
  events = [Event { tick: 5, message, loss }]
  ended = RoundResult { round: 3, outcome: :too_few([]), excluded: [], events }
  round_lines(ended, [], [])[1]
}

test line_for {
  3, none           => "| tick  5  phone 1 -> collector 2: share 42"
  3, :by_chance     => "| tick  5  phone 1 -> collector 2: share 42 (lost)"
  3, :link_cut      => "| tick  5  phone 1 -> collector 2: share 42 (lost: the link is cut)"
  3, :receiver_down => "| tick  5  phone 1 -> collector 2: share 42 (lost: collector 2 is down)"
  2, none           => "| tick  5  phone 1 -> collector 2: share 42 (ignored: it's from round 2)"
}

expect split_line(Phone.new(0, 1, 30, [5, 7]), 30) == "| phone 1 played 30 = 5 + 7 + 18"
expect describe(:roster(Frozen.of(Set.of([3, 0])))) == "roster of phones 1, 4"
expect describe(:verdict(Verdict { contributors: [0, 1, 2], sum: 9 })) == "sum 9 for phones 1-3"
expect describe(:verdict(Verdict { contributors: [1], sum: none })) == "too few, with phone 2"

// Traces rounds in which many messages come after closing, in an outage or in a later round.
fn each_slow_round(seed: Int, check: fn(RoundResult, [Text])) {
  minutes: List<Minutes> = [30, 45, 0, 120]
  setup = Setup { phones: 4, collectors: 3, minimum: 2 }
  faults = Faults { loss: 30, duplicates: 20, max_delay: 45 }
  var world = Simulation.new(setup, faults, Risks { dropouts: 20, outages: 50 }, seed)
  for _ in 0..3 {
    ended = world.run_round(minutes, is_traced: true)
    check(ended, round_lines(ended, minutes, world.nodes.phones))
  }
}

test "a phone missed a collector just if no share between them is shown without a remark" (
  seed: Int,
) {
  each_slow_round(seed, (ended, lines) => {
    for phone in 0..4 {
      for collector in 0..3 {
        share = "phone {phone + 1} -> collector {collector + 1}: share "
        is_shown_taken = lines.any(line => line.contains(share) and not line.contains("("))
        is_missed = ended.excluded.any(left => left.phone == phone and left.missed.has(collector))
        expect is_shown_taken != is_missed
      }
    }
  })
}
