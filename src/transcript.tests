import ./network { Loss }
import ./protocol { Message, Verdict }

fn line_for(round: Size, loss: Loss?) -> Text {
  message = Message { round, from: :phone(0), to: :collector(1), body: :share(42) }
  events = [Event { tick: 5, message, loss }]
  ended = RoundResult { round: 3, outcome: :too_few([]), excluded: [], events }
  round_lines(ended, [], [])[1]
}

test line_for {
  3, none           => "| tick  5  phone 1 -> collector 2: share 42"
  3, :by_chance     => "| tick  5  phone 1 -> collector 2: share 42 (lost)"
  3, :link_cut      => "| tick  5  phone 1 -> collector 2: share 42 (lost: the link is cut)"
  3, :receiver_down => "| tick  5  phone 1 -> collector 2: share 42 (lost: collector 2 is down)"
  2, none           => "| tick  5  phone 1 -> collector 2: share 42 (ignored: it's from round 2)"
}

expect split_line(Phone.new(0, 1, 30, [5, 7]), 30) == "| phone 1 played 30 = 5 + 7 + 18"
expect describe(:roster(Frozen.of(Set.of([3, 0])))) == "roster of phones 1, 4"
expect describe(:verdict(Verdict { contributors: [0, 1, 2], sum: 9 })) == "sum 9 for phones 1-3"
expect describe(:verdict(Verdict { contributors: [1], sum: none })) == "too few, with phone 2"
