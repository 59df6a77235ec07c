fn parsed(line: Str) -> Options { cli.parse<Options>("totals", line.words().list()) }

test "by default the minimum is 3, and there are no faults" {
  chosen = parsed("")
  expect chosen.setup() == Setup { phones: 8, collectors: 3, minimum: 3 }
  expect chosen.faults() == Faults { loss: 0, duplicates: 0, max_delay: 1, cuts: Set() }
  expect chosen.risks() == Risks { dropouts: 0, outages: 0 }
  expect chosen.round_count() == 5 and chosen.seed == 1 and not chosen.trace
}

test "each option sets its own number" {
  chosen = parsed(
    "--phones 11 --collectors 12 --minimum 13 --rounds 14 --seed 15 --loss 16 --duplicates 17 "
      + "--delay 18 --dropouts 19 --outages 20 --cut p2:c3 --cut c1:analyst"
  )

  cuts = [Link { a: :phone(1), b: :collector(2) }, Link { a: :collector(0), b: :analyst }]
  expect chosen.setup() == Setup { phones: 11, collectors: 12, minimum: 13 }
  expect chosen.round_count() == 14 and chosen.seed == 15
  expect chosen.faults() == Faults { loss: 16, duplicates: 17, max_delay: 18, cuts: Set.of(cuts) }
  expect chosen.risks() == Risks { dropouts: 19, outages: 20 }
}

test "invented counts take every value from 0 to 240, and no other" {
  var rng = random.new(1)
  expect Set.of(parsed("--phones 5000").minutes(0, edit rng))
    == Set.of(List.filled_by(241, played => Minutes(played)))
}

test "counts and cuts are read as they were written" (counts: Counts, cut: Cut) {
  expect Counts.read("{counts}") == counts
  expect Cut.read("{cut}") == cut
}

test "a short text is read as counts just if that's how they're written, in any place" {
  plain = Map.of(List.filled_by(10_000, played => Minutes(played)), played => ("{played}", played))
  var words: List<Text> = [""]
  for _ in 0..=4 {
    for word in words {
      played = plain.get(word)
      expect Counts.read(word) == played.map(it => Counts { minutes: [it] })
      expect Counts.read("{word},7") == played.map(it => Counts { minutes: [it, 7] })
      expect Counts.read("7,{word}") == played.map(it => Counts { minutes: [7, it] })
    }

    words = words.flat_map(word => "019+-. _e".char_list().map(next => "{word}{next}"))
  }
}

// The largest id is written as a number that is itself too large for an id.
expect parse_id("72057594037927937") == 1 << 56

test "a staged outage is read as it was written, just if its ticks are in order and in the round" {
  for from in 0..=101 {
    for until in 0..=101 {
      text = "c2:{from}-{until}"
      expect (Down.read(text) is not none) == (from < until <= 100)
      down = Down.read(text) else continue
      expect down == Down { collector: 1, outage: Outage { from, until } } and "{down}" == text
    }
  }
}

test "these are the only quorums for up to nine collectors" {
  allowed: List<List<Int>> = [[2], [2, 3], [3, 4], [3, 4, 5], [4, 5, 6], [4, 5, 6, 7], [8], [9]]
  for collectors in 2..=9 {
    for quorum in -1..=10 {
      chosen = parsed("--collectors {collectors} --quorum {quorum} --cut p1:c1 --down c1:0-1")
      expect (chosen.problem() is none) == allowed[collectors - 2].has(quorum)
      if chosen.problem() is none { expect chosen.setup().sums_needed() == quorum }
    }
  }
}
