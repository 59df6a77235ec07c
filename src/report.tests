import ./downtime { Outage }
import ./helpers { ids_below }

test numbered {
  "phone", []                           => "no phones"
  "phone", [0]                          => "phone 1"
  "phone", [0, 1]                       => "phones 1, 2"
  "phone", [0, 1, 2, 4, 5, 7, 8, 9, 10] => "phones 1-3, 5, 6, 8-11"
}

test "any group of ten phones can be read back from how it's named" {
  for members in 1..1024 {  // a bit for each phone
    ids = ids_below(10).filter(id => ((members >> id) & 1) == 1)
    var named = List<Size>()
    for word in numbered("phone", ids).replace(",", "").words().list()[1..] {
      (first, last) = word.cut('-')
      for number in number_in(first)..=number_in(last else first) { named.push(number - 1) }
    }

    expect named == ids
  }
}

fn number_in(digits: Str) -> Int { digits.to_int() else panic("it should be a number") }

fn lines_for(outcome: Outcome, excluded: [Exclusion] = []) -> List<Text> {
  round_lines(
    RoundResult { round: 2, outcome, excluded },
    Setup { phones: 4, collectors: 3, minimum: 3 },
  )
}

test "a total comes with its contributors and the excluded phones" {
  expect lines_for(:published([0, 2, 3], 1500), [Exclusion { phone: 1, missed: [0, 2] }]) == [
    "Round 2: 1,500 minutes from 3 of 4 phones",
    "  contributors: phones 1, 3, 4",
    "  excluded: phone 2 didn't reach collectors 1, 3",
  ]
}

test "an abandoned round says why" {
  expect lines_for(:too_few([0, 2]))
    == ["Round 2: abandoned, below the minimum of 3: 2 of 4 phones reached every collector"]
  expect lines_for(:no_verdict([1])) == ["Round 2: abandoned, no verdict from collector 2"]
  expect lines_for(:lists_differ) == ["Round 2: abandoned, the collectors' lists differ"]
}

test "the nodes that went down are named" {
  outages = Map.of_pairs([(Size(1), Outage { from: 55, until: 100 })])
  ended = RoundResult {
    round: 2,
    outcome: :no_verdict([1]),
    excluded: [],
    dropouts: [0, 3],
    outages,
  }

  expect round_lines(ended, Setup { phones: 4, collectors: 3, minimum: 3 })[1..]
    == ["  dropped out: phones 1, 4", "  outage: collector 2, from tick 55 to 100"]
}

expect summary(1200, 3000) == "3,000 rounds: 1,200 published, 1,800 abandoned"
