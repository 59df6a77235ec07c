// A roster is written as its phones' ids, and "-" is one that hasn't come. The minimum is 3.
fn panel_for(written: Str, quorum: Size) -> (List<Size>, List<Size>)? {
  rosters = written.words().list().map(word => read_roster(word))
  setup = Setup { phones: 6, collectors: rosters.size, minimum: 3, quorum }
  panel = try Panel.choose(rosters, setup, 60)
  (panel.collectors, panel.contributors)
}

fn read_roster(word: Str) -> Roster? {
  if word == "-" { return none }
  Frozen.of(Set.of(word.bytes.map(digit => Size(digit - '0'))))
}

test "there's no panel without a quorum of rosters" {
  expect panel_for("012 - -", 2) is none
  expect panel_for("012 - 012 - -", 3) is none
}

test "all who were heard stay if they share enough phones, even if fewer would share more" {
  expect panel_for("0123 - 0123", 2) == ([0, 2], [0, 1, 2, 3])
  expect panel_for("012 01234 01234", 2) == ([0, 1, 2], [0, 1, 2])
}

test "the shortest roster is left out, and on a tie the highest-numbered" {
  expect panel_for("01 0123 012", 2) == ([1, 2], [0, 1, 2])
  expect panel_for("012 123 0123", 2) == ([0, 2], [0, 1, 2])
}

test "it leaves collectors out until there are enough phones, or just a quorum remains" {
  expect panel_for("0123 0 0123 012 0123", 3) == ([0, 2, 3, 4], [0, 1, 2])
  expect panel_for("0123 0 0123 01 0123", 3) == ([0, 2, 4], [0, 1, 2, 3])
  expect panel_for("01 0 0123 01 0123", 3) == ([0, 2, 4], [0, 1])
}

test "it goes by the rosters' lengths, even if another panel would have had enough phones" {
  expect panel_for("012 0123 2345", 2) == ([1, 2], [2, 3])
}
