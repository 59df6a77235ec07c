// A roster is written as its phones' ids, and "-" is one that hasn't come. The minimum is 3.
fn panel_for(written: Str, quorum: Size) -> (List<Size>, List<Size>)? {
  panel = try choose_from(written, quorum)
  (panel.members(), panel.contributors)
}

fn choose_from(written: Str, quorum: Size) -> Panel? {
  rosters = read_rosters(written)
  Panel.choose(rosters, Setup { phones: 6, collectors: rosters.size, minimum: 3, quorum }, 60)
}

fn read_rosters(written: Str) -> List<Roster?> { written.words().map(word => read_roster(word)) }

fn read_roster(word: Str) -> Roster? {
  if word == "-" { return none }
  Frozen.of(Set.of(word.bytes.map(digit => Size(digit - '0'))))
}

test "there's no panel without a quorum of rosters" {
  expect panel_for("012 - -", 2) is none
  expect panel_for("012 - 012 - -", 3) is none
}

test "all who were heard stay if they share enough phones, even if fewer would share more" {
  expect panel_for("0123 - 0123", 2) == ([0, 2], [0, 1, 2, 3])
  expect panel_for("012 01234 01234", 2) == ([0, 1, 2], [0, 1, 2])
}

test "the shortest roster is left out, and on a tie the highest-numbered" {
  expect panel_for("01 0123 012", 2) == ([1, 2], [0, 1, 2])
  expect panel_for("012 123 0123", 2) == ([0, 2], [0, 1, 2])
}

test "it leaves collectors out until there are enough phones, or just a quorum remains" {
  expect panel_for("0123 0 0123 012 0123", 3) == ([0, 2, 3, 4], [0, 1, 2])
  expect panel_for("0123 0 0123 01 0123", 3) == ([0, 2, 4], [0, 1, 2, 3])
  expect panel_for("01 0 0123 01 0123", 3) == ([0, 2, 4], [0, 1])
}

test "it goes by the rosters' lengths, even if another panel would have had enough phones" {
  expect panel_for("012 0123 2345", 2) == ([1, 2], [2, 3])
}

test "every late collector joins, once and in order, and brings no phones of its own" {
  var panel = choose_from("- 012 - 012 0123", 3) else panic("three rosters are in")
  for tick in [70, 75] { panel.admit(read_rosters("012345 012 012 012 0123"), tick) }
  expect panel.members() == [0, 1, 2, 3, 4] and panel.contributors == [0, 1, 2]
  expect panel.standings == [70, 60, 70, 60, 60].map(tick => Standing.member(tick))
}

test "a late collector that lacks a contributor stays out, even if enough phones would be left" {
  fixed = choose_from("0123 0123 -", 2) else panic("two rosters are in")
  var panel = copy fixed
  cases: List<(Str, List<Size>)> = [("012", [3]), ("12345", [0]), ("5", [0, 1, 2, 3])]
  (roster, lacked) = each(cases)
  for tick in [70, 75] {
    panel.admit(read_rosters("0123 0123 {roster}"), tick)
    expect panel
      == Panel { ..fixed, standings: [:member(60), :member(60), :left_out(:came_late(lacked))] }
  }
}

test "a collector that was left out stays out, even if it has every contributor" {
  rosters = "0123 0124 0125 345 012"
  var panel = choose_from(rosters, 3) else panic("every roster is in")
  panel.admit(read_rosters(rosters), 70)
  expect panel.members() == [0, 1, 2] and panel.contributors == [0, 1, 2]
}

test "those left out at the fixing keep that reason, with their rosters' sizes" {
  rosters = "01 0123 - 0123 5 0123 0123"
  var panel = choose_from(rosters, 4) else panic("six rosters are in")
  panel.admit(read_rosters(rosters), 70)
  expect panel.standings == [
    :left_out(:short_roster(2)),
    :member(60),
    :undecided,
    :member(60),
    :left_out(:short_roster(1)),
    :member(60),
    :member(60),
  ]
}
