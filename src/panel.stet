// How the analyst chooses the collectors whose rosters decide a round that has a quorum.
import ./protocol { Roster, Setup, phones_on_all }

// The contributors are the phones that are on the rosters of all these collectors.
pub data Panel { collectors: List<Size>, contributors: List<Size>, fixed_at: Int }

// `rosters` is by collector. Returns none if fewer than a quorum of them are there.
pub fn Panel.choose(rosters: [Roster?], setup: Setup, tick: Int) -> Panel? {
  var collectors = List<Size>()
  for id, roster in rosters {
    if roster is not none { collectors.push(id) }
  }

  if collectors.size < setup.sums_needed() { return none }
  loop {
    contributors = phones_on_all(collectors.map(id => rosters[id]), setup.phones)
    if collectors.size == setup.sums_needed() or contributors.size >= setup.minimum {
      return Panel { collectors, contributors, fixed_at: tick }
    }

    _ = collectors.remove(find_shortest(collectors, rosters))
  }
}

// Which of these collectors has the shortest roster. On a tie, it's the last of them.
fn find_shortest(collectors: [Size], rosters: [Roster?]) -> Size {
  sizes = collectors.map(id => rosters[id]?.size else panic("its roster is in"))
  var shortest: Size = 0
  for at, size in sizes {
    if size <= sizes[shortest] { shortest = at }
  }

  shortest
}
