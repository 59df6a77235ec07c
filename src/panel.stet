// The panel is the collectors whose rosters and sums decide a round that has a quorum. The analyst
// fixes it once, and may leave out the shortest rosters to have enough phones. A collector whose
// roster comes later joins if that has every contributor, and is turned away if it doesn't.
import ./protocol { Roster, Setup, is_increasing, phones_on_all }

pub data Panel {
  standings: List<Standing>,  // by collector
  contributors: List<Size>,   // the phones that are on every member's roster
  fixed_at: Int,
}

// A collector's standing only ever changes from `undecided`.
pub type Standing =
  | undecided           // Its roster hadn't come when the analyst last chose or admitted anyone.
  | member(since: Int)  // That's the tick of the fixing, unless it joined later.
  | left_out(Shortfall)

// Why a collector was turned away: at the fixing, or when it would otherwise have joined.
pub type Shortfall = short_roster(phones: Size) | came_late(lacked: List<Size>)

pub fn Panel.has(self, id: Size) -> Bool { @standings.get(id) is some(:member(_)) }

pub fn Panel.members(self) -> List<Size> { members_in(@standings) }

fn members_in(standings: [Standing]) -> List<Size> {
  claim is_increasing(result) and result.size == count_members(standings)
  claim every id: Size { result.has(id) == (standings.get(id) is some(:member(_))) }

  var members = List<Size>()
  for id, standing in standings {
    if standing is :member(_) { members.push(id) }
  }

  members
}

// `rosters` is by collector. Returns none if fewer than a quorum of them are there.
pub fn Panel.choose(rosters: [Roster?], setup: Setup, tick: Int) -> Panel? {
  claim (result is none) == (rosters.count(roster => roster is not none) < setup.sums_needed())
  claim if result is some(chosen) { chosen.is_drawn_from(rosters, setup) }
  claim if result is some(chosen) { chosen.is_newly_fixed(rosters, tick) }
  claim if result is some(chosen) { chosen.gives_true_reasons(rosters) }

  if rosters.count(roster => roster is not none) < setup.sums_needed() { return none }
  var standings =
    rosters.map(roster => if roster is none { Standing.undecided } else { Standing.member(tick) })
  loop {
    members = members_in(standings)
    contributors = phones_on_all(members.map(id => rosters[id]), setup.phones)
    if members.size == setup.sums_needed() or setup.is_large_enough(contributors) {
      return Panel { standings, contributors, fixed_at: tick }
    }

    sizes = members.map(id => rosters[id]?.size else panic("its roster is in"))
    shortest = find_shortest(sizes)
    standings[members[shortest]] = :left_out(:short_roster(sizes[shortest]))
  }
}

// Which of the rosters with these sizes is the shortest. On a tie, it's the last of them.
fn find_shortest(sizes: [Int]) -> Size {
  var shortest: Size = 0
  for at, size in sizes {
    if size <= sizes[shortest] { shortest = at }
  }

  shortest
}

// Each collector whose roster is new either joins or is turned away. `rosters` is by collector.
pub fn Panel.admit(edit self, rosters: [Roster?], tick: Int) {
  proved require @standings.size == rosters.size and @gives_true_reasons(rosters)
  claim @has_grown_from(old self) and @gives_true_reasons(rosters)
  claim every id: Size {
    @has(id) == ((old self).has(id) or (old self).may_gain(id, rosters))
  }

  claim every id, roster in rosters {
    (@standings[id] is :undecided) == ((old @standings)[id] is :undecided and roster is none)
  }

  for id, roster in rosters {
    listed = roster else continue
    if @standings[id] is not :undecided { continue }

    // The list can't be shortened to suit a newcomer. Sums for it may be out already, even if none
    // has arrived, and totals for two lists would give away the phones that are on just one.
    lacked = @contributors.filter(phone => not listed.has(phone))
    @standings[id] = if lacked.is_empty() { :member(tick) } else { :left_out(:came_late(lacked)) }
  }
}

// The rest is the terms that the claims use. They're kept apart from the code that they check, even
// where they look like it, so that one slip can't change both.

// It has at least a quorum of those who gave rosters, and lists just the phones on all of theirs.
// It only settles for too few phones if it can't spare another collector.
pub spec fn Panel.is_drawn_from(self, rosters: [Roster?], setup: Setup) -> Bool {
  @standings.size == rosters.size
    and count_members(@standings) >= setup.sums_needed()
    and (count_members(@standings) == setup.sums_needed() or @contributors.size >= setup.minimum)
    and (every id, standing in @standings { standing is not :member(_) or rosters[id] is not none })
    and is_increasing(@contributors)
    and every phone: Size {
      @contributors.has(phone) == (phone < setup.phones and @is_listed_by_all(phone, rosters))
    }
}

pub spec fn count_members(standings: [Standing]) -> Int {
  standings.count(standing => standing is :member(_))
}

pub spec fn Panel.is_listed_by_all(self, phone: Size, rosters: [Roster?]) -> Bool {
  every id, standing in @standings {
    if standing is :member(_) { rosters.get(id) is some(some(listed)) and listed.has(phone) }
  }
}

// Each collector that it turned away has given a roster, and the reason is true of that.
pub spec fn Panel.gives_true_reasons(self, rosters: [Roster?]) -> Bool {
  every id, standing in @standings {
    if standing is :left_out(reason) {
      rosters.get(id) is some(some(listed)) and reason.is_true_of(listed, @contributors)
    }
  }
}

pub spec fn Shortfall.is_true_of(self, listed: Roster, contributors: [Size]) -> Bool {
  match self {
    :short_roster(phones) => phones == listed.size
    :came_late(lacked) => not lacked.is_empty() and every phone: Size {
      lacked.has(phone) == (contributors.has(phone) and not listed.has(phone))
    }
  }
}

// It was fixed at this tick, and has left out just the others whose rosters are in.
pub spec fn Panel.is_newly_fixed(self, rosters: [Roster?], tick: Int) -> Bool {
  @fixed_at == tick and @standings.size == rosters.size and every id, standing in @standings {
    match standing {
      :undecided => rosters[id] is none
      :member(since) => rosters[id] is not none and since == tick
      :left_out(reason) => rosters[id] is not none and reason is :short_roster(_)
    }
  }
}

// At most, some late collectors have joined or been turned away.
pub spec fn Panel.has_grown_from(self, was: Panel) -> Bool {
  @contributors == was.contributors
    and @fixed_at == was.fixed_at
    and @standings.size == was.standings.size
    and count_members(@standings) >= count_members(was.standings)
    and every id, earlier in was.standings {
      @standings[id] == earlier
        or (earlier is :undecided and @standings[id] is :member(_) | :left_out(:came_late(_)))
    }
}

// This collector wasn't left out at the fixing, and has given a roster with every contributor.
pub spec fn Panel.may_gain(self, id: Size, rosters: [Roster?]) -> Bool {
  @standings.get(id) is not some(:left_out(:short_roster(_)))
    and rosters.get(id) is some(some(listed))
    and every phone in @contributors { listed.has(phone) }
}
