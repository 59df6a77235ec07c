// How the analyst chooses the collectors whose rosters decide a round that has a quorum.
import ./protocol { Roster, Setup, is_increasing, phones_on_all }

// The contributors are the phones that are on the rosters of all these collectors.
pub data Panel {
  collectors: List<Size>,
  contributors: List<Size>,
  fixed_at: Int,
  left_out: List<Shortfall?>,    // by collector, for those that were turned away
  joinings: List<Joining> = [],  // those of the collectors that came later, as they joined
}

pub data Joining { collector: Size, tick: Int }

// Why a collector was turned away: at the fixing, or when it would otherwise have joined.
pub type Shortfall = short_roster(phones: Size) | came_late(lacked: List<Size>)

// It has at least a quorum of those who gave rosters, and lists just the phones on all of theirs.
// It only settles for too few phones if it can't spare another collector, and none that it left out
// is back on it.
pub spec fn Panel.is_drawn_from(self, rosters: [Roster?], setup: Setup) -> Bool {
  is_increasing(@collectors)
    and @collectors.size >= setup.sums_needed()
    and (@collectors.size == setup.sums_needed() or @contributors.size >= setup.minimum)
    and (every id in @collectors { rosters.get(id) is some(some(_)) })
    and @left_out.size == rosters.size
    and (every id in @collectors { @left_out[id] is none })
    and is_increasing(@contributors)
    and every phone: Size {
      @contributors.has(phone)
        == (phone < setup.phones and is_listed_by(@collectors, phone, rosters))
    }
}

// Each collector that it turned away has given a roster, and the reason is true of that.
pub spec fn Panel.gives_true_reasons(self, rosters: [Roster?]) -> Bool {
  every id, shortfall in @left_out {
    if shortfall is some(reason) {
      rosters.get(id) is some(some(listed)) and reason.is_true_of(listed, @contributors)
    }
  }
}

pub spec fn Shortfall.is_true_of(self, listed: Roster, contributors: [Size]) -> Bool {
  match self {
    :short_roster(phones) => phones == listed.size
    :came_late(lacked) => not lacked.is_empty() and every phone: Size {
      lacked.has(phone) == (contributors.has(phone) and not listed.has(phone))
    }
  }
}

pub spec fn is_listed_by(collectors: [Size], phone: Size, rosters: [Roster?]) -> Bool {
  every id in collectors { rosters.get(id) is some(some(listed)) and listed.has(phone) }
}

// It was fixed at this tick, and has left out just the others whose rosters are in.
pub spec fn Panel.is_newly_fixed(self, rosters: [Roster?], tick: Int) -> Bool {
  @fixed_at == tick and every id, roster in rosters {
    if roster is none or @collectors.has(id) {
      @left_out.get(id) is some(none)
    } else {
      @left_out_at_fixing(id)
    }
  }
}

pub spec fn Panel.left_out_at_fixing(self, id: Int) -> Bool {
  @left_out.get(id) is some(some(:short_roster(_)))
}

// At most, some late collectors have joined or been turned away.
pub spec fn Panel.has_grown_from(self, was: Panel) -> Bool {
  @contributors == was.contributors
    and @fixed_at == was.fixed_at
    and @left_out.size == was.left_out.size
    and (every id, earlier in was.left_out {
      @left_out[id] == earlier or (earlier is none and @left_out[id] is some(:came_late(_)))
    })
    and @collectors.size >= was.collectors.size
    and every id in was.collectors { @collectors.has(id) }
}

// This collector wasn't left out at the fixing, and has given a roster with every contributor.
pub spec fn Panel.may_gain(self, id: Size, rosters: [Roster?]) -> Bool {
  not @left_out_at_fixing(id)
    and rosters.get(id) is some(some(listed))
    and every phone in @contributors { listed.has(phone) }
}

// `rosters` is by collector. Returns none if fewer than a quorum of them are there.
pub fn Panel.choose(rosters: [Roster?], setup: Setup, tick: Int) -> Panel? {
  claim (result is none) == (rosters.count(roster => roster is not none) < setup.sums_needed())
  claim if result is some(chosen) { chosen.is_drawn_from(rosters, setup) }
  claim if result is some(chosen) { chosen.is_newly_fixed(rosters, tick) }
  claim if result is some(chosen) { chosen.gives_true_reasons(rosters) }

  var collectors = List<Size>()
  for id, roster in rosters {
    invariant is_increasing(collectors)
      and every earlier in collectors { earlier < id and rosters[earlier] is not none }

    if roster is not none { collectors.push(id) }
  }

  if collectors.size < setup.sums_needed() { return none }
  var left_out: List<Shortfall?> = List.filled(rosters.size, none)
  loop {
    invariant is_increasing(collectors) and collectors.size >= setup.sums_needed()

    contributors = phones_on_all(collectors.map(id => rosters[id]), setup.phones)
    if collectors.size == setup.sums_needed() or setup.is_large_enough(contributors) {
      return Panel { collectors, contributors, fixed_at: tick, left_out }
    }

    sizes = collectors.map(id => rosters[id]?.size else panic("its roster is in"))
    shortest = find_shortest(sizes)
    left_out[collectors.remove(shortest)] = :short_roster(sizes[shortest])
  }
}

// Which of the rosters with these sizes is the shortest. On a tie, it's the last of them.
fn find_shortest(sizes: [Int]) -> Size {
  var shortest: Size = 0
  for at, size in sizes {
    if size <= sizes[shortest] { shortest = at }
  }

  shortest
}

// Each collector whose roster is new either joins or is turned away. `rosters` is by collector.
pub fn Panel.admit(edit self, rosters: [Roster?], tick: Int) {
  proved require is_increasing(@collectors)
  proved require @left_out.size == rosters.size and @gives_true_reasons(rosters)
  claim @has_grown_from(old self) and is_increasing(@collectors) and @gives_true_reasons(rosters)
  claim every id: Size {
    @collectors.has(id) == ((old @collectors).has(id) or (old self).may_gain(id, rosters))
  }

  claim every id, roster in rosters {
    (@left_out[id] is not none)
      == ((old @left_out)[id] is not none or (roster is not none and not @collectors.has(id)))
  }

  for id, roster in rosters {
    listed = roster else continue
    if @collectors.has(id) or @left_out[id] is not none { continue }

    // The list can't be shortened to suit a newcomer. Sums for it may be out already, even if none
    // has arrived, and totals for two lists would give away the phones that are on just one.
    lacked = @contributors.filter(phone => not listed.has(phone))
    if lacked.is_empty() {
      @collectors.insert(@collectors.find_where(other => other > id) else @collectors.size, id)
      @joinings.push(Joining { collector: id, tick })
    } else {
      @left_out[id] = :came_late(lacked)
    }
  }
}
