// What the tests of several modules share.
import ./panel { Panel }

pub data Joining { tick: Int, collector: Size }

// The members that came after the fixing, in the order that they joined.
pub fn joinings_of(chosen: Panel) -> List<Joining> {
  var joinings = List<Joining>()
  for collector, standing in chosen.standings {
    if standing is :member(tick) and tick > chosen.fixed_at {
      joinings.push(Joining { tick, collector })
    }
  }

  joinings.sorted_by(joining => joining.tick)
}
