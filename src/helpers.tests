// What the tests of several modules share.
import ./panel { Panel }

// The ids of this many phones or collectors.
pub fn ids_below(count: Size) -> List<Size> { List.filled_by(count, id => Size(id)) }

pub data Joining { tick: Int, collector: Size }

// The members that came after the fixing, in the order that they joined.
pub fn joinings_of(chosen: Panel) -> List<Joining> {
  var joinings = List<Joining>()
  for collector, standing in chosen.standings {
    if standing is :member(tick) and tick > chosen.fixed_at {
      joinings.push(Joining { tick, collector })
    }
  }

  joinings.sorted_by(joining => joining.tick)
}
