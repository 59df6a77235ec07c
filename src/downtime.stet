// Which nodes go down in a round, and when. One that's down neither sends nor receives.
import random { Rng }
import ./network { Percent, happens }
import ./protocol { Node, Setup, round_ticks }

// The chance in each round that a phone drops out, and that a collector has an outage.
pub data Risks {
  dropouts: Percent = 0,
  outages: Percent = 0,
  staged: Map<Size, Outage> = Map(),  // by collector, in place of its chance outage
}

// The collector comes back at tick `until`, with all that it held.
pub data Outage { from: Int, until: Int }

pub type Downtime {
  sends_left: Map<Size, Size> = Map(),              // for each phone that drops out
  pub readonly outages: Map<Size, Outage> = Map(),  // by collector
}

pub fn Downtime.all_up() -> Downtime { Downtime {} }

// A phone drops out once it has sent none, some or all of its shares, and is gone for the round.
// An outage may start at any tick, and ends with the round at the latest.
pub fn Downtime.draw(risks: Risks, setup: Setup, edit rng: Rng) -> Downtime {
  var downtime = Downtime.all_up()
  for phone in 0..setup.phones {
    if not happens(risks.dropouts, edit rng) { continue }
    downtime.sends_left[phone] = rng.between(0, setup.collectors)
  }

  for collector in 0..setup.collectors {
    // This is drawn even if it's replaced, so that the seed's other faults stay as they were.
    by_chance = draw_outage(risks.outages, edit rng)
    outage = risks.staged.get(collector) else by_chance else continue
    downtime.outages[collector] = outage
  }

  downtime
}

fn draw_outage(chance: Percent, edit rng: Rng) -> Outage? {
  if not happens(chance, edit rng) { return none }
  from = rng.below(round_ticks)
  Outage { from, until: min(from + rng.between(1, round_ticks), round_ticks) }
}

pub fn Downtime.is_down(self, node: Node, tick: Int) -> Bool {
  match node {
    :phone(id) => @sends_left.get(id) == 0
    :collector(id) => @outages.get(id) is some(outage) and outage.from <= tick < outage.until
    :analyst => false
  }
}

// Counts a message that the node is about to send. Returns false if it has dropped out instead.
pub fn Downtime.allows_send(edit self, node: Node) -> Bool {
  :phone(id) = node else return true
  edit left = @sends_left.get(id) else return true
  if left == 0 { return false }
  left -= 1
  true
}

pub fn Downtime.dropouts(self) -> List<Size> { @sends_left.keys() }
