// Runs a cluster over a faulty network, a tick at a time.
import random { Rng }
import ./analyst { Outcome }
import ./cluster { Cluster, is_exact }
import ./downtime { Downtime, Outage, Risks }
import ./network { Faults, Network }
import ./protocol { Message, Node, Setup, retry_ticks, round_ticks }
import ./shares { Minutes }

// Each use of chance has its own stream of the seed, so that changing one leaves the others alone.
pub type Stream = minutes | masks | network | downtime

pub fn Stream.rng(self, seed: Int) -> Rng { random.stream(seed, Int(self)) }

// A phone whose share some collectors don't hold.
pub data Exclusion { phone: Size, missed: List<Size> }

pub data RoundResult {
  round: Size,
  outcome: Outcome,
  excluded: List<Exclusion>,
  dropouts: List<Size> = [],
  outages: Map<Size, Outage> = Map(),  // by collector
}

pub type Simulation {
  pub readonly nodes: Cluster,
  network: Network,
  risks: Risks,
  downtime: Downtime = Downtime.all_up(),
  mask_rng: Rng,
  downtime_rng: Rng,
}
  // The cluster's proofs need this: whatever is delivered was really sent.
  claim every packet in @network.packets() { @nodes.has_sent(packet.message) }
  claim every method { @nodes.setup == old @nodes.setup }

pub fn Simulation.new(setup: Setup, faults: Faults, risks: Risks, seed: Int) -> Simulation {
  claim result.nodes.setup == setup

  Simulation {
    nodes: Cluster.new(setup),
    network: Network.new(faults, Stream.network.rng(seed)),
    risks,
    mask_rng: Stream.masks.rng(seed),
    downtime_rng: Stream.downtime.rng(seed),
  }
}

// Runs the next round, in which each phone has played its entry in `minutes`.
pub fn Simulation.run_round(edit self, minutes: [Minutes]) -> RoundResult {
  require minutes.size == @nodes.setup.phones
  claim is_exact(result.outcome, minutes, @nodes.setup.minimum)

  @nodes.start_round(minutes, edit @mask_rng)
  @downtime = Downtime.draw(@risks, @nodes.setup, edit @downtime_rng)
  everyone = @nodes.setup.nodes()
  for tick in 0..round_ticks {
    while @network.next_arrival() is some(message) { @deliver(message, tick) }
    if tick % retry_ticks == 0 {
      for node in everyone { @wake(node, tick) }
    }

    @network.pass_tick()
  }

  RoundResult {
    round: @nodes.round,
    outcome: @nodes.outcome(),
    excluded: @exclusions(),
    dropouts: @downtime.dropouts(),
    outages: @downtime.outages,
  }
}

fn Simulation.wake(edit self, node: Node, tick: Int) {
  claim @nodes.minutes == old @nodes.minutes

  if @downtime.is_down(node, tick) { return }
  for message in @nodes.wake(node, tick) {
    if @downtime.allows_send(node) { @send(message) }
  }
}

fn Simulation.deliver(edit self, message: Message, tick: Int) {
  proved require @nodes.has_sent(message)
  claim @nodes.minutes == old @nodes.minutes

  if @downtime.is_down(message.to, tick) { return }
  if @nodes.deliver(message) is some(reply) { @send(reply) }
}

fn Simulation.send(edit self, message: Message) {
  proved require @nodes.has_sent(message)
  claim identical(@nodes, old @nodes)

  _ = @network.send(message)
}

// This looks inside the collectors, which the analyst can't do.
fn Simulation.exclusions(self) -> List<Exclusion> {
  var excluded = List<Exclusion>()
  for phone in 0..@nodes.setup.phones {
    missed = @nodes.collectors.filter_map(each => if each.held.has(phone) { none } else { each.id })
    if not missed.is_empty() { excluded.push(Exclusion { phone, missed }) }
  }

  excluded
}
