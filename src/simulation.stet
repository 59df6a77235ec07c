// Runs a cluster over a faulty network, a tick at a time.
import random { Rng }
import ./analyst { Outcome }
import ./cluster { Cluster, has_received, is_exact }
import ./downtime { Downtime, Outage, Risks }
import ./network { Faults, Loss, Network }
import ./panel { Panel }
import ./protocol { Message, Node, Setup, last_panel_tick, retry_ticks, round_ticks }
import ./shares { Minutes, Share }

// Each use of chance has its own stream of the seed, so that changing one leaves the others alone.
pub type Stream = minutes | masks | network | downtime

pub fn Stream.rng(self, seed: Int) -> Rng { random.stream(seed, Int(self)) }

// A phone whose share some collectors don't hold. With a quorum, only the panel's are named.
pub data Exclusion { phone: Size, missed: List<Size> }

// What became of a message. A share is too late if its collector has closed, and a roster if the
// analyst has given up on a panel.
pub type Fate = delivered | too_late | lost(Loss)

// Something that a trace shows. Each is recorded as it happens, so a round's events are in order.
pub data Event { tick: Int, step: Step }

pub type Step =
  | message(Message, Fate)  // It arrived or was lost.
  | fixing(collectors: List<Size>, contributors: List<Size>)
  | joining(collector: Size)
  | weighing(sums: List<Share?>, total: Int)  // The sums are by collector.

pub data RoundResult {
  round: Size,
  outcome: Outcome,
  excluded: List<Exclusion>,
  panel: Panel? = none,
  dropouts: List<Size> = [],
  outages: Map<Size, Outage> = Map(),  // by collector
  events: List<Event> = [],            // only if the round was traced
}

pub type Simulation {
  pub readonly nodes: Cluster,
  network: Network,
  risks: Risks,
  downtime: Downtime = Downtime.all_up(),
  downtime_rng: Rng,
  events: List<Event>? = none,  // while a round is being traced
}
  // The cluster's proofs need this: whatever is delivered was really sent.
  claim every packet in @network.packets() { @nodes.has_sent(packet.message) }
  claim every method {
    @nodes.setup == old @nodes.setup and @nodes.dealer.origin == old @nodes.dealer.origin
  }

pub fn Simulation.new(setup: Setup, faults: Faults, risks: Risks, seed: Int) -> Simulation {
  claim result.nodes.setup == setup and result.nodes.round == 0
  claim result.nodes.dealer.origin == Stream.masks.rng(seed)

  Simulation {
    nodes: Cluster.new(setup, Stream.masks.rng(seed)),
    network: Network.new(faults, Stream.network.rng(seed)),
    risks,
    downtime_rng: Stream.downtime.rng(seed),
  }
}

// Runs the next round, in which each phone has played its entry in `minutes`.
pub fn Simulation.run_round(edit self, minutes: [Minutes], is_traced: Bool = false) -> RoundResult {
  require minutes.size == @nodes.setup.phones
  claim is_exact(result.outcome, minutes, @nodes.setup.minimum)
  claim @nodes.explains(result.outcome)
  claim are_exclusions(result.excluded, @nodes)
  claim if @nodes.analyst.stage is :fixed(chosen) {
    result.panel == chosen
  } else {
    result.panel is none
  }

  claim if result.outcome is :no_quorum(_) { not @nodes.analyst.has_enough_rosters() }

  // No phone is both counted and excluded, and none goes unmentioned.
  claim if result.outcome is :published(contributors, _) {
    every phone in 0..minutes.size {
      contributors.has(phone) != any exclusion in result.excluded { exclusion.phone == phone }
    }
  }

  // A new number gives the round new masks, and sets its messages apart from older ones.
  claim @nodes.round == old @nodes.round + 1 and result.round == @nodes.round

  @nodes.start_round(minutes)
  @downtime = Downtime.draw(@risks, @nodes.setup, edit @downtime_rng)
  if is_traced { @events = List<Event>() }
  everyone = @nodes.setup.nodes()
  for tick in 0..round_ticks {
    invariant tick <= last_panel_tick or @nodes.analyst.stage is not :gathering

    while @network.next_arrival() is some(message) { @deliver(message, tick) }
    if tick % retry_ticks == 0 {
      for at, node in everyone {
        invariant if @nodes.analyst.stage is :gathering {
          tick < last_panel_tick or at < everyone.size
        }

        @wake(node, tick)
      }
    }

    @network.pass_tick()
  }

  outcome = @nodes.outcome()
  @record_weighing(outcome)
  RoundResult {
    round: @nodes.round,
    outcome,
    excluded: @exclusions(),
    panel: @nodes.analyst.panel(),
    dropouts: @downtime.dropouts(),
    outages: @downtime.outages,
    events: @events.take() else [],
  }
}

fn Simulation.wake(edit self, node: Node, tick: Int) {
  claim @nodes.minutes == old @nodes.minutes and @nodes.round == old @nodes.round
  claim if @nodes.analyst.stage is :gathering {
    old @nodes.analyst.stage is :gathering and (node is not :analyst or tick < last_panel_tick)
  }

  if @downtime.is_down(node, tick) { return }
  outbox = @nodes.wake(node, tick)
  if node is :analyst { @record_panel_changes(tick) }
  if outbox.is_empty() { return }  // Most turns send nothing, and this is quicker for them.
  for message in outbox {
    if @downtime.allows_send(node) { @send(message, tick) }
  }
}

fn Simulation.deliver(edit self, message: Message, tick: Int) {
  proved require @nodes.has_sent(message)
  claim @nodes.minutes == old @nodes.minutes and @nodes.round == old @nodes.round

  // Only an outage keeps a message that has arrived from its collector.
  claim if @downtime.is_down(message.to, tick) {
    identical(@nodes, old @nodes)
  } else {
    every id, each in @nodes.collectors { has_received(each, (old @nodes).collectors[id], message) }
  }

  if @downtime.is_down(message.to, tick) {
    return @record_message(tick, message, :lost(:receiver_down))
  }

  @record_message(tick, message, if @nodes.is_too_late(message) { :too_late } else { :delivered })
  if @nodes.deliver(message) is some(reply) { @send(reply, tick) }
}

fn Simulation.send(edit self, message: Message, tick: Int) {
  proved require @nodes.has_sent(message)
  claim identical(@nodes, old @nodes)

  if @network.send(message) is some(loss) { @record_message(tick, message, :lost(loss)) }
}

fn Simulation.record_message(edit self, tick: Int, message: Message, fate: Fate) {
  edit events = @events else return
  events.push(Event { tick, step: :message(message, fate) })
}

// What the analyst has just done to its panel, in its turn at this tick.
fn Simulation.record_panel_changes(edit self, tick: Int) {
  edit events = @events else return
  :fixed(chosen) = @nodes.analyst.stage else return
  if chosen.fixed_at == tick {
    events.push(Event { tick, step: :fixing(chosen.members(), chosen.contributors) })
    return
  }

  for id, standing in chosen.standings {
    if standing == :member(tick) { events.push(Event { tick, step: :joining(id) }) }
  }
}

// Without a quorum, the sums are just added up, and that needs no showing.
fn Simulation.record_weighing(edit self, outcome: Outcome) {
  edit events = @events else return
  if @nodes.setup.quorum is not none and outcome is :published(_, total) {
    events.push(Event { tick: round_ticks, step: :weighing(@nodes.analyst.sums_heard(), total) })
  }
}

// These are just the phones that missed a collector, each with just the collectors that it missed.
spec fn are_exclusions(excluded: [Exclusion], nodes: Cluster) -> Bool {
  (every exclusion in excluded { names_missed(exclusion, nodes) }) and every phone: Size {
    (any exclusion in excluded { exclusion.phone == phone })
      == (phone < nodes.setup.phones and any each in nodes.collectors {
        nodes.analyst.relies_on(each.id) and not each.held.has(phone)
      })
  }
}

spec fn names_missed(exclusion: Exclusion, nodes: Cluster) -> Bool {
  every id: Size {
    exclusion.missed.has(id)
      == (nodes.collectors.get(id) is some(each)
        and nodes.analyst.relies_on(id)
        and not each.held.has(exclusion.phone))
  }
}

// This looks inside the collectors, which the analyst can't do.
fn Simulation.exclusions(self) -> List<Exclusion> {
  claim are_exclusions(result, @nodes)
  claim if @nodes.analyst.stage is :gave_up { result.is_empty() }

  var excluded = List<Exclusion>()
  for phone in 0..@nodes.setup.phones {
    missed = @nodes.collectors.filter_map(
      each => if each.held.has(phone) or not @nodes.analyst.relies_on(each.id) {
        none
      } else {
        each.id
      }
    )
    if not missed.is_empty() { excluded.push(Exclusion { phone, missed }) }
  }

  excluded
}
