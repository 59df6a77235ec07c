// All the nodes together. The caller plays the network and the clock: it wakes any node at any
// tick, and delivers any message that was ever sent, as late and as often as it likes.
part proofs/cluster, proofs/quorum

import random { Rng }
import ./analyst { Analyst, Outcome, Stage }
import ./collector { Collector }
import ./masks { Dealer, nth_draw }
import ./panel { Standing }
import ./phone { Phone }
import ./polynomial { Curve, Position, height, wrapped }
import ./protocol { Message, Node, Roster, Setup, Verdict, closing_tick, is_increasing }
import ./shares { Minutes, Share, modulus_without_quorum }

pub type Cluster {
  pub readonly setup: Setup,
  pub readonly round: Size = 0,
  pub readonly phones: List<Phone> = [],
  pub readonly collectors: List<Collector>,
  pub readonly analyst: Analyst,
  pub readonly dealer: Dealer,
  pub readonly minutes: ProofOnly<List<Minutes>> = proof_only([]),  // what each phone really played
  pub readonly sent: ProofOnly<List<Message>> = proof_only([]),     // every message of every round
}
  // No collector ever sends a sum for a group below the minimum size.
  claim every message in @sent {
    if message.body is :verdict(verdict) and verdict.sum is not none {
      verdict.contributors.size >= @setup.minimum
    }
  }
  // No collector ever sends two different verdicts in one round.
  claim every a in @sent {
    every b in @sent { is_consistent(a, b) }
  }
  // All the verdicts of a round, from all the collectors, are for one list.
  claim every a in @sent {
    every b in @sent { are_for_one_list(a, b) }
  }
  // A share only ever goes from a phone to a collector, and the analyst only gets verdicts, or with
  // a quorum rosters too.
  claim every message in @sent { is_discreet(message, @setup) }
  // Nothing leaves the record that those four claims are about.
  claim every method {
    (old @sent).size <= @sent.size and identical(@sent[..(old @sent).size], old @sent)
  }
  // Every mask of every round is a draw of its own, from one generator that never starts again.
  claim every each in @phones { has_own_masks(each, @setup, @dealer.origin) }
  claim @dealer.dealt == first_draw(@setup, @round + 1, 0) and @dealer.modulus == @setup.modulus()
  claim every method {
    @dealer.origin == old @dealer.origin and @round >= old @round
  }
  claim every method { @setup == old @setup }
  // The rest is what the proofs need. What any node has heard is true of the node that said it.
  claim @minutes.size <= @setup.phones and are_dealt(@phones, @round, @setup, @minutes)
  claim are_placed(@collectors, @round, @setup)
  claim @analyst.round == @round and @analyst.setup == @setup
  claim every each in @collectors { holds_true_shares(each, @phones) }
  claim every each in @collectors { holds_true_rosters(each.rosters, @collectors) }
  claim holds_true_rosters(@analyst.rosters, @collectors)
  claim every each in @collectors {
    if @setup.quorum is not none and each.verdict is some(verdict) {
      is_panels_list(verdict.contributors, @analyst.stage)
    }
  }
  claim every message in @sent {
    if message.round == @round and message.body is :sum_request(listed) {
      is_panels_list(listed, @analyst.stage)
    }
  }
  claim holds_true_verdicts(@analyst, @collectors)
  claim every message in @sent {
    message.round < @round or (message.round == @round and is_true(message, @phones, @collectors))
  }

spec fn is_consistent(a: Message, b: Message) -> Bool {
  if a.round == b.round and a.from == b.from and a.body is :verdict(x) and b.body is :verdict(y) {
    x == y
  }
}

spec fn are_for_one_list(a: Message, b: Message) -> Bool {
  if a.round == b.round and a.body is :verdict(x) and b.body is :verdict(y) {
    x.contributors == y.contributors
  }
}

spec fn is_discreet(message: Message, setup: Setup) -> Bool {
  (if message.body is :share(_) { message.from is :phone(_) and message.to is :collector(_) })
    and if message.to is :analyst {
      message.body is :verdict(_) or (setup.quorum is not none and message.body is :roster(_))
    }
}

// A phone's masks are the draws that are set aside for it in its round. Without a quorum, they're
// all of its shares but the last.
spec fn has_own_masks(sender: Phone, setup: Setup, origin: Rng) -> Bool {
  first = first_draw(setup, sender.round, sender.id)
  used = if setup.quorum is none { sender.shares } else { sender.quorum_masks }
  every at in 0..setup.masks_per_phone() {
    at < used.size and used[at] == nth_draw(origin, setup.modulus(), first + at)
  }
}

spec fn first_draw(setup: Setup, round: Int, phone: Int) -> Int {
  ((round - 1) * setup.phones + phone) * setup.masks_per_phone()
}

// Says which mask is meant: the one at this place among a phone's masks in a round.
pub spec data MaskUse { round: Size, phone: Size, at: Size }

// No draw is set aside twice, whether for one phone, for two phones or in two rounds.
pub proof fn no_draw_is_shared(setup: Setup, a: MaskUse, b: MaskUse) {
  require a.phone < setup.phones, a.at < setup.masks_per_phone()
  require b.phone < setup.phones, b.at < setup.masks_per_phone()
  require a != b

  claim first_draw(setup, a.round, a.phone) + a.at != first_draw(setup, b.round, b.phone) + b.at
}

// Whatever a phone was dealt, fewer collectors than the quorum can't tell its count from another.
pub proof fn small_groups_learn_nothing(
  cluster: Cluster,
  id: Size,
  group: [Position],
  other: Minutes,
) {
  require id < cluster.phones.size
  require cluster.setup.quorum is some(needed) and group.size < needed

  claim cluster.phones[id].splits_for_quorum(cluster.minutes[id])
  claim polynomial.fits_as_well(cluster.minutes[id], other, cluster.phones[id].quorum_masks, group)

  polynomial.shares_fit_any_count(
    cluster.minutes[id],
    other,
    cluster.phones[id].quorum_masks,
    group,
  )
}

// It's in round 0, in which no phone takes part. Every mask will come from `mask_rng`.
pub fn Cluster.new(setup: Setup, mask_rng: Rng) -> Cluster {
  claim result.setup == setup and result.round == 0 and result.dealer.origin == mask_rng

  Cluster {
    setup,
    collectors: new_collectors(0, setup),
    analyst: Analyst.new(0, setup),
    dealer: Dealer.new(mask_rng, setup.modulus()),
  }
}

// Each phone has played its entry in `minutes`. Every node starts afresh, though messages from
// earlier rounds may still arrive.
pub fn Cluster.start_round(edit self, minutes: [Minutes]) {
  require minutes.size == @setup.phones
  claim @round == old @round + 1 and @minutes == minutes and identical(@sent, old @sent)
  claim every each in @collectors { each.is_open() and each.held.is_empty() }

  @round += 1
  @minutes = proof_only(minutes)
  @phones = new_phones(@round, @setup, minutes, edit @dealer)
  @collectors = new_collectors(@round, @setup)
  @analyst = Analyst.new(@round, @setup)
}

// Returns the messages that the node sends.
pub fn Cluster.wake(edit self, node: Node, tick: Int) -> List<Message> {
  claim identical(@sent, old @sent + result) and @minutes == old @minutes

  // A collector closes the first time that it wakes at or after the closing tick.
  claim every id, each in @collectors {
    identical(each.held, (old @collectors)[id].held)
      and each.is_open()
        == ((old @collectors)[id].is_open() and (node != :collector(id) or tick < closing_tick))
  }

  claim if @analyst.stage is :gathering {
    old @analyst.stage is :gathering and (node is not :analyst or tick < protocol.last_panel_tick)
  }

  outbox = match node {
    :phone(id) => @phones[id].wake(tick)
    :collector(id) => @collectors[id].wake(tick)
    :analyst => @analyst.wake(tick)
  }

  @sent = proof_only(@sent + outbox)
  outbox
}

// Returns the reply, if there is one.
pub fn Cluster.deliver(edit self, message: Message) -> Message? {
  proved require @has_sent(message)
  claim identical(@sent, if result is some(reply) { old @sent + [reply] } else { old @sent })
  claim @minutes == old @minutes

  // A collector holds a phone's share if, and only if, one reached it while it was open.
  claim every id, each in @collectors { has_received(each, (old @collectors)[id], message) }

  claim @analyst.stage == old @analyst.stage

  match message.to {
    :phone(id) => @phones[id].receive(message)
    :analyst => @analyst.receive(message)
    :collector(id) => if @collectors[id].receive(message) is some(reply) {
      prove every earlier in @sent { are_for_one_list(earlier, reply) } by {
        if earlier.round == @round
            and earlier.body is :verdict(_)
            and earlier.from is :collector(peer) {
          lists_agree(@collectors, @round, @setup, @analyst.stage, id, peer)
        }
      }

      @sent = proof_only(@sent + [reply])
      return reply
    }
  }

  none
}

// Whether this is a share for a collector that has closed, or a roster for an analyst that has
// given up.
pub fn Cluster.is_too_late(self, message: Message) -> Bool {
  match (message.to, message.body) {
    (:collector(id), :share(_)) => @collectors[id].roster() is not none
    (:analyst, :roster(_)) => not @analyst.keeps_rosters()
    else => false
  }
}

pub spec fn has_received(now: Collector, was: Collector, message: Message) -> Bool {
  is_in_time = was.is_open() and message.round == was.round
  is_share = message.to == :collector(was.id) and message.body is :share(_)
  now.is_open() == was.is_open() and every phone: Size {
    now.held.has(phone)
      == (was.held.has(phone) or (is_in_time and is_share and message.from == :phone(phone)))
  }
}

pub spec fn Cluster.has_sent(self, message: Message) -> Bool {
  any earlier in @sent { identical(earlier, message) }
}

pub fn Cluster.outcome(self) -> Outcome {
  claim is_exact(result, @minutes, @setup.minimum)
  claim @explains(result)

  outcome = @analyst.outcome()
  prove every id, heard in @analyst.verdicts {
    if heard is some(verdict) { @reached_all(verdict.contributors) }
  } by {
    lists_who_reached_all(self, id)
  }

  prove every a in @analyst.verdicts {
    every b in @analyst.verdicts {
      if a is some(x) and b is some(y) { x.contributors == y.contributors }
    }
  } by {
    if a is some(x) and b is some(y) { only_one_list(self, x.contributors, y.contributors) }
  }

  prove is_exact(outcome, @minutes, @setup.minimum) by {
    if outcome is :published(contributors, total) {
      if @setup.quorum is none {
        masks_cancel(self, contributors)
      } else {
        quorum_gives_total(self, contributors, total)
      }
    }
  }

  prove @explains(outcome) by {
    if @analyst.stage is :fixed(chosen) {
      lists_who_reached_panel(self, chosen.contributors)
      someone_is_silent(self)
      prove every heard in @analyst.verdicts {
        if heard is some(verdict) { verdict.contributors == chosen.contributors }
      }
    }

    prove if outcome is :no_verdict(silent) {
      not silent.is_empty()
        and @analyst.verdicts.count(heard => heard is not none) < @setup.sums_needed()
    }
  }

  outcome
}

// The outcome lists the right phones or collectors, and any reason that it gives is true.
pub spec fn Cluster.explains(self, outcome: Outcome) -> Bool {
  match outcome {
    :published(contributors, _) => @reached_all(contributors)
    :too_few(reached) => @reached_all(reached) and reached.size < @setup.minimum
    :no_verdict(silent) => not silent.is_empty()
      and @analyst.verdicts.count(heard => heard is not none) < @setup.sums_needed()
      and every id: Size {
        silent.has(id)
          == (id < @setup.collectors and @analyst.relies_on(id) and @analyst.verdicts[id] is none)
      }
    :no_quorum(unheard) => @analyst.stage is :gathering | :gave_up and every id: Size {
      unheard.has(id) == (id < @setup.collectors and @analyst.rosters[id] is none)
    }
    :lists_differ => false
  }
}

// These are just the phones from which every collector, or the whole panel, holds a share.
pub spec fn Cluster.reached_all(self, listed: [Size]) -> Bool {
  is_increasing(listed) and every phone: Size {
    listed.has(phone)
      == every each in @collectors { not @analyst.relies_on(each.id) or each.held.has(phone) }
  }
}

// A total is exactly what its contributors played, and they're enough different, real phones.
pub spec fn is_exact(outcome: Outcome, minutes: [Minutes], minimum: Int) -> Bool {
  if outcome is :published(contributors, total) {
    contributors.size >= minimum
      and is_increasing(contributors)
      and (every phone in contributors { phone < minutes.size })
      and total == contributors.sum(phone => minutes.get(phone) else 0)
  }
}

fn new_phones(round: Size, setup: Setup, minutes: [Minutes], edit dealer: Dealer) -> List<Phone> {
  proved require minutes.size == setup.phones and dealer.dealt == first_draw(setup, round, 0)
  proved require dealer.modulus == setup.modulus()
  claim are_dealt(result, round, setup, minutes)
  claim every each in result { has_own_masks(each, setup, dealer.origin) }
  claim dealer.dealt == first_draw(setup, round + 1, 0) and dealer.origin == old dealer.origin
  claim dealer.modulus == old dealer.modulus

  var phones = List<Phone>()
  for id, played in minutes {
    invariant dealer.dealt == first_draw(setup, round, id)

    dealt = dealer.deal(setup.masks_per_phone())
    phones.push(
      if setup.quorum is none {
        Phone.new(id, round, played, dealt)
      } else {
        Phone.for_quorum(id, round, played, dealt, setup.collectors)
      }
    )
  }

  phones
}

fn new_collectors(round: Size, setup: Setup) -> List<Collector> {
  claim are_placed(result, round, setup)
  claim every each in result {
    each.held.is_empty() and every roster in each.rosters { roster is none }
  }

  List.filled_by(setup.collectors, id => Collector.new(id, round, setup))
}
