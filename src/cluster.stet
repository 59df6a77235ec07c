// All the nodes together. The caller plays the network and the clock: it wakes any node at any
// tick, and delivers any message that was ever sent, as late and as often as it likes.
part proofs/cluster

import random { Rng }
import ./analyst { Analyst, Outcome }
import ./collector { Collector }
import ./phone { Phone }
import ./protocol { Message, Node, Roster, Setup, Verdict, is_increasing }
import ./shares { Minutes, Share, modulus }

pub type Cluster {
  pub readonly setup: Setup,
  pub readonly round: Size = 0,
  pub readonly phones: List<Phone> = [],
  pub readonly collectors: List<Collector>,
  analyst: Analyst,
  pub readonly minutes: ProofOnly<List<Minutes>> = proof_only([]),  // what each phone really played
  pub readonly sent: ProofOnly<List<Message>> = proof_only([]),     // every message of every round
}
  // No collector ever sends a sum for a group below the minimum size.
  claim every message in @sent {
    if message.body is :verdict(verdict) and verdict.sum is not none {
      verdict.contributors.size >= @setup.minimum
    }
  }
  // No collector ever sends two different verdicts in one round.
  claim every a in @sent {
    every b in @sent { is_consistent(a, b) }
  }
  claim every method { @setup == old @setup }
  // The rest is what the proofs need. What any node has heard is true of the node that said it.
  claim @minutes.size <= @setup.phones and are_dealt(@phones, @round, @setup, @minutes)
  claim are_placed(@collectors, @round, @setup)
  claim @analyst.round == @round and @analyst.setup == @setup
  claim every each in @collectors { holds_true_shares(each, @phones) }
  claim every each in @collectors { holds_true_rosters(each, @collectors) }
  claim holds_true_verdicts(@analyst, @collectors)
  claim every message in @sent {
    message.round < @round or (message.round == @round and is_true(message, @phones, @collectors))
  }

spec fn is_consistent(a: Message, b: Message) -> Bool {
  if a.round == b.round and a.from == b.from and a.body is :verdict(x) and b.body is :verdict(y) {
    x == y
  }
}

// It's in round 0, in which no phone takes part.
pub fn Cluster.new(setup: Setup) -> Cluster {
  claim result.setup == setup

  Cluster { setup, collectors: new_collectors(0, setup), analyst: Analyst.new(0, setup) }
}

// Each phone has played its entry in `minutes`. Every node starts afresh, though messages from
// earlier rounds may still arrive.
pub fn Cluster.start_round(edit self, minutes: [Minutes], edit rng: Rng) {
  require minutes.size == @setup.phones
  claim @minutes == minutes and identical(@sent, old @sent)

  @round += 1
  @minutes = proof_only(minutes)
  @phones = new_phones(@round, @setup, minutes, edit rng)
  @collectors = new_collectors(@round, @setup)
  @analyst = Analyst.new(@round, @setup)
}

// Returns the messages that the node sends.
pub fn Cluster.wake(edit self, node: Node, tick: Int) -> List<Message> {
  claim identical(@sent, old @sent + result) and @minutes == old @minutes

  outbox = match node {
    :phone(id) => @phones[id].wake(tick)
    :collector(id) => @collectors[id].wake(tick)
    :analyst => @analyst.wake(tick)
  }

  @sent = proof_only(@sent + outbox)
  outbox
}

// Returns the reply, if there is one.
pub fn Cluster.deliver(edit self, message: Message) -> Message? {
  proved require @has_sent(message)
  claim identical(@sent, if result is some(reply) { old @sent + [reply] } else { old @sent })
  claim @minutes == old @minutes

  match message.to {
    :phone(id) => @phones[id].receive(message)
    :analyst => @analyst.receive(message)
    :collector(id) => if @collectors[id].receive(message) is some(reply) {
      @sent = proof_only(@sent + [reply])
      return reply
    }
  }

  none
}

pub spec fn Cluster.has_sent(self, message: Message) -> Bool {
  any earlier in @sent { identical(earlier, message) }
}

pub fn Cluster.outcome(self) -> Outcome {
  claim is_exact(result, @minutes, @setup.minimum)
  claim match result {
    :published(contributors, _) => @reached_all(contributors)
    :too_few(reached) => @reached_all(reached) and reached.size < @setup.minimum
    :no_verdict(_) => any verdict in @analyst.verdicts { verdict is none }
    :lists_differ => false
  }

  outcome = @analyst.outcome()
  prove every id, heard in @analyst.verdicts {
    if heard is some(verdict) { @reached_all(verdict.contributors) }
  } by {
    lists_who_reached_all(self, id)
  }

  prove every a in @analyst.verdicts {
    every b in @analyst.verdicts {
      if a is some(x) and b is some(y) { x.contributors == y.contributors }
    }
  } by {
    if a is some(x) and b is some(y) { only_one_list(self, x.contributors, y.contributors) }
  }

  prove is_exact(outcome, @minutes, @setup.minimum) by {
    if outcome is :published(contributors, _) { masks_cancel(self, contributors) }
  }

  outcome
}

// These are just the phones from which every collector holds a share.
pub spec fn Cluster.reached_all(self, listed: [Size]) -> Bool {
  is_increasing(listed) and every phone: Size {
    listed.has(phone) == every each in @collectors { each.held.has(phone) }
  }
}

// A total is exactly what its contributors played, and they're enough different, real phones.
pub spec fn is_exact(outcome: Outcome, minutes: [Minutes], minimum: Int) -> Bool {
  if outcome is :published(contributors, total) {
    contributors.size >= minimum
      and is_increasing(contributors)
      and (every phone in contributors { phone < minutes.size })
      and total == contributors.sum(phone => minutes.get(phone) else 0)
  }
}

fn new_phones(round: Size, setup: Setup, minutes: [Minutes], edit rng: Rng) -> List<Phone> {
  claim are_dealt(result, round, setup, minutes)

  var phones = List<Phone>()
  for id, played in minutes {
    masks = List.filled_by(setup.collectors - 1, _ => Share(rng.below(modulus)))
    phones.push(Phone.new(id, round, played, masks))
  }

  phones
}

fn new_collectors(round: Size, setup: Setup) -> List<Collector> {
  claim are_placed(result, round, setup)
  claim every each in result {
    each.held.is_empty() and every roster in each.rosters { roster is none }
  }

  List.filled_by(setup.collectors, id => Collector.new(id, round, setup))
}
