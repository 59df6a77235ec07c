// All the nodes together. The caller plays the network and the clock: it wakes any node at any
// tick, and delivers any message that was ever sent, as late and as often as it likes.
import random { Rng }
import ./analyst { Analyst, Outcome }
import ./collector { Collector }
import ./phone { Phone }
import ./protocol { Message, Node, Setup }
import ./shares { Minutes, Share, modulus }

pub type Cluster {
  pub readonly setup: Setup,
  pub readonly round: Size,
  pub readonly phones: List<Phone>,
  pub readonly collectors: List<Collector>,
  analyst: Analyst,
}

// Starts round 1, in which each phone has played its entry in `minutes`.
pub fn Cluster.new(setup: Setup, minutes: [Minutes], edit rng: Rng) -> Cluster {
  require minutes.size == setup.phones

  Cluster {
    setup,
    round: 1,
    phones: new_phones(1, setup, minutes, edit rng),
    collectors: new_collectors(1, setup),
    analyst: Analyst.new(1, setup),
  }
}

// Every node starts afresh, though messages from earlier rounds may still arrive.
pub fn Cluster.next_round(edit self, minutes: [Minutes], edit rng: Rng) {
  require minutes.size == @setup.phones

  @round += 1
  @phones = new_phones(@round, @setup, minutes, edit rng)
  @collectors = new_collectors(@round, @setup)
  @analyst = Analyst.new(@round, @setup)
}

// Returns the messages that the node sends.
pub fn Cluster.wake(edit self, node: Node, tick: Int) -> List<Message> {
  match node {
    :phone(id) => @phones[id].wake(tick)
    :collector(id) => @collectors[id].wake(tick)
    :analyst => @analyst.wake(tick)
  }
}

// Returns the reply, if there is one.
pub fn Cluster.deliver(edit self, message: Message) -> Message? {
  match message.to {
    :phone(id) => @phones[id].receive(message)
    :collector(id) => return @collectors[id].receive(message)
    :analyst => @analyst.receive(message)
  }

  none
}

pub fn Cluster.outcome(self) -> Outcome { @analyst.outcome() }

fn new_phones(round: Size, setup: Setup, minutes: [Minutes], edit rng: Rng) -> List<Phone> {
  var phones = List<Phone>()
  for id, played in minutes {
    masks = List.filled_by(setup.collectors - 1, _ => Share(rng.below(modulus)))
    phones.push(Phone.new(id, round, played, masks))
  }

  phones
}

fn new_collectors(round: Size, setup: Setup) -> List<Collector> {
  List.filled_by(setup.collectors, id => Collector.new(id, round, setup))
}
