// A network that loses, repeats and delays messages, but never alters or invents one.
import random { Rng }
import ./protocol { Message, Node }

pub type Percent = Int where 0 <= it <= 100
pub type Delay = Int where 1 <= it <= 1 << 56

// Joins two nodes, in both directions.
pub data Link { a: Node, b: Node }

pub data Faults {
  loss: Percent = 0,
  duplicates: Percent = 0,
  max_delay: Delay = 1,  // in ticks
  cuts: Set<Link> = Set(),
}

// Why a message didn't get through.
pub type Loss = by_chance | link_cut | receiver_down

// `order` breaks ties, so that messages which are due together arrive as they were sent.
pub data Packet { due: Int, order: Int, message: Message }

pub type Network {
  faults: Faults,
  rng: Rng,
  now: Int = 0,
  packets_made: Int = 0,
  in_flight: Heap<Packet> = Heap(),
}

pub fn Network.new(faults: Faults, rng: Rng) -> Network {
  claim result.packets().is_empty()

  Network { faults, rng }
}

pub spec fn Network.packets(self) -> [Packet] { @in_flight.items() }

pub spec fn Network.carries(self, message: Message) -> Bool {
  any packet in @packets() { identical(packet.message, message) }
}

// Returns none if the message is on its way.
pub fn Network.send(edit self, message: Message) -> Loss? {
  claim every packet in @packets() {
    identical(packet.message, message) or (old self).carries(packet.message)
  }

  if @faults.is_cut(message.from, message.to) { return :link_cut }
  if happens(@faults.loss, edit @rng) { return :by_chance }
  @launch(message)
  if happens(@faults.duplicates, edit @rng) { @launch(message) }
  none
}

// Takes out the next message that has arrived by now.
pub fn Network.next_arrival(edit self) -> Message? {
  claim if result is some(message) { (old self).carries(message) }
  claim every packet in @packets() { (old self).carries(packet.message) }

  if (try @in_flight.peek()).due > @now { return none }
  packet = try @in_flight.pop(is_earlier)
  packet.message
}

pub fn Network.pass_tick(edit self) { @now += 1 }

pub fn happens(chance: Percent, edit rng: Rng) -> Bool { rng.below(100) < chance }

fn Network.launch(edit self, message: Message) {
  due = @now + @rng.between(1, @faults.max_delay)
  @in_flight.push(Packet { due, order: @packets_made, message }, is_earlier)
  @packets_made += 1
}

fn is_earlier(a: Packet, b: Packet) -> Bool { (a.due, a.order) < (b.due, b.order) }

fn Faults.is_cut(self, from: Node, to: Node) -> Bool {
  @cuts.has(Link { a: from, b: to }) or @cuts.has(Link { a: to, b: from })
}
