// A collector's rules. It takes shares until it closes, and then swaps rosters with the other
// collectors. Once it has every roster, it adds up the shares of the phones that are on them all.
// With a quorum, it gives its roster to the analyst instead, who says which phones to add up.
import ./polynomial
import ./protocol { Message, Roster, Setup, Verdict, closing_tick, is_increasing }
import ./shares { Share }

// One collector's part in one round.
pub type Collector {
  pub readonly id: Size,
  pub readonly round: Size,
  pub readonly setup: Setup,
  pub readonly held: Map<Size, Share> = Map(),  // by phone
  pub readonly rosters: List<Roster?>,          // by collector, with its own once it has closed
  pub readonly verdict: Verdict? = none,
}
  claim @id < @rosters.size and @rosters.size == @setup.collectors
  claim if @rosters[@id] is some(own) {
    every phone: Size { own.has(phone) == @held.has(phone) }
  }
  claim if @verdict is some(verdict) {
    is_increasing(verdict.contributors)
      and (@setup.quorum is not none or is_agreed(verdict.contributors, @rosters, @setup.phones))
      and is_sum_of(verdict, @held, @setup)
      and (verdict.sum is not none) == (verdict.contributors.size >= @setup.minimum)
  }
  claim every method {
    @id == old @id and @round == old @round and @setup == old @setup
  }
  // It never changes its verdict or its roster.
  claim every method { old @verdict is none or @verdict == old @verdict }
  claim every method {
    (old @rosters)[@id] is none or identical(@rosters[@id], (old @rosters)[@id])
  }

// Every roster is in, and the contributors are just the phones that are on them all.
pub spec fn is_agreed(contributors: [Size], rosters: [Roster?], phones: Int) -> Bool {
  is_increasing(contributors)
    and (every roster in rosters { roster is not none })
    and every phone: Size {
      contributors.has(phone) == (phone < phones and protocol.is_on_all(phone, rosters))
    }
}

pub spec fn is_sum_of(verdict: Verdict, held: Map<Size, Share>, setup: Setup) -> Bool {
  (every phone in verdict.contributors { held.has(phone) })
    and if verdict.sum is some(sum) {
      sum == verdict.contributors.sum(phone => held.get(phone) else 0) % setup.modulus()
    }
}

pub fn Collector.new(id: Size, round: Size, setup: Setup) -> Collector {
  require id < setup.collectors

  Collector { id, round, setup, rosters: List.filled(setup.collectors, none) }
}

pub fn Collector.roster(self) -> read Roster? { @rosters[@id] }

pub spec fn Collector.is_open(self) -> Bool { @rosters[@id] is none }

// Closes if it's time, and asks for the rosters that it lacks.
pub fn Collector.wake(edit self, tick: Int) -> List<Message> {
  claim identical(@held, old @held)
  claim @is_open() == ((old self).is_open() and tick < closing_tick)
  claim every message in result {
    message.round == @round and message.from == :collector(@id) and message.body is :roster_request
  }

  var outbox = List<Message>()
  if tick < closing_tick { return outbox }
  if @roster() is none { @file_roster(@id, Frozen.of(Set.of(@held.keys()))) }
  if @setup.quorum is not none { return outbox }
  for peer, roster in @rosters {
    if roster is not none { continue }
    outbox.push(Message {
      round: @round,
      from: :collector(@id),
      to: :collector(peer),
      body: :roster_request,
    })
  }

  outbox
}

// Returns the reply, if there's one to give yet.
pub fn Collector.receive(edit self, message: Message) -> Message? {
  // A share is taken if it's for this round and the collector hasn't closed, and is never dropped.
  claim every phone: Size {
    @held.has(phone)
      == ((old @held).has(phone)
        or (message.round == @round
          and message.from == :phone(phone)
          and message.body is :share(_)
          and (old self).is_open()))
  }

  claim @is_open() == (old self).is_open()

  if message.round != @round { return none }
  if message.from is :phone(phone) and message.body is :share(share) {
    if @roster() is not none { return none }
    if not @held.has(phone) { @held[phone] = share }
    return message.reply(:receipt)
  }

  if @setup.quorum is none {
    @receive_without_quorum(message)
  } else {
    @receive_with_quorum(message)
  }
}

// It only answers the analyst. It swaps no rosters, since the analyst chooses the list.
fn Collector.receive_with_quorum(edit self, message: Message) -> Message? {
  proved require @setup.quorum is not none

  match (message.from, message.body) {
    (:analyst, :roster_request) => message.reply(:roster(try @roster()))
    (:analyst, :sum_request(contributors)) => {
      if @verdict is none and @can_add_up(contributors) {
        @verdict = verdict_for(contributors, @held, @setup)
      }

      message.reply(:verdict(try @verdict))
    }
    else => none
  }
}

// It swaps rosters with its peers. The analyst gets just the verdict, and can't choose the list.
fn Collector.receive_without_quorum(edit self, message: Message) -> Message? {
  proved require @setup.quorum is none

  match (message.from, message.body) {
    (:collector(_), :roster_request) => message.reply(:roster(try @roster()))
    (:collector(peer), :roster(roster)) if peer != @id and peer < @rosters.size => {
      if @rosters[peer] is none { @file_roster(peer, roster) }
      none
    }
    (:analyst, :verdict_request) => message.reply(:verdict(try @verdict))
    else => none
  }
}

// The list has to be of different phones on its roster, or one phone could pass for a whole group.
fn Collector.can_add_up(self, contributors: [Size]) -> Bool {
  claim if result {
    is_increasing(contributors) and every phone in contributors { @held.has(phone) }
  }

  own = @roster() else return false
  for at, phone in contributors {
    if not own.has(phone) or (at > 0 and contributors[at - 1] >= phone) { return false }
  }

  true
}

// Without a quorum, the last roster to be filed settles the verdict.
fn Collector.file_roster(edit self, collector: Size, take roster: Roster) {
  proved require collector < @rosters.size and @rosters[collector] is none
  proved require collector != @id or every phone: Size { roster.has(phone) == @held.has(phone) }

  @rosters[collector] = roster
  if @setup.quorum is not none or @rosters.any(filed => filed is none) { return }
  @verdict = verdict_for(protocol.phones_on_all(@rosters, @setup.phones), @held, @setup)
}

fn verdict_for(take contributors: List<Size>, held: Map<Size, Share>, setup: Setup) -> Verdict {
  proved require every phone in contributors { held.has(phone) }
  claim result.contributors == contributors and is_sum_of(result, held, setup)
  claim (result.sum is not none) == (contributors.size >= setup.minimum)

  if not setup.is_large_enough(contributors) { return Verdict { contributors, sum: none } }
  parts = contributors.map(phone => held[phone])
  sum = if setup.quorum is none { shares.add_up(parts) } else { polynomial.add_up(parts) }
  Verdict { contributors, sum }
}
