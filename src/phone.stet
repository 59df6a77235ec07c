// A phone's rules: split the count once, and send each collector its share until it has a receipt.
import ./polynomial
import ./protocol { Message, closing_tick }
import ./shares { Minutes, Share, modulus_without_quorum }

// One phone's part in one round.
pub type Phone {
  pub readonly id: Size,
  pub readonly round: Size,
  pub readonly shares: List<Share>,             // one for each collector
  pub readonly quorum_masks: List<Share> = [],  // kept for the trace, and empty without a quorum
  has_receipt: List<Bool>,
}
  claim @has_receipt.size == @shares.size
  // A retry has the same share as the first try. Shares from two splits wouldn't cancel.
  claim every method {
    @shares == old @shares
      and @quorum_masks == old @quorum_masks
      and @id == old @id
      and @round == old @round
  }

// `masks` has a random number for every collector but the last. The count itself isn't kept.
pub fn Phone.new(id: Size, round: Size, minutes: Minutes, masks: [Share]) -> Phone {
  claim result.id == id and result.round == round
  claim result.shares == shares.split(minutes, masks)
  claim result.shares.size == masks.size + 1
    and result.shares.sum() % modulus_without_quorum == minutes

  parts = shares.split(minutes, masks)
  Phone { id, round, has_receipt: List.filled(parts.size, false), shares: parts }
}

// `masks` has one random number fewer than the quorum.
pub fn Phone.for_quorum(
  id: Size,
  round: Size,
  minutes: Minutes,
  masks: [Share],
  collectors: Size,
) -> Phone {
  claim result.id == id and result.round == round and result.quorum_masks == masks
  claim result.shares.size == collectors and result.splits_for_quorum(minutes)

  parts = polynomial.split(minutes, masks, collectors)
  has_receipt = List.filled(parts.size, false)
  Phone { id, round, shares: parts, quorum_masks: masks, has_receipt }
}

pub spec fn Phone.splits_for_quorum(self, minutes: Minutes) -> Bool {
  every to, share in @shares { share == polynomial.share_at(minutes, @quorum_masks, to + 1) }
}

pub fn Phone.wake(self, tick: Int) -> List<Message> {
  // All that a phone ever tells a collector is that collector's own share.
  claim every message in result {
    message.round == @round
      and message.from == :phone(@id)
      and message.to is :collector(to)
      and to < @shares.size
      and message.body == :share(@shares[to])
  }

  var outbox = List<Message>()
  if tick >= closing_tick { return outbox }
  for to, share in @shares {
    if @has_receipt[to] { continue }
    outbox.push(Message {
      round: @round,
      from: :phone(@id),
      to: :collector(to),
      body: :share(share),
    })
  }

  outbox
}

pub fn Phone.receive(edit self, message: Message) {
  if message.round != @round { return }
  if message.body is :receipt and message.from is :collector(from) and from < @shares.size {
    @has_receipt[from] = true
  }
}
