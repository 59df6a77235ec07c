// Splits a number into shares that look random, and adds shares back up, for a round without a
// quorum. polynomial.stet does that for a round with one, and uses the same types and limits.

// Shares are added as on a clock face, wrapping around at this number.
pub const modulus_without_quorum = 1_000_000_000_000_000_000

// These two limits keep every true total below either modulus, so that it never wraps.
pub const max_minutes = 999_999_999
pub const max_phones = 1_000_000_000

pub type Minutes = Int where 0 <= it <= max_minutes

// A quorum's prime is a little smaller, so these two fit both kinds of round.
pub type Share = Int where 0 <= it < modulus_without_quorum
pub type Modulus = Int where 1 <= it <= modulus_without_quorum

pub fn add_up(shares: [Share]) -> Share {
  claim result == shares.sum() % modulus_without_quorum

  var total: Share = 0
  for share in shares { total = (total + share) % modulus_without_quorum }

  total
}

// The masks are random numbers, and are the first shares. The last share cancels them.
pub fn split(minutes: Minutes, masks: [Share]) -> List<Share> {
  claim result.size == masks.size + 1 and result[..masks.size] == masks
  claim result.sum() % modulus_without_quorum == minutes

  var shares = copy masks
  shares.push((minutes + modulus_without_quorum - add_up(masks)) % modulus_without_quorum)
  shares
}

// The masks under which a count of `other` gives every collector but `honest` the same share that
// `minutes` gives it under `masks`.
fn disguise(minutes: Minutes, other: Minutes, masks: [Share], honest: Size) -> List<Share> {
  var changed = copy masks
  if honest < masks.size {
    changed[honest] =
      (masks[honest] + other - minutes + modulus_without_quorum) % modulus_without_quorum
  }

  changed
}

// The shares that all but one of the collectors hold fit any other count just as well. The two
// counts' masks pair off one to one, so if masks are uniformly random, neither count is likelier.
pub proof fn shares_fit_any_count(minutes: Minutes, other: Minutes, masks: [Share], honest: Size) {
  require honest <= masks.size

  claim disguise(other, minutes, disguise(minutes, other, masks, honest), honest) == masks
  claim every collector in 0..=masks.size {
    collector == honest
      or split(other, disguise(minutes, other, masks, honest))[collector]
        == split(minutes, masks)[collector]
  }
}
