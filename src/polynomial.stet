// Splits a number so that any quorum of its shares gives it back, which is Shamir's scheme. The
// shares are a polynomial's values at x = 1, 2, 3 and so on, and the number is its value at 0.
part proofs/polynomial

import ./shares { Minutes, Share }

// These shares wrap around at a prime, so that they can be divided. It's above every true total.
pub const prime = 999_999_999_999_999_989

// `full_weights` has an entry for each of this many.
pub const max_collectors_with_quorum = 7

// Where a collector's share lies. This is the collector's number as the user sees it.
pub type Position = Int where 1 <= it <= max_collectors_with_quorum

// The value of coefficients[0] + coefficients[1] x + coefficients[2] x^2 and so on.
pub spec fn height(coefficients: [Int], x: Int) -> Int {
  if coefficients.is_empty() { 0 } else { coefficients[0] + x * height(coefficients[1..], x) }
}

pub spec fn wrapped(number: Int) -> Int { number.floor_mod(prime) }

pub spec fn share_at(minutes: Int, masks: [Int], x: Int) -> Int {
  wrapped(height([minutes] + masks, x))
}

// The polynomial is minutes + masks[0] x + masks[1] x^2 and so on, so it takes one more share than
// there are masks to give the count back.
pub fn split(minutes: Minutes, masks: [Share], collectors: Size) -> List<Share> {
  require collectors <= max_collectors_with_quorum
  claim result.size == collectors
  claim every id, share in result { share == share_at(minutes, masks, id + 1) }

  coefficients = [Share(minutes)] + masks
  List.filled_by(collectors, id => evaluate(coefficients, id + 1))
}

fn evaluate(coefficients: [Share], x: Position) -> Share {
  claim result == wrapped(height(coefficients, x))

  var value: Share = 0
  for coefficient in reverse coefficients { value = Share((i128(value) * x + coefficient) % prime) }

  value
}

// One collector's shares add up to its share of the total.
pub fn add_up(held: [Share]) -> Share {
  claim result == held.sum() % prime

  var total: Share = 0
  for share in held { total = (total + share) % prime }

  total
}

// `sums` is by collector, and at least a quorum of them have to be there.
pub fn recover(sums: [Share?]) -> Share {
  require sums.size <= max_collectors_with_quorum
  claim is_value_at_zero(result, sums)

  missing = missing_positions(sums)
  var weighted: i128 = 0
  for id, sum in sums {
    invariant weighted == weighted_sum(sums, missing, id)

    if sum is some(value) { weighted += i128(weight(missing, id + 1)) * value }
  }

  var total = Share(weighted.floor_mod(prime))
  for at, position in missing {
    invariant total < prime and wrapped(vanishing(missing[..at], 0) * total) == wrapped(weighted)

    spec before = total
    total = divide(total, position)
    proof divide_once_more(missing[..at + 1], before, total)
  }

  prove every curve: Curve {
    if curve.is_fixed_by(sums) { total == wrapped(height(curve.coefficients, 0)) }
  } by {
    weights_give_the_constant(sums, missing, curve, total)
  }

  total
}

pub spec data Curve { coefficients: List<Int> }

// The sums lie on this polynomial, and are at least as many as its coefficients.
pub spec fn Curve.is_fixed_by(self, sums: [Share?]) -> Bool {
  @coefficients.size <= sums.count(sum => sum is not none) and every id, sum in sums {
    if sum is some(value) { value == wrapped(height(@coefficients, id + 1)) }
  }
}

pub spec fn is_value_at_zero(total: Int, sums: [Share?]) -> Bool {
  every curve: Curve {
    if curve.is_fixed_by(sums) { total == wrapped(height(curve.coefficients, 0)) }
  }
}

// What `recover` does, in the smallest whole numbers, for a person to follow. Weight each
// collector's sum by its entry, and they add up to the total times the sum of the entries.
pub fn simplest_weights(sums: [Share?]) -> List<Int> {
  missing = missing_positions(sums)
  weights = List.filled_by(sums.size, id => weight(missing, id + 1))
  var common = 0
  for each in weights { common = common.gcd(each) }
  weights.map(each => each / common)
}

fn missing_positions(sums: [Share?]) -> List<Position> {
  claim if sums.size <= max_collectors_with_quorum {
    are_missing(result, sums, max_collectors_with_quorum)
  }

  var missing = List<Position>()
  for id in 0..max_collectors_with_quorum {
    if sums.get(id) is not some(some(_)) { missing.push(id + 1) }
  }

  missing
}

// A row of Pascal's triangle, with alternating signs. If a polynomial has at most seven
// coefficients, its values at 1 to 7, weighted by these, add up to its value at 0.
const full_weights = [7, -21, 35, -35, 21, -7, 1]

// Multiplying the polynomial by (position - x) makes it 0 at that position, so the sum there isn't
// needed. It also multiplies the value at 0 by the position, which `recover` undoes.
fn weight(missing: [Position], x: Position) -> Int {
  claim result == full_weights[x - 1] * vanishing(missing, x)

  var product = full_weights[x - 1]
  for position in missing { product *= position - x }

  product
}

// Adds the prime until the division leaves no remainder.
fn divide(value: Share, divisor: Position) -> Share {
  proved require value < prime
  claim result < prime and wrapped(result * divisor) == value

  var multiple: Int = value
  while multiple % divisor != 0 {
    invariant 0 <= multiple <= value + primes_to_add(value, divisor) * prime
    invariant multiple % prime == value

    multiple += prime
  }

  multiple / divisor
}

// A group that's smaller than the quorum holds shares that fit any other count just as well. The
// two counts' masks pair off one to one, so if masks are uniformly random, neither is likelier.
pub proof fn shares_fit_any_count(
  minutes: Minutes,
  other: Minutes,
  masks: [Share],
  group: [Position],
) {
  require group.size <= masks.size, every mask in masks { mask < prime }

  claim fits_as_well(minutes, other, masks, group)

  offsets = unseen_change(group, other - minutes)[1..]
  disguise = shifted(masks, offsets, 1)
  shift_back(masks, offsets)
  prove every x in group { share_at(other, disguise, x) == share_at(minutes, masks, x) } by {
    change_is_unseen(group, other - minutes, x)
    shift_keeps_share(minutes, other, masks, unseen_change(group, other - minutes), x)
  }
}

// Under masks that differ by fixed offsets, a count of `other` gives the group the same shares.
pub spec fn fits_as_well(
  minutes: Minutes,
  other: Minutes,
  masks: [Share],
  group: [Position],
) -> Bool {
  offsets = unseen_change(group, other - minutes)[1..]
  disguise = shifted(masks, offsets, 1)
  disguise.size == masks.size
    and (every mask in disguise { 0 <= mask < prime })
    and shifted(disguise, offsets, -1) == masks
    and every x in group { share_at(other, disguise, x) == share_at(minutes, masks, x) }
}

// Adds each offset to its mask, or subtracts it if the sign is -1.
spec fn shifted(masks: [Int], offsets: [Int], sign: Int) -> [Int] {
  claim result.size == masks.size

  if masks.is_empty() or offsets.is_empty() { return masks }
  [wrapped(masks[0] + sign * offsets[0])] + shifted(masks[1..], offsets[1..], sign)
}
