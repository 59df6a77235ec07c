// Splits a number so that any quorum of its shares gives it back, which is Shamir's scheme. The
// shares are a polynomial's values at x = 1, 2, 3 and so on, and the number is its value at 0.
import ./shares { Minutes, Share }

// These shares wrap around at a prime, so that they can be divided. It's above every true total.
pub const prime = 999_999_999_999_999_989

pub const max_collectors = 7

// Where a collector's share lies. This is the collector's number as the user sees it.
type Position = Int where 1 <= it <= max_collectors

// The polynomial is minutes + masks[0] x + masks[1] x^2 and so on, so it takes one more share than
// there are masks to give the count back.
pub fn split(minutes: Minutes, masks: [Share], collectors: Size) -> List<Share> {
  require collectors <= max_collectors

  coefficients = [Share(minutes)] + masks
  List.filled_by(collectors, id => evaluate(coefficients, id + 1))
}

fn evaluate(coefficients: [Share], x: Position) -> Share {
  var value: Share = 0
  for coefficient in reverse coefficients { value = Share((i128(value) * x + coefficient) % prime) }

  value
}

// One collector's shares add up to its share of the total.
pub fn add_up(held: [Share]) -> Share {
  var total: Share = 0
  for share in held { total = (total + share) % prime }

  total
}

// `sums` is by collector, and at least a quorum of them have to be there.
pub fn recover(sums: [Share?]) -> Share {
  require sums.size <= max_collectors

  missing = missing_positions(sums)
  var weighted: i128 = 0
  for id, sum in sums {
    if sum is some(value) { weighted += i128(weight(missing, id + 1)) * value }
  }

  var total = Share(weighted.floor_mod(prime))
  for position in missing { total = divide(total, position) }

  total
}

// What `recover` does, in the smallest whole numbers, for a person to follow. Weight each
// collector's sum by its entry, and they add up to the total times the sum of the entries.
pub fn simplest_weights(sums: [Share?]) -> List<Int> {
  missing = missing_positions(sums)
  weights = List.filled_by(sums.size, id => weight(missing, id + 1))
  var common = 0
  for each in weights { common = common.gcd(each) }
  weights.map(each => each / common)
}

fn missing_positions(sums: [Share?]) -> List<Position> {
  var missing = List<Position>()
  for id in 0..max_collectors {
    if sums.get(id) is not some(some(_)) { missing.push(id + 1) }
  }

  missing
}

// A row of Pascal's triangle, with alternating signs. If a polynomial has at most seven
// coefficients, its values at 1 to 7, weighted by these, add up to its value at 0.
const full_weights = [7, -21, 35, -35, 21, -7, 1]

// Multiplying the polynomial by (position - x) makes it 0 at that position, so the sum there isn't
// needed. It also multiplies the value at 0 by the position, which `recover` undoes.
fn weight(missing: [Position], x: Position) -> Int {
  var product = full_weights[x - 1]
  for position in missing { product *= position - x }

  product
}

// Adds the prime until the division leaves no remainder.
fn divide(value: Share, divisor: Position) -> Share {
  var multiple: Int = value
  while multiple % divisor != 0 { multiple += prime }

  multiple / divisor
}
