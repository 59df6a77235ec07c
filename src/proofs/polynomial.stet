// Why any quorum of shares gives the count back, and why fewer say nothing about it.
part of polynomial

proof fn wrap_factor(factor: Int, number: Int) {
  claim wrapped(factor * wrapped(number)) == wrapped(factor * number)
}

// The sum of two polynomials.
pub spec fn plus(a: [Int], b: [Int]) -> [Int] {
  claim result.size == max(a.size, b.size)

  if a.is_empty() { return b }
  if b.is_empty() { return a }
  [a[0] + b[0]] + plus(a[1..], b[1..])
}

pub proof fn heights_add(a: [Int], b: [Int], x: Int) {
  claim height(plus(a, b), x) == height(a, x) + height(b, x)

  if not a.is_empty() and not b.is_empty() { heights_add(a[1..], b[1..], x) }
}

// The polynomial times (root - x), less a constant.
spec fn with_root(coefficients: [Int], root: Int, less: Int) -> [Int] {
  claim result.size == coefficients.size + 1

  if coefficients.is_empty() { return [-less] }
  [root * coefficients[0] - less] + with_root(coefficients[1..], root, coefficients[0])
}

proof fn height_with_root(coefficients: [Int], root: Int, less: Int, x: Int) {
  claim height(with_root(coefficients, root, less), x)
    == (root - x) * height(coefficients, x) - less

  if not coefficients.is_empty() {
    height_with_root(coefficients[1..], root, coefficients[0], x)
  }
}

// The product of (root - x) for each root.
spec fn vanishing(roots: [Position], x: Int) -> Int {
  last = roots.last() else return 1
  vanishing(roots[..roots.size - 1], x) * (last - x)
}

proof fn vanishes_at_roots(roots: [Position], x: Position) {
  claim if roots.has(x) { vanishing(roots, x) == 0 }

  if not roots.is_empty() { vanishes_at_roots(roots[..roots.size - 1], x) }
}

spec fn fully_weighted(value: fn(Int) -> Int) -> Int {
  7 * value(1)
    - 21 * value(2)
    + 35 * value(3)
    - 35 * value(4)
    + 21 * value(5)
    - 7 * value(6)
    + value(7)
}

spec fn written_out(c: [Int], x: Int) -> Int {
  term(c, 0) + x * (
    term(c, 1)
      + x * (term(c, 2) + x * (term(c, 3) + x * (term(c, 4) + x * (term(c, 5) + x * term(c, 6)))))
  )
}

spec fn term(coefficients: [Int], at: Int) -> Int { coefficients.get(at) else 0 }

proof fn write_out(coefficients: [Int], x: Int) {
  require coefficients.size <= max_collectors_with_quorum
  claim height(coefficients, x) == written_out(coefficients, x)

  if not coefficients.is_empty() { write_out(coefficients[1..], x) }
}

// Each root is multiplied into the polynomial in turn. With none left, it's plain arithmetic.
proof fn weights_cancel(coefficients: [Int], roots: [Position]) {
  require coefficients.size + roots.size <= max_collectors_with_quorum
  decreases roots.size
  claim fully_weighted(x => vanishing(roots, x) * height(coefficients, x))
    == vanishing(roots, 0) * height(coefficients, 0)

  if roots.last() is some(root) {
    longer = with_root(coefficients, root, 0)
    others = roots[..roots.size - 1]
    weights_cancel(longer, others)
    prove every x in 0..=7 {
      vanishing(roots, x) * height(coefficients, x) == vanishing(others, x) * height(longer, x)
    } by {
      height_with_root(coefficients, root, 0, x)
    }
  } else {
    prove every x in 0..=7 { height(coefficients, x) == written_out(coefficients, x) } by {
      write_out(coefficients, x)
    }
  }
}

// These are the positions of those of the first `count` collectors that have no sum.
spec fn are_missing(missing: [Position], sums: [Share?], count: Int) -> Bool {
  missing.size + sums[..min(max(count, 0), sums.size)].count(sum => sum is not none) == count
    and every x: Position {
      x > count or missing.has(x) or sums.get(x - 1) is some(some(_))
    }
}

spec fn sum_at(sums: [Share?], x: Int) -> Int {
  if sums.get(x - 1) is some(some(value)) { value } else { 0 }
}

spec fn weighted_sum(sums: [Share?], missing: [Position], count: Int) -> Int {
  if not (1 <= count <= max_collectors_with_quorum) { return 0 }
  weighted_sum(sums, missing, count - 1)
    + full_weights[count - 1] * (vanishing(missing, count) * sum_at(sums, count))
}

// A missing sum has a weight of 0, so it makes no difference that it isn't on the curve.
proof fn weights_give_the_constant(sums: [Share?], missing: [Position], curve: Curve, total: Int) {
  require sums.size <= max_collectors_with_quorum,
    are_missing(missing, sums, max_collectors_with_quorum)
  require curve.is_fixed_by(sums), 0 <= total < prime
  require wrapped(vanishing(missing, 0) * total) == wrapped(weighted_sum(sums, missing, sums.size))
  claim total == wrapped(height(curve.coefficients, 0))

  prove every x in 1..=7 {
    wrapped(vanishing(missing, x) * sum_at(sums, x))
      == wrapped(vanishing(missing, x) * height(curve.coefficients, x))
  } by {
    vanishes_at_roots(missing, x)
    wrap_factor(vanishing(missing, x), height(curve.coefficients, x))
  }

  weighs_all_seven(sums, missing)
  wrap_weighted(
    x => vanishing(missing, x) * sum_at(sums, x),
    x => vanishing(missing, x) * height(curve.coefficients, x),
  )
  weights_cancel(curve.coefficients, missing)
  cancel_roots(missing, total, height(curve.coefficients, 0))
}

proof fn weighs_all_seven(sums: [Share?], missing: [Position]) {
  require sums.size <= max_collectors_with_quorum
  claim weighted_sum(sums, missing, sums.size)
    == fully_weighted(x => vanishing(missing, x) * sum_at(sums, x))

  prove weighted_sum(sums, missing, 7)
    == fully_weighted(x => vanishing(missing, x) * sum_at(sums, x))
}

proof fn wrap_weighted(a: fn(Int) -> Int, b: fn(Int) -> Int) {
  require every x in 1..=7 { wrapped(a(x)) == wrapped(b(x)) }
  claim wrapped(fully_weighted(a)) == wrapped(fully_weighted(b))
}

// Multiplying by this divides by the position. 271 * prime + 1 is a multiple of each of 1 to 7.
spec fn inverse(position: Position) -> Int {
  claim wrapped(result * position) == 1 by { cases position }

  (271 * prime + 1) / position
}

proof fn inverse_undoes(position: Position, number: Int) {
  claim wrapped(inverse(position) * (position * number)) == wrapped(number)

  wrap_factor(number, inverse(position) * position)
}

proof fn cancel_roots(roots: [Position], a: Int, b: Int) {
  require wrapped(vanishing(roots, 0) * a) == wrapped(vanishing(roots, 0) * b)
  claim wrapped(a) == wrapped(b)

  if roots.last() is some(root) {
    cancel_roots(roots[..roots.size - 1], root * a, root * b)
    wrap_factor(inverse(root), root * a)
    wrap_factor(inverse(root), root * b)
    inverse_undoes(root, a)
  }
}

// This bounds the loop in `divide`.
spec fn primes_to_add(value: Share, divisor: Position) -> Int {
  claim 0 <= result < divisor and (value + result * prime) % divisor == 0 by { cases divisor }

  271 * value % divisor
}

proof fn divide_once_more(roots: [Position], before: Int, after: Int) {
  require roots.last() is some(root) and wrapped(after * root) == before
  claim wrapped(vanishing(roots, 0) * after)
    == wrapped(vanishing(roots[..roots.size - 1], 0) * before)

  wrap_factor(vanishing(roots[..roots.size - 1], 0), after * roots[roots.size - 1])
}

// A polynomial that's `change` at 0, and 0 at each of the group's positions.
spec fn unseen_change(group: [Position], change: Int) -> [Int] {
  claim result.size == group.size + 1

  root = group.last() else return [change]
  with_root(unseen_change(group[..group.size - 1], inverse(root) * change), root, 0)
}

proof fn change_is_unseen(group: [Position], change: Int, x: Position) {
  claim wrapped(unseen_change(group, change)[0]) == wrapped(change)
  claim if group.has(x) { height(unseen_change(group, change), x) == 0 }

  if group.last() is some(root) {
    others = group[..group.size - 1]
    change_is_unseen(others, inverse(root) * change, x)
    height_with_root(unseen_change(others, inverse(root) * change), root, 0, x)
    wrap_factor(root, unseen_change(others, inverse(root) * change)[0])
    wrap_factor(root, inverse(root) * change)
    inverse_undoes(root, change)
  }
}

proof fn shift_back(masks: [Int], offsets: [Int]) {
  require every mask in masks { 0 <= mask < prime }
  claim every mask in shifted(masks, offsets, 1) { 0 <= mask < prime }
  claim shifted(shifted(masks, offsets, 1), offsets, -1) == masks

  if not masks.is_empty() and not offsets.is_empty() { shift_back(masks[1..], offsets[1..]) }
}

proof fn shifted_height(masks: [Int], offsets: [Int], x: Int) {
  require offsets.size <= masks.size
  claim wrapped(height(shifted(masks, offsets, 1), x))
    == wrapped(height(masks, x) + height(offsets, x))

  if not offsets.is_empty() {
    shifted_height(masks[1..], offsets[1..], x)
    wrap_factor(x, height(shifted(masks[1..], offsets[1..], 1), x))
    wrap_factor(x, height(masks[1..], x) + height(offsets[1..], x))
  }
}

proof fn shift_keeps_share(minutes: Minutes, other: Minutes, masks: [Int], change: [Int], x: Int) {
  require 1 <= change.size <= masks.size + 1
  require wrapped(change[0]) == wrapped(other - minutes), height(change, x) == 0
  claim share_at(other, shifted(masks, change[1..], 1), x) == share_at(minutes, masks, x)

  shifted_height([Int(minutes)] + masks, change, x)
}
