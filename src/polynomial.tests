import ./shares { max_minutes, max_phones }

type FewMasks = List<Share> where it.size < max_collectors_with_quorum

expect max_minutes * max_phones < prime

expect split(30, [5], 3) == [35, 40, 45]
expect split(30, [5, 7], 4) == [42, 68, 108, 162]
expect split(1, [prime - 1], 3) == [0, prime - 1, prime - 2]
expect add_up([prime - 1, prime - 1, 5]) == 3

test simplest_weights {
  [0, 0, none]          => [2, -1, 0]
  [0, none, 0]          => [3, 0, -1]
  [none, 0, 0]          => [0, 3, -2]
  [0, 0, 0]             => [3, -3, 1]
  [0, none, 0, none, 0] => [15, 0, -10, 0, 3]
}

// Expects every group of at least `quorum` collectors to give the total.
fn expect_any_quorum_gives(total: Int, sums: [Share], quorum: Int) {
  for group in 0..1 << sums.size {  // a bit for each collector
    var heard = List<Share?>()
    for id, sum in sums {
      heard.push(if ((group >> id) & 1) == 1 { sum } else { none })
    }

    if heard.count(sum => sum is not none) >= quorum { expect recover(heard) == total }
  }
}

test "any quorum of the shares gives the count back" (minutes: Minutes, masks: FewMasks) {
  for collectors in masks.size + 1..=max_collectors_with_quorum {
    expect_any_quorum_gives(minutes, split(minutes, masks, collectors), masks.size + 1)
  }
}

test "the total of a billion of the largest count doesn't wrap" {
  for quorum in 2..=6 {
    parts =
      split(max_minutes, List.filled(quorum - 1, Share(prime - 1)), max_collectors_with_quorum)
    sums = parts.map(share => Share(i128(share) * max_phones % prime))
    expect_any_quorum_gives(999_999_999_000_000_000, sums, quorum)
  }
}
