// Why a round with a quorum has one list, and an exact total whichever sums arrive.
part of cluster

spec fn is_panels_list(listed: [Size], stage: Stage) -> Bool {
  stage is :fixed(chosen) and listed == chosen.contributors
}

// With a quorum, both lists are the panel's. Without one, they come from the same rosters.
proof fn lists_agree(
  collectors: [Collector],
  round: Int,
  setup: Setup,
  stage: Stage,
  a: Size,
  b: Size,
) {
  require are_placed(collectors, round, setup), a < collectors.size, b < collectors.size
  require every each in collectors { holds_true_rosters(each.rosters, collectors) }
  require every each in collectors {
    if setup.quorum is not none and each.verdict is some(verdict) {
      is_panels_list(verdict.contributors, stage)
    }
  }

  claim if collectors[a].verdict is some(x) and collectors[b].verdict is some(y) {
    x.contributors == y.contributors
  }

  if setup.quorum is none
      and collectors[a].verdict is some(x)
      and collectors[b].verdict is some(y) {
    prove identical(collectors[a].rosters, collectors[b].rosters)
    same_members_sorted(x.contributors, y.contributors, (p, q) => p < q)
  }
}

// The sum of the contributors' polynomials.
spec fn joint_polynomial(phones: [Phone], minutes: [Minutes], contributors: [Size]) -> [Int] {
  last = contributors.last() else return []
  others = joint_polynomial(phones, minutes, contributors[..contributors.size - 1])
  polynomial.plus(others, own_polynomial(phones, minutes, last))
}

spec fn own_polynomial(phones: [Phone], minutes: [Minutes], phone: Size) -> [Int] {
  sender = phones.get(phone) else return []
  [Int(minutes.get(phone) else 0)] + sender.quorum_masks
}

proof fn shares_add_up(cluster: Cluster, contributors: [Size], to: Size) {
  require cluster.setup.quorum is not none, to < cluster.setup.collectors
  require every phone in contributors { phone < cluster.phones.size }

  spec joint = joint_polynomial(cluster.phones, cluster.minutes, contributors)
  claim joint.size <= cluster.setup.sums_needed()
  claim height(joint, 0) == contributors.sum(phone => cluster.minutes.get(phone) else 0)
  claim wrapped(height(joint, to + 1)) == wrapped(column_sum(cluster.phones, contributors, to))

  if contributors.last() is some(last) {
    others = contributors[..contributors.size - 1]
    before = joint_polynomial(cluster.phones, cluster.minutes, others)
    own = own_polynomial(cluster.phones, cluster.minutes, last)
    shares_add_up(cluster, others, to)
    prove cell(cluster.phones, last, to) == wrapped(height(own, to + 1))
    polynomial.heights_add(before, own, to + 1)
  }
}

// Each sum lies on the joint polynomial, whose value at 0 is the total.
proof fn quorum_gives_total(cluster: Cluster, contributors: [Size], total: Int) {
  require is_panels_list(contributors, cluster.analyst.stage)
  require cluster.analyst.sums().count(sum => sum is not none) >= cluster.setup.sums_needed()
  require polynomial.is_value_at_zero(total, cluster.analyst.sums())
  claim every phone in contributors { phone < cluster.minutes.size }
  claim total == contributors.sum(phone => cluster.minutes.get(phone) else 0)

  phones = cluster.phones
  lists_who_reached_panel(cluster, contributors)
  curve = Curve { coefficients: joint_polynomial(phones, cluster.minutes, contributors) }
  prove every to, sum in cluster.analyst.sums() {
    if sum is some(value) { value == wrapped(height(curve.coefficients, to + 1)) }
  } by {
    held = cluster.collectors[to].held
    sum_same(contributors, from => held.get(from) else 0, from => cell(phones, from, to))
    shares_add_up(cluster, contributors, to)
  }

  shares_add_up(cluster, contributors, 0)

  // It has no more coefficients than there are sums, so it's the polynomial that the analyst found.
  prove curve.is_fixed_by(cluster.analyst.sums())
  total_never_wraps(contributors, cluster.minutes)
}

proof fn lists_who_reached_panel(cluster: Cluster, listed: [Size]) {
  require is_panels_list(listed, cluster.analyst.stage)
  claim cluster.reached_all(listed)
  claim every phone in listed { phone < cluster.phones.size }

  if cluster.analyst.stage is :fixed(chosen) {
    first = chosen.standings.find_where(standing => standing is :member(_)) else 0
    prove every phone in listed { cluster.collectors[first].held.has(phone) }
  }
}

// A panel has at least a quorum of collectors, and every verdict for its list has a sum.
proof fn someone_is_silent(cluster: Cluster) {
  spec verdicts = cluster.analyst.verdicts
  spec heard = cluster.analyst.sums().count(sum => sum is not none)
  claim if cluster.analyst.stage is :fixed(chosen)
      and chosen.contributors.size >= cluster.setup.minimum {
    heard == verdicts.count(verdict => verdict is not none)
      and (heard >= cluster.setup.sums_needed()
        or any id, verdict in verdicts { chosen.has(id) and verdict is none })
  }

  if cluster.analyst.stage is :fixed(chosen) and chosen.contributors.size >= cluster.setup.minimum {
    prove every verdict in verdicts { (verdict is none) == (verdict?.sum is none) }
  }
}
