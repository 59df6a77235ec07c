// What stays true of a cluster under any schedule, and why that makes its totals exact.
part of cluster

// Each phone's shares add up to its minutes, or with a quorum lie on its polynomial.
spec fn are_dealt(phones: [Phone], round: Int, setup: Setup, minutes: [Minutes]) -> Bool {
  phones.size == minutes.size and every id, each in phones {
    each.id == id
      and each.round == round
      and each.shares.size == setup.collectors
      and if setup.quorum is none {
        each.shares.sum() % modulus_without_quorum == minutes[id]
      } else {
        each.quorum_masks.size == setup.masks_per_phone() and each.splits_for_quorum(minutes[id])
      }
  }
}

spec fn are_placed(collectors: [Collector], round: Int, setup: Setup) -> Bool {
  collectors.size == setup.collectors and every id, each in collectors {
    each.id == id and each.round == round and each.setup == setup
  }
}

spec fn share_of(phones: [Phone], from: Int, to: Int) -> Share? {
  if phones.get(from) is some(sender) { sender.shares.get(to) } else { none }
}

spec fn is_roster_of(roster: Roster, collectors: [Collector], id: Int) -> Bool {
  collectors.get(id) is some(owner)
    and owner.rosters.get(id) is some(some(own))
    and identical(own, roster)
}

spec fn is_verdict_of(verdict: Verdict, collectors: [Collector], id: Int) -> Bool {
  collectors.get(id) is some(owner) and owner.verdict == verdict
}

spec fn holds_true_shares(holder: Collector, phones: [Phone]) -> Bool {
  every from: Size {
    if holder.held.get(from) is some(share) { share_of(phones, from, holder.id) == share }
  }
}

spec fn holds_true_rosters(rosters: [Roster?], collectors: [Collector]) -> Bool {
  every id, filed in rosters {
    if filed is some(roster) { is_roster_of(roster, collectors, id) }
  }
}

spec fn holds_true_verdicts(holder: Analyst, collectors: [Collector]) -> Bool {
  every id, heard in holder.verdicts {
    if heard is some(verdict) { is_verdict_of(verdict, collectors, id) }
  }
}

// A message of the current round says only what's true of its sender.
spec fn is_true(message: Message, phones: [Phone], collectors: [Collector]) -> Bool {
  match message.body {
    :share(share) => message.from is :phone(from)
      and message.to is :collector(to)
      and share_of(phones, from, to) == share
    :roster(roster) => message.from is :collector(from) and is_roster_of(roster, collectors, from)
    :verdict(verdict) =>
      message.from is :collector(from) and is_verdict_of(verdict, collectors, from)
    :receipt | :roster_request | :verdict_request | :sum_request(_) => true
  }
}

proof fn lists_who_reached_all(cluster: Cluster, id: Int) {
  require 0 <= id < cluster.collectors.size
  claim if cluster.collectors[id].verdict is some(verdict) {
    cluster.reached_all(verdict.contributors)
  }

  if cluster.collectors[id].verdict is some(verdict) {
    if cluster.setup.quorum is none {
      // It agreed the list from every collector's true roster.
      prove cluster.reached_all(verdict.contributors)
    } else {
      lists_who_reached_panel(cluster, verdict.contributors)
    }
  }
}

proof fn only_one_list(cluster: Cluster, a: [Size], b: [Size]) {
  require cluster.reached_all(a), cluster.reached_all(b)
  claim a == b

  // Both have the same phones, and both are in increasing order.
  same_members_sorted(a, b, (x, y) => x < y)
}

// Put the contributors' shares in a table, with a row for each phone and a column for each
// collector. The analyst adds up the columns, and each row adds up to a phone's minutes.
proof fn masks_cancel(cluster: Cluster, contributors: [Size]) {
  require cluster.setup.quorum is none
  require every heard in cluster.analyst.verdicts { analyst.is_sum_for(heard, contributors) }
  claim every phone in contributors { phone < cluster.minutes.size }
  claim cluster.analyst.verdicts.sum(verdict => verdict?.sum else 0) % modulus_without_quorum
    == contributors.sum(phone => cluster.minutes.get(phone) else 0)

  phones = cluster.phones
  verdicts = cluster.analyst.verdicts
  columns = range_list(0, cluster.setup.collectors)
  prove cluster.collectors[0].verdict == verdicts[0]
  prove is_increasing(contributors) and every phone in contributors { phone < phones.size }

  prove every to in columns {
    (verdicts[to]?.sum else 0) == column_sum(phones, contributors, to) % modulus_without_quorum
  } by {
    held = cluster.collectors[to].held
    prove cluster.collectors[to].verdict == verdicts[to]
    sum_same(contributors, from => held.get(from) else 0, from => cell(phones, from, to))
  }

  prove verdicts.sum(verdict => verdict?.sum else 0)
    == columns.sum(to => column_sum(phones, contributors, to) % modulus_without_quorum)
  sum_of_remainders(columns, to => column_sum(phones, contributors, to))

  sum_by_rows_or_columns(
    contributors,
    columns,
    (from, to) => cell(phones, from, to),
    from => row_sum(phones, from, cluster.setup.collectors),
    to => column_sum(phones, contributors, to),
  )

  prove every from in contributors {
    row_sum(phones, from, cluster.setup.collectors) % modulus_without_quorum
      == (cluster.minutes.get(from) else 0)
  } by {
    prove row_sum(phones, from, cluster.setup.collectors) == phones[from].shares.sum()
  }

  sum_of_remainders(contributors, from => row_sum(phones, from, cluster.setup.collectors))
  sum_same(
    contributors,
    from => row_sum(phones, from, cluster.setup.collectors) % modulus_without_quorum,
    from => cluster.minutes.get(from) else 0,
  )
  total_never_wraps(contributors, cluster.minutes)
}

spec fn cell(phones: [Phone], from: Int, to: Int) -> Int { share_of(phones, from, to) else 0 }

spec fn row_sum(phones: [Phone], from: Int, collectors: Int) -> Int {
  range_list(0, collectors).sum(to => cell(phones, from, to))
}

spec fn column_sum(phones: [Phone], contributors: [Size], to: Int) -> Int {
  contributors.sum(from => cell(phones, from, to))
}

proof fn sum_of_remainders<T: Exact>(items: [T], value: fn(T) -> Int) {
  require every item in items { value(item) >= 0 }
  claim items.sum(item => value(item) % modulus_without_quorum) % modulus_without_quorum
    == items.sum(value) % modulus_without_quorum
}

proof fn total_never_wraps(contributors: [Size], minutes: [Minutes]) {
  require is_increasing(contributors), minutes.size <= shares.max_phones
  require every phone in contributors { phone < minutes.size }
  claim 0 <= contributors.sum(phone => minutes.get(phone) else 0) < polynomial.prime

  pigeonhole_in_range(contributors, phone => phone, 0, minutes.size)
}
