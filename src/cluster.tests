import ./shares { max_minutes }

// Wakes every node, and delivers at once each message and reply that `arrives` lets through.
fn Cluster.exchange(edit self, tick: Int, arrives: fn(Message) -> Bool) {
  for node in @setup.nodes() {
    for message in @wake(node, tick) {
      if arrives(message) and @deliver(message) is some(reply) and arrives(reply) {
        _ = @deliver(reply)
      }
    }
  }
}

test "whichever shares arrive, the total is for just the phones that reached both collectors" {
  minutes: List<Minutes> = [1, 20, 0, max_minutes]
  for arrived in 0..256 {  // a bit for each share
    var cluster = Cluster.new(Setup { phones: 4, collectors: 2, minimum: 2 }, random.new(arrived))
    cluster.start_round(minutes)
    for tick in [0, 40, 45, 60] {
      cluster.exchange(tick, message => match (message.from, message.to) {
        (:phone(phone), :collector(collector)) => ((arrived >> (2 * phone + collector)) & 1) == 1
        else => true
      })
    }

    everyone: List<Size> = [0, 1, 2, 3]
    reached = everyone.filter(phone => ((arrived >> (2 * phone)) & 3) == 3)
    expect cluster.outcome()
      == if reached.size < 2 {
        Outcome.too_few(reached)
      } else {
        Outcome.published(reached, reached.sum(phone => minutes[phone]))
      }
  }
}

test "the rules hold when clocks disagree, and messages are replayed in any order" {
  has_quorum = each(false, true)
  var published = 0, abandoned = 0
  for seed in 0..40 {
    var rng = random.new(seed), sent = List<Message>()
    setup = if has_quorum {
      Setup { phones: 4, collectors: 3, minimum: 2, quorum: 2 }
    } else {
      Setup { phones: 4, collectors: 2 + seed % 2, minimum: 2 }
    }

    var cluster = Cluster.new(setup, random.stream(seed, 1))
    for _ in 0..3 {
      minutes = List.filled_by(4, _ => Minutes(rng.below(1000)))
      cluster.start_round(minutes)
      steps = rng.between(20, 300)  // A short round is cut off before the nodes are done.
      for step in 0..steps {
        node = rng.choice(setup.nodes()) else panic("there are nodes")
        sent.append(cluster.wake(node, 100 * step / steps + rng.between(-30, 30)))
        recent = sent.last_items(if rng.chance(0.2) { sent.size } else { 20 })
        message = rng.choice(recent) else continue
        if cluster.deliver(message) is some(reply) { sent.push(reply) }
      }

      if cluster.outcome() is :published(contributors, total) {
        expect Set.of(contributors).size == contributors.size and contributors.size >= 2
        expect total == contributors.sum(phone => minutes[phone])
        published += 1
      } else {
        expect cluster.outcome() is not :lists_differ
        abandoned += 1
      }
    }

    var lists = Map<Size, List<Size>>()  // by round, whichever collector sent it
    for message in sent {
      :verdict(verdict) = message.body else continue
      expect verdict.sum is none or verdict.contributors.size >= 2
      first = lists.get_or_insert(message.round, verdict.contributors)
      expect first == verdict.contributors
    }
  }

  expect published >= 20 and abandoned >= 5
}

test "even if every count is the same, each collector's shares are all new and evenly spread" {
  var cluster = Cluster.new(Setup { phones: 500, collectors: 3, minimum: 2 }, random.new(1))
  var seen = Set<Share>(), tenths = Map<(Int, Int), Int>()
  for _ in 0..2 {
    cluster.start_round(List.filled(500, Minutes(30)))
    for each_phone in cluster.phones {
      for collector, share in each_phone.shares {
        expect seen.add(share)
        tenths.increment((collector, share / (modulus_without_quorum / 10)))
      }
    }
  }

  expect tenths.size == 30 and tenths.all((_, count) => 60 <= count <= 140)
}
