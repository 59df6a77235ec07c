import ./helpers { ids_below, joinings_of }
import ./model { expect_as_modeled, has_reached, is_out, rosters_by, ticks_to_spare }
import ./network { Link, Percent }
import ./panel { Standing }
import ./shares { Share, modulus_without_quorum }

type FewMinutes = List<Minutes> where 1 <= it.size <= 6
type FewCollectors = Int where 2 <= it <= 4
type SmallMinimum = Int where 2 <= it <= 4

const four_phones = Setup { phones: 4, collectors: 3, minimum: 3 }
const three_of_five = Setup { ..four_phones, collectors: 5, quorum: 3 }

fn run_with_cuts(cuts: [Link]) -> RoundResult {
  var simulation = Simulation.new(four_phones, Faults { cuts: Set.of(cuts) }, Risks {}, 1)
  simulation.run_round([30, 45, 0, 120])
}

test "a phone that misses one collector is left out by them all" {
  outcome = Outcome.published([0, 2, 3], 150)
  expect run_with_cuts([Link { a: :phone(1), b: :collector(2) }])
    == RoundResult { round: 1, outcome, excluded: [Exclusion { phone: 1, missed: [2] }] }
}

test "a round is abandoned if each collector has enough phones, but too few reached them all" {
  cuts = [Link { a: :phone(1), b: :collector(2) }, Link { a: :phone(3), b: :collector(0) }]
  expect run_with_cuts(cuts).outcome == :too_few([0, 2])
}

test "a round is abandoned if a collector is cut off from a peer or from the analyst" {
  expect run_with_cuts([Link { a: :collector(0), b: :collector(2) }]).outcome == :no_verdict([0, 2])
  expect run_with_cuts([Link { a: :collector(1), b: :analyst }]).outcome == :no_verdict([1])
}

test "short delays and duplicates exclude nobody" (
  minutes: FewMinutes,
  collectors: FewCollectors,
  minimum: SmallMinimum,
  duplicates: Percent,
  seed: Int,
) {
  setup = Setup { phones: minutes.size, collectors, minimum }
  var simulation = Simulation.new(setup, Faults { duplicates, max_delay: 15 }, Risks {}, seed)
  everyone = ids_below(minutes.size)
  expect simulation.run_round(minutes).outcome
    == if minutes.size < minimum {
      Outcome.too_few(everyone)
    } else {
      Outcome.published(everyone, minutes.sum())
    }
}

test "a round with no faults gets through, with any number of collectors up to 40" {
  for collectors in 2..=40 {
    var simulation = Simulation.new(Setup { ..four_phones, collectors }, Faults {}, Risks {}, 1)
    expect simulation.run_round([30, 45, 0, 120]).outcome == :published([0, 1, 2, 3], 195)
  }
}

test "retries get most rounds through heavy loss" {
  var simulation = Simulation.new(four_phones, Faults { loss: 20, max_delay: 3 }, Risks {}, 1)
  var complete = 0
  for _ in 0..50 {
    if simulation.run_round([30, 45, 0, 120]).outcome is :published(_, 195) { complete += 1 }
  }

  expect complete >= 45
}

test "under any faults, a total is exact, and each phone is either counted or excluded" (
  minutes: FewMinutes,
  collectors: FewCollectors,
  faults: Faults,
  risks: Risks,
  seed: Int,
) {
  var simulation =
    Simulation.new(Setup { phones: minutes.size, collectors, minimum: 2 }, faults, risks, seed)
  for played in [minutes, minutes.reversed()] {
    RoundResult { outcome, excluded, .. } = simulation.run_round(played)
    :published(contributors, total) = outcome else continue
    expect total == contributors.sum(phone => played[phone])
    expect (contributors + excluded.map(exclusion => exclusion.phone)).sorted()
      == ids_below(played.size)
  }
}

test "a total survives dropouts, and counts those whose shares were all sent" {
  var simulation =
    Simulation.new(Setup { ..four_phones, phones: 40 }, Faults {}, Risks { dropouts: 50 }, 1)
  ended = simulation.run_round(List.filled_by(40, phone => Minutes(phone)))
  :published(contributors, total) = ended.outcome else panic("half the phones stay up")
  expect total == contributors.sum()
  expect ended.excluded.all(exclusion => ended.dropouts.has(exclusion.phone))
  expect 0 < ended.excluded.size < ended.dropouts.size
}

test "a round outlives a short outage, but not one that spans the analyst's questions" {
  var simulation = Simulation.new(four_phones, Faults {}, Risks { outages: 30 }, 1)
  var survived = 0, abandoned = 0
  for _ in 0..200 {
    ended = simulation.run_round([30, 45, 0, 120])
    if ended.outages.any((_, outage) => outage.from <= 60 and outage.until == 100) {
      expect ended.outcome is not :published(_, _)
      abandoned += 1
    } else if ended.outages.all((_, outage) => outage.from >= 2 and outage.until <= 85) {
      expect ended.outcome == :published([0, 1, 2, 3], 195)
      if not ended.outages.is_empty() { survived += 1 }
    }
  }

  expect survived > 0 and abandoned > 0
}

// The shares that the collectors hold, with a row for each phone in each round. Every count is
// the same, so any pattern among the shares comes from the masks.
fn held_shares(setup: Setup, rounds: Size, seed: Int) -> List<List<Share>> {
  var simulation = Simulation.new(setup, Faults {}, Risks {}, seed)
  var rows = List<List<Share>>()
  for _ in 0..rounds {
    _ = simulation.run_round(List.filled(setup.phones, Minutes(30)))
    for phone in 0..setup.phones {
      rows.push(simulation.nodes.collectors.map(each => each.held[phone]))
    }
  }

  rows
}

test "no two shares are the same distance apart as two others, across phones, rounds and seeds" {
  setup = each(four_phones, three_of_five)
  held = (held_shares(setup, 4, 1) + held_shares(setup, 4, 2)).flat_map(row => copy row)
  var distances = Set<Int>()
  for at, share in held {
    for earlier in held[..at] { expect distances.add((share - earlier).abs()) }
  }
}

test "what any two of three collectors hold is evenly spread, in its first and last digits" {
  rows = held_shares(Setup { ..four_phones, phones: 100 }, 20, 1)
  for (a, b) in [(0, 1), (0, 2), (1, 2)] { expect_evenly_spread(rows, a, b) }
}

test "so is what any two of five collectors hold, if the quorum is three" {
  rows = held_shares(Setup { ..three_of_five, phones: 100 }, 20, 1)
  for b in 0..5 {
    for a in 0..b { expect_evenly_spread(rows, a, b) }
  }
}

fn expect_evenly_spread(rows: [List<Share>], a: Size, b: Size) {
  for unit in [1, modulus_without_quorum / 5] {
    var cells = Map<(Int, Int), Int>()
    for row in rows { cells.increment((row[a] / unit % 5, row[b] / unit % 5)) }

    // A cell gets 80 on average, with a standard deviation of 9.
    expect cells.size == 25 and cells.all((_, count) => 45 <= count <= 115)
  }
}

test "no two uses of chance get the same numbers" (seed: Int) {
  var seen = Set<u64>()
  for stream in Stream.all {
    var rng = stream.rng(seed)
    for _ in 0..20 { expect seen.add(rng.next()) }
  }
}

test "an unanswered node asks every 5 ticks, in its own part of the round, unless it's down" (
  seed: Int,
) {
  var simulation = Simulation.new(four_phones, Faults { loss: 100 }, Risks { outages: 50 }, seed)
  ended = simulation.run_round([30, 45, 0, 120], is_traced: true)
  for node in four_phones.nodes() {
    (from, until) = match node {
      :phone(_) => (0, 40)
      :collector(_) => (40, 100)
      :analyst => (60, 100)
    }

    // A lost message is traced at the tick when it's sent.
    var ticks = ended.events
      .filter(event => event.step is :message(sent, _) and sent.from == node)
      .map(event => event.tick)
    ticks.dedup()
    expect ticks == List
      .filled_by(20, at => 5 * at)
      .filter(tick => from <= tick < until and not is_out(ended, node, tick))
  }
}

test "messages arrive up to a round's last tick, and are lost just if their collector is down" {
  var simulation = Simulation.new(four_phones, Faults { max_delay: 60 }, Risks { outages: 50 }, 1)
  var ticks = Set<Int>()
  for _ in 0..30 {
    ended = simulation.run_round([30, 45, 0, 120], is_traced: true)
    for event in ended.events {
      :message(message, fate) = event.step else continue
      expect (fate == :lost(:receiver_down)) == is_out(ended, message.to, event.tick)
      ticks.add(event.tick)
    }
  }

  expect ticks == Set.of(List.filled_by(100, tick => tick))
}

test "whichever collectors are lost, early or late, a round gets through just if a quorum is left" {
  collectors = each(3..=7)
  lost_at = each(0, 50)
  for quorum in collectors / 2 + 1..collectors {
    for group in 0..1 << collectors {  // a bit for each collector
      lost = ids_below(collectors).filter(id => ((group >> id) & 1) == 1)
      risks = Risks { staged: Map.of(lost, id => (id, Outage { from: lost_at, until: 100 })) }
      setup = Setup { ..four_phones, collectors, quorum }
      var simulation = Simulation.new(setup, Faults {}, risks, group)
      expect simulation.run_round([30, 45, 0, 120]).outcome
        == if collectors - lost.size >= quorum {
          Outcome.published([0, 1, 2, 3], 195)
        } else if lost_at == 0 {
          Outcome.no_quorum(lost)
        } else {
          Outcome.no_verdict(lost)
        }
    }
  }
}

test "a phone is counted just if the trace shows its shares reaching every collector in time" {
  minutes: List<Minutes> = [1, 20, 300, 4000, 50_000]
  faults = Faults { loss: 45, duplicates: 20, max_delay: 18 }
  var margins = Set<Int>(), published = 0, too_few = 0
  for seed in 0..150 {
    setup = Setup { phones: 5, collectors: 2 + seed % 2, minimum: 2 + seed / 2 % 4 }
    var simulation = Simulation.new(setup, faults, Risks { dropouts: 10, outages: 40 }, seed)
    for _ in 0..3 {
      ended = simulation.run_round(minutes, is_traced: true)
      expect_as_modeled(ended, setup, minutes)
      for phone in 0..setup.phones {
        for collector in 0..setup.collectors {
          if ticks_to_spare(ended, phone, collector) is some(ticks) { margins.add(ticks) }
        }
      }

      if ended.outcome is :published(_, _) { published += 1 }
      if ended.outcome is :too_few(_) { too_few += 1 }
    }
  }

  // Rounds ended in each way, and shares came just in time and just too late.
  expect published >= 10 and too_few >= 10 and published + too_few <= 440
  expect margins.has_all(Set.of([-1, 0, 1]))
}

test "with a quorum, a round ends as the model says, under every kind of fault" {
  minutes: List<Minutes> = [1, 20, 300, 4000, 50_000]
  faults = Faults { loss: 45, duplicates: 20, max_delay: 14 }
  var ticks = Set<Int>(), outcomes = List<Outcome>()
  for seed in 0..150 {
    (quorum, collectors) = [(2, 3), (3, 4), (3, 5), (4, 7), (6, 7)][seed % 5]
    setup = Setup { phones: 5, collectors, minimum: 2 + seed % 4, quorum }
    var simulation = Simulation.new(setup, faults, Risks { dropouts: 10, outages: 40 }, seed)
    for _ in 0..3 {
      ended = simulation.run_round(minutes, is_traced: true)
      expect_as_modeled(ended, setup, minutes)
      if ended.panel is some(chosen) { ticks.add(chosen.fixed_at) }
      outcomes.push(ended.outcome)
    }
  }

  // Panels were fixed at each of the eight ticks, and rounds ended in each way.
  expect ticks.size == 8
  expect outcomes.count(outcome => outcome is :published(_, _)) >= 10
  expect outcomes.count(outcome => outcome is :too_few(_)) >= 10
  expect outcomes.count(outcome => outcome is :no_verdict(_)) >= 10
  expect outcomes.count(outcome => outcome is :no_quorum(_)) >= 10
}

// Collector 0 is late, and half the time it misses a phone. Collector 1 gives no sum.
fn with_a_latecomer(setup: Setup, seed: Size) -> Simulation {
  late = Outage { from: 30, until: 45 + seed % 47 }
  staged = Map.of_pairs([(Size(0), late), (Size(1), Outage { from: 58, until: 100 })])
  cuts: List<Link> = if seed % 2 == 0 { [Link { a: :phone(4), b: :collector(0) }] } else { [] }
  faults = Faults { loss: 25, duplicates: 20, max_delay: 1 + seed % 7, cuts: Set.of(cuts) }
  Simulation.new(setup, faults, Risks { outages: 40, staged }, seed)
}

test "late collectors join as the model says, and a round's sums are still for one list" {
  minutes: List<Minutes> = [1, 20, 300, 4000, 50_000]
  var rounds = List<RoundResult>()
  for seed in 0..300 {
    (quorum, collectors) = [(2, 3), (3, 5), (4, 7)][seed % 3]
    setup = Setup { phones: 5, collectors, minimum: 3, quorum }
    var simulation = with_a_latecomer(setup, seed)
    for _ in 0..2 {
      ended = simulation.run_round(minutes, is_traced: true)
      expect_as_modeled(ended, setup, minutes)
      expect_verdicts_for_panels_list(ended)
      rounds.push(ended)
    }
  }

  // Collectors joined at each of the seven ticks, and some couldn't though they were needed.
  expect Set.of(rounds.flat_map(joining_ticks)).size == 7
  expect rounds.count(was_published_after_a_joining) >= 10
  expect rounds.count(was_short_of_sums_without_the_latecomer) >= 10

  // Late rosters that lacked a contributor came both while collectors could join, and afterwards.
  standings = rounds.flat_map(standings_of_those_lacking_a_contributor)
  expect standings.count(standing => standing is :left_out(:came_late(_))) >= 10
  expect standings.count(standing => standing is :undecided) >= 10
}

fn expect_verdicts_for_panels_list(ended: RoundResult) {
  chosen = ended.panel else return
  for event in ended.events {
    :message(message, _) = event.step else continue
    if message.round == ended.round and message.body is :verdict(verdict) {
      expect verdict.contributors == chosen.contributors
    }
  }
}

fn joining_ticks(ended: RoundResult) -> List<Int> {
  chosen = ended.panel else return []
  joinings_of(chosen).map(joining => joining.tick)
}

fn was_published_after_a_joining(ended: RoundResult) -> Bool {
  ended.outcome is :published(_, _) and not joining_ticks(ended).is_empty()
}

// The analyst had collector 0's roster in time, but kept it off the panel.
fn was_short_of_sums_without_the_latecomer(ended: RoundResult) -> Bool {
  chosen = ended.panel else return false
  ended.outcome is :no_verdict(_) and rosters_by(ended, 95).has(0) and not chosen.has(0)
}

// This covers just the collectors whose rosters reached the analyst.
fn standings_of_those_lacking_a_contributor(ended: RoundResult) -> List<Standing> {
  chosen = ended.panel else return []
  rosters_by(ended, 100)
    .filter(id => chosen.contributors.any(phone => not has_reached(ended, phone, id)))
    .map(id => chosen.standings[id])
}
