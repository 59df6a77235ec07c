// Two plain models of a round, one without a quorum and one with. They follow README.md and
// NOTES.md, and know only the round's messages and outages. They have their own copy of the
// timetable and call none of the nodes' code, so that one slip can't change both. simulation.tests
// runs them.
import ./analyst { Outcome }
import ./helpers { ids_below }
import ./panel { Panel, Standing }
import ./protocol { Body, Message, Node, Setup }
import ./shares { Minutes }
import ./simulation { Event, Exclusion, RoundResult }

// The round has to have been traced.
pub fn expect_as_modeled(ended: RoundResult, setup: Setup, minutes: [Minutes]) {
  if setup.quorum is some(quorum) {
    expect_as_with_quorum(ended, setup, quorum, minutes)
  } else {
    expect_as_without_quorum(ended, setup, minutes)
  }
}

fn expect_as_without_quorum(ended: RoundResult, setup: Setup, minutes: [Minutes]) {
  collectors = ids_below(setup.collectors)
  counted = who_reached(ended, setup, collectors)
  heard = heard_by(ended, 100, _ => true)
  silent = collectors.filter(id => not heard.has(id))
  expect ended.excluded == exclusions(ended, setup, collectors)
  expect ended.outcome
    == if counted.size < setup.minimum and not heard.is_empty() {
      Outcome.too_few(counted)
    } else if not silent.is_empty() {
      Outcome.no_verdict(silent)
    } else {
      Outcome.published(counted, counted.sum(phone => minutes[phone]))
    }
}

fn expect_as_with_quorum(ended: RoundResult, setup: Setup, quorum: Int, minutes: [Minutes]) {
  expect ended.panel == final_panel(ended, setup, quorum)
  chosen = ended.panel else {
    heard = rosters_by(ended, 95)
    unheard = ids_below(setup.collectors).filter(id => not heard.has(id))
    expect ended.outcome == :no_quorum(unheard) and ended.excluded.is_empty()
    return
  }

  members = members_of(chosen)
  answered = verdicts_by(ended, 100)
  expect chosen.members() == members
  expect ended.excluded == exclusions(ended, setup, members)
  expect ended.outcome
    == if chosen.contributors.size < setup.minimum {
      Outcome.too_few(chosen.contributors)
    } else if answered.size < quorum {
      Outcome.no_verdict(members.filter(id => not answered.has(id)))
    } else {
      Outcome.published(chosen.contributors, chosen.contributors.sum(phone => minutes[phone]))
    }
}

fn final_panel(ended: RoundResult, setup: Setup, quorum: Int) -> Panel? {
  for tick in 60..=95 by 5 {
    heard = rosters_by(ended, tick)
    if heard.size < quorum { continue }
    var ranked = heard.sorted_by(id => (-who_reached(ended, setup, [id]).size, id))
    var standings = List.filled(setup.collectors, Standing.undecided)
    while ranked.size > quorum and who_reached(ended, setup, ranked).size < setup.minimum {
      last = ranked.remove(ranked.size - 1)
      standings[last] = :left_out(:short_roster(who_reached(ended, setup, [last]).size))
    }

    for id in ranked { standings[id] = :member(tick) }
    contributors = who_reached(ended, setup, ranked)
    var chosen = Panel { standings, contributors, fixed_at: tick }
    if contributors.size < setup.minimum { return chosen }
    decide_on_latecomers(ended, quorum, edit chosen)
    return Panel { ..chosen, contributors: who_reached(ended, setup, members_of(chosen)) }
  }

  none
}

fn decide_on_latecomers(ended: RoundResult, quorum: Int, edit chosen: Panel) {
  for tick in chosen.fixed_at + 5..=95 by 5 {
    if verdicts_by(ended, tick).size >= quorum { break }
    earlier = rosters_by(ended, tick - 5)
    for id in rosters_by(ended, tick) {
      if earlier.has(id) { continue }
      lacked = chosen.contributors.filter(phone => not has_reached(ended, phone, id))
      chosen.standings[id] = if lacked.is_empty() {
        :member(tick)
      } else {
        :left_out(:came_late(lacked))
      }
    }
  }
}

fn members_of(chosen: Panel) -> List<Size> {
  ids_below(chosen.standings.size).filter(id => chosen.standings[id] is :member(_))
}

// The rest reads the trace, for both models.

fn exclusions(ended: RoundResult, setup: Setup, collectors: [Size]) -> List<Exclusion> {
  var excluded = List<Exclusion>()
  for phone in 0..setup.phones {
    missed = collectors.filter(id => not has_reached(ended, phone, id))
    if not missed.is_empty() { excluded.push(Exclusion { phone, missed }) }
  }

  excluded
}

fn who_reached(ended: RoundResult, setup: Setup, collectors: [Size]) -> List<Size> {
  ids_below(setup.phones).filter(phone => collectors.all(id => has_reached(ended, phone, id)))
}

pub fn has_reached(ended: RoundResult, phone: Size, collector: Size) -> Bool {
  ticks_to_spare(ended, phone, collector) is some(ticks) and ticks >= 0
}

// The ticks that the phone's first share had to spare. It's negative if the share was too late.
pub fn ticks_to_spare(ended: RoundResult, phone: Size, collector: Size) -> Int? {
  first = try ended.events.first_where(
    event => arrival(ended, event) is some(message)
      and message.from == :phone(phone)
      and message.to == :collector(collector)
  )

  closes_at(ended, :collector(collector)) - first.tick
}

fn closes_at(ended: RoundResult, node: Node) -> Int {
  var tick = 40
  while is_out(ended, node, tick) { tick += 5 }
  tick
}

pub fn is_out(ended: RoundResult, node: Node, tick: Int) -> Bool {
  node is :collector(id)
    and ended.outages.get(id) is some(outage)
    and outage.from <= tick < outage.until
}

// The collectors whose rosters had reached the analyst by the end of this tick.
pub fn rosters_by(ended: RoundResult, tick: Int) -> List<Size> {
  heard_by(ended, tick, body => body is :roster(_))
}

fn verdicts_by(ended: RoundResult, tick: Int) -> List<Size> {
  heard_by(ended, tick, body => body is :verdict(_))
}

fn heard_by(ended: RoundResult, tick: Int, is_wanted: fn(Body) -> Bool) -> List<Size> {
  var heard = Set<Size>()
  for event in ended.events {
    if event.tick > tick { continue }
    Message { from, to, body, .. } = arrival(ended, event) else continue
    if to is :analyst and from is :collector(id) and is_wanted(body) { _ = heard.add(id) }
  }

  heard.keys().sorted()
}

// The event's message, if it arrived and is from this round.
fn arrival(ended: RoundResult, event: Event) -> Message? {
  :message(message, fate) = event.step else return none
  if fate is :lost(_) or message.round != ended.round { none } else { message }
}
