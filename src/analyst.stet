// The analyst's rules: ask each collector for its verdict, and add up the sums if they all agree.
// With a quorum, it first gathers rosters and fixes a panel, and then asks just the panel. While
// it's short of sums, late collectors can join that.
import ./panel { Panel }
import ./polynomial
import ./protocol {
  Body, Message, Roster, Setup, Verdict, asking_tick, closing_tick, last_panel_tick,
}
import ./shares { Share, modulus_without_quorum }

// How a round ends. In every case but the first, it's abandoned.
pub type Outcome =
  | published(contributors: List<Size>, total: Int)
  | too_few(reached_all: List<Size>)
  | no_verdict(collectors: List<Size>)
  | no_quorum(unheard: List<Size>)
  | lists_differ  // Only a collector that breaks its rules can cause this.

// How far the analyst has got with a panel. It only ever leaves `gathering`.
pub type Stage =
  | needs_everyone  // No quorum was set, so there's no panel.
  | gathering
  | fixed(Panel)
  | gave_up

// The analyst's part in one round.
pub type Analyst {
  pub readonly round: Size,
  pub readonly setup: Setup,
  pub readonly stage: Stage,
  pub readonly rosters: List<Roster?>,    // by collector, unless they came after it gave up
  pub readonly verdicts: List<Verdict?>,  // by collector
}
  claim @verdicts.size == @setup.collectors
  claim @rosters.size == @setup.collectors
  claim (@stage is :needs_everyone) == (@setup.quorum is none)
  claim if @stage is :fixed(chosen) { chosen.is_drawn_from(@rosters, @setup) }
  claim if @stage is :fixed(chosen) { chosen.gives_true_reasons(@rosters) }
  claim if @stage is :gave_up { not @has_enough_rosters() }
  // A panel is fixed once, and so is its list. No collector leaves it.
  claim every method {
    match old @stage {
      :gathering => true
      :fixed(was) => @stage is :fixed(now) and now.has_grown_from(was)
      :needs_everyone | :gave_up => @stage == old @stage
    }
  }
  // Nobody joins, or is turned away, once it has a quorum of sums.
  claim every method {
    if old @stage is :fixed(_) and (old self).has_enough_sums() { @stage == old @stage }
  }
  claim every method { @round == old @round and @setup == old @setup }

pub fn Analyst.new(round: Size, setup: Setup) -> Analyst {
  Analyst {
    round,
    setup,
    stage: if setup.quorum is none { :needs_everyone } else { :gathering },
    rosters: List.filled(setup.collectors, none),
    verdicts: List.filled(setup.collectors, none),
  }
}

pub fn Analyst.panel(self) -> Panel? {
  if @stage is :fixed(chosen) { chosen } else { none }
}

// By collector.
pub fn Analyst.sums_heard(self) -> List<Share?> { @verdicts.map(verdict => verdict?.sum) }

pub fn Analyst.keeps_rosters(self) -> Bool { @stage is :gathering | :fixed(_) }

// Whether it wants this collector's verdict, and so excludes a phone that missed it.
pub fn Analyst.relies_on(self, id: Size) -> Bool {
  @stage is :needs_everyone or (@stage is :fixed(chosen) and chosen.has(id))
}

// It first fixes or adds to its panel, if it's time, and then asks for what it still lacks.
pub fn Analyst.wake(edit self, tick: Int) -> List<Message> {
  claim every message in result {
    message.round == @round and message.from is :analyst and @may_ask(message.body)
  }

  claim @verdicts == old @verdicts and identical(@rosters, old @rosters)
  claim if old @stage is :gathering { @has_decided_on_time(tick) }
  claim if old @stage is :fixed(was) { @has_admitted_rightly(was, tick) }

  if @stage is :gathering {
    @try_to_fix_panel(tick)
  } else if @is_recruiting(tick) and edit @stage is :fixed(chosen) {
    chosen.admit(@rosters, tick)
  }

  var outbox = List<Message>()
  if @verdict_request(tick) is some(body) { @ask(@owing_verdicts(), body, edit outbox) }
  if @wants_rosters(tick) { @ask(@owing_rosters(), :roster_request, edit outbox) }
  outbox
}

fn Analyst.try_to_fix_panel(edit self, tick: Int) {
  proved require @stage is :gathering

  if tick < asking_tick { return }
  if Panel.choose(@rosters, @setup, tick) is some(chosen) {
    @stage = :fixed(chosen)
  } else if tick >= last_panel_tick {
    @stage = :gave_up
  }
}

// Whether it wants more collectors on a panel that it has already fixed.
fn Analyst.is_recruiting(self, tick: Int) -> Bool {
  @stage is :fixed(chosen)
    and chosen.fixed_at < tick <= last_panel_tick
    and @setup.is_large_enough(chosen.contributors)
    and @is_short_of_sums()
}

fn Analyst.is_short_of_sums(self) -> Bool {
  @verdicts.count(verdict => verdict?.sum is not none) < @setup.sums_needed()
}

// How it asks for a verdict at this tick, if it does.
fn Analyst.verdict_request(self, tick: Int) -> Body? {
  match @stage {
    :needs_everyone if tick >= asking_tick => :verdict_request
    :fixed(chosen) if @setup.is_large_enough(chosen.contributors) =>
      :sum_request(chosen.contributors)
    else => none
  }
}

fn Analyst.wants_rosters(self, tick: Int) -> Bool {
  match @stage {
    :gathering => tick >= closing_tick
    // A roster that's asked for at the last tick would come too late for its collector to join.
    :fixed(_) => @is_recruiting(tick) and tick < last_panel_tick
    :needs_everyone | :gave_up => false
  }
}

fn Analyst.ask(self, collectors: [Size], body: Body, edit outbox: List<Message>) {
  for id in collectors {
    outbox.push(Message { round: @round, from: :analyst, to: :collector(id), body })
  }
}

fn Analyst.owing_rosters(self) -> List<Size> {
  claim never panics
  claim every id: Size {
    result.has(id) == (id < @setup.collectors and @rosters[id] is none)
  }

  var owing = List<Size>()
  for id, roster in @rosters {
    if roster is none { owing.push(id) }
  }

  owing
}

fn Analyst.owing_verdicts(self) -> List<Size> {
  claim never panics
  claim every id: Size {
    result.has(id) == (id < @setup.collectors and @relies_on(id) and @verdicts[id] is none)
  }

  var owing = List<Size>()
  for id, verdict in @verdicts {
    if verdict is none and @relies_on(id) { owing.push(id) }
  }

  owing
}

pub fn Analyst.receive(edit self, message: Message) {
  // It has heard from a collector if, and only if, that one's verdict for this round has arrived.
  claim every id, heard in @verdicts {
    (heard is not none)
      == ((old @verdicts)[id] is not none
        or (message.round == @round
          and message.from == :collector(id)
          and message.body is :verdict(_)))
  }

  // Likewise for rosters, but only with a quorum, and not once it has given up.
  claim every id, heard in @rosters {
    (heard is not none)
      == ((old @rosters)[id] is not none
        or (@stage is :gathering | :fixed(_)
          and message.round == @round
          and message.from == :collector(id)
          and message.body is :roster(_)))
  }

  if message.round != @round { return }
  if message.body is :verdict(verdict) and message.from is :collector(id) and id < @verdicts.size {
    if @verdicts[id] is none { @verdicts[id] = verdict }
  }

  if message.body is :roster(roster) and message.from is :collector(id) and id < @rosters.size {
    if @keeps_rosters() and @rosters[id] is none { @rosters[id] = roster }
  }
}

// How the round ends if nothing more arrives.
pub fn Analyst.outcome(self) -> Outcome {
  match @stage {
    :needs_everyone => @outcome_from_everyone()
    :fixed(chosen) => @outcome_from_panel(chosen)
    :gathering | :gave_up => :no_quorum(@owing_rosters())
  }
}

fn Analyst.outcome_from_everyone(self) -> Outcome {
  proved require @stage is :needs_everyone

  // A total takes a sum from every collector, all for one list that's long enough.
  claim if result is :published(contributors, total) {
    contributors.size >= @setup.minimum
      and (every verdict in @verdicts { is_sum_for(verdict, contributors) })
      and total == @verdicts.sum(verdict => verdict?.sum else 0) % modulus_without_quorum
  }

  // Silence is blamed on just the silent collectors, and only if no other has said "too few".
  claim if result is :no_verdict(silent) {
    (every heard in @verdicts { heard is none or heard?.sum is not none }) and every id: Size {
      silent.has(id) == (id < @verdicts.size and @verdicts[id] is none)
    }
  }

  // One refusal is enough to know why the round failed, even if other collectors are silent.
  for heard in @verdicts {
    if heard is some(verdict)
        and (verdict.sum is none or not @setup.is_large_enough(verdict.contributors)) {
      return :too_few(verdict.contributors)
    }
  }

  if @verdicts.any(verdict => verdict is none) { return :no_verdict(@owing_verdicts()) }
  first = @verdicts[0] else panic("every verdict is in")
  if @verdicts.any(verdict => verdict?.contributors != first.contributors) { return :lists_differ }
  sums = @verdicts.map(verdict => verdict?.sum else panic("every verdict has a sum"))
  :published(first.contributors, shares.add_up(sums))
}

fn Analyst.outcome_from_panel(self, chosen: Panel) -> Outcome {
  proved require @stage == :fixed(chosen)

  // A total takes a quorum of sums, all for the panel's list.
  claim if result is :published(contributors, total) {
    contributors == chosen.contributors
      and contributors.size >= @setup.minimum
      and @sums().count(sum => sum is not none) >= @setup.sums_needed()
      and polynomial.is_value_at_zero(total, @sums())
  }

  if not @setup.is_large_enough(chosen.contributors) { return :too_few(chosen.contributors) }
  if @is_short_of_sums() { return :no_verdict(@owing_verdicts()) }
  if @verdicts.any(
    heard => heard is some(verdict) and verdict.contributors != chosen.contributors
  ) {
    return :lists_differ
  }

  :published(chosen.contributors, polynomial.recover(@sums_heard()))
}

// The rest is the terms that the claims use. They're kept apart from the code that they check, even
// where they look like it, so that one slip can't change both.

pub spec fn Analyst.has_enough_rosters(self) -> Bool {
  @rosters.count(roster => roster is not none) >= @setup.sums_needed()
}

pub spec fn Analyst.has_enough_sums(self) -> Bool {
  @sums().count(sum => sum is not none) >= @setup.sums_needed()
}

pub spec fn Analyst.sums(self) -> [Share?] { @verdicts.map(verdict => verdict?.sum) }

pub spec fn is_sum_for(heard: Verdict?, contributors: [Size]) -> Bool {
  heard is some(verdict) and verdict.contributors == contributors and verdict.sum is not none
}

pub spec fn Analyst.may_ask(self, body: Body) -> Bool {
  match @stage {
    :needs_everyone => body is :verdict_request
    :gathering => body is :roster_request
    :fixed(chosen) =>
      body is :roster_request or (body is :sum_request(listed) and listed == chosen.contributors)
    :gave_up => false
  }
}

// After a turn that began without a panel. It fixes one as soon as it may, and only gives up at its
// last chance.
pub spec fn Analyst.has_decided_on_time(self, tick: Int) -> Bool {
  (@stage is :fixed(_)) == (tick >= asking_tick and @has_enough_rosters())
    and (@stage is :gave_up) == (tick >= last_panel_tick and not @has_enough_rosters())
    and if @stage is :fixed(chosen) { chosen.is_newly_fixed(@rosters, tick) }
}

// After a turn that began with the panel `was`. While a panel with enough phones is short of sums,
// just those that may join it do. Any other that has given a roster is turned away, and none is at
// any other time after the fixing.
pub spec fn Analyst.has_admitted_rightly(self, was: Panel, tick: Int) -> Bool {
  is_open = was.fixed_at < tick <= last_panel_tick
    and was.contributors.size >= @setup.minimum
    and not @has_enough_sums()
  admits_rightly = every id: Size {
    @relies_on(id) == (was.has(id) or (is_open and was.may_gain(id, @rosters)))
  }

  admits_rightly and @stage is :fixed(now) and every id, roster in @rosters {
    (now.standings[id] is :left_out(_))
      == (was.standings[id] is :left_out(_)
        or (is_open and roster is not none and not @relies_on(id)))
  }
}
