// The analyst's rules: ask each collector for its verdict, and add up the sums if they all agree.
import ./protocol { Message, Setup, Verdict, asking_tick }
import ./shares { modulus }

// How a round ends. In every case but the first, it's abandoned.
pub type Outcome =
  | published(contributors: List<Size>, total: Int)
  | too_few(reached_all: List<Size>)
  | no_verdict(collectors: List<Size>)
  | lists_differ  // Only a collector that breaks its rules can cause this.

// The analyst's part in one round.
pub type Analyst {
  pub readonly round: Size,
  pub readonly setup: Setup,
  pub readonly verdicts: List<Verdict?>,  // by collector
}
  claim @verdicts.size == @setup.collectors
  claim every method { @round == old @round and @setup == old @setup }

pub fn Analyst.new(round: Size, setup: Setup) -> Analyst {
  Analyst { round, setup, verdicts: List.filled(setup.collectors, none) }
}

pub fn Analyst.wake(self, tick: Int) -> List<Message> {
  claim every message in result {
    message.round == @round and message.from is :analyst and message.body is :verdict_request
  }

  if tick < asking_tick { return [] }
  @unheard().map(id => Message {
    round: @round,
    from: :analyst,
    to: :collector(id),
    body: :verdict_request,
  })
}

pub fn Analyst.receive(edit self, message: Message) {
  // It has heard from a collector if, and only if, that one's verdict for this round has arrived.
  claim every id, heard in @verdicts {
    (heard is not none)
      == ((old @verdicts)[id] is not none
        or (message.round == @round
          and message.from == :collector(id)
          and message.body is :verdict(_)))
  }

  if message.round != @round { return }
  if message.body is :verdict(verdict) and message.from is :collector(id) and id < @verdicts.size {
    if @verdicts[id] is none { @verdicts[id] = verdict }
  }
}

// How the round ends if nothing more arrives.
pub fn Analyst.outcome(self) -> Outcome {
  // A total takes a sum from every collector, all for one list that's long enough.
  claim if result is :published(contributors, total) {
    contributors.size >= @setup.minimum
      and (every verdict in @verdicts { is_sum_for(verdict, contributors) })
      and total == @verdicts.sum(verdict => verdict?.sum else 0) % modulus
  }

  // Silence is blamed on just the silent collectors, and only if no other has said "too few".
  claim if result is :no_verdict(silent) {
    (every heard in @verdicts { heard is none or heard?.sum is not none }) and every id: Size {
      silent.has(id) == (id < @verdicts.size and @verdicts[id] is none)
    }
  }

  // One refusal is enough to know why the round failed, even if other collectors are silent.
  for heard in @verdicts {
    if heard is some(verdict)
        and (verdict.sum is none or verdict.contributors.size < @setup.minimum) {
      return :too_few(verdict.contributors)
    }
  }

  if @verdicts.any(verdict => verdict is none) { return :no_verdict(@unheard()) }
  first = @verdicts[0] else panic("every verdict is in")
  if @verdicts.any(verdict => verdict?.contributors != first.contributors) { return :lists_differ }
  sums = @verdicts.map(verdict => verdict?.sum else panic("every verdict has a sum"))
  :published(first.contributors, shares.add_up(sums))
}

pub spec fn is_sum_for(heard: Verdict?, contributors: [Size]) -> Bool {
  heard is some(verdict) and verdict.contributors == contributors and verdict.sum is not none
}

// The collectors whose verdicts haven't arrived.
fn Analyst.unheard(self) -> List<Size> {
  var collectors = List<Size>()
  for id, verdict in @verdicts {
    if verdict is none { collectors.push(id) }
  }

  collectors
}
