// The command line, and the counts and faults that it asks for.
import cli
import random { Rng }
import ./downtime { Outage, Risks }
import ./network { Delay, Faults, Link, Percent }
import ./polynomial { max_collectors_with_quorum }
import ./protocol { CollectorCount, GroupSize, Node, PhoneCount, Setup, round_ticks }
import ./shares { Minutes, max_phones }

const default_phones = 8
const default_rounds = 5
const max_invented_minutes = 240

pub type RoundCount = Int where it >= 1

// Simulates phones that report their total minutes played, and never one player's figure.
pub data Options {
  phones: PhoneCount?,  // how many phones take part, or else 8
  rounds: RoundCount?,  // how many rounds to run, or else 5
  // one round's minutes, in place of invented ones: every comma starts another phone's count
  counts: List<Counts>,
  collectors: CollectorCount = 3,  // how many collectors share each count
  quorum: Int?,  // how many collectors' sums give the total: more than half, or else all
  minimum: GroupSize = 3,  // the fewest phones that a total may cover
  seed: Int = 1,  // the same seed repeats the same run
  loss: Percent = 0,  // the chance that a message is lost
  duplicates: Percent = 0,  // the chance that a message arrives twice
  delay: Delay = 1,  // the longest that a message takes, where a round is 100 ticks
  dropouts: Percent = 0,  // the chance that a phone drops out of a round
  outages: Percent = 0,  // the chance that a collector is down for part of a round
  downs: List<Down>,  // a collector's outage in every round, such as c2:45-100
  cuts: List<Cut>,  // a link that carries nothing, such as p2:c3, c1:c2 or c1:analyst
  trace: Bool = false,  // also show each phone's secret, and every message
}
  where counts.is_empty() or (phones is none and rounds is none),
    "--counts replaces --phones and --rounds",
    counts.all(round => round.minutes.size == counts[0].minutes.size),
    "every --counts must list as many phones"

pub Options is cli.Cli {
  counts as "--counts N,N,...",
  quorum as "--quorum K",
  loss as "--loss PERCENT",
  duplicates as "--duplicates PERCENT",
  delay as "--delay TICKS",
  dropouts as "--dropouts PERCENT",
  outages as "--outages PERCENT",
  downs as "--down COLLECTOR:FROM-TO",
  cuts as "--cut NODE:NODE"
}

pub fn Options.setup(self) -> Setup {
  phones = @counts.first()?.minutes.size else @phones else default_phones
  quorum: Size? = if @quorum is some(needed) and needed != @collectors { needed } else { none }
  Setup { phones, collectors: @collectors, minimum: @minimum, quorum }
}

pub fn Options.round_count(self) -> Int {
  if @counts.is_empty() { @rounds else default_rounds } else { @counts.size }
}

// What each phone played in the round at this index.
pub fn Options.minutes(self, index: Int, edit rng: Rng) -> List<Minutes> {
  if not @counts.is_empty() { return @counts[index].minutes }
  List.filled_by(@setup().phones, _ => Minutes(rng.between(0, max_invented_minutes)))
}

pub fn Options.faults(self) -> Faults {
  Faults {
    loss: @loss,
    duplicates: @duplicates,
    max_delay: @delay,
    cuts: Set.of(@cuts.map(cut => cut.link)),
  }
}

pub fn Options.risks(self) -> Risks {
  staged = Map.of_pairs(@downs.map(down => (down.collector, down.outage)))
  Risks { dropouts: @dropouts, outages: @outages, staged }
}

// main's claims use these two, which mustn't call the functions above that they check.
pub spec fn Options.asks_for_setup(self, setup: Setup) -> Bool {
  setup.minimum == @minimum
    and setup.collectors == @collectors
    and setup.sums_needed() == (@quorum else @collectors)
    and (@phones is none or setup.phones == @phones)
}

pub spec fn Options.asks_for_faults(self, faults: Faults, risks: Risks) -> Bool {
  faults.loss == @loss
    and faults.duplicates == @duplicates
    and faults.max_delay == @delay
    and faults.cuts == Set.of(@cuts.map(cut => cut.link))
    and risks.dropouts == @dropouts
    and risks.outages == @outages
    and risks.staged == Map.of_pairs(@downs.map(down => (down.collector, down.outage)))
}

// Says what's wrong, if the options don't fit together. The quorum is first, since the other checks
// need a setup.
pub fn Options.problem(self) -> LogLine? {
  @quorum_problem() else @cut_problem() else @down_problem()
}

fn Options.quorum_problem(self) -> LogLine? {
  needed = try @quorum
  if not (@collectors / 2 < needed <= @collectors) {
    return "--quorum must be more than half of the {@collectors} collectors, and at most all"
  }

  most = max_collectors_with_quorum
  if needed < @collectors and @collectors > most {
    return "--quorum can only be fewer than all if there are at most {most} collectors"
  }

  none
}

// Says what's wrong with the first cut that names a node or a link that doesn't exist. Any two
// collectors have a link, so with a quorum a cut between them is accepted, though it does nothing.
fn Options.cut_problem(self) -> LogLine? {
  for cut in @cuts {
    Link { a, b } = cut.link
    for node in [a, b] {
      if not @setup().has(node) { return "--cut: there's no {node}" }
    }

    if a == b or (a is not :collector(_) and b is not :collector(_)) {
      return "--cut: there's no link between {a} and {b}"
    }
  }

  none
}

fn Options.down_problem(self) -> LogLine? {
  var seen = Set<Size>()
  for down in @downs {
    node = Node.collector(down.collector)
    if not @setup().has(node) { return "--down: there's no {node}" }
    if not seen.add(down.collector) { return "--down: {node} can only have one outage" }
  }

  none
}

pub data Counts { minutes: List<Minutes> } where 1 <= minutes.size <= max_phones

pub Counts is Shown {
  fn text(self) -> Text { @minutes.map(played => "{played}").join(",") }
}

pub Counts is FromText {
  misfit = "must be minutes from 0 to 999999999, as in 30,0,1250, "
    + "with no sign, leading 0 or thousands comma"

  fn read(text: Str) -> Counts? {
    // Nothing that was typed is overlooked: each part is exactly its count, in plain digits.
    spec parts = text.split(',').remaining()
    claim if result is some(counts) {
      counts.minutes.size == parts.size
        and every at, played in counts.minutes { parts[at].bytes == decimal(played) }
    }

    var minutes = List<Minutes>()
    for number in text.split(',') { minutes.push(try parse_count(number)) }
    if minutes.size > max_phones { none } else { Counts { minutes } }
  }
}

// A leading 0 is refused, since it's the only sign of a thousands comma, as in 1,000.
fn parse_count(digits: Str) -> Minutes? {
  claim if result is some(played) { digits.bytes == decimal(played) } by { one_decimal(digits) }

  if digits.size > 1 and digits[0] == '0' { return none }
  Minutes.of(try digits.to_u64())
}

pub data Cut { link: Link }

pub Cut is Shown {
  fn text(self) -> Text { "{short_name(@link.a)}:{short_name(@link.b)}" }
}

pub Cut is FromText {
  misfit = "must name two nodes, as in p2:c3 or c1:analyst"

  fn read(text: Str) -> Cut? {
    (a, b) = text.cut(':')
    Cut { link: Link { a: try parse_node(a), b: try parse_node(try b) } }
  }
}

pub data Down { collector: Size, outage: Outage }
  where 0 <= outage.from < outage.until <= round_ticks

pub Down is Shown {
  fn text(self) -> Text {
    "{short_name(:collector(@collector))}:{@outage.from}-{@outage.until}"
  }
}

pub Down is FromText {
  misfit = "must be a collector and two ticks from 0 to 100, the smaller first, as in c2:45-100"

  fn read(text: Str) -> Down? {
    (name, ticks) = text.cut(':')
    :collector(collector) = try parse_node(name) else return none
    (first, second) = (try ticks).cut('-')
    from = try first.parse_digits(10)
    until = try (try second).parse_digits(10)
    if not (0 <= from < until <= round_ticks) { return none }
    Down { collector, outage: Outage { from: Int(from), until: Int(until) } }
  }
}

fn short_name(node: Node) -> Text {
  match node {
    :phone(id) => "p{id + 1}"
    :collector(id) => "c{id + 1}"
    :analyst => "analyst"
  }
}

fn parse_node(name: Str) -> Node? {
  if name == "analyst" { return :analyst }
  if name.strip_prefix("p") is some(number) { return :phone(try parse_id(number)) }
  :collector(try parse_id(try name.strip_prefix("c")))
}

fn parse_id(digits: Str) -> Size? { Size.of(i128(try digits.parse_digits(10)) - 1) }
