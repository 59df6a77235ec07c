// What the nodes say to each other, and when.
import ./polynomial { max_collectors_with_quorum, prime }
import ./shares { Modulus, Share, max_phones }

// Phones and collectors are numbered from 0 here, and from 1 for the user.
pub type Node = phone(Size) | collector(Size) | analyst

pub Node is Shown {
  fn text(self) -> LogLine {
    match self {
      :phone(id) => "phone {id + 1}"
      :collector(id) => "collector {id + 1}"
      :analyst => "analyst"
    }
  }
}

pub type PhoneCount = Int where 1 <= it <= max_phones

pub type CollectorCount = Int
  where it >= 2, "must be at least 2, or one would see every count",
    it <= 1 << 48, "is more than a list can hold"

pub type GroupSize = Int where it >= 2, "must be at least 2, or a total could be one player's"

// What every node knows before the first round.
pub data Setup {
  phones: PhoneCount,
  collectors: CollectorCount,
  minimum: GroupSize,
  quorum: Size? = none,  // how many collectors' sums give the total, if that's fewer than all
}
  where if quorum is some(needed) {
    collectors / 2 < needed < collectors <= max_collectors_with_quorum
  }

pub fn Setup.sums_needed(self) -> Size { @quorum else @collectors }

pub fn Setup.masks_per_phone(self) -> Size { @sums_needed() - 1 }

// Whether a sum or a total may be released for these phones.
pub fn Setup.is_large_enough(self, group: [Size]) -> Bool { group.size >= @minimum }

// Where masks, shares and sums wrap around.
pub fn Setup.modulus(self) -> Modulus {
  if @quorum is none { shares.modulus_without_quorum } else { prime }
}

pub fn Setup.nodes(self) -> List<Node> {
  List.filled_by(@phones, id => Node.phone(id))
    + List.filled_by(@collectors, id => Node.collector(id))
    + [Node.analyst]
}

pub fn Setup.has(self, node: Node) -> Bool {
  match node {
    :phone(id) => id < @phones
    :collector(id) => id < @collectors
    :analyst => true
  }
}

// The phones whose shares a collector held when it closed.
pub type Roster = Frozen<Set<Size>>

// A collector's final answer for a round. It has no sum if the contributors are too few.
pub data Verdict { contributors: List<Size>, sum: Share? }

// A node that needs something asks again until it gets it, so replies are never retried.
pub type Body =
  | share(Share)
  | receipt
  | roster_request
  | roster(Roster)
  | verdict_request
  | sum_request(contributors: List<Size>)  // With a quorum, this is how a verdict is asked for.
  | verdict(Verdict)

pub data Message { round: Size, from: Node, to: Node, body: Body }

pub fn Message.reply(self, take body: Body) -> Message {
  Message { round: @round, from: @to, to: @from, body }
}

// The timetable of a round. It decides which phones are counted and who is on a panel, so the
// claims about those name its ticks. A total is exact and large enough whenever the nodes wake.
pub const retry_ticks = 5    // Each node wakes this often, to send or to ask again.
pub const closing_tick = 40  // Phones give up, collectors close, and the asking for rosters starts.
pub const asking_tick = 60   // The analyst asks for verdicts, or with a quorum may fix a panel.
pub const round_ticks = 100  // The analyst publishes a total, or abandons the round.

// The last tick at which the analyst can fix a panel, or a late collector can join one.
pub const last_panel_tick = round_ticks - retry_ticks

// A list of phones in this order names none twice.
pub spec fn is_increasing(phones: [Size]) -> Bool {
  every j in 0..phones.size {
    every i in 0..j { phones[i] < phones[j] }
  }
}

pub spec fn is_on_all(phone: Size, rosters: [Roster?]) -> Bool {
  every roster in rosters { roster is some(listed) and listed.has(phone) }
}

pub fn phones_on_all(rosters: [Roster?], phones: Size) -> List<Size> {
  claim is_increasing(result)
  claim every phone: Size {
    result.has(phone) == (phone < phones and is_on_all(phone, rosters))
  }

  var found = List<Size>()
  for phone in 0..phones {
    if rosters.all(roster => roster is some(listed) and listed.has(phone)) { found.push(phone) }
  }

  found
}
