// Shows a round from above, with the secrets that no one node sees. Each line begins with a bar.
import ./network { Loss }
import ./panel { Joining, Panel }
import ./phone { Phone }
import ./polynomial { prime }
import ./protocol { Body, Message, Node, Setup, round_ticks }
import ./report { numbered }
import ./shares { Minutes, Share }
import ./simulation { Event, RoundResult }

pub fn round_lines(
  ended: RoundResult,
  minutes: [Minutes],
  phones: [Phone],
  setup: Setup,
) -> List<Text> {
  if setup.quorum is not none { return quorum_lines(ended, minutes, phones, setup) }
  ["| Round {ended.round} begins. Sums keep only their last 18 digits."]
    + phones.map(each => split_line(each, minutes[each.id]))
    + ended.events.map(event => event_line(event, ended.round))
}

fn split_line(sender: Phone, minutes: Minutes) -> Text {
  parts = sender.shares.map(share => "{share}").join(" + ")
  "| phone {sender.id + 1} played {minutes} = {parts}"
}

fn quorum_lines(
  ended: RoundResult,
  minutes: [Minutes],
  phones: [Phone],
  setup: Setup,
) -> List<Text> {
  var steps = ended.events.map(event => event_line(event, ended.round))
  if ended.panel is some(chosen) {
    // The last line goes in first, so that the places of the earlier ones don't move.
    for joining in reverse chosen.joinings {
      steps.insert(events_before_waking(joining.tick, ended), joining_line(joining))
    }

    steps.insert(events_before_waking(chosen.fixed_at, ended), fixing_line(chosen))
  }

  if ended.outcome is :published(_, total) {
    steps.push(total_line(sums_heard(ended, setup), total))
  }

  ["| Round {ended.round} begins. Shares and sums wrap around at {prime}."]
    + phones.map(each => polynomial_line(each, minutes[each.id]))
    + steps
}

fn polynomial_line(sender: Phone, minutes: Minutes) -> Text {
  var formula = "{minutes}"
  for at, mask in sender.coefficients {
    formula += if at == 0 { " + {mask} x" } else { " + {mask} x^{at + 1}" }
  }

  parts = sender.shares.map(share => "{share}").join(", ")
  "| phone {sender.id + 1} played {minutes}, and collector x gets {formula}: {parts}"
}

// The analyst wakes after a tick's arrivals, and before any request that it then sends can be lost.
// One that finds its collector down has arrived, and so was sent at an earlier tick.
fn events_before_waking(tick: Int, ended: RoundResult) -> Size {
  first_after = ended.events.find_where(event => {
    is_just_sent = event.message.from is :analyst and event.fate is :lost(:by_chance | :link_cut)
    event.tick > tick or (event.tick == tick and is_just_sent)
  })

  first_after else ended.events.size
}

fn fixing_line(chosen: Panel) -> Text {
  original = chosen.collectors.filter(id => not chosen.joinings.any(late => late.collector == id))
  "| tick {chosen.fixed_at}  analyst fixes the panel: {numbered("collector", original)}, "
    + "with {numbered("phone", chosen.contributors)} on every roster"
}

fn joining_line(joining: Joining) -> Text {
  "| tick {joining.tick}  collector {joining.collector + 1} joins the panel"
}

// By collector.
fn sums_heard(ended: RoundResult, setup: Setup) -> List<Share?> {
  var sums: List<Share?> = List.filled(setup.collectors, none)
  for event in ended.events {
    Message { round, from, body, .. } = event.message
    if round != ended.round or event.fate is not :delivered { continue }
    if from is :collector(id) and body is :verdict(verdict) { sums[id] = verdict.sum }
  }

  sums
}

fn total_line(sums: [Share?], total: Int) -> Text {
  weights = polynomial.simplest_weights(sums)
  var terms = List<Text>()
  for id, sum in sums {
    if sum is some(value) { terms.push("{weights[id]} * {value}") }
  }

  weighted = terms.join(" + ").replace("+ -", "- ")
  "| tick {round_ticks}  analyst weighs the sums: {weighted} = {weights.sum()} * {total}"
}

fn event_line(event: Event, round: Size) -> Text {
  Event { tick, message, fate } = event
  is_old = message.round != round
  origin = "it's from round {message.round}"
  remark = match fate {
    :lost(loss) if is_old => " ({describe_loss(loss, message.to)}, and {origin})"
    :lost(loss) => " ({describe_loss(loss, message.to)})"
    _ if is_old => " (ignored: {origin})"
    :too_late if message.to is :analyst => " (ignored: it's too late)"
    :too_late => " (ignored: {message.to} has closed)"
    :delivered => ""
  }

  "| tick {"{tick}".pad_start(2)}  {message.from} -> {message.to}: {describe(message.body)}{remark}"
}

fn describe_loss(loss: Loss, receiver: Node) -> Text {
  match loss {
    :by_chance => "lost"
    :link_cut => "lost: the link is cut"
    :receiver_down => "lost: {receiver} is down"
  }
}

fn describe(body: Body) -> Text {
  match body {
    :share(share) => "share {share}"
    :receipt => "receipt"
    :roster_request => "who reached you?"
    :roster(roster) => "roster of {numbered("phone", roster.keys().sorted())}"
    :verdict_request => "what's your verdict?"
    :sum_request(contributors) => "what's your sum for {numbered("phone", contributors)}?"
    :verdict(verdict) => {
      listed = numbered("phone", verdict.contributors)
      if verdict.sum is some(sum) { "sum {sum} for {listed}" } else { "too few, with {listed}" }
    }
  }
}
