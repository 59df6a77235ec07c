// Shows a round from above, with the secrets that no one node sees. Each line begins with a bar.
import ./network { Loss }
import ./phone { Phone }
import ./polynomial { prime }
import ./protocol { Body, Message, Node, Setup }
import ./report { numbered }
import ./shares { Minutes, Share }
import ./simulation { Event, Fate, RoundResult }

pub fn round_lines(
  ended: RoundResult,
  minutes: [Minutes],
  phones: [Phone],
  setup: Setup,
) -> List<Text> {
  opening = if setup.quorum is none {
    ["| Round {ended.round} begins. Sums keep only their last 18 digits."]
      + phones.map(each => split_line(each, minutes[each.id]))
  } else {
    ["| Round {ended.round} begins. Shares and sums wrap around at {prime}."]
      + phones.map(each => polynomial_line(each, minutes[each.id]))
  }

  opening + ended.events.map(event => event_line(event, ended.round))
}

fn split_line(sender: Phone, minutes: Minutes) -> Text {
  parts = sender.shares.map(share => "{share}").join(" + ")
  "| phone {sender.id + 1} played {minutes} = {parts}"
}

fn polynomial_line(sender: Phone, minutes: Minutes) -> Text {
  var formula = "{minutes}"
  for at, mask in sender.quorum_masks {
    formula += if at == 0 { " + {mask} x" } else { " + {mask} x^{at + 1}" }
  }

  parts = sender.shares.map(share => "{share}").join(", ")
  "| phone {sender.id + 1} played {minutes}, and collector x gets {formula}: {parts}"
}

// Each arm builds its whole line, since adding the tick afterwards slows a long trace by a tenth.
fn event_line(event: Event, round: Size) -> Text {
  tick = "{event.tick}".pad_start(2)
  match event.step {
    :message(message, fate) => {
      ending = remark(message, fate, round)
      "| tick {tick}  {message.from} -> {message.to}: {describe(message.body)}{ending}"
    }
    :fixing(collectors, contributors) =>
      "| tick {tick}  analyst fixes the panel: {numbered("collector", collectors)}, "
        + "with {numbered("phone", contributors)} on every roster"
    :joining(collector) => "| tick {tick}  collector {collector + 1} joins the panel"
    :weighing(sums, total) => "| tick {tick}  analyst weighs the sums: {equation(sums, total)}"
  }
}

fn equation(sums: [Share?], total: Int) -> Text {
  weights = polynomial.simplest_weights(sums)
  var terms = List<Text>()
  for id, sum in sums {
    if sum is some(value) { terms.push("{weights[id]} * {value}") }
  }

  weighted = terms.join(" + ").replace("+ -", "- ")
  "{weighted} = {weights.sum()} * {total}"
}

// Says why a message had no effect in this round, or is empty.
fn remark(message: Message, fate: Fate, round: Size) -> Text {
  is_old = message.round != round
  match fate {
    :lost(loss) if is_old =>
      " ({describe_loss(loss, message.to)}, and it's from round {message.round})"
    :lost(loss) => " ({describe_loss(loss, message.to)})"
    _ if is_old => " (ignored: it's from round {message.round})"
    :too_late if message.to is :analyst => " (ignored: it's too late)"
    :too_late => " (ignored: {message.to} has closed)"
    :delivered => ""
  }
}

fn describe_loss(loss: Loss, receiver: Node) -> Text {
  match loss {
    :by_chance => "lost"
    :link_cut => "lost: the link is cut"
    :receiver_down => "lost: {receiver} is down"
  }
}

fn describe(body: Body) -> Text {
  match body {
    :share(share) => "share {share}"
    :receipt => "receipt"
    :roster_request => "who reached you?"
    :roster(roster) => "roster of {numbered("phone", roster.keys().sorted())}"
    :verdict_request => "what's your verdict?"
    :sum_request(contributors) => "what's your sum for {numbered("phone", contributors)}?"
    :verdict(verdict) => {
      listed = numbered("phone", verdict.contributors)
      if verdict.sum is some(sum) { "sum {sum} for {listed}" } else { "too few, with {listed}" }
    }
  }
}
