// Shows a round from above, with the secrets that no one node sees. Each line begins with a bar.
import ./network { Loss }
import ./phone { Phone }
import ./protocol { Body, Node }
import ./report { numbered }
import ./shares { Minutes }
import ./simulation { Event, RoundResult }

pub fn round_lines(ended: RoundResult, minutes: [Minutes], phones: [Phone]) -> List<Text> {
  ["| Round {ended.round} begins. Sums keep only their last 18 digits."]
    + phones.map(each => split_line(each, minutes[each.id]))
    + ended.events.map(event => event_line(event, ended.round))
}

fn split_line(sender: Phone, minutes: Minutes) -> Text {
  parts = sender.shares.map(share => "{share}").join(" + ")
  "| phone {sender.id + 1} played {minutes} = {parts}"
}

fn event_line(event: Event, round: Size) -> Text {
  Event { tick, message, fate } = event
  is_old = message.round != round
  origin = "it's from round {message.round}"
  remark = match fate {
    :lost(loss) if is_old => " ({describe_loss(loss, message.to)}, and {origin})"
    :lost(loss) => " ({describe_loss(loss, message.to)})"
    _ if is_old => " (ignored: {origin})"
    :too_late => " (ignored: {message.to} has closed)"
    :delivered => ""
  }

  "| tick {"{tick}".pad_start(2)}  {message.from} -> {message.to}: {describe(message.body)}{remark}"
}

fn describe_loss(loss: Loss, receiver: Node) -> Text {
  match loss {
    :by_chance => "lost"
    :link_cut => "lost: the link is cut"
    :receiver_down => "lost: {receiver} is down"
  }
}

fn describe(body: Body) -> Text {
  match body {
    :share(share) => "share {share}"
    :receipt => "receipt"
    :roster_request => "who reached you?"
    :roster(roster) => "roster of {numbered("phone", roster.keys().sorted())}"
    :verdict_request => "what's your verdict?"
    :sum_request(contributors) => "what's your sum for {numbered("phone", contributors)}?"
    :verdict(verdict) => {
      listed = numbered("phone", verdict.contributors)
      if verdict.sum is some(sum) { "sum {sum} for {listed}" } else { "too few, with {listed}" }
    }
  }
}
