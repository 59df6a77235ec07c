// Shows a round from above, with the secrets that no one node sees. Each line begins with a bar.
import ./phone { Phone }
import ./protocol { Body }
import ./report { numbered }
import ./shares { Minutes }
import ./simulation { Event, RoundResult }

pub fn round_lines(ended: RoundResult, minutes: [Minutes], phones: [Phone]) -> List<Text> {
  ["| Round {ended.round} begins. Sums keep only their last 18 digits."]
    + phones.map(each => split_line(each, minutes[each.id]))
    + ended.events.map(event => event_line(event, ended.round))
}

fn split_line(sender: Phone, minutes: Minutes) -> Text {
  parts = sender.shares.map(share => "{share}").join(" + ")
  "| phone {sender.id + 1} played {minutes} = {parts}"
}

fn event_line(event: Event, round: Size) -> Text {
  Event { tick, message, fate } = event
  remark = match fate {
    :lost(:by_chance) => " (lost)"
    :lost(:link_cut) => " (lost: the link is cut)"
    :lost(:receiver_down) => " (lost: {message.to} is down)"
    _ if message.round != round => " (ignored: it's from round {message.round})"
    :too_late => " (ignored: {message.to} has closed)"
    :delivered => ""
  }

  "| tick {"{tick}".pad_start(2)}  {message.from} -> {message.to}: {describe(message.body)}{remark}"
}

fn describe(body: Body) -> Text {
  match body {
    :share(share) => "share {share}"
    :receipt => "receipt"
    :roster_request => "who reached you?"
    :roster(roster) => "roster of {numbered("phone", roster.keys().sorted())}"
    :verdict_request => "what's your verdict?"
    :verdict(verdict) => {
      listed = numbered("phone", verdict.contributors)
      if verdict.sum is some(sum) { "sum {sum} for {listed}" } else { "too few, with {listed}" }
    }
  }
}
