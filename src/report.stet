// Puts each round's result into words.
import ./analyst { Outcome }
import ./panel { Shortfall }
import ./protocol { Setup }
import ./simulation { Exclusion, RoundResult }

pub fn round_lines(ended: RoundResult, setup: Setup) -> List<Text> {
  var lines: List<Text> = ["Round {ended.round}: {headline(ended.outcome, setup)}"]
  if ended.outcome is :published(contributors, _) {
    lines.push("  contributors: {numbered("phone", contributors)}")
  }

  if ended.panel is some(panel) {
    lines.push("  panel: {numbered("collector", panel.members())}")
    for id, standing in panel.standings {
      if standing is :left_out(reason) { lines.push(left_out_line(id, reason, setup)) }
    }
  }

  lines.append(ended.excluded.map(exclusion_line))
  if not ended.dropouts.is_empty() {
    lines.push("  dropped out: {numbered("phone", ended.dropouts)}")
  }

  for id, outage in ended.outages {
    lines.push("  outage: collector {id + 1}, from tick {outage.from} to {outage.until}")
  }

  lines
}

pub fn summary(published: Int, rounds: Int) -> Text {
  "{rounds.with_noun("round", "rounds")}: {published.with_commas()} published, "
    + "{(rounds - published).with_commas()} abandoned"
}

fn headline(outcome: Outcome, setup: Setup) -> Text {
  needed = if setup.quorum is none { "every collector" } else { "the whole panel" }
  match outcome {
    :published(contributors, total) =>
      "{total.with_noun("minute", "minutes")} from {out_of_all(contributors.size, setup)}"
    :too_few(reached) => "abandoned, below the minimum of {setup.minimum.with_commas()}: "
      + "{out_of_all(reached.size, setup)} reached {needed}"
    :no_verdict(silent) => "abandoned, no verdict from {numbered("collector", silent)}"
    :no_quorum(unheard) =>
      "abandoned, no quorum: no roster in time from {numbered("collector", unheard)}"
    :lists_differ => "abandoned, the collectors' lists differ"
  }
}

fn out_of_all(phones: Size, setup: Setup) -> Text {
  "{phones.with_commas()} of {setup.phones.with_noun("phone", "phones")}"
}

fn left_out_line(collector: Size, reason: Shortfall, setup: Setup) -> Text {
  why = match reason {
    :short_roster(phones) => "had a short roster, with {out_of_all(phones, setup)}"
    :came_late(lacked) => "came late, and lacked {numbered("phone", lacked)}"
  }

  "  left out: collector {collector + 1} {why}"
}

fn exclusion_line(exclusion: Exclusion) -> Text {
  "  excluded: phone {exclusion.phone + 1} didn't reach {numbered("collector", exclusion.missed)}"
}

// Names nodes by their ids, which are in increasing order, as in "phones 1-3, 5, 6".
pub fn numbered(noun: Str, ids: [Size]) -> Text {
  if ids.is_empty() { return "no {noun}s" }
  var parts = List<Text>(), start = 0
  while start < ids.size {
    var end = start + 1
    while end < ids.size and ids[end] == ids[end - 1] + 1 { end += 1 }
    if end - start >= 3 {
      parts.push("{ids[start] + 1}-{ids[end - 1] + 1}")
    } else {
      for id in ids[start..end] { parts.push("{id + 1}") }
    }

    start = end
  }

  "{noun}{if ids.size == 1 { "" } else { "s" }} {parts.join(", ")}"
}
