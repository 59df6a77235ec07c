// totals [OPTIONS]
//
// Runs rounds of the protocol on invented counts and faults, and prints how each one ends.
import cli
import ./cluster { is_exact }
import ./options { Options }
import ./report
import ./simulation { Simulation, Stream }
import ./transcript

// The nodes and the faults are the ones that the command line asked for.
claim before Simulation.new(setup, faults, risks, seed) {
  any cli.read<Options> returned chosen {
    chosen.asks_for_setup(setup) and chosen.asks_for_faults(faults, risks) and seed == chosen.seed
  }
}

// A second simulation would deal the same masks again.
claim before Simulation.new { not Simulation.new called }

// What's reported is a round's own result. Its total covers at least the user's minimum, and is
// exact for the user's counts if there are any.
claim before report.round_lines(ended, _) {
  any cli.read<Options> returned chosen {
    any Simulation.run_round(_, minutes, _) returned ran {
      identical(ended, ran)
        and is_exact(ended.outcome, minutes, chosen.minimum)
        and (chosen.counts.is_empty() or chosen.counts.get(ended.round - 1)?.minutes == minutes)
    }
  }
}

// The players' own figures are only shown on request.
claim before transcript.round_lines {
  any cli.read<Options> returned chosen { chosen.trace }
}

fn run(chosen: Options) {
  setup = chosen.setup()
  var world = Simulation.new(setup, chosen.faults(), chosen.risks(), chosen.seed)
  var rng = Stream.minutes.rng(chosen.seed), published = 0
  for round in 0..chosen.round_count() {
    minutes = chosen.minutes(round, edit rng)
    ended = world.run_round(minutes, chosen.trace)
    if ended.outcome is :published(_, _) { published += 1 }
    if chosen.trace {
      for line in transcript.round_lines(ended, minutes, world.nodes.phones, setup) {
        Console.print(line)
      }
    }

    for line in report.round_lines(ended, setup) { Console.print(line) }
  }

  Console.print(report.summary(published, chosen.round_count()))
}

fn main() -> u8 {
  chosen = cli.read<Options>("totals", reject_repeats: true) catch e { return cli.report(e) }
  if chosen.problem() is some(problem) { return cli.report(cli.invalid("totals", problem)) }
  run(chosen)
  0
}
