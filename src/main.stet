// totals [OPTIONS]
//
// Runs rounds of the protocol on invented counts and faults, and prints how each one ends.
import cli
import ./options { Options }
import ./report
import ./simulation { Simulation, Stream }
import ./transcript

fn run(chosen: Options) {
  setup = chosen.setup()
  var world = Simulation.new(setup, chosen.faults(), chosen.risks(), chosen.seed)
  var rng = Stream.minutes.rng(chosen.seed), published = 0
  for round in 0..chosen.round_count() {
    minutes = chosen.minutes(round, edit rng)
    ended = world.run_round(minutes, chosen.trace)
    if ended.outcome is :published(_, _) { published += 1 }
    if chosen.trace {
      for line in transcript.round_lines(ended, minutes, world.nodes.phones) { Console.print(line) }
    }

    for line in report.round_lines(ended, setup) { Console.print(line) }
  }

  Console.print(report.summary(published, chosen.round_count()))
}

fn main() -> u8 {
  chosen = cli.read<Options>("totals") catch e { return cli.report(e) }
  if chosen.cut_problem() is some(problem) { return cli.report(cli.invalid("totals", problem)) }
  run(chosen)
  0
}
