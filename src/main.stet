// totals [OPTIONS]
//
// Runs rounds of the protocol on invented counts and faults, and prints how each one ends.
import cli
import ./options { Options }
import ./report
import ./shares { Minutes }
import ./simulation { Simulation, Stream }

const max_invented_minutes = 240

fn run(chosen: Options) {
  setup = chosen.setup()
  var world = Simulation.new(setup, chosen.faults(), chosen.risks(), chosen.seed)
  var rng = Stream.minutes.rng(chosen.seed), published = 0
  for _ in 0..chosen.rounds {
    minutes = List.filled_by(setup.phones, _ => Minutes(rng.between(0, max_invented_minutes)))
    ended = world.run_round(minutes)
    if ended.outcome is :published(_, _) { published += 1 }
    for line in report.round_lines(ended, setup) { Console.print(line) }
  }

  Console.print(report.summary(published, chosen.rounds))
}

fn main() -> u8 {
  chosen = cli.read<Options>("totals") catch e { return cli.report(e) }
  run(chosen)
  0
}
