// The command line.
import cli
import ./downtime { Risks }
import ./network { Delay, Faults, Percent }
import ./protocol { CollectorCount, GroupSize, PhoneCount, Setup }

pub type RoundCount = Int where it >= 1

// Simulates phones that report their total minutes played, and never one player's figure.
pub data Options {
  phones: PhoneCount = 8,          // how many phones take part
  rounds: RoundCount = 5,          // how many rounds to run
  collectors: CollectorCount = 3,  // how many collectors share each count
  minimum: GroupSize = 3,          // the fewest phones that a total may cover
  seed: Int = 1,                   // the same seed repeats the same run
  loss: Percent = 0,               // the chance that a message is lost
  duplicates: Percent = 0,         // the chance that a message arrives twice
  delay: Delay = 1,                // the longest that a message takes, where a round is 100 ticks
  dropouts: Percent = 0,           // the chance that a phone drops out of a round
  outages: Percent = 0,            // the chance that a collector is down for part of a round
}

pub Options is cli.Cli {
  loss as "--loss PERCENT",
  duplicates as "--duplicates PERCENT",
  delay as "--delay TICKS",
  dropouts as "--dropouts PERCENT",
  outages as "--outages PERCENT"
}

pub fn Options.setup(self) -> Setup {
  Setup { phones: @phones, collectors: @collectors, minimum: @minimum }
}

pub fn Options.faults(self) -> Faults {
  Faults { loss: @loss, duplicates: @duplicates, max_delay: @delay }
}

pub fn Options.risks(self) -> Risks { Risks { dropouts: @dropouts, outages: @outages } }
