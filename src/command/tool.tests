// The tests in this folder run the real main on a simulated machine, through these helpers.
import server/scenarios { CommandResult, run_command }
import ../main

fn run_tool(arguments: Str) -> CommandResult {
  var ended = CommandResult {}
  scenarios.run(main.main, autostart: false, () => { ended = run_command(arguments) })
  ended
}

// What a command line that has to succeed prints, without its last newline.
pub fn output_of(arguments: Str) -> Text {
  ended = run_tool(arguments)
  expect ended.exit_code == 0 and ended.stderr == ""
  ended.stdout.strip_suffix("\n") else panic("every line ends with a newline")
}

// Expects the command line to be refused with a message that has these words.
pub fn expect_refusal(arguments: Str, words: Str) {
  refused = run_tool(arguments)
  expect refused.exit_code == 2 and refused.stdout == ""
  expect refused.stderr.contains(words)
}
