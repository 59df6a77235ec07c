// These tests run the real main on a simulated machine.
import server/scenarios { CommandResult, run_command }

fn with_tool(scene: fn()) { scenarios.run(main, autostart: false, scene) }

// Expects the command line to be refused with a message that has these words.
fn expect_refusal(arguments: Str, words: Str) {
  refused = run_command(arguments)
  expect refused.exit_code == 2 and refused.stdout == ""
  expect refused.stderr.contains(words)
}

test "a seed repeats its run, and another seed gives another" with scenarios {
  with_tool(() => {
    first = run_command("--seed 5 --loss 40 --delay 9")
    expect first.exit_code == 0 and first.stdout.contains("Round 5: ")
    expect run_command("--seed 5 --loss 40 --delay 9") == first
    expect run_command("--seed 6 --loss 40 --delay 9") != first
  })
}

test "an abandoned round is a result, and not an error" with scenarios {
  with_tool(() => {
    expect run_command("--phones 2 --rounds 1") == CommandResult {
      stdout: """
        Round 1: abandoned, below the minimum of 3: 2 of 2 phones reached every collector
        1 round: 0 published, 1 abandoned

        """,
    }
  })
}

test "settings that would expose a player, or make no sense, are refused" with scenarios {
  with_tool(() => {
    expect_refusal("--collectors 1", "one would see every count")
    expect_refusal("--minimum 1", "a total could be one player's")
    expect_refusal("--phones 0", "--phones")
    expect_refusal("--rounds 0", "--rounds")
    expect_refusal("--loss 101", "--loss")
    expect_refusal("--delay 0", "--delay")
  })
}
