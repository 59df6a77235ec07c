// These tests run the real main on a simulated machine.
import server/scenarios { CommandResult, run_command }

fn with_tool(scene: fn()) { scenarios.run(main, autostart: false, scene) }

test "a quorum gets every round through without a collector that's never up" with scenarios {
  with_tool(() => {
    arguments = "--counts 30,45,0,120 --counts 5,6,7,8 --quorum 2 --down c3:0-100 --cut p2:c1"
    expect run_command(arguments) == CommandResult {
      stdout: """
        Round 1: 150 minutes from 3 of 4 phones
          contributors: phones 1, 3, 4
          panel: collectors 1, 2
          excluded: phone 2 didn't reach collector 1
          outage: collector 3, from tick 0 to 100
        Round 2: 20 minutes from 3 of 4 phones
          contributors: phones 1, 3, 4
          panel: collectors 1, 2
          excluded: phone 2 didn't reach collector 1
          outage: collector 3, from tick 0 to 100
        2 rounds: 2 published, 0 abandoned

        """,
    }
  })
}

test "a collector that's lost after giving its roster stays on the panel" with scenarios {
  with_tool(() => {
    arguments = "--counts 30,45,7,120 --quorum 2 --down c1:50-100 --cut p2:c1 --cut c2:c3"
    expect run_command(arguments) == CommandResult {
      stdout: """
        Round 1: 157 minutes from 3 of 4 phones
          contributors: phones 1, 3, 4
          panel: collectors 1-3
          excluded: phone 2 didn't reach collector 1
          outage: collector 1, from tick 50 to 100
        1 round: 1 published, 0 abandoned

        """,
    }
  })
}

test "the panel leaves out the shortest rosters until there are enough phones" with scenarios {
  with_tool(() => {
    arguments =
      "--counts 30,999999999,7,120 --collectors 5 --quorum 3 --down c2:0-50 --cut p1:c4 --cut p2:c5"
    expect run_command(arguments) == CommandResult {
      stdout: """
        Round 1: 1,000,000,126 minutes from 3 of 4 phones
          contributors: phones 2-4
          panel: collectors 1, 3, 4
          left out: collector 2 had a short roster, with 0 of 4 phones
          left out: collector 5 had a short roster, with 3 of 4 phones
          excluded: phone 1 didn't reach collector 4
          outage: collector 2, from tick 0 to 50
        1 round: 1 published, 0 abandoned

        """,
    }
  })
}

test "a round is abandoned if too few phones reached a panel of just the quorum" with scenarios {
  with_tool(() => {
    arguments = "--counts 30,45,7 --quorum 2 --cut p1:c1 --cut p2:c2"
    expect run_command(arguments) == CommandResult {
      stdout: """
        Round 1: abandoned, below the minimum of 3: 2 of 3 phones reached the whole panel
          panel: collectors 1, 3
          left out: collector 2 had a short roster, with 2 of 3 phones
          excluded: phone 1 didn't reach collector 1
        1 round: 0 published, 1 abandoned

        """,
    }
  })
}

test "a round with no quorum names those unheard at tick 95, and no exclusions" with scenarios {
  with_tool(() => {
    arguments = "--counts 30,45,7 --quorum 2 --down c2:30-91 --cut c3:analyst --cut p1:c1"
    expect run_command(arguments) == CommandResult {
      stdout: """
        Round 1: abandoned, no quorum: no roster in time from collectors 2, 3
          outage: collector 2, from tick 30 to 91
        1 round: 0 published, 1 abandoned

        """,
    }
  })
}

test "a round with too few sums names the panel's silent collectors" with scenarios {
  with_tool(() => {
    arguments = "--counts 30,45,7 --quorum 2 --down c3:61-100 --down c2:42-97"
    expect run_command(arguments) == CommandResult {
      stdout: """
        Round 1: abandoned, no verdict from collectors 2, 3
          panel: collectors 1-3
          outage: collector 2, from tick 42 to 97
          outage: collector 3, from tick 61 to 100
        1 round: 0 published, 1 abandoned

        """,
    }
  })
}

test "a sum that's due at tick 100 is too late for its round" with scenarios {
  with_tool(() => {
    faults = "--delay 3 --down c2:50-100 --down c3:61-95 --seed 2"
    printed = run_command("--counts 30,45,7 --counts 30,45,7 --quorum 2 {faults} --trace").stdout
    expect printed.contains("Round 1: abandoned, no verdict from collectors 2, 3\n")
    expect printed.lines().any(
      line => line.starts_with("| tick  0  collector 3 -> analyst: sum ")
        and line.ends_with("(ignored: it's from round 1)")
    )
  })
}

test "a quorum of all the collectors needs every verdict" with scenarios {
  with_tool(() => {
    arguments = "--counts 30,45,7 --quorum 3 --down c2:50-100"
    expect run_command(arguments) == CommandResult {
      stdout: """
        Round 1: abandoned, no verdict from collector 2
          outage: collector 2, from tick 50 to 100
        1 round: 0 published, 1 abandoned

        """,
    }
  })
}

test "a quorum of all the collectors changes nothing, even with more than 7" with scenarios {
  with_tool(() => {
    faults = "--rounds 2 --loss 30 --duplicates 20 --delay 9 --dropouts 20 --outages 30 --trace"
    for collectors in [2, 3, 8] {
      expect run_command("--collectors {collectors} --quorum {collectors} {faults}")
        == run_command("--collectors {collectors} {faults}")
    }
  })
}

test "a late collector joins the panel, and saves the round" with scenarios {
  with_tool(() => {
    arguments = "--counts 30,45,7 --quorum 2 --down c2:50-100 --down c3:30-70"
    expect run_command(arguments) == CommandResult {
      stdout: """
        Round 1: 82 minutes from 3 of 3 phones
          contributors: phones 1-3
          panel: collectors 1-3
          outage: collector 2, from tick 50 to 100
          outage: collector 3, from tick 30 to 70
        1 round: 1 published, 0 abandoned

        """,
    }
  })
}

test "a collector can join at tick 95, in every round, and exclusions name it" with scenarios {
  with_tool(() => {
    faults = "--down c1:30-90 --down c3:61-100 --cut p2:c1 --cut p2:c2"
    expect run_command("--counts 30,45,0,120 --counts 5,6,7,8 --quorum 2 {faults}")
      == CommandResult {
        stdout: """
          Round 1: 150 minutes from 3 of 4 phones
            contributors: phones 1, 3, 4
            panel: collectors 1-3
            excluded: phone 2 didn't reach collectors 1, 2
            outage: collector 1, from tick 30 to 90
            outage: collector 3, from tick 61 to 100
          Round 2: 20 minutes from 3 of 4 phones
            contributors: phones 1, 3, 4
            panel: collectors 1-3
            excluded: phone 2 didn't reach collectors 1, 2
            outage: collector 1, from tick 30 to 90
            outage: collector 3, from tick 61 to 100
          2 rounds: 2 published, 0 abandoned

          """,
      }
  })
}

test "a collector that's back after tick 90 isn't asked for its roster" with scenarios {
  with_tool(() => {
    arguments = "--counts 30,45,7 --quorum 2 --down c2:50-100 --down c3:30-91"
    expect run_command(arguments) == CommandResult {
      stdout: """
        Round 1: abandoned, no verdict from collector 2
          panel: collectors 1, 2
          outage: collector 2, from tick 50 to 100
          outage: collector 3, from tick 30 to 91
        1 round: 0 published, 1 abandoned

        """,
    }
  })
}

test "nobody joins once the analyst has a quorum of sums" with scenarios {
  with_tool(() => {
    arguments = "--counts 30,45,7 --quorum 2 --down c2:50-70 --down c3:30-70"
    expect run_command(arguments) == CommandResult {
      stdout: """
        Round 1: 82 minutes from 3 of 3 phones
          contributors: phones 1-3
          panel: collectors 1, 2
          outage: collector 2, from tick 50 to 70
          outage: collector 3, from tick 30 to 70
        1 round: 1 published, 0 abandoned

        """,
    }
  })
}

test "all whose rosters have come join, even if fewer would do" with scenarios {
  with_tool(() => {
    faults = "--down c1:20-65 --down c3:45-100 --down c5:41-66 --down c7:30-80"
    expect run_command("--counts 30,999999999,7 --collectors 7 --quorum 4 {faults}")
      == CommandResult {
        stdout: """
          Round 1: 1,000,000,036 minutes from 3 of 3 phones
            contributors: phones 1-3
            panel: collectors 1-6
            outage: collector 1, from tick 20 to 65
            outage: collector 3, from tick 45 to 100
            outage: collector 5, from tick 41 to 66
            outage: collector 7, from tick 30 to 80
          1 round: 1 published, 0 abandoned

          """,
      }
  })
}

test "a round that's still short of sums names the final panel's silent ones" with scenarios {
  with_tool(() => {
    faults = "--down c2:50-100 --down c3:50-100 --down c4:30-70 --cut c5:analyst"
    expect run_command("--counts 30,45,7 --collectors 5 --quorum 3 {faults}") == CommandResult {
      stdout: """
        Round 1: abandoned, no verdict from collectors 2, 3
          panel: collectors 1-4
          outage: collector 2, from tick 50 to 100
          outage: collector 3, from tick 50 to 100
          outage: collector 4, from tick 30 to 70
        1 round: 0 published, 1 abandoned

        """,
    }
  })
}

test "a round that's below the minimum at the fixing stays abandoned" with scenarios {
  with_tool(() => {
    arguments = "--counts 30,45,7 --quorum 2 --down c3:30-70 --cut p1:c1"
    expect run_command(arguments) == CommandResult {
      stdout: """
        Round 1: abandoned, below the minimum of 3: 2 of 3 phones reached the whole panel
          panel: collectors 1, 2
          excluded: phone 1 didn't reach collector 1
          outage: collector 3, from tick 30 to 70
        1 round: 0 published, 1 abandoned

        """,
    }
  })
}

test "a late collector that lacks a contributor can't save the round" with scenarios {
  with_tool(() => {
    arguments = "--counts 30,45,7,120 --quorum 2 --down c2:50-100 --down c3:30-70 --cut p4:c3"
    expect run_command(arguments) == CommandResult {
      stdout: """
        Round 1: abandoned, no verdict from collector 2
          panel: collectors 1, 2
          left out: collector 3 came late, and lacked phone 4
          outage: collector 2, from tick 50 to 100
          outage: collector 3, from tick 30 to 70
        1 round: 0 published, 1 abandoned

        """,
    }
  })
}

test "a late collector that lacks a contributor doesn't spoil the round" with scenarios {
  with_tool(() => {
    arguments = "--counts 30,45,7,120 --quorum 2 --down c2:50-90 --down c3:30-70 --cut p4:c3"
    expect run_command(arguments) == CommandResult {
      stdout: """
        Round 1: 202 minutes from 4 of 4 phones
          contributors: phones 1-4
          panel: collectors 1, 2
          left out: collector 3 came late, and lacked phone 4
          outage: collector 2, from tick 50 to 90
          outage: collector 3, from tick 30 to 70
        1 round: 1 published, 0 abandoned

        """,
    }
  })
}

test "a collector that was left out at the fixing is named, with its roster's size" with scenarios {
  with_tool(() => {
    arguments = "--counts 30,45,7,120 --quorum 2 --down c1:50-100 --cut p1:c3 --cut p2:c3"
    expect run_command(arguments) == CommandResult {
      stdout: """
        Round 1: abandoned, no verdict from collector 1
          panel: collectors 1, 2
          left out: collector 3 had a short roster, with 2 of 4 phones
          outage: collector 1, from tick 50 to 100
        1 round: 0 published, 1 abandoned

        """,
    }
  })
}

test "a short roster's size is written as in the headline, even if it's all" with scenarios {
  with_tool(() => {
    expect run_command("--phones 1001 --minimum 1001 --rounds 1 --quorum 2 --cut p1:c2").stdout
      .contains("  left out: collector 2 had a short roster, with 1,000 of 1,001 phones\n")
    expect run_command("--counts 30 --quorum 2").stdout
      .contains("  left out: collector 3 had a short roster, with 1 of 1 phone\n")
  })
}

test "a late collector is turned away and named, even if no sum is out yet" with scenarios {
  with_tool(() => {
    faults = "--down c1:61-80 --down c2:50-100 --down c3:30-70 --cut p4:c3"
    expect run_command("--counts 30,45,7,120 --quorum 2 {faults}") == CommandResult {
      stdout: """
        Round 1: abandoned, no verdict from collector 2
          panel: collectors 1, 2
          left out: collector 3 came late, and lacked phone 4
          outage: collector 1, from tick 61 to 80
          outage: collector 2, from tick 50 to 100
          outage: collector 3, from tick 30 to 70
        1 round: 0 published, 1 abandoned

        """,
    }
  })
}

test "those left out are in order, and only contributors are named as lacked" with scenarios {
  with_tool(() => {
    downs = "--down c1:30-70 --down c2:30-80 --down c3:0-50 --down c4:50-100"
    cuts = "--cut p2:c1 --cut p3:c1 --cut p4:c1 --cut p6:c1 --cut p6:c5"
    arguments = "--counts 30,45,7,120,9,60 --collectors 7 --quorum 4 {downs} {cuts}"
    expect run_command(arguments) == CommandResult {
      stdout: """
        Round 1: 211 minutes from 5 of 6 phones
          contributors: phones 1-5
          panel: collectors 2, 4-7
          left out: collector 1 came late, and lacked phones 2-4
          left out: collector 3 had a short roster, with 0 of 6 phones
          excluded: phone 6 didn't reach collector 5
          outage: collector 1, from tick 30 to 70
          outage: collector 2, from tick 30 to 80
          outage: collector 3, from tick 0 to 50
          outage: collector 4, from tick 50 to 100
        1 round: 1 published, 0 abandoned

        """,
    }
  })
}

test "a collector isn't named if its roster came when nobody could join" with scenarios {
  with_tool(() => {
    arguments = "--counts 30,45,7,120 --quorum 2 --down c2:50-70 --down c3:30-70 --cut p4:c3"
    expect run_command(arguments) == CommandResult {
      stdout: """
        Round 1: 202 minutes from 4 of 4 phones
          contributors: phones 1-4
          panel: collectors 1, 2
          outage: collector 2, from tick 50 to 70
          outage: collector 3, from tick 30 to 70
        1 round: 1 published, 0 abandoned

        """,
    }
  })
}
