// These tests run the real main on a simulated machine.
import server/scenarios { CommandResult, run_command }

fn with_tool(scene: fn()) { scenarios.run(main, autostart: false, scene) }

test "a seed repeats its run, and another seed gives another" with scenarios {
  with_tool(() => {
    first = run_command("--seed 5 --loss 40 --delay 9")
    expect first.exit_code == 0 and first.stdout.contains("Round 5: ")
    expect run_command("--seed 5 --loss 40 --delay 9") == first
    expect run_command("--seed 6 --loss 40 --delay 9") != first
  })
}

test "the seed decides the faults too, and not just the invented counts" with scenarios {
  with_tool(() => {
    expect run_command("--counts 1,2,3 --outages 100 --seed 5")
      != run_command("--counts 1,2,3 --outages 100 --seed 6")
  })
}

test "it prints the run that README.md shows" with scenarios {
  with_tool(() => {
    faults = "--loss 20 --delay 4 --dropouts 30 --outages 20"
    expect run_command("--rounds 2 --minimum 5 {faults} --seed 3") == CommandResult {
      stdout: """
        Round 1: 524 minutes from 5 of 8 phones
          contributors: phones 1-3, 5, 7
          excluded: phone 4 didn't reach collectors 2, 3
          excluded: phone 6 didn't reach collectors 2, 3
          excluded: phone 8 didn't reach collectors 2, 3
          dropped out: phones 4, 6-8
        Round 2: abandoned, below the minimum of 5: 4 of 8 phones reached every collector
          excluded: phone 1 didn't reach collectors 1-3
          excluded: phone 2 didn't reach collector 3
          excluded: phone 7 didn't reach collector 3
          excluded: phone 8 didn't reach collector 3
          dropped out: phones 1, 2, 5, 7, 8
          outage: collector 2, from tick 52 to 100
        2 rounds: 1 published, 1 abandoned

        """,
    }
  })
}

test "an abandoned round is a result, and not an error" with scenarios {
  with_tool(() => {
    expect run_command("--phones 2 --rounds 1") == CommandResult {
      stdout: """
        Round 1: abandoned, below the minimum of 3: 2 of 2 phones reached every collector
        1 round: 0 published, 1 abandoned

        """,
    }
  })
}

test "--minimum is the fewest phones that get a total, or a sum from any collector" with scenarios {
  with_tool(() => {
    for minimum in [2, 4, 5] {
      for phones in [minimum - 1, minimum] {
        printed = run_command("--phones {phones} --minimum {minimum} --rounds 1 --trace").stdout
        expect printed.contains(" minutes from ") == (phones == minimum)
        expect printed.contains("analyst: sum ") == (phones == minimum)
        expect printed.contains("below the minimum of {minimum}: ") == (phones < minimum)
      }
    }
  })
}

test "it totals the given counts, a round for each list" with scenarios {
  with_tool(() => {
    expect run_command("--counts 30,45,0,120 --counts 1,2,999999999,4 --cut p2:c3")
      == CommandResult {
        stdout: """
          Round 1: 150 minutes from 3 of 4 phones
            contributors: phones 1, 3, 4
            excluded: phone 2 didn't reach collector 3
          Round 2: 1,000,000,004 minutes from 3 of 4 phones
            contributors: phones 1, 3, 4
            excluded: phone 2 didn't reach collector 3
          2 rounds: 2 published, 0 abandoned

          """,
      }
  })
}

test "cuts can abandon a round in either way" with scenarios {
  with_tool(() => {
    expect run_command("--counts 30,45,0 --cut c1:p3").stdout.starts_with(
      "Round 1: abandoned, below the minimum of 3: 2 of 3 phones reached every collector\n"
    )
    expect run_command("--counts 30,45,0 --cut c2:analyst").stdout
      .starts_with("Round 1: abandoned, no verdict from collector 2\n")
  })
}

test "every comma starts another phone's count, as --help says" with scenarios {
  with_tool(() => {
    expect run_command("--help").stdout.contains("every comma starts another phone's count")
    expect run_command("--counts 1,200,45 --counts 0,1000,0") == CommandResult {
      stdout: """
        Round 1: 246 minutes from 3 of 3 phones
          contributors: phones 1-3
        Round 2: 1,000 minutes from 3 of 3 phones
          contributors: phones 1-3
        2 rounds: 2 published, 0 abandoned

        """,
    }
  })
}

test "a trace shows the messages, and doesn't change the run" with scenarios {
  with_tool(() => {
    faults = "--rounds 2 --loss 30 --duplicates 20 --delay 9 --dropouts 20 --outages 30"
    traced = run_command("{faults} --trace").stdout.lines().map(line => copy line)
    expect traced.any(line => line.contains("phone 1 -> collector 1: share "))
    expect traced.filter(line => not line.starts_with("|")).join("\n") + "\n"
      == run_command(faults).stdout
  })
}

// The numbers in a line, leaving out its words.
fn numbers_in(line: Str) -> List<Int> {
  line.replace(",", "").words().filter_map(word => word.to_int())
}

test "the printed shares, sums and total all agree with the printed counts" with scenarios {
  with_tool(() => {
    printed = run_command("--phones 12 --collectors 4 --cut p12:c2 --rounds 3 --trace").stdout
    var counts_by_round = Set<List<Int>>()
    for round in printed.split_text("| Round ").list()[1..] {
      lines = round.lines()

      // A row has a phone's number, its count and its four shares.
      rows = lines.filter(line => line.contains(" played ")).map(line => numbers_in(line))
      expect rows.size == 12 and rows.all(row => row[2..].sum() % 10.pow(18) == row[1])
      counted = rows[..11]
      for collector in 1..=4 {
        sum = counted.sum(row => i128(row[1 + collector])) % 10.pow(18)
        expect round.contains("collector {collector} -> analyst: sum {sum} for phones 1-11\n")
      }

      total = counted.sum(row => row[1])
      expect round.contains(
        ": {total.with_commas()} minutes from 11 of 12 phones\n  contributors: phones 1-11\n"
      )
      counts_by_round.add(rows.map(row => row[1]))
    }

    expect counts_by_round.size == 3
  })
}

// It would if the counts were invented from the same numbers as the masks. The runs are short,
// since a draw sometimes skips a number, and two readers of one stream soon get out of step.
test "the size of a share says nothing about the size of an invented count" with scenarios {
  with_tool(() => {
    var printed = ""
    for seed in 0..40 {
      printed += run_command("--phones 10 --collectors 2 --rounds 1 --seed {seed} --trace").stdout
    }

    rows = printed.lines().filter(line => line.contains(" played ")).map(line => numbers_in(line))
    for collector in 1..=2 {
      expect 160
        <= rows.count(row => (row[1] > 120) == (row[1 + collector] > 10.pow(18) / 2))
        <= 240
    }
  })
}

test "the trace says that a share which came after closing was ignored" with scenarios {
  with_tool(() => {
    faults = "--delay 25 --loss 30 --seed 24"
    printed = run_command("--counts 30,45,7 --collectors 2 --minimum 2 {faults} --trace").stdout
    expect printed.contains("excluded: phone 1 didn't reach collector 1\n")
    expect printed.lines().first_where(line => line.contains("tick 41  phone 1 -> collector 1"))
      == "| tick 41  phone 1 -> collector 1: share 938975227821036197 "
        + "(ignored: collector 1 has closed)"
  })
}

test "the trace says that a roster lost in an outage was from an earlier round" with scenarios {
  with_tool(() => {
    faults = "--delay 40 --outages 50 --dropouts 30"
    printed = run_command("--phones 3 --collectors 2 --rounds 2 {faults} --trace").stdout
    expect printed.lines()
        .last_where(line => line.contains("tick 24  collector 1 -> collector 2: r"))
      == "| tick 24  collector 1 -> collector 2: roster of phones 2, 3 "
        + "(lost: collector 2 is down, and it's from round 1)"
  })
}

test "a staged outage comes in every round, and acts like any other" with scenarios {
  with_tool(() => {
    expect run_command("--rounds 2 --down c3:10-20 --down c2:50-100") == CommandResult {
      stdout: """
        Round 1: abandoned, no verdict from collector 2
          outage: collector 2, from tick 50 to 100
          outage: collector 3, from tick 10 to 20
        Round 2: abandoned, no verdict from collector 2
          outage: collector 2, from tick 50 to 100
          outage: collector 3, from tick 10 to 20
        2 rounds: 0 published, 2 abandoned

        """,
    }
  })
}

test "a quorum gets every round through without a collector that's never up" with scenarios {
  with_tool(() => {
    arguments = "--counts 30,45,0,120 --counts 5,6,7,8 --quorum 2 --down c3:0-100 --cut p2:c1"
    expect run_command(arguments) == CommandResult {
      stdout: """
        Round 1: 150 minutes from 3 of 4 phones
          contributors: phones 1, 3, 4
          panel: collectors 1, 2
          excluded: phone 2 didn't reach collector 1
          outage: collector 3, from tick 0 to 100
        Round 2: 20 minutes from 3 of 4 phones
          contributors: phones 1, 3, 4
          panel: collectors 1, 2
          excluded: phone 2 didn't reach collector 1
          outage: collector 3, from tick 0 to 100
        2 rounds: 2 published, 0 abandoned

        """,
    }
  })
}

test "a collector that's lost after giving its roster stays on the panel" with scenarios {
  with_tool(() => {
    arguments = "--counts 30,45,7,120 --quorum 2 --down c1:50-100 --cut p2:c1 --cut c2:c3"
    expect run_command(arguments) == CommandResult {
      stdout: """
        Round 1: 157 minutes from 3 of 4 phones
          contributors: phones 1, 3, 4
          panel: collectors 1-3
          excluded: phone 2 didn't reach collector 1
          outage: collector 1, from tick 50 to 100
        1 round: 1 published, 0 abandoned

        """,
    }
  })
}

test "the panel leaves out the shortest rosters until there are enough phones" with scenarios {
  with_tool(() => {
    arguments =
      "--counts 30,999999999,7,120 --collectors 5 --quorum 3 --down c2:0-50 --cut p1:c4 --cut p2:c5"
    expect run_command(arguments) == CommandResult {
      stdout: """
        Round 1: 1,000,000,126 minutes from 3 of 4 phones
          contributors: phones 2-4
          panel: collectors 1, 3, 4
          left out: collector 2 had a short roster, with 0 of 4 phones
          left out: collector 5 had a short roster, with 3 of 4 phones
          excluded: phone 1 didn't reach collector 4
          outage: collector 2, from tick 0 to 50
        1 round: 1 published, 0 abandoned

        """,
    }
  })
}

test "a round is abandoned if too few phones reached a panel of just the quorum" with scenarios {
  with_tool(() => {
    arguments = "--counts 30,45,7 --quorum 2 --cut p1:c1 --cut p2:c2"
    expect run_command(arguments) == CommandResult {
      stdout: """
        Round 1: abandoned, below the minimum of 3: 2 of 3 phones reached the whole panel
          panel: collectors 1, 3
          left out: collector 2 had a short roster, with 2 of 3 phones
          excluded: phone 1 didn't reach collector 1
        1 round: 0 published, 1 abandoned

        """,
    }
  })
}

test "a round with no quorum names those unheard at tick 95, and no exclusions" with scenarios {
  with_tool(() => {
    arguments = "--counts 30,45,7 --quorum 2 --down c2:30-91 --cut c3:analyst --cut p1:c1"
    expect run_command(arguments) == CommandResult {
      stdout: """
        Round 1: abandoned, no quorum: no roster in time from collectors 2, 3
          outage: collector 2, from tick 30 to 91
        1 round: 0 published, 1 abandoned

        """,
    }
  })
}

test "a round with too few sums names the panel's silent collectors" with scenarios {
  with_tool(() => {
    arguments = "--counts 30,45,7 --quorum 2 --down c3:61-100 --down c2:42-97"
    expect run_command(arguments) == CommandResult {
      stdout: """
        Round 1: abandoned, no verdict from collectors 2, 3
          panel: collectors 1-3
          outage: collector 2, from tick 42 to 97
          outage: collector 3, from tick 61 to 100
        1 round: 0 published, 1 abandoned

        """,
    }
  })
}

test "a sum that's due at tick 100 is too late for its round" with scenarios {
  with_tool(() => {
    faults = "--delay 3 --down c2:50-100 --down c3:61-95 --seed 2"
    printed = run_command("--counts 30,45,7 --counts 30,45,7 --quorum 2 {faults} --trace").stdout
    expect printed.contains("Round 1: abandoned, no verdict from collectors 2, 3\n")
    expect printed.lines().any(
      line => line.starts_with("| tick  0  collector 3 -> analyst: sum ")
        and line.ends_with("(ignored: it's from round 1)")
    )
  })
}

test "a quorum of all the collectors needs every verdict" with scenarios {
  with_tool(() => {
    arguments = "--counts 30,45,7 --quorum 3 --down c2:50-100"
    expect run_command(arguments) == CommandResult {
      stdout: """
        Round 1: abandoned, no verdict from collector 2
          outage: collector 2, from tick 50 to 100
        1 round: 0 published, 1 abandoned

        """,
    }
  })
}

test "a quorum of all the collectors changes nothing, even with more than 7" with scenarios {
  with_tool(() => {
    faults = "--rounds 2 --loss 30 --duplicates 20 --delay 9 --dropouts 20 --outages 30 --trace"
    for collectors in [2, 3, 8] {
      expect run_command("--collectors {collectors} --quorum {collectors} {faults}")
        == run_command("--collectors {collectors} {faults}")
    }
  })
}

test "it prints the trace that README.md's worked example checks" with scenarios {
  with_tool(() => {
    lines = run_command("--counts 30,45,7 --quorum 2 --down c2:50-100 --trace").stdout.lines()
    expect lines[0] == "| Round 1 begins. Shares and sums wrap around at 999999999999999989."
    expect lines[2]
      == "| phone 2 played 45, and collector x gets 45 + 817415517297622852 x: "
        + "817415517297622897, 634831034595245760, 452246551892868623"
    expect lines.has(
      "| tick 60  analyst fixes the panel: collectors 1-3, with phones 1-3 on every roster"
    )
    expect lines.has("| tick 62  collector 1 -> analyst: sum 986692951582225827 for phones 1-3")
    expect lines.has(
      "| tick 100  analyst weighs the sums: "
        + "3 * 986692951582225827 - 1 * 960078854746677339 = 2 * 82"
    )
  })
}

test "a late collector joins the panel, and saves the round" with scenarios {
  with_tool(() => {
    arguments = "--counts 30,45,7 --quorum 2 --down c2:50-100 --down c3:30-70"
    expect run_command(arguments) == CommandResult {
      stdout: """
        Round 1: 82 minutes from 3 of 3 phones
          contributors: phones 1-3
          panel: collectors 1-3
          outage: collector 2, from tick 50 to 100
          outage: collector 3, from tick 30 to 70
        1 round: 1 published, 0 abandoned

        """,
    }
  })
}

test "a collector can join at tick 95, in every round, and exclusions name it" with scenarios {
  with_tool(() => {
    faults = "--down c1:30-90 --down c3:61-100 --cut p2:c1 --cut p2:c2"
    expect run_command("--counts 30,45,0,120 --counts 5,6,7,8 --quorum 2 {faults}")
      == CommandResult {
        stdout: """
          Round 1: 150 minutes from 3 of 4 phones
            contributors: phones 1, 3, 4
            panel: collectors 1-3
            excluded: phone 2 didn't reach collectors 1, 2
            outage: collector 1, from tick 30 to 90
            outage: collector 3, from tick 61 to 100
          Round 2: 20 minutes from 3 of 4 phones
            contributors: phones 1, 3, 4
            panel: collectors 1-3
            excluded: phone 2 didn't reach collectors 1, 2
            outage: collector 1, from tick 30 to 90
            outage: collector 3, from tick 61 to 100
          2 rounds: 2 published, 0 abandoned

          """,
      }
  })
}

test "a collector that's back after tick 90 isn't asked for its roster" with scenarios {
  with_tool(() => {
    arguments = "--counts 30,45,7 --quorum 2 --down c2:50-100 --down c3:30-91"
    expect run_command(arguments) == CommandResult {
      stdout: """
        Round 1: abandoned, no verdict from collector 2
          panel: collectors 1, 2
          outage: collector 2, from tick 50 to 100
          outage: collector 3, from tick 30 to 91
        1 round: 0 published, 1 abandoned

        """,
    }
  })
}

test "nobody joins once the analyst has a quorum of sums" with scenarios {
  with_tool(() => {
    arguments = "--counts 30,45,7 --quorum 2 --down c2:50-70 --down c3:30-70"
    expect run_command(arguments) == CommandResult {
      stdout: """
        Round 1: 82 minutes from 3 of 3 phones
          contributors: phones 1-3
          panel: collectors 1, 2
          outage: collector 2, from tick 50 to 70
          outage: collector 3, from tick 30 to 70
        1 round: 1 published, 0 abandoned

        """,
    }
  })
}

test "all whose rosters have come join, even if fewer would do" with scenarios {
  with_tool(() => {
    faults = "--down c1:20-65 --down c3:45-100 --down c5:41-66 --down c7:30-80"
    expect run_command("--counts 30,999999999,7 --collectors 7 --quorum 4 {faults}")
      == CommandResult {
        stdout: """
          Round 1: 1,000,000,036 minutes from 3 of 3 phones
            contributors: phones 1-3
            panel: collectors 1-6
            outage: collector 1, from tick 20 to 65
            outage: collector 3, from tick 45 to 100
            outage: collector 5, from tick 41 to 66
            outage: collector 7, from tick 30 to 80
          1 round: 1 published, 0 abandoned

          """,
      }
  })
}

test "a round that's still short of sums names the final panel's silent ones" with scenarios {
  with_tool(() => {
    faults = "--down c2:50-100 --down c3:50-100 --down c4:30-70 --cut c5:analyst"
    expect run_command("--counts 30,45,7 --collectors 5 --quorum 3 {faults}") == CommandResult {
      stdout: """
        Round 1: abandoned, no verdict from collectors 2, 3
          panel: collectors 1-4
          outage: collector 2, from tick 50 to 100
          outage: collector 3, from tick 50 to 100
          outage: collector 4, from tick 30 to 70
        1 round: 0 published, 1 abandoned

        """,
    }
  })
}

test "a round that's below the minimum at the fixing stays abandoned" with scenarios {
  with_tool(() => {
    arguments = "--counts 30,45,7 --quorum 2 --down c3:30-70 --cut p1:c1"
    expect run_command(arguments) == CommandResult {
      stdout: """
        Round 1: abandoned, below the minimum of 3: 2 of 3 phones reached the whole panel
          panel: collectors 1, 2
          excluded: phone 1 didn't reach collector 1
          outage: collector 3, from tick 30 to 70
        1 round: 0 published, 1 abandoned

        """,
    }
  })
}

test "a late collector that lacks a contributor can't save the round" with scenarios {
  with_tool(() => {
    arguments = "--counts 30,45,7,120 --quorum 2 --down c2:50-100 --down c3:30-70 --cut p4:c3"
    expect run_command(arguments) == CommandResult {
      stdout: """
        Round 1: abandoned, no verdict from collector 2
          panel: collectors 1, 2
          left out: collector 3 came late, and lacked phone 4
          outage: collector 2, from tick 50 to 100
          outage: collector 3, from tick 30 to 70
        1 round: 0 published, 1 abandoned

        """,
    }
  })
}

test "a late collector that lacks a contributor doesn't spoil the round" with scenarios {
  with_tool(() => {
    arguments = "--counts 30,45,7,120 --quorum 2 --down c2:50-90 --down c3:30-70 --cut p4:c3"
    expect run_command(arguments) == CommandResult {
      stdout: """
        Round 1: 202 minutes from 4 of 4 phones
          contributors: phones 1-4
          panel: collectors 1, 2
          left out: collector 3 came late, and lacked phone 4
          outage: collector 2, from tick 50 to 90
          outage: collector 3, from tick 30 to 70
        1 round: 1 published, 0 abandoned

        """,
    }
  })
}

test "a collector that was left out at the fixing is named, with its roster's size" with scenarios {
  with_tool(() => {
    arguments = "--counts 30,45,7,120 --quorum 2 --down c1:50-100 --cut p1:c3 --cut p2:c3"
    expect run_command(arguments) == CommandResult {
      stdout: """
        Round 1: abandoned, no verdict from collector 1
          panel: collectors 1, 2
          left out: collector 3 had a short roster, with 2 of 4 phones
          outage: collector 1, from tick 50 to 100
        1 round: 0 published, 1 abandoned

        """,
    }
  })
}

test "a short roster's size is written as in the headline, even if it's all" with scenarios {
  with_tool(() => {
    expect run_command("--phones 1001 --minimum 1001 --rounds 1 --quorum 2 --cut p1:c2").stdout
      .contains("  left out: collector 2 had a short roster, with 1,000 of 1,001 phones\n")
    expect run_command("--counts 30 --quorum 2").stdout
      .contains("  left out: collector 3 had a short roster, with 1 of 1 phone\n")
  })
}

test "a late collector is turned away and named, even if no sum is out yet" with scenarios {
  with_tool(() => {
    faults = "--down c1:61-80 --down c2:50-100 --down c3:30-70 --cut p4:c3"
    expect run_command("--counts 30,45,7,120 --quorum 2 {faults}") == CommandResult {
      stdout: """
        Round 1: abandoned, no verdict from collector 2
          panel: collectors 1, 2
          left out: collector 3 came late, and lacked phone 4
          outage: collector 1, from tick 61 to 80
          outage: collector 2, from tick 50 to 100
          outage: collector 3, from tick 30 to 70
        1 round: 0 published, 1 abandoned

        """,
    }
  })
}

test "those left out are in order, and only contributors are named as lacked" with scenarios {
  with_tool(() => {
    downs = "--down c1:30-70 --down c2:30-80 --down c3:0-50 --down c4:50-100"
    cuts = "--cut p2:c1 --cut p3:c1 --cut p4:c1 --cut p6:c1 --cut p6:c5"
    arguments = "--counts 30,45,7,120,9,60 --collectors 7 --quorum 4 {downs} {cuts}"
    expect run_command(arguments) == CommandResult {
      stdout: """
        Round 1: 211 minutes from 5 of 6 phones
          contributors: phones 1-5
          panel: collectors 2, 4-7
          left out: collector 1 came late, and lacked phones 2-4
          left out: collector 3 had a short roster, with 0 of 6 phones
          excluded: phone 6 didn't reach collector 5
          outage: collector 1, from tick 30 to 70
          outage: collector 2, from tick 30 to 80
          outage: collector 3, from tick 0 to 50
          outage: collector 4, from tick 50 to 100
        1 round: 1 published, 0 abandoned

        """,
    }
  })
}

test "a collector isn't named if its roster came when nobody could join" with scenarios {
  with_tool(() => {
    arguments = "--counts 30,45,7,120 --quorum 2 --down c2:50-70 --down c3:30-70 --cut p4:c3"
    expect run_command(arguments) == CommandResult {
      stdout: """
        Round 1: 202 minutes from 4 of 4 phones
          contributors: phones 1-4
          panel: collectors 1, 2
          outage: collector 2, from tick 50 to 70
          outage: collector 3, from tick 30 to 70
        1 round: 1 published, 0 abandoned

        """,
    }
  })
}

test "the trace shows the panel as it was fixed, the late roster, and the joining" with scenarios {
  with_tool(() => {
    arguments = "--counts 30,45,7 --quorum 2 --down c2:50-100 --down c3:30-70 --trace"
    printed = run_command(arguments).stdout
    expect printed.contains("| tick 60  analyst fixes the panel: collectors 1, 2, with phones 1-3")
    joining = """
      | tick 72  collector 3 -> analyst: roster of phones 1-3
      | tick 75  collector 3 joins the panel
      | tick 76  analyst -> collector 2: what's your sum for phones 1-3? (lost: collector 2 is down)
      | tick 76  analyst -> collector 3: what's your sum for phones 1-3?

      """
    expect printed.contains(joining)
  })
}
