// The report of rounds without a quorum: totals, the minimum, each kind of fault, and the seed.
import server/scenarios { run_command }
import ../main
import ./tool { output_of }

with scenarios

test "it prints README.md's first example" {
  expect output_of("--counts 30,45,7") == """
    Round 1: 82 minutes from 3 of 3 phones
      contributors: phones 1-3
    1 round: 1 published, 0 abandoned
    """
}

test "it totals the given counts, a round for each list" {
  expect output_of("--counts 30,45,0,120 --counts 1,2,999999999,4 --cut p2:c3") == """
    Round 1: 150 minutes from 3 of 4 phones
      contributors: phones 1, 3, 4
      excluded: phone 2 didn't reach collector 3
    Round 2: 1,000,000,004 minutes from 3 of 4 phones
      contributors: phones 1, 3, 4
      excluded: phone 2 didn't reach collector 3
    2 rounds: 2 published, 0 abandoned
    """
}

test "every comma starts another phone's count, as --help says" {
  expect output_of("--help").contains("every comma starts another phone's count")
  expect output_of("--counts 1,200,45 --counts 0,1000,0") == """
    Round 1: 246 minutes from 3 of 3 phones
      contributors: phones 1-3
    Round 2: 1,000 minutes from 3 of 3 phones
      contributors: phones 1-3
    2 rounds: 2 published, 0 abandoned
    """
}

test "it prints the run with chance faults that README.md shows" {
  faults = "--loss 20 --delay 4 --dropouts 30 --outages 20"
  expect output_of("--rounds 2 --minimum 5 {faults} --seed 3") == """
    Round 1: 524 minutes from 5 of 8 phones
      contributors: phones 1-3, 5, 7
      excluded: phone 4 didn't reach collectors 2, 3
      excluded: phone 6 didn't reach collectors 2, 3
      excluded: phone 8 didn't reach collectors 2, 3
      dropped out: phones 4, 6-8
    Round 2: abandoned, below the minimum of 5: 4 of 8 phones reached every collector
      excluded: phone 1 didn't reach collectors 1-3
      excluded: phone 2 didn't reach collector 3
      excluded: phone 7 didn't reach collector 3
      excluded: phone 8 didn't reach collector 3
      dropped out: phones 1, 2, 5, 7, 8
      outage: collector 2, from tick 52 to 100
    2 rounds: 1 published, 1 abandoned
    """
}

test "an abandoned round is a result, and not an error" {
  expect output_of("--phones 2 --rounds 1") == """
    Round 1: abandoned, below the minimum of 3: 2 of 2 phones reached every collector
    1 round: 0 published, 1 abandoned
    """
}

test "--minimum is the fewest phones that get a total, or a sum from any collector" {
  for minimum in [2, 4, 5] {
    for phones in [minimum - 1, minimum] {
      printed = output_of("--phones {phones} --minimum {minimum} --rounds 1 --trace")
      expect printed.contains(" minutes from ") == (phones == minimum)
      expect printed.contains("analyst: sum ") == (phones == minimum)
      expect printed.contains("below the minimum of {minimum}: ") == (phones < minimum)
    }
  }
}

test "cuts can abandon a round in either way" {
  expect output_of("--counts 30,45,0 --cut c1:p3").starts_with(
    "Round 1: abandoned, below the minimum of 3: 2 of 3 phones reached every collector\n"
  )
  expect output_of("--counts 30,45,0 --cut c2:analyst")
    .starts_with("Round 1: abandoned, no verdict from collector 2\n")
}

test "a cut between two collectors silences both" {
  expect output_of("--counts 30,45,7 --cut c1:c3") == """
    Round 1: abandoned, no verdict from collectors 1, 3
    1 round: 0 published, 1 abandoned
    """
}

test "one verdict of too few is the reason, even if another collector is silent" {
  expect output_of("--counts 30,45,7 --cut p2:c1 --cut c2:analyst") == """
    Round 1: abandoned, below the minimum of 3: 2 of 3 phones reached every collector
      excluded: phone 2 didn't reach collector 1
    1 round: 0 published, 1 abandoned
    """
}

test "exclusions and dropouts are reported even if no message arrives" {
  expect output_of("--counts 30,45,7 --loss 100 --dropouts 100") == """
    Round 1: abandoned, no verdict from collectors 1-3
      excluded: phone 1 didn't reach collectors 1-3
      excluded: phone 2 didn't reach collectors 1-3
      excluded: phone 3 didn't reach collectors 1-3
      dropped out: phones 1-3
    1 round: 0 published, 1 abandoned
    """
}

test "a staged outage comes in every round, and acts like any other" {
  expect output_of("--rounds 2 --down c3:10-20 --down c2:50-100") == """
    Round 1: abandoned, no verdict from collector 2
      outage: collector 2, from tick 50 to 100
      outage: collector 3, from tick 10 to 20
    Round 2: abandoned, no verdict from collector 2
      outage: collector 2, from tick 50 to 100
      outage: collector 3, from tick 10 to 20
    2 rounds: 0 published, 2 abandoned
    """
}

// These runs share a machine, so that they'd differ if they used its clock or its random numbers.
test "a seed repeats its run, and another seed gives another" {
  scenarios.run(main.main, autostart: false, () => {
    first = run_command("--seed 5 --loss 40 --delay 9")
    expect first.exit_code == 0 and first.stdout.contains("Round 5: ")
    expect run_command("--seed 5 --loss 40 --delay 9") == first
    expect run_command("--seed 6 --loss 40 --delay 9") != first
  })
}

test "the seed decides the faults too, and not just the invented counts" {
  expect output_of("--counts 1,2,3 --outages 100 --seed 5")
    != output_of("--counts 1,2,3 --outages 100 --seed 6")
}
