// The report of rounds with a quorum: lost collectors, the fixing, and those that it leaves out.
// latecomers.tests has the collectors whose rosters come after the fixing.
import server/scenarios
import ./tool { output_of }

with scenarios

test "a quorum gets every round through without a collector that's never up" {
  arguments = "--counts 30,45,0,120 --counts 5,6,7,8 --quorum 2 --down c3:0-100 --cut p2:c1"
  expect output_of(arguments) == """
    Round 1: 150 minutes from 3 of 4 phones
      contributors: phones 1, 3, 4
      panel: collectors 1, 2
      excluded: phone 2 didn't reach collector 1
      outage: collector 3, from tick 0 to 100
    Round 2: 20 minutes from 3 of 4 phones
      contributors: phones 1, 3, 4
      panel: collectors 1, 2
      excluded: phone 2 didn't reach collector 1
      outage: collector 3, from tick 0 to 100
    2 rounds: 2 published, 0 abandoned
    """
}

test "a collector that's lost after giving its roster stays on the panel" {
  arguments = "--counts 30,45,7,120 --quorum 2 --down c1:50-100 --cut p2:c1 --cut c2:c3"
  expect output_of(arguments) == """
    Round 1: 157 minutes from 3 of 4 phones
      contributors: phones 1, 3, 4
      panel: collectors 1-3
      excluded: phone 2 didn't reach collector 1
      outage: collector 1, from tick 50 to 100
    1 round: 1 published, 0 abandoned
    """
}

test "a round with too few sums names the panel's silent collectors" {
  expect output_of("--counts 30,45,7 --quorum 2 --down c3:61-100 --down c2:42-97") == """
    Round 1: abandoned, no verdict from collectors 2, 3
      panel: collectors 1-3
      outage: collector 2, from tick 42 to 97
      outage: collector 3, from tick 61 to 100
    1 round: 0 published, 1 abandoned
    """
}

test "a sum that's due at tick 100 is too late for its round" {
  faults = "--delay 3 --down c2:50-100 --down c3:61-95 --seed 2"
  printed = output_of("--counts 30,45,7 --counts 30,45,7 --quorum 2 {faults} --trace")
  expect printed.contains("Round 1: abandoned, no verdict from collectors 2, 3\n")
  expect printed.lines().any(
    line => line.starts_with("| tick  0  collector 3 -> analyst: sum ")
      and line.ends_with("(ignored: it's from round 1)")
  )
}

test "a panel can be fixed as late as tick 95" {
  expect output_of("--counts 30,45,7 --quorum 2 --down c2:30-90 --down c3:0-100") == """
    Round 1: 82 minutes from 3 of 3 phones
      contributors: phones 1-3
      panel: collectors 1, 2
      outage: collector 2, from tick 30 to 90
      outage: collector 3, from tick 0 to 100
    1 round: 1 published, 0 abandoned
    """
}

test "a round with no quorum names those unheard at tick 95, and no exclusions" {
  arguments = "--counts 30,45,7 --quorum 2 --down c2:30-91 --cut c3:analyst --cut p1:c1"
  expect output_of(arguments) == """
    Round 1: abandoned, no quorum: no roster in time from collectors 2, 3
      outage: collector 2, from tick 30 to 91
    1 round: 0 published, 1 abandoned
    """
}

test "the panel leaves out the shortest rosters until there are enough phones" {
  arguments =
    "--counts 30,999999999,7,120 --collectors 5 --quorum 3 --down c2:0-50 --cut p1:c4 --cut p2:c5"
  expect output_of(arguments) == """
    Round 1: 1,000,000,126 minutes from 3 of 4 phones
      contributors: phones 2-4
      panel: collectors 1, 3, 4
      left out: collector 2 had a short roster, with 0 of 4 phones
      left out: collector 5 had a short roster, with 3 of 4 phones
      excluded: phone 1 didn't reach collector 4
      outage: collector 2, from tick 0 to 50
    1 round: 1 published, 0 abandoned
    """
}

test "a collector that was left out at the fixing is named, with its roster's size" {
  arguments = "--counts 30,45,7,120 --quorum 2 --down c1:50-100 --cut p1:c3 --cut p2:c3"
  expect output_of(arguments) == """
    Round 1: abandoned, no verdict from collector 1
      panel: collectors 1, 2
      left out: collector 3 had a short roster, with 2 of 4 phones
      outage: collector 1, from tick 50 to 100
    1 round: 0 published, 1 abandoned
    """
}

test "a round is abandoned if too few phones reached a panel of just the quorum" {
  expect output_of("--counts 30,45,7 --quorum 2 --cut p1:c1 --cut p2:c2") == """
    Round 1: abandoned, below the minimum of 3: 2 of 3 phones reached the whole panel
      panel: collectors 1, 3
      left out: collector 2 had a short roster, with 2 of 3 phones
      excluded: phone 1 didn't reach collector 1
    1 round: 0 published, 1 abandoned
    """
}

test "the panel goes by the rosters' lengths, even if another would have had enough phones" {
  faults = "--cut p1:c1 --cut p2:c1 --cut p1:c2 --cut p2:c2 --cut p3:c3"
  expect output_of("--counts 30,45,7,120,9 --quorum 2 {faults}") == """
    Round 1: abandoned, below the minimum of 3: 2 of 5 phones reached the whole panel
      panel: collectors 1, 3
      left out: collector 2 had a short roster, with 3 of 5 phones
      excluded: phone 1 didn't reach collector 1
      excluded: phone 2 didn't reach collector 1
      excluded: phone 3 didn't reach collector 3
    1 round: 0 published, 1 abandoned
    """
}

test "if all the phones are too few, a roster that has them all is still short" {
  expect output_of("--counts 30,45 --quorum 2") == """
    Round 1: abandoned, below the minimum of 3: 2 of 2 phones reached the whole panel
      panel: collectors 1, 2
      left out: collector 3 had a short roster, with 2 of 2 phones
    1 round: 0 published, 1 abandoned
    """
}

test "a short roster's size is written as in the headline, even if it's all" {
  expect output_of("--phones 1001 --minimum 1001 --rounds 1 --quorum 2 --cut p1:c2")
    .contains("  left out: collector 2 had a short roster, with 1,000 of 1,001 phones\n")
  expect output_of("--counts 30 --quorum 2")
    .contains("  left out: collector 3 had a short roster, with 1 of 1 phone\n")
}

test "a quorum of all the collectors needs every verdict" {
  expect output_of("--counts 30,45,7 --quorum 3 --down c2:50-100") == """
    Round 1: abandoned, no verdict from collector 2
      outage: collector 2, from tick 50 to 100
    1 round: 0 published, 1 abandoned
    """
}

test "a quorum of all the collectors changes nothing, even with more than 7" {
  faults = "--rounds 2 --loss 30 --duplicates 20 --delay 9 --dropouts 20 --outages 30 --trace"
  for collectors in [2, 3, 8] {
    expect output_of("--collectors {collectors} --quorum {collectors} {faults}")
      == output_of("--collectors {collectors} {faults}")
  }
}
