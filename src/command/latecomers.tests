// The report of rounds in which a collector is too late for the fixing: those where it joins, those
// where nobody can, and those where it's turned away.
import server/scenarios
import ./tool { output_of }

with scenarios

test "a late collector joins the panel, and saves the round" {
  expect output_of("--counts 30,45,7 --quorum 2 --down c2:50-100 --down c3:30-70") == """
    Round 1: 82 minutes from 3 of 3 phones
      contributors: phones 1-3
      panel: collectors 1-3
      outage: collector 2, from tick 50 to 100
      outage: collector 3, from tick 30 to 70
    1 round: 1 published, 0 abandoned
    """
}

test "a collector can join at tick 95, in every round, and exclusions name it" {
  faults = "--down c1:30-90 --down c3:61-100 --cut p2:c1 --cut p2:c2"
  expect output_of("--counts 30,45,0,120 --counts 5,6,7,8 --quorum 2 {faults}") == """
    Round 1: 150 minutes from 3 of 4 phones
      contributors: phones 1, 3, 4
      panel: collectors 1-3
      excluded: phone 2 didn't reach collectors 1, 2
      outage: collector 1, from tick 30 to 90
      outage: collector 3, from tick 61 to 100
    Round 2: 20 minutes from 3 of 4 phones
      contributors: phones 1, 3, 4
      panel: collectors 1-3
      excluded: phone 2 didn't reach collectors 1, 2
      outage: collector 1, from tick 30 to 90
      outage: collector 3, from tick 61 to 100
    2 rounds: 2 published, 0 abandoned
    """
}

test "all whose rosters have come join, even if fewer would do" {
  faults = "--down c1:20-65 --down c3:45-100 --down c5:41-66 --down c7:30-80"
  expect output_of("--counts 30,999999999,7 --collectors 7 --quorum 4 {faults}") == """
    Round 1: 1,000,000,036 minutes from 3 of 3 phones
      contributors: phones 1-3
      panel: collectors 1-6
      outage: collector 1, from tick 20 to 65
      outage: collector 3, from tick 45 to 100
      outage: collector 5, from tick 41 to 66
      outage: collector 7, from tick 30 to 80
    1 round: 1 published, 0 abandoned
    """
}

test "a round that's still short of sums names the final panel's silent ones" {
  faults = "--down c2:50-100 --down c3:50-100 --down c4:30-70 --cut c5:analyst"
  expect output_of("--counts 30,45,7 --collectors 5 --quorum 3 {faults}") == """
    Round 1: abandoned, no verdict from collectors 2, 3
      panel: collectors 1-4
      outage: collector 2, from tick 50 to 100
      outage: collector 3, from tick 50 to 100
      outage: collector 4, from tick 30 to 70
    1 round: 0 published, 1 abandoned
    """
}

test "a collector that's back after tick 90 isn't asked for its roster" {
  expect output_of("--counts 30,45,7 --quorum 2 --down c2:50-100 --down c3:30-91") == """
    Round 1: abandoned, no verdict from collector 2
      panel: collectors 1, 2
      outage: collector 2, from tick 50 to 100
      outage: collector 3, from tick 30 to 91
    1 round: 0 published, 1 abandoned
    """
}

test "nobody joins once the analyst has a quorum of sums" {
  expect output_of("--counts 30,45,7 --quorum 2 --down c2:50-70 --down c3:30-70") == """
    Round 1: 82 minutes from 3 of 3 phones
      contributors: phones 1-3
      panel: collectors 1, 2
      outage: collector 2, from tick 50 to 70
      outage: collector 3, from tick 30 to 70
    1 round: 1 published, 0 abandoned
    """
}

test "a round that's below the minimum at the fixing stays abandoned" {
  expect output_of("--counts 30,45,7 --quorum 2 --down c3:30-70 --cut p1:c1") == """
    Round 1: abandoned, below the minimum of 3: 2 of 3 phones reached the whole panel
      panel: collectors 1, 2
      excluded: phone 1 didn't reach collector 1
      outage: collector 3, from tick 30 to 70
    1 round: 0 published, 1 abandoned
    """
}

test "a collector isn't named if its roster came when nobody could join" {
  arguments = "--counts 30,45,7,120 --quorum 2 --down c2:50-70 --down c3:30-70 --cut p4:c3"
  expect output_of(arguments) == """
    Round 1: 202 minutes from 4 of 4 phones
      contributors: phones 1-4
      panel: collectors 1, 2
      outage: collector 2, from tick 50 to 70
      outage: collector 3, from tick 30 to 70
    1 round: 1 published, 0 abandoned
    """
}

test "a late collector that lacks a contributor can't save the round" {
  arguments = "--counts 30,45,7,120 --quorum 2 --down c2:50-100 --down c3:30-70 --cut p4:c3"
  expect output_of(arguments) == """
    Round 1: abandoned, no verdict from collector 2
      panel: collectors 1, 2
      left out: collector 3 came late, and lacked phone 4
      outage: collector 2, from tick 50 to 100
      outage: collector 3, from tick 30 to 70
    1 round: 0 published, 1 abandoned
    """
}

test "a late collector that lacks a contributor doesn't spoil the round" {
  arguments = "--counts 30,45,7,120 --quorum 2 --down c2:50-90 --down c3:30-70 --cut p4:c3"
  expect output_of(arguments) == """
    Round 1: 202 minutes from 4 of 4 phones
      contributors: phones 1-4
      panel: collectors 1, 2
      left out: collector 3 came late, and lacked phone 4
      outage: collector 2, from tick 50 to 90
      outage: collector 3, from tick 30 to 70
    1 round: 1 published, 0 abandoned
    """
}

test "a late collector is turned away and named, even if no sum is out yet" {
  faults = "--down c1:61-80 --down c2:50-100 --down c3:30-70 --cut p4:c3"
  expect output_of("--counts 30,45,7,120 --quorum 2 {faults}") == """
    Round 1: abandoned, no verdict from collector 2
      panel: collectors 1, 2
      left out: collector 3 came late, and lacked phone 4
      outage: collector 1, from tick 61 to 80
      outage: collector 2, from tick 50 to 100
      outage: collector 3, from tick 30 to 70
    1 round: 0 published, 1 abandoned
    """
}

test "those left out are in order, and only contributors are named as lacked" {
  downs = "--down c1:30-70 --down c2:30-80 --down c3:0-50 --down c4:50-100"
  cuts = "--cut p2:c1 --cut p3:c1 --cut p4:c1 --cut p6:c1 --cut p6:c5"
  expect output_of("--counts 30,45,7,120,9,60 --collectors 7 --quorum 4 {downs} {cuts}") == """
    Round 1: 211 minutes from 5 of 6 phones
      contributors: phones 1-5
      panel: collectors 2, 4-7
      left out: collector 1 came late, and lacked phones 2-4
      left out: collector 3 had a short roster, with 0 of 6 phones
      excluded: phone 6 didn't reach collector 5
      outage: collector 1, from tick 30 to 70
      outage: collector 2, from tick 30 to 80
      outage: collector 3, from tick 0 to 50
      outage: collector 4, from tick 50 to 100
    1 round: 1 published, 0 abandoned
    """
}
