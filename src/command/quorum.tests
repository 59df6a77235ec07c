// The report of rounds with a quorum: fixing the panel, and getting enough sums.
import server/scenarios
import ./tool { output_of }

with scenarios

test "if all the phones are too few, a roster that has them all is still short" {
  expect output_of("--counts 30,45 --quorum 2") == """
    Round 1: abandoned, below the minimum of 3: 2 of 2 phones reached the whole panel
      panel: collectors 1, 2
      left out: collector 3 had a short roster, with 2 of 2 phones
    1 round: 0 published, 1 abandoned
    """
}

test "the panel goes by the rosters' lengths, even if another would have had enough phones" {
  faults = "--cut p1:c1 --cut p2:c1 --cut p1:c2 --cut p2:c2 --cut p3:c3"
  expect output_of("--counts 30,45,7,120,9 --quorum 2 {faults}") == """
    Round 1: abandoned, below the minimum of 3: 2 of 5 phones reached the whole panel
      panel: collectors 1, 3
      left out: collector 2 had a short roster, with 3 of 5 phones
      excluded: phone 1 didn't reach collector 1
      excluded: phone 2 didn't reach collector 1
      excluded: phone 3 didn't reach collector 3
    1 round: 0 published, 1 abandoned
    """
}

test "a panel can be fixed as late as tick 95" {
  expect output_of("--counts 30,45,7 --quorum 2 --down c2:30-90 --down c3:0-100") == """
    Round 1: 82 minutes from 3 of 3 phones
      contributors: phones 1-3
      panel: collectors 1, 2
      outage: collector 2, from tick 30 to 90
      outage: collector 3, from tick 0 to 100
    1 round: 1 published, 0 abandoned
    """
}
