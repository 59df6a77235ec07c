// The report of rounds that need every collector.
import server/scenarios
import ./tool { output_of }

with scenarios

test "a cut between two collectors silences both" {
  expect output_of("--counts 30,45,7 --cut c1:c3") == """
    Round 1: abandoned, no verdict from collectors 1, 3
    1 round: 0 published, 1 abandoned
    """
}

test "one verdict of too few is the reason, even if another collector is silent" {
  expect output_of("--counts 30,45,7 --cut p2:c1 --cut c2:analyst") == """
    Round 1: abandoned, below the minimum of 3: 2 of 3 phones reached every collector
      excluded: phone 2 didn't reach collector 1
    1 round: 0 published, 1 abandoned
    """
}

test "exclusions and dropouts are reported even if no message arrives" {
  expect output_of("--counts 30,45,7 --loss 100 --dropouts 100") == """
    Round 1: abandoned, no verdict from collectors 1-3
      excluded: phone 1 didn't reach collectors 1-3
      excluded: phone 2 didn't reach collectors 1-3
      excluded: phone 3 didn't reach collectors 1-3
      dropped out: phones 1-3
    1 round: 0 published, 1 abandoned
    """
}
