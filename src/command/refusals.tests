// Every kind of command line that's refused, by option, and then options that are repeated.
import server/scenarios
import ./tool { expect_refusal, output_of }

with scenarios

test "settings that would expose a player are refused" {
  expect_refusal("--collectors 1", "one would see every count")
  expect_refusal("--minimum 1", "a total could be one player's")
}

test "numbers that are out of range are refused" {
  expect_refusal("--phones 0", "--phones")
  expect_refusal("--rounds 0", "--rounds")
  expect_refusal("--loss 101", "--loss")
  expect_refusal("--delay 0", "--delay")
}

test "bad counts are refused" {
  for counts in ["1,,2", "1,-2", "1,1000000000", "many"] {
    expect_refusal("--counts {counts}", "must be minutes from 0 to 999999999")
  }

  expect_refusal("--counts 1,2 --counts 1,2,3", "as many phones")
  expect_refusal("--counts 1,2 --rounds 2", "--counts replaces")
  expect_refusal("--counts 1,2 --phones 2", "--counts replaces")
}

test "a count with thousands commas is refused" { expect_refusal("--counts 1,000,000", "--counts") }

test "bad quorums are refused" {
  expect_refusal("--collectors 4 --quorum 2", "--quorum must be more than half of the 4")
  expect_refusal("--quorum 4", "of the 3 collectors, and at most all")
  expect_refusal("--collectors 8 --quorum 7", "--quorum can only be fewer than all if there")
  expect_refusal("--quorum most", "--quorum")
}

test "bad cuts are refused" {
  for cut in ["p1", "p0:c1", "x1:c1", "p1:c1:c2"] {
    expect_refusal("--cut {cut}", "must name two nodes")
  }

  expect_refusal("--cut p9:c1", "there's no phone 9")
  expect_refusal("--cut p1:c4", "there's no collector 4")
  expect_refusal("--cut p1:p2", "no link between phone 1 and phone 2")
  expect_refusal("--cut p1:analyst", "no link between phone 1 and analyst")
  expect_refusal("--cut p1:c1 --cut p9:c1", "there's no phone 9")
  expect_refusal("--cut c1:c1", "no link between collector 1 and collector 1")
}

test "bad staged outages are refused" {
  for down in [
    "c2", "c2:45", "c2:45-", "c2:-5-9", "c2:+5-9", "c2:1.5-9", "c2:1-2-3", "c2:9-9", "c2:9-5",
    "c2:0-101", "c2:0-99999999999999999999", "c0:1-2", "p1:1-2", "analyst:1-2",
  ] {
    expect_refusal("--down {down}", "--down must be a collector and two ticks from 0 to 100")
  }

  expect_refusal("--down c4:1-2", "--down: there's no collector 4")
  expect_refusal("--down c2:1-2 --down c1:1-2 --down c2:5-6", "--down: collector 2 can only")
}

test "a second --minimum or --quorum is refused" {
  expect_refusal("--counts 30,45,7 --minimum 5 --minimum 2", "--minimum")
  expect_refusal("--minimum x --minimum 5", "--minimum")
  expect_refusal("--quorum 2 --counts 30,45,7 --quorum 2", "--quorum")
}

// The options come from --help, so that one which is added later is tried too.
test "no option's value is replaced by a later one" {
  var refused = 0
  for line in output_of("--help").lines() {
    if not line.starts_with("  --") { continue }
    [option, _value] = line.trim().cut_text("  ").0.words().list() else continue
    if values_to_repeat(option) is some((first, second)) {
      both = output_of("{option} {first} {option} {second}")
      for value in [first, second] { expect both != output_of("{option} {value}") }
    } else {
      _ = output_of("{option} 3")  // Given once, it's accepted.
      for earlier in ["{option} 2", "{option} 3", "{option} x", "{option}=2 --trace"] {
        expect_refusal("{earlier} {option} 3", option)
      }

      refused += 1
    }
  }

  expect refused >= 11
}

table values_to_repeat(option: Str) -> (Str, Str)? {
  "--counts" => ("1,2,3", "4,5,6")
  "--cut"    => ("p1:c1", "p2:c1")
  "--down"   => ("c1:1-2", "c2:1-2")
  else       => none
}
