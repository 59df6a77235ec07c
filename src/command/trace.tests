// What --trace shows: first its parts, and then two whole traces.
import server/scenarios
import ./tool { output_of }

with scenarios

test "a trace shows the messages, and doesn't change the run" {
  faults = "--rounds 2 --loss 30 --duplicates 20 --delay 9 --dropouts 20 --outages 30"
  traced = output_of("{faults} --trace").lines().map(line => copy line)
  expect traced.any(line => line.contains("phone 1 -> collector 1: share "))
  expect traced.filter(line => not line.starts_with("|")).join("\n") == output_of(faults)
}

// The numbers in a line, leaving out its words.
fn numbers_in(line: Str) -> List<Int> {
  line.replace(",", "").words().filter_map(word => word.to_int())
}

test "the printed shares, sums and total all agree with the printed counts" {
  printed = output_of("--phones 12 --collectors 4 --cut p12:c2 --rounds 3 --trace")
  var counts_by_round = Set<List<Int>>()
  for round in printed.split_text("| Round ").list()[1..] {
    lines = round.lines()

    // A row has a phone's number, its count and its four shares.
    rows = lines.filter(line => line.contains(" played ")).map(line => numbers_in(line))
    expect rows.size == 12 and rows.all(row => row[2..].sum() % 10.pow(18) == row[1])
    counted = rows[..11]
    for collector in 1..=4 {
      sum = counted.sum(row => i128(row[1 + collector])) % 10.pow(18)
      expect round.contains("collector {collector} -> analyst: sum {sum} for phones 1-11\n")
    }

    total = counted.sum(row => row[1])
    expect round.contains(
      ": {total.with_commas()} minutes from 11 of 12 phones\n  contributors: phones 1-11\n"
    )
    counts_by_round.add(rows.map(row => row[1]))
  }

  expect counts_by_round.size == 3
}

// It would if the counts were invented from the same numbers as the masks. The runs are short,
// since a draw sometimes skips a number, and two readers of one stream soon get out of step.
test "the size of a share says nothing about the size of an invented count" {
  var printed = ""
  for seed in 0..40 {
    printed += output_of("--phones 10 --collectors 2 --rounds 1 --seed {seed} --trace") + "\n"
  }

  rows = printed.lines().filter(line => line.contains(" played ")).map(line => numbers_in(line))
  for collector in 1..=2 {
    expect 160 <= rows.count(row => (row[1] > 120) == (row[1 + collector] > 10.pow(18) / 2)) <= 240
  }
}

test "the trace says that a share which came after closing was ignored" {
  faults = "--delay 25 --loss 30 --seed 24"
  printed = output_of("--counts 30,45,7 --collectors 2 --minimum 2 {faults} --trace")
  expect printed.contains("excluded: phone 1 didn't reach collector 1\n")
  expect printed.lines().first_where(line => line.contains("tick 41  phone 1 -> collector 1"))
    == "| tick 41  phone 1 -> collector 1: share 938975227821036197 "
      + "(ignored: collector 1 has closed)"
}

test "the trace says that a roster lost in an outage was from an earlier round" {
  faults = "--delay 40 --outages 50 --dropouts 30"
  printed = output_of("--phones 3 --collectors 2 --rounds 2 {faults} --trace")
  expect printed.lines().last_where(line => line.contains("tick 24  collector 1 -> collector 2: r"))
    == "| tick 24  collector 1 -> collector 2: roster of phones 2, 3 "
      + "(lost: collector 2 is down, and it's from round 1)"
}

test "it prints the trace that README.md's worked example checks" {
  lines = output_of("--counts 30,45,7 --quorum 2 --down c2:50-100 --trace").lines()
  expect lines[0] == "| Round 1 begins. Shares and sums wrap around at 999999999999999989."
  expect lines[2]
    == "| phone 2 played 45, and collector x gets 45 + 817415517297622852 x: "
      + "817415517297622897, 634831034595245760, 452246551892868623"
  expect lines.has(
    "| tick 60  analyst fixes the panel: collectors 1-3, with phones 1-3 on every roster"
  )
  expect lines.has("| tick 62  collector 1 -> analyst: sum 986692951582225827 for phones 1-3")
  expect lines.has(
    "| tick 100  analyst weighs the sums: "
      + "3 * 986692951582225827 - 1 * 960078854746677339 = 2 * 82"
  )
}

test "the trace shows the panel as it was fixed, the late roster, and the joining" {
  arguments = "--counts 30,45,7 --quorum 2 --down c2:50-100 --down c3:30-70 --trace"
  printed = output_of(arguments)
  expect printed.contains("| tick 60  analyst fixes the panel: collectors 1, 2, with phones 1-3")
  joining = """
    | tick 72  collector 3 -> analyst: roster of phones 1-3
    | tick 75  collector 3 joins the panel
    | tick 76  analyst -> collector 2: what's your sum for phones 1-3? (lost: collector 2 is down)
    | tick 76  analyst -> collector 3: what's your sum for phones 1-3?

    """
  expect printed.contains(joining)
}

test "a whole trace without a quorum" {
  expect output_of("--counts 30,45 --collectors 2 --minimum 2 --trace") == """
    | Round 1 begins. Sums keep only their last 18 digits.
    | phone 1 played 30 = 271697411743589129 + 728302588256410901
    | phone 2 played 45 = 817415517297622861 + 182584482702377184
    | tick  1  phone 1 -> collector 1: share 271697411743589129
    | tick  1  phone 1 -> collector 2: share 728302588256410901
    | tick  1  phone 2 -> collector 1: share 817415517297622861
    | tick  1  phone 2 -> collector 2: share 182584482702377184
    | tick  2  collector 1 -> phone 1: receipt
    | tick  2  collector 2 -> phone 1: receipt
    | tick  2  collector 1 -> phone 2: receipt
    | tick  2  collector 2 -> phone 2: receipt
    | tick 41  collector 1 -> collector 2: who reached you?
    | tick 41  collector 2 -> collector 1: who reached you?
    | tick 42  collector 2 -> collector 1: roster of phones 1, 2
    | tick 42  collector 1 -> collector 2: roster of phones 1, 2
    | tick 61  analyst -> collector 1: what's your verdict?
    | tick 61  analyst -> collector 2: what's your verdict?
    | tick 62  collector 1 -> analyst: sum 89112929041211990 for phones 1, 2
    | tick 62  collector 2 -> analyst: sum 910887070958788085 for phones 1, 2
    Round 1: 75 minutes from 2 of 2 phones
      contributors: phones 1, 2
    1 round: 1 published, 0 abandoned
    """
}

test "a whole trace with a quorum, a silent collector, a late one and one that's cut off" {
  faults = "--down c2:50-100 --down c4:30-70 --cut c5:analyst"
  expect output_of("--counts 30,45 --minimum 2 --collectors 5 --quorum 3 {faults} --trace") == """
    | Round 1 begins. Shares and sums wrap around at 999999999999999989.
    | phone 1 played 30, and collector x gets 30 + 271697411743589126 x + 817415517297622852 x^2: 89112929041212019, 813056892677669723, 171831890909373164, 165437923736322320, 793874991158517191
    | phone 2 played 45, and collector x gets 45 + 897580022541013756 x + 80080842333237992 x^2: 977660864874251793, 115483414414979547, 413467648622183274, 871613567495862985, 489921171036018691
    | tick  1  phone 1 -> collector 1: share 89112929041212019
    | tick  1  phone 1 -> collector 2: share 813056892677669723
    | tick  1  phone 1 -> collector 3: share 171831890909373164
    | tick  1  phone 1 -> collector 4: share 165437923736322320
    | tick  1  phone 1 -> collector 5: share 793874991158517191
    | tick  1  phone 2 -> collector 1: share 977660864874251793
    | tick  1  phone 2 -> collector 2: share 115483414414979547
    | tick  1  phone 2 -> collector 3: share 413467648622183274
    | tick  1  phone 2 -> collector 4: share 871613567495862985
    | tick  1  phone 2 -> collector 5: share 489921171036018691
    | tick  2  collector 1 -> phone 1: receipt
    | tick  2  collector 2 -> phone 1: receipt
    | tick  2  collector 3 -> phone 1: receipt
    | tick  2  collector 4 -> phone 1: receipt
    | tick  2  collector 5 -> phone 1: receipt
    | tick  2  collector 1 -> phone 2: receipt
    | tick  2  collector 2 -> phone 2: receipt
    | tick  2  collector 3 -> phone 2: receipt
    | tick  2  collector 4 -> phone 2: receipt
    | tick  2  collector 5 -> phone 2: receipt
    | tick 40  analyst -> collector 5: who reached you? (lost: the link is cut)
    | tick 41  analyst -> collector 1: who reached you?
    | tick 41  analyst -> collector 2: who reached you?
    | tick 41  analyst -> collector 3: who reached you?
    | tick 41  analyst -> collector 4: who reached you? (lost: collector 4 is down)
    | tick 42  collector 1 -> analyst: roster of phones 1, 2
    | tick 42  collector 2 -> analyst: roster of phones 1, 2
    | tick 42  collector 3 -> analyst: roster of phones 1, 2
    | tick 45  analyst -> collector 5: who reached you? (lost: the link is cut)
    | tick 46  analyst -> collector 4: who reached you? (lost: collector 4 is down)
    | tick 50  analyst -> collector 5: who reached you? (lost: the link is cut)
    | tick 51  analyst -> collector 4: who reached you? (lost: collector 4 is down)
    | tick 55  analyst -> collector 5: who reached you? (lost: the link is cut)
    | tick 56  analyst -> collector 4: who reached you? (lost: collector 4 is down)
    | tick 60  analyst fixes the panel: collectors 1-3, with phones 1, 2 on every roster
    | tick 61  analyst -> collector 1: what's your sum for phones 1, 2?
    | tick 61  analyst -> collector 2: what's your sum for phones 1, 2? (lost: collector 2 is down)
    | tick 61  analyst -> collector 3: what's your sum for phones 1, 2?
    | tick 62  collector 1 -> analyst: sum 66773793915463823 for phones 1, 2
    | tick 62  collector 3 -> analyst: sum 585299539531556438 for phones 1, 2
    | tick 65  analyst -> collector 5: who reached you? (lost: the link is cut)
    | tick 66  analyst -> collector 2: what's your sum for phones 1, 2? (lost: collector 2 is down)
    | tick 66  analyst -> collector 4: who reached you? (lost: collector 4 is down)
    | tick 70  analyst -> collector 5: who reached you? (lost: the link is cut)
    | tick 71  analyst -> collector 2: what's your sum for phones 1, 2? (lost: collector 2 is down)
    | tick 71  analyst -> collector 4: who reached you?
    | tick 72  collector 4 -> analyst: roster of phones 1, 2
    | tick 75  collector 4 joins the panel
    | tick 75  analyst -> collector 5: who reached you? (lost: the link is cut)
    | tick 76  analyst -> collector 2: what's your sum for phones 1, 2? (lost: collector 2 is down)
    | tick 76  analyst -> collector 4: what's your sum for phones 1, 2?
    | tick 77  collector 4 -> analyst: sum 37051491232185316 for phones 1, 2
    | tick 81  analyst -> collector 2: what's your sum for phones 1, 2? (lost: collector 2 is down)
    | tick 86  analyst -> collector 2: what's your sum for phones 1, 2? (lost: collector 2 is down)
    | tick 91  analyst -> collector 2: what's your sum for phones 1, 2? (lost: collector 2 is down)
    | tick 96  analyst -> collector 2: what's your sum for phones 1, 2? (lost: collector 2 is down)
    | tick 100  analyst weighs the sums: 2 * 66773793915463823 - 2 * 585299539531556438 + 1 * 37051491232185316 = 1 * 75
    Round 1: 75 minutes from 2 of 2 phones
      contributors: phones 1, 2
      panel: collectors 1-4
      outage: collector 2, from tick 50 to 100
      outage: collector 4, from tick 30 to 70
    1 round: 1 published, 0 abandoned
    """
}
