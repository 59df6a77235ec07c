# Totals without individual answers

A game's analyst wants the total minutes that a group played, without receiving any one player's
figure. This teaching model shows how that can be done over a network that fails. Each simulated
phone splits its count into random-looking shares, one for each of a few collectors. The collectors
add up their shares, and only their sums reach the analyst.

## Running it

Build it with `stet build`, which writes tmp/main, and give it each phone's minutes:

    $ tmp/main --counts 30,45,7
    Round 1: 82 minutes from 3 of 3 phones
      contributors: phones 1-3
    1 round: 1 published, 0 abandoned

Without `--counts`, the counts are invented. There are no faults unless you ask for them, and the
same `--seed` repeats the same run. Here phone 7 sent its shares for round 1 before it dropped out:

    $ tmp/main --rounds 2 --minimum 5 --loss 20 --delay 4 --dropouts 30 --outages 20 --seed 3
    Round 1: 524 minutes from 5 of 8 phones
      contributors: phones 1-3, 5, 7
      excluded: phone 4 didn't reach collectors 2, 3
      excluded: phone 6 didn't reach collectors 2, 3
      excluded: phone 8 didn't reach collectors 2, 3
      dropped out: phones 4, 6-8
    Round 2: abandoned, below the minimum of 5: 4 of 8 phones reached every collector
      excluded: phone 1 didn't reach collectors 1-3
      excluded: phone 2 didn't reach collector 3
      excluded: phone 7 didn't reach collector 3
      excluded: phone 8 didn't reach collector 3
      dropped out: phones 1, 2, 5, 7, 8
      outage: collector 2, from tick 52 to 100
    2 rounds: 1 published, 1 abandoned

`--help` lists all the options, and a few need some more words:

- `--trace` also shows each phone's shares and every message.
- `--cut p2:c3` breaks the link between phone 2 and collector 3.
- `--down c2:45-100` takes collector 2 down in every round, from tick 45 until it's back at tick
  100. That replaces its chance outage, and leaves the seed's dropouts and other outages alone.
- In `--counts`, every comma starts another phone's count, so `1,200,45` is three phones. A count is
  digits alone, with no leading 0 unless it is 0, so `1,000,000` is refused.
- You can repeat `--counts` for more rounds, `--cut` for more links and `--down` for more
  collectors. Any other option that takes a value is refused the second time.

A round of a million phones takes 3 to 11 seconds and 620 MB, or about twice both with seven
collectors and a quorum. Memory grows with phones times collectors, with the square of the
collectors, and with the number of rounds that `--delay` spans. Large runs aren't refused, so it
runs out long before the largest numbers that the options accept.

## How a round works

1. Each phone sends each collector a share. Its shares add up to its count.
2. At tick 40 the collectors close, and swap rosters of the phones that reached them. The phones
   that are on every roster are the contributors.
3. From tick 60 the analyst asks each collector for its verdict. That's the list of contributors,
   with the sum of their shares unless they're too few. "Too few" means below `--minimum`, which is
   3 by default and never below 2. A phone that played 0 minutes counts toward it.
4. At tick 100 the analyst adds up the sums, or abandons the round if it lacks one. A sum has to
   arrive by tick 99. One that's due at tick 100 arrives in the next round's tick 0, and is ignored.

## Surviving lost collectors

With `--quorum K`, any K collectors' sums give the total. With 30 phones and `--outages 10`, three
collectors lose 154 of 2,000 rounds, and with `--quorum 2` they lose none of those.

K has to be more than half of the collectors, and if it's all of them, nothing changes. "With a
quorum" means that it's fewer, which allows at most 7 collectors. It's then the analyst that gathers
the rosters, from tick 40. It chooses a panel of collectors, and asks just those for their sums. The
contributors are the phones that are on all the panel's rosters.

### A worked example

Take three collectors and a quorum of 2. Each phone draws one random mask, and gives collector
number x the share `count + mask * x`. Each collector adds up what it holds.

| | Count | Mask | Collector 1 | Collector 2 | Collector 3 |
|-|-:|-:|-:|-:|-:|
| Phone 1 | 30 | 5 | 35 | 40 | 45 |
| Phone 2 | 45 | 20 | 65 | 85 | 105 |
| Phone 3 | 7 | 11 | 18 | 29 | 40 |
| Sum | 82 | 36 | 118 | 154 | 190 |

The sums lie on the line `82 + 36 x`. One point doesn't fix a line, but any two do, and its value at
0 is the total. The analyst finds that by weighing all the sums that it got:

| Sums from | Weighed | Equals |
|-|-|-|
| collectors 1, 2 | `2 * 118 - 1 * 154` | `1 * 82` |
| collectors 1, 3 | `3 * 118 - 1 * 190` | `2 * 82` |
| collectors 2, 3 | `3 * 154 - 2 * 190` | `1 * 82` |
| collectors 1-3 | `3 * 118 - 3 * 154 + 1 * 190` | `1 * 82` |

Collector x's weight is the product of `y / (y - x)` for each other collector y that gave a sum. For
collectors 1 and 3 that makes 3/2 and -1/2, and both sides are doubled to clear the fractions. A
larger quorum works the same way, with K - 1 masks: for 3, a share is `count + a * x + b * x^2`.

Real masks are huge, and everything wraps around at the prime 999999999999999989, or 10^18 - 11. So
two numbers count as equal if they differ by a multiple of it. Here are the same counts in a trace:

    $ tmp/main --counts 30,45,7 --quorum 2 --down c2:50-100 --trace
    | Round 1 begins. Shares and sums wrap around at 999999999999999989.
    | phone 1 played 30, and collector x gets 30 + 271697411743589126 x: 271697411743589156, 543394823487178282, 815092235230767408
    | phone 2 played 45, and collector x gets 45 + 817415517297622852 x: 817415517297622897, 634831034595245760, 452246551892868623
    | phone 3 played 7, and collector x gets 7 + 897580022541013756 x: 897580022541013763, 795160045082027530, 692740067623041297
    ...
    | tick 60  analyst fixes the panel: collectors 1-3, with phones 1-3 on every roster
    ...
    | tick 62  collector 1 -> analyst: sum 986692951582225827 for phones 1-3
    | tick 62  collector 3 -> analyst: sum 960078854746677339 for phones 1-3
    ...
    | tick 100  analyst weighs the sums: 3 * 986692951582225827 - 1 * 960078854746677339 = 2 * 82
    Round 1: 82 minutes from 3 of 3 phones
      contributors: phones 1-3
      panel: collectors 1-3
      outage: collector 2, from tick 50 to 100
    1 round: 1 published, 0 abandoned

Check it by hand, or with a calculator that keeps every digit, such as `bc` or Python.

- A split: for phone 2 and collector 2, `45 + 817415517297622852 * 2` is 1634831034595245749. Take
  away the prime, and the share 634831034595245760 is left.
- A sum: collector 1's three shares add up to 1986692951582225816. Take away the prime, and its sum
  is left.
- The total: the weighed sums come to 2000000000000000142. Take away the prime twice, and 164 is
  left, which is `2 * 82`.

### Who is on the panel

The analyst fixes the panel at the first of ticks 60, 65, … 95 at which it has K rosters. It starts
with all whose rosters it has. While more than K remain and the contributors are too few, it leaves
out the one with the shortest roster, or on a tie the highest-numbered. The report says that such a
collector "had a short roster", even if that has every phone and is just short of the minimum.

Late collectors can join at each of those ticks after the fixing, so long as there are enough
contributors and the analyst has fewer than K sums. Each whose first roster has come since the
fixing joins, if that has every contributor. The report shows the panel as it stands at the end.

If its roster lacks a contributor, a late collector is left out instead, even if that costs the
round. The list can't be shortened for it, since sums for the longer one may already be out. Here,
totals for phones 1-4 and for phones 1-3 would give away phone 4's count.

    $ tmp/main --counts 30,45,7,120 --quorum 2 --down c2:50-100 --down c3:30-70 --cut p4:c3
    Round 1: abandoned, no verdict from collector 2
      panel: collectors 1, 2
      left out: collector 3 came late, and lacked phone 4
      outage: collector 2, from tick 50 to 100
      outage: collector 3, from tick 30 to 70
    1 round: 0 published, 1 abandoned

A collector that's left out in either way stays out, and the analyst tries no other panel. So a
round can be abandoned though K collectors are up, or though another K had enough phones. A
collector whose roster never came, or came when nobody could join, has no "left out" line.

## What's proved

These hold for any number of phones, collectors and rounds, however messages are lost, repeated,
reordered or held over to a later round, and whenever each node takes its turn. Without a quorum,
"the panel" is all the collectors.

The totals are exact, and cover enough phones:

- A published total is exactly the sum of what its listed contributors played, whichever sums it
  came from. None is listed twice.
- No total is published, and no collector sends a sum, for a group below the minimum size.
- All the sums that are sent in a round, by all the collectors, are for one list. A collector never
  sends two different lists, or two different sums, in one round.

The right phones are counted, and a round is abandoned for a true reason:

- A collector takes every share for the round that reaches it while it's up and hasn't closed. It
  closes at its first turn from tick 40.
- The contributors are exactly the phones from which the whole panel took a share.
- Every other phone is excluded, along with which of the panel's collectors it missed. A round that
  ends in "no quorum" excludes nobody.
- A round is only abandoned if the contributors are too few, or the analyst is short of verdicts,
  or with a quorum it's short of rosters. When it's short, it names exactly the collectors that owe
  it one.

With a quorum, the panel keeps to its rules:

- It's fixed once, at the analyst's first turn from tick 60 with K rosters, and the analyst gives up
  if it has fewer at tick 95. After that, no member leaves and the contributors never change.
- It has at least K members, who all gave rosters. It only settles for too few phones if it has K.
- Late collectors join exactly as described above, at the analyst's turns up to tick 95.
- A collector is recorded as left out exactly if the analyst had its roster, at the fixing or at a
  turn when collectors could join, and didn't take it. Its one reason is true, and never changes.

The shares are dealt so as to hide each count:

- A phone sends each collector only that collector's share. No other node sends a share, and the
  analyst is only sent verdicts, and with a quorum rosters.
- Without a quorum, all of a phone's shares but the last are random masks. With one, it has K - 1
  masks, and its shares are as in the worked example.
- Within a run, each mask is a separate draw from the seed's generator. No draw is used for two
  masks: not by one phone, by two phones or in two rounds.
- Without a quorum, if any one of a phone's shares is withheld, the others fit every possible count
  equally well. With one, so do the shares of any group of fewer than K collectors.

The command uses the options that it read:

- If it accepts a `--counts`, it reads one count from each part between the commas, and that part is
  the count's own digits, with no sign or leading 0.
- It starts at most one simulation, with the minimum, phones, collectors, quorum, faults and seed
  that it read from the options. Each round that it reports comes from that simulation, and is for
  that round's `--counts` if there are any.

### Where the proofs stop

- Apart from reading a list of counts, the proofs begin after the command line has been read. They
  end before a result is put into words.
- They take the generator on trust. Separate draws only hide a count if they're evenly spread and
  unrelated, both to each other and to the invented counts.
- The proof that shares fit every count is about one phone's shares in one round. There's no proof
  of how much can be learned from those together with the collectors' sums.
- They don't say that any message is sent or arrives, so they'd allow every round to be abandoned.
- They take the simulator's word for the time, for when a collector is down, for keeping the masks'
  random numbers apart from the others, and for applying the faults that it was given. They take
  ticks 40, 60 and 95 from the code.
- They don't rule out a crash. Indexes and arithmetic that aren't proved safe are checked at run
  time, and so is that a round has a count for each phone.

## What's only tested

- Retries get rounds through, and every phone is counted if nothing is lost or very late. A round
  survives the loss of any collectors, so long as K are left and nothing else goes wrong.
- Nodes send and ask at the right ticks and in the right order, and a round ends as a plain model
  says it should, given only its messages and outages.
- The fixing leaves out the shortest rosters, and stops once there are enough phones. A late
  collector's sum can save a round.
- The shares that any two of three collectors hold are evenly spread without a quorum, as are any
  two of five's with a quorum of 3. Shares show no pattern across phones, rounds or seeds, and
  without a quorum they don't follow the invented counts.
- No good count is refused, and no option's value is replaced by a later one. The options and their
  defaults are read rightly, and the rounds and faults come when, and as often as, they ask.
- The report and the trace have the right words and numbers. The trace shows the fixing and each
  joining in its place, and marks the messages that came too late.

## What the model leaves out

Nodes follow their rules, links are private, and a collector keeps its state through an outage. With
a quorum, each collector only ever adds up one list, but it trusts the analyst to send the others
the same one. The collectors are SPEC.md's "neighbors", and phones never talk to each other.

Shares come from the seed, so they aren't really secret, whatever is proved of them. The last
collector, or with a quorum any collector, could learn every count by guessing it. Collectors who
all collude learn every count too, and with a quorum so do any K.

A total also says something by itself. One of 0 means that nobody played, and two rounds with the
same counts but different contributors give away the difference, even if that's one phone. Sums that
reach the analyst late still add up to an abandoned round's total, though never for too few phones.

## The code

The nodes' rules are in src/phone.stet, src/collector.stet, src/analyst.stet and src/panel.stet.
src/shares.stet has the arithmetic of shares, and src/polynomial.stet has it for a quorum.
src/cluster.stet joins the nodes, deals their masks from src/masks.stet, and states what's proved of
the whole. src/simulation.stet runs that over the faults in src/network.stet and src/downtime.stet,
and src/report.stet and src/transcript.stet put each round into words. The claims at the top of
src/main.stet tie the run to its options.

`stet prove` checks the claims, and `stet test --scripts` runs the tests. Those of whole command
lines are in src/command/, and the plain models are in src/model.tests. NOTES.md has the rules that
must always hold, and the finer ones that this page leaves out.
