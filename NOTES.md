# Notes

## Open questions
- **Which scheme is meant?** The first sentence of SPEC.md speaks of canceling random numbers that
  are shared with neighbors, which could mean masks between pairs of phones. The rest describes
  shares that go to collectors. The program follows the rest: the random numbers cancel across a
  phone's shares, and its neighbors are the collectors. Phones never talk to each other.
- **Should a round survive the loss of a collector?** SPEC.md says that missing shares ruin the sum,
  so here it doesn't. Phones may drop out, but a collector that stays silent abandons the round.
- **What is the minimum size?** SPEC.md gives none. It's 3 unless the user sets it, and never less
  than 2, since the total of one phone is that player's figure.
- **Should two totals be allowed to differ by one phone?** SPEC.md only limits the lists within a
  round, so here they may. `--counts 30,45,7,120 --counts 30,45,7,120 --dropouts 20 --seed 3` gives
  82 without phone 4 and 202 with it, so an analyst who knows that the counts didn't change learns
  its 120. Collectors could refuse a list that's close to an earlier one, and abandon more rounds.
- **Should the masks really be secret?** SPEC.md asks for random-looking shares, so they come from
  the seed, and a trace can be repeated. But the last collector can try seeds until its own shares
  decode, and so read every count. Secure random masks would stop that, and make every trace differ.
- **Should a run that's too large be refused?** SPEC.md gives no sizes, so it's tried, and may run
  out of memory. With 8 phones, a round of 4,000 collectors takes about 45 seconds and 1.5 GB, and
  100,000 rounds with `--delay 1000000000` take 2.4 GB. A cap would refuse such runs at once.

## Rules that must always hold
1. A published total is exactly the sum of the minutes of the phones that it lists, each counted once.
2. No total, and no collector's sum, is released for a group below the minimum size.
3. A collector never releases sums for two different contributor lists in the same round.
4. A phone is counted if its shares reached every collector in time, and is excluded otherwise.
5. Unless every collector gives up its share, nobody can tell from the shares what a player played,
   or how that changed between rounds. So no mask is used twice, or worked out from another.

## Other rules
- A count is from 0 to 999,999,999 minutes, and there are at most a billion phones. Shares are added
  modulo 10^18, and these limits keep a total from wrapping. Invented counts are from 0 to 240.
- There are at least 2 collectors, since a lone one would see every count.
- Every 5 ticks, a node repeats whatever hasn't been answered. Phones do so before tick 40,
  collectors from tick 40, and the analyst from tick 60.
- A collector that's down at tick 40 closes when it next wakes, and takes shares until then.
- The report says that a phone "didn't reach" a collector even if its share came after closing. The
  trace shows such a share as ignored.
- An abandoned round isn't tried again. Each round has its own counts and shares, and a message from
  an earlier round is ignored.
- One collector's verdict of too few is enough to give that as the reason, even if others are silent.
- A phone that drops out first sends none, some or all of its shares, and is back for the next round.
  An outage ends with its round at the latest. A cut lasts the whole run, in both directions.
- Exclusions, dropouts and outages are printed from the simulator's view, even for an abandoned
  round. The analyst itself only learns the contributors and the collectors' sums.
- The exit code is 0 even if rounds are abandoned, and 2 for a bad command line, which includes a
  cut of a link that doesn't exist. It's 101 if output couldn't be written, and 102 if the system
  refuses more memory.
