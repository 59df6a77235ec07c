# Notes

## Open questions
None.

## Rules that must always hold
K is the `--quorum`, or else the number of collectors. "With a quorum" means that K is smaller than
that. Without one, read "the panel" as all the collectors.

1. A published total is exactly the sum of the minutes of the phones that it lists, each counted
   once, whichever K or more sums it came from.
2. No total, and no collector's sum, is released for a group below the minimum size.
3. All the sums released in a round, by all the collectors, are for one contributor list.
4. A phone is counted if its shares reached the whole panel in time, and is excluded otherwise.
5. Unless K collectors give up their shares, nobody can tell from the shares what a player played,
   or how that changed between rounds. So no mask is used twice, or worked out from another.

## Other rules
- A phone's shares go to the collectors, which are SPEC.md's "neighbors". Phones never talk to each
  other.
- The minimum is 3 unless the user sets it, and never less than 2, since the total of one phone is
  that player's figure.
- A count is from 0 to 999,999,999 minutes, and there are at most a billion phones. Shares are added
  modulo 10^18, or with a quorum modulo the prime 10^18 - 11, and these limits keep a total from
  wrapping. Invented counts are from 0 to 240.
- There are at least 2 collectors, since a lone one would see every count. K is more than half of
  them, and at most all. With a quorum, there are at most 7.
- Every 5 ticks, a node repeats whatever hasn't been answered. Phones do so before tick 40,
  collectors from tick 40, and the analyst from tick 60. With a quorum, collectors only answer, and
  the analyst starts at tick 40.
- A collector that's down at tick 40 closes when it next wakes, and takes shares until then. It
  doesn't remember a request that came before it closed, and answers the next one.
- With a quorum, the analyst fixes the panel at the first of ticks 60, 65, … 95 at which it holds K
  rosters, counting those that arrive at that tick. It starts with all whose rosters it holds. While
  more than K remain and too few phones are on all their rosters, it leaves out the one with the
  shortest roster, or on a tie the highest-numbered. It tries no other panel.
- Once the panel is fixed, or tick 95 has come without one, the analyst neither asks for rosters nor
  takes them. It asks for no sums if the contributors are too few, and otherwise keeps asking the
  panel's silent collectors even when it has K sums.
- The report says that a phone "didn't reach" a collector even if its share came after closing. The
  trace shows such a share as ignored, and likewise a roster that came too late for the panel.
- The trace shows a message when it arrives or is lost, so not if the run ends before that.
- An abandoned round isn't tried again. Each round has its own counts and shares, and a message from
  an earlier round is ignored.
- Without a quorum, one collector's verdict of too few is enough to give that as the reason, even if
  others are silent.
- A phone that drops out first sends none, some or all of its shares, and is back for the next round.
  An outage ends with its round at the latest. A cut lasts the whole run, in both directions.
  With a quorum, a cut between two collectors is allowed, and does nothing.
- `--down` gives a collector the same outage in every round, in place of its chance one, and leaves
  the seed's dropouts and other outages alone. Outages are printed in the collectors' order.
- Exclusions, dropouts and outages are printed from the simulator's view, even for an abandoned
  round, though one with no quorum has no exclusions. The analyst itself only learns the
  contributors and the collectors' sums, and with a quorum their rosters.
- The exit code is 0 even if rounds are abandoned, and 2 for a bad command line, which includes a
  cut of a link that doesn't exist, and a `--down` for a collector that doesn't exist or already has
  one. It's 101 if output couldn't be written, and 102 if the system refuses more memory.
