# Notes

## Settled by the owner
No question is open. K is the `--quorum`, or else the number of collectors.

- A late collector that lacks a contributor stays out, even if that costs the round, since a round's
  sums are for one list.
- The analyst tries no other panel, and one left out at the fixing stays out. So a round can be
  abandoned though K collectors are up, or another K had enough phones.
- A sum has to arrive by tick 99. One that's due at tick 100 arrives in the next round's tick 0, and
  is ignored.
- A phone that played 0 minutes counts toward the minimum.

## Rules that must always hold
"With a quorum" means that K is smaller than the number of collectors. Without one, read "the panel"
as all the collectors.

1. A published total is exactly the sum of the minutes of the phones that it lists, each counted
   once, whichever K or more sums it came from.
2. No total, and no collector's sum, is released for a group below the minimum size.
3. All the sums released in a round, by all the collectors, are for one contributor list.
4. A phone is counted if its shares reached the whole panel in time, and is excluded otherwise.
5. Unless K collectors give up their shares, nobody can tell from the shares what a player played,
   or how that changed between rounds. So no mask is used twice, or worked out from another.
6. No collector leaves a fixed panel, and none joins once the analyst has K sums.
7. No value on a command line is silently replaced by a later one.
8. Every collector that the analyst turned away is named once, with its true reason, and no other is.

## Other rules
- A phone's shares go to the collectors, which are SPEC.md's "neighbors". Phones never talk to each
  other.
- The minimum is 3 unless the user sets it, and never less than 2, since the total of one phone is
  that player's figure.
- A count is from 0 to 999,999,999 minutes, and there are at most a billion phones. Shares are added
  modulo 10^18, or with a quorum modulo the prime 10^18 - 11, and these limits keep a total from
  wrapping. Invented counts are from 0 to 240.
- There are at least 2 collectors, since a lone one would see every count. K is more than half of
  them, and at most all. With a quorum, there are at most 7.
- Every 5 ticks, a node repeats whatever hasn't been answered. Phones do so before tick 40,
  collectors from tick 40, and the analyst from tick 60. With a quorum, collectors only answer, and
  the analyst starts at tick 40.
- A collector that's down at tick 40 closes when it next wakes, and takes shares until then. It
  doesn't remember a request that came before it closed, and answers the next one.
- With a quorum, the analyst fixes the panel at the first of ticks 60, 65, … 95 at which it holds K
  rosters, counting those that arrive at that tick. It starts with all whose rosters it holds. While
  more than K remain and too few phones are on all their rosters, it leaves out the one with the
  shortest roster, or on a tie the highest-numbered.
- At each of ticks 65, 70, … 95 after the fixing, if the analyst has fewer than K sums, counting
  those that arrive at that tick, every collector joins whose first roster has come since the fixing
  and has all the contributors. The analyst then asks the panel's silent collectors for their sums,
  and then, up to tick 90, for the rosters it lacks.
- A collector is turned away if it's left out at the fixing, or would have joined at one of those
  later ticks had its roster held every contributor. The first is said to have "had a short roster"
  even if that has every phone, as it can when all the phones together are below the minimum. The
  second "came late", and its line names just the contributors that it lacked.
- Once it has K sums, the analyst asks for no rosters, but keeps asking the panel's silent
  collectors. If the contributors are too few, or tick 95 has come without a panel, it asks for
  nothing more, and nobody joins.
- The report speaks of the panel as it stands at the end. The trace shows it as it was fixed, and
  then each joining, after its tick's arrivals and before its requests, in the collectors' order.
- The report says that a phone "didn't reach" a collector even if its share came after closing. The
  trace shows such a share as ignored, and likewise a roster that came after the analyst gave up on
  a panel. A roster that comes after the fixing isn't marked, even if it's a repeat or nobody joins.
- The trace shows a message when it arrives or is lost, so not if the run ends before that.
- An abandoned round isn't tried again. Each round has its own counts and shares, and a message from
  an earlier round is ignored.
- Without a quorum, one collector's verdict of too few is enough to give that as the reason, even if
  others are silent.
- A phone that drops out first sends none, some or all of its shares, and is back for the next round.
  An outage ends with its round at the latest. A cut lasts the whole run, in both directions.
  With a quorum, a cut between two collectors is allowed, and does nothing.
- `--down` gives a collector the same outage in every round, in place of its chance one, and leaves
  the seed's dropouts and other outages alone. Outages are printed in the collectors' order.
- Exclusions, dropouts and outages are printed from the simulator's view, even for an abandoned
  round, though one with no quorum has no exclusions. The analyst itself only learns the
  contributors and the collectors' sums, and with a quorum their rosters.
- The exit code is 0 even if rounds are abandoned, and 2 for a bad command line, which includes a
  cut of a link that doesn't exist, and a `--down` for a collector that doesn't exist or already has
  one. It's 101 if output couldn't be written, and 102 if the system refuses more memory.
