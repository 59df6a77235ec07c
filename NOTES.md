# Notes

No question about the spec is open. K is the `--quorum`, or else the number of collectors. Without a
quorum, read "the panel" as all the collectors.

## Rules that must always hold
1. A published total is exactly the sum of the minutes of the phones that it lists, each counted
   once, whichever K or more sums it came from.
2. No total, and no collector's sum, is released for a group below the minimum size.
3. All the sums released in a round, by all the collectors, are for one contributor list.
4. A phone is counted if its shares reached the whole panel in time, and is excluded otherwise.
5. Unless K collectors give up their shares, nobody can tell from the shares what a player played,
   or how that changed between rounds. So no mask is used twice, or worked out from another.
6. No collector leaves a fixed panel, and none joins once the analyst has K sums.
7. No value on a command line is silently replaced by a later one.
8. Every collector that the analyst turned away is named once, with its true reason, and no other is.

## Other rules
These are the ones that neither SPEC.md nor README.md gives.

### The command line
- A count is from 0 to 999,999,999 minutes, and there are at most a billion phones. That keeps a
  total below 10^18, where shares wrap around without a quorum, and below the prime. Invented counts
  are from 0 to 240.
- There are at least 2 collectors, since a lone one would see every count.
- Numbers in options other than `--counts` may have a leading 0, and `--trace` may be repeated.
- The exit code is 0 even if rounds are abandoned, and 2 for a bad command line, which includes a
  cut of a link that doesn't exist, and a `--down` for a collector that doesn't exist or already has
  one. It's 101 if output couldn't be written, and 102 if the system refuses more memory.

### A round
- Every 5 ticks, after that tick's messages have arrived, each node takes a turn and repeats
  whatever hasn't been answered. Phones stop at tick 40. With a quorum, collectors only answer.
- A collector that's down at tick 40 takes shares until its next turn. It doesn't remember a request
  that came before it closed, and answers the next one.
- After the fixing, the analyst asks the panel's silent collectors for their sums, even once it has
  K. While collectors can still join, it then asks for the rosters that it lacks, up to tick 90. It
  asks for nothing more if the contributors are too few, or tick 95 has come without a panel.
- Without a quorum, one collector's verdict of too few is enough to give that as the reason, even if
  others are silent.
- An abandoned round isn't tried again. Each round has its own counts and shares, and a message from
  an earlier round is ignored.
- A phone that drops out first sends none, some or all of its shares, and is back next round. An
  outage ends with its round at the latest. A cut lasts the whole run, in both directions. With a
  quorum, a cut between two collectors is allowed, and does nothing.

### The report and the trace
- Exclusions, dropouts and outages are the simulator's view, which the analyst doesn't have. They
  and the "left out" lines are printed even for an abandoned round. Collectors are listed in order.
- The report says that a phone "didn't reach" a collector even if its share came after closing.
- The trace shows a message when it arrives or is lost, so not if the run ends before that. It marks
  as ignored just a share that came after closing, a roster that came after the analyst gave up on a
  panel, and a message from an earlier round.
- The trace shows the panel as it was fixed, and then each joining. Each comes after its tick's
  arrivals and before its requests, and one tick's joinings are in the collectors' order.
