# Notes

## Open questions
- **Which scheme is meant?** The first sentence of SPEC.md speaks of canceling random numbers that
  are shared with neighbors, which could mean masks between pairs of phones. The rest describes
  shares that go to collectors. The program follows the rest: the random numbers cancel across a
  phone's shares, and its neighbors are the collectors. Phones never talk to each other.
- **Should a round survive the loss of a collector?** SPEC.md says that missing shares ruin the sum,
  so here it doesn't. Phones may drop out, but a collector that stays silent abandons the round.
- **What is the minimum size?** SPEC.md gives none. It's 3 unless the user sets it, and never less
  than 2, since the total of one phone is that player's figure.

## Rules that must always hold
1. A published total is exactly the sum of the minutes of the phones that it lists, each counted once.
2. No total, and no collector's sum, is released for a group below the minimum size.
3. A collector never releases sums for two different contributor lists in the same round.
4. A phone is counted if its shares reached every collector in time, and is excluded otherwise.
5. Unless every collector gives up its share, nobody can tell from the shares what a player played.
