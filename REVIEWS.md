# Reviews

## 2027-01-08, after late collectors were added
No bug found.

### What was tried
- 20,000 random command lines of four rounds each, with 2 to 7 collectors, with and without a quorum,
  and with every kind of fault. A separate model, written for this review, read each trace and
  checked the shares, sums, panel, joinings and report. All agreed, including 3,885 joinings, and
  `--trace` never changed a report.
- The given cases, and README.md's examples and its figures for 2,000 rounds.
- About 45 odd or extreme command lines, and a full output device. None panicked.
- Size. A million phones took 3 s, or 6 s with 4 of 7 collectors, or 30 s with heavy faults as well.
  2,000 collectors took 4 s, 300 collectors with 10,000 phones 14 s, and 200,000 rounds 1 s. A run
  that fills the machine's memory gradually wasn't tried.

### For the owner to decide
1. **A late collector that lacks a contributor doesn't join, though the ticket says each one does.**
   This is NOTES.md's open question, and it happened in 1,184 of the 80,000 random rounds. The
   example there would be abandoned even if collector 3 joined, since collector 1 has already given
   its sum. Here the choice matters:
   `--counts 30,45,7,120 --quorum 2 --down c1:61-80 --down c2:50-100 --down c3:30-70 --cut p4:c3`.
   By the ticket, collector 3 joins at tick 75, when no sum is out, and the total is 82 minutes from
   3 of 4 phones. The program prints "abandoned, no verdict from collector 2". The trace shows
   collector 3's roster arriving, and neither it nor the report says why it stays out.
2. **A round can be abandoned though K collectors are up throughout, or though some K have enough
   phones.** The tickets ask for both, but a student who's told that any two will do may not expect it.
   - `--counts 30,45,7,120 --quorum 2 --down c1:50-100 --cut p1:c3 --cut p2:c3` has no verdict from
     collector 1. Collector 3 was left out, having only two phones.
   - `--counts 30,45,7,120,9 --quorum 2 --cut p1:c1 --cut p2:c1 --cut p1:c2 --cut p2:c2 --cut p3:c3`
     is below the minimum with collectors 1 and 3, though 1 and 2 share three phones.
3. **An abandoned round's total can still reach the analyst, even at tick 100 itself.** In
   `--counts 30,45,7 --counts 30,45,7 --quorum 2 --delay 3 --down c2:50-100 --down c3:61-95 --seed 2 --trace`,
   round 1's second sum arrives at tick 100. That counts as tick 0 of round 2, so it's ignored, though
   at every other tick the analyst counts that tick's arrivals first. The two sums give 82.

These gaps are as README.md says, and the owner has already settled the first two:
- Two rounds can give away one player's figure. `--counts 30,45,7,120 --counts 30,45,7,120
  --dropouts 20 --seed 3` prints 82 and then 202, so phone 4 played 120.
- The seed gives away the masks. With `--quorum 2`, each share for `--counts 30,45,7`, less the same
  share for `--counts 0,0,0`, is that phone's count.
- Phones that played nothing count toward the minimum, so `--counts 0,0,120` publishes 120.

## 2027-01-08, a second look at the same code
No bug found.

### What was tried
- Older builds. Without a quorum, 3,000 random command lines printed the same trace and report as
  the builds from before each of the last two tickets, and as with a `--quorum` of all. Another
  3,000, with `--down`, matched the build from before the last ticket.
- With a quorum, and no chance loss or delay, 12,000 rounds against that build. Only a joining changed
  a report. Joinings saved 256 rounds, lost none, and changed no total or list of contributors.
- Changing one option. `--quorum`, `--down`, `--loss` and `--minimum` left the seed's counts,
  dropouts and other outages alone.
- All 161 ways to have K or more sums with a quorum, with the largest count. Each trace's weights
  are the ones from README.md's formula, and give the total.
- What K - 1 collectors and the analyst can work out together from their shares and sums, which
  isn't proved. In 3,000 faulty rounds, solving their equations gave at most one total, for the
  listed phones, and never for fewer than the minimum. Guessing the seed was left aside.
- No mask was repeated across 1,005 seeds, including negative ones and the largest. Loss, duplicates,
  dropouts and outages each came as often as asked, at 1, 50, 99 and 100 percent.
- Size. A trace of 100,000 phones with late collectors took 3 s and 1.2 GB. 50,000 `--counts`,
  50,000 `--cut` or 1,000 `--down` options took about a second at most, and 20,000 rounds with
  `--delay 1000000` took 6 s.
- Filling memory gradually, under limits of 2 and 4 GB. It exits with 102, and the finished rounds
  are printed whole. Filling the whole machine's memory still wasn't tried.
- About 35 more odd command lines. None panicked.

### For the owner to decide
1. **A count with a thousands comma is read as two phones, though totals are printed that way.**
   `--counts 1,200,45` publishes 246 minutes from 3 of 3 phones. If 1,200 and 45 were meant, the round
   is below the minimum. Leading zeros pass too, so `--counts 1,000,000` publishes 1 minute.
2. **If an option that takes one value is given twice, the last wins without a warning.** So
   `--counts 30,45,7 --minimum 5 --minimum 2` publishes a total for three phones. Many commands work
   this way, but here a second `--down` for one collector is refused.
