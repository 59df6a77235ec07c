# Totals without individual answers

A teaching model of private adding-up. Simulated phones report their total minutes played, over a
network that fails, and the analyst never receives one player's figure.

1. Each phone splits its count into random-looking shares that add up to it, one for each collector.
2. At tick 40 the collectors close, and swap rosters of the phones that reached them.
3. Each adds up its shares for the phones that are on every roster, unless those are too few.
4. At tick 100 the analyst adds up the collectors' sums, or abandons the round if it lacks one.

## Running it

Build it with `stet build`, which writes tmp/main. `--help` lists the options. There are no faults
unless you ask for them, and the same `--seed` repeats the same run.

    $ tmp/main --rounds 2 --minimum 5 --loss 20 --delay 4 --dropouts 30 --outages 20 --seed 3
    Round 1: 524 minutes from 5 of 8 phones
      contributors: phones 1-3, 5, 7
      excluded: phone 4 didn't reach collectors 2, 3
      excluded: phone 6 didn't reach collectors 2, 3
      excluded: phone 8 didn't reach collectors 2, 3
      dropped out: phones 4, 6-8
    Round 2: abandoned, below the minimum of 5: 4 of 8 phones reached every collector
      excluded: phone 1 didn't reach collectors 1-3
      excluded: phone 2 didn't reach collector 3
      excluded: phone 7 didn't reach collector 3
      excluded: phone 8 didn't reach collector 3
      dropped out: phones 1, 2, 5, 7, 8
      outage: collector 2, from tick 52 to 100
    2 rounds: 1 published, 1 abandoned

Phone 7 is counted in round 1, since its shares were all sent before it dropped out. You can also
choose the counts and the broken links. Add `--trace` to see each phone's shares and every message.

    $ tmp/main --counts 30,45,0,120 --cut p2:c3
    Round 1: 150 minutes from 3 of 4 phones
      contributors: phones 1, 3, 4
      excluded: phone 2 didn't reach collector 3
    1 round: 1 published, 0 abandoned

A round of a million phones takes 3 to 11 seconds, depending on the machine, and 600 MB. Memory
grows with phones times collectors, with the square of the collectors, and with the number of rounds
that `--delay` spans. So it runs out long before the largest numbers that the options accept.

## What's proved

These hold for any number of phones, collectors and rounds, however messages are lost, repeated,
reordered or held over to a later round, and whenever each node wakes.

- A published total is exactly the sum of what its listed contributors played. None is listed twice.
- No total is published, and no collector sends a sum, for a group below the minimum size.
- A collector never sends two different contributor lists, or two different sums, in one round.
- The contributors are just the phones from which every collector took a share. A collector takes
  one from every phone whose share for that round reaches it while it's up and hasn't closed, and it
  closes the first time that it wakes at or after the closing tick.
- The excluded phones are just the others, each with just the collectors that it missed.
- A round is only abandoned if the contributors are too few, or the analyst lacks a collector's
  verdict. In that second case, it names just the collectors that it hasn't heard from.
- A phone sends each collector only that collector's share. No other node sends a share, and the
  analyst is only sent verdicts.
- All of a phone's shares but the last are masks, and each mask is a separate draw from the seed's
  generator. No draw is used for two masks: not by one phone, by two phones or in two rounds.
- If any one of a phone's shares is withheld, the others fit every possible count equally well.
- Once the options are read, the command starts at most one simulation, with the minimum, phones,
  collectors, faults and seed that they give. Each result that it reports comes from that
  simulation, and is for that round's `--counts` if there are any.

## Where the proofs stop

- They begin after the command line has been read, and end before a result is put into words.
- They take the generator on trust. Separate draws only hide a count if they're evenly spread and
  unrelated, both to each other and to the invented counts.
- The proof that shares fit every count is about one phone's shares in one round. There's no proof
  of how much can be learned from those together with the collectors' sums.
- They don't say that any message is sent or arrives, so they'd allow every round to be abandoned.
- They take the simulator's word for the time, for when a collector is down, for which stream of the
  seed is the masks' own, and that it applies the faults that it was given.
- They don't rule out a panic. Indexes and arithmetic that aren't proved safe are checked at run
  time, and so is that a round has a count for each phone.

## What's only tested

- That retries get rounds through, and that every phone is counted if nothing is lost or very late.
- That nodes keep to the timetable, and that a round ends as a plain model says it should, given
  only its trace and outages.
- That the shares which any two of three collectors hold are evenly spread, that shares show no
  pattern across phones, rounds or seeds, and that they don't follow the invented counts.
- Reading the options and their defaults, and when and how often each fault happens.
- The words and numbers of the printed report and trace, and that the trace marks each share that
  came too late and each message from an earlier round.

## What the model leaves out

Nodes follow their rules, links are private, and a collector keeps its state through an outage.
Shares come from the seed, so they aren't really secret: the last collector could learn every count
by guessing it. Collectors who all collude learn every count too. A total also says something by
itself: one of 0 means that nobody played, and two rounds with the same counts but different
contributors give away the difference. Sums that reach the analyst late still add up to an abandoned
round's total, though never for a group below the minimum.

## The code

The nodes' rules are in src/phone.stet, src/collector.stet and src/analyst.stet. src/cluster.stet
joins them, deals their masks from src/masks.stet, and states what's proved of the whole.
src/simulation.stet runs that over the faults in src/network.stet and src/downtime.stet. The claims
at the top of src/main.stet tie the run to its options.
