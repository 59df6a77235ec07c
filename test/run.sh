#!/bin/sh
# Tests the output and exit codes of the built program, $PROGRAM. It runs in an empty folder.
set -eu

"$PROGRAM" --help > out
grep -q usage out

"$PROGRAM" > out
grep -qx '5 rounds: 5 published, 0 abandoned' out

code=0
"$PROGRAM" --minimum 1 > out 2> err || code=$?
test "$code" = 2
test ! -s out

"$PROGRAM" --phones 100000 --rounds 1 --loss 5 --duplicates 5 --delay 4 --dropouts 10 > out
grep -qx '1 round: 1 published, 0 abandoned' out

# About as many of the largest count as fit in one argument.
counts=$(yes 999999999 | head -n 10000 | paste -sd , -)
"$PROGRAM" --counts "$counts" --collectors 5 --cut p7:c5 > out
grep -qx 'Round 1: 9,998,999,990,001 minutes from 9,999 of 10,000 phones' out
grep -qx '  contributors: phones 1-6, 8-10000' out

# One phone in ten is cut off. This takes a few seconds at most, as it does with no cuts.
timeout 30 "$PROGRAM" --phones 300000 --rounds 1 $(seq -f '--cut=p%g:c2' 30000) > out
grep -qx '  contributors: phones 30001-300000' out

# The same counts and a large round, with a quorum and three of the most collectors lost.
lost='--collectors 7 --quorum 4 --down c2:0-100 --down c4:50-100 --down c6:0-45'
"$PROGRAM" --counts "$counts" $lost --cut p7:c5 > out
grep -qx 'Round 1: 9,998,999,990,001 minutes from 9,999 of 10,000 phones' out
grep -qx '  panel: collectors 1, 3-5, 7' out

timeout 30 "$PROGRAM" --phones 100000 --rounds 1 $lost > out
grep -qx '  contributors: phones 1-100000' out
grep -qx '  left out: collector 6 had a short roster, with 0 of 100,000 phones' out

# A large round that needs a late collector. Of the two that come, one has missed the last phone.
late='--collectors 5 --quorum 3 --down c2:50-100 --down c4:30-70 --down c5:30-70 --cut p100000:c4'
timeout 30 "$PROGRAM" --phones 100000 --rounds 1 $late > out
grep -qx '  contributors: phones 1-100000' out
grep -qx '  panel: collectors 1-3, 5' out
grep -qx '  left out: collector 4 came late, and lacked phone 100000' out
