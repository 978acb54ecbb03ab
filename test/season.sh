#!/bin/sh
# Plays a whole season through the built program, $PROGRAM, with the apprentice doing the cutting.
set -e

week='buy star
buy rabbit
buy moon
mix
roll
fill
bake
mix
roll
fill
bake
sleep
mix
blend
fill
bake
reroll
fill
bake
market
buy swan'

for _ in 1 2 3 4 5 6; do echo "$week"; done > moves
"$PROGRAM" --seed 1 < moves > first
"$PROGRAM" --seed 1 < moves > again
"$PROGRAM" --seed 2 < moves > other

cmp first again
if cmp -s first other; then echo "two seeds gave the same season"; exit 1; fi
test "$(grep -c 'MARKET DAY' first)" = 6
grep -q 'The market awards you' first

# Eighteen batches of 48 squares all end up as cookies or trash.
grep '^Of 864 squares mixed' first | awk '{ total = $5 + $12 } END { exit total != 864 }'
