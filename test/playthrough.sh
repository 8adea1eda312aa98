#!/bin/sh
# Solves every request in the built program, $PROGRAM, with cards that aren't the house's.
set -eu

"$PROGRAM" --seed 7 > out <<'CARDS'
top: jump done if last; right; jump top; done: swap; play
run

request 2
top: jump done if waltz; right; jump top; done: swap; play
run

request 3
top: jump on unless sadder; swap; on: jump done if last; right; jump top; done: play
run

request 4
jump look; take: swap; on: jump done if last; right
look: jump on unless waltz; jump take if sadder; jump on; done: play
run

request 5
jump look; seek: right; look: jump seek unless waltz
on: right; jump skip unless sadder; swap; skip: jump on unless last; play
run

request 6
swap; on: right; jump skip unless sadder; swap; skip: jump on unless last
swap; back: left; jump pass unless sadder; swap; pass: jump back unless first; play
run

request 7
seek: jump after if waltz; skip: jump done if last; right; jump seek
keep: swap; after: jump done if last; right; jump seek unless sadder
jump keep if waltz; swap; jump skip; done: play
run

request 8
lift: swap; scan: jump found if last; right; jump scan unless sadder
back: left; jump back unless gap; swap; right; jump lift
found: jump here if gap; left; jump found; here: left; swap; play
run
CARDS

[ "$(grep -c '^Solved!' out)" = 8 ] || { cat out; exit 1; }
[ "$(tail -n 1 out)" = "That's every request. There isn't a dry eye in the place." ]

# The cards and steps of each solution, and then the house's.
scores=$(awk '/^  (You|The house) / { printf "%s/%s ", $(NF - 2), $(NF - 1) }' out)
[ "$scores" = "5/7,278 5/5,852 5/2,847 5/2,898 6/10,238 6/9,184 8/11,634 7/12,690 \
8/9,371 9/10,801 11/15,483 10/17,127 12/12,214 10/17,310 15/24,628 14/23,712 " ] ||
  { echo "the scores have changed: $scores"; exit 1; }
