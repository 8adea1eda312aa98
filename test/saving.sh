#!/bin/sh
# Saves with the built program, $PROGRAM, on a real disk, with real locks and real kills.
set -eu

complain() { echo "$1"; exit 1; }

# A sitting that saves without a pause keeps others out, by any name, until it's killed. The file
# then has at least as many cards as were answered.
ln -s bar.txt link.txt
for signal in KILL TERM KILL HUP KILL; do
  rm -f bar.txt
  : > out
  yes swap | head -n 100000 | "$PROGRAM" --save link.txt > out &
  sitting=$!
  timeout 20 sh -c 'until grep -q "1  *swap" out; do sleep 0.01; done'
  for name in bar.txt link.txt ./bar.txt "$PWD/bar.txt"; do
    "$PROGRAM" --save "$name" < /dev/null > second 2>&1 || true
    grep -q 'another sitting is using it' second || { kill $sitting; complain "$(head second)"; }
  done

  kill -$signal $sitting
  wait 2> /dev/null
  "$PROGRAM" --save bar.txt < /dev/null > back
  [ "$(grep -c '  swap$' back)" -ge "$(grep -c '  swap$' out)" ] || complain "$signal lost a card"
done

# The cards are safe during a run that takes half a minute.
slow='a: jump c unless first; b: jump e if sadder; c: left; d: jump a if sadder; e: swap; '\
'jump g unless sadder; g: jump d if last; right; swap; jump b unless first'
printf '%s\nrun\n' "$slow" | timeout -s INT 3 "$PROGRAM" --save slow.txt > out || true
grep -qxF "1 cards $slow" slow.txt || complain "Ctrl-C lost the cards"

# They fail on the first rack, so as a saved solution they're refused without that wait.
look='jump look; on: right; look: jump on unless last; swap; play'
printf 'seed 1959\nrequest 1\n1 solution %s\n1 solution %s\n' "$look" "$slow" | tee typed > wrong.txt
code=0
echo cards | timeout 10 "$PROGRAM" --save wrong.txt > out 2> errors || code=$?
[ $code = 2 ] && [ ! -s out ] || complain "the wrong solution ended with $code"
grep -qF "line 4: those cards don't solve that request" errors || complain "$(cat errors)"
cmp -s typed wrong.txt || complain "the refused file was changed"

# A very long solution is saved, judged afresh and recalled.
{
  printf 'jump look; on: right; look: jump on unless last; swap; play'
  awk 'BEGIN { for (i = 0; i < 400000; i++) printf "; c%d: jump c%d", i, i }'
  printf '\nrun\nclear\n'
} | timeout 30 "$PROGRAM" --save long.txt > out
printf 'recall fastest\nrequests\n' | timeout 30 "$PROGRAM" --save long.txt > out
grep -qF 'Best: 400005 cards, 5,924 steps' out || complain "$(tail -n 20 out)"
[ "$(grep -c 'c399999: jump c399999$' long.txt)" = 2 ] || complain "the long deck wasn't saved"

# It comes along to a new seed.
printf 'seed 7\nrequests\n' | timeout 30 "$PROGRAM" --save long.txt > out
grep -qF 'Best: 400005 cards, 5,852 steps' out || complain "$(tail -n 20 out)"
[ "$(head -n 1 long.txt)" = 'seed 7' ] || complain "the new seed wasn't saved"

# Very many comments are kept, and many solutions that aren't the best are added to them.
{
  printf 'seed 1959\nrequest 2\n1 solution %s\n' "$look"
  awk 'BEGIN { for (i = 0; i < 1000000; i++) print "# note " i }'
  awk -v look="$look" 'BEGIN { for (i = 0; i < 10000; i++) print "# 1 solution " look "; c" i ": play" }'
} > expected
sed 's/^request 2/request 1/; s/^# 1 solution/1 solution/' expected > many.txt
echo 'request 2' | timeout 30 "$PROGRAM" --save many.txt > out
cmp -s expected many.txt || complain "the comments weren't all kept"
