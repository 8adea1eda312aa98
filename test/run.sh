#!/bin/sh
# Plays the built program, $PROGRAM. It runs in an empty folder.
set -eu

expect_text() {
  grep -qF -- "$1" out || { echo "expected '$1', but got: $(tail -n 40 out)"; exit 1; }
}

printf 'swap; play\n\377\376\nquit\n' | "$PROGRAM" > out
expect_text '2          play'
expect_text "The jukebox doesn't know"
expect_text 'Get home safe.'

# Input that can't be read.
status=0
"$PROGRAM" < . > out 2>&1 || status=$?
[ "$status" = 2 ] || { echo "expected exit code 2, but got $status"; exit 1; }

# A very long deck, a card at a time.
{ yes swap | head -n 100000; printf 'undo\nrun\n'; } | "$PROGRAM" > out
expect_text 'Your 99,999 cards failed on 500 of 500 racks.'

# A very long deck in which every card jumps to the next.
awk 'BEGIN { for (i = 0; i < 400000; i++) print "c" i ": jump c" i + 1; print "c" i ": play" }' > deck
{ cat deck; echo watch; } | timeout 30 "$PROGRAM" > out || { echo "the labels took too long"; exit 1; }
expect_text "That's 40 of 400,001 steps."

# A loop that takes 1.8 million steps to repeat: ten passes of 180,051, which rotate the records.
{
  printf 'top: '
  yes 'swap;' | head -n 20001 | tr -d '\n'
  echo 'jump back if last; right; jump top; back: left; jump back unless first; jump top'
  echo 'watch 1 2 3 4 5 6 7 8 9'
} | "$PROGRAM" > out
expect_text "That's 40 of 1,800,510 steps."

# Each answer arrives while the program is still waiting for the next line.
mkfifo to_game from_game
timeout 20 "$PROGRAM" < to_game > from_game &
exec 3> to_game 4< from_game
echo hint >&3
grep -q 'The bartender leans over' <&4
exec 3>&-
wait
