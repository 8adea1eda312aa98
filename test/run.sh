#!/bin/sh
# Plays the built program, $PROGRAM. It runs in an empty folder.
set -eu

expect_text() {
  grep -qF -- "$1" out || { echo "expected '$1', but got: $(tail -n 40 out)"; exit 1; }
}

printf 'swap; play\n\377\376\nquit\n' | "$PROGRAM" > out
expect_text '2          play'
expect_text "The jukebox doesn't know"
expect_text 'Get home safe.'

# Input that can't be read.
status=0
"$PROGRAM" < . > out 2>&1 || status=$?
[ "$status" = 2 ] || { echo "expected exit code 2, but got $status"; exit 1; }

# Each answer arrives while the program is still waiting for the next line.
mkfifo to_game from_game
timeout 20 "$PROGRAM" < to_game > from_game &
exec 3> to_game 4< from_game
echo hint >&3
grep -q 'The bartender leans over' <&4
exec 3>&-
wait
