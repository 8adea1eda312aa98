#!/bin/sh
# Plays the built program, $PROGRAM. It runs in an empty folder.
set -eu

expect_text() {
  grep -qF -- "$1" out || { echo "expected '$1', but got: $(tail -n 40 out)"; exit 1; }
}

printf 'swap; play\n\377\376\nquit\n' | "$PROGRAM" > out
expect_text '2          play'
expect_text "The jukebox doesn't know"
expect_text 'Get home safe.'

# A very long deck, a card at a time.
{ yes swap | head -n 100000; printf 'undo\nrun\n'; } | "$PROGRAM" > out
expect_text 'Your 99,999 cards failed on 500 of 500 racks.'
