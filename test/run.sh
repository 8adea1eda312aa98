#!/bin/sh
# Plays the built program, $PROGRAM. It runs in an empty folder.
set -eu

expect_text() {
  grep -qF -- "$1" out || { echo "expected '$1', but got: $(tail -n 40 out)"; exit 1; }
}

printf 'swap; play\n\377\376\nquit\n' | "$PROGRAM" > out
expect_text '2          play'
expect_text "The jukebox doesn't know"
expect_text 'Get home safe.'
