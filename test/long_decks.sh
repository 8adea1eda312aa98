#!/bin/sh
# Reading, editing and linking a deck take time in proportion to its size, whatever its labels.
# Each game here takes about a second, and would take minutes if the work grew with the square.
set -eu

count=400000

# Expects this many lines of the output to be exactly this text.
expect_lines() {
  [ "$(grep -cxF -- "$2" out)" = "$1" ] || { echo "expected $1 of '$2': $(tail -n 40 out)"; return 1; }
}

# Prints cards that have this shape. The first is `play`, so that the machine has little to do.
deck() {
  awk -v shape="$1" -v count=$count 'BEGIN {
    print "c0: play"
    for (i = 1; i < count; i++) {
      if (shape == "plain") print "swap"
      else if (shape == "labelled") print "c" i ": swap"
      else if (shape == "backward") print "c" i ": jump c" i - 1
      else if (shape == "to_the_end") print "jump end if gap"
      else print "c" i ": jump c" int(rand() * count)
    }
    print (shape == "repeated" ? "c0: play" : shape == "missing" ? "jump away" : "end: play")
  }'
}

every_command() {
  printf '%s\n' 'insert 2 left' 'replace 2 right' "move 2 $count" "remove $count" clear undo \
    cards run watch more
}

for shape in plain labelled backward to_the_end scattered repeated missing; do
  case $shape in
    repeated) expected='More than one card has the label c0.' ;;
    missing) expected='A card jumps to away, but no card has that label.' ;;
    *) expected='At step 1 the arm played an empty hand. Only hiss.' ;;
  esac

  # The cards come one to a line, and then all on one line.
  for between in '\n' ';'; do
    { deck $shape | tr '\n' "$between"; echo; every_command; } > in
    timeout 30 "$PROGRAM" < in > out || { echo "the $shape deck ended with $?"; exit 1; }

    # Both run and watch say this.
    expect_lines 2 "$expected" || { echo "that was the $shape deck"; exit 1; }
  done
done

# A very long deck, a card at a time.
{ yes swap | head -n 100000; printf 'undo\nrun\n'; } | "$PROGRAM" > out
expect_lines 1 'Not yet. Your 99,999 cards failed on 500 of 500 racks.'

# A very long deck in which every card jumps to the next.
awk 'BEGIN { for (i = 0; i < 400000; i++) print "c" i ": jump c" i + 1; print "c" i ": play" }' > deck
{ cat deck; echo watch; } | timeout 30 "$PROGRAM" > out || { echo "the labels took too long"; exit 1; }
expect_lines 1 "That's 40 of 400,001 steps. Type \`more\` to go on."

# A loop that takes 1.8 million steps to repeat: ten passes of 180,051, which rotate the records.
{
  printf 'top: '
  yes 'swap;' | head -n 20001 | tr -d '\n'
  echo 'jump back if last; right; jump top; back: left; jump back unless first; jump top'
  echo 'watch 1 2 3 4 5 6 7 8 9'
} | "$PROGRAM" > out
expect_lines 1 "That's 40 of 1,800,510 steps. Type \`more\` to go on."
