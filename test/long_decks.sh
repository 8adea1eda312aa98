#!/bin/sh
# Reading, editing and linking a deck take time in proportion to its size, whatever its labels.
# Each game here takes about a second, and would take minutes if the work grew with the square.
set -eu

count=400000

# Prints cards that have this shape. The first is `play`, so that the machine has little to do.
deck() {
  awk -v shape="$1" -v count=$count 'BEGIN {
    print "c0: play"
    for (i = 1; i < count; i++) {
      if (shape == "plain") print "swap"
      else if (shape == "labelled") print "c" i ": swap"
      else if (shape == "backward") print "c" i ": jump c" i - 1
      else if (shape == "to_the_end") print "jump end if gap"
      else print "c" i ": jump c" int(rand() * count)
    }
    print (shape == "repeated" ? "c0: play" : shape == "missing" ? "jump away" : "end: play")
  }'
}

every_command() {
  printf '%s\n' 'insert 2 left' 'replace 2 right' "move 2 $count" "remove $count" clear undo \
    cards run watch more
}

for shape in plain labelled backward to_the_end scattered repeated missing; do
  case $shape in
    repeated) expected='More than one card has the label c0.' ;;
    missing) expected='A card jumps to away, but no card has that label.' ;;
    *) expected='At step 1 the arm played an empty hand. Only hiss.' ;;
  esac

  # The cards come one to a line, and then all on one line.
  for between in '\n' ';'; do
    { deck $shape | tr '\n' "$between"; echo; every_command; } > in
    timeout 30 "$PROGRAM" < in > out || { echo "the $shape deck ended with $?"; exit 1; }

    # Both run and watch say this.
    [ "$(grep -cxF "$expected" out)" = 2 ] || { echo "$shape: $(tail -n 20 out)"; exit 1; }
  done
done
