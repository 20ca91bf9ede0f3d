#!/bin/sh
# Takes piles of 50,000 crates apart in one frame, through the built program, $PROGRAM. That has to
# be quick whatever the pile's shape, and whatever the order of the log. Each case takes a second or
# two, and would take many minutes if each lost contact cost a walk of the pile.
set -eu

for shape in row ring layer tree; do
  for loss in deck contacts crates; do
    awk -v shape="$shape" -v loss="$loss" '
      function touch(a, b) {
        print "0 begin " a " " b
        if (a == "deck" || loss != "deck") ends[count++] = a " " b
      }

      function shuffle(items, size,   i, j, item) {
        for (i = 1; i < size; i++) {
          j = int(rand() * (i + 1)) % (i + 1)
          item = items[i]; items[i] = items[j]; items[j] = item
        }
      }

      BEGIN {
        srand(1)
        n = 50000
        for (i = 1; i < n; i++) touch("c" i, "c" (shape == "tree" ? int((i - 1) / 2) : i - 1))
        if (shape == "ring") touch("c0", "c" n - 1)
        if (shape == "layer") for (i = 250; i < n; i++) touch("c" i, "c" i - 250)
        for (i = 0; i < n; i++) crates[i] = "c" i
        shuffle(crates, n)
        for (i = 0; i < n; i++) touch("deck", crates[i])
        shuffle(crates, n)
        shuffle(ends, count)
        if (loss != "contacts") print "1 remove deck"
        if (loss == "crates") for (i = 0; i < n; i++) print "1 remove " crates[i]
        for (i = 0; i < count; i++) print "1 end " ends[i]
      }' > log

    case $loss in
      deck) expected=1 ;;
      contacts) expected=50001 ;;
      crates) expected=0 ;;
    esac

    timeout 30 "$PROGRAM" --groups log > out || { echo "$shape, losing its $loss: exit $?"; exit 1; }
    groups=$(awk '/^  group / { count++ } END { print count + 0 }' out)
    if [ "$groups" != "$expected" ]; then
      echo "$shape, losing its $loss: expected $expected groups, but got $groups"
      exit 1
    fi
  done
done

# Usage: check NAME EXPECTED_GROUPS AWK_THAT_PRINTS_THE_LOG
check() {
  awk "BEGIN { $3 }" > log
  timeout 10 "$PROGRAM" --groups log > out || { echo "$1: exit $?"; exit 1; }
  groups=$(grep -c '^  group ' out || true)
  [ "$groups" = "$2" ] || { echo "$1: expected $2 groups, but got $groups"; exit 1; }
}

load='for (i = 0; i < 50000; i++) print "0 begin tray c" i "\n0 begin lid c" i'

check 'lifting a lid' 2 "$load"'
  for (i = 0; i < 50000; i++) print "1 end lid c" i'

check 'taking a load away' 0 "$load"'
  for (i = 0; i < 50000; i++) print "1 end tray c" i "\n1 end lid c" i "\n1 remove c" i
  print "1 remove lid\n1 remove tray"'

check 'parting two loaded trays' 2 '
  for (i = 0; i < 25000; i++) print "0 begin tray a" i "\n0 begin a" i " b" i "\n0 begin b" i " lid"
  for (i = 0; i < 25000; i++) print "1 end a" i " b" i'
