#!/bin/sh
# Takes piles of 50,000 crates apart in one frame, through the built program, $PROGRAM. That has to
# be quick whatever the pile's shape, and whatever the order of the log. Each case takes a second or
# two, and would take many minutes if each lost contact cost a walk of the pile.
set -eu
. "$(dirname "$0")/helpers.sh"
time_limit=30

# Usage: expect_groups COUNT
expect_groups() {
  groups=$(grep -c '^  group ' out || true)
  [ "$groups" = "$1" ] || fail "expected $1 groups, but got $groups"
}

for shape in row ring layer tree; do
  for loss in deck contacts crates; do
    awk -v shape="$shape" -v loss="$loss" '
      function touch(a, b) {
        print "0 begin " a " " b
        if (a == "deck" || loss != "deck") ends[count++] = a " " b
      }

      function shuffle(items, size,   i, j, item) {
        for (i = 1; i < size; i++) {
          j = int(rand() * (i + 1)) % (i + 1)
          item = items[i]; items[i] = items[j]; items[j] = item
        }
      }

      BEGIN {
        srand(1)
        n = 50000
        for (i = 1; i < n; i++) touch("c" i, "c" (shape == "tree" ? int((i - 1) / 2) : i - 1))
        if (shape == "ring") touch("c0", "c" n - 1)
        if (shape == "layer") for (i = 250; i < n; i++) touch("c" i, "c" i - 250)
        for (i = 0; i < n; i++) crates[i] = "c" i
        shuffle(crates, n)
        for (i = 0; i < n; i++) touch("deck", crates[i])
        shuffle(crates, n)
        shuffle(ends, count)
        if (loss != "contacts") print "1 remove deck"
        if (loss == "crates") for (i = 0; i < n; i++) print "1 remove " crates[i]
        for (i = 0; i < count; i++) print "1 end " ends[i]
      }' > log

    check "$shape, losing its $loss" 0 --groups log
    case $loss in
      deck) expect_groups 1 ;;
      contacts) expect_groups 50001 ;;
      crates) expect_groups 0 ;;
    esac
  done
done

time_limit=10
load='for (i = 0; i < 50000; i++) print "0 begin tray c" i "\n0 begin lid c" i'

write_log "$load"'
  for (i = 0; i < 50000; i++) print "1 end lid c" i'
check 'lifting a lid' 0 --groups log
expect_groups 2

write_log "$load"'
  for (i = 0; i < 50000; i++) print "1 end tray c" i "\n1 end lid c" i "\n1 remove c" i
  print "1 remove lid\n1 remove tray"'
check 'taking a load away' 0 --groups log
expect_groups 0

write_log '
  for (i = 0; i < 25000; i++) print "0 begin tray a" i "\n0 begin a" i " b" i "\n0 begin b" i " lid"
  for (i = 0; i < 25000; i++) print "1 end a" i " b" i'
check 'parting two loaded trays' 0 --groups log
expect_groups 2
