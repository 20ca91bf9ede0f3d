#!/bin/sh
# Runs long logs and huge piles through the built program, $PROGRAM. Each takes a second or two, and
# would take many minutes if a change of contact cost a walk of its whole pile.
set -eu
. "$(dirname "$0")/helpers.sh"
time_limit=60

# A barrel rattles against a row of 100,000 crates, for 200,000 frames.
write_log '
  print "0 fixed floor\n0 begin barrel c0\n0 sleep c0"
  for (i = 1; i < 100000; i++) print "0 begin c" i " c" i - 1 "\n0 begin floor c" i "\n0 sleep c" i
  for (f = 1; f < 200000; f += 2) {
    print f " end barrel c0\n" f " wake c0\n" f + 1 " begin barrel c0\n" f + 1 " sleep c0"
  }'
check 'a rattling barrel' 1 --groups log
expect_text out 'barrel stayed awake  100,000 wakes in 100,000 chains'

# One push topples 100,000 dominoes, one in each frame, and then they are all cleared away.
write_log '
  for (i = 1; i <= 100000; i++) print "0 begin d" i " d" i - 1 "\n0 sleep d" i
  print "1 push d0"
  for (i = 1; i <= 100000; i++) print i " wake d" i
  for (i = 1; i <= 100000; i++) print "100001 remove d" i "\n100001 end d" i " d" i - 1'
check 'dominoes' 0 --groups log
expect_text out 'd0 was pushed  100,000 wakes in 1 chain'

# A raft carries 100,000 crates, and loses one in each frame. It never sleeps, and has no excuse.
write_log '
  for (i = 0; i < 100000; i++) print "0 begin raft c" i "\n0 sleep c" i
  for (i = 0; i < 100000; i++) print i + 1 " end raft c" i'
check 'a raft' 1 --groups log
expect_text out 'when raft and c99999 parted'
grep -q 'frames 0-100000, group 200001, still going: raft$' out

# A deck is removed from under a layer of 100,000 crates, which landed on it in no special order.
write_log '
  for (i = 1; i < 100000; i++) print "0 begin c" i " c" i - 1
  for (i = 400; i < 100000; i++) print "0 begin c" i " c" i - 400
  for (i = 0; i < 100000; i++) print "1 begin deck c" i * 38197 % 100000
  print "5 remove deck"
  for (i = 0; i < 100000; i++) print "5 end deck c" i'
check 'a deck' 0 --groups log
expect_text out 'No jitter'

# One push of a lift, or of a raft that stays asleep, wakes 100,000 crates over 100 frames.
for lift in fixed sleep; do
  write_log '
    print "0 '$lift' lift"
    for (i = 0; i < 100000; i++) print "0 begin lift c" i "\n0 sleep c" i
    print "1 push lift"
    for (i = 0; i < 100000; i++) print 1 + int(i / 1000) " wake c" i'
  check "a lift ($lift)" 0 --groups log
  expect_text out 'lift was pushed  100,000 wakes in 1 chain'
done

# 100,000 balls are dropped and bounce, and then all wake as they are removed.
write_log '
  print "0 fixed floor"
  for (i = 0; i < 100000; i++) {
    print i " moving b" i
    for (k = 0; k < 5; k++) print i " begin b" i " floor\n" i " end b" i " floor"
    print i " sleep b" i
  }
  for (i = 0; i < 100000; i++) print "200000 wake b" i "\n200000 remove b" i'
check 'bouncing balls' 0 --groups log
expect_text out 'No jitter'

row='for (i = 1; i < 100000; i++) print "0 begin c" i - 1 " c" i'

# A row of 100,000 crates is pushed at both ends. Then a row beside it wakes, and is a shorter way.
write_log "$row"'
  for (i = 0; i < 50000; i++) print "0 begin s" i " c" 2 * i "\n0 sleep s" i
  for (i = 1; i < 50000; i++) print "0 begin s" i - 1 " s" i
  print "0 begin s49999 c99999\n1 push c0\n1 push c99999"
  for (i = 0; i < 50000; i++) print "2 wake s" i * 38197 % 50000'
check 'a shorter way' 0 --groups log
expect_text out 'c99999 was pushed  25,000 wakes in 1 chain'

# A barrel rattles against a row of 100,000 crates that never sleep.
write_log "$row"'
  for (f = 1; f < 200000; f += 2) print f " begin barrel c0\n" f + 1 " end barrel c0"'
check 'a row that never sleeps' 1 --groups log
expect_text out 'busiest contact: c0 and barrel, 199,999 changes'
grep -q 'frames 0-200000, group 1, still going: c0, c1, .*, c99999$' out

# A ball disturbs that row in every frame, and then it's left alone.
rain='for (f = 1; f <= 100000; f++) {
  print f " moving b\n" f " begin b c0\n" f " end b c0\n" f " remove b"
}'
write_log "$row; $rain"'; print "100601 tick"'
check 'a row in the rain' 1 --groups log
expect_text out 'frames 100000-100601, group 1, still going: c0, c1,'

# The row is asleep but for one crate, whose every spell is long.
write_log "$row"'
  for (i = 1; i < 100000; i++) print "0 sleep c" i
  '"$rain"
check 'one crate awake in the rain' 1 --groups --awake-frames 0 --settle-frames 0 log
expect_text out 'frames 99999-100000, group 1, stopped: c0'

# In every frame, a jar that has long been awake joins the row as it's disturbed.
write_log "$row"'
  for (i = 1; i <= 100000; i++) print "0 moving j" i
  for (f = 1; f <= 100000; f++) print f " begin c0 j" f "\n" f " moving b" f "\n" f " begin c0 b" f'
check 'jars that join a row' 1 --groups log
expect_text out 'frames 0-100000, group 1, stopped: j100000'

# Each of 100,000 barrels taps its own sleeping crate twice, and a cart is pushed 200,000 times.
write_log '
  for (i = 0; i < 100000; i++) print "0 sleep c" i
  for (f = 1; f <= 200000; f++) {
    i = f % 100000
    print f " begin b" i " c" i "\n" f " wake c" i "\n" f " end b" i " c" i "\n" f " sleep c" i
    print f " push cart\n" f " wake cart\n" f " sleep cart"
  }'
check 'repeated taps' 1 --groups --repeat-chains 2 --awake-frames 200000 log
expect_text out 'b99999 hit something  2 wakes in 2 chains'
grep -A 2 '^Other wakes:' out | tr -d '\n' |
  grep -qx 'Other wakes:  cart was pushed  200,000 wakes in 200,000 chains  frames 1-200000'
