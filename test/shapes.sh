#!/bin/sh
# Draws piles of about 40,000 objects, and takes each apart in one frame, through the built program,
# $PROGRAM. Each has to be quick, and to leave just the groups that the remaining contacts make.
#
# A pile is a few hubs, with many strands of crates between them. The strands range from single
# crates to long rows, and may touch the strand beside them, so the way round a lost contact may be
# wide or long.
set -eu
. "$(dirname "$0")/helpers.sh"
time_limit=10

for seed in $(seq 18); do
  awk -v seed="$seed" '
    function below(limit) { return int(rand() * limit) % limit }
    function touch(a, b) { print "0 begin " a " " b; one[count] = a; other[count++] = b }
    function root(a) { while (a in parent) { if (parent[a] in parent) parent[a] = parent[parent[a]]; a = parent[a] } return a }

    BEGIN {
      srand(seed)
      split("1 2 3 20 200 10000", lengths)
      size = lengths[1 + seed % 6]
      loss = int((seed - 1) / 6)
      hubs = 2 + below(3)
      rungs = below(2) * rand()
      share = 0.5 + rand() / 2
      count = objects = steps = 0
      for (i = 0; i < hubs; i++) { names[objects++] = "h" i; print "0 moving h" i }
      for (strand = 0; strand < 40000 / size; strand++) {
        first = below(hubs)
        last = "h" first
        for (i = 0; i < size; i++) {
          crate = names[objects++] = "c" strand "_" i
          touch(last, crate)
          if (strand > 0 && rand() < rungs) touch(crate, "c" strand - 1 "_" i)
          last = crate
        }

        touch(last, "h" (first + 1 + below(hubs - 1)) % hubs)
      }

      # It loses contacts, objects or both, in a shuffled order.
      for (i = 0; i < objects; i++) if (loss > 0 && rand() < share / loss) {
        gone[names[i]]
        step[steps++] = "remove " names[i]
      }

      for (i = 0; i < count; i++) {
        if (one[i] in gone || other[i] in gone || (loss != 1 && rand() < share)) {
          step[steps++] = "end " one[i] " " other[i]
        } else if (root(one[i]) != root(other[i])) {
          parent[root(one[i])] = root(other[i])
        }
      }

      while (steps > 0) { i = below(steps); print "1 " step[i]; step[i] = step[--steps] }

      # Each object that is left, with the first of its group in log order.
      printf "" > "expected"
      for (i = 0; i < objects; i++) if (!(names[i] in gone)) {
        top = root(names[i])
        if (!(top in leader)) leader[top] = names[i]
        print names[i], leader[top] > "expected"
      }
    }' > log

  check "seed $seed" 0 --groups log
  tr -d , < out | awk '/^  group / { for (i = 3; i <= NF; i++) print $i, $3 }' | sort > found
  sort expected | cmp -s - found || fail 'the groups are wrong'
done
