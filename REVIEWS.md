# Reviews

## 2027-01-08, at 4fa3040 (`--repeat-chains`)
**No bug found.**

### What I tried
- 40,000 random logs against a separate model of README.md's and NOTES.md's rules, with reused
  names, contradictory lines and thresholds down to 0. They agreed on the groups, each wake's cause
  and the frame of its chain, flicker, stale contacts, awake piles and the exit code. That model
  doesn't say which of several objects is blamed, or how groups are numbered.
- On the same logs, `--repeat-chains` moved just the right rows (in 524 of them) and left the other
  sections alone, and `--until` matched a log that was cut at that frame.
- A byte order mark, CR LF, names in other scripts or starting with `#`, a 50 MB line, the largest
  frame and thresholds, bad options, a log that's empty, cut short or given twice, the report piped
  back in, and a full disk.
- Hour-long logs of up to 1.3 million events, with rings, rafts, pooled names and pushed floors.
  README.md's times for busy piles are about right.

### For the owner to decide
Each of these follows the written rules, so none is counted as a bug. I saw each one. In the logs
below, `;` stands for a new line.

**Ordinary play exits with 1, and README.md's Limits don't say so:**
1. A dropped ball lands twice on a crate that sleeps in between. The second landing is "ball stayed
   awake", since the two were apart for less than the settling time.
   `0 sleep crate; 0 moving ball; 30 begin ball crate; 30 wake crate; 31 end ball crate;
   70 sleep crate; 110 begin ball crate; 110 wake crate`
2. A pushed trapdoor drops a crate, whose wake is logged a frame late: "crate woke by itself". The
   Limits name this for removals and hits, but SPEC.md says that a push is never jitter.
   `0 fixed door; 0 begin door crate; 1 sleep crate; 50 push door; 50 end door crate; 51 wake crate`
3. With `--repeat-chains 2`, a ball that's bowled twice, and reaches the pin 150 frames after each
   `push`, is under Jitter as "ball hit something". The push has worn off by then. This bears on
   the open question in NOTES.md.
4. A bullet's `remove` is logged before its hit, in the same frame: "crate woke by itself".
   `0 sleep crate; 40 moving bullet; 50 remove bullet; 50 begin bullet crate; 50 wake crate;
   50 end bullet crate`
5. New scenery wakes a sleeper, or a new object's wake is a frame late. Both "woke by itself".
   `0 sleep crate; 50 fixed wall; 50 begin wall crate; 50 wake crate` and
   `50 moving ball; 51 wake ball`
6. A reused name's `begin` is logged just before its `moving`, which a new name may do. The contact
   is reported as stale.
   `0 fixed floor; 0 moving b; 5 remove b; 9 begin b floor; 9 moving b; 20 end b floor`

**Ordinary play exits with 1, as the Limits say:** a wake a frame after its support's removal, a hit
through an awake crate, a missing `sleep`, a reused name's `begin` before the old `end`, long
bouncing, a fan, and an object that keeps tapping.

**Trouble exits with 0:**
1. A barrel's contact with the floor changes in every frame for a minute, while a player who touches
   it is pushed every 100 frames. There's no flicker and no awake pile. The Limits name only the pile.
2. An empty log, as from a game that crashed at once, gives "There are no events."
3. A name that's reused with no `moving` line has its wakes listed only under "Ignored lines".
   `0 moving b; 5 remove b; 10 wake b; 20 sleep b; 30 wake b`
4. If each point of a contact is logged, one that's left open isn't stale.
   `0 begin a b; 0 begin a b; 5 end a b; 9 remove a`

**Smaller things:**
- A last line that's cut inside a name is believed, so `wake crate12` can be reported for crate1.
- `--until 7` says "never ended" of a stale contact that ends in frame 9.
- A raft that carries 10,000 sleepers, and wakes in every other frame for an hour, takes 38 s. The
  Limits name merges, splits and pushes as slow, but not wakes.
- NOTES.md says that a contact isn't a hit if the two had been apart for no more than the settling
  time. It still is if their first touch was that recent, and after the sleep, which seems right:
  `0 sleep crate; 10 begin ball crate; 11 end ball crate; 100 begin ball crate; 100 wake crate`

## 2027-01-08, at 5428567 (a second look)
**Three bugs: one slow case, and two small ones in which object is blamed.** None changes whether a
wake's cause is jitter. In the logs below, `;` stands for a new line.

### Bugs, worst first
**1. Lifting a lid off a big load takes minutes.** Loose crates lie on a moving tray, a lid touches
them all, and it comes off in one frame:

    awk 'BEGIN { n = 100000
      for (i = 0; i < n; i++) print "0 begin tray c" i "\n0 begin lid c" i
      for (i = 0; i < n; i++) print "1 end lid c" i }' | tmp/main

- Right: a second or so. README.md allows a walk of the smaller pile for each split, and here there's
  one split, of one object. test/teardown.sh says that taking a pile apart in one frame "has to be
  quick whatever the pile's shape". The same log takes 0.3 s if the tray is fixed, or if the lid is
  removed.
- Seen: 247 s. It's 53 s for 50,000 crates, 2 s for 10,000 and 0.03 s for 1,000, so only very large
  piles suffer.
- Unloading that scene is as slow. With 50,000 crates, ending each one's contacts and removing it,
  and then removing the lid and the tray, all in frame 1, takes 61 s.
- Pulling two loaded trays apart is worse. It takes 13 s for 10,000 pairs, and 81 s for 25,000:

      awk 'BEGIN { n = 25000
        for (i = 0; i < n; i++) print "0 begin tray a" i "\n0 begin a" i " b" i "\n0 begin b" i " lid"
        for (i = 0; i < n; i++) print "1 end a" i " b" i }' | tmp/main

**2. Of two pushes in one frame, the farther is blamed if the wake comes in a later frame.**
`0 begin cart a; 0 begin a jar; 0 begin keg jar; 1 sleep jar; 5 push cart; 5 push keg; 6 wake jar`
- Right: "keg was pushed", and "keg woke jar". NOTES.md says "the latest is blamed, and then the
  nearest". The keg touches the jar, and the cart is two contacts away.
- Seen: "cart was pushed", and "a woke jar". The keg isn't in the report. With `5 wake jar`, the keg
  is blamed. With a longer row from the cart to the jar, it's still the cart, unless the keg's
  `begin` is logged first.

**3. An object that wakes as it's removed gives way to a neighbor's removal, where NOTES.md says that
it doesn't.**
`0 fixed shelf; 0 begin shelf box; 0 begin box jar; 1 sleep box; 1 sleep jar; 50 wake box;
50 wake jar; 50 end shelf box; 50 end box jar; 50 remove box; 50 remove shelf`
- Right, by NOTES.md: "box was removed", with "box woke" and "box woke jar". The box's own wake heads
  the chain, and gives way only "if nothing that it touched wakes too". Here the jar does.
- Seen: "shelf was removed", with "shelf woke box" and "box woke jar". That answer is sensible too,
  so the owner may prefer it to the written rule.

### For the owner to decide
These follow the written rules, and README.md's Limits don't name them.
- With `--repeat-chains`, one throw can be jitter. A ball that rolls once through three pins makes
  three chains, so with `--repeat-chains 3` it exits with 1. The ticket says "once is an accident".
  `0 moving ball; 0 sleep p1; 0 sleep p2; 0 sleep p3; 30 begin ball p1; 30 wake p1;
  33 begin ball p2; 33 wake p2; 36 begin ball p3; 36 wake p3`
  So does a single hit on two pins, with `--repeat-chains 2`, if their wakes are a frame apart.
- `--until 100` refuses a log whose first line after that frame is cut short, as by a crash:
  `0 begin a b; 100 sleep a; 101 beg`
- A log whose lines end in CR alone, and that starts with a comment, is all one comment. It gives
  "There are no events.", and exits with 0.

### What I tried
- What the last review's model left out. I read the code against NOTES.md's rules on which object is
  blamed, and tried the doubtful cases by hand.
- 20,000 random logs with reused names, against a separate model of what's tested only by examples:
  the merges and their sizes, that no group number is used again, the final groups, each stale row's
  names and frames, the ignored lines and the summary's counts. There was no difference. That model
  doesn't check a split's sizes, or which part keeps its number.
- Other large logs, which each took under 6 s: a wall of 40,000 removed brick by brick, a churning
  pit of 2,500, an hour of contacts that never end, and an hour of pushes on a ship with 5,000
  sleepers.
- A log through a link and a slow named pipe, a folder, closed input and output, UTF-16, gzip, and
  names with joiners, odd spaces or 400 characters.
