# Reviews

## 2027-01-08, at 4fa3040 (`--repeat-chains`)
**No bug found.**

### What I tried
- 40,000 random logs against a separate model of README.md's and NOTES.md's rules, with reused
  names, contradictory lines and thresholds down to 0. They agreed on the groups, each wake's cause
  and the frame of its chain, flicker, stale contacts, awake piles and the exit code. That model
  doesn't say which of several objects is blamed, or how groups are numbered.
- On the same logs, `--repeat-chains` moved just the right rows (in 524 of them) and left the other
  sections alone, and `--until` matched a log that was cut at that frame.
- A byte order mark, CR LF, names in other scripts or starting with `#`, a 50 MB line, the largest
  frame and thresholds, bad options, a log that's empty, cut short or given twice, the report piped
  back in, and a full disk.
- Hour-long logs of up to 1.3 million events, with rings, rafts, pooled names and pushed floors.
  README.md's times for busy piles are about right.

### For the owner to decide
Each of these follows the written rules, so none is counted as a bug. I saw each one. In the logs
below, `;` stands for a new line.

**Ordinary play exits with 1, and README.md's Limits don't say so:**
1. A dropped ball lands twice on a crate that sleeps in between. The second landing is "ball stayed
   awake", since the two were apart for less than the settling time.
   `0 sleep crate; 0 moving ball; 30 begin ball crate; 30 wake crate; 31 end ball crate;
   70 sleep crate; 110 begin ball crate; 110 wake crate`
2. A pushed trapdoor drops a crate, whose wake is logged a frame late: "crate woke by itself". The
   Limits name this for removals and hits, but SPEC.md says that a push is never jitter.
   `0 fixed door; 0 begin door crate; 1 sleep crate; 50 push door; 50 end door crate; 51 wake crate`
3. With `--repeat-chains 2`, a ball that's bowled twice, and reaches the pin 150 frames after each
   `push`, is under Jitter as "ball hit something". The push has worn off by then. This bears on
   the open question in NOTES.md.
4. A bullet's `remove` is logged before its hit, in the same frame: "crate woke by itself".
   `0 sleep crate; 40 moving bullet; 50 remove bullet; 50 begin bullet crate; 50 wake crate;
   50 end bullet crate`
5. New scenery wakes a sleeper, or a new object's wake is a frame late. Both "woke by itself".
   `0 sleep crate; 50 fixed wall; 50 begin wall crate; 50 wake crate` and
   `50 moving ball; 51 wake ball`
6. A reused name's `begin` is logged just before its `moving`, which a new name may do. The contact
   is reported as stale.
   `0 fixed floor; 0 moving b; 5 remove b; 9 begin b floor; 9 moving b; 20 end b floor`

**Ordinary play exits with 1, as the Limits say:** a wake a frame after its support's removal, a hit
through an awake crate, a missing `sleep`, a reused name's `begin` before the old `end`, long
bouncing, a fan, and an object that keeps tapping.

**Trouble exits with 0:**
1. A barrel's contact with the floor changes in every frame for a minute, while a player who touches
   it is pushed every 100 frames. There's no flicker and no awake pile. The Limits name only the pile.
2. An empty log, as from a game that crashed at once, gives "There are no events."
3. A name that's reused with no `moving` line has its wakes listed only under "Ignored lines".
   `0 moving b; 5 remove b; 10 wake b; 20 sleep b; 30 wake b`
4. If each point of a contact is logged, one that's left open isn't stale.
   `0 begin a b; 0 begin a b; 5 end a b; 9 remove a`

**Smaller things:**
- A last line that's cut inside a name is believed, so `wake crate12` can be reported for crate1.
- `--until 7` says "never ended" of a stale contact that ends in frame 9.
- A raft that carries 10,000 sleepers, and wakes in every other frame for an hour, takes 38 s. The
  Limits name merges, splits and pushes as slow, but not wakes.
- NOTES.md says that a contact isn't a hit if the two had been apart for no more than the settling
  time. It still is if their first touch was that recent, and after the sleep, which seems right:
  `0 sleep crate; 10 begin ball crate; 11 end ball crate; 100 begin ball crate; 100 wake crate`
