# settle

A game's physics engine saves work by putting motionless objects to sleep, but one trembling barrel
can keep waking a whole room. settle is a command that finds the barrel. You give it a log of your
engine's contacts, pushes, sleeps and wakes. It follows the groups of touching objects as they merge
and split, and traces each wake back to its cause. It reports four kinds of problem:
- **Jitter** is waking that no push, hit, removal or new object explains.
- **A pile that stayed awake** went too long without sleeping, though nothing disturbed it.
- **Flicker** is a contact that keeps beginning and ending.
- **A stale contact** is one that outlived its object.

The main rules are proved, and the rest are tested. [What's proved](#whats-proved) and
[What's only tested](#whats-only-tested) say which are which.

## Running it
From the top of the project, build the command and run it on the example log:

    stet build -o tmp/settle
    tmp/settle examples/cellar.log

That prints:

    49 events in frames 0-240, with 7 moving objects and 2 fixed.

    Jitter:
      barrel stayed awake  6 wakes in 2 chains  frames 60-180

    Flickering contacts:
      floor and barrel  13 changes  frames 0-240  still going

    Contacts that outlived their objects:
      shelf and jar  began in frame 0  shelf removed in frame 200  never ended

    Other wakes:
      cart was pushed    2 wakes in 1 chain  frame 100
      shelf was removed  1 wake in 1 chain   frame 200

    Chains of waking:
      frame 60: barrel stayed awake
        frame 60, group 1: barrel woke crate1
        frame 60, group 1: crate1 woke crate2
        frame 61, group 1: crate2 woke crate3
      frame 100: cart was pushed
        frame 100, group 5: cart woke
        frame 112, group 5: cart woke keg
      frame 180: barrel stayed awake
        frame 180, group 1: barrel woke crate1
        frame 180, group 1: crate1 woke crate2
        frame 181, group 1: crate2 woke crate3
      frame 200: shelf was removed
        frame 200, group 7: shelf woke jar

The barrel is at fault here. It never slept, and it twice woke the crates beside it. The cart and
the shelf woke things too, but that was ordinary play. Each line under "Jitter" or "Other wakes" is
a **row**, which adds up the chains of waking that one object began with one cause.

This shows the groups as they were in frame 112, and how they came about:

    tmp/settle --groups --until 112 examples/cellar.log

| Option | Meaning |
|-|-|
| `--groups` | Also list each merge and split, and the groups at the end |
| `--until FRAME` | Stop at the end of this frame |
| `--settle-frames N` | How long a push, a knock or a new object can explain what follows (120) |
| `--flicker-changes N` | How many begins and ends in a row make flicker (10) |
| `--flicker-gap N` | The most frames between two of those (30) |
| `--awake-frames N` | How long an undisturbed object may stay awake (600) |
| `--repeat-chains N` | How many chains, more than the settling time apart, make an object's hits count as jitter, from 2 up (off) |

The defaults are in parentheses. With no file, or `-`, the command reads standard input. It exits
with 0 if all is well, 1 if it found any of the four problems, 2 if the log or an option is
unusable, and 3 if output was lost.

## The log
Each line has a frame number, an event and its names, with spaces or tabs between them. Frame
numbers never go down. A name is any word, such as `crate7` or `0x7f3a`. Blank lines, and lines that
start with `#`, are skipped. Lines end in LF or CR LF.

| Line | Meaning |
|-|-|
| `0 fixed floor` | Declares scenery. This has to come before any other use of the name |
| `0 moving crate` | Declares a moving object. Any new name is taken for one, but a removed object's name has to be declared to be used again |
| `5 begin crate floor` | Two objects start to touch |
| `9 end crate floor` | They stop. The names may be in either order |
| `9 push crate` | The game or a player moves an object on purpose. It may be scenery, such as a door or a lift |
| `40 sleep crate` | The engine puts it to sleep. Log this for objects that start asleep too |
| `41 wake crate` | The engine wakes it |
| `99 remove crate` | An object, moving or fixed, leaves the world |
| `3600 tick` | Only says that this frame was reached, so that a quiet log can say how long it ran. It takes no name |

A log with no event lines is refused with exit code 2, whatever the options, so a game that crashes
at once doesn't pass. A `tick` is an event. If `--until` stops before the first event, the report is
just "There are no events.", and the exit code is 0.

## Why something woke
A wake may be logged before or after its cause, within a frame. The first of these that fits wins.

| The report says | When | Jitter? |
|-|-|-|
| was pushed | A push has reached the object: directly, from a pushed neighbor even if that's asleep or fixed, or through awake objects that touch | no |
| was removed | It was removed in that frame, or something that it touched was | no |
| was added | It woke in the frame that declared it, and no neighbor explains that, except as jitter | no |
| hit something | An awake object that it lately met has landed on it, as below | no |
| stayed awake | An object that was already touching it was awake | yes |
| woke by itself | Nothing else explains it | yes |

Two objects **meet** when their contact first begins, or begins after they've been apart for more
than the settling time, which is `--settle-frames`. For the settling time from their meeting, their
contact is a **hit** if it last began in the wake's frame, or after the sleeper fell asleep. So a
ball that bounces and lands again hits twice.

An object that was woken passes on the blame: whatever it wakes, in that frame or while it settles,
goes in the same chain. NOTES.md has the finer rules.

## When the same object keeps doing it
A barrel that rocks slowly, and taps a sleeping stack every 200 frames, makes a fresh hit each time.
So its row is under "Other wakes". With `--repeat-chains N`, a row there moves to Jitter, and makes
the exit code 1, if N or more of its chains count. **A "was pushed" row never moves,** since a push
is deliberate however often it's repeated.

    Jitter:
      barrel hit something  179 wakes in 179 chains  frames 200-35800

A row's first chain counts, and then each that starts more than the settling time after the last one
that counted. So a ball that rolls through three pins at one go counts once, though its row still
prints all three chains. Wakes don't count.

Rows are never added together, for one object's different causes or for a reused name. With
`--until`, only the chains up to that frame count. A moved row keeps its wording, counts and frames,
and takes its place by its count of wakes. Chains, flicker and piles that stayed awake are worked
out as if no row had moved, so its wakes aren't jitter to the rules below.

## Piles that stay awake
Many engines sleep a whole pile or none of it, so one trembling barrel can keep it awake for good,
and it logs no wakes. Such piles are listed just after Jitter. End a quiet log with a `tick`, to say
how long it ran.

    Piles that stayed awake:
      frames 0-3600, group 1, still going: crate1, crate2
      frames 115-900, group 4, stopped: keg, barrel
        busiest contact: floor and barrel, 3 changes

**Disturbances** are ordinary play. A whole group, as it is before the frame's splits, is disturbed
in a frame if any of its objects:
- is pushed, or is reached by a later or nearer push than the one it had;
- is declared, is removed, or touches something that's removed;
- has a wake that isn't jitter; or
- has a begin or an end that's excused from flicker, as below.

Scenery never carries a disturbance from one pile to another. Ignored lines and stale contacts count
for nothing.

**A spell** starts in any frame that a moving object ends awake with no spell going. It stops in the
next frame in which the object sleeps or wakes, or its group is disturbed, and another may start in
that same frame. Merges and splits alone don't stop it. One that hasn't stopped is "still going",
and lasts to the report's last frame, also with `--until`. A spell is long if its last frame minus
its first is more than both `--settle-frames` and `--awake-frames`. It's listed if it's long, and
the object touched anything, scenery included, in any of its frames.

**An entry** has the listed spells that stopped in the same frame and group, which is the group
before that frame's splits. Those still going make one entry for each group at the end. Its frames
run from its earliest start. It names just the objects of those spells, longest spell first, and
then in log order, which is the order in which objects first appeared. A reused name is a new
object. The longest entry comes first, then the earliest, and then the one whose first object is
first in log order.

**The busiest contact** has the most begins and ends within any one of the entry's spells, among
that object's contacts, not counting the spell's first frame. Its names are in log order, and ties
go by the first name and then the second. It's left out if it has fewer than two changes.

## What counts as flicker
A contact flickers if it begins and ends `--flicker-changes` times in a row, each within
`--flicker-gap` frames of the last. A change doesn't count, and stops the run, while a push is
moving either object. Nor does a bounce, which is a change within `--settle-frames` of either
object's `moving` line, or of its latest wake if that isn't jitter. The report says whether each run
stopped.

## Limits
### False alarms
Each of these can make ordinary play exit with 1.
- **A wake that's logged a frame late.** It may be jitter if it comes a frame after its contact has
  gone, as when a support is removed, a ball bounces off or a pushed trapdoor opens. The same goes
  for a wake that's a frame after its own `moving` line. Log a wake in the frame of its cause.
- **A hit or a removal that reaches a sleeper through an awake object.** Only a push carries through
  an object that's already awake. If a ball hits an awake crate, and the crate's neighbor wakes, the
  crate "stayed awake".
- **New scenery that wakes a sleeper.** Unless the scenery is pushed, the sleeper "woke by itself".
- **A missing `sleep` or `moving`.** An object counts as awake until its first `sleep`, so it can be
  blamed for staying awake even if it's later logged waking. A new name with no `moving` line in its
  first frame wasn't "added", so its wake may be jitter and its bounces flicker.
- **A `begin` that's logged after its object's `remove`.** That contact explains no wake, even in
  the same frame. Log a bullet's hit before its removal.
- **A reused name's `begin` before its `moving`, or before the old `end`.** The first is taken for a
  stale contact of the removed object. In the second, that `end` closes the new contact, and the old
  one is reported as stale. Log the old object's ends, then the `moving`, and then the new contacts.
- **Bouncing that outlasts the settling time.** The later bounces count toward flicker. Raise
  `--settle-frames` if your objects take longer to come to rest.
- **A later landing.** A log can't always tell bouncing from trembling. If a ball lands again more
  than the settling time after the two met, and they haven't been apart for longer than that, it
  may be jitter, as "stayed awake". Raise `--settle-frames` for this too.
- **An object that's meant to stay awake,** such as a fan. It's listed as a pile that stayed awake,
  unless its pushes are logged.
- **Something that's meant to keep hitting things,** such as a pendulum. With `--repeat-chains`,
  it's listed under Jitter too. So is a ball that's bowled again and again, if each hit comes after
  its push has worn off.

### Missed trouble
Each of these can let a real fault exit with 0.
- A pile that's disturbed often enough is never listed as staying awake, even if it never sleeps.
- Regular pushes on a neighbor hide an object's flicker.
- If a name is reused with no `moving` line, its wakes are only counted under "Ignored lines".
- If each point of a contact is logged, a second point that's left open isn't reported as stale.

### Logs that are cut short
- A last line that's cut inside a name is believed, so `wake crate12` may be read as `wake crate1`.
- A last line that's malformed refuses the log, even if it's the first line after `--until`.
- With `--until`, "never ended" means that the contact hadn't ended by that frame.

### Speed
Very large busy piles take time. These times are for an hour's log, and grow with the pile.
- Each merge or split walks the smaller pile, so a contact between two piles of 1,000 that changes
  in every frame takes about a minute. A contact that ends without a split may walk its pile too.
- Each push walks all that's awake and linked to it, so pushing a pile of 1,000 in every frame takes
  about 20 s. A wake that gives a push a shorter way may walk the pile too.
- While a push lasts, each change at the pushed object walks all of its contacts. Scenery that
  carries 10,000 objects, and is pushed all hour, takes about 15 s.
- Each wake walks its object's contacts, so a raft that carries 10,000 sleepers, and wakes in every
  other frame, takes about 40 s.

Taking a pile apart in one frame is quick whatever its shape: a second or two for 100,000 crates.

## What's proved
`stet prove` proves these rules for every run that finishes. They start from events that have been
read, and rely on the bookkeeping that the next section lists.
- **Groups.** Each moving object that hasn't been removed is in exactly one group, and scenery is in
  none. Two objects share a group just when contacts between moving objects link them.
- **Contacts.** A contact lasts from its `begin` through the frame in which it ends or loses an
  object, and no longer.
- **Wakes.** Each wake is traced once, and its waker touched it in that frame. The waker is never
  scenery or an object that slept all frame, unless it was just removed or has a push of its own.
- **Pushes.** Only a push that was logged is blamed. It spreads only along contacts, to awake moving
  objects. While a pushed object has its push, any wake of it or next to it is put down to a push.
- **Causes.** A wake that no push explains joins its waker's chain, or starts one whose cause was
  found in that frame. If a neighbor that didn't wake then offers a cause, none lower in the table
  is blamed. Objects that touch and wake together have the same cause. If none of a frame's wakes
  has an excuse, they're all jitter.
- **Hits.** Trembling never makes a new meeting, and a contact is never a hit after the settling
  time from the meeting that's recorded for it.
- **Flicker.** A change never counts while either object is found to be under a push or bouncing.
  Every other change starts or prolongs a run.
- **Piles that stay awake.** A group is disturbed only by what happens to its own objects, and never
  through scenery that it shares. Only a sleep, a wake, a removal or a disturbance stops a spell.
  Each long spell of an object that's found to have touched something is in exactly one entry.
- **Rows.** Every wake is in exactly one chain, and every chain is counted in exactly one row. Each
  row goes once under Jitter or "Other wakes", by the rules above, and a push is never under Jitter.
- **The exit code.** Once the report is written, the exit code is 1 if any of the four problems was
  found, and otherwise 0. Without `--until`, reading a log with no events fails.

## What's only tested
These are compared with a slow, plain model on random logs, both frame by frame and in the report
that the command prints:
- The bookkeeping finds the object that a name means, knows which objects are fixed, asleep, new or
  removed, and runs each step on every frame with your options.
- A push reaches every awake object that it should, lasts there as long as it should, and wins or
  loses against another push.
- Meetings and landings are recorded, and the right cause wins in a tie, or among neighbors that
  wake together.
- A bounce lasts for the settling time, and the right runs of flicker are reported, with the right
  counts.
- A spell is started for each new or woken object, and is recorded under the right group. It's held
  to the right length, and what it touched and its busiest contact are found.
- Every stale contact is listed with the right frames, and no other contact is.
- The report prints those findings with the right words, order and counts.

Only examples test the reading of lines, the refusal of a bad log or option, the numbers of groups,
the list of merges and splits, the ignored lines and the wording of stale contacts. Logs with no
events have a test of their own, which covers `--until` and the exit code of 2. Speed is only
tested, by the scripts in test/, on piles of about 100,000 objects. Overflow, indexes and lookups
are checked as the program runs, wherever the compiler can't rule a failure out.

`stet test --scripts` runs all of the tests. Each rule's tests are beside its code in src/, as
pushes.tests is beside pushes.stet. main.tests tries the command itself, and analysis.tests makes
the comparisons with the model.
