# Notes

## Open questions
None.

## What must always hold
1. Fixed scenery, pushed or not, never joins two piles into one group, or carries one pile's push,
   wake or disturbance to another.
2. Each moving object belongs to exactly one group per frame, along with all the moving objects that
   it touches. Scenery is in no group.
3. A wake is traced only through contacts that existed in that frame. Neither a wake nor a push
   passes through scenery or an object that slept all frame. Those can only start one, by being
   removed or by passing on a push of their own.
4. A deliberate push is never reported as jitter, nor as flicker, whether it's on an awake object, a
   sleeper or scenery, and however often it's repeated.
5. Every wake is in exactly one chain, and is only blamed on something that happened.
6. A wake that nothing excuses is jitter, and flicker that nothing excuses is reported.
7. Trembling that outlasts the settling time from a meeting is never a hit.
8. A contact is reported as outliving its object if, and only if, it did.
9. Every long spell of an object that touched something is in exactly one entry of "Piles that
   stayed awake", and no other spell is in any.
10. `--repeat-chains` never loses a row, lists one twice, or changes its counts.
11. A log with no event lines never passes.
12. Taking a pile apart in one frame is quick, whatever its shape.

## Other rules
These are the rules that neither SPEC.md nor README.md gives.

### The log
- The settling time counts both ends: from frame 5, 120 frames last through 125.
- A malformed line, a frame that goes back, or a live name that's declared as the other kind refuses
  the whole log. Any other event that contradicts the log is ignored, and counted in the report.
  That includes a `sleep` or a `wake` of scenery, and a `wake` after its object's `remove`.
- A moving object with a new name may be declared anywhere in the first frame that names it.
- An object that's first named by an ignored line is still there, and awake, from that frame. So its
  first spell starts then, and that line gives its place in log order.
- An object's first `wake` is believed without a `sleep`. Two wakes in one frame count as one.

### Contacts and groups
- Two objects have one contact, however many points they touch at. A second `begin` is ignored, and
  the first `end` ends it. If a name has been reused, an `end` closes the latest open contact
  between its two names.
- A contact exists for all of the frame in which it ends, or in which one of its objects is removed.
  One that begins on a removed object is stale, and joins and wakes nothing.
- Groups merge as contacts begin, and split at the end of the frame. A wake is listed with the group
  that its object had before the frame's splits, and `--groups` lists them after.
- In a merge the larger group keeps its number. In a split the part with more contacts usually does,
  though when a big pile comes apart, others that end in that frame may not count.

### Pushes
- A push doesn't wake anything by itself. The engine has to log the `wake`.
- A push lasts for the settling time, but an object loses it sooner by falling asleep, unless it's
  pushed in that same frame. While an object has the push, it passes it to the awake moving objects
  that touch it, also by contacts that begin later. Scenery and sleepers do so with their own push.
- Of several pushes the latest is blamed, and then the nearest, whichever frame the wake comes in.
  That's the one that crossed the fewest contacts on its way, even if they have ended since, and the
  waker is the last on that way. An object that loses a push by sleeping, and takes it again, is one
  contact further from it than the neighbor that gave it back.
- An object that has a push only swaps it for a nearer one of the same frame if a neighbor has just
  taken that one, as by waking. So a new contact between two such objects changes neither.

### Other causes, and chains
- An object that wakes as it's added, and goes in no neighbor's chain, heads a chain of its own,
  with all that it touches and that wakes with it.
- If a pile wakes with no outside cause, an object whose contact changed in that frame is blamed, or
  else the first that was logged.
- An object that passes on the blame ranks by its chain's cause, and of two chains with the same
  cause, the later one wins. Of several awake neighbors that still fit equally, and have no push,
  the one that has been awake longest is blamed.
- If an object wakes in the frame in which it's removed, its own wake heads the removal's chain,
  unless a push explains it. If nothing that it touched wakes too, it always gives way to a
  neighbor's removal, or to a removal's chain from which a neighbor is still settling. Otherwise it
  may still give way to the removal of a neighbor that didn't wake.
- For a hit, "after the sleeper fell asleep" means in a later frame than its latest `sleep`.
- A woken object settles for the settling time. That runs from its wake if it was at rest when the
  chain began, or fell asleep in that frame, and otherwise from the start of the chain. So waking
  the same object again doesn't prolong a chain.
- Rows with as many wakes as each other go in the order of their first chains, whether or not
  `--repeat-chains` moved them.

### Flicker
- Removing either object stops a contact's run.
- Sleeping doesn't cut short an object's time to bounce, and the order of lines within a frame
  doesn't matter to it. A `moving` line that's ignored excuses no bounce.

### Piles that stay awake
- A spell's frames include its first and its last, so a contact that ends in the first, or begins in
  the last, is a touch. A removed object starts no new spell.
- A removal disturbs all that the object touched in that frame, even by a contact that goes stale.
- Declaring scenery disturbs nothing, and its push alone doesn't disturb a pile that touches it only
  with sleepers.
- An `end` that's logged after its object's `remove` doesn't count toward the busiest contact, even
  in the same frame. Logged before the `remove`, it counts.
