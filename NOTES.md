# Notes

## Open questions
None.

## What must always hold
1. Fixed scenery, pushed or not, never joins two piles into one group, or carries one pile's push or
   wake to another.
2. Each moving object belongs to exactly one group per frame, along with all that it touches.
3. A wake is traced only through contacts that existed in that frame. Neither a wake nor a push
   passes through scenery or an object that slept all frame. Those can only start one, by being
   removed or by passing on a push of their own.
4. A deliberate push is never reported as jitter, nor as flicker, whether it's on an awake object, a
   sleeper or scenery, and however often it's repeated.
5. Every wake is in exactly one chain.
6. A contact is reported as outliving its object if, and only if, it did.
7. A wake is only blamed on something that happened, and one that nothing excuses is jitter.
8. Flicker that nothing excuses is reported.
9. Every long spell of an object that touched something is in exactly one entry of "Piles that
   stayed awake", and no other spell is in any.
10. A disturbance never excuses another pile through scenery that they share.
11. `--repeat-chains` never loses a row, lists one twice, or changes its counts.
12. Trembling that outlasts the settling time from a meeting is never a hit.
13. A log with no event lines never passes.
14. Taking a pile apart in one frame is quick, whatever its shape, and groups objects by rule 2.

## Other rules
- The settling time is `--settle-frames`, counting both ends: from frame 5, 120 lasts through 125.
- A malformed line, a frame that goes back, or a live name that's declared as the other kind refuses
  the whole log. Any other event that contradicts the log is ignored, and counted in the report.
- A moving object with a new name may be declared anywhere in the first frame that names it. A
  reused name means the removed object until the line that declares it again.
- Two objects have one contact, however many points they touch at. A second `begin` is ignored, and
  the first `end` ends it.
- A contact exists for all of the frame in which it ends, or in which one of its objects is removed.
- If a name has been reused, an `end` closes the latest open contact between its two names.
- An object is awake until it's logged asleep, but a first `wake` is believed without a `sleep`.
- An object that wakes twice in one frame has one wake.
- A push doesn't wake anything by itself. The engine has to log the `wake`.
- A push is to blame for the settling time, or until the object that it's moving falls asleep.
- A pushed object passes its own push on for the settling time, even while it stays asleep. It loses
  the push by falling asleep in a later frame. The push stops at any other sleeper.
- For the settling time, pushed scenery passes its push to the awake moving objects that touch it,
  also by contacts that begin later. Scenery never takes a push from a neighbor, and its `sleep` and
  `wake` are ignored.
- Of several pushes the latest is blamed, and then the nearest, whichever frame the wake comes in.
  That's the one that crossed the fewest contacts on its way, and the waker is the last on that way.
- A contact that a push has crossed still counts after it ends. An object that has a push only swaps
  it for a nearer one of the same frame if a neighbor has just taken that one, as by waking. So a
  new contact between two such objects changes neither.
- An object that has lost a push by sleeping, and takes it again, is one contact further from it
  than the neighbor that gave it back.
- Of several awake neighbors that fit equally, and have no push, the one that has been awake longest
  is blamed.
- If an object wakes in the frame in which it's removed, its own wake heads the removal's chain,
  unless a push explains it. It may also give way to the removal of a neighbor that didn't wake,
  even if something else that it touched wakes too. If nothing does, it always gives way to that, or
  to a removal's chain from which a neighbor is still settling. A `wake` that's logged after the
  `remove` is ignored.
- An object that wakes as it's added goes in a neighbor's chain if that isn't jitter. Otherwise it
  heads a chain of its own, with all that it touches and that wakes with it.
- An object that passes on the blame ranks by its chain's cause, and of two chains with the same
  cause, the later one wins.
- If a pile wakes with no outside cause, an object whose contact changed in that frame is blamed, or
  else the first that was logged.
- A chain goes on for as long as it reaches objects that were at rest when it began, each within
  `--settle-frames` of the last. Waking the same object again doesn't prolong it. An object that
  fell asleep in the chain's first frame counts as at rest.
- For a hit, "after the sleeper fell asleep" means in a later frame than its latest `sleep`.
- A begin or an end under a push doesn't count as flicker, and stops that contact's run. So does the
  removal of either object.
- Sleeping doesn't cut short an object's time to bounce, and the order of lines within a frame
  doesn't matter to it. An ignored `moving` line, a `fixed` line and a name that's never declared
  excuse no bounce.
- Groups merge as contacts begin, and split at the end of the frame. A wake is listed with the group
  that its object had before the frame's splits, and `--groups` lists them after.
- In a merge the larger group keeps its number. In a split the part with more contacts usually does,
  though when a big pile comes apart, others that end in that frame may not count.
- A contact that begins on a removed object is stale too, and joins and wakes nothing.
- A spell's frames include its first and its last, so a contact that ends in the first, or begins in
  the last, is a touch. A removed object starts no new spell.
- A removal disturbs all that the object touched in that frame, even by a contact that goes stale.
- Scenery is in no group. Declaring it disturbs nothing, and its push alone doesn't disturb a pile
  that touches it only with sleepers.
- An object that's first named by an ignored line is still there, and awake, from that frame. So its
  first spell starts then, and that line gives its place in log order.
- An `end` that's logged after its object's `remove` doesn't count toward the busiest contact, even
  in the same frame. Logged before the `remove`, it counts.
- The wakes of a row that `--repeat-chains` moves still aren't jitter to any other rule, so they
  excuse bounces and disturb piles.
- Rows with as many wakes as each other go in the order of their first chains, moved or not.
