# Notes

## Open questions
SPEC.md leaves these open. Each has the answer that the program gives today.

- **What does a log look like?** No format is given, so README.md defines one, with an event on each
  line. It adds `fixed` and `moving`, since the six kinds of event can't say what is scenery.
- **Did a contact exist in the frame in which it ended?** Yes, and so did the contacts of an object
  that was removed in that frame. Otherwise a crate that lost its support would be blamed itself.
- **How long is a push to blame?** For 120 frames (`--settle-frames`), or until the object sleeps.
  If there were no end, a barrel that was pushed once could tremble for ever and go unreported.
- **When is flicker endless, in a log that ends?** After 10 begins and ends (`--flicker-changes`),
  each within 30 frames of the last (`--flicker-gap`). The report says whether it ever stopped.
- **Can a wake come a frame after its cause?** Not after a removal, or a hit that has bounced off,
  since the contact is gone. An engine that logs its wakes a step late gets false alarms.
- **Does a hit or a removal carry through an object that's already awake?** No, only a push does. If
  a ball hits an awake crate, and the crate's neighbor wakes, the crate "stayed awake".
- **What if the log leaves out a `sleep` or a `moving`?** An object counts as awake until its first
  `sleep`, so it can be blamed for staying awake even if it's later logged waking. A new name that
  wakes with no `moving` line in that frame wasn't "added", so it may be jitter.
- **Which contact does an `end` close, if a name has been reused?** The latest open one. An engine
  that logs the new object's `begin` before the old one's `end` loses the new contact, and has the
  old one reported as stale.
- **How large can a busy pile be?** Each merge or split walks the smaller pile, and each push walks
  all that's awake and linked to it. With a change in every frame of an hour's log, a contact
  between two piles of 1,000 takes about a minute, and a push on one pile of 1,000 about 20 s. The
  time grows with the pile. Doing better needs another design for groups and pushes, and new proofs.

## What must always hold
1. Fixed scenery, pushed or not, never joins two piles into one group, or carries one pile's push or
   wake to another.
2. Each moving object belongs to exactly one group per frame, along with all that it touches.
3. A wake is traced only through contacts that existed in that frame. Neither a wake nor a push
   passes through scenery or an object that slept all frame. Those can only start one, by being
   removed or by passing on a push of their own.
4. A deliberate push is never reported as jitter, nor as flicker, whether it's on an awake object, a
   sleeper or scenery.
5. Every wake is in exactly one chain.
6. A contact is reported as outliving its object if, and only if, it did.
7. A wake is only blamed on something that happened, and one that nothing excuses is jitter.
8. Flicker that nothing excuses is reported.

## Other rules
- A malformed line, a frame that goes back, or a live name that's declared as the other kind refuses
  the whole log. Any other event that contradicts the log is ignored, and counted in the report.
- A moving object with a new name may be declared anywhere in the first frame that names it. A reused
  name means the removed object until the line that declares it again.
- Two objects have one contact, however many points they touch at. A second `begin` is ignored, and
  the first `end` ends it.
- An object is awake until it's logged asleep, but a first `wake` is believed without a `sleep`.
- An object that wakes twice in one frame has one wake.
- A push doesn't wake anything by itself. The engine has to log the `wake`.
- A pushed object passes its own push on for the settling time, even while it stays asleep. It loses
  the push by falling asleep in a later frame. The push stops at any other sleeper.
- For the settling time, pushed scenery passes its push to the awake moving objects that touch it,
  also by contacts that begin later. Scenery never takes a push from a neighbor, and its `sleep` and
  `wake` are ignored.
- Of several pushes the latest is blamed, and then the nearest. Of several awake neighbors that fit
  equally, it's the one that has been awake longest.
- If an object wakes in the frame in which it's removed, its own wake heads the removal's chain,
  unless a push explains it. If nothing that it touched wakes too, it also gives way to a neighbor's
  removal, or to a removal's chain from which a neighbor is still settling. A `wake` that's logged
  after the `remove` is ignored.
- An object that wakes as it's added goes in a neighbor's chain if that isn't jitter. Otherwise it
  heads a chain of its own, with all that it touches and that wakes with it.
- An object that passes on the blame ranks by its chain's cause, and of two chains with the same
  cause, the later one wins.
- If a pile wakes with no outside cause, an object whose contact changed in that frame is blamed, or
  else the first that was logged.
- A chain goes on for as long as it reaches objects that were at rest when it began, each within
  `--settle-frames` of the last. Waking the same object again doesn't prolong it. An object that
  fell asleep in the chain's first frame counts as at rest.
- A contact is a hit if it began in that frame, or within `--settle-frames` and after the object fell
  asleep. It isn't if the two had been apart for no more than `--settle-frames`.
- A begin or an end under a push doesn't count as flicker, and stops that contact's run. So does the
  removal of either object.
- Sleeping doesn't cut short an object's time to bounce, and the order of lines within a frame
  doesn't matter to it. An ignored `moving` line, a `fixed` line and a name that's never declared
  excuse no bounce.
- Groups merge as contacts begin, and split at the end of the frame. A wake is listed with the group
  that its object had before the frame's splits, and `--groups` lists them after.
- In a merge the larger group keeps its number. In a split the part with more contacts usually does.
- A contact that begins on a removed object is stale too, and joins and wakes nothing.
