# Notes

## Open questions
SPEC.md leaves these open. Each has the answer that the program gives today.

- **What does a log look like?** No format is given, so README.md defines one, with an event on each
  line. It adds `fixed` and `moving`, since the six kinds of event can't say what is scenery.
- **Did a contact exist in the frame in which it ended?** Yes, and so did the contacts of an object
  that was removed in that frame. Otherwise a crate that lost its support would be blamed itself.
- **How long is a push to blame?** For 120 frames (`--settle-frames`), or until the object sleeps.
  If there were no end, a barrel that was pushed once could tremble for ever and go unreported.
- **When is flicker endless, in a log that ends?** After 10 begins and ends (`--flicker-changes`),
  each within 30 frames of the last (`--flicker-gap`). The report says whether it ever stopped.

## What must always hold
1. Fixed scenery never joins two piles into one group.
2. Each moving object belongs to exactly one group per frame, along with all that it touches.
3. A wake is traced only through contacts that existed in that frame.
4. A deliberate push is never reported as jitter, nor as flicker.
5. Every wake is in exactly one chain.
6. A contact is reported as outliving its object if, and only if, it did.
