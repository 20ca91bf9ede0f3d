// What each object has touched during its spell, and how often each of those contacts has changed.
import ./log { Frame }
import ./objects { Id, Pair, pair_of }
import ./scene { Scene }
import ./timers { Timers }

pub data Tally { pair: Pair, changes: Int }

pub fn busiest(tallies: [Tally]) -> Tally? { tallies.min_by(tally => (-tally.changes, tally.pair)) }

type Activity {
  // The latest frame in which one of the object's contacts began, ended or lost its other object.
  changed_in: Frame,

  // The begins and ends with each neighbor, in the spell that was going then. A disturbance doesn't
  // visit each object, so these are only dropped at the next change.
  changes: Map<Id, Int> = Map(),
}

pub type Touches { activity: Map<Id, Activity> = Map() }

pub fn Touches.new() -> Touches { Touches {} }

// Call this before the frame's spells stop or start, since a spell's first frame isn't counted.
pub fn Touches.record_frame(edit self, scene: Scene, timers: Timers) {
  for change in scene.changes.contacts {
    (a, b) = change.pair
    for (id, other) in [(a, b), (b, a)] {
      since = timers.since(id)
      @mark(id, scene.frame, since)
      if since is not none { @activity[id].changes.increment(other) }
    }
  }

  for removed in scene.changes.removed {
    for id in scene.contacts.around(removed) { @mark(id, scene.frame, timers.since(id)) }
  }
}

// Returns whether an object had a contact in any frame from `since` to this one.
pub fn Touches.has_touched(self, scene: Scene, id: Id, since: Frame) -> Bool {
  not scene.contacts.around(id).is_empty()
    or (@activity.get(id) is some(activity) and activity.changed_in >= since)
}

// Takes the first frame of the object's spell, and returns none if nothing has changed after that.
pub fn Touches.busiest_of(self, id: Id, since: Frame) -> Tally? {
  activity = try @activity.get(id)
  if activity.changed_in <= since { return none }
  busiest(activity.changes.map((other, changes) => Tally { pair: pair_of(id, other), changes }))
}

// `since` is the first frame of the object's spell, if it has one going.
fn Touches.mark(edit self, id: Id, frame: Frame, since: Frame?) {
  edit activity = @activity.get_or_insert(id, Activity { changed_in: frame })
  if since is some(first_frame) and activity.changed_in <= first_frame { activity.changes = Map() }
  activity.changed_in = frame
}
