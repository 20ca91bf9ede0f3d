// What each object has touched during its spell.
import ./log { Frame }
import ./objects { Id }
import ./scene { Scene }

pub type Touches {
  // The latest frame in which one of each object's contacts began, ended or lost its other object.
  changed_in: Map<Id, Frame> = Map(),
}

pub fn Touches.new() -> Touches { Touches {} }

pub fn Touches.record_frame(edit self, scene: Scene) {
  for change in scene.changes.contacts {
    for id in [change.pair.0, change.pair.1] { @changed_in[id] = scene.frame }
  }

  for removed in scene.changes.removed {
    for id in scene.contacts.around(removed) { @changed_in[id] = scene.frame }
  }
}

// Returns whether an object had a contact in any frame from `since` to this one.
pub fn Touches.has_touched(self, scene: Scene, id: Id, since: Frame) -> Bool {
  not scene.contacts.around(id).is_empty()
    or (@changed_in.get(id) is some(frame) and frame >= since)
}
