// Which objects may still be moving because of a deliberate push. A push spreads along contacts to
// everything that's awake, and stays with an object until it sleeps or has had time to settle.
import ./log { Frame, FrameCount }
import ./objects { Id, Pair }
import ./scene { Scene }

pub data Push { target: Id, frame: Frame }

pub type Pushes {
  settle_frames: FrameCount,

  // The latest push to have reached each object.
  reached: Map<Id, Push> = Map(),

  // The objects that a push spread to in this frame, in order, each with the neighbor it came from.
  pub readonly came_from: Map<Id, Id> = Map(),
}

pub fn Pushes.new(settle_frames: FrameCount) -> Pushes { Pushes { settle_frames } }

pub fn Pushes.moving(self, id: Id, frame: Frame) -> Push? {
  push = try @reached.get(id)
  if frame - push.frame <= @settle_frames { push } else { none }
}

pub fn Pushes.is_moving_either(self, pair: Pair, frame: Frame) -> Bool {
  @moving(pair.0, frame) is not none or @moving(pair.1, frame) is not none
}

pub spec fn Pushes.has_kept_to_contacts(self, scene: Scene) -> Bool {
  every id, neighbor in @came_from { scene.contacts.has(neighbor, id) }
}

// Spreads this frame's pushes, and earlier ones through new contacts and newly woken objects.
pub fn Pushes.spread(edit self, scene: Scene) {
  claim every id in scene.changes.pushed { @moving(id, scene.frame) is not none }
  claim @has_kept_to_contacts(scene)

  frame = scene.frame
  @came_from.clear()
  for target in scene.changes.pushed { @reached[target] = Push { target, frame } }

  // The latest push wins, so it goes first. Pushes from the same frame spread side by side, so that
  // each object goes to the nearest.
  starts = frontier(scene).filter_map(id => @moving(id, frame).map(push => (id, push.frame)))
  for equally_old in starts.sorted_by(start => -start.1).chunks_by(start => start.1) {
    @flood(scene, Deque.of(equally_old.map(start => start.0)))
  }
}

// An object that has gone to sleep has come to rest, so what it does next isn't the push's doing.
pub fn Pushes.forget_sleepers(edit self, scene: Scene) {
  for id in scene.changes.slept {
    if scene.is_asleep(id) and not scene.changes.pushed.has(id) { @reached.swap_remove(id) }
  }
}

// The objects from which a push may get further than it could in the last frame.
fn frontier(scene: Scene) -> Set<Id> {
  var ids = scene.changes.pushed.union(scene.changes.jostled())
  for id in scene.changes.woken { ids.add_all(scene.contacts.around(id)) }
  ids.add_all(scene.changes.woken)
  ids
}

fn Pushes.flood(edit self, scene: Scene, take queue: Deque<Id>) {
  claim every id, push in old @reached { @reached.get(id) is some(now) and now.frame >= push.frame }
  claim if (old self).has_kept_to_contacts(scene) { @has_kept_to_contacts(scene) }

  while queue.pop_front() is some(id) {
    // A sleeper is moved in the frame in which it's pushed, and then not again until it wakes.
    if not scene.was_awake(id) and not scene.changes.pushed.has(id) { continue }
    push = @reached[id]
    for other in scene.contacts.around(id) {
      if @reached.get(other) is some(known) and known.frame >= push.frame { continue }
      if not scene.was_awake(other) { continue }
      @reached[other] = push
      @came_from[other] = id
      queue.push_back(other)
    }
  }
}
