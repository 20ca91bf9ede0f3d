// Which objects may still be moving because of a deliberate push. A push spreads along contacts to
// everything that's awake, and stays with an object until it sleeps or has had time to settle.
import ./log { Frame, FrameCount }
import ./objects { Id, Pair }
import ./scene { Scene }

pub data Push { target: Id, frame: Frame }

// How the latest push came to an object: directly, or `via` a neighbor after crossing some
// contacts.
pub data Reach { push: Push, frame: Frame, via: Id? = none, hops: Int = 0 }

pub type Pushes { settle_frames: FrameCount, reached: Map<Id, Reach> = Map() }

pub fn Pushes.new(settle_frames: FrameCount) -> Pushes { Pushes { settle_frames } }

pub fn Pushes.moving(self, id: Id, frame: Frame) -> Reach? {
  reach = try @reached.get(id)
  if frame - reach.push.frame <= @settle_frames { reach } else { none }
}

pub fn Pushes.is_moving_either(self, pair: Pair, frame: Frame) -> Bool {
  @moving(pair.0, frame) is not none or @moving(pair.1, frame) is not none
}

// Spreads this frame's pushes, and earlier ones through new contacts and newly woken objects.
pub fn Pushes.spread(edit self, scene: Scene) {
  frame = scene.frame
  for target in scene.changes.pushed {
    @reached[target] = Reach { push: Push { target, frame }, frame }
  }

  // The latest push wins, so it goes first. Pushes from the same frame spread side by side, so that
  // each object goes to the nearest.
  starts = frontier(scene).filter_map(id => @moving(id, frame).map(reach => (id, reach.push.frame)))
  for equally_old in starts.sorted_by(start => -start.1).chunks_by(start => start.1) {
    @flood(scene, Deque.of(equally_old.map(start => start.0)))
  }
}

// An object that has gone to sleep has come to rest, so what it does next isn't the push's doing.
pub fn Pushes.forget_sleepers(edit self, scene: Scene) {
  for id in scene.changes.slept {
    if scene.is_asleep(id) and not scene.changes.pushed.has(id) { @reached.swap_remove(id) }
  }
}

// The objects from which a push may get further than it could in the last frame.
fn frontier(scene: Scene) -> Set<Id> {
  var ids = scene.changes.pushed.union(scene.changes.jostled())
  for id in scene.changes.woken { ids.add_all(scene.contacts.around(id)) }
  ids
}

fn Pushes.flood(edit self, scene: Scene, take queue: Deque<Id>) {
  while queue.pop_front() is some(id) {
    Reach { push, hops, .. } = @reached[id]
    for other in scene.contacts.around(id) {
      if @reached.get(other) is some(reach) and reach.push.frame >= push.frame { continue }
      if not scene.was_awake(other) { continue }
      @reached[other] = Reach { push, frame: scene.frame, via: id, hops: hops + 1 }
      queue.push_back(other)
    }
  }
}
