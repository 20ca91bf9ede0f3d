// Which objects may still be moving because of a deliberate push. A push spreads along contacts to
// everything that's awake, and stays with an object until it sleeps or has had time to settle.
part proofs/pushes

import ./log { Frame, FrameCount }
import ./objects { Id, Pair }
import ./scene { Scene }

pub data Push { target: Id, frame: Frame }

pub type Pushes {
  settle_frames: FrameCount,

  // The latest push to have reached each object.
  reached: Map<Id, Push> = Map(),

  // The objects that a push spread to in this frame, in order, each with the neighbor it came from.
  pub readonly came_from: Map<Id, Id> = Map(),

  // Every push in the log so far.
  pub readonly logged: ProofOnly<List<Push>> = proof_only([]),
}
  claim every _, push in @reached { @logged.has(push) }

pub fn Pushes.new(settle_frames: FrameCount) -> Pushes { Pushes { settle_frames } }

pub fn Pushes.moving(self, id: Id, frame: Frame) -> Push? {
  claim if result is some(push) { @logged.has(push) and frame <= push.frame + @settle_frames }

  push = try @reached.get(id)
  if frame - push.frame <= @settle_frames { push } else { none }
}

pub fn Pushes.is_moving_either(self, pair: Pair, frame: Frame) -> Bool {
  @moving(pair.0, frame) is not none or @moving(pair.1, frame) is not none
}

pub spec fn Pushes.has_own(self, id: Id, frame: Frame) -> Bool {
  @reached.get(id) is some(push) and push.target == id and frame <= push.frame + @settle_frames
}

spec fn can_take_push(scene: Scene, id: Id) -> Bool {
  scene.is_moving(id) and not scene.slept_all_frame(id)
}

pub spec fn Pushes.can_pass(self, scene: Scene, id: Id) -> Bool {
  can_take_push(scene, id) or @has_own(id, scene.frame)
}

// In this frame a push has only gone along contacts, and never through scenery or a sleeper. Each
// object got the same push as the neighbor that it came from.
pub spec fn Pushes.has_kept_to_contacts(self, scene: Scene) -> Bool {
  every id, neighbor in @came_from {
    scene.contacts.has(neighbor, id)
      and @can_pass(scene, neighbor)
      and can_take_push(scene, id)
      and @moving(id, scene.frame) is some(push)
      and @moving(neighbor, scene.frame) == push
  }
}

// A push that's moving an object has got to everything that woke next to it.
pub spec fn Pushes.has_reached_wakes(self, scene: Scene) -> Bool {
  every id in scene.changes.woken {
    every neighbor: Id {
      if scene.contacts.has(neighbor, id)
          and @can_pass(scene, neighbor)
          and @moving(neighbor, scene.frame) is not none {
        @moving(id, scene.frame) is not none
      }
    }
  }
}

// Spreads this frame's pushes, and earlier ones through new contacts and newly woken objects.
pub fn Pushes.spread(edit self, scene: Scene) {
  proved require every push in @logged { push.frame <= scene.frame }
  claim every push: Push {
    is_new = push.frame == scene.frame and scene.changes.pushed.has(push.target)
    @logged.has(push) == ((old @logged).has(push) or is_new)
  }

  // An object has its own push, or else a neighbor's, or else the one that it had.
  claim every target in scene.changes.pushed {
    @moving(target, scene.frame) == Push { target, frame: scene.frame }
  }

  claim @has_kept_to_contacts(scene)
  claim every id: Id {
    scene.changes.pushed.has(id) or @came_from.has(id) or @reached.get(id) == (old @reached).get(id)
  }

  claim @has_reached_wakes(scene)

  @start(scene)
  spec started = self

  // The latest push wins, so it goes first. Pushes from the same frame spread side by side, so that
  // each object goes to the nearest.
  starts = @starts_by_frame(scene)
  latest_first = starts.keys().sorted_by(frame => -frame)
  for at, pushed_in in latest_first {
    invariant @logged == started.logged and @has_kept_to_contacts(scene)
    invariant @has_grown_from(started)
    invariant every id, _ in @came_from {
      @has_passed_on(scene, id) and every frame in latest_first[at..] { @has_push_since(id, frame) }
    }

    invariant every frame in latest_first[..at] {
      every id in starts[frame] { @has_passed_on(scene, id) }
    }

    @flood(scene, pushed_in, starts[pushed_in])
  }
}

// An object that has gone to sleep has come to rest, so what it does next isn't the push's doing.
pub fn Pushes.forget_sleepers(edit self, scene: Scene) {
  claim @logged == old @logged

  // An object loses its push only by falling asleep, and not in the frame in which it's pushed.
  claim every id: Id {
    has_settled = scene.changes.slept.has(id) and scene.is_asleep(id)
    is_lost = has_settled and not scene.changes.pushed.has(id)
    @reached.get(id) == if is_lost { none } else { (old @reached).get(id) }
  }

  for id in scene.changes.slept {
    if scene.is_asleep(id) and not scene.changes.pushed.has(id) { @reached.swap_remove(id) }
  }
}

fn Pushes.start(edit self, scene: Scene) {
  claim @came_from.is_empty()
  claim every push: Push {
    is_new = push.frame == scene.frame and scene.changes.pushed.has(push.target)
    @logged.has(push) == ((old @logged).has(push) or is_new)
  }

  claim every target: Id {
    if scene.changes.pushed.has(target) {
      @reached.get(target) == Push { target, frame: scene.frame }
    } else {
      @reached.get(target) == (old @reached).get(target)
    }
  }

  @came_from.clear()
  for target in scene.changes.pushed {
    push = Push { target, frame: scene.frame }
    @reached[target] = push
    @logged = proof_only(@logged + [push])
  }
}

// The objects from which a push may get further than it could in the last frame.
fn frontier(scene: Scene) -> Set<Id> {
  claim every id in scene.changes.woken {
    every neighbor: Id {
      if scene.contacts.has(id, neighbor) { result.has(neighbor) }
    }
  }

  var ids = scene.changes.pushed.union(scene.changes.jostled())
  for id in scene.changes.woken { ids.add_all(scene.contacts.around(id)) }
  ids.add_all(scene.changes.woken)
  ids
}

// Returns those of the frontier that a push is moving, by the frame of that push.
fn Pushes.starts_by_frame(self, scene: Scene) -> Map<Frame, List<Id>> {
  claim every frame, _ in result { scene.frame - frame <= @settle_frames }
  claim every id in scene.changes.woken {
    every neighbor: Id {
      if scene.contacts.has(id, neighbor) and @moving(neighbor, scene.frame) is some(push) {
        result.get(push.frame) is some(ids) and ids.has(neighbor)
      }
    }
  }

  claim every frame, ids in result {
    every id in ids { @reached.get(id) is some(push) and push.frame == frame }
  }

  var starts = Map<Frame, List<Id>>()
  ids = frontier(scene)
  for id in ids {
    invariant every done in ids {
      if not _rest.has(done) and @moving(done, scene.frame) is some(push) {
        starts.get(push.frame) is some(listed) and listed.has(done)
      }
    }

    if @moving(id, scene.frame) is some(push) { starts.get_or_insert(push.frame, []).push(id) }
  }

  starts
}

// Spreads the pushes of one frame, from those of `starts` that no later push has taken over.
fn Pushes.flood(edit self, scene: Scene, pushed_in: Frame, starts: [Id]) {
  proved require @can_flood(scene, pushed_in)
  claim @can_flood(scene, pushed_in) and @has_grown_from(old self) and @logged == old @logged
  claim every id: Id {
    is_start = starts.has(id) and (old @reached).get(id) is some(push) and push.frame == pushed_in
    if is_start or (@came_from.has(id) and not (old @came_from).has(id)) {
      @has_passed_on(scene, id)
    }
  }

  var queue = starts.filter(id => @reached[id].frame == pushed_in), done: Size = 0
  spec first = queue
  while done < queue.size {
    invariant every id in queue { @reached.get(id) is some(push) and push.frame == pushed_in }
    invariant every id in queue[..done] { @has_passed_on(scene, id) }
    invariant every id in first { queue.has(id) }
    invariant every id, _ in @came_from { (old @came_from).has(id) or queue.has(id) }

    @pass_on(scene, queue[done], edit queue)
    done += 1
  }
}

// Gives an object's push to each awake neighbor that has none as recent, and queues those.
fn Pushes.pass_on(edit self, scene: Scene, id: Id, edit queue: List<Id>) {
  proved require @reached.has(id) and @can_flood(scene, @reached[id].frame)
  claim @can_flood(scene, (old @reached)[id].frame)
  claim @has_grown_from(old self) and @logged == old @logged
  claim @has_passed_on(scene, id)
  claim (old queue).is_prefix_of(queue)
  claim every other in queue[old queue.size..] { @reached.get(other) == (old @reached)[id] }
  claim every other: Id {
    @reached.get(other) == (old @reached).get(other) or @reached.get(other) == (old @reached)[id]
  }

  claim every other, _ in @came_from { (old @came_from).has(other) or queue.has(other) }

  // An object that isn't awake passes on no push but its own.
  push = @reached[id]
  if not scene.was_awake(id) and push.target != id { return }
  others = scene.contacts.around(id)
  for other in others {
    invariant @reached.get(id) == push and @can_flood(scene, push.frame)
    invariant every done: Id {
      if scene.contacts.has(id, done) and not _rest.has(done) and can_take_push(scene, done) {
        @has_push_since(done, push.frame)
      }
    }

    if @reached.get(other) is some(known) and known.frame >= push.frame { continue }
    if not scene.was_awake(other) { continue }
    @reached[other] = push
    @came_from[other] = id
    queue.push(other)
  }
}
