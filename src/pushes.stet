// Which objects a deliberate push is still acting on. A push spreads along contacts to everything
// that's awake, and stays with an object until it sleeps or has had time to settle.
part proofs/pushes

import ./log { Frame, FrameCount }
import ./objects { Id, Pair }
import ./scene { Scene }

pub data Push { target: Id, frame: Frame }

// A push that has got to an object. `distance` counts all the contacts that it crossed from the
// pushed object, over however many frames.
type Reach { push: Push, distance: Size = 0 }

// Decides which push an object takes. The lowest wins, so that's the latest, and then the nearest.
data Rank { age: Int, distance: Int }

Rank is Ordered

fn Reach.rank(self, frame: Frame) -> Rank { Rank { age: frame - @push.frame, distance: @distance } }

// An object that passes its push on to its neighbors. In each frame, pushes set out afresh from the
// objects of the `frontier`, and a step says how its push got from there to this object.
pub data Step {
  from: Id,

  // Where in the frontier the push set out.
  frontier_position: Int,

  // The contacts that it has crossed since. Unlike `Reach.distance`, this starts again in each
  // frame, and is no measure of which push is nearer.
  hops_this_frame: Int = 0,
}

// An object of the frontier was pushed itself, or has had its push since an earlier frame. Any
// other took it from a neighbor in this one.
fn Step.has_just_taken_push(self) -> Bool { @hops_this_frame > 0 }

// Decides the order of a frame's pushed wakes in the report, and with it the order of chains that
// began in the same frame. The lowest comes first.
data Turn {
  // Each waker comes before what it woke.
  hops_this_frame: Int = 0,

  // The frontier follows the log's order. Without this, ties would go by the order of spreading,
  // which is by rank, and so a pile's place would depend on how far it happens to be from its push.
  frontier_position: Int = 0,

  // What's left goes in the order in which the push got to it.
  spread_position: Int = 0,
}

Turn is Ordered

pub type Pushes {
  settle_frames: FrameCount,

  // The best push to have reached each object.
  reached: Map<Id, Reach> = Map(),

  // The objects that a push spread to in this frame, each with the step that brought it.
  pub readonly came_from: Map<Id, Step> = Map(),

  // Every push in the log so far.
  pub readonly logged: ProofOnly<List<Push>> = proof_only([]),
}
  claim every _, reach in @reached { @logged.has(reach.push) }

pub fn Pushes.new(settle_frames: FrameCount) -> Pushes { Pushes { settle_frames } }

// Returns the push that has got to the object, unless it has worn off by this frame.
pub fn Pushes.acting_on(self, id: Id, frame: Frame) -> Push? {
  claim if result is some(push) { @logged.has(push) and frame <= push.frame + @settle_frames }

  push = (try @reached.get(id)).push
  if frame - push.frame <= @settle_frames { push } else { none }
}

pub fn Pushes.is_acting_on_either(self, pair: Pair, frame: Frame) -> Bool {
  @acting_on(pair.0, frame) is not none or @acting_on(pair.1, frame) is not none
}

// Sorts objects outward from where this frame's spreading began, however far each is from its push.
pub fn Pushes.in_turn(self, ids: [Id]) -> List<Id> { ids.sorted_by(id => @turn(id)) }

// An object that no push spread to in this frame comes first.
fn Pushes.turn(self, id: Id) -> Turn {
  spread_position = @came_from.position(id) else return Turn {}
  Step { frontier_position, hops_this_frame, .. } = @came_from.value_at(spread_position)
  Turn { hops_this_frame: hops_this_frame + 1, frontier_position, spread_position }
}

pub spec fn Pushes.has_own(self, id: Id, frame: Frame) -> Bool {
  @reached.get(id)?.push is some(push)
    and push.target == id
    and frame <= push.frame + @settle_frames
}

spec fn can_take_push(scene: Scene, id: Id) -> Bool {
  scene.is_moving(id) and not scene.slept_all_frame(id)
}

pub spec fn Pushes.can_pass(self, scene: Scene, id: Id) -> Bool {
  can_take_push(scene, id) or @has_own(id, scene.frame)
}

// In this frame a push has only gone along contacts, and never through scenery or a sleeper. Each
// object got the same push as the neighbor that it came from.
pub spec fn Pushes.has_kept_to_contacts(self, scene: Scene) -> Bool {
  every id, step in @came_from {
    scene.contacts.has(step.from, id)
      and @can_pass(scene, step.from)
      and can_take_push(scene, id)
      and @acting_on(id, scene.frame) is some(push)
      and @acting_on(step.from, scene.frame) == push
  }
}

// A push that's acting on an object has got to everything that woke next to it.
pub spec fn Pushes.has_reached_wakes(self, scene: Scene) -> Bool {
  every id in scene.changes.woken {
    every neighbor: Id {
      if scene.contacts.has(neighbor, id)
          and @can_pass(scene, neighbor)
          and @acting_on(neighbor, scene.frame) is not none {
        @acting_on(id, scene.frame) is not none
      }
    }
  }
}

// Spreads this frame's pushes, and earlier ones through new contacts and newly woken objects.
pub fn Pushes.spread(edit self, scene: Scene) {
  proved require every push in @logged { push.frame <= scene.frame }
  claim every push: Push {
    is_new = push.frame == scene.frame and scene.changes.pushed.has(push.target)
    @logged.has(push) == ((old @logged).has(push) or is_new)
  }

  // An object has its own push, or else a neighbor's, or else the one that it had.
  claim every target in scene.changes.pushed {
    @acting_on(target, scene.frame) == Push { target, frame: scene.frame }
  }

  claim @has_kept_to_contacts(scene)
  claim every id: Id {
    scene.changes.pushed.has(id) or @came_from.has(id) or @reached.get(id) == (old @reached).get(id)
  }

  claim @has_reached_wakes(scene)

  @start(scene)
  spec started = self

  // Pushes go a contact at a time, best rank first, so an object takes at most one in a frame.
  starts = @first_steps(scene)
  ranks = starts.keys().sorted()
  var front = List<Step>()
  for at, rank in ranks {
    invariant @logged == started.logged and @has_kept_to_contacts(scene)
    invariant @has_grown_from(scene, started)
    invariant if ranks.get(at) is some(next) {
      @can_flood(scene, next) and @are_ranked(scene, front, next)
    } else {
      front.is_empty()
    }

    invariant every id, _ in @came_from { @is_in_hand(scene, front, id) }
    invariant every done in ranks[..at] {
      every step in starts[done] { @is_in_hand(scene, front, step.from) }
    }

    front = starts[rank].filter(step => not @came_from.has(step.from)) + front
    @flood(scene, rank, until: ranks.get(at + 1), edit front)
  }

  prove every rank, steps in starts {
    every step in steps { @has_passed_on(scene, step.from) }
  } by {
    prove ranks.has(rank)
  }

  prove every id: Id {
    if started.is_filed(scene, starts, id) and @acting_on(id, scene.frame) is not none {
      @has_passed_on(scene, id)
    }
  }
}

// An object that has gone to sleep has come to rest, so what it does next isn't the push's doing.
pub fn Pushes.forget_sleepers(edit self, scene: Scene) {
  claim @logged == old @logged

  // An object loses its push only by falling asleep, and not in the frame in which it's pushed.
  claim every id: Id {
    has_settled = scene.changes.slept.has(id) and scene.is_asleep(id)
    is_lost = has_settled and not scene.changes.pushed.has(id)
    @reached.get(id) == if is_lost { none } else { (old @reached).get(id) }
  }

  for id in scene.changes.slept {
    if scene.is_asleep(id) and not scene.changes.pushed.has(id) { @reached.swap_remove(id) }
  }
}

fn Pushes.start(edit self, scene: Scene) {
  claim @came_from.is_empty()
  claim every push: Push {
    is_new = push.frame == scene.frame and scene.changes.pushed.has(push.target)
    @logged.has(push) == ((old @logged).has(push) or is_new)
  }

  claim every target: Id {
    if scene.changes.pushed.has(target) {
      @reached.get(target) == Reach { push: Push { target, frame: scene.frame } }
    } else {
      @reached.get(target) == (old @reached).get(target)
    }
  }

  @came_from.clear()
  for target in scene.changes.pushed {
    push = Push { target, frame: scene.frame }
    @reached[target] = Reach { push }
    @logged = proof_only(@logged + [push])
  }
}

// The objects from which a push may get further than it could in the last frame: those that were
// pushed, those whose contacts changed, and those at a wake, each in the log's order.
fn frontier(scene: Scene) -> Set<Id> {
  claim every id in scene.changes.woken {
    every neighbor: Id {
      if scene.contacts.has(id, neighbor) { result.has(neighbor) }
    }
  }

  var ids = scene.changes.pushed.union(scene.changes.jostled())
  for id in scene.changes.woken { ids.add_all(scene.contacts.around(id)) }
  ids.add_all(scene.changes.woken)
  ids
}

// Returns a step from each of the frontier that a push is acting on, by the rank of that push.
fn Pushes.first_steps(self, scene: Scene) -> Map<Rank, List<Step>> {
  claim every rank, steps in result { @is_live(rank) and @are_ranked(scene, steps, rank) }
  claim every id in scene.changes.woken {
    every neighbor: Id {
      if scene.contacts.has(id, neighbor) { @is_filed(scene, result, neighbor) }
    }
  }

  var starts = Map<Rank, List<Step>>()
  ids = frontier(scene).keys()
  for at, from in ids {
    invariant every rank, steps in starts { @is_live(rank) and @are_ranked(scene, steps, rank) }
    invariant every done in ids[..at] { @is_filed(scene, starts, done) }

    if @acting_on(from, scene.frame) is none { continue }
    rank = @reached[from].rank(scene.frame)
    starts.get_or_insert(rank, []).push(Step { from, frontier_position: at })
  }

  starts
}

// Takes steps of rank `first`, and those that they lead to, until what's left has the rank `until`.
fn Pushes.flood(edit self, scene: Scene, first: Rank, until: Rank?, edit front: List<Step>) {
  proved require @can_flood(scene, first) and @are_ranked(scene, front, first)
  proved require if until is some(last) { first <= last and @is_live(last) }
  claim @has_kept_to_contacts(scene) and @has_grown_from(scene, old self) and @logged == old @logged
  claim if until is some(last) {
    @can_flood(scene, last) and @are_ranked(scene, front, last)
  } else {
    front.is_empty()
  }

  claim @keeps_in_hand(scene, front, old self, old front)

  var rank = first, next = List<Step>()
  while not front.is_empty() and rank != until {
    // Ranks only get worse, so no push that has been passed on in this frame is then replaced.
    invariant @can_flood(scene, rank) and @are_ranked(scene, front, rank)
    invariant if until is some(last) { rank <= last }

    @pass_all_on(scene, rank, front, edit next)
    swap(edit front, edit next)
    rank.distance += 1
  }
}

fn Pushes.pass_all_on(edit self, scene: Scene, rank: Rank, steps: [Step], edit next: List<Step>) {
  proved require @can_flood(scene, rank) and @are_ranked(scene, steps, rank)
  claim @can_flood(scene, rank) and @are_one_further(scene, next, rank)
  claim @has_grown_from(scene, old self) and @logged == old @logged
  claim @keeps_in_hand(scene, next, old self, steps)

  next.clear()
  for at, step in steps {
    invariant @can_flood(scene, rank)
      and @are_ranked(scene, steps, rank)
      and @are_one_further(scene, next, rank)
    invariant every done in steps[..at] { @has_passed_on(scene, done.from) }
    invariant every id, _ in @came_from { (old @came_from).has(id) or has_step(next, id) }

    @pass_on(scene, step, edit next)
  }
}

// Gives an object's push to each awake neighbor that has none as good, and adds their steps.
fn Pushes.pass_on(edit self, scene: Scene, step: Step, edit next: List<Step>) {
  proved require @reached.get(step.from) is some(own)
    and @can_flood(scene, own.rank(scene.frame))
    and @are_one_further(scene, next, own.rank(scene.frame))
  spec rank = (old @reached)[step.from].rank(scene.frame)
  claim @can_flood(scene, rank) and @are_one_further(scene, next, rank)
  claim @has_grown_from(scene, old self) and @logged == old @logged
  claim @has_passed_on(scene, step.from)
  claim every id: Id {
    if (old self).is_within(scene, id, rank) { @reached.get(id) == (old @reached).get(id) }
  }

  claim every earlier in old next { next.has(earlier) }
  claim every id, _ in @came_from { (old @came_from).has(id) or has_step(next, id) }

  // An object that isn't awake passes on no push but its own.
  Reach { push, distance } = @reached[step.from]
  if not scene.was_awake(step.from) and push.target != step.from { return }
  reach = Reach { push, distance: distance + 1 }
  others = scene.contacts.around(step.from)
  for other in others {
    invariant @can_flood(scene, rank) and @are_one_further(scene, next, rank)
    invariant @has_grown_from(scene, old self) and @logged == old @logged
    invariant every id: Id {
      if (old self).is_within(scene, id, rank) { @reached.get(id) == (old @reached).get(id) }
    }

    invariant every earlier in old next { next.has(earlier) }
    invariant every id, _ in @came_from { (old @came_from).has(id) or has_step(next, id) }
    invariant every done: Id {
      if scene.contacts.has(step.from, done)
          and not _rest.has(done)
          and can_take_push(scene, done) {
        @acting_on(done, scene.frame) is not none
      }
    }

    if @reached.get(other) is some(known) and not replaces(reach, step, known) { continue }
    if not scene.was_awake(other) { continue }
    @reached[other] = reach
    @came_from[other] = step
    next.push(Step { ..step, from: other, hops_this_frame: step.hops_this_frame + 1 })
  }
}

// A later push always takes over. A nearer one only does by way of an object that has just taken
// it, as one that wakes has, or else each new contact in a pushed pile could cost a walk of the
// pile.
fn replaces(reach: Reach, step: Step, known: Reach) -> Bool {
  if step.has_just_taken_push() and reach.push.frame == known.push.frame {
    return reach.distance < known.distance
  }

  reach.push.frame > known.push.frame
}
