// Traces each wake to the neighbor that caused it, and to whatever began its chain.
import ./groups { Group }
import ./impacts { Impacts }
import ./log { Frame, FrameCount }
import ./objects { Id }
import ./pushes { Pushes }
import ./scene { Scene }

// If several of these could explain a wake, the first wins, so jitter is the last resort.
pub table Cause | is_jitter: Bool | description: Str {
  push          | false           | "was pushed"
  removal       | false           | "was removed"
  arrival       | false           | "was added"
  impact        | false           | "hit something"
  restless      | true            | "stayed awake"
  spontaneous   | true            | "woke by itself"
}

// Wakes that have the same origin make up a chain.
pub data Origin { frame: Frame, cause: Cause, source: Id }

// `by` is the neighbor that did the waking, if there was one.
pub data Trace { origin: Origin, by: Id? }

pub data Wake { frame: Frame, object: Id, group: Group, trace: Trace }

// A way to explain an object's wake.
type Lead { object: Id, trace: Trace }

// The chain that last woke the object. Any wake that it causes while it settles goes in that chain.
type Disturbance { origin: Origin, settling_since: Frame }

pub type Tracer {
  pub readonly wakes: List<Wake> = [],
  settle_frames: FrameCount,
  impacts: Impacts,
  disturbed: Map<Id, Disturbance> = Map(),
}

pub fn Tracer.new(settle_frames: FrameCount) -> Tracer {
  Tracer { settle_frames, impacts: Impacts(settle_frames) }
}

// The object woke in this frame, and whatever is said to have woken it touched it in this frame.
spec fn is_possible(scene: Scene, object: Id, trace: Trace) -> Bool {
  scene.changes.woken.has(object) and if trace.by is some(by) { scene.contacts.has(by, object) }
}

spec fn blames_any_push(scene: Scene, pushes: Pushes, object: Id, trace: Trace) -> Bool {
  if pushes.moving(object, scene.frame) is not none {
    trace.origin.cause is :push and not trace.origin.cause.is_jitter
  }
}

spec fn are_sound(scene: Scene, pushes: Pushes, traces: Map<Id, Trace>) -> Bool {
  (every id, trace in traces {
    is_possible(scene, id, trace) and blames_any_push(scene, pushes, id, trace)
  })
    and every id in scene.changes.woken { traces.has(id) or pushes.moving(id, scene.frame) is none }
}

// Call this once a frame's events are all in, since engines may log a wake before its cause.
pub fn Tracer.record_frame(edit self, scene: Scene, pushes: Pushes) {
  proved require pushes.has_kept_to_contacts(scene)

  // Earlier wakes are kept, and each object that woke in this frame gets exactly one more.
  claim @wakes.size >= old @wakes.size and @wakes[..old @wakes.size] == old @wakes
  claim every id in scene.changes.woken {
    @wakes[old @wakes.size..].count(wake => wake.object == id) == 1
  }

  claim every wake in @wakes[old @wakes.size..] {
    wake.frame == scene.frame
      and is_possible(scene, wake.object, wake.trace)
      and blames_any_push(scene, pushes, wake.object, wake.trace)
  }

  @impacts.record_frame(scene)
  for object, trace in @trace_frame(scene, pushes) {
    @wakes.push(Wake { frame: scene.frame, object, group: scene.groups.group_of[object], trace })
    @disturbed[object] = disturbance(scene, object, trace.origin)
  }
}

// An object that was at rest when the chain began has the full time to settle, so a row of dominoes
// is one chain however long it takes. One that has slept since then has only what's left of the
// chain's time, or two objects could keep waking each other for ever on the strength of one push.
fn disturbance(scene: Scene, object: Id, origin: Origin) -> Disturbance {
  has_slept_since = scene.objects.at(object).last_slept is some(frame) and frame > origin.frame
  Disturbance { origin, settling_since: if has_slept_since { origin.frame } else { scene.frame } }
}

fn Tracer.trace_frame(self, scene: Scene, pushes: Pushes) -> Map<Id, Trace> {
  proved require pushes.has_kept_to_contacts(scene)
  claim every id in scene.changes.woken { result.has(id) }
  claim are_sound(scene, pushes, result)

  var traces = push_traces(scene, pushes)
  for equally_likely in @leads(scene).chunks_by(lead => rank(lead.trace.origin)) {
    invariant are_sound(scene, pushes, traces)

    follow(scene, equally_likely, edit traces)
  }

  likeliest_first = suspects(scene)
  for at, object in likeliest_first {
    invariant are_sound(scene, pushes, traces)
    invariant every done in likeliest_first[..at] { traces.has(done) }

    cause: Cause = if scene.changes.declared.has(object) { :arrival } else { :spontaneous }
    origin = Origin { frame: scene.frame, cause, source: object }
    follow(scene, [Lead { object, trace: Trace { origin, by: none } }], edit traces)
  }

  traces
}

// Traces the wakes that a push accounts for, in the order in which it spread.
fn push_traces(scene: Scene, pushes: Pushes) -> Map<Id, Trace> {
  proved require pushes.has_kept_to_contacts(scene)
  claim are_sound(scene, pushes, result)

  var traces = Map<Id, Trace>()
  in_order = scene.changes.woken.keys().sorted_by(id => pushes.came_from.position(id) else -1)
  for at, id in in_order {
    invariant every object, trace in traces {
      is_possible(scene, object, trace) and trace.origin.cause is :push
    }

    invariant every done in in_order[..at] {
      traces.has(done) or pushes.moving(done, scene.frame) is none
    }

    push = pushes.moving(id, scene.frame) else continue
    origin = Origin { frame: push.frame, cause: :push, source: push.target }
    traces[id] = Trace { origin, by: pushes.came_from.get(id) }
  }

  traces
}

// Lists the neighbors that could have started this frame's wakes, likeliest first.
fn Tracer.leads(self, scene: Scene) -> List<Lead> {
  claim every lead in result { is_possible(scene, lead.object, lead.trace) }

  var leads = List<Lead>()
  for object in scene.changes.woken {
    for neighbor in scene.contacts.around(object) {
      origin = @origin_behind(scene, neighbor, object) else continue

      // An engine may wake an object as it removes it. That wake then heads the chain.
      if scene.changes.woken.has(neighbor) {
        leads.push(Lead { object: neighbor, trace: Trace { origin, by: none } })
      } else {
        leads.push(Lead { object, trace: Trace { origin, by: neighbor } })
      }
    }
  }

  leads.sorted_by(lead => {
    Trace { origin, by } = lead.trace
    (rank(origin), scene.objects.at(by else lead.object).awake_since, origin.source)
  })
}

// Returns what's to blame if this neighbor woke an object, or none if it can't have started that.
fn Tracer.origin_behind(self, scene: Scene, neighbor: Id, object: Id) -> Origin? {
  frame = scene.frame
  if scene.is_removed(neighbor) { return Origin { frame, cause: :removal, source: neighbor } }
  if scene.changes.woken.has(neighbor) or not scene.was_awake(neighbor) { return none }
  if @disturbed.get(neighbor) is some(earlier)
      and frame - earlier.settling_since <= @settle_frames {
    return earlier.origin
  }

  cause: Cause = if @impacts.has_hit(scene, neighbor, object) { :impact } else { :restless }
  Origin { frame, cause, source: neighbor }
}

// Of two origins with the same cause, the more recent is the likelier.
fn rank(origin: Origin) -> (Int, Int) { (Int(origin.cause), -origin.frame) }

// Lists this frame's wakes by how likely each is to have had no outside cause. An engine may wake a
// whole pile in any order, so an object whose contacts changed comes ahead of the first one logged.
fn suspects(scene: Scene) -> List<Id> {
  claim every id: Id { result.has(id) == scene.changes.woken.has(id) }

  if scene.changes.woken.is_empty() { return [] }
  jostled = scene.changes.jostled()
  scene.changes.woken.keys()
    .sorted_by(id => (not scene.changes.declared.has(id), not jostled.has(id)))
}

// Accepts each lead whose object has no trace yet, and then goes on, nearest first, to the other
// objects that woke in this frame and are in touch with those.
fn follow(scene: Scene, leads: [Lead], edit traces: Map<Id, Trace>) {
  proved require every lead in leads { is_possible(scene, lead.object, lead.trace) }
  claim every lead in leads { traces.has(lead.object) }
  claim every id, trace in old traces { traces.get(id) == trace }
  claim every id, trace in traces { (old traces).has(id) or is_possible(scene, id, trace) }

  var queue = Deque<Id>()
  for lead in leads {
    if traces.has(lead.object) { continue }
    traces[lead.object] = lead.trace
    queue.push_back(lead.object)
  }

  while queue.pop_front() is some(waker) {
    for object in scene.contacts.around(waker) {
      if traces.has(object) or not scene.changes.woken.has(object) { continue }
      traces[object] = Trace { origin: traces[waker].origin, by: waker }
      queue.push_back(object)
    }
  }
}
