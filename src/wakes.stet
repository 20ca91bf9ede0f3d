// Traces each wake to the neighbor that caused it, and to whatever began its chain.
import ./groups { Group }
import ./impacts { Impacts }
import ./log { Frame, FrameCount }
import ./objects { Id }
import ./pushes { Pushes, Reach }
import ./scene { Scene }

// If several of these could explain a wake, the first wins, so jitter is the last resort.
pub table Cause | is_jitter: Bool | description: Str {
  push          | false           | "was pushed"
  removal       | false           | "was removed"
  arrival       | false           | "was added"
  impact        | false           | "hit something"
  spontaneous   | true            | "woke by itself"
  restless      | true            | "stayed awake"
}

// Wakes that have the same origin make up a chain.
pub data Origin { frame: Frame, cause: Cause, source: Id }

// `by` is the neighbor that did the waking, if there was one.
pub data Trace { origin: Origin, by: Id? }

pub data Wake { frame: Frame, object: Id, group: Group, trace: Trace }

// A way to explain an object's wake.
type Lead { object: Id, trace: Trace }

// The chain that last woke the object. Any wake that it causes while it settles goes in that chain.
type Disturbance { origin: Origin, settling_since: Frame }

pub type Tracer {
  pub readonly wakes: List<Wake> = [],
  settle_frames: FrameCount,
  impacts: Impacts,
  disturbed: Map<Id, Disturbance> = Map(),
}

pub fn Tracer.new(settle_frames: FrameCount) -> Tracer {
  Tracer { settle_frames, impacts: Impacts(settle_frames) }
}

// Call this once a frame's events are all in, since engines may log a wake before its cause.
pub fn Tracer.record_frame(edit self, scene: Scene, pushes: Pushes) {
  @impacts.record_frame(scene)
  for object, trace in @trace_frame(scene, pushes) {
    @wakes.push(Wake { frame: scene.frame, object, group: scene.groups.group_of[object], trace })
    @disturbed[object] = disturbance(scene, object, trace.origin)
  }
}

// An object that was at rest when the chain began has the full time to settle, so a row of dominoes
// is one chain however long it takes. One that has slept since then has only what's left of the
// chain's time, or two objects could keep waking each other for ever on the strength of one push.
fn disturbance(scene: Scene, object: Id, origin: Origin) -> Disturbance {
  has_slept_since = scene.objects.at(object).last_slept is some(frame) and frame > origin.frame
  Disturbance { origin, settling_since: if has_slept_since { origin.frame } else { scene.frame } }
}

fn Tracer.trace_frame(self, scene: Scene, pushes: Pushes) -> Map<Id, Trace> {
  var traces = Map<Id, Trace>()
  nearest_first =
    scene.changes.woken.keys().sorted_by(id => pushes.moving(id, scene.frame)?.hops else 0)
  for id in nearest_first {
    if pushes.moving(id, scene.frame) is some(reach) { traces[id] = push_trace(reach, scene.frame) }
  }

  for equally_likely in @leads(scene).chunks_by(lead => rank(lead.trace.origin)) {
    follow(scene, equally_likely, edit traces)
  }

  for object in suspects(scene) {
    cause: Cause = if scene.changes.declared.has(object) { :arrival } else { :spontaneous }
    origin = Origin { frame: scene.frame, cause, source: object }
    follow(scene, [Lead { object, trace: Trace { origin, by: none } }], edit traces)
  }

  traces
}

// The contact that brought a push in an earlier frame may be gone by now.
fn push_trace(reach: Reach, frame: Frame) -> Trace {
  origin = Origin { frame: reach.push.frame, cause: :push, source: reach.push.target }
  Trace { origin, by: if reach.frame == frame { reach.via } else { none } }
}

// Lists the neighbors that could have started this frame's wakes, likeliest first.
fn Tracer.leads(self, scene: Scene) -> List<Lead> {
  var leads = List<Lead>()
  for object in scene.changes.woken {
    for neighbor in scene.contacts.around(object) {
      origin = @origin_behind(scene, neighbor, object) else continue
      leads.push(Lead { object, trace: Trace { origin, by: neighbor } })
    }
  }

  leads.sorted_by(lead => {
    origin = lead.trace.origin
    (rank(origin), scene.objects.at(origin.source).awake_since, origin.source)
  })
}

// Returns what's to blame if this neighbor woke an object, or none if it can't have started that.
fn Tracer.origin_behind(self, scene: Scene, neighbor: Id, object: Id) -> Origin? {
  frame = scene.frame
  if scene.changes.woken.has(neighbor) { return none }
  if scene.is_removed(neighbor) { return Origin { frame, cause: :removal, source: neighbor } }
  if not scene.was_awake(neighbor) { return none }
  if @disturbed.get(neighbor) is some(earlier)
      and frame - earlier.settling_since <= @settle_frames {
    return earlier.origin
  }

  cause: Cause = if @impacts.has_hit(scene, neighbor, object) { :impact } else { :restless }
  Origin { frame, cause, source: neighbor }
}

// Of two origins with the same cause, the more recent is the likelier.
fn rank(origin: Origin) -> (Int, Int) { (Int(origin.cause), -origin.frame) }

// Lists this frame's wakes by how likely each is to have had no outside cause. An engine may wake a
// whole pile in any order, so an object whose contacts changed comes ahead of the first one logged.
fn suspects(scene: Scene) -> List<Id> {
  if scene.changes.woken.is_empty() { return [] }
  jostled = scene.changes.jostled()
  scene.changes.woken.keys()
    .sorted_by(id => (not scene.changes.declared.has(id), not jostled.has(id)))
}

// Accepts each lead whose object has no trace yet, and then goes on, nearest first, to the other
// objects that woke in this frame and are in touch with those.
fn follow(scene: Scene, leads: [Lead], edit traces: Map<Id, Trace>) {
  var queue = Deque.of(copy leads)
  while queue.pop_front() is some(lead) {
    if traces.has(lead.object) { continue }
    traces[lead.object] = lead.trace
    for object in scene.contacts.around(lead.object) {
      if scene.changes.woken.has(object) and not traces.has(object) {
        queue.push_back(Lead { object, trace: Trace { ..lead.trace, by: lead.object } })
      }
    }
  }
}
