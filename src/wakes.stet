// Traces each wake to the neighbor that caused it, and to whatever began its chain.
part wake_rules, proofs/wakes

import ./groups { Group }
import ./impacts { Impacts }
import ./log { Frame, FrameCount }
import ./objects { Id }
import ./pushes { Push, Pushes }
import ./scene { Scene }

// If several of these could explain a wake, the first wins, so jitter is the last resort.
pub table Cause | is_jitter: Bool | description: Str {
  push          | false           | "was pushed"
  removal       | false           | "was removed"
  arrival       | false           | "was added"
  impact        | false           | "hit something"
  restless      | true            | "stayed awake"
  spontaneous   | true            | "woke by itself"
}

// Wakes that have the same origin make up a chain.
pub data Origin { frame: Frame, cause: Cause, source: Id }

// `by` is the neighbor that did the waking, if there was one.
pub data Trace { origin: Origin, by: Id? }

pub data Wake { frame: Frame, object: Id, group: Group, trace: Trace }

// A way to explain an object's wake.
type Lead { object: Id, trace: Trace }

// The chain that last woke an object, and the frame from which it has been settling. Any wake that
// it causes while it settles goes in that chain.
type Settling { origin: Origin, since: Frame }

pub type Tracer {
  pub readonly wakes: List<Wake> = [],
  pub readonly settle_frames: FrameCount,
  impacts: Impacts,
  settling: Map<Id, Settling> = Map(),
}
  // An object settles from its wake in a chain, or from the start of that chain.
  claim every id, state in @settling {
    any wake in @wakes {
      wake.object == id
        and wake.trace.origin == state.origin
        and (state.since == wake.frame or state.since == state.origin.frame)
    }
  }

pub fn Tracer.new(settle_frames: FrameCount) -> Tracer {
  Tracer { settle_frames, impacts: Impacts(settle_frames) }
}

// Call this once a frame's events are all in, since engines may log a wake before its cause.
pub fn Tracer.record_frame(edit self, scene: Scene, pushes: Pushes) {
  proved require pushes.has_kept_to_contacts(scene) and pushes.has_reached_wakes(scene)
  proved require every wake in @wakes { is_no_invented_push(pushes, wake.trace.origin) }
  claim every wake in @wakes { is_no_invented_push(pushes, wake.trace.origin) }

  // Earlier wakes are kept, and each object that woke in this frame gets exactly one more.
  claim @wakes.size >= old @wakes.size and @wakes[..old @wakes.size] == old @wakes
  claim every id in scene.changes.woken {
    @wakes[old @wakes.size..].count(wake => wake.object == id) == 1
  }

  claim every wake in @wakes[old @wakes.size..] {
    wake.frame == scene.frame and is_sound(scene, pushes, wake.object, wake.trace)
  }

  // Each wake has a true cause, and the first that fits. With no excuse for any, all are jitter.
  claim @as_traced(old self).explains(scene, pushes, @wakes[old @wakes.size..])
  claim every wake in @wakes[old @wakes.size..] {
    @as_traced(old self).is_first_cause(scene, wake.object, wake.trace.origin.cause)
  }

  claim if every id in scene.changes.woken {
    @as_traced(old self).has_no_excuse(scene, pushes, id)
  } {
    every wake in @wakes[old @wakes.size..] { wake.trace.origin.cause.is_jitter }
  }

  // Objects that touch and wake together have the same cause, so one excuse covers them all. Being
  // added is such an excuse.
  claim every one in @wakes[old @wakes.size..] {
    every other in @wakes[old @wakes.size..] {
      if scene.contacts.has(one.object, other.object) {
        one.trace.origin.cause == other.trace.origin.cause
      }
    }
  }

  claim every wake in @wakes[old @wakes.size..] {
    if scene.changes.declared.has(wake.object) { not wake.trace.origin.cause.is_jitter }
  }

  // Only a push comes ahead of a removal, for an object that wakes as it's removed.
  claim every wake in @wakes[old @wakes.size..] {
    if scene.changes.removed.has(wake.object) { wake.trace.origin.cause is :push | :removal }
  }

  @impacts.record_frame(scene)
  spec before = self
  traces = @trace_frame(scene, pushes)
  @add_wakes(scene, traces)

  spec added = @wakes[old @wakes.size..]
  prove identical(before, @as_traced(old self))

  // This keeps the proof that neighbors share a cause quick.
  prove every wake in added { traces.get(wake.object) == wake.trace }
  proof causes_pass_down(before, scene, pushes, added, added.size)
}

fn Tracer.add_wakes(edit self, scene: Scene, traces: Map<Id, Trace>) {
  claim @wakes.size == old @wakes.size + traces.size and @wakes[..old @wakes.size] == old @wakes
  claim every at, wake in @wakes[old @wakes.size..] {
    wake.frame == scene.frame
      and wake.object == traces.key_at(at)
      and wake.trace == traces.value_at(at)
  }

  claim every id, _ in traces {
    @wakes[old @wakes.size..].count(wake => wake.object == id) == 1
  }

  // Only a wake puts an object in a chain, and waking it again doesn't prolong that chain.
  claim every id: Id {
    traces.has(id) or @settling.get(id) == (old @settling).get(id)
  }

  claim every id, trace in traces {
    was_at_rest =
      scene.objects.has(id) and (scene.objects.at(id).last_slept else 0) <= trace.origin.frame
    since = if was_at_rest { scene.frame } else { trace.origin.frame }
    @settling.get(id) == Settling { origin: trace.origin, since }
  }

  for object, trace in traces {
    @wakes.push(Wake { frame: scene.frame, object, group: scene.groups.group_of[object], trace })
    @settling[object] = settling_after_wake(scene, object, trace.origin)
  }
}

// An object that was at rest when the chain began has the full time to settle, so a row of dominoes
// is one chain however long it takes. One that has slept since then has only what's left of the
// chain's time, or two objects could keep waking each other for ever on the strength of one push.
fn settling_after_wake(scene: Scene, object: Id, origin: Origin) -> Settling {
  has_slept_since = scene.objects.at(object).last_slept is some(frame) and frame > origin.frame
  Settling { origin, since: if has_slept_since { origin.frame } else { scene.frame } }
}

fn Tracer.trace_frame(self, scene: Scene, pushes: Pushes) -> Map<Id, Trace> {
  proved require pushes.has_kept_to_contacts(scene) and pushes.has_reached_wakes(scene)
  claim every id in scene.changes.woken { result.has(id) }
  claim @are_valid(scene, pushes, result)
  claim every object, trace in result { @is_first_cause(scene, object, trace.origin.cause) }
  claim every object, trace in result {
    if scene.changes.declared.has(object) { not trace.origin.cause.is_jitter }
  }

  claim every object in scene.changes.woken {
    if scene.changes.removed.has(object) {
      result.get(object) is some(trace) and trace.origin.cause is :push | :removal
    }
  }

  leads = @leads(scene)
  likeliest_first = suspects(scene)
  var traces = push_traces(scene, pushes)

  // Every excuse comes ahead of any jitter, and being added is the last of them.
  excuses = leads.filter(lead => not lead.trace.origin.cause.is_jitter)
  added = likeliest_first.filter(id => scene.changes.declared.has(id))
  @explain(scene, pushes, excuses, added, edit traces)
  spec excused = traces
  prove every _, trace in excused { not trace.origin.cause.is_jitter }
  prove every lead in leads {
    lead.trace.origin.cause.is_jitter or is_as_good(excused, lead)
  }

  @explain(scene, pushes, leads, likeliest_first, edit traces)
  prove every lead in leads { is_as_good(traces, lead) }
  prove every object in scene.changes.woken {
    every neighbor: Id {
      if @cause_from(scene, neighbor, object) is some(cause) {
        traces.get(object) is some(trace) and precedence(trace.origin.cause) <= precedence(cause)
      }
    }
  }

  prove every object, _ in traces { scene.changes.woken.has(object) }
  prove every object, _ in traces {
    if scene.changes.declared.has(object) { excused.has(object) }
  } by {
    prove likeliest_first.has(object)
    prove if scene.changes.declared.has(object) { added.has(object) }
  }

  traces
}

// Follows the leads, and then starts a chain from each of the objects that has no trace yet.
fn Tracer.explain(
  self,
  scene: Scene,
  pushes: Pushes,
  leads: [Lead],
  objects: [Id],
  edit traces: Map<Id, Trace>,
) {
  proved require every lead in leads {
    is_possible(scene, lead.object, lead.trace) and @has_grounds(scene, lead.object, lead.trace)
  }

  proved require every id in objects { scene.changes.woken.has(id) }
  proved require @are_valid(scene, pushes, traces)
  claim @are_valid(scene, pushes, traces)
  claim every id, trace in old traces { traces.get(id) == trace }
  claim every id in objects { traces.has(id) }
  claim every lead in leads { (old traces).has(lead.object) or is_as_good(traces, lead) }
  claim if are_excuses(scene, leads, objects) {
    every id, trace in traces { (old traces).has(id) or not trace.origin.cause.is_jitter }
  }

  follow_in_order(scene, leads, edit traces)
  spec led = traces
  proof stay_valid(self, scene, pushes, leads, old traces, led)
  for at, object in objects {
    invariant @are_valid(scene, pushes, traces)
    invariant every id, trace in led { traces.get(id) == trace }
    invariant every done in objects[..at] { traces.has(done) }
    invariant if are_excuses(scene, leads, objects) {
      every id, trace in traces { (old traces).has(id) or not trace.origin.cause.is_jitter }
    }

    cause: Cause = if scene.changes.declared.has(object) { :arrival } else { :spontaneous }
    origin = Origin { frame: scene.frame, cause, source: object }
    lead = Lead { object, trace: Trace { origin, by: none } }
    spec before = traces
    follow(scene, [lead], edit traces)
    proof stay_valid(self, scene, pushes, [lead], before, traces)
  }
}

// Traces the wakes that a push accounts for, in the order in which it spread.
fn push_traces(scene: Scene, pushes: Pushes) -> Map<Id, Trace> {
  proved require pushes.has_kept_to_contacts(scene) and pushes.has_reached_wakes(scene)
  claim are_sound(scene, pushes, result) and are_shared(scene, result)
  claim every id, _ in result { pushes.acting_on(id, scene.frame) is not none }

  var traces = Map<Id, Trace>()
  in_order = pushes.in_turn(scene.changes.woken.keys())
  for at, id in in_order {
    invariant every object, trace in traces {
      is_sound(scene, pushes, object, trace) and pushes.acting_on(object, scene.frame) is not none
    }

    invariant every done in in_order[..at] {
      traces.has(done) or pushes.acting_on(done, scene.frame) is none
    }

    push = pushes.acting_on(id, scene.frame) else continue
    origin = Origin { frame: push.frame, cause: :push, source: push.target }
    traces[id] = Trace { origin, by: pushes.came_from.get(id)?.from }
  }

  traces
}

// Lists the objects that could have started this frame's wakes, the longest awake first.
fn Tracer.leads(self, scene: Scene) -> List<Lead> {
  claim every lead in result {
    is_possible(scene, lead.object, lead.trace) and @has_grounds(scene, lead.object, lead.trace)
  }

  claim every object in scene.changes.woken {
    every neighbor: Id { @has_lead(scene, result, neighbor, object) }
  }

  claim every object in scene.changes.woken { has_removal_lead(scene, result, object) }

  var leads = List<Lead>()
  for object in scene.changes.woken { @add_leads(scene, object, edit leads) }
  add_own_removals(scene, edit leads)

  leads.sorted_by(lead => {
    (scene.objects.at(lead.trace.by else lead.object).awake_since, lead.trace.origin.source)
  })
}

// Adds a lead for each neighbor that could have started the object's wake.
fn Tracer.add_leads(self, scene: Scene, object: Id, edit leads: List<Lead>) {
  proved require scene.changes.woken.has(object)
  claim every lead in old leads { leads.has(lead) }
  claim every lead in leads {
    (old leads).has(lead)
      or (is_possible(scene, lead.object, lead.trace)
        and @has_grounds(scene, lead.object, lead.trace))
  }

  claim every neighbor: Id { @has_lead(scene, leads, neighbor, object) }

  neighbors = scene.contacts.around(object)
  for neighbor in neighbors {
    invariant every done: Id { _rest.has(done) or @has_lead(scene, leads, done, object) }

    origin = @origin_behind(scene, neighbor, object) else continue
    leads.push(Lead { object, trace: Trace { origin, by: neighbor } })
  }
}

// An engine may wake an object as it removes it, and that wake can then head the removal's chain.
// If another removal explains it too, it only has a lead of its own when a neighbor woke with it,
// and the better of the two leads wins. Call this once the neighbors' leads are all in.
fn add_own_removals(scene: Scene, edit leads: List<Lead>) {
  claim every lead in old leads { leads.has(lead) }
  claim every lead in leads {
    own = Origin { frame: scene.frame, cause: :removal, source: lead.object }
    (old leads).has(lead)
      or (lead.trace == Trace { origin: own, by: none }
        and scene.changes.woken.has(lead.object)
        and scene.changes.removed.has(lead.object))
  }

  claim every object in scene.changes.woken { has_removal_lead(scene, leads, object) }

  removals = leads.filter(lead => lead.trace.origin.cause is :removal)
  explained = Set.of(removals.map(lead => lead.object))
  prove every object in explained { has_removal_lead(scene, leads, object) }
  for at, object in scene.changes.removed {
    invariant every lead in old leads { leads.has(lead) }
    invariant every done in scene.changes.removed[..at] {
      if scene.changes.woken.has(done) { has_removal_lead(scene, leads, done) }
    }

    if not scene.changes.woken.has(object) { continue }
    if explained.has(object) and not has_woken_neighbor(scene, object) { continue }
    origin = Origin { frame: scene.frame, cause: :removal, source: object }
    leads.push(Lead { object, trace: Trace { origin, by: none } })
  }
}

fn has_woken_neighbor(scene: Scene, object: Id) -> Bool {
  scene.contacts.around(object).any(neighbor => scene.changes.woken.has(neighbor))
}

// Returns what's to blame if this neighbor woke an object, or none if it can't have started that.
// One that woke in this frame too can't, since it only passes on its own wake's origin, in
// `follow`.
fn Tracer.origin_behind(self, scene: Scene, neighbor: Id, object: Id) -> Origin? {
  frame = scene.frame
  if scene.changes.woken.has(neighbor) { return none }
  if scene.is_removed(neighbor) { return Origin { frame, cause: :removal, source: neighbor } }
  if not scene.was_awake(neighbor) { return none }
  if @settling.get(neighbor) is some(earlier) and frame - earlier.since <= @settle_frames {
    return earlier.origin
  }

  cause: Cause = if @impacts.has_hit(scene, neighbor, object) { :impact } else { :restless }
  Origin { frame, cause, source: neighbor }
}

// Of two origins with the same cause, the more recent is the likelier.
fn rank(origin: Origin) -> (Int, Int) { (Int(origin.cause), -origin.frame) }

// Lists this frame's wakes by how likely each is to have had no outside cause. An engine may wake a
// whole pile in any order, so an object whose contacts changed comes ahead of the first one logged.
fn suspects(scene: Scene) -> List<Id> {
  claim every id: Id { result.has(id) == scene.changes.woken.has(id) }

  if scene.changes.woken.is_empty() { return [] }
  jostled = scene.changes.jostled()
  scene.changes.woken.keys().sorted_by(id => not jostled.has(id))
}

// Follows the leads a rank at a time, so that each wake goes to the best one that can reach it.
fn follow_in_order(scene: Scene, leads: [Lead], edit traces: Map<Id, Trace>) {
  proved require every lead in leads { is_possible(scene, lead.object, lead.trace) }
  proved require are_shared(scene, traces)
  claim are_shared(scene, traces) and has_followed(scene, leads, old traces, traces)

  claim every lead in leads {
    (old traces).has(lead.object)
      or (traces.get(lead.object) is some(trace) and rank(trace.origin) <= rank(lead.trace.origin))
  }

  by_rank = leads.group_by(lead => rank(lead.trace.origin))
  ranks = by_rank.keys().sorted()
  for at, next in ranks {
    invariant are_shared(scene, traces) and has_followed(scene, leads, old traces, traces)

    invariant every id, trace in traces {
      (old traces).has(id) or every later in ranks[at..] { rank(trace.origin) <= later }
    }

    invariant every lead in leads {
      if ranks[..at].has(rank(lead.trace.origin)) {
        (old traces).has(lead.object)
          or (traces.get(lead.object) is some(trace)
            and rank(trace.origin) <= rank(lead.trace.origin))
      }
    }

    prove every lead in by_rank[next] { rank(lead.trace.origin) == next }
    prove every lead in leads {
      if rank(lead.trace.origin) == next { by_rank[next].has(lead) }
    }

    follow(scene, by_rank[next], edit traces)
    prove every id, trace in traces { (old traces).has(id) or rank(trace.origin) <= next }
  }
}

// Accepts each lead whose object has no trace yet, and then goes on, nearest first, to the other
// objects that woke in this frame and are in touch with those.
fn follow(scene: Scene, leads: [Lead], edit traces: Map<Id, Trace>) {
  proved require every lead in leads { is_possible(scene, lead.object, lead.trace) }
  proved require every lead in leads { lead.trace.origin.cause == leads[0].trace.origin.cause }
  proved require are_shared(scene, traces)
  claim every lead in leads { traces.has(lead.object) }
  claim are_shared(scene, traces) and has_followed(scene, leads, old traces, traces)

  var queue = Deque<Id>()
  for lead in leads {
    if traces.has(lead.object) { continue }
    traces[lead.object] = lead.trace
    queue.push_back(lead.object)
  }

  while queue.pop_front() is some(waker) {
    invariant every id in queue { scene.changes.woken.has(id) and not (old traces).has(id) }
    invariant every id, _ in traces { queue.has(id) or has_spread(scene, traces, id) }

    neighbors = scene.contacts.around(waker)
    for object in neighbors {
      invariant every id, _ in traces {
        id == waker or queue.has(id) or has_spread(scene, traces, id)
      }

      invariant every done in scene.changes.woken {
        if scene.contacts.has(waker, done) { _rest.has(done) or traces.has(done) }
      }

      invariant has_followed(scene, leads, old traces, traces)
      invariant every id in queue { scene.changes.woken.has(id) and not (old traces).has(id) }

      if traces.has(object) or not scene.changes.woken.has(object) { continue }
      traces[object] = Trace { origin: traces[waker].origin, by: waker }
      queue.push_back(object)
    }
  }

  prove every id, _ in traces { has_spread(scene, traces, id) }
  proof stay_shared(scene, leads, old traces, traces)
}
