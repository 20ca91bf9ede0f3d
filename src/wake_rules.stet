// The rules that `Tracer.record_frame` claims of a frame's wakes.
part of wakes

// The object woke in this frame, and whatever is said to have woken it touched it in this frame.
// That's never scenery or an object that slept all frame, unless it was just removed.
spec fn is_possible(scene: Scene, object: Id, trace: Trace) -> Bool {
  scene.changes.woken.has(object)
    and if trace.by is some(by) {
      scene.contacts.has(by, object)
        and ((scene.is_moving(by) and not scene.slept_all_frame(by))
          or (trace.origin.cause is :removal and scene.changes.removed.has(by)))
    }
}

// The one other way: a neighbor, awake or not, woke the object by a push of its own that still
// lasts.
spec fn is_from_pushed_neighbor(scene: Scene, pushes: Pushes, object: Id, trace: Trace) -> Bool {
  Origin { frame, cause, source } = trace.origin
  scene.changes.woken.has(object)
    and cause is :push
    and trace.by == source
    and scene.contacts.has(source, object)
    and pushes.acting_on(source, scene.frame) == Push { target: source, frame }
}

spec fn is_sound(scene: Scene, pushes: Pushes, object: Id, trace: Trace) -> Bool {
  (is_possible(scene, object, trace) or is_from_pushed_neighbor(scene, pushes, object, trace))
    and blames_any_push(scene, pushes, object, trace)
}

// If a push is acting on the object, that very push is blamed.
spec fn blames_any_push(scene: Scene, pushes: Pushes, object: Id, trace: Trace) -> Bool {
  Origin { frame, cause, source } = trace.origin
  if pushes.acting_on(object, scene.frame) is some(push) {
    cause is :push and not cause.is_jitter and source == push.target and frame == push.frame
  }
}

pub spec fn is_no_invented_push(pushes: Pushes, origin: Origin) -> Bool {
  if origin.cause is :push {
    pushes.logged.has(Push { target: origin.source, frame: origin.frame })
  }
}

// The chain from which an object is still settling.
spec fn Tracer.chain_of(self, id: Id, frame: Frame) -> Origin? {
  state = try @settling.get(id)
  if frame <= state.since + @settle_frames { state.origin } else { none }
}

// The wake carries on its waker's chain, or begins one whose cause did happen in this frame.
spec fn Tracer.has_grounds(self, scene: Scene, object: Id, trace: Trace) -> Bool {
  Origin { frame, cause, source } = trace.origin
  if trace.by is some(by) and @chain_of(by, scene.frame) == trace.origin { return true }
  frame == scene.frame and source == (trace.by else object) and match cause {
    :push => false
    :removal => scene.changes.removed.has(source)
    :arrival => trace.by is none and scene.changes.declared.has(source)
    :impact => trace.by is not none and @impacts.is_hit(scene, source, object)
    :restless => trace.by is not none and not @impacts.is_hit(scene, source, object)
    :spontaneous => trace.by is none and not scene.changes.declared.has(source)
  }
}

// Each of a frame's wakes is under a push, or has grounds, or is in the chain of its waker,
// which woke before it.
spec fn Tracer.explains(self, scene: Scene, pushes: Pushes, wakes: [Wake]) -> Bool {
  every at, wake in wakes {
    pushes.acting_on(wake.object, scene.frame) is not none
      or @has_grounds(scene, wake.object, wake.trace)
      or any earlier in 0..at {
        wakes[earlier].object == wake.trace.by and wakes[earlier].trace.origin == wake.trace.origin
      }
  }
}

// No neighbor gives the wake a cause that comes before the one that's blamed.
spec fn Tracer.is_first_cause(self, scene: Scene, object: Id, blamed: Cause) -> Bool {
  every neighbor: Id {
    if @cause_from(scene, neighbor, object) is some(cause) {
      precedence(blamed) <= precedence(cause)
    }
  }
}

// Nothing has pushed, added, removed or hit the object, and no neighbor brings it such a chain.
spec fn Tracer.has_no_excuse(self, scene: Scene, pushes: Pushes, object: Id) -> Bool {
  pushes.acting_on(object, scene.frame) is none
    and not scene.changes.declared.has(object)
    and not scene.changes.removed.has(object)
    and every neighbor: Id {
      if scene.contacts.has(neighbor, object) {
        not scene.changes.removed.has(neighbor)
          and not @impacts.is_hit(scene, neighbor, object)
          and if @chain_of(neighbor, scene.frame) is some(origin) { origin.cause.is_jitter }
      }
    }
}

// The cause that a neighbor gives a wake, if it didn't wake in this frame itself.
spec fn Tracer.cause_from(self, scene: Scene, neighbor: Id, object: Id) -> Cause? {
  opaque
  if not scene.contacts.has(neighbor, object) or scene.changes.woken.has(neighbor) { return none }
  if scene.changes.removed.has(neighbor) { return :removal }
  if not scene.is_moving(neighbor) or scene.slept_all_frame(neighbor) { return none }
  if @chain_of(neighbor, scene.frame) is some(origin) { return origin.cause }
  if @impacts.is_hit(scene, neighbor, object) { :impact } else { :restless }
}

// A cause's place in README.md's table. The lowest wins.
spec fn precedence(cause: Cause) -> Int {
  match cause {
    :push => 1
    :removal => 2
    :arrival => 3
    :impact => 4
    :restless => 5
    :spontaneous => 6
  }
}

claim every cause: Cause { cause.is_jitter == (cause is :restless | :spontaneous) }

// A frame is traced with its own hits, and the chains from before it.
spec fn Tracer.as_traced(self, before: Tracer) -> Tracer { Tracer { ..before, impacts: @impacts } }
