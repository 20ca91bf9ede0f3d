// What holds partway through the tracing of a frame.
part of wakes

spec fn are_sound(scene: Scene, pushes: Pushes, traces: Map<Id, Trace>) -> Bool {
  (every id, trace in traces { is_sound(scene, pushes, id, trace) })
    and every id in scene.changes.woken {
      traces.has(id) or pushes.acting_on(id, scene.frame) is none
    }
}

// Whatever woke next to this object has a trace.
spec fn has_spread(scene: Scene, traces: Map<Id, Trace>, id: Id) -> Bool {
  every other in scene.changes.woken {
    if scene.contacts.has(id, other) { traces.has(other) }
  }
}

// Whatever woke next to a traced object is traced too, and to the same cause.
spec fn are_shared(scene: Scene, traces: Map<Id, Trace>) -> Bool {
  every id, trace in traces {
    scene.changes.woken.has(id) and every other in scene.changes.woken {
      if scene.contacts.has(id, other) {
        traces.get(other) is some(found) and found.origin.cause == trace.origin.cause
      }
    }
  }
}

spec fn Tracer.are_valid(self, scene: Scene, pushes: Pushes, traces: Map<Id, Trace>) -> Bool {
  are_sound(scene, pushes, traces)
    and are_shared(scene, traces)
    and @are_grounded(scene, pushes, traces)
}

spec fn are_excuses(scene: Scene, leads: [Lead], objects: [Id]) -> Bool {
  (every lead in leads { not lead.trace.origin.cause.is_jitter })
    and every id in objects { scene.changes.declared.has(id) }
}

spec fn is_as_good(traces: Map<Id, Trace>, lead: Lead) -> Bool {
  traces.get(lead.object) is some(trace)
    and precedence(trace.origin.cause) <= precedence(lead.trace.origin.cause)
}

spec fn Tracer.has_lead(self, scene: Scene, leads: [Lead], neighbor: Id, object: Id) -> Bool {
  if @cause_from(scene, neighbor, object) is some(cause) {
    any lead in leads { lead.object == object and lead.trace.origin.cause == cause }
  }
}

spec fn has_removal_lead(scene: Scene, leads: [Lead], object: Id) -> Bool {
  if scene.changes.removed.has(object) {
    any lead in leads {
      lead.object == object and lead.trace.origin.cause is :removal
    }
  }
}

spec fn Tracer.are_grounded(self, scene: Scene, pushes: Pushes, traces: Map<Id, Trace>) -> Bool {
  every id, trace in traces {
    pushes.acting_on(id, scene.frame) is not none
      or @has_grounds(scene, id, trace)
      or follows_waker(traces, id, trace)
  }
}

spec fn follows_waker(traces: Map<Id, Trace>, id: Id, trace: Trace) -> Bool {
  trace.by is some(by)
    and traces.get(by) is some(earlier)
    and earlier.origin == trace.origin
    and traces.position(by) is some(first)
    and traces.position(id) is some(second)
    and first < second
}

// Traces have only been added, and each of those is a lead or follows from its waker's.
spec fn has_followed(
  scene: Scene,
  leads: [Lead],
  before: Map<Id, Trace>,
  traces: Map<Id, Trace>,
) -> Bool {
  (every id, trace in before {
    traces.get(id) == trace and traces.position(id) == before.position(id)
  })
    and every object, trace in traces {
      before.has(object)
        or (is_possible(scene, object, trace)
          and (any lead in leads { lead.trace.origin == trace.origin })
          and (leads.has(Lead { object, trace }) or follows_waker(traces, object, trace)))
    }
}

proof fn stay_shared(scene: Scene, leads: [Lead], before: Map<Id, Trace>, traces: Map<Id, Trace>) {
  require are_shared(scene, before), has_followed(scene, leads, before, traces)
  require every lead in leads { lead.trace.origin.cause == leads[0].trace.origin.cause }
  require every id, _ in traces { has_spread(scene, traces, id) }
  claim are_shared(scene, traces)

  prove every id, trace in traces {
    before.has(id) or trace.origin.cause == leads[0].trace.origin.cause
  }

  prove every id, _ in traces {
    every other in scene.changes.woken {
      if scene.contacts.has(id, other) { before.has(id) == before.has(other) }
    }
  }
}

proof fn stay_valid(
  tracer: Tracer,
  scene: Scene,
  pushes: Pushes,
  leads: [Lead],
  before: Map<Id, Trace>,
  traces: Map<Id, Trace>,
) {
  require tracer.are_valid(scene, pushes, before), has_followed(scene, leads, before, traces)
  require every lead in leads { tracer.has_grounds(scene, lead.object, lead.trace) }
  claim are_sound(scene, pushes, traces) and tracer.are_grounded(scene, pushes, traces)

  prove every id, trace in traces {
    before.get(id) == trace or (not before.has(id) and is_possible(scene, id, trace))
  }
}

proof fn causes_pass_down(tracer: Tracer, scene: Scene, pushes: Pushes, wakes: [Wake], count: Int) {
  require 0 <= count <= wakes.size, tracer.explains(scene, pushes, wakes)
  require every wake in wakes { is_sound(scene, pushes, wake.object, wake.trace) }
  require every wake in tracer.wakes { is_no_invented_push(pushes, wake.trace.origin) }
  claim every at in 0..count { is_no_invented_push(pushes, wakes[at].trace.origin) }
  claim if every id in scene.changes.woken { tracer.has_no_excuse(scene, pushes, id) } {
    every at in 0..count { wakes[at].trace.origin.cause.is_jitter }
  }

  if count > 0 { causes_pass_down(tracer, scene, pushes, wakes, count - 1) }
}
