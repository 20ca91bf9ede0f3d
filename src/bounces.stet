// Which objects may still be bouncing, because they were lately added or woken for a good reason.
import ./log { Frame, FrameCount }
import ./objects { Id, Pair }
import ./scene { Scene }
import ./wakes { Wake }

pub type Bounces {
  settle_frames: FrameCount,

  // The frame in which each object was declared as moving, if it was.
  added_in: Map<Id, Frame> = Map(),

  // The frame of each object's latest wake, unless that was jitter.
  woke_in: Map<Id, Frame> = Map(),
}

pub fn Bounces.new(settle_frames: FrameCount) -> Bounces { Bounces { settle_frames } }

// Takes just this frame's wakes.
pub fn Bounces.record_frame(edit self, scene: Scene, wakes: [Wake]) {
  // Only a `moving` line or a wake that isn't jitter starts the time, and jitter ends a wake's.
  claim every id: Id {
    is_added = scene.changes.declared.has(id) and scene.is_moving(id)
    @added_in.get(id) == if is_added { scene.frame } else { (old @added_in).get(id) }
  }

  claim every id: Id {
    @woke_in.get(id) == match wakes.last_where(wake => wake.object == id) {
      some(wake) if wake.trace.origin.cause.is_jitter => none
      some(wake) => wake.frame
      none => (old @woke_in).get(id)
    }
  }

  for id in scene.changes.declared {
    if scene.objects.at(id).kind is :moving { @added_in[id] = scene.frame }
  }

  for wake in wakes {
    if wake.trace.origin.cause.is_jitter {
      @woke_in.swap_remove(wake.object)
    } else {
      @woke_in[wake.object] = wake.frame
    }
  }
}

pub fn Bounces.is_either_settling(self, pair: Pair, frame: Frame) -> Bool {
  @is_settling(pair.0, frame) or @is_settling(pair.1, frame)
}

fn Bounces.is_settling(self, id: Id, frame: Frame) -> Bool {
  // An object can't wake before the frame in which it's added, so the wake is the later of the two.
  since = @woke_in.get(id) else @added_in.get(id) else return false
  frame - since <= @settle_frames
}
