// Tells a real collision from an old contact that has only blinked off and on.
import ./log { Frame, FrameCount }
import ./objects { Id, Pair, pair_of }
import ./scene { Scene }

// Two objects meet when they touch for the first time, or after being apart long enough to settle.
type Meeting { met_in: Frame, last_begin: Frame, last_change: Frame }

pub type Impacts { settle_frames: FrameCount, meetings: Map<Pair, Meeting> = Map() }

pub fn Impacts.new(settle_frames: FrameCount) -> Impacts { Impacts { settle_frames } }

pub fn Impacts.record_frame(edit self, scene: Scene) {
  // Trembling never makes a new meeting, however long it goes on.
  claim every change in scene.changes.contacts {
    @meetings.get(change.pair)?.last_change == scene.frame
  }

  claim every pair, known in old @meetings {
    if scene.frame - known.last_change <= @settle_frames {
      @meetings.get(pair)?.met_in == known.met_in
    }
  }

  frame = scene.frame
  first = Meeting { met_in: frame, last_begin: frame, last_change: frame }
  for change in scene.changes.contacts {
    invariant every pair, known in old @meetings {
      if frame - known.last_change <= @settle_frames {
        @meetings.get(pair) is some(kept)
          and kept.met_in == known.met_in
          and frame - kept.last_change <= @settle_frames
      }
    }

    edit meeting = @meetings.get_or_insert(change.pair, first)
    if change.is_begin {
      if frame - meeting.last_change > @settle_frames { meeting.met_in = frame }
      meeting.last_begin = frame
    }

    meeting.last_change = frame
  }
}

// The two met lately, and last began to touch in this frame or after the sleeper had gone to sleep.
pub spec fn Impacts.is_hit(self, scene: Scene, striker: Id, sleeper: Id) -> Bool {
  meeting = @meetings.get(pair_of(striker, sleeper)) else return false
  was_asleep = scene.objects.has(sleeper)
    and scene.objects.at(sleeper).last_slept is some(frame)
    and frame < meeting.last_begin
  scene.frame <= meeting.met_in + @settle_frames
    and (meeting.last_begin == scene.frame or was_asleep)
}

pub fn Impacts.has_hit(self, scene: Scene, striker: Id, sleeper: Id) -> Bool {
  claim result == @is_hit(scene, striker, sleeper)

  Meeting { met_in, last_begin, .. } = @meetings[pair_of(striker, sleeper)]
  if scene.frame - met_in > @settle_frames { return false }
  if last_begin == scene.frame { return true }
  slept_in = scene.objects.at(sleeper).last_slept else return false
  slept_in < last_begin
}
