// Tells a real collision from an old contact that has only blinked off and on.
import ./log { Frame, FrameCount }
import ./objects { Id, Pair, pair_of }
import ./scene { Scene }

// Two objects meet when they touch for the first time, or after being apart long enough to settle.
type Meeting { met_in: Frame, last_change: Frame }

pub type Impacts { settle_frames: FrameCount, meetings: Map<Pair, Meeting> = Map() }

pub fn Impacts.new(settle_frames: FrameCount) -> Impacts { Impacts { settle_frames } }

pub fn Impacts.record_frame(edit self, scene: Scene) {
  frame = scene.frame
  for change in scene.changes.contacts {
    edit meeting =
      @meetings.get_or_insert(change.pair, Meeting { met_in: frame, last_change: frame })
    if change.is_begin and frame - meeting.last_change > @settle_frames { meeting.met_in = frame }
    meeting.last_change = frame
  }
}

// The two met in this frame, or lately and after the sleeper had gone to sleep.
pub spec fn Impacts.is_hit(self, scene: Scene, striker: Id, sleeper: Id) -> Bool {
  met_in = @meetings.get(pair_of(striker, sleeper))?.met_in else return false
  was_asleep = scene.objects.has(sleeper)
    and scene.objects.at(sleeper).last_slept is some(frame)
    and frame < met_in
  met_in == scene.frame or (was_asleep and scene.frame <= met_in + @settle_frames)
}

pub fn Impacts.has_hit(self, scene: Scene, striker: Id, sleeper: Id) -> Bool {
  claim result == @is_hit(scene, striker, sleeper)

  met_in = @meetings[pair_of(striker, sleeper)].met_in
  if met_in == scene.frame { return true }
  slept_in = scene.objects.at(sleeper).last_slept else return false
  slept_in < met_in and scene.frame - met_in <= @settle_frames
}
