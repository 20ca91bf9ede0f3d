// Plays a log's entries in order, and collects what there is to report.
import ./bounces { Bounces }
import ./chains { MinChains, counts_as_jitter }
import ./disturbances { disturbed_groups }
import ./flicker { Flicker, MinChanges }
import ./log { Entry, Frame, FrameCount, Mistake }
import ./objects { Id }
import ./pushes { Pushes }
import ./scene { Oddity, Scene }
import ./spells { Spell, Spells }
import ./wakes { Tracer, is_no_invented_push }

pub data Thresholds {
  settle_frames: FrameCount,
  flicker_changes: MinChanges,
  flicker_gap: FrameCount,
  awake_frames: FrameCount,
}

// These suit a game that runs at 60 frames a second.
pub const defaults = Thresholds {
  settle_frames: 120,
  flicker_changes: 10,
  flicker_gap: 30,
  awake_frames: 600,
}

pub data IgnoredLines { first_line: Int, count: Int = 0 }

pub type Analysis {
  pub readonly scene: Scene = Scene(),
  pub readonly pushes: Pushes,
  pub readonly tracer: Tracer,
  pub readonly bounces: Bounces,
  pub readonly flicker: Flicker,
  spells: Spells,
  pub readonly event_count: Int = 0,
  pub readonly first_frame: Frame? = none,
  pub readonly ignored: Map<Oddity, IgnoredLines> = Map(),
}
  claim every push in @pushes.logged { push.frame <= @scene.frame }
  // A wake is only ever blamed on a push of that object, in that frame, that was in the log.
  claim every wake in @tracer.wakes { is_no_invented_push(@pushes, wake.trace.origin) }

pub fn Analysis.new(thresholds: Thresholds) -> Analysis {
  Analysis {
    pushes: Pushes(thresholds.settle_frames),
    tracer: Tracer(thresholds.settle_frames),
    bounces: Bounces(thresholds.settle_frames),
    flicker: Flicker(thresholds.flicker_changes, thresholds.flicker_gap),
    spells: Spells(max(thresholds.settle_frames, thresholds.awake_frames)),
  }
}

pub fn Analysis.add(edit self, entry: Entry, line_number: Int) {
  claim if succeeds { @scene.frame == entry.frame and @first_frame is not none }

  if entry.frame < @scene.frame { fail Mistake.frame_goes_back }
  @advance_to(entry.frame)
  if @first_frame is none { @first_frame = entry.frame }
  @event_count += 1
  @scene.apply(entry.event) catch Oddity(oddity) {
    @ignored.get_or_insert(oddity, IgnoredLines { first_line: line_number }).count += 1
  }
}

// Call this after the last entry, since nothing else says that the last frame is complete.
pub fn Analysis.finish(edit self) { @end_frame() }

pub spec fn Analysis.has_jitter(self, repeat_chains: MinChains?) -> Bool {
  any wake in @tracer.wakes {
    origin = wake.trace.origin
    counts_as_jitter(@tracer, origin.source, origin.cause, repeat_chains)
  }
}

pub fn Analysis.listed_spells(self) -> List<Spell> { @spells.listed(@scene) }

pub fn Analysis.advance_to(edit self, frame: Frame) {
  if frame == @scene.frame { return }
  @end_frame()
  @scene.start_frame(frame)
}

fn Analysis.end_frame(edit self) {
  spec scene = old @scene

  // Each of the frame's wakes is recorded once, and earlier ones are kept.
  claim (old @tracer.wakes).is_prefix_of(@tracer.wakes)
  claim every id in scene.changes.woken {
    @tracer.wakes[old @tracer.wakes.size..].count(wake => wake.object == id) == 1
  }

  // While a pushed object has its push, awake or not, no wake of it or next to it is ever jitter.
  claim every wake in @tracer.wakes[old @tracer.wakes.size..] {
    every target: Id {
      is_pushed = scene.changes.pushed.has(target) or (old @pushes).has_own(target, scene.frame)
      if is_pushed and (wake.object == target or scene.contacts.has(target, wake.object)) {
        wake.trace.origin.cause is :push and not wake.trace.origin.cause.is_jitter
      }
    }
  }

  // No contact that has ended, or lost an object, is left for the next frame's wakes.
  claim @scene.changes.are_empty()
  claim every a: Id, b: Id { @scene.contacts.has(a, b) == scene.is_open(a, b) }

  @pushes.spread(@scene)
  earlier_wakes = @tracer.wakes.size
  @tracer.record_frame(@scene, @pushes)
  @bounces.record_frame(@scene, @tracer.wakes[earlier_wakes..])
  @flicker.record_frame(@scene, @pushes, @bounces)
  @spells.follow_groups(@scene)
  disturbed = disturbed_groups(@scene, @pushes, @bounces, @tracer.wakes[earlier_wakes..])
  @spells.record_frame(@scene, disturbed)
  @pushes.forget_sleepers(@scene)
  @scene.end_frame()
  @spells.follow_groups(@scene)
}
