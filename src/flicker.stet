// Finds contacts that keep beginning and ending with no push or bounce to explain it.
import ./bounces { Bounces }
import ./log { Frame, FrameCount }
import ./objects { Pair }
import ./pushes { Pushes }
import ./scene { Scene }

// A begin and an end are just a contact, so it takes a third change to flicker at all.
pub type MinChanges = Int where it >= 3

// A series of one contact's begins and ends, each soon after the one before.
pub data Run { pair: Pair, first_frame: Frame, last_frame: Frame, changes: Int = 0 }

pub type Flicker {
  min_changes: MinChanges,
  max_gap: FrameCount,
  current: Map<Pair, Run> = Map(),
  past: List<Run> = [],
}
  claim every pair, run in @current { run.pair == pair }

spec fn Flicker.holds(self, run: Run) -> Bool { @current.get(run.pair) == run or @past.has(run) }

pub fn Flicker.new(min_changes: MinChanges, max_gap: FrameCount) -> Flicker {
  Flicker { min_changes, max_gap }
}

pub fn Flicker.record_frame(edit self, scene: Scene, pushes: Pushes, bounces: Bounces) {
  // No flicker is added to a contact while either object is under a push, or may be bouncing.
  claim every run: Run {
    has_excuse = pushes.is_acting_on_either(run.pair, scene.frame)
      or bounces.is_either_settling(run.pair, scene.frame)
    if has_excuse and @holds(run) { (old self).holds(run) }
  }

  // Such a change stops the contact's run, and any other change starts or prolongs one.
  claim every change in scene.changes.contacts {
    if is_excused(change.pair, scene.frame, pushes, bounces) {
      not @current.has(change.pair)
    } else {
      @current.get(change.pair) is some(run) and run.last_frame == scene.frame
    }
  }

  for change in scene.changes.contacts {
    if is_excused(change.pair, scene.frame, pushes, bounces) {
      @end_run(change.pair)
    } else {
      @count(change.pair, scene.frame)
    }
  }
}

pub fn is_excused(pair: Pair, frame: Frame, pushes: Pushes, bounces: Bounces) -> Bool {
  pushes.is_acting_on_either(pair, frame) or bounces.is_either_settling(pair, frame)
}

// Returns the runs that are long enough to report, longest first.
pub fn Flicker.runs(self) -> List<Run> {
  found = @past + @current.values().filter(run => @is_long(run))
  found.sorted_by(run => (-run.changes, run.first_frame, run.pair))
}

// Returns whether the contact could change in this frame, and that would still be part of the run.
pub fn Flicker.is_going(self, run: Run, scene: Scene) -> Bool {
  is_gone = scene.is_removed(run.pair.0) or scene.is_removed(run.pair.1)
  not is_gone and @current.get(run.pair) == run and @is_recent(run, scene.frame)
}

fn Flicker.is_recent(self, run: Run, frame: Frame) -> Bool { frame - run.last_frame <= @max_gap }

fn Flicker.is_long(self, run: Run) -> Bool { run.changes >= @min_changes }

fn Flicker.count(edit self, pair: Pair, frame: Frame) {
  if @current.get(pair) is some(run) and not @is_recent(run, frame) { @end_run(pair) }
  edit run = @current.get_or_insert(pair, Run { pair, first_frame: frame, last_frame: frame })
  run.last_frame = frame
  run.changes += 1
}

fn Flicker.end_run(edit self, pair: Pair) {
  if @current.swap_remove(pair) is some(run) and @is_long(run) { @past.push(run) }
}
