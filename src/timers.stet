// A timer for each awake object, filed by group. A whole group's timers can be restarted in every
// frame, since that only visits those that were set since the last time.
import ./groups { Group }
import ./log { Frame }
import ./objects { Id }

// One group's timers. Each runs from the group's last restart, or else from a frame of its own.
type Batch { restarted_in: Frame = 0, restarted: Set<Id> = Set(), own: Map<Id, Frame> = Map() }

fn Batch.since(self, id: Id) -> Frame? {
  if @restarted.has(id) { @restarted_in } else { @own.get(id) }
}

pub type Timers {
  pub readonly group_of: Map<Id, Group> = Map(),
  batches: Map<Group, Batch> = Map(),
}

pub fn Timers.new() -> Timers { Timers {} }

// Returns the frame from which an object's timer runs, if it has one.
pub fn Timers.since(self, id: Id) -> Frame? {
  batch = try @batches.get(try @group_of.get(id))
  batch.since(id)
}

pub fn Timers.start(edit self, id: Id, group: Group, since: Frame) {
  @group_of[id] = group
  @batches.get_or_insert(group, Batch {}).own[id] = since
}

// Returns the frame from which the timer ran, if there was one.
pub fn Timers.stop(edit self, id: Id) -> Frame? {
  group = try @group_of.swap_remove(id)
  take_out(edit @batches, group, id)
}

// Files an object's timer, if it has one, under another group. It keeps running.
pub fn Timers.move(edit self, id: Id, group: Group) {
  edit filed_under = @group_of.get(id) else return
  since = take_out(edit @batches, replace(edit filed_under, group), id)
  @batches.get_or_insert(group, Batch {}).own[id] = since
}

// Moves all of one group's timers to another.
pub fn Timers.merge(edit self, from: Group, to: Group) {
  batch = @batches.swap_remove(from) else return
  for id in batch.restarted { @start(id, to, batch.restarted_in) }
  for id, since in batch.own { @start(id, to, since) }
}

pub fn Timers.restart(edit self, group: Group, frame: Frame) {
  edit batch = @batches.get(group) else return
  for id, _ in batch.own { batch.restarted.add(id) }
  batch.own = Map()
  batch.restarted_in = frame
}

// Returns those of a group's objects whose timers run from before a frame.
pub fn Timers.older_than(self, group: Group, frame: Int) -> Set<Id> {
  batch = @batches.get(group) else return Set()
  var ids = Set<Id>()
  if batch.restarted_in < frame { ids.add_all(batch.restarted) }
  for id, since in batch.own {
    if since < frame { ids.add(id) }
  }

  ids
}

fn take_out(edit batches: Map<Group, Batch>, group: Group, id: Id) -> Frame {
  edit batch = batches[group]
  since = batch.own.swap_remove(id) else batch.restarted_in
  batch.restarted.swap_remove(id)
  if batch.restarted.is_empty() and batch.own.is_empty() { batches.swap_remove(group) }
  since
}
