// A timer for each awake object, filed by group. A whole group's timers can be restarted in every
// frame, since that only visits those that were set since the last time.
import ./groups { Group }
import ./log { Frame }
import ./objects { Id }

// One group's timers. Each runs from the group's last restart, or else from a frame of its own.
type Batch { restarted_in: Frame = 0, restarted: Set<Id> = Set(), own: Map<Id, Frame> = Map() }

fn Batch.since(self, id: Id) -> Frame? {
  if @restarted.has(id) { @restarted_in } else { @own.get(id) }
}

spec fn Batch.has(self, id: Id) -> Bool { @restarted.has(id) or @own.has(id) }

fn Batch.restart(edit self, frame: Frame) {
  claim @restarted_in == frame and @own.is_empty()
  claim every id: Id { @restarted.has(id) == (old self).has(id) }

  for id, _ in @own { @restarted.add(id) }
  @own = Map()
  @restarted_in = frame
}

fn Batch.add_all(edit self, other: Batch) {
  claim every id: Id {
    @own.get(id) == if other.has(id) { other.since(id) } else { (old @own).get(id) }
  }

  for id, since in other.own { @own[id] = since }
  for id in other.restarted { @own[id] = other.restarted_in }
}

pub type Timers {
  pub readonly group_of: Map<Id, Group> = Map(),
  batches: Map<Group, Batch> = Map(),
}
  // Each timer is in its own group's batch, once, and in no other.
  claim every _, group in @group_of { @batches.has(group) }
  claim every group, batch in @batches {
    every id: Id {
      batch.has(id) == (@group_of.get(id) == group)
        and not (batch.restarted.has(id) and batch.own.has(id))
    }
  }

// The object's timer, or its lack of one, is as it was.
pub spec fn Timers.keeps(self, before: Timers, id: Id) -> Bool {
  @since(id) == before.since(id) and @group_of.get(id) == before.group_of.get(id)
}

pub fn Timers.new() -> Timers { Timers {} }

// Returns the frame from which an object's timer runs, if it has one.
pub fn Timers.since(self, id: Id) -> Frame? {
  claim (result is not none) == @group_of.has(id)

  batch = try @batches.get(try @group_of.get(id))
  batch.since(id)
}

// A timer that's already running is left alone.
pub fn Timers.start(edit self, id: Id, group: Group, since: Frame) {
  claim if (old @group_of).has(id) {
    @keeps(old self, id)
  } else {
    @since(id) == since and @group_of.get(id) == group
  }

  claim every other: Id { other == id or @keeps(old self, other) }

  if @group_of.has(id) { return }
  @group_of[id] = group
  @batches.get_or_insert(group, Batch {}).own[id] = since
}

// Returns the frame from which the timer ran, if there was one.
pub fn Timers.stop(edit self, id: Id) -> Frame? {
  claim not @group_of.has(id) and result == (old self).since(id)
  claim every other: Id { other == id or @keeps(old self, other) }

  group = try @group_of.swap_remove(id)
  take_out(edit @batches, group, id)
}

// Files an object's timer, if it has one, under another group. It keeps running.
pub fn Timers.move(edit self, id: Id, group: Group) {
  claim @since(id) == (old self).since(id)
  claim if @group_of.has(id) { @group_of.get(id) == group }
  claim every other: Id { other == id or @keeps(old self, other) }

  edit filed_under = @group_of.get(id) else return
  since = take_out(edit @batches, replace(edit filed_under, group), id)
  @batches.get_or_insert(group, Batch {}).own[id] = since
}

// Moves all of one group's timers to another.
pub fn Timers.merge(edit self, from: Group, to: Group) {
  claim every id: Id { @since(id) == (old self).since(id) }
  claim every id, group in old @group_of {
    @group_of.get(id) == if group == from { to } else { group }
  }

  batch = @batches.swap_remove(from) else return
  @batches.get_or_insert(to, Batch {}).add_all(batch)
  refile(edit @group_of, batch, to)
}

pub fn Timers.restart(edit self, group: Group, frame: Frame) {
  claim identical(@group_of, old @group_of)
  claim every id: Id {
    @since(id) == if @group_of.get(id) == group { frame } else { (old self).since(id) }
  }

  edit batch = @batches.get(group) else return
  batch.restart(frame)
}

// Returns those of a group's objects whose timers run from before a frame.
pub fn Timers.older_than(self, group: Group, frame: Int) -> Set<Id> {
  claim every id: Id {
    result.has(id) == (@group_of.get(id) == group and @since(id) is some(since) and since < frame)
  }

  batch = @batches.get(group) else return Set()
  var ids = Set<Id>()
  if batch.restarted_in < frame { ids.add_all(batch.restarted) }
  for id, since in batch.own {
    if since < frame { ids.add(id) }
  }

  ids
}

fn take_out(edit batches: Map<Group, Batch>, group: Group, id: Id) -> Frame {
  edit batch = batches[group]
  since = batch.own.swap_remove(id) else batch.restarted_in
  batch.restarted.swap_remove(id)
  if batch.restarted.is_empty() and batch.own.is_empty() { batches.swap_remove(group) }
  since
}

fn refile(edit group_of: Map<Id, Group>, batch: Batch, group: Group) {
  claim every id: Id {
    group_of.get(id) == if batch.has(id) { group } else { (old group_of).get(id) }
  }

  for id, _ in batch.own { group_of[id] = group }
  for id in batch.restarted { group_of[id] = group }
}
