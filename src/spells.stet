// Finds the long spells that objects spend awake while nothing disturbs their groups.
import ./groups { Group, Parts }
import ./log { Frame, FrameCount }
import ./objects { Id }
import ./scene { Scene }
import ./timers { Timers }
import ./touches { Tally, Touches }

// A spell that stopped has its group from before that frame's splits, and any other from the end.
pub data Spell {
  object: Id,
  group: Group,
  first_frame: Frame,
  last_frame: Frame,
  is_going: Bool,
  busiest: Tally?,
}

pub type Spells {
  // A spell is long if it lasts more than this.
  max_frames: FrameCount,

  // Each spell that's going has a timer, which runs from its first frame.
  timers: Timers = Timers(),
  touches: Touches = Touches(),

  // The spells that have stopped, and are to be listed.
  stopped: List<Spell> = [],

  // How much of the scene's objects and history has been taken in.
  objects_seen: Size = 0,
  history_seen: Size = 0,
}

pub fn Spells.new(max_frames: FrameCount) -> Spells { Spells { max_frames } }

// Call this once a frame's merges are all in, and again after its splits.
pub fn Spells.follow_groups(edit self, scene: Scene) {
  // Merges and splits alone neither stop a spell nor start one.
  claim every id: Id { @timers.since(id) == (old @timers).since(id) }
  claim @stopped == old @stopped

  for change in scene.history[@history_seen..] {
    Parts { kept, other, .. } = change.parts
    if change.trigger is :begin(_) {
      @timers.merge(other, kept)
    } else if scene.groups.members.get(other) is some(ids) {
      for id in ids { @timers.move(id, other) }
    }
  }

  @history_seen = scene.history.size
}

// Call this between a frame's merges and its splits.
pub fn Spells.record_frame(edit self, scene: Scene, disturbed: Set<Group>) {
  spec before = old @timers

  // Just the long spells that stop, of objects that touched something, are added, and once each.
  claim (old @stopped).is_prefix_of(@stopped)
  claim every id: Id {
    is_listed = stops(before, scene, disturbed, id) and @is_worth_listing(before, scene, id)
    @stopped[old @stopped.size..].count(spell => spell.object == id)
      == if is_listed { 1 } else { 0 }
  }

  claim every spell in @stopped[old @stopped.size..] {
    spell.is_timed_by(before, scene) and not spell.is_going
  }

  // Nothing else stops a spell, and one that has stopped can only be followed by a new one.
  claim every id: Id {
    if before.group_of.has(id) and not stops(before, scene, disturbed, id) {
      @timers.keeps(before, id)
    } else {
      @timers.since(id) is none or @timers.since(id) == scene.frame
    }
  }

  // A disturbed object that's still awake starts another at once.
  claim every id, _ in before.group_of { has_own_stop(scene, id) or @timers.group_of.has(id) }

  @touches.record_frame(scene, @timers)
  var ended = scene.changes.slept.union(scene.changes.woken)
  ended.extend(scene.changes.removed)
  ids = @with_long_disturbed(ended, scene.frame, disturbed)
  @stopped.append(@long_spells(scene, ids, is_going: false))
  stop_all(edit @timers, ended)
  restart_all(edit @timers, disturbed, scene.frame)
  @start_new(scene)
}

// Returns the long spells of objects that touched something. Call this once a frame has ended.
pub fn Spells.listed(self, scene: Scene) -> List<Spell> {
  claim @stopped.is_prefix_of(result)
  claim every id: Id {
    result[@stopped.size..].count(spell => spell.object == id)
      == if @is_worth_listing(@timers, scene, id) { 1 } else { 0 }
  }

  claim every spell in result[@stopped.size..] {
    spell.is_timed_by(@timers, scene) and spell.is_going
  }

  @stopped + @long_spells(scene, Set.of(@timers.group_of.keys()), is_going: true)
}

// Adds just those of the disturbed whose spells are long, so a huge pile doesn't cost a walk.
fn Spells.with_long_disturbed(
  self,
  take ids: Set<Id>,
  frame: Frame,
  disturbed: Set<Group>,
) -> Set<Id> {
  claim every id: Id {
    result.has(id)
      == ((old ids).has(id)
        or (is_among(@timers, disturbed, id)
          and @timers.since(id) is some(since)
          and frame - since > @max_frames))
  }

  for group in disturbed {
    invariant every id: Id {
      is_done = is_among(@timers, disturbed, id) and not _rest.has(@timers.group_of[id])
      is_long = @timers.since(id) is some(since) and frame - since > @max_frames
      ids.has(id) == ((old ids).has(id) or (is_done and is_long))
    }

    ids.add_all(@timers.older_than(group, frame - @max_frames))
  }

  ids
}

// Returns these objects' spells up to this frame, if they're long and the object touched something.
fn Spells.long_spells(self, scene: Scene, ids: Set<Id>, is_going: Bool) -> List<Spell> {
  claim every id: Id {
    is_listed = ids.has(id) and @is_worth_listing(@timers, scene, id)
    result.count(spell => spell.object == id) == if is_listed { 1 } else { 0 }
  }

  claim every spell in result {
    spell.is_timed_by(@timers, scene) and spell.is_going == is_going
  }

  var spells = List<Spell>()
  for object in ids {
    invariant every id: Id {
      is_listed = ids.has(id) and not _rest.has(id) and @is_worth_listing(@timers, scene, id)
      spells.count(spell => spell.object == id) == if is_listed { 1 } else { 0 }
    }

    first_frame = @timers.since(object) else continue
    if scene.frame - first_frame <= @max_frames { continue }
    if not @touches.has_touched(scene, object, first_frame) { continue }
    group = @timers.group_of[object]
    busiest = @touches.busiest_of(object, first_frame)
    spells.push(Spell { object, group, first_frame, last_frame: scene.frame, is_going, busiest })
  }

  spells
}

// Starts the spells of objects that woke, or were first named, in this frame.
fn Spells.start_new(edit self, scene: Scene) {
  claim every id: Id {
    @timers.keeps(old @timers, id)
      or (not (old @timers).group_of.has(id) and @timers.since(id) == scene.frame)
  }

  objects = scene.objects
  for id in scene.changes.woken { start(edit @timers, scene, id) }
  for at in @objects_seen..objects.all.size { start(edit @timers, scene, Id.at(objects.all, at)) }
  @objects_seen = objects.all.size
}

fn start(edit timers: Timers, scene: Scene, id: Id) {
  group = scene.groups.group_of.get(id) else return
  if not scene.is_asleep(id) and not scene.is_removed(id) { timers.start(id, group, scene.frame) }
}

fn stop_all(edit timers: Timers, ids: Set<Id>) {
  claim every id: Id {
    if ids.has(id) { not timers.group_of.has(id) } else { timers.keeps(old timers, id) }
  }

  for id in ids { _ = timers.stop(id) }
}

fn restart_all(edit timers: Timers, groups: Set<Group>, frame: Frame) {
  claim identical(timers.group_of, old timers.group_of)
  claim every id: Id {
    timers.since(id)
      == if is_among(old timers, groups, id) { frame } else { (old timers).since(id) }
  }

  for group in groups {
    invariant every id: Id {
      is_done = is_among(old timers, groups, id) and not _rest.has((old timers).group_of[id])
      timers.since(id) == if is_done { frame } else { (old timers).since(id) }
    }

    timers.restart(group, frame)
  }
}

spec fn is_among(timers: Timers, groups: Set<Group>, id: Id) -> Bool {
  timers.group_of.get(id) is some(group) and groups.has(group)
}

spec fn has_own_stop(scene: Scene, id: Id) -> Bool {
  scene.changes.slept.has(id) or scene.changes.woken.has(id) or scene.changes.removed.has(id)
}

// The object's spell stops in this frame, if it has one.
spec fn stops(timers: Timers, scene: Scene, disturbed: Set<Group>, id: Id) -> Bool {
  has_own_stop(scene, id) or is_among(timers, disturbed, id)
}

spec fn Spells.is_worth_listing(self, timers: Timers, scene: Scene, id: Id) -> Bool {
  timers.since(id) is some(since)
    and scene.frame - since > @max_frames
    and @touches.has_touched(scene, id, since)
}

spec fn Spell.is_timed_by(self, timers: Timers, scene: Scene) -> Bool {
  timers.since(@object) == @first_frame
    and @last_frame == scene.frame
    and timers.group_of.get(@object) == @group
}
