// Finds the long spells that objects spend awake while nothing disturbs their groups.
import ./groups { Group, Parts }
import ./log { Frame, FrameCount }
import ./objects { Id }
import ./scene { Scene }
import ./timers { Timers }
import ./touches { Tally, Touches }

// A spell that stopped has its group from before that frame's splits, and any other from the end.
pub data Spell {
  object: Id,
  group: Group,
  first_frame: Frame,
  last_frame: Frame,
  is_going: Bool,
  busiest: Tally?,
}

pub type Spells {
  // A spell is long if it lasts more than this.
  max_frames: FrameCount,

  // Each spell that's going has a timer, which runs from its first frame.
  timers: Timers = Timers(),
  touches: Touches = Touches(),

  // The spells that have stopped, and are to be listed.
  stopped: List<Spell> = [],

  // How much of the scene's objects and history has been taken in.
  objects_seen: Size = 0,
  history_seen: Size = 0,
}

pub fn Spells.new(max_frames: FrameCount) -> Spells { Spells { max_frames } }

// Call this once a frame's merges are all in, and again after its splits.
pub fn Spells.follow_groups(edit self, scene: Scene) {
  for change in scene.history[@history_seen..] {
    Parts { kept, other, .. } = change.parts
    if change.trigger is :begin(_) {
      @timers.merge(other, kept)
    } else if scene.groups.members.get(other) is some(ids) {
      for id in ids { @timers.move(id, other) }
    }
  }

  @history_seen = scene.history.size
}

// Call this between a frame's merges and its splits.
pub fn Spells.record_frame(edit self, scene: Scene, disturbed: Set<Group>) {
  @touches.record_frame(scene, @timers)
  for id in scene.changes.slept { @stop(scene, id) }
  for id in scene.changes.woken { @stop(scene, id) }
  for id in scene.changes.removed { @stop(scene, id) }
  for group in disturbed { @restart(scene, group) }
  for id in scene.changes.woken { @start(scene, id) }
  for at in @objects_seen..scene.objects.all.size { @start(scene, Id.at(scene.objects.all, at)) }
  @objects_seen = scene.objects.all.size
}

// Returns the long spells of objects that touched something. Call this once a frame has ended.
pub fn Spells.listed(self, scene: Scene) -> List<Spell> {
  @stopped + @timers.group_of.keys().filter_map(id => @to_list(scene, id, is_going: true))
}

fn Spells.start(edit self, scene: Scene, id: Id) {
  group = scene.groups.group_of.get(id) else return
  if not scene.is_asleep(id) and not scene.is_removed(id) { @timers.start(id, group, scene.frame) }
}

fn Spells.stop(edit self, scene: Scene, id: Id) {
  if @to_list(scene, id, is_going: false) is some(spell) { @stopped.push(spell) }
  _ = @timers.stop(id)
}

// Stops each of a group's spells and starts another. It only visits those that are long.
fn Spells.restart(edit self, scene: Scene, group: Group) {
  for id in @timers.older_than(group, scene.frame - @max_frames) {
    if @to_list(scene, id, is_going: false) is some(spell) { @stopped.push(spell) }
  }

  @timers.restart(group, scene.frame)
}

// Returns an object's spell up to this frame, if it's long and the object touched something.
fn Spells.to_list(self, scene: Scene, id: Id, is_going: Bool) -> Spell? {
  first_frame = try @timers.since(id)
  if scene.frame - first_frame <= @max_frames { return none }
  if not @touches.has_touched(scene, id, first_frame) { return none }
  Spell {
    object: id,
    group: @timers.group_of[id],
    first_frame,
    last_frame: scene.frame,
    is_going,
    busiest: @touches.busiest_of(id, first_frame),
  }
}
