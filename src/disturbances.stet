// Finds the groups that ordinary play has disturbed, and that so have a reason to be awake.
import ./bounces { Bounces }
import ./flicker
import ./groups { Group }
import ./objects { Id }
import ./pushes { Pushes }
import ./scene { Scene }
import ./wakes { Wake }

// Something in this frame disturbs the object's group, if it has one.
pub spec fn is_disturbed(
  scene: Scene,
  pushes: Pushes,
  bounces: Bounces,
  wakes: [Wake],
  id: Id,
) -> Bool {
  scene.changes.pushed.has(id)
    or pushes.came_from.has(id)
    or scene.changes.declared.has(id)
    or is_at_removal(scene, id)
    or has_excused_wake(wakes, id)
    or has_excused_change(scene, pushes, bounces, id)
}

spec fn is_at_removal(scene: Scene, id: Id) -> Bool {
  any removed in scene.changes.removed { removed == id or scene.contacts.has(removed, id) }
}

spec fn has_excused_wake(wakes: [Wake], id: Id) -> Bool {
  any wake in wakes { wake.object == id and not wake.trace.origin.cause.is_jitter }
}

spec fn has_excused_change(scene: Scene, pushes: Pushes, bounces: Bounces, id: Id) -> Bool {
  any change in scene.changes.contacts {
    (change.pair.0 == id or change.pair.1 == id)
      and flicker.is_excused(change.pair, scene.frame, pushes, bounces)
  }
}

// Call this before the frame's splits, with just this frame's wakes.
pub fn disturbed_groups(
  scene: Scene,
  pushes: Pushes,
  bounces: Bounces,
  wakes: [Wake],
) -> Set<Group> {
  // A group is disturbed by what happens to its own moving objects, and by nothing else.
  claim every id, group in scene.groups.group_of {
    if is_disturbed(scene, pushes, bounces, wakes, id) { result.has(group) }
  }

  claim every group in result {
    any id, own_group in scene.groups.group_of {
      own_group == group and scene.is_moving(id) and is_disturbed(scene, pushes, bounces, wakes, id)
    }
  }

  // So no pile is excused through scenery. Contacts between moving objects lead to the disturbance.
  claim every id, group in scene.groups.group_of {
    if result.has(group) {
      any source, _ in scene.groups.group_of {
        is_disturbed(scene, pushes, bounces, wakes, source)
          and scene.groups.are_linked(scene.contacts, id, source)
      }
    }
  }

  var disturbed = Set<Group>()
  ids = disturbed_objects(scene, pushes, bounces, wakes)
  for at, id in ids {
    invariant every group: Group {
      disturbed.has(group) == any done in ids[..at] { scene.groups.group_of.get(done) == group }
    }

    if scene.groups.group_of.get(id) is some(group) { disturbed.add(group) }
  }

  disturbed
}

// These may repeat, and may include scenery, which has no group to disturb.
fn disturbed_objects(scene: Scene, pushes: Pushes, bounces: Bounces, wakes: [Wake]) -> List<Id> {
  claim every id: Id {
    result.has(id) == is_disturbed(scene, pushes, bounces, wakes, id)
  }

  var ids = pushes.came_from.keys()
  add_all(scene.changes.pushed, edit ids)
  add_all(scene.changes.declared, edit ids)
  add_removals(scene, edit ids)
  add_excused_wakes(wakes, edit ids)
  add_excused_changes(scene, pushes, bounces, edit ids)
  ids
}

fn add_all(more: Set<Id>, edit ids: List<Id>) {
  claim every id: Id { ids.has(id) == ((old ids).has(id) or more.has(id)) }

  for id in more { ids.push(id) }
}

fn add_removals(scene: Scene, edit ids: List<Id>) {
  claim every id: Id {
    ids.has(id) == ((old ids).has(id) or is_at_removal(scene, id))
  }

  for id in scene.changes.removed {
    ids.push(id)
    add_all(scene.contacts.around(id), edit ids)
  }
}

fn add_excused_wakes(wakes: [Wake], edit ids: List<Id>) {
  claim every id: Id {
    ids.has(id) == ((old ids).has(id) or has_excused_wake(wakes, id))
  }

  for wake in wakes {
    if not wake.trace.origin.cause.is_jitter { ids.push(wake.object) }
  }
}

fn add_excused_changes(scene: Scene, pushes: Pushes, bounces: Bounces, edit ids: List<Id>) {
  claim every id: Id {
    ids.has(id) == ((old ids).has(id) or has_excused_change(scene, pushes, bounces, id))
  }

  for change in scene.changes.contacts {
    if flicker.is_excused(change.pair, scene.frame, pushes, bounces) {
      ids.push(change.pair.0)
      ids.push(change.pair.1)
    }
  }
}
