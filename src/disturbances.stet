// Finds the groups that ordinary play has disturbed, and that so have a reason to be awake.
import ./bounces { Bounces }
import ./flicker
import ./groups { Group }
import ./objects { Id }
import ./pushes { Pushes }
import ./scene { Scene }
import ./wakes { Wake }

// Call this before the frame's splits, with just this frame's wakes.
pub fn disturbed_groups(
  scene: Scene,
  pushes: Pushes,
  bounces: Bounces,
  wakes: [Wake],
) -> Set<Group> {
  var disturbed = Set<Group>()
  for id in disturbed_objects(scene, pushes, bounces, wakes) {
    if scene.groups.group_of.get(id) is some(group) { disturbed.add(group) }
  }

  disturbed
}

// These may repeat, and may include scenery, which has no group to disturb.
fn disturbed_objects(scene: Scene, pushes: Pushes, bounces: Bounces, wakes: [Wake]) -> List<Id> {
  changes = scene.changes
  var ids = pushes.came_from.keys()
  for id in changes.pushed { ids.push(id) }
  for id in changes.declared { ids.push(id) }
  for id in changes.removed {
    ids.push(id)
    for other in scene.contacts.around(id) { ids.push(other) }
  }

  for wake in wakes {
    if not wake.trace.origin.cause.is_jitter { ids.push(wake.object) }
  }

  for change in changes.contacts {
    if flicker.is_excused(change.pair, scene.frame, pushes, bounces) {
      ids.extend([change.pair.0, change.pair.1])
    }
  }

  ids
}
