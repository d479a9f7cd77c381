// Lists the walls that disks will touch if they keep their present velocities.

import vectors { vec2 }
import ./approach { approach_of }
import ./courses { path_bounds }
import ./disks { Disk, Vector, Wall, length_and_direction }
import ./sight { Sight, across, wall_bounds, with_ends_in_order }
import ./tree { Tree, are_indexes }

// `disk` and `wall` are indexes.
pub data WallContact { disk: Int, wall: Int, time: F64 }

// Whether a contact is one that `first_contact` predicts within the horizon.
pub spec fn WallContact.is_predicted(self, disks: [Disk], walls: [Wall], horizon: F64) -> Bool {
  0 <= @disk < disks.size
    and 0 <= @wall < walls.size
    and first_contact(disks[@disk], walls[@wall]) == @time
    and @time <= horizon
}

// Whether the contacts come soonest first, then by disk and then by wall, with none listed twice.
pub spec fn are_in_order(contacts: [WallContact]) -> Bool {
  contacts.all_distinct(contact => (contact.disk, contact.wall))
    and every later in 0..contacts.size {
      every earlier in 0..later {
        (a, b) = (contacts[earlier], contacts[later])
        a.time < b.time or (a.time == b.time and (a.disk, a.wall) <= (b.disk, b.wall))
      }
    }
}

spec fn lists(contacts: [WallContact], disk: Int, wall: Int) -> Bool {
  any contact in contacts { contact.disk == disk and contact.wall == wall }
}

spec fn will_touch(disk: Disk, wall: Wall, horizon: F64) -> Bool {
  first_contact(disk, wall) is some(time) and time <= horizon
}

// Only the walls whose rectangles overlap the one around the disk's path are looked at.
pub spec fn lists_all_of(
  contacts: [WallContact],
  disks: [Disk],
  disk: Int,
  walls: [Wall],
  horizon: F64,
) -> Bool {
  0 <= disk < disks.size and every wall in 0..walls.size {
    if will_touch(disks[disk], walls[wall], horizon)
        and wall_bounds(walls[wall]).overlaps(path_bounds(disks[disk], horizon)) {
      lists(contacts, disk, wall)
    }
  }
}

pub fn contacts_among(disks: [Disk], walls: [Wall], horizon: F64) -> List<WallContact> {
  claim every contact in result { contact.is_predicted(disks, walls, horizon) }
  claim every disk in 0..disks.size { lists_all_of(result, disks, disk, walls, horizon) }
  claim are_in_order(result)

  tree = Tree.of(walls.map(wall_bounds))
  var found = List<WallContact>()
  for disk in 0..disks.size {
    invariant every contact in found {
      contact.disk < disk and contact.is_predicted(disks, walls, horizon)
    }

    invariant found.all_distinct(contact => (contact.disk, contact.wall))
    invariant every done in 0..disk { lists_all_of(found, disks, done, walls, horizon) }

    nearby = tree.overlapping(path_bounds(disks[disk], horizon))
    found.append(contacts_of(disks, disk, walls, nearby, horizon))
  }

  found.sort_by(contact => (contact.time, contact.disk, contact.wall))
  found
}

// Finds the contacts between one disk and the walls in `nearby`.
fn contacts_of(
  disks: [Disk],
  disk: Int,
  walls: [Wall],
  nearby: [Int],
  horizon: F64,
) -> List<WallContact> {
  proved require 0 <= disk < disks.size and are_indexes(nearby, walls.size)
  claim every contact in result {
    contact.disk == disk and contact.is_predicted(disks, walls, horizon)
  }

  claim result.all_distinct(contact => contact.wall)
  claim every wall in nearby {
    if will_touch(disks[disk], walls[wall], horizon) { lists(result, disk, wall) }
  }

  nearby.filter_map(wall => {
    time = try first_contact(disks[disk], walls[wall])
    if time <= horizon { some(WallContact { disk, wall, time }) } else { none }
  })
}

// Returns when a disk first touches a wall, if it ever does. That's 0 if it touches it already.
fn first_contact(disk: Disk, given: Wall) -> F64? {
  wall = with_ends_in_order(given)
  sight = Sight.of(wall, disk.position)
  if sight.distance() <= disk.radius { return 0.0 }

  with_an_end = earlier(contact_with_point(disk, wall.start), contact_with_point(disk, wall.end))
  earlier(with_an_end, contact_with_side(disk, wall, sight))
}

fn contact_with_side(disk: Disk, wall: Wall, sight: Sight) -> F64? {
  if length_and_direction(disk.velocity) is none { return none }
  gap = sight.height.abs() - disk.radius
  closing = across(wall, disk.velocity) * if sight.height > 0.0 { 1.0 } else { -1.0 }
  if gap <= 0.0 or closing <= 0.0 { return none }

  // It has to be between the ends by then. The slack keeps rounding from letting a point slip
  // between two walls that meet.
  time = gap / closing
  travel = disk.velocity * time
  slack = 1e-12 * travel.max_abs_component()
  (behind, ahead) = (travel - sight.start, sight.end - travel)
  if sight.direction.dot(behind) >= -slack and sight.direction.dot(ahead) >= -slack {
    time
  } else {
    none
  }
}

fn contact_with_point(disk: Disk, point: Vector) -> F64? {
  approach_of(disk, Disk { ..disk, position: point, radius: 0.0, velocity: vec2(0.0, 0.0) }).contact
}

fn earlier(a: F64?, b: F64?) -> F64? {
  if a is some(first) and b is some(second) { min(first, second) } else { a else b }
}
