// What a choice is, and the rules that every choice is proved to keep. None of this runs.

part proofs/rules

import ./constraints { constraint_from }
import ./disks { Disk, Timing, Vector, Wall }
import ./dodging { Outlook, dodge, keeps_clear, would_hit }
import ./motion { is_ordinary_wish }
import ./speed { is_within, limit_speed }
import ./tree { are_indexes }
import ./wall_constraints { constraint_from_wall }

pub data Choice {
  velocity: Vector,
  is_safe: Bool,  // Whether it meets every constraint. If not, it's the least bad velocity.
  constrained_by: List<Int>,  // The neighbors that it's up against or fails to avoid, in order.
  walls: List<Int> = [],  // The same for walls.
}

// Whether a choice keeps all of the rules below. `given` has every disk's choice, for the rules on
// dodges. It's empty for a first choice, which is made before there's anything to dodge.
pub spec fn follows_rules_and_names_causes(
  disks: [Disk],
  walls: [Wall],
  given: [Choice],
  at: Int,
  choice: Choice,
  timing: Timing,
) -> Bool {
  follows_rules(disks, walls, given, at, choice, timing)
    and names_its_causes(disks, walls, given, at, choice, timing)
}

// A choice is within its disk's top speed, is called safe just when it meets every constraint and
// dodge, and is the preferred velocity if that would do. It's safe if its disk has room beside a
// single neighbor, unless that's a walker who doesn't keep clear. Safe or not, it gives up no wall.
pub spec fn follows_rules(
  disks: [Disk],
  walls: [Wall],
  given: [Choice],
  at: Int,
  choice: Choice,
  timing: Timing,
) -> Bool {
  opaque
  Disk { preferred, top_speed, .. } = disks.get(at) else return false
  may_prefer =
    is_within(preferred, top_speed) and is_free(disks, walls, given, at, preferred, timing)
  wanted = limit_speed(preferred, top_speed)
  meets_them = meets_all(disks, walls, at, choice.velocity, timing)
  is_within(choice.velocity, top_speed)
    and (not choice.is_safe
      or (meets_them and has_dodged_all(disks, given, at, choice.velocity, timing)))
    and (choice.is_safe or not meets_them or breaks_a_dodge(disks, given, at, choice, timing))
    and (not may_prefer or identical(choice.velocity, preferred))
    and (not is_free(disks, walls, given, at, wanted, timing)
      or (choice.is_safe and identical(choice.velocity, wanted)))
    and (choice.is_safe
      or not all_keep_clear(disks, given, at, timing)
      or every other in 0..disks.size { not has_room(disks, walls, at, other, timing) })
    and keeps_to_walls(disks[at], walls, choice.velocity, timing)
}

// A choice names each other disk and each wall whose constraint or dodge it violates, and only
// those that it violates or is up against. It names none twice, and none at all if only its top
// speed had a say.
pub spec fn names_its_causes(
  disks: [Disk],
  walls: [Wall],
  given: [Choice],
  at: Int,
  choice: Choice,
  timing: Timing,
) -> Bool {
  opaque
  disk = disks.get(at) else return false
  names_its_neighbors(disks, given, at, choice, timing)
    and names_its_walls(disk, walls, choice, timing)
    and ((choice.constrained_by.is_empty() and choice.walls.is_empty())
      or not is_free(disks, walls, given, at, limit_speed(disk.preferred, disk.top_speed), timing))
}

// Whether a velocity for `disks[at]` meets the constraint from every other disk and every wall,
// near or far.
pub spec fn meets_all(
  disks: [Disk],
  walls: [Wall],
  at: Int,
  velocity: Vector,
  timing: Timing,
) -> Bool {
  meets_neighbors(disks, at, velocity, timing) and meets_walls(disks[at], walls, velocity, timing)
}

pub spec fn meets_neighbors(disks: [Disk], at: Int, velocity: Vector, timing: Timing) -> Bool {
  0 <= at < disks.size and every other in 0..disks.size {
    other == at or constraint_from(disks[at], disks[other], timing).permits(velocity)
  }
}

pub spec fn meets_walls(disk: Disk, walls: [Wall], velocity: Vector, timing: Timing) -> Bool {
  every wall in walls { constraint_from_wall(disk, wall, timing).permits(velocity) }
}

pub spec fn keeps_to_walls(disk: Disk, walls: [Wall], velocity: Vector, timing: Timing) -> Bool {
  every wall in walls {
    if constraint_from_wall(disk, wall, timing) is :keep_to(plane) { plane.is_kept_by(velocity) }
  }
}

// Whether a velocity meets every constraint, and calls for no dodge.
pub spec fn is_free(
  disks: [Disk],
  walls: [Wall],
  given: [Choice],
  at: Int,
  velocity: Vector,
  timing: Timing,
) -> Bool {
  meets_all(disks, walls, at, velocity, timing) and hits_nobody(disks, given, at, velocity, timing)
}

pub spec fn is_far_from(disk: Disk, walls: [Wall], timing: Timing) -> Bool {
  every wall in walls { constraint_from_wall(disk, wall, timing) is :out_of_reach }
}

// Whether no wall, and no disk but `other`, is in reach of `disks[at]`.
pub spec fn is_alone_with(
  disks: [Disk],
  walls: [Wall],
  at: Int,
  other: Int,
  timing: Timing,
) -> Bool {
  0 <= at < disks.size
    and at != other
    and (every third in 0..disks.size {
      third == at
        or third == other
        or (constraint_from(disks[at], disks[third], timing) is :out_of_reach
          and not is_walker_in_reach(disks[third], disks[at], timing))
    })
    and is_far_from(disks[at], walls, timing)
}

// Whether `other` is all that's near `disks[at]`, and gives it a constraint that it can meet.
pub spec fn has_room(disks: [Disk], walls: [Wall], at: Int, other: Int, timing: Timing) -> Bool {
  opaque
  0 <= other < disks.size
    and is_alone_with(disks, walls, at, other, timing)
    and constraint_from(disks[at], disks[other], timing) is :keep_to(plane)
    and plane.leaves_room(disks[at].velocity, disks[at].top_speed)
    and is_ordinary_wish(disks[at].preferred, plane.offset)
}

pub spec fn names_its_neighbors(
  disks: [Disk],
  given: [Choice],
  at: Int,
  choice: Choice,
  timing: Timing,
) -> Bool {
  opaque
  disk = disks.get(at) else return false
  names = choice.constrained_by
  are_indexes(names, disks.size) and every other in 0..disks.size {
    theirs = to_dodge(disks, given, at, other, timing)
    if names.has(other) {
      other != at and has_a_say(disks[other], theirs, disk, choice.velocity, choice.is_safe, timing)
    } else {
      other == at or is_satisfied(disks[other], theirs, disk, choice.velocity, timing)
    }
  }
}

// Whether a velocity violates a neighbor's constraint or dodge, or is up against it.
spec fn has_a_say(
  other: Disk,
  theirs: Vector?,
  disk: Disk,
  velocity: Vector,
  is_safe: Bool,
  timing: Timing,
) -> Bool {
  constraint_from(disk, other, timing).presses_on(velocity, disk.top_speed)
    or (theirs is some(moving)
      and is_against_a_dodge(disk, velocity, is_safe, other, moving, timing))
}

spec fn is_satisfied(
  other: Disk,
  theirs: Vector?,
  disk: Disk,
  velocity: Vector,
  timing: Timing,
) -> Bool {
  constraint_from(disk, other, timing).permits(velocity)
    and if theirs is some(moving) {
      has_dodged(disk, velocity, other, moving, timing)
    } else {
      true
    }
}

pub spec fn names_its_walls(disk: Disk, walls: [Wall], choice: Choice, timing: Timing) -> Bool {
  opaque
  are_indexes(choice.walls, walls.size) and every index, wall in walls {
    if choice.walls.has(index) {
      constraint_from_wall(disk, wall, timing).presses_on(choice.velocity, disk.top_speed)
    } else {
      constraint_from_wall(disk, wall, timing).permits(choice.velocity)
    }
  }
}

// The velocity that `disks[other]` was given, if `disks[at]` may have to dodge it.
pub spec fn to_dodge(
  disks: [Disk],
  given: [Choice],
  at: Int,
  other: Int,
  timing: Timing,
) -> Vector? {
  if is_walker_in_reach(try disks.get(other), try disks.get(at), timing) {
    (try given.get(other)).velocity
  } else {
    none
  }
}

pub spec fn hits_nobody(
  disks: [Disk],
  given: [Choice],
  at: Int,
  velocity: Vector,
  timing: Timing,
) -> Bool {
  opaque
  every other in 0..disks.size {
    if to_dodge(disks, given, at, other, timing) is some(theirs) {
      not would_hit(disks[at], velocity, disks[other], theirs, timing)
    }
  }
}

// Whether a choice keeps to the dodge for each walker that it would otherwise hit.
pub spec fn has_dodged_all(
  disks: [Disk],
  given: [Choice],
  at: Int,
  velocity: Vector,
  timing: Timing,
) -> Bool {
  opaque
  every other in 0..disks.size {
    if to_dodge(disks, given, at, other, timing) is some(theirs) {
      has_dodged(disks[at], velocity, disks[other], theirs, timing)
    }
  }
}

// Whether a choice violates the dodge for a walker that it names.
pub spec fn breaks_a_dodge(
  disks: [Disk],
  given: [Choice],
  at: Int,
  choice: Choice,
  timing: Timing,
) -> Bool {
  opaque
  any other in 0..disks.size {
    choice.constrained_by.has(other)
      and to_dodge(disks, given, at, other, timing) is some(theirs)
      and not dodge(disks[at], :present, disks[other], theirs, timing).permits(choice.velocity)
  }
}

// Whether each walker in a cart's reach is apart from it, and does its part to stay so.
pub spec fn all_keep_clear(disks: [Disk], given: [Choice], at: Int, timing: Timing) -> Bool {
  opaque
  every other in 0..disks.size {
    if to_dodge(disks, given, at, other, timing) is some(theirs) {
      keeps_clear(disks[other], theirs, disks[at], timing)
    }
  }
}

// Whether `disk` is in reach of `other`, which has right of way over it.
pub spec fn is_walker_in_reach(disk: Disk, other: Disk, timing: Timing) -> Bool {
  opaque
  other.has_right_of_way_over(disk) and constraint_from(disk, other, timing) is :keep_to(_)
}

// Whether a velocity needs no dodge, or keeps to one.
pub spec fn has_dodged(
  disk: Disk,
  mine: Vector,
  other: Disk,
  theirs: Vector,
  timing: Timing,
) -> Bool {
  opaque
  not would_hit(disk, mine, other, theirs, timing)
    or any outlook: Outlook { dodge(disk, outlook, other, theirs, timing).permits(mine) }
}

// Whether a velocity is up against a dodge. A marked one may also violate it, and always goes by
// the present velocity.
pub spec fn is_against_a_dodge(
  disk: Disk,
  mine: Vector,
  is_safe: Bool,
  other: Disk,
  theirs: Vector,
  timing: Timing,
) -> Bool {
  opaque
  any outlook: Outlook {
    plane = dodge(disk, outlook, other, theirs, timing)
    plane.presses_on(mine, disk.top_speed)
      and if is_safe { plane.permits(mine) } else { outlook is :present }
  }
}
