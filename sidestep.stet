// Predicts when moving disks will touch, and finds the velocity closest to a preferred one that
// avoids them all for a chosen time.

pub module

must not panic
must terminate

import ./approach
import ./constraints
import ./contacts
import ./courses
import ./crowd
import ./disks { check_disks, check_timing, check_walls }
import ./rules
import ./wall_constraints

pub type Vector = disks.Vector
pub type Disk = disks.Disk
pub type Wall = disks.Wall
pub type Timing = disks.Timing
pub type Field = disks.Field
pub type BadInput = disks.BadInput
pub type Approach = approach.Approach
pub type Collision = courses.Collision
pub type WallContact = contacts.WallContact
pub type HalfPlane = constraints.HalfPlane
pub type Constraint = constraints.Constraint
pub type Choice = rules.Choice

// Returns a choice for each disk, in the same order. The disks are meant to take up their new
// velocities together, since each counts on its neighbors to do their share.
pub fn choose_velocities(all: [Disk], timing: Timing, walls: [Wall] = []) -> List<Choice>
    fails BadInput {
  claim succeeds
    == (timing.is_in_range()
      and (every disk in all { disk.is_in_range() })
      and (every wall in walls { wall.is_in_range() }))

  claim if fails problem { problem.is_true_of(all, walls, timing) }
  claim if succeeds { result.size == all.size }
  claim if succeeds {
    every index, choice in result {
      rules.follows_rules(all, walls, result, index, choice, timing)
    }
  }

  claim if succeeds {
    every index, choice in result {
      rules.names_its_causes(all, walls, result, index, choice, timing)
        and choice.constrained_by.is_sorted()
        and choice.walls.is_sorted()
    }
  }

  // This repeats the rule on speed, without the helper that the solver uses to keep to it.
  claim if succeeds {
    every index, choice in result { choice.velocity.length() <= all[index].top_speed }
  }

  check_disks(all)
  check_walls(walls)
  check_timing(timing)
  crowd.choices_for(all, walls, timing)
}

// Says when two disks will be closest, and when they'll touch, if both keep their velocities.
pub fn closest_approach(a: Disk, b: Disk) -> Approach fails BadInput {
  claim succeeds == (a.is_in_range() and b.is_in_range())
  claim if fails problem { problem.is_true_of([a, b], [], none) }
  claim if succeeds { identical(result, approach.approach_of(a, b)) }

  check_disks([a, b])
  approach.approach_of(a, b)
}

// Lists the pairs that will touch within the horizon if every disk keeps its velocity, soonest
// first. Each pair is judged as if the other disks weren't there.
pub fn collision_courses(all: [Disk], horizon: F64) -> List<Collision> fails BadInput {
  claim succeeds == (Timing { horizon }.is_in_range() and every disk in all { disk.is_in_range() })
  claim if fails problem { problem.is_true_of(all, [], Timing { horizon }) }
  claim if succeeds { courses.are_in_order(result) }
  claim if succeeds {
    every course in result { course.is_predicted(all, horizon) }
  }

  claim if succeeds {
    every first in 0..all.size { courses.lists_all_from(result, all, first, horizon) }
  }

  check_disks(all)
  check_timing(Timing { horizon })
  courses.collisions_among(all, horizon)
}

// Lists the disks that will touch a wall within the horizon if they keep their velocities, soonest
// first. Each disk and wall are judged as if the others weren't there.
pub fn wall_contacts(all: [Disk], horizon: F64, walls: [Wall]) -> List<WallContact> fails BadInput {
  claim succeeds
    == (Timing { horizon }.is_in_range()
      and (every disk in all { disk.is_in_range() })
      and (every wall in walls { wall.is_in_range() }))

  claim if fails problem { problem.is_true_of(all, walls, Timing { horizon }) }
  claim if succeeds { contacts.are_in_order(result) }
  claim if succeeds {
    every contact in result { contact.is_predicted(all, walls, horizon) }
  }

  claim if succeeds {
    every disk in 0..all.size { contacts.lists_all_of(result, all, disk, walls, horizon) }
  }

  check_disks(all)
  check_walls(walls)
  check_timing(Timing { horizon })
  contacts.contacts_among(all, walls, horizon)
}

// Says which velocities `disk` may take, if `other` does its own share of the avoiding. If that's
// all of it, because `disk` has right of way, the answer is `:out_of_reach`.
pub fn constraint_on(disk: Disk, other: Disk, timing: Timing) -> Constraint fails BadInput {
  claim succeeds == (disk.is_in_range() and other.is_in_range() and timing.is_in_range())
  claim if fails problem { problem.is_true_of([disk, other], [], timing) }
  claim if succeeds {
    identical(result, constraints.constraint_from(disk, other, timing))
  }

  check_disks([disk, other])
  check_timing(timing)
  constraints.constraint_from(disk, other, timing)
}

// Says which velocities a wall leaves to a disk, which does all of the avoiding.
pub fn wall_constraint_on(disk: Disk, wall: Wall, timing: Timing) -> Constraint fails BadInput {
  claim succeeds == (disk.is_in_range() and wall.is_in_range() and timing.is_in_range())
  claim if fails problem { problem.is_true_of([disk], [wall], timing) }
  claim if succeeds {
    identical(result, wall_constraints.constraint_from_wall(disk, wall, timing))
  }

  check_disks([disk])
  check_walls([wall])
  check_timing(timing)
  wall_constraints.constraint_from_wall(disk, wall, timing)
}
