// Rules that compare one call with another, or with what happens when the disks move.

import ./approach
import ./constraints
import ./courses
import ./crowd
import ./motion {
  are_apart, are_ordinary, go_no_deeper, has_ordinary_top_speed, have_clear_motion, is_ordinary,
  is_ordinary_wall, is_ordinary_wish, stay_apart, stays_out_of,
}
import ./rules
import ./sidestep {
  Disk, Timing, Vector, Wall, choose_velocities, closest_approach, collision_courses, constraint_on,
  wall_constraint_on,
}
import ./sight
import ./speed
import ./wall_constraints

// The claims on marks and wishes use `permits` and `is_within`, as the code does. These two laws
// say what those mean, so that a slip in either can't loosen the claims along with the code.
pub proof fn permits_has_no_tolerance(disk: Disk, other: Disk, velocity: Vector, timing: Timing) {
  claim if constraint_on(disk, other, timing) returns constraint {
    constraint.permits(velocity) == match constraint {
      :out_of_reach => true
      :keep_to(plane) => plane.normal.dot(velocity) >= plane.offset
      :same_center => false
    }
  }
}

pub proof fn all_of_a_top_speed_may_be_used(velocity: Vector, top_speed: F64) {
  require top_speed >= 1e-150, velocity.length() <= top_speed
  require velocity.x.abs() <= top_speed, velocity.y.abs() <= top_speed
  claim speed.is_within(velocity, top_speed)
}

// If `b` is `a` in another order, then a disk gets the same mark wherever it stands in either. The
// walls may be in another order too.
pub proof fn reordering_changes_no_mark(
  a: [Disk],
  b: [Disk],
  i: Int,
  j: Int,
  timing: Timing,
  walls_a: [Wall],
  walls_b: [Wall],
) {
  require is_permutation(a, b), 0 <= i < a.size, 0 <= j < b.size, identical(a[i], b[j])
  require is_permutation(walls_a, walls_b)
  claim if choose_velocities(a, timing, walls_a) returns for_a
      and choose_velocities(b, timing, walls_b) returns for_b {
    for_a[i].is_safe == for_b[j].is_safe
  }

  if timing.is_in_range()
      and (every disk in a { disk.is_in_range() })
      and (every disk in b { disk.is_in_range() }) {
    crowd.marks_ignore_order(a, b, i, j, timing, walls_a, walls_b)
  }
}

// If `b` is `a` with some of the walls' ends swapped, then each disk gets the same mark.
pub proof fn swapping_ends_changes_no_mark(
  all: [Disk],
  i: Int,
  timing: Timing,
  a: [Wall],
  b: [Wall],
) {
  require 0 <= i < all.size, a.size == b.size
  require every index, wall in a {
    identical(b[index], wall) or identical(b[index], Wall { start: wall.end, end: wall.start })
  }

  claim if choose_velocities(all, timing, a) returns for_a
      and choose_velocities(all, timing, b) returns for_b {
    for_a[i].is_safe == for_b[i].is_safe
  }

  if timing.is_in_range() and (every disk in all { disk.is_in_range() }) {
    // Both calls work on the very same walls.
    prove identical(a.map(sight.with_ends_in_order), b.map(sight.with_ends_in_order))
    crowd.marks_ignore_order(all, all, i, i, timing, a, b)
  }
}

// Two disks are closest when it says, are as close as it says, and first touch when it says.
pub proof fn approaches_come_true(a: Disk, b: Disk, time: F64) {
  require are_ordinary(a, b), have_clear_motion(a, b), 0.0 <= time <= 1e9
  claim if closest_approach(a, b) returns found { found.agrees_with(a, b, time) }

  approach.approach_is_right(a, b, time)
}

// A pair is listed just when it's predicted to touch within the horizon, whoever else is there.
pub proof fn no_course_is_missed(all: [Disk], first: Int, second: Int, horizon: F64) {
  require 0 <= first < second < all.size, 0.0 <= horizon <= 1e9
  require are_ordinary(all[first], all[second]), have_clear_motion(all[first], all[second])
  claim if collision_courses(all, horizon) returns listed
      and closest_approach(all[first], all[second]) returns found {
    courses.lists(listed, first, second) == (found.contact is some(time) and time <= horizon)
  }

  courses.touching_paths_are_near(all[first], all[second], horizon)
}

// Two disks that are apart, and are both called safe, don't run into each other within the horizon.
pub proof fn safe_disks_stay_apart(all: [Disk], walls: [Wall], i: Int, j: Int, timing: Timing) {
  require 0 <= i < all.size, 0 <= j < all.size, i != j, 1e-9 <= timing.horizon <= 1e9
  require are_ordinary(all[i], all[j]),
    has_ordinary_top_speed(all[i]),
    has_ordinary_top_speed(all[j])
  claim if choose_velocities(all, timing, walls) returns choices
      and choices[i].is_safe
      and choices[j].is_safe {
    stay_apart(all[i], all[j], choices[i].velocity, choices[j].velocity, timing.horizon)
  }

  if choose_velocities(all, timing, walls) returns choices
      and choices[i].is_safe
      and choices[j].is_safe {
    // The first meets the constraint from the second.
    rules.safe_choice_is_permitted(all, walls, choices, i, j, timing)
    rules.safe_choice_is_permitted(all, walls, choices, j, i, timing)  // And the other way round.
    rules.safe_choice_has_dodged(all, walls, choices, i, j, timing)
    rules.safe_choice_has_dodged(all, walls, choices, j, i, timing)
    constraints.permitted_velocities_are_safe(
      all[i],
      all[j],
      choices[i].velocity,
      choices[j].velocity,
      timing,
    )
  }
}

// A safe disk with right of way doesn't hit one without it, or go deeper into it, within the
// horizon. That one may be marked.
pub proof fn a_safe_cart_hits_no_walker(
  all: [Disk],
  walls: [Wall],
  i: Int,
  j: Int,
  timing: Timing,
) {
  require 0 <= i < all.size, 0 <= j < all.size, 1e-9 <= timing.horizon <= 1e9
  require all[i].has_right_of_way, not all[j].has_right_of_way
  require is_ordinary(all[i]), is_ordinary(all[j])
  require has_ordinary_top_speed(all[i]), has_ordinary_top_speed(all[j])
  require (all[j].position - all[i].position).length() >= 1e-9
  claim if choose_velocities(all, timing, walls) returns choices and choices[i].is_safe {
    go_no_deeper(all[i], all[j], choices[i].velocity, choices[j].velocity, timing.horizon)
  }

  if choose_velocities(all, timing, walls) returns choices and choices[i].is_safe {
    rules.safe_choice_has_dodged(all, walls, choices, i, j, timing)
    rules.any_choice_is_within(all, walls, choices, j, timing)
    constraints.dodging_is_safe(all[i], all[j], choices[i].velocity, choices[j].velocity, timing)
  }
}

// No disk, safe or not, is sent into a wall within the wall horizon, or deeper into one. This says
// so of any time, and of the point that's any share of the way along the wall.
pub proof fn walls_hold(
  all: [Disk],
  walls: [Wall],
  i: Int,
  j: Int,
  timing: Timing,
  time: F64,
  share: F64,
) {
  spec horizon = timing.wall_horizon else timing.horizon

  require 0 <= i < all.size, 0 <= j < walls.size, is_ordinary_wall(walls[j])
  require is_ordinary(all[i]), all[i].radius >= 1e-9, has_ordinary_top_speed(all[i])
  require 1e-9 <= horizon <= 1e9, 0.0 <= time <= horizon, 0.0 <= share <= 1.0

  claim if choose_velocities(all, timing, walls) returns choices {
    stays_out_of(all[i], choices[i].velocity, walls[j], horizon, time, share)
  }

  if choose_velocities(all, timing, walls) returns choices {
    rules.any_choice_keeps_to_a_wall(all, walls, choices, i, j, timing)
    wall_constraints.kept_velocities_stay_out(
      all[i],
      choices[i].velocity,
      walls[j],
      timing,
      time,
      share,
    )
  }
}

// A disk is never asked for more than it can do by one that it's apart from.
pub proof fn no_share_is_too_much(disk: Disk, other: Disk, timing: Timing) {
  require are_apart(disk, other), has_ordinary_top_speed(disk), has_ordinary_top_speed(other)
  require 1e-9 <= timing.horizon <= 1e9
  claim if constraint_on(disk, other, timing) returns constraint {
    any velocity: Vector {
      velocity.length() <= disk.top_speed and constraint.permits(velocity)
    }
  }

  constraints.a_neighbor_leaves_room(disk, other, timing)
  constraints.room_holds_a_velocity(constraints.constraint_from(disk, other, timing), disk)
}

// Two disks that are apart, with nothing else in reach, are both called safe. This says so of the
// first, whatever is near the second. But a cart may be marked for a walker that is.
pub proof fn a_lone_pair_is_safe(all: [Disk], walls: [Wall], i: Int, j: Int, timing: Timing) {
  require 0 <= i < all.size, 0 <= j < all.size, rules.is_alone_with(all, walls, i, j, timing)
  require are_apart(all[i], all[j]), has_ordinary_top_speed(all[i]), has_ordinary_top_speed(all[j])
  require 1e-9 <= timing.horizon <= 1e9
  require if constraints.constraint_from(all[i], all[j], timing) is :keep_to(plane) {
    is_ordinary_wish(all[i].preferred, plane.offset)
  }

  claim if choose_velocities(all, timing, walls) returns choices {
    choices[i].is_safe
      or (all[i].has_right_of_way and not all[j].has_right_of_way and not choices[j].is_safe)
  }

  constraints.a_neighbor_leaves_room(all[i], all[j], timing)
  if choose_velocities(all, timing, walls) returns choices {
    if choices[j].is_safe or not all[i].has_right_of_way_over(all[j]) {
      rules.safe_beside_one(all, walls, choices, i, j, timing)
    }
  }
}

// Right of way changes no approach, and nothing that a wall asks.
pub proof fn right_of_way_is_only_for_choosing(a: Disk, b: Disk, wall: Wall, timing: Timing) {
  spec plain_a = Disk { ..a, has_right_of_way: false }
  spec plain_b = Disk { ..b, has_right_of_way: false }
  claim if closest_approach(a, b) returns found
      and closest_approach(plain_a, plain_b) returns plain {
    identical(found, plain)
  }

  claim if wall_constraint_on(a, wall, timing) returns found
      and wall_constraint_on(plain_a, wall, timing) returns plain {
    identical(found, plain)
  }
}

// Two disks that both have right of way ask the same of each other as if neither had.
pub proof fn equals_share_the_effort(a: Disk, b: Disk, timing: Timing) {
  require a.has_right_of_way, b.has_right_of_way

  spec plain_a = Disk { ..a, has_right_of_way: false }
  spec plain_b = Disk { ..b, has_right_of_way: false }
  claim if constraint_on(a, b, timing) returns found
      and constraint_on(plain_a, plain_b, timing) returns plain {
    identical(found, plain)
  }
}

// A disk with right of way is asked nothing by one without it that's apart, and 2% faster.
pub proof fn a_faster_disk_does_all_of_the_avoiding(disk: Disk, other: Disk, timing: Timing) {
  require disk.has_right_of_way, not other.has_right_of_way
  require are_apart(disk, other), has_ordinary_top_speed(disk), has_ordinary_top_speed(other)
  require 1e-9 <= timing.horizon <= 1e9, other.top_speed > 1.02 * disk.top_speed
  claim if constraint_on(disk, other, timing) returns constraint { constraint is :out_of_reach }

  constraints.a_faster_disk_can_manage(disk, other, timing)
}
