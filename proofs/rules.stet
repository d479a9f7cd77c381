// What follows from the rules, for the laws in proved.stet to use.

part of rules

pub proof fn safe_choice_is_permitted(
  disks: [Disk],
  walls: [Wall],
  choices: [Choice],
  at: Int,
  other: Int,
  timing: Timing,
) {
  require 0 <= at < disks.size, 0 <= other < disks.size, at != other
  require at < choices.size,
    follows_rules(disks, walls, choices, at, choices[at], timing),
    choices[at].is_safe
  claim is_within(choices[at].velocity, disks[at].top_speed)
  claim constraint_from(disks[at], disks[other], timing).permits(choices[at].velocity)
}

pub proof fn any_choice_is_within(
  disks: [Disk],
  walls: [Wall],
  choices: [Choice],
  at: Int,
  timing: Timing,
) {
  require 0 <= at < disks.size, at < choices.size
  require follows_rules(disks, walls, choices, at, choices[at], timing)
  claim is_within(choices[at].velocity, disks[at].top_speed)
}

pub proof fn any_choice_keeps_to_a_wall(
  disks: [Disk],
  walls: [Wall],
  choices: [Choice],
  at: Int,
  index: Int,
  timing: Timing,
) {
  require 0 <= at < disks.size,
    0 <= index < walls.size,
    at < choices.size,
    follows_rules(disks, walls, choices, at, choices[at], timing)
  claim is_within(choices[at].velocity, disks[at].top_speed)
  claim if constraint_from_wall(disks[at], walls[index], timing) is :keep_to(plane) {
    plane.is_kept_by(choices[at].velocity)
  }
}

pub proof fn safe_choice_has_dodged(
  disks: [Disk],
  walls: [Wall],
  choices: [Choice],
  at: Int,
  other: Int,
  timing: Timing,
) {
  require 0 <= at < disks.size, 0 <= other < disks.size, choices.size == disks.size
  require follows_rules(disks, walls, choices, at, choices[at], timing), choices[at].is_safe
  claim has_dodged(disks[at], choices[at].velocity, disks[other], choices[other].velocity, timing)

  if is_walker_in_reach(disks[other], disks[at], timing) {
    prove identical(to_dodge(disks, choices, at, other, timing), some(choices[other].velocity))
  }
}

pub proof fn safe_beside_one(
  disks: [Disk],
  walls: [Wall],
  choices: [Choice],
  at: Int,
  other: Int,
  timing: Timing,
) {
  require 0 <= other < disks.size, is_alone_with(disks, walls, at, other, timing)
  require choices.size == disks.size, follows_rules(disks, walls, choices, at, choices[at], timing)

  spec (disk, constraint) = (disks[at], constraint_from(disks[at], disks[other], timing))

  require constraints.leaves_room_for(constraint, disk), disk.top_speed >= 0.0
  require if constraint is :keep_to(plane) { is_ordinary_wish(disk.preferred, plane.offset) }
  require if disk.has_right_of_way_over(disks[other]) {
    keeps_clear(disks[other], choices[other].velocity, disk, timing)
  }

  claim choices[at].is_safe

  prove not is_walker_in_reach(disk, disk, timing)
  prove all_keep_clear(disks, choices, at, timing)
  if constraint is :out_of_reach {
    wanted = limit_speed(disk.preferred, disk.top_speed)
    is_a_number(wanted, disk.top_speed)
  } else {
    prove has_room(disks, walls, at, other, timing)
  }
}

proof fn is_a_number(velocity: Vector, top_speed: F64) {
  require is_within(velocity, top_speed)
  claim not velocity.x.is_nan() and not velocity.y.is_nan()
}

// Before anyone has chosen, the rules on dodges ask for nothing.
pub proof fn nothing_to_dodge(disks: [Disk], rank: Int, choice: Choice, timing: Timing) {
  claim every velocity: Vector { hits_nobody(disks, [], rank, velocity, timing) }
  claim has_dodged_all(disks, [], rank, choice.velocity, timing)
  claim not breaks_a_dodge(disks, [], rank, choice, timing)
  claim all_keep_clear(disks, [], rank, timing)
}
