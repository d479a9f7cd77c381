// A dodge is one more half-plane among a disk's threats, from a neighbor that had asked nothing.

part of crowd

// Whether these have every neighbor's constraint on `disks[rank]`, and otherwise only dodges.
spec fn Threats.include_all(self, disks: [Disk], rank: Int, timing: Timing) -> Bool {
  opaque
  disk = disks.get(rank) else return false
  @planes.size == @sources.size
    and are_indexes(@sources, disks.size)
    and are_indexes(@stack, disks.size)
    and (every at, other in @sources {
      other != rank
        and (gives_way(disks[other], disk, timing)
          or (constraint_from(disk, disks[other], timing) is :keep_to(plane)
            and identical(plane, @planes[at])))
    })
    and every other in 0..disks.size {
      constraint = constraint_from(disk, disks[other], timing)
      (other == rank or constraint is not :keep_to(_) or @sources.has(other))
        and @stack.has(other) == (other != rank and constraint is :same_center)
    }
}

// Whether each disk that gives way to `disks[rank]` is either unheeded, or has a dodge among these.
spec fn Threats.dodge_all_but(
  self,
  unheeded: [Int],
  disks: [Disk],
  choices: [Choice],
  rank: Int,
  timing: Timing,
) -> Bool {
  opaque
  disk = disks.get(rank) else return false
  @planes.size == @sources.size
    and choices.size == disks.size
    and are_indexes(@sources, disks.size)
    and (every at, other in @sources {
      if gives_way(disks[other], disk, timing) {
        is_dodge(@planes[at], disk, disks[other], choices[other].velocity, timing)
      }
    })
    and every other in 0..disks.size {
      if gives_way(disks[other], disk, timing) { unheeded.has(other) != @sources.has(other) }
    }
}

// Whether a disk can't have its wish, and isn't alone with one neighbor.
spec fn is_turned(disks: [Disk], walls: [Wall], rank: Int, timing: Timing) -> Bool {
  opaque
  disk = disks.get(rank) else return false
  not meets_all(disks, walls, rank, limit_speed(disk.preferred, disk.top_speed), timing)
    and every other in 0..disks.size { not has_room(disks, walls, rank, other, timing) }
}

proof fn was_turned(
  disks: [Disk],
  walls: [Wall],
  choices: [Choice],
  rank: Int,
  nearby: [Int],
  timing: Timing,
) {
  require 0 <= rank < disks.size, choices.size == disks.size, are_indexes(nearby, disks.size)
  require follows_rules(disks, walls, rank, choices[rank], timing)
  require any other in nearby {
    dodge_of(disks, choices, rank, choices[rank], other, timing) is not none
  }

  claim is_turned(disks, walls, rank, timing)

  is_a_number(choices[rank].velocity, disks[rank].top_speed)
}

proof fn is_a_number(velocity: Vector, top_speed: F64) {
  require is_within(velocity, top_speed)
  claim not velocity.x.is_nan() and not velocity.y.is_nan()
}

proof fn one_more_dodge(
  disks: [Disk],
  choices: [Choice],
  rank: Int,
  earlier: Threats,
  threats: Threats,
  others: [Int],
  unheeded: [Int],
  at: Int,
  plane: HalfPlane,
  timing: Timing,
) {
  require 0 <= rank < disks.size, choices.size == disks.size
  require 0 <= at < others.size, are_indexes(others, disks.size)
  require earlier.are_distinct(), earlier.include_all(disks, rank, timing)
  require earlier.dodge_all_but(others, disks, choices, rank, timing)

  spec other = others[at]

  require gives_way(disks[other], disks[rank], timing)
  require is_dodge(plane, disks[rank], disks[other], choices[other].velocity, timing)
  require identical(threats.planes, earlier.planes + [plane])
  require threats.sources == earlier.sources + [other], threats.stack == earlier.stack
  require unheeded == others[..at] + others[at + 1..]

  claim threats.are_distinct() and are_indexes(unheeded, disks.size)
  claim threats.include_all(disks, rank, timing)
  claim threats.dodge_all_but(unheeded, disks, choices, rank, timing)
}

proof fn nobody_is_left(
  disks: [Disk],
  choices: [Choice],
  rank: Int,
  choice: Choice,
  unheeded: [Int],
  threats: Threats,
  timing: Timing,
) {
  require 0 <= rank < disks.size, choices.size == disks.size, are_indexes(unheeded, disks.size)
  require threats.dodge_all_but(unheeded, disks, choices, rank, timing)
  require not choice.is_safe or threats.permit(choice.velocity)
  require every other in unheeded {
    dodge_of(disks, choices, rank, choice, other, timing) is none
  }

  claim has_dodged_all(disks, choices, rank, choice, timing)
}

proof fn dodging_keeps_the_rules(
  disks: [Disk],
  walls: [Wall],
  rank: Int,
  near_walls: [Int],
  threats: Threats,
  barriers: Threats,
  choice: Choice,
  timing: Timing,
) {
  require 0 <= rank < disks.size, is_turned(disks, walls, rank, timing)

  spec disk = disks[rank]

  require threats.include_all(disks, rank, timing), finds_walls(near_walls, disk, walls, timing)
  require barriers.come_from_walls(disk, walls, near_walls, timing)
  require is_within(choice.velocity, disk.top_speed)
  require choice.is_safe == (threats.permit(choice.velocity) and barriers.permit(choice.velocity))
  require threats.explain(choice.constrained_by, choice.velocity, disk.top_speed)
  require barriers.explain(choice.walls, choice.velocity, disk.top_speed)
  require every plane in barriers.planes { plane.is_kept_by(choice.velocity) }

  claim follows_rules(disks, walls, rank, choice, timing)
  claim names_its_causes(disks, walls, rank, choice, timing)

  barriers_stand_for_walls(disk, walls, near_walls, barriers, choice.velocity, timing)
  explained_by_barriers(disk, walls, near_walls, barriers, choice, timing)
  explained_with_dodges(disks, rank, threats, choice, timing)
}

proof fn explained_with_dodges(
  disks: [Disk],
  rank: Int,
  threats: Threats,
  choice: Choice,
  timing: Timing,
) {
  require 0 <= rank < disks.size, threats.include_all(disks, rank, timing)
  require threats.explain(choice.constrained_by, choice.velocity, disks[rank].top_speed)
  claim names_its_neighbors(disks, rank, choice, timing)
  claim if threats.permit(choice.velocity) {
    meets_neighbors(disks, rank, choice.velocity, timing)
  } else {
    not meets_neighbors(disks, rank, choice.velocity, timing)
      or names_a_dodge(disks, rank, choice, timing)
  }

  disk = disks[rank]
  prove every other in threats.stack {
    0 <= other < disks.size
      and other != rank
      and constraint_from(disk, disks[other], timing) is :same_center
  }

  prove every other in threats.sources {
    if choice.constrained_by.has(other) {
      constraint_from(disk, disks[other], timing).presses_on(choice.velocity, disk.top_speed)
        or gives_way(disks[other], disk, timing)
    } else {
      constraint_from(disk, disks[other], timing).permits(choice.velocity)
    }
  }
}

// Whether a disk with right of way has dodged the first choices, or one without has kept its own.
spec fn is_final(
  disks: [Disk],
  first: [Choice],
  rank: Int,
  choice: Choice,
  timing: Timing,
) -> Bool {
  opaque
  0 <= rank < disks.size
    and first.size == disks.size
    and if disks[rank].has_right_of_way {
      has_dodged_all(disks, first, rank, choice, timing)
    } else {
      identical(choice, first[rank])
    }
}

proof fn same_dodges(
  crowd: Ranking<Disk>,
  disks: [Disk],
  by_rank: [Choice],
  choices: [Choice],
  timing: Timing,
) {
  require ranks_disks(crowd, disks), by_rank.size == disks.size, choices.size == disks.size
  require all_have_dodged(crowd.sorted, by_rank, timing)
  require every index, choice in choices {
    identical(choice.velocity, by_rank[crowd.ranks[index]].velocity)
      and choice.is_safe == by_rank[crowd.ranks[index]].is_safe
  }

  claim all_have_dodged(disks, choices, timing)
}
