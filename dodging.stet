// Those that give way to a disk count on its preferred velocity. If a wall or a third disk turns it
// from that, it could run into one of them with both called safe. So once they've chosen, it dodges
// any that it would hit. That changes nobody else's choice.

part of crowd

fn with_dodges(
  disks: [Disk],
  walls: [Wall],
  choices: [Choice],
  site: Site,
  timing: Timing,
) -> List<Choice> {
  proved require every disk in disks { disk.top_speed >= 0.0 }
  proved require site.finds_all(disks, walls, timing) and choices.size == disks.size
  proved require every rank, choice in choices {
    follows_rules(disks, walls, rank, choice, timing)
      and names_its_causes(disks, walls, rank, choice, timing)
  }

  claim result.size == disks.size
  claim every rank, choice in result { follows_rules(disks, walls, rank, choice, timing) }
  claim every rank, choice in result { names_its_causes(disks, walls, rank, choice, timing) }
  claim every rank, choice in result { is_final(disks, choices, rank, choice, timing) }

  List.filled_by(disks.size, rank => {
    if not disks[rank].has_right_of_way { return choices[rank] }
    nearby = site.reaches.overlapping(reach_bounds(disks[rank], timing))
    near_walls = site.floor.overlapping(wall_reach_bounds(disks[rank], timing))
    after_dodging(disks, walls, choices, rank, nearby, near_walls, timing)
  })
}

// Returns the final choice for `disks[rank]`, given what every disk has chosen so far.
fn after_dodging(
  disks: [Disk],
  walls: [Wall],
  choices: [Choice],
  rank: Int,
  nearby: [Int],
  near_walls: [Int],
  timing: Timing,
) -> Choice {
  proved require 0 <= rank < disks.size
    and choices.size == disks.size
    and disks[rank].top_speed >= 0.0
  proved require are_indexes(nearby, disks.size) and are_indexes(near_walls, walls.size)
  proved require finds_disks(nearby, disks, rank, timing)
  proved require finds_walls(near_walls, disks[rank], walls, timing)
  proved require follows_rules(disks, walls, rank, choices[rank], timing)
  proved require names_its_causes(disks, walls, rank, choices[rank], timing)
  claim follows_rules(disks, walls, rank, result, timing)
  claim names_its_causes(disks, walls, rank, result, timing)
  claim if disks[rank].has_right_of_way { is_final(disks, choices, rank, result, timing) }

  if next_dodge(disks, choices, rank, choices[rank], nearby, timing) is none {
    return choices[rank]
  }

  proof was_turned(disks, walls, choices, rank, nearby, timing)
  var threats = threats_to(disks, rank, nearby, timing), unheeded = copy nearby
  barriers = barriers_to(disks[rank], walls, near_walls, timing)
  wish = wish_of(disks, rank, threats.stack, timing)
  loop {
    decreases unheeded.size
    invariant threats.include_all(disks, rank, timing)
    invariant threats.dodge_all_but(unheeded, disks, choices, rank, timing)

    choice = steer(disks[rank], wish, threats, barriers)
    (at, plane) = next_dodge(disks, choices, rank, choice, unheeded, timing) else {
      proof nobody_is_left(disks, choices, rank, choice, unheeded, threats, timing)
      proof dodging_keeps_the_rules(
        disks, walls, rank, near_walls, threats, barriers, choice, timing,
      )
      return choice
    }

    spec (earlier, others) = (threats, unheeded)
    threats.add(unheeded.remove(at), :keep_to(plane))
    proof one_more_dodge(
      disks, choices, rank, earlier, threats, others, unheeded, at, plane, timing,
    )
  }
}

// Finds the first of `others` that `disks[rank]` has to dodge if it makes `choice`. It returns its
// place among them, and the way to miss it.
fn next_dodge(
  disks: [Disk],
  choices: [Choice],
  rank: Int,
  choice: Choice,
  others: [Int],
  timing: Timing,
) -> (Int, HalfPlane)? {
  proved require 0 <= rank < disks.size and choices.size == disks.size
  proved require are_indexes(others, disks.size)
  claim match result {
    some((at, plane)) => 0 <= at < others.size
      and identical(dodge_of(disks, choices, rank, choice, others[at], timing), some(plane))
    none => every other in others {
      dodge_of(disks, choices, rank, choice, other, timing) is none
    }
  }

  for at, other in others {
    if dodge_of(disks, choices, rank, choice, other, timing) is some(plane) { return (at, plane) }
  }

  none
}

fn dodge_of(
  disks: [Disk],
  choices: [Choice],
  rank: Int,
  choice: Choice,
  other: Int,
  timing: Timing,
) -> HalfPlane? {
  proved require 0 <= rank < disks.size and 0 <= other < disks.size and choices.size == disks.size

  // Right of way holds where either disk is marked anyway, but never against an obstacle.
  may_be_safe = (choices[rank].is_safe or choice.is_safe) and choices[other].is_safe
  if not may_be_safe and disks[other].top_speed > 0.0 { return none }
  dodge(disks[rank], choice.velocity, disks[other], choices[other].velocity, timing)
}
