// Those that give way to a disk count on its preferred velocity. If a wall or a third disk turns it
// from that, it could run into one of them with both called safe. So once they've chosen, it dodges
// any that it would hit. That changes nobody else's choice.

part of crowd

// Returns the final choice for `disks[rank]`, given what every disk has chosen so far.
fn after_dodging(
  disks: [Disk],
  walls: [Wall],
  choices: [Choice],
  rank: Int,
  nearby: [Int],
  near_walls: [Int],
  timing: Timing,
) -> Choice {
  proved require 0 <= rank < disks.size
    and choices.size == disks.size
    and disks[rank].top_speed >= 0.0
  proved require are_indexes(nearby, disks.size) and are_indexes(near_walls, walls.size)

  // Most disks have nobody to dodge, and this only saves them time.
  var choice = choices[rank]
  if next_dodge(disks, choices, rank, choice, nearby, timing) is none { return choice }

  var threats = threats_to(disks, rank, nearby, timing), unheeded = copy nearby
  barriers = barriers_to(disks[rank], walls, near_walls, timing)
  wish = wish_of(disks, rank, threats.stack, timing)
  while next_dodge(disks, choices, rank, choice, unheeded, timing) is some((at, plane)) {
    decreases unheeded.size

    threats.add(unheeded.remove(at), :keep_to(plane))
    choice = steer(disks[rank], wish, threats, barriers)
  }

  choice
}

// Finds the first of `others` that `disks[rank]` has to dodge if it makes `choice`. It returns its
// place among them, and the way to miss it.
fn next_dodge(
  disks: [Disk],
  choices: [Choice],
  rank: Int,
  choice: Choice,
  others: [Int],
  timing: Timing,
) -> (Int, HalfPlane)? {
  proved require 0 <= rank < disks.size and choices.size == disks.size
  proved require are_indexes(others, disks.size)

  for at, other in others {
    if looks_out_for(disks, choices, rank, other)
        and dodge(disks[rank], choice.velocity, disks[other], choices[other].velocity, timing)
          is some(plane) {
      return (at, plane)
    }
  }

  none
}

// Right of way holds where either disk is marked anyway, but never against an obstacle.
fn looks_out_for(disks: [Disk], choices: [Choice], rank: Int, other: Int) -> Bool {
  proved require 0 <= rank < disks.size and 0 <= other < disks.size and choices.size == disks.size

  disks[rank].has_way_over(disks[other])
    and (disks[other].top_speed == 0.0 or (choices[rank].is_safe and choices[other].is_safe))
}
