// A disk with right of way counts on the others to keep clear. But they may be cornered or too
// slow, and a wall or a third disk may turn it from the velocity that they expect. So once they've
// chosen, it dodges any that it would hit. That changes nobody else's choice.

part of crowd

fn with_dodges(
  disks: [Disk],
  walls: [Wall],
  choices: [Choice],
  site: Site,
  timing: Timing,
) -> List<Choice> {
  proved require every disk in disks { disk.top_speed >= 0.0 }
  proved require site.finds_all(disks, walls, timing) and choices.size == disks.size
  claim result.size == disks.size

  // Only a cart that would hit a walker changes its choice.
  claim every rank, choice in result {
    if hits_nobody(disks, choices, rank, choices[rank].velocity, timing) {
      identical(choice, choices[rank])
    }
  }

  List.filled_by(disks.size, rank => {
    if not disks[rank].has_right_of_way { return choices[rank] }
    nearby = site.reaches.overlapping(reach_bounds(disks[rank], timing))
    near_walls = site.floor.overlapping(wall_reach_bounds(disks[rank], timing))
    after_dodging(disks, walls, choices, rank, nearby, near_walls, timing)
  })
}

// Returns the final choice for `disks[rank]`, given what every disk has chosen so far.
fn after_dodging(
  disks: [Disk],
  walls: [Wall],
  choices: [Choice],
  rank: Int,
  nearby: [Int],
  near_walls: [Int],
  timing: Timing,
) -> Choice {
  proved require 0 <= rank < disks.size
    and choices.size == disks.size
    and disks[rank].top_speed >= 0.0
  proved require are_indexes(nearby, disks.size) and are_indexes(near_walls, walls.size)

  (disk, first) = (disks[rank], choices[rank])
  if not nearby.any(other => {
    would_hit(disk, first.velocity, disks[other], choices[other].velocity, timing)
  }) {
    return first
  }

  threats = threats_to(disks, rank, nearby, timing)
  barriers = barriers_to(disk, walls, near_walls, timing)
  wish = wish_of(disks, rank, threats.stack, timing)
  from = limit_speed(disk.velocity, disk.top_speed)
  var choice = copy first, dodges = Threats {}, unheeded = copy nearby
  loop {
    decreases unheeded.size

    at = unheeded.find_where(other => {
      would_hit(disk, choice.velocity, disks[other], choices[other].velocity, timing)
    }) else return choice

    other = unheeded.remove(at)
    dodges.add(other, :keep_to(dodge(disk, from, disks[other], choices[other].velocity, timing)))
    choice = steer_around(disk, wish, threats, barriers, dodges)
  }
}

fn steer_around(
  disk: Disk,
  wish: Vector,
  threats: Threats,
  barriers: Threats,
  dodges: Threats,
) -> Choice {
  (choice, dodged) = steer(disk, wish, threats, barriers, dodges)

  // A neighbor that asks something of the disk may have to be dodged as well.
  var names = (choice.constrained_by + dodged).sorted()
  names.dedup()
  Choice { ..choice, constrained_by: names }
}
