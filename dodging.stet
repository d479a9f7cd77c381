// A disk with right of way counts on the others to keep clear. But they may be cornered or too
// slow, and a wall or a third disk may turn it from the velocity that they expect. So once they've
// chosen, it dodges any that it would hit. That changes nobody else's choice.

part of crowd

fn with_dodges(
  disks: [Disk],
  walls: [Wall],
  choices: [Choice],
  site: Site,
  timing: Timing,
) -> List<Choice> {
  proved require every disk in disks { disk.top_speed >= 0.0 }
  proved require site.finds_all(disks, walls, timing) and choices.size == disks.size
  claim result.size == disks.size

  // Only a cart that would hit a walker changes its choice.
  claim every rank, choice in result {
    if hits_nobody(disks, choices, rank, choices[rank].velocity, timing) {
      identical(choice, choices[rank])
    }
  }

  List.filled_by(disks.size, rank => {
    if not disks[rank].has_right_of_way { return choices[rank] }
    nearby = site.reaches.overlapping(reach_bounds(disks[rank], timing))
    near_walls = site.floor.overlapping(wall_reach_bounds(disks[rank], timing))
    after_dodging(disks, walls, choices, rank, nearby, near_walls, timing)
  })
}

// Returns the final choice for `disks[rank]`, given what every disk has chosen so far.
fn after_dodging(
  disks: [Disk],
  walls: [Wall],
  choices: [Choice],
  rank: Int,
  nearby: [Int],
  near_walls: [Int],
  timing: Timing,
) -> Choice {
  proved require 0 <= rank < disks.size
    and choices.size == disks.size
    and disks[rank].top_speed >= 0.0
  proved require are_indexes(nearby, disks.size) and are_indexes(near_walls, walls.size)

  disk = disks[rank]
  near = Neighbors { dodged: [], others: nearby }.after_trying(
    choices[rank].velocity,
    disk,
    disks,
    choices,
    timing,
  )

  if near.dodged.is_empty() { return choices[rank] }

  threats = threats_to(disks, rank, nearby, timing)
  barriers = barriers_to(disk, walls, near_walls, timing)
  wish = wish_of(disks, rank, threats.stack, timing)

  // A half-plane leads past a walker on one side only, which a wall may block. The dodges that go
  // by a standstill permit stopping, if that misses the walkers.
  var best = dodging(disk, wish, threats, barriers, :present, near, disks, choices, timing)
  for outlook in [Outlook.preferred, Outlook.standstill] {
    choice = dodging(disk, wish, threats, barriers, outlook, near, disks, choices, timing)
    if choice.is_safe and (not best.is_safe or is_nearer(choice.velocity, best.velocity, wish)) {
      best = choice
    }
  }

  best
}

// Whether `a` is nearer to the wish than `b` is. Their distances would round alike for a huge wish.
fn is_nearer(a: Vector, b: Vector, wish: Vector) -> Bool { (a - b).dot(wish - (a + b) / 2.0) > 0.0 }

// Steers around the dodged neighbors, and any more that it would then hit.
fn dodging(
  disk: Disk,
  wish: Vector,
  threats: Threats,
  barriers: Threats,
  outlook: Outlook,
  first: Neighbors,
  disks: [Disk],
  choices: [Choice],
  timing: Timing,
) -> Choice {
  var near = copy first
  loop {
    decreases near.others.size

    planes =
      near.dodged.map(other => dodge(disk, outlook, disks[other], choices[other].velocity, timing))
    choice = steer_around(disk, wish, threats, barriers, Threats { planes, sources: near.dodged })
    next = near.after_trying(choice.velocity, disk, disks, choices, timing)
    if next.others.size == near.others.size { return choice }
    near = next
  }
}

// The disks near a cart, split by whether it has had to dodge them.
data Neighbors { dodged: List<Int>, others: List<Int> }

// Adds all that a velocity would hit to the dodged ones. If they were taken one at a time, their
// order would matter, and that goes by every disk's coordinates.
fn Neighbors.after_trying(
  self,
  velocity: Vector,
  disk: Disk,
  disks: [Disk],
  choices: [Choice],
  timing: Timing,
) -> Neighbors {
  proved require are_indexes(@others, disks.size) and choices.size == disks.size

  var next = Neighbors { ..self, others: [] }
  for other in @others {
    if would_hit(disk, velocity, disks[other], choices[other].velocity, timing) {
      next.dodged.push(other)
    } else {
      next.others.push(other)
    }
  }

  next
}

fn steer_around(
  disk: Disk,
  wish: Vector,
  threats: Threats,
  barriers: Threats,
  dodges: Threats,
) -> Choice {
  (choice, dodged) = steer(disk, wish, threats, barriers, dodges)

  // A neighbor that asks something of the disk may have to be dodged as well.
  var names = (choice.constrained_by + dodged).sorted()
  names.dedup()
  Choice { ..choice, constrained_by: names }
}
