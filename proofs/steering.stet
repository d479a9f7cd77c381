part of steering

proof fn each_part_permits(
  a: Threats,
  b: Threats,
  c: Threats,
  planes: [HalfPlane],
  velocity: Vector,
) {
  require identical(planes, a.planes + b.planes + c.planes)
  claim a.are_part_of(planes, 0) and b.are_part_of(planes, a.planes.size)
  claim c.are_part_of(planes, a.planes.size + b.planes.size)
  claim planes.all(plane => plane.permits(velocity))
    == ((every plane in a.planes { plane.permits(velocity) })
      and (every plane in b.planes { plane.permits(velocity) })
      and (every plane in c.planes { plane.permits(velocity) }))
}

proof fn part_is_explained(
  part: Threats,
  planes: [HalfPlane],
  first: Int,
  limiting: [Int],
  names: [Int],
  velocity: Vector,
  top_speed: F64,
) {
  require part.planes.size == part.sources.size, part.are_part_of(planes, first)
  require part.are_named(names, limiting, first), are_indexes(limiting, planes.size)
  require every index, plane in planes { plane.permits(velocity) or limiting.has(index) }
  require every index in limiting { planes[index].presses_on(velocity, top_speed) }
  claim part.explain(names, velocity, top_speed)
}

// A wall that isn't among the barriers is out of reach, so it permits everything.
pub proof fn barriers_stand_for_walls(
  disk: Disk,
  walls: [Wall],
  nearby: [Int],
  barriers: Threats,
  velocity: Vector,
  timing: Timing,
) {
  require barriers.come_from_walls(disk, walls, nearby, timing),
    finds_walls(nearby, disk, walls, timing)
  claim barriers.permit(velocity) == meets_walls(disk, walls, velocity, timing)
  claim if (every plane in barriers.planes { plane.is_kept_by(velocity) }) {
    keeps_to_walls(disk, walls, velocity, timing)
  }

  prove every index in barriers.stack {
    0 <= index < walls.size and constraint_from_wall(disk, walls[index], timing) is :same_center
  }

  if barriers.permit(velocity) {
    prove every index, wall in walls { constraint_from_wall(disk, wall, timing).permits(velocity) }
  }

  if meets_walls(disk, walls, velocity, timing) { prove barriers.stack.is_empty() }
}

pub proof fn explained_by_barriers(
  disk: Disk,
  walls: [Wall],
  nearby: [Int],
  barriers: Threats,
  choice: Choice,
  timing: Timing,
) {
  require barriers.come_from_walls(disk, walls, nearby, timing),
    finds_walls(nearby, disk, walls, timing)
  require barriers.explain(choice.walls, choice.velocity, disk.top_speed)
  claim names_its_walls(disk, walls, choice, timing)

  prove are_indexes(choice.walls, walls.size)
  prove every index in barriers.sources {
    if choice.walls.has(index) {
      constraint_from_wall(disk, walls[index], timing).presses_on(choice.velocity, disk.top_speed)
    } else {
      constraint_from_wall(disk, walls[index], timing).permits(choice.velocity)
    }
  }
}

// A disk that isn't among the threats is out of reach, so there's no cause to name it.
pub proof fn explained_by_threats(
  disks: [Disk],
  rank: Int,
  nearby: [Int],
  threats: Threats,
  choice: Choice,
  timing: Timing,
) {
  require 0 <= rank < disks.size, threats.come_from(disks, rank, nearby, timing)
  require threats.explain(choice.constrained_by, choice.velocity, disks[rank].top_speed)
  require every other in 0..disks.size {
    nearby.has(other) or constraint_from(disks[rank], disks[other], timing) is :out_of_reach
  }

  claim names_its_neighbors(disks, [], rank, choice, timing)

  disk = disks[rank]
  prove every other in threats.sources {
    if choice.constrained_by.has(other) {
      constraint_from(disk, disks[other], timing).presses_on(choice.velocity, disk.top_speed)
    } else {
      constraint_from(disk, disks[other], timing).permits(choice.velocity)
    }
  }
}

proof fn room_is_found(
  disks: [Disk],
  walls: [Wall],
  rank: Int,
  other: Int,
  nearby: [Int],
  near_walls: [Int],
  threats: Threats,
  barriers: Threats,
  timing: Timing,
) {
  require has_room(disks, walls, rank, other, timing),
    threats.come_from(disks, rank, nearby, timing)
  require barriers.come_from_walls(disks[rank], walls, near_walls, timing)
  require nearby.has(other) or constraint_from(disks[rank], disks[other], timing) is :out_of_reach

  spec disk = disks[rank]
  claim threats.stack.is_empty() and barriers.stack.is_empty() and barriers.planes.is_empty()
  claim threats.permit(
    solve(threats.planes, disk.preferred, disk.top_speed, disk.velocity).velocity
  )

  one_threat(disks, walls, rank, other, nearby, threats, timing)
  no_barriers(disk, walls, near_walls, barriers, timing)
  solver.one_plane_is_met(threats.planes, disk.preferred, disk.top_speed, disk.velocity)
}

proof fn no_barriers(disk: Disk, walls: [Wall], nearby: [Int], barriers: Threats, timing: Timing) {
  require barriers.come_from_walls(disk, walls, nearby, timing), is_far_from(disk, walls, timing)
  claim barriers.stack.is_empty() and barriers.planes.is_empty()

  prove every index in barriers.stack {
    0 <= index < walls.size and constraint_from_wall(disk, walls[index], timing) is :same_center
  }
}

proof fn one_threat(
  disks: [Disk],
  walls: [Wall],
  rank: Int,
  other: Int,
  nearby: [Int],
  threats: Threats,
  timing: Timing,
) {
  require 0 <= other < disks.size,
    is_alone_with(disks, walls, rank, other, timing),
    nearby.has(other)
  require threats.come_from(disks, rank, nearby, timing)
  require constraint_from(disks[rank], disks[other], timing) is :keep_to(_)
  claim threats.stack.is_empty() and threats.sources.size == 1 and threats.sources[0] == other

  prove every third in threats.stack {
    0 <= third < disks.size
      and third != rank
      and constraint_from(disks[rank], disks[third], timing) is :same_center
  }
}
