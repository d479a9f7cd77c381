part of steering

import vectors { vec2 }
import ../constraints { HalfPlane, constraint_from }
import ../disks { Disk, Timing, Wall }
import ../rules {
  is_alone_with, is_far_from, keeps_to_walls, meets_all, meets_neighbors, meets_walls,
  names_its_walls,
}
import ../tree { are_indexes }
import ../wall_constraints { constraint_from_wall }

// Whether these half-planes are in a longer list, from `first` on.
spec fn is_part_of(part: SourcedPlanes, planes: [HalfPlane], first: Int) -> Bool {
  0 <= first
    and first + part.planes.size <= planes.size
    and every at, plane in part.planes { identical(planes[first + at], plane) }
}

proof fn each_part_permits(
  around: Surroundings,
  dodges: SourcedPlanes,
  planes: [HalfPlane],
  velocity: Vector,
) {
  spec (neighbors, walls) = (around.neighbors.keep_to, around.walls.keep_to)

  require identical(planes, neighbors.planes + walls.planes + dodges.planes)

  claim is_part_of(neighbors, planes, 0) and is_part_of(walls, planes, neighbors.planes.size)
  claim is_part_of(dodges, planes, neighbors.planes.size + walls.planes.size)
  claim planes.all(plane => plane.permits(velocity))
    == (neighbors.permit(velocity) and walls.permit(velocity) and dodges.permit(velocity))
}

proof fn walls_are_kept(walls: SourcedPlanes, planes: [HalfPlane], span: Span, velocity: Vector) {
  require is_part_of(walls, planes, span.start), span.end == span.start + walls.planes.size
  require planes.all(plane => plane.permits(velocity))
    or velocity == vec2(0.0, 0.0)
    or every wall in planes[span.start..span.end] { wall.holds_back(velocity) }

  claim every plane in walls.planes { plane.is_kept_by(velocity) }

  prove identical(planes[span.start..span.end], walls.planes)
}

proof fn part_is_explained(
  part: SourcedPlanes,
  planes: [HalfPlane],
  first: Int,
  solution: Solution,
  names: [Int],
  top_speed: F64,
) {
  spec (velocity, limiting) = (solution.velocity, solution.limiting)

  require part.planes.size == part.sources.size, is_part_of(part, planes, first)
  require names_limiting(names, part, limiting, first), are_indexes(limiting, planes.size)
  require every index, plane in planes { plane.permits(velocity) or limiting.has(index) }
  require every index in limiting { planes[index].presses_on(velocity, top_speed) }

  claim explains(names, part, velocity, top_speed)
}

proof fn named_for_either(
  choice: Choice,
  neighbors: Demands,
  named: [Int],
  dodges: SourcedPlanes,
  dodged: [Int],
  top_speed: F64,
) {
  require names_only(named, neighbors.keep_to, neighbors.same_center),
    names_only(dodged, dodges, [])
  require explains(named, neighbors.keep_to, choice.velocity, top_speed)
  require explains(dodged, dodges, choice.velocity, top_speed)
  require is_union(choice.constrained_by, named, dodged)
  claim names_the_right_neighbors(choice, neighbors, dodges, top_speed)
}

// Whether a choice names each disk whose constraint it violates, and no other unless it's up
// against that disk's constraint or presses on its dodge.
pub spec fn names_neighbors_or_dodges(
  site: Site,
  rank: Int,
  dodges: SourcedPlanes,
  choice: Choice,
) -> Bool {
  opaque
  disk = site.disks.get(rank) else return false
  are_indexes(choice.constrained_by, site.disks.size) and every other in 0..site.disks.size {
    constraint = constraint_from(disk, site.disks[other], site.timing)
    if choice.constrained_by.has(other) {
      (other != rank and constraint.presses_on(choice.velocity, disk.top_speed))
        or presses_on(dodges, other, choice.velocity, disk.top_speed)
    } else {
      other == rank or constraint.permits(choice.velocity)
    }
  }
}

// This says what `steer` claims in terms of the whole site.
pub proof fn steering_keeps_the_rules(
  site: Site,
  rank: Int,
  around: Surroundings,
  dodges: SourcedPlanes,
  choice: Choice,
) {
  require around.are_of(site, rank), is_steered(choice, around, dodges)
  require are_indexes(dodges.sources, site.disks.size)

  spec (disk, velocity) = (site.disks[rank], choice.velocity)
  claim is_within(velocity, disk.top_speed)
  claim keeps_to_walls(disk, site.walls, velocity, site.timing)
  claim choice.is_safe
    == (meets_all(site.disks, site.walls, rank, velocity, site.timing) and dodges.permit(velocity))

  claim names_its_walls(disk, site.walls, choice, site.timing)
  claim names_neighbors_or_dodges(site, rank, dodges, choice)
  claim names_all_violated(choice.constrained_by, dodges, velocity)

  demands_stand_for_neighbors(site.disks, rank, around.neighbors, velocity, site.timing)
  demands_stand_for_walls(disk, site.walls, around.walls, velocity, site.timing)
  explained_by_neighbors(site, rank, around.neighbors, dodges, choice)
  explained_by_walls(disk, site.walls, around.walls, choice, site.timing)
}

proof fn first_choice_keeps_the_rules(site: Site, rank: Int, around: Surroundings, choice: Choice) {
  spec (disks, walls, timing) = (site.disks, site.walls, site.timing)

  require around.are_of(site, rank), is_steered(choice, around, SourcedPlanes {})
  require grants_a_free_wish(choice, around, SourcedPlanes {})
  require every other in 0..disks.size {
    if has_room(disks, walls, rank, other, timing) { choice.is_safe }
  }

  claim follows_rules(disks, walls, [], rank, choice, timing)
  claim names_its_causes(disks, walls, [], rank, choice, timing)

  disk = disks[rank]
  wanted = limit_speed(disk.preferred, disk.top_speed)
  steering_keeps_the_rules(site, rank, around, SourcedPlanes {}, choice)
  demands_stand_for_neighbors(disks, rank, around.neighbors, wanted, timing)
  demands_stand_for_walls(disk, walls, around.walls, wanted, timing)
}

// A disk that makes no demand is out of reach, so it permits everything.
proof fn demands_stand_for_neighbors(
  disks: [Disk],
  rank: Int,
  demands: Demands,
  velocity: Vector,
  timing: Timing,
) {
  require 0 <= rank < disks.size, demands.come_from_neighbors(disks, rank, timing, except: [])
  claim demands.permit(velocity) == meets_neighbors(disks, rank, velocity, timing)

  prove every other in demands.same_center {
    0 <= other < disks.size
      and other != rank
      and constraint_from(disks[rank], disks[other], timing) is :same_center
  }
}

// So does such a wall.
proof fn demands_stand_for_walls(
  disk: Disk,
  walls: [Wall],
  demands: Demands,
  velocity: Vector,
  timing: Timing,
) {
  require demands.come_from_walls(disk, walls, timing, except: [])
  claim demands.permit(velocity) == meets_walls(disk, walls, velocity, timing)
  claim if (every plane in demands.keep_to.planes { plane.is_kept_by(velocity) }) {
    keeps_to_walls(disk, walls, velocity, timing)
  }

  prove every index in demands.same_center {
    0 <= index < walls.size and constraint_from_wall(disk, walls[index], timing) is :same_center
  }

  if demands.permit(velocity) {
    prove every index, wall in walls { constraint_from_wall(disk, wall, timing).permits(velocity) }
  }

  if meets_walls(disk, walls, velocity, timing) { prove demands.same_center.is_empty() }
}

proof fn explained_by_walls(
  disk: Disk,
  walls: [Wall],
  demands: Demands,
  choice: Choice,
  timing: Timing,
) {
  require demands.come_from_walls(disk, walls, timing, except: [])
  require names_only(choice.walls, demands.keep_to, demands.same_center)
  require explains(choice.walls, demands.keep_to, choice.velocity, disk.top_speed)
  claim names_its_walls(disk, walls, choice, timing)

  prove every index in demands.keep_to.sources {
    if choice.walls.has(index) {
      constraint_from_wall(disk, walls[index], timing).presses_on(choice.velocity, disk.top_speed)
    } else {
      constraint_from_wall(disk, walls[index], timing).permits(choice.velocity)
    }
  }
}

proof fn explained_by_neighbors(
  site: Site,
  rank: Int,
  demands: Demands,
  dodges: SourcedPlanes,
  choice: Choice,
) {
  spec (disks, timing) = (site.disks, site.timing)

  require 0 <= rank < disks.size, demands.come_from_neighbors(disks, rank, timing, except: [])
  require names_the_right_neighbors(choice, demands, dodges, disks[rank].top_speed)
  require are_indexes(dodges.sources, disks.size)

  claim names_neighbors_or_dodges(site, rank, dodges, choice)

  disk = disks[rank]
  prove every other in demands.keep_to.sources {
    choice.constrained_by.has(other)
      or constraint_from(disk, disks[other], timing).permits(choice.velocity)
  }
}

proof fn room_is_found(site: Site, rank: Int, other: Int, around: Surroundings) {
  require has_room(site.disks, site.walls, rank, other, site.timing), around.are_of(site, rank)

  spec (disk, planes) = (around.disk, around.neighbors.keep_to.planes)
  claim around.neighbors.same_center.is_empty() and around.walls.same_center.is_empty()
  claim around.walls.keep_to.planes.is_empty() and planes.size == 1
  claim around.neighbors.permit(
    solve(planes, disk.preferred, disk.top_speed, disk.velocity, Span { start: 1, end: 1 }).velocity
  )

  one_neighbor(site.disks, site.walls, rank, other, around.neighbors, site.timing)
  no_walls(disk, site.walls, around.walls, site.timing)
  solver.one_plane_is_met(planes, disk.preferred, disk.top_speed, disk.velocity)
}

proof fn no_walls(disk: Disk, walls: [Wall], demands: Demands, timing: Timing) {
  require demands.come_from_walls(disk, walls, timing, except: []), is_far_from(disk, walls, timing)
  claim demands.same_center.is_empty() and demands.keep_to.planes.is_empty()

  prove every index in demands.same_center {
    0 <= index < walls.size and constraint_from_wall(disk, walls[index], timing) is :same_center
  }
}

proof fn one_neighbor(
  disks: [Disk],
  walls: [Wall],
  rank: Int,
  other: Int,
  demands: Demands,
  timing: Timing,
) {
  require 0 <= other < disks.size, is_alone_with(disks, walls, rank, other, timing)
  require demands.come_from_neighbors(disks, rank, timing, except: [])
  require constraint_from(disks[rank], disks[other], timing) is :keep_to(_)
  claim demands.same_center.is_empty()
  claim demands.keep_to.sources.size == 1 and demands.keep_to.sources[0] == other

  prove every third in demands.same_center {
    0 <= third < disks.size
      and third != rank
      and constraint_from(disks[rank], disks[third], timing) is :same_center
  }
}
