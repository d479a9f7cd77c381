// Finds what's near a disk, and gathers what that asks of it. Disks and walls are named by rank.

import math { tau }
import vectors { vec2 }
import ./constraints { Constraint, HalfPlane, constraint_from, is_walker_in_reach, reach_bounds }
import ./disks { Disk, Timing, Vector, Wall }
import ./sight { wall_bounds, with_ends_in_order }
import ./tree { Bounds, Tree, are_indexes }
import ./wall_constraints { constraint_from_wall }

// The trees that find the disks and the walls in a disk's reach.
pub data Site { disk_tree: Tree, wall_tree: Tree }

pub spec fn Site.finds_all(self, disks: [Disk], walls: [Wall], timing: Timing) -> Bool {
  @disk_tree.is_numbered(disks.size) and @wall_tree.is_numbered(walls.size) and every area: Bounds {
    (every rank, disk in disks {
      if reach_bounds(disk, timing).overlaps(area) { @disk_tree.leads_to(area, rank) }
    })
      and every rank, wall in walls {
        if wall_bounds(with_ends_in_order(wall)).overlaps(area) { @wall_tree.leads_to(area, rank) }
      }
  }
}

pub fn Site.of(disks: [Disk], walls: [Wall], timing: Timing) -> Site {
  claim result.finds_all(disks, walls, timing)

  Site {
    disk_tree: Tree.of(disks.map(disk => reach_bounds(disk, timing))),
    wall_tree: Tree.of(walls.map(wall => wall_bounds(with_ends_in_order(wall)))),
  }
}

// The neighbors, or the walls, that one disk has to avoid. `planes[i]` comes from `sources[i]`.
pub data Threats {
  planes: List<HalfPlane> = [],
  sources: List<Int> = [],
  stack: List<Int> = [],  // The other disks that share its center, or the walls that it's on.
}

pub fn threats_to(disks: [Disk], rank: Int, nearby: [Int], timing: Timing) -> Threats {
  proved require 0 <= rank < disks.size and are_indexes(nearby, disks.size)
  claim result.come_from(disks, rank, nearby, timing)
  claim every velocity: Vector {
    result.permit(velocity) == every other in 0..disks.size {
      if nearby.has(other) and other != rank {
        constraint_from(disks[rank], disks[other], timing).permits(velocity)
      }
    }
  }

  // The disk itself is among those nearby, and often it's the only one.
  var threats = Threats {}
  if nearby.size > 1 {
    threats.planes.reserve(nearby.size)
    threats.sources.reserve(nearby.size)
  }

  for done, other in nearby {
    invariant threats.come_from(disks, rank, nearby[..done], timing)

    if other != rank {
      threats.add(other, constraint_from(disks[rank], disks[other], timing))
    }
  }

  threats
}

pub fn barriers_to(disk: Disk, walls: [Wall], nearby: [Int], timing: Timing) -> Threats {
  proved require are_indexes(nearby, walls.size)
  claim result.come_from_walls(disk, walls, nearby, timing)

  var barriers = Threats {}
  for done, index in nearby {
    invariant barriers.come_from_walls(disk, walls, nearby[..done], timing)

    barriers.add(index, constraint_from_wall(disk, walls[index], timing))
  }

  barriers
}

inline fn Threats.add(edit self, source: Int, constraint: Constraint) {
  match constraint {
    :out_of_reach => {}
    :same_center => @stack.push(source)
    :keep_to(plane) => {
      @planes.push(plane)
      @sources.push(source)
    }
  }
}

pub fn wish_of(disks: [Disk], rank: Int, stack: [Int], timing: Timing) -> Vector {
  proved require 0 <= rank < disks.size and are_indexes(stack, disks.size)

  if stack.is_empty() { disks[rank].preferred } else { way_out(disks, rank, stack, timing) }
}

// Disks that share a center each get a direction of their own, as if they stood around a ring.
// Between identical disks, only the caller's order can say which goes where. So they're all marked,
// or the marks could depend on that order. The direction is arbitrary, so it's only a wish, and
// gives way to the other neighbors and the walls.
fn way_out(disks: [Disk], rank: Int, stack: [Int], timing: Timing) -> Vector {
  proved require 0 <= rank < disks.size and are_indexes(stack, disks.size)

  disk = disks[rank]
  var widest = disk.radius
  for other in stack { widest = max(widest, disks[other].radius) }
  pace = min(max(widest / timing.parting_time(), disk.preferred.length()), disk.top_speed)

  // The ring starts off the axes, so that an aisle along one can't block both of a pair.
  place = F64(stack.count(other => other < rank)) / F64(stack.size + 1)
  angle = 1.0 + tau * place
  vec2(angle.cos(), angle.sin()) * pace
}

pub spec fn Threats.permit(self, velocity: Vector) -> Bool {
  @stack.is_empty() and every plane in @planes { plane.permits(velocity) }
}

// Whether these are the constraints on `disks[rank]` from the disks in `nearby`, each of them once.
pub spec fn Threats.come_from(
  self,
  disks: [Disk],
  rank: Int,
  nearby: [Int],
  timing: Timing,
) -> Bool {
  disk = disks.get(rank) else return false
  @planes.size == @sources.size
    and are_indexes(@sources, disks.size)
    and are_indexes(@stack, disks.size)
    and (every at, other in @sources {
      constraint_from(disk, disks[other], timing) is :keep_to(plane)
        and identical(plane, @planes[at])
    })
    and every other in 0..disks.size {
      counts = other != rank and nearby.has(other)
      @sources.has(other) == (counts and constraint_from(disk, disks[other], timing) is :keep_to(_))
        and @stack.has(other)
          == (counts and constraint_from(disk, disks[other], timing) is :same_center)
    }
}

// The same for the walls in `nearby`.
pub spec fn Threats.come_from_walls(
  self,
  disk: Disk,
  walls: [Wall],
  nearby: [Int],
  timing: Timing,
) -> Bool {
  @planes.size == @sources.size
    and are_indexes(@sources, walls.size)
    and are_indexes(@stack, walls.size)
    and (every at, index in @sources {
      constraint_from_wall(disk, walls[index], timing) is :keep_to(plane)
        and identical(plane, @planes[at])
    })
    and every index in 0..walls.size {
      constraint = constraint_from_wall(disk, walls[index], timing)
      @sources.has(index) == (nearby.has(index) and constraint is :keep_to(_))
        and @stack.has(index) == (nearby.has(index) and constraint is :same_center)
    }
}

// Whether each half-plane has a source, and nothing is among the threats twice.
pub spec fn Threats.are_distinct(self) -> Bool {
  @planes.size == @sources.size
    and @sources.all_distinct(other => other)
    and @stack.all_distinct(other => other)
    and every other in @sources { not @stack.has(other) }
}

// Whether `names` has the whole stack and each violated half-plane's source, and nothing else but
// those that the velocity is up against.
pub spec fn Threats.explain(self, names: [Int], velocity: Vector, top_speed: F64) -> Bool {
  @planes.size == @sources.size
    and names.all_distinct(other => other)
    and (every other in @stack { names.has(other) })
    and (every at, other in @sources {
      if names.has(other) {
        @planes[at].presses_on(velocity, top_speed)
      } else {
        @planes[at].permits(velocity)
      }
    })
    and every other in names { @stack.has(other) or @sources.has(other) }
}

// Returns the stack, and the sources of the half-planes in `limiting`. That numbers these ones from
// `first`, and may have others.
pub fn Threats.names(self, limiting: [Int], first: Size) -> List<Int> {
  proved require @are_distinct() and limiting.all_distinct(at => at)
  claim @are_named(result, limiting, first)

  limiting.filter_map(at => if at >= first { @sources.get(at - first) } else { none }) + @stack
}

pub spec fn Threats.are_named(self, names: [Int], limiting: [Int], first: Int) -> Bool {
  names.all_distinct(other => other)
    and (every other in names { @stack.has(other) or @sources.has(other) })
    and (every other in @stack { names.has(other) })
    and every at, other in @sources { names.has(other) == limiting.has(first + at) }
}

// Whether `nearby` has every disk that constrains `disks[rank]`, or gives way to it.
pub spec fn finds_disks(nearby: [Int], disks: [Disk], rank: Int, timing: Timing) -> Bool {
  0 <= rank < disks.size and every other in 0..disks.size {
    nearby.has(other)
      or (constraint_from(disks[rank], disks[other], timing) is :out_of_reach
        and not is_walker_in_reach(disks[other], disks[rank], timing))
  }
}

// Whether `nearby` has every wall that's in a disk's reach.
pub spec fn finds_walls(nearby: [Int], disk: Disk, walls: [Wall], timing: Timing) -> Bool {
  every index, wall in walls {
    nearby.has(index) or constraint_from_wall(disk, wall, timing) is :out_of_reach
  }
}

// Whether these threats' half-planes are in a longer list, from `first` on.
pub spec fn Threats.are_part_of(self, planes: [HalfPlane], first: Int) -> Bool {
  0 <= first
    and first + @planes.size <= planes.size
    and every at, plane in @planes { identical(planes[first + at], plane) }
}
