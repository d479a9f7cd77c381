// Finds what's near a disk, and gathers what that asks of it. Disks and walls are named by rank.

import math { tau }
import vectors { vec2 }
import ./constraints { Constraint, HalfPlane, constraint_from, reach_bounds }
import ./disks { Disk, Timing, Vector, Wall }
import ./rules { is_walker_in_reach }
import ./sight { wall_bounds, with_ends_in_order }
import ./tree { Bounds, Tree, are_indexes }
import ./wall_constraints { constraint_from_wall, wall_reach_bounds }

// One call's input, with the trees that find the disks and the walls in a disk's reach.
pub data Site { disks: [Disk], walls: [Wall], timing: Timing, disk_tree: Tree, wall_tree: Tree }

// All that one disk's choice depends on, but for any dodges.
pub data Surroundings {
  disk: Disk,
  wish: Vector,  // Its preferred velocity, or its way out if it shares a center.
  neighbors: Demands,
  walls: Demands,
}

// The constraints from a disk's neighbors, or from the walls, sorted by their case.
pub data Demands { keep_to: SourcedPlanes = SourcedPlanes {}, same_center: List<Int> = [] }

// `planes[i]` comes from the disk or the wall whose rank is `sources[i]`.
pub data SourcedPlanes { planes: List<HalfPlane> = [], sources: List<Int> = [] }

pub fn Site.of(disks: [Disk], walls: [Wall], timing: Timing) -> Site {
  proved require every disk in disks { disk.top_speed >= 0.0 }
  claim identical(result.disks, disks) and identical(result.walls, walls)
  claim identical(result.timing, timing) and result.is_ready()

  Site {
    disks,
    walls,
    timing,
    disk_tree: Tree.of(disks.map(disk => reach_bounds(disk, timing))),
    wall_tree: Tree.of(walls.map(wall => wall_bounds(with_ends_in_order(wall)))),
  }
}

pub fn Site.disks_near(self, rank: Int) -> List<Int> {
  proved require @is_ready() and 0 <= rank < @disks.size
  claim finds_disks(result, @disks, rank, @timing)

  @disk_tree.overlapping(reach_bounds(@disks[rank], @timing))
}

// `nearby` is from `disks_near`. It's passed in because a cart has further use for it.
pub fn Site.surroundings_of(self, rank: Int, nearby: [Int]) -> Surroundings {
  proved require @is_ready() and finds_disks(nearby, @disks, rank, @timing)
  claim result.are_of(self, rank)

  disk = @disks[rank]
  near_walls = @wall_tree.overlapping(wall_reach_bounds(disk, @timing))
  neighbors = demands_of_neighbors(@disks, rank, nearby, @timing)
  walls = demands_of_walls(disk, @walls, near_walls, @timing)
  wish = if neighbors.same_center.is_empty() {
    disk.preferred
  } else {
    way_out(@disks, rank, neighbors.same_center, @timing)
  }

  Surroundings { disk, wish, neighbors, walls }
}

fn demands_of_neighbors(disks: [Disk], rank: Int, nearby: [Int], timing: Timing) -> Demands {
  proved require finds_disks(nearby, disks, rank, timing)
  claim result.come_from_neighbors(disks, rank, timing, except: [])

  // The disk itself is among those nearby, and often it's the only one.
  var demands = Demands {}
  if nearby.size > 1 {
    demands.keep_to.planes.reserve(nearby.size)
    demands.keep_to.sources.reserve(nearby.size)
  }

  for done, other in nearby {
    invariant demands.come_from_neighbors(disks, rank, timing, except: nearby[done..])

    if other != rank {
      demands.add(other, constraint_from(disks[rank], disks[other], timing))
    }
  }

  demands
}

fn demands_of_walls(disk: Disk, walls: [Wall], nearby: [Int], timing: Timing) -> Demands {
  proved require finds_walls(nearby, disk, walls, timing)
  claim result.come_from_walls(disk, walls, timing, except: [])

  var demands = Demands {}
  for done, index in nearby {
    invariant demands.come_from_walls(disk, walls, timing, except: nearby[done..])

    demands.add(index, constraint_from_wall(disk, walls[index], timing))
  }

  demands
}

inline fn Demands.add(edit self, source: Int, constraint: Constraint) {
  match constraint {
    :out_of_reach => {}
    :same_center => @same_center.push(source)
    :keep_to(plane) => {
      @keep_to.planes.push(plane)
      @keep_to.sources.push(source)
    }
  }
}

// Disks that share a center each get a direction of their own, as if they stood around a ring.
// Between identical disks, only the caller's order can say which goes where. So they're all marked,
// or the marks could depend on that order. The direction is arbitrary, so it's only a wish, and
// gives way to the other neighbors and the walls.
fn way_out(disks: [Disk], rank: Int, stack: [Int], timing: Timing) -> Vector {
  proved require 0 <= rank < disks.size and are_indexes(stack, disks.size)

  disk = disks[rank]
  var widest = disk.radius
  for other in stack { widest = max(widest, disks[other].radius) }
  pace = min(max(widest / timing.parting_time(), disk.preferred.length()), disk.top_speed)

  // The ring starts off the axes, so that an aisle along one can't block both of a pair.
  place = F64(stack.count(other => other < rank)) / F64(stack.size + 1)
  angle = 1.0 + tau * place
  vec2(angle.cos(), angle.sin()) * pace
}

// Whether no top speed is negative, and a search of either tree misses nothing.
pub spec fn Site.is_ready(self) -> Bool {
  (every disk in @disks { disk.top_speed >= 0.0 })
    and @disk_tree.is_numbered(@disks.size)
    and @wall_tree.is_numbered(@walls.size)
    and every area: Bounds {
      (every rank, disk in @disks {
        if reach_bounds(disk, @timing).overlaps(area) { @disk_tree.leads_to(area, rank) }
      })
        and every rank, wall in @walls {
          if wall_bounds(with_ends_in_order(wall)).overlaps(area) {
            @wall_tree.leads_to(area, rank)
          }
        }
    }
}

// Whether `nearby` has every disk that constrains `disks[rank]`, or that it may have to dodge.
pub spec fn finds_disks(nearby: [Int], disks: [Disk], rank: Int, timing: Timing) -> Bool {
  0 <= rank < disks.size and are_indexes(nearby, disks.size) and every other in 0..disks.size {
    nearby.has(other)
      or (constraint_from(disks[rank], disks[other], timing) is :out_of_reach
        and not is_walker_in_reach(disks[other], disks[rank], timing))
  }
}

// Whether `nearby` has every wall that's in a disk's reach.
spec fn finds_walls(nearby: [Int], disk: Disk, walls: [Wall], timing: Timing) -> Bool {
  are_indexes(nearby, walls.size) and every index, wall in walls {
    nearby.has(index) or constraint_from_wall(disk, wall, timing) is :out_of_reach
  }
}

pub spec fn Surroundings.are_of(self, site: Site, rank: Int) -> Bool {
  0 <= rank < site.disks.size
    and identical(@disk, site.disks[rank])
    and @disk.top_speed >= 0.0
    and @neighbors.come_from_neighbors(site.disks, rank, site.timing, except: [])
    and @walls.come_from_walls(@disk, site.walls, site.timing, except: [])
    and (not @neighbors.same_center.is_empty() or identical(@wish, @disk.preferred))
}

// Whether these are the constraints on `disks[rank]` from the other disks, each of them once.
pub spec fn Demands.come_from_neighbors(
  self,
  disks: [Disk],
  rank: Int,
  timing: Timing,
  except: [Int],
) -> Bool {
  disk = disks.get(rank) else return false
  @keep_to.planes.size == @keep_to.sources.size
    and are_indexes(@keep_to.sources, disks.size)
    and are_indexes(@same_center, disks.size)
    and (every at, other in @keep_to.sources {
      constraint_from(disk, disks[other], timing) is :keep_to(plane)
        and identical(plane, @keep_to.planes[at])
    })
    and every other in 0..disks.size {
      counts = other != rank and not except.has(other)
      constraint = constraint_from(disk, disks[other], timing)
      @keep_to.sources.has(other) == (counts and constraint is :keep_to(_))
        and @same_center.has(other) == (counts and constraint is :same_center)
    }
}

// The same for the walls.
pub spec fn Demands.come_from_walls(
  self,
  disk: Disk,
  walls: [Wall],
  timing: Timing,
  except: [Int],
) -> Bool {
  @keep_to.planes.size == @keep_to.sources.size
    and are_indexes(@keep_to.sources, walls.size)
    and are_indexes(@same_center, walls.size)
    and (every at, index in @keep_to.sources {
      constraint_from_wall(disk, walls[index], timing) is :keep_to(plane)
        and identical(plane, @keep_to.planes[at])
    })
    and every index in 0..walls.size {
      counts = not except.has(index)
      constraint = constraint_from_wall(disk, walls[index], timing)
      @keep_to.sources.has(index) == (counts and constraint is :keep_to(_))
        and @same_center.has(index) == (counts and constraint is :same_center)
    }
}

// Whether each half-plane has a source, and no source is there twice.
pub spec fn SourcedPlanes.are_distinct(self) -> Bool {
  @planes.size == @sources.size and @sources.all_distinct(source => source)
}

pub spec fn Demands.are_distinct(self) -> Bool {
  @keep_to.are_distinct()
    and @same_center.all_distinct(source => source)
    and every source in @keep_to.sources { not @same_center.has(source) }
}

pub spec fn SourcedPlanes.permit(self, velocity: Vector) -> Bool {
  every plane in @planes { plane.permits(velocity) }
}

pub spec fn Demands.permit(self, velocity: Vector) -> Bool {
  @same_center.is_empty() and @keep_to.permit(velocity)
}
