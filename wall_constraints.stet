// Turns a wall into a half-plane of permitted velocities.

part proofs/fences, proofs/wall_constraints

import vectors { vec2 }
import ./constraints { Constraint, HalfPlane, side_of_cone, staying_clear }
import ./disks { Disk, Timing, Vector, Wall, shortest_length }
import ./motion {
  distance_after, has_ordinary_top_speed, is_ordinary, is_ordinary_wall, part_way, stays_out_of,
  wall_sweep,
}
import ./proofs/geometry { fits, is_unit, near, norm }
import ./sight {
  Sight, has_a_point_within, has_clear_length, leads, wall_bounds, with_ends_in_order,
}
import ./speed { is_within, limit_speed }
import ./tree { Bounds }

// A wall that slopes into a half-plane by no more than this is taken to run along its edge.
const level = 1e-14

// Two ways out tie if the changes that they ask for differ by less than this fraction. Otherwise
// rounding would pick the side for a wall that's off the axes.
const tie = 1e-9

pub fn constraint_from_wall(disk: Disk, given: Wall, timing: Timing) -> Constraint {
  claim if disk.top_speed == 0.0 { result is :out_of_reach }

  if disk.top_speed == 0.0 { return :out_of_reach }
  wall = with_ends_in_order(given)

  // The test of distance below says nearly the same, but this one rounds just as the tree's does.
  if not wall_bounds(wall).overlaps(wall_reach_bounds(disk, timing)) { return :out_of_reach }

  sight = Sight.of(wall, disk.position)
  distance = sight.distance()
  if distance < shortest_length { return :same_center }
  if distance > wall_reach(disk, timing) { return :out_of_reach }
  if distance <= disk.radius {
    return :keep_to(facing(sight.toward(), distance, disk.radius, timing.parting_time()))
  }

  velocity = limit_speed(disk.velocity, disk.top_speed)
  :keep_to(clear_of(sight, velocity, disk.radius, timing.wall_time()))
}

// How far from its present center any part of a disk can get within the wall horizon.
fn wall_reach(disk: Disk, timing: Timing) -> F64 {
  disk.radius + disk.top_speed * timing.wall_time()
}

pub fn wall_reach_bounds(disk: Disk, timing: Timing) -> Bounds {
  Bounds.around(disk.position, wall_reach(disk, timing))
}

// The velocities that leave a disk clear, after a time, of a line that's at a distance ahead.
fn facing(toward: Vector, distance: F64, radius: F64, time: F64) -> HalfPlane {
  HalfPlane { normal: -toward, offset: (radius - distance) / time }
}

// Returns a half-plane that keeps a disk clear of a wall for the horizon.
//
// The velocities that would touch it form a cone, whose tip has a round corner for each of the
// wall's ends and may have a flat part between them. The half-plane touches that shape at its
// nearest point to `velocity`. The shape is convex, so of all the half-planes that touch it, that's
// the one which `velocity` is deepest inside, or violates least.
fn clear_of(sight: Sight, velocity: Vector, radius: F64, horizon: F64) -> HalfPlane {
  (toward, distance) = (sight.toward(), sight.distance())
  start = End { at: sight.start, onward: sight.direction, radius, toward, sine: radius / distance }
  end = End { ..start, at: sight.end, onward: -sight.direction }

  // A disk that's in line with the wall can't run into its flat side. For one that would just
  // graze that, it stands in for a side of the cone, which rounding may rule out from both ends.
  height = sight.height.abs()
  flat = if height > radius - level * radius {
    some(facing(sight.toward_line(), max(height, radius), radius, horizon))
  } else {
    none
  }

  // If the best way past one end clears the whole wall, it's the best way past that too. Only its
  // lean can make it worse than the flat side.
  past_an_end = start.way_past(velocity, horizon) else end.way_past(velocity, horizon)
  if past_an_end is some(plane) {
    return if flat is some(side) and side.violation(velocity) <= plane.violation(velocity) {
      side
    } else {
      plane
    }
  }

  // Otherwise it's a side of the cone, or the flat part. These go from right to left.
  right = start.side(is_left: false) else end.side(is_left: false)
  left = start.side(is_left: true) else end.side(is_left: true)

  // If rounding rules out all three, it's still safe to stop short of the nearest point.
  nearer(nearer(right, flat, velocity), left, velocity)
    else facing(toward, distance, radius, horizon)
}

// Returns the half-plane that a velocity violates less. A tie goes to the first.
fn nearer(first: HalfPlane?, second: HalfPlane?, velocity: Vector) -> HalfPlane? {
  a = first else return second
  b = second else return first
  least = b.violation(velocity)
  if a.violation(velocity) <= least + tie * least.abs() { a } else { b }
}

// One end of a wall, as a disk sees it.
data End {
  at: Vector,      // This is measured from the disk's center.
  onward: Vector,  // The direction in which the wall goes on from there.
  radius: F64,
  toward: Vector,  // The direction of the wall's nearest point.
  sine: F64,       // The radius, over the distance to that point.
}

// The half-plane that an obstacle of radius 0 would give here, if that clears the whole wall.
fn End.way_past(self, velocity: Vector, horizon: F64) -> HalfPlane? {
  distance = @at.length()
  @if_it_clears(staying_clear(velocity, @at / distance, distance, @radius, horizon))
}

// One side of this end's cone, if it's a side of the whole wall's.
fn End.side(self, is_left: Bool) -> HalfPlane? {
  distance = @at.length()
  @if_it_clears(side_of_cone(@at / distance, @radius / distance, is_left))
}

// A half-plane that clears this end clears the whole wall, if the wall leads away from it. Over a
// very long wall even a level slope adds up, so it has to clear the nearest point too.
fn End.if_it_clears(self, plane: HalfPlane) -> HalfPlane? {
  leads_away = plane.normal.dot(@onward) <= level
  if leads_away and plane.normal.dot(@toward) + @sine <= level { plane } else { none }
}
