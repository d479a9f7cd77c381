// Works out where a wall is, as seen from a disk's center.

part proofs/sight

import vectors { vec2 }
import ./disks { Vector, Wall, length_and_direction }
import ./motion { part_way }
import ./proofs/geometry { fits, is_unit, near, norm }
import ./tree { Bounds }

// Puts the ends in an order that depends only on their values, so that swapping them can't change
// how anything rounds.
pub fn with_ends_in_order(wall: Wall) -> Wall {
  Wall { start, end } = wall
  if (end.x.bits(), end.y.bits()) < (start.x.bits(), start.y.bits()) {
    Wall { start: end, end: start }
  } else {
    wall
  }
}

pub fn wall_bounds(wall: Wall) -> Bounds {
  Bounds.around(wall.start, 0.0).joined(Bounds.around(wall.end, 0.0))
}

// Returns the part of a vector that's across a wall, to the left of its direction.
pub fn across(wall: Wall, v: Vector) -> F64 {
  span = wall.end - wall.start
  (length, direction) = length_and_direction(span) else return 0.0

  // The first is exact along an axis, and the second for a graze in whole numbers.
  if span.x == 0.0 or span.y == 0.0 { direction.cross(v) } else { span.cross(v) / length }
}

pub data Sight {
  start: Vector,  // The ends are measured from the center.
  end: Vector,
  direction: Vector,  // The unit vector from start to end, or zero if the wall has no length.
  height: F64,  // How far it is to the wall's line, which is positive to the direction's left.
}

pub fn Sight.of(wall: Wall, center: Vector) -> Sight {
  (start, end) = (wall.start - center, wall.end - center)
  (_, direction) = length_and_direction(wall.end - wall.start) else (0.0, vec2(0.0, 0.0))

  // The nearer end has the smaller rounding error.
  nearer = if start.max_abs_component() <= end.max_abs_component() { start } else { end }
  Sight { start, end, direction, height: across(wall, nearer) }
}

// Whether the wall's nearest point is between its ends.
fn Sight.is_alongside(self) -> Bool { @direction.dot(@start) < 0.0 < @direction.dot(@end) }

// The distance to the wall's nearest point. Even rounding can't put an end nearer than this.
pub fn Sight.distance(self) -> F64 {
  to_an_end = min(@start.length(), @end.length())
  if @is_alongside() { min(@height.abs(), to_an_end) } else { to_an_end }
}

// The unit vector that leads straight to the wall's line.
pub fn Sight.toward_line(self) -> Vector {
  if @height > 0.0 { @direction.perpendicular() } else { -@direction.perpendicular() }
}

// The unit vector that leads to the wall's nearest point, for a center that isn't on the wall.
pub fn Sight.toward(self) -> Vector {
  if @is_alongside() { return @toward_line() }
  nearest = if @direction.dot(@start) >= 0.0 { @start } else { @end }
  nearest / nearest.length()
}
