// A half-plane is a fence if, measured along its normal, both of a wall's ends stay clear of a disk
// that moves on its edge. Then so does every point between them.

part of wall_constraints

// A disk's new velocity beside a wall. `size` is what errors are measured against.
spec data Move { sight: Sight, length: F64, radius: F64, velocity: Vector, horizon: F64, size: F64 }

spec fn Move.is_in_scale(self) -> Bool {
  3e-9 <= @size <= 1e21
    and 1e-9 <= @horizon <= 1e9
    and 1e-9 <= @radius <= 0.13 * @size
    and @sight.is_sound(@length, @size)
    and is_end_in_scale(@sight.start, @size)
    and is_end_in_scale(@sight.end, @size)
    and fits(@velocity, 0.14 * (@size / @horizon))
}

// How near the wall may come to the center.
spec fn Move.gap(self) -> F64 {
  opaque
  min(@radius, @sight.distance())
}

spec fn Move.has_fence(self, plane: HalfPlane, gap: F64) -> Bool {
  is_unit(plane.normal, 4e-14)
    and plane.offset <= 0.0
    and plane.offset.abs() <= 0.5 * (@size / @horizon)
    and gap + plane.normal.dot(@sight.start) <= plane.offset * @horizon + 2e-12 * @size
    and gap + plane.normal.dot(@sight.end) <= plane.offset * @horizon + 2e-12 * @size
}

spec fn Move.stays_behind(self, plane: HalfPlane, gap: F64) -> Bool {
  opaque
  @gap() <= gap <= @radius
    and @has_fence(plane, gap)
    and plane.offset <= plane.normal.dot(@velocity) + 1.5e-12 * (@size / @horizon)
}

spec fn Move.is_fenced(self) -> Bool {
  any plane: HalfPlane {
    @stays_behind(plane, @gap()) or @stays_behind(plane, @radius)
  }
}

proof fn gap_is_bounded(move: Move) {
  require move.is_in_scale()
  claim 0.0 <= move.gap() <= move.radius and move.gap() <= move.sight.distance() <= 0.13 * move.size
}

// A half-plane that faces away from the wall is a fence, unless it lets the disk use up too much of
// the distance.
proof fn facing_away_is_a_fence(move: Move, toward: Vector, distance: F64, gap: F64, offset: F64) {
  require move.is_in_scale(), move.sight.is_beyond(toward, distance, move.size)
  require 0.0 <= distance <= 0.3 * move.size, 0.0 <= gap <= 0.13 * move.size
  require offset <= 0.0, offset.abs() <= 0.5 * (move.size / move.horizon)
  require gap <= distance + offset * move.horizon + 1e-13 * move.size
  claim move.has_fence(HalfPlane { normal: -toward, offset }, gap)

  opposite_is_unit(toward)
  prove (offset * move.horizon).abs() <= move.size
  facing_away_from(move.sight.start, toward, distance, gap, offset * move.horizon, move.size)
  facing_away_from(move.sight.end, toward, distance, gap, offset * move.horizon, move.size)
}

proof fn opposite_is_unit(toward: Vector) {
  require is_unit(toward, 4e-15)
  claim is_unit(-toward, 5e-15)
}

proof fn facing_away_from(
  end: Vector,
  toward: Vector,
  distance: F64,
  gap: F64,
  room: F64,
  size: F64,
) {
  require 3e-9 <= size <= 1e21, fits(end, 0.14 * size), fits(toward, 1.001), room.abs() <= size
  require 0.0 <= distance <= 0.3 * size, 0.0 <= gap <= 0.13 * size
  require distance <= toward.dot(end) + 4e-13 * size, gap <= distance + room + 1e-13 * size
  claim gap + (-toward).dot(end) <= room + 2e-12 * size
}

proof fn fenced_if_kept(move: Move, plane: HalfPlane) {
  require move.is_in_scale(), move.has_fence(plane, move.radius), plane.is_kept_by(move.velocity)
  claim move.is_fenced()

  keeping_is_nearly_meeting(plane, move.velocity, move.size / move.horizon)
}

proof fn keeping_is_nearly_meeting(plane: HalfPlane, velocity: Vector, pace: F64) {
  require 1e-18 <= pace <= 1e31, fits(plane.normal, 1.001), fits(velocity, 0.14 * pace)
  require plane.is_kept_by(velocity), plane.offset >= 0.0 or plane.offset.abs() <= 0.5 * pace
  claim min(plane.offset, 0.0) <= plane.normal.dot(velocity) + 1.5e-12 * pace

  prove 0.0 <= velocity.max_abs_component() <= 0.14 * pace
    and plane.normal.dot(velocity).abs() <= 0.3 * pace
  prove if velocity == vec2(0.0, 0.0) { plane.normal.dot(velocity) == 0.0 }

  keeping_in_numbers(
    min(plane.offset, 0.0),
    plane.normal.dot(velocity),
    velocity.max_abs_component(),
    pace,
  )
}

proof fn keeping_in_numbers(offset: F64, shadow: F64, speed: F64, pace: F64) {
  require 1e-18 <= pace <= 1e31,
    offset.abs() <= 0.5 * pace,
    shadow.abs() <= 0.3 * pace,
    0.0 <= speed <= 0.14 * pace
  require offset <= shadow or offset - shadow <= 1e-12 * speed
  claim offset <= shadow + 1.5e-12 * pace
}

proof fn fenced_if_no_deeper(move: Move, offset: F64) {
  spec toward = move.sight.toward()

  require move.is_in_scale(), move.sight.is_beyond(toward, move.sight.distance(), move.size)
  require offset >= 0.0, HalfPlane { normal: -toward, offset }.is_kept_by(move.velocity)

  claim move.is_fenced()

  gap_is_bounded(move)
  no_room_is_used(move.gap(), move.sight.distance(), move.horizon, move.size)
  facing_away_is_a_fence(move, toward, move.sight.distance(), move.gap(), 0.0)
  keeping_is_nearly_meeting(
    HalfPlane { normal: -toward, offset },
    move.velocity,
    move.size / move.horizon,
  )
}

proof fn no_room_is_used(gap: F64, distance: F64, horizon: F64, size: F64) {
  require 3e-9 <= size <= 1e21, 1e-9 <= horizon <= 1e9, 0.0 <= gap <= distance <= 0.13 * size
  claim gap <= distance + 0.0 * horizon + 1e-13 * size and distance <= 0.3 * size
}

// Out of reach, the fence is the half-plane of all that the top speed allows.
proof fn fenced_if_out_of_reach(move: Move, toward: Vector, distance: F64, top_speed: F64) {
  require move.is_in_scale(),
    move.sight.is_beyond(toward, distance, move.size),
    distance <= 0.14 * move.size
  require 1e-9 <= top_speed <= 1e9, is_within(move.velocity, top_speed)
  require move.radius + top_speed * move.horizon <= distance
  claim move.is_fenced()

  opposite_is_unit(toward)
  constraints.within_top_speed(-toward, move.velocity, top_speed)
  charge_falls_short(
    move.radius,
    top_speed,
    (-toward).dot(move.velocity),
    distance,
    move.horizon,
    move.size,
  )
  facing_away_is_a_fence(move, toward, distance, move.radius, -top_speed)
}

proof fn charge_falls_short(
  radius: F64,
  top_speed: F64,
  shadow: F64,
  distance: F64,
  horizon: F64,
  size: F64,
) {
  require 3e-9 <= size <= 1e21,
    1e-9 <= horizon <= 1e9,
    1e-9 <= top_speed <= 1e9,
    0.0 <= radius <= 0.13 * size
  require radius + top_speed * horizon <= distance <= 0.14 * size,
    shadow.abs() <= top_speed * (1.0 + 3e-12)
  claim 0.0 <= distance <= 0.3 * size and (-top_speed).abs() <= 0.5 * (size / horizon)
  claim radius <= distance + -top_speed * horizon + 1e-13 * size
  claim -top_speed <= shadow + 1.5e-12 * (size / horizon)
}

// The rectangles are apart along an axis, so the fence runs across that.
proof fn fenced_if_out_of_bounds(move: Move, wall: Wall, center: Vector, top_speed: F64) {
  spec reach = move.radius + top_speed * move.horizon

  require move.is_in_scale(), 1e-9 <= top_speed <= 1e9, is_within(move.velocity, top_speed)
  require fits(wall.start, 1e9), fits(wall.end, 1e9), fits(center, 1e9), move.radius <= 1e9
  require identical(move.sight.start, wall.start - center),
    identical(move.sight.end, wall.end - center)
  require not wall_bounds(wall).overlaps(Bounds.around(center, reach))

  claim move.is_fenced()

  toward = way_out_of_bounds(wall, center, reach)
  bounds_are_apart(wall, center, reach)
  past_the_reach(wall.start, center, toward, reach, move.size)
  past_the_reach(wall.end, center, toward, reach, move.size)
  fenced_if_out_of_reach(move, toward, reach, top_speed)
}

spec fn way_out_of_bounds(wall: Wall, center: Vector, reach: F64) -> Vector {
  opaque
  if wall.start.x > center.x + reach and wall.end.x > center.x + reach { return vec2(1.0, 0.0) }
  if wall.start.x < center.x - reach and wall.end.x < center.x - reach { return vec2(-1.0, 0.0) }
  if wall.start.y > center.y + reach and wall.end.y > center.y + reach { return vec2(0.0, 1.0) }
  vec2(0.0, -1.0)
}

spec fn is_past(point: Vector, center: Vector, toward: Vector, reach: F64) -> Bool {
  (identical(toward, vec2(1.0, 0.0)) and point.x > center.x + reach)
    or (identical(toward, vec2(-1.0, 0.0)) and point.x < center.x - reach)
    or (identical(toward, vec2(0.0, 1.0)) and point.y > center.y + reach)
    or (identical(toward, vec2(0.0, -1.0)) and point.y < center.y - reach)
}

proof fn bounds_are_apart(wall: Wall, center: Vector, reach: F64) {
  require fits(wall.start, 1e9), fits(wall.end, 1e9), fits(center, 1e9), 0.0 <= reach <= 1e19
  require not wall_bounds(wall).overlaps(Bounds.around(center, reach))

  spec toward = way_out_of_bounds(wall, center, reach)
  claim is_past(wall.start, center, toward, reach) and is_past(wall.end, center, toward, reach)
}

proof fn past_the_reach(point: Vector, center: Vector, toward: Vector, reach: F64, size: F64) {
  require fits(point, 1e9),
    fits(center, 1e9),
    0.0 <= reach <= 1e19,
    is_past(point, center, toward, reach)
  require 3e-9 <= size <= 1e21, fits(point - center, 0.14 * size)
  claim is_unit(toward, 4e-15)
    and reach <= 0.14 * size
    and reach <= toward.dot(point - center) + 4e-13 * size

  rounding_keeps_order(point.x, center.x, reach)
  rounding_keeps_order(point.y, center.y, reach)
}

// Rounding never swaps two numbers, so this holds however far from the origin they are.
proof fn rounding_keeps_order(point: F64, center: F64, reach: F64) {
  require point.abs() <= 1e9, center.abs() <= 1e9, 0.0 <= reach <= 1e19
  claim if point > center + reach { point - center >= reach }
  claim if point < center - reach { point - center <= -reach }
}

// Whichever half-plane `clear_of` picks, it's a fence.
proof fn clear_of_is_a_fence(move: Move, present: Vector) {
  require move.is_in_scale(), move.radius < move.sight.distance(), fits(present, 1e10)
  claim move.has_fence(clear_of(move.sight, present, move.radius, move.horizon), move.radius)

  Move { sight: seen, length, radius, horizon, size, .. } = move
  gap_is_bounded(move)
  sight.distance_is_bounded(seen, length, size)
  sight.wall_is_beyond(seen, length, size)
  facing_is_a_fence(move, seen.toward(), seen.distance(), seen.distance())
  height = seen.height.abs()
  if height > radius - level * radius {
    prove height > 0.0
    sight.line_is_beyond(seen, length, size)
    facing_is_a_fence(move, seen.toward_line(), height, max(height, radius))
  }

  start = End {
    at: seen.start,
    onward: seen.direction,
    radius,
    toward: seen.toward(),
    sine: radius / seen.distance(),
  }

  end_gives_fences(move, start, present)
  end_gives_fences(move, End { ..start, at: seen.end, onward: -seen.direction }, present)
}

proof fn facing_is_a_fence(move: Move, toward: Vector, distance: F64, taken: F64) {
  require move.is_in_scale(),
    move.sight.is_beyond(toward, distance, move.size),
    0.0 <= distance <= 0.3 * move.size
  require move.radius <= taken,
    taken == distance or (taken == move.radius and distance > move.radius - level * move.radius)
  claim move.has_fence(facing(toward, taken, move.radius, move.horizon), move.radius)

  facing_in_numbers(move.radius, distance, taken, move.horizon, move.size)
  facing_away_is_a_fence(move, toward, distance, move.radius, (move.radius - taken) / move.horizon)
}

proof fn facing_in_numbers(radius: F64, distance: F64, taken: F64, horizon: F64, size: F64) {
  require 3e-9 <= size <= 1e21,
    1e-9 <= horizon <= 1e9,
    1e-9 <= radius <= 0.13 * size,
    0.0 <= distance <= 0.3 * size
  require radius <= taken,
    taken == distance or (taken == radius and distance > radius - level * radius)

  spec offset = (radius - taken) / horizon
  claim offset <= 0.0 and offset.abs() <= 0.5 * (size / horizon)
  claim radius <= distance + offset * horizon + 1e-13 * size
}

spec fn Move.is_fence_if_any(self, found: HalfPlane?) -> Bool {
  if found is some(plane) { @has_fence(plane, @radius) }
}

spec fn Move.has_end(self, end: End) -> Bool {
  identical(end.radius, @radius)
    and ((identical(end.at, @sight.start) and identical(end.onward, @sight.direction))
      or (identical(end.at, @sight.end) and identical(end.onward, -@sight.direction)))
}

proof fn end_gives_fences(move: Move, end: End, present: Vector) {
  require move.is_in_scale(), move.has_end(end), move.radius < end.at.length(), fits(present, 1e10)
  claim move.is_fence_if_any(end.way_past(present, move.horizon))
  claim move.is_fence_if_any(end.side(true)) and move.is_fence_if_any(end.side(false))

  Move { radius, horizon, size, .. } = move
  distance = end.at.length()
  constraints.staying_clear_separates(present, end.at, radius, horizon, size)
  constraints.either_side_separates(end.at, radius, horizon, size)
  one_end_is_enough(move, end, staying_clear(present, end.at / distance, distance, radius, horizon))

  // The same goes for each side of the cone.
  one_end_is_enough(move, end, side_of_cone(end.at / distance, radius / distance, true))

  // The right.
  one_end_is_enough(move, end, side_of_cone(end.at / distance, radius / distance, false))
}

proof fn one_end_is_enough(move: Move, end: End, plane: HalfPlane) {
  require move.is_in_scale(),
    move.has_end(end),
    plane.separates(end.at, move.radius, move.horizon, move.size)
  claim move.is_fence_if_any(end.if_it_clears(plane))

  Move { sight: seen, length, radius, horizon, size, .. } = move
  HalfPlane { normal, offset } = plane
  if normal.dot(end.onward) <= level {
    sight.distance_is_bounded(seen, length, size)
    sight.far_end_is_behind(seen.start, seen.direction, length, seen.end, normal, size)
    opposite_slope(normal, seen.direction)
    prove (offset * horizon).abs() <= size
    no_further_on(radius, normal.dot(end.at), normal.dot(seen.start), offset * horizon, size)
    no_further_on(radius, normal.dot(end.at), normal.dot(seen.end), offset * horizon, size)
  }
}

proof fn opposite_slope(normal: Vector, direction: Vector) {
  require fits(normal, 1.001), fits(direction, 1.001)
  claim if normal.dot(-direction) <= level { normal.dot(direction) >= -2e-14 }
}

proof fn no_further_on(radius: F64, own: F64, other: F64, room: F64, size: F64) {
  require 3e-9 <= size <= 1e21, 0.0 <= radius <= 0.13 * size, room.abs() <= size
  require own.abs() <= 0.3 * size, other.abs() <= 0.3 * size
  require radius + own <= room + 1e-12 * size, other <= own or other <= own + 1e-13 * size
  claim radius + other <= room + 2e-12 * size
}

spec fn Move.keeps_its_gap(self, point: Vector, time: F64) -> Bool {
  opaque
  @gap() <= norm(point - @velocity * time) + 8e-12 * @size
}

proof fn fenced_moves_keep_their_gap(move: Move, a: Vector, b: Vector, time: F64, share: F64) {
  require move.is_in_scale(),
    move.sight.runs_between(a, b),
    move.sight.distance() < 1e-28 or move.is_fenced()
  require 0.0 <= time <= move.horizon, 0.0 <= share <= 1.0

  spec later = norm(part_way(a, b, share) - move.velocity * time)
  claim 0.0 <= later <= 2.1 * move.size
  claim min(move.radius, move.sight.distance()) <= later + 8e-12 * move.size

  gap_is_bounded(move)
  later_fits(a, b, share, move.velocity, time, move.horizon, move.size)
  geometry.norm_bounds(part_way(a, b, share) - move.velocity * time, move.size)
  prove 1e-28 <= later + 8e-12 * move.size
  prove every plane: HalfPlane {
    if move.stays_behind(plane, move.gap()) or move.stays_behind(plane, move.radius) {
      move.keeps_its_gap(part_way(a, b, share), time)
    }
  } by {
    gap = if move.stays_behind(plane, move.gap()) { move.gap() } else { move.radius }
    behind_a_fence(move, plane, gap, a, b, time, share)
  }
}

proof fn later_fits(
  a: Vector,
  b: Vector,
  share: F64,
  velocity: Vector,
  time: F64,
  horizon: F64,
  size: F64,
) {
  require 3e-9 <= size <= 1e21, 1e-9 <= horizon <= 1e9, 0.0 <= time <= horizon, 0.0 <= share <= 1.0
  require fits(a, 0.14 * size), fits(b, 0.14 * size), fits(velocity, 0.14 * (size / horizon))
  claim fits(part_way(a, b, share), 0.3 * size) and fits(velocity * time, 0.3 * size)
  claim fits(part_way(a, b, share) - velocity * time, size)
}

// A point's distance along the normal changes steadily, so it's least now or at the horizon. Its
// whole distance is at least that.
proof fn behind_a_fence(
  move: Move,
  plane: HalfPlane,
  gap: F64,
  a: Vector,
  b: Vector,
  time: F64,
  share: F64,
) {
  require move.is_in_scale(), move.sight.runs_between(a, b), move.stays_behind(plane, gap)
  require 0.0 <= time <= move.horizon, 0.0 <= share <= 1.0
  claim move.keeps_its_gap(part_way(a, b, share), time)

  Move { velocity, horizon, size, .. } = move
  HalfPlane { normal, offset } = plane
  gap_is_bounded(move)
  (point, step) = (part_way(a, b, share), velocity * time)
  later_fits(a, b, share, velocity, time, horizon, size)
  step_is_behind(normal, offset, velocity, time, horizon, size)
  point_is_beyond(normal, a, b, share, gap, offset * horizon, size)
  apart_along(normal, point, step, gap, offset * horizon, size)
  geometry.shadow_is_shorter(point - step, -normal, size)
  geometry.norm_bounds(point - step, size)
  apart_in_length(gap, (point - step).dot(-normal), norm(point - step), size)
}

proof fn step_is_behind(
  normal: Vector,
  offset: F64,
  velocity: Vector,
  time: F64,
  horizon: F64,
  size: F64,
) {
  spec pace = size / horizon

  require 3e-9 <= size <= 1e21, 1e-9 <= horizon <= 1e9, 0.0 <= time <= horizon
  require fits(normal, 1.001),
    fits(velocity, 0.14 * pace),
    offset <= 0.0,
    offset.abs() <= 0.5 * pace
  require offset <= normal.dot(velocity) + 1.5e-12 * pace

  claim (offset * horizon).abs() <= size
    and offset * horizon <= normal.dot(velocity * time) + 2.1e-12 * size

  prove normal.dot(velocity).abs() <= 0.7 * pace
  constraints.worst_at_an_end(offset, normal.dot(velocity), time, horizon, size)
  prove offset * horizon <= normal.dot(velocity) * time + 2e-12 * size
}

proof fn point_is_beyond(
  normal: Vector,
  a: Vector,
  b: Vector,
  share: F64,
  gap: F64,
  room: F64,
  size: F64,
) {
  require 3e-9 <= size <= 1e21, fits(normal, 1.001), fits(a, 0.14 * size), fits(b, 0.14 * size)
  require 0.0 <= share <= 1.0, 0.0 <= gap <= 0.13 * size, room.abs() <= size
  require gap + normal.dot(a) <= room + 2e-12 * size, gap + normal.dot(b) <= room + 2e-12 * size
  claim gap + normal.dot(part_way(a, b, share)) <= room + 2.1e-12 * size

  (on_a, on_b) = (normal.dot(a), normal.dot(b))
  prove on_a.abs() <= 0.3 * size and on_b.abs() <= 0.3 * size
  geometry.blend_is_below(on_a, on_b, share, max(on_a, on_b), size)
  prove normal.dot(part_way(a, b, share)) <= on_a * (1.0 - share) + on_b * share + 1e-14 * size
  prove normal.dot(part_way(a, b, share)) <= max(on_a, on_b) + 3e-14 * size
  prove gap + max(on_a, on_b) <= room + 2e-12 * size
}

proof fn apart_along(normal: Vector, point: Vector, step: Vector, gap: F64, room: F64, size: F64) {
  require 3e-9 <= size <= 1e21,
    is_unit(normal, 4e-14),
    fits(point, 0.3 * size),
    fits(step, 0.3 * size)
  require 0.0 <= gap <= 0.13 * size, room.abs() <= size
  require gap + normal.dot(point) <= room + 2.1e-12 * size,
    room <= normal.dot(step) + 2.1e-12 * size
  claim is_unit(-normal, 5e-14) and (point - step).dot(-normal).abs() <= 2.0 * size
  claim gap <= (point - step).dot(-normal) + 5e-12 * size
}

proof fn apart_in_length(gap: F64, shadow: F64, length: F64, size: F64) {
  require 3e-9 <= size <= 1e21, shadow.abs() <= 2.0 * size, 0.0 <= length <= 2.1 * size
  require gap <= shadow + 5e-12 * size, shadow <= length + 2e-12 * size
  claim gap <= length + 8e-12 * size
}
