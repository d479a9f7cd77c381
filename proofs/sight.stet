// A sight's distance is right. The whole wall is at least that far off in the direction of its
// nearest point, and some point of it is no further.

part of sight

// A wall's ends are exactly the same, or far enough apart to give it a direction.
pub spec fn has_clear_length(wall: Wall) -> Bool {
  span = wall.end - wall.start
  fits(wall.start, 1e9)
    and fits(wall.end, 1e9)
    and (wall.start == wall.end or span.x.abs() >= 9e-10 or span.y.abs() >= 9e-10)
}

// Whether `end` is `length` on from `start` in a direction, but for rounding.
pub spec fn leads(start: Vector, direction: Vector, length: F64, end: Vector, size: F64) -> Bool {
  3e-9 <= size <= 1e21
    and fits(start, 0.14 * size)
    and fits(end, 0.14 * size)
    and fits(direction, 1.001)
    and 0.0 <= length <= 0.6 * size
    and near(end.x, start.x + direction.x * length, 1e-14 * size)
    and near(end.y, start.y + direction.y * length, 1e-14 * size)
}

spec fn Sight.has_a_line(self, size: F64) -> Bool {
  is_unit(@direction, 2e-15)
    and @height.abs() <= 0.3 * size
    and near(@direction.cross(@start), @height, 1e-13 * size)
    and near(@direction.cross(@end), @height, 1e-13 * size)
}

pub spec fn Sight.is_sound(self, length: F64, size: F64) -> Bool {
  opaque
  leads(@start, @direction, length, @end, size)
    and (@has_a_line(size)
      or (@direction.x == 0.0 and @direction.y == 0.0 and @height == 0.0 and length == 0.0))
}

// Whether both ends, and so the whole wall, are at least a distance off in a direction.
pub spec fn Sight.is_beyond(self, toward: Vector, distance: F64, size: F64) -> Bool {
  is_unit(toward, 4e-15)
    and distance <= toward.dot(@start) + 4e-13 * size
    and distance <= toward.dot(@end) + 4e-13 * size
}

pub proof fn sight_is_sound(wall: Wall, center: Vector, size: F64) {
  require has_clear_length(wall), fits(center, 1e9), 3e-9 <= size <= 1e21
  require fits(wall.start - center, 0.14 * size), fits(wall.end - center, 0.14 * size)
  claim Sight.of(wall, center).is_sound((wall.end - wall.start).length(), size)

  span = wall.end - wall.start
  (start, end) = (wall.start - center, wall.end - center)
  span_on_an_axis(wall.start.x, wall.end.x, center.x, size)
  span_on_an_axis(wall.start.y, wall.end.y, center.y, size)
  if wall.start == wall.end {
    no_span(start, end, span, size)
  } else {
    length = span.length()
    span_has_a_direction(span, size)
    step_on_an_axis(start.x, end.x, span.x, (span / length).x, length, size)
    step_on_an_axis(start.y, end.y, span.y, (span / length).y, length, size)
    heights_agree(start, span / length, length, end, size)
    dividing_last(span, length, start, size)
    dividing_last(span, length, end, size)
    one_height(
      (span / length).cross(start),
      (span / length).cross(end),
      Sight.of(wall, center).height,
      size,
    )
  }
}

proof fn span_on_an_axis(start: F64, end: F64, center: F64, size: F64) {
  require start.abs() <= 1e9, end.abs() <= 1e9, center.abs() <= 1e9, 3e-9 <= size <= 1e21
  require (start - center).abs() <= 0.14 * size, (end - center).abs() <= 0.14 * size
  claim (end - start).abs() <= 0.29 * size
  claim near(end - center, (start - center) + (end - start), 2e-15 * size)
  claim if start == end { end - start == 0.0 }

  prove (end - start).abs() <= 0.29 * size
  prove ((end - center) - ((start - center) + (end - start))).abs() <= 1e-15 * size by {
    cases end - center >= 0.0
    cases start - center >= 0.0
    cases end - start >= 0.0
  }

  prove ((start - center) + (end - start)).abs() <= 0.5 * size

  near_on_a_scale(end - center, (start - center) + (end - start), size)
}

proof fn near_on_a_scale(a: F64, b: F64, size: F64) {
  require 3e-9 <= size <= 1e21,
    a.abs() <= 0.5 * size,
    b.abs() <= 0.5 * size,
    (a - b).abs() <= 1e-15 * size
  claim near(a, b, 2e-15 * size)
}

proof fn no_span(start: Vector, end: Vector, span: Vector, size: F64) {
  require 3e-9 <= size <= 1e21, fits(start, 0.14 * size), fits(end, 0.14 * size)
  require span.x == 0.0, span.y == 0.0
  require near(end.x, start.x + span.x, 2e-15 * size), near(end.y, start.y + span.y, 2e-15 * size)
  claim span.length() == 0.0 and leads(start, vec2(0.0, 0.0), span.length(), end, size)
}

proof fn span_has_a_direction(span: Vector, size: F64) {
  require 3e-9 <= size <= 1e21,
    fits(span, 0.29 * size),
    span.x.abs() >= 9e-10 or span.y.abs() >= 9e-10

  spec length = span.length()
  claim 1e-10 <= length <= 0.6 * size
    and is_unit(span / length, 2e-15)
    and fits(span, 1.01 * length)
  claim near((span / length).x * length, span.x, 1e-15 * length)
  claim near((span / length).y * length, span.y, 1e-15 * length)

  prove length >= 1e-10
  geometry.direction_is_right(span)
}

proof fn step_on_an_axis(start: F64, end: F64, span: F64, direction: F64, length: F64, size: F64) {
  require 3e-9 <= size <= 1e21, 1e-10 <= length <= 0.6 * size, direction.abs() <= 1.001
  require start.abs() <= 0.14 * size, end.abs() <= 0.14 * size, span.abs() <= 0.29 * size
  require near(end, start + span, 2e-15 * size), near(direction * length, span, 1e-15 * length)
  claim near(end, start + direction * length, 1e-14 * size)
}

proof fn heights_agree(start: Vector, direction: Vector, length: F64, end: Vector, size: F64) {
  require leads(start, direction, length, end, size)
  claim near(direction.cross(start), direction.cross(end), 5e-14 * size)
  claim direction.cross(start).abs() <= 0.29 * size and direction.cross(end).abs() <= 0.29 * size

  same_side(start, direction, length, size)
  crosses_are_near(direction, end, start + direction * length, size)
  near_in_two_steps(
    direction.cross(start),
    direction.cross(start + direction * length),
    direction.cross(end),
    size,
  )
}

proof fn same_side(start: Vector, direction: Vector, length: F64, size: F64) {
  require 3e-9 <= size <= 1e21,
    fits(start, 0.14 * size),
    fits(direction, 1.001),
    0.0 <= length <= 0.6 * size
  claim fits(start + direction * length, size)
    and direction.cross(start + direction * length).abs() <= 3.0 * size
  claim near(direction.cross(start), direction.cross(start + direction * length), 1e-14 * size)
}

proof fn crosses_are_near(direction: Vector, a: Vector, b: Vector, size: F64) {
  require 3e-9 <= size <= 1e21, fits(direction, 1.001), fits(a, 0.14 * size), fits(b, size)
  require near(a.x, b.x, 1e-14 * size), near(a.y, b.y, 1e-14 * size)
  claim near(direction.cross(a), direction.cross(b), 3e-14 * size)
}

proof fn near_in_two_steps(a: F64, b: F64, c: F64, size: F64) {
  require 3e-9 <= size <= 1e21, a.abs() <= size, b.abs() <= 3.0 * size, c.abs() <= size
  require near(a, b, 1e-14 * size), near(c, b, 3e-14 * size)
  claim near(a, c, 5e-14 * size)
}

proof fn dividing_last(span: Vector, length: F64, v: Vector, size: F64) {
  require 3e-9 <= size <= 1e21,
    1e-10 <= length <= 1e21,
    fits(span, 1.01 * length),
    fits(v, 0.14 * size)
  claim near(span.cross(v) / length, (span / length).cross(v), 1e-14 * size)
}

proof fn one_height(start: F64, end: F64, height: F64, size: F64) {
  require 3e-9 <= size <= 1e21, start.abs() <= 0.29 * size, end.abs() <= 0.29 * size
  require near(start, end, 5e-14 * size)
  require height == start
    or height == end
    or near(height, start, 1e-14 * size)
    or near(height, end, 1e-14 * size)
  claim height.abs() <= 0.3 * size
    and near(start, height, 1e-13 * size)
    and near(end, height, 1e-13 * size)
}

// Along an axis that the wall leads away from, its far end is no further on than its near one.
pub proof fn far_end_is_behind(
  start: Vector,
  direction: Vector,
  length: F64,
  end: Vector,
  axis: Vector,
  size: F64,
) {
  require leads(start, direction, length, end, size), fits(axis, 1.001)
  claim axis.dot(start).abs() <= 0.3 * size and axis.dot(end).abs() <= 0.3 * size
  claim if axis.dot(direction) <= 1e-14 { axis.dot(end) <= axis.dot(start) + 1e-13 * size }
  claim if axis.dot(direction) >= -2e-14 { axis.dot(start) <= axis.dot(end) + 1e-13 * size }

  shadow_of_a_step(start, direction, length, end, axis, size)
  step_in_numbers(axis.dot(start), axis.dot(direction), length, axis.dot(end), size)
}

proof fn shadow_of_a_step(
  start: Vector,
  direction: Vector,
  length: F64,
  end: Vector,
  axis: Vector,
  size: F64,
) {
  require leads(start, direction, length, end, size), fits(axis, 1.001)
  claim axis.dot(start).abs() <= 0.3 * size and axis.dot(end).abs() <= 0.3 * size
  claim axis.dot(direction).abs() <= 2.1
  claim near(axis.dot(end), axis.dot(start) + axis.dot(direction) * length, 5e-14 * size)
}

proof fn step_in_numbers(start: F64, slope: F64, length: F64, end: F64, size: F64) {
  require 3e-9 <= size <= 1e21, 0.0 <= length <= 0.6 * size, slope.abs() <= 2.1
  require start.abs() <= 0.3 * size,
    end.abs() <= 0.3 * size,
    near(end, start + slope * length, 5e-14 * size)
  claim if slope <= 1e-14 { end <= start + 1e-13 * size }
  claim if slope >= -2e-14 { start <= end + 1e-13 * size }
}

pub proof fn line_is_beyond(sight: Sight, length: F64, size: F64) {
  require sight.is_sound(length, size), sight.height != 0.0 or sight.is_alongside()
  claim sight.is_beyond(sight.toward_line(), sight.height.abs(), size)
    and sight.height.abs() <= 0.3 * size

  turned_is_unit(sight.direction)
  height_is_a_shadow(sight.direction, sight.start, sight.height, size)
  height_is_a_shadow(sight.direction, sight.end, sight.height, size)
}

proof fn turned_is_unit(direction: Vector) {
  require is_unit(direction, 2e-15)
  claim is_unit(direction.perpendicular(), 4e-15) and is_unit(-direction.perpendicular(), 4e-15)
}

proof fn height_is_a_shadow(direction: Vector, point: Vector, height: F64, size: F64) {
  require 3e-9 <= size <= 1e21, fits(direction, 1.001), fits(point, 0.14 * size)
  require height.abs() <= 0.3 * size, near(direction.cross(point), height, 1e-13 * size)
  claim if height > 0.0 {
    height.abs() <= direction.perpendicular().dot(point) + 4e-13 * size
  }

  claim if height <= 0.0 {
    height.abs() <= (-direction.perpendicular()).dot(point) + 4e-13 * size
  }
}

pub proof fn distance_is_bounded(sight: Sight, length: F64, size: F64) {
  require sight.is_sound(length, size)
  claim leads(sight.start, sight.direction, length, sight.end, size)
  claim 0.0 <= sight.distance() <= sight.start.length() and sight.distance() <= sight.end.length()

  geometry.length_bounds(sight.start, 1.0)
  geometry.length_bounds(sight.end, 1.0)
}

pub proof fn wall_is_beyond(sight: Sight, length: F64, size: F64) {
  require sight.is_sound(length, size), sight.distance() >= 1e-28
  claim sight.is_beyond(sight.toward(), sight.distance(), size)

  distance_is_bounded(sight, length, size)
  Sight { start, end, direction, .. } = sight
  if sight.is_alongside() {
    line_is_beyond(sight, length, size)
  } else {
    nearest = if direction.dot(start) >= 0.0 { start } else { end }
    toward = nearest / nearest.length()
    end_is_beyond(nearest, size)
    slope_keeps_its_sign(nearest, nearest.length(), direction)
    far_end_is_behind(start, direction, length, end, toward, size)
    both_are_beyond(sight.distance(), toward.dot(nearest), toward.dot(start), size)
    both_are_beyond(sight.distance(), toward.dot(nearest), toward.dot(end), size)
  }
}

proof fn end_is_beyond(end: Vector, size: F64) {
  require 3e-9 <= size <= 1e21, fits(end, 0.14 * size), end.length() >= 1e-28

  spec toward = end / end.length()
  claim is_unit(toward, 2e-15) and fits(end, 1.01 * end.length()) and end.length() <= 0.3 * size
  claim end.length() <= toward.dot(end) + 1e-13 * size

  geometry.direction_is_right(end)
  shadow_is_the_length(toward.dot(end), end.length(), size)
}

proof fn shadow_is_the_length(shadow: F64, length: F64, size: F64) {
  require 3e-9 <= size <= 1e21,
    1e-28 <= length <= 0.3 * size,
    near(shadow, length, 1.1 * (2e-14 * length))
  claim length <= shadow + 1e-13 * size
}

proof fn slope_keeps_its_sign(end: Vector, length: F64, direction: Vector) {
  require 1e-28 <= length <= 1e21, fits(end, 1.01 * length), fits(direction, 1.001)
  claim if direction.dot(end) >= 0.0 { (end / length).dot(direction) >= -1e-14 }
  claim if direction.dot(end) <= 0.0 { (end / length).dot(direction) <= 1e-14 }
  claim direction.dot(end).abs() <= 1e22
}

proof fn both_are_beyond(distance: F64, nearest: F64, other: F64, size: F64) {
  require 3e-9 <= size <= 1e21, nearest.abs() <= 0.3 * size, other.abs() <= 0.3 * size
  require distance <= nearest + 1e-13 * size, nearest <= other or nearest <= other + 1e-13 * size
  claim distance <= other + 4e-13 * size
}

// Whether `a` and `b` are a sight's ends, in either order.
pub spec fn Sight.runs_between(self, a: Vector, b: Vector) -> Bool {
  (identical(a, @start) and identical(b, @end)) or (identical(a, @end) and identical(b, @start))
}

pub spec fn has_a_point_within(a: Vector, b: Vector, share: F64, distance: F64, size: F64) -> Bool {
  0.0 <= share <= 1.0 and norm(part_way(a, b, share)) <= distance + 2e-12 * size
}

pub proof fn a_point_is_that_near(sight: Sight, length: F64, a: Vector, b: Vector, size: F64) {
  require sight.is_sound(length, size), sight.runs_between(a, b)
  claim any share: F64 { has_a_point_within(a, b, share, sight.distance(), size) }

  distance_is_bounded(sight, length, size)
  distance = sight.distance()
  if distance == a.length() {
    ends_are_points(a, b, size)
    prove has_a_point_within(a, b, 0.0, distance, size)
  } else if distance == b.length() {
    ends_are_points(a, b, size)
    prove has_a_point_within(a, b, 1.0, distance, size)
  } else {
    prove sight.is_alongside() and distance == sight.height.abs() and sight.has_a_line(size)
    share = foot_share(sight.direction.dot(a), sight.direction.dot(b))
    foot_is_near(a, b, sight.direction, sight.height, size)
    prove has_a_point_within(a, b, share, distance, size)
  }
}

proof fn ends_are_points(a: Vector, b: Vector, size: F64) {
  require 3e-9 <= size <= 1e21, fits(a, 0.14 * size), fits(b, 0.14 * size)
  claim has_a_point_within(a, b, 0.0, a.length(), size)
    and has_a_point_within(a, b, 1.0, b.length(), size)

  geometry.smaller_norm(part_way(a, b, 0.0), a, size)
  geometry.smaller_norm(part_way(a, b, 1.0), b, size)
  prove norm(a) + 1e-12 * size <= norm(a) + 2e-12 * size
    and norm(b) + 1e-12 * size <= norm(b) + 2e-12 * size
}

// The share of the way from one number to another at which they pass zero.
spec fn foot_share(a: F64, b: F64) -> F64 {
  opaque
  if (a - b).abs() < 1e-25 { 0.0 } else { a / (a - b) }
}

proof fn foot_is_near(a: Vector, b: Vector, direction: Vector, height: F64, size: F64) {
  require 3e-9 <= size <= 1e21,
    fits(a, 0.14 * size),
    fits(b, 0.14 * size),
    is_unit(direction, 2e-15)
  require direction.dot(a) < 0.0 < direction.dot(b) or direction.dot(b) < 0.0 < direction.dot(a)
  require height.abs() <= 0.3 * size,
    near(direction.cross(a), height, 1e-13 * size),
    near(direction.cross(b), height, 1e-13 * size)

  spec share = foot_share(direction.dot(a), direction.dot(b))
  claim has_a_point_within(a, b, share, height.abs(), size)

  foot = part_way(a, b, share)
  prove direction.dot(a).abs() <= 0.3 * size and direction.dot(b).abs() <= 0.3 * size
  foot_in_numbers(direction.dot(a), direction.dot(b), size)
  parts_of_a_point(a, b, share, direction, size)
  turned = geometry.seen_along(foot, direction)
  level_with_the_center(turned.x, direction.dot(a) * (1.0 - share) + direction.dot(b) * share, size)
  on_the_line(turned.y, direction.cross(a), direction.cross(b), share, height, size)
  prove 0.3 * size <= size
  geometry.turning_keeps_length(foot, direction, size)
  geometry.length_within_sum(turned, 3e-14 * size, height.abs() + 2e-13 * size)
  foot_sum(foot.length(), turned.length(), height.abs(), size)
}

proof fn foot_in_numbers(a: F64, b: F64, size: F64) {
  require 3e-9 <= size <= 1e21,
    a.abs() <= 0.3 * size,
    b.abs() <= 0.3 * size,
    a < 0.0 < b or b < 0.0 < a

  spec share = foot_share(a, b)
  claim 0.0 <= share <= 1.0 and (a * (1.0 - share) + b * share).abs() <= 1e-14 * size by {
    cases a < 0.0
  }
}

proof fn parts_of_a_point(a: Vector, b: Vector, share: F64, axis: Vector, size: F64) {
  require 3e-9 <= size <= 1e21,
    fits(a, 0.14 * size),
    fits(b, 0.14 * size),
    fits(axis, 1.001),
    0.0 <= share <= 1.0

  spec point = part_way(a, b, share)
  claim fits(point, 0.3 * size)
    and axis.cross(a).abs() <= 0.3 * size
    and axis.cross(b).abs() <= 0.3 * size
  claim point.dot(axis).abs() <= size and point.cross(axis).abs() <= size
  claim near(point.dot(axis), axis.dot(a) * (1.0 - share) + axis.dot(b) * share, 1e-14 * size)
  claim near(
    -point.cross(axis),
    axis.cross(a) * (1.0 - share) + axis.cross(b) * share,
    1e-14 * size,
  )
}

proof fn level_with_the_center(along: F64, blended: F64, size: F64) {
  require 3e-9 <= size <= 1e21,
    along.abs() <= size,
    blended.abs() <= 1e-14 * size,
    near(along, blended, 1e-14 * size)
  claim along.abs() <= 3e-14 * size
}

proof fn on_the_line(across: F64, a: F64, b: F64, share: F64, height: F64, size: F64) {
  require 3e-9 <= size <= 1e21,
    a.abs() <= 0.3 * size,
    b.abs() <= 0.3 * size,
    height.abs() <= 0.3 * size
  require near(a, height, 1e-13 * size), near(b, height, 1e-13 * size), 0.0 <= share <= 1.0
  require across.abs() <= size, near(-across, a * (1.0 - share) + b * share, 1e-14 * size)
  claim across.abs() <= height.abs() + 2e-13 * size

  limit = height.abs() + 1.1e-13 * size
  prove a <= limit and b <= limit and -a <= limit and -b <= limit
  geometry.blend_is_below(a, b, share, limit, size)
  geometry.blend_is_below(-a, -b, share, limit, size)
}

proof fn foot_sum(length: F64, turned: F64, height: F64, size: F64) {
  require 3e-9 <= size <= 1e21, 0.0 <= height <= 0.3 * size, length <= turned + 1e-12 * size
  require 0.0 <= turned <= (3e-14 * size + (height + 2e-13 * size)) * (1.0 + 2e-13)
  claim length <= height + 2e-12 * size
}
