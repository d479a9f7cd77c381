// Facts of plane geometry that survive rounding. Most give their error as a fraction of a `size`,
// which is anything that's at least as large as the coordinates involved.
//
// The prover expands every formula that it can see, and soon runs out of budget. So each sum of
// errors has a small lemma of its own, about plain numbers.

import vectors { vec2 }
import ../disks { Vector }

// The prover can chain facts in this form, but not in the form `(a - b).abs() <= error`.
pub spec fn near(a: F64, b: F64, error: F64) -> Bool { a <= b + error and b <= a + error }

pub spec fn fits(v: Vector, size: F64) -> Bool { v.x.abs() <= size and v.y.abs() <= size }

pub spec fn is_unit(v: Vector, error: F64) -> Bool {
  fits(v, 1.001) and (v.dot(v) - 1.0).abs() <= error
}

// A vector's length, with its formula hidden from the prover.
pub spec fn norm(v: Vector) -> F64 {
  opaque
  v.length()
}

// A vector's coordinates along a unit vector, and across it.
pub spec fn seen_along(v: Vector, axis: Vector) -> Vector { vec2(v.dot(axis), v.cross(axis)) }

pub proof fn direction_is_right(v: Vector) {
  require fits(v, 1e28), v.length() >= 1e-28

  spec length = v.length()
  spec direction = v / length
  claim is_unit(direction, 2e-15) and fits(v, 1.01 * length)
  claim near(direction.x * length, v.x, 1e-15 * length)
  claim near(direction.y * length, v.y, 1e-15 * length)
  claim near(direction.dot(v), length, 1.1 * (2e-14 * length))
  claim near(direction.cross(v), 0.0, 1e-14 * length)

  length_bounds(v, 1e-28)
  quotients_are_right(v, length)
  prove (direction.dot(v) - length).abs() <= 2e-14 * length
  near_by_difference(direction.dot(v), length, 2e-14 * length)
}

proof fn quotients_are_right(v: Vector, length: F64) {
  require 1e-28 <= length <= 1e29, fits(v, 1.01 * length)
  claim near(v.x / length * length, v.x, 1e-15 * length)
  claim near(v.y / length * length, v.y, 1e-15 * length)
  claim near((v / length).cross(v), 0.0, 1e-14 * length)
}

// The floor keeps the length clear of underflow.
pub proof fn length_bounds(v: Vector, floor: F64) {
  require fits(v, 1e28), 1e-28 <= floor <= 1.0

  spec length = max(v.length(), floor)
  claim 0.0 <= v.length() <= 2e28
  claim fits(v, length * (1.0 + 2e-13))
  claim 0.0 <= v.dot(v) <= length * length * (1.0 + 1e-14)

  root_of_square(v.x.abs(), length)
}

pub proof fn length_within_sum(v: Vector, x: F64, y: F64) {
  require v.x.abs() <= x, v.y.abs() <= y, 1e-25 <= x <= 1e27, 0.0 <= y <= 1e27
  claim 0.0 <= v.length() <= (x + y) * (1.0 + 2e-13)
}

pub proof fn root_of_square(a: F64, b: F64) {
  require a.abs() <= 1e29, 1e-28 <= b <= 1e29, a * a <= b * b * (1.0 + 2e-13)
  claim a <= b * (1.0 + 2e-13)

  if a > b * (1.0 + 2e-13) {
    prove a * b >= b * b * (1.0 + 1.9e-13)
    prove a * a >= a * b * (1.0 + 1.9e-13)
  }
}

pub proof fn length_from_square(v: Vector, limit: F64) {
  require fits(v, 1e28), 1e-28 <= limit <= 1e29, v.dot(v) <= limit * limit * (1.0 + 1.9e-13)
  claim v.length() <= limit * (1.0 + 2e-13)
}

pub proof fn near_by_difference(a: F64, b: F64, error: F64) {
  require a.abs() <= 1e58, b.abs() <= 1e58, 1e-59 <= error <= 1e58, (a - b).abs() <= error
  require b.abs() <= 1e14 * error
  claim near(a, b, 1.1 * error) by { cases a - b >= 0.0 }
}

pub proof fn turning_keeps_length(v: Vector, axis: Vector, size: F64) {
  require is_unit(axis, 5e-14), 1e-10 <= size <= 1e27, fits(v, size)
  claim near(seen_along(v, axis).length(), v.length(), 1e-12 * size)

  turned = seen_along(v, axis)
  length_bounds(v, 1e-23)
  length_bounds(turned, 1e-23)
  length_within_sum(v, size, size)
  turning_keeps_square(v, axis, max(v.length(), 1e-23))
  lengths_by_squares(turned, v, max(turned.length(), 1e-23), max(v.length(), 1e-23))
}

proof fn turning_keeps_square(v: Vector, axis: Vector, size: F64) {
  require is_unit(axis, 5e-14), 1e-23 <= size <= 2e28, fits(v, 1.01 * size)

  spec turned = seen_along(v, axis)
  claim near(turned.dot(turned), v.dot(v), 1.1 * (1.5e-13 * size * size))

  prove (turned.dot(turned) - v.dot(v)).abs() <= 1.5e-13 * size * size
  near_by_difference(turned.dot(turned), v.dot(v), 1.5e-13 * size * size)
}

proof fn lengths_by_squares(a: Vector, b: Vector, long_a: F64, long_b: F64) {
  require fits(a, 1e28), fits(b, 1e28), 1e-23 <= long_a <= 2e28, 1e-23 <= long_b <= 2e28
  require a.dot(a) <= long_a * long_a * (1.0 + 1e-14), b.dot(b) <= long_b * long_b * (1.0 + 1e-14)
  require near(a.dot(a), b.dot(b), 1.1 * (1.5e-13 * long_b * long_b))
  claim a.length() <= long_b * (1.0 + 2e-13)
  claim b.length() <= long_a * (1.0 + 2e-13) or long_b != b.length()

  square_is_within(a.dot(a), b.dot(b), long_b)
  if long_b == b.length() { shorter_by_squares(long_b, long_a, b.dot(b), a.dot(a)) }
}

proof fn square_is_within(a: F64, b: F64, length: F64) {
  require 1e-23 <= length <= 2e28, 0.0 <= a <= 1e58, 0.0 <= b <= length * length * (1.0 + 1e-14)
  require a <= b + 1.1 * (1.5e-13 * length * length)
  claim a <= length * length * (1.0 + 1.9e-13)
}

proof fn shorter_by_squares(b: F64, a: F64, square_b: F64, square_a: F64) {
  require 1e-23 <= a <= 2e28, 1e-23 <= b <= 2e28, 0.0 <= square_a <= 1e58, 0.0 <= square_b <= 1e58
  require b * b <= square_b * (1.0 + 1e-14), square_a <= a * a * (1.0 + 1e-14)
  require square_b <= square_a + 1.1 * (1.5e-13 * b * b)
  claim b <= a * (1.0 + 2e-13)

  root_of_square(b, a)
}

pub proof fn smaller_is_shorter(a: Vector, b: Vector, size: F64) {
  require 1e-10 <= size <= 1e27, fits(b, size)
  require a.x.abs() <= b.x.abs() + 1e-13 * size, a.y.abs() <= b.y.abs() + 1e-13 * size
  claim a.length() <= b.length() + 1e-12 * size

  length_bounds(b, 1e-23)
  length = max(b.length(), 1e-23)
  prove b.abs().dot(b.abs()) == b.dot(b) by {
    prove b.x.abs() * b.x.abs() == b.x * b.x
    prove b.y.abs() * b.y.abs() == b.y * b.y
  }

  prove a.abs().dot(a.abs()) == a.dot(a) by {
    prove a.x.abs() * a.x.abs() == a.x * a.x
    prove a.y.abs() * a.y.abs() == a.y * a.y
  }

  padded_square(a.abs(), b.abs(), length, 1e-13 * size)
  length_from_square(a, length + 3.0 * (1e-13 * size))
  length_within_sum(b, size, size)
  padded_length(a.length(), b.length(), size)
}

proof fn padded_length(a: F64, b: F64, size: F64) {
  require 1e-10 <= size <= 1e27, 0.0 <= b <= (size + size) * (1.0 + 2e-13)
  require a <= (max(b, 1e-23) + 3.0 * (1e-13 * size)) * (1.0 + 2e-13)
  claim a <= b + 1e-12 * size
}

proof fn padded_square(a: Vector, b: Vector, length: F64, pad: F64) {
  require 1e-23 <= length <= 2e28, 1e-25 <= pad <= 1e27
  require 0.0 <= b.x <= 1.01 * length, 0.0 <= b.y <= 1.01 * length
  require 0.0 <= a.x <= b.x + pad, 0.0 <= a.y <= b.y + pad
  require b.dot(b) <= length * length * (1.0 + 1e-14)
  claim a.dot(a) <= (length + 3.0 * pad) * (length + 3.0 * pad) * (1.0 + 1.9e-13)
}

// A vector's shadow is its part along a unit vector. This is the Cauchy-Schwarz inequality.
pub proof fn shadow_is_shorter(v: Vector, axis: Vector, size: F64) {
  require is_unit(axis, 5e-14), 1e-10 <= size <= 1e27, fits(v, size)
  claim v.dot(axis) <= v.length() + 2e-12 * size

  turning_keeps_length(v, axis, size)
  shadow_sum(v.dot(axis), seen_along(v, axis).length(), v.length(), size)
}

proof fn shadow_sum(shadow: F64, turned: F64, length: F64, size: F64) {
  require 1e-10 <= size <= 1e27, 0.0 <= length <= (size + size) * (1.0 + 2e-13)
  require 0.0 <= turned <= length + 1e-12 * size, shadow.abs() <= max(turned, 1e-23) * (1.0 + 2e-13)
  claim shadow <= length + 2e-12 * size
}

pub proof fn norm_bounds(v: Vector, size: F64) {
  require 1e-10 <= size <= 1e27, fits(v, size)
  claim 0.0 <= norm(v) <= 2.1 * size
}

pub proof fn smaller_norm(a: Vector, b: Vector, size: F64) {
  require 1e-10 <= size <= 1e27, fits(a, size), fits(b, size)
  require a.x.abs() <= b.x.abs() + 1e-13 * size, a.y.abs() <= b.y.abs() + 1e-13 * size
  claim norm(a) <= norm(b) + 1e-12 * size
  claim 0.0 <= norm(a) <= 2.1 * size and 0.0 <= norm(b) <= 2.1 * size

  smaller_is_shorter(a, b, size)
}

pub proof fn near_norms(a: Vector, b: Vector, size: F64) {
  require 1e-10 <= size <= 1e27, fits(a, size), fits(b, size)
  require near(a.x, b.x, 5e-14 * size), near(a.y, b.y, 5e-14 * size)
  claim near(norm(a), norm(b), 1e-12 * size)
  claim 0.0 <= norm(a) <= 2.1 * size and 0.0 <= norm(b) <= 2.1 * size

  smaller_norm(a, b, size)
  smaller_norm(b, a, size)
}

pub proof fn turned_norm(v: Vector, axis: Vector, size: F64) {
  require is_unit(axis, 5e-14), 1e-10 <= size <= 1e27, fits(v, size)
  claim near(norm(seen_along(v, axis)), norm(v), 1e-12 * size)

  turning_keeps_length(v, axis, size)
}

pub proof fn fits_its_length(v: Vector, limit: F64) {
  require fits(v, 1e28), v.length() <= limit, 1e-27 <= limit <= 1e28
  claim fits(v, 1.01 * limit)

  length_bounds(v, 1e-27)
}

pub proof fn fits_any_length(v: Vector) {
  require fits(v, 1e28)
  claim fits(v, 1.01 * v.length() + 1e-26)
}

pub proof fn part_way(speed: F64, time: F64, horizon: F64) {
  require speed.abs() <= 1e40, 0.0 <= time <= horizon <= 1e9
  claim 0.0 <= speed * time <= speed * horizon or speed * horizon <= speed * time <= 0.0
}

pub proof fn blend_is_below(a: F64, b: F64, share: F64, limit: F64, size: F64) {
  require 3e-9 <= size <= 1e21, a.abs() <= size, b.abs() <= size, limit.abs() <= 2.0 * size
  require a <= limit, b <= limit, 0.0 <= share <= 1.0
  claim a * (1.0 - share) + b * share <= limit + 1e-14 * size
}
