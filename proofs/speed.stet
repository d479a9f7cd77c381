part of speed

// A velocity that only rounding takes over the top speed loses next to nothing, in any direction.
pub proof fn slowing_is_slight(v: Vector, axis: Vector, top_speed: F64, size: F64) {
  require 1e-9 <= top_speed <= 1e9, v.length() <= top_speed * (1.0 + 3e-14)
  require 1e-21 <= size <= 1e10, fits(v, size), fits(axis, 1.001), axis.dot(v).abs() <= size
  claim axis.dot(v) <= axis.dot(limit_speed(v, top_speed)) + 4e-14 * size
  claim axis.dot(limit_speed(v, top_speed)).abs() <= 2.0 * size

  prove size <= 2.0 * size

  if not is_within(v, top_speed) {
    factor = top_speed / v.length()
    factor_is_near_one(v, top_speed)
    one_nudge_is_enough(v, top_speed)
    scaling_is_slight(v, axis, factor, size)
  }
}

pub proof fn slowing_is_not_stopping(v: Vector, top_speed: F64) {
  require 1e-9 <= top_speed <= 1e9, fits(v, 1e9), not is_within(v, top_speed)
  claim limit_speed(v, top_speed).length() >= 0.6 * top_speed

  one_nudge_is_enough(v, top_speed)
  scaled_length(v, top_speed)
}

proof fn scaled_length(v: Vector, top_speed: F64) {
  require 1e-9 <= top_speed <= 1e9, fits(v, 1e9), 0.9 * top_speed <= v.length()

  spec scaled = v * (top_speed / v.length())
  claim scaled.length() >= 0.6 * top_speed and (scaled * (1.0 - 1e-15)).length() >= 0.6 * top_speed

  prove v.x.abs() >= 0.7 * v.length() or v.y.abs() >= 0.7 * v.length()
  scaled_coordinate(v.x, v.length(), top_speed)  // Either may be the long one.
  scaled_coordinate(v.y, v.length(), top_speed)  // The same goes for y.
  long_on_an_axis(scaled, top_speed)
  long_on_an_axis(scaled * (1.0 - 1e-15), top_speed)
}

proof fn scaled_coordinate(x: F64, length: F64, top_speed: F64) {
  require 1e-9 <= top_speed <= 1e9, x.abs() <= 1e9, 0.9 * top_speed <= length <= 2e9

  spec scaled = x * (top_speed / length)
  spec nudged = scaled * (1.0 - 1e-15)
  claim scaled.abs() <= 1e10 and nudged.abs() <= 1e10
  claim if x.abs() >= 0.7 * length {
    scaled.abs() >= 0.69 * top_speed and nudged.abs() >= 0.69 * top_speed
  }
}

proof fn long_on_an_axis(v: Vector, size: F64) {
  require 1e-9 <= size <= 1e9, fits(v, 1e10), v.x.abs() >= 0.69 * size or v.y.abs() >= 0.69 * size
  claim v.length() >= 0.6 * size
}

proof fn factor_is_near_one(v: Vector, top_speed: F64) {
  require 1e-9 <= top_speed <= 1e9, v.length() <= top_speed * (1.0 + 3e-14)
  require fits(v, 1e10), not is_within(v, top_speed)
  claim 0.9 * top_speed <= v.length()
  claim (top_speed / v.length() - 1.0).abs() <= 3.2e-14

  prove v.length() >= top_speed * (1.0 - 1e-14)
}

proof fn one_nudge_is_enough(v: Vector, top_speed: F64) {
  require 1e-9 <= top_speed <= 1e9, fits(v, 1e10), 0.9 * top_speed <= v.length()

  spec nudged = v * (top_speed / v.length()) * (1.0 - 1e-15)
  claim is_within(nudged, top_speed)

  prove nudged.length() <= top_speed
  prove nudged.x.abs() <= top_speed
  prove nudged.y.abs() <= top_speed
}

proof fn scaling_is_slight(v: Vector, axis: Vector, factor: F64, size: F64) {
  require 1e-21 <= size <= 1e10, fits(v, size), fits(axis, 1.001), axis.dot(v).abs() <= size
  require (factor - 1.0).abs() <= 3.2e-14
  claim axis.dot(v) <= axis.dot(v * factor) + 4e-14 * size
  claim axis.dot(v) <= axis.dot(v * factor * (1.0 - 1e-15)) + 4e-14 * size
  claim axis.dot(v * factor).abs() <= 2.0 * size
  claim axis.dot(v * factor * (1.0 - 1e-15)).abs() <= 2.0 * size
}

pub proof fn stopping_is_within(top_speed: F64) {
  require top_speed >= 0.0
  claim is_within(vec2(0.0, 0.0), top_speed)
}
