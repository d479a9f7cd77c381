part of speed

// A velocity that only rounding takes over the top speed loses next to nothing, in any direction.
pub proof fn slowing_is_slight(v: Vector, axis: Vector, top_speed: F64, size: F64) {
  require 1e-9 <= top_speed <= 1e9, v.length() <= top_speed * (1.0 + 3e-14)
  require 1e-21 <= size <= 1e10, fits(v, size), fits(axis, 1.001), axis.dot(v).abs() <= size
  claim axis.dot(v) <= axis.dot(limit_speed(v, top_speed)) + 4e-14 * size

  if not is_within(v, top_speed) {
    factor = top_speed / v.length()
    factor_is_near_one(v, top_speed)
    one_nudge_is_enough(v, top_speed)
    scaling_is_slight(v, axis, factor, size)
  }
}

proof fn factor_is_near_one(v: Vector, top_speed: F64) {
  require 1e-9 <= top_speed <= 1e9, v.length() <= top_speed * (1.0 + 3e-14)
  require fits(v, 1e10), not is_within(v, top_speed)
  claim 0.9 * top_speed <= v.length()
  claim (top_speed / v.length() - 1.0).abs() <= 3.2e-14

  prove v.length() >= top_speed * (1.0 - 1e-14)
}

proof fn one_nudge_is_enough(v: Vector, top_speed: F64) {
  require 1e-9 <= top_speed <= 1e9, fits(v, 1e10), 0.9 * top_speed <= v.length()

  spec nudged = v * (top_speed / v.length()) * (1.0 - 1e-15)
  claim is_within(nudged, top_speed)

  prove nudged.length() <= top_speed
  prove nudged.x.abs() <= top_speed
  prove nudged.y.abs() <= top_speed
}

proof fn scaling_is_slight(v: Vector, axis: Vector, factor: F64, size: F64) {
  require 1e-21 <= size <= 1e10, fits(v, size), fits(axis, 1.001), axis.dot(v).abs() <= size
  require (factor - 1.0).abs() <= 3.2e-14
  claim axis.dot(v) <= axis.dot(v * factor) + 4e-14 * size
  claim axis.dot(v) <= axis.dot(v * factor * (1.0 - 1e-15)) + 4e-14 * size
}
