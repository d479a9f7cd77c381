// Keeps a velocity within a top speed, to the last bit.

part proofs/speed

import vectors { vec2 }
import ./disks { Vector }
import ./proofs/geometry { fits }

// The later tests catch a velocity so small that its square underflows, which spoils `length`.
pub fn is_within(velocity: Vector, top_speed: F64) -> Bool {
  velocity.length() <= top_speed
    and velocity.max_abs_component() <= top_speed
    and (top_speed >= 1e-150 or velocity.x.hypot(velocity.y) <= top_speed)
}

// Slows a velocity down to the top speed, if it's faster.
pub fn limit_speed(velocity: Vector, top_speed: F64) -> Vector {
  claim if top_speed >= 0.0 { is_within(result, top_speed) }
  claim if is_within(velocity, top_speed) { identical(result, velocity) }

  if is_within(velocity, top_speed) { return velocity }
  scaled = velocity * (top_speed / velocity.length())
  if is_within(scaled, top_speed) { return scaled }

  // Rounding left it a little too long. One nudge mends that, unless the speeds underflow.
  nudged = scaled * (1.0 - 1e-15)
  if is_within(nudged, top_speed) { nudged } else { vec2(0.0, 0.0) }
}
