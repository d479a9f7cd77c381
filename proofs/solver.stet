part of solver

proof fn margin_is_small(plane: HalfPlane, velocity: Vector, scale: F64, top_speed: F64) {
  require top_speed >= 0.0, not (scale > top_speed)
  require is_limiting(plane, velocity, relative_margin * scale)
  claim plane.presses_on(velocity, top_speed)

  if scale <= top_speed {
    prove relative_margin * scale <= 1e-12 * top_speed
    prove -2.0 * (relative_margin * scale) >= -2.0 * (1e-12 * top_speed)
  } else {
    prove scale.is_nan()
    prove (relative_margin * scale).is_nan()
  }
}
