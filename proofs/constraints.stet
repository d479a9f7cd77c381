// The half-plane that `staying_clear` picks has no colliding velocity in it, whether it touches the
// cone's tip or a side.

part of constraints

// Whether a half-plane of relative velocities keeps two disks apart. Measured along its normal,
// they're at least `radii` apart now, and still are at the horizon if they move on its edge. It
// also lets them both stop.
internal spec fn HalfPlane.separates(
  self,
  apart: Vector,
  radii: F64,
  horizon: F64,
  size: F64,
) -> Bool {
  is_unit(@normal, 4e-14)
    and @offset <= 0.0
    and @offset.abs() <= 0.5 * (size / horizon)
    and radii + @normal.dot(apart) <= 1e-12 * size
    and radii + @normal.dot(apart) <= @offset * horizon + 1e-12 * size
}

pub proof fn staying_clear_separates(
  relative: Vector,
  apart: Vector,
  radii: F64,
  horizon: F64,
  size: F64,
) {
  spec distance = apart.length()
  spec toward = apart / distance

  require fits(relative, 1e10), fits(apart, 1e10), 1e-9 <= horizon <= 1e9, 3e-9 <= size <= 1e21
  require 0.0 <= radii < distance, 4e-10 <= distance <= 0.13 * size, distance <= 1e10

  claim staying_clear(relative, toward, distance, radii, horizon)
    .separates(apart, radii, horizon, size)

  geometry.direction_is_right(apart)
  either_way_separates(relative, apart, toward, distance, radii, horizon, size, head_on_lean)
}

pub proof fn either_side_separates(apart: Vector, radii: F64, horizon: F64, size: F64) {
  spec distance = apart.length()
  spec toward = apart / distance

  require fits(apart, 1e10), 1e-9 <= horizon <= 1e9, 3e-9 <= size <= 1e21
  require 0.0 <= radii < distance, 4e-10 <= distance <= 0.13 * size, distance <= 1e10

  claim side_of_cone(toward, radii / distance, true).separates(apart, radii, horizon, size)
  claim side_of_cone(toward, radii / distance, false).separates(apart, radii, horizon, size)

  geometry.direction_is_right(apart)
  sine = radii / distance
  cosine = ((1.0 - sine) * (1.0 + sine)).sqrt()
  sine_and_cosine(radii, distance)
  side_separates(cosine, apart, toward, distance, radii, horizon, size)
  side_separates(-cosine, apart, toward, distance, radii, horizon, size)
}

// Whether `toward` and `distance` are the direction and length of `apart`, but for rounding.
spec fn points_along(toward: Vector, distance: F64, apart: Vector) -> Bool {
  opaque
  is_unit(toward, 2e-15)
    and fits(apart, 1.01 * distance)
    and near(toward.dot(apart), distance, 1.1 * (2e-14 * distance))
    and near(toward.cross(apart), 0.0, 1e-14 * distance)
}

proof fn either_way_separates(
  relative: Vector,
  apart: Vector,
  toward: Vector,
  distance: F64,
  radii: F64,
  horizon: F64,
  size: F64,
  lean: F64,
) {
  require lean == 0.0 or identical(lean, head_on_lean)
  require fits(relative, 1e10), fits(toward, 1.001), points_along(toward, distance, apart)
  require 1e-9 <= horizon <= 1e9, 3e-9 <= size <= 1e21
  require 0.0 <= radii < distance, 4e-10 <= distance <= 0.13 * size, distance <= 1e10
  claim staying_clear(relative, toward, distance, radii, horizon, lean)
    .separates(apart, radii, horizon, size)

  closing = toward.dot(relative)
  back = distance / horizon - closing
  if back > head_on_tolerance * (distance / horizon) {
    tip_separates(vec2(back, toward.cross(relative)), apart, toward, distance, radii, horizon, size)
    tip_separates(vec2(back, 0.0), apart, toward, distance, radii, horizon, size)
    tip_separates(vec2(back, -head_on_lean * back), apart, toward, distance, radii, horizon, size)
  }

  sine = radii / distance
  cosine = ((1.0 - sine) * (1.0 + sine)).sqrt()
  sine_and_cosine(radii, distance)
  side_separates(cosine, apart, toward, distance, radii, horizon, size)
  side_separates(-cosine, apart, toward, distance, radii, horizon, size)
}

proof fn sine_and_cosine(radii: F64, distance: F64) {
  require 0.0 <= radii < distance, 4e-10 <= distance <= 1e10

  spec sine = radii / distance
  spec cosine = ((1.0 - sine) * (1.0 + sine)).sqrt()
  claim is_unit(vec2(sine, cosine), 5e-15) and is_unit(vec2(sine, -cosine), 5e-15)

  prove 0.0 <= sine <= 1.0
}

proof fn tip_separates(
  from_center: Vector,
  apart: Vector,
  toward: Vector,
  distance: F64,
  radii: F64,
  horizon: F64,
  size: F64,
) {
  require fits(from_center, 1e20), from_center.x >= 3e-28, points_along(toward, distance, apart)
  require 1e-9 <= horizon <= 1e9, 3e-9 <= size <= 1e21
  require 0.0 <= radii < distance, 4e-10 <= distance <= 0.13 * size, distance <= 1e10

  spec outward = from_center / from_center.length()
  spec plane = HalfPlane {
    normal: toward.perpendicular() * outward.y - toward * outward.x,
    offset: (radii - distance * outward.x) / horizon,
  }

  claim if outward.x > radii / distance { plane.separates(apart, radii, horizon, size) }

  geometry.direction_is_right(from_center)
  if outward.x > radii / distance {
    normal_is_right(outward, apart, toward, distance)
    tip_is_clear(plane.normal.dot(apart), outward.x, distance, radii, horizon, size)
  }
}

proof fn side_separates(
  sideways: F64,
  apart: Vector,
  toward: Vector,
  distance: F64,
  radii: F64,
  horizon: F64,
  size: F64,
) {
  spec sine = radii / distance

  require is_unit(vec2(sine, sideways), 5e-15), points_along(toward, distance, apart)
  require 1e-9 <= horizon <= 1e9, 3e-9 <= size <= 1e21
  require 0.0 <= radii < distance, 4e-10 <= distance <= 0.13 * size, distance <= 1e10

  spec plane = HalfPlane { normal: toward.perpendicular() * sideways - toward * sine, offset: 0.0 }
  claim plane.separates(apart, radii, horizon, size)

  normal_is_right(vec2(sine, sideways), apart, toward, distance)
  tip_is_clear(plane.normal.dot(apart), sine, distance, radii, horizon, size)
}

proof fn tip_is_clear(
  shadow: F64,
  facing: F64,
  distance: F64,
  radii: F64,
  horizon: F64,
  size: F64,
) {
  require 1e-9 <= horizon <= 1e9, 3e-9 <= size <= 1e21
  require 0.0 <= radii < distance, 4e-10 <= distance <= 0.13 * size, distance <= 1e10
  require radii / distance <= facing <= 1.001, near(shadow, -(distance * facing), 1e-13 * distance)

  spec offset = (radii - distance * facing) / horizon
  claim radii + shadow <= 1e-12 * size
  claim radii + shadow <= offset * horizon + 1e-12 * size
  claim offset.abs() <= 0.5 * (size / horizon)
  claim if facing > radii / distance { offset <= 0.0 } by { prove radii <= distance * facing }
  claim 0.0 * horizon + 1e-12 * size == 1e-12 * size

  prove facing >= 0.0
  prove radii <= distance * facing + 1e-14 * distance
}

proof fn normal_is_right(outward: Vector, apart: Vector, toward: Vector, distance: F64) {
  require is_unit(outward, 5e-15), points_along(toward, distance, apart), 4e-10 <= distance <= 1e10

  spec normal = toward.perpendicular() * outward.y - toward * outward.x
  claim is_unit(normal, 4e-14)
  claim near(normal.dot(apart), -(distance * outward.x), 1e-13 * distance)

  normal_is_unit(outward, toward)
  shadow_in_parts(outward, apart, toward, distance)
  shadow_of_parts(normal.dot(apart), outward, toward.dot(apart), toward.cross(apart), distance)
}

proof fn normal_is_unit(outward: Vector, toward: Vector) {
  require is_unit(outward, 5e-15), is_unit(toward, 2e-15)

  spec normal = toward.perpendicular() * outward.y - toward * outward.x
  claim is_unit(normal, 4e-14)
}

proof fn shadow_in_parts(outward: Vector, apart: Vector, toward: Vector, distance: F64) {
  require fits(outward, 1.001),
    fits(toward, 1.001),
    fits(apart, 1.01 * distance),
    4e-10 <= distance <= 1e10

  spec normal = toward.perpendicular() * outward.y - toward * outward.x
  claim near(
    normal.dot(apart),
    outward.y * toward.cross(apart) - outward.x * toward.dot(apart),
    2e-14 * distance,
  )
  claim normal.dot(apart).abs() <= 5.0 * distance
  claim toward.dot(apart).abs() <= 3.0 * distance and toward.cross(apart).abs() <= 3.0 * distance
}

proof fn shadow_of_parts(shadow: F64, outward: Vector, along: F64, across: F64, distance: F64) {
  require fits(outward, 1.001), 4e-10 <= distance <= 1e10
  require shadow.abs() <= 5.0 * distance,
    along.abs() <= 3.0 * distance,
    across.abs() <= 3.0 * distance
  require near(along, distance, 1.1 * (2e-14 * distance)), near(across, 0.0, 1e-14 * distance)
  require near(shadow, outward.y * across - outward.x * along, 2e-14 * distance)
  claim near(shadow, -(distance * outward.x), 1e-13 * distance)
}
