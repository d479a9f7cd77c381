// Given a single half-plane that leaves room, the solver finds a permitted velocity. Either its
// margin outweighs all of the rounding, or there's no room for one, and it sprints or carries on.

part of solver

// The walls' half-planes would come after the one, so this is the span that `steer` passes.
const no_walls = Span { start: 1, end: 1 }

pub proof fn one_plane_is_met(
  planes: [HalfPlane],
  preferred: Vector,
  top_speed: F64,
  present: Vector,
) {
  require planes.size == 1, planes[0].leaves_room(present, top_speed)
  require is_ordinary_wish(preferred, planes[0].offset)
  claim planes[0].permits(solve(planes, preferred, top_speed, present, no_walls).velocity)

  plane = planes[0]
  wanted = limit_speed(preferred, top_speed)
  sprint = limit_speed(plane.normal * top_speed, top_speed)
  if top_speed == 0.0 { all_the_same_at_rest(plane, wanted, sprint, top_speed) }

  if not plane.permits(wanted) and plane.permits(sprint) {
    offset_is_bounded(plane, sprint, top_speed)
    first_scale_covers(plane, preferred, top_speed)
    either_attempt_will_do(planes, preferred, top_speed, present)
  } else {
    needs_no_attempt(planes, preferred, top_speed, present)
  }
}

proof fn needs_no_attempt(planes: [HalfPlane], preferred: Vector, top_speed: F64, present: Vector) {
  require planes.size == 1
  require planes[0].permits(limit_speed(preferred, top_speed))
    or (not planes[0].permits_a_sprint(top_speed)
      and planes[0].permits(limit_speed(present, top_speed)))

  claim planes[0].permits(solve(planes, preferred, top_speed, present, no_walls).velocity)

  prove every answer: Vector {
    planes[0].permits(limit_speed(preferred, top_speed))
      or all_permit(
        planes,
        or_carrying_on(planes, answer, limit_speed(present, top_speed), top_speed),
      )
  }
}

// This calls `best_velocity` itself. A caller's release wouldn't know that a call inside a spec
// function returns.
proof fn either_attempt_will_do(
  planes: [HalfPlane],
  preferred: Vector,
  top_speed: F64,
  present: Vector,
) {
  require planes.size == 1, planes[0].permits_a_sprint(top_speed)

  spec first = Attempt.first(planes[0], preferred, top_speed)

  require first.is_covered()

  claim planes[0].permits(solve(planes, preferred, top_speed, present, no_walls).velocity)

  prove identical(most_violated(planes, limit_speed(preferred, top_speed)), planes[0])

  // Following `solve` a stage at a time keeps the search short.
  found = best_velocity(planes, [], preferred, top_speed, relative_margin * first.scale).length()
  scale = if found > 10.0 * first.scale { found } else { first.scale }
  if found > 10.0 * first.scale { larger_scale_covers(first, found) }
  best_is_permitted(planes, Attempt { ..first, scale })
  best = best_velocity(planes, [], preferred, top_speed, relative_margin * scale)
  prove all_permit(planes, best)
  nudged = nudged_inside(planes, best, present, top_speed, relative_margin * scale)
  answer = or_carrying_on(planes, nudged, limit_speed(present, top_speed), top_speed)
  prove planes[0].permits(answer)
  prove identical(solve(planes, preferred, top_speed, present, no_walls).velocity, answer)
}

proof fn offset_is_bounded(plane: HalfPlane, permitted: Vector, top_speed: F64) {
  require 1e-9 <= top_speed <= 1e9, fits(plane.normal, 1.001)
  require is_within(permitted, top_speed), plane.permits(permitted)
  claim plane.offset <= 2.1 * top_speed

  prove fits(permitted, top_speed)
  prove plane.normal.dot(permitted) <= 2.1 * top_speed
}

proof fn all_the_same_at_rest(plane: HalfPlane, a: Vector, b: Vector, top_speed: F64) {
  require top_speed == 0.0,
    is_within(a, top_speed),
    is_within(b, top_speed),
    fits(plane.normal, 1.001)
  claim plane.permits(a) == plane.permits(b)

  no_shadow_at_rest(plane.normal, a, top_speed)
  no_shadow_at_rest(plane.normal, b, top_speed)
}

proof fn no_shadow_at_rest(normal: Vector, v: Vector, top_speed: F64) {
  require top_speed == 0.0, v.max_abs_component() <= top_speed, fits(normal, 1.001)
  claim normal.dot(v) == 0.0
}

// One call of `best_velocity`, whose margin goes by `scale`.
spec data Attempt { plane: HalfPlane, preferred: Vector, top_speed: F64, scale: F64 }

// The first attempt that `solve` makes. `either_attempt_will_do` ties it to the code.
spec fn Attempt.first(plane: HalfPlane, preferred: Vector, top_speed: F64) -> Attempt {
  wanted = limit_speed(preferred, top_speed)
  scale = min(max(wanted.length() + plane.violation(wanted), smallest_scale), top_speed)
  Attempt { plane, preferred, top_speed, scale }
}

spec fn Attempt.wanted(self) -> Vector { limit_speed(@preferred, @top_speed) }

spec fn Attempt.with_margin(self) -> HalfPlane {
  HalfPlane { ..@plane, offset: @plane.offset + relative_margin * @scale }
}

// Whether the wish is refused, and the scale is about as large as any speed that comes into it.
spec fn Attempt.is_covered(self) -> Bool {
  is_unit(@plane.normal, 5e-14)
    and not @plane.permits(@wanted())
    and 1e-9 <= @top_speed <= 1e9
    and 1e-21 <= @scale <= @top_speed
    and @plane.offset.abs() <= 3.2 * @scale
    and fits(@wanted(), 1.01 * @scale)
    and fits(@preferred, 1e9)
    and (fits(@preferred, 1.01 * @scale) or @top_speed <= 2.0 * @scale)
}

proof fn first_scale_covers(plane: HalfPlane, preferred: Vector, top_speed: F64) {
  spec wanted = limit_speed(preferred, top_speed)

  require is_unit(plane.normal, 5e-14), not plane.permits(wanted), 1e-9 <= top_speed <= 1e9
  require is_ordinary_wish(preferred, plane.offset), plane.offset <= 2.1 * top_speed

  claim Attempt.first(plane, preferred, top_speed).is_covered()

  scale = Attempt.first(plane, preferred, top_speed).scale
  geometry.fits_any_length(wanted)
  shadow_by_length(plane.normal, wanted, wanted.length())
  if not is_within(preferred, top_speed) { speed.slowing_is_not_stopping(preferred, top_speed) }
  scale_in_numbers(wanted.length(), plane.normal.dot(wanted), plane.offset, top_speed)
  geometry.fits_its_length(wanted, scale)
}

proof fn shadow_by_length(normal: Vector, v: Vector, length: F64) {
  require fits(normal, 1.001), 0.0 <= length <= 1e9, fits(v, 1.01 * length + 1e-26)
  claim normal.dot(v).abs() <= 2.1 * length + 1e-25
}

proof fn scale_in_numbers(length: F64, shadow: F64, offset: F64, top_speed: F64) {
  require 1e-9 <= top_speed <= 1e9, 0.0 <= length <= top_speed, shadow.abs() <= 2.1 * length + 1e-25
  require shadow < offset <= 2.1 * top_speed, length >= 1e-20 or offset >= 1e-20

  spec scale = min(max(length + (offset - shadow), smallest_scale), top_speed)
  claim 1e-21 <= scale <= top_speed and length <= scale and offset.abs() <= 3.2 * scale
  claim if length >= 0.6 * top_speed { top_speed <= 2.0 * scale }

  sum = length + (offset - shadow)
  prove length <= sum and 1e-21 <= sum
}

proof fn larger_scale_covers(attempt: Attempt, scale: F64) {
  require attempt.is_covered(), 10.0 * attempt.scale < scale <= attempt.top_speed
  claim Attempt { ..attempt, scale }.is_covered()

  multiples_grow(attempt.scale, scale)
}

proof fn multiples_grow(small: F64, large: F64) {
  require 1e-21 <= small <= 1e9, 10.0 * small < large <= 1e9
  claim small <= large and 1.01 * small <= 1.01 * large
  claim 2.0 * small <= 2.0 * large and 3.2 * small <= 3.2 * large
}

proof fn best_is_permitted(planes: [HalfPlane], attempt: Attempt) {
  require planes.size == 1, identical(planes[0], attempt.plane), attempt.is_covered()

  spec margin = relative_margin * attempt.scale
  claim if attempt.plane.permits_a_sprint(attempt.top_speed) {
    all_permit(planes, best_velocity(planes, [], attempt.preferred, attempt.top_speed, margin))
  }

  Attempt { plane, preferred, top_speed, scale } = attempt
  margin_is_above_noise(plane, attempt.wanted(), scale)
  closest_of_one(planes, preferred, top_speed, margin)
  if permitted_edge(attempt.with_margin(), [], top_speed) is some(edge) {
    edge_is_inside(attempt, edge)
  } else {
    least_bad_of_one(planes, preferred, top_speed)
  }
}

proof fn margin_is_above_noise(plane: HalfPlane, wanted: Vector, scale: F64) {
  require 1e-21 <= scale <= 1e9, fits(plane.normal, 1.001), fits(wanted, 1.01 * scale)
  require plane.offset.abs() <= 3.2 * scale, not plane.permits(wanted)
  claim exceeds(HalfPlane { ..plane, offset: plane.offset + relative_margin * scale }, wanted, 0.0)
  claim exceeds(plane, wanted, -F64.infinity())

  prove 0.0 <= wanted.max_abs_component() <= 1.01 * scale

  margin_in_numbers(plane.offset, plane.normal.dot(wanted), wanted.max_abs_component(), scale)
}

proof fn margin_in_numbers(offset: F64, shadow: F64, size: F64, scale: F64) {
  require 1e-21 <= scale <= 1e9, 0.0 <= size <= 1.01 * scale
  require offset.abs() <= 3.2 * scale, shadow.abs() <= 2.1 * scale, shadow < offset
  claim offset + relative_margin * scale - shadow > 0.0 + noise * size
  claim offset - shadow > -F64.infinity() + noise * size
}

proof fn closest_of_one(planes: [HalfPlane], preferred: Vector, top_speed: F64, margin: F64) {
  require planes.size == 1

  spec inner = HalfPlane { ..planes[0], offset: planes[0].offset + margin }

  require exceeds(inner, limit_speed(preferred, top_speed), 0.0)

  claim identical(
    closest_permitted(planes, preferred, top_speed, margin),
    permitted_edge(inner, [], top_speed).map(edge => edge.closest_to(preferred)),
  )
}

proof fn least_bad_of_one(planes: [HalfPlane], preferred: Vector, top_speed: F64) {
  require planes.size == 1, exceeds(planes[0], limit_speed(preferred, top_speed), -F64.infinity())
  claim identical(least_bad_within([], planes, preferred, top_speed), planes[0].normal * top_speed)
}

proof fn edge_is_inside(attempt: Attempt, edge: Segment) {
  require attempt.is_covered()
  require identical(permitted_edge(attempt.with_margin(), [], attempt.top_speed), some(edge))
  claim attempt.plane.permits(limit_speed(edge.closest_to(attempt.preferred), attempt.top_speed))

  Attempt { plane, preferred, top_speed, scale } = attempt
  HalfPlane { normal, offset } = attempt.with_margin()
  wish = normal.perpendicular().dot(preferred)
  wish_is_bounded(normal, preferred, scale)
  along_the_chord(offset, wish, top_speed, scale)
  along = min(max(wish, edge.low), edge.high)
  aim = edge.at(along)
  aim_is_on_the_edge(normal, offset, along, scale)
  aim_is_in_the_circle(normal, offset, along, top_speed)
  speed.slowing_is_slight(aim, normal, top_speed, 6.0 * scale)
  margin_covers_it(plane.offset, normal.dot(aim), normal.dot(limit_speed(aim, top_speed)), scale)
}

proof fn wish_is_bounded(normal: Vector, preferred: Vector, scale: F64) {
  require fits(normal, 1.001), fits(preferred, 1e9), 1e-21 <= scale <= 1e9

  spec wish = normal.perpendicular().dot(preferred)
  claim wish.abs() <= 1e10
  claim if fits(preferred, 1.01 * scale) { wish.abs() <= 2.1 * scale }
}

proof fn along_the_chord(offset: F64, wish: F64, top_speed: F64, scale: F64) {
  require 1e-9 <= top_speed <= 1e9, 1e-21 <= scale <= 1e9, offset.abs() <= top_speed
  require wish.abs() <= 1e10, wish.abs() <= 2.1 * scale or top_speed <= 2.0 * scale

  spec half_chord = ((top_speed - offset) * (top_speed + offset)).sqrt()
  spec along = min(max(wish, -half_chord), half_chord)
  claim along.abs() <= 2.1 * scale and along.abs() <= 1.01 * top_speed
  claim offset * offset + along * along <= top_speed * top_speed * (1.0 + 3e-15)

  prove 0.0 <= half_chord <= 1.01 * top_speed
  prove offset * offset + half_chord * half_chord <= top_speed * top_speed * (1.0 + 1.5e-15)
  shorter_square(along, half_chord)
}

proof fn shorter_square(a: F64, b: F64) {
  require 0.0 <= b <= 1e10, -b <= a <= b
  claim a * a <= b * b * (1.0 + 5e-16) + 1e-40
}

proof fn aim_is_on_the_edge(normal: Vector, offset: F64, along: F64, scale: F64) {
  require is_unit(normal, 5e-14), 1e-21 <= scale <= 1e9
  require offset.abs() <= 3.3 * scale, along.abs() <= 2.1 * scale

  spec aim = normal * offset + normal.perpendicular() * along
  claim fits(aim, 6.0 * scale) and normal.dot(aim).abs() <= 6.0 * scale
  claim offset <= normal.dot(aim) + 3e-13 * scale
}

proof fn aim_is_in_the_circle(normal: Vector, offset: F64, along: F64, top_speed: F64) {
  require is_unit(normal, 5e-14), 1e-9 <= top_speed <= 1e9
  require offset.abs() <= top_speed, along.abs() <= 1.01 * top_speed
  require offset * offset + along * along <= top_speed * top_speed * (1.0 + 3e-15)

  spec aim = normal * offset + normal.perpendicular() * along
  claim aim.length() <= top_speed * (1.0 + 3e-14)
}

proof fn margin_covers_it(offset: F64, aimed: F64, reached: F64, scale: F64) {
  require 1e-21 <= scale <= 1e9, offset.abs() <= 3.2 * scale, aimed.abs() <= 6.0 * scale
  require offset + relative_margin * scale <= aimed + 3e-13 * scale
  require reached.abs() <= 2.0 * (6.0 * scale), aimed <= reached + 4e-14 * (6.0 * scale)
  claim reached >= offset
}
