// Two disks that keep to their constraints stay apart. Their two half-planes add up to the joint
// one, and along its normal they never come closer than their radii. The rest adds up rounding.

part of constraints

// This covers `:out_of_reach` too, which permits everything.
pub proof fn permitted_velocities_are_safe(
  a: Disk,
  b: Disk,
  new_a: Vector,
  new_b: Vector,
  timing: Timing,
) {
  require are_ordinary(a, b), has_ordinary_top_speed(a), has_ordinary_top_speed(b)
  require 1e-9 <= timing.horizon <= 1e9
  require is_within(new_a, a.top_speed), constraint_from(a, b, timing).permits(new_a)
  require is_within(new_b, b.top_speed), constraint_from(b, a, timing).permits(new_b)
  require if a.has_right_of_way_over(b) { has_dodged(a, new_a, b, new_b, timing) }
  require if b.has_right_of_way_over(a) { has_dodged(b, new_b, a, new_a, timing) }
  claim stay_apart(a, b, new_a, new_b, timing.horizon)

  whole = sweep(a, b, new_a, new_b, timing.horizon)
  pair = Pair { a, b, new_a, new_b, timing, size: 8.0 * whole }
  if not (pair.apart().length() - pair.radii() <= 1e-10 * whole) {
    sweep_covers(pair)
    prove every time: F64 {
      if 0.0 <= time <= timing.horizon {
        motion.gap_after(Disk { ..a, velocity: new_a }, Disk { ..b, velocity: new_b }, time)
          >= -(1e-10 * whole)
      }
    } by {
      clear_in_either_order(pair, time)
      gap_from_distance(norm(pair.apart_at(time)), pair.radii(), whole)
    }
  }
}

// Two disks and their new velocities. `size` is what errors are measured against.
spec data Pair { a: Disk, b: Disk, new_a: Vector, new_b: Vector, timing: Timing, size: F64 }

spec fn Pair.apart(self) -> Vector { @b.position - @a.position }

spec fn Pair.apart_at(self, time: F64) -> Vector { @apart() - (@new_a - @new_b) * time }

spec fn Pair.radii(self) -> F64 { @a.radius + @b.radius }

spec fn Pair.swapped(self) -> Pair { Pair { ..self, a: @b, b: @a, new_a: @new_b, new_b: @new_a } }

// Whether a disk's old and new velocities are small beside `pace`.
spec fn is_paced(disk: Disk, new: Vector, pace: F64) -> Bool {
  opaque
  is_ordinary(disk)
    and has_ordinary_top_speed(disk)
    and is_within(new, disk.top_speed)
    and fits(new, 0.14 * pace)
    and fits(limit_speed(disk.velocity, disk.top_speed), 0.14 * pace)
    and fits(limit_speed(disk.velocity, disk.top_speed), 1e9)
}

spec fn Pair.starts_apart(self) -> Bool { @is_measured() and @radii() < norm(@apart()) }

spec fn Pair.is_measured(self) -> Bool {
  1e-9 <= @timing.horizon <= 1e9
    and 3e-9 <= @size <= 1e21
    and is_paced(@a, @new_a, @size / @timing.horizon)
    and is_paced(@b, @new_b, @size / @timing.horizon)
    and fits(@apart(), 2e9)
    and 0.0 <= @radii()
    and 4e-10 <= norm(@apart()) <= 0.13 * @size
    and norm(@apart()) <= 1e10
}

spec fn Pair.is_clear_at(self, time: F64) -> Bool { @is_beyond(@radii(), time) }

spec fn Pair.is_beyond(self, distance: F64, time: F64) -> Bool {
  opaque
  fits(@apart_at(time), @size) and distance <= norm(@apart_at(time)) + 1e-11 * @size
}

proof fn clear_in_either_order(pair: Pair, time: F64) {
  require pair.starts_apart(), pair.swapped().starts_apart(), 0.0 <= time <= pair.timing.horizon
  require constraint_from(pair.a, pair.b, pair.timing).permits(pair.new_a)
  require constraint_from(pair.b, pair.a, pair.timing).permits(pair.new_b)
  require pair.is_heedful(), pair.swapped().is_heedful()
  claim 0.0 <= norm(pair.apart_at(time)) <= 2.1 * pair.size
  claim pair.radii() <= norm(pair.apart_at(time)) + 1.2e-11 * pair.size

  Pair { a, b, timing, size, .. } = pair
  one_goes_first(a, b)
  if not reach_bounds(b, timing).overlaps(reach_bounds(a, timing)) {
    bounds_fall_short(a, b, timing, size)
    clear_if_out_of_reach(pair, time)
  } else if goes_first(a, b) {
    clear_in_order(pair, time)
  } else {
    // Both constraints were worked out from b's side.
    clear_in_order(pair.swapped(), time)
  }

  either_side_will_do(pair, time)
}

proof fn one_goes_first(a: Disk, b: Disk) {
  require is_ordinary(a), is_ordinary(b), norm(b.position - a.position) >= 4e-10
  claim goes_first(a, b) != goes_first(b, a)
}

proof fn clear_in_order(pair: Pair, time: F64) {
  require pair.starts_apart(), 0.0 <= time <= pair.timing.horizon
  require constraints_between(pair.a, pair.b, pair.timing).0.permits(pair.new_a)
  require constraints_between(pair.a, pair.b, pair.timing).1.permits(pair.new_b)
  require pair.is_heedful(), pair.bounds_overlap()
  claim pair.is_clear_at(time)

  Pair { a, b, new_a, new_b, timing, size } = pair
  distance = pair.apart().length()
  prove identical(distance, norm(pair.apart()))
  if distance > reach(a, timing) + reach(b, timing) {
    clear_if_out_of_reach(pair, time)
  } else if a.has_right_of_way_over(b) and pair.cart_and_walker_constraints() is not none {
    clear_as_cart_and_walker(pair, time)
  } else {
    (of_a, of_b) = (limit_speed(a.velocity, a.top_speed), limit_speed(b.velocity, b.top_speed))
    joint =
      staying_clear(of_a - of_b, pair.apart() / distance, distance, pair.radii(), timing.horizon)
    staying_clear_separates(of_a - of_b, pair.apart(), pair.radii(), timing.horizon, size)
    shares_add_up(a, b, timing)
    split_adds_up(joint, a, b, of_a, of_b, size / timing.horizon)
    parts_add_up(joint, split(joint, a, b, of_a, of_b), new_a, new_b, size / timing.horizon)
    clear_if_separated(pair, joint, pair.radii(), time)
  }
}

// Two disks that are apart and in reach aren't both obstacles.
proof fn shares_add_up(a: Disk, b: Disk, timing: Timing) {
  require is_ordinary(a), is_ordinary(b), has_ordinary_top_speed(a), has_ordinary_top_speed(b)
  require 1e-9 <= timing.horizon <= 1e9, a.radius + b.radius < reach(a, timing) + reach(b, timing)
  claim are_shares(share_of_effort(a, b), share_of_effort(b, a))

  prove if a.top_speed == 0.0 { reach(a, timing) == a.radius }
  prove if b.top_speed == 0.0 { reach(b, timing) == b.radius }
  prove a.top_speed != 0.0 or b.top_speed != 0.0
}

spec fn are_shares(a: F64, b: F64) -> Bool {
  0.0 <= a <= 1.0 + 1e-15 and 0.0 <= b <= 1.0 + 1e-15 and near(b, 1.0 - a, 1e-14)
}

// Whether two velocities' difference is in a half-plane, but for rounding.
spec fn HalfPlane.is_met_by(self, a: Vector, b: Vector, pace: F64) -> Bool {
  @offset + @normal.dot(b) <= @normal.dot(a) + 1e-12 * pace
}

// Whether the offsets of two disks' half-planes add up to the joint one, but for rounding.
spec fn make_up(parts: (F64, F64), offset: F64, pace: F64) -> Bool {
  parts.0.abs() <= 3.0 * pace
    and parts.1.abs() <= 3.0 * pace
    and offset <= parts.0 + parts.1 + 2e-13 * pace
}

proof fn split_adds_up(joint: HalfPlane, a: Disk, b: Disk, of_a: Vector, of_b: Vector, pace: F64) {
  require 1e-18 <= pace <= 1e31, fits(joint.normal, 1.001), joint.offset.abs() <= 0.5 * pace
  require fits(of_a, 0.14 * pace), fits(of_b, 0.14 * pace)
  require has_ordinary_top_speed(a), has_ordinary_top_speed(b)
  require are_shares(share_of_effort(a, b), share_of_effort(b, a))
  claim make_up(split(joint, a, b, of_a, of_b), joint.offset, pace)

  HalfPlane { normal, offset } = joint
  (share_a, share_b) = (share_of_effort(a, b), share_of_effort(b, a))
  offsets_add_up(offset, shadows(normal, of_a), shadows(normal, of_b), share_a, share_b, pace)
  spare = a.top_speed + b.top_speed - offset
  if spare < 0.0 {
    shortfalls_add_up(offset, a.top_speed, b.top_speed, share_a, share_b, pace)
  } else {
    on_a = own_part(joint, of_a, of_b, share_a)
    on_b = own_part(HalfPlane { ..joint, normal: -normal }, of_b, of_a, share_b)
    the_rest_adds_up(offset, on_a, of_a, a.top_speed, spare, pace)
    the_rest_adds_up(offset, on_b, of_b, b.top_speed, spare, pace)
  }
}

proof fn shortfalls_add_up(
  offset: F64,
  top_a: F64,
  top_b: F64,
  share_a: F64,
  share_b: F64,
  pace: F64,
) {
  spec spare = top_a + top_b - offset

  require 1e-18 <= pace <= 1e31, offset.abs() <= 0.5 * pace, are_shares(share_a, share_b)
  require 0.0 <= top_a <= 1e9, 0.0 <= top_b <= 1e9, spare < 0.0

  claim make_up((top_a - spare * share_a, top_b - spare * share_b), offset, pace)

  prove top_a <= 0.51 * pace and top_b <= 0.51 * pace and spare.abs() <= 0.51 * pace
}

proof fn the_rest_adds_up(
  offset: F64,
  part: HalfPlane,
  present: Vector,
  top_speed: F64,
  spare: F64,
  pace: F64,
) {
  require 1e-18 <= pace <= 1e31, offset.abs() <= 0.5 * pace, part.offset.abs() <= 2.0 * pace
  require 0.0 <= top_speed <= 1e9, 0.0 <= spare <= 1e32
  claim if eased(part, present, top_speed, spare) is some(most) {
    make_up((most, offset - most), offset, pace) and make_up((offset - most, most), offset, pace)
  }

  if eased(part, present, top_speed, spare) is some(most) { difference_adds_up(offset, most, pace) }
}

proof fn difference_adds_up(offset: F64, most: F64, pace: F64) {
  require 1e-18 <= pace <= 1e31, offset.abs() <= 0.5 * pace, most.abs() <= 2.0 * pace
  claim make_up((most, offset - most), offset, pace)
    and make_up((offset - most, most), offset, pace)
}

proof fn parts_add_up(
  joint: HalfPlane,
  parts: (F64, F64),
  new_a: Vector,
  new_b: Vector,
  pace: F64,
) {
  require 1e-18 <= pace <= 1e31, fits(joint.normal, 1.001), joint.offset.abs() <= 0.5 * pace
  require fits(new_a, 0.14 * pace), fits(new_b, 0.14 * pace), make_up(parts, joint.offset, pace)
  require joint.normal.dot(new_a) >= parts.0, (-joint.normal).dot(new_b) >= parts.1
  claim joint.is_met_by(new_a, new_b, pace)

  HalfPlane { normal, offset } = joint
  opposite_shadows(normal, new_a, pace)
  opposite_shadows(normal, new_b, pace)  // b's part is measured against the normal.
  both_do_their_part(offset, parts.0, parts.1, shadows(normal, new_a), shadows(normal, new_b), pace)
}

// A velocity's part along a normal, and along the opposite one.
spec data Shadows { along: F64, against: F64 }

spec fn shadows(normal: Vector, v: Vector) -> Shadows {
  Shadows { along: normal.dot(v), against: (-normal).dot(v) }
}

spec fn Shadows.cancel(self, pace: F64) -> Bool {
  @along.abs() <= 0.3 * pace
    and @against.abs() <= 0.3 * pace
    and near(@against, -@along, 1e-15 * pace)
}

proof fn opposite_shadows(normal: Vector, v: Vector, pace: F64) {
  require 1e-18 <= pace <= 1e31, fits(normal, 1.001), fits(v, 0.14 * pace)
  claim shadows(normal, v).cancel(pace)
}

// The disks' present velocities cancel out of the sum of their offsets.
proof fn offsets_add_up(
  offset: F64,
  a: Shadows,
  b: Shadows,
  share_a: F64,
  share_b: F64,
  pace: F64,
) {
  require 1e-18 <= pace <= 1e31, offset.abs() <= 0.5 * pace
  require a.cancel(pace), b.cancel(pace), are_shares(share_a, share_b)

  spec on_a = blend(a.along, offset + b.along, share_a)
  spec on_b = blend(b.against, offset + a.against, share_b)
  claim on_a.abs() <= 2.0 * pace and on_b.abs() <= 2.0 * pace
  claim offset <= on_a + on_b + 2e-13 * pace

  sum_a = (1.0 - share_a) * a.along + share_a * (offset + b.along)
  sum_b = (1.0 - share_b) * b.against + share_b * (offset + a.against)
  prove offset <= sum_a + sum_b + 1e-13 * pace
  cap_takes_little(a.along, offset + b.along, share_a, pace)
  cap_takes_little(b.against, offset + a.against, share_b, pace)
  still_enough(offset, sum_a, sum_b, on_a, on_b, pace)
}

proof fn cap_takes_little(from: F64, to: F64, share: F64, pace: F64) {
  require 1e-18 <= pace <= 1e31, from.abs() <= pace, to.abs() <= pace, 0.0 <= share <= 1.0 + 1e-15

  spec sum = (1.0 - share) * from + share * to
  claim sum.abs() <= 2.0 * pace and blend(from, to, share).abs() <= 2.0 * pace
  claim sum <= blend(from, to, share) + 2e-14 * pace
}

proof fn still_enough(offset: F64, sum_a: F64, sum_b: F64, on_a: F64, on_b: F64, pace: F64) {
  require 1e-18 <= pace <= 1e31, offset <= sum_a + sum_b + 1e-13 * pace
  require fits(vec2(sum_a, sum_b), 2.0 * pace), fits(vec2(on_a, on_b), 2.0 * pace)
  require sum_a <= on_a + 2e-14 * pace, sum_b <= on_b + 2e-14 * pace
  claim offset <= on_a + on_b + 2e-13 * pace
}

proof fn both_do_their_part(offset: F64, on_a: F64, on_b: F64, a: Shadows, b: Shadows, pace: F64) {
  require 1e-18 <= pace <= 1e31, offset.abs() <= 0.5 * pace, a.cancel(pace), b.cancel(pace)
  require on_a.abs() <= 3.0 * pace, on_b.abs() <= 3.0 * pace
  require offset <= on_a + on_b + 2e-13 * pace, a.along >= on_a, b.against >= on_b
  claim offset + b.along <= a.along + 1e-12 * pace
}

// Out of reach, the disks are separated by the half-plane of all that their top speeds allow.
proof fn clear_if_out_of_reach(pair: Pair, time: F64) {
  require pair.is_measured(), 0.0 <= time <= pair.timing.horizon
  require reach(pair.a, pair.timing) + reach(pair.b, pair.timing)
    <= norm(pair.apart()) + 1e-13 * pair.size
  claim pair.is_clear_at(time)

  Pair { a, b, new_a, new_b, timing, size } = pair
  distance = pair.apart().length()
  away = -(pair.apart() / distance)
  joint = HalfPlane { normal: away, offset: -(a.top_speed + b.top_speed) }
  facing_away(pair.apart())
  charge_falls_short(a, b, timing, away.dot(pair.apart()), distance, size)
  within_top_speed(away, new_a, a.top_speed)
  within_top_speed(away, new_b, b.top_speed)
  charge_is_fastest(
    away.dot(new_a),
    away.dot(new_b),
    a.top_speed,
    b.top_speed,
    size / timing.horizon,
  )
  clear_if_separated(pair, joint, pair.radii(), time)
}

proof fn facing_away(apart: Vector) {
  spec distance = apart.length()
  spec away = -(apart / distance)

  require fits(apart, 2e9), 4e-10 <= distance <= 1e10

  claim is_unit(away, 5e-15) and near(away.dot(apart), -distance, 1e-13 * distance)

  geometry.direction_is_right(apart)
}

proof fn charge_falls_short(
  a: Disk,
  b: Disk,
  timing: Timing,
  shadow: F64,
  distance: F64,
  size: F64,
) {
  require 0.0 <= a.radius <= 1e9,
    0.0 <= b.radius <= 1e9,
    0.0 <= a.top_speed <= 1e9,
    0.0 <= b.top_speed <= 1e9
  require 1e-9 <= timing.horizon <= 1e9, 3e-9 <= size <= 1e21, 4e-10 <= distance <= 0.13 * size
  require reach(a, timing) + reach(b, timing) <= distance + 1e-13 * size
  require near(shadow, -distance, 1e-13 * distance)

  spec offset = -(a.top_speed + b.top_speed)
  claim a.top_speed + b.top_speed <= 0.14 * (size / timing.horizon)
  claim offset.abs() <= 0.5 * (size / timing.horizon)
  claim a.radius + b.radius <= size and (a.radius + b.radius) + shadow <= 1e-12 * size
  claim (a.radius + b.radius) + shadow <= offset * timing.horizon + 1e-12 * size

  charge_is_short(
    a.radius + b.radius,
    a.top_speed + b.top_speed,
    timing.horizon,
    reach(a, timing) + reach(b, timing),
    shadow,
    distance,
    size,
  )
}

proof fn charge_is_short(
  radii: F64,
  speeds: F64,
  horizon: F64,
  reaches: F64,
  shadow: F64,
  distance: F64,
  size: F64,
) {
  require 0.0 <= radii <= 2e9, 0.0 <= speeds <= 2e9, 1e-9 <= horizon <= 1e9
  require 3e-9 <= size <= 1e21,
    4e-10 <= distance <= 0.13 * size,
    0.0 <= reaches <= distance + 1e-13 * size
  require radii + speeds * horizon <= reaches * (1.0 + 1e-14) + 1e-30
  require near(shadow, -distance, 1e-13 * distance)
  claim speeds <= 0.14 * (size / horizon) and (-speeds).abs() <= 0.5 * (size / horizon)
  claim radii <= size and radii + shadow <= 1e-12 * size
  claim radii + shadow <= (-speeds) * horizon + 1e-12 * size

  prove radii + speeds * horizon <= distance + 2e-13 * size
  prove speeds * horizon <= 0.135 * size
}

pub proof fn within_top_speed(axis: Vector, v: Vector, top_speed: F64) {
  require is_unit(axis, 5e-15),
    is_within(v, top_speed),
    top_speed == 0.0 or 1e-9 <= top_speed <= 1e9
  claim axis.dot(v).abs() <= top_speed * (1.0 + 3e-12)

  within_fits(v, top_speed)
  if top_speed == 0.0 {
    no_shadow(axis, v, top_speed)
  } else {
    shadow_within(axis, v, top_speed)
    shadow_within(-axis, v, top_speed)
    opposite_shadows(axis, v, 8.0 * top_speed)
    both_are_short(shadows(axis, v), top_speed)
  }
}

proof fn no_shadow(axis: Vector, v: Vector, limit: F64) {
  require limit == 0.0, fits(axis, 1.001), fits(v, limit)
  claim axis.dot(v).abs() <= limit * (1.0 + 3e-12)
}

proof fn within_fits(v: Vector, limit: F64) {
  require 0.0 <= limit <= 1e9, is_within(v, limit)
  claim fits(v, limit)
}

proof fn shadow_within(axis: Vector, v: Vector, limit: F64) {
  require is_unit(axis, 5e-14), 1e-9 <= limit <= 1e9, fits(v, limit), v.length() <= limit
  claim axis.dot(v) <= limit + 2.5e-12 * limit

  geometry.shadow_is_shorter(v, axis, limit)
}

proof fn both_are_short(both: Shadows, limit: F64) {
  require 1e-9 <= limit <= 1e9, both.cancel(8.0 * limit)
  require both.along <= limit + 2.5e-12 * limit, both.against <= limit + 2.5e-12 * limit
  claim both.along.abs() <= limit * (1.0 + 3e-12)
}

proof fn charge_is_fastest(a: F64, b: F64, top_a: F64, top_b: F64, pace: F64) {
  require 1e-18 <= pace <= 1e31,
    0.0 <= top_a <= 1e9,
    0.0 <= top_b <= 1e9,
    top_a + top_b <= 0.14 * pace
  require a.abs() <= top_a * (1.0 + 3e-12), b.abs() <= top_b * (1.0 + 3e-12)
  claim -(top_a + top_b) + b <= a + 1e-12 * pace
}

proof fn bounds_fall_short(a: Disk, b: Disk, timing: Timing, size: F64) {
  spec distance = norm(b.position - a.position)

  require is_ordinary(a), is_ordinary(b), has_ordinary_top_speed(a), has_ordinary_top_speed(b)
  require 1e-9 <= timing.horizon <= 1e9, 3e-9 <= size <= 1e21, 4e-10 <= distance <= 0.13 * size
  require not reach_bounds(b, timing).overlaps(reach_bounds(a, timing))

  claim reach(a, timing) + reach(b, timing) <= distance + 1e-13 * size

  geometry.length_bounds(b.position - a.position, 1e-28)
  apart_on_an_axis(a.position.x, b.position.x, reach(a, timing), reach(b, timing), distance, size)
  apart_on_an_axis(a.position.y, b.position.y, reach(a, timing), reach(b, timing), distance, size)
}

proof fn apart_on_an_axis(a: F64, b: F64, reach_a: F64, reach_b: F64, distance: F64, size: F64) {
  require a.abs() <= 1e9, b.abs() <= 1e9, 0.0 <= reach_a <= 1e19, 0.0 <= reach_b <= 1e19
  require 3e-9 <= size <= 1e21,
    4e-10 <= distance <= 0.13 * size,
    (b - a).abs() <= distance * (1.0 + 2e-13)
  claim if a + reach_a < b - reach_b or b + reach_b < a - reach_a {
    reach_a + reach_b <= distance + 1e-13 * size
  }

  if a + reach_a < b - reach_b or b + reach_b < a - reach_a {
    prove b - reach_b == b + (-reach_b) and a - reach_a == a + (-reach_a)
    rounding_keeps_order(a, b, reach_a, reach_b)
  }
}

// Rounding never swaps two sums, so this holds however far from the origin they are.
proof fn rounding_keeps_order(a: F64, b: F64, reach_a: F64, reach_b: F64) {
  require a.abs() <= 1e9, b.abs() <= 1e9, 0.0 <= reach_a <= 1e19, 0.0 <= reach_b <= 1e19
  require a + reach_a < b + (-reach_b) or b + reach_b < a + (-reach_a)
  claim (b - a).abs() >= (reach_a + reach_b) * (1.0 - 1e-14) - 1e-30 by { cases b - a >= 0.0 }
}

// Their distance along the normal changes steadily, so it's least now or at the horizon. Their
// whole distance is at least that.
proof fn clear_if_separated(pair: Pair, joint: HalfPlane, clearance: F64, time: F64) {
  require pair.is_measured(), 0.0 <= time <= pair.timing.horizon, 0.0 <= clearance <= pair.size
  require joint.separates(pair.apart(), clearance, pair.timing.horizon, pair.size)
  require joint.is_met_by(pair.new_a, pair.new_b, pair.size / pair.timing.horizon)
  claim pair.is_beyond(clearance, time)

  Pair { new_a, new_b, timing, size, .. } = pair
  HalfPlane { normal, offset } = joint
  (now, later) = (pair.apart(), pair.apart_at(time))
  geometry.fits_its_length(now, 0.13 * size)
  opposite_shadows(normal, new_a, size / timing.horizon)
  opposite_shadows(normal, new_b, size / timing.horizon)
  opposite_shadows(normal, now, size)
  gained = (normal.dot(new_a) - normal.dot(new_b)) * time
  gains_enough(offset, normal.dot(new_a), normal.dot(new_b), time, timing.horizon, size)
  step_along(normal, new_a, new_b, time, timing.horizon, size)
  shadow_later(normal, now, (new_a - new_b) * time, size)
  geometry.norm_bounds(later, size)
  geometry.shadow_is_shorter(-later, normal, size)
  geometry.smaller_norm(-later, later, size)
  clear_along(
    clearance,
    normal.dot(now),
    offset * timing.horizon,
    gained,
    normal.dot((new_a - new_b) * time),
    (-later).dot(normal),
    size,
  )
  clear_in_length(clearance, (-later).dot(normal), norm(-later), norm(later), size)
}

proof fn gains_enough(offset: F64, a: F64, b: F64, time: F64, horizon: F64, size: F64) {
  spec pace = size / horizon

  require 1e-9 <= horizon <= 1e9, 3e-9 <= size <= 1e21, 0.0 <= time <= horizon
  require offset.abs() <= 0.5 * pace, a.abs() <= 0.3 * pace, b.abs() <= 0.3 * pace
  require offset + b <= a + 1e-12 * pace

  claim (offset * horizon).abs() <= size and ((a - b) * time).abs() <= size
  claim min(offset * horizon, 0.0) <= (a - b) * time + 2e-12 * size

  worst_at_an_end(offset, a - b, time, horizon, size)
}

pub proof fn worst_at_an_end(offset: F64, speed: F64, time: F64, horizon: F64, size: F64) {
  spec pace = size / horizon

  require 1e-9 <= horizon <= 1e9, 3e-9 <= size <= 1e21, 0.0 <= time <= horizon
  require offset.abs() <= 0.5 * pace, speed.abs() <= 0.7 * pace, offset <= speed + 1.5e-12 * pace

  claim (offset * horizon).abs() <= size and (speed * time).abs() <= size
  claim min(offset * horizon, 0.0) <= speed * time + 2e-12 * size
}

proof fn step_along(normal: Vector, a: Vector, b: Vector, time: F64, horizon: F64, size: F64) {
  spec pace = size / horizon

  require 1e-9 <= horizon <= 1e9, 3e-9 <= size <= 1e21, 0.0 <= time <= horizon
  require fits(normal, 1.001), fits(a, 0.14 * pace), fits(b, 0.14 * pace)

  claim fits((a - b) * time, 0.3 * size)
  claim near(normal.dot((a - b) * time), (normal.dot(a) - normal.dot(b)) * time, 1e-13 * size)
}

proof fn shadow_later(normal: Vector, apart: Vector, step: Vector, size: F64) {
  require 3e-9 <= size <= 1e21,
    fits(normal, 1.001),
    fits(apart, 0.14 * size),
    fits(step, 0.3 * size)

  spec shadow = (-(apart - step)).dot(normal)
  claim fits(apart - step, size) and normal.dot(step).abs() <= size and shadow.abs() <= size
  claim normal.dot(step) <= shadow + normal.dot(apart) + 1e-13 * size
}

proof fn clear_along(
  radii: F64,
  now: F64,
  needed: F64,
  gained: F64,
  moved: F64,
  later: F64,
  size: F64,
) {
  require 3e-9 <= size <= 1e21, 0.0 <= radii <= size, now.abs() <= size, needed.abs() <= size
  require gained.abs() <= size, moved.abs() <= size, later.abs() <= size
  require radii + now <= 1e-12 * size, radii + now <= needed + 1e-12 * size
  require min(needed, 0.0) <= gained + 2e-12 * size, gained <= moved + 1e-13 * size
  require moved <= later + now + 1e-13 * size
  claim radii <= later + 4e-12 * size
}

proof fn clear_in_length(radii: F64, shadow: F64, reversed: F64, length: F64, size: F64) {
  require 3e-9 <= size <= 1e21,
    shadow.abs() <= size,
    0.0 <= reversed <= 2.1 * size,
    0.0 <= length <= 2.1 * size
  require radii <= shadow + 4e-12 * size,
    shadow <= reversed + 2e-12 * size,
    reversed <= length + 1e-12 * size
  claim radii <= length + 1e-11 * size
}

// The prover doesn't know that rounding is symmetric, so swapping the disks costs a little too.
proof fn either_side_will_do(pair: Pair, time: F64) {
  require pair.starts_apart(), 0.0 <= time <= pair.timing.horizon
  require pair.is_clear_at(time) or pair.swapped().is_clear_at(time)
  claim 0.0 <= norm(pair.apart_at(time)) <= 2.1 * pair.size
  claim pair.radii() <= norm(pair.apart_at(time)) + 1.2e-11 * pair.size

  Pair { a, b, new_a, new_b, timing, size } = pair
  geometry.fits_its_length(pair.apart(), 0.13 * size)
  reversed_on_an_axis(a.position.x, b.position.x, new_a.x, new_b.x, time, timing.horizon, size)
  reversed_on_an_axis(a.position.y, b.position.y, new_a.y, new_b.y, time, timing.horizon, size)
  geometry.smaller_norm(pair.swapped().apart_at(time), pair.apart_at(time), size)
  same_radii(pair)
  either_length(pair.radii(), norm(pair.apart_at(time)), norm(pair.swapped().apart_at(time)), size)
}

proof fn same_radii(pair: Pair) {
  require is_ordinary(pair.a), is_ordinary(pair.b)
  claim pair.swapped().radii() <= pair.radii() and pair.radii() <= pair.swapped().radii()
}

proof fn either_length(radii: F64, length: F64, reversed: F64, size: F64) {
  require 3e-9 <= size <= 1e21,
    0.0 <= length <= 2.1 * size,
    0.0 <= reversed <= length + 1e-12 * size
  require radii <= length + 1e-11 * size or radii <= reversed + 1e-11 * size
  claim radii <= length + 1.2e-11 * size
}

proof fn reversed_on_an_axis(
  a: F64,
  b: F64,
  speed_a: F64,
  speed_b: F64,
  time: F64,
  horizon: F64,
  size: F64,
) {
  require 1e-9 <= horizon <= 1e9, 3e-9 <= size <= 1e21, 0.0 <= time <= horizon
  require a.abs() <= 1e9, b.abs() <= 1e9, (b - a).abs() <= 0.14 * size
  require speed_a.abs() <= 0.14 * (size / horizon), speed_b.abs() <= 0.14 * (size / horizon)

  spec forth = (b - a) - (speed_a - speed_b) * time
  spec back = (a - b) - (speed_b - speed_a) * time
  claim forth.abs() <= size and back.abs() <= size and back.abs() <= forth.abs() + 1e-13 * size

  reversed_difference(a, b, size)
  reversed_step(speed_a, speed_b, time, horizon, size)
  reversed_sum(
    Shadows { along: b - a, against: a - b },
    Shadows { along: (speed_a - speed_b) * time, against: (speed_b - speed_a) * time },
    size,
  )
}

proof fn reversed_difference(a: F64, b: F64, size: F64) {
  require 3e-9 <= size <= 1e21, a.abs() <= 1e9, b.abs() <= 1e9, (b - a).abs() <= 0.14 * size
  claim Shadows { along: b - a, against: a - b }.cancel(size)
}

proof fn reversed_step(a: F64, b: F64, time: F64, horizon: F64, size: F64) {
  require 1e-9 <= horizon <= 1e9, 3e-9 <= size <= 1e21, 0.0 <= time <= horizon
  require a.abs() <= 0.14 * (size / horizon), b.abs() <= 0.14 * (size / horizon)
  claim Shadows { along: (a - b) * time, against: (b - a) * time }.cancel(size)
}

proof fn reversed_sum(a: Shadows, b: Shadows, size: F64) {
  require 3e-9 <= size <= 1e21, a.cancel(size), b.cancel(size)

  spec forth = a.along - b.along
  spec back = a.against - b.against
  claim forth.abs() <= size and back.abs() <= size and back.abs() <= forth.abs() + 1e-13 * size
}

// The tolerance in `stay_apart` is large enough to measure every error against, from either side.
proof fn sweep_covers(pair: Pair) {
  spec whole = sweep(pair.a, pair.b, pair.new_a, pair.new_b, pair.timing.horizon)

  require are_ordinary(pair.a, pair.b),
    has_ordinary_top_speed(pair.a),
    has_ordinary_top_speed(pair.b)
  require is_within(pair.new_a, pair.a.top_speed), is_within(pair.new_b, pair.b.top_speed)
  require 1e-9 <= pair.timing.horizon <= 1e9, identical(pair.size, 8.0 * whole)

  spec has_a_gap = not (pair.apart().length() - pair.radii() <= 1e-10 * whole)

  require has_a_gap or pair.apart().length() >= 1e-9

  claim 4e-10 <= whole <= 1e20 and pair.is_measured()
  claim if has_a_gap { pair.starts_apart() and pair.swapped().starts_apart() }

  Pair { a, b, new_a, new_b, timing, size } = pair
  geometry.length_within_sum(pair.apart(), 2e9, 2e9)
  geometry.length_within_sum(a.velocity, 1e9, 1e9)
  geometry.length_within_sum(b.velocity, 1e9, 1e9)
  geometry.length_within_sum(new_a, 1e9, 1e9)
  geometry.length_within_sum(new_b, 1e9, 1e9)
  speeds = a.velocity.length() + b.velocity.length() + new_a.length() + new_b.length()
  sum_of_four(a.velocity.length(), b.velocity.length(), new_a.length(), new_b.length())
  sweep_in_numbers(pair.apart().length(), pair.radii(), speeds, timing.horizon)
  paced_by(a, new_a, speeds, size / timing.horizon)
  paced_by(b, new_b, speeds, size / timing.horizon)
  measured_by(pair, whole)
  if has_a_gap { apart_both_ways(pair, whole) }
}

proof fn measured_by(pair: Pair, whole: F64) {
  spec pace = pair.size / pair.timing.horizon

  require is_ordinary(pair.a), is_ordinary(pair.b), 1e-9 <= pair.timing.horizon <= 1e9
  require is_paced(pair.a, pair.new_a, pace), is_paced(pair.b, pair.new_b, pace)
  require 4.9e-10 <= norm(pair.apart()) <= whole <= 1e20, identical(pair.size, 8.0 * whole)

  claim pair.is_measured()

  prove 3e-9 <= 8.0 * whole <= 1e21 and whole <= 0.13 * (8.0 * whole)
  geometry.norm_bounds(pair.apart(), 2e9)
}

proof fn apart_both_ways(pair: Pair, whole: F64) {
  spec pace = pair.size / pair.timing.horizon

  require is_ordinary(pair.a), is_ordinary(pair.b), 1e-9 <= pair.timing.horizon <= 1e9
  require is_paced(pair.a, pair.new_a, pace), is_paced(pair.b, pair.new_b, pace)
  require 4.9e-10 <= norm(pair.apart()) <= whole <= 1e20, identical(pair.size, 8.0 * whole)
  require norm(pair.apart()) - pair.radii() > 1e-10 * whole

  claim pair.starts_apart()
  claim pair.swapped().starts_apart()

  prove 3e-9 <= 8.0 * whole <= 1e21 and whole <= 0.13 * (8.0 * whole)
  geometry.norm_bounds(pair.apart(), 2e9)
  geometry.norm_bounds(pair.swapped().apart(), 2e9)
  same_radii(pair)
  same_distance_back(pair.a.position, pair.b.position, 8.0 * whole)
  still_apart(norm(pair.apart()), norm(pair.swapped().apart()), pair.radii(), whole)
}

proof fn sum_of_four(a: F64, b: F64, c: F64, d: F64) {
  require 0.0 <= a <= 3e9, 0.0 <= b <= 3e9, 0.0 <= c <= 3e9, 0.0 <= d <= 3e9

  spec sum = a + b + c + d
  claim a <= sum and b <= sum and c <= sum and d <= sum <= 2e10
}

proof fn sweep_in_numbers(distance: F64, radii: F64, speeds: F64, horizon: F64) {
  spec whole = distance + speeds * horizon

  require 0.0 <= distance <= 5e9, 0.0 <= radii <= 2e9, 0.0 <= speeds <= 2e10, 1e-9 <= horizon <= 1e9
  require distance + radii >= 1e-9, distance >= 1e-9 or not (distance - radii <= 1e-10 * whole)

  claim 4.9e-10 <= distance <= whole <= 1e20
  claim distance - radii <= 1e-10 * whole or distance - radii > 1e-10 * whole
  claim speeds <= 0.13 * (8.0 * whole / horizon)
}

proof fn paced_by(disk: Disk, new: Vector, speeds: F64, pace: F64) {
  require is_ordinary(disk), has_ordinary_top_speed(disk), is_within(new, disk.top_speed)
  require 1e-18 <= pace <= 1e31, 0.0 <= speeds <= 2e10, speeds <= 0.13 * pace
  require disk.velocity.length() <= speeds, new.length() <= speeds
  claim is_paced(disk, new, pace)

  limit = max(speeds, 1e-25)
  prove limit <= 1.01 * limit <= 0.14 * pace
  geometry.fits_its_length(new, limit)
  geometry.fits_its_length(disk.velocity, limit)
  slowed = limit_speed(disk.velocity, disk.top_speed)
  within_fits(slowed, disk.top_speed)
  prove is_within(disk.velocity, disk.top_speed) or disk.top_speed <= 1.01 * limit
}

proof fn same_distance_back(a: Vector, b: Vector, size: F64) {
  require 3e-9 <= size <= 1e21, fits(a, 1e9), fits(b, 1e9), norm(b - a) <= 0.13 * size
  claim near(norm(a - b), norm(b - a), 1e-12 * size)

  geometry.fits_its_length(b - a, 0.13 * size)
  reversed_difference(a.x, b.x, size)
  reversed_difference(a.y, b.y, size)
  opposite_norms(b - a, a - b, size)
}

proof fn opposite_norms(a: Vector, b: Vector, size: F64) {
  require 3e-9 <= size <= 1e21
  require Shadows { along: a.x, against: b.x }.cancel(size),
    Shadows { along: a.y, against: b.y }.cancel(size)
  claim near(norm(b), norm(a), 1e-12 * size)

  geometry.smaller_norm(a, b, size)
  geometry.smaller_norm(b, a, size)
}

proof fn still_apart(distance: F64, back: F64, radii: F64, whole: F64) {
  require 4.9e-10 <= distance <= whole <= 1e20, 0.0 <= radii <= 2e9, 0.0 <= back <= 1e10
  require distance - radii > 1e-10 * whole, near(back, distance, 1e-12 * (8.0 * whole))
  claim radii < distance <= 0.13 * (8.0 * whole)
  claim radii < back and 4e-10 <= back <= 0.13 * (8.0 * whole)
}

proof fn gap_from_distance(distance: F64, radii: F64, whole: F64) {
  require 4e-10 <= whole <= 1e20, 0.0 <= distance <= 2.1 * (8.0 * whole)
  require 0.0 <= radii <= distance + 1.2e-11 * (8.0 * whole)
  claim distance - radii >= -(1e-10 * whole)
}
