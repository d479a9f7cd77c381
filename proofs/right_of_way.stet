// A pair stays apart when `a` has right of way over `b`. Either `a` makes up what `b` can't manage,
// or it moves as `b` expects, or it dodges. Each way, they meet a half-plane that separates them.

part of constraints

import ../dodging { Outlook, dodge, graze, is_expected, keeps_clear, way_to_miss, would_hit }
import ../rules { has_dodged, is_walker_in_reach }

spec fn Pair.is_heedful(self) -> Bool {
  not @a.has_right_of_way_over(@b) or has_dodged(@a, @new_a, @b, @new_b, @timing)
}

spec fn Pair.bounds_overlap(self) -> Bool {
  reach_bounds(@b, @timing).overlaps(reach_bounds(@a, @timing))
}

spec fn Pair.cart_and_walker_constraints(self) -> (Constraint, Constraint)? {
  distance = @apart().length()
  cart_and_walker_constraints(@a, @b, @apart() / distance, distance, @timing)
}

spec fn Pair.joint(self, of_a: Vector, of_b: Vector) -> HalfPlane {
  distance = @apart().length()
  staying_clear(of_a - of_b, @apart() / distance, distance, @radii(), @timing.horizon)
}

proof fn joint_separates(pair: Pair, of_a: Vector, of_b: Vector) {
  require pair.starts_apart(), is_within(of_a, pair.a.top_speed), is_within(of_b, pair.b.top_speed)
  claim pair.joint(of_a, of_b).separates(pair.apart(), pair.radii(), pair.timing.horizon, pair.size)

  prove identical(pair.apart().length(), norm(pair.apart()))

  within_fits(of_a, pair.a.top_speed)
  within_fits(of_b, pair.b.top_speed)
  staying_clear_separates(of_a - of_b, pair.apart(), pair.radii(), pair.timing.horizon, pair.size)
}

proof fn clear_as_cart_and_walker(pair: Pair, time: F64) {
  require pair.starts_apart(), 0.0 <= time <= pair.timing.horizon
  require pair.a.has_right_of_way_over(pair.b), pair.is_heedful(), pair.bounds_overlap()
  require not (pair.apart().length() > reach(pair.a, pair.timing) + reach(pair.b, pair.timing))
  require pair.cart_and_walker_constraints() is some(both)
    and identical(both, constraints_between(pair.a, pair.b, pair.timing))
    and both.0.permits(pair.new_a)
    and both.1.permits(pair.new_b)

  claim pair.is_clear_at(time)

  Pair { a, b, new_a, new_b, timing, size } = pair
  prove identical(pair.apart().length(), norm(pair.apart()))
  (of_a, of_b) = (limit_speed(a.preferred, a.top_speed), limit_speed(b.velocity, b.top_speed))
  joint = pair.joint(of_a, of_b)
  joint_separates(pair, of_a, of_b)
  on_b = whole_part(HalfPlane { ..joint, normal: -joint.normal }, of_a)
  spare = a.top_speed + b.top_speed - joint.offset
  if eased(on_b, of_b, b.top_speed, spare) is some(most) {
    most_is_not_negative(a.top_speed, b.top_speed, joint.offset, size / timing.horizon)
    the_rest_meets_it(joint, most, new_a, new_b, size / timing.horizon)
    clear_if_separated(pair, joint, pair.radii(), time)
  } else if new_a == of_a {
    expected_velocity_meets_it(joint, of_a, new_a, new_b, size / timing.horizon)
    clear_if_separated(pair, joint, pair.radii(), time)
  } else {
    in_reach(pair)
    clear_by_dodging(pair, time)
  }
}

proof fn most_is_not_negative(top_a: F64, top_b: F64, offset: F64, pace: F64) {
  require 0.0 <= top_a <= 1e9, top_b == 0.0 or 1e-9 <= top_b <= 1e9
  require 1e-18 <= pace <= 1e31, offset.abs() <= 0.5 * pace
  claim top_b - min(hair * top_b, (top_a + top_b - offset) / 2.0) >= 0.0
}

proof fn the_rest_meets_it(joint: HalfPlane, most: F64, new_a: Vector, new_b: Vector, pace: F64) {
  require 1e-18 <= pace <= 1e31, fits(joint.normal, 1.001), joint.offset.abs() <= 0.5 * pace
  require fits(new_a, 0.14 * pace), fits(new_b, 0.14 * pace)
  require joint.normal.dot(new_a) >= joint.offset - most, (-joint.normal).dot(new_b) >= most >= 0.0
  claim joint.is_met_by(new_a, new_b, pace)
}

proof fn expected_velocity_meets_it(
  joint: HalfPlane,
  of_a: Vector,
  new_a: Vector,
  new_b: Vector,
  pace: F64,
) {
  require 1e-18 <= pace <= 1e31, fits(joint.normal, 1.001), joint.offset.abs() <= 0.5 * pace
  require fits(new_a, 0.14 * pace), fits(new_b, 0.14 * pace), new_a == of_a
  require whole_part(HalfPlane { ..joint, normal: -joint.normal }, of_a).permits(new_b)
  claim joint.is_met_by(new_a, new_b, pace)

  opposite_shadows(joint.normal, new_a, pace)
  opposite_shadows(joint.normal, new_b, pace)
  prove (-joint.normal).dot(of_a) == (-joint.normal).dot(new_a)
  expected = Shadows { along: joint.normal.dot(new_a), against: (-joint.normal).dot(of_a) }
  one_does_it_all(joint.offset, expected, shadows(joint.normal, new_b), pace)
}

proof fn one_does_it_all(offset: F64, a: Shadows, b: Shadows, pace: F64) {
  require 1e-18 <= pace <= 1e31, offset.abs() <= 0.5 * pace, a.cancel(pace), b.cancel(pace)
  require b.against >= offset + a.against
  claim offset + b.along <= a.along + 1e-12 * pace
}

// A disk that has dodged comes no nearer than it may, whatever the other one does.
pub proof fn dodging_is_safe(a: Disk, b: Disk, new_a: Vector, new_b: Vector, timing: Timing) {
  require is_ordinary(a), is_ordinary(b), has_ordinary_top_speed(a), has_ordinary_top_speed(b)
  require 1e-9 <= timing.horizon <= 1e9, (b.position - a.position).length() >= 1e-9
  require is_within(new_a, a.top_speed), is_within(new_b, b.top_speed)
  require a.has_right_of_way_over(b), has_dodged(a, new_a, b, new_b, timing)
  claim go_no_deeper(a, b, new_a, new_b, timing.horizon)

  whole = sweep(a, b, new_a, new_b, timing.horizon)
  pair = Pair { a, b, new_a, new_b, timing, size: 8.0 * whole }
  sweep_covers(pair)
  prove every time: F64 {
    if 0.0 <= time <= timing.horizon {
      min(pair.apart().length(), pair.radii()) <= pair.apart_at(time).length() + 1e-10 * whole
    }
  } by {
    no_deeper_at(pair, time)
    beyond_in_lengths(pair, whole, time)
  }
}

// How near two disks' centers may come, which is no nearer than they are if they touch.
spec fn Pair.clearance(self) -> F64 {
  if @apart().length() > @radii() { @radii() } else { @apart().length() }
}

proof fn no_deeper_at(pair: Pair, time: F64) {
  require pair.is_measured(), 0.0 <= time <= pair.timing.horizon
  require pair.a.has_right_of_way_over(pair.b), pair.is_heedful()
  claim pair.is_clear_at(time) or pair.is_beyond(pair.clearance(), time)

  Pair { a, b, new_a, new_b, timing, size } = pair
  prove identical(pair.apart().length(), norm(pair.apart()))
  if not pair.bounds_overlap() {
    bounds_fall_short(a, b, timing, size)
    clear_if_out_of_reach(pair, time)  // Bounds that don't overlap are out of reach too.
  } else if pair.apart().length() > reach(a, timing) + reach(b, timing) {
    clear_if_out_of_reach(pair, time)
  } else {
    in_reach(pair)
    if is_expected(a, new_a, b, timing) and keeps_clear(b, new_b, a, timing) {
      clear_in_order(pair, time)
    } else {
      clear_by_dodging(pair, time)
    }
  }
}

proof fn in_reach(pair: Pair) {
  spec (a, b, timing) = (pair.a, pair.b, pair.timing)

  require a.has_right_of_way_over(b), pair.bounds_overlap(), pair.apart().length() >= 4e-10
  require not (pair.apart().length() > reach(a, timing) + reach(b, timing))

  claim identical(constraint_from(a, b, timing), constraints_between(a, b, timing).0)
  claim identical(constraint_from(b, a, timing), constraints_between(a, b, timing).1)
  claim is_walker_in_reach(b, a, timing) and constraints_between(a, b, timing).0 is not :same_center
}

proof fn beyond_in_lengths(pair: Pair, whole: F64, time: F64) {
  require pair.is_measured(), 4e-10 <= whole <= 1e20, identical(pair.size, 8.0 * whole)
  require pair.is_clear_at(time) or pair.is_beyond(pair.clearance(), time)
  claim min(pair.apart().length(), pair.radii()) <= pair.apart_at(time).length() + 1e-10 * whole

  prove identical(pair.apart().length(), norm(pair.apart()))
  prove identical(pair.apart_at(time).length(), norm(pair.apart_at(time)))

  geometry.norm_bounds(pair.apart_at(time), pair.size)
  tolerance_covers(norm(pair.apart_at(time)), whole)
}

proof fn tolerance_covers(distance: F64, whole: F64) {
  require 4e-10 <= whole <= 1e20, 0.0 <= distance <= 2.1 * (8.0 * whole)
  claim distance + 1e-11 * (8.0 * whole) <= distance + 1e-10 * whole
}

proof fn clear_by_dodging(pair: Pair, time: F64) {
  spec (a, b, timing) = (pair.a, pair.b, pair.timing)

  require pair.is_measured(), 0.0 <= time <= timing.horizon
  require is_walker_in_reach(b, a, timing), has_dodged(a, pair.new_a, b, pair.new_b, timing)
  require not (is_expected(a, pair.new_a, b, timing) and keeps_clear(b, pair.new_b, a, timing))

  claim pair.is_beyond(pair.clearance(), time)

  if would_hit(a, pair.new_a, b, pair.new_b, timing) {
    prove every outlook: Outlook {
      if dodge(a, outlook, b, pair.new_b, timing).permits(pair.new_a) {
        pair.is_beyond(pair.clearance(), time)
      }
    } by {
      // Whichever velocity a dodge was worked out from, its half-plane separates the pair.
      outlook_is_within(outlook, a)
      clear_by_itself(pair, outlook.velocity_of(a), head_on_lean, time)
    }
  } else {
    clear_by_itself(pair, pair.new_a, 0.0, time)
  }
}

proof fn outlook_is_within(outlook: Outlook, disk: Disk) {
  require disk.top_speed >= 0.0
  claim is_within(outlook.velocity_of(disk), disk.top_speed)

  speed.stopping_is_within(disk.top_speed)
}

proof fn clear_by_itself(pair: Pair, from: Vector, lean: F64, time: F64) {
  spec plane = way_to_miss(pair.a, from, pair.b, pair.new_b, pair.timing, lean)
  spec (distance, horizon) = (pair.apart().length(), pair.timing.horizon)

  require pair.is_measured(), 0.0 <= time <= horizon, is_within(from, pair.a.top_speed)
  require lean == 0.0 or identical(lean, head_on_lean)
  require plane.permits(pair.new_a)
    or not (plane.violation(pair.new_a) > graze * (distance / horizon))

  claim pair.is_beyond(pair.clearance(), time)

  Pair { a, b, new_a, new_b, size, .. } = pair
  prove identical(distance, norm(pair.apart()))
  toward = pair.apart() / distance
  if distance > pair.radii() {
    joint = staying_clear(from - new_b, toward, distance, pair.radii(), horizon, lean)
    within_fits(from, a.top_speed)
    within_fits(new_b, b.top_speed)
    geometry.direction_is_right(pair.apart())
    either_way_separates(
      from - new_b,
      pair.apart(),
      toward,
      distance,
      pair.radii(),
      horizon,
      size,
      lean,
    )
    whole_part_meets_it(joint, new_a, new_b, distance, horizon, size)
    clear_if_separated(pair, joint, pair.radii(), time)
  } else {
    joint = HalfPlane { normal: -toward, offset: 0.0 }
    going_no_deeper_separates(pair.apart(), horizon, size)
    whole_part_meets_it(joint, new_a, new_b, distance, horizon, size)
    clear_if_separated(pair, joint, distance, time)
  }
}

proof fn going_no_deeper_separates(apart: Vector, horizon: F64, size: F64) {
  spec distance = apart.length()

  require fits(apart, 2e9), 4e-10 <= distance <= 0.13 * size, distance <= 1e10
  require 1e-9 <= horizon <= 1e9, 3e-9 <= size <= 1e21

  claim HalfPlane { normal: -(apart / distance), offset: 0.0 }.separates(
    apart, distance, horizon, size,
  )

  facing_away(apart)
}

proof fn whole_part_meets_it(
  joint: HalfPlane,
  new_a: Vector,
  new_b: Vector,
  distance: F64,
  horizon: F64,
  size: F64,
) {
  spec (pace, plane) = (size / horizon, whole_part(joint, new_b))

  require 1e-9 <= horizon <= 1e9, 3e-9 <= size <= 1e21, 4e-10 <= distance <= 0.13 * size
  require fits(joint.normal, 1.001), joint.offset.abs() <= 0.5 * pace
  require fits(new_a, 0.14 * pace), fits(new_b, 0.14 * pace)
  require plane.permits(new_a) or not (plane.violation(new_a) > graze * (distance / horizon))

  claim joint.is_met_by(new_a, new_b, pace)

  prove 1e-18 <= pace <= 1e31 and 0.0 <= graze * (distance / horizon) <= 7e-13 * pace
  opposite_shadows(joint.normal, new_a, pace)
  opposite_shadows(joint.normal, new_b, pace)
  prove plane.offset.abs() <= pace
  a_graze_is_small(plane.offset, joint.normal.dot(new_a), graze * (distance / horizon), pace)
}

proof fn a_graze_is_small(needed: F64, reached: F64, allowed: F64, pace: F64) {
  require 1e-18 <= pace <= 1e31, needed.abs() <= pace, reached.abs() <= 0.3 * pace
  require 0.0 <= allowed <= 7e-13 * pace, reached >= needed or not (needed - reached > allowed)
  claim needed <= reached + 1e-12 * pace
}
