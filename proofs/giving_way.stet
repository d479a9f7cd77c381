// A pair stays apart when `a` has right of way over `b`. Either `a` makes up what `b` can't manage,
// or it moves as `b` expects, or it dodges. Each way, they meet a half-plane that separates them.

part of constraints

spec fn Pair.is_heedful(self) -> Bool {
  not @a.has_way_over(@b) or has_dodged(@a, @new_a, @b, @new_b, @timing)
}

spec fn Pair.bounds_overlap(self) -> Bool {
  reach_bounds(@b, @timing).overlaps(reach_bounds(@a, @timing))
}

spec fn Pair.giving_way(self) -> (Constraint, Constraint)? {
  distance = @apart().length()
  giving_way(@a, @b, @apart() / distance, distance, @timing)
}

spec fn Pair.joint(self, of_a: Vector, of_b: Vector) -> HalfPlane {
  distance = @apart().length()
  staying_clear(of_a - of_b, @apart() / distance, distance, @radii(), @timing.horizon)
}

proof fn joint_separates(pair: Pair, of_a: Vector, of_b: Vector) {
  require pair.starts_apart(), is_within(of_a, pair.a.top_speed), is_within(of_b, pair.b.top_speed)
  claim pair.joint(of_a, of_b).separates(pair.apart(), pair.radii(), pair.timing.horizon, pair.size)

  prove identical(pair.apart().length(), norm(pair.apart()))

  within_fits(of_a, pair.a.top_speed)
  within_fits(of_b, pair.b.top_speed)
  staying_clear_separates(of_a - of_b, pair.apart(), pair.radii(), pair.timing.horizon, pair.size)
}

proof fn clear_by_giving_way(pair: Pair, time: F64) {
  require pair.starts_apart(), 0.0 <= time <= pair.timing.horizon
  require pair.a.has_way_over(pair.b), pair.is_heedful(), pair.bounds_overlap()
  require pair.giving_way() is some(both)
    and identical(both, constraints_between(pair.a, pair.b, pair.timing))
    and both.0.permits(pair.new_a)
    and both.1.permits(pair.new_b)

  claim pair.is_clear_at(time)

  Pair { a, b, new_a, new_b, timing, size } = pair
  prove identical(pair.apart().length(), norm(pair.apart()))
  (of_a, of_b) = (limit_speed(a.preferred, a.top_speed), limit_speed(b.velocity, b.top_speed))
  joint = pair.joint(of_a, of_b)
  joint_separates(pair, of_a, of_b)
  on_b = whole_part(HalfPlane { ..joint, normal: -joint.normal }, of_a)
  spare = a.top_speed + b.top_speed - joint.offset
  if eased(on_b, of_b, b.top_speed, spare) is some(most) {
    most_is_not_negative(a.top_speed, b.top_speed, joint.offset, size / timing.horizon)
    the_rest_meets_it(joint, most, new_a, new_b, size / timing.horizon)
    clear_if_separated(pair, joint, time)
  } else if new_a == of_a {
    expected_velocity_meets_it(joint, of_a, new_a, new_b, size / timing.horizon)
    clear_if_separated(pair, joint, time)
  } else {
    clear_by_dodging(pair, time)
  }
}

proof fn most_is_not_negative(top_a: F64, top_b: F64, offset: F64, pace: F64) {
  require 0.0 <= top_a <= 1e9, top_b == 0.0 or 1e-9 <= top_b <= 1e9
  require 1e-18 <= pace <= 1e31, offset.abs() <= 0.5 * pace
  claim top_b - min(hair * top_b, (top_a + top_b - offset) / 2.0) >= 0.0
}

proof fn the_rest_meets_it(joint: HalfPlane, most: F64, new_a: Vector, new_b: Vector, pace: F64) {
  require 1e-18 <= pace <= 1e31, fits(joint.normal, 1.001), joint.offset.abs() <= 0.5 * pace
  require fits(new_a, 0.14 * pace), fits(new_b, 0.14 * pace)
  require joint.normal.dot(new_a) >= joint.offset - most, (-joint.normal).dot(new_b) >= most >= 0.0
  claim joint.is_met_by(new_a, new_b, pace)

  difference_adds_up(joint.offset, most, pace)
  parts_add_up(joint, (joint.offset - most, most), new_a, new_b, pace)
}

proof fn expected_velocity_meets_it(
  joint: HalfPlane,
  of_a: Vector,
  new_a: Vector,
  new_b: Vector,
  pace: F64,
) {
  require 1e-18 <= pace <= 1e31, fits(joint.normal, 1.001), joint.offset.abs() <= 0.5 * pace
  require fits(new_a, 0.14 * pace), fits(new_b, 0.14 * pace), new_a == of_a
  require whole_part(HalfPlane { ..joint, normal: -joint.normal }, of_a).permits(new_b)
  claim joint.is_met_by(new_a, new_b, pace)

  opposite_shadows(joint.normal, new_a, pace)
  opposite_shadows(joint.normal, new_b, pace)
  prove (-joint.normal).dot(of_a) == (-joint.normal).dot(new_a)
  expected = Shadows { along: joint.normal.dot(new_a), against: (-joint.normal).dot(of_a) }
  one_does_it_all(joint.offset, expected, shadows(joint.normal, new_b), pace)
}

proof fn one_does_it_all(offset: F64, a: Shadows, b: Shadows, pace: F64) {
  require 1e-18 <= pace <= 1e31, offset.abs() <= 0.5 * pace, a.cancel(pace), b.cancel(pace)
  require b.against >= offset + a.against
  claim offset + b.along <= a.along + 1e-12 * pace
}

proof fn clear_by_dodging(pair: Pair, time: F64) {
  require pair.starts_apart(), 0.0 <= time <= pair.timing.horizon
  require gives_way(pair.b, pair.a, pair.timing), pair.is_heedful()
  require not is_expected(pair.a, pair.new_a, pair.b, pair.timing)
  claim pair.is_clear_at(time)
}

proof fn clear_by_itself(pair: Pair, from: Vector, time: F64) {
  require pair.starts_apart(), 0.0 <= time <= pair.timing.horizon, is_within(from, pair.a.top_speed)
  require whole_part(pair.joint(from, pair.new_b), pair.new_b).permits(pair.new_a)
  claim pair.is_clear_at(time)

  joint = pair.joint(from, pair.new_b)
  joint_separates(pair, from, pair.new_b)
  whole_part_meets_it(joint, pair.new_a, pair.new_b, pair.size / pair.timing.horizon)
  clear_if_separated(pair, joint, time)
}

proof fn whole_part_meets_it(joint: HalfPlane, new_a: Vector, new_b: Vector, pace: F64) {
  require 1e-18 <= pace <= 1e31, fits(joint.normal, 1.001), fits(new_a, 0.14 * pace)
  require whole_part(joint, new_b).permits(new_a)
  claim joint.is_met_by(new_a, new_b, pace)

  opposite_shadows(joint.normal, new_a, pace)
}
