// A disk can always meet the constraint from one that it's apart from. Both could stop, so their
// joint offset isn't positive. If one is then asked for its most, the other may still stop.

part of constraints

// Whether a disk can meet a half-plane, either by a sprint or by carrying on.
internal spec fn HalfPlane.leaves_room(self, present: Vector, top_speed: F64) -> Bool {
  opaque
  is_unit(@normal, 5e-14)
    and (top_speed == 0.0 or 1e-9 <= top_speed <= 1e9)
    and (@permits_a_sprint(top_speed) or @permits(limit_speed(present, top_speed)))
}

pub spec fn leaves_room_for(constraint: Constraint, disk: Disk) -> Bool {
  match constraint {
    :out_of_reach => true
    :keep_to(plane) => plane.leaves_room(disk.velocity, disk.top_speed)
    :same_center => false
  }
}

pub proof fn room_holds_a_velocity(constraint: Constraint, disk: Disk) {
  require disk.top_speed >= 0.0, leaves_room_for(constraint, disk)
  claim any velocity: Vector {
    velocity.length() <= disk.top_speed and constraint.permits(velocity)
  }

  aim = if constraint is :keep_to(plane) and plane.permits_a_sprint(disk.top_speed) {
    plane.normal * disk.top_speed
  } else {
    disk.velocity
  }

  found = limit_speed(aim, disk.top_speed)
  prove found.length() <= disk.top_speed and constraint.permits(found)
}

pub proof fn a_neighbor_leaves_room(a: Disk, b: Disk, timing: Timing) {
  require are_apart(a, b), has_ordinary_top_speed(a), has_ordinary_top_speed(b)
  require 1e-9 <= timing.horizon <= 1e9
  claim leaves_room_for(constraint_from(a, b, timing), a)

  room_in_order(a, b, timing)
  room_in_order(b, a, timing)
}

proof fn room_in_order(a: Disk, b: Disk, timing: Timing) {
  require are_ordinary(a, b), has_ordinary_top_speed(a), has_ordinary_top_speed(b)
  require 1e-9 <= timing.horizon <= 1e9, (b.position - a.position).length() > a.radius + b.radius
  claim leaves_room_for(constraints_between(a, b, timing).0, a)
  claim leaves_room_for(constraints_between(a, b, timing).1, b)

  (apart, radii) = (b.position - a.position, a.radius + b.radius)
  distance = apart.length()
  geometry.length_within_sum(apart, 2e9, 2e9)
  (of_a, of_b) = (limit_speed(a.velocity, a.top_speed), limit_speed(b.velocity, b.top_speed))
  within_fits(of_a, a.top_speed)
  within_fits(of_b, b.top_speed)
  staying_clear_separates(of_a - of_b, apart, radii, timing.horizon, 1e21)
  split_leaves_room(
    staying_clear(of_a - of_b, apart / distance, distance, radii, timing.horizon),
    a,
    b,
  )

  cart_and_walker_have_room(a, b, timing)
}

proof fn cart_and_walker_have_room(a: Disk, b: Disk, timing: Timing) {
  spec apart = b.position - a.position
  spec distance = apart.length()

  require are_ordinary(a, b), has_ordinary_top_speed(a), has_ordinary_top_speed(b)
  require 1e-9 <= timing.horizon <= 1e9, distance > a.radius + b.radius

  claim if cart_and_walker_constraints(a, b, apart / distance, distance, timing) is some(both) {
    leaves_room_for(both.0, a) and leaves_room_for(both.1, b)
  }

  radii = a.radius + b.radius
  geometry.length_within_sum(apart, 2e9, 2e9)
  (of_a, of_b) = (limit_speed(a.preferred, a.top_speed), limit_speed(b.velocity, b.top_speed))
  within_fits(of_a, a.top_speed)
  within_fits(of_b, b.top_speed)
  staying_clear_separates(of_a - of_b, apart, radii, timing.horizon, 1e21)
  joint = staying_clear(of_a - of_b, apart / distance, distance, radii, timing.horizon)
  whole_part_leaves_room(joint, a, b, of_a)
}

proof fn whole_part_leaves_room(joint: HalfPlane, a: Disk, b: Disk, of_a: Vector) {
  require has_ordinary_top_speed(a), has_ordinary_top_speed(b)
  require is_unit(joint.normal, 4e-14), -1e31 <= joint.offset <= 0.0

  spec on_b = whole_part(HalfPlane { ..joint, normal: -joint.normal }, of_a)
  spec spare = a.top_speed + b.top_speed - joint.offset
  claim if b.top_speed != 0.0 or on_b.offset <= 0.0 {
    if eased(on_b, limit_speed(b.velocity, b.top_speed), b.top_speed, spare) is some(most) {
      HalfPlane { ..joint, offset: joint.offset - most }.leaves_room(a.velocity, a.top_speed)
        and HalfPlane { ..on_b, offset: most }.leaves_room(b.velocity, b.top_speed)
    } else {
      on_b.leaves_room(b.velocity, b.top_speed)
    }
  }

  opposite_is_unit(joint.normal)
  sprint_is_enough(joint.normal, a.top_speed)
  sprint_is_enough(-joint.normal, b.top_speed)
  if b.top_speed != 0.0 { the_other_may_stop(joint.offset, b.top_speed, spare) }
}

proof fn split_leaves_room(joint: HalfPlane, a: Disk, b: Disk) {
  require has_ordinary_top_speed(a), has_ordinary_top_speed(b)
  require is_unit(joint.normal, 4e-14), -1e31 <= joint.offset <= 0.0

  spec of_a = limit_speed(a.velocity, a.top_speed)
  spec of_b = limit_speed(b.velocity, b.top_speed)
  spec parts = split(joint, a, b, of_a, of_b)
  claim HalfPlane { normal: joint.normal, offset: parts.0 }.leaves_room(a.velocity, a.top_speed)
  claim HalfPlane { normal: -joint.normal, offset: parts.1 }.leaves_room(b.velocity, b.top_speed)

  within_fits(of_a, a.top_speed)
  within_fits(of_b, b.top_speed)
  opposite_is_unit(joint.normal)
  sprint_is_enough(joint.normal, a.top_speed)
  sprint_is_enough(-joint.normal, b.top_speed)
  if a.top_speed == 0.0 or b.top_speed == 0.0 {
    stopping_suits_an_obstacle(joint, a, b, of_a, of_b)
    stopping_suits_an_obstacle(HalfPlane { ..joint, normal: -joint.normal }, b, a, of_b, of_a)
  } else {
    spare = a.top_speed + b.top_speed - joint.offset
    the_other_may_stop(joint.offset, a.top_speed, spare)
    the_other_may_stop(joint.offset, b.top_speed, spare)
  }
}

proof fn opposite_is_unit(normal: Vector) {
  require is_unit(normal, 4e-14)
  claim is_unit(-normal, 5e-14)
}

proof fn the_other_may_stop(offset: F64, top_speed: F64, spare: F64) {
  require 1e-9 <= top_speed <= 1e9, -1e31 <= offset <= 0.0, top_speed <= spare <= 1e32

  spec most = top_speed - min(hair * top_speed, spare / 2.0)
  claim most <= top_speed - hair * top_speed and offset - most <= 0.0
}

proof fn stopping_suits_an_obstacle(
  joint: HalfPlane,
  a: Disk,
  b: Disk,
  of_a: Vector,
  of_b: Vector,
) {
  require has_ordinary_top_speed(a), has_ordinary_top_speed(b)
  require a.top_speed == 0.0 or b.top_speed == 0.0, fits(of_a, a.top_speed), fits(of_b, b.top_speed)
  require fits(joint.normal, 1.001), -1e31 <= joint.offset <= 0.0
  claim own_part(joint, of_a, of_b, share_of_effort(a, b)).offset <= 0.0

  if a.top_speed == 0.0 {
    prove joint.normal.dot(of_a) == 0.0
  } else {
    prove joint.normal.dot(of_b) == 0.0 and share_of_effort(a, b) == 1.0
  }
}

proof fn sprint_is_enough(normal: Vector, top_speed: F64) {
  require is_unit(normal, 5e-14), top_speed == 0.0 or 1e-9 <= top_speed <= 1e9

  spec sprint = limit_speed(normal * top_speed, top_speed)
  claim 0.0 <= 0.99 * top_speed <= top_speed - hair * top_speed <= normal.dot(sprint)

  if top_speed == 0.0 {
    within_fits(sprint, top_speed)
  } else {
    sprint_is_near(normal, top_speed)
    speed.slowing_is_slight(normal * top_speed, normal, top_speed, 1.01 * top_speed)
    hair_covers_it(normal.dot(normal * top_speed), normal.dot(sprint), top_speed)
  }
}

proof fn sprint_is_near(normal: Vector, top_speed: F64) {
  require is_unit(normal, 5e-14), 1e-9 <= top_speed <= 1e9

  spec aim = normal * top_speed
  claim aim.length() <= top_speed * (1.0 + 3e-14) and fits(aim, 1.01 * top_speed)
  claim top_speed * (1.0 - 5.3e-14) <= normal.dot(aim) and normal.dot(aim).abs() <= 1.01 * top_speed
}

proof fn hair_covers_it(aimed: F64, reached: F64, top_speed: F64) {
  require 1e-9 <= top_speed <= 1e9
  require top_speed * (1.0 - 5.3e-14) <= aimed <= reached + 4e-14 * (1.01 * top_speed)
  claim top_speed - hair * top_speed <= reached
}

// The whole change is never more than getting out of the way at `a`'s speed.
pub proof fn a_faster_disk_can_manage(a: Disk, b: Disk, timing: Timing) {
  require a.has_right_of_way_over(b),
    are_apart(a, b),
    has_ordinary_top_speed(a),
    has_ordinary_top_speed(b)
  require 1e-9 <= timing.horizon <= 1e9, b.top_speed > 1.02 * a.top_speed
  claim constraint_from(a, b, timing) is :out_of_reach

  (apart, radii) = (b.position - a.position, a.radius + b.radius)
  distance = apart.length()
  geometry.length_within_sum(apart, 2e9, 2e9)
  (of_a, of_b) = (limit_speed(a.preferred, a.top_speed), limit_speed(b.velocity, b.top_speed))
  within_fits(of_a, a.top_speed)
  within_fits(of_b, b.top_speed)
  staying_clear_separates(of_a - of_b, apart, radii, timing.horizon, 1e21)
  joint = staying_clear(of_a - of_b, apart / distance, distance, radii, timing.horizon)
  opposite_is_unit(joint.normal)
  whole_part_is_slower(HalfPlane { ..joint, normal: -joint.normal }, of_a, a.top_speed, b.top_speed)
  the_other_may_stop(joint.offset, b.top_speed, a.top_speed + b.top_speed - joint.offset)
}

proof fn whole_part_is_slower(joint: HalfPlane, of_a: Vector, top_a: F64, top_b: F64) {
  require is_unit(joint.normal, 5e-14), -1e31 <= joint.offset <= 0.0, is_within(of_a, top_a)
  require top_a == 0.0 or 1e-9 <= top_a <= 1e9, 1e-9 <= top_b <= 1e9, top_b > 1.02 * top_a
  claim whole_part(joint, of_a).offset
    <= top_b - min(hair * top_b, (top_a + top_b - joint.offset) / 2.0)

  within_fits(of_a, top_a)
  if top_a == 0.0 {
    no_shadow(joint.normal, of_a, top_a)
  } else {
    shadow_within(joint.normal, of_a, top_a)
  }

  prove joint.normal.dot(of_a) <= 0.99 * top_b
  prove whole_part(joint, of_a).offset <= 0.99 * top_b
}
