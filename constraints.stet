// Turns a neighbor into a half-plane of permitted velocities. This is optimal reciprocal collision
// avoidance, or ORCA (van den Berg, Guy, Lin and Manocha, "Reciprocal n-body Collision Avoidance").

part proofs/constraints, proofs/pairs, proofs/right_of_way, proofs/room

import vectors { vec2 }
import ./disks { Disk, Timing, Vector, length_and_direction }
import ./motion {
  are_apart, are_ordinary, go_no_deeper, has_ordinary_top_speed, is_ordinary, stay_apart, sweep,
}
import ./proofs/geometry { fits, is_unit, near, norm }
import ./speed { is_within, limit_speed }
import ./tree { Bounds }

// The velocities v for which `normal.dot(v) >= offset`. The normal is a unit vector.
pub data HalfPlane { normal: Vector, offset: F64 }

pub fn HalfPlane.permits(self, velocity: Vector) -> Bool { @normal.dot(velocity) >= @offset }

// Returns how far outside the half-plane a velocity is, which is negative for one inside.
pub fn HalfPlane.violation(self, velocity: Vector) -> F64 { @offset - @normal.dot(velocity) }

// Whether it's enough to head straight into the half-plane at top speed.
internal fn HalfPlane.permits_a_sprint(self, top_speed: F64) -> Bool {
  @permits(limit_speed(@normal * top_speed, top_speed))
}

// What a disk never gives up of a wall's half-plane. That's all of it, unless it overlaps the wall,
// and then it's going no deeper. So it may always stop.
internal fn HalfPlane.firm_part(self) -> HalfPlane {
  HalfPlane { ..self, offset: min(@offset, 0.0) }
}

// Whether a velocity is in the firm part, but for 1e-12 of its own size.
internal fn HalfPlane.holds_back(self, velocity: Vector) -> Bool {
  @firm_part().violation(velocity) <= 1e-12 * velocity.max_abs_component()
}

// Whether a velocity keeps to a wall's half-plane, as even a marked disk's has to. This says what
// `holds_back` is for, without using it.
pub spec fn HalfPlane.is_kept_by(self, velocity: Vector) -> Bool {
  @normal.dot(velocity) >= @offset
    or velocity == vec2(0.0, 0.0)
    or min(@offset, 0.0) - @normal.dot(velocity) <= 1e-12 * velocity.max_abs_component()
}

// Whether a velocity is outside the half-plane, or inside by at most 2e-12 of the top speed.
pub spec fn HalfPlane.presses_on(self, velocity: Vector, top_speed: F64) -> Bool {
  not @permits(velocity) or @offset - @normal.dot(velocity) >= -2.0 * (1e-12 * top_speed)
}

// What a neighbor or a wall asks of a disk.
pub type Constraint =
  // It asks nothing. Usually they can't touch within the horizon, even at top speed. But a wall
  // gives this to any obstacle. And a neighbor that does all of the avoiding gives it to a disk
  // with right of way, even if they overlap.
  | out_of_reach
  | keep_to(HalfPlane)
  // The disk's center is on the neighbor's, or on the wall. No direction leads apart, so no
  // velocity counts as safe.
  | same_center

pub fn Constraint.permits(self, velocity: Vector) -> Bool {
  match self {
    :out_of_reach => true
    :keep_to(plane) => plane.permits(velocity)
    :same_center => false
  }
}

pub spec fn Constraint.presses_on(self, velocity: Vector, top_speed: F64) -> Bool {
  match self {
    :out_of_reach => false
    :keep_to(plane) => plane.presses_on(velocity, top_speed)
    :same_center => true
  }
}

// Without a lean to one side, disks that meet exactly head-on would brake until they stood nose to
// nose. This one is in radians, and later steps amplify it.
pub const head_on_lean = 1e-3

// A course that's within this many radians of head-on counts as exactly that. Otherwise rounding
// would pick the side for disks that don't meet along an axis.
const head_on_tolerance = 1e-9

// A disk that can't do its share is asked for all but this fraction of its top speed, so that
// rounding doesn't mark it.
const hair = 1e-13

pub inline fn constraint_from(disk: Disk, other: Disk, timing: Timing) -> Constraint {
  // The test of distance below says nearly the same, but this one rounds just as the tree's does.
  if not reach_bounds(other, timing).overlaps(reach_bounds(disk, timing)) { return :out_of_reach }

  // Both disks take the pair in the same order, so they agree on how to pass, to the last bit.
  if goes_first(disk, other) {
    constraints_between(disk, other, timing).0
  } else {
    constraints_between(other, disk, timing).1
  }
}

fn goes_first(a: Disk, b: Disk) -> Bool {
  if a.has_right_of_way != b.has_right_of_way { return a.has_right_of_way }
  (a.position.x, a.position.y) < (b.position.x, b.position.y)
}

// Returns the constraint on `a`, and the one on `b`. If just one has right of way, it's `a`.
inline fn constraints_between(a: Disk, b: Disk, timing: Timing) -> (Constraint, Constraint) {
  (distance, toward) =
    length_and_direction(b.position - a.position) else return (:same_center, :same_center)

  if distance > reach(a, timing) + reach(b, timing) { return (:out_of_reach, :out_of_reach) }
  if a.has_right_of_way_over(b)
      and cart_and_walker_constraints(a, b, toward, distance, timing) is some(both) {
    return both
  }

  // A disk that's over its top speed is about to slow down, so nobody may count on that speed.
  of_a = limit_speed(a.velocity, a.top_speed)
  of_b = limit_speed(b.velocity, b.top_speed)
  joint = joint_plane(of_a - of_b, toward, distance, a.radius + b.radius, timing)
  (on_a, on_b) = split(joint, a, b, of_a, of_b)
  (
    :keep_to(HalfPlane { normal: joint.normal, offset: on_a }),
    :keep_to(HalfPlane { normal: -joint.normal, offset: on_b }),
  )
}

// The relative velocities that keep two disks apart, or that part them in time.
inline fn joint_plane(
  relative: Vector,
  toward: Vector,
  distance: F64,
  radii: F64,
  timing: Timing,
) -> HalfPlane {
  if distance > radii {
    staying_clear(relative, toward, distance, radii, timing.horizon)
  } else {
    HalfPlane { normal: -toward, offset: (radii - distance) / timing.parting_time() }
  }
}

// Returns the constraints on `a`, which has right of way, and on `b`, which makes the whole change.
// It's none if `b` is an obstacle in the way, which `a` has to avoid as any disk would.
fn cart_and_walker_constraints(
  a: Disk,
  b: Disk,
  toward: Vector,
  distance: F64,
  timing: Timing,
) -> (Constraint, Constraint)? {
  radii = a.radius + b.radius
  is_apart = distance > radii
  of_a = if is_apart { limit_speed(a.preferred, a.top_speed) } else { most_pressing(a, toward) }
  of_b = limit_speed(b.velocity, b.top_speed)
  joint = joint_plane(of_a - of_b, toward, distance, radii, timing)
  on_b = whole_part(HalfPlane { ..joint, normal: -joint.normal }, of_a)
  if b.top_speed == 0.0 and not (is_apart and on_b.offset <= 0.0) { return none }

  // A lone pair that's apart has to be safe, so `a` still takes on what `b` can't manage.
  spare = a.top_speed + b.top_speed - joint.offset
  if is_apart and eased(on_b, of_b, b.top_speed, spare) is some(most) {
    the_rest = HalfPlane { ..joint, offset: joint.offset - most }
    return (:keep_to(the_rest), :keep_to(HalfPlane { ..on_b, offset: most }))
  }

  (:out_of_reach, :keep_to(on_b))
}

// A disk may be held up, so one that touches it can't count on it to get its wish. This returns
// whichever of its preferred and present velocities goes further toward that one.
fn most_pressing(disk: Disk, toward: Vector) -> Vector {
  wanted = limit_speed(disk.preferred, disk.top_speed)
  present = limit_speed(disk.velocity, disk.top_speed)
  if toward.dot(present) > toward.dot(wanted) { present } else { wanted }
}

// Turns a half-plane of relative velocities into one for a disk that makes the whole change.
pub fn whole_part(joint: HalfPlane, theirs: Vector) -> HalfPlane {
  HalfPlane { ..joint, offset: joint.offset + joint.normal.dot(theirs) }
}

// Returns the speed that's asked of `a` along the joint normal, and of `b` against it. They add up
// to the joint offset, unless neither disk can move.
inline fn split(joint: HalfPlane, a: Disk, b: Disk, of_a: Vector, of_b: Vector) -> (F64, F64) {
  (share_a, share_b) = (share_of_effort(a, b), share_of_effort(b, a))
  on_a = own_part(joint, of_a, of_b, share_a)
  on_b = own_part(HalfPlane { ..joint, normal: -joint.normal }, of_b, of_a, share_b)
  fair = (on_a.offset, on_b.offset)

  // Most pairs are nowhere near their limits, and this only saves them time.
  if on_a.offset < 0.99 * a.top_speed and on_b.offset < 0.99 * b.top_speed { return fair }

  // An obstacle is handed nothing, since even a rounding error would mark it.
  if a.top_speed == 0.0 or b.top_speed == 0.0 { return fair }

  // Only disks that overlap can need more than both top speeds. They share the shortfall.
  spare = a.top_speed + b.top_speed - joint.offset
  if spare < 0.0 {
    return (a.top_speed - spare * share_a, b.top_speed - spare * share_b)
  }

  if eased(on_a, of_a, a.top_speed, spare) is some(most) { return (most, joint.offset - most) }
  if eased(on_b, of_b, b.top_speed, spare) is some(most) { return (joint.offset - most, most) }
  fair
}

// Returns the most to ask of a disk that can't do its part, or none if it can. The other disk has
// to make up the hair, so that's at most half of the speed that the pair has to spare.
fn eased(part: HalfPlane, present: Vector, top_speed: F64, spare: F64) -> F64? {
  most = top_speed - min(hair * top_speed, spare / 2.0)
  if part.offset <= most or part.permits(present) or part.permits_a_sprint(top_speed) {
    return none
  }

  most
}

// Turns a half-plane of relative velocities into one for a single disk. Its limit lies between
// carrying on as it is, and making the whole change by itself.
fn own_part(joint: HalfPlane, mine: Vector, theirs: Vector, share: F64) -> HalfPlane {
  // A pair that's doing enough already isn't asked for more, not even by a rounding error.
  claim if 0.0 <= share <= 1.0
      and joint.offset + joint.normal.dot(theirs) <= joint.normal.dot(mine) {
    result.permits(mine)
  }

  carrying_on = joint.normal.dot(mine)
  by_itself = whole_part(joint, theirs).offset
  HalfPlane { ..joint, offset: blend(carrying_on, by_itself, share) }
}

// Goes a share of the way from one number to another. Rounding can't take it above both.
fn blend(from: F64, to: F64, share: F64) -> F64 {
  ((1.0 - share) * from + share * to).min_ignoring_nan(max(from, to))
}

// How far from its present center any part of a disk can get within the horizon.
fn reach(disk: Disk, timing: Timing) -> F64 { disk.radius + disk.top_speed * timing.horizon }

pub fn reach_bounds(disk: Disk, timing: Timing) -> Bounds {
  Bounds.around(disk.position, reach(disk, timing))
}

fn share_of_effort(disk: Disk, other: Disk) -> F64 {
  if disk.top_speed == 0.0 { 0.0 } else { disk.top_speed / (disk.top_speed + other.top_speed) }
}

// Returns a half-plane of relative velocities that keep two separate disks apart for the horizon.
//
// Those that collide form a cone with a rounded tip, which is the circle of velocities that collide
// just at the horizon. The half-plane touches that shape at its nearest point to `relative`.
pub fn staying_clear(
  relative: Vector,
  toward: Vector,
  distance: F64,
  radii: F64,
  horizon: F64,
  lean: F64 = head_on_lean,
) -> HalfPlane {
  // `back` and `leftward` are measured from the center of the tip's circle.
  closing = toward.dot(relative)
  back = distance / horizon - closing
  var leftward = toward.cross(relative)
  if leftward.abs() < head_on_tolerance * closing { leftward = 0.0 }
  if back < radii / horizon and leftward.abs() < lean * back { leftward = -lean * back }

  left = toward.perpendicular()
  sine = radii / distance  // This is of half the cone's angle.

  // From the very center of the circle, only rounding would say which way is out.
  is_short = back > head_on_tolerance * (distance / horizon)
  if is_short
      and length_and_direction(vec2(back, leftward)) is some((_, outward))
      and outward.x > sine {
    return HalfPlane {
      normal: left * outward.y - toward * outward.x,
      offset: (radii - distance * outward.x) / horizon,
    }
  }

  // The nearest point is on one of the cone's sides, and a tie goes to the right.
  side_of_cone(toward, sine, is_left: leftward > 0.0)
}

pub fn side_of_cone(toward: Vector, sine: F64, is_left: Bool) -> HalfPlane {
  cosine = ((1.0 - sine) * (1.0 + sine)).sqrt()
  sideways = if is_left { cosine } else { -cosine }
  HalfPlane { normal: toward.perpendicular() * sideways - toward * sine, offset: 0.0 }
}
