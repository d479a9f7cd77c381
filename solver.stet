// The small linear programs that pick a velocity. They only propose one, and whether it's safe is
// decided by testing it afterward.
//
// They take in half-planes one at a time, always the one that's violated most. A few usually settle
// the answer, however many there are.

part proofs/one_plane, proofs/solver

import vectors { vec2 }
import ./constraints { HalfPlane }
import ./disks { Vector, length_and_direction }
import ./motion { is_ordinary_wish }
import ./proofs/geometry { fits, is_unit }
import ./speed { is_within, limit_speed }
import ./tree { are_indexes }

// A violation this small, as a fraction of the speed, is put down to rounding. Chasing one would
// mean intersecting two lines that are really the same.
const noise = 1e-14

// An answer exactly on an edge would round to the wrong side half of the time. So the solver aims
// this far inside, as a fraction of the speeds involved.
const relative_margin = 1e-12

// Slower speeds count as this one, since their lengths underflow and would leave no margin.
const smallest_scale = 1e-150

// The margin may move an answer by this many times its own width, and no further.
const largest_detour = 1e3

// How often to try sliding an answer that only rounding leaves outside a half-plane.
const attempts = 32

// `limiting` has the indexes of the half-planes that the velocity is up against, or outside.
pub data Solution { velocity: Vector, limiting: List<Int> }

// The part of a list from `start` up to but not including `end`.
pub data Span { start: Size = 0, end: Size = 0 }

// Finds the permitted velocity closest to `preferred`, or the least bad one if none is permitted.
// `present` is the velocity that the disk has now. `from_walls` says which of the half-planes come
// from walls, and even the least bad velocity keeps to their firm parts.
pub fn solve(
  planes: [HalfPlane],
  preferred: Vector,
  top_speed: F64,
  present: Vector = vec2(0.0, 0.0),
  from_walls: Span = Span {},
) -> Solution {
  proved require from_walls.start <= from_walls.end <= planes.size
  claim if top_speed >= 0.0 { is_within(result.velocity, top_speed) }
  claim if planes.all(plane => plane.permits(limit_speed(preferred, top_speed))) {
    identical(result.velocity, limit_speed(preferred, top_speed)) and result.limiting.is_empty()
  }

  claim are_indexes(result.limiting, planes.size)
  claim every index, plane in planes {
    plane.permits(result.velocity) or result.limiting.has(index)
  }

  claim if top_speed >= 0.0 {
    every index in result.limiting { planes[index].presses_on(result.velocity, top_speed) }
  }

  claim all_permit(planes, result.velocity)
    or result.velocity == vec2(0.0, 0.0)
    or every wall in planes[from_walls.start..from_walls.end] { wall.holds_back(result.velocity) }

  wanted = limit_speed(preferred, top_speed)
  if planes.all(plane => plane.permits(wanted)) {
    return Solution { velocity: wanted, limiting: [] }
  }

  walls = planes[from_walls.start..from_walls.end]

  // The top speed alone would be a poor scale, since a caller may set it far above any real speed.
  needed_change = most_violated(planes, wanted).violation(wanted)
  var scale = min(max(wanted.length() + needed_change, smallest_scale), top_speed)
  var velocity = best_velocity(planes, walls, preferred, top_speed, relative_margin * scale)

  // The way out of a narrow wedge can be far faster, and then rounding would use up the margin.
  if velocity.length() > 10.0 * scale {
    scale = velocity.length()
    velocity = best_velocity(planes, walls, preferred, top_speed, relative_margin * scale)
  }

  margin = relative_margin * scale
  velocity = nudged_inside(planes, velocity, present, top_speed, margin)
  velocity = or_carrying_on(planes, velocity, limit_speed(present, top_speed), top_speed)
  prove if top_speed >= 0.0 { is_within(velocity, top_speed) }
  velocity = or_stopping(planes, walls, velocity)
  prove if top_speed >= 0.0 { is_within(velocity, top_speed) } by {
    speed.stopping_is_within(top_speed)
  }

  prove every plane in planes {
    if top_speed >= 0.0 and is_limiting(plane, velocity, margin) {
      plane.presses_on(velocity, top_speed)
    }
  } by {
    margin_is_small(plane, velocity, scale, top_speed)
  }

  Solution { velocity, limiting: limiting_planes(planes, velocity, margin) }
}

fn limiting_planes(planes: [HalfPlane], velocity: Vector, margin: F64) -> List<Int> {
  claim are_indexes(result, planes.size)
  claim every index, plane in planes { result.has(index) == is_limiting(plane, velocity, margin) }

  var limiting = List<Int>()
  for index, plane in planes {
    if is_limiting(plane, velocity, margin) { limiting.push(index) }
  }

  limiting
}

// The first test is the one that marks a disk, so a mark always comes with a name.
fn is_limiting(plane: HalfPlane, velocity: Vector, margin: F64) -> Bool {
  not plane.permits(velocity) or plane.violation(velocity) >= -2.0 * margin
}

fn best_velocity(
  planes: [HalfPlane],
  walls: [HalfPlane],
  preferred: Vector,
  top_speed: F64,
  margin: F64,
) -> Vector {
  claim if top_speed >= 0.0 { is_within(result, top_speed) }

  aim = closest_permitted(planes, preferred, top_speed, margin)
    else least_bad_within(walls, planes, preferred, top_speed)

  velocity = limit_speed(aim, top_speed)
  if not all_permit(planes, velocity) { return velocity }

  // A narrow wedge only has room for the margin a long way from its tip, if at all.
  closest = closest_permitted(planes, preferred, top_speed, 0.0) else return velocity
  if (closest - velocity).length() <= largest_detour * margin { return velocity }
  as_far_as_permitted(planes, velocity, closest, top_speed)
}

fn all_permit(planes: [HalfPlane], velocity: Vector) -> Bool {
  planes.all(plane => plane.permits(velocity))
}

// Moves a permitted velocity toward `goal`, by bisection.
fn as_far_as_permitted(planes: [HalfPlane], start: Vector, goal: Vector, top_speed: F64) -> Vector {
  claim if top_speed >= 0.0 and is_within(start, top_speed) { is_within(result, top_speed) }
  claim if all_permit(planes, start) { all_permit(planes, result) }

  var inside = start, outside = limit_speed(goal, top_speed)
  if all_permit(planes, outside) { return outside }
  for _ in 0..53 {  // That's one for each bit of an F64.
    middle = limit_speed((inside + outside) / 2.0, top_speed)
    if all_permit(planes, middle) { inside = middle } else { outside = middle }
  }

  inside
}

// Where there's no room for a margin, as between two disks that it touches, an answer is only
// permitted if it's right to the last bit. This looks for such a one within the margin, and
// otherwise returns the answer as it is.
fn nudged_inside(
  planes: [HalfPlane],
  answer: Vector,
  present: Vector,
  top_speed: F64,
  margin: F64,
) -> Vector {
  claim if top_speed >= 0.0 and is_within(answer, top_speed) { is_within(result, top_speed) }
  claim all_permit(planes, result) or identical(result, answer)

  if all_permit(planes, answer) { return answer }
  if planes.any(plane => plane.violation(answer) > margin) { return answer }

  // A disk that's hemmed in by others that keep pace with it can do nothing but carry on. One in an
  // aisle has to be right on an edge, and a little back from whatever is ahead.
  var candidates: List<Vector> = [present]
  edges = limiting_planes(planes, answer, margin)
  for attempt in 0..attempts {
    edge = planes[edges[attempt % edges.size]]
    along = edge.normal.perpendicular()
    on_edge = edge.normal * edge.offset + along * along.dot(answer)
    slide = along * (margin * F64(attempt) / F64(attempts))
    candidates.extend([on_edge + slide, on_edge - slide])
  }

  for candidate in candidates {
    nearby = limit_speed(candidate, top_speed)
    if (nearby - answer).length() <= margin and all_permit(planes, nearby) { return nearby }
  }

  answer
}

// An edge that only grazes the top speed leaves a sliver, in which the present velocity may be the
// only one that rounds the right way. The sliver is too small for that to be a detour.
fn or_carrying_on(planes: [HalfPlane], answer: Vector, present: Vector, top_speed: F64) -> Vector {
  if not all_permit(planes, present) or all_permit(planes, answer) { return answer }
  if planes.all(plane => plane.permits_a_sprint(top_speed)) { answer } else { present }
}

// Rounding can defeat the search in a very tight spot. A wall has to hold even then.
fn or_stopping(planes: [HalfPlane], walls: [HalfPlane], answer: Vector) -> Vector {
  if walls.all(wall => wall.holds_back(answer)) or all_permit(planes, answer) { return answer }
  vec2(0.0, 0.0)
}

// Returns the velocity closest to `preferred` that's at least `margin` inside every half-plane, or
// none if there isn't one.
fn closest_permitted(
  planes: [HalfPlane],
  preferred: Vector,
  top_speed: F64,
  margin: F64,
) -> Vector? {
  var velocity = limit_speed(preferred, top_speed), taken = List<HalfPlane>()
  for _ in planes {
    worst = most_violated(planes, velocity)
    plane = HalfPlane { ..worst, offset: worst.offset + margin }
    if not exceeds(plane, velocity, 0.0) or taken.has(plane) { break }

    // The best velocity so far is outside this half-plane, so the new best is on its edge.
    edge = try permitted_edge(plane, taken, top_speed)
    velocity = edge.closest_to(preferred)
    taken.push(plane)
  }

  velocity
}

// Returns the least bad of the velocities that the walls' firm parts permit.
fn least_bad_within(
  walls: [HalfPlane],
  planes: [HalfPlane],
  preferred: Vector,
  top_speed: F64,
) -> Vector {
  firm = walls.map(wall => wall.firm_part())
  var velocity = least_bad(planes, [], preferred, top_speed), taken = List<HalfPlane>()
  for _ in firm {
    worst = squared_up(most_violated(firm, velocity), taken)
    if not exceeds(worst, velocity, 0.0) or taken.has(worst) { break }
    taken.push(worst)
    velocity = least_bad(planes, taken, preferred, top_speed)
  }

  velocity
}

// Makes a half-plane exactly opposite to another, if it's so but for rounding. Otherwise the two
// would cross, and a disk that's wedged between parallel walls could slide only one way.
fn squared_up(plane: HalfPlane, others: [HalfPlane]) -> HalfPlane {
  opposite =
    others.first_where(other => (other.normal + plane.normal).length() <= noise) else return plane

  HalfPlane { ..plane, normal: -opposite.normal }
}

// Of the velocities that `firm` permits, returns the one whose worst violation is smallest, and of
// those the closest to `preferred`.
fn least_bad(planes: [HalfPlane], firm: [HalfPlane], preferred: Vector, top_speed: F64) -> Vector {
  var velocity = limit_speed(preferred, top_speed), allowed = -F64.infinity()
  var taken = List<HalfPlane>()
  for _ in planes {
    worst = most_violated(planes, velocity)
    if not exceeds(worst, velocity, allowed) or taken.has(worst) { break }

    // This half-plane is the worst at the new best velocity too. So go as far into it as can be
    // done without making another one worse than it. The present velocity shows that there's room,
    // so only rounding can find none, and then there's nothing left to gain.
    limits = firm + taken.filter_map(plane => no_worse_than(plane, worst))
    velocity = furthest_along(worst.normal, limits, preferred, top_speed) else break
    allowed = worst.violation(velocity)
    taken.push(worst)
  }

  velocity
}

// Returns the velocities that violate `plane` no more than they do `worst`. If the two face the
// same way then all of them do, and it returns none.
fn no_worse_than(plane: HalfPlane, worst: HalfPlane) -> HalfPlane? {
  (length, normal) = try length_and_direction(plane.normal - worst.normal)
  HalfPlane { normal, offset: (plane.offset - worst.offset) / length }
}

// Returns the permitted velocity that's furthest in a direction. `preferred` breaks a tie.
fn furthest_along(
  direction: Vector,
  planes: [HalfPlane],
  preferred: Vector,
  top_speed: F64,
) -> Vector? {
  var velocity = direction * top_speed
  for index, plane in planes {
    if not exceeds(plane, velocity, 0.0) { continue }
    edge = try permitted_edge(plane, planes[..index], top_speed)
    gain = direction.dot(edge.direction)
    velocity = if gain.abs() <= noise {
      edge.closest_to(preferred)
    } else {
      edge.at(if gain > 0.0 { edge.high } else { edge.low })
    }
  }

  velocity
}

fn most_violated(planes: [HalfPlane], velocity: Vector) -> HalfPlane {
  require not planes.is_empty()

  planes.max_by(plane => plane.violation(velocity)) else never
}

fn exceeds(plane: HalfPlane, velocity: Vector, allowed: F64) -> Bool {
  plane.violation(velocity) > allowed + noise * velocity.max_abs_component()
}

// The points `origin + direction * t` for t from `low` to `high`. The direction is a unit vector,
// at right angles to the origin.
data Segment { origin: Vector, direction: Vector, low: F64, high: F64 }

fn Segment.at(self, t: F64) -> Vector { @origin + @direction * t }

fn Segment.closest_to(self, point: Vector) -> Vector {
  @at(min(max(@direction.dot(point), @low), @high))
}

// Returns the part of a half-plane's edge that the others and the top speed permit, if any.
fn permitted_edge(plane: HalfPlane, others: [HalfPlane], top_speed: F64) -> Segment? {
  if plane.offset.abs() > top_speed { return none }
  half_chord = ((top_speed - plane.offset) * (top_speed + plane.offset)).sqrt()
  var edge = Segment {
    origin: plane.normal * plane.offset,
    direction: plane.normal.perpendicular(),
    low: -half_chord,
    high: half_chord,
  }

  for other in others {
    needed = other.violation(edge.origin)
    gain = other.normal.dot(edge.direction)

    // Opposite edges that are parallel but for rounding do cross somewhere. That's no way out, and
    // a disk that made for it would bolt sideways for no reason.
    is_opposite = gain.abs() <= noise and other.normal.dot(plane.normal) < 0.0
    if is_opposite and needed > 0.0 { return none }

    if gain > 0.0 {
      edge.low = max(edge.low, needed / gain)
    } else if gain < 0.0 {
      edge.high = min(edge.high, needed / gain)
    } else if needed > 0.0 {
      return none
    }
  }

  if edge.low <= edge.high { edge } else { none }
}
