// The small linear programs that pick a velocity. They only propose one, and whether it's safe is
// decided by testing it afterward.
//
// They take in half-planes one at a time, always the one that's violated most. A few usually settle
// the answer, however many there are.

import ./constraints { HalfPlane }
import ./disks { Vector }
import ./speed { limit_speed }

// A violation this small, as a fraction of the speed, is put down to rounding. Chasing one would
// mean intersecting two lines that are really the same.
const noise = 1e-14

// Returns the velocity closest to `preferred` that's at least `margin` inside every half-plane, or
// none if there isn't one.
pub fn closest_permitted(
  planes: [HalfPlane],
  preferred: Vector,
  top_speed: F64,
  margin: F64,
) -> Vector? {
  var velocity = limit_speed(preferred, top_speed), taken = List<HalfPlane>()
  for _ in planes {
    worst = most_violated(planes, velocity)
    plane = HalfPlane { ..worst, offset: worst.offset + margin }
    if not exceeds(plane, velocity, 0.0) or taken.has(plane) { break }

    // The best velocity so far is outside this half-plane, so the new best is on its edge.
    edge = try permitted_edge(plane, taken, top_speed)
    velocity = edge.closest_to(preferred)
    taken.push(plane)
  }

  velocity
}

fn most_violated(planes: [HalfPlane], velocity: Vector) -> HalfPlane {
  planes.max_by(plane => plane.violation(velocity)) else panic("there's at least one half-plane")
}

fn exceeds(plane: HalfPlane, velocity: Vector, allowed: F64) -> Bool {
  plane.violation(velocity) > allowed + noise * velocity.max_abs_component()
}

// The points `origin + direction * t` for t from `low` to `high`. The direction is a unit vector,
// at right angles to the origin.
data Segment { origin: Vector, direction: Vector, low: F64, high: F64 }

fn Segment.at(self, t: F64) -> Vector { @origin + @direction * t }

fn Segment.closest_to(self, point: Vector) -> Vector {
  @at(min(max(@direction.dot(point), @low), @high))
}

// Returns the part of a half-plane's edge that the others and the top speed permit, if any.
fn permitted_edge(plane: HalfPlane, others: [HalfPlane], top_speed: F64) -> Segment? {
  if plane.offset.abs() > top_speed { return none }
  half_chord = ((top_speed - plane.offset) * (top_speed + plane.offset)).sqrt()
  var edge = Segment {
    origin: plane.normal * plane.offset,
    direction: plane.normal.perpendicular(),
    low: -half_chord,
    high: half_chord,
  }

  for other in others {
    needed = other.violation(edge.origin)
    gain = other.normal.dot(edge.direction)
    if gain > 0.0 {
      edge.low = max(edge.low, needed / gain)
    } else if gain < 0.0 {
      edge.high = min(edge.high, needed / gain)
    } else if needed > 0.0 {
      return none
    }
  }

  if edge.low <= edge.high { edge } else { none }
}
