// Predicts what happens to disks that keep their present velocities.

part proofs/approach

import vectors { vec2 }
import ./disks { Disk, Vector, length_and_direction }
import ./motion { are_ordinary, extent, gap_after, have_clear_motion, slack }
import ./proofs/geometry { fits, is_unit, near, norm, seen_along }

// Times count from now, and are never negative.
pub data Approach {
  time: F64,      // When they're closest. It's 0 unless they're closing in.
  gap: F64,       // The distance between their edges then. It's negative if they overlap.
  contact: F64?,  // When they first touch, if they ever do. It's 0 if they touch already.
}

// Whether moving the disks bears an approach out, to within rounding. They have its gap at its
// time, and they touch at its contact. At any other `time` they're no closer, and haven't touched
// early.
pub spec fn Approach.agrees_with(self, a: Disk, b: Disk, time: F64) -> Bool {
  opaque
  error = slack(a, b, time)
  @time >= 0.0
    and near(gap_after(a, b, @time), @gap, error)
    and @gap <= gap_after(a, b, time) + error
    and match @contact {
      none => @gap > 0.0
      some(contact) => @gap <= 0.0
        and 0.0 <= contact <= @time
        and gap_after(a, b, contact) <= error
        and (time >= contact or gap_after(a, b, time) + error >= 0.0)
    }
}

pub fn approach_of(a: Disk, b: Disk) -> Approach {
  apart = b.position - a.position
  radii = a.radius + b.radius
  gap_now = apart.length() - radii
  now = Approach { time: 0.0, gap: gap_now, contact: if gap_now <= 0.0 { 0.0 } else { none } }

  // Seen from b, a goes straight on for `ahead`, and then passes b's center at a distance of
  // `miss`.
  relative = a.velocity - b.velocity
  (speed, heading) = length_and_direction(relative) else return now
  ahead = apart.dot(heading)
  if ahead <= 0.0 { return now }

  // Dividing last keeps a hit or a graze in whole numbers exact, which `heading` would not.
  miss = (apart.cross(relative) / speed).abs()

  var closest = Approach { ..now, time: ahead / speed, gap: min(miss - radii, gap_now) }
  if gap_now > 0.0 and miss <= radii {
    half_chord = ((radii - miss) * (radii + miss)).sqrt()
    closest.contact = max(ahead - half_chord, 0.0) / speed  // Only rounding can make it negative.
  }

  closest
}
