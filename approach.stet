// Predicts what happens to disks that keep their present velocities.

import ./disks { Disk, length_and_direction }

// Times count from now, and are never negative.
pub data Approach {
  time: F64,      // When they're closest. It's 0 unless they're closing in.
  gap: F64,       // The distance between their edges then. It's negative if they overlap.
  contact: F64?,  // When they first touch, if they ever do. It's 0 if they touch already.
}

pub fn approach_of(a: Disk, b: Disk) -> Approach {
  apart = b.position - a.position
  radii = a.radius + b.radius
  gap_now = apart.length() - radii
  now = Approach { time: 0.0, gap: gap_now, contact: if gap_now <= 0.0 { 0.0 } else { none } }

  // Seen from b, a goes straight on for `ahead`, and then passes b's center at a distance of
  // `miss`.
  (speed, heading) = length_and_direction(a.velocity - b.velocity) else return now
  ahead = apart.dot(heading)
  if ahead <= 0.0 { return now }
  miss = apart.cross(heading).abs()

  var closest = Approach { ..now, time: ahead / speed, gap: min(miss - radii, gap_now) }
  if gap_now > 0.0 and miss <= radii {
    half_chord = ((radii - miss) * (radii + miss)).sqrt()
    closest.contact = max(ahead - half_chord, 0.0) / speed  // Only rounding can make it negative.
  }

  closest
}
