// The terms in which the claims about geometry are stated. They use none of the package's code.

part proofs/motion

import ./disks { Disk }
import ./proofs/geometry { fits }

// The distance between two disks' edges after they've kept their velocities for a time.
pub spec fn gap_after(a: Disk, b: Disk, time: F64) -> F64 {
  ((b.position - a.position) - (a.velocity - b.velocity) * time).length() - (a.radius + b.radius)
}

// The sum of the lengths that go into that gap.
pub spec fn extent(a: Disk, b: Disk, time: F64) -> F64 {
  opaque
  (b.position - a.position).length()
    + (a.radius + b.radius)
    + (a.velocity - b.velocity).length() * time
}

// How much of a gap the claims put down to rounding.
pub spec fn slack(a: Disk, b: Disk, time: F64) -> F64 { 1e-10 * extent(a, b, time) }

// The prover can't follow rounding over the whole range that's accepted, so those claims keep to
// the ordinary numbers below.
pub spec fn is_ordinary(disk: Disk) -> Bool {
  0.0 <= disk.radius <= 1e9
    and disk.position.x.abs() <= 1e9
    and disk.position.y.abs() <= 1e9
    and disk.velocity.x.abs() <= 1e9
    and disk.velocity.y.abs() <= 1e9
}

pub spec fn are_ordinary(a: Disk, b: Disk) -> Bool {
  is_ordinary(a)
    and is_ordinary(b)
    and (b.position - a.position).length() + (a.radius + b.radius) >= 1e-9
}

// Whether two disks keep pace exactly, or differ by enough to have a direction.
pub spec fn have_clear_motion(a: Disk, b: Disk) -> Bool {
  a.velocity == b.velocity or (a.velocity - b.velocity).length() >= 1e-20
}
