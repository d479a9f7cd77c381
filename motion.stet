// The terms in which the claims about geometry are stated. They use none of the package's code.

part proofs/motion

import ./disks { Disk, Vector, Wall }
import ./proofs/geometry { fits }

// The distance between two disks' edges after they've kept their velocities for a time.
pub spec fn gap_after(a: Disk, b: Disk, time: F64) -> F64 {
  ((b.position - a.position) - (a.velocity - b.velocity) * time).length() - (a.radius + b.radius)
}

// The sum of the lengths that go into that gap.
pub spec fn extent(a: Disk, b: Disk, time: F64) -> F64 {
  opaque
  (b.position - a.position).length()
    + (a.radius + b.radius)
    + (a.velocity - b.velocity).length() * time
}

// How much of a gap the claims put down to rounding.
pub spec fn slack(a: Disk, b: Disk, time: F64) -> F64 { 1e-10 * extent(a, b, time) }

// Two disks' distance, and all that their old and new velocities would cover within the horizon.
pub spec fn sweep(a: Disk, b: Disk, new_a: Vector, new_b: Vector, horizon: F64) -> F64 {
  opaque
  speeds = a.velocity.length() + b.velocity.length() + new_a.length() + new_b.length()
  (b.position - a.position).length() + speeds * horizon
}

// Whether two disks that are apart now stay apart until the horizon, if they take new velocities.
pub spec fn stay_apart(a: Disk, b: Disk, new_a: Vector, new_b: Vector, horizon: F64) -> Bool {
  opaque
  error = 1e-10 * sweep(a, b, new_a, new_b, horizon)
  gap_now = (b.position - a.position).length() - (a.radius + b.radius)
  gap_now <= error or every time: F64 {
    if 0.0 <= time <= horizon {
      gap_after(Disk { ..a, velocity: new_a }, Disk { ..b, velocity: new_b }, time) >= -error
    }
  }
}

// Whether two disks that take new velocities neither run into each other until the horizon, nor go
// deeper if they overlap. Their centers get no nearer than their radii, or than they are already.
pub spec fn go_no_deeper(a: Disk, b: Disk, new_a: Vector, new_b: Vector, horizon: F64) -> Bool {
  opaque
  error = 1e-10 * sweep(a, b, new_a, new_b, horizon)
  apart = b.position - a.position
  every time: F64 {
    if 0.0 <= time <= horizon {
      min(apart.length(), a.radius + b.radius) <= (apart - (new_a - new_b) * time).length() + error
    }
  }
}

// The distance from a disk's center, after it has moved for a time, to the point that's a share of
// the way along a wall.
pub spec fn distance_after(disk: Disk, velocity: Vector, time: F64, wall: Wall, share: F64) -> F64 {
  (part_way(wall.start - disk.position, wall.end - disk.position, share) - velocity * time).length()
}

pub spec fn part_way(from: Vector, to: Vector, share: F64) -> Vector {
  from * (1.0 - share) + to * share
}

// A disk's radius, its distances to a wall's ends, and all that a velocity covers in the horizon.
pub spec fn wall_sweep(disk: Disk, velocity: Vector, wall: Wall, horizon: F64) -> F64 {
  opaque
  (wall.start - disk.position).length()
    + (wall.end - disk.position).length()
    + disk.radius
    + velocity.length() * horizon
}

// Whether a velocity takes a disk neither into a wall, nor deeper into it. No point of the wall
// gets nearer to the center than the radius, or than some point of it is already.
pub spec fn stays_out_of(
  disk: Disk,
  velocity: Vector,
  wall: Wall,
  horizon: F64,
  time: F64,
  share: F64,
) -> Bool {
  opaque
  error = 1e-10 * wall_sweep(disk, velocity, wall, horizon)
  later = distance_after(disk, velocity, time, wall, share)
  disk.radius <= later + error or any nearest: F64 {
    0.0 <= nearest <= 1.0
      and part_way(wall.start - disk.position, wall.end - disk.position, nearest).length()
        <= later + error
  }
}

// The prover can't follow rounding over the whole range that's accepted, so those claims keep to
// the ordinary numbers below.
pub spec fn is_ordinary(disk: Disk) -> Bool {
  0.0 <= disk.radius <= 1e9
    and disk.position.x.abs() <= 1e9
    and disk.position.y.abs() <= 1e9
    and disk.velocity.x.abs() <= 1e9
    and disk.velocity.y.abs() <= 1e9
}

pub spec fn are_ordinary(a: Disk, b: Disk) -> Bool {
  is_ordinary(a)
    and is_ordinary(b)
    and (b.position - a.position).length() + (a.radius + b.radius) >= 1e-9
}

pub spec fn is_ordinary_wall(wall: Wall) -> Bool {
  span = wall.end - wall.start
  fits(wall.start, 1e9)
    and fits(wall.end, 1e9)
    and (wall.start == wall.end or span.x.abs() >= 1e-9 or span.y.abs() >= 1e-9)
}

// Whether two ordinary disks are apart. The two halves say the same, but the prover doesn't know
// that rounding is symmetric.
pub spec fn are_apart(a: Disk, b: Disk) -> Bool {
  (are_ordinary(a, b) and (b.position - a.position).length() > a.radius + b.radius)
    and (are_ordinary(b, a) and (a.position - b.position).length() > b.radius + a.radius)
}

// Whether two disks keep pace exactly, or differ by enough to have a direction.
pub spec fn have_clear_motion(a: Disk, b: Disk) -> Bool {
  a.velocity == b.velocity or (a.velocity - b.velocity).length() >= 1e-20
}

pub spec fn has_ordinary_top_speed(disk: Disk) -> Bool {
  disk.top_speed == 0.0 or 1e-9 <= disk.top_speed <= 1e9
}

// Whether a preferred velocity is ordinary, for a disk that a neighbor asks for a speed of `asked`.
pub spec fn is_ordinary_wish(preferred: Vector, asked: F64) -> Bool {
  fits(preferred, 1e9) and (preferred.length() >= 1e-20 or asked >= 1e-20)
}
