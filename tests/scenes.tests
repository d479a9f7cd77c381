// Disks for the tests to use.

import random
import sidestep { Disk, Vector }
import vectors { vec2 }

// A disk of radius 1 and top speed 2, which would like to keep going as it is.
pub fn walker(x: F64, y: F64, speed_x: F64 = 0.0, speed_y: F64 = 0.0) -> Disk {
  velocity = vec2(speed_x, speed_y)
  Disk { position: vec2(x, y), radius: 1.0, velocity, preferred: velocity, top_speed: 2.0 }
}

pub fn random_vector(edit rng: random.Rng, size: F64) -> Vector {
  vec2(2.0 * rng.float() - 1.0, 2.0 * rng.float() - 1.0) * size
}

// Disks of mixed sizes and speeds. Some overlap, some can't move, and some are over their top
// speed.
pub fn random_crowd(seed: u32, count: Size, spread: F64) -> List<Disk> {
  var rng = random.new(seed)
  List.filled_by(count, _ => Disk {
    position: random_vector(edit rng, spread),
    radius: rng.float(),
    velocity: random_vector(edit rng, 1.5),
    preferred: random_vector(edit rng, 1.5),
    top_speed: if rng.chance(0.1) { 0.0 } else { 0.5 + 2.0 * rng.float() },
  })
}

// The distance between two disks' edges after they've kept their velocities for a time.
pub fn gap_after(a: Disk, b: Disk, time: F64) -> F64 {
  apart = (b.position + b.velocity * time) - (a.position + a.velocity * time)
  apart.length() - a.radius - b.radius
}
