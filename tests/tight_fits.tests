// Disks that have next to no room to spare, so that rounding matters.

import random
import sidestep { Choice, Disk, Timing, Vector, choose_velocities, constraint_on }
import vectors { vec2 }
import ./scenes { new_disk, random_vector }

const timing = Timing { horizon: 3.0 }

test "a disk stops for a door that's a hair too narrow, and doesn't back away" {
  half_width = 2.0 - each(1e-13, 1e-12, 1e-11, 1e-9)
  disks = [
    new_disk(velocity: vec2(1.0, 0.0), radius: 1.0),
    new_disk(at: vec2(2.0, half_width), radius: 1.0, top_speed: 0.0),
    new_disk(at: vec2(2.0, -half_width), radius: 1.0, top_speed: 0.0),
  ]
  choice = choose_velocities(disks, timing)[0]
  expect choice.velocity.length() < 1e-8
  expect choice.is_safe and choice.constrained_by == [1, 2]
}

// Disks and posts that stand still on some of a floor's tiles. Those on adjacent tiles just touch.
fn tiled_crowd(edit rng: random.Rng) -> List<Disk> {
  var disks = List<Disk>()
  for column in 0..6 {
    for row in 0..6 {
      if rng.chance(0.4) { continue }
      disks.push(
        new_disk(
          at: vec2(2.0 * F64(column), 2.0 * F64(row)),
          preferred: random_vector(edit rng, 1.5),
          radius: 1.0,
          top_speed: if rng.chance(0.3) { 0.0 } else { 0.5 + 2.0 * rng.float() },
        )
      )
    }
  }

  disks
}

fn is_permitted(disks: [Disk], index: Int, velocity: Vector) -> Bool {
  others = disks[..index] + disks[index + 1..]
  velocity.length() <= disks[index].top_speed
    and others.all(other => constraint_on(disks[index], other, timing).permits(velocity))
}

// Turning and moving the floor bends each row by a rounding error, which leaves wedges of every
// narrowness. A rival that's drawn at random would never land in one.
test "no choice is further from its wish than a slower one that's permitted" (seed: u32) {
  var rng = random.new(seed)
  turn = random_vector(edit rng, 1.0).normalize_or_zero()
  corner = random_vector(edit rng, 10.0.powi(rng.below(10)))
  disks = tiled_crowd(edit rng)
    .map(disk => Disk { ..disk, position: corner + disk.position.rotate(turn) })

  for i, choice in choose_velocities(disks, timing) {
    wish = disks[i].preferred
    for rival in [vec2(0.0, 0.0), choice.velocity / 2.0] {
      if is_permitted(disks, i, rival) {
        expect (choice.velocity - wish).length() <= (rival - wish).length() + 1e-8
      }
    }
  }
}

test "a disk at its top speed isn't marked for being touched by one that keeps pace" {
  follower = new_disk(velocity: vec2(1.3, 0.0), radius: 1.0, top_speed: 2.5)
  leader = new_disk(at: vec2(2.0, 0.0), velocity: vec2(1.3, 0.0), radius: 1.0, top_speed: 1.3)
  for choice in choose_velocities([follower, leader], timing) {
    expect choice == Choice { velocity: vec2(1.3, 0.0), is_safe: true, constrained_by: [] }
  }
}

// A tiled crowd whose disks all have one velocity, which is the top speed of some of them.
fn marching_crowd(edit rng: random.Rng) -> List<Disk> {
  velocity = random_vector(edit rng, 1.0)
  tiled_crowd(edit rng)
    .map(disk => Disk { ..disk, velocity, top_speed: velocity.length() + disk.top_speed })
}

test "disks that keep pace and don't overlap may all carry on" (seed: u32) {
  var rng = random.new(seed)
  disks = marching_crowd(edit rng).map(disk => Disk { ..disk, preferred: disk.velocity })
  for i, choice in choose_velocities(disks, Timing { horizon: 10.0.powi(rng.between(-2, 20)) }) {
    expect choice == Choice { velocity: disks[i].velocity, is_safe: true, constrained_by: [] }
  }
}

test "a disk that just fits its aisle follows another along it, and isn't marked" {
  eager = new_disk(preferred: vec2(1.0, 0.0), radius: 1.0)
  ahead = new_disk(at: vec2(each(3.0, 4.0, 5.0), each(0.5, 1.0)), radius: 1.0)
  disks = [
    eager,
    new_disk(at: vec2(0.0, 2.0), radius: 1.0, top_speed: 0.0),
    new_disk(at: vec2(0.0, -2.0), radius: 1.0, top_speed: 0.0),
    ahead,
  ]

  choice = choose_velocities(disks, timing)[0]
  expect choice.is_safe and choice.constrained_by == [1, 2, 3]
  expect choice.velocity.x > 0.1 and choice.velocity.y == 0.0
}

fn expect_nobody_marked(seed: u32) {
  var rng = random.new(seed)
  for disks in [tiled_crowd(edit rng), marching_crowd(edit rng)] {
    for i, choice in choose_velocities(disks, timing) {
      expect choice.is_safe

      // The aisles run along the axes, and a disk has to use all that it can of one.
      wish = disks[i].preferred
      for step in [vec2(1e-4, 0.0), vec2(-1e-4, 0.0), vec2(0.0, 1e-4), vec2(0.0, -1e-4)] {
        rival = choice.velocity + step
        if (rival - wish).length() < (choice.velocity - wish).length() {
          expect not is_permitted(disks, i, rival)
        }
      }
    }
  }
}

test "nobody is marked in a crowd that could carry on, whatever they wish for" (seed: u32) {
  expect_nobody_marked(seed)
}

test "a disk isn't marked where two edges cross its aisle at the same point" {
  expect_nobody_marked(3033396202)
}
