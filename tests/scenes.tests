// Disks and walls for the tests to use.

import random
import sidestep { Choice, Disk, Timing, Vector, Wall, choose_velocities }
import vectors { vec2 }

// A disk would like to keep going as it is, unless it's given a preferred velocity. Label each
// argument, so that a reader can tell a position from a velocity.
pub fn new_disk(
  at: Vector = vec2(0.0, 0.0),
  velocity: Vector = vec2(0.0, 0.0),
  preferred: Vector? = none,
  radius: F64 = 0.5,
  top_speed: F64 = 2.0,
) -> Disk {
  Disk { position: at, radius, velocity, preferred: preferred else velocity, top_speed }
}

pub fn cart(disk: Disk) -> Disk { Disk { ..disk, has_right_of_way: true } }

pub fn random_vector(edit rng: random.Rng, size: F64) -> Vector {
  vec2(2.0 * rng.float() - 1.0, 2.0 * rng.float() - 1.0) * size
}

// Disks of mixed sizes and speeds. Some overlap, some can't move, and some are over their top
// speed.
pub fn random_crowd(seed: u32, count: Size, spread: F64) -> List<Disk> {
  var rng = random.new(seed)
  List.filled_by(count, _ => Disk {
    position: random_vector(edit rng, spread),
    radius: rng.float(),
    velocity: random_vector(edit rng, 1.5),
    preferred: random_vector(edit rng, 1.5),
    top_speed: if rng.chance(0.1) { 0.0 } else { 0.5 + 2.0 * rng.float() },
  })
}

pub type Count = Int where 0 <= it <= 60
pub type Layout = packed | loose | on_a_grid | mismatched

// A grid has exact ties, disks that just touch, and disks that are identical. Mismatched disks
// differ a thousandfold in size and speed, and some have a top speed that's as good as none.
pub fn crowd_of(seed: u32, count: Count, layout: Layout) -> List<Disk> {
  var rng = random.new(~seed)
  match layout {
    :packed => random_crowd(seed, count, 6.0)
    :loose => random_crowd(seed, count, 25.0)
    :on_a_grid => random_crowd(seed, count, 5.0).map(disk => Disk {
      position: disk.position.map(F64.round),
      radius: 0.5,
      velocity: (disk.velocity / 2.0).map(F64.round),
      preferred: (disk.preferred / 2.0).map(F64.round),
      top_speed: min(disk.top_speed.ceil(), 1.0),
    })
    :mismatched => random_crowd(seed, count, 12.0).map(disk => {
      pace = random_size(edit rng, -2.0, 1.0)
      headroom = if rng.chance(0.2) { random_size(edit rng, 0.0, 9.0) } else { 1.0 }
      Disk {
        position: disk.position,
        radius: if rng.chance(0.1) { 0.0 } else { disk.radius * random_size(edit rng, -2.0, 1.0) },
        velocity: disk.velocity * pace,
        preferred: disk.preferred * pace,
        top_speed: disk.top_speed * pace * headroom,
      }
    })
  }
}

// Returns a number between two powers of ten, and is as likely to pick from one decade as another.
pub fn random_size(edit rng: random.Rng, low: F64, high: F64) -> F64 {
  10.0.pow(low + (high - low) * rng.float())
}

// `meter` and `pace` are a typical distance and speed in the scene's units, to scale tolerances by.
pub data Scene { disks: List<Disk>, timing: Timing, meter: F64 = 1.0, pace: F64 = 1.0 }

// Returns one crowd twice: in an everyday setting, and in one that's drawn at random.
pub fn scenes_of(seed: u32, count: Count, layout: Layout) -> List<Scene> {
  crowd = crowd_of(seed, count, layout)
  [Scene { disks: crowd, timing: Timing { horizon: 2.0 } }, random_setting(crowd, seed +% 1)]
}

// Gives a crowd its own horizons, parting time and units, and may move it far from the origin.
fn random_setting(crowd: [Disk], seed: u32) -> Scene {
  var rng = random.new(seed)

  // Whole numbers and powers of two keep a grid's ties exact.
  meter = 2.0.powi(rng.between(-50, 50))
  second = 2.0.powi(rng.between(-50, 50))
  pace = meter / second
  center = random_vector(edit rng, random_size(edit rng, -3.0, 15.0)).map(F64.round)
  disks = crowd.map(disk => Disk {
    position: (center + disk.position) * meter,
    radius: disk.radius * meter,
    velocity: disk.velocity * pace,
    preferred: disk.preferred * pace,
    top_speed: disk.top_speed * pace,
  })

  horizon = if rng.chance(0.3) { F64(rng.between(1, 4)) } else { random_size(edit rng, -2.0, 3.0) }
  parting = if rng.chance(0.3) { none } else { some(random_size(edit rng, -2.0, 3.0) * second) }
  wall_horizon = if rng.chance(0.3) {
    none
  } else {
    some(random_size(edit rng, -2.0, 3.0) * second)
  }

  Scene { disks, timing: Timing { horizon: horizon * second, parting, wall_horizon }, meter, pace }
}

// A few disks whose numbers come from all over the accepted range.
pub fn extreme_scene(seed: u32) -> Scene {
  var rng = random.new(seed)
  sizes = [0.0, 5e-324, 1e-160, 1e-100, 1e-50, 1e-9, 1.0, 3.0, 1e9, 1e50]
  disks = List.filled_by(6, _ => {
    n = List.filled_by(
      8,
      i => sizes[rng.below(10)] * if i < 6 and rng.chance(0.5) { -1.0 } else { 1.0 },
    )
    Disk {
      position: vec2(n[0], n[1]),
      velocity: vec2(n[2], n[3]),
      preferred: vec2(n[4], n[5]),
      radius: n[6],
      top_speed: n[7],
    }
  })

  timing = Timing {
    horizon: sizes[4 + rng.below(6)],
    parting: sizes[4 + rng.below(6)],
    wall_horizon: sizes[4 + rng.below(6)],
  }

  Scene { disks, timing, pace: 1e50 }
}

// The distance between two disks' edges after they've kept their velocities for a time.
pub fn gap_after(a: Disk, b: Disk, time: F64) -> F64 {
  apart = (b.position - a.position) + (b.velocity - a.velocity) * time
  apart.length() - a.radius - b.radius
}

// The smallest that the gap gets within a time. This doesn't rely on the package's own predictions.
pub fn least_gap(a: Disk, b: Disk, horizon: F64) -> F64 {
  closing = a.velocity - b.velocity
  approach = (b.position - a.position).dot(closing)
  gap_after(a, b, if approach > 0.0 { min(approach / closing.dot(closing), horizon) } else { 0.0 })
}

// How many meters deeper into each other two disks get within the horizon. It's negative if they
// miss.
pub fn deepening(a: Disk, b: Disk, scene: Scene) -> F64 {
  (min(gap_after(a, b, 0.0), 0.0) - least_gap(a, b, scene.timing.horizon)) / scene.meter
}

pub fn wall(x: F64, y: F64, to_x: F64, to_y: F64) -> Wall {
  Wall { start: vec2(x, y), end: vec2(to_x, to_y) }
}

// Walls among a scene's disks. Some meet, repeat or have no length, and some run along an axis or
// through a center. Half have their ends on a grid, where a grid's disks just touch them.
pub fn walls_among(scene: Scene, seed: u32) -> List<Wall> {
  var rng = random.new(seed +% 2), walls = List<Wall>()
  for _ in 0..rng.below(12) {
    center = (rng.choice(scene.disks) else break).position
    is_on_grid = rng.chance(0.5)
    [from, to] = List.filled_by(2, _ => {
      step = random_vector(edit rng, 4.0)
      center + scene.meter * if is_on_grid { step.map(F64.round) / 2.0 } else { step }
    }) else panic("two ends were asked for")

    last = walls.last() else Wall { start: from, end: to }
    walls.push(match rng.below(8) {
      0 => Wall { start: from, end: from }
      1 => Wall { start: last.end, end: last.start }
      2 => Wall { start: last.end, end: to }
      3 => Wall { start: from, end: vec2(from.x, to.y) }
      4 => Wall { start: from, end: vec2(to.x, from.y) }
      else => Wall { start: from, end: to }
    })
  }

  walls
}

// A few walls whose ends come from all over the accepted range.
pub fn extreme_walls(seed: u32) -> List<Wall> {
  extreme_scene(~seed).disks.map(disk => Wall { start: disk.position, end: disk.velocity })
}

fn distance_to_segment(point: Vector, from: Vector, to: Vector) -> F64 {
  along = to - from
  share = if from == to { 0.0 } else { (point - from).dot(along) / along.dot(along) }
  (from + along * share.clamp(0.0, 1.0) - point).length()
}

// The least distance from a disk's edge to a wall, if it keeps its velocity for a time. This
// doesn't rely on the package's own geometry.
pub fn least_gap_to(disk: Disk, barrier: Wall, time: F64) -> F64 {
  (a, b) = (barrier.start - disk.position, barrier.end - disk.position)
  (here, there) = (vec2(0.0, 0.0), disk.velocity * time)
  var least = min(
    min(distance_to_segment(here, a, b), distance_to_segment(there, a, b)),
    min(distance_to_segment(a, here, there), distance_to_segment(b, here, there)),
  )

  // If its path crosses the wall's line, that may be nearer still.
  (before, after) = ((b - a).cross(here - a), (b - a).cross(there - a))
  if before * after < 0.0 {
    least = min(least, distance_to_segment(there * (before / (before - after)), a, b))
  }

  least - disk.radius
}

// Gives right of way to a few of a scene's disks, or to most of them.
pub fn with_carts(scene: Scene, seed: u32) -> Scene {
  var rng = random.new(seed +% 3)
  share = 0.1 + 0.7 * rng.float()
  Scene {
    ..scene,
    disks: scene.disks.map(disk => Disk { ..disk, has_right_of_way: rng.chance(share) }),
  }
}

// Returns the disks with the velocities that were chosen for them.
pub fn moved(disks: [Disk], choices: [Choice]) -> List<Disk> {
  List.filled_by(disks.size, i => Disk { ..disks[i], velocity: choices[i].velocity })
}

// Limits a velocity to a top speed, without the package's own way of doing that.
pub fn slowed(velocity: Vector, top_speed: F64) -> Vector {
  velocity.normalize_or_zero() * min(velocity.length(), top_speed)
}

pub const step_time = 0.1

// Chooses velocities and moves the disks, as an animation would. Returns whether all were safe.
pub fn take_step(edit disks: [Disk], timing: Timing, walls: [Wall] = []) -> Bool {
  choices = choose_velocities(disks, timing, walls)
  for i, choice in choices {
    disks[i].velocity = choice.velocity
    disks[i].position += choice.velocity * step_time
  }

  choices.all(choice => choice.is_safe)
}
