// Two disks on an empty floor, one of which may be too slow to do its share.

import random
import sidestep { Choice, Disk, Timing, Vector, choose_velocities, constraint_on }
import vectors { vec2 }
import ./scenes {
  Layout, Scene, cart, gap_after, least_gap, moved, new_disk, random_size, random_vector, scenes_of,
}

const timing = Timing { horizon: 2.0 }

const fast = new_disk(velocity: vec2(3.0, 0.0), top_speed: 3.0)

fn expect_velocities(choices: [Choice], first: Vector, second: Vector) {
  expect (choices[0].velocity - first).length() < 1e-5
  expect (choices[1].velocity - second).length() < 1e-5
}

// The speed at which a disk is asked to move along its half-plane's normal.
fn asked_of(disk: Disk, other: Disk, when: Timing) -> F64 {
  :keep_to(plane) = constraint_on(disk, other, when) else panic("expected a half-plane")
  plane.offset
}

test "a fast disk brakes for one that's already at its top speed" {
  slow = new_disk(at: vec2(1.1, 0.0), velocity: vec2(1.0, 0.0), top_speed: 1.0)
  choices = choose_velocities([fast, slow], timing)
  expect choices.all(choice => choice.is_safe)
  expect_velocities(choices, vec2(1.42975, -0.71958), vec2(0.90909, 0.41660))
}

test "a fast disk and a slow one name each other, in either order" {
  slow = new_disk(at: vec2(1.25, 0.0), velocity: vec2(1.0, 0.0), top_speed: 1.0)
  choices = choose_velocities([fast, slow], timing)
  expect_velocities(choices, vec2(1.88, -0.84), vec2(0.8, 0.6))
  for i, choice in choose_velocities([slow, fast], timing) {
    expect choice.is_safe and choice.constrained_by == [1 - i]
    expect choices[1 - i] == Choice { ..choice, constrained_by: [i] }
  }
}

test "a slow disk that can manage its share keeps it" {
  choices = choose_velocities([fast, new_disk(at: vec2(1.25, 0.0), top_speed: 1.0)], timing)
  expect choices.all(choice => choice.is_safe)
  expect_velocities(choices, vec2(1.56, -1.08), vec2(0.48, 0.36))
}

test "a fast disk does the rest of the parting" {
  slow = new_disk(at: vec2(0.75, 0.0), velocity: vec2(1.0, 0.0), top_speed: 1.0)
  choices = choose_velocities([fast, slow], Timing { ..timing, parting: 0.5 })
  expect choices.all(choice => choice.is_safe)
  expect_velocities(choices, vec2(0.5, 0.0), vec2(1.0, 0.0))
}

test "disks that can't part in time are both marked, and fall short by top speed" {
  slow = new_disk(at: vec2(0.5, 0.0), velocity: vec2(1.0, 0.0), top_speed: 1.0)
  hurried = Timing { ..timing, parting: 0.1 }
  expect asked_of(fast, slow, hurried) == 3.75 and asked_of(slow, fast, hurried) == 1.25
  choices = choose_velocities([fast, slow], hurried)
  expect choices.all(choice => not choice.is_safe)
  expect_velocities(choices, vec2(-3.0, 0.0), vec2(1.0, 0.0))
}

test "an obstacle has no share" {
  choices = choose_velocities([fast, new_disk(at: vec2(1.25, 0.0), top_speed: 0.0)], timing)
  expect choices.all(choice => choice.is_safe)
  expect_velocities(choices, vec2(1.08, -1.44), vec2(0.0, 0.0))
}

test "a disk that needs all of its top speed to keep pace hands nothing over" {
  follower = new_disk(velocity: vec2(1.3, 0.0), top_speed: 2.5)
  leader = new_disk(at: vec2(1.0, 0.0), velocity: vec2(1.3, 0.0), top_speed: 1.3)
  expect asked_of(follower, leader, timing) == -1.3 and asked_of(leader, follower, timing) == 1.3
  for choice in choose_velocities([follower, leader], timing) {
    expect choice == Choice { velocity: vec2(1.3, 0.0), is_safe: true, constrained_by: [] }
  }
}

fn random_heading(edit rng: random.Rng) -> Vector {
  random_vector(edit rng, 1.0).normalize_or_zero()
}

// Two disks that are apart and in reach, from all over the ordinary numbers. Most of them are at
// their top speeds or over, and many are in a chase.
fn lone_pair(edit rng: random.Rng) -> Scene {
  (meter, pace) = (random_size(edit rng, -8.0, 7.0), random_size(edit rng, -8.0, 8.0))
  horizon = (meter / pace * random_size(edit rng, 0.0, 3.0)).clamp(1e-9, 1e9)
  ahead = random_heading(edit rng)
  gap = random_size(edit rng, -14.0, 1.0)
  split = rng.float()
  var disks = List<Disk>()
  for (place, size) in [(0.0, split), (1.0 + gap, 1.0 - split)] {
    top_speed = if rng.chance(0.3) {
      random_size(edit rng, -9.0, 8.5)
    } else {
      pace * random_size(edit rng, -0.5, 0.5)
    }

    heading = if rng.chance(0.5) { ahead } else { random_heading(edit rng) }
    velocity = heading * top_speed * [rng.float(), 1.0, 2.0][rng.below(3)]
    preferred = if rng.chance(0.5) { velocity } else { random_vector(edit rng, top_speed) }
    position = ahead * place * meter
    disks.push(Disk { position, radius: size * meter, velocity, preferred, top_speed })
  }

  Scene { disks, timing: Timing { horizon }, meter, pace }
}

fn expect_safe_and_clear(scene: Scene) {
  (a, b) = (scene.disks[0], scene.disks[1])
  for disks in [[a, b], [cart(a), b], [a, cart(b)]] {
    expect_no_collision(disks, scene.timing, scene.meter)
  }
}

fn expect_no_collision(disks: [Disk], when: Timing, meter: F64) {
  choices = choose_velocities(disks, when)
  expect choices.all(choice => choice.is_safe)

  next = moved(disks, choices)
  travel = (disks + next).sum(disk => disk.velocity.length()) * when.horizon
  expect least_gap(next[0], next[1], when.horizon) > -1e-14 * (meter + travel)
}

test "two disks that are apart and alone are both safe, and don't collide" (seed: u32) {
  var rng = random.new(seed)
  for _ in 0..100 { expect_safe_and_clear(lone_pair(edit rng)) }
}

// The leader's share then comes to all of its top speed, give or take a rounding error.
test "a lone pair is safe when the leader can only just keep ahead" (seed: u32) {
  var rng = random.new(seed)
  for _ in 0..100 {
    var scene = lone_pair(edit rng)
    velocity = scene.disks[1].position.normalize_or_zero() * scene.pace
    gain = if rng.chance(0.5) { 0.0 } else { rng.normal() * random_size(edit rng, -16.0, -10.0) }
    scene.disks[0].velocity = velocity * (1.0 + gain)
    scene.disks[1].velocity = velocity
    scene.disks[1].top_speed = velocity.length()
    if rng.chance(0.3) { scene.disks[0].top_speed = velocity.length() }
    expect_safe_and_clear(scene)
  }
}

test "a lone pair is safe however slowly it moves, or would like to" (seed: u32) {
  var rng = random.new(seed)
  for _ in 0..100 {
    var scene = lone_pair(edit rng)
    for edit disk in scene.disks {
      disk.preferred *= if rng.chance(0.3) { 0.0 } else { random_size(edit rng, -323.0, 0.0) }
      if rng.chance(0.5) { disk.velocity *= random_size(edit rng, -323.0, 0.0) }
      if rng.chance(0.3) { disk.top_speed = 0.0 }
    }

    expect_safe_and_clear(scene)
  }
}

test "a lone pair is safe however fast it would like to go" (seed: u32) {
  var rng = random.new(seed)
  for _ in 0..100 {
    var scene = lone_pair(edit rng)
    for edit disk in scene.disks {
      disk.preferred = random_vector(edit rng, random_size(edit rng, 0.0, 50.0))
    }

    expect_safe_and_clear(scene)
  }
}

fn expect_marked_only_if_too_slow(a: Disk, b: Disk, scene: Scene) {
  deadline = scene.timing.parting else scene.timing.horizon
  spare = gap_after(a, b, 0.0) + (a.top_speed + b.top_speed) * deadline
  for i, choice in choose_velocities([a, b], scene.timing) {
    if spare > 1e-12 * scene.meter { expect choice.is_safe }
    if spare < -1e-12 * scene.meter { expect choice.is_safe == ([a, b][i].top_speed == 0.0) }
  }
}

test "a lone pair is marked just when it can't part in time" (seed: u32, layout: Layout) {
  for scene in scenes_of(seed, 20, layout) {
    for i, a in scene.disks {
      for b in scene.disks[..i] {
        if a.position != b.position { expect_marked_only_if_too_slow(a, b, scene) }
      }
    }
  }
}

test "disks that can just part in time are both safe, and any later both marked" {
  parting = each(0.125, 0.125 + 1e-16, 0.125 + 1e-14, 0.125 - 2e-17)
  top_speed = each(0.25, 1.0, 2.0, 3.0)
  disks = [
    new_disk(velocity: vec2(each(0.0, 1.0, 3.0), 0.0), top_speed: 4.0 - top_speed),
    new_disk(at: vec2(0.5, 0.0), velocity: vec2(each(1.0, -3.0), 0.0), top_speed: top_speed),
  ]
  choices = choose_velocities(disks, Timing { ..timing, parting })
  expect choices.all(choice => choice.is_safe == (parting >= 0.125))
}

test "nobody takes on more because a third disk boxes its neighbor in" {
  pair = [fast, new_disk(at: vec2(1.25, 0.0), top_speed: 1.0)]
  post = new_disk(at: vec2(2.05, 0.6), top_speed: 0.0)
  choices = choose_velocities(pair + [post], timing)
  expect not choices[1].is_safe
  expect choices[0] == choose_velocities(pair, timing)[0]
}

// The leader's share is all of its top speed, and hardly any other velocity rounds the right way.
test "a disk that can only do its share by carrying on isn't marked" {
  follower = new_disk(
    velocity: vec2(13758772.560990129, -19759795.229481224),
    radius: 2.0765680339782105e-8,
    top_speed: 37825785.523195125,
  )

  leader = Disk {
    position: vec2(1.801640840930414e-7, -2.587444042413434e-7),
    radius: 2.94524287663101e-7,
    velocity: vec2(13758772.560990132, -19759795.229481228),
    preferred: vec2(-1410798.8533281875, 12083487.982032195),
    top_speed: 24078067.403678477,
  }

  expect choose_velocities([follower, leader], Timing { horizon: 1e-9 })[1]
    == Choice { velocity: leader.velocity, is_safe: true, constrained_by: [0] }
}

test "a disk that has all but stopped isn't marked beside a post" {
  arriving =
    new_disk(velocity: vec2(5.0, 2.0), preferred: vec2(each(1e-170, 1e-300), 0.0), radius: 1.0)
  post = new_disk(at: vec2(5.0, 2.0), radius: 1.0, top_speed: 0.0)
  choice = choose_velocities([arriving, post], Timing { horizon: 4.0 })[0]
  expect choice.is_safe and choice.constrained_by == [1] and choice.velocity.length() < 1e-150
}
