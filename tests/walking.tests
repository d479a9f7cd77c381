// These follow disks over many steps, as an animation would.

import math { tau }
import random
import sidestep { Timing, Wall }
import vectors { vec2 }
import ./scenes {
  cart, gap_after, least_gap_to, new_disk, random_vector, step_time, take_step, wall,
}

const timing = Timing { horizon: 3.0, parting: step_time }

test "disks that meet exactly head-on get past each other, or past a post" {
  heading = each(vec2(1.0, 0.0), vec2(0.0, -1.0), vec2(0.6, 0.8))
  is_post = each(false, true)
  start = heading * each(2.5, 8.0, 30.0)
  var disks = [
    new_disk(preferred: heading, radius: 1.0),
    new_disk(
      at: start,
      preferred: -heading,
      radius: 1.0,
      top_speed: if is_post { 0.0 } else { 2.0 },
    ),
  ]

  for _ in 0..400 {
    expect take_step(edit disks, timing)
    expect gap_after(disks[0], disks[1], 0.0) > -1e-9
  }

  expect (disks[0].position - disks[1].position).dot(heading) > 2.0
}

test "disks that start on the same spot spread out" {
  var disks = List.filled(each(2, 7), new_disk(velocity: vec2(1.0, 0.0), radius: 1.0))
  for _ in 0..100 { _ = take_step(edit disks, timing) }
  for i, a in disks { expect disks[..i].all(b => gap_after(a, b, 0.0) > -1e-6) }
}

// README.md gives this advice, since a perfect ring that heads straight across jams in the middle.
test "a perfect ring gets across if everyone bears right" {
  count = each(8, 20)
  goals = List.filled_by(count, i => {
    angle = tau * F64(i) / F64(count)
    vec2(angle.cos(), angle.sin()) * 15.0
  })

  var disks = goals.map(goal => new_disk(at: -goal, radius: 1.0))
  for _ in 0..1200 {
    for i, goal in goals {
      ahead = goal - disks[i].position
      wish = ahead / max(ahead.length(), 1.0)
      disks[i].preferred = wish - wish.perpendicular() * 0.2
    }

    _ = take_step(edit disks, timing)
  }

  for i, goal in goals { expect (goal - disks[i].position).length() < 0.1 }
}

test "a disk that heads straight at the end of a wall gets past it" {
  heading = each(vec2(1.0, 0.0), vec2(0.0, -1.0), vec2(0.6, 0.8))
  divider = Wall { start: heading * each(1.5, 8.0), end: heading * 12.0 }
  var disks = [new_disk(preferred: heading, radius: 1.0)]
  for _ in 0..400 { expect take_step(edit disks, timing, [divider]) }
  expect disks[0].position.dot(heading) > 13.0
}

test "a disk that leans on a row of walls slides along it, and doesn't catch on the joints" {
  along = each(vec2(1.0, 0.0), vec2(0.6, 0.8), vec2(1.0, 3.0).normalize_or_zero())
  beside = along.perpendicular()
  walls = List.filled_by(40, i => Wall {
    start: beside + along * F64(i),
    end: beside + along * F64(i + 1),
  })

  // From rest it would start slowly, since the nearest way into the next wall is then ahead of it.
  var disks = [new_disk(velocity: along, preferred: along + beside, radius: 1.0)]
  for _ in 0..300 { expect take_step(edit disks, timing, walls) }
  expect (disks[0].position - along * 30.0).length() < 1e-3
}

// Everyone pushes toward a door, which may be too narrow for them.
test "a crowd at a door is never pressed into the walls" (seed: u32) {
  var rng = random.new(seed)
  turn = random_vector(edit rng, 1.0).normalize_or_zero()
  half = 0.8 + 1.2 * rng.float()
  walls = [wall(0.0, half, -6.0, 9.0), wall(0.0, -half, 0.0, -9.0)].map(barrier => Wall {
    start: barrier.start.rotate(turn),
    end: barrier.end.rotate(turn),
  })

  // They start out overlapping each other, so that many are boxed in.
  var disks = List.filled_by(12, _ => {
    position = (vec2(-4.5, -2.0) + random_vector(edit rng, 2.5)).rotate(turn)
    new_disk(at: position, radius: 1.0)
  })

  for _ in 0..60 {
    for edit disk in disks {
      disk.preferred = (turn * 3.0 - disk.position).normalize_or_zero() * 2.0
    }

    _ = take_step(edit disks, timing, walls)
    for disk in disks {
      expect walls.all(barrier => least_gap_to(disk, barrier, -step_time) > -1e-12)
    }
  }
}

test "a cart drives straight through an oncoming crowd, on time" (seed: u32) {
  var rng = random.new(seed)
  crowd = List.filled_by(24, i => {
    place = vec2(F64(2 + i / 4), F64(i % 4) - 1.5) * 2.5 + random_vector(edit rng, 0.7)
    new_disk(at: place, velocity: vec2(-1.0, 0.0))
  })

  var disks = [cart(new_disk(preferred: vec2(1.2, 0.0)))] + crowd
  for _ in 0..100 {
    _ = take_step(edit disks, timing)
    expect disks[1..].all(other => gap_after(disks[0], other, 0.0) > -1e-9)
  }

  expect (disks[0].position - vec2(12.0, 0.0)).length() < 1e-9
}

// Its way around the first leads into the second, and no straight line leads between them.
test "a cart weaves between staggered obstacles" {
  eager = cart(new_disk(preferred: vec2(1.2, -0.2)))
  var disks = [
    eager,
    new_disk(at: vec2(0.32, -0.95), top_speed: 0.0),
    new_disk(at: vec2(1.75, 0.75), top_speed: 0.0),
  ]
  for _ in 0..100 { expect take_step(edit disks, timing) }
  expect disks[0].position.x > 5.0
}
