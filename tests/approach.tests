import sidestep { Approach, Collision, Disk, closest_approach, collision_courses }
import vectors { vec2 }
import ./scenes {
  Count, Layout, extreme_scene, gap_after, least_gap, new_disk, random_crowd, scenes_of,
}

test "disks that meet head-on touch before their centers do" {
  a = new_disk(velocity: vec2(1.0, 0.0), radius: 1.0)
  b = new_disk(at: vec2(10.0, 0.0), velocity: vec2(-1.0, 0.0), radius: 1.0)
  expect closest_approach(a, b) == Approach { time: 5.0, gap: -2.0, contact: 4.0 }
}

test "a graze is a contact, and a near miss isn't" {
  mover = new_disk(velocity: vec2(2.0, 0.0), radius: 1.0)
  expect closest_approach(mover, new_disk(at: vec2(10.0, 2.0), radius: 1.0))
    == Approach { time: 5.0, gap: 0.0, contact: 5.0 }
  expect closest_approach(mover, new_disk(at: vec2(10.0, 2.5), radius: 1.0))
    == Approach { time: 5.0, gap: 0.5, contact: none }
}

test "a point that heads straight for another hits it" {
  point = new_disk(velocity: vec2(1.0, 3.0), radius: 0.0)
  time = F64(each(1..10))
  target = new_disk(at: vec2(time, 3.0 * time), radius: 0.0)
  expect closest_approach(point, target).contact is some(found) and (found - time).abs() < 1e-12
  expect collision_courses([point, target], 10.0).size == 1
}

// Euclid's formula gives a velocity whose speed is a whole number too.
test "a graze in whole numbers is exact, in any direction" (m: i8, n: i8, time: u8, aside: i8) {
  (p, q) = (F64(m), F64(n))
  velocity = vec2(p * p - q * q, 2.0 * p * q)
  radius = (p * p + q * q) * F64(aside).abs() / 2.0
  mover = new_disk(velocity: velocity, radius: radius)
  position = velocity * (F64(time) + 1.0) + velocity.perpendicular() * F64(aside)
  approach = closest_approach(mover, new_disk(at: position, radius: radius))
  expect approach.gap == 0.0 and approach.contact == approach.time
}

test "disks that aren't closing in are closest now" {
  mover = new_disk(velocity: vec2(each(0.0, -1.0, 1e-200), 0.0), radius: 1.0)
  expect closest_approach(mover, new_disk(at: vec2(5.0, 0.0), radius: 1.0))
    == Approach { time: 0.0, gap: 3.0, contact: none }
}

test "disks that overlap are in contact now, whichever way they're going" {
  mover = new_disk(velocity: vec2(each(-1.0, 0.0, 1.0), 0.0), radius: 1.0)
  expect closest_approach(mover, new_disk(at: vec2(each(0.0, 2.0), 0.0), radius: 1.0)).contact
    == 0.0
}

test "a prediction agrees with moving the disks" (seed: u32) {
  [a, b] = random_crowd(seed, 2, 3.0) else panic("two disks were asked for")
  approach = closest_approach(a, b)
  expect approach == closest_approach(b, a)
  expect (gap_after(a, b, approach.time) - approach.gap).abs() < 1e-9
  expect (approach.contact is not none) == (approach.gap <= 0.0)
  if approach.contact is some(time) and time > 0.0 { expect gap_after(a, b, time).abs() < 1e-9 }

  for step in 0..200 {
    time = F64(step) / 20.0
    expect gap_after(a, b, time) > approach.gap - 1e-9
    if time < (approach.contact else F64.infinity()) { expect gap_after(a, b, time) > -1e-9 }
  }
}

test "a prediction is right in other settings" (seed: u32, layout: Layout) {
  for scene in scenes_of(seed, 12, layout) {
    tolerance = 1e-12 * scene.meter
    for i, a in scene.disks {
      for b in scene.disks[..i] {
        Approach { time, gap, contact } = closest_approach(a, b)
        expect (gap - least_gap(a, b, F64.infinity())).abs() < tolerance
        expect (gap - gap_after(a, b, time)).abs() < tolerance
        if contact is some(first) {
          expect first <= time and gap_after(a, b, first) < tolerance
          expect first == 0.0 or least_gap(a, b, first) > -tolerance
        }
      }
    }
  }
}

test "a number that can't be used is refused by name" {
  bad = each(F64.nan(), F64.infinity(), -1e51, 1e51)
  good = new_disk(radius: 1.0)
  vector = each(vec2(bad, 0.0), vec2(0.0, bad))
  expect closest_approach(Disk { ..good, position: vector }, good) fails :disk(0, :position)
  expect closest_approach(good, Disk { ..good, velocity: vector }) fails :disk(1, :velocity)
  expect closest_approach(good, Disk { ..good, preferred: vector }) fails :disk(1, :preferred)

  size = each(bad, -0.5)
  expect closest_approach(good, Disk { ..good, radius: size }) fails :disk(1, :radius)
  expect closest_approach(good, Disk { ..good, top_speed: size }) fails :disk(1, :top_speed)
}

expect "{sidestep.BadInput.disk(3, :radius)}" == "disk 3: radius must be from 0 to 1e50"

test "collision courses come soonest first, up to and including the horizon" {
  disks = [
    new_disk(velocity: vec2(1.0, 0.0), radius: 1.0),
    new_disk(at: vec2(10.0, 0.0), radius: 1.0),
    new_disk(at: vec2(5.0, 0.0), radius: 1.0),
    new_disk(at: vec2(0.0, 9.0), radius: 1.0),
  ]
  soon = Collision { first: 0, second: 2, time: 3.0 }
  expect collision_courses(disks, 7.9) == [soon]
  expect collision_courses(disks, 8.0) == [soon, Collision { first: 0, second: 1, time: 8.0 }]
  expect collision_courses([], 1.0) == []
  expect collision_courses(disks, -1.0) fails :horizon
  expect collision_courses([new_disk(at: vec2(F64.nan(), 0.0))], 1.0) fails :disk(0, :position)
}

test "collision courses are those that trying every pair finds" (seed: u32, is_rounded: Bool) {
  var disks = random_crowd(seed, 60, 12.0)
  if is_rounded {  // Tenths give many grazes, which round either way.
    for edit disk in disks {
      disk.position = disk.position.map(F64.round) / 10.0
      disk.velocity = disk.velocity.map(F64.round) / 10.0
      disk.radius = 0.1
    }
  }

  expect_every_pair_listed(disks, 3.0)
}

test "no course is missed in other settings" (seed: u32, count: Count, layout: Layout) {
  for scene in scenes_of(seed, count, layout) {
    expect_every_pair_listed(scene.disks, scene.timing.horizon)
  }
}

test "points too close for their distance to be measured are listed, as they're predicted" {
  points = [0.0, 1e-170].map(x => new_disk(at: vec2(x, 0.0), radius: 0.0))
  expect_every_pair_listed(points, 1.0)
}

test "no course is missed at the ends of the range" (seed: u32) {
  scene = extreme_scene(seed)
  expect_every_pair_listed(scene.disks, scene.timing.horizon)
}

fn expect_every_pair_listed(disks: [Disk], horizon: F64) {
  var expected = List<Collision>()
  for first, a in disks {
    for second in first + 1..disks.size {
      time = closest_approach(a, disks[second]).contact else continue
      if time <= horizon { expected.push(Collision { first, second, time }) }
    }
  }

  expect collision_courses(disks, horizon) == expected.sorted_by(collision => collision.time)
}
