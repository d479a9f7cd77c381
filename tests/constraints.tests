import random
import sidestep { Disk, HalfPlane, Timing, Vector, choose_velocities, constraint_on }
import vectors { vec2 }
import ./scenes {
  Layout, Scene, gap_after, least_gap, new_disk, random_crowd, random_vector, scenes_of, slowed,
}

const timing = Timing { horizon: 4.0 }

fn plane_on(disk: Disk, other: Disk, when: Timing = timing) -> HalfPlane {
  :keep_to(plane) = constraint_on(disk, other, when) else panic("expected a half-plane")
  plane
}

fn rightward_at_most(speed: F64) -> HalfPlane {
  HalfPlane { normal: vec2(-1.0, 0.0), offset: -speed }
}

test "equals may each use half of the gap between them" {
  expect plane_on(new_disk(radius: 1.0), new_disk(at: vec2(10.0, 0.0), radius: 1.0))
    == rightward_at_most(1.0)
}

test "the faster disk gets the larger share" {
  fast = new_disk(at: vec2(10.0, 0.0), radius: 1.0, top_speed: 6.0)
  expect plane_on(new_disk(radius: 1.0), fast) == rightward_at_most(0.5)
}

test "a disk that can't move is asked for nothing, even if it was moving" {
  post =
    new_disk(at: vec2(6.0, 0.0), velocity: vec2(each(0.0, 1.0), 0.0), radius: 1.0, top_speed: 0.0)
  expect plane_on(new_disk(radius: 1.0), post) == rightward_at_most(1.0)
  expect plane_on(post, new_disk(velocity: vec2(2.0, 0.0), radius: 1.0)).permits(vec2(0.0, 0.0))
}

test "a neighbor counts just as far as both could go at top speed" {
  disk = new_disk(radius: 1.0)
  expect constraint_on(disk, Disk { ..disk, position: vec2(18.0, 0.0) }, timing) is :keep_to(_)
  expect constraint_on(disk, Disk { ..disk, position: vec2(18.001, 0.0) }, timing) == :out_of_reach
  expect constraint_on(disk, Disk { ..disk, position: vec2(13.0, 13.0) }, timing) == :out_of_reach
}

test "disks that overlap have to part in time" {
  (a, b) = (new_disk(radius: 1.0), new_disk(at: vec2(1.0, 0.0), radius: 1.0))
  expect plane_on(a, b) == rightward_at_most(-0.125)
  expect plane_on(a, b, Timing { ..timing, parting: 0.5 }) == rightward_at_most(-1.0)
  expect constraint_on(a, a, timing) == :same_center
}

test "a constraint says which velocities it permits" {
  (disk, slow, fast) = (new_disk(radius: 1.0), vec2(1.0, 0.0), vec2(1.001, 0.0))
  ahead = constraint_on(disk, new_disk(at: vec2(10.0, 0.0), radius: 1.0), timing)
  expect ahead.permits(slow) and not ahead.permits(fast)
  expect constraint_on(disk, new_disk(at: vec2(99.0, 0.0), radius: 1.0), timing).permits(fast)
  expect not constraint_on(disk, disk, timing).permits(slow)
}

test "disks that meet exactly head-on keep to their right" {
  distance = each(5.0, 9.0)  // The first meets the cone's side, and the second its tip.
  a = new_disk(velocity: vec2(1.0, 0.0), radius: 1.0)
  b = new_disk(at: vec2(distance, 0.0), velocity: vec2(-1.0, 0.0), radius: 1.0)
  expect plane_on(a, b).normal.y < 0.0 and plane_on(b, a).normal.y > 0.0
}

// Whole numbers put the disks exactly in line, though the direction between them has to be rounded.
test "head-on disks keep to their right in every direction" {
  start = each(vec2(0.0, 0.0), vec2(-3e9, 7e9))
  arrival = each(1.0, 2.5, 4.0, 4.25)  // When their centers would meet. The horizon is 4.
  for x in -9..=9 {
    for y in -9..=9 {
      heading = vec2(F64(x), F64(y))
      if x != 0 or y != 0 { expect_keep_right(start, heading, arrival) }
    }
  }
}

test "disks that are head-on but for rounding keep to their right" (seed: u32) {
  var rng = random.new(seed)
  heading = random_vector(edit rng, 1.0).normalize_or_zero()
  expect_keep_right(random_vector(edit rng, 1000.0), heading, 0.6 + 3.8 * rng.float())
}

test "turning a head-on meeting only turns its half-plane" {
  speed = each(1.0, 1.25)
  distance = speed * each(5.0, 8.0, 9.0, 12.0)  // At 8, their centers would meet at the horizon.
  a = new_disk(velocity: vec2(speed, 0.0), radius: 1.0)
  b = new_disk(at: vec2(distance, 0.0), velocity: vec2(-speed, 0.0), radius: 1.0)
  expected = plane_on(a, b)
  for degrees in 0..360 {
    angle = F64(degrees).to_radians()
    heading = vec2(angle.cos(), angle.sin())
    found = plane_on(
      Disk { ..a, velocity: heading * speed },
      Disk { ..b, position: heading * distance, velocity: -heading * speed },
    )

    expect (found.normal - expected.normal.rotate(heading)).length() < 1e-12
    expect (found.offset - expected.offset).abs() < 1e-12
  }
}

fn expect_keep_right(start: Vector, velocity: Vector, arrival: F64) {
  speed = velocity.length()
  a = Disk {
    position: start,
    radius: speed / 2.0,
    velocity,
    preferred: velocity,
    top_speed: 2.0 * speed,
  }

  far_end = start + velocity * (2.0 * arrival)
  b = Disk { ..a, position: far_end, velocity: -velocity, preferred: -velocity }
  choices = choose_velocities([a, b], timing)
  for i, disk in [a, b] {
    expect disk.velocity.cross(plane_on(disk, [b, a][i]).normal) < -1e-4 * speed
    expect disk.velocity.cross(choices[i].velocity) < -1e-9 * speed * speed
  }
}

test "a time that can't be used is refused" {
  (a, b) = (new_disk(radius: 1.0), new_disk(at: vec2(5.0, 0.0), radius: 1.0))
  bad = each(0.0, -1.0, 1e-51, 1e51, F64.nan())
  expect constraint_on(a, b, Timing { horizon: bad }) fails :horizon
  expect constraint_on(a, b, Timing { horizon: 1.0, parting: bad }) fails :parting
}

// Returns two disks in reach of each other, which are within their top speeds.
fn random_pair(seed: u32) -> (Disk, Disk) {
  crowd = random_crowd(seed, 2, 3.0).map(disk => Disk { ..disk, top_speed: disk.top_speed + 2.2 })
  (crowd[0], crowd[1])
}

fn moved_onto(plane: HalfPlane, velocity: Vector) -> Vector {
  velocity + plane.normal * plane.violation(velocity)
}

test "any two permitted velocities keep the disks apart, or part them" (seed: u32) {
  (a, b) = random_pair(seed)
  (on_a, on_b) = (plane_on(a, b), plane_on(b, a))
  expect on_a.normal == -on_b.normal and (on_a.normal.length() - 1.0).abs() < 1e-14

  var rng = random.new(seed)
  for _ in 0..20 {
    next_a = Disk { ..a, velocity: moved_onto(on_a, random_vector(edit rng, 3.0)) }
    next_b = Disk { ..b, velocity: moved_onto(on_b, random_vector(edit rng, 3.0)) }
    expect least_gap(next_a, next_b, timing.horizon) > min(gap_after(a, b, 0.0), 0.0) - 1e-9
    expect gap_after(next_a, next_b, timing.horizon) > -1e-9
  }
}

test "a half-plane asks for no more than it must" (seed: u32) {
  (a, b) = random_pair(seed)
  if gap_after(a, b, 0.0) <= 0.0 { return }
  (on_a, on_b) = (plane_on(a, b), plane_on(b, a))
  expect on_a.permits(a.velocity) == (least_gap(a, b, timing.horizon) >= 0.0)

  // If each does just its share, they graze. The lean can leave them a little more room.
  next_a = Disk { ..a, velocity: moved_onto(on_a, a.velocity) }
  next_b = Disk { ..b, velocity: moved_onto(on_b, b.velocity) }
  expect least_gap(next_a, next_b, timing.horizon).abs() < 1e-5
}

test "a disk is out of reach just when a charge by both falls short" (seed: u32, layout: Layout) {
  for scene in scenes_of(seed, 20, layout) {
    for i, a in scene.disks {
      for b in scene.disks[..i] {
        charge = (a.top_speed + b.top_speed) * scene.timing.horizon
        shortfall = (gap_after(a, b, 0.0) - charge) / scene.meter
        if constraint_on(a, b, scene.timing) is :out_of_reach {
          expect shortfall > -1e-12
        } else {
          expect shortfall < 1e-12
        }
      }
    }
  }
}

// What `a` should be asked for along its normal, if the pair needs `needed` between them and its
// share would be `fair`.
fn part_for(a: Disk, b: Disk, fair: F64, needed: F64) -> F64 {
  both = a.top_speed + b.top_speed
  if needed > both { return needed * (a.top_speed / both) }
  if fair > a.top_speed { return a.top_speed }
  if needed - fair > b.top_speed { needed - b.top_speed } else { fair }
}

// The change that each disk has to make is measured from its velocity within its top speed.
fn expect_fair_and_no_stricter_than_needed(a: Disk, b: Disk, scene: Scene) {
  when = scene.timing
  (on_a, on_b) = (plane_on(a, b, when), plane_on(b, a, when))
  (from_a, from_b) = (slowed(a.velocity, a.top_speed), slowed(b.velocity, b.top_speed))
  change = on_a.violation(from_a) + on_b.violation(from_b)
  share = a.top_speed / (a.top_speed + b.top_speed)
  fair = on_a.normal.dot(from_a) + share * change
  expect (on_a.offset - part_for(a, b, fair, on_a.offset + on_b.offset)).abs() < 1e-9 * scene.pace

  next_a = Disk { ..a, velocity: moved_onto(on_a, from_a) }
  next_b = Disk { ..b, velocity: moved_onto(on_b, from_b) }
  if gap_after(a, b, 0.0) > 1e-9 * scene.meter {
    expect least_gap(next_a, next_b, when.horizon).abs() < 1e-4 * scene.meter
    (now_a, now_b) = (Disk { ..a, velocity: from_a }, Disk { ..b, velocity: from_b })
    if least_gap(now_a, now_b, when.horizon) > 1e-6 * scene.meter { expect change < 0.0 }
  } else if gap_after(a, b, 0.0) < -1e-9 * scene.meter {
    parted = on_a.normal.dot(next_a.velocity - next_b.velocity) * (when.parting else when.horizon)
    expect (gap_after(a, b, 0.0) + parted).abs() < 1e-9 * scene.meter
  }
}

test "effort is shared by top speed, as far as each can manage, and none is wasted" (
  seed: u32,
  layout: Layout,
) {
  for scene in scenes_of(seed, 20, layout) {
    for i, a in scene.disks {
      for b in scene.disks[..i] {
        if a.top_speed + b.top_speed > 0.0 and constraint_on(a, b, scene.timing) is :keep_to(_) {
          expect_fair_and_no_stricter_than_needed(a, b, scene)
        }
      }
    }
  }
}

test "small disks that would just miss each other may keep to their left" {
  a = new_disk(at: vec2(0.0, 1e-6), velocity: vec2(1.0, 0.0), radius: 1e-7)
  b = new_disk(at: vec2(5.0, 0.0), velocity: vec2(-1.0, 0.0), radius: 1e-7)
  expect plane_on(a, b).permits(a.velocity) and plane_on(b, a).permits(b.velocity)
}

test "centers are the same just when they're within 1e-100" {
  disk = new_disk(radius: 1.0)
  expect constraint_on(disk, Disk { ..disk, position: vec2(0.0, 0.9e-100) }, timing) == :same_center
  expect constraint_on(disk, Disk { ..disk, position: vec2(0.0, 1.1e-100) }, timing) is :keep_to(_)
}
