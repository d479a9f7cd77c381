import math { tau }
import random
import sidestep { Disk, HalfPlane, Timing, Vector, Wall, constraint_on, wall_constraint_on }
import vectors { vec2 }
import ./scenes {
  Layout, Scene, extreme_scene, extreme_walls, least_gap_to, new_disk, random_size, random_vector,
  scenes_of, slowed, wall, walls_among,
}

const timing = Timing { horizon: 2.0 }

fn plane_on(disk: Disk, barrier: Wall, when: Timing = timing) -> HalfPlane {
  :keep_to(plane) = wall_constraint_on(disk, barrier, when) else panic("expected a half-plane")
  plane
}

fn upward_at_most(speed: F64) -> HalfPlane { HalfPlane { normal: vec2(0.0, -1.0), offset: -speed } }

fn heading_at(degrees: Int) -> Vector {
  vec2(F64(degrees).to_radians().cos(), F64(degrees).to_radians().sin())
}

test "a disk may use all of the gap to a wall within the wall horizon" {
  half = each(10.0, 7.0, 1e50)
  (disk, shelf) = (new_disk(velocity: vec2(1.0, 1.0)), wall(-half, 1.5, half, 1.5))
  expect plane_on(disk, shelf) == upward_at_most(0.5)
  expect plane_on(disk, shelf, Timing { ..timing, wall_horizon: 0.5 }) == upward_at_most(2.0)
  expect wall_constraint_on(disk, shelf, Timing { ..timing, wall_horizon: 0.25 }) == :out_of_reach
}

test "a disk that touches or overlaps a wall has to be clear by the parting time" {
  (disk, shelf) = (new_disk(), wall(each(-10.0, 0.0), 0.25, 10.0, 0.25))
  expect plane_on(disk, shelf, Timing { ..timing, parting: 0.5 }) == upward_at_most(-0.5)
  expect plane_on(disk, shelf, Timing { ..timing, wall_horizon: 0.5 }) == upward_at_most(-0.125)
  expect plane_on(disk, wall(-10.0, 0.5, 10.0, 0.5)) == upward_at_most(0.0)
}

test "a center that's on a wall has no side, and an obstacle is asked for nothing" {
  through = each(wall(0.0, -1.0, 0.0, 1.0), wall(-1.0, -3.0, 2.0, 6.0), wall(0.0, 0.0, 1.0, 1.0))
  expect wall_constraint_on(new_disk(velocity: vec2(1.0, 0.0)), through, timing) == :same_center
  for barrier in [through, wall(0.25, -1.0, 0.25, 1.0)] {
    expect wall_constraint_on(new_disk(velocity: vec2(1.0, 0.0), top_speed: 0.0), barrier, timing)
      == :out_of_reach
  }
}

test "a tie between the two ways around a wall goes to the right, in any direction" {
  for degrees in 0..360 {
    ahead = heading_at(degrees)
    (middle, half) = (ahead, ahead.perpendicular() * 0.3)
    disk = new_disk(velocity: ahead * 1.9)
    expect ahead.cross(plane_on(disk, Wall { start: middle - half, end: middle + half }).normal)
      < -0.5
  }
}

test "a disk leans right of an end that's dead ahead, and not of a flat side" {
  for degrees in 0..360 {
    ahead = heading_at(degrees)
    disk = new_disk(velocity: ahead)
    divider = Wall { start: ahead * 2.25, end: ahead * 9.0 }
    expect (ahead.cross(plane_on(disk, divider).normal) + 1e-3).abs() < 1e-6

    across = Wall { start: ahead * 2.25, end: ahead * 2.25 + ahead.perpendicular() }
    expect (plane_on(disk, across).normal + ahead).length() < 1e-12
  }
}

test "a wall or a wall horizon that can't be used is refused" {
  (disk, good) = (new_disk(velocity: vec2(1.0, 0.0)), wall(1.0, 0.0, 1.0, 1.0))
  when = Timing { ..timing, wall_horizon: each(0.0, -1.0, 1e-51, 1e51, F64.nan()) }
  expect wall_constraint_on(disk, good, when) fails :wall_horizon
  expect wall_constraint_on(disk, wall(1.0, 0.0, F64.nan(), 1.0), timing) fails :wall(0)
}

expect "{sidestep.BadInput.wall_horizon}" == "the wall horizon must be from 1e-50 to 1e50"

test "a wall of no length gives an obstacle's half-plane" (seed: u32, layout: Layout) {
  for scene in scenes_of(seed, 12, layout) + [extreme_scene(seed)] {
    when = Timing { ..scene.timing, wall_horizon: none }
    for disk in scene.disks.filter(disk => disk.top_speed > 0.0) {
      for other in scene.disks {
        post = Disk { ..other, radius: 0.0, top_speed: 0.0 }
        expect wall_constraint_on(disk, Wall { start: post.position, end: post.position }, when)
          == constraint_on(disk, post, when)
      }
    }
  }
}

// The model tries half-planes all the way round, each pushed up against the velocities that would
// touch the wall. It returns the least that any of them asks of a velocity.
fn least_change(disk: Disk, barrier: Wall, velocity: Vector, horizon: F64) -> F64 {
  var least = F64.infinity()
  for step in 0..720 {
    angle = tau * F64(step) / 720.0
    normal = vec2(angle.cos(), angle.sin())
    reach = max(normal.dot(barrier.start - disk.position), normal.dot(barrier.end - disk.position))
      + disk.radius
    if reach <= 0.0 { least = min(least, reach / horizon - normal.dot(velocity)) }
  }

  least
}

fn expect_right_constraint(disk: Disk, barrier: Wall, scene: Scene) {
  Scene { timing: when, meter, pace, .. } = scene
  horizon = when.wall_horizon else when.horizon
  gap = least_gap_to(disk, barrier, 0.0)
  match wall_constraint_on(disk, barrier, when) {
    :out_of_reach => {
      expect disk.top_speed == 0.0 or gap > disk.top_speed * horizon - 1e-12 * meter
    }
    :same_center => { expect gap + disk.radius < 1e-12 * meter }
    :keep_to(plane) => {
      expect gap < disk.top_speed * horizon + 1e-12 * meter
      expect (plane.normal.length() - 1.0).abs() < 1e-14
      present = slowed(disk.velocity, disk.top_speed)
      if gap > 1e-9 * meter {
        // The nearest point of the edge just touches the wall. The lean can leave a little room.
        edge = Disk { ..disk, velocity: present + plane.normal * plane.violation(present) }
        expect -1e-10 * meter < least_gap_to(edge, barrier, horizon) < 1e-4 * meter
        expect plane.violation(present)
          <= least_change(disk, barrier, present, horizon) + 1e-6 * (pace + meter / horizon)
      } else if gap < -1e-9 * meter {
        leaving = Disk { ..disk, position: vec2(0.0, 0.0) - plane.normal * gap }
        shifted = Wall { start: barrier.start - disk.position, end: barrier.end - disk.position }
        expect (plane.offset * (when.parting else when.horizon) + gap).abs() < 1e-10 * meter
        expect least_gap_to(leaving, shifted, 0.0).abs() < 1e-10 * meter
      }
    }
  }
}

test "a wall asks for the least change that avoids it" (seed: u32, layout: Layout) {
  for scene in scenes_of(seed, 6, layout) {
    for barrier in walls_among(scene, seed) {
      for disk in scene.disks { expect_right_constraint(disk, barrier, scene) }
    }
  }
}

// Rounding matters most for a disk that all but touches a wall, close to where its side meets an
// end.
fn expect_right_when_all_but_touching(seed: u32) {
  var rng = random.new(seed)
  for _ in 0..100 {
    along = random_vector(edit rng, 1.0).normalize_or_zero()
    disk = new_disk(velocity: random_vector(edit rng, 2.0))
    start = along.perpendicular() * (0.5 + rng.normal() * random_size(edit rng, -18.0, -8.0))
      + along * rng.normal() * random_size(edit rng, -12.0, 0.0)
    barrier = Wall { start, end: start + along * random_size(edit rng, -3.0, 2.0) }
    expect_right_constraint(disk, barrier, Scene { disks: [], timing })

    plane = plane_on(disk, barrier)
    for slide in [-2.0, 0.0, 2.0] {
      velocity = plane.normal * plane.offset + plane.normal.perpendicular() * slide
      expect least_gap_to(Disk { ..disk, velocity }, barrier, 2.0)
        > min(least_gap_to(disk, barrier, 0.0), 0.0) - 1e-12
    }
  }
}

test "a wall that a disk all but touches asks for enough, and no more" (seed: u32) {
  expect_right_when_all_but_touching(seed)
}

test "a disk that would graze a wall from just short of its end keeps that way open" {
  expect_right_when_all_but_touching(2125890373)
}

test "a wall that runs on for ever acts like one that's merely long" (seed: u32) {
  var rng = random.new(seed)
  for _ in 0..100 {
    disk = new_disk(velocity: random_vector(edit rng, 2.0))
    start = random_vector(edit rng, 3.0)
    along = [vec2(1.0, 0.0), vec2(0.0, -1.0), start.normalize_or_zero()][rng.below(3)]
    long = plane_on(disk, Wall { start, end: start + along * 1e8 })
    endless = plane_on(disk, Wall { start, end: start + along * random_size(edit rng, 9.0, 49.0) })
    expect (long.normal - endless.normal).length() + (long.offset - endless.offset).abs() < 1e-6
  }
}

test "swapping the ends changes nothing, even at the ends of the range" (seed: u32) {
  scene = extreme_scene(seed)
  for disk in scene.disks {
    for barrier in extreme_walls(seed) {
      found = wall_constraint_on(disk, barrier, scene.timing)
      swapped = Wall { start: barrier.end, end: barrier.start }
      expect found == wall_constraint_on(disk, swapped, scene.timing)
      if found is :keep_to(plane) {
        expect (plane.normal.length() - 1.0).abs() < 1e-14 and plane.offset.is_finite()
      }
    }
  }
}
