import random
import sidestep { Choice, Disk, Timing, Vector, Wall, choose_velocities, wall_constraint_on }
import vectors { vec2 }
import ./checks { expect_choice, expect_no_better_rival, expect_rules_hold, marked, safe }
import ./scenes {
  Count, Layout, Scene, extreme_scene, extreme_walls, least_gap, least_gap_to, moved, new_disk,
  scenes_of, wall, walls_among,
}

const timing = Timing { horizon: 2.0 }
const hurried = Timing { horizon: 2.0, parting: 0.5 }

fn expect_first(choices: [Choice], expected: Choice) {
  expect_choice(choices[0], expected, tolerance: 1e-5)
}

test "a disk slows for a wall, unless the wall horizon is short" {
  (disk, shelf) = (new_disk(velocity: vec2(1.0, 1.0)), wall(-10.0, 1.5, 10.0, 1.5))
  expect_first(choose_velocities([disk], timing, [shelf]), safe(vec2(1.0, 0.5), walls: [0]))

  brisk = Timing { ..timing, wall_horizon: each(0.5, 0.25) }
  expect choose_velocities([disk], brisk, [shelf]) == [safe(vec2(1.0, 1.0))]
}

test "a disk that heads into a corner names both walls" {
  walls = [wall(-10.0, 1.5, 10.0, 1.5), wall(1.0, -10.0, 1.0, 10.0)]
  disk = new_disk(velocity: vec2(1.0, 1.0))
  expect_first(choose_velocities([disk], timing, walls), safe(vec2(0.25, 0.5), walls: [0, 1]))
}

test "a disk goes round a wall's end, and to the right of a wall of no length" {
  (to_y, y) = each((10.0, -0.35503), (0.0, -0.35503), (-10.0, 0.35503))
  choices =
    choose_velocities([new_disk(velocity: vec2(1.0, 0.0))], timing, [wall(1.3, 0.0, 1.3, to_y)])
  expect_first(choices, safe(vec2(0.85207, y), walls: [0]))
}

test "a disk that fits through a door carries on" {
  walls = [wall(1.0, 0.6, 1.0, 5.0), wall(1.0, -0.6, 1.0, -5.0)]
  expect choose_velocities([new_disk(velocity: vec2(1.0, 0.0))], timing, walls)
    == [safe(vec2(1.0, 0.0))]
}

test "a wall doesn't give way to a neighbor, as an obstacle does" {
  post = new_disk(at: vec2(-0.75, 0.0), top_speed: 0.0)
  disk = new_disk(velocity: vec2(0.0, 1.0))
  expect choose_velocities([disk, post], hurried, [wall(0.5, -10.0, 0.5, 10.0)])[0]
    == marked(vec2(0.0, 1.0), neighbors: [1], walls: [0])

  disks = [disk, post, Disk { ..post, position: vec2(1.0, 0.0) }]
  expect choose_velocities(disks, hurried)[0].velocity == vec2(0.25, 1.0)
}

test "a disk backs out of a wall, but not deeper into another" {
  (above, below) = (wall(-10.0, 0.25, 10.0, 0.25), wall(-10.0, -0.4, 10.0, -0.4))
  expect_first(choose_velocities([new_disk()], hurried, [above]), safe(vec2(0.0, -0.5), walls: [0]))
  expect choose_velocities([new_disk()], hurried, [above, below])
    == [marked(vec2(0.0, 0.0), walls: [0, 1])]
}

test "a wall through a disk's center marks it and doesn't steer it, and leaves an obstacle alone" {
  (disk, through) = (new_disk(velocity: vec2(1.0, 0.0)), wall(0.0, -1.0, 0.0, 1.0))
  expect choose_velocities([disk], timing, [through]) == [marked(vec2(1.0, 0.0), walls: [0])]
  expect choose_velocities([Disk { ..disk, top_speed: 0.0 }], timing, [through])
    == [safe(vec2(0.0, 0.0))]

  walls = [wall(1.0, -10.0, 1.0, 10.0), through]
  expect_first(choose_velocities([disk], timing, walls), marked(vec2(0.25, 0.0), walls: [0, 1]))
}

test "a wall or a wall horizon that can't be used is refused" {
  (disks, good) = ([new_disk(velocity: vec2(1.0, 0.0))], wall(1.0, 0.0, 1.0, 1.0))
  expect choose_velocities(disks, timing, [good, wall(1.0, F64.nan(), 1.0, 1.0)]) fails :wall(1)
  expect choose_velocities(disks, Timing { ..timing, wall_horizon: 0.0 }, [
    good,
  ]) fails :wall_horizon
}

fn refusal_of(disks: [Disk], when: Timing, walls: [Wall]) -> Text? {
  _ = choose_velocities(disks, when, walls) catch problem { return "{problem}" }
  none
}

test "a refusal names the first of several faults" {
  good = [new_disk(), new_disk(at: vec2(3.0, 0.0))]
  bad = [good[0], Disk { ..good[1], radius: -1.0, top_speed: -1.0 }]
  walls = [wall(1.0, F64.nan(), 1.0, 1.0)]
  var when = Timing { horizon: 0.0, parting: 0.0, wall_horizon: 0.0 }
  expect refusal_of(bad, when, walls) == "disk 1: radius must be from 0 to 1e50"
  expect choose_velocities(good, when, walls) fails :wall(0)
  expect refusal_of(good, when, []) == "the horizon must be from 1e-50 to 1e50"
  when.horizon = 2.0
  expect refusal_of(good, when, []) == "the parting time must be from 1e-50 to 1e50"
  when.parting = 1.0
  expect choose_velocities(good, when) fails :wall_horizon
}

test "a disk slides either way along a slanted aisle that's too narrow for it" {
  speed = each(1.0, -1.0)
  for degrees in 0..360 {
    along = vec2(F64(degrees).to_radians().cos(), F64(degrees).to_radians().sin())
    (left, right) = (along.perpendicular() * 0.3, along.perpendicular() * -0.45)
    walls = [
      Wall { start: left - along * 7.0, end: left + along * 5.0 },
      Wall { start: right - along * 3.0, end: right + along * 11.0 },
    ]

    wish = along * speed
    choices = choose_velocities([new_disk(velocity: wish)], hurried, walls)
    expect_first(choices, marked(wish, walls: [0, 1]))
  }
}

// Each drawn scene has some of its disks twice, so that stacks meet walls too.
fn stacked_scenes(seed: u32, count: Count, layout: Layout) -> List<Scene> {
  scenes_of(seed, count, layout)
    .map(scene => Scene { ..scene, disks: scene.disks + scene.disks.first_items(Int(seed % 3)) })
}

test "no disk, safe or not, is sent into a wall or deeper into one" (
  seed: u32,
  count: Count,
  layout: Layout,
) {
  for scene in stacked_scenes(seed, count, layout) {
    walls = walls_among(scene, seed)
    horizon = scene.timing.wall_horizon else scene.timing.horizon
    for i, choice in choose_velocities(scene.disks, scene.timing, walls) {
      disk = Disk { ..scene.disks[i], velocity: choice.velocity }
      tolerance = 1e-11 * (scene.meter + choice.velocity.length() * horizon)
      for barrier in walls {
        expect least_gap_to(disk, barrier, horizon)
            > min(least_gap_to(disk, barrier, 0.0), 0.0) - tolerance
          or wall_constraint_on(disk, barrier, scene.timing) is :same_center
      }
    }
  }
}

// How far a path goes through a wall. It's the least that one of their four ends would have to
// move.
fn depth_of_crossing(step: Vector, a: Vector, b: Vector) -> F64 {
  (heading, along) = (step.normalize_or_zero(), (b - a).normalize_or_zero())
  sides = [(heading.cross(a), heading.cross(b)), (along.cross(a), along.cross(a - step))]
  depths = sides.map(((x, y)) => if x * y < 0.0 { min(x.abs(), y.abs()) } else { 0.0 })
  min(depths[0], depths[1])
}

// The test above can't see this, since a point's gap is never negative.
test "a point isn't sent through a wall" (seed: u32, count: Count, layout: Layout) {
  for scene in stacked_scenes(seed, count, layout) {
    walls = walls_among(scene, seed)
    var points = copy scene.disks
    for i in 0..points.size by 2 { points[i].radius = 0.0 }
    for i, choice in choose_velocities(points, scene.timing, walls) {
      step = choice.velocity * (scene.timing.wall_horizon else scene.timing.horizon)
      for barrier in walls {
        (a, b) = (barrier.start - points[i].position, barrier.end - points[i].position)
        expect depth_of_crossing(step, a, b) < 1e-11 * (scene.meter + step.length())
      }
    }
  }
}

test "two safe disks don't run into each other among walls" (seed: u32, layout: Layout) {
  for scene in scenes_of(seed, 20, layout) {
    choices = choose_velocities(scene.disks, scene.timing, walls_among(scene, seed))
    next = moved(scene.disks, choices)
    for i, a in next {
      for j, b in next[..i] {
        if choices[i].is_safe and choices[j].is_safe {
          expect least_gap(a, b, scene.timing.horizon)
            > min(least_gap(a, b, 0.0), 0.0) - 1e-9 * scene.meter
        }
      }
    }
  }
}

test "speeds, wishes, marks and names follow the rules" (seed: u32, count: Count, layout: Layout) {
  for scene in stacked_scenes(seed, count, layout) {
    expect_rules_hold(scene, walls_among(scene, seed))
  }
}

test "the rules hold at the ends of the range" (seed: u32) {
  expect_rules_hold(extreme_scene(seed), extreme_walls(seed))
}

test "nothing else that the walls permit would have been better" (
  seed: u32,
  count: Count,
  layout: Layout,
) {
  for scene in stacked_scenes(seed, count, layout) {
    expect_no_better_rival(scene, seed, walls_among(scene, seed))
  }
}

test "reordering the walls or swapping their ends only renumbers them" (
  seed: u32,
  count: Count,
  layout: Layout,
) {
  for scene in scenes_of(seed, count, layout) {
    walls = walls_among(scene, seed)
    var order = List.filled_by(walls.size, i => i), rng = random.new(seed)
    rng.shuffle(edit order)
    shuffled = order.map(i => if rng.chance(0.5) {
      walls[i]
    } else {
      Wall { start: walls[i].end, end: walls[i].start }
    })

    before = choose_velocities(scene.disks, scene.timing, walls)
    for i, after in choose_velocities(scene.disks, scene.timing, shuffled) {
      expect Choice { ..after, walls: after.walls.map(j => order[j]).sorted() } == before[i]
    }
  }
}

test "walls that are out of reach change nothing" (seed: u32, count: Count) {
  scene = scenes_of(seed, count, :packed)[0]
  far = List.filled_by(40, i => wall(F64(i), 20.0, F64(i) - 9.0, 21.0))
  expect choose_velocities(scene.disks, timing, far) == choose_velocities(scene.disks, timing)
}
