// Carts that can't have their preferred velocities, among walkers that count on those.

import random
import sidestep { Choice, Disk, Timing, Vector, Wall, choose_velocities }
import vectors { vec2 }
import ./checks { constraints_on, expect_choice, expect_rules_hold, marked, safe }
import ./scenes {
  Count, Layout, Scene, cart, deepening, extreme_scene, extreme_walls, gap_after, least_gap, moved,
  new_disk, random_vector, scenes_of, take_step, wall, walls_among, with_carts,
}

const timing = Timing { horizon: 2.0 }

// The shelf turns this cart from (1, 1) to (1, 0.5).
const turning = cart(new_disk(velocity: vec2(1.0, 1.0)))
const shelf = wall(-10.0, 1.5, 10.0, 1.5)

test "a cart that a wall turns toward a bystander just misses it" {
  disks = [turning, new_disk(at: vec2(2.0, 0.2), top_speed: each(2.0, 0.0))]
  choices = choose_velocities(disks, timing, [shelf])
  expect choices[0].is_safe and choices[0].constrained_by == [1] and choices[0].walls == [0]
  expect choices[1] == Choice { velocity: vec2(0.0, 0.0), is_safe: true, constrained_by: [] }

  next = moved(disks, choices)
  expect least_gap(next[0], next[1], timing.horizon) >= 0.0
}

test "a cart that a wall turns pays no heed to those that it won't hit" {
  around = [
    new_disk(at: vec2(-1.1, 0.0)),
    new_disk(at: vec2(0.0, -1.1)),
    new_disk(at: vec2(1.5, -0.5)),
    new_disk(at: vec2(3.0, 0.2), top_speed: 0.0),
  ]
  expect choose_velocities([turning] + around, timing, [shelf])[0]
    == choose_velocities([turning], timing, [shelf])[0]
}

test "a cart that swerves for another cart misses the walker beside it" {
  disks = [
    cart(new_disk(velocity: vec2(1.0, 0.0))),
    cart(new_disk(at: vec2(3.0, 0.6), velocity: vec2(-1.0, 0.0))),
    new_disk(at: vec2(0.0, -1.1), velocity: vec2(1.0, 0.0)),
  ]
  choices = choose_velocities(disks, timing)
  expect choices.all(choice => choice.is_safe)
  expect choices.map(choice => choice.constrained_by) == [[1, 2], [0], []]

  next = moved(disks, choices)
  expect next[1..].all(other => least_gap(next[0], other, timing.horizon) >= 0.0)
}

test "a cart that has to stop in a dead end, with a walker on its heels, is marked" {
  walls = [wall(-5.0, 0.6, 0.6, 0.6), wall(-5.0, -0.6, 0.6, -0.6), wall(0.6, -0.6, 0.6, 0.6)]
  disks = [
    cart(new_disk(velocity: vec2(1.0, 0.0))),
    new_disk(at: vec2(-1.2, 0.0), velocity: vec2(0.5, 0.0)),
  ]

  choices = choose_velocities(disks, timing, walls)
  expect not choices[0].is_safe and choices[0].constrained_by == [1]
  expect choices[1] == Choice { velocity: vec2(0.5, 0.0), is_safe: true, constrained_by: [] }
}

fn is_near(velocity: Vector, x: F64, y: F64) -> Bool { (velocity - vec2(x, y)).length() < 1e-4 }

// Whether the first disk is safe, and misses all of the others through the horizon.
fn gets_by(disks: [Disk], choices: [Choice]) -> Bool {
  next = moved(disks, choices)
  choices[0].is_safe and next[1..].all(other => least_gap(next[0], other, timing.horizon) >= 0.0)
}

fn dead_end(x: F64) -> List<Wall> {
  [wall(-10.0, 0.6, 10.0, 0.6), wall(-10.0, -0.6, 10.0, -0.6), wall(x, -10.0, x, 10.0)]
}

test "a cart stops short of a walker that's cornered" {
  disks = [cart(new_disk(velocity: vec2(1.0, 0.0))), new_disk(at: vec2(1.1, 0.0))]
  choices = choose_velocities(disks, timing, dead_end(1.6))
  expect not choices[1].is_safe and is_near(choices[1].velocity, 0.0, 0.05)
  expect gets_by(disks, choices) and choices[0].constrained_by == [1]
}

test "a cart doesn't run over a walker in a dead end" {
  var disks = [cart(new_disk(velocity: vec2(1.0, 0.0))), new_disk(at: vec2(3.0, 0.0))]
  for _ in 0..100 {
    _ = take_step(edit disks, Timing { ..timing, parting: 0.1 }, dead_end(5.0))
    expect gap_after(disks[0], disks[1], 0.0) >= -0.01
  }
}

test "a cart that a wall turns doesn't push into a walker that it touches" {
  disks = [Disk { ..turning, velocity: vec2(0.0, 0.0) }, new_disk(at: vec2(0.6, -0.8))]
  choices = choose_velocities(disks, timing, [wall(-10.0, 0.5, 10.0, 0.5)])
  expect choices.all(choice => choice.is_safe and is_near(choice.velocity, 0.0, 0.0))
  expect choices[0].constrained_by == [1] and choices[0].walls == [0]
}

test "a cart keeps pace with a slower walker that it touches" {
  disks = [cart(new_disk(velocity: vec2(1.5, 0.0))), new_disk(at: vec2(1.0, 0.0), top_speed: 1.0)]
  choices = choose_velocities(disks, Timing { ..timing, parting: 0.1 })
  expect choices.all(choice => is_near(choice.velocity, 1.0, 0.0))
  expect choices[0].is_safe and choices[0].constrained_by == [1] and not choices[1].is_safe
}

test "an obstacle that a walker is pushed into is marked only if it has right of way" {
  has_right_of_way = each(true, false)
  disks = [
    Disk { ..new_disk(top_speed: 0.0), has_right_of_way },
    new_disk(at: vec2(1.0, 0.0)),
    new_disk(at: vec2(1.5, 0.0), top_speed: 0.0),
  ]

  choices = choose_velocities(disks, Timing { ..timing, parting: 0.5 })
  still = vec2(0.0, 0.0)
  expect choices[0] == if has_right_of_way { marked(still, neighbors: [1]) } else { safe(still) }
  expect_choice(choices[1], marked(vec2(-0.5, 0.0), neighbors: [0, 2]))
  expect choices[2] == safe(still)
}

const low_shelf = wall(-10.0, 1.0, 10.0, 1.0)

test "a cart that could wait for a walker neither speeds at it nor backs away" {
  other = each(
    new_disk(at: vec2(3.0, -2.0), velocity: vec2(0.0, 1.0)),
    new_disk(at: vec2(3.5, -0.5), velocity: vec2(-0.5, 0.5)),
    new_disk(at: vec2(2.5, -0.5), velocity: vec2(0.0, 0.5)),
  )

  disks = [cart(new_disk(preferred: vec2(1.5, 1.0))), other]
  choices = choose_velocities(disks, timing, [low_shelf])
  expect choices[1].velocity == other.velocity
  expect gets_by(disks, choices) and choices[0].velocity.x >= 0.3
}

// Stopping would do too, but then the walker would have slowed down for nothing.
test "a cart that can pass ahead of a walker doesn't brake for it" {
  eager = cart(new_disk(velocity: vec2(1.5, 0.0), preferred: vec2(1.5, 0.5)))
  disks = [eager, new_disk(at: vec2(1.2, -2.0), velocity: vec2(0.0, 1.0))]
  choices = choose_velocities(disks, timing, [wall(-10.0, 0.5, 10.0, 0.5)])
  expect gets_by(disks, choices) and choices[0].constrained_by == [1]
  expect choices[0].velocity.x >= 1.5
}

// Returns the choices for some disks once the scene has been moved, and others have joined it.
fn choices_elsewhere(disks: [Disk], walls: [Wall], shift: Vector, others: [Disk]) -> List<Choice> {
  all = disks.map(disk => Disk { ..disk, position: disk.position + shift }) + others
  floor = walls.map(barrier => Wall { start: barrier.start + shift, end: barrier.end + shift })
  copy choose_velocities(all, timing, floor)[..disks.size]
}

test "a cart's choice doesn't depend on people a kilometer away, or on where the origin is" {
  disks = [
    cart(new_disk(preferred: vec2(1.0, 1.0))),
    new_disk(at: vec2(3.5, -1.0), velocity: vec2(-1.0, 1.0)),
    new_disk(at: vec2(1.5, -0.5)),
  ]
  choices = choose_velocities(disks, timing, [low_shelf])
  expect gets_by(disks, choices)

  (shift, count) = each((0.0, 14), (-2.0, 0), (2.0, 0))
  far_off = List.filled_by(count, i => new_disk(at: vec2(0.0, -1000.0 - 10.0 * F64(i))))
  elsewhere = choices_elsewhere(disks, [low_shelf], vec2(shift, 0.0), far_off)
  expect_choice(elsewhere[0], choices[0], tolerance: 1e-6)
}

test "a stack of carts doesn't fan out into a bystander" {
  disks = List.filled(2, cart(new_disk())) + [new_disk(at: vec2(0.6, 0.9))]
  next = moved(disks, choose_velocities(disks, Timing { ..timing, parting: 0.1 }))
  expect next[..2].all(disk => least_gap(disk, next[2], timing.horizon) >= 0.0)
}

test "a stack of carts doesn't fan out into an obstacle" {
  disks = List.filled(7, cart(new_disk())) + [new_disk(at: vec2(1.1, 0.0), top_speed: 0.0)]
  next = moved(disks, choose_velocities(disks, Timing { ..timing, parting: 0.1 }))
  expect next[..7].all(disk => least_gap(disk, next[7], timing.horizon) >= 0.0)
}

fn mixed_scenes(seed: u32, count: Count, layout: Layout) -> List<Scene> {
  scenes_of(seed, count, layout).map(scene => with_carts(scene, seed))
}

test "two safe disks that are apart don't run into each other" (
  seed: u32,
  count: Count,
  layout: Layout,
) {
  for scene in mixed_scenes(seed, count, layout) {
    choices = choose_velocities(scene.disks, scene.timing, walls_among(scene, seed))
    next = moved(scene.disks, choices)
    for i, a in next {
      for j, b in next[..i] {
        if choices[i].is_safe and choices[j].is_safe and gap_after(a, b, 0.0) > 1e-9 * scene.meter {
          expect least_gap(a, b, scene.timing.horizon) > -1e-9 * scene.meter
        }
      }
    }
  }
}

test "a safe cart hits no walker, and goes no deeper into one" (
  seed: u32,
  count: Count,
  layout: Layout,
) {
  for scene in mixed_scenes(seed, count, layout) {
    choices = choose_velocities(scene.disks, scene.timing, walls_among(scene, seed))
    next = moved(scene.disks, choices)
    for i, disk in next {
      if disk.has_right_of_way and choices[i].is_safe {
        expect next.all(other => other.has_right_of_way or deepening(disk, other, scene) < 1e-9)
      }
    }
  }
}

// A cart beside a wall, with a few walkers and obstacles. Only chance could make a tie here.
fn aisle(edit rng: random.Rng) -> (Scene, List<Wall>) {
  eager = cart(new_disk(preferred: vec2(0.5 + rng.float(), 1.5 * rng.float())))
  start = if rng.chance(0.5) {
    eager
  } else {
    Disk { ..eager, velocity: random_vector(edit rng, 1.5) }
  }

  others = List.filled_by(rng.between(1, 6), _ => {
    (place, velocity) =
      (vec2(2.0, -1.5) + random_vector(edit rng, 2.0), random_vector(edit rng, 1.0))
    new_disk(
      at: place,
      velocity: velocity,
      top_speed: if rng.chance(0.2) { 0.0 } else { 2.0 * rng.float() },
    )
  })

  (Scene { disks: [start] + others, timing }, [low_shelf])
}

// Whether stopping would meet a cart's other constraints and miss every walker, with room to spare.
fn could_stop(index: Int, scene: Scene, walls: [Wall], next: [Disk]) -> Bool {
  still = Disk { ..scene.disks[index], velocity: vec2(0.0, 0.0) }
  (from_disks, from_walls) = constraints_on(index, scene, walls)
  all = from_disks + from_walls
  all.all(constraint => {
    constraint is :out_of_reach
      or (constraint is :keep_to(plane) and plane.offset < -1e-6 * scene.pace)
  })
    and next.all(other => {
      away = (other.position - still.position).normalize_or_zero()
      other.has_right_of_way
        or away.dot(other.velocity) > 1e-6 * scene.pace
        or least_gap(still, other, scene.timing.horizon) > 1e-6 * scene.meter
    })
}

fn expect_no_worse_than_stopping(scene: Scene, walls: [Wall]) {
  choices = choose_velocities(scene.disks, scene.timing, walls)
  next = moved(scene.disks, choices)
  for i, disk in scene.disks {
    if not disk.has_right_of_way or not could_stop(i, scene, walls, next) { continue }
    expect choices[i].is_safe

    // There's room to spare, so one that wants to move does better than stopping.
    missed_by = (choices[i].velocity - disk.preferred).length()
    expect missed_by <= disk.preferred.length()
    expect missed_by < disk.preferred.length() or missed_by == 0.0 or disk.top_speed == 0.0
  }
}

test "a cart that could stop is safe, and gets nearer to its wish than that" (
  seed: u32,
  count: Count,
  layout: Layout,
) {
  for scene in mixed_scenes(seed, count, layout) {
    expect_no_worse_than_stopping(scene, walls_among(scene, seed))
  }

  var rng = random.new(seed)
  for _ in 0..100 {
    (scene, walls) = aisle(edit rng)
    expect_no_worse_than_stopping(scene, walls)
  }
}

test "moving a scene, or adding disks that are out of reach, changes no choice" (seed: u32) {
  var rng = random.new(seed)
  for _ in 0..50 {
    (scene, walls) = aisle(edit rng)
    disks = scene.disks + with_carts(aisle(edit rng).0, seed).disks[1..]
    far_off = List.filled_by(rng.below(40), _ => Disk {
      ..new_disk(
        at: random_vector(edit rng, 1.0).normalize_or_zero() * (100.0 + 900.0 * rng.float()),
        velocity: vec2(1.0, 0.0),
      ),
      has_right_of_way: rng.chance(0.3),
    })

    expected = choose_velocities(disks, timing, walls)
    for i, choice in choices_elsewhere(disks, walls, random_vector(edit rng, 10.0), far_off) {
      expect_choice(choice, expected[i], tolerance: 1e-6)
    }
  }
}

test "speeds, wishes, marks and names follow the rules" (seed: u32, count: Count, layout: Layout) {
  for scene in mixed_scenes(seed, count, layout) {
    expect_rules_hold(scene, walls_among(scene, seed))
  }

  expect_rules_hold(with_carts(extreme_scene(seed), seed), extreme_walls(seed))
}

// The first disk is there twice, once as a cart and once as a walker.
test "reordering the disks changes no mark" (seed: u32, layout: Layout) {
  for scene in mixed_scenes(seed, 25, layout) {
    (first, walls) = (scene.disks[0], walls_among(scene, seed))
    disks = scene.disks + [Disk { ..first, has_right_of_way: not first.has_right_of_way }]
    var order = List.filled_by(disks.size, i => i), rng = random.new(seed)
    rng.shuffle(edit order)

    before = choose_velocities(disks, scene.timing, walls)
    for at, after in choose_velocities(order.map(i => disks[i]), scene.timing, walls) {
      expect after.is_safe == before[order[at]].is_safe
    }
  }
}
