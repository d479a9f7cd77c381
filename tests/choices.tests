import random
import sidestep { Choice, Disk, Timing, Vector, choose_velocities, closest_approach }
import vectors { vec2 }
import ./checks {
  constraints_on, expect_no_better_rival, expect_rules_hold, half_planes, worst_violation,
}
import ./scenes {
  Count, Layout, Scene, crowd_of, extreme_scene, gap_after, least_gap, moved, new_disk,
  random_crowd, scenes_of,
}

const timing = Timing { horizon: 2.0 }

expect choose_velocities([], timing) == []
expect choose_velocities([], Timing { horizon: 0.0 }) fails :horizon

const lost = new_disk(at: vec2(F64.nan(), 0.0))
expect choose_velocities([new_disk(), lost], timing) fails :disk(1, :position)

test "a disk that's alone is only held to its top speed" {
  expect choose_velocities([new_disk(velocity: vec2(0.0, 8.0), radius: 1.0)], timing)
    == [Choice { velocity: vec2(0.0, 2.0), is_safe: true, constrained_by: [] }]
}

test "a choice names the neighbor in its way, and not the one that's merely near" {
  eager = new_disk(preferred: vec2(2.0, 0.0), radius: 1.0)
  behind = new_disk(at: vec2(-3.0, 0.0), radius: 1.0)
  ahead = new_disk(at: vec2(6.0, 0.0), radius: 1.0)
  choice = choose_velocities([behind, eager, ahead], timing)[1]
  expect choice.is_safe and choice.constrained_by == [2]
  expect (choice.velocity - vec2(1.0, 0.0)).length() < 1e-9
}

test "a disk that's squeezed is marked, and those that can back off aren't" {
  disks = [
    new_disk(at: vec2(-1.5, 0.0), radius: 1.0),
    new_disk(velocity: vec2(0.0, 1.0), radius: 1.0),
    new_disk(at: vec2(1.5, 0.0), radius: 1.0),
  ]

  choices = choose_velocities(disks, timing)
  expect choices.map(choice => choice.is_safe) == [true, false, true]
  expect choices[1].velocity == vec2(0.0, 1.0) and choices[1].constrained_by == [0, 2]
}

// The way out is up to a million times faster than the change that either post asks for.
test "a disk that's pinched between two posts slips out safely, and names both" {
  overlap = each(1e-7, 1e-9)
  off_center = each(1e-5, 2e-6)
  for degrees in 0..360 by 7 {
    angle = F64(degrees).to_radians()
    outward = vec2(angle.cos(), angle.sin())
    posts = [1.0, -1.0].map(side => {
      position = outward.perpendicular() * side * (2.0 - overlap) - outward * off_center
      new_disk(at: position, radius: 1.0, top_speed: 0.0)
    })

    choice = choose_velocities([new_disk(radius: 1.0)] + posts, timing)[0]
    expect choice.is_safe and choice.constrained_by == [1, 2]
    expect (choice.velocity * off_center / overlap - outward).length() < 0.1
  }
}

test "a wall of overlapping posts stands still, and isn't marked" {
  posts = List.filled_by(4, i => new_disk(at: vec2(F64(i), 0.0), radius: 1.0, top_speed: 0.0))
  expect choose_velocities(posts, timing).all(c => c.is_safe and c.velocity == vec2(0.0, 0.0))
}

test "identical disks are all marked, and go different ways" {
  stack = List.filled(each(2, 3, 20), new_disk(at: vec2(4.0, 4.0), radius: 1.0))
  choices = choose_velocities(stack, timing)
  for i, choice in choices {
    expect not choice.is_safe
    expect choice.constrained_by == List.filled_by(choices.size, j => j).filter(j => j != i)
    expect choices[..i].all(other => (other.velocity - choice.velocity).length() > 0.1)
  }
}

test "a stack fans out evenly, and each disk moves its radius in the parting time" {
  stack = List.filled(each(2, 3, 7), new_disk(at: vec2(4.0, 4.0), radius: 1.0))
  choices = choose_velocities(stack, Timing { ..timing, parting: 0.8 })
  expect choices.all(choice => (choice.velocity.length() - 1.25).abs() < 1e-9)
  expect choices.sum(choice => choice.velocity.x).abs() < 1e-9
  expect choices.sum(choice => choice.velocity.y).abs() < 1e-9
}

test "a stack that wants to walk on still fans out" {
  disk = new_disk(at: vec2(4.0, 4.0), velocity: vec2(0.0, 1.0), radius: each(1.0, 0.0))
  choices = choose_velocities(List.filled(each(7, 2), disk), timing)
  for i, choice in choices {
    expect choices[..i].all(other => (other.velocity - choice.velocity).length() > 0.1)
  }
}

test "a stack doesn't fan out into a post" {
  post = new_disk(at: vec2(2.1, 0.0), radius: 1.0, top_speed: 0.0)
  disks = [new_disk(radius: 1.0), new_disk(radius: 1.0), post]
  for i, choice in choose_velocities(disks, Timing { ..timing, parting: 0.1 })[..2] {
    expect least_gap(Disk { ..disks[i], velocity: choice.velocity }, post, timing.horizon) >= 0.0
  }
}

test "a point at the center of an obstacle gets out in time" {
  point = new_disk(at: vec2(4.0, 4.0), radius: 0.0)
  post = Disk { ..point, radius: 3.0, top_speed: 0.0 }
  velocity = choose_velocities([point, post], timing)[0].velocity
  expect gap_after(Disk { ..point, velocity }, post, timing.horizon).abs() < 1e-9
}

test "obstacles that share a center are marked, and stay put" {
  post = new_disk(at: vec2(4.0, 4.0), radius: 1.0, top_speed: 0.0)
  choices = choose_velocities([post, Disk { ..post, radius: 3.0 }], timing)
  expect choices.all(choice => not choice.is_safe and choice.velocity == vec2(0.0, 0.0))
}

test "speeds, wishes, marks and names follow the rules" (seed: u32, count: Count, layout: Layout) {
  for scene in scenes_of(seed, count, layout) { expect_rules_hold(scene) }
}

test "the rules hold at the ends of the range" (seed: u32) {
  scene = extreme_scene(seed)
  expect_rules_hold(scene)
  approach = closest_approach(scene.disks[0], scene.disks[1])
  expect [approach.time, approach.gap, approach.contact else 0.0].all(x => x.is_finite())
}

// Returns the disks that are called safe, with their new velocities.
fn safe_disks(scene: Scene) -> List<Disk> {
  choices = choose_velocities(scene.disks, scene.timing)
  var safe = List<Disk>()
  for i, disk in moved(scene.disks, choices) {
    if choices[i].is_safe { safe.push(disk) }
  }

  safe
}

test "two safe disks never run into each other" (seed: u32, count: Count, layout: Layout) {
  for scene in scenes_of(seed, count, layout) {
    safe = safe_disks(scene)
    for i, a in safe {
      for b in safe[..i] {
        expect least_gap(a, b, scene.timing.horizon)
          > min(gap_after(a, b, 0.0), 0.0) - 1e-9 * scene.meter
      }
    }
  }
}

test "safe disks that overlap part in time, if either can move" (seed: u32, layout: Layout) {
  for scene in scenes_of(seed, 30, layout) {
    safe = safe_disks(scene)
    deadline = scene.timing.parting else scene.timing.horizon
    for i, a in safe {
      for b in safe[..i] {
        if gap_after(a, b, 0.0) < 0.0 and a.top_speed + b.top_speed > 0.0 {
          expect gap_after(a, b, deadline) > -1e-9 * scene.meter
        }
      }
    }
  }
}

test "no other velocity would have been a better choice" (seed: u32, count: Count, layout: Layout) {
  expect_no_better_rival(Scene { disks: random_crowd(seed, 12, 4.0), timing }, seed)
  for scene in scenes_of(seed, count, layout) { expect_no_better_rival(scene, seed) }
}

test "sharing a center makes a disk no worse to its other neighbors" (seed: u32, layout: Layout) {
  for scene in scenes_of(seed, 12, layout) {
    disk = scene.disks[0]
    planes = half_planes(constraints_on(0, scene, []).0)
    alone = choose_velocities(scene.disks, scene.timing)[0]
    for choice in choose_velocities([disk, disk] + scene.disks, scene.timing)[..3] {
      expect worst_violation(planes, choice.velocity)
        <= worst_violation(planes, alone.velocity) + 1e-9 * scene.pace
    }
  }
}

test "on an empty floor, no two disks of a stack go the same way" (seed: u32, count: Count) {
  var rng = random.new(seed)
  kinds = crowd_of(seed, 3, :mismatched).map(disk => Disk { ..disk, position: vec2(4.0, 4.0) })
  stack = List.filled_by(count + 2, _ => kinds[rng.below(3)])
  var headings = List<Vector>()
  for i, choice in choose_velocities(stack, timing) {
    if stack[i].top_speed == 0.0 { continue }
    heading = choice.velocity.normalize_or_zero()
    expect heading.length() > 0.5 and headings.all(other => (other - heading).length() > 0.05)
    headings.push(heading)
  }
}

test "the units make no difference" (seed: u32, count: Count, power: i8) {
  scale = 2.0.powi(power)
  disks = crowd_of(seed, count, :packed)
  scaled = disks.map(disk => Disk {
    position: disk.position * scale,
    radius: disk.radius * scale,
    velocity: disk.velocity * scale,
    preferred: disk.preferred * scale,
    top_speed: disk.top_speed * scale,
  })

  expected = choose_velocities(disks, timing)
  for i, choice in choose_velocities(scaled, timing) {
    expect Choice { ..choice, velocity: expected[i].velocity } == expected[i]
    expect (choice.velocity / scale - expected[i].velocity).length() < 1e-9
  }
}

fn expect_only_named_disks_matter(scene: Scene) {
  disks = scene.disks
  for i, choice in choose_velocities(disks, scene.timing) {
    few = [disks[i]] + choice.constrained_by.map(j => disks[j])
    among_few = choose_velocities(few, scene.timing)[0]
    expect (among_few.velocity - choice.velocity).length() < 1e-5 * scene.pace
      or disks.count(other => other == disks[i]) > 1
  }
}

test "disks that aren't named had no say in a choice" (seed: u32, count: Count, layout: Layout) {
  for scene in scenes_of(seed, count, layout) { expect_only_named_disks_matter(scene) }
}

test "a disk between edges that are parallel but for rounding names all that had a say" {
  expect_only_named_disks_matter(Scene { disks: crowd_of(2694755752, 55, :on_a_grid), timing })
}

test "reordering the disks only reorders the choices" (seed: u32, count: Count, layout: Layout) {
  disks = crowd_of(seed, count, layout)
  var order = List.filled_by(count, i => i), rng = random.new(seed)
  rng.shuffle(edit order)

  before = choose_velocities(disks, timing)
  for at, after in choose_velocities(order.map(i => disks[i]), timing) {
    i = order[at]
    expect after.is_safe == before[i].is_safe
    expect after.constrained_by.map(j => order[j]).sorted() == before[i].constrained_by
      or disks.count(other => other == disks[i]) > 1
    expect after.velocity == before[i].velocity or disks.count(other => other == disks[i]) > 1
  }
}

test "a giant or a sprinter is noticed from across a large crowd" {
  var disks = random_crowd(7, 300, 60.0)
  disks.push(new_disk(at: vec2(-200.0, 0.0), velocity: vec2(2.0, 0.0), radius: 150.0))
  disks.push(
    new_disk(at: vec2(0.0, 200.0), velocity: vec2(0.0, -100.0), radius: 1.0, top_speed: 100.0)
  )
  expect_rules_hold(Scene { disks, timing })
}
