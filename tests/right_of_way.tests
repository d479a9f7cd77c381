// A cart is a disk with right of way, and a walker is one without it.

import sidestep {
  Disk, Timing, choose_velocities, closest_approach, collision_courses, constraint_on,
  wall_constraint_on, wall_contacts,
}
import vectors { vec2 }
import ./checks { expect_choice, marked, safe }
import ./scenes {
  Count, Layout, Scene, cart, gap_after, least_gap, new_disk, scenes_of, slowed, take_step, wall,
  walls_among, with_carts,
}

const timing = Timing { horizon: 2.0 }

test "a walker does all of the avoiding for a cart" {
  a = cart(new_disk(velocity: vec2(1.0, 0.0)))
  b = new_disk(at: vec2(3.0, 0.6), velocity: vec2(-1.0, 0.0))
  choices = choose_velocities([a, b], timing)
  expect choices[0] == safe(vec2(1.0, 0.0))
  expect_choice(choices[1], safe(vec2(-0.96346, 0.26786), neighbors: [0]))

  :keep_to(plane) = constraint_on(b, a, timing) else panic("expected a half-plane")
  expect (plane.normal - vec2(0.13517, 0.99082)).length() < 1e-4
  expect (plane.offset - 0.13517).abs() < 1e-4
  expect constraint_on(a, b, timing) == :out_of_reach
  expect closest_approach(a, b).contact is some(time) and (time - 1.1).abs() < 1e-4
}

test "either disk may be the cart" {
  disks = [
    new_disk(velocity: vec2(1.0, 0.0)),
    cart(new_disk(at: vec2(3.0, 0.6), velocity: vec2(-1.0, 0.0))),
  ]

  choices = choose_velocities(disks, timing)
  expect_choice(choices[0], safe(vec2(0.96346, -0.26786), neighbors: [1]))
  expect choices[1] == safe(vec2(-1.0, 0.0))
}

test "two carts share the effort as two walkers do" {
  has_right_of_way = each(false, true)
  disks = [
    new_disk(velocity: vec2(1.0, 0.0)),
    new_disk(at: vec2(3.0, 0.6), velocity: vec2(-1.0, 0.0)),
  ].map(disk => Disk { ..disk, has_right_of_way })
  choices = choose_velocities(disks, timing)
  expect_choice(choices[0], safe(vec2(0.98173, -0.13393), neighbors: [1]))
  expect_choice(choices[1], safe(vec2(-0.98173, 0.13393), neighbors: [0]))
}

test "a walker steps aside for a cart that's setting off, as fast as that can go" {
  (wish, speed, aside) =
    each((1.5, 1.5, vec2(0.06394, 0.30302)), (3.0, 2.0, vec2(0.08525, 0.40403)))
  disks = [cart(new_disk(preferred: vec2(wish, 0.0))), new_disk(at: vec2(2.0, 0.6))]
  choices = choose_velocities(disks, timing)
  expect choices[0] == safe(vec2(speed, 0.0))
  expect_choice(choices[1], safe(aside, neighbors: [0]))
  expect collision_courses(disks, timing.horizon) == []
}

test "a walker does all of the parting" {
  disks = [cart(new_disk()), new_disk(at: vec2(0.75, 0.0))]
  choices = choose_velocities(disks, Timing { ..timing, parting: 0.5 })
  expect choices[0] == safe(vec2(0.0, 0.0))
  expect_choice(choices[1], safe(vec2(0.5, 0.0), neighbors: [0]))
}

test "a walker that can't part in time is marked, and the cart isn't" {
  disks = [cart(new_disk(velocity: vec2(1.0, 0.0))), new_disk(at: vec2(0.75, 0.0))]
  expect choose_velocities(disks, Timing { ..timing, parting: 0.2 })
    == [safe(vec2(1.0, 0.0)), marked(vec2(2.0, 0.0), neighbors: [0])]
}

test "a walker that touches a cart gets out of its way, though the cart would like to stop" {
  a = cart(new_disk(velocity: vec2(1.0, 0.0), preferred: vec2(0.0, 0.0)))
  b = new_disk(at: vec2(1.0, 0.0))
  choices = choose_velocities([a, b], timing)
  expect choices[0] == safe(vec2(0.0, 0.0))
  expect_choice(choices[1], safe(vec2(1.0, 0.0), neighbors: [0]))

  :keep_to(plane) = constraint_on(b, a, timing) else panic("expected a half-plane")
  expect plane.normal == vec2(1.0, 0.0) and plane.offset == 1.0
}

const held_up = cart(new_disk(preferred: vec2(1.0, 0.0)))
const follower = new_disk(at: vec2(-1.0, 0.0), velocity: vec2(1.0, 0.0))
const barrier_ahead = wall(0.5, -10.0, 0.5, 10.0)

test "a walker stops behind a cart that's held up" {
  choices = choose_velocities([held_up, follower], timing, [barrier_ahead])
  expect choices[0].is_safe and choices[0].velocity.length() < 1e-4
  expect_choice(choices[1], safe(vec2(0.0, 0.0), neighbors: [0]))

  :keep_to(plane) = constraint_on(follower, held_up, timing) else panic("expected a half-plane")
  expect plane.normal == vec2(-1.0, 0.0) and plane.offset == 0.0
}

// Whenever they're apart, it counts on the cart to drive on. So it may get a step deep.
test "a walker doesn't walk through a cart that's held up" {
  var disks = [held_up, follower]
  for _ in 0..100 {
    _ = take_step(edit disks, timing, [barrier_ahead])
    expect gap_after(disks[0], disks[1], 0.0) > -0.1
  }
}

test "two walkers open a gap for a cart" {
  disks = [
    cart(new_disk(velocity: vec2(1.0, 0.0))),
    new_disk(at: vec2(2.0, 0.8)),
    new_disk(at: vec2(2.0, -0.8)),
  ]

  choices = choose_velocities(disks, timing)
  expect choices[0] == safe(vec2(1.0, 0.0))
  expect_choice(choices[1], safe(vec2(0.01042, 0.10156), neighbors: [0]))
  expect_choice(choices[2], safe(vec2(0.01042, -0.10156), neighbors: [0]))
}

test "a wall doesn't give way to a cart" {
  shelf = wall(-10.0, 1.5, 10.0, 1.5)
  choice = choose_velocities([cart(new_disk(velocity: vec2(1.0, 1.0)))], timing, [shelf])[0]
  expect choice.is_safe and choice.walls == [0]
  expect (choice.velocity - vec2(1.0, 0.5)).length() < 1e-4
}

test "right of way makes no difference between disks that share a center" {
  (a, b) = (new_disk(velocity: vec2(1.0, 0.0)), new_disk(velocity: vec2(0.0, 1.0)))
  expect choose_velocities(each([cart(a), b], [a, cart(b)]), timing)
    == choose_velocities([a, b], timing)
  expect constraint_on(cart(a), b, timing) == :same_center
  expect constraint_on(b, cart(a), timing) == :same_center
}

test "right of way for all is the same as for none" (seed: u32, count: Count, layout: Layout) {
  for scene in scenes_of(seed, count, layout) {
    walls = walls_among(scene, seed)
    expect choose_velocities(scene.disks.map(cart), scene.timing, walls)
      == choose_velocities(scene.disks, scene.timing, walls)
  }
}

test "right of way changes no prediction, and nothing that a wall asks" (
  seed: u32,
  layout: Layout,
) {
  for scene in scenes_of(seed, 20, layout) {
    (plain, mixed) = (scene.disks, with_carts(scene, seed).disks)
    (walls, horizon) = (walls_among(scene, seed), scene.timing.horizon)
    expect collision_courses(mixed, horizon) == collision_courses(plain, horizon)
    expect wall_contacts(mixed, horizon, walls) == wall_contacts(plain, horizon, walls)
    for i, disk in mixed {
      expect closest_approach(disk, mixed[0]) == closest_approach(plain[i], plain[0])
      for barrier in walls {
        expect wall_constraint_on(disk, barrier, scene.timing)
          == wall_constraint_on(plain[i], barrier, scene.timing)
      }
    }
  }
}

test "a cart takes on what a slow walker can't manage" {
  slow = new_disk(at: vec2(1.25, 0.0), top_speed: 0.5)
  choices = choose_velocities([cart(new_disk(velocity: vec2(2.0, 0.0))), slow], timing)
  expect_choice(choices[0], safe(vec2(1.12, -0.66), neighbors: [1]))
  expect_choice(choices[1], safe(vec2(0.4, 0.3), neighbors: [0]))
}

test "a cart avoids an obstacle in its way, or backs out of it, as a walker would" {
  disk = new_disk(velocity: vec2(1.0, 0.0))
  obstacle = new_disk(at: vec2(each(0.75, 1.0, 2.0), 0.0), top_speed: 0.0)
  expect choose_velocities(each([cart(disk), obstacle], [disk, cart(obstacle)]), timing)
    == choose_velocities([disk, obstacle], timing)
}

test "a cart that's setting off isn't slowed for an obstacle that it will miss" {
  eager = cart(new_disk(preferred: vec2(1.5, 0.0)))
  expect choose_velocities([eager, new_disk(at: vec2(2.0, 1.1), top_speed: 0.0)], timing)
    == [safe(vec2(1.5, 0.0)), safe(vec2(0.0, 0.0))]
}

// `a` is a cart, and `b` is a walker that can move.
fn expect_all_it_can_and_no_more(a: Disk, b: Disk, scene: Scene) {
  Scene { timing: when, meter, pace, .. } = scene
  :keep_to(on_b) = constraint_on(b, a, when) else return
  from_a = Disk { ..a, velocity: slowed(a.preferred, a.top_speed) }
  from_b = Disk { ..b, velocity: slowed(b.velocity, b.top_speed) }
  next_b = Disk { ..b, velocity: from_b.velocity + on_b.normal * on_b.violation(from_b.velocity) }
  var next_a = copy from_a
  gap = gap_after(a, b, 0.0)
  if constraint_on(a, b, when) is :keep_to(on_a) {
    expect gap > -1e-9 * meter and (on_b.offset - b.top_speed).abs() < 1e-9 * pace
    expect on_a.violation(from_a.velocity) > -1e-9 * pace
    next_a.velocity += on_a.normal * on_a.violation(from_a.velocity)
  }

  if gap > 1e-9 * meter {
    expect least_gap(next_a, next_b, when.horizon).abs() < 1e-4 * meter
    if least_gap(from_a, from_b, when.horizon) > 1e-6 * meter {
      expect on_b.permits(from_b.velocity)
    }
  } else if (b.position - a.position).length() <= a.radius + b.radius {
    // They part in time whether the cart gets its wish or carries on, with nothing to spare.
    if_granted = on_b.normal.dot(next_b.velocity - from_a.velocity)
    if_not = on_b.normal.dot(next_b.velocity - slowed(a.velocity, a.top_speed))
    expect (gap + min(if_granted, if_not) * (when.parting else when.horizon)).abs() < 1e-9 * meter
  }
}

test "a walker makes as much of the change as it can, and none is wasted" (
  seed: u32,
  layout: Layout,
) {
  for scene in scenes_of(seed, 20, layout) {
    disks = with_carts(scene, seed).disks
    for a in disks.filter(disk => disk.has_right_of_way) {
      for b in disks.filter(disk => not disk.has_right_of_way and disk.top_speed > 0.0) {
        expect_all_it_can_and_no_more(a, b, scene)
      }
    }
  }
}
