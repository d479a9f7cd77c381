// Scenes that show the limits in README.md. These answers are poor ones, so if a change improves
// one, take its limit out of README.md.

import sidestep { Timing, WallContact, choose_velocities, wall_contacts }
import vectors { vec2 }
import ./checks { expect_choice, marked, safe }
import ./scenes { cart, new_disk, wall }

const timing = Timing { horizon: 2.0 }
const wall_ahead = wall(0.5, -10.0, 0.5, 10.0)

test "a walker that's only just apart from a held-up cart walks on, and the cart darts aside" {
  disks = [
    cart(new_disk(preferred: vec2(1.0, 0.0))),
    new_disk(at: vec2(-1.001, 0.0), velocity: vec2(1.0, 0.0)),
  ]

  choices = choose_velocities(disks, timing, [wall_ahead])
  expect_choice(choices[0], marked(vec2(0.0, 2.0), neighbors: [1], walls: [0]))
  expect_choice(choices[1], safe(vec2(0.5005, 0.0), walls: [0]))
}

test "a cart moves a walker on the other side of a wall" {
  (eager, beyond) = (new_disk(preferred: vec2(1.5, 0.0)), new_disk(at: vec2(1.2, 0.0)))
  choices = choose_velocities([cart(eager), beyond], timing, [wall_ahead])
  expect_choice(choices[0], safe(vec2(0.0, 0.0), walls: [0]))
  expect_choice(choices[1], safe(vec2(1.04167, 0.69096), neighbors: [0]))
  expect choose_velocities([eager, beyond], timing, [wall_ahead])[1] == safe(vec2(0.0, 0.0))
}

test "a cart swerves for a slower walker that could just stop" {
  slow = new_disk(at: vec2(2.5, -1.25), velocity: vec2(0.0, 1.0), top_speed: 1.0)
  choices = choose_velocities([cart(new_disk(velocity: vec2(2.0, 0.0))), slow], timing)
  expect_choice(choices[0], safe(vec2(1.64947, -0.32088), neighbors: [1]))
  expect_choice(choices[1], safe(vec2(0.73761, 0.67522), neighbors: [0]))
}

test "a disk that could just stop is marked, and sent at a neighbor" {
  other = new_disk(at: vec2(4.5, -1.0), velocity: vec2(-1.5, 1.0))
  shelf = wall(-10.0, 1.5, 10.0, 1.5)
  choices = choose_velocities([new_disk(velocity: vec2(1.0, 1.0)), other], timing, [shelf])
  expect_choice(choices[0], marked(vec2(1.0, 0.5), neighbors: [1], walls: [0]))
  expect choices[1] == safe(other.velocity)
}

test "a point goes through the joint of two walls, though both contacts are predicted" {
  point = new_disk(velocity: vec2(1.0, 0.0), radius: 0.0)
  walls = [wall(1.0, 0.0, 1.0, 5.0), wall(1.0, 0.0, 1.0, -5.0)]
  expect choose_velocities([point], timing, walls) == [safe(point.velocity)]
  expect wall_contacts([point], timing.horizon, walls)
    == [WallContact { disk: 0, wall: 0, time: 1.0 }, WallContact { disk: 0, wall: 1, time: 1.0 }]
}
