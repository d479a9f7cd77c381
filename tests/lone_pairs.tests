// Two disks on an empty floor, one of which may be too slow to do its share.

import sidestep { Choice, Disk, Timing, Vector, choose_velocities, constraint_on }
import vectors { vec2 }
import ./scenes { walker }

const timing = Timing { horizon: 2.0 }

fn robot(x: F64, speed: F64, top_speed: F64) -> Disk {
  Disk { ..walker(x, 0.0, speed), radius: 0.5, top_speed }
}

const fast = robot(0.0, 3.0, top_speed: 3.0)

fn expect_velocities(choices: [Choice], first: Vector, second: Vector) {
  expect (choices[0].velocity - first).length() < 1e-5
  expect (choices[1].velocity - second).length() < 1e-5
}

// The speed at which a disk is asked to move along its half-plane's normal.
fn asked_of(disk: Disk, other: Disk, when: Timing) -> F64 {
  :keep_to(plane) = constraint_on(disk, other, when) else panic("expected a half-plane")
  plane.offset
}

test "a fast disk brakes for one that's already at its top speed" {
  choices = choose_velocities([fast, robot(1.1, 1.0, top_speed: 1.0)], timing)
  expect choices.all(choice => choice.is_safe)
  expect_velocities(choices, vec2(1.42975, -0.71958), vec2(0.90909, 0.41660))
}

test "a fast disk and a slow one name each other, in either order" {
  slow = robot(1.25, 1.0, top_speed: 1.0)
  choices = choose_velocities([fast, slow], timing)
  expect_velocities(choices, vec2(1.88, -0.84), vec2(0.8, 0.6))
  for i, choice in choose_velocities([slow, fast], timing) {
    expect choice.is_safe and choice.constrained_by == [1 - i]
    expect choices[1 - i] == Choice { ..choice, constrained_by: [i] }
  }
}

test "a slow disk that can manage its share keeps it" {
  choices = choose_velocities([fast, robot(1.25, 0.0, top_speed: 1.0)], timing)
  expect choices.all(choice => choice.is_safe)
  expect_velocities(choices, vec2(1.56, -1.08), vec2(0.48, 0.36))
}

test "a fast disk does the rest of the parting" {
  slow = robot(0.75, 1.0, top_speed: 1.0)
  choices = choose_velocities([fast, slow], Timing { ..timing, parting: 0.5 })
  expect choices.all(choice => choice.is_safe)
  expect_velocities(choices, vec2(0.5, 0.0), vec2(1.0, 0.0))
}

test "disks that can't part in time are both marked, and fall short by top speed" {
  (slow, hurried) = (robot(0.5, 1.0, top_speed: 1.0), Timing { ..timing, parting: 0.1 })
  expect asked_of(fast, slow, hurried) == 3.75 and asked_of(slow, fast, hurried) == 1.25
  choices = choose_velocities([fast, slow], hurried)
  expect choices.all(choice => not choice.is_safe)
  expect_velocities(choices, vec2(-3.0, 0.0), vec2(1.0, 0.0))
}

test "an obstacle has no share" {
  choices = choose_velocities([fast, robot(1.25, 0.0, top_speed: 0.0)], timing)
  expect choices.all(choice => choice.is_safe)
  expect_velocities(choices, vec2(1.08, -1.44), vec2(0.0, 0.0))
}

test "a disk that needs all of its top speed to keep pace hands nothing over" {
  (follower, leader) = (robot(0.0, 1.3, top_speed: 2.5), robot(1.0, 1.3, top_speed: 1.3))
  expect asked_of(follower, leader, timing) == -1.3 and asked_of(leader, follower, timing) == 1.3
  for choice in choose_velocities([follower, leader], timing) {
    expect choice == Choice { velocity: vec2(1.3, 0.0), is_safe: true, constrained_by: [] }
  }
}
