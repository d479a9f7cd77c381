// Checks on choices, for the tests to share. Those on a whole scene ask for each constraint by
// itself, so they don't rely on the package's searches or its solver.

import random
import sidestep {
  Choice, Constraint, Disk, HalfPlane, Vector, Wall, choose_velocities, constraint_on,
  wall_constraint_on,
}
import ./scenes { Scene, least_gap, moved, random_vector, slowed }

pub fn safe(
  velocity: Vector,
  take neighbors: List<Int> = [],
  take walls: List<Int> = [],
) -> Choice {
  Choice { velocity, is_safe: true, constrained_by: neighbors, walls }
}

pub fn marked(
  velocity: Vector,
  take neighbors: List<Int> = [],
  take walls: List<Int> = [],
) -> Choice {
  Choice { velocity, is_safe: false, constrained_by: neighbors, walls }
}

// The marks and the names have to be the same, and the velocities within the tolerance.
pub fn expect_choice(found: Choice, expected: Choice, tolerance: F64 = 1e-4) {
  expect Choice { ..found, velocity: expected.velocity } == expected
  expect (found.velocity - expected.velocity).length() < tolerance
}

// The constraints on one disk from each other disk, and from each wall.
pub fn constraints_on(
  index: Int,
  scene: Scene,
  walls: [Wall],
) -> (List<Constraint>, List<Constraint>) {
  disk = scene.disks[index]
  var from_disks = scene.disks.map(other => constraint_on(disk, other, scene.timing))
  from_disks[index] = :out_of_reach
  (from_disks, walls.map(barrier => wall_constraint_on(disk, barrier, scene.timing)))
}

// How far inside a half-plane a velocity is, which is negative for one outside.
fn room_in(plane: HalfPlane, velocity: Vector) -> F64 { plane.normal.dot(velocity) - plane.offset }

fn meets_all(constraints: [Constraint], velocity: Vector) -> Bool {
  constraints.all(constraint => {
    is_met = match constraint {
      :out_of_reach => true
      :same_center => false
      :keep_to(plane) => room_in(plane, velocity) >= 0.0
    }

    expect constraint.permits(velocity) == is_met
    is_met
  })
}

// Whether two disks aren't closing in, or stay clear by more than rounding.
fn surely_miss(a: Disk, b: Disk, horizon: F64) -> Bool {
  apart = b.position - a.position
  apart.normalize_or_zero().dot(a.velocity - b.velocity) <= 0.0
    or least_gap(a, b, horizon) > 1e-9 * apart.length()
}

// Checks each choice's speed, mark and names, and that a wish that could be granted was.
pub fn expect_rules_hold(scene: Scene, walls: [Wall] = []) {
  choices = choose_velocities(scene.disks, scene.timing, walls)
  expect choices.size == scene.disks.size
  next = moved(scene.disks, choices)
  for i, choice in choices {
    Disk { preferred, top_speed, has_right_of_way: is_cart, .. } = scene.disks[i]
    (from_disks, from_walls) = constraints_on(i, scene, walls)
    all = from_disks + from_walls
    expect choice.velocity.length() <= top_speed

    // No call shows a cart's dodges. So any walker that it names may be one that it dodged, and may
    // be why it's marked.
    dodged = choice.constrained_by.filter(j => is_cart and not next[j].has_right_of_way)
    expect choice.is_safe == meets_all(all, choice.velocity)
      or (not choice.is_safe and not dodged.is_empty())

    wishful = Disk { ..next[i], velocity: preferred }
    needs_no_dodge = not is_cart or next.all(other => {
      other.has_right_of_way or surely_miss(wishful, other, scene.timing.horizon)
    })

    if preferred.x.hypot(preferred.y) <= top_speed
        and meets_all(all, preferred)
        and needs_no_dodge {
      expect choice == Choice { velocity: preferred, is_safe: true, constrained_by: [] }
    }

    // A wish that's granted may happen to lie on an edge, which then had no say.
    speed = choice.velocity.length()
    was_turned = (choice.velocity - slowed(preferred, top_speed)).length() > 1e-14 * speed
    margins = Margins {
      most_if_named: 1e-10 * (scene.pace + speed),
      least_if_not: if was_turned { 1e-14 * speed } else { 0.0 },
    }

    expect_right_names(choice.constrained_by, from_disks, choice.velocity, margins, dodged)
    expect_right_names(choice.walls, from_walls, choice.velocity, margins, dodged: [])
  }
}

// How far inside a half-plane a velocity may be, by whether its choice names the source.
data Margins { most_if_named: F64, least_if_not: F64 }

fn expect_right_names(
  names: [Int],
  constraints: [Constraint],
  velocity: Vector,
  margins: Margins,
  dodged: [Int],
) {
  expect names.is_sorted() and Set.of(names).size == names.size
  expect names.all(index => 0 <= index < constraints.size)
  for index, constraint in constraints {
    if dodged.has(index) { continue }
    match constraint {
      :out_of_reach => { expect not names.has(index) }
      :same_center => { expect names.has(index) }
      :keep_to(plane) => if names.has(index) {
        expect room_in(plane, velocity) < margins.most_if_named
      } else {
        expect room_in(plane, velocity) >= margins.least_if_not
      }
    }
  }
}

pub fn half_planes(constraints: [Constraint]) -> List<HalfPlane> {
  constraints.filter_map(constraint => {
    if constraint is :keep_to(plane) { some(plane) } else { none }
  })
}

pub fn worst_violation(planes: [HalfPlane], velocity: Vector) -> F64 {
  var worst = 0.0
  for plane in planes { worst = max(worst, -room_in(plane, velocity)) }
  worst
}

// Tries velocities near each choice, of those that the top speed and the walls leave. It knows
// nothing of dodges, so it's for scenes without carts.
pub fn expect_no_better_rival(scene: Scene, seed: u32, walls: [Wall] = []) {
  var rng = random.new(seed)
  tolerance = 1e-9 * scene.pace
  for i, choice in choose_velocities(scene.disks, scene.timing, walls) {
    disk = scene.disks[i]
    (from_disks, from_walls) = constraints_on(i, scene, walls)
    (planes, firm) = (half_planes(from_disks + from_walls), half_planes(from_walls))
    for _ in 0..30 {
      rival = choice.velocity + random_vector(edit rng, 3.0 * scene.pace) / 10.0.powi(rng.below(5))
      if rival.length() > disk.top_speed { continue }
      if firm.any(plane => plane.normal.dot(rival) < min(plane.offset, 0.0)) { continue }
      expect worst_violation(planes, choice.velocity) <= worst_violation(planes, rival) + tolerance

      // Disks that share a center fan out, whatever they prefer.
      if planes.all(plane => plane.permits(rival)) and not from_disks.has(:same_center) {
        expect choice.is_safe or from_walls.has(:same_center)
        expect (choice.velocity - disk.preferred).length()
          <= (rival - disk.preferred).length() + tolerance
      }
    }
  }
}
