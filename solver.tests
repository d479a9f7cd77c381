import random
import vectors { vec2 }

fn at_least(x: F64, y: F64, offset: F64) -> HalfPlane { HalfPlane { normal: vec2(x, y), offset } }

test "the answer is on an edge, in a corner or at the top speed" {
  below = at_least(0.0, -1.0, -3.0)
  expect closest_permitted([below], vec2(1.0, 4.0), 5.0, 0.0) == vec2(1.0, 3.0)
  expect closest_permitted([below], vec2(1.0, 4.0), 5.0, 0.5) == vec2(1.0, 2.5)
  expect closest_permitted([below, at_least(1.0, 0.0, 2.0)], vec2(1.0, 4.0), 5.0, 0.0)
    == vec2(2.0, 3.0)
  expect closest_permitted([below], vec2(9.0, 9.0), 5.0, 0.0) == vec2(4.0, 3.0)
}

test "there's no answer past the top speed, or between half-planes that don't meet" {
  expect closest_permitted([at_least(1.0, 0.0, 6.0)], vec2(0.0, 0.0), 5.0, 0.0) is none
  opposed = [at_least(1.0, 0.0, 1.0), at_least(-1.0, 0.0, 1.0)]
  expect closest_permitted(opposed, vec2(0.0, 0.0), 5.0, 0.0) is none
}

data Problem {
  planes: List<HalfPlane>,
  preferred: Vector,
  top_speed: F64,
  from_walls: Span = Span {},
}

fn Problem.walls(self) -> [HalfPlane] { @planes[@from_walls.start..@from_walls.end] }

// Half of these have a few round angles and offsets, so that edges coincide, are parallel or meet
// three at a point.
fn random_problem(seed: u32) -> Problem {
  var rng = random.new(seed)
  is_round = rng.chance(0.5)
  turn = if rng.chance(0.5) { 0.0 } else { 360.0 * rng.float() }
  planes = List.filled_by(rng.between(1, 9), _ => {
    degrees = if is_round { 45.0 * F64(rng.below(8)) } else { 360.0 * rng.float() }
    offset = if is_round { 0.5 * F64(rng.below(6)) - 2.0 } else { 3.0 * rng.float() - 2.0 }
    angle = (degrees + turn).to_radians()
    at_least(angle.cos(), angle.sin(), offset)
  })

  Problem {
    planes,
    preferred: vec2(rng.normal(), rng.normal()),
    top_speed: 0.2 + 3.0 * rng.float(),
  }
}

fn Problem.worst(self, v: Vector) -> F64 {
  @planes.map(p => p.offset - p.normal.x * v.x - p.normal.y * v.y).max() else panic("no planes")
}

fn Problem.is_within_walls(self, v: Vector) -> Bool {
  @walls().all(p => p.normal.x * v.x + p.normal.y * v.y >= min(p.offset, 0.0) - 1e-12)
}

// The model tries every point where the answer could be, with each half-plane widened by `slack`.
// A wall can be widened only until it lets the disk stand still.
fn Problem.model(self, slack: F64) -> Vector? {
  edges = @planes.map(p => HalfPlane { ..p, offset: p.offset - slack })
    + @walls().map(p => HalfPlane { ..p, offset: min(p.offset, 0.0) })

  var points: List<Vector> = [@preferred, @preferred.normalize_or_zero() * @top_speed]
  for a in edges {
    offset = a.offset
    points.push(@preferred + a.normal * (offset - a.normal.dot(@preferred)))
    along = vec2(a.normal.y, -a.normal.x) * (@top_speed * @top_speed - offset * offset).sqrt()
    points.extend([a.normal * offset + along, a.normal * offset - along])
    for b in edges {
      x = offset * b.normal.y - b.offset * a.normal.y
      y = b.offset * a.normal.x - offset * b.normal.x
      points.push(vec2(x, y) / a.normal.cross(b.normal))
    }
  }

  points.retain(v => v.length() <= @top_speed + 1e-12 and @worst(v) <= slack + 1e-12)
  points.retain(v => @is_within_walls(v))
  try points.min_by(v => (v - @preferred).length())
}

test "the closest velocity is the one that trying every candidate finds" (seed: u32) {
  problem = random_problem(seed)
  found = closest_permitted(problem.planes, problem.preferred, problem.top_speed, 1e-9)
  expected = problem.model(-1e-9)
  expect (found is none) == (expected is none)
  if found is some(a) and expected is some(b) { expect (a - b).length() < 1e-9 }
}

test "when squeezed from both sides, it takes the middle and keeps the rest of its wish" {
  opposed = [at_least(1.0, 0.0, 2.0), at_least(0.0, 1.0, -4.0), at_least(-1.0, 0.0, 1.0)]
  expect solve(opposed, vec2(3.0, 1.0), 5.0)
    == Solution { velocity: vec2(0.5, 1.0), limiting: [0, 2] }
}

test "a corridor with no width is still used" {
  walls = [at_least(1.0, 0.0, 0.0), at_least(-1.0, 0.0, 0.0)]
  expect solve(walls, vec2(3.0, 1.0), 5.0).velocity == vec2(0.0, 1.0)
}

test "a rounding error in a corridor's wall isn't a way out" {
  walls = [at_least(1.0, 1e-16, 5e-17), at_least(-1.0, 0.0, 0.0)]
  found = solve(walls, vec2(each(0.0, 1.0), 0.0), each(1.0, 1e50)).velocity
  expect found.length() < 1e-15
}

test "a half-plane beyond the top speed is approached at top speed" {
  expect solve([at_least(0.0, 1.0, 9.0)], vec2(3.0, 1.0), 5.0).velocity == vec2(0.0, 5.0)
}

test "a huge top speed doesn't blur the answer" {
  found = solve([at_least(0.0, -1.0, -3.0)], vec2(1.0, 4.0), 1e50).velocity
  expect (found - vec2(1.0, 3.0)).length() < 1e-10
}

// Finds the least slack that leaves any room, by bisection.
fn Problem.least_slack(self) -> F64 {
  var low = -10.0, high = 10.0
  for _ in 0..45 {
    middle = (low + high) / 2.0
    if @model(middle) is none { low = middle } else { high = middle }
  }

  // The model's tolerances for a wall and for the rest add up, and leave it just a corner at first.
  if @walls().is_empty() { high } else { high + 2e-12 }
}

fn expect_best_solution(problem: Problem) {
  Problem { planes, preferred, top_speed, from_walls } = problem
  found = solve(planes, preferred, top_speed, from_walls: from_walls).velocity
  slack = problem.least_slack()
  expect found.length() <= top_speed and problem.is_within_walls(found)
  if slack < -1e-9 { expect planes.all(plane => plane.permits(found)) }
  expect problem.worst(found) <= max(slack, 0.0) + 1e-9

  // Where an edge just touches the top speed's circle, the model's own slack moves its answer most.
  expected = problem.model(max(slack, 0.0)) else panic("the slack leaves room")
  expect (found - expected).length() < 1e-5
}

test "a solution is permitted if there's room, and otherwise the least bad" (seed: u32) {
  expect_best_solution(random_problem(seed))
}

// Any of the half-planes may be a wall's. Those are gathered where the first of them was.
fn walled_problem(seed: u32) -> Problem {
  var rng = random.new(~seed)
  problem = random_problem(seed)
  var before = List<HalfPlane>(), walls = List<HalfPlane>(), after = List<HalfPlane>()
  for plane in problem.planes {
    if rng.chance(0.6) {
      walls.push(plane)
    } else if walls.is_empty() {
      before.push(plane)
    } else {
      after.push(plane)
    }
  }

  from_walls = Span { start: before.size, end: before.size + walls.size }
  Problem { ..problem, planes: before + walls + after, from_walls }
}

test "with walls, it's the least bad of the velocities that they permit" (seed: u32) {
  expect_best_solution(walled_problem(seed))
}

test "a disk that's pressed flat against a wall keeps the rest of its wish" {
  expect_best_solution(walled_problem(430849530))
}

test "a wall doesn't give way, but being too slow to leave one is weighed like the rest" {
  pushing = at_least(1.0, 0.0, 2.0)
  for (wall, x) in [
    (at_least(-1.0, 0.0, -0.25), 0.25),
    (at_least(-1.0, 0.0, 1.0), 0.0),
    (at_least(-1.0, 0.0, 3.0), -0.5),
  ] {
    expect solve([pushing, wall], vec2(3.0, 1.0), 5.0, from_walls: Span { start: 1, end: 2 })
      == Solution { velocity: vec2(x, 1.0), limiting: [0, 1] }
  }
}

test "a disk that's wedged between walls that are parallel but for rounding slides either way" {
  walls = [at_least(1.0, each(1e-16, -1e-16), 0.5), at_least(-1.0, 0.0, each(0.2, 0.5, 0.9))]
  wish = vec2(each(-1.0, 1.0), each(-1.0, 1.0))
  found = solve(walls, wish, 5.0, from_walls: Span { start: 0, end: 2 }).velocity
  expect (found - vec2(0.0, wish.y)).length() < 1e-14
}

// Each problem is built around a velocity that has room, from edges that are nearly parallel.
test "a narrow wedge or corridor is still room" (seed: u32) {
  var rng = random.new(seed)
  inside = vec2(rng.normal(), rng.normal())
  along = inside.normalize_or_zero()
  planes = List.filled_by(rng.between(2, 6), _ => {
    side = if rng.chance(0.5) { 1.0 } else { -1.0 }
    tilt = rng.normal() / 10.0.powi(rng.between(1, 16))
    normal = (along.perpendicular() * side + along * tilt).normalize_or_zero()
    room = inside.length() / 10.0.powi(rng.between(3, 10))
    HalfPlane { normal, offset: normal.dot(inside) - room }
  })

  preferred = vec2(rng.normal(), rng.normal()) * inside.length() / 10.0.powi(rng.below(12))
  top_speed = inside.length() * (1.0 + 10.0.powi(rng.between(-6, 12)))
  found = solve(planes, preferred, top_speed).velocity
  expect planes.all(plane => plane.permits(found))
  expect (found - preferred).length() <= (inside - preferred).length() * (1.0 + 1e-9)
}

// Rounding an edge by a part in 1e16 moves the tip by that much over the tilt.
test "a wish beyond a wedge's tip is answered with the tip" (seed: u32) {
  var rng = random.new(seed)
  tip = vec2(rng.float(), rng.float())
  inward = vec2(rng.normal(), rng.normal()).normalize_or_zero()
  tilt = 1.0 / 10.0.powi(rng.between(1, 12))
  planes = [1.0, -1.0].map(side => {
    normal = (inward.perpendicular() * side + inward * tilt).normalize_or_zero()
    HalfPlane { normal, offset: normal.dot(tip) }
  })

  Solution { velocity, limiting } = solve(planes, tip - inward, 3.0)
  expect planes.all(plane => plane.permits(velocity)) and limiting == [0, 1]
  expect (velocity - tip).length() < 1e-8 + 1e-15 / tilt
}
