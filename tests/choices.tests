import random
import sidestep {
  Choice, Disk, HalfPlane, Timing, Vector, choose_velocities, closest_approach, constraint_on,
}
import vectors { vec2 }
import ./scenes { gap_after, random_crowd, random_vector, walker }

const timing = Timing { horizon: 2.0 }

expect choose_velocities([], timing) == []
expect choose_velocities([], Timing { horizon: 0.0 }) fails :horizon

expect choose_velocities([walker(0.0, 0.0), walker(F64.nan(), 0.0)], timing) fails :disk(
  1,
  :position,
)

test "a disk that's alone is only held to its top speed" {
  expect choose_velocities([walker(0.0, 0.0, 0.0, 8.0)], timing)
    == [Choice { velocity: vec2(0.0, 2.0), is_safe: true, constrained_by: [] }]
}

test "a choice names the neighbor in its way, and not the one that's merely near" {
  eager = Disk { ..walker(0.0, 0.0), preferred: vec2(2.0, 0.0) }
  choice = choose_velocities([walker(-3.0, 0.0), eager, walker(6.0, 0.0)], timing)[1]
  expect choice.is_safe and choice.constrained_by == [2]
  expect (choice.velocity - vec2(1.0, 0.0)).length() < 1e-9
}

test "a disk that's squeezed is marked, and those that can back off aren't" {
  choices =
    choose_velocities([walker(-1.5, 0.0), walker(0.0, 0.0, 0.0, 1.0), walker(1.5, 0.0)], timing)
  expect choices.map(choice => choice.is_safe) == [true, false, true]
  expect choices[1].velocity == vec2(0.0, 1.0) and choices[1].constrained_by == [0, 2]
}

test "a wall of overlapping posts stands still, and isn't marked" {
  posts = List.filled_by(4, i => Disk { ..walker(F64(i), 0.0), top_speed: 0.0 })
  expect choose_velocities(posts, timing).all(c => c.is_safe and c.velocity == vec2(0.0, 0.0))
}

test "identical disks are all marked, and go different ways" {
  choices = choose_velocities(List.filled(each(2, 3, 20), walker(4.0, 4.0)), timing)
  for i, choice in choices {
    expect not choice.is_safe
    expect choice.constrained_by == List.filled_by(choices.size, j => j).filter(j => j != i)
    expect choices[..i].all(other => (other.velocity - choice.velocity).length() > 0.1)
  }
}

type Count = Int where 0 <= it <= 60
type Layout = packed | loose | on_a_grid

// A grid has exact ties, disks that just touch, and disks that are identical.
fn crowd_of(seed: u32, count: Count, layout: Layout) -> List<Disk> {
  match layout {
    :packed => random_crowd(seed, count, 6.0)
    :loose => random_crowd(seed, count, 25.0)
    :on_a_grid => random_crowd(seed, count, 5.0).map(disk => Disk {
      position: disk.position.map(F64.round),
      radius: 0.5,
      velocity: (disk.velocity / 2.0).map(F64.round),
      preferred: (disk.preferred / 2.0).map(F64.round),
      top_speed: min(disk.top_speed.ceil(), 1.0),
    })
  }
}

// Checks each choice against every other disk, one pair at a time.
fn expect_rules_hold(disks: [Disk], when: Timing) {
  choices = choose_velocities(disks, when)
  expect choices.size == disks.size
  for i, choice in choices {
    disk = disks[i]
    var meets_all = true, may_prefer = disk.preferred.x.hypot(disk.preferred.y) <= disk.top_speed
    for j, other in disks {
      if i == j { continue }
      (meets, allows) = match constraint_on(disk, other, when) {
        :out_of_reach => (true, true)
        :same_center => (false, false)
        :keep_to(plane) => (plane.permits(choice.velocity), plane.permits(disk.preferred))
      }

      expect meets or choice.constrained_by.has(j)
      meets_all = meets_all and meets
      may_prefer = may_prefer and allows
    }

    expect choice.velocity.length() <= disk.top_speed
    expect choice.is_safe == meets_all
    expect choice.constrained_by.is_sorted() and not choice.constrained_by.has(i)
    if may_prefer {
      expect choice == Choice { velocity: disk.preferred, is_safe: true, constrained_by: [] }
    }
  }
}

test "speeds, wishes and marks follow the rules" (seed: u32, count: Count, layout: Layout) {
  expect_rules_hold(crowd_of(seed, count, layout), timing)
}

test "the rules hold at the ends of the range" (seed: u32) {
  var rng = random.new(seed)
  sizes = [0.0, 5e-324, 1e-160, 1e-100, 1e-50, 1e-9, 1.0, 3.0, 1e9, 1e50]
  disks = List.filled_by(6, _ => {
    n = List.filled_by(
      8,
      i => sizes[rng.below(10)] * if i < 6 and rng.chance(0.5) { -1.0 } else { 1.0 },
    )
    Disk {
      position: vec2(n[0], n[1]),
      velocity: vec2(n[2], n[3]),
      preferred: vec2(n[4], n[5]),
      radius: n[6],
      top_speed: n[7],
    }
  })

  when = Timing { horizon: sizes[4 + rng.below(6)], parting: sizes[4 + rng.below(6)] }
  expect_rules_hold(disks, when)
  approach = closest_approach(disks[0], disks[1])
  expect [approach.time, approach.gap, approach.contact else 0.0].all(x => x.is_finite())
}

test "two safe disks never run into each other" (seed: u32, count: Count, layout: Layout) {
  disks = crowd_of(seed, count, layout)
  var safe = List<Disk>()
  for i, choice in choose_velocities(disks, timing) {
    if choice.is_safe { safe.push(Disk { ..disks[i], velocity: choice.velocity }) }
  }

  for i, a in safe {
    for b in safe[..i] {
      time = min(closest_approach(a, b).time, timing.horizon)
      expect gap_after(a, b, time) > min(gap_after(a, b, 0.0), 0.0) - 1e-9
    }
  }
}

fn worst_violation(planes: [HalfPlane], velocity: Vector) -> F64 {
  var worst = 0.0
  for plane in planes {
    worst = max(worst, plane.offset - plane.normal.dot(velocity))
  }

  worst
}

test "no other velocity would have been a better choice" (seed: u32) {
  disks = random_crowd(seed, 12, 4.0)
  var rng = random.new(seed)
  for i, choice in choose_velocities(disks, timing) {
    disk = disks[i]
    planes = disks.filter_map(other => {
      if constraint_on(disk, other, timing) is :keep_to(plane) { some(plane) } else { none }
    })

    for _ in 0..30 {
      rival = choice.velocity + random_vector(edit rng, 3.0) / 10.0.powi(rng.below(5))
      if rival.length() > disk.top_speed { continue }
      expect worst_violation(planes, choice.velocity) <= worst_violation(planes, rival) + 1e-9
      if planes.all(plane => plane.permits(rival)) {
        expect choice.is_safe
        expect (choice.velocity - disk.preferred).length()
          <= (rival - disk.preferred).length() + 1e-9
      }
    }
  }
}

test "the units make no difference" (seed: u32, count: Count, power: i8) {
  scale = 2.0.powi(power)
  disks = crowd_of(seed, count, :packed)
  scaled = disks.map(disk => Disk {
    position: disk.position * scale,
    radius: disk.radius * scale,
    velocity: disk.velocity * scale,
    preferred: disk.preferred * scale,
    top_speed: disk.top_speed * scale,
  })

  expected = choose_velocities(disks, timing)
  for i, choice in choose_velocities(scaled, timing) {
    expect Choice { ..choice, velocity: expected[i].velocity } == expected[i]
    expect (choice.velocity / scale - expected[i].velocity).length() < 1e-9
  }
}

fn expect_only_named_disks_matter(disks: [Disk]) {
  for i, choice in choose_velocities(disks, timing) {
    few = [disks[i]] + choice.constrained_by.map(j => disks[j])
    expect (choose_velocities(few, timing)[0].velocity - choice.velocity).length() < 1e-5
      or disks.count(other => other == disks[i]) > 1
  }
}

test "disks that aren't named had no say in a choice" (seed: u32, count: Count, layout: Layout) {
  expect_only_named_disks_matter(crowd_of(seed, count, layout))
}

test "a disk between edges that are parallel but for rounding names all that had a say" {
  expect_only_named_disks_matter(crowd_of(2694755752, 55, :on_a_grid))
}

test "reordering the disks only reorders the choices" (seed: u32, count: Count, layout: Layout) {
  disks = crowd_of(seed, count, layout)
  var order = List.filled_by(count, i => i), rng = random.new(seed)
  rng.shuffle(edit order)

  before = choose_velocities(disks, timing)
  for at, after in choose_velocities(order.map(i => disks[i]), timing) {
    i = order[at]
    expect after.is_safe == before[i].is_safe
    expect after.constrained_by.map(j => order[j]).sorted() == before[i].constrained_by
      or disks.count(other => other == disks[i]) > 1
    expect after.velocity == before[i].velocity or disks.count(other => other == disks[i]) > 1
  }
}

test "a giant or a sprinter is noticed from across a large crowd" {
  var disks = random_crowd(7, 300, 60.0)
  disks.push(Disk { ..walker(-200.0, 0.0, 2.0), radius: 150.0 })
  disks.push(Disk { ..walker(0.0, 200.0, 0.0, -100.0), top_speed: 100.0 })
  expect_rules_hold(disks, timing)
}
