import sidestep { Disk, Wall, WallContact, closest_approach, wall_contacts }
import vectors { vec2 }
import ./scenes {
  Count, Layout, extreme_scene, extreme_walls, least_gap_to, new_disk, scenes_of, wall, walls_among,
}

const going_right = new_disk(velocity: vec2(1.0, 0.0))
const going_diagonally = new_disk(velocity: vec2(1.0, 1.0))

fn time_to(disk: Disk, barrier: Wall, horizon: F64 = 2.0) -> F64? {
  (try wall_contacts([disk], horizon, [barrier]).first()).time
}

test "contacts come soonest first, up to and including the horizon" {
  walls = [wall(-10.0, 1.5, 10.0, 1.5), wall(1.0, -10.0, 1.0, 10.0)]
  soon = WallContact { disk: 0, wall: 1, time: 0.5 }
  expect wall_contacts([going_diagonally], each(2.0, 1.0), walls)
    == [soon, WallContact { disk: 0, wall: 0, time: 1.0 }]
  expect wall_contacts([going_diagonally], 0.75, walls) == [soon]
  expect wall_contacts([going_diagonally], 2.0, []) == [] and wall_contacts([], 2.0, walls) == []
}

test "contacts at the same time come by disk, and then by wall" {
  walls = [wall(1.0, -10.0, 1.0, 10.0), wall(-10.0, 1.0, 10.0, 1.0)]
  expect wall_contacts(List.filled(2, going_diagonally), 2.0, walls).map(c => (c.disk, c.wall))
    == [(0, 0), (0, 1), (1, 0), (1, 1)]
}

test "a disk runs into a wall's end, or a wall of no length" {
  expect time_to(going_right, wall(1.3, 0.0, 1.3, each(10.0, 0.0, -10.0))) is some(time)
    and (time - 0.8).abs() < 1e-12
  expect time_to(going_right, wall(9.0, 0.0, 2.0, 0.0)) == 1.5
}

test "a disk that fits through a door touches nothing, unless it grazes" {
  side = each(1.0, -1.0)
  expect time_to(going_right, wall(1.0, 0.6 * side, 1.0, 5.0 * side)) is none
  expect time_to(going_right, wall(1.0, 0.5 * side, 1.0, 5.0 * side)) == 1.0
  expect time_to(going_right, wall(1.0, 0.5 * side, 9.0, 0.5 * side)) == 1.0
}

test "a disk or an obstacle that touches a wall is in contact now, whichever way it's going" {
  disk = new_disk(velocity: vec2(each(1.0, 0.0, -1.0), 0.0), top_speed: each(2.0, 0.0))
  x = each(0.0, 0.25, 0.5)
  expect time_to(disk, wall(x, -1.0, x, 1.0)) == 0.0
}

test "a prediction takes a velocity as it's given, even over the top speed" {
  expect time_to(new_disk(velocity: vec2(8.0, 0.0)), wall(8.5, -1.0, 8.5, 1.0)) == 1.0
}

// Euclid's formula gives a direction whose length is a whole number too.
test "a graze in whole numbers is exact, in any direction" (m: i8, n: i8, ahead: u8) {
  (p, q) = (F64(m), F64(n))
  along = vec2(p * p - q * q, 2.0 * p * q)
  disk = new_disk(velocity: along, radius: p * p + q * q)
  beside = along.perpendicular()
  expect time_to(disk, Wall { start: beside - along * 3.0, end: beside + along * 4.0 }) == 0.0

  start = beside + along * (F64(ahead) + 1.0)
  time = time_to(disk, Wall { start, end: start + along * 7.0 }, 300.0) else panic("it grazes")
  expect (time - (F64(ahead) + 1.0)).abs() < 1e-12 or along == vec2(0.0, 0.0)
}

test "a disk that's lined up to graze a slanted wall doesn't touch it before it gets there" {
  radius = each(0.0, 0.5)
  for degrees in 0..360 {
    heading = vec2(F64(degrees).to_radians().cos(), F64(degrees).to_radians().sin())
    beside = heading.perpendicular() * radius
    barrier = Wall { start: beside + heading * 5.0, end: beside + heading * 9.0 }
    disk = new_disk(velocity: heading, radius: radius)
    if time_to(disk, barrier, 20.0) is some(time) { expect 5.0 - 1e-6 < time < 9.0 + 1e-6 }
  }
}

test "a point doesn't slip between two walls that meet" {
  for tenths in 1..200 {
    corner = vec2(0.7, 0.1 * F64(tenths))
    point = new_disk(velocity: corner * 0.9, radius: 0.0)
    walls = [vec2(-5.0, 30.0), vec2(9.0, -1.0)].map(end => Wall { start: corner, end })
    expect not wall_contacts([point], 2.0, walls).is_empty()
  }
}

test "a wall that can't be used is refused by index" {
  bad = each(F64.nan(), F64.infinity(), -1e51, 1e51)
  vector = each(vec2(bad, 0.0), vec2(0.0, bad))
  good = wall(-1e50, -1e50, 1e50, 1e50)
  walls = [good, each(Wall { ..good, start: vector }, Wall { ..good, end: vector })]
  expect wall_contacts([going_right], 2.0, walls) fails :wall(1)
  expect wall_contacts([going_right], 0.0, [good]) fails :horizon
  expect wall_contacts([new_disk(velocity: vec2(bad, 0.0))], 2.0, [good]) fails :disk(0, :velocity)
}

expect "{sidestep.BadInput.wall(3)}" == "wall 3: its ends must have coordinates from -1e50 to 1e50"

test "the contacts agree with moving the disks" (seed: u32, count: Count, layout: Layout) {
  for scene in scenes_of(seed, count, layout) {
    (walls, horizon) = (walls_among(scene, seed), scene.timing.horizon)
    listed = wall_contacts(scene.disks, horizon, walls)
    expect listed == listed.sorted_by(contact => (contact.time, contact.disk, contact.wall))
    tolerance = 1e-10 * scene.meter
    for i, disk in scene.disks {
      for j, barrier in walls {
        match listed.first_where(contact => contact.disk == i and contact.wall == j) {
          none => { expect least_gap_to(disk, barrier, horizon) > -tolerance }
          some(WallContact { time, .. }) => {
            expect 0.0 <= time <= horizon and least_gap_to(disk, barrier, time) < tolerance
            expect time == 0.0 or least_gap_to(disk, barrier, time) > -tolerance
          }
        }
      }
    }
  }
}

test "a wall of no length is touched just when a point would be" (seed: u32, layout: Layout) {
  for scene in scenes_of(seed, 8, layout) + [extreme_scene(seed)] {
    horizon = scene.timing.horizon
    for disk in scene.disks {
      for other in scene.disks {
        point = Disk { ..other, radius: 0.0, velocity: vec2(0.0, 0.0) }
        contact = closest_approach(disk, point).contact
        expect time_to(disk, Wall { start: point.position, end: point.position }, horizon)
          == if contact is some(time) and time <= horizon { contact } else { none }
      }
    }
  }
}

test "swapping the ends changes no contact, even at the ends of the range" (seed: u32) {
  (scene, walls) = (extreme_scene(seed), extreme_walls(seed))
  swapped = walls.map(barrier => Wall { start: barrier.end, end: barrier.start })
  listed = wall_contacts(scene.disks, scene.timing.horizon, walls)
  expect listed == wall_contacts(scene.disks, scene.timing.horizon, swapped)
  expect listed.all(contact => 0.0 <= contact.time <= scene.timing.horizon)
}
