part of courses

// When two disks touch, the squares around them overlap, and each is inside its path's rectangle.
pub proof fn touching_paths_are_near(a: Disk, b: Disk, horizon: F64) {
  require are_ordinary(a, b), have_clear_motion(a, b), 0.0 <= horizon <= 1e9
  claim if will_touch(a, b, horizon) { paths_are_near(a, b, horizon) }

  if approach_of(a, b).contact is some(time) and time <= horizon {
    approach.approach_is_right(a, b, 0.0)
    squares_overlap(a, b, time, horizon)
    path_covers_square(a, time, horizon)
    path_covers_square(b, time, horizon)  // The same goes for the other disk.
  }
}

spec fn square_at(disk: Disk, time: F64, horizon: F64) -> Bounds {
  padded = padded_radius(disk.radius, (disk.velocity * horizon).length(), disk.position.length())
  Bounds.around(disk.position + disk.velocity * time, padded)
}

spec fn covers(outer: Bounds, inner: Bounds) -> Bool {
  outer.low.x <= inner.low.x
    and outer.low.y <= inner.low.y
    and inner.high.x <= outer.high.x
    and inner.high.y <= outer.high.y
}

proof fn path_covers_square(disk: Disk, time: F64, horizon: F64) {
  require is_ordinary(disk), 0.0 <= time <= horizon <= 1e9
  claim covers(path_bounds(disk, horizon), square_at(disk, time, horizon))

  padded = padded_radius(disk.radius, (disk.velocity * horizon).length(), disk.position.length())
  between_the_ends(disk.position.x, disk.velocity.x, time, horizon, padded)
  between_the_ends(disk.position.y, disk.velocity.y, time, horizon, padded)
}

proof fn between_the_ends(start: F64, speed: F64, time: F64, horizon: F64, radius: F64) {
  require start.abs() <= 1e9,
    speed.abs() <= 1e9,
    0.0 <= time <= horizon <= 1e9,
    0.0 <= radius <= 1e20

  spec now = start + speed * time
  spec last = start + speed * horizon
  claim (start - radius).min_ignoring_nan(last - radius) <= now - radius
  claim now + radius <= (start + radius).max_ignoring_nan(last + radius)

  geometry.part_way(speed, time, horizon)
  prove start <= now <= last or last <= now <= start
}

proof fn lengths_cover(disk: Disk, time: F64, horizon: F64) {
  require is_ordinary(disk), 0.0 <= time <= horizon <= 1e9

  spec travel = (disk.velocity * horizon).length()
  spec from_origin = disk.position.length()
  claim 0.0 <= travel <= 1e19 and fits(disk.velocity * time, 1.01 * travel + 1e-26)
  claim 0.0 <= from_origin <= 1e10 and fits(disk.position, 1.01 * from_origin + 1e-26)

  geometry.fits_any_length(disk.velocity * horizon)
  geometry.part_way(disk.velocity.x, time, horizon)
  geometry.part_way(disk.velocity.y, time, horizon)
}

// What's known of one disk along one axis.
spec data Track { start: F64, step: F64, radius: F64, travel: F64, from_origin: F64 }

spec fn Track.is_bounded(self) -> Bool {
  0.0 <= @radius <= 1e9
    and 0.0 <= @travel <= 1e19
    and 0.0 <= @from_origin <= 1e10
    and @step.abs() <= 1.01 * @travel + 1e-26
    and @start.abs() <= 1.01 * @from_origin + 1e-26
}

spec fn track(disk: Disk, start: F64, step: F64, horizon: F64) -> Track {
  Track {
    start,
    step,
    radius: disk.radius,
    travel: (disk.velocity * horizon).length(),
    from_origin: disk.position.length(),
  }
}

proof fn squares_overlap(a: Disk, b: Disk, time: F64, horizon: F64) {
  require are_ordinary(a, b), 0.0 <= time <= horizon <= 1e9
  require gap_after(a, b, time) <= slack(a, b, 0.0)
  claim square_at(b, time, horizon).overlaps(square_at(a, time, horizon))

  (apart, closed) = (b.position - a.position, (a.velocity - b.velocity) * time)
  (radii, whole) = (a.radius + b.radius, extent(a, b, 0.0))
  (travel_a, travel_b) = ((a.velocity * horizon).length(), (b.velocity * horizon).length())
  motion.extent_covers(a, b, 0.0)
  lengths_cover(a, time, horizon)
  lengths_cover(b, time, horizon)
  steps_subtract(a.velocity.x, b.velocity.x, time, travel_a, travel_b)
  steps_subtract(a.velocity.y, b.velocity.y, time, travel_a, travel_b)

  left = apart - closed
  geometry.length_bounds(left, 1e-27)
  close_on_an_axis(apart.x, closed.x, left.length(), radii, whole)
  close_on_an_axis(apart.y, closed.y, left.length(), radii, whole)

  // The slack grows with their distance, but disks that touch can't have started far apart.
  start = radii + 1.2e-10 * whole + 1.1 * (travel_a + travel_b)
  started_within(apart.x, closed.x, radii, whole, travel_a, travel_b)
  started_within(apart.y, closed.y, radii, whole, travel_a, travel_b)
  geometry.length_within_sum(apart, start, start)
  prove whole == apart.length() + radii
  extent_is_small(apart.length(), radii, whole, travel_a, travel_b)

  tracks_overlap(
    track(a, a.position.x, a.velocity.x * time, horizon),
    track(b, b.position.x, b.velocity.x * time, horizon),
    closed.x,
    whole,
  )
  tracks_overlap(
    track(a, a.position.y, a.velocity.y * time, horizon),
    track(b, b.position.y, b.velocity.y * time, horizon),
    closed.y,
    whole,
  )
}

proof fn steps_subtract(a: F64, b: F64, time: F64, travel_a: F64, travel_b: F64) {
  require a.abs() <= 1e9,
    b.abs() <= 1e9,
    0.0 <= time <= 1e9,
    0.0 <= travel_a <= 1e19,
    0.0 <= travel_b <= 1e19
  require (a * time).abs() <= 1.01 * travel_a + 1e-26, (b * time).abs() <= 1.01 * travel_b + 1e-26
  claim near((a - b) * time, a * time - b * time, 1e-14 * (travel_a + travel_b) + 1e-24)
  claim ((a - b) * time).abs() <= 1.05 * (travel_a + travel_b) + 1e-24

  prove near(
    (a - b) * time,
    a * time - b * time,
    2e-15 * ((a * time).abs() + (b * time).abs()) + 1e-26,
  ) by {
    cases a >= 0.0
    cases b >= 0.0
  }

  bound_the_steps((a - b) * time, a * time, b * time, travel_a, travel_b)
}

proof fn bound_the_steps(closed: F64, a: F64, b: F64, travel_a: F64, travel_b: F64) {
  require 0.0 <= travel_a <= 1e19, 0.0 <= travel_b <= 1e19, closed.abs() <= 1e19
  require a.abs() <= 1.01 * travel_a + 1e-26, b.abs() <= 1.01 * travel_b + 1e-26
  require near(closed, a - b, 2e-15 * (a.abs() + b.abs()) + 1e-26)
  claim near(closed, a - b, 1e-14 * (travel_a + travel_b) + 1e-24)
  claim closed.abs() <= 1.05 * (travel_a + travel_b) + 1e-24
}

proof fn close_on_an_axis(apart: F64, closed: F64, distance: F64, radii: F64, whole: F64) {
  require 1e-9 <= whole <= 1e19,
    0.0 <= radii <= whole,
    apart.abs() <= 1.01 * whole,
    closed.abs() <= 1e20
  require 0.0 <= distance <= 2e28, distance - radii <= 1e-10 * whole
  require (apart - closed).abs() <= max(distance, 1e-27) * (1.0 + 2e-13)
  claim near(apart, closed, radii + 1.1e-10 * whole) by { cases apart - closed >= 0.0 }
}

proof fn started_within(
  apart: F64,
  closed: F64,
  radii: F64,
  whole: F64,
  travel_a: F64,
  travel_b: F64,
) {
  require 1e-9 <= whole <= 1e19,
    0.0 <= radii <= whole,
    0.0 <= travel_a <= 1e19,
    0.0 <= travel_b <= 1e19
  require apart.abs() <= 1.01 * whole, closed.abs() <= 1.05 * (travel_a + travel_b) + 1e-24
  require near(apart, closed, radii + 1.1e-10 * whole)
  claim apart.abs() <= radii + 1.2e-10 * whole + 1.1 * (travel_a + travel_b)
}

proof fn extent_is_small(distance: F64, radii: F64, whole: F64, travel_a: F64, travel_b: F64) {
  spec start = radii + 1.2e-10 * whole + 1.1 * (travel_a + travel_b)

  require 1e-9 <= whole <= 1e19,
    0.0 <= radii <= whole,
    0.0 <= travel_a <= 1e19,
    0.0 <= travel_b <= 1e19
  require 0.0 <= distance <= (start + start) * (1.0 + 2e-13), whole <= distance + radii

  claim whole <= 4.0 * (radii + travel_a + travel_b)
}

proof fn tracks_overlap(a: Track, b: Track, closed: F64, whole: F64) {
  require a.is_bounded(), b.is_bounded(), closed.abs() <= 1.05 * (a.travel + b.travel) + 1e-24
  require 1e-9 <= whole <= 4.0 * ((a.radius + b.radius) + a.travel + b.travel)
  require near(closed, a.step - b.step, 1e-14 * (a.travel + b.travel) + 1e-24)
  require near(b.start - a.start, closed, (a.radius + b.radius) + 1.1e-10 * whole)

  spec around_a = padded_radius(a.radius, a.travel, a.from_origin)
  spec around_b = padded_radius(b.radius, b.travel, b.from_origin)
  claim (a.start + a.step) - around_a <= (b.start + b.step) + around_b
  claim (b.start + b.step) - around_b <= (a.start + a.step) + around_a

  radii = a.radius + b.radius
  (size, far) = (radii + a.travel + b.travel, a.from_origin + b.from_origin)
  prove near(b.start - a.start, closed, radii + 4.5e-10 * size)
  prove near(closed, a.step - b.step, 1e-13 * size)
  ends_are_near(a.start, a.step, b.start, b.step, closed, radii, size, far)
  pads_add_up(a, b)
  pads_cover(a.start + a.step, b.start + b.step, around_a, around_b, radii, size, far)
  pads_cover(b.start + b.step, a.start + a.step, around_b, around_a, radii, size, far)
}

proof fn ends_are_near(
  a: F64,
  step_a: F64,
  b: F64,
  step_b: F64,
  closed: F64,
  radii: F64,
  size: F64,
  far: F64,
) {
  require 1e-10 <= size <= 1e20, 0.0 <= radii <= size, 0.0 <= far <= 1e11
  require a.abs() <= 2.0 * far + size, b.abs() <= 2.0 * far + size
  require step_a.abs() <= 2.0 * size, step_b.abs() <= 2.0 * size, closed.abs() <= 2.0 * size
  require near(b - a, closed, radii + 4.5e-10 * size), near(closed, step_a - step_b, 1e-13 * size)
  claim near(a + step_a, b + step_b, radii + 5e-10 * size + 1e-14 * far) by { cases b - a >= 0.0 }
  claim (a + step_a).abs() <= 4.0 * (far + size) and (b + step_b).abs() <= 4.0 * (far + size)
}

proof fn pads_add_up(a: Track, b: Track) {
  spec radii = a.radius + b.radius
  spec size = radii + a.travel + b.travel
  spec far = a.from_origin + b.from_origin
  spec around_a = padded_radius(a.radius, a.travel, a.from_origin)
  spec around_b = padded_radius(b.radius, b.travel, b.from_origin)

  require a.is_bounded(), b.is_bounded(), size >= 1e-10

  claim radii + 9e-10 * size + 9e-13 * far <= around_a + around_b + 1e-30
  claim 0.0 <= around_a <= 2.0 * (far + size) + 1e-30
    and 0.0 <= around_b <= 2.0 * (far + size) + 1e-30
}

proof fn pads_cover(a: F64, b: F64, around_a: F64, around_b: F64, radii: F64, size: F64, far: F64) {
  require 1e-10 <= size <= 1e20, 0.0 <= radii <= size, 0.0 <= far <= 1e11
  require a.abs() <= 4.0 * (far + size), b.abs() <= 4.0 * (far + size)
  require 0.0 <= around_a <= 2.0 * (far + size) + 1e-30,
    0.0 <= around_b <= 2.0 * (far + size) + 1e-30
  require a <= b + (radii + 5e-10 * size + 1e-14 * far)
  require radii + 9e-10 * size + 9e-13 * far <= around_a + around_b + 1e-30
  claim a - around_a <= b + around_b
}
