// A velocity that keeps to a wall's constraint stays out of the wall. The constraint is a fence, as
// fences.stet defines one, and the rest adds up rounding.

part of wall_constraints

// This covers `:out_of_reach` too. For `:same_center` there's nothing to show, as no disk can be
// any deeper in a wall than that.
pub proof fn kept_velocities_stay_out(
  disk: Disk,
  velocity: Vector,
  wall: Wall,
  timing: Timing,
  time: F64,
  share: F64,
) {
  spec horizon = timing.wall_time()

  require is_ordinary(disk),
    disk.radius >= 1e-9,
    has_ordinary_top_speed(disk),
    is_ordinary_wall(wall)
  require timing.parting_time() >= 1e-50,
    1e-9 <= horizon <= 1e9,
    0.0 <= time <= horizon,
    0.0 <= share <= 1.0
  require is_within(velocity, disk.top_speed)
  require if constraint_from_wall(disk, wall, timing) is :keep_to(plane) {
    plane.is_kept_by(velocity)
  }

  claim stays_out_of(disk, velocity, wall, horizon, time, share)

  whole = wall_sweep(disk, velocity, wall, horizon)
  size = 8.0 * whole
  (a, b) = (wall.start - disk.position, wall.end - disk.position)
  ordered = with_ends_in_order(wall)
  seen = Sight.of(ordered, disk.position)
  length = (ordered.end - ordered.start).length()
  sweep_covers(disk, velocity, wall, horizon)
  either_order_has_a_length(wall)
  sight.sight_is_sound(ordered, disk.position, size)
  sight.distance_is_bounded(seen, length, size)
  prove seen.runs_between(a, b)

  move = Move { sight: seen, length, radius: disk.radius, velocity, horizon, size }
  move_is_fenced(disk, wall, timing, move)
  fenced_moves_keep_their_gap(move, a, b, time, share)

  sight.a_point_is_that_near(seen, length, a, b, size)
  later = distance_after(disk, velocity, time, wall, share)
  prove identical(later, norm(part_way(a, b, share) - velocity * time))
  if disk.radius <= seen.distance() {
    radius_in_numbers(disk.radius, later, whole)
  } else {
    prove every nearest: F64 {
      if has_a_point_within(a, b, nearest, seen.distance(), size) {
        0.0 <= nearest <= 1.0 and part_way(a, b, nearest).length() <= later + 1e-10 * whole
      }
    } by {
      depth_in_numbers(norm(part_way(a, b, nearest)), seen.distance(), later, whole)
    }
  }
}

proof fn either_order_has_a_length(wall: Wall) {
  require is_ordinary_wall(wall)
  claim has_clear_length(with_ends_in_order(wall))

  prove if (wall.end.x - wall.start.x).abs() >= 1e-9 { (wall.start.x - wall.end.x).abs() >= 9e-10 }

  prove if (wall.end.y - wall.start.y).abs() >= 1e-9 { (wall.start.y - wall.end.y).abs() >= 9e-10 }
}

proof fn radius_in_numbers(radius: F64, later: F64, whole: F64) {
  require 1e-9 <= whole <= 1e20,
    0.0 <= later <= 2.1 * (8.0 * whole),
    radius <= later + 8e-12 * (8.0 * whole)
  claim radius <= later + 1e-10 * whole
}

proof fn depth_in_numbers(nearest: F64, distance: F64, later: F64, whole: F64) {
  require 1e-9 <= whole <= 1e20,
    0.0 <= later <= 2.1 * (8.0 * whole),
    0.0 <= distance <= later + 8e-12 * (8.0 * whole)
  require nearest <= distance + 2e-12 * (8.0 * whole)
  claim nearest <= later + 1e-10 * whole
}

spec fn is_end_in_scale(end: Vector, size: F64) -> Bool {
  fits(end, 0.14 * size)
    and fits(end, 1e10)
    and end.length() <= 0.13 * size
    and end.length() <= 1e10
}

// The tolerance in `stays_out_of` is large enough to measure every error against.
proof fn sweep_covers(disk: Disk, velocity: Vector, wall: Wall, horizon: F64) {
  require is_ordinary(disk),
    disk.radius >= 1e-9,
    has_ordinary_top_speed(disk),
    is_ordinary_wall(wall)
  require is_within(velocity, disk.top_speed), 1e-9 <= horizon <= 1e9

  spec whole = wall_sweep(disk, velocity, wall, horizon)
  spec size = 8.0 * whole
  claim 1e-9 <= whole <= 1e20 and 3e-9 <= size <= 1e21 and disk.radius <= 0.13 * size
  claim is_end_in_scale(wall.start - disk.position, size)
    and is_end_in_scale(wall.end - disk.position, size)
  claim fits(velocity, 0.14 * (size / horizon))

  (a, b) = (wall.start - disk.position, wall.end - disk.position)
  prove fits(a, 2e9) and fits(b, 2e9) and fits(velocity, 1e9)
  geometry.length_within_sum(a, 2e9, 2e9)
  geometry.length_within_sum(b, 2e9, 2e9)
  geometry.length_within_sum(velocity, 1e9, 1e9)
  sweep_in_numbers(a.length(), b.length(), disk.radius, velocity.length(), horizon)
  fits_a_little_more(a, size)
  fits_a_little_more(b, size)
  fits_a_little_more(velocity, size / horizon)
}

proof fn sweep_in_numbers(a: F64, b: F64, radius: F64, speed: F64, horizon: F64) {
  require 0.0 <= a <= 5e9,
    0.0 <= b <= 5e9,
    1e-9 <= radius <= 1e9,
    0.0 <= speed <= 3e9,
    1e-9 <= horizon <= 1e9

  spec whole = a + b + radius + speed * horizon
  spec size = 8.0 * whole
  claim 1e-9 <= whole <= 1e20 and 3e-9 <= size <= 1e21 and 1e-18 <= size / horizon <= 1e31
  claim a <= 0.13 * size and b <= 0.13 * size and radius <= 0.13 * size
  claim speed <= 0.13 * (size / horizon)
}

proof fn fits_a_little_more(v: Vector, size: F64) {
  require fits(v, 1e10), 1e-18 <= size <= 1e31, v.length() <= 0.13 * size
  claim fits(v, 0.14 * size)

  geometry.fits_any_length(v)
}

// Each way through `constraint_from_wall` leaves a fence.
proof fn move_is_fenced(disk: Disk, wall: Wall, timing: Timing, move: Move) {
  require move.is_in_scale(),
    identical(move.sight, Sight.of(with_ends_in_order(wall), disk.position))
  require identical(move.radius, disk.radius), identical(move.horizon, timing.wall_time())
  require is_ordinary(disk), has_ordinary_top_speed(disk), is_within(move.velocity, disk.top_speed)
  require has_clear_length(with_ends_in_order(wall)), timing.parting_time() >= 1e-50
  require if constraint_from_wall(disk, wall, timing) is :keep_to(plane) {
    plane.is_kept_by(move.velocity)
  }

  claim move.sight.distance() < 1e-28 or move.is_fenced()

  Move { sight: seen, length, radius, horizon, size, .. } = move
  distance = seen.distance()
  if not (distance < 1e-28) {
    sight.distance_is_bounded(seen, length, size)
    sight.wall_is_beyond(seen, length, size)
    if disk.top_speed == 0.0 {
      fenced_if_no_deeper(move, 0.0)
    } else if not wall_bounds(with_ends_in_order(wall)).overlaps(wall_reach_bounds(disk, timing)) {
      fenced_if_out_of_bounds(move, with_ends_in_order(wall), disk.position, disk.top_speed)
    } else if distance > wall_reach(disk, timing) {
      prove 0.13 * size <= 0.14 * size
      fenced_if_out_of_reach(move, seen.toward(), distance, disk.top_speed)
    } else if distance <= radius {
      prove (radius - distance) / timing.parting_time() >= 0.0
      fenced_if_no_deeper(move, (radius - distance) / timing.parting_time())
    } else {
      present = limit_speed(disk.velocity, disk.top_speed)
      prove fits(present, 1e10)
      clear_of_is_a_fence(move, present)
      fenced_if_kept(move, clear_of(seen, present, radius, horizon))
    }
  }
}
