// Seen along the relative velocity, one disk is some way ahead of the other and some way aside, and
// only the first changes with time. So of two moments, the one that's more nearly level is closer.

part of approach

pub proof fn approach_is_right(a: Disk, b: Disk, time: F64) {
  require are_ordinary(a, b), have_clear_motion(a, b), 0.0 <= time <= 1e9
  claim approach_of(a, b).agrees_with(a, b, time)

  (apart, relative) = (b.position - a.position, a.velocity - b.velocity)
  if a.velocity == b.velocity {
    standing_still(a, b, time)
  } else {
    heading = relative / relative.length()
    if apart.dot(heading) <= 0.0 { moving_away(a, b, time) } else { closing_in(a, b, time) }
  }
}

proof fn standing_still(a: Disk, b: Disk, time: F64) {
  require are_ordinary(a, b), a.velocity == b.velocity, 0.0 <= time <= 1e9
  claim approach_of(a, b).agrees_with(a, b, time)

  (apart, relative) = (b.position - a.position, a.velocity - b.velocity)
  motion.extent_covers(a, b, time)
  going_nowhere(apart, relative, time, a.radius + b.radius, extent(a, b, time))
  going_nowhere(apart, relative, 0.0, a.radius + b.radius, extent(a, b, time))
}

proof fn going_nowhere(apart: Vector, relative: Vector, time: F64, radii: F64, whole: F64) {
  require relative.x == 0.0, relative.y == 0.0, 0.0 <= time <= 1e9
  require 1e-9 <= whole <= 1e19, 0.0 <= radii <= whole, fits(apart, 1.01 * whole)
  claim near((apart - relative * time).length() - radii, apart.length() - radii, 1e-10 * whole)
  claim relative.length() < 1e-100

  moved = apart - relative * time
  geometry.near_norms(moved, apart, 8.0 * whole)
  gaps_compare(norm(moved), norm(apart), radii, whole)
  gaps_compare(norm(apart), norm(moved), radii, whole)
}

proof fn moving_away(a: Disk, b: Disk, time: F64) {
  spec apart = b.position - a.position
  spec relative = a.velocity - b.velocity
  spec heading = relative / relative.length()

  require are_ordinary(a, b), relative.length() >= 1e-20, 0.0 <= time <= 1e9
  require apart.dot(heading) <= 0.0

  claim approach_of(a, b).agrees_with(a, b, time)

  speed = relative.length()
  (ahead, aside) = (apart.dot(heading), apart.cross(relative) / speed)
  (radii, whole) = (a.radius + b.radius, extent(a, b, time))
  motion.extent_covers(a, b, time)
  on_course(apart, relative, time, 8.0 * whole)
  on_course(apart, relative, 0.0, 8.0 * whole)
  (start, later) = ((apart - relative * 0.0).length(), (apart - relative * time).length())
  behind(ahead, speed, time, 8.0 * whole)
  nearer(start, ahead - speed * 0.0, apart.length(), ahead, aside, radii, whole)
  nearer(apart.length(), ahead, start, ahead - speed * 0.0, aside, radii, whole)
  nearer(apart.length(), ahead, later, ahead - speed * time, aside, radii, whole)
}

proof fn closing_in(a: Disk, b: Disk, time: F64) {
  spec apart = b.position - a.position
  spec relative = a.velocity - b.velocity
  spec heading = relative / relative.length()

  require are_ordinary(a, b), relative.length() >= 1e-20, 0.0 <= time <= 1e9
  require apart.dot(heading) > 0.0

  claim approach_of(a, b).agrees_with(a, b, time)

  speed = relative.length()
  (ahead, aside) = (apart.dot(heading), apart.cross(relative) / speed)
  (radii, whole) = (a.radius + b.radius, extent(a, b, time))
  (now, later) = (apart.length(), (apart - relative * time).length())
  motion.extent_covers(a, b, time)
  on_course(apart, relative, time, 8.0 * whole)

  // They're closest when they're level.
  level = ahead / speed
  least = (apart - relative * level).length()
  drawing_level(ahead, speed, time, 8.0 * whole)
  on_course(apart, relative, level, 8.0 * whole)
  level_with(aside, 8.0 * whole)
  nearer(least, ahead - speed * level, aside.abs(), 0.0, aside, radii, whole)
  nearer(least, ahead - speed * level, now, ahead, aside, radii, whole)
  nearer(aside.abs(), 0.0, least, ahead - speed * level, aside, radii, whole)
  nearer(aside.abs(), 0.0, later, ahead - speed * time, aside, radii, whole)

  found = approach_of(a, b)
  prove identical(found.time, level) and identical(found.gap, min(aside.abs() - radii, now - radii))
  smaller_gap(
    gap_after(a, b, level),
    gap_after(a, b, time),
    aside.abs(),
    now,
    radii,
    slack(a, b, time),
  )

  // They touch half a chord before that.
  if now - radii > 0.0 and aside.abs() <= radii {
    half_chord = ((radii - aside.abs()) * (radii + aside.abs())).sqrt()
    contact = max(ahead - half_chord, 0.0) / speed
    touching = (apart - relative * contact).length()
    end_of_chord(aside, radii, 8.0 * whole)
    reaching_the_chord(ahead, half_chord, speed, time, 8.0 * whole)
    on_course(apart, relative, contact, 8.0 * whole)
    nearer(touching, ahead - speed * contact, radii, half_chord, aside, radii, whole)
    if time < contact {
      nearer(radii, half_chord, later, ahead - speed * time, aside, radii, whole)
    }

    prove identical(found.contact, some(contact))
    no_gap(touching - radii, radii, slack(a, b, time))
    no_gap(later - radii, radii, slack(a, b, time))
  } else if now - radii <= 0.0 {
    start = (apart - relative * 0.0).length()
    on_course(apart, relative, 0.0, 8.0 * whole)
    nearer(start, ahead - speed * 0.0, now, ahead, aside, radii, whole)
    prove identical(found.contact, some(0.0))
    already_touching(start - radii, now - radii, slack(a, b, time))
  } else {
    prove found.contact is none
  }
}

proof fn already_touching(gap: F64, gap_now: F64, error: F64) {
  require -1e20 <= gap_now <= 0.0, 1e-20 <= error <= 1e19, gap <= gap_now + error
  claim gap <= error
}

proof fn no_gap(gap: F64, radii: F64, error: F64) {
  require 0.0 <= radii <= 1e19, 1e-20 <= error <= 1e19
  claim if gap <= (radii - radii) + error { gap <= error }
  claim if radii - radii <= gap + error { gap + error >= 0.0 }
}

proof fn smaller_gap(least: F64, later: F64, miss: F64, now: F64, radii: F64, error: F64) {
  require 0.0 <= miss <= 1e21, 0.0 <= now <= 1e19, 0.0 <= radii <= 1e19, 1e-20 <= error <= 1e19
  require least <= (miss - radii) + error, least <= (now - radii) + error
  require miss - radii <= least + error, miss - radii <= later + error

  spec gap = min(miss - radii, now - radii)
  claim near(least, gap, error) and gap <= later + error
  claim if now - radii > 0.0 and not (miss <= radii) { gap > 0.0 } else { gap <= 0.0 }
}

// Whether one offset along the heading is no larger than another, but for rounding.
spec fn no_further(a: F64, b: F64, size: F64) -> Bool { a.abs() <= b.abs() + 1e-13 * size }

proof fn behind(ahead: F64, speed: F64, time: F64, size: F64) {
  require 5e-9 <= size <= 1e21,
    ahead <= 0.0,
    ahead.abs() <= 0.27 * size,
    1e-20 <= speed <= 1e10,
    0.0 <= time <= 1e9
  claim no_further(ahead - speed * 0.0, ahead, size)
    and no_further(ahead, ahead - speed * 0.0, size)
  claim no_further(ahead, ahead - speed * time, size)
}

proof fn drawing_level(ahead: F64, speed: F64, time: F64, size: F64) {
  require 5e-9 <= size <= 1e21,
    0.0 < ahead <= 0.27 * size,
    1e-20 <= speed <= 1e10,
    0.0 <= time <= 1e9

  spec level = ahead / speed
  claim no_further(ahead - speed * 0.0, ahead, size)
  claim 0.0 <= level <= 1e41 and speed * level <= 0.3 * size
  claim no_further(ahead - speed * level, 0.0, size)
    and no_further(ahead - speed * level, ahead, size)
  claim no_further(0.0, ahead - speed * level, size) and no_further(0.0, ahead - speed * time, size)
}

proof fn reaching_the_chord(ahead: F64, half_chord: F64, speed: F64, time: F64, size: F64) {
  require 5e-9 <= size <= 1e21,
    0.0 < ahead <= 0.27 * size,
    1e-20 <= speed <= 1e10,
    0.0 <= time <= 1e9
  require 0.0 <= half_chord <= 0.2 * size

  spec contact = max(ahead - half_chord, 0.0) / speed
  claim 0.0 <= contact <= ahead / speed
  claim speed * contact <= 0.3 * size
  claim no_further(ahead - speed * contact, half_chord, size) by { cases ahead - half_chord >= 0.0 }
  claim if time < contact { no_further(half_chord, ahead - speed * time, size) } by {
    prove ahead - half_chord > 0.0
    prove speed * time <= (ahead - half_chord) + 1e-14 * size
  }
}

// Whether `distance` is the length of (ahead, aside), but for rounding.
spec fn spans(distance: F64, ahead: F64, aside: F64, size: F64) -> Bool {
  opaque
  fits(vec2(ahead, aside), size)
    and 0.0 <= distance <= 2.1 * size
    and near(distance, norm(vec2(ahead, aside)), 4e-12 * size)
}

// Of two points on a straight path, the one that's more nearly level has the smaller gap.
proof fn nearer(a: F64, ahead_a: F64, b: F64, ahead_b: F64, aside: F64, radii: F64, whole: F64) {
  require 1e-9 <= whole <= 1e19, 0.0 <= radii <= whole, no_further(ahead_a, ahead_b, 8.0 * whole)
  require spans(a, ahead_a, aside, 8.0 * whole), spans(b, ahead_b, aside, 8.0 * whole)
  claim a - radii <= (b - radii) + 1e-10 * whole

  geometry.smaller_norm(vec2(ahead_a, aside), vec2(ahead_b, aside), 8.0 * whole)
  spans_compare(a, norm(vec2(ahead_a, aside)), norm(vec2(ahead_b, aside)), b, 8.0 * whole)
  gaps_compare(a, b, radii, whole)
}

proof fn spans_compare(a: F64, b: F64, c: F64, d: F64, size: F64) {
  require 5e-9 <= size <= 1e21,
    0.0 <= a <= 2.1 * size,
    0.0 <= b <= 2.1 * size,
    0.0 <= c <= 2.1 * size,
    0.0 <= d <= 2.1 * size
  require a <= b + 4e-12 * size, b <= c + 1e-12 * size, c <= d + 4e-12 * size
  claim a <= d + 1e-11 * size
}

proof fn gaps_compare(a: F64, b: F64, radii: F64, whole: F64) {
  require 1e-9 <= whole <= 1e19, 0.0 <= radii <= whole
  require 0.0 <= b <= 2.1 * (8.0 * whole), 0.0 <= a <= b + 1e-11 * (8.0 * whole)
  claim a - radii <= (b - radii) + 1e-10 * whole
}

proof fn on_course(apart: Vector, relative: Vector, time: F64, size: F64) {
  spec speed = relative.length()
  spec heading = relative / speed
  spec aside = apart.cross(relative) / speed

  require 5e-9 <= size <= 1e21, fits(apart, 0.13 * size), fits(relative, 1e10)
  require 1e-20 <= speed <= 1e10, 0.0 <= time <= 1e41, speed * time <= 0.3 * size

  claim fits(vec2(apart.dot(heading), aside), 0.27 * size)
  claim spans(apart.length(), apart.dot(heading), aside, size)
  claim spans((apart - relative * time).length(), apart.dot(heading) - speed * time, aside, size)

  geometry.direction_is_right(relative)
  dividing_last(apart, relative, speed, size)
  starting_out(apart, heading, aside, size)
  moving_along(apart, relative, heading, aside, speed, time, size)
}

// Whether `aside` is how far `apart` lies to one side of the heading, but for rounding.
spec fn is_aside(aside: F64, apart: Vector, heading: Vector, size: F64) -> Bool {
  aside.abs() <= 0.27 * size and near(apart.cross(heading), aside, 1e-14 * size)
}

proof fn dividing_last(apart: Vector, relative: Vector, speed: F64, size: F64) {
  require 5e-9 <= size <= 1e21, fits(apart, 0.13 * size)
  require 1e-20 <= speed <= 1e10, fits(relative, 1.01 * speed)
  claim is_aside(apart.cross(relative) / speed, apart, relative / speed, size)
}

proof fn starting_out(apart: Vector, heading: Vector, aside: F64, size: F64) {
  require 5e-9 <= size <= 1e21, fits(apart, 0.13 * size), is_unit(heading, 2e-15)
  require is_aside(aside, apart, heading, size)
  claim fits(seen_along(apart, heading), 0.27 * size)
  claim spans(norm(apart), apart.dot(heading), aside, size)

  prove fits(seen_along(apart, heading), 0.27 * size)

  geometry.norm_bounds(apart, size)
  geometry.norm_bounds(seen_along(apart, heading), size)
  geometry.turned_norm(apart, heading, size)

  seen = vec2(apart.dot(heading), aside)
  geometry.near_norms(seen_along(apart, heading), seen, size)
  three_errors(norm(apart), norm(apart), norm(seen_along(apart, heading)), norm(seen), size)
}

// Seen along the heading, moving only changes how far ahead the other disk is.
proof fn moving_along(
  apart: Vector,
  relative: Vector,
  heading: Vector,
  aside: F64,
  speed: F64,
  time: F64,
  size: F64,
) {
  require 5e-9 <= size <= 1e21, fits(apart, 0.13 * size), is_unit(heading, 2e-15)
  require 1e-20 <= speed <= 1e10, 0.0 <= time <= 1e41, speed * time <= 0.3 * size
  require fits(relative, 1.01 * speed), is_aside(aside, apart, heading, size)
  require near(heading.x * speed, relative.x, 1e-15 * speed),
    near(heading.y * speed, relative.y, 1e-15 * speed)

  spec seen = vec2(apart.dot(heading) - speed * time, aside)
  claim spans(norm(apart - relative * time), seen.x, seen.y, size)

  travel = speed * time
  moved = apart - heading * travel
  same_step(apart.x, relative.x, heading.x, speed, time, size)
  same_step(apart.y, relative.y, heading.y, speed, time, size)
  geometry.near_norms(apart - relative * time, moved, size)
  geometry.turned_norm(moved, heading, size)
  step_seen_along(apart, heading, aside, travel, size)
  geometry.near_norms(seen_along(moved, heading), seen, size)
  three_errors(
    norm(apart - relative * time),
    norm(moved),
    norm(seen_along(moved, heading)),
    norm(seen),
    size,
  )
}

proof fn three_errors(a: F64, b: F64, c: F64, d: F64, size: F64) {
  require 5e-9 <= size <= 1e21,
    0.0 <= a <= 2.1 * size,
    0.0 <= b <= 2.1 * size,
    0.0 <= c <= 2.1 * size,
    0.0 <= d <= 2.1 * size
  require near(a, b, 1e-12 * size), near(c, b, 1e-12 * size), near(c, d, 1e-12 * size)
  claim near(a, d, 4e-12 * size)
}

proof fn same_step(apart: F64, relative: F64, heading: F64, speed: F64, time: F64, size: F64) {
  require 5e-9 <= size <= 1e21, apart.abs() <= 0.13 * size, heading.abs() <= 1.001
  require 1e-20 <= speed <= 1e10, 0.0 <= time <= 1e41, speed * time <= 0.3 * size
  require relative.abs() <= 1.01 * speed, near(heading * speed, relative, 1e-15 * speed)
  claim near(apart - relative * time, apart - heading * (speed * time), 5e-14 * size)
  claim (apart - relative * time).abs() <= size and (apart - heading * (speed * time)).abs() <= size

  same_travel(relative, heading, speed, time)
  same_remainder(apart, relative * time, heading * (speed * time), speed * time, size)
}

proof fn same_travel(relative: F64, heading: F64, speed: F64, time: F64) {
  require 1e-20 <= speed <= 1e10, 0.0 <= time <= 1e41, heading.abs() <= 1.001
  require relative.abs() <= 1.01 * speed, near(heading * speed, relative, 1e-15 * speed)
  claim near(relative * time, heading * (speed * time), 1e-14 * (speed * time) + 1e-25)
  claim (heading * (speed * time)).abs() <= 1.1 * (speed * time) + 1e-25
  claim (relative * time).abs() <= 1.1 * (speed * time) + 1e-25
}

proof fn same_remainder(apart: F64, a: F64, b: F64, travel: F64, size: F64) {
  require 5e-9 <= size <= 1e21, apart.abs() <= 0.13 * size, 0.0 <= travel <= 0.3 * size
  require near(a, b, 1e-14 * travel + 1e-25),
    a.abs() <= 1.1 * travel + 1e-25,
    b.abs() <= 1.1 * travel + 1e-25
  claim near(apart - a, apart - b, 5e-14 * size)
  claim (apart - a).abs() <= size and (apart - b).abs() <= size
}

proof fn step_seen_along(apart: Vector, heading: Vector, aside: F64, travel: F64, size: F64) {
  require 5e-9 <= size <= 1e21,
    fits(apart, 0.13 * size),
    is_unit(heading, 2e-15),
    0.0 <= travel <= 0.3 * size
  require is_aside(aside, apart, heading, size)

  spec seen = seen_along(apart - heading * travel, heading)
  claim near(seen.x, apart.dot(heading) - travel, 5e-14 * size)
  claim near(seen.y, aside, 5e-14 * size)
  claim fits(seen, size)
  claim fits(vec2(apart.dot(heading) - travel, aside), size)
}

// Where a straight path is nearest to a point, the distance is how far it passes to one side.
proof fn level_with(aside: F64, size: F64) {
  require 5e-9 <= size <= 1e21, aside.abs() <= size
  claim spans(aside.abs(), 0.0, aside, size)
}

proof fn end_of_chord(aside: F64, radii: F64, size: F64) {
  require 5e-9 <= size <= 1e21, aside.abs() <= radii <= 0.13 * size

  spec half_chord = ((radii - aside.abs()) * (radii + aside.abs())).sqrt()
  claim spans(radii, half_chord, aside, size)
  claim 0.0 <= half_chord <= 0.2 * size

  if radii >= 1e-22 {
    chord_square(aside.abs(), radii)
    prove aside.abs() * aside.abs() == aside * aside
    on_a_circle(vec2(half_chord, aside), radii, size)
  } else {
    prove 0.0 <= half_chord <= 2e-22
    geometry.length_within_sum(vec2(half_chord, aside), 2e-22, 1e-22)
  }
}

proof fn chord_square(miss: F64, radii: F64) {
  require 1e-22 <= radii <= 1e21, 0.0 <= miss <= radii

  spec half_chord = ((radii - miss) * (radii + miss)).sqrt()
  claim 0.0 <= half_chord <= 1e22
  claim near(half_chord * half_chord + miss * miss, radii * radii, 1e-14 * radii * radii + 1e-55)

  product = (radii - miss) * (radii + miss)
  prove 0.0 <= radii - miss <= radii
  prove 0.0 <= product
  prove 0.0 <= product <= 1.01 * radii * radii + 1e-56
  prove near(product, radii * radii - miss * miss, 3e-15 * radii * radii + 1e-56)
  root_squared(product, miss, radii)
}

proof fn root_squared(product: F64, miss: F64, radii: F64) {
  require 1e-22 <= radii <= 1e21,
    0.0 <= miss <= radii,
    0.0 <= product <= 1.01 * radii * radii + 1e-56
  require near(product, radii * radii - miss * miss, 3e-15 * radii * radii + 1e-56)

  spec root = product.sqrt()
  claim near(root * root + miss * miss, radii * radii, 1e-14 * radii * radii + 1e-55)
}

proof fn on_a_circle(v: Vector, radius: F64, size: F64) {
  require 5e-9 <= size <= 1e21, 0.0 <= radius <= size, fits(v, 1e22)
  require near(v.dot(v), radius * radius, 1e-14 * radius * radius + 1e-55)
  claim 0.0 <= norm(v) and near(norm(v), radius, 1e-12 * size)
  claim fits(v, radius + 1e-11 * size)

  geometry.length_bounds(v, 1e-23)
  root_is_near(v.dot(v), radius, size)
  within_radius(v.x.abs(), v.length(), radius, size)
}

proof fn within_radius(x: F64, length: F64, radius: F64, size: F64) {
  require 5e-9 <= size <= 1e21, 0.0 <= radius <= size, 0.0 <= length <= radius + 1e-12 * size
  require x <= max(length, 1e-23) * (1.0 + 2e-13)
  claim x <= radius + 1e-11 * size
}

proof fn root_is_near(square: F64, radius: F64, size: F64) {
  require 5e-9 <= size <= 1e21, 0.0 <= radius <= size, 0.0 <= square <= 1e50
  require near(square, radius * radius, 1e-14 * radius * radius + 1e-55)
  claim near(square.sqrt(), radius, 1e-12 * size)
}
