import random

test "a fast velocity keeps its direction, and loses no more speed than it must" (seed: u32) {
  var rng = random.new(seed)
  for _ in 0..100 {
    direction = vec2(rng.normal(), rng.normal()).normalize_or_zero()
    top_speed = 10.0.powi(rng.between(-40, 40)) * (1.0 + rng.float())
    limited = limit_speed(direction * top_speed * (1.0 + rng.float()), top_speed)
    expect limited.length() <= top_speed
    expect (limited / top_speed - direction).length() < 1e-14
  }
}

expect limit_speed(vec2(1e-200, 0.0), 0.0) == vec2(0.0, 0.0)

test "a top speed whose square underflows still holds on the diagonal" {
  limited = limit_speed(vec2(1e-170, 1e-170), 1e-170)
  expect limited.x.hypot(limited.y) <= 1e-170
}

// A power of two scales the velocity back up exactly, to where its length can be measured.
test "a top speed of any size holds" (seed: u32) {
  var rng = random.new(seed)
  for _ in 0..100 {
    top_speed = 2.0.powi(rng.between(-1000, 160))
    velocity = vec2(rng.normal(), rng.normal())
    limited = limit_speed(velocity * top_speed, top_speed)
    expect (limited / top_speed).length() <= 1.0 + 1e-15
    if velocity.length() < 0.5 { expect limited == velocity * top_speed }
  }
}
