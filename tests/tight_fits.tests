// Disks that have next to no room to spare, so that rounding matters.

import sidestep { Disk, Timing, choose_velocities }
import vectors { vec2 }
import ./scenes { walker }

const timing = Timing { horizon: 3.0 }

fn post(x: F64, y: F64) -> Disk { Disk { ..walker(x, y), top_speed: 0.0 } }

test "a disk stops for a door that's a hair too narrow, and doesn't back away" {
  half_width = 2.0 - each(1e-13, 1e-12, 1e-11, 1e-9)
  disks = [walker(0.0, 0.0, 1.0), post(2.0, half_width), post(2.0, -half_width)]
  choice = choose_velocities(disks, timing)[0]
  expect choice.velocity.length() < 1e-8
  expect choice.is_safe and choice.constrained_by == [1, 2]
}
