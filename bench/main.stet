// Times one call on a crowd. Pass the number of disks, and the square meters of floor for each.
// A third number is how many of them have right of way.

import random
import sidestep { Disk, Timing }
import vectors { vec2 }

fn main() -> u8 {
  args = Env.args()
  if args.size > 3 { return usage() }
  [count_text, area_text, ..] = args else return usage()
  count = Size.of(count_text.to_int() else -1) else return usage()
  area = area_text.to_float() else return usage()
  carts = if args.get(2) is some(text) { text.to_int() else return usage() } else { 0 }

  var rng = random.new(1)
  side = (F64(count) * area).sqrt()
  disks = List.filled_by(count, i => {
    velocity = vec2(rng.normal(), rng.normal()).normalize_or_zero()
    position = vec2(rng.float(), rng.float()) * side
    Disk {
      position,
      radius: 0.25,
      velocity,
      preferred: velocity,
      top_speed: 1.5,
      has_right_of_way: i < carts,
    }
  })

  start = Clock.monotonic()
  choices = sidestep.choose_velocities(disks, Timing { horizon: 2.0 })
  elapsed = Clock.monotonic() - start
  Console.print("{count} disks, {choices.count(choice => not choice.is_safe)} unsafe, in {elapsed}")
  0
}

fn usage() -> u8 {
  Log.line("usage: bench DISKS AREA_PER_DISK [CARTS]")
  2
}
