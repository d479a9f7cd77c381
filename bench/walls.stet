// Times one call on a crowd among short walls, and one with an obstacle in place of each wall. Pass
// the numbers of disks and of walls.

import random
import sidestep { Disk, Timing, Wall }
import vectors { vec2 }

fn main() -> u8 {
  [count_text, walls_text] = Env.args() else return usage()
  count = Size.of(count_text.to_int() else -1) else return usage()
  wall_count = Size.of(walls_text.to_int() else -1) else return usage()

  var rng = random.new(1)
  side = (F64(count) * 4.0).sqrt()
  disks = List.filled_by(count, _ => {
    velocity = vec2(rng.normal(), rng.normal()).normalize_or_zero()
    position = vec2(rng.float(), rng.float()) * side
    Disk { position, radius: 0.25, velocity, preferred: velocity, top_speed: 1.5 }
  })

  walls = List.filled_by(wall_count, _ => {
    start = vec2(rng.float(), rng.float()) * side
    Wall { start, end: start + vec2(rng.normal(), rng.normal()).normalize_or_zero() }
  })

  still = vec2(0.0, 0.0)
  obstacles = walls.map(wall => {
    position = (wall.start + wall.end) / 2.0
    Disk { position, radius: 0.5, velocity: still, preferred: still, top_speed: 0.0 }
  })

  time_choices("walls", disks, walls)
  time_choices("obstacles", disks + obstacles, [])

  start = Clock.monotonic()
  contacts = sidestep.wall_contacts(disks, 2.0, walls)
  Console.print("{contacts.size} contacts predicted in {Clock.monotonic() - start}")
  0
}

fn time_choices(among: Str, disks: [Disk], walls: [Wall]) {
  start = Clock.monotonic()
  choices = sidestep.choose_velocities(disks, Timing { horizon: 2.0 }, walls)
  elapsed = Clock.monotonic() - start
  Console.print("among {among}: {choices.count(choice => not choice.is_safe)} unsafe, in {elapsed}")
}

fn usage() -> u8 {
  Log.line("usage: walls DISKS WALLS")
  2
}
