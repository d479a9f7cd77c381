// A crowd leaves a room by its one door. This prints their paths as an SVG picture, and logs how it
// went.

import sidestep { Disk, Timing, Vector, Wall }
import vectors { vec2 }

// Distances are in meters, and times in seconds. People look further ahead for each other than for
// walls, so that they can walk briskly up to the door.
const people = 48
const step = 0.1
const timing = Timing { horizon: 2.0, parting: step, wall_horizon: 0.5 }
const pace = 1.2

// Disks may graze a wall or each other, so plan with larger ones.
const clearance = 0.02

// The room is to the left of x = 0, and its door is at the origin.
const half_door = 0.7

const corners = [
  vec2(0.0, half_door),
  vec2(0.0, 4.0),
  vec2(-9.0, 4.0),
  vec2(-9.0, -4.0),
  vec2(0.0, -4.0),
  vec2(0.0, -half_door),
]

data Walker { disk: Disk, goal: Vector, path: List<Vector> }

fn Walker.new(position: Vector, goal: Vector) -> Walker {
  still = vec2(0.0, 0.0)
  disk = Disk { position, radius: 0.3, velocity: still, preferred: still, top_speed: 1.6 }
  Walker { disk, goal, path: [position] }
}

fn Walker.is_out(self) -> Bool { @disk.position.x > 1.0 }

// The package plans no routes, so this one leads to the door first, and then to the goal.
fn Walker.wish(self) -> Vector {
  target = if @disk.position.x < 0.0 { vec2(0.3, 0.0) } else { @goal }
  left = target - @disk.position
  left.normalize_or_zero() * pace
}

fn main() {
  walls = List.filled_by(corners.size - 1, i => Wall { start: corners[i], end: corners[i + 1] })
  var walkers = List.filled_by(people, i => {
    (column, row) = (F64(i / 6), F64(i % 6) - 2.5)
    Walker(vec2(-1.2 - column, row * 1.1 + 0.2 * F64(i / 6 % 3)), vec2(200.0, 40.0 * row))
  })

  var steps = 0, unsafe_choices = 0, wall_contacts = 0
  while steps < 1200 and not walkers.all(walker => walker.is_out()) {
    disks = walkers.map(walker => {
      Disk { ..walker.disk, radius: walker.disk.radius + clearance, preferred: walker.wish() }
    })

    for i, choice in sidestep.choose_velocities(disks, timing, walls) {
      walkers[i].disk.velocity = choice.velocity
      if not choice.is_safe { unsafe_choices += 1 }
    }

    wall_contacts += sidestep.wall_contacts(walkers.map(walker => walker.disk), step, walls).size
    for edit walker in walkers {
      walker.disk.position += walker.disk.velocity * step
      walker.path.push(walker.disk.position)
    }

    steps += 1
  }

  print_picture(walkers)
  Log.line("{walkers.count(walker => walker.is_out())} of {people} got out in {steps} steps")
  Log.line("{unsafe_choices} unsafe choices, {wall_contacts} contacts with walls")
}

// Draws the room and each path, with the disks where they were a third of the way through.
fn print_picture(walkers: [Walker]) {
  Console.print(
    `<svg xmlns="http://www.w3.org/2000/svg" viewBox="-10 -5 16 10" stroke-width="0.02">`
  )
  for i, walker in walkers {
    color = "hsl({360 * i / people}, 70%, 45%)"
    Console.print("<polyline points='{points(walker.path)}' fill='none' stroke='{color}'/>")

    midway = walker.path[walker.path.size / 3]
    center = "cx='{midway.x.to_fixed(2)}' cy='{(-midway.y).to_fixed(2)}'"
    Console.print("<circle {center} r='{walker.disk.radius}' fill='{color}'/>")
  }

  Console.print(
    "<polyline points='{points(corners)}' fill='none' stroke='black' stroke-width='0.06'/>"
  )
  Console.print("</svg>")
}

fn points(path: [Vector]) -> Text {
  path.map(p => "{p.x.to_fixed(2)},{(-p.y).to_fixed(2)}").join(" ")
}
