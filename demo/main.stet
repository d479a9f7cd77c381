// People stand around a circle, and each walks to the opposite side, past a pillar. This prints
// their paths as an SVG picture, and logs how the crossing went.

import math { tau }
import sidestep { Disk, Timing, Vector }
import vectors { vec2 }

// Distances are in meters, and times in seconds.
const people = 16
const step = 0.1
const timing = Timing { horizon: 2.0, parting: step }
const pace = 1.2

// Safe disks may graze, and boxed-in ones may press on each other, so plan with larger disks.
const clearance = 0.1

data Walker { disk: Disk, goal: Vector, path: List<Vector> }

fn Walker.new(position: Vector, goal: Vector, radius: F64, top_speed: F64) -> Walker {
  still = vec2(0.0, 0.0)
  disk = Disk { position, radius, velocity: still, preferred: still, top_speed }
  Walker { disk, goal, path: [position] }
}

fn Walker.has_arrived(self) -> Bool { (@goal - @disk.position).length() < 0.05 }

// Heads for the goal, and slows down just before it.
fn Walker.wish(self) -> Vector {
  left = @goal - @disk.position
  left.normalize_or_zero() * min(pace, 2.0 * left.length())
}

fn main() {
  var walkers = List.filled_by(people, i => {
    angle = tau * F64(i) / F64(people)
    start = vec2(angle.cos(), angle.sin()) * (8.0 + 0.5 * F64(i % 3))
    Walker(start, -start, radius: 0.3, top_speed: 1.6)
  })

  pillar = vec2(2.5, 1.5)
  walkers.push(Walker(pillar, pillar, radius: 0.8, top_speed: 0.0))

  var steps = 0, unsafe_choices = 0, collisions = 0
  while steps < 600 and not walkers.all(walker => walker.has_arrived()) {
    disks = walkers.map(walker => {
      Disk { ..walker.disk, radius: walker.disk.radius + clearance, preferred: walker.wish() }
    })

    for i, choice in sidestep.choose_velocities(disks, timing) {
      walkers[i].disk.velocity = choice.velocity
      if not choice.is_safe { unsafe_choices += 1 }
    }

    collisions += sidestep.collision_courses(walkers.map(walker => walker.disk), step).size
    for edit walker in walkers {
      walker.disk.position += walker.disk.velocity * step
      walker.path.push(walker.disk.position)
    }

    steps += 1
  }

  print_picture(walkers)
  arrived = walkers[..people].count(walker => walker.has_arrived())
  Log.line("{arrived} of {people} arrived in {steps} steps")
  Log.line("{unsafe_choices} unsafe choices, {collisions} collisions")
}

// Draws each path, with the disks where they were halfway through.
fn print_picture(walkers: [Walker]) {
  Console.print(
    `<svg xmlns="http://www.w3.org/2000/svg" viewBox="-10 -10 20 20" stroke-width="0.05">`
  )
  for i, walker in walkers {
    color = if i < people { "hsl({360 * i / people} 70% 45%)" } else { "gray" }
    points = walker.path.map(p => "{p.x.to_fixed(2)},{(-p.y).to_fixed(2)}").join(" ")
    Console.print("<polyline points='{points}' fill='none' stroke='{color}'/>")

    halfway = walker.path[walker.path.size / 2]
    center = "cx='{halfway.x.to_fixed(2)}' cy='{(-halfway.y).to_fixed(2)}'"
    Console.print("<circle {center} r='{walker.disk.radius}' fill='{color}'/>")
  }

  Console.print("</svg>")
}
