// These follow disks over many steps, as an animation would.

import math { tau }
import sidestep { Disk, Timing, choose_velocities }
import vectors { vec2 }
import ./scenes { gap_after, walker }

const step = 0.1

fn take_step(edit disks: [Disk]) -> Bool {
  choices = choose_velocities(disks, Timing { horizon: 3.0, parting: step })
  for i, choice in choices {
    disks[i].velocity = choice.velocity
    disks[i].position += choice.velocity * step
  }

  choices.all(choice => choice.is_safe)
}

test "disks that meet exactly head-on get past each other, or past a post" {
  heading = each(vec2(1.0, 0.0), vec2(0.0, -1.0), vec2(0.6, 0.8))
  is_post = each(false, true)
  start = heading * each(2.5, 8.0, 30.0)
  var disks = [
    Disk { ..walker(0.0, 0.0), preferred: heading },
    Disk {
      ..walker(start.x, start.y),
      preferred: -heading,
      top_speed: if is_post { 0.0 } else { 2.0 },
    },
  ]

  for _ in 0..400 {
    expect take_step(edit disks)
    expect gap_after(disks[0], disks[1], 0.0) > -1e-9
  }

  expect (disks[0].position - disks[1].position).dot(heading) > 2.0
}

test "disks that start on the same spot spread out" {
  var disks = List.filled(each(2, 7), walker(0.0, 0.0, 1.0))
  for _ in 0..100 { _ = take_step(edit disks) }
  for i, a in disks { expect disks[..i].all(b => gap_after(a, b, 0.0) > -1e-6) }
}

// README.md gives this advice, since a perfect ring that heads straight across jams in the middle.
test "a perfect ring gets across if everyone bears right" {
  count = each(8, 20)
  goals = List.filled_by(count, i => {
    angle = tau * F64(i) / F64(count)
    vec2(angle.cos(), angle.sin()) * 15.0
  })

  var disks = goals.map(goal => walker(-goal.x, -goal.y))
  for _ in 0..1200 {
    for i, goal in goals {
      ahead = goal - disks[i].position
      wish = ahead / max(ahead.length(), 1.0)
      disks[i].preferred = wish - wish.perpendicular() * 0.2
    }

    _ = take_step(edit disks)
  }

  for i, goal in goals { expect (goal - disks[i].position).length() < 0.1 }
}
