# sidestep
Predicts when moving disks will touch, and finds the velocity closest to a preferred one that avoids them all for a chosen time. It's for crowd animations and floor robots. The method is optimal reciprocal collision avoidance (ORCA): each neighbor rules out a half-plane of velocities, and a small linear program picks from what's left.

## Using it
Add it with `stet add PATH/TO/THIS/FOLDER local/sidestep`. It needs no permissions.

```stet
import local/sidestep { Disk, Timing }
import vectors { vec2 }

fn robot(x: F64, speed: F64) -> Disk {
  velocity = vec2(speed, 0.0)
  Disk { position: vec2(x, 0.0), radius: 0.5, velocity, preferred: velocity, top_speed: 1.5 }
}

fn main() {
  robots = [robot(0.0, 1.0), robot(4.0, -1.0)]
  for course in sidestep.collision_courses(robots, 3.0) {
    Console.print("{course.first} hits {course.second} in {course.time} s")
  }

  for i, choice in sidestep.choose_velocities(robots, Timing { horizon: 3.0 }) {
    velocity = "({choice.velocity.x.to_fixed(2)}, {choice.velocity.y.to_fixed(2)})"
    verdict = if choice.is_safe { "safe" } else { "UNSAFE" }
    Console.print("{i} takes {velocity} to avoid {choice.constrained_by}: {verdict}")
  }
}
```
```text
0 hits 1 in 1.5 s
0 takes (0.94, -0.24) to avoid [1]: safe
1 takes (-0.94, 0.24) to avoid [0]: safe
```

| Call | What it returns |
|-|-|
| `choose_velocities(disks, timing)` | For each disk, a velocity, whether it's safe, and the neighbors that constrained it |
| `closest_approach(a, b)` | When two disks are closest, the gap then, and when they first touch |
| `collision_courses(disks, horizon)` | The pairs that will touch if nobody turns, soonest first |
| `constraint_on(disk, other, timing)` | The velocities that one neighbor leaves to a disk |

Any units will do. A call fails with `BadInput`, which names the field, if a number is NaN or beyond ±1e50, a radius or top speed is negative, or a time is under 1e-50.

- **Call it at every step,** with a horizon of several steps, and give all of the disks their new velocities together. Each counts on the others to do their share.
- **Two disks share the effort by top speed.** If one can't do its share, it's asked for the most that it can do, and the other takes on the rest. That goes by the pair alone.
- **A disk that's boxed in is marked unsafe.** It gets the velocity whose worst violation is smallest, and may hit any neighbor, even one that's called safe. Disks that share a center are marked too.
- **Safe disks may graze,** so add the clearance that you want to each radius.
- **Leave doors and aisles a little wider than the disks.** In an exact fit, rounding can stop a disk or mark it.
- **An obstacle** is a disk with a top speed of 0. The others do all of the avoiding.
- **Disks that overlap** have to part by the horizon. Set `Timing`'s `parting` to your step to hurry them. If even both top speeds won't do, each that can move is marked.
- **It doesn't plan routes.** Disks can come to a stop in a dead end, in a perfectly symmetric crowd, or if they start out touching nose to nose. For the last two, have everyone bear right, by preferring `wish - wish.perpendicular() * 0.2`.

## Demo and speed
demo/main.stet is a whole animation loop to start from. Sixteen people cross a circle past a pillar, and it draws their paths. bench/main.stet times one call.
```sh
stet build demo/main.stet -o tmp/demo && tmp/demo > tmp/crossing.svg
stet build bench/main.stet -o tmp/bench && tmp/bench 10000 4
```
With 4 m² for each walker, one core took 37 ms for 10,000 disks, and 6 s and 570 MB for a million. The time goes by the number of pairs that could reach each other within the horizon, so 5,000 disks in one heap take 2 s.

## What's proved
The main claims are in sidestep.stet and proved.stet. All of them are about the real floating-point arithmetic.

### For all input
- Every call ends, and none panics. That leaves out running out of memory.
- Each call accepts just the input described above, and a refusal names a disk or a time that's at fault. Which of the disk's fields it names is only tested.

Of `choose_velocities`, where a constraint is what `constraint_on` gives for a pair:
- It returns a choice for each disk, and no velocity's `length()` exceeds its disk's top speed.
- A preferred velocity that's within the top speed and meets every constraint comes back unchanged, and names no neighbors.
- A choice is marked unsafe exactly when it violates a constraint. That covers every other disk, so the search for neighbors misses none.
- Reordering the disks never changes which ones are marked.
- `constrained_by` is in rising order with no repeats, and has every neighbor whose constraint is violated. For any other that it names, the velocity is within 2e-12 of the top speed from that half-plane's edge. That says little if the top speed is enormous.

Of `collision_courses`:
- Each course has the time of contact that `closest_approach` gives, which is within the horizon.
- No pair is listed twice. They come soonest first, and then by their indexes.

### For ordinary numbers, up to rounding
- **Two safe disks that are apart don't run into each other within the horizon.** Nor do they at any other velocities that their top speeds and `constraint_on` permit, so no real threat is called out of reach. The tolerance is 1e-10 of the sum of their distance and all that their old and new velocities would cover in the horizon. They have to start further apart than that.
- **A disk can always meet the constraint from one that it's apart from,** at some velocity within its top speed. This has no tolerance.
- **Two disks that are apart, with nothing else in reach, are both called safe.** This has no tolerance either.
- **`closest_approach` comes true.** The disks have its gap at its time, and are no closer at any time up to 1e9. It gives a contact just when that gap isn't positive. They touch then, and don't overlap at an earlier one of those times. The tolerance is 1e-10 of the sum of their distance, their radii and how far one has moved as seen from the other.
- **`collision_courses` lists every pair** that `closest_approach` says will touch within the horizon. This has no tolerance.

These are proved for each pair whose numbers are ordinary, whatever the other disks are like. motion.stet defines the terms.
- Their radii, and the coordinates of their positions and velocities, are within ±1e9, and the horizon is at most 1e9. Their distance and radii add up to at least 1e-9.
- For the first three rules, the horizon is at least 1e-9, and each top speed is 0 or from 1e-9 to 1e9.
- For the third, the coordinates of a disk's preferred velocity are within ±1e9. Its preferred speed, or the offset of its half-plane, is at least 1e-20.
- For the last two, their velocities are equal, or differ by at least 1e-20.

## What's only tested
The drawn crowds have their own horizons, parting times and units, and lie up to 1e15 disk widths from the origin.
- A choice is the closest permitted velocity, or the least bad one if there's no room. It's compared with a slow model, with random rivals and with the tips of narrow wedges.
- A disk that has room among several neighbors isn't marked, and nor are disks that touch along the axes and keep pace. The proofs would pass a solver that marked every such disk that it had to turn.
- A lone pair is safe with smaller or larger preferred velocities than the proof covers. One that touches or overlaps is marked just when it shares a center or can't part in time, up to rounding.
- A constraint asks for no more than it must, shares the effort and any shortfall by top speed, and hands over only what a disk can't manage. The proofs would pass one that was too strict, so long as it could be met.
- Safe disks that touch or overlap come no closer, and part in time if either can move. Disks that share a center fan out, and still avoid their other neighbors.
- `constrained_by` names every neighbor that had a say without being violated, and no bystanders when the top speed is far above the real speeds.
- Head-on disks keep to their right, in any direction.
- A graze in small whole numbers counts as a contact, in any direction.
- A top speed under 1e-150 holds too, though `length()` underflows there.
- The five rules on geometry, for numbers that aren't ordinary. At the very ends of the accepted range, only the last is tested.
