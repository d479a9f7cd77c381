# sidestep
This package keeps moving disks from running into each other or into walls. It's for crowd animations and floor robots. You say where each disk is, how it's moving and how it would like to move, and it finds the closest velocity that avoids the others for a chosen time, called the *horizon*. It also predicts when disks will touch. It doesn't plan routes.

The method is optimal reciprocal collision avoidance (ORCA). Each neighbor or wall gives a disk a *constraint*, which is a half-plane of permitted velocities, and a small linear program picks from what's left.

## Choosing velocities
Add the package with `stet add PATH/TO/THIS/FOLDER local/sidestep`. It needs no permissions. Your first `stet add` can take minutes, and so can your first `stet release`, which proves some of the package's claims again.

Put this program in src/main.stet, and run it with `stet run`.

```stet
import local/sidestep { Disk, Timing }
import vectors { vec2 }

fn robot(x: F64, speed: F64) -> Disk {
  velocity = vec2(speed, 0.0)
  Disk { position: vec2(x, 0.0), radius: 0.5, velocity, preferred: velocity, top_speed: 1.5 }
}

fn main() {
  robots = [robot(x: 0.0, speed: 1.0), robot(x: 4.0, speed: -1.0)]
  for course in sidestep.collision_courses(robots, 3.0) {
    Console.print("{course.first} hits {course.second} in {course.time} s")
  }

  for i, choice in sidestep.choose_velocities(robots, Timing { horizon: 3.0 }) {
    velocity = "({choice.velocity.x.to_fixed(2)}, {choice.velocity.y.to_fixed(2)})"
    verdict = if choice.is_safe { "safe" } else { "UNSAFE" }
    Console.print("{i} takes {velocity} to avoid {choice.constrained_by}: {verdict}")
  }
}
```
```text
0 hits 1 in 1.5 s
0 takes (0.94, -0.24) to avoid [1]: safe
1 takes (-0.94, 0.24) to avoid [0]: safe
```

Call `choose_velocities` at every step, with a horizon of several steps. Give all of the disks their new velocities together, since each counts on the others to do their share. Safe disks may graze, so add the clearance that you want to each radius.

A choice is *safe* if it meets all of its constraints, and is otherwise *marked*. A disk that's boxed in is marked, and gets the velocity whose worst violation is smallest. It may then hit any neighbor, even a safe one, but it still keeps out of the walls. Disks that share a center are marked too. A choice *names* the neighbors that it's up against or fails to avoid in `constrained_by`, and the walls in `walls`, by rising index.

- Two disks share the effort in proportion to their top speeds. If one can't do its share, it's asked for the most that it can do, and the other takes on the rest. No third disk changes that.
- An *obstacle* is a disk with a top speed of 0. The others do all of the avoiding.
- Disks that overlap have to part by the horizon, or by `Timing`'s `parting` time if you set it. Set it to your step to hurry them. If even both top speeds won't do, each that can move is marked.

| Call | What it returns |
|-|-|
| `choose_velocities(disks, timing, walls)` | A choice for each disk. `walls` may be left out |
| `closest_approach(a, b)` | When two disks are closest, the gap then, and when they first touch |
| `collision_courses(disks, horizon)` | The pairs that will touch if nobody turns |
| `wall_contacts(disks, horizon, walls)` | The disks and walls that will touch if nobody turns |
| `constraint_on(disk, other, timing)` | The velocities that one neighbor leaves to a disk |
| `wall_constraint_on(disk, wall, timing)` | The velocities that one wall leaves to a disk |

Any units will do. A call fails with `BadInput` if a number is NaN or beyond ±1e50, a radius or top speed is negative, or a time is under 1e-50.

## Walls
A wall is a straight segment with no thickness. It blocks from both sides, and never gives way. Walls may meet, cross, repeat or have no length.

```stet
import local/sidestep { Disk, Timing, Wall }
import vectors { vec2 }

fn main() {
  (position, velocity) = (vec2(0.0, 0.0), vec2(1.0, 0.0))
  robot = Disk { position, radius: 0.5, velocity, preferred: velocity, top_speed: 1.5 }
  shelf = Wall { start: vec2(1.0, -10.0), end: vec2(1.0, 10.0) }
  timing = Timing { horizon: 3.0, wall_horizon: 1.0 }
  choice = sidestep.choose_velocities([robot], timing, [shelf])[0]
  Console.print("slows to {choice.velocity.x.to_fixed(2)} for walls {choice.walls}")
}
```
```text
slows to 0.50 for walls [0]
```

- Walls hold for the `wall_horizon`, which defaults to the horizon. A short one lets disks drive briskly up to a wall, but keep it at least as long as your step.
- A disk that overlaps a wall is marked unless it will be clear by the parting time.
- A disk whose center is on a wall is marked and names that wall, which doesn't steer it. Its constraint is `:same_center`.

## Right of way
A disk with `has_right_of_way: true` is a *cart*, and any other is a *walker*. A walker does all of the avoiding or parting for a cart, so the cart's constraint from it is `:out_of_reach`. It takes the cart to be moving at its preferred velocity, and steps aside for one that's only just setting off. If they touch or overlap, it goes by the cart's preferred or present velocity, whichever asks more of it. Both are limited to top speed.

```stet
import local/sidestep { Disk, Timing }
import vectors { vec2 }

fn robot(x: F64, speed: F64) -> Disk {
  velocity = vec2(speed, 0.0)
  Disk { position: vec2(x, 0.0), radius: 0.5, velocity, preferred: velocity, top_speed: 1.5 }
}

fn main() {
  cart = Disk { ..robot(x: 0.0, speed: 1.0), has_right_of_way: true }
  walker = robot(x: 4.0, speed: -1.0)
  for choice in sidestep.choose_velocities([cart, walker], Timing { horizon: 3.0 }) {
    Console.print("({choice.velocity.x.to_fixed(3)}, {choice.velocity.y.to_fixed(3)})")
  }
}
```
```text
(1.000, 0.000)
(-0.875, 0.484)
```

Two carts share the effort, and right of way makes no difference to walls, to predictions, or between disks that share a center. A cart gives way to a walker in just three cases:
- It avoids an obstacle that's in its way, and backs out of one that it overlaps.
- It takes on what a walker is too slow to manage, so long as they're apart. That goes by the way past that's nearest to the walker's present velocity.
- It *dodges* any walker that it would hit, or go deeper into, at the velocity that the walker is given. The walker may be cornered or slow, or a wall or another cart may have turned the cart. A dodge counts as one more constraint, though `constraint_on` can't show it.

## Limits
tests/limits.tests has scenes for the first five.
- **Walkers can crowd a cart that's held up.** Any gap counts as apart, however small, so a walker counts on the cart to drive on. The cart has to back off or step aside, and is marked if it can't. The walker can get a step deep before it goes by the cart's present velocity.
- **A cart moves walkers on the other side of a wall.** Have a cart that's held up prefer to stop, which mends the limit above too.
- **A cart may swerve for a slower walker that could have got clear,** even by just stopping. The walker races across in front of it, and both are safe.
- **A disk that could just stop may be marked, and sent at a neighbor,** since the half-planes rule out some harmless velocities too. Only a cart's dodges make room for stopping.
- **A disk of radius 0 can go through the joint of two walls,** and is called safe. It can also lean on a wall until it's on it, so give each disk a radius.
- **Where stopping won't do, a cart may be marked** though some other velocity would miss, and may then hit a walker.
- **A slanted wall with huge coordinates leaks,** since rounding goes by the distance to its ends. With ends at ±(1e15, 1e15) and a wall horizon of 0.1, a disk of radius 0.5 that walks from (3, 0) at (0, 1) sinks 0.12 into it unmarked. At 1e17 it goes through. Only a wall along an axis can be made endless that way.
- **In an exact fit, rounding can stop a disk or mark it,** so leave doors and aisles a little wider than the disks.
- **Disks can come to a stop** in a dead end, in a perfectly symmetric crowd, or if they start out touching nose to nose. For the last two, have everyone bear right, by preferring `wish - wish.perpendicular() * 0.2`.

## What's proved
The main claims are in sidestep.stet and proved.stet, and rules.stet and motion.stet define their terms. They're about the real floating-point arithmetic.

These hold for all input:
- Every call ends, and none panics, unless memory runs out. It accepts just the input described above, and a refusal names a disk, a wall or a time that's at fault.
- Each disk gets a choice, which is no faster than its top speed.
- A preferred velocity that meets every constraint, and for a cart hits no walker, comes back unchanged and names nothing. One that's too fast is slowed first, and then the same goes for it.
- A choice is marked exactly when it violates a constraint, from any disk or wall, near or far.
- A choice names every neighbor and wall whose constraint it violates, in order and once each. It names no other unless it's up against that one's half-plane.
- Reordering the disks or the walls, or swapping a wall's ends, never changes which disks are marked.
- Safe or not, a velocity is zero or keeps to each wall's half-plane, or to going no deeper if it overlaps the wall. This is checked on every call, and a disk is stopped if the solver's answer fails. A wall asks nothing of an obstacle, and gives it `:out_of_reach`.
- Right of way changes nothing that `closest_approach` or `wall_constraint_on` returns, and `constraint_on` gives the same for two carts as for two walkers. Only a cart that would hit a walker changes its choice by dodging.
- Collision courses and wall contacts are within the horizon, and none is listed twice. They come soonest first, and then by their indexes. Each course has the time that `closest_approach` gives.

These hold for *ordinary* numbers, which are roughly those whose size is from 1e-9 to 1e9:
1. Two safe disks that are apart don't run into each other within the horizon. Nor do they at any other velocities that their top speeds and `constraint_on` permit, so long as a cart beside a walker is at its preferred velocity, limited to top speed. So for a cart, `:out_of_reach` doesn't mean that every velocity is safe. Safe disks may come to touch, and this says nothing of the steps after that.
2. A safe cart doesn't hit a walker within the horizon, or go deeper into one, even if the walker is marked.
3. No disk, safe or not, is sent into a wall within the wall horizon, or deeper into one that it overlaps, unless its center is on that wall. This rests on the check above.
4. A disk can always meet the constraint from one that it's apart from. Two that are apart, with no other disk and no wall in reach, are both safe.
5. A walker asks nothing of a cart that it's apart from, if its top speed is over 2% higher than the cart's.
6. `closest_approach` comes true. The disks have its gap at its time, and are never closer. It gives a contact just when that gap isn't positive. They touch then, and don't overlap earlier.
7. `collision_courses` lists every pair that `closest_approach` says will touch within the horizon.

### Tolerances and ranges
A velocity keeps to a wall's half-plane to within 1e-12 times its own speed. It's up against a half-plane if it's within 2e-12 times the top speed of its edge, which says little if the top speed is enormous. The rules for all input judge a cart's hits by the package's own test, and its dodges by the package's own half-planes. Rule 2 shows that those miss no hit.

Rules 4, 5 and 7 have no tolerance. For the others, it's 1e-10 of a sum of lengths:
- For 1 and 2, those are the disks' distance and all that their old and new velocities would cover in the horizon. In 1, they have to start further apart than the tolerance. In 2, their centers have to be at least 1e-9 apart.
- For 3, they're the disk's radius, its distances to the wall's ends, and all that it would cover in the wall horizon.
- For 6, they're the disks' distance, their radii, and how far one has moved as seen from the other.

Each numbered rule is proved for a pair of disks, or a disk and a wall, whose own numbers are ordinary, whatever the rest are like:
- Radii, and the coordinates of positions, velocities and walls, are within ±1e9, and times are at most 1e9. A pair's distance and radii add up to at least 1e-9.
- For 1 to 5, the horizon (for 3, the wall horizon) is at least 1e-9, and each top speed is 0 or from 1e-9 to 1e9.
- For 3, the radius is at least 1e-9. The wall's ends are the same, or at least 1e-9 apart along an axis.
- For the lone pair in 4, the coordinates of a disk's preferred velocity are within ±1e9. Its preferred speed, or the offset of its half-plane, is at least 1e-20.
- For 6 and 7, the velocities are equal, or differ by at least 1e-20.

## What's only tested
The tests draw crowds with their own horizons, parting times and units, up to 1e15 disk widths from the origin.
- A choice without a dodge is the closest permitted velocity, or else the least bad that the walls permit. Dodges go through the same solver. A disk that has room among several neighbors isn't marked, and nor are disks that touch along the axes and keep pace. The proofs would pass a solver that marked or stopped every such disk that it had to turn.
- Slowing a velocity keeps its direction, and uses all of the top speed. A top speed under 1e-150 holds too, though `length()` underflows there.
- A neighbor or a wall asks for no more than it must, and the effort and any shortfall are shared as described above. The proofs would pass a constraint that was too strict, so long as it could be met.
- Distant disks and walls count as out of reach. A disk that's out of everyone's reach changes nobody's choice, and nor does moving the whole scene, but for rounding and exact ties.
- Safe disks that touch or overlap come no closer, and part in time if either can move, where neither has right of way over the other. A walker is asked to part from a cart in time, and a safe disk is clear of a wall in time.
- A lone pair that touches or overlaps is marked just when it shares a center or can't part in time, up to rounding. Of a cart and a walker, only the walker is marked for being too slow. One that's apart is safe with smaller or larger preferred velocities than the proof covers.
- Disks that share a center fan out, and still avoid their other neighbors. Head-on disks keep to their right, ties at a wall go to the right, and a wall of no length acts as an obstacle.
- A choice names everything that had a say, and no bystanders even if the top speed is enormous. That leaves out dodges, since a cart doesn't name a walker that it dodged if it ends up well clear.
- A cart is asked for just what a walker can't manage, and only dodges if it would really hit one. If stopping would meet its other constraints and miss every walker, with room to spare, it's safe, and gets at least as near its preferred velocity as that.
- Where every disk has right of way, the choices are the same as where none has. It changes nothing in `collision_courses` or `wall_contacts`.
- `wall_contacts` lists just the contacts that will happen, with the right times. A graze in small whole numbers counts as a contact, between disks too.
- A disk of radius 0 doesn't cross a wall between its ends.
- The numbered rules are also tried on numbers that aren't ordinary, though only rule 7 is at the very ends of the accepted range.
- A refusal names the right field of a disk.
- The examples above run as shown, and a program that imports the package can be released. Only slow/release.sh tries the release, so run it after changing a proof.

## Demos and speed
demo/main.stet is a whole animation loop to start from, in which sixteen people cross a circle past a pillar. In demo/door.stet, 48 people leave a room by one door. Both draw the paths. bench/main.stet times one call, and bench/walls.stet times one among walls.
```sh
stet build demo/main.stet -o tmp/demo && tmp/demo > tmp/crossing.svg
stet build demo/door.stet -o tmp/door && tmp/door > tmp/door.svg
stet build bench/main.stet -o tmp/bench && tmp/bench 10000 4
stet build bench/walls.stet -o tmp/walls && tmp/walls 100000 10000
```
With 4 m² for each disk, one core took 37 ms for 10,000 disks, and 6 s and 590 MB for a million. The time goes by the number of pairs that could reach each other within the horizon, so 5,000 disks in one heap take 2 s. A third number makes that many of them carts. One in a hundred costs next to nothing, and half of them add about 30%.

100,000 disks took 0.63 s among 10,000 short walls, and 0.56 s among as many obstacles. A wall costs about 30 ns for each disk near the rectangle around it, so cut long slanted walls into pieces if there are hundreds.
