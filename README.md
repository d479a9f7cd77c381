# sidestep
Predicts when moving disks will touch, and finds the velocity closest to a preferred one that avoids them all for a chosen time. It's for crowd animations and floor robots. The method is optimal reciprocal collision avoidance (ORCA): each neighbor or wall rules out a half-plane of velocities, and a small linear program picks from what's left.

## Using it
Add it with `stet add PATH/TO/THIS/FOLDER local/sidestep`. It needs no permissions. Your first `stet release` proves some of its claims again, which takes a minute or two.

```stet
import local/sidestep { Disk, Timing }
import vectors { vec2 }

fn robot(x: F64, speed: F64) -> Disk {
  velocity = vec2(speed, 0.0)
  Disk { position: vec2(x, 0.0), radius: 0.5, velocity, preferred: velocity, top_speed: 1.5 }
}

fn main() {
  robots = [robot(0.0, 1.0), robot(4.0, -1.0)]
  for course in sidestep.collision_courses(robots, 3.0) {
    Console.print("{course.first} hits {course.second} in {course.time} s")
  }

  for i, choice in sidestep.choose_velocities(robots, Timing { horizon: 3.0 }) {
    velocity = "({choice.velocity.x.to_fixed(2)}, {choice.velocity.y.to_fixed(2)})"
    verdict = if choice.is_safe { "safe" } else { "UNSAFE" }
    Console.print("{i} takes {velocity} to avoid {choice.constrained_by}: {verdict}")
  }
}
```
```text
0 hits 1 in 1.5 s
0 takes (0.94, -0.24) to avoid [1]: safe
1 takes (-0.94, 0.24) to avoid [0]: safe
```

| Call | What it returns |
|-|-|
| `choose_velocities(disks, timing, walls)` | For each disk, a velocity, whether it's safe, and the neighbors and walls that constrained it. `walls` may be left out |
| `closest_approach(a, b)` | When two disks are closest, the gap then, and when they first touch |
| `collision_courses(disks, horizon)` | The pairs that will touch if nobody turns, soonest first |
| `wall_contacts(disks, horizon, walls)` | The disks and walls that will touch if nobody turns, soonest first |
| `constraint_on(disk, other, timing)` | The velocities that one neighbor leaves to a disk |
| `wall_constraint_on(disk, wall, timing)` | The velocities that one wall leaves to a disk |

Any units will do. A call fails with `BadInput`, which names the field, the wall or the time, if a number is NaN or beyond ±1e50, a radius or top speed is negative, or a time is under 1e-50.

- **Call it at every step,** with a horizon of several steps, and give all of the disks their new velocities together. Each counts on the others to do their share.
- **Two disks share the effort by top speed.** If one can't do its share, it's asked for the most that it can do, and the other takes on the rest. That goes by the pair alone.
- **A disk that's boxed in is marked unsafe.** It gets the velocity whose worst violation is smallest, and may hit any neighbor, even one that's called safe, but never a wall, short of the limits below. Disks that share a center are marked too.
- **Safe disks may graze,** so add the clearance that you want to each radius.
- **Leave doors and aisles a little wider than the disks.** In an exact fit, rounding can stop a disk or mark it.
- **An obstacle** is a disk with a top speed of 0. The others do all of the avoiding.
- **Disks that overlap** have to part by the horizon. Set `Timing`'s `parting` to your step to hurry them. If even both top speeds won't do, each that can move is marked.
- **It doesn't plan routes.** Disks can come to a stop in a dead end, in a perfectly symmetric crowd, or if they start out touching nose to nose. For the last two, have everyone bear right, by preferring `wish - wish.perpendicular() * 0.2`.

## Walls
A wall is a straight segment with no thickness, which blocks from both sides. Walls may meet, cross, repeat or have no length.

```stet
shelf = Wall { start: vec2(1.0, -10.0), end: vec2(1.0, 10.0) }
timing = Timing { horizon: 3.0, wall_horizon: 1.0 }
choice = sidestep.choose_velocities([robot(0.0, 1.0)], timing, [shelf])[0]
Console.print("slows to {choice.velocity.x.to_fixed(2)} for walls {choice.walls}")
```
```text
slows to 0.50 for walls [0]
```

- **A wall never gives way.** A disk that's boxed in gets the least bad of the velocities that the walls permit.
- **A short `wall_horizon`** lets disks drive briskly up to a wall. It defaults to the horizon. Keep it at least as long as your step, since walls hold only for that long.
- **A disk that overlaps a wall** goes no deeper, and is marked unless it will be clear by the parting time.
- **A disk whose center is on a wall** is marked, and that wall doesn't steer it. Its constraint is `:same_center`.
- **Give each disk a radius.** A point can graze its way through the joint of two walls, or lean on a wall until it's on it.
- **Walls ask nothing of obstacles.** That constraint is `:out_of_reach`.
- **Rounding goes by the distance to a wall's ends.** Only a wall along an axis can be made endless with huge coordinates.

## Right of way
A disk with `has_right_of_way: true` (a *cart*) isn't slowed or turned for one without it (a *walker*), and doesn't name it. The walker does all of the avoiding or parting. It takes the cart to be moving at its preferred velocity, so it steps aside for one that's only just setting off. If they touch or overlap, it goes by the cart's preferred or present velocity, whichever asks more of it. Both are limited to top speed.

```stet
cart = Disk { ..robot(0.0, 1.0), has_right_of_way: true }
for choice in sidestep.choose_velocities([cart, robot(4.0, -1.0)], Timing { horizon: 3.0 }) {
  Console.print("({choice.velocity.x.to_fixed(3)}, {choice.velocity.y.to_fixed(3)})")
}
```
```text
(1.000, 0.000)
(-0.875, 0.484)
```

The walker's constraint on the cart is `:out_of_reach`. Two carts share the effort, and walls and predictions treat a cart like any other disk. There are three exceptions, in which a cart does give way:
- **It avoids obstacles** that are in its way, and backs out of one that it overlaps.
- **It takes on what a walker is too slow to manage,** so long as they're apart. That goes by the way past that's nearest to the walker's present velocity.
- **It dodges any walker that it would hit,** or go deeper into, at the velocity that the walker is given. That may be because the walker is cornered or slow, or because a wall or another cart has turned the cart. A cart that can't dodge is marked.

So **a cart that's called safe hits no walker** within the horizon, even one that's marked. A dodge is one more half-plane, and counts as a constraint in every rule. `constraint_on` can't show it, since it depends on the walker's choice, which it doesn't change.

If stopping would meet a cart's other constraints and miss every walker, with room to spare, the cart is safe, and is at least as near its preferred velocity as stopping is. It drives on where there's room.

## Limits
tests/limits.tests has a scene for each of these but the first and the last.
- **Where stopping won't do, a cart may be marked though some other velocity would miss.** A marked cart gets the least bad velocity, and may hit a walker.
- **Walkers can crowd a cart that's held up.** One that's apart from it, by however little, counts on it to drive on. The cart then has to back off or step aside, and is marked if it can't. The walker can get a step deep before it goes by the cart's present velocity.
- **A cart moves walkers on the other side of a wall,** since they go by its preferred velocity. Have a cart that's held up prefer to stop, which mends the limit above too.
- **A cart may swerve for a slower walker that could have got clear,** even by just stopping. The walker races across in front of it, and the cart takes on the rest. Both are safe.
- **A disk that could just stop may be marked, and sent at a neighbor.** "Boxed in" goes by the half-planes, which rule out some harmless velocities too. Only a cart's dodges make room for stopping.
- **A disk of radius 0 can go through the joint of two walls,** and is called safe.
- **A slanted wall with huge coordinates leaks.** With ends at ±(1e15, 1e15) and a wall horizon of 0.1, a disk of radius 0.5 that walks from (3, 0) at (0, 1) sinks 0.12 into it unmarked. At 1e17 it goes through.

## Demo and speed
demo/main.stet is a whole animation loop to start from. Sixteen people cross a circle past a pillar, and it draws their paths. In demo/door.stet, 48 people leave a room by one door. bench/main.stet times one call, and bench/walls.stet times one among walls.
```sh
stet build demo/main.stet -o tmp/demo && tmp/demo > tmp/crossing.svg
stet build demo/door.stet -o tmp/door && tmp/door > tmp/door.svg
stet build bench/main.stet -o tmp/bench && tmp/bench 10000 4
stet build bench/walls.stet -o tmp/walls && tmp/walls 100000 10000
```
With 4 m² for each disk, one core took 37 ms for 10,000 disks, and 6 s and 590 MB for a million. The time goes by the number of pairs that could reach each other within the horizon, so 5,000 disks in one heap take 2 s. A third number makes that many of them carts. One in a hundred costs next to nothing, and half of them add about 50%. A cart that dodges solves its linear program a few more times.

100,000 disks took 0.63 s among 10,000 short walls, and 0.56 s among as many obstacles. A wall costs about 30 ns for each disk near the rectangle around it, so cut long slanted walls into pieces if there are hundreds.

## What's proved
The main claims are in sidestep.stet and proved.stet. All of them are about the real floating-point arithmetic.

Two gaps run through the rules below:
- **Two disks are only proved to stay clear if both are called safe, and they aren't touching.** Safe disks may come to touch, so no proof keeps them from overlapping at later steps. The exception is a safe cart and a walker.
- **A mark doesn't mean that every velocity would collide.** The half-planes rule out some harmless velocities too, so a disk may be marked when it could have stopped.

### For all input
- Every call ends, and none panics. That leaves out running out of memory.
- Each call accepts just the input described above, and a refusal names a disk, a wall or a time that's at fault. Which of the disk's fields it names is only tested.

Of `choose_velocities`, where a constraint is what `constraint_on` gives for a pair, or `wall_constraint_on` for a wall, or a cart's dodge:
- It returns a choice for each disk, and no velocity's `length()` exceeds its disk's top speed.
- A preferred velocity that's within the top speed and meets every constraint comes back unchanged, and names no neighbors or walls. For a cart, that means that it also hits no walker. One that's too fast is slowed first, and then the same goes for it. That slowing keeps its direction and uses all of the top speed is only tested.
- A choice is marked unsafe exactly when it violates a constraint. That covers every other disk and every wall, so the searches miss none. A cart that's marked for a dodge names that walker, and is outside the dodge's half-plane.
- Reordering the disks or the walls, or swapping a wall's ends, never changes which disks are marked.
- Safe or not, a velocity is zero or keeps to each wall's half-plane, to within 1e-12 times its own speed. For a wall that the disk overlaps, that's the half-plane of going no deeper. This is checked on every call, and a disk is stopped if the solver's answer fails.
- A wall asks nothing of an obstacle.
- `constrained_by` is in rising order with no repeats, and has every neighbor whose constraint is violated. For any other that it names, the velocity is on that half-plane's edge, to within 2e-12 times the top speed. That says little if the top speed is enormous. The same goes for `walls`.

Of right of way:
- It changes nothing that `closest_approach` or `wall_constraint_on` returns.
- `constraint_on` gives the same for two carts as for two walkers.
- Dodging changes no walker's choice, nor that of a cart that would hit nobody.

These rules judge a hit by the package's own test, and a dodge by its own half-planes. That the test misses no hit is proved below. That it finds none where there's none, and that the half-planes ask no more than they must, is only tested.

Of `collision_courses`:
- Each course has the time of contact that `closest_approach` gives, which is within the horizon.
- No pair is listed twice. They come soonest first, and then by their indexes.

Of `wall_contacts`:
- Each contact is within the horizon, and none is listed twice. They come soonest first, then by disk, then by wall.

### For ordinary numbers, up to rounding
- **Two safe disks that are apart don't run into each other within the horizon.** The tolerance is 1e-10 of the sum of their distance and all that their old and new velocities would cover in the horizon. They have to start further apart than that.
- **Nor do they at any other velocities that their top speeds and `constraint_on` permit.** Between a cart and a walker, this holds only if the cart is at its preferred velocity, limited to top speed. So for a cart, `:out_of_reach` doesn't mean that every velocity is safe.
- **A safe cart doesn't hit a walker within the horizon, or go deeper into one,** whether or not the walker is marked. The tolerance is the same. They may start out touching or overlapping, if their centers are at least 1e-9 apart.
- **A disk can always meet the constraint from one that it's apart from,** at some velocity within its top speed. This has no tolerance.
- **Two disks that are apart, with no other disk and no wall in reach, are both called safe.** This has no tolerance either. That distant disks and walls count as out of reach is only tested.
- **A walker asks nothing of a cart that it's apart from,** if the walker's top speed is over 2% higher than the cart's. A slower one may ask something, even if it could have got clear.
- **`closest_approach` comes true.** The disks have its gap at its time, and are no closer at any time up to 1e9. It gives a contact just when that gap isn't positive. They touch then, and don't overlap at an earlier one of those times. The tolerance is 1e-10 of the sum of their distance, their radii and how far one has moved as seen from the other.
- **`collision_courses` lists every pair** that `closest_approach` says will touch within the horizon. This has no tolerance.

These are proved for each pair whose numbers are ordinary, whatever the other disks are like, and whichever have right of way. motion.stet defines the terms.
- Their radii, and the coordinates of their positions and velocities, are within ±1e9, and the horizon is at most 1e9. Their distance and radii add up to at least 1e-9.
- For the rules on safety and constraints, the horizon is at least 1e-9, and each top speed is 0 or from 1e-9 to 1e9.
- For the pair with nothing else in reach, the coordinates of a disk's preferred velocity are within ±1e9. Its preferred speed, or the offset of its half-plane, is at least 1e-20.
- For `closest_approach` and `collision_courses`, their velocities are equal, or differ by at least 1e-20.

One more rule is proved for each disk and wall whose numbers are ordinary:
- **No disk, safe or not, is sent into a wall within the wall horizon, or deeper into one that it overlaps.** No point of the wall gets nearer to its center than its radius, or than the wall is already, which says nothing of a wall that the center is on. The tolerance is 1e-10 of the sum of its radius, its distances to the wall's ends and all that it would cover in the wall horizon. This rests on the check, made on every call, that stops a disk whose velocity would break a wall's half-plane.

There the coordinates of the disk's position and velocity and of the wall's ends are within ±1e9. The radius and the wall horizon are from 1e-9 to 1e9, and so is the top speed, unless it's 0. The ends are the same, or at least 1e-9 apart along an axis.

## What's only tested
The drawn crowds have their own horizons, parting times and units, and lie up to 1e15 disk widths from the origin.
- A choice without a dodge is the closest permitted velocity, or the least bad one if there's no room. Dodges go through the same solver. It's compared with a slow model, with random rivals and with the tips of narrow wedges.
- A disk that has room among several neighbors isn't marked, and nor are disks that touch along the axes and keep pace. The proofs would pass a solver that marked every such disk that it had to turn.
- A lone pair is safe with smaller or larger preferred velocities than the proof covers. One that touches or overlaps is marked just when it shares a center or can't part in time, up to rounding. Of a cart and a walker, only the walker is marked for being too slow.
- A constraint asks for no more than it must, shares the effort and any shortfall by top speed, and hands over only what a disk can't manage. The proofs would pass one that was too strict, so long as it could be met.
- Safe disks that touch or overlap come no closer, and part in time if either can move, where neither has right of way over the other. A walker that overlaps a cart is asked to part in time, whether the cart gets its wish or carries on. Disks that share a center fan out, and still avoid their other neighbors.
- `constrained_by` and `walls` name everything that had a say without being violated, and no bystanders when the top speed is far above the real speeds. That leaves out dodges, since a cart doesn't name a walker that it dodged if it ends up well clear.
- A walker makes as much of the change as it can by the nearest way past, and the cart is asked for just the rest. A cart only dodges if it would otherwise hit a walker.
- A cart that could stop, with room to spare, is safe, and gets at least as near its preferred velocity as that. The proofs would pass dodges that left no room for stopping.
- A disk that's out of everyone's reach changes nobody's choice, and nor does moving the whole scene, but for rounding and exact ties.
- Where every disk has right of way, the choices are the same as where none has. It changes nothing in `collision_courses` or `wall_contacts`.
- Head-on disks keep to their right, in any direction.
- A graze in small whole numbers counts as a contact, in any direction.
- A wall asks for no more than it must, ties go to the right, and a wall of no length acts as an obstacle. A safe disk that overlaps a wall is clear by the parting time.
- A disk that's boxed in gets the least bad velocity that the walls permit. The proofs would pass a solver that stopped it.
- `wall_contacts` lists just the contacts that will happen, with the right times.
- A disk of radius 0 doesn't cross a wall between its ends. Walls also hold in units that aren't ordinary, short of the very ends of the accepted range.
- A top speed under 1e-150 holds too, though `length()` underflows there.
- The rules on geometry, for numbers that aren't ordinary. At the very ends of the accepted range, the only one that's tested is that `collision_courses` lists every pair.
- A program that imports the package can be released. slow/release.sh tries that, and the gate doesn't, so run it after changing a proof.
