# Reviews

## 2027-01-08, of commit 23e303e
This found two bugs, both in how a cart dodges. A cart is a disk with right of way, and a walker is one without it. Unless a case says otherwise, a disk has radius 0.5 and top speed 2, and prefers the velocity that it starts with. The timing is `Timing { horizon: 2.0 }`. A *run* calls `choose_velocities` every 0.1 s, gives each disk its new velocity, and moves it.

### Bug 1: A cart speeds into a walker that it could easily miss
**Input.** A cart is at rest at (0, 0), and prefers (1.5, 1). A walker is at (3, -2), with velocity (0, 1). A wall runs from (-10, 1) to (10, 1).

**Right answer.** The cart is safe, at a velocity that misses the walker. NOTES.md says that a turned cart dodges those that it would hit, "and is marked if it can't", and this one can. The wall permits (0.9, 0.25), which leaves a gap of 0.3 through the horizon, and staying put leaves 2. Without right of way it gets (0.5, 0.25), and a run of 3 s has no mark and no contact.

**What it did.** The cart gets (1.5, 0.25), and is marked. The walker keeps (0, 1), and is called safe. At those velocities they touch after 1.6 s. In a run the cart goes up to its top speed, and hits the walker after 1.5 s. The walker is called safe at every step.

It isn't a rounding case. Of 962,192 scenes drawn on a grid, each with one cart, one walker and one long wall, 2,761 marked a cart that could have stopped with room to spare. In 2,258 of those, it was sent on a course to hit the walker within the horizon.

### Bug 2: A dodging cart lurches back and forth, far from the walker
**Input.** The cart and the wall are as in bug 1. The walker is at (3.5, -0.5), with velocity (-0.5, 0.5).

**Right answer.** The cart is safe, and goes slowly forward or waits. The wall permits (0.7, 0.25), which misses the walker through the horizon, and staying put leaves a gap of 1.5. Without right of way it gets (0.345, 0.25), and in a run of 3 s it's never marked and gets to x = 1.1.

**What it did.** The cart is marked, and gets (-1.984, 0.25), which is backward at top speed. In a run it reverses 16 times in 30 steps and ends at x = -1.9, though the gap is never under 2.5. It can also happen with no mark. With the walker at (2.5, -0.5) and velocity (0, 0.5), the cart gets (-1.198, 0.25), reverses 7 times in 30 steps, and is always called safe.

### Gaps for the owner to decide
README.md or NOTES.md allows each of these, but each could hurt a user. The worst comes first.
1. **A walker walks right into a cart that's held up, and both are called safe** (open question 3). A cart is at rest at (0, 0), prefers (1, 0), and touches a wall from (0.5, -5) to (0.5, 5). A walker is at (-1, 0), with velocity (1, 0). It gets (0.5, 0). After 10 s their centers are 0.006 apart, and neither was ever marked. Without right of way they overlap by at most 0.09, and there are marks. A parting time of 0.1 holds the overlap to 0.1. The notes say only that they "may not part". Pairs that start apart get there too, as when a walker follows a cart into a corner, some after just one marked step.
2. **A cart runs over a walker that's cornered.** In a dead end 1.2 wide that ends at x = 5, a cart is at (0, 0) with velocity (1, 0), a walker stands at (3, 0), and the parting time is 0.1. They end up overlapping by 0.9. The walker is marked, and the cart never is. Without right of way they don't touch.
3. **A cart drives through a slower walker once they touch.** A cart is at (0, 0) with velocity (1.5, 0), a walker with top speed 1 stands at (1, 0), and the parting time is 0.1. The cart passes through its center, and is always called safe. If the walker starts 1e-6 further off, the cart slows down and they never touch.
4. **"Boxed in" goes by the half-planes, so a disk that could just stop may be marked and sent at a neighbor.** Nobody has right of way here. A is at (0, 0) with velocity (1, 1), B is at (4.5, -1) with (-1.5, 1), and a wall runs from (-10, 1.5) to (10, 1.5). A is marked and gets (1, 0.5), which would hit B after 1.4 s, though stopping leaves a gap of 0.8. Unlike bug 1, this run recovers after two marks, with no contact.
5. **A point goes through the joint of two walls, and is called safe.** A disk of radius 0 at (0, 0) keeps its velocity of (1, 0) between walls from (1, 0) to (1, 5) and to (1, -5). `wall_contacts` does list both.
6. **An "endless" slanted wall leaks.** With ends at ±(1e15, 1e15) and a wall horizon of 0.1, a disk from (3, 0) with velocity (0, 1) sinks 0.12 into it, unmarked. At 1e17 it goes through.

### What was tried, and held
- The ticket's eight cases, an empty crowd, a NaN in each number of a disk, and bad times and walls.
- 288,000 drawn scenes with carts, obstacles and walls, over half of them on grids for ties and exact fits. Also 105,000 steps of runs in aisles, doors, wedges and dead ends, some slanted and some 5e6 from the origin.
  - Choices without a dodge or a shared center were compared with a separate brute-force solver, for the closest or least bad velocity, the marks and the names. The drawn scenes all agreed. In the runs, 56 choices differed on names or ties. The four that I read were in exact fits.
  - Collision courses, wall contacts and the walls' half-planes agreed with separate geometry.
  - No safe pair that was apart collided, and no disk entered a wall. Reordering changed no mark, and right of way for all was the same as for none.
- 100,000 scenes were rotated and put in other units, with lengths from 1e-20 to 1e20. No mark changed, but four carts got other velocities. The one that I read was marked. Raising the top speeds from 2e4 to as much as 2e30 changed no answer of ordinary speed.
- In 400 runs among pillars and walls, a cart hit nothing, and got through as often as a walker. A disk slides past the joints of a wall that's in 20 pieces.
- No call took over 3 s. That covers 4,000 disks in a stack, in a ring or all in reach, 300,000 in a line or on a grid, and 300,000 walls around one disk.

## 2027-01-08, of commit 2132ff7
This looked where the review above didn't, and found four more bugs. The terms and defaults are the same, and the numbers carry on.

### Bug 3: A program that imports the package can't be released
**Input.** Make a project with `stet new DIR tool`, and remove its sample's rules and tests. Add the package as README.md says, put README.md's first example in src/main.stet, and run `stet release`.

**Right answer.** A release. SPEC.md asks for a package that other programs import, and the example has no claim or `must` line of its own.

**What it did.** `stet run` prints the right lines, but the release fails with "4 claims aren't proved". All four are in the package: crowd.stet:183 (for the step at proofs/one_plane.stet:89), proofs/crowd.stet:169, and proofs/dodging.stet:71 and 127. A second caller failed on the same four, after nearly 4 minutes. Copying in proofs/found, which `stet add` leaves out, didn't help. Commit ed6621f, from before right of way, fails on the first two.

The gate doesn't see this. In the package's own folder, `stet prove --thorough` and `stet release` both pass, so the toolchain may share the blame.

### Bug 4: People who stand a kilometer away decide whether a cart is safe
**Input.** A cart is at rest at (0, 0), and prefers (1, 1). One walker is at (3.5, -1), with velocity (-1, 1), and another stands at (1.5, -0.5). A wall runs from (-10, 1) to (10, 1). Call it once like that, and once with 14 more walkers standing at (0, -1000), (0, -1010) and so on.

**Right answer.** The same choice both times, since NOTES.md counts a disk as nearby only if it could be touched within the horizon. The first call shows that the cart can be safe.

**What it did.** Without the 14, the cart gets (0.482, 0.25), is safe, and hits nobody. With them it gets (1, 0.25), is marked, and is on course to hit both walkers, who are called safe. It would overlap the first by 0.99, though a run of 3 s recovers after four marks. With 13 it's still safe. Moving the three disks and the wall by -2 along x gives the bad answer too, with no bystanders, and moving them by +2 doesn't.

Of 679,394 scenes drawn on a grid, each with this cart's position, this wall and two walkers, 16 distant walkers changed the cart's choice in 3,952, and its mark in 2,936. The bad answer is like bug 1's, but two different safe answers occur too, as for a cart among four obstacles.

### Bug 5: A cart swerves for a lone walker that could just stop
**Input.** A cart is at (0, 0), with velocity (2, 0). A walker with top speed 1 is at (2.5, -1.25), with velocity (0, 1). There's nothing else.

**Right answer.** The cart keeps exactly (2, 0) and names nothing, as the ticket says. The exception in README.md and open question 1 is for a walker that's too slow to get clear. This one isn't in the cart's lane yet, and stopping leaves a gap of 0.25. README.md also lists it as tested that a walker that can get clear asks nothing of a cart.

**What it did.** The walker gets (0.738, 0.675), and races across in front at top speed. The cart gets (1.649, -0.321), and names it. In a run the cart is turned for 21 steps, and ends 0.66 off its line. Both are called safe.

Of 61,404 lone pairs drawn on a grid, the cart gave way in 807. In 501 of those the walker could have got clear by itself, and in 79 by stopping.

### Bug 6: One cart beside many obstacles takes over a minute
**Input.** A cart is at (0, 0), with velocity (1, 0). A second is at (0, 1.2), with velocity (0, -2). A shelf is given as a sensor's points: n obstacles of radius 0, at (-2 + 4i/n, -0.8) for i from 0 to n - 1.

**Right answer.** About the time that it takes without right of way. README.md says that the time goes by the number of pairs in reach, and that one cart in a hundred costs next to nothing.

**What it did.** It grows with the square of n.

| n | With right of way | Without |
|-|-|-|
| 10,000 | 0.86 s | 0.012 s |
| 40,000 | 12 s | 0.06 s |
| 100,000 | 77 s | 0.16 s |

### More gaps for the owner to decide
7. **Carts that share a center fan out into a bystander, who is called safe.** Two carts are at rest at (0, 0), a walker stands at (0.6, 0.9), and the parting time is 0.1. One cart gets (1.08, 1.68), which is top speed and almost straight at the walker, and doesn't name it. Without right of way that disk gets (-0.02, 0.04), which misses.
8. **A cart moves walkers on the other side of a wall.** A cart is at rest at (0, 0), prefers (1.5, 0), and touches a wall from (0.5, -10) to (0.5, 10). A walker stands beyond it at (1.2, 0). The cart can't move, but the walker gets (1.04, 0.69), and ends 1.1 from where it stood. Without right of way it stays put.

### What was tried, and held
- In 40,000 drawn scenes with walls, every answer was exactly that of commit ed6621f, with right of way for none and for all. 100,000 disks took the same time as they did there.
- 19,307 pairs' half-planes asked for the same change as separate geometry did.
- In 12,000 runs of a lone pair, with and without a cart and up to 5e6 from the origin, nobody was marked or overlapped.
- In 3,000 runs among obstacles, nothing was hit. Three carts were marked, and the one that I read was in an exact fit.
- In 300 runs of a cart against a loose crowd of 24, it overlapped nobody by more than 0.003.
- Of 6,000 stacks of up to 8 disks, in the open, in an aisle, by a wall or in a corner, all but three had spread out after 6 s. Those were in a corner with a cart. In the one that I read, the cart had parked in the way out, and the disks behind it stayed marked.
- Distant disks changed no walker's choice in 43,529 scenes.
- Both demos and both benchmarks build and run, and the demos have no contact.
