# Notes
A cart is a disk with right of way, and a walker is one without it.

## Rules that must always hold
Walls and a cart's dodges count among the constraints in all of these.

1. No disk is told to go faster than its top speed.
2. A disk that has room gets the permitted velocity closest to its preferred one, so a preferred velocity that meets every constraint comes back unchanged. One that's boxed in gets the velocity whose worst violation is smallest, of those that rule 5 leaves.
3. A velocity that breaks any constraint, however slightly, is marked unsafe.
4. Two disks that are apart, and are both called safe, don't run into each other within the horizon. A cart that's called safe doesn't hit any walker within it, or go deeper into one, even if that walker is marked. Both hold at the velocities returned, up to rounding.
5. No disk, safe or not, is given a velocity that takes it into a wall within the wall horizon, or deeper into one that it overlaps, up to rounding. A wall that its center is on is excepted.
6. Two disks that are apart, with no other disk and no wall in reach, are both called safe, whatever their top speeds, for numbers that README.md calls ordinary.
7. If stopping would meet all of a cart's other constraints and miss every walker, with room to spare, then the cart is safe, and at least as near its preferred velocity as stopping is.
8. Reordering the disks or the walls, or swapping a wall's ends, never changes which disks are marked.
9. A disk that's out of everyone's reach changes nobody's choice, and nor does moving the whole scene. Rounding and exact ties are excepted.

## Other rules
SPEC.md and README.md don't give these.

### Choosing
- A neighbor is in reach if it could be touched within the horizon with both at top speed, and a wall if it could be touched within the wall horizon. There's no cap on how many are.
- A disk that's over its top speed is taken to be at that speed. One whose top speed is under 1e-150 may be stopped instead of slowed.
- A disk that can't meet its share is asked for all but 1e-13 of its top speed, so that rounding doesn't mark it, and the other makes that up. The hair is less where the other couldn't.
- Disks that overlap aren't marked for that alone. If they can't part in time, they fall short in proportion to their top speeds. Needing all of both is an exact fit, so rounding can mark either.
- Disks that are apart, and whose present velocities would bring them together head-on within the horizon, keep to their right, where x is to the right and y is up. So does one that heads straight at a wall's end. The lean is 1e-3 radians, and a course within 1e-9 radians of head-on counts as that. Two points only graze, so they needn't turn, and a wall's flat side never leans.
- Disks share a center if they're within 1e-100, unless they're so small and slow that they're still out of each other's reach. Even obstacles are marked for it. The disks are sent in different directions, as far as their other neighbors and the walls permit. Each aims to cover the stack's largest radius in the parting time, or goes at its preferred speed if that's faster. Between identical disks, the caller's order says which goes where, and a cart isn't identical to a walker.
- A velocity that has to change lands inside its constraints by about 1e-12 of the speeds involved, so that rounding doesn't mark it. Speeds under 1e-150 count as that much, if the top speed allows. It gives that margin up where keeping it would move the velocity by more than 1e-9 of those speeds, as in a narrow wedge. Where the two edges of an exact fit cross by a rounding error, the disk goes on through and is marked, even if stopping was permitted.
- A violation is measured as a speed: how far the velocity is from the half-plane. An obstacle's counts the same as any other's. Of velocities that are equally bad, the closest to the preferred one wins. The least bad is worth any detour, so a disk that's squeezed from two sides darts out at top speed if the three are out of line by even 1e-13.

### Walls
- The half-plane for a disk that's clear of a wall touches the velocities that would reach the wall within the wall horizon, where their edge is nearest to its present velocity. Of two ways that are equally near, to 1e-9 of the change that they ask for, the one further to the right wins.
- A disk that touches or overlaps a wall has to move away from its nearest point. Being too slow at that is a violation, weighed like a neighbor's. The parting time defaults to the horizon here too, and not to the wall horizon.
- A center within 1e-100 of a wall is on it. On a slanted wall, rounding can give such a center a side, unless the numbers are small and whole. A wall that's shorter than 1e-100 has no length, and acts as an obstacle of radius 0.
- A disk that's wedged between parallel walls can slide along them.

### Carts
- An obstacle asks nothing of a cart whose preferred velocity misses it, and otherwise asks what it would of a walker. An obstacle that has right of way can't dodge, so it's marked if a walker would hit it.
- A dodge is a half-plane that touches the velocities that would hit the walker, where their edge is nearest to the cart's present velocity, to its preferred one, or to a standstill. The cart tries each of those for all of its dodges together, and takes the safe answer that's nearest to its preferred velocity. If none is safe, or it was marked before it dodged, its dodges go by its present velocity. For a walker that it touches or overlaps, the dodge is only to go no deeper.
- A cart dodges all of the walkers that its choice would hit, and then all that its new choice would hit, until there are no more. That goes whether or not either is marked. Going 5e-12 of their distance deep isn't a hit.

### Predictions
- A graze counts as a contact, and so does one exactly at the horizon. Rounding can tip either, except for a graze whose numbers are small and whole. Disks that already touch are on a collision course at time 0, even if they're parting. All of that holds for contacts with walls too, which are predicted for obstacles as well.
- A prediction uses a velocity as it was given, even over the top speed, and takes two velocities within 1e-100 of each other to be the same.

### Refusals
- A refusal names the first fault, going through the disks, the walls, the horizon, the parting time and the wall horizon. Every call that takes a `Timing` refuses a bad wall horizon, with or without walls.
