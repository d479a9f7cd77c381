# Notes

## Open questions
In these notes, a cart is a disk with right of way, and a walker is one without it.

1. **Should a walker that's all but touching a cart count as touching it?** The ticket has one that's apart go by the cart's preferred velocity, so for now any gap counts, however small. A walker that has stopped behind a held-up cart drifts 1e-13 clear within a few steps, and then walks on. The cart is marked for that step and darts aside, and the walker gets up to a step deep.

## Rules that must always hold
1. No disk is told to go faster than its top speed.
2. A preferred velocity that meets every constraint comes back unchanged.
3. A velocity that breaks any constraint, however slightly, is marked unsafe.
4. Reordering the disks never changes which ones are marked.
5. Two disks that are apart, and are both called safe, don't run into each other within the horizon.
6. A disk that has room gets the permitted velocity closest to its preferred one. One that's boxed in gets the velocity whose worst violation is smallest, of those that rule 8 leaves.
7. Two disks that are apart, with no other disk and no wall in reach, are both called safe, whatever their top speeds, for numbers that README.md calls ordinary.
8. No disk, safe or not, is given a velocity that takes it into a wall within the wall horizon, or deeper into one that it overlaps, up to rounding. A wall that its center is on is excepted.
9. Reordering the walls, or swapping a wall's ends, never changes which disks are marked.
10. At the velocities returned, a cart that's called safe doesn't hit any walker within the horizon, or go deeper into one, up to rounding.
11. A disk that's out of everyone's reach changes nobody's choice, and nor does moving the whole scene. Rounding and exact ties are excepted.
12. If stopping would meet all of a cart's other constraints and miss every walker, with room to spare, then the cart is safe, and at least as near its preferred velocity as stopping is.

Walls and a cart's dodges count among the constraints in all of these.

## Other rules
The owner has settled these:
- **Two disks share the effort in proportion to their top speeds,** wherever each can do its share and neither has right of way over the other. An obstacle has no share.
- **A disk takes on what its neighbor can't manage.** One that can't meet its share within its top speed is asked for the most that it can do, and the other for the rest. This goes by the pair alone, so nobody takes on more because a third disk boxes its neighbor in.
- **A disk is nearby** if it could be touched within the horizon with both at top speed. There's no cap on the number of neighbors.
- **The top speed is one of "every constraint".** A preferred velocity that's too fast is slowed down, and that alone doesn't mark it unsafe.
- **Disks that overlap aren't unsafe for that alone.** Their constraint is to move apart, and they're safe if they meet it. If they can't part in time even with both at top speed, each that can move is marked, and they fall short in proportion to their top speeds. Obstacles that overlap aren't marked.
- **The marks have no tolerance.** Where the two edges of an exact fit cross by a rounding error, as in a door of just its width, the disk goes on through and is marked, even if stopping was permitted.
- **The least bad velocity is worth any detour.** A disk that's squeezed from two sides darts out at top speed if the three are out of line by even 1e-13.
- **A wall asks nothing** of an obstacle, or of a disk that couldn't touch it within the wall horizon at top speed. It never changes the constraint between two disks.
- **A disk that's clear of a wall does all of the avoiding.** Its half-plane touches the velocities that would reach the wall within the wall horizon, where their edge is nearest to its present velocity. A tie goes to the right, and a wall of no length acts as an obstacle of radius 0.
- **A disk that touches or overlaps a wall** has to move away from the nearest point fast enough to be clear by the parting time. Being too slow is a violation, weighed like a neighbor's.
- **A disk whose center is on a wall** is marked and names that wall, which doesn't steer it.
- **A disk that heads straight at a wall's end keeps to its right,** by 1e-3 radians, as it does for an obstacle. A wall's flat side never leans.
- **A walker does all of the avoiding or parting for a cart,** which it takes to be moving at its preferred velocity. If they touch or overlap, it goes by the cart's preferred or present velocity, whichever asks more of the walker. Both are limited to top speed. The cart isn't slowed or turned for it, and doesn't name it, except as the next two rules say.
- **A cart takes on what a walker that's apart is too slow to manage.** It avoids an obstacle in its way, and backs out of one that it overlaps.
- **A cart dodges any walker that it would hit** within the horizon, or go deeper into, at the velocity that the walker is given. That goes whether or not the cart has been turned, and whether or not either is marked. A cart that can't dodge is marked. A dodge changes no walker's choice. Where stopping won't do, a cart may be marked though some other velocity would miss.
- **Two carts share the effort as two walkers do.** If every disk has right of way, each answer is the same as if none had.
- **Right of way changes no prediction,** nothing that a wall asks, and nothing between disks that share a center.

These fill in the details:
- A disk that can't meet its share is asked for all but 1e-13 of its top speed, so that rounding doesn't mark it, and the other makes that up. The hair is less where the other couldn't. Disks that overlap and need all of both top speeds are an exact fit, so rounding can mark either.
- Disks that are apart, and whose present velocities would bring them together head-on within the horizon, keep to their right, where x is to the right and y is up. A course within 1e-9 radians of head-on counts as that, whichever way it points. Two points only graze, so they needn't turn.
- Disks that share a center, to within 1e-100, are all marked unsafe, even obstacles, and are sent in different directions, as far as their other neighbors and the walls permit. Each aims to cover the stack's largest radius in the parting time, or goes at its preferred speed if that's faster. Between identical disks, the caller's order says which goes where, and a cart isn't identical to a walker. Disks so small and slow that they're still out of each other's reach don't count as sharing a center.
- A disk that's over its top speed is taken to be at that speed when velocities are chosen. Predictions use its velocity as it was given, and take two velocities within 1e-100 of each other to be the same.
- A disk whose top speed is under 1e-150 may be stopped instead of slowed.
- A velocity that has to change lands inside its constraints by about 1e-12 of the speeds involved, so that rounding doesn't mark it. Speeds under 1e-150 count as that much, if the top speed allows. It gives that margin up where keeping it would move the velocity by more than 1e-9 of those speeds, as in a narrow wedge.
- A violation is measured as a speed: how far the velocity is from the half-plane. An obstacle's counts the same as any other's. Of velocities that are equally bad, the closest to the preferred one wins.
- `constrained_by` lists, by rising index, the neighbors whose constraint the velocity is up against or violates. It's empty if only the top speed had a say. `walls` lists the walls by the same rule.
- A graze counts as a contact, and so does one exactly at the horizon. Rounding can tip either, except for a graze whose numbers are small and whole. Disks that already touch are on a collision course at time 0, even if they're parting. Courses with the same time are ordered by their indexes. All of that holds for contacts with walls too, which are predicted for obstacles as well.
- A center within 1e-100 of a wall is on it, and a wall that's shorter than that has no length. On a slanted wall, rounding can give such a center a side, unless the numbers are small and whole.
- Of a wall's flat side and a way around it that are equally near, to 1e-9 of the change that they ask for, the one further to the right wins.
- A marked disk may be outside a wall's half-plane by 1e-12 of its own speed. That lets one that's wedged between parallel walls slide along them.
- The parting time defaults to the horizon for walls too, and not to the wall horizon. A bad wall horizon is refused by every call that takes a `Timing`, with or without walls.
- The constraint on a cart from a walker that asks nothing of it is `:out_of_reach`.
- An obstacle asks nothing of a cart whose preferred velocity misses it, and otherwise asks what it would of a walker.
- A dodge is a half-plane that touches the velocities that would hit the walker, where their edge is nearest to the cart's present velocity, to its preferred one, or to a standstill. The cart tries each of those for all of its dodges together, and takes the safe answer that's nearest to its preferred velocity. If none is safe, or it was marked before it dodged, its dodges go by its present velocity. For a walker that it touches or overlaps, the dodge is only to go no deeper.
- A cart dodges all of the walkers that its choice would hit, and then all that its new choice would hit, until there are no more. Going 5e-12 of their distance deep isn't a hit.
- An obstacle that has right of way can't dodge, so it's marked if a walker would hit it.
