# Notes

## Open questions
- **How do two disks share the effort?** The spec only says that they do. They share it in proportion to their top speeds, which is half each for equals. Plain halves would leave half of the work to a disk that can't move.
- **What is "nearby"?** Any disk that could be touched within the horizon if both went at top speed. There's no cap on the number of neighbors, since a cap would let a disk be called safe and then hit the first one that was left out.
- **Is the top speed one of "every constraint"?** Yes. A preferred velocity that's too fast is slowed down, and that alone doesn't mark it unsafe.
- **Are disks that already overlap unsafe?** Not for that alone. Their constraint is to move apart, and they're safe if they meet it. Otherwise two disks that graze would be marked or not by a rounding error. An obstacle has no share in parting, so obstacles that overlap aren't marked.
- **Should a disk take on the share that its neighbor can't manage?** It doesn't. A disk at speed 3 that's 0.1 behind one at its top speed of 1 (both of radius 0.5) is called safe and bumps it, and only the slow one is marked, though the fast one could have braked. Capping each share at what the top speed allows would avoid that, and would change the constraints in most crowds.
- **Should rounding be allowed to mark a disk, or to steer it?** Where the two edges of an exact fit cross by a rounding error, as in a door of just its width, the disk goes on through and is marked for a violation of about 1e-16. Stopping may have been permitted, but it would then never get through. A tolerance would avoid both, but the spec says that any violation is marked.
- **Is the least bad velocity worth any detour?** Yes. A disk that's squeezed from two sides darts out at top speed if the three are out of line by even 1e-13. The alternative is to count nearly equal violations as equal, which needs a tolerance from the owner.

## Rules that must always hold
1. No disk is told to go faster than its top speed.
2. A preferred velocity that meets every constraint comes back unchanged.
3. A velocity that breaks any constraint, however slightly, is marked unsafe.
4. Reordering the disks never changes which ones are marked.
5. Two disks that are apart, and are both called safe, don't run into each other within the horizon.
6. A disk that has room gets the permitted velocity closest to its preferred one. One that's boxed in gets the velocity whose worst violation is smallest.

## Other rules
- Disks that are apart, and whose present velocities would bring them together head-on within the horizon, keep to their right, where x is to the right and y is up. A course within 1e-9 radians of head-on counts as that, whichever way it points. Two points only graze, so they needn't turn.
- Disks that share a center, to within 1e-100, are all marked unsafe, even obstacles, and are sent in different directions, as far as their other neighbors permit. Each aims to cover the stack's largest radius in the parting time, or goes at its preferred speed if that's faster. Between identical disks, the caller's order says which goes where. Disks so small and slow that they're still out of each other's reach don't count as sharing a center.
- A disk that's over its top speed is taken to be at that speed when velocities are chosen. Predictions use its velocity as it was given, and take two velocities within 1e-100 of each other to be the same.
- A disk whose top speed is under 1e-150 may be stopped instead of slowed.
- A velocity that has to change lands inside its constraints by about 1e-12 of the speeds involved, so that rounding doesn't mark it. It gives that margin up where keeping it would move the velocity by more than 1e-9 of those speeds, as in a narrow wedge.
- A violation is measured as a speed: how far the velocity is from the half-plane. An obstacle's counts the same as any other's. Of velocities that are equally bad, the closest to the preferred one wins.
- `constrained_by` lists, by rising index, the neighbors whose constraint the velocity is up against or violates. It's empty if only the top speed had a say.
- A graze counts as a contact, and so does one exactly at the horizon. Rounding can tip either, except for a graze whose numbers are small and whole. Disks that already touch are on a collision course at time 0, even if they're parting. Courses with the same time are ordered by their indexes.
