# Notes

## Open questions
- **How do two disks share the effort?** The spec only says that they do. They share it in proportion to their top speeds, which is half each for equals. Plain halves would leave half of the work to a disk that can't move.
- **What is "nearby"?** Any disk that could be touched within the horizon if both went at top speed. There's no cap on the number of neighbors, since a cap would let a disk be called safe and then hit the first one that was left out.
- **Is the top speed one of "every constraint"?** Yes. A preferred velocity that's too fast is slowed down, and that alone doesn't mark it unsafe.
- **Are disks that already overlap unsafe?** Not for that alone. Their constraint is to move apart, and they're safe if they meet it. Otherwise two disks that graze would be marked or not by a rounding error.

## Rules that must always hold
1. No disk is told to go faster than its top speed.
2. A preferred velocity that meets every constraint comes back unchanged.
3. A velocity that breaks any constraint, however slightly, is marked unsafe.
4. Reordering the disks never changes which ones are marked.
5. Two disks that are apart, and are both called safe, don't run into each other within the horizon.
6. A disk that has room gets the permitted velocity closest to its preferred one. One that's boxed in gets the velocity whose worst violation is smallest.
