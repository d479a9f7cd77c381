// Rules that compare one call with another.

import ./crowd
import ./sidestep { Disk, Timing, choose_velocities }

// If `b` is `a` in another order, then a disk gets the same mark wherever it stands in either.
pub proof fn reordering_changes_no_mark(a: [Disk], b: [Disk], i: Int, j: Int, timing: Timing) {
  require is_permutation(a, b), 0 <= i < a.size, 0 <= j < b.size, identical(a[i], b[j])
  claim if choose_velocities(a, timing) returns for_a
      and choose_velocities(b, timing) returns for_b {
    for_a[i].is_safe == for_b[j].is_safe
  }

  if timing.is_in_range()
      and (every disk in a { disk.is_in_range() })
      and (every disk in b { disk.is_in_range() }) {
    crowd.marks_ignore_order(a, b, i, j, timing)
  }
}
