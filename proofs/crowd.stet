part of crowd

// Sorting the disks changes nobody's constraints.
proof fn same_constraints(
  disks: [Disk],
  sorted: [Disk],
  order: [Int],
  ranks: [Int],
  index: Int,
  velocity: Vector,
  timing: Timing,
) {
  require undoes(ranks, order), undoes(order, ranks)
  require 0 <= index < disks.size, disks.size == sorted.size, disks.size == order.size
  require every rank, disk in sorted { identical(disk, disks[order[rank]]) }
  claim meets_all(disks, index, velocity, timing)
    == meets_all(sorted, ranks[index], velocity, timing)

  prove every other, disk in disks { identical(disk, sorted[ranks[other]]) }
}
