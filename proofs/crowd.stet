part of crowd

// A disk that isn't among the threats is out of reach, so there's no cause to name it.
proof fn explained_by_threats(
  disks: [Disk],
  walls: [Wall],
  rank: Int,
  nearby: [Int],
  threats: Threats,
  choice: Choice,
  timing: Timing,
) {
  require 0 <= rank < disks.size, threats.come_from(disks, rank, nearby, timing)
  require threats.explain(choice.constrained_by, choice.velocity, disks[rank].top_speed)
  require every other in 0..disks.size {
    nearby.has(other) or constraint_from(disks[rank], disks[other], timing) is :out_of_reach
  }

  claim names_its_causes(disks, walls, rank, choice, timing)

  disk = disks[rank]
  wish = limit_speed(disk.preferred, disk.top_speed)
  prove are_indexes(choice.constrained_by, disks.size)
  prove if meets_all(disks, walls, rank, wish, timing) { threats.permit(wish) } by {
    prove every other in threats.stack { false }
    prove every at, other in threats.sources { threats.planes[at].permits(wish) }
  }

  prove every other in threats.sources {
    if choice.constrained_by.has(other) {
      constraint_from(disk, disks[other], timing).presses_on(choice.velocity, disk.top_speed)
    } else {
      constraint_from(disk, disks[other], timing).permits(choice.velocity)
    }
  }
}

proof fn room_is_found(
  disks: [Disk],
  walls: [Wall],
  rank: Int,
  other: Int,
  nearby: [Int],
  threats: Threats,
  timing: Timing,
) {
  require has_room(disks, walls, rank, other, timing),
    threats.come_from(disks, rank, nearby, timing)
  require nearby.has(other) or constraint_from(disks[rank], disks[other], timing) is :out_of_reach

  spec disk = disks[rank]
  claim threats.permit(
    solve(threats.planes, disk.preferred, disk.top_speed, disk.velocity).velocity
  )

  one_threat(disks, walls, rank, other, nearby, threats, timing)
  solver.one_plane_is_met(threats.planes, disk.preferred, disk.top_speed, disk.velocity)
}

proof fn one_threat(
  disks: [Disk],
  walls: [Wall],
  rank: Int,
  other: Int,
  nearby: [Int],
  threats: Threats,
  timing: Timing,
) {
  require 0 <= other < disks.size,
    is_alone_with(disks, walls, rank, other, timing),
    nearby.has(other)
  require threats.come_from(disks, rank, nearby, timing)
  require constraint_from(disks[rank], disks[other], timing) is :keep_to(_)
  claim threats.stack.is_empty() and threats.sources.size == 1 and threats.sources[0] == other

  prove every third in threats.stack {
    0 <= third < disks.size
      and third != rank
      and constraint_from(disks[rank], disks[third], timing) is :same_center
  }
}

proof fn same_room(
  disks: [Disk],
  walls: [Wall],
  sorted: [Disk],
  order: [Int],
  ranks: [Int],
  index: Int,
  other: Int,
  timing: Timing,
) {
  require undoes(ranks, order), undoes(order, ranks), has_room(disks, walls, index, other, timing)
  require disks.size == sorted.size, disks.size == order.size
  require every rank, disk in sorted { identical(disk, disks[order[rank]]) }
  claim has_room(sorted, walls, ranks[index], ranks[other], timing)
}

// Sorting the disks changes nobody's constraints.
proof fn same_constraints(
  disks: [Disk],
  walls: [Wall],
  sorted: [Disk],
  order: [Int],
  ranks: [Int],
  index: Int,
  velocity: Vector,
  timing: Timing,
) {
  require undoes(ranks, order), undoes(order, ranks)
  require 0 <= index < disks.size, disks.size == sorted.size, disks.size == order.size
  require every rank, disk in sorted { identical(disk, disks[order[rank]]) }
  claim meets_all(disks, walls, index, velocity, timing)
    == meets_all(sorted, walls, ranks[index], velocity, timing)
}

// A choice that's right among the sorted disks is right among the caller's, once it's renumbered.
proof fn renumbering_keeps_the_rules(
  disks: [Disk],
  walls: [Wall],
  sorted: [Disk],
  order: [Int],
  ranks: [Int],
  index: Int,
  by_rank: Choice,
  choice: Choice,
  timing: Timing,
) {
  require undoes(ranks, order), undoes(order, ranks)
  require 0 <= index < disks.size, disks.size == sorted.size, disks.size == order.size
  require every rank, disk in sorted { identical(disk, disks[order[rank]]) }
  require names_its_causes(sorted, walls, ranks[index], by_rank, timing)
  require follows_rules(sorted, walls, ranks[index], by_rank, timing)
  require identical(choice.velocity, by_rank.velocity), choice.is_safe == by_rank.is_safe
  require are_indexes(choice.constrained_by, order.size)
  require choice.constrained_by.size == by_rank.constrained_by.size
  require every rank, other in order {
    choice.constrained_by.has(other) == by_rank.constrained_by.has(rank)
  }

  claim follows_rules(disks, walls, index, choice, timing)
  claim names_its_causes(disks, walls, index, choice, timing)

  prove identical(sorted[ranks[index]], disks[index])
  prove every other in 0..disks.size {
    identical(sorted[ranks[other]], disks[other])
      and choice.constrained_by.has(other) == by_rank.constrained_by.has(ranks[other])
  }

  prove every other in 0..disks.size {
    if has_room(disks, walls, index, other, timing) { choice.is_safe }
  } by {
    same_room(disks, walls, sorted, order, ranks, index, other, timing)
  }

  wish = limit_speed(disks[index].preferred, disks[index].top_speed)
  same_constraints(disks, walls, sorted, order, ranks, index, wish, timing)
  same_constraints(disks, walls, sorted, order, ranks, index, choice.velocity, timing)
  same_constraints(disks, walls, sorted, order, ranks, index, disks[index].preferred, timing)
}

proof fn twins_share_a_center(disk: Disk, timing: Timing) {
  require disk.is_in_range(), timing.is_in_range()
  claim constraint_from(disk, disk, timing) is :same_center
}

proof fn picks_each_once<T: Exact>(items: [T], order: [Int], picked: [T]) {
  require order.size == items.size, picked.size == items.size, order.all_distinct(index => index)
  require every index in order { 0 <= index < items.size }
  require every index in 0..items.size { order.has(index) }
  require every rank, item in picked { identical(item, items[order[rank]]) }
  claim is_permutation(picked, items)

  if items.size > 0 {
    indexes = range_list(0, items.size)
    prove every index in order + indexes { order.count_of(index) == indexes.count_of(index) } by {
      prove 0 <= index < items.size and indexes[index] == index
    }

    permutation_map(order, indexes, index => items.get(index) else items[0])
    prove identical(picked, order.map(index => items.get(index) else items[0]))
  }
}

proof fn one_sorted_order(a: [Disk], b: [Disk]) {
  require is_permutation(a, b), a.sorted(comes_before), b.sorted(comes_before)
  claim identical(a, b)

  // This is why the sort key has to hold every field of a disk.
  prove every i in 1..b.size { comes_before(b[i - 1], b[i]) or identical(b[i - 1], b[i]) }
}

// Both lists sort to the same one. So a disk can only change its rank by trading places with its
// twin, and twins are always marked.
pub proof fn marks_ignore_order(
  a: [Disk],
  b: [Disk],
  i: Int,
  j: Int,
  timing: Timing,
  walls_a: [Wall],
  walls_b: [Wall],
) {
  require is_permutation(a, b), is_permutation(walls_a, walls_b), timing.is_in_range()
  require every disk in a { disk.is_in_range() }
  require every disk in b { disk.is_in_range() }
  require 0 <= i < a.size, 0 <= j < b.size, identical(a[i], b[j])
  claim if choices_for(a, walls_a, timing) returns for_a
      and choices_for(b, walls_b, timing) returns for_b {
    for_a[i].is_safe == for_b[j].is_safe
  }

  (first, second) = (ranked_disks(a), ranked_disks(b))
  one_sorted_order(first.sorted, second.sorted)  // So both calls work on the very same list.
  if first.ranks[i] != second.ranks[j] {
    twins_are_marked(a, walls_a, i, first.order[second.ranks[j]], timing)
    twins_are_marked(b, walls_b, j, second.order[first.ranks[i]], timing)
  }
}

proof fn twins_are_marked(disks: [Disk], walls: [Wall], index: Int, twin: Int, timing: Timing) {
  require timing.is_in_range(), every disk in disks { disk.is_in_range() }
  require 0 <= index < disks.size, 0 <= twin < disks.size, index != twin
  require identical(disks[index], disks[twin])
  claim every velocity: Vector { not meets_all(disks, walls, index, velocity, timing) }

  twins_share_a_center(disks[index], timing)
}

pub proof fn safe_choice_is_permitted(
  disks: [Disk],
  walls: [Wall],
  at: Int,
  other: Int,
  choice: Choice,
  timing: Timing,
) {
  require 0 <= at < disks.size, 0 <= other < disks.size, at != other
  require follows_rules(disks, walls, at, choice, timing), choice.is_safe
  claim is_within(choice.velocity, disks[at].top_speed)
  claim constraint_from(disks[at], disks[other], timing).permits(choice.velocity)
}

pub proof fn safe_beside_one(
  disks: [Disk],
  walls: [Wall],
  at: Int,
  other: Int,
  choice: Choice,
  timing: Timing,
) {
  require 0 <= other < disks.size, is_alone_with(disks, walls, at, other, timing)
  require follows_rules(disks, walls, at, choice, timing)

  spec constraint = constraint_from(disks[at], disks[other], timing)

  require constraints.leaves_room_for(constraint, disks[at])
  require if constraint is :keep_to(plane) { is_ordinary_wish(disks[at].preferred, plane.offset) }

  claim choice.is_safe
}
