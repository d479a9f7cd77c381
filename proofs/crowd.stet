// Ranking changes nothing that the rules say, and so the caller's order changes no mark.

part of crowd

import ../constraints { constraint_from }
import ../disks { Vector }
import ../ranking { Ranking, renames, undoes }
import ../rules {
  all_keep_clear, breaks_a_dodge, has_dodged_all, has_room, hits_nobody, is_far_from,
  keeps_to_walls, meets_all, meets_neighbors, meets_walls, names_its_neighbors, names_its_walls,
  to_dodge,
}
import ../sight { with_ends_in_order }
import ../speed { limit_speed }
import ../wall_constraints { constraint_from_wall }

// Whether a ranking holds the caller's disks.
spec fn ranks_disks(disk_ranking: Ranking<Disk>, disks: [Disk]) -> Bool {
  undoes(disk_ranking.ranks, disk_ranking.order)
    and undoes(disk_ranking.order, disk_ranking.ranks)
    and disks.size == disk_ranking.sorted.size
    and disks.size == disk_ranking.order.size
    and every rank, disk in disk_ranking.sorted { identical(disk, disks[disk_ranking.order[rank]]) }
}

// Whether two lists give each disk the same velocity, by its rank and by the caller's index.
spec fn ranks_choices(
  disk_ranking: Ranking<Disk>,
  disks: [Disk],
  ranked: [Choice],
  choices: [Choice],
) -> Bool {
  ranks_disks(disk_ranking, disks)
    and ranked.size == disks.size
    and choices.size == disks.size
    and every index, choice in choices {
      identical(choice.velocity, ranked[disk_ranking.ranks[index]].velocity)
    }
}

// Whether a ranking holds walls that give a disk the same constraints as the caller's.
spec fn ranks_walls(
  wall_ranking: Ranking<Wall>,
  walls: [Wall],
  disk: Disk,
  timing: Timing,
) -> Bool {
  undoes(wall_ranking.ranks, wall_ranking.order)
    and undoes(wall_ranking.order, wall_ranking.ranks)
    and walls.size == wall_ranking.sorted.size
    and walls.size == wall_ranking.order.size
    and (every rank, wall in wall_ranking.sorted {
      identical(
        constraint_from_wall(disk, wall, timing),
        constraint_from_wall(disk, walls[wall_ranking.order[rank]], timing),
      )
    })
    and every index, wall in walls {
      identical(
        constraint_from_wall(disk, wall, timing),
        constraint_from_wall(disk, wall_ranking.sorted[wall_ranking.ranks[index]], timing),
      )
    }
}

proof fn walls_are_ranked(walls: [Wall], disk: Disk, timing: Timing) {
  require walls.size <= Size.max_items()  // Only a caller's release asks for this.
  claim if ranked_walls(walls) returns wall_ranking {
    ranks_walls(wall_ranking, walls, disk, timing)
  }
}

// Sorting the walls changes nobody's constraints.
proof fn same_walls(
  wall_ranking: Ranking<Wall>,
  walls: [Wall],
  disk: Disk,
  velocity: Vector,
  timing: Timing,
) {
  require ranks_walls(wall_ranking, walls, disk, timing)
  claim meets_walls(disk, walls, velocity, timing)
    == meets_walls(disk, wall_ranking.sorted, velocity, timing)
  claim if keeps_to_walls(disk, wall_ranking.sorted, velocity, timing) {
    keeps_to_walls(disk, walls, velocity, timing)
  }

  claim if is_far_from(disk, walls, timing) { is_far_from(disk, wall_ranking.sorted, timing) }
}

// Nor does sorting the disks.
proof fn same_neighbors(
  disk_ranking: Ranking<Disk>,
  disks: [Disk],
  index: Int,
  velocity: Vector,
  timing: Timing,
) {
  require ranks_disks(disk_ranking, disks), 0 <= index < disks.size
  claim meets_neighbors(disks, index, velocity, timing)
    == meets_neighbors(disk_ranking.sorted, disk_ranking.ranks[index], velocity, timing)
}

proof fn same_room(
  disk_ranking: Ranking<Disk>,
  disks: [Disk],
  sorted_walls: [Wall],
  walls: [Wall],
  index: Int,
  other: Int,
  timing: Timing,
) {
  require ranks_disks(disk_ranking, disks), has_room(disks, walls, index, other, timing)
  require if is_far_from(disks[index], walls, timing) {
    is_far_from(disks[index], sorted_walls, timing)
  }

  claim has_room(
    disk_ranking.sorted,
    sorted_walls,
    disk_ranking.ranks[index],
    disk_ranking.ranks[other],
    timing,
  )
}

// Sorting the disks changes nobody's dodges.
proof fn same_dodges(
  disk_ranking: Ranking<Disk>,
  disks: [Disk],
  index: Int,
  ranked: [Choice],
  choices: [Choice],
  timing: Timing,
) {
  require 0 <= index < disks.size, ranks_choices(disk_ranking, disks, ranked, choices)

  spec rank = disk_ranking.ranks[index]
  spec (sorted, by_rank, choice) = (disk_ranking.sorted, ranked[rank], choices[index])

  require renames(choice.constrained_by, by_rank.constrained_by, disk_ranking.order)

  claim every velocity: Vector {
    if hits_nobody(disks, choices, index, velocity, timing) {
      hits_nobody(sorted, ranked, rank, velocity, timing)
    }
  }

  claim if has_dodged_all(sorted, ranked, rank, choice.velocity, timing) {
    has_dodged_all(disks, choices, index, choice.velocity, timing)
  }

  claim if breaks_a_dodge(sorted, ranked, rank, by_rank, timing) {
    breaks_a_dodge(disks, choices, index, choice, timing)
  }

  claim if all_keep_clear(disks, choices, index, timing) {
    all_keep_clear(sorted, ranked, rank, timing)
  }

  ranked_to_dodge(disk_ranking, disks, index, ranked, choices, timing)
}

proof fn ranked_to_dodge(
  disk_ranking: Ranking<Disk>,
  disks: [Disk],
  index: Int,
  ranked: [Choice],
  choices: [Choice],
  timing: Timing,
) {
  require 0 <= index < disks.size, ranks_choices(disk_ranking, disks, ranked, choices)

  spec rank = disk_ranking.ranks[index]
  claim identical(disk_ranking.sorted[rank], disks[index])
  claim every other in 0..disks.size {
    identical(
      to_dodge(disks, choices, index, other, timing),
      to_dodge(disk_ranking.sorted, ranked, rank, disk_ranking.ranks[other], timing),
    ) and identical(disks[other], disk_ranking.sorted[disk_ranking.ranks[other]])
  }

  claim every other in 0..disks.size {
    identical(
      to_dodge(disk_ranking.sorted, ranked, rank, other, timing),
      to_dodge(disks, choices, index, disk_ranking.order[other], timing),
    )
  }
}

proof fn same_neighbors_named(
  disk_ranking: Ranking<Disk>,
  disks: [Disk],
  index: Int,
  ranked: [Choice],
  choices: [Choice],
  timing: Timing,
) {
  require 0 <= index < disks.size, ranks_choices(disk_ranking, disks, ranked, choices)

  spec (by_rank, choice) = (ranked[disk_ranking.ranks[index]], choices[index])

  require names_its_neighbors(
    disk_ranking.sorted,
    ranked,
    disk_ranking.ranks[index],
    by_rank,
    timing,
  )
  require renames(choice.constrained_by, by_rank.constrained_by, disk_ranking.order)
  require choice.is_safe == by_rank.is_safe

  claim names_its_neighbors(disks, choices, index, choice, timing)
}

proof fn same_walls_named(
  wall_ranking: Ranking<Wall>,
  walls: [Wall],
  disk: Disk,
  by_rank: Choice,
  choice: Choice,
  timing: Timing,
) {
  require ranks_walls(wall_ranking, walls, disk, timing),
    names_its_walls(disk, wall_ranking.sorted, by_rank, timing)
  require identical(choice.velocity, by_rank.velocity),
    renames(choice.walls, by_rank.walls, wall_ranking.order)
  claim names_its_walls(disk, walls, choice, timing)
}

// A choice that's right among the sorted disks and walls is right among the caller's, once it's
// renumbered.
proof fn renumbering_keeps_the_rules(
  disk_ranking: Ranking<Disk>,
  disks: [Disk],
  wall_ranking: Ranking<Wall>,
  walls: [Wall],
  index: Int,
  ranked: [Choice],
  choices: [Choice],
  timing: Timing,
) {
  require 0 <= index < disks.size, ranks_choices(disk_ranking, disks, ranked, choices)
  require ranks_walls(wall_ranking, walls, disks[index], timing)

  spec (by_rank, choice) = (ranked[disk_ranking.ranks[index]], choices[index])

  require names_its_causes(
    disk_ranking.sorted,
    wall_ranking.sorted,
    ranked,
    disk_ranking.ranks[index],
    by_rank,
    timing,
  )
  require follows_rules(
    disk_ranking.sorted,
    wall_ranking.sorted,
    ranked,
    disk_ranking.ranks[index],
    by_rank,
    timing,
  )
  require choice.is_safe == by_rank.is_safe
  require renames(choice.constrained_by, by_rank.constrained_by, disk_ranking.order)
  require renames(choice.walls, by_rank.walls, wall_ranking.order)

  claim follows_rules(disks, walls, choices, index, choice, timing)
  claim names_its_causes(disks, walls, choices, index, choice, timing)

  disk = disks[index]
  prove identical(disk_ranking.sorted[disk_ranking.ranks[index]], disk)
  wish = limit_speed(disk.preferred, disk.top_speed)
  same_neighbors(disk_ranking, disks, index, wish, timing)
  same_neighbors(disk_ranking, disks, index, choice.velocity, timing)
  same_walls(wall_ranking, walls, disk, wish, timing)
  same_walls(wall_ranking, walls, disk, choice.velocity, timing)
  same_dodges(disk_ranking, disks, index, ranked, choices, timing)
  same_neighbors_named(disk_ranking, disks, index, ranked, choices, timing)
  same_walls_named(wall_ranking, walls, disk, by_rank, choice, timing)
  prove every other in 0..disks.size {
    if has_room(disks, walls, index, other, timing)
        and all_keep_clear(disks, choices, index, timing) {
      choice.is_safe
    }
  } by {
    same_room(disk_ranking, disks, wall_ranking.sorted, walls, index, other, timing)
  }
}

proof fn twins_share_a_center(disk: Disk, timing: Timing) {
  require disk.is_in_range(), timing.is_in_range()
  claim constraint_from(disk, disk, timing) is :same_center
}

// The disks sort to the same list, and so do the walls. So a disk can only change its rank by
// trading places with its twin, and twins are always marked.
pub proof fn marks_ignore_order(
  a: [Disk],
  b: [Disk],
  i: Int,
  j: Int,
  timing: Timing,
  walls_a: [Wall],
  walls_b: [Wall],
) {
  require is_permutation(a, b), timing.is_in_range()
  require is_permutation(walls_a.map(with_ends_in_order), walls_b.map(with_ends_in_order))
  require every disk in a { disk.is_in_range() }
  require every disk in b { disk.is_in_range() }
  require 0 <= i < a.size, 0 <= j < b.size, identical(a[i], b[j])
  claim if choices_for(a, walls_a, timing) returns for_a
      and choices_for(b, walls_b, timing) returns for_b {
    for_a[i].is_safe == for_b[j].is_safe
  }

  (first, second) = (ranked_disks(a), ranked_disks(b))

  // So both calls work on the very same list.
  ranking.one_sorted_order(first.sorted, second.sorted)
  ranking.one_order_of_walls(ranked_walls(walls_a).sorted, ranked_walls(walls_b).sorted)
  if first.ranks[i] != second.ranks[j] {
    twins_are_marked(a, walls_a, i, first.order[second.ranks[j]], timing)
    twins_are_marked(b, walls_b, j, second.order[first.ranks[i]], timing)
  }
}

proof fn twins_are_marked(disks: [Disk], walls: [Wall], index: Int, twin: Int, timing: Timing) {
  require timing.is_in_range(), every disk in disks { disk.is_in_range() }
  require 0 <= index < disks.size, 0 <= twin < disks.size, index != twin
  require identical(disks[index], disks[twin])
  claim every velocity: Vector { not meets_all(disks, walls, index, velocity, timing) }

  twins_share_a_center(disks[index], timing)
}
