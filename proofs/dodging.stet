// A dodge is one more half-plane, from a walker that a cart would otherwise hit.

part of crowd

// Whether each disk that gives way is in one of the lists, and no other is dodged.
spec fn Neighbors.are_of(self, disk: Disk, disks: [Disk], timing: Timing) -> Bool {
  are_indexes(@dodged, disks.size)
    and are_indexes(@others, disks.size)
    and (every other in @dodged {
      is_walker_in_reach(disks[other], disk, timing) and not @others.has(other)
    })
    and every other in 0..disks.size {
      if is_walker_in_reach(disks[other], disk, timing) { @dodged.has(other) or @others.has(other) }
    }
}

spec fn are_dodges(
  dodges: SourcedPlanes,
  disk: Disk,
  outlook: Outlook,
  others: [Int],
  disks: [Disk],
  choices: [Choice],
  timing: Timing,
) -> Bool {
  are_indexes(others, disks.size)
    and choices.size == disks.size
    and dodges.sources == others
    and dodges.planes.size == others.size
    and every at, other in others {
      identical(
        dodges.planes[at],
        dodge(disk, outlook, disks[other], choices[other].velocity, timing),
      )
    }
}

// Whether a cart can't have its wish, and isn't alone with one neighbor that keeps clear.
spec fn is_turned(
  disks: [Disk],
  walls: [Wall],
  given: [Choice],
  rank: Int,
  timing: Timing,
) -> Bool {
  opaque
  disk = disks.get(rank) else return false
  not is_free(disks, walls, given, rank, limit_speed(disk.preferred, disk.top_speed), timing)
    and (not all_keep_clear(disks, given, rank, timing)
      or every other in 0..disks.size { not has_room(disks, walls, rank, other, timing) })
}

proof fn fine_if_it_hits_nobody(
  disks: [Disk],
  walls: [Wall],
  given: [Choice],
  rank: Int,
  timing: Timing,
) {
  require 0 <= rank < disks.size, given.size == disks.size

  spec choice = given[rank]

  require follows_rules_and_names_causes(disks, walls, [], rank, choice, timing)

  claim if not disks[rank].has_right_of_way
      or hits_nobody(disks, given, rank, choice.velocity, timing) {
    follows_rules_and_names_causes(disks, walls, given, rank, choice, timing)
  }

  rules.nothing_to_dodge(disks, rank, choice, timing)
  if not disks[rank].has_right_of_way or hits_nobody(disks, given, rank, choice.velocity, timing) {
    prove has_dodged_all(disks, given, rank, choice.velocity, timing)
    prove names_its_neighbors(disks, given, rank, choice, timing)
  }
}

// A first choice that hits a walker was no free wish, and nor was it made beside just one that kept
// clear.
proof fn was_turned(disks: [Disk], walls: [Wall], given: [Choice], rank: Int, timing: Timing) {
  require 0 <= rank < disks.size, given.size == disks.size

  spec choice = given[rank]

  require follows_rules(disks, walls, [], rank, choice, timing)
  require not hits_nobody(disks, given, rank, choice.velocity, timing)

  claim is_turned(disks, walls, given, rank, timing)

  rules.nothing_to_dodge(disks, rank, choice, timing)
  disk = disks[rank]
  prove not is_free(disks, walls, given, rank, limit_speed(disk.preferred, disk.top_speed), timing)
}

proof fn dodging_keeps_the_rules(
  site: Site,
  given: [Choice],
  rank: Int,
  around: Surroundings,
  outlook: Outlook,
  near: Neighbors,
  dodges: SourcedPlanes,
  choice: Choice,
) {
  spec (disks, walls, timing) = (site.disks, site.walls, site.timing)

  require around.are_of(site, rank), is_turned(disks, walls, given, rank, timing)
  require near.are_of(disks[rank], disks, timing)
  require are_dodges(dodges, disks[rank], outlook, near.dodged, disks, given, timing)
  require is_steered(choice, around, dodges)
  require every other in near.others {
    not would_hit(disks[rank], choice.velocity, disks[other], given[other].velocity, timing)
  }

  claim if choice.is_safe or outlook is :present {
    follows_rules_and_names_causes(disks, walls, given, rank, choice, timing)
  }

  if choice.is_safe or outlook is :present {
    steering.steering_keeps_the_rules(site, rank, around, dodges, choice)
    explained_by_dodges(site, given, rank, outlook, near, dodges, choice)
    turned_choice_is_right(disks, walls, given, rank, choice, timing)
  }
}

proof fn explained_by_dodges(
  site: Site,
  given: [Choice],
  rank: Int,
  outlook: Outlook,
  near: Neighbors,
  dodges: SourcedPlanes,
  choice: Choice,
) {
  spec (disks, timing) = (site.disks, site.timing)

  require 0 <= rank < disks.size

  spec (disk, velocity) = (disks[rank], choice.velocity)

  require near.are_of(disk, disks, timing)
  require are_dodges(dodges, disk, outlook, near.dodged, disks, given, timing)
  require steering.names_neighbors_or_dodges(site, rank, dodges, choice)
  require steering.names_all_violated(choice.constrained_by, dodges, velocity)
  require every other in near.others {
    not would_hit(disk, velocity, disks[other], given[other].velocity, timing)
  }

  require if choice.is_safe { dodges.permit(velocity) } else { outlook is :present }

  claim names_its_neighbors(disks, given, rank, choice, timing)
  claim if choice.is_safe { has_dodged_all(disks, given, rank, velocity, timing) }
  claim dodges.permit(velocity) or breaks_a_dodge(disks, given, rank, choice, timing)

  prove every at, other in near.dodged {
    theirs = given[other].velocity
    identical(to_dodge(disks, given, rank, other, timing), some(theirs))
      and (not dodges.planes[at].presses_on(velocity, disk.top_speed)
        or is_against_a_dodge(disk, velocity, choice.is_safe, disks[other], theirs, timing))
      and if dodges.planes[at].permits(velocity) {
        has_dodged(disk, velocity, disks[other], theirs, timing)
      } else {
        breaks_a_dodge(disks, given, rank, choice, timing)
      }
  } by {
    one_dodge(disk, outlook, disks[other], given[other].velocity, choice, timing)
  }

  prove every other in 0..disks.size {
    if steering.presses_on(dodges, other, velocity, disk.top_speed) {
      other != rank
        and to_dodge(disks, given, rank, other, timing) is some(theirs)
        and is_against_a_dodge(disk, velocity, choice.is_safe, disks[other], theirs, timing)
    }
  }

  prove every other in 0..disks.size {
    if to_dodge(disks, given, rank, other, timing) is some(theirs) {
      (choice.constrained_by.has(other) and not choice.is_safe)
        or has_dodged(disk, velocity, disks[other], theirs, timing)
    }
  }
}

// This names the outlook that each `any` says there is.
proof fn one_dodge(
  disk: Disk,
  outlook: Outlook,
  other: Disk,
  theirs: Vector,
  choice: Choice,
  timing: Timing,
) {
  spec plane = dodge(disk, outlook, other, theirs, timing)
  claim if plane.permits(choice.velocity) {
    has_dodged(disk, choice.velocity, other, theirs, timing)
  }

  claim if plane.presses_on(choice.velocity, disk.top_speed)
      and (if choice.is_safe { plane.permits(choice.velocity) } else { outlook is :present }) {
    is_against_a_dodge(disk, choice.velocity, choice.is_safe, other, theirs, timing)
  }
}

proof fn turned_choice_is_right(
  disks: [Disk],
  walls: [Wall],
  given: [Choice],
  rank: Int,
  choice: Choice,
  timing: Timing,
) {
  require 0 <= rank < disks.size, is_turned(disks, walls, given, rank, timing)

  spec (disk, velocity) = (disks[rank], choice.velocity)
  spec meets_them = meets_all(disks, walls, rank, velocity, timing)

  require is_within(velocity, disk.top_speed), keeps_to_walls(disk, walls, velocity, timing)
  require not choice.is_safe
    or (meets_them and has_dodged_all(disks, given, rank, velocity, timing))
  require choice.is_safe or not meets_them or breaks_a_dodge(disks, given, rank, choice, timing)
  require names_its_neighbors(disks, given, rank, choice, timing)
  require names_its_walls(disk, walls, choice, timing)

  claim follows_rules_and_names_causes(disks, walls, given, rank, choice, timing)
}

// A cart's rules don't depend on the other carts' choices.
proof fn only_walkers_count(
  disks: [Disk],
  walls: [Wall],
  first: [Choice],
  final: [Choice],
  rank: Int,
  choice: Choice,
  timing: Timing,
) {
  require first.size == disks.size, final.size == disks.size
  require every other, disk in disks {
    disk.has_right_of_way or identical(final[other], first[other])
  }

  require follows_rules_and_names_causes(disks, walls, first, rank, choice, timing)
  claim follows_rules_and_names_causes(disks, walls, final, rank, choice, timing)

  same_to_dodge(disks, walls, first, final, rank, choice, timing)
}

proof fn same_to_dodge(
  disks: [Disk],
  walls: [Wall],
  a: [Choice],
  b: [Choice],
  rank: Int,
  choice: Choice,
  timing: Timing,
) {
  require every other in 0..disks.size {
    identical(to_dodge(disks, b, rank, other, timing), to_dodge(disks, a, rank, other, timing))
  }

  require follows_rules_and_names_causes(disks, walls, a, rank, choice, timing)
  claim follows_rules_and_names_causes(disks, walls, b, rank, choice, timing)

  prove every velocity: Vector {
    if hits_nobody(disks, b, rank, velocity, timing) {
      hits_nobody(disks, a, rank, velocity, timing)
    }
  }

  prove if has_dodged_all(disks, a, rank, choice.velocity, timing) {
    has_dodged_all(disks, b, rank, choice.velocity, timing)
  }

  prove if breaks_a_dodge(disks, a, rank, choice, timing) {
    breaks_a_dodge(disks, b, rank, choice, timing)
  }

  prove if all_keep_clear(disks, b, rank, timing) { all_keep_clear(disks, a, rank, timing) }
}

// Sorting the disks changes nobody's dodges.
proof fn same_dodges(
  disk_ranking: Ranking<Disk>,
  disks: [Disk],
  index: Int,
  ranked: [Choice],
  choices: [Choice],
  timing: Timing,
) {
  require 0 <= index < disks.size, ranks_choices(disk_ranking, disks, ranked, choices)

  spec rank = disk_ranking.ranks[index]
  spec (sorted, by_rank, choice) = (disk_ranking.sorted, ranked[rank], choices[index])

  require renames(choice.constrained_by, by_rank.constrained_by, disk_ranking.order)

  claim every velocity: Vector {
    if hits_nobody(disks, choices, index, velocity, timing) {
      hits_nobody(sorted, ranked, rank, velocity, timing)
    }
  }

  claim if has_dodged_all(sorted, ranked, rank, choice.velocity, timing) {
    has_dodged_all(disks, choices, index, choice.velocity, timing)
  }

  claim if breaks_a_dodge(sorted, ranked, rank, by_rank, timing) {
    breaks_a_dodge(disks, choices, index, choice, timing)
  }

  claim if all_keep_clear(disks, choices, index, timing) {
    all_keep_clear(sorted, ranked, rank, timing)
  }

  ranked_to_dodge(disk_ranking, disks, index, ranked, choices, timing)
}

proof fn ranked_to_dodge(
  disk_ranking: Ranking<Disk>,
  disks: [Disk],
  index: Int,
  ranked: [Choice],
  choices: [Choice],
  timing: Timing,
) {
  require 0 <= index < disks.size, ranks_choices(disk_ranking, disks, ranked, choices)

  spec rank = disk_ranking.ranks[index]
  claim identical(disk_ranking.sorted[rank], disks[index])
  claim every other in 0..disks.size {
    identical(
      to_dodge(disks, choices, index, other, timing),
      to_dodge(disk_ranking.sorted, ranked, rank, disk_ranking.ranks[other], timing),
    ) and identical(disks[other], disk_ranking.sorted[disk_ranking.ranks[other]])
  }

  claim every other in 0..disks.size {
    identical(
      to_dodge(disk_ranking.sorted, ranked, rank, other, timing),
      to_dodge(disks, choices, index, disk_ranking.order[other], timing),
    )
  }
}
