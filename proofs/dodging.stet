// A dodge is one more half-plane, from a walker that a cart would otherwise hit.

part of dodging

import ../rules {
  breaks_a_dodge, follows_rules, has_dodged, has_dodged_all, is_against_a_dodge,
  names_its_neighbors, to_dodge,
}

pub proof fn fine_if_it_hits_nobody(
  disks: [Disk],
  walls: [Wall],
  given: [Choice],
  rank: Int,
  timing: Timing,
) {
  require 0 <= rank < disks.size, given.size == disks.size

  spec choice = given[rank]

  require follows_rules_and_names_causes(disks, walls, [], rank, choice, timing)

  claim if not disks[rank].has_right_of_way
      or hits_nobody(disks, given, rank, choice.velocity, timing) {
    follows_rules_and_names_causes(disks, walls, given, rank, choice, timing)
  }

  rules.nothing_to_dodge(disks, rank, choice, timing)
  if not disks[rank].has_right_of_way or hits_nobody(disks, given, rank, choice.velocity, timing) {
    prove names_its_neighbors(disks, given, rank, choice, timing)
  }
}

// A first choice that hits a walker was no free wish, and nor was it made beside just one that kept
// clear.
proof fn was_turned(disks: [Disk], walls: [Wall], given: [Choice], rank: Int, timing: Timing) {
  require 0 <= rank < disks.size, given.size == disks.size

  spec choice = given[rank]

  require follows_rules(disks, walls, [], rank, choice, timing)
  require not hits_nobody(disks, given, rank, choice.velocity, timing)

  claim is_turned(disks, walls, given, rank, timing)

  rules.nothing_to_dodge(disks, rank, choice, timing)
  disk = disks[rank]
  prove not is_free(disks, walls, given, rank, limit_speed(disk.preferred, disk.top_speed), timing)
}

proof fn dodging_keeps_the_rules(
  cart: Cart,
  around: Surroundings,
  outlook: Outlook,
  near: Neighbors,
  dodges: SourcedPlanes,
  choice: Choice,
) {
  spec (site, rank) = (cart.site, cart.rank)

  require cart.is_on_site(), is_turned(site.disks, site.walls, cart.first, rank, site.timing)
  require around.are_of(site, rank), steering.is_steered(choice, around, dodges)
  require near.are_of(cart), cart.are_dodges(dodges, near.dodged, outlook)
  require every other in near.others { not cart.hits(other, choice.velocity) }

  claim if choice.is_safe or outlook is :present { cart.may_take(choice) }

  if choice.is_safe or outlook is :present {
    steering.steering_keeps_the_rules(site, rank, around, dodges, choice)
    explained_by_dodges(cart, outlook, near, dodges, choice)
  }
}

proof fn explained_by_dodges(
  cart: Cart,
  outlook: Outlook,
  near: Neighbors,
  dodges: SourcedPlanes,
  choice: Choice,
) {
  require cart.is_on_site()

  spec (site, rank, given) = (cart.site, cart.rank, cart.first)
  spec (disks, timing) = (site.disks, site.timing)
  spec (disk, velocity) = (disks[rank], choice.velocity)

  require near.are_of(cart), cart.are_dodges(dodges, near.dodged, outlook)
  require steering.names_neighbors_or_dodges(site, rank, dodges, choice)
  require steering.names_all_violated(choice.constrained_by, dodges, velocity)
  require every other in near.others { not cart.hits(other, velocity) }
  require if choice.is_safe { dodges.permit(velocity) } else { outlook is :present }

  claim names_its_neighbors(disks, given, rank, choice, timing)
  claim if choice.is_safe { has_dodged_all(disks, given, rank, velocity, timing) }
  claim dodges.permit(velocity) or breaks_a_dodge(disks, given, rank, choice, timing)

  prove every at, other in near.dodged {
    theirs = given[other].velocity
    identical(to_dodge(disks, given, rank, other, timing), some(theirs))
      and (not dodges.planes[at].presses_on(velocity, disk.top_speed)
        or is_against_a_dodge(disk, velocity, choice.is_safe, disks[other], theirs, timing))
      and if dodges.planes[at].permits(velocity) {
        has_dodged(disk, velocity, disks[other], theirs, timing)
      } else {
        breaks_a_dodge(disks, given, rank, choice, timing)
      }
  } by {
    one_dodge(disk, outlook, disks[other], given[other].velocity, choice, timing)
  }

  prove every other in 0..disks.size {
    if to_dodge(disks, given, rank, other, timing) is some(theirs) {
      (choice.constrained_by.has(other) and not choice.is_safe)
        or has_dodged(disk, velocity, disks[other], theirs, timing)
    }
  }
}

// This names the outlook that each `any` says there is.
proof fn one_dodge(
  disk: Disk,
  outlook: Outlook,
  other: Disk,
  theirs: Vector,
  choice: Choice,
  timing: Timing,
) {
  spec plane = dodge(disk, outlook, other, theirs, timing)
  claim if plane.permits(choice.velocity) {
    has_dodged(disk, choice.velocity, other, theirs, timing)
  }

  claim if plane.presses_on(choice.velocity, disk.top_speed)
      and (if choice.is_safe { plane.permits(choice.velocity) } else { outlook is :present }) {
    is_against_a_dodge(disk, choice.velocity, choice.is_safe, other, theirs, timing)
  }
}

// A cart's rules don't depend on the other carts' choices.
proof fn only_walkers_count(
  disks: [Disk],
  walls: [Wall],
  first: [Choice],
  final: [Choice],
  rank: Int,
  choice: Choice,
  timing: Timing,
) {
  require first.size == disks.size, final.size == disks.size
  require every other, disk in disks {
    disk.has_right_of_way or identical(final[other], first[other])
  }

  require follows_rules_and_names_causes(disks, walls, first, rank, choice, timing)
  claim follows_rules_and_names_causes(disks, walls, final, rank, choice, timing)

  same_to_dodge(disks, walls, first, final, rank, choice, timing)
}

proof fn same_to_dodge(
  disks: [Disk],
  walls: [Wall],
  a: [Choice],
  b: [Choice],
  rank: Int,
  choice: Choice,
  timing: Timing,
) {
  require every other in 0..disks.size {
    identical(to_dodge(disks, b, rank, other, timing), to_dodge(disks, a, rank, other, timing))
  }

  require follows_rules_and_names_causes(disks, walls, a, rank, choice, timing)
  claim follows_rules_and_names_causes(disks, walls, b, rank, choice, timing)

  prove every velocity: Vector {
    if hits_nobody(disks, b, rank, velocity, timing) {
      hits_nobody(disks, a, rank, velocity, timing)
    }
  }

  prove if has_dodged_all(disks, a, rank, choice.velocity, timing) {
    has_dodged_all(disks, b, rank, choice.velocity, timing)
  }

  prove if breaks_a_dodge(disks, a, rank, choice, timing) {
    breaks_a_dodge(disks, b, rank, choice, timing)
  }

  prove if all_keep_clear(disks, b, rank, timing) { all_keep_clear(disks, a, rank, timing) }
}
