// Chooses a velocity for every disk. It ranks the disks and the walls, makes each disk's first
// choice, lets the carts dodge, and puts the choices back in the caller's order.

part proofs/crowd

import ./disks { Disk, Timing, Wall }
import ./dodging { final_choices }
import ./ranking { indexes_of, ranked_disks, ranked_walls }
import ./rules { Choice, follows_rules, follows_rules_and_names_causes, names_its_causes }
import ./steering { first_choices }
import ./surroundings { Site }
import ./tree { are_indexes }

pub fn choices_for(disks: [Disk], walls: [Wall], timing: Timing) -> List<Choice> {
  proved require every disk in disks { disk.top_speed >= 0.0 }
  claim result.size == disks.size
  claim every index, choice in result { follows_rules(disks, walls, result, index, choice, timing) }
  claim every index, choice in result {
    names_its_causes(disks, walls, result, index, choice, timing)
  }

  claim every choice in result {
    choice.constrained_by.is_sorted() and choice.walls.is_sorted()
  }

  // A mark depends only on the sorted lists, and on the disk's place in its own.
  claim every index, choice in result {
    choice.is_safe
      == choices_in_order(
        ranked_disks(disks).sorted,
        ranked_walls(walls).sorted,
        timing,
      )[ranked_disks(disks).ranks[index]].is_safe
  }

  (disk_ranking, wall_ranking) = (ranked_disks(disks), ranked_walls(walls))
  by_rank = choices_in_order(disk_ranking.sorted, wall_ranking.sorted, timing)
  choices = disk_ranking.ranks.map(
    rank => renumbered(by_rank[rank], disk_ranking.order, wall_ranking.order)
  )
  prove every index, choice in choices {
    follows_rules(disks, walls, choices, index, choice, timing)
      and names_its_causes(disks, walls, choices, index, choice, timing)
  } by {
    walls_are_ranked(walls, disks[index], timing)
    renumbering_keeps_the_rules(
      disk_ranking, disks, wall_ranking, walls, index, by_rank, choices, timing,
    )
  }

  choices
}

fn renumbered(choice: Choice, disk_order: [Int], wall_order: [Int]) -> Choice {
  proved require are_indexes(choice.constrained_by, disk_order.size)
    and are_indexes(disk_order, disk_order.size)
  proved require are_indexes(choice.walls, wall_order.size)
    and are_indexes(wall_order, wall_order.size)

  Choice {
    ..choice,
    constrained_by: indexes_of(choice.constrained_by, disk_order),
    walls: indexes_of(choice.walls, wall_order),
  }
}

// From here on, a disk or a wall is named by its rank.
fn choices_in_order(disks: [Disk], walls: [Wall], timing: Timing) -> List<Choice> {
  proved require every disk in disks { disk.top_speed >= 0.0 }
  claim result.size == disks.size
  claim every rank, choice in result { follows_rules(disks, walls, result, rank, choice, timing) }
  claim every rank, choice in result {
    names_its_causes(disks, walls, result, rank, choice, timing)
  }

  site = Site.of(disks, walls, timing)
  choices = first_choices(site)

  // Nobody dodges unless there are both carts and walkers.
  if disks.all(disk => disk.has_right_of_way == disks[0].has_right_of_way) {
    prove every rank, choice in choices {
      follows_rules_and_names_causes(disks, walls, choices, rank, choice, timing)
    } by {
      dodging.fine_if_it_hits_nobody(disks, walls, choices, rank, timing)
    }

    return choices
  }

  final_choices(site, choices)
}
