// Turns what's asked of a disk into a choice, with its mark and its names.

part proofs/steering

import ./constraints { HalfPlane, constraint_from, reach_bounds }
import ./disks { Disk, Timing, Vector, Wall }
import ./rules {
  Choice, follows_rules, has_room, is_alone_with, is_far_from, keeps_to_walls, meets_neighbors,
  meets_walls, names_its_causes, names_its_neighbors, names_its_walls,
}
import ./solver { Solution, Span, solve }
import ./speed { is_within, limit_speed }
import ./surroundings { Site, Threats, barriers_to, finds_walls, threats_to, wish_of }
import ./tree { are_indexes }
import ./wall_constraints { constraint_from_wall, wall_reach_bounds }

// Each disk's choice before any dodging.
pub fn first_choices(disks: [Disk], walls: [Wall], site: Site, timing: Timing) -> List<Choice> {
  proved require every disk in disks { disk.top_speed >= 0.0 }
  proved require site.finds_all(disks, walls, timing)
  claim result.size == disks.size
  claim every rank, choice in result { follows_rules(disks, walls, [], rank, choice, timing) }
  claim every rank, choice in result { names_its_causes(disks, walls, [], rank, choice, timing) }

  List.filled_by(disks.size, rank => {
    nearby = site.disk_tree.overlapping(reach_bounds(disks[rank], timing))
    near_walls = site.wall_tree.overlapping(wall_reach_bounds(disks[rank], timing))
    choice_for(disks, walls, rank, nearby, near_walls, timing)
  })
}

fn choice_for(
  disks: [Disk],
  walls: [Wall],
  rank: Int,
  nearby: [Int],
  near_walls: [Int],
  timing: Timing,
) -> Choice {
  proved require 0 <= rank < disks.size and disks[rank].top_speed >= 0.0
  proved require are_indexes(nearby, disks.size) and are_indexes(near_walls, walls.size)
  proved require every other in 0..disks.size {
    nearby.has(other) or constraint_from(disks[rank], disks[other], timing) is :out_of_reach
  }

  proved require finds_walls(near_walls, disks[rank], walls, timing)
  claim follows_rules(disks, walls, [], rank, result, timing)
  claim names_its_causes(disks, walls, [], rank, result, timing)

  disk = disks[rank]
  threats = threats_to(disks, rank, nearby, timing)
  barriers = barriers_to(disk, walls, near_walls, timing)
  (choice, _) =
    steer(disk, wish_of(disks, rank, threats.stack, timing), threats, barriers, Threats {})
  proof barriers_stand_for_walls(disk, walls, near_walls, barriers, choice.velocity, timing)
  proof barriers_stand_for_walls(
    disk,
    walls,
    near_walls,
    barriers,
    limit_speed(disk.preferred, disk.top_speed),
    timing,
  )
  prove every velocity: Vector {
    threats.permit(velocity) == meets_neighbors(disks, rank, velocity, timing)
  }

  prove every other in 0..disks.size {
    if has_room(disks, walls, rank, other, timing) { choice.is_safe }
  } by {
    room_is_found(disks, walls, rank, other, nearby, near_walls, threats, barriers, timing)
  }

  proof explained_by_threats(disks, rank, nearby, threats, choice, timing)
  proof explained_by_barriers(disk, walls, near_walls, barriers, choice, timing)
  choice
}

// Returns a choice, and the dodges' sources that it has to name as well.
pub fn steer(
  disk: Disk,
  wish: Vector,
  threats: Threats,
  barriers: Threats,
  dodges: Threats,
) -> (Choice, List<Int>) {
  proved require disk.top_speed >= 0.0
  proved require threats.are_distinct() and barriers.are_distinct() and dodges.are_distinct()
  proved require dodges.stack.is_empty()
  claim is_steered(disk, result.0, threats, barriers, dodges, result.1)

  spec wanted = limit_speed(wish, disk.top_speed)
  claim if threats.permit(wanted) and barriers.permit(wanted) and dodges.permit(wanted) {
    identical(result.0.velocity, wanted)
      and result.0.constrained_by.is_empty()
      and result.0.walls.is_empty()
  }

  planes = threats.planes + barriers.planes + dodges.planes
  (first_wall, first_dodge) = (threats.planes.size, threats.planes.size + barriers.planes.size)
  Solution { velocity, limiting } =
    solve(planes, wish, disk.top_speed, disk.velocity, Span { start: first_wall, end: first_dodge })
  has_a_side = threats.stack.is_empty() and barriers.stack.is_empty()
  choice = Choice {
    velocity,
    is_safe: has_a_side and planes.all(plane => plane.permits(velocity)),
    constrained_by: threats.names(limiting, 0),
    walls: barriers.names(limiting, first_wall),
  }

  dodged = dodges.names(limiting, first_dodge)
  proof each_part_permits(threats, barriers, dodges, planes, wanted)
  proof each_part_permits(threats, barriers, dodges, planes, velocity)
  proof part_is_explained(
    threats,
    planes,
    0,
    limiting,
    choice.constrained_by,
    velocity,
    disk.top_speed,
  )
  proof part_is_explained(
    barriers, planes, first_wall, limiting, choice.walls, velocity, disk.top_speed,
  )
  proof part_is_explained(dodges, planes, first_dodge, limiting, dodged, velocity, disk.top_speed)
  (choice, dodged)
}

// Whether a choice is within the top speed, keeps to the walls, and has the right mark and names.
pub spec fn is_steered(
  disk: Disk,
  choice: Choice,
  threats: Threats,
  barriers: Threats,
  dodges: Threats,
  dodged: [Int],
) -> Bool {
  velocity = choice.velocity
  is_within(velocity, disk.top_speed)
    and choice.is_safe
      == (threats.permit(velocity) and barriers.permit(velocity) and dodges.permit(velocity))
    and threats.explain(choice.constrained_by, velocity, disk.top_speed)
    and barriers.explain(choice.walls, velocity, disk.top_speed)
    and dodges.explain(dodged, velocity, disk.top_speed)
    and every plane in barriers.planes { plane.is_kept_by(velocity) }
}
