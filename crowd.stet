// Chooses a velocity for every disk. It ranks the disks and the walls, makes each disk's first
// choice, lets the carts dodge, and puts the choices back in the caller's order.

part dodging, proofs/crowd, proofs/dodging

import math { tau }
import vectors { vec2 }
import ./constraints {
  Constraint, HalfPlane, Outlook, constraint_from, dodge, has_dodged, is_against_a_dodge,
  is_walker_in_reach, reach_bounds, would_hit,
}
import ./disks { Disk, Timing, Vector, Wall }
import ./ranking { Ranking, indexes_of, ranked_disks, ranked_walls, renames, undoes }
import ./rules {
  Choice, all_keep_clear, breaks_a_dodge, follows_rules, follows_rules_and_names_causes,
  has_dodged_all, has_room, hits_nobody, is_alone_with, is_far_from, is_free, keeps_to_walls,
  meets_all, meets_neighbors, meets_walls, names_its_causes, names_its_neighbors, names_its_walls,
  to_dodge,
}
import ./sight { wall_bounds, with_ends_in_order }
import ./solver { Solution, Span, solve }
import ./speed { is_within, limit_speed }
import ./tree { Bounds, Tree, are_indexes }
import ./wall_constraints { constraint_from_wall, wall_reach_bounds }

pub fn choices_for(disks: [Disk], walls: [Wall], timing: Timing) -> List<Choice> {
  proved require every disk in disks { disk.top_speed >= 0.0 }
  claim result.size == disks.size
  claim every index, choice in result { follows_rules(disks, walls, result, index, choice, timing) }
  claim every index, choice in result {
    names_its_causes(disks, walls, result, index, choice, timing)
  }

  claim every choice in result {
    choice.constrained_by.is_sorted() and choice.walls.is_sorted()
  }

  // A mark depends only on the sorted lists, and on the disk's place in its own.
  claim every index, choice in result {
    choice.is_safe
      == choices_in_order(
        ranked_disks(disks).sorted,
        ranked_walls(walls).sorted,
        timing,
      )[ranked_disks(disks).ranks[index]].is_safe
  }

  (disk_ranking, wall_ranking) = (ranked_disks(disks), ranked_walls(walls))
  by_rank = choices_in_order(disk_ranking.sorted, wall_ranking.sorted, timing)
  choices = disk_ranking.ranks.map(
    rank => renumbered(by_rank[rank], disk_ranking.order, wall_ranking.order)
  )
  prove every index, choice in choices {
    follows_rules(disks, walls, choices, index, choice, timing)
      and names_its_causes(disks, walls, choices, index, choice, timing)
  } by {
    walls_are_ranked(walls, disks[index], timing)
    renumbering_keeps_the_rules(
      disk_ranking, disks, wall_ranking, walls, index, by_rank, choices, timing,
    )
  }

  choices
}

fn renumbered(choice: Choice, disk_order: [Int], wall_order: [Int]) -> Choice {
  proved require are_indexes(choice.constrained_by, disk_order.size)
    and are_indexes(disk_order, disk_order.size)
  proved require are_indexes(choice.walls, wall_order.size)
    and are_indexes(wall_order, wall_order.size)

  Choice {
    ..choice,
    constrained_by: indexes_of(choice.constrained_by, disk_order),
    walls: indexes_of(choice.walls, wall_order),
  }
}

// From here on, a disk or a wall is named by its rank.
fn choices_in_order(disks: [Disk], walls: [Wall], timing: Timing) -> List<Choice> {
  proved require every disk in disks { disk.top_speed >= 0.0 }
  claim result.size == disks.size
  claim every rank, choice in result { follows_rules(disks, walls, result, rank, choice, timing) }
  claim every rank, choice in result {
    names_its_causes(disks, walls, result, rank, choice, timing)
  }

  site = Site.of(disks, walls, timing)
  choices = first_choices(disks, walls, site, timing)
  if disks.all(disk => disk.has_right_of_way == disks[0].has_right_of_way) {
    prove every rank, choice in choices {
      follows_rules_and_names_causes(disks, walls, choices, rank, choice, timing)
    } by {
      fine_if_it_hits_nobody(disks, walls, choices, rank, timing)
    }

    return choices
  }

  with_dodges(disks, walls, choices, site, timing)
}

// The trees that find the disks and the walls in a disk's reach.
data Site { disk_tree: Tree, wall_tree: Tree }

spec fn Site.finds_all(self, disks: [Disk], walls: [Wall], timing: Timing) -> Bool {
  @disk_tree.is_numbered(disks.size) and @wall_tree.is_numbered(walls.size) and every area: Bounds {
    (every rank, disk in disks {
      if reach_bounds(disk, timing).overlaps(area) { @disk_tree.leads_to(area, rank) }
    })
      and every rank, wall in walls {
        if wall_bounds(with_ends_in_order(wall)).overlaps(area) { @wall_tree.leads_to(area, rank) }
      }
  }
}

fn Site.of(disks: [Disk], walls: [Wall], timing: Timing) -> Site {
  claim result.finds_all(disks, walls, timing)

  Site {
    disk_tree: Tree.of(disks.map(disk => reach_bounds(disk, timing))),
    wall_tree: Tree.of(walls.map(wall => wall_bounds(with_ends_in_order(wall)))),
  }
}

// Each disk's choice before any dodging.
fn first_choices(disks: [Disk], walls: [Wall], site: Site, timing: Timing) -> List<Choice> {
  proved require every disk in disks { disk.top_speed >= 0.0 }
  proved require site.finds_all(disks, walls, timing)
  claim result.size == disks.size
  claim every rank, choice in result { follows_rules(disks, walls, [], rank, choice, timing) }
  claim every rank, choice in result { names_its_causes(disks, walls, [], rank, choice, timing) }

  List.filled_by(disks.size, rank => {
    nearby = site.disk_tree.overlapping(reach_bounds(disks[rank], timing))
    near_walls = site.wall_tree.overlapping(wall_reach_bounds(disks[rank], timing))
    choice_for(disks, walls, rank, nearby, near_walls, timing)
  })
}

// The neighbors, or the walls, that one disk has to avoid. `planes[i]` comes from `sources[i]`.
data Threats {
  planes: List<HalfPlane> = [],
  sources: List<Int> = [],
  stack: List<Int> = [],  // The other disks that share its center, or the walls that it's on.
}

spec fn Threats.permit(self, velocity: Vector) -> Bool {
  @stack.is_empty() and every plane in @planes { plane.permits(velocity) }
}

// Whether these are the constraints on `disks[rank]` from the disks in `nearby`, each of them once.
spec fn Threats.come_from(self, disks: [Disk], rank: Int, nearby: [Int], timing: Timing) -> Bool {
  disk = disks.get(rank) else return false
  @planes.size == @sources.size
    and are_indexes(@sources, disks.size)
    and are_indexes(@stack, disks.size)
    and (every at, other in @sources {
      constraint_from(disk, disks[other], timing) is :keep_to(plane)
        and identical(plane, @planes[at])
    })
    and every other in 0..disks.size {
      counts = other != rank and nearby.has(other)
      @sources.has(other) == (counts and constraint_from(disk, disks[other], timing) is :keep_to(_))
        and @stack.has(other)
          == (counts and constraint_from(disk, disks[other], timing) is :same_center)
    }
}

// The same for the walls in `nearby`.
spec fn Threats.come_from_walls(
  self,
  disk: Disk,
  walls: [Wall],
  nearby: [Int],
  timing: Timing,
) -> Bool {
  @planes.size == @sources.size
    and are_indexes(@sources, walls.size)
    and are_indexes(@stack, walls.size)
    and (every at, index in @sources {
      constraint_from_wall(disk, walls[index], timing) is :keep_to(plane)
        and identical(plane, @planes[at])
    })
    and every index in 0..walls.size {
      constraint = constraint_from_wall(disk, walls[index], timing)
      @sources.has(index) == (nearby.has(index) and constraint is :keep_to(_))
        and @stack.has(index) == (nearby.has(index) and constraint is :same_center)
    }
}

// Whether each half-plane has a source, and nothing is among the threats twice.
spec fn Threats.are_distinct(self) -> Bool {
  @planes.size == @sources.size
    and @sources.all_distinct(other => other)
    and @stack.all_distinct(other => other)
    and every other in @sources { not @stack.has(other) }
}

// Whether `names` has the whole stack and each violated half-plane's source, and nothing else but
// those that the velocity is up against.
spec fn Threats.explain(self, names: [Int], velocity: Vector, top_speed: F64) -> Bool {
  @planes.size == @sources.size
    and names.all_distinct(other => other)
    and (every other in @stack { names.has(other) })
    and (every at, other in @sources {
      if names.has(other) {
        @planes[at].presses_on(velocity, top_speed)
      } else {
        @planes[at].permits(velocity)
      }
    })
    and every other in names { @stack.has(other) or @sources.has(other) }
}

// Returns the stack, and the sources of the half-planes in `limiting`. That numbers these ones from
// `first`, and may have others.
fn Threats.names(self, limiting: [Int], first: Size) -> List<Int> {
  proved require @are_distinct() and limiting.all_distinct(at => at)
  claim @are_named(result, limiting, first)

  limiting.filter_map(at => if at >= first { @sources.get(at - first) } else { none }) + @stack
}

spec fn Threats.are_named(self, names: [Int], limiting: [Int], first: Int) -> Bool {
  names.all_distinct(other => other)
    and (every other in names { @stack.has(other) or @sources.has(other) })
    and (every other in @stack { names.has(other) })
    and every at, other in @sources { names.has(other) == limiting.has(first + at) }
}

// Whether `nearby` has every disk that constrains `disks[rank]`, or gives way to it.
spec fn finds_disks(nearby: [Int], disks: [Disk], rank: Int, timing: Timing) -> Bool {
  0 <= rank < disks.size and every other in 0..disks.size {
    nearby.has(other)
      or (constraint_from(disks[rank], disks[other], timing) is :out_of_reach
        and not is_walker_in_reach(disks[other], disks[rank], timing))
  }
}

// Whether `nearby` has every wall that's in a disk's reach.
spec fn finds_walls(nearby: [Int], disk: Disk, walls: [Wall], timing: Timing) -> Bool {
  every index, wall in walls {
    nearby.has(index) or constraint_from_wall(disk, wall, timing) is :out_of_reach
  }
}

fn choice_for(
  disks: [Disk],
  walls: [Wall],
  rank: Int,
  nearby: [Int],
  near_walls: [Int],
  timing: Timing,
) -> Choice {
  proved require 0 <= rank < disks.size and disks[rank].top_speed >= 0.0
  proved require are_indexes(nearby, disks.size) and are_indexes(near_walls, walls.size)
  proved require every other in 0..disks.size {
    nearby.has(other) or constraint_from(disks[rank], disks[other], timing) is :out_of_reach
  }

  proved require finds_walls(near_walls, disks[rank], walls, timing)
  claim follows_rules(disks, walls, [], rank, result, timing)
  claim names_its_causes(disks, walls, [], rank, result, timing)

  disk = disks[rank]
  threats = threats_to(disks, rank, nearby, timing)
  barriers = barriers_to(disk, walls, near_walls, timing)
  (choice, _) =
    steer(disk, wish_of(disks, rank, threats.stack, timing), threats, barriers, Threats {})
  proof barriers_stand_for_walls(disk, walls, near_walls, barriers, choice.velocity, timing)
  proof barriers_stand_for_walls(
    disk,
    walls,
    near_walls,
    barriers,
    limit_speed(disk.preferred, disk.top_speed),
    timing,
  )
  prove every velocity: Vector {
    threats.permit(velocity) == meets_neighbors(disks, rank, velocity, timing)
  }

  prove every other in 0..disks.size {
    if has_room(disks, walls, rank, other, timing) { choice.is_safe }
  } by {
    room_is_found(disks, walls, rank, other, nearby, near_walls, threats, barriers, timing)
  }

  proof explained_by_threats(disks, rank, nearby, threats, choice, timing)
  proof explained_by_barriers(disk, walls, near_walls, barriers, choice, timing)
  choice
}

// Returns a choice, and the dodges' sources that it has to name as well.
fn steer(
  disk: Disk,
  wish: Vector,
  threats: Threats,
  barriers: Threats,
  dodges: Threats,
) -> (Choice, List<Int>) {
  proved require disk.top_speed >= 0.0
  proved require threats.are_distinct() and barriers.are_distinct() and dodges.are_distinct()
  proved require dodges.stack.is_empty()
  claim is_steered(disk, result.0, threats, barriers, dodges, result.1)

  spec wanted = limit_speed(wish, disk.top_speed)
  claim if threats.permit(wanted) and barriers.permit(wanted) and dodges.permit(wanted) {
    identical(result.0.velocity, wanted)
      and result.0.constrained_by.is_empty()
      and result.0.walls.is_empty()
  }

  planes = threats.planes + barriers.planes + dodges.planes
  (first_wall, first_dodge) = (threats.planes.size, threats.planes.size + barriers.planes.size)
  Solution { velocity, limiting } =
    solve(planes, wish, disk.top_speed, disk.velocity, Span { start: first_wall, end: first_dodge })
  has_a_side = threats.stack.is_empty() and barriers.stack.is_empty()
  choice = Choice {
    velocity,
    is_safe: has_a_side and planes.all(plane => plane.permits(velocity)),
    constrained_by: threats.names(limiting, 0),
    walls: barriers.names(limiting, first_wall),
  }

  dodged = dodges.names(limiting, first_dodge)
  proof each_part_permits(threats, barriers, dodges, planes, wanted)
  proof each_part_permits(threats, barriers, dodges, planes, velocity)
  proof part_is_explained(
    threats,
    planes,
    0,
    limiting,
    choice.constrained_by,
    velocity,
    disk.top_speed,
  )
  proof part_is_explained(
    barriers, planes, first_wall, limiting, choice.walls, velocity, disk.top_speed,
  )
  proof part_is_explained(dodges, planes, first_dodge, limiting, dodged, velocity, disk.top_speed)
  (choice, dodged)
}

// Whether a choice is within the top speed, keeps to the walls, and has the right mark and names.
spec fn is_steered(
  disk: Disk,
  choice: Choice,
  threats: Threats,
  barriers: Threats,
  dodges: Threats,
  dodged: [Int],
) -> Bool {
  velocity = choice.velocity
  is_within(velocity, disk.top_speed)
    and choice.is_safe
      == (threats.permit(velocity) and barriers.permit(velocity) and dodges.permit(velocity))
    and threats.explain(choice.constrained_by, velocity, disk.top_speed)
    and barriers.explain(choice.walls, velocity, disk.top_speed)
    and dodges.explain(dodged, velocity, disk.top_speed)
    and every plane in barriers.planes { plane.is_kept_by(velocity) }
}

fn wish_of(disks: [Disk], rank: Int, stack: [Int], timing: Timing) -> Vector {
  proved require 0 <= rank < disks.size and are_indexes(stack, disks.size)

  if stack.is_empty() { disks[rank].preferred } else { way_out(disks, rank, stack, timing) }
}

// Disks that share a center each get a direction of their own, as if they stood around a ring.
// Between identical disks, only the caller's order can say which goes where. So they're all marked,
// or the marks could depend on that order. The direction is arbitrary, so it's only a wish, and
// gives way to the other neighbors and the walls.
fn way_out(disks: [Disk], rank: Int, stack: [Int], timing: Timing) -> Vector {
  proved require 0 <= rank < disks.size and are_indexes(stack, disks.size)

  disk = disks[rank]
  var widest = disk.radius
  for other in stack { widest = max(widest, disks[other].radius) }
  pace = min(max(widest / timing.parting_time(), disk.preferred.length()), disk.top_speed)

  // The ring starts off the axes, so that an aisle along one can't block both of a pair.
  place = F64(stack.count(other => other < rank)) / F64(stack.size + 1)
  angle = 1.0 + tau * place
  vec2(angle.cos(), angle.sin()) * pace
}

fn threats_to(disks: [Disk], rank: Int, nearby: [Int], timing: Timing) -> Threats {
  proved require 0 <= rank < disks.size and are_indexes(nearby, disks.size)
  claim result.come_from(disks, rank, nearby, timing)
  claim every velocity: Vector {
    result.permit(velocity) == every other in 0..disks.size {
      if nearby.has(other) and other != rank {
        constraint_from(disks[rank], disks[other], timing).permits(velocity)
      }
    }
  }

  // The disk itself is among those nearby, and often it's the only one.
  var threats = Threats {}
  if nearby.size > 1 {
    threats.planes.reserve(nearby.size)
    threats.sources.reserve(nearby.size)
  }

  for done, other in nearby {
    invariant threats.come_from(disks, rank, nearby[..done], timing)

    if other != rank {
      threats.add(other, constraint_from(disks[rank], disks[other], timing))
    }
  }

  threats
}

fn barriers_to(disk: Disk, walls: [Wall], nearby: [Int], timing: Timing) -> Threats {
  proved require are_indexes(nearby, walls.size)
  claim result.come_from_walls(disk, walls, nearby, timing)

  var barriers = Threats {}
  for done, index in nearby {
    invariant barriers.come_from_walls(disk, walls, nearby[..done], timing)

    barriers.add(index, constraint_from_wall(disk, walls[index], timing))
  }

  barriers
}

inline fn Threats.add(edit self, source: Int, constraint: Constraint) {
  match constraint {
    :out_of_reach => {}
    :same_center => @stack.push(source)
    :keep_to(plane) => {
      @planes.push(plane)
      @sources.push(source)
    }
  }
}
