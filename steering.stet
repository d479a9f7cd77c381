// Turns what's asked of a disk into a choice, with its mark and its names.

part proofs/steering

import ./disks { Vector }
import ./rules { Choice, follows_rules, has_room, names_its_causes }
import ./solver { Solution, Span, solve }
import ./speed { is_within, limit_speed }
import ./surroundings { Demands, Site, SourcedPlanes, Surroundings }

// Each disk's choice before any dodging.
pub fn first_choices(site: Site) -> List<Choice> {
  proved require site.is_ready()
  claim result.size == site.disks.size
  claim every rank, choice in result {
    follows_rules(site.disks, site.walls, [], rank, choice, site.timing)
  }

  claim every rank, choice in result {
    names_its_causes(site.disks, site.walls, [], rank, choice, site.timing)
  }

  List.filled_by(site.disks.size, rank => first_choice(site, rank))
}

fn first_choice(site: Site, rank: Int) -> Choice {
  proved require site.is_ready() and 0 <= rank < site.disks.size
  claim follows_rules(site.disks, site.walls, [], rank, result, site.timing)
  claim names_its_causes(site.disks, site.walls, [], rank, result, site.timing)

  around = site.surroundings_of(rank, site.disks_near(rank))
  choice = steer(around, dodges: SourcedPlanes {})
  prove every other in 0..site.disks.size {
    if has_room(site.disks, site.walls, rank, other, site.timing) { choice.is_safe }
  } by {
    room_is_found(site, rank, other, around)
  }

  proof first_choice_keeps_the_rules(site, rank, around, choice)
  choice
}

// A cart's dodges count as further half-planes from its neighbors.
pub fn steer(around: Surroundings, dodges: SourcedPlanes) -> Choice {
  proved require around.disk.top_speed >= 0.0 and dodges.are_distinct()
  proved require around.neighbors.are_distinct() and around.walls.are_distinct()
  claim is_steered(result, around, dodges)
  claim grants_a_free_wish(result, around, dodges)

  Surroundings { disk, wish, neighbors, walls } = around
  planes = neighbors.keep_to.planes + walls.keep_to.planes + dodges.planes
  first_wall = neighbors.keep_to.planes.size
  first_dodge = first_wall + walls.keep_to.planes.size
  from_walls = Span { start: first_wall, end: first_dodge }
  Solution { velocity, limiting } = solve(planes, wish, disk.top_speed, disk.velocity, from_walls)

  var constrained_by = names_among(neighbors, limiting, 0)
  spec named = constrained_by
  if not dodges.planes.is_empty() {
    // A neighbor that asks something of a cart may have to be dodged as well.
    constrained_by = union(constrained_by, sources_among(dodges, limiting, first_dodge))
  }

  has_a_side = neighbors.same_center.is_empty() and walls.same_center.is_empty()
  choice = Choice {
    velocity,
    is_safe: has_a_side and planes.all(plane => plane.permits(velocity)),
    constrained_by,
    walls: names_among(walls, limiting, first_wall),
  }

  spec dodged = sources_among(dodges, limiting, first_dodge)
  spec solution = Solution { velocity, limiting }
  proof each_part_permits(around, dodges, planes, limit_speed(wish, disk.top_speed))
  proof each_part_permits(around, dodges, planes, velocity)
  proof part_is_explained(neighbors.keep_to, planes, 0, solution, named, disk.top_speed)
  proof part_is_explained(walls.keep_to, planes, first_wall, solution, choice.walls, disk.top_speed)
  proof part_is_explained(dodges, planes, first_dodge, solution, dodged, disk.top_speed)
  proof walls_are_kept(walls.keep_to, planes, from_walls, velocity)
  prove is_union(choice.constrained_by, named, dodged)
  proof named_for_either(choice, neighbors, named, dodges, dodged, disk.top_speed)
  choice
}

// Returns the sources of the half-planes in `limiting`. That numbers these ones from `first`, and
// may have others.
fn sources_among(part: SourcedPlanes, limiting: [Int], first: Size) -> List<Int> {
  proved require part.are_distinct() and limiting.all_distinct(at => at)
  claim names_limiting(result, part, limiting, first) and names_only(result, part, [])

  limiting.filter_map(at => if at >= first { part.sources.get(at - first) } else { none })
}

// The same, with all that a disk shares a center with.
fn names_among(demands: Demands, limiting: [Int], first: Size) -> List<Int> {
  proved require demands.are_distinct() and limiting.all_distinct(at => at)
  claim names_limiting(result, demands.keep_to, limiting, first)
  claim names_only(result, demands.keep_to, demands.same_center)

  sources_among(demands.keep_to, limiting, first) + demands.same_center
}

fn union(a: [Int], b: [Int]) -> List<Int> {
  claim is_union(result, a, b)

  var both = (a + b).sorted()
  both.dedup()
  both
}

// Whether a choice is within the top speed, keeps to the walls, and has the right mark and names.
pub spec fn is_steered(choice: Choice, around: Surroundings, dodges: SourcedPlanes) -> Bool {
  (velocity, top_speed) = (choice.velocity, around.disk.top_speed)
  is_within(velocity, top_speed)
    and choice.is_safe == all_permit(around, dodges, velocity)
    and names_the_right_neighbors(choice, around.neighbors, dodges, top_speed)
    and names_only(choice.walls, around.walls.keep_to, around.walls.same_center)
    and explains(choice.walls, around.walls.keep_to, velocity, top_speed)
    and every plane in around.walls.keep_to.planes { plane.is_kept_by(velocity) }
}

// Whether a choice is the wish and names nothing, if nothing rules that out.
pub spec fn grants_a_free_wish(
  choice: Choice,
  around: Surroundings,
  dodges: SourcedPlanes,
) -> Bool {
  wanted = limit_speed(around.wish, around.disk.top_speed)
  not all_permit(around, dodges, wanted)
    or (identical(choice.velocity, wanted)
      and choice.constrained_by.is_empty()
      and choice.walls.is_empty())
}

spec fn all_permit(around: Surroundings, dodges: SourcedPlanes, velocity: Vector) -> Bool {
  around.neighbors.permit(velocity) and around.walls.permit(velocity) and dodges.permit(velocity)
}

// Whether a choice names each disk that shares its center, or whose half-plane or dodge it
// violates, and no other unless it's up against one of those.
spec fn names_the_right_neighbors(
  choice: Choice,
  neighbors: Demands,
  dodges: SourcedPlanes,
  top_speed: F64,
) -> Bool {
  names = choice.constrained_by
  names.all_distinct(other => other)
    and (every other in neighbors.same_center { names.has(other) })
    and names_all_violated(names, neighbors.keep_to, choice.velocity)
    and names_all_violated(names, dodges, choice.velocity)
    and every other in names {
      neighbors.same_center.has(other)
        or presses_on(neighbors.keep_to, other, choice.velocity, top_speed)
        or presses_on(dodges, other, choice.velocity, top_speed)
    }
}

pub spec fn names_all_violated(names: [Int], part: SourcedPlanes, velocity: Vector) -> Bool {
  part.planes.size == part.sources.size
    and every at, source in part.sources { names.has(source) or part.planes[at].permits(velocity) }
}

// Whether a velocity violates the half-plane from a source, or is up against it.
pub spec fn presses_on(part: SourcedPlanes, source: Int, velocity: Vector, top_speed: F64) -> Bool {
  any at in 0..min(part.sources.size, part.planes.size) {
    part.sources[at] == source and part.planes[at].presses_on(velocity, top_speed)
  }
}

// Whether `names` has each violated half-plane's source, and no other source unless the velocity is
// up against its half-plane.
spec fn explains(names: [Int], part: SourcedPlanes, velocity: Vector, top_speed: F64) -> Bool {
  part.planes.size == part.sources.size and every at, source in part.sources {
    if names.has(source) {
      part.planes[at].presses_on(velocity, top_speed)
    } else {
      part.planes[at].permits(velocity)
    }
  }
}

// Whether `names` has all of `always`, nothing else but these sources, and nothing twice.
spec fn names_only(names: [Int], part: SourcedPlanes, always: [Int]) -> Bool {
  names.all_distinct(source => source)
    and (every source in always { names.has(source) })
    and every source in names { always.has(source) or part.sources.has(source) }
}

spec fn names_limiting(names: [Int], part: SourcedPlanes, limiting: [Int], first: Int) -> Bool {
  every at, source in part.sources { names.has(source) == limiting.has(first + at) }
}

spec fn is_union(both: [Int], a: [Int], b: [Int]) -> Bool {
  both.all_distinct(index => index)
    and every index: Int { both.has(index) == (a.has(index) or b.has(index)) }
}
