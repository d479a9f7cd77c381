// Chooses a velocity for every disk.
//
// The work is done on the disks in an order that depends only on their values. Sums and ties then
// come out the same, to the last bit, however the caller listed them. A disk's place in that order
// is its rank.

part proofs/crowd

import math { tau }
import vectors { vec2 }
import ./constraints { HalfPlane, constraint_from, reach_bounds }
import ./disks { Disk, Timing, Vector }
import ./motion { is_ordinary_wish }
import ./solver { solve }
import ./speed { is_within, limit_speed }
import ./tree { Tree, are_indexes }

pub data Choice {
  velocity: Vector,
  is_safe: Bool,  // Whether it meets every constraint. If not, it's the least bad velocity.
  constrained_by: List<Int>,  // The neighbors that it's up against or fails to avoid, in order.
}

// Whether a velocity for `disks[at]` meets the constraint from every other disk, near or far.
spec fn meets_all(disks: [Disk], at: Int, velocity: Vector, timing: Timing) -> Bool {
  0 <= at < disks.size and every other in 0..disks.size {
    other == at or constraint_from(disks[at], disks[other], timing).permits(velocity)
  }
}

// Whether no disk but `other` is in reach of `disks[at]`.
pub spec fn is_alone_with(disks: [Disk], at: Int, other: Int, timing: Timing) -> Bool {
  0 <= at < disks.size and at != other and every third in 0..disks.size {
    third == at
      or third == other
      or constraint_from(disks[at], disks[third], timing) is :out_of_reach
  }
}

// Whether `other` is the only neighbor of `disks[at]`, and gives it a constraint that it can meet.
spec fn has_room(disks: [Disk], at: Int, other: Int, timing: Timing) -> Bool {
  opaque
  0 <= other < disks.size
    and is_alone_with(disks, at, other, timing)
    and constraint_from(disks[at], disks[other], timing) is :keep_to(plane)
    and plane.leaves_room(disks[at].velocity, disks[at].top_speed)
    and is_ordinary_wish(disks[at].preferred, plane.offset)
}

// A choice is within its disk's top speed, is called safe just when it meets every constraint, and
// is the preferred velocity if that would do. It's safe if its disk has room beside a single
// neighbor.
pub spec fn follows_rules(disks: [Disk], at: Int, choice: Choice, timing: Timing) -> Bool {
  opaque
  Disk { preferred, top_speed, .. } = disks.get(at) else return false
  may_prefer = is_within(preferred, top_speed) and meets_all(disks, at, preferred, timing)
  is_within(choice.velocity, top_speed)
    and choice.is_safe == meets_all(disks, at, choice.velocity, timing)
    and (not may_prefer or identical(choice.velocity, preferred))
    and (choice.is_safe or every other in 0..disks.size { not has_room(disks, at, other, timing) })
}

// A choice names each other disk whose constraint it violates, and only those that it violates or
// is up against. It names none twice, and none at all if only its top speed had a say.
pub spec fn names_its_causes(disks: [Disk], at: Int, choice: Choice, timing: Timing) -> Bool {
  opaque
  disk = disks.get(at) else return false
  names = choice.constrained_by
  are_indexes(names, disks.size)
    and (names.is_empty()
      or not meets_all(disks, at, limit_speed(disk.preferred, disk.top_speed), timing))
    and every other in 0..disks.size {
      if names.has(other) {
        other != at
          and constraint_from(disk, disks[other], timing)
            .presses_on(choice.velocity, disk.top_speed)
      } else {
        other == at or constraint_from(disk, disks[other], timing).permits(choice.velocity)
      }
    }
}

pub fn choices_for(disks: [Disk], timing: Timing) -> List<Choice> {
  proved require every disk in disks { disk.top_speed >= 0.0 }
  claim result.size == disks.size
  claim every index, choice in result { follows_rules(disks, index, choice, timing) }
  claim every index, choice in result { names_its_causes(disks, index, choice, timing) }
  claim every choice in result { choice.constrained_by.is_sorted() }

  // A mark depends only on the sorted list, and on the disk's place in it.
  claim every index, choice in result {
    choice.is_safe
      == choices_in_order(Ranking.of(disks).sorted, timing)[Ranking.of(disks).ranks[index]].is_safe
  }

  Ranking { sorted, order, ranks } = Ranking.of(disks)
  by_rank = choices_in_order(sorted, timing)
  choices = ranks.map(rank => by_rank[rank].renumbered(order))
  prove every index, choice in choices {
    follows_rules(disks, index, choice, timing) and names_its_causes(disks, index, choice, timing)
  } by {
    renumbering_keeps_the_rules(
      disks,
      sorted,
      order,
      ranks,
      index,
      by_rank[ranks[index]],
      choice,
      timing,
    )
  }

  choices
}

// `order` leads from a rank to the caller's index, and `ranks` leads back.
data Ranking { sorted: List<Disk>, order: List<Int>, ranks: List<Int> }

fn Ranking.of(disks: [Disk]) -> Ranking {
  claim result.sorted.size == disks.size and result.order.size == disks.size
  claim undoes(result.ranks, result.order) and undoes(result.order, result.ranks)
  claim every rank, disk in result.sorted { identical(disk, disks[result.order[rank]]) }
  claim are_indexes(result.order, disks.size)
  claim is_permutation(result.sorted, disks)
  claim result.sorted.sorted(comes_before)

  order = disks.sorted_indexes(comes_before)
  sorted = order.map(index => disks[index])
  proof picks_each_once(disks, order, sorted)
  Ranking { sorted, ranks: inverse(order), order }
}

// Whether `back` leads from each item of `there` to its position.
spec fn undoes(back: [Int], there: [Int]) -> Bool {
  back.size == there.size and every at, item in there { 0 <= item < back.size and back[item] == at }
}

fn inverse(order: [Int]) -> List<Int> {
  proved require order.all_distinct(index => index)
  proved require every index in order { 0 <= index < order.size }
  proved require every index in 0..order.size { order.has(index) }
  claim undoes(result, order) and undoes(order, result)

  var ranks = List.filled(order.size, 0)
  for rank, index in order { ranks[index] = rank }
  ranks
}

fn Choice.renumbered(self, order: [Int]) -> Choice {
  proved require are_indexes(@constrained_by, order.size) and are_indexes(order, order.size)
  claim are_indexes(result.constrained_by, order.size) and result.constrained_by.is_sorted()
  claim result.constrained_by.size == @constrained_by.size
  claim every rank, index in order {
    result.constrained_by.has(index) == @constrained_by.has(rank)
  }

  Choice { ..self, constrained_by: @constrained_by.map(rank => order[rank]).sorted() }
}

fn comes_before(a: Disk, b: Disk) -> Bool { sort_key(a) < sort_key(b) }

// Only identical disks have the same key. Putting x first makes the work sweep across the floor, so
// that a disk's neighbors are usually still in the cache.
fn sort_key(disk: Disk) -> (u64, u64, u64, u64, u64, u64, u64, u64) {
  Disk { position, radius, velocity, preferred, top_speed } = disk
  (
    position.x.bits(),
    position.y.bits(),
    radius.bits(),
    top_speed.bits(),
    velocity.x.bits(),
    velocity.y.bits(),
    preferred.x.bits(),
    preferred.y.bits(),
  )
}

// From here on, a disk is named by its rank.
fn choices_in_order(disks: [Disk], timing: Timing) -> List<Choice> {
  proved require every disk in disks { disk.top_speed >= 0.0 }
  claim result.size == disks.size
  claim every rank, choice in result { follows_rules(disks, rank, choice, timing) }
  claim every rank, choice in result { names_its_causes(disks, rank, choice, timing) }

  reaches = Tree.of(disks.map(disk => reach_bounds(disk, timing)))
  List.filled_by(disks.size, rank => {
    nearby = reaches.overlapping(reach_bounds(disks[rank], timing))
    choice_for(disks, rank, nearby, timing)
  })
}

// What one disk has to avoid. `planes[i]` comes from the disk `sources[i]`.
data Threats {
  planes: List<HalfPlane> = [],
  sources: List<Int> = [],
  stack: List<Int> = [],  // The other disks that share its center.
}

spec fn Threats.permit(self, velocity: Vector) -> Bool {
  @stack.is_empty() and every plane in @planes { plane.permits(velocity) }
}

// Whether these are the constraints on `disks[rank]` from the disks in `nearby`, each of them once.
spec fn Threats.come_from(self, disks: [Disk], rank: Int, nearby: [Int], timing: Timing) -> Bool {
  disk = disks.get(rank) else return false
  @planes.size == @sources.size
    and are_indexes(@sources, disks.size)
    and are_indexes(@stack, disks.size)
    and (every at, other in @sources {
      constraint_from(disk, disks[other], timing) is :keep_to(plane)
        and identical(plane, @planes[at])
    })
    and every other in 0..disks.size {
      counts = other != rank and nearby.has(other)
      @sources.has(other) == (counts and constraint_from(disk, disks[other], timing) is :keep_to(_))
        and @stack.has(other)
          == (counts and constraint_from(disk, disks[other], timing) is :same_center)
    }
}

// Whether each half-plane has a source, and no disk is among the threats twice.
spec fn Threats.are_distinct(self) -> Bool {
  @planes.size == @sources.size
    and @sources.all_distinct(other => other)
    and @stack.all_distinct(other => other)
    and every other in @sources { not @stack.has(other) }
}

// Whether a choice names the whole stack and each violated half-plane's source, and nobody else
// but those that it's up against.
spec fn Threats.explain(self, choice: Choice, disk: Disk) -> Bool {
  names = choice.constrained_by
  @planes.size == @sources.size
    and names.all_distinct(other => other)
    and (names.is_empty() or not @permit(limit_speed(disk.preferred, disk.top_speed)))
    and (every other in @stack { names.has(other) })
    and (every at, other in @sources {
      if names.has(other) {
        @planes[at].presses_on(choice.velocity, disk.top_speed)
      } else {
        @planes[at].permits(choice.velocity)
      }
    })
    and every other in names { @stack.has(other) or @sources.has(other) }
}

// Returns the disks that some of the half-planes come from.
fn Threats.sources_of(self, planes: [Int]) -> List<Int> {
  proved require @sources.all_distinct(other => other) and are_indexes(planes, @sources.size)
  claim result.all_distinct(other => other) and every other in result { @sources.has(other) }
  claim every at, other in @sources { result.has(other) == planes.has(at) }

  planes.map(at => @sources[at])
}

fn choice_for(disks: [Disk], rank: Int, nearby: [Int], timing: Timing) -> Choice {
  proved require 0 <= rank < disks.size and disks[rank].top_speed >= 0.0
  proved require are_indexes(nearby, disks.size)
  proved require every other in 0..disks.size {
    nearby.has(other) or constraint_from(disks[rank], disks[other], timing) is :out_of_reach
  }

  claim follows_rules(disks, rank, result, timing)
  claim names_its_causes(disks, rank, result, timing)

  disk = disks[rank]
  threats = threats_to(disks, rank, nearby, timing)
  choice = if threats.stack.is_empty() {
    steer(disk, threats)
  } else {
    fan_out(disks, rank, threats, timing)
  }

  prove every other in 0..disks.size {
    if has_room(disks, rank, other, timing) { choice.is_safe }
  } by {
    room_is_found(disks, rank, other, nearby, threats, timing)
  }

  proof explained_by_threats(disks, rank, nearby, threats, choice, timing)
  choice
}

fn steer(disk: Disk, threats: Threats) -> Choice {
  proved require disk.top_speed >= 0.0 and threats.are_distinct() and threats.stack.is_empty()
  claim is_within(result.velocity, disk.top_speed)
  claim result.is_safe == threats.permit(result.velocity)
  claim threats.explain(result, disk)
  claim if is_within(disk.preferred, disk.top_speed) and threats.permit(disk.preferred) {
    identical(result.velocity, disk.preferred)
  }

  solution = solve(threats.planes, disk.preferred, disk.top_speed, disk.velocity)
  Choice {
    velocity: solution.velocity,
    is_safe: threats.planes.all(plane => plane.permits(solution.velocity)),
    constrained_by: threats.sources_of(solution.limiting),
  }
}

// Disks that share a center each get a direction of their own, as if they stood around a ring.
// Between identical disks, only the caller's order can say which goes where. So they're all marked,
// or the marks could depend on that order.
fn fan_out(disks: [Disk], rank: Int, threats: Threats, timing: Timing) -> Choice {
  proved require 0 <= rank < disks.size and disks[rank].top_speed >= 0.0
  proved require threats.are_distinct() and not threats.stack.is_empty()
  proved require are_indexes(threats.stack, disks.size)
  claim is_within(result.velocity, disks[rank].top_speed) and not result.is_safe
  claim threats.explain(result, disks[rank])

  disk = disks[rank]
  var widest = disk.radius
  for other in threats.stack { widest = max(widest, disks[other].radius) }
  pace = min(max(widest / timing.parting_time(), disk.preferred.length()), disk.top_speed)

  // The ring starts off the axes, so that an aisle along one can't block both of a pair.
  place = F64(threats.stack.count(other => other < rank)) / F64(threats.stack.size + 1)
  angle = 1.0 + tau * place

  // The direction is arbitrary, so it's only a wish, and gives way to the other neighbors.
  outward = vec2(angle.cos(), angle.sin()) * pace
  solution = solve(threats.planes, outward, disk.top_speed, disk.velocity)
  neighbors = threats.sources_of(solution.limiting)
  Choice { velocity: solution.velocity, is_safe: false, constrained_by: neighbors + threats.stack }
}

fn threats_to(disks: [Disk], rank: Int, nearby: [Int], timing: Timing) -> Threats {
  proved require 0 <= rank < disks.size and are_indexes(nearby, disks.size)
  claim result.come_from(disks, rank, nearby, timing)
  claim every velocity: Vector {
    result.permit(velocity) == every other in 0..disks.size {
      if nearby.has(other) and other != rank {
        constraint_from(disks[rank], disks[other], timing).permits(velocity)
      }
    }
  }

  var threats = Threats {}
  for done, other in nearby {
    invariant threats.come_from(disks, rank, nearby[..done], timing)

    if other == rank { continue }
    match constraint_from(disks[rank], disks[other], timing) {
      :out_of_reach => {}
      :same_center => threats.stack.push(other)
      :keep_to(plane) => {
        threats.planes.push(plane)
        threats.sources.push(other)
      }
    }
  }

  threats
}
