// Chooses a velocity for every disk.
//
// The work is done on the disks in an order that depends only on their values. Sums and ties then
// come out the same, to the last bit, however the caller listed them. A disk's place in that order
// is its rank.

import math { tau }
import vectors { vec2 }
import ./constraints { HalfPlane, constraint_from, reach_bounds }
import ./disks { Disk, Timing, Vector }
import ./solver { solve }
import ./tree { Tree }

pub data Choice {
  velocity: Vector,
  is_safe: Bool,  // Whether it meets every constraint. If not, it's the least bad velocity.
  constrained_by: List<Int>,  // The neighbors that it's up against or fails to avoid, in order.
}

pub fn choices_for(disks: [Disk], timing: Timing) -> List<Choice> {
  order = disks.sorted_indexes(comes_before)
  by_rank = choices_in_order(order.map(index => disks[index]), timing)

  var ranks = List.filled(disks.size, 0)
  for rank, index in order { ranks[index] = rank }
  ranks.map(rank => by_rank[rank].renumbered(order))
}

fn Choice.renumbered(self, order: [Int]) -> Choice {
  Choice { ..self, constrained_by: @constrained_by.map(rank => order[rank]).sorted() }
}

fn comes_before(a: Disk, b: Disk) -> Bool { sort_key(a) < sort_key(b) }

// Only identical disks have the same key. Putting x first makes the work sweep across the floor, so
// that a disk's neighbors are usually still in the cache.
fn sort_key(disk: Disk) -> (u64, u64, u64, u64, u64, u64, u64, u64) {
  Disk { position, radius, velocity, preferred, top_speed } = disk
  (
    position.x.bits(),
    position.y.bits(),
    radius.bits(),
    top_speed.bits(),
    velocity.x.bits(),
    velocity.y.bits(),
    preferred.x.bits(),
    preferred.y.bits(),
  )
}

// From here on, a disk is named by its rank.
fn choices_in_order(disks: [Disk], timing: Timing) -> List<Choice> {
  reaches = Tree.of(disks.map(disk => reach_bounds(disk, timing)))
  List.filled_by(disks.size, rank => {
    nearby = reaches.overlapping(reach_bounds(disks[rank], timing))
    choice_for(disks, rank, nearby, timing)
  })
}

// What one disk has to avoid. `planes[i]` comes from the disk `sources[i]`.
data Threats {
  planes: List<HalfPlane> = [],
  sources: List<Int> = [],
  stack: List<Int> = [],  // The other disks that share its center.
}

fn choice_for(disks: [Disk], rank: Int, nearby: [Int], timing: Timing) -> Choice {
  disk = disks[rank]
  threats = threats_to(disks, rank, nearby, timing)
  if not threats.stack.is_empty() { return fan_out(disk, rank, threats, timing) }

  solution = solve(threats.planes, disk.preferred, disk.top_speed)
  Choice {
    velocity: solution.velocity,
    is_safe: threats.planes.all(plane => plane.permits(solution.velocity)),
    constrained_by: solution.limiting.map(at => threats.sources[at]),
  }
}

// Disks that share a center each get a direction of their own, as if they stood around a ring.
// Between identical disks, only the caller's order can say which goes where. So they're all marked,
// or the marks could depend on that order.
fn fan_out(disk: Disk, rank: Int, threats: Threats, timing: Timing) -> Choice {
  angle = tau * F64(threats.stack.count(other => other < rank)) / F64(threats.stack.size + 1)
  outward = HalfPlane {
    normal: vec2(angle.cos(), angle.sin()),
    offset: disk.radius / timing.parting_time(),
  }

  solution = solve(threats.planes + [outward], disk.preferred, disk.top_speed)
  neighbors = solution.limiting.filter_map(at => try threats.sources.get(at))
  Choice { velocity: solution.velocity, is_safe: false, constrained_by: neighbors + threats.stack }
}

fn threats_to(disks: [Disk], rank: Int, nearby: [Int], timing: Timing) -> Threats {
  var threats = Threats {}
  for other in nearby {
    if other == rank { continue }
    match constraint_from(disks[rank], disks[other], timing) {
      :out_of_reach => {}
      :same_center => threats.stack.push(other)
      :keep_to(plane) => {
        threats.planes.push(plane)
        threats.sources.push(other)
      }
    }
  }

  threats
}
