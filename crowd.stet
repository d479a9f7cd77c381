// Chooses a velocity for every disk.

import math { tau }
import vectors { vec2 }
import ./constraints { HalfPlane, constraint_from, reach_bounds }
import ./disks { Disk, Timing, Vector }
import ./solver { solve }
import ./tree { Tree }

pub data Choice {
  velocity: Vector,
  is_safe: Bool,  // Whether it meets every constraint. If not, it's the least bad velocity.
  constrained_by: List<Int>,  // The neighbors that it's up against or fails to avoid, in order.
}

// The disks in an order that depends only on their values. Sums and ties then come out the same, to
// the last bit, however the caller listed them. A disk's place in this order is its rank.
type Crowd { disks: List<Disk>, timing: Timing, reaches: Tree }

fn Crowd.of(take disks: List<Disk>, timing: Timing) -> Crowd {
  reaches = Tree.of(disks.map(disk => reach_bounds(disk, timing)))
  Crowd { disks, timing, reaches }
}

// What one disk has to avoid. `planes[i]` comes from the disk whose rank is `sources[i]`.
data Threats {
  planes: List<HalfPlane> = [],
  sources: List<Int> = [],
  stack: List<Int> = [],  // The ranks of the disks that share its center, including itself.
}

pub fn choices_for(disks: [Disk], timing: Timing) -> List<Choice> {
  order = disks.sorted_indexes(comes_before)
  crowd = Crowd.of(order.map(index => disks[index]), timing)

  // Going by rank sweeps across the floor, so a disk's neighbors are usually still in the cache.
  unset = Choice { velocity: vec2(0.0, 0.0), is_safe: false, constrained_by: [] }
  var choices = List.filled(disks.size, unset)
  for rank, index in order {
    choices[index] = crowd.choice_for(crowd.disks[rank], index, order)
  }

  choices
}

fn comes_before(a: Disk, b: Disk) -> Bool { sort_key(a) < sort_key(b) }

// Only identical disks have the same key.
fn sort_key(disk: Disk) -> (u64, u64, u64, u64, u64, u64, u64, u64) {
  Disk { position, radius, velocity, preferred, top_speed } = disk
  (
    position.x.bits(),
    position.y.bits(),
    radius.bits(),
    top_speed.bits(),
    velocity.x.bits(),
    velocity.y.bits(),
    preferred.x.bits(),
    preferred.y.bits(),
  )
}

// `index` is the caller's index for the disk, and `order` has the caller's index for each rank.
fn Crowd.choice_for(self, disk: Disk, index: Int, order: [Int]) -> Choice {
  threats = @threats_to(disk)
  if threats.stack.size > 1 { return @fan_out(disk, threats, index, order) }

  solution = solve(threats.planes, disk.preferred, disk.top_speed)
  Choice {
    velocity: solution.velocity,
    is_safe: threats.planes.all(plane => plane.permits(solution.velocity)),
    constrained_by: solution.limiting.map(at => order[threats.sources[at]]).sorted(),
  }
}

// Disks that share a center each get a direction of their own, as if they stood around a ring.
// Between identical disks, only the caller's order can say which goes where. So they're all marked,
// or the marks could depend on that order.
fn Crowd.fan_out(self, disk: Disk, threats: Threats, index: Int, order: [Int]) -> Choice {
  stack = threats.stack.map(rank => order[rank])
  turn = stack.find(index) else panic("a disk shares its own center")
  angle = tau * F64(turn) / F64(stack.size)
  outward = HalfPlane {
    normal: vec2(angle.cos(), angle.sin()),
    offset: disk.radius / @timing.parting_time(),
  }

  solution = solve(threats.planes + [outward], disk.preferred, disk.top_speed)
  neighbors = solution.limiting.filter_map(at => order[try threats.sources.get(at)])
  Choice {
    velocity: solution.velocity,
    is_safe: false,
    constrained_by: (neighbors + stack.filter(other => other != index)).sorted(),
  }
}

fn Crowd.threats_to(self, disk: Disk) -> Threats {
  var threats = Threats {}
  for rank in @reaches.overlapping(reach_bounds(disk, @timing)) {
    match constraint_from(disk, @disks[rank], @timing) {
      :out_of_reach => {}
      :same_center => threats.stack.push(rank)
      :keep_to(plane) => {
        threats.planes.push(plane)
        threats.sources.push(rank)
      }
    }
  }

  threats
}
