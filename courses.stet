// Lists the pairs in a crowd that will touch if they keep their present velocities.

part proofs/courses

import ./approach { approach_of }
import ./disks { Disk }
import ./motion { are_ordinary, extent, gap_after, have_clear_motion, is_ordinary, slack }
import ./proofs/geometry { fits, near }
import ./tree { Bounds, Tree, are_indexes }

// `first` and `second` are indexes of disks, and `first` is the smaller.
pub data Collision { first: Int, second: Int, time: F64 }

// Whether a course is one that `approach_of` predicts within the horizon.
pub spec fn Collision.is_predicted(self, disks: [Disk], horizon: F64) -> Bool {
  0 <= @first < @second < disks.size
    and approach_of(disks[@first], disks[@second]).contact == @time
    and @time <= horizon
}

// Whether the courses come soonest first and then by their indexes, with no pair listed twice.
pub spec fn are_in_order(courses: [Collision]) -> Bool {
  courses.all_distinct(course => (course.first, course.second)) and every later in 0..courses.size {
    every earlier in 0..later {
      (a, b) = (courses[earlier], courses[later])
      a.time < b.time or (a.time == b.time and (a.first, a.second) <= (b.first, b.second))
    }
  }
}

pub spec fn lists(courses: [Collision], first: Int, second: Int) -> Bool {
  any course in courses { course.first == first and course.second == second }
}

pub spec fn will_touch(a: Disk, b: Disk, horizon: F64) -> Bool {
  approach_of(a, b).contact is some(time) and time <= horizon
}

// Whether the rectangles around two disks' paths overlap. Only such pairs are looked at.
pub spec fn paths_are_near(a: Disk, b: Disk, horizon: F64) -> Bool {
  path_bounds(b, horizon).overlaps(path_bounds(a, horizon))
}

pub spec fn lists_all_from(courses: [Collision], disks: [Disk], first: Int, horizon: F64) -> Bool {
  0 <= first < disks.size and every second in first + 1..disks.size {
    if will_touch(disks[first], disks[second], horizon)
        and paths_are_near(disks[first], disks[second], horizon) {
      lists(courses, first, second)
    }
  }
}

pub fn collisions_among(disks: [Disk], horizon: F64) -> List<Collision> {
  claim every course in result { course.is_predicted(disks, horizon) }
  claim every first in 0..disks.size { lists_all_from(result, disks, first, horizon) }
  claim are_in_order(result)

  paths = disks.map(disk => path_bounds(disk, horizon))
  tree = Tree.of(paths)
  var found = List<Collision>()
  for first, path in paths {
    invariant every course in found { course.first < first and course.is_predicted(disks, horizon) }
    invariant found.all_distinct(course => (course.first, course.second))
    invariant every done in 0..first { lists_all_from(found, disks, done, horizon) }

    found.append(courses_from(disks, first, tree.overlapping(path), horizon))
  }

  found.sort_by(collision => (collision.time, collision.first, collision.second))
  found
}

// Finds the courses between one disk and those in `nearby` that come after it.
fn courses_from(disks: [Disk], first: Int, nearby: [Int], horizon: F64) -> List<Collision> {
  proved require 0 <= first < disks.size and are_indexes(nearby, disks.size)
  claim every course in result {
    course.first == first and course.is_predicted(disks, horizon)
  }

  claim result.all_distinct(course => course.second)
  claim every second in nearby {
    if second > first and will_touch(disks[first], disks[second], horizon) {
      lists(result, first, second)
    }
  }

  nearby.filter_map(second => {
    if second <= first { return none }
    time = try approach_of(disks[first], disks[second]).contact
    if time <= horizon { some(Collision { first, second, time }) } else { none }
  })
}

// Encloses all that a disk covers within the horizon. It's padded, so that rounding can't hide a
// graze that `approach_of` would report.
pub fn path_bounds(disk: Disk, horizon: F64) -> Bounds {
  travel = disk.velocity * horizon
  padded = padded_radius(disk.radius, travel.length(), disk.position.length())
  Bounds.around(disk.position, padded).joined(Bounds.around(disk.position + travel, padded))
}

// The last term covers a distance whose square underflows, which `approach_of` takes for none.
fn padded_radius(radius: F64, travel: F64, from_origin: F64) -> F64 {
  radius + 1e-9 * (radius + travel) + 1e-12 * from_origin + 1e-150
}
