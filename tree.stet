// Finds which of many rectangles overlap a given one, without looking at them all.

import vectors { vec2 }
import ./disks { Vector }

pub data Bounds { low: Vector, high: Vector }

pub fn Bounds.around(center: Vector, radius: F64) -> Bounds {
  Bounds { low: center - vec2(radius, radius), high: center + vec2(radius, radius) }
}

pub fn Bounds.overlaps(self, other: Bounds) -> Bool {
  (@low.x <= other.high.x)
    & (other.low.x <= @high.x)
    & (@low.y <= other.high.y)
    & (other.low.y <= @high.y)
}

pub fn Bounds.joined(self, other: Bounds) -> Bounds {
  Bounds { low: @low.min(other.low), high: @high.max(other.high) }
}

data Entry { bounds: Bounds, index: Int }

// Each node's bounds enclose all of the entries under it.
pub type Tree { bounds: Bounds, below: Below }
type Below = leaf(List<Entry>) | fork(Tree, Tree)

const leaf_size = 16

pub fn Tree.of(all: [Bounds]) -> Tree {
  build(List.filled_by(all.size, index => Entry { bounds: all[index], index }))
}

// allow(deep-input): it splits the entries into equal halves, however they're placed.
fn build(take entries: List<Entry>) -> Tree {
  claim terminates

  if entries.size <= leaf_size {
    return Tree { bounds: enclosing(entries, entry => entry.bounds), below: :leaf(entries) }
  }

  centers = enclosing(entries, entry => Bounds.around(entry.center(), 0.0))
  is_wide = centers.high.x - centers.low.x >= centers.high.y - centers.low.y
  entries.sort_by(entry => if is_wide { entry.center().x } else { entry.center().y })
  second = build(entries.split_off(entries.size / 2))
  first = build(entries)
  Tree { bounds: first.bounds.joined(second.bounds), below: :fork(first, second) }
}

fn Entry.center(self) -> Vector { (@bounds.low + @bounds.high) / 2.0 }

fn enclosing(entries: [Entry], bounds_of: fn(Entry) -> Bounds) -> Bounds {
  far = vec2(F64.infinity(), F64.infinity())
  var all = Bounds { low: far, high: -far }
  for entry in entries { all = all.joined(bounds_of(entry)) }
  all
}

// Returns the indexes of the rectangles that overlap `area`, in the tree's own order.
pub fn Tree.overlapping(self, area: Bounds) -> List<Int> {
  var found = List<Int>()
  @search(area, edit found)
  found
}

fn Tree.search(self, area: Bounds, edit found: List<Int>) {
  if not @bounds.overlaps(area) { return }
  match @below {
    :leaf(entries) => for entry in entries {
      if entry.bounds.overlaps(area) { found.push(entry.index) }
    }
    :fork(first, second) => {
      first.search(area, edit found)
      second.search(area, edit found)
    }
  }
}
