// Finds which of many rectangles overlap a given one, without looking at them all.

import vectors { vec2 }
import ./disks { Vector }

pub data Bounds { low: Vector, high: Vector }

pub fn Bounds.around(center: Vector, radius: F64) -> Bounds {
  Bounds { low: center - vec2(radius, radius), high: center + vec2(radius, radius) }
}

// A search calls this for every rectangle that it meets. `&` makes all four tests at once, where
// `and` would branch on each, in a way that's hard for the processor to predict.
pub fn Bounds.overlaps(self, other: Bounds) -> Bool {
  (@low.x <= other.high.x)
    & (other.low.x <= @high.x)
    & (@low.y <= other.high.y)
    & (other.low.y <= @high.y)
}

pub fn Bounds.joined(self, other: Bounds) -> Bounds {
  claim every area: Bounds {
    if @overlaps(area) or other.overlaps(area) { result.overlaps(area) }
  }

  Bounds {
    low: vec2(@low.x.min_ignoring_nan(other.low.x), @low.y.min_ignoring_nan(other.low.y)),
    high: vec2(@high.x.max_ignoring_nan(other.high.x), @high.y.max_ignoring_nan(other.high.y)),
  }
}

data Entry { bounds: Bounds, index: Int }

// No list is long enough to be halved this often. The limit shows that the stack can't run out.
const max_height = 56
type Height = Int where 0 <= it <= max_height

// Each node's bounds enclose all of the entries under it, which are at most `height` forks down.
pub type Tree { bounds: Bounds, height: Height, below: Below }
  where if below is :fork(first, second) { first.height < height and second.height < height }

type Below = leaf(List<Entry>) | fork(Tree, Tree)

const leaf_size = 16

// Whether a search of `area` gets down to the entry for `index`.
pub spec fn Tree.leads_to(self, area: Bounds, index: Int) -> Bool {
  @bounds.overlaps(area) and match @below {
    :leaf(entries) => any entry in entries { entry.index == index and entry.bounds.overlaps(area) }
    :fork(first, second) => first.leads_to(area, index) or second.leads_to(area, index)
  }
}

// How many entries the tree has for `index`.
spec fn Tree.count_of(self, index: Int) -> Int {
  claim result >= 0

  match @below {
    :leaf(entries) => entries.count(entry => entry.index == index)
    :fork(first, second) => first.count_of(index) + second.count_of(index)
  }
}

// Whether its entries all have different indexes, from 0 up to but not including `size`.
pub spec fn Tree.is_numbered(self, size: Int) -> Bool {
  every index: Int {
    @count_of(index) <= if 0 <= index < size { 1 } else { 0 }
  }
}

// Whether these are indexes into a list of the given size, with no repeats.
pub spec fn are_indexes(indexes: [Int], size: Int) -> Bool {
  indexes.all_distinct(index => index) and every index in indexes { 0 <= index < size }
}

pub fn Tree.of(all: [Bounds]) -> Tree {
  claim result.is_numbered(all.size)
  claim every index, bounds in all {
    every area: Bounds {
      if bounds.overlaps(area) { result.leads_to(area, index) }
    }
  }

  build(List.filled_by(all.size, index => Entry { bounds: all[index], index }), max_height)
}

fn build(take entries: List<Entry>, height: Height) -> Tree {
  decreases height
  claim result.height == height
  claim terminates
  claim every index: Int {
    result.count_of(index) == (old entries).count(entry => entry.index == index)
  }

  claim every entry in old entries {
    every area: Bounds {
      if entry.bounds.overlaps(area) { result.leads_to(area, entry.index) }
    }
  }

  if entries.size <= leaf_size or height == 0 {
    return Tree {
      bounds: enclosing(entries.map(entry => entry.bounds)),
      height,
      below: :leaf(entries),
    }
  }

  centers = enclosing(entries.map(entry => Bounds.around(entry.center(), 0.0)))
  is_wide = centers.high.x - centers.low.x >= centers.high.y - centers.low.y
  entries.sort_by(entry => if is_wide { entry.center().x } else { entry.center().y })
  second = build(entries.split_off(entries.size / 2), height - 1)
  first = build(entries, height - 1)
  Tree { bounds: first.bounds.joined(second.bounds), height, below: :fork(first, second) }
}

fn Entry.center(self) -> Vector { (@bounds.low + @bounds.high) / 2.0 }

fn enclosing(parts: [Bounds]) -> Bounds {
  claim every part in parts {
    every area: Bounds {
      if part.overlaps(area) { result.overlaps(area) }
    }
  }

  far = vec2(F64.infinity(), F64.infinity())
  var all = Bounds { low: far, high: -far }
  for part in parts { all = all.joined(part) }
  all
}

// Returns the indexes of the rectangles that overlap `area`, in the tree's own order.
pub fn Tree.overlapping(self, area: Bounds) -> List<Int> {
  claim every size: Int {
    if @is_numbered(size) { are_indexes(result, size) }
  }

  claim every index: Int {
    if @leads_to(area, index) { result.has(index) }
  }

  var found = List<Int>()
  @search(area, edit found)

  found
}

fn Tree.search(self, area: Bounds, edit found: List<Int>) {
  decreases @height
  claim every index: Int {
    found.count_of(index) <= (old found).count_of(index) + @count_of(index)
  }

  claim every index: Int {
    if (old found).has(index) or @leads_to(area, index) { found.has(index) }
  }

  if not @bounds.overlaps(area) { return }
  match @below {
    :leaf(entries) => for at, entry in entries {
      invariant every index: Int {
        found.count_of(index)
          <= (old found).count_of(index) + entries[..at].count(done => done.index == index)
      }

      if entry.bounds.overlaps(area) { found.push(entry.index) }
    }
    :fork(first, second) => {
      first.search(area, edit found)
      second.search(area, edit found)
    }
  }
}
