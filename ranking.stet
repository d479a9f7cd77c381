// Puts the disks and the walls in an order that depends only on their values. Sums and ties then
// come out the same, to the last bit, however the caller listed them. A place in that order is a
// rank.

part proofs/ranking

import ./disks { Disk, Wall }
import ./sight { with_ends_in_order }
import ./tree { are_indexes }

// `order` leads from a rank to the caller's index, and `ranks` leads back.
pub data Ranking<T> { sorted: List<T>, order: List<Int>, ranks: List<Int> }

pub fn ranked_disks(disks: [Disk]) -> Ranking<Disk> { Ranking.of(disks, comes_before) }

pub fn ranked_walls(walls: [Wall]) -> Ranking<Wall> {
  Ranking.of(walls.map(with_ends_in_order), wall_comes_before)
}

fn Ranking.of<T: Plain + Copy>(items: [T], before: pure fn(T, T) -> Bool) -> Ranking<T> {
  claim result.sorted.size == items.size and result.order.size == items.size
  claim undoes(result.ranks, result.order) and undoes(result.order, result.ranks)
  claim every rank, item in result.sorted { identical(item, items[result.order[rank]]) }
  claim are_indexes(result.order, items.size)
  claim is_permutation(result.sorted, items)
  claim result.sorted.sorted(before)

  order = items.sorted_indexes(before)
  sorted = order.map(index => items[index])
  proof picks_each_once(items, order, sorted)
  Ranking { sorted, ranks: inverse(order), order }
}

// Whether `back` leads from each item of `there` to its position.
pub spec fn undoes(back: [Int], there: [Int]) -> Bool {
  back.size == there.size and every at, item in there { 0 <= item < back.size and back[item] == at }
}

fn inverse(order: [Int]) -> List<Int> {
  proved require order.all_distinct(index => index)
  proved require every index in order { 0 <= index < order.size }
  proved require every index in 0..order.size { order.has(index) }
  claim undoes(result, order) and undoes(order, result)

  var ranks = List.filled(order.size, 0)
  for rank, index in order { ranks[index] = rank }
  ranks
}

// Turns ranks back into the caller's indexes.
pub fn indexes_of(ranks: [Int], order: [Int]) -> List<Int> {
  proved require are_indexes(ranks, order.size) and are_indexes(order, order.size)
  claim renames(result, ranks, order) and result.is_sorted()

  ranks.map(rank => order[rank]).sorted()
}

// Whether `indexes` name the same things as `ranks`.
pub spec fn renames(indexes: [Int], ranks: [Int], order: [Int]) -> Bool {
  are_indexes(indexes, order.size)
    and indexes.size == ranks.size
    and every rank, index in order { indexes.has(index) == ranks.has(rank) }
}

fn comes_before(a: Disk, b: Disk) -> Bool { sort_key(a) < sort_key(b) }

// Only identical disks have the same key. Putting x first makes the work sweep across the floor, so
// that a disk's neighbors are usually still in the cache.
fn sort_key(disk: Disk) -> (u64, u64, u64, u64, u64, u64, u64, u64, Bool) {
  Disk { position, radius, velocity, preferred, top_speed, has_right_of_way } = disk
  (
    position.x.bits(),
    position.y.bits(),
    radius.bits(),
    top_speed.bits(),
    velocity.x.bits(),
    velocity.y.bits(),
    preferred.x.bits(),
    preferred.y.bits(),
    has_right_of_way,
  )
}

fn wall_comes_before(a: Wall, b: Wall) -> Bool { wall_key(a) < wall_key(b) }

fn wall_key(wall: Wall) -> (u64, u64, u64, u64) {
  (wall.start.x.bits(), wall.start.y.bits(), wall.end.x.bits(), wall.end.y.bits())
}
