part of ranking

proof fn picks_each_once<T: Exact>(items: [T], order: [Int], picked: [T]) {
  require order.size == items.size, picked.size == items.size, order.all_distinct(index => index)
  require every index in order { 0 <= index < items.size }
  require every index in 0..items.size { order.has(index) }
  require every rank, item in picked { identical(item, items[order[rank]]) }
  claim is_permutation(picked, items)

  if items.size > 0 {
    indexes = range_list(0, items.size)
    prove every index in order + indexes { order.count_of(index) == indexes.count_of(index) } by {
      prove 0 <= index < items.size and indexes[index] == index
    }

    permutation_map(order, indexes, index => items.get(index) else items[0])
    prove identical(picked, order.map(index => items.get(index) else items[0]))
  }
}

pub proof fn one_sorted_order(a: [Disk], b: [Disk]) {
  require is_permutation(a, b), a.sorted(comes_before), b.sorted(comes_before)
  claim identical(a, b)

  // This is why the sort key has to hold every field of a disk.
  prove every i in 1..b.size { comes_before(b[i - 1], b[i]) or identical(b[i - 1], b[i]) }
}

pub proof fn one_order_of_walls(a: [Wall], b: [Wall]) {
  require is_permutation(a, b), a.sorted(wall_comes_before), b.sorted(wall_comes_before)
  claim identical(a, b)
}
