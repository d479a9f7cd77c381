import random

test "a search finds each overlapping rectangle once" (seed: u32, count: u8) {
  // Whole numbers make many of them touch exactly, and a few are far larger than the rest.
  var rng = random.new(seed)
  all = List.filled_by(count, _ => {
    center = vec2(F64(rng.below(40)), F64(rng.below(20)))
    Bounds.around(center, F64(rng.below(if rng.chance(0.05) { 30 } else { 3 })))
  })

  tree = Tree.of(all)
  for area in all.first_items(20) {
    expected = List.filled_by(count, i => i).filter(i => {
      shared = all[i].high.min(area.high) - all[i].low.max(area.low)
      shared.x >= 0.0 and shared.y >= 0.0
    })

    expect tree.overlapping(area).sorted() == expected
  }
}

expect Tree.of([]).overlapping(Bounds.around(vec2(0.0, 0.0), 1.0)) == []
