import ./tests/scenes { Layout, Scene, deepening, moved, scenes_of, walls_among, with_carts }

// Disks that touch may close in by too little for their gap to show it.
fn runs_into(a: Disk, b: Disk, scene: Scene) -> Bool {
  apart = b.position - a.position
  deepening(a, b, scene) > 0.0
    or (apart.length() <= a.radius + b.radius and apart.dot(a.velocity - b.velocity) > 0.0)
}

// Compares the choices with those from before any dodging, which callers can't see.
fn expect_no_needless_dodge(seed: u32, layout: Layout) {
  for plain in scenes_of(seed, 25, layout) {
    scene = with_carts(plain, seed)
    (disks, walls, timing) = (scene.disks, walls_among(scene, seed), scene.timing)
    first = first_choices(Site.of(disks, walls, timing))
    rash = moved(disks, first)
    for i, choice in choices_in_order(disks, walls, timing) {
      if choice == first[i] { continue }
      expect disks[i].has_right_of_way
      expect rash.any(other => not other.has_right_of_way and runs_into(rash[i], other, scene))
    }
  }
}

test "only a cart that would hit a walker changes its choice" (seed: u32, layout: Layout) {
  expect_no_needless_dodge(seed, layout)
}

test "a cart that was safe in an exact fit may have to dodge" {
  expect_no_needless_dodge(458754, :on_a_grid)
}

test "a cart may dodge a walker that it would only just press into" {
  expect_no_needless_dodge(3965617194, :on_a_grid)
}

test "a cart doesn't dodge a walker that it would only reach at the horizon, head-on" {
  expect_no_needless_dodge(14336, :on_a_grid)
}
