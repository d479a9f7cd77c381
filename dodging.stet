// A disk with right of way counts on the others to keep clear. But they may be cornered or too
// slow, and a wall or a third disk may turn it from the velocity that they expect. So once they've
// chosen, it dodges any that it would hit. That changes nobody else's choice.

part of crowd

fn with_dodges(site: Site, choices: [Choice]) -> List<Choice> {
  spec disks = site.disks
  spec walls = site.walls
  spec timing = site.timing

  proved require site.is_ready() and choices.size == disks.size
  proved require every rank, choice in choices {
    follows_rules_and_names_causes(disks, walls, [], rank, choice, timing)
  }

  claim result.size == disks.size
  claim every rank, choice in result {
    follows_rules_and_names_causes(disks, walls, result, rank, choice, timing)
  }

  // Only a cart that would hit a walker changes its choice.
  claim every rank, choice in result {
    if not disks[rank].has_right_of_way
        or hits_nobody(disks, choices, rank, choices[rank].velocity, timing) {
      identical(choice, choices[rank])
    }
  }

  final = List.filled_by(site.disks.size, rank => {
    proof fine_if_it_hits_nobody(disks, walls, choices, rank, timing)
    if not site.disks[rank].has_right_of_way { return choices[rank] }
    after_dodging(site, choices, rank)
  })

  prove every rank, choice in final {
    follows_rules_and_names_causes(disks, walls, final, rank, choice, timing)
  } by {
    only_walkers_count(disks, walls, choices, final, rank, choice, timing)
  }

  final
}

// Returns the final choice for `disks[rank]`, given what every disk has chosen so far.
fn after_dodging(site: Site, choices: [Choice], rank: Int) -> Choice {
  spec disks = site.disks
  spec walls = site.walls
  spec timing = site.timing

  proved require site.is_ready() and 0 <= rank < disks.size and choices.size == disks.size
  proved require follows_rules_and_names_causes(disks, walls, [], rank, choices[rank], timing)
  claim follows_rules_and_names_causes(disks, walls, choices, rank, result, timing)
  claim if hits_nobody(disks, choices, rank, choices[rank].velocity, timing) {
    identical(result, choices[rank])
  }

  (disk, first, nearby) = (site.disks[rank], choices[rank], site.disks_near(rank))
  has_to_dodge = nearby.any(other => {
    would_hit(disk, first.velocity, site.disks[other], choices[other].velocity, site.timing)
  })

  proof fine_if_it_hits_nobody(disks, walls, choices, rank, timing)
  if not has_to_dodge { return first }
  proof was_turned(disks, walls, choices, rank, timing)

  around = site.surroundings_of(rank, nearby)
  var best = dodging(site, choices, rank, nearby, around, :present)
  if not first.is_safe { return best }  // It was boxed in before it dodged anyone.

  // A half-plane leads past a walker on one side only, which a wall may block. The dodges that go
  // by a standstill permit stopping, if that misses the walkers.
  for outlook in [Outlook.preferred, Outlook.standstill] {
    choice = dodging(site, choices, rank, nearby, around, outlook)
    is_better = not best.is_safe or is_nearer(choice.velocity, best.velocity, disk.preferred)
    if choice.is_safe and is_better { best = choice }
  }

  best
}

// Whether `a` is nearer to the wish than `b` is. Their distances would round alike for a huge wish.
fn is_nearer(a: Vector, b: Vector, wish: Vector) -> Bool { (a - b).dot(wish - (a + b) / 2.0) > 0.0 }

// Steers around the disks that the first choice would hit, and any more that it would then hit.
fn dodging(
  site: Site,
  choices: [Choice],
  rank: Int,
  nearby: [Int],
  around: Surroundings,
  outlook: Outlook,
) -> Choice {
  proved require around.are_of(site, rank) and choices.size == site.disks.size
  proved require finds_disks(nearby, site.disks, rank, site.timing)
  proved require is_turned(site.disks, site.walls, choices, rank, site.timing)
  claim if result.is_safe or outlook is :present {
    follows_rules_and_names_causes(site.disks, site.walls, choices, rank, result, site.timing)
  }

  (disk, disks, timing) = (around.disk, site.disks, site.timing)
  all = Neighbors { dodged: [], others: nearby }
  var near = all.after_trying(choices[rank].velocity, disk, disks, choices, timing)
  loop {
    decreases near.others.size

    dodges = dodges_for(disk, outlook, near.dodged, disks, choices, timing)
    choice = steer(around, dodges)
    next = near.after_trying(choice.velocity, disk, disks, choices, timing)
    if next.others.size >= near.others.size {
      proof dodging_keeps_the_rules(site, choices, rank, around, outlook, near, dodges, choice)
      return choice
    }

    near = next
  }
}

// The disks near a cart, split by whether it has had to dodge them.
data Neighbors { dodged: List<Int>, others: List<Int> }

// Adds all that a velocity would hit to the dodged ones. If they were taken one at a time, their
// order would matter, and that goes by every disk's coordinates.
fn Neighbors.after_trying(
  self,
  velocity: Vector,
  disk: Disk,
  disks: [Disk],
  choices: [Choice],
  timing: Timing,
) -> Neighbors {
  proved require @are_of(disk, disks, timing) and choices.size == disks.size
  claim result.are_of(disk, disks, timing)
  claim if result.others.size >= @others.size {
    every other in @others {
      not would_hit(disk, velocity, disks[other], choices[other].velocity, timing)
    }
  }

  var next = Neighbors { ..self, others: [] }
  for done, other in @others {
    invariant next.dodged.all_distinct(index => index) and next.others.all_distinct(index => index)
    invariant every index in next.others {
      @others[..done].has(index) and not next.dodged.has(index)
    }

    invariant every index in next.dodged {
      @dodged.has(index)
        or (@others[..done].has(index) and is_walker_in_reach(disks[index], disk, timing))
    }

    invariant every index in @others[..done] { next.dodged.has(index) or next.others.has(index) }
    invariant if next.others.size == done {
      every index in @others[..done] {
        not would_hit(disk, velocity, disks[index], choices[index].velocity, timing)
      }
    }

    if would_hit(disk, velocity, disks[other], choices[other].velocity, timing) {
      next.dodged.push(other)
    } else {
      next.others.push(other)
    }
  }

  next
}

fn dodges_for(
  disk: Disk,
  outlook: Outlook,
  others: [Int],
  disks: [Disk],
  choices: [Choice],
  timing: Timing,
) -> SourcedPlanes {
  proved require are_indexes(others, disks.size) and choices.size == disks.size
  claim are_dodges(result, disk, outlook, others, disks, choices, timing)

  planes = others.map(other => dodge(disk, outlook, disks[other], choices[other].velocity, timing))
  SourcedPlanes { planes, sources: others }
}
