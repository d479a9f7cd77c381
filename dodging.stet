// A cart, which is a disk with right of way, counts on the walkers to keep clear. But they may be
// cornered or too slow, and a wall or a third disk may turn it from the velocity that they expect.
// So once they've chosen, it dodges any that it would hit. That changes nobody else's choice.

part proofs/dodging

import vectors { vec2 }
import ./constraints { HalfPlane, constraint_from, head_on_lean, staying_clear, whole_part }
import ./disks { Disk, Timing, Vector, Wall }
import ./rules {
  Choice, all_keep_clear, follows_rules_and_names_causes, has_room, hits_nobody, is_free,
  is_walker_in_reach,
}
import ./speed { limit_speed }
import ./steering { steer }
import ./surroundings { Site, SourcedPlanes, Surroundings }
import ./tree { are_indexes }

// Going this fraction of their distance into another disk is put down to rounding, or to the
// solver's margin, and isn't worth a dodge.
internal const graze = 5e-12

// Returns every disk's choice once the carts have dodged, given those from before.
pub fn final_choices(site: Site, first: [Choice]) -> List<Choice> {
  proved require site.is_ready() and first.size == site.disks.size
  proved require every rank, choice in first {
    follows_rules_and_names_causes(site.disks, site.walls, [], rank, choice, site.timing)
  }

  claim result.size == site.disks.size
  claim every rank, choice in result {
    follows_rules_and_names_causes(site.disks, site.walls, result, rank, choice, site.timing)
  }

  // Only a cart that would hit a walker changes its choice.
  claim every rank, choice in result {
    if not site.disks[rank].has_right_of_way
        or hits_nobody(site.disks, first, rank, first[rank].velocity, site.timing) {
      identical(choice, first[rank])
    }
  }

  final = List.filled_by(site.disks.size, rank => {
    proof fine_if_it_hits_nobody(site.disks, site.walls, first, rank, site.timing)
    if not site.disks[rank].has_right_of_way { return first[rank] }
    Cart { site, rank, first }.final_choice()
  })

  prove every rank, choice in final {
    follows_rules_and_names_causes(site.disks, site.walls, final, rank, choice, site.timing)
  } by {
    only_walkers_count(site.disks, site.walls, first, final, rank, choice, site.timing)
  }

  final
}

// One of a site's carts, and every disk's first choice.
data Cart { site: read Site, rank: Int, first: [Choice] }

// The disks near a cart, split by whether it has had to dodge them.
data Neighbors { dodged: List<Int>, others: List<Int> }

fn Cart.final_choice(self) -> Choice {
  proved require @is_on_site() and @site.is_ready()
  proved require follows_rules_and_names_causes(
    @site.disks,
    @site.walls,
    [],
    @rank,
    @first[@rank],
    @site.timing,
  )
  claim @may_take(result)
  claim if hits_nobody(@site.disks, @first, @rank, @first[@rank].velocity, @site.timing) {
    identical(result, @first[@rank])
  }

  (mine, nearby) = (@first[@rank], @site.disks_near(@rank))
  proof fine_if_it_hits_nobody(@site.disks, @site.walls, @first, @rank, @site.timing)
  if not nearby.any(other => @hits(other, mine.velocity)) { return mine }
  proof was_turned(@site.disks, @site.walls, @first, @rank, @site.timing)

  around = @site.surroundings_of(@rank, nearby)
  near = @after_trying(mine.velocity, Neighbors { dodged: [], others: nearby })
  var best = @steer_past(near, around, :present)
  if not mine.is_safe { return best }  // It was boxed in before it dodged anyone.

  // A half-plane leads past a walker on one side only, which a wall may block. The dodges that go
  // by a standstill permit stopping, if that misses the walkers.
  for outlook in [Outlook.preferred, Outlook.standstill] {
    choice = @steer_past(near, around, outlook)
    is_better = not best.is_safe or is_nearer(choice.velocity, best.velocity, around.disk.preferred)
    if choice.is_safe and is_better { best = choice }
  }

  best
}

// Whether `a` is nearer to the wish than `b` is. Their distances would round alike for a huge wish.
fn is_nearer(a: Vector, b: Vector, wish: Vector) -> Bool { (a - b).dot(wish - (a + b) / 2.0) > 0.0 }

// Steers past the walkers that are dodged at the start, and any more that the cart would then hit.
fn Cart.steer_past(self, take start: Neighbors, around: Surroundings, outlook: Outlook) -> Choice {
  proved require @is_on_site() and start.are_of(self) and around.are_of(@site, @rank)
  proved require is_turned(@site.disks, @site.walls, @first, @rank, @site.timing)
  claim if result.is_safe or outlook is :present { @may_take(result) }

  var near = start
  loop {
    decreases near.others.size

    dodges = @planes_to_miss(near.dodged, outlook)
    choice = steer(around, dodges)
    next = @after_trying(choice.velocity, near)
    if next.others.size >= near.others.size {
      proof dodging_keeps_the_rules(self, around, outlook, near, dodges, choice)
      return choice
    }

    near = next
  }
}

// Adds all that a velocity would hit to the dodged ones. If they were taken one at a time, their
// order would matter, and that goes by every disk's coordinates.
fn Cart.after_trying(self, velocity: Vector, near: Neighbors) -> Neighbors {
  proved require @is_on_site() and near.are_of(self)
  claim result.are_of(self)
  claim if result.others.size >= near.others.size {
    every other in near.others { not @hits(other, velocity) }
  }

  var next = Neighbors { ..near, others: [] }
  next.others.reserve(near.others.size)
  for done, other in near.others {
    spec seen = near.others[..done]

    invariant next.dodged.all_distinct(index => index) and next.others.all_distinct(index => index)
    invariant every index in next.others { seen.has(index) and not next.dodged.has(index) }
    invariant every index in next.dodged {
      near.dodged.has(index) or (seen.has(index) and @has_in_reach(index))
    }

    invariant every index in seen { next.dodged.has(index) or next.others.has(index) }
    invariant if next.others.size == done {
      every index in seen { not @hits(index, velocity) }
    }

    if @hits(other, velocity) { next.dodged.push(other) } else { next.others.push(other) }
  }

  next
}

fn Cart.planes_to_miss(self, walkers: [Int], outlook: Outlook) -> SourcedPlanes {
  proved require @is_on_site() and are_indexes(walkers, @site.disks.size)
  claim @are_dodges(result, walkers, outlook)

  planes = walkers.map(other => {
    dodge(@site.disks[@rank], outlook, @site.disks[other], @first[other].velocity, @site.timing)
  })

  SourcedPlanes { planes, sources: walkers }
}

inline fn Cart.hits(self, other: Int, velocity: Vector) -> Bool {
  proved require @is_on_site() and 0 <= other < @site.disks.size

  would_hit(@site.disks[@rank], velocity, @site.disks[other], @first[other].velocity, @site.timing)
}

// Whether a disk that takes `mine` would hit one that it has right of way over, within the horizon,
// or go deeper into it.
pub fn would_hit(disk: Disk, mine: Vector, other: Disk, theirs: Vector, timing: Timing) -> Bool {
  // The rules only look at the walkers that meet `is_walker_in_reach`. Code can't call a spec
  // function, so the body spells that test out, and this shows that the two agree.
  claim result
    == (is_walker_in_reach(other, disk, timing)
      and cuts_in(disk, mine, other, theirs, timing)
      and not (is_expected(disk, mine, other, timing) and keeps_clear(other, theirs, disk, timing)))

  // A pair that does as it was asked can only graze, however that rounds.
  disk.has_right_of_way_over(other)
    and cuts_in(disk, mine, other, theirs, timing)
    and constraint_from(other, disk, timing) is :keep_to(_)
    and not (is_expected(disk, mine, other, timing) and keeps_clear(other, theirs, disk, timing))
}

// With a lean, the half-plane would rule out some velocities that just miss.
fn cuts_in(disk: Disk, mine: Vector, other: Disk, theirs: Vector, timing: Timing) -> Bool {
  distance = (other.position - disk.position).length()
  nearest = way_to_miss(disk, mine, other, theirs, timing, lean: 0.0)
  nearest.violation(mine) > graze * (distance / timing.horizon)
}

// Whether a disk with right of way moves as one without it counts on it to, if they're apart.
internal fn is_expected(disk: Disk, mine: Vector, other: Disk, timing: Timing) -> Bool {
  match constraint_from(disk, other, timing) {
    :keep_to(the_rest) => the_rest.permits(mine)
    else => mine == limit_speed(disk.preferred, disk.top_speed)
  }
}

// Whether a disk is apart from another, and does its part to stay so.
pub fn keeps_clear(disk: Disk, mine: Vector, other: Disk, timing: Timing) -> Bool {
  (disk.position - other.position).length() > other.radius + disk.radius
    and constraint_from(disk, other, timing).permits(mine)
}

// Which of a disk's velocities its dodges go by.
pub type Outlook = present | preferred | standstill

internal fn Outlook.velocity_of(self, disk: Disk) -> Vector {
  match self {
    :present => limit_speed(disk.velocity, disk.top_speed)
    :preferred => limit_speed(disk.preferred, disk.top_speed)
    :standstill => vec2(0.0, 0.0)
  }
}

// Returns the half-plane that a cart keeps to, to miss a walker that moves at `theirs`.
pub fn dodge(
  disk: Disk,
  outlook: Outlook,
  other: Disk,
  theirs: Vector,
  timing: Timing,
) -> HalfPlane {
  way_to_miss(disk, outlook.velocity_of(disk), other, theirs, timing, head_on_lean)
}

// Returns a half-plane of velocities at which a disk misses one that moves at `theirs`, or goes no
// deeper if they touch. Its edge is the one nearest to `from`. They mustn't share a center.
internal fn way_to_miss(
  disk: Disk,
  from: Vector,
  other: Disk,
  theirs: Vector,
  timing: Timing,
  lean: F64,
) -> HalfPlane {
  apart = other.position - disk.position
  (distance, radii) = (apart.length(), disk.radius + other.radius)
  joint = if distance > radii {
    staying_clear(from - theirs, apart / distance, distance, radii, timing.horizon, lean)
  } else {
    HalfPlane { normal: -(apart / distance), offset: 0.0 }
  }

  whole_part(joint, theirs)
}

spec fn Cart.is_on_site(self) -> Bool {
  0 <= @rank < @site.disks.size and @first.size == @site.disks.size
}

// Whether a choice keeps the rules, with the walkers at the velocities that they were given.
spec fn Cart.may_take(self, choice: Choice) -> Bool {
  follows_rules_and_names_causes(@site.disks, @site.walls, @first, @rank, choice, @site.timing)
}

spec fn Cart.has_in_reach(self, other: Int) -> Bool {
  @is_on_site()
    and 0 <= other < @site.disks.size
    and is_walker_in_reach(@site.disks[other], @site.disks[@rank], @site.timing)
}

// Whether each walker in a cart's reach is in one of the lists, and no other disk is dodged.
spec fn Neighbors.are_of(self, cart: Cart) -> Bool {
  are_indexes(@dodged, cart.site.disks.size)
    and are_indexes(@others, cart.site.disks.size)
    and (every other in @dodged { cart.has_in_reach(other) and not @others.has(other) })
    and every other in 0..cart.site.disks.size {
      if cart.has_in_reach(other) { @dodged.has(other) or @others.has(other) }
    }
}

spec fn Cart.are_dodges(self, dodges: SourcedPlanes, walkers: [Int], outlook: Outlook) -> Bool {
  @is_on_site()
    and are_indexes(walkers, @site.disks.size)
    and dodges.sources == walkers
    and dodges.planes.size == walkers.size
    and every at, other in walkers {
      identical(
        dodges.planes[at],
        dodge(
          @site.disks[@rank],
          outlook,
          @site.disks[other],
          @first[other].velocity,
          @site.timing,
        ),
      )
    }
}

// Whether a cart can't have its wish, and isn't alone with one neighbor that keeps clear.
spec fn is_turned(
  disks: [Disk],
  walls: [Wall],
  given: [Choice],
  rank: Int,
  timing: Timing,
) -> Bool {
  opaque
  disk = disks.get(rank) else return false
  not is_free(disks, walls, given, rank, limit_speed(disk.preferred, disk.top_speed), timing)
    and (not all_keep_clear(disks, given, rank, timing)
      or every other in 0..disks.size { not has_room(disks, walls, rank, other, timing) })
}
