part of wall_constraints

pub proof fn ends_may_be_put_in_order(disk: Disk, wall: Wall, timing: Timing) {
  claim identical(
    constraint_from_wall(disk, with_ends_in_order(wall), timing),
    constraint_from_wall(disk, wall, timing),
  )

  prove identical(with_ends_in_order(with_ends_in_order(wall)), with_ends_in_order(wall))
}
