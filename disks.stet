// What the caller passes in, and the checks that it has to pass.

import vectors { Vec2 }

pub type Vector = Vec2<F64>

// The geometry squares a speed times a time, and a distance over a time. Within these limits that
// can't overflow an F64.
const largest_number = 1e50
const shortest_time = 1e-50

// A vector that's shorter than this has no direction. `normalize` accepts shorter ones, but their
// squares may underflow, and its result is then not 1 long.
pub const shortest_length = 1e-100

// Any units will do, if every disk and time uses the same ones.
pub data Disk {
  position: Vector,
  radius: F64,
  velocity: Vector,   // How it's moving now.
  preferred: Vector,  // How it would move if it were alone.
  top_speed: F64,
  has_right_of_way: Bool = false,  // Whether disks that don't have it do all of the avoiding.
}

internal fn Disk.has_right_of_way_over(self, other: Disk) -> Bool {
  @has_right_of_way and not other.has_right_of_way
}

// A straight segment with no thickness, which never moves and blocks from both sides.
pub data Wall { start: Vector, end: Vector }

pub data Timing {
  horizon: F64,  // How long the disks have to stay clear of each other.
  parting: F64? = none,  // How soon disks that already overlap have to part, if not by the horizon.
  wall_horizon: F64? = none,  // How long they have to stay clear of walls, if not for the horizon.
}

pub fn Timing.parting_time(self) -> F64 { @parting else @horizon }

pub fn Timing.wall_time(self) -> F64 { @wall_horizon else @horizon }

pub type Field = position | radius | velocity | preferred | top_speed

// A disk or a wall is named by its index among those that were passed.
pub type BadInput = disk(Int, Field) | horizon | parting | wall(Int) | wall_horizon

BadInput is Shown {
  fn text(self) -> Text {
    match self {
      :disk(index, field) => "disk {index}: {field.name} must {field.allowed()}"
      :horizon => "the horizon must be from 1e-50 to 1e50"
      :parting => "the parting time must be from 1e-50 to 1e50"
      :wall(index) => "wall {index}: its ends must have coordinates from -1e50 to 1e50"
      :wall_horizon => "the wall horizon must be from 1e-50 to 1e50"
    }
  }
}

fn Field.allowed(self) -> Str {
  match self {
    :position | :velocity | :preferred => "have coordinates from -1e50 to 1e50"
    :radius | :top_speed => "be from 0 to 1e50"
  }
}

// These three say which input is accepted, apart from the code that checks it.
pub spec fn Disk.is_in_range(self) -> Bool {
  0.0 <= @radius <= 1e50
    and 0.0 <= @top_speed <= 1e50
    and every v in [@position, @velocity, @preferred] { v.x.abs() <= 1e50 and v.y.abs() <= 1e50 }
}

pub spec fn Wall.is_in_range(self) -> Bool {
  every v in [@start, @end] { v.x.abs() <= 1e50 and v.y.abs() <= 1e50 }
}

pub spec fn Timing.is_in_range(self) -> Bool {
  1e-50 <= @horizon <= 1e50
    and 1e-50 <= (@parting else @horizon) <= 1e50
    and 1e-50 <= (@wall_horizon else @horizon) <= 1e50
}

// Whether a refusal blames a disk, a wall or a time that really is out of range.
pub spec fn BadInput.is_true_of(self, disks: [Disk], walls: [Wall], timing: Timing?) -> Bool {
  match self {
    :disk(index, _) => disks.get(index) is some(disk) and not disk.is_in_range()
    :horizon => timing is some(given) and not Timing { horizon: given.horizon }.is_in_range()
    :parting => timing is some(given)
      and given.parting is some(time)
      and not Timing { horizon: time }.is_in_range()
    :wall(index) => walls.get(index) is some(wall) and not wall.is_in_range()
    :wall_horizon => timing is some(given)
      and given.wall_horizon is some(time)
      and not Timing { horizon: time }.is_in_range()
  }
}

pub fn check_disks(disks: [Disk]) fails BadInput {
  for index, disk in disks {
    if disk.bad_field() is some(field) { fail :disk(index, field) }
  }
}

pub fn check_walls(walls: [Wall]) fails BadInput {
  for index, wall in walls {
    if not is_vector(wall.start) or not is_vector(wall.end) { fail :wall(index) }
  }
}

pub fn check_timing(timing: Timing) fails BadInput {
  if not is_time(timing.horizon) { fail :horizon }
  if not is_time(timing.parting_time()) { fail :parting }
  if not is_time(timing.wall_time()) { fail :wall_horizon }
}

fn Disk.bad_field(self) -> Field? {
  if not is_vector(@position) { return :position }
  if not is_magnitude(@radius) { return :radius }
  if not is_vector(@velocity) { return :velocity }
  if not is_vector(@preferred) { return :preferred }
  if not is_magnitude(@top_speed) { return :top_speed }
  none
}

fn is_time(x: F64) -> Bool { shortest_time <= x <= largest_number }

fn is_magnitude(x: F64) -> Bool { 0.0 <= x <= largest_number }

fn is_vector(v: Vector) -> Bool { is_magnitude(v.x.abs()) and is_magnitude(v.y.abs()) }

// Returns a vector's length and its direction as a unit vector, or none if it's too short for that.
pub fn length_and_direction(v: Vector) -> (F64, Vector)? {
  length = v.length()
  if length < shortest_length { none } else { (length, v / length) }
}
