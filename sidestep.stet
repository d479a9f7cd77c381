// Predicts when moving disks will touch, and finds the velocity closest to a preferred one that
// avoids them all for a chosen time.

pub module

import ./approach
import ./disks { check_disks }

pub type Vector = disks.Vector
pub type Disk = disks.Disk
pub type Field = disks.Field
pub type BadInput = disks.BadInput
pub type Approach = approach.Approach

// Says when two disks will be closest, and when they'll touch, if both keep their velocities.
pub fn closest_approach(a: Disk, b: Disk) -> Approach fails BadInput {
  check_disks([a, b])
  approach.approach_of(a, b)
}
