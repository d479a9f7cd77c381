part of motion

pub proof fn extent_covers(a: Disk, b: Disk, time: F64) {
  require are_ordinary(a, b), 0.0 <= time <= 1e9

  spec apart = b.position - a.position
  spec relative = a.velocity - b.velocity
  spec whole = extent(a, b, time)
  claim 1e-9 <= whole <= 1e19
  claim 0.0 <= a.radius + b.radius <= whole
  claim 0.0 <= apart.length() <= whole and fits(apart, 1.01 * whole)
  claim 0.0 <= relative.length() <= 1e10 and fits(relative, 1e10)
  claim 0.0 <= relative.length() * time <= whole

  sum_covers(apart.length(), a.radius + b.radius, relative.length() * time)
  geometry.fits_its_length(apart, whole)
}

proof fn sum_covers(a: F64, b: F64, c: F64) {
  require 0.0 <= a <= 5e9, 0.0 <= b <= 2e9, 0.0 <= c <= 5e18, a + b >= 1e-9
  claim 1e-9 <= a + b + c <= 1e19 and a <= a + b + c and b <= a + b + c and c <= a + b + c
}
