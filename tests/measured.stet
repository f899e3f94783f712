// Answers that are found by measuring every pair, which cloud.tests compares with big integers.

import parallel
import ../engine/cloud { Cloud }
import ./checks { check }

pub fn count_within(cloud: Cloud, point: Size, radius: F64) -> Size {
  parallel
    .filled_by(cloud.size, other => cloud.is_within(cloud.distance(point, other), radius))
    .count(is_near => is_near)
}

// Checks that a point is core at a radius, and at none that's less.
pub fn check_core_radius(name: Str, cloud: Cloud, point: Size, radius: F64, min_points: Size) {
  what = "{name}: the core radius of {point}"
  check(count_within(cloud, point, radius) >= min_points, "{what} is too short")
  check(
    radius == 0.0 or count_within(cloud, point, radius.nextafter(0.0)) < min_points,
    "{what} is too long",
  )
}
