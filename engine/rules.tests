// The proofs suppose that the package measures as the rules do, so this compares the two.

import random

fn is_within(cloud: Cloud, radius: F64) -> Bool {
  require cloud.size >= 2, radius >= 0.0
  tested claim result == are_neighbors(cloud, radius, 0, 1)

  cloud.is_within(cloud.distance(0, 1), radius)
}

test "the rules' neighbors are the package's" (seed: u32) {
  var rng = random.new(seed)
  dimensions = rng.between(1, 3)
  unit = [1.0, 0.1, 1e16, 5e-324, 1e-308, 1e300][rng.below(6)]
  cloud = Cloud(List.filled_by(2 * dimensions, _ => F64(rng.between(-4, 4)) * unit), dimensions)
  length = cloud.round_up(cloud.distance(0, 1))
  expect is_within(cloud, length) and is_within(cloud, F64.infinity())
  expect length == 0.0 or not is_within(cloud, length.nextafter(0.0))
}
