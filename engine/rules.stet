// The rules of clustering, in the words that the claims use. Points are named by their places in
// the input. The arithmetic here is exact, and none of it shares any code with the package.

import ./cloud { Cloud }

// Returns x * 2^1074, which is a whole number for any finite F64.
pub spec fn units(x: F64) -> Int {
  opaque

  exponent = Int(x.bits() >> 52) % 2048
  fraction = Int(x.bits() % (1 << 52))
  magnitude = if exponent == 0 { fraction } else { (fraction + (1 << 52)) << (exponent - 1) }
  if x < 0.0 { -magnitude } else { magnitude }
}

spec fn coordinate(cloud: Cloud, point: Int, d: Int) -> Int {
  units(cloud.coordinates.get(point * cloud.dimensions + d) else 0.0)
}

// The squared distance between two points, in squared `units`.
pub spec fn square(cloud: Cloud, p: Int, q: Int) -> Int {
  opaque

  range_list(0, cloud.dimensions).sum(d => {
    (coordinate(cloud, p, d) - coordinate(cloud, q, d))
      * (coordinate(cloud, p, d) - coordinate(cloud, q, d))
  })
}

pub spec fn are_neighbors(cloud: Cloud, radius: F64, p: Int, q: Int) -> Bool {
  opaque

  radius == F64.infinity() or square(cloud, p, q) <= units(radius) * units(radius)
}

pub spec fn neighbor_count(cloud: Cloud, radius: F64, p: Int) -> Int {
  opaque

  range_list(0, cloud.size).count(q => are_neighbors(cloud, radius, p, q))
}

// p is nearer than q to the point `from`, or as near and has the lower ID.
pub spec fn is_nearer(cloud: Cloud, ids: [Int], from: Int, p: Int, q: Int) -> Bool {
  square(cloud, from, p) < square(cloud, from, q)
    or square(cloud, from, p) == square(cloud, from, q)
      and (ids.get(p) else 0) < (ids.get(q) else 0)
}

pub proof fn neighbors_are_mutual(cloud: Cloud, radius: F64, p: Int, q: Int) {
  claim are_neighbors(cloud, radius, p, q) == are_neighbors(cloud, radius, q, p)

  prove square(cloud, p, q) == square(cloud, q, p) by {
    unfold square(cloud, p, q)
    unfold square(cloud, q, p)
  }
}

pub proof fn is_its_own_neighbor(cloud: Cloud, radius: F64, p: Int) {
  claim are_neighbors(cloud, radius, p, p)

  prove square(cloud, p, p) == 0 by { unfold square(cloud, p, p) }
}

pub proof fn two_neighbors(cloud: Cloud, radius: F64, p: Int, q: Int) {
  require 0 <= p < cloud.size, 0 <= q < cloud.size, p != q, are_neighbors(cloud, radius, p, q)
  claim neighbor_count(cloud, radius, p) >= 2

  is_its_own_neighbor(cloud, radius, p)
  unfold neighbor_count(cloud, radius, p)
  count_differs_at(
    range_list(0, cloud.size),
    p,
    r => are_neighbors(cloud, radius, p, r),
    r => r != p and are_neighbors(cloud, radius, p, r),
  )
  prove range_list(0, cloud.size)[q] == q
  prove range_list(0, cloud.size).count(r => r != p and are_neighbors(cloud, radius, p, r)) >= 1
}
