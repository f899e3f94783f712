// The rules of clustering, in the words that the claims use. Points are named by their places in
// the input. The arithmetic here is exact, and none of it shares any code with the package.

import ./cloud { Cloud }

part proofs/rules

// Returns x * 2^1074, which is a whole number for any finite F64.
pub spec fn units(x: F64) -> Int {
  opaque

  exponent = Int(x.bits() >> 52) % 2048
  fraction = Int(x.bits() % (1 << 52))
  magnitude = if exponent == 0 { fraction } else { (fraction + (1 << 52)) << (exponent - 1) }
  if x < 0.0 { -magnitude } else { magnitude }
}

spec fn coordinate(cloud: Cloud, point: Int, d: Int) -> Int {
  units(cloud.coordinates.get(point * cloud.dimensions + d) else 0.0)
}

// The squared distance between two points, in squared `units`.
pub spec fn square(cloud: Cloud, p: Int, q: Int) -> Int {
  opaque

  range_list(0, cloud.dimensions).sum(d => {
    (coordinate(cloud, p, d) - coordinate(cloud, q, d))
      * (coordinate(cloud, p, d) - coordinate(cloud, q, d))
  })
}

pub spec fn are_neighbors(cloud: Cloud, radius: F64, p: Int, q: Int) -> Bool {
  opaque

  radius == F64.infinity() or square(cloud, p, q) <= units(radius) * units(radius)
}

pub spec fn neighbor_count(cloud: Cloud, radius: F64, p: Int) -> Int {
  opaque

  range_list(0, cloud.size).count(q => are_neighbors(cloud, radius, p, q))
}

// p is nearer than q to the point `from`, or as near and has the lower ID.
pub spec fn is_nearer(cloud: Cloud, ids: [Int], from: Int, p: Int, q: Int) -> Bool {
  square(cloud, from, p) < square(cloud, from, q)
    or square(cloud, from, p) == square(cloud, from, q)
      and (ids.get(p) else 0) < (ids.get(q) else 0)
}

// What a clustering is asked for.
pub spec data Question { cloud: Cloud, ids: List<Int>, radius: F64, min_points: Int }

pub spec fn Question.is_core(self, p: Int) -> Bool {
  0 <= p < @cloud.size and neighbor_count(@cloud, @radius, p) >= @min_points
}

// q is a core point, and a neighbor of p.
pub spec fn Question.is_core_neighbor(self, p: Int, q: Int) -> Bool {
  @is_core(q) and are_neighbors(@cloud, @radius, p, q)
}

pub spec fn Question.has_core_neighbor(self, p: Int) -> Bool {
  any q in 0..@cloud.size { @is_core_neighbor(p, q) }
}

// Of p's core neighbors, q is the nearest, and has the lowest ID of any that are as near.
pub spec fn Question.is_nearest_core(self, p: Int, q: Int) -> Bool {
  @is_core_neighbor(p, q) and every other in 0..@cloud.size {
    if other != q and @is_core_neighbor(p, other) { is_nearer(@cloud, @ids, p, q, other) }
  }
}

pub spec fn Question.are_linked(self, p: Int, q: Int) -> Bool {
  @is_core(p) and @is_core_neighbor(p, q)
}

// So many steps between core neighbors lead from p to q.
spec fn Question.reaches(self, p: Int, q: Int, steps: Int) -> Bool {
  decreases steps

  if steps <= 0 { return p == q }
  any last in 0..@cloud.size { @reaches(p, last, steps - 1) and @are_linked(last, q) }
}

// A number with no limit.
spec data Steps { count: Int }

// A chain of core neighbors leads from p to q.
pub spec fn Question.are_joined(self, p: Int, q: Int) -> Bool {
  opaque

  any steps: Steps { steps.count >= 0 and @reaches(p, q, steps.count) }
}

// p and q are core points of one group.
pub spec fn Question.are_core_together(self, p: Int, q: Int) -> Bool {
  @is_core(p) and @is_core(q) and @are_joined(p, q)
}
