// Balls that hold points, for ruling on many pairs with one distance.

import ./cloud { Cloud, estimate_square }

// The center is finite. The radius is infinite if an F64 can't hold its square.
pub data Ball { center: List<F64>, radius: F64 }

// Returns false only if every point in one ball is farther than `reach` from every one in the
// other.
pub fn Ball.may_reach(self, cloud: Cloud, other: Ball, reach: F64) -> Bool {
  square = estimate_square(@center, other.center)
  cloud.root_lower_bound(square) <= @radius + other.radius + reach
}

// Returns a length that no distance from a point in one ball to one in the other exceeds.
pub fn Ball.farthest(self, cloud: Cloud, other: Ball) -> F64 {
  cloud.root_upper_bound(estimate_square(@center, other.center)) + @radius + other.radius
}

// Returns roughly the mean of some places. If they're all the same, it's exactly that place.
pub inline fn middle(count: Size, place: fn(Size) -> [F64]) -> List<F64> {
  first = place(0)
  var sums = List.filled(first.size, 0.0)
  for i in 1..count { add_offsets(edit sums, place(i), first) }

  share = 1.0 / F64(count)
  for d, x in first {
    mean = sums[d].mul_add(share, x)
    sums[d] = if mean.is_finite() { mean } else { x }
  }

  sums
}

inline fn add_offsets(edit sums: [F64], place: [F64], from: [F64]) {
  require place.size == sums.size, from.size == sums.size

  for d in 0..sums.size { sums[d] += place[d] - from[d] }
}
