// The points' coordinates, and exact answers about the distances between them. An F64 estimate
// settles nearly every question, and an exact sum settles the rest.

import ./exact
import ./precise
import ./rules

// Every coordinate is finite.
pub type Cloud {
  pub readonly size: Size,
  pub readonly dimensions: Int,
  pub readonly coordinates: List<F64>,
} where dimensions >= 1

// The distance between two of a cloud's points. `square` is an estimate, unless it `is_exact`.
pub type Distance { pub readonly from: Size, pub readonly to: Size, square: F64, is_exact: Bool }

// Below 2^53, an F64 holds every whole number.
const first_inexact_whole = 9_007_199_254_740_992.0

pub fn Cloud.new(take coordinates: List<F64>, dimensions: Int) -> Cloud {
  require dimensions >= 1, coordinates.size % dimensions == 0

  Cloud { size: coordinates.size / dimensions, dimensions, coordinates }
}

pub fn Cloud.point(self, index: Size) -> [F64] { @coordinates.chunk(index, @dimensions) }

pub fn Cloud.distance(self, from: Size, to: Size) -> Distance {
  claim result.from == from and result.to == to

  square = estimate_square(@point(from), @point(to))
  is_exact = square < first_inexact_whole
    and square == square.floor()
    and is_whole(@point(from))
    and is_whole(@point(to))
  Distance { from, to, square, is_exact }
}

// Given an estimated square, these two return a little more and a little less than the real length.
// The margin also covers a few additions of lengths.
pub fn Cloud.root_upper_bound(self, square: F64) -> F64 { @with_margin(square).sqrt() }

pub fn Cloud.root_lower_bound(self, square: F64) -> F64 {
  max(min(square, F64.max_value()) * (1.0 - @margin()) - F64.smallest_normal(), 0.0).sqrt()
}

// Returns whether the distance is at most `radius`, which may be infinite.
pub fn Cloud.is_within(self, distance: Distance, radius: F64) -> Bool {
  @is_within_by_estimate(distance, radius) else is_at_most(@exact_square(distance), radius)
}

// Returns -1, 0 or 1, as `a` is shorter than `b`, as long, or longer.
pub fn Cloud.compare(self, a: Distance, b: Distance) -> Int {
  if @with_margin(a.square) < b.square { return -1 }
  if @with_margin(b.square) < a.square { return 1 }
  if a.is_exact and b.is_exact { return Int(a.square > b.square) - Int(a.square < b.square) }

  // Copies of a point are the commonest tie, and needn't be added up.
  if a.from == b.from and @are_copies(a.to, b.to) { return 0 }

  if a.from == b.from {
    (excess, error) = @excess(b, @point(a.to))
    if excess.abs() > error {
      return if excess < 0.0 { -1 } else { 1 }
    }
  }

  var difference = @exact_square(a)
  difference.subtract_square(@point(b.from), @point(b.to))
  difference.sign()
}

// Returns true only if `place` is farther from where the distance starts than its end is, by more
// than `spare`.
pub fn Cloud.falls_short(self, distance: Distance, place: [F64], spare: F64 = 0.0) -> Bool {
  (excess, error) = @excess(distance, place)
  if spare == 0.0 { return excess > error }

  // (d + s)² - d² is s (2d + s). The second factor is shrunk, since s alone could underflow.
  excess
    > error + @with_margin(spare * (shrink * (2.0 * @root_upper_bound(distance.square) + spare)))
}

// Returns an estimate of how much the distance's square would grow if it ended at `place`, and the
// most that it's off by. Both are times `shrink`. No term is rounded more than
// `dimensions + 4` times, and if anything overflows, the error isn't finite.
fn Cloud.excess(self, distance: Distance, place: [F64]) -> (F64, F64) {
  (excess, size) = estimate_excess(@point(distance.from), place, @point(distance.to))
  (excess, size * @margin() + F64.smallest_normal())
}

// `compare` is right about any two distances from one point. This is part of `probe.is_exact`.
pub spec fn Cloud.compares_exactly(self) -> Bool {
  opaque

  every a: Distance {
    every b: Distance {
      if a.from == b.from
          and @has_measured(a)
          and @has_measured(b)
          and @compare(a, b) returns order {
        (order < 0) == (rules.square(self, a.from, a.to) < rules.square(self, a.from, b.to))
          and (order == 0) == (rules.square(self, a.from, a.to) == rules.square(self, a.from, b.to))
      }
    }
  }
}

pub spec fn Cloud.has_measured(self, distance: Distance) -> Bool {
  opaque

  @distance(distance.from, distance.to) returns _
    and identical(@distance(distance.from, distance.to), distance)
}

// Returns the least radius that the distance is within. That's infinite if no F64 is enough.
pub fn Cloud.round_up(self, distance: Distance) -> F64 {
  if @is_zero(distance) { return 0.0 }
  if distance.is_exact {
    root = distance.square.sqrt()
    return if @is_within(distance, root) { root } else { root.nextafter(F64.infinity()) }
  }

  precise.square(@point(distance.from), @point(distance.to))?.root_rounded_up()
    else @round_up_exactly(distance)
}

fn Cloud.round_up_exactly(self, distance: Distance) -> F64 {
  square = @exact_square(distance)

  // The floats from zero up are in the same order as their bits.
  var low: u64 = 0, high = F64.infinity().bits()
  while low < high {
    decreases high - low

    middle = low + (high - low) / 2
    radius = F64.from_bits(middle)
    is_enough = @is_within_by_estimate(distance, radius) else is_at_most(square, radius)
    if is_enough { high = middle } else { low = middle + 1 }
  }

  F64.from_bits(low)
}

pub fn Cloud.is_zero(self, distance: Distance) -> Bool {
  distance.square == 0.0 and @are_copies(distance.from, distance.to)
}

pub fn Cloud.are_copies(self, a: Size, b: Size) -> Bool { @point(a) == @point(b) }

// Returns none if the estimate is too close to tell.
fn Cloud.is_within_by_estimate(self, distance: Distance, radius: F64) -> Bool? {
  if @with_margin(distance.square) < radius * radius { return true }
  if @with_margin(radius * radius) < distance.square { return false }
  if radius == F64.infinity() or @is_zero(distance) { return true }

  // A fused multiply-add rounds only once, so its sign is right.
  if distance.is_exact { radius.mul_add(radius, -distance.square) >= 0.0 } else { none }
}

// Returns more than an estimated square, by enough to cover its error and that of another one.
// Each rounding is off by at most half an epsilon, or by far less than a normal F64 if it
// underflows, and no term is rounded more than `dimensions + 3` times.
fn Cloud.with_margin(self, square: F64) -> F64 {
  square * (1.0 + @margin()) + F64.smallest_normal()
}

fn Cloud.margin(self) -> F64 { 2.0 * F64(@dimensions + 8) * F64.epsilon() }

fn Cloud.exact_square(self, distance: Distance) -> exact.Sum {
  var square = exact.Sum()
  square.add_square(@point(distance.from), @point(distance.to))
  square
}

fn is_at_most(square: exact.Sum, radius: F64) -> Bool {
  var excess = square
  excess.subtract_square([radius], [0.0])
  excess.sign() <= 0
}

pub simd fn is_whole(place: [F64]) -> Bool {
  var fractions = 0
  for x in place { fractions +%= Int(x != x.floor()) }
  fractions == 0
}

pub simd fn estimate_square(a: [F64], b: [F64]) -> F64 {
  require a.size == b.size

  var sums = [0.0; 32], at: Size = 0
  while at + 32 <= a.size {
    for k in 0..32 {
      sums[k] = (a[at + k] - b[at + k]).mul_add(a[at + k] - b[at + k], sums[k])
    }

    at += 32
  }

  var eight = [0.0; 8], four = [0.0; 4], rest = 0.0
  for k in 0..8 {
    eight[k] = (sums[k] + sums[k + 8]) + (sums[k + 16] + sums[k + 24])
  }

  while at + 8 <= a.size {
    for k in 0..8 {
      eight[k] = (a[at + k] - b[at + k]).mul_add(a[at + k] - b[at + k], eight[k])
    }

    at += 8
  }

  for i in at..a.size { rest = (a[i] - b[i]).mul_add(a[i] - b[i], rest) }
  for k in 0..4 { four[k] = eight[k] + eight[k + 4] }
  (four[0] + four[2]) + (four[1] + four[3]) + rest
}

// This power of two leaves room to multiply the largest F64 by an ordinary length.
const shrink = 1.0.ldexp(-100)

// Estimates |a - from|² - |b - from|², and adds up the sizes of its terms. Each has a - b as a
// factor. So it tells apart two points that are near each other, however far off `from` is.
simd fn estimate_excess(from: [F64], a: [F64], b: [F64]) -> (F64, F64) {
  require a.size == from.size, b.size == from.size

  var sums = [0.0; 8], sizes = [0.0; 8], at: Size = 0
  while at + 8 <= from.size {
    for k in 0..8 {
      (sums[k], sizes[k]) = add_excess(sums[k], sizes[k], from[at + k], a[at + k], b[at + k])
    }

    at += 8
  }

  var sum = 0.0, size = 0.0
  for i in at..from.size { (sum, size) = add_excess(sum, size, from[i], a[i], b[i]) }
  for k in 0..8 { (sum, size) = (sum + sums[k], size + sizes[k]) }
  (sum, size)
}

inline fn add_excess(sum: F64, size: F64, from: F64, a: F64, b: F64) -> (F64, F64) {
  (to_a, to_b) = (shrink * (a - from), shrink * (b - from))
  ((a - b).mul_add(to_a + to_b, sum), (a - b).abs().mul_add(to_a.abs() + to_b.abs(), size))
}
