// Chooses the radii of a ladder. A rung is a radius's place in one, counting from the smallest.

import sorted/numbers

// It has at least one radius, they're all finite and above zero, and they rise.
pub spec fn is_ladder(radii: [F64]) -> Bool {
  radii.size > 0
    and (every radius in radii { 0.0 < radius < F64.infinity() })
    and every rung in 1..radii.size { radii[rung - 1] < radii[rung] }
}

// Returns the radii in rising order, with no repeats.
pub fn in_order(radii: [F64]) -> List<F64> {
  spec are_good = radii.size > 0 and every radius in radii { 0.0 < radius < F64.infinity() }
  claim if are_good {
    is_ladder(result) and every radius in radii { result[0] <= radius }
  }

  claim if are_good {
    every radius in result {
      any given in radii { identical(given, radius) }
    }
  }

  var ladder = radii.sorted()
  ladder.dedup()
  ladder
}

const suggested_steps = 19

// Returns a ladder that spans nearly all of the core radii, or none if each is zero or infinite. It
// steps over the wide jumps between them, as far outliers leave.
pub fn suggest(core_radii: [F64]) -> List<F64>? {
  claim (result is not none) == any radius in core_radii { 0.0 < radius < F64.infinity() }
  claim if result is some(ladder) { is_ladder(ladder) and ladder.size <= 20 }
  claim if result is some(ladder) {
    every radius in ladder { not is_in_cut(radius, trimmed(core_radii)) }
  }

  var remaining = core_radii.filter(radius => 0.0 < radius < F64.infinity())
  if remaining.is_empty() { return none }

  spec unsorted = remaining
  numbers.sort_floats(edit remaining)
  proof permutation_sorted(unsorted.sorted(), remaining, (a, b) => a < b)
  hundredth = remaining.size / 100
  rising = remaining[hundredth..remaining.size - hundredth]
  prove identical(rising, trimmed(core_radii))
  stretches = uncut(rising)
  prove every stretch in stretches {
    every radius: F64 {
      if stretch.first <= radius <= stretch.last { not is_in_cut(radius, rising) }
    }
  }

  spanning(stretches)
}

// The core radii that a suggested ladder has to span, in rising order.
spec fn trimmed(core_radii: [F64]) -> [F64] {
  rising = core_radii.filter(radius => 0.0 < radius < F64.infinity()).sorted()
  rising[rising.size / 100..rising.size - rising.size / 100]
}

spec fn is_in_cut(radius: F64, rising: [F64]) -> Bool {
  any i in 1..rising.size {
    is_jump(rising, i) and 2.0 * rising[i - 1] < radius < rising[i]
  }
}

// It's more than 1,000 times the one before. A fused multiply-add rounds only once, so its sign is
// right.
spec fn is_jump(rising: [F64], i: Int) -> Bool {
  0 < i < rising.size and rising[i - 1].mul_add(1000.0, -rising[i]) < 0.0
}

// The radii between two cuts, or between a cut and an end of the ladder.
data Stretch { first: F64, last: F64 }

// A core radius that's more than this many times the one before leaves a cut.
const widest_jump = 1000.0

// Returns what the cuts leave of the span from the lowest core radius to twice the highest.
fn uncut(rising: [F64]) -> List<Stretch> {
  proved require rising.size > 0, every radius in rising { 0.0 < radius < F64.infinity() }
  proved require rising.is_sorted()
  claim can_be_spanned(result) and every stretch in result { stretch.misses_cuts(rising) }

  var stretches = List<Stretch>(), start: Size = 0
  for i in 1..rising.size {
    invariant start < i and every j in start + 1..i { not has_cut_below(rising, j) }
    invariant every stretch in stretches {
      0.0 < stretch.first <= stretch.last <= rising[start] and stretch.misses_cuts(rising)
    }

    // The first test follows from the second, but the prover can't see that for huge radii.
    (lower, higher) = (rising[i - 1], rising[i])
    if 2.0 * lower < higher and lower.mul_add(widest_jump, -higher) < 0.0 {
      prove every j in 1..rising.size {
        (if j <= start { rising[j] <= rising[start] })
          and if j >= i { 2.0 * rising[i - 1] <= 2.0 * rising[j - 1] }
      }

      stretches.push(Stretch { first: rising[start], last: 2.0 * lower })
      start = i
    }
  }

  last = min(2.0 * rising[rising.size - 1], F64.max_value())
  stretches.push(Stretch { first: rising[start], last })
  stretches
}

spec fn can_be_spanned(stretches: [Stretch]) -> Bool {
  stretches.size > 0
    and stretches[0].first <= stretches[stretches.size - 1].last
    and every stretch in stretches { 0.0 < stretch.first <= stretch.last < F64.infinity() }
}

spec fn has_cut_below(rising: [F64], i: Int) -> Bool {
  is_jump(rising, i) and 2.0 * rising[i - 1] < rising[i]
}

spec fn Stretch.misses_cuts(self, rising: [F64]) -> Bool {
  every i in 1..rising.size {
    if has_cut_below(rising, i) { @last <= 2.0 * rising[i - 1] or rising[i] <= @first }
  }
}

// Near either end of the F64s, rounding can make a radius repeat another.
fn spanning(stretches: [Stretch]) -> List<F64> {
  proved require can_be_spanned(stretches)
  claim is_ladder(result) and result.size <= 20
  claim result[0] == stretches[0].first
    and result[result.size - 1] == stretches[stretches.size - 1].last
  claim every radius in result {
    any stretch in stretches { stretch.first <= radius <= stretch.last }
  }

  (first, last) = (stretches[0].first, stretches[stretches.size - 1].last)
  var ladder: List<F64> = [first]
  for step in 1..suggested_steps {
    radius = part_way(stretches, step)
    if ladder[ladder.size - 1] < radius < last { ladder.push(radius) }
  }

  if first < last { ladder.push(last) }
  ladder
}

// Returns the radius that's `step` nineteenths of the way up the stretches, by ratio.
fn part_way(stretches: [Stretch], step: Int) -> F64 {
  var total = Doublings {}
  for stretch in stretches { total.add(1, stretch.doublings()) }

  var nineteenths = Doublings {}, at: Size = 0
  nineteenths.add(step, total)
  while at < stretches.size - 1 {
    var beyond = nineteenths
    beyond.add(-suggested_steps, stretches[at].doublings())
    if F64(beyond.whole) + beyond.rest <= 0.0 { break }

    (nineteenths, at) = (beyond, at + 1)
  }

  stretches[at].radius_after(nineteenths)
}

// A ratio, as a power of two. The ratio itself can overflow, and one F64 for the power would lose
// the last few digits of a radius.
data Doublings { whole: Int = 0, rest: F64 = 0.0 }

fn Doublings.add(edit self, times: Int, other: Doublings) {
  @whole += times * other.whole
  @rest += F64(times) * other.rest
}

fn Stretch.doublings(self) -> Doublings {
  (first_fraction, first_exponent) = @first.frexp()
  (last_fraction, last_exponent) = @last.frexp()
  Doublings { whole: last_exponent - first_exponent, rest: (last_fraction / first_fraction).log2() }
}

// Rounding could put a radius that's right at an end of the stretch just inside a cut.
fn Stretch.radius_after(self, nineteenths: Doublings) -> F64 {
  (fraction, exponent) = @first.frexp()
  rest = F64(nineteenths.whole % suggested_steps) + nineteenths.rest
  (fraction * (rest / F64(suggested_steps)).exp2()).ldexp(
    exponent + nineteenths.whole / suggested_steps
  ).clamp(@first, @last)
}
