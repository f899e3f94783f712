// Chooses the radii of a ladder. A rung is a radius's place in one, counting from the smallest.

import sorted/numbers

// It has at least one radius, they're all finite and above zero, and they rise.
pub spec fn is_ladder(radii: [F64]) -> Bool {
  radii.size > 0
    and (every radius in radii { 0.0 < radius < F64.infinity() })
    and every rung in 1..radii.size { radii[rung - 1] < radii[rung] }
}

// Returns the radii in rising order, with no repeats.
pub fn in_order(radii: [F64]) -> List<F64> {
  spec are_good = radii.size > 0 and every radius in radii { 0.0 < radius < F64.infinity() }
  claim if are_good {
    is_ladder(result) and every radius in radii { result[0] <= radius }
  }

  claim if are_good {
    every radius in result {
      any given in radii { identical(given, radius) }
    }
  }

  var ladder = radii.sorted()
  ladder.dedup()
  ladder
}

const suggested_steps = 19

// Returns a ladder that spans nearly all of the core radii, or none if each is zero or infinite.
pub fn suggest(core_radii: [F64]) -> List<F64>? {
  claim (result is not none) == any radius in core_radii { 0.0 < radius < F64.infinity() }
  claim if result is some(ladder) { is_ladder(ladder) and ladder.size <= 20 }
  claim if result is some(ladder) {
    every radius in ladder { not is_in_cut(radius, trimmed(core_radii)) }
  }

  var remaining = core_radii.filter(radius => 0.0 < radius < F64.infinity())
  if remaining.is_empty() { return none }

  numbers.sort_floats(edit remaining)
  hundredth = remaining.size / 100
  highest = remaining[remaining.size - 1 - hundredth]
  spanning(remaining[hundredth], min(2.0 * highest, F64.max_value()))
}

// The core radii that a suggested ladder has to span, in rising order.
spec fn trimmed(core_radii: [F64]) -> [F64] {
  rising = core_radii.filter(radius => 0.0 < radius < F64.infinity()).sorted()
  rising[rising.size / 100..rising.size - rising.size / 100]
}

// A fused multiply-add rounds only once, so its sign says if one is over 1,000 times the other.
spec fn is_in_cut(radius: F64, rising: [F64]) -> Bool {
  any i in 1..rising.size {
    rising[i - 1].mul_add(1000.0, -rising[i]) < 0.0 and 2.0 * rising[i - 1] < radius < rising[i]
  }
}

// Near either end of the F64s, rounding can make a radius repeat another or pass the last.
fn spanning(first: F64, last: F64) -> List<F64> {
  require 0.0 < first <= last < F64.infinity()
  claim is_ladder(result) and result.size <= 20
  claim result[0] == first and result[result.size - 1] == last

  var ladder: List<F64> = [first]
  for step in 1..suggested_steps {
    radius = part_way(first, last, step)
    if ladder[ladder.size - 1] < radius < last { ladder.push(radius) }
  }

  if first < last { ladder.push(last) }
  ladder
}

// Returns first * (last / first)^(step / 19). That ratio can overflow, so the whole powers of two
// are kept apart from the rest.
fn part_way(first: F64, last: F64, step: Int) -> F64 {
  (first_fraction, first_exponent) = first.frexp()
  (last_fraction, last_exponent) = last.frexp()
  doublings = step * (last_exponent - first_exponent)
  rest = F64(doublings % suggested_steps) + F64(step) * (last_fraction / first_fraction).log2()
  (first_fraction * (rest / F64(suggested_steps)).exp2()).ldexp(
    first_exponent + doublings / suggested_steps
  )
}
