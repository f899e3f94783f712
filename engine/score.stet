// Sums of core points divided by radii, and exact answers about which is more. Bounds in F64 settle
// nearly every question, and a fraction of big integers settles the rest.

import big { Integer }
import ./exact

// The sum of the runs is from `low` to `high`.
pub type Score { low: F64, high: F64, runs: List<Run> }

// So many core points at each of the rungs from `start` to just before `end`. A group's core points
// only grow, so it has no more runs than points, however long the ladder is.
data Run { cores: Size, start: Size, end: Size }

pub fn Score.zero() -> Score { Score { low: 0.0, high: 0.0, runs: [] } }

// Adds `cores` divided by the radius at a rung.
pub fn Score.add_rung(edit self, cores: Size, ladder: [F64], rung: Size) {
  term = F64(cores) / ladder[rung]
  @add_bounds(just_below(term), just_above(term))
  if edit @runs.last() is some(run) and run.cores == cores and run.end == rung {
    run.end += 1
  } else {
    @runs.push(Run { cores, start: rung, end: rung + 1 })
  }
}

pub fn Score.add(edit self, take other: Score) {
  @add_bounds(other.low, other.high)
  @runs.append(other.runs)
}

fn Score.add_bounds(edit self, low: F64, high: F64) {
  @low = just_below(@low + low)
  @high = just_above(@high + high)
}

// A result is rounded to one of the two F64s around it, even if it overflows or underflows.
fn just_below(rounded: F64) -> F64 { rounded.nextafter(0.0) }

fn just_above(rounded: F64) -> F64 { rounded.nextafter(F64.infinity()) }

pub fn Score.is_more_than(self, other: Score, ladder: [F64]) -> Bool {
  if @low > other.high { return true }
  if @high <= other.low { return false }

  var excess = List.filled(ladder.size, 0)
  @add_cores_to(edit excess, 1)
  other.add_cores_to(edit excess, -1)
  sign_of_sum(excess, ladder) > 0
}

fn Score.add_cores_to(self, edit by_rung: [Int], factor: Int) {
  for run in @runs {
    for rung in run.start..run.end { by_rung[rung] += factor * run.cores }
  }
}

// Returns the sign of the sum of each number divided by its radius. The ladder rises, so each
// radius is its mantissa times a power of two that's at most the last one's.
fn sign_of_sum(numbers: [Int], ladder: [F64]) -> Int {
  (_, last_shift) = exact.split(ladder[ladder.size - 1])
  var numerator = Integer.from_int(0), denominator = Integer.from_int(1)
  for rung, number in numbers {
    if number == 0 { continue }

    (mantissa, shift) = exact.split(ladder[rung])
    numerator = numerator.mul_int(mantissa).add(denominator.mul_int(number).shl(last_shift - shift))
    denominator = denominator.mul_int(mantissa)
  }

  numerator.sign()
}
