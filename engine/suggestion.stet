// Chooses which of the core radii to suggest, and rounds it.

import parallel
import ./copies
import ./rounding
import ./space { Space }
import ./survey { Survey }
import ./typical { Bounds }

// The largest of the core radii that's still typical, leaving out those that are zero, and the
// survey that found it. If they're all zero, so is `radius`.
pub type Suggestion {
  pub readonly radius: F64,
  fence: F64,
  survey: Survey,
  // The points whose radii aren't zero.
  remaining: List<Size>,
}

pub fn suggest(space: Space, min_points: Size) -> Suggestion {
  require 1 <= min_points <= space.cloud.size

  var wanted = space.tiles.map(tile => tile.present)
  var sample = survey.sample(space, wanted, min_points)

  // Repeated rows would take most of the search's time, and drag its cap down to zero. Finding them
  // first is another pass over the table, so it's only done if the sample has some.
  if sample.has(0.0) {
    wanted = copies.lanes_without(space, min_points)
    sample = survey.sample(space, wanted, min_points)
  }

  suggest_from(space, wanted, min_points, guess_fence(sample))
}

// A stray's nearest points are slow to find, and how far past the fence it is makes no difference.
// So the search stops at a cap. If that proves to be short of the fence, it's done again.
fn suggest_from(space: Space, wanted: [u64], min_points: Size, cap: F64) -> Suggestion {
  from space

  // This ends before the second search, so that just one survey is held at a time.
  fence = {
    first = typical_within(space, wanted, min_points, cap)
    if first.fence <= cap { return first }
    first.fence
  }

  // Raising the cap can only lower the fence.
  typical_within(space, wanted, min_points, fence)
}

// Returns what's typical if radii that are beyond the cap may be taken as infinite. `wanted` has a
// mask for each tile, and only lacks lanes whose radii are zero.
fn typical_within(space: Space, wanted: [u64], min_points: Size, cap: F64) -> Suggestion {
  from space

  survey = Survey(space, wanted, min_points, cap)
  remaining = survey.points_above_zero()
  if remaining.is_empty() {
    return Suggestion { radius: 0.0, fence: 0.0, survey, remaining }
  }

  bounds = parallel.map(remaining, point => survey.bounds_of(point))
  typical.Typical { radius, fence } = typical.largest(bounds, i => survey.measure(remaining[i]))
  Suggestion { radius, fence, survey, remaining }
}

// Returns the nearest radius with so many significant digits. If that would leave no more than half
// of the points core, it's rounded up instead, since more are core at the unrounded one.
pub fn Suggestion.rounded(self, digits: Int) -> F64 {
  require digits >= 1

  closest = rounding.to_digits(@radius, digits, :half_up)
  if closest >= @radius or 2 * @count_not_core(closest) < @survey.size() { return closest }

  rounding.to_digits(@radius, digits, :up)
}

// Returns how many points aren't core at a radius. The search may have stopped at the suggested
// one, so it can't be more than that.
fn Suggestion.count_not_core(self, radius: F64) -> Size {
  require 0.0 <= radius <= @radius

  parallel.map(@remaining, point => @survey.is_beyond(point, radius)).count(is_beyond => is_beyond)
}

// Returns a length that's likely to be a little past the fence.
fn guess_fence(sample: [F64]) -> F64 {
  if sample.is_empty() { return F64.infinity() }

  1.15 * typical.largest(sample.map(high => Bounds { low: high, high }), i => sample[i]).fence
}
