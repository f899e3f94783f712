// Works out what radius each point needs to be core, and which of those to suggest.

import parallel
import ./copies
import ./findings { Findings }
import ./nearest { Searcher }
import ./patch { Patch }
import ./rounding
import ./space { Space }
import ./tile { bit, each_lane }
import ./typical { Bounds }

// Returns, for each point, the least radius at which it has `min_points` neighbors.
pub fn core_radii(space: Space, min_points: Size) -> List<F64> {
  require 1 <= min_points <= space.cloud.size

  findings = search(space, space.tiles.map(tile => tile.present), min_points, F64.infinity())
  by_tile = parallel.filled_by(findings.size, t => {
    List.filled_by(space.tiles[t].points.size, lane => findings[t].measure(lane))
  })

  List.filled_by(space.cloud.size, point => {
    (t, lane) = space.locate(point)
    by_tile[t][lane]
  })
}

// The largest of the core radii that's still typical, leaving out those that are zero, and the
// search that found it. If they're all zero, so is `radius`.
pub type Suggestion {
  pub readonly radius: F64,
  fence: F64,
  findings: List<Findings>,
  // The points whose radii aren't zero.
  remaining: List<Size>,
}

pub fn suggest(space: Space, min_points: Size) -> Suggestion {
  require 1 <= min_points <= space.cloud.size

  var wanted = space.tiles.map(tile => tile.present)
  var sample = sample_radii(space, wanted, min_points)

  // Repeated rows would take most of the search's time, and drag its cap down to zero. Finding them
  // first is another pass over the table, so it's only done if the sample has some.
  if sample.has(0.0) {
    wanted = copies.lanes_without(space, min_points)
    sample = sample_radii(space, wanted, min_points)
  }

  suggest_from(space, wanted, min_points, guess_fence(sample))
}

// A stray's nearest points are slow to find, and how far past the fence it is makes no difference.
// So the search stops at a cap. If that proves to be short of the fence, it's done again.
fn suggest_from(space: Space, wanted: [u64], min_points: Size, cap: F64) -> Suggestion {
  // This ends before the second search, so that just one's findings are held at a time.
  fence = {
    first = typical_within(space, wanted, min_points, cap)
    if first.fence <= cap { return first }
    first.fence
  }

  // Raising the cap can only lower the fence.
  typical_within(space, wanted, min_points, fence)
}

// Returns what's typical if radii that are beyond the cap may be taken as infinite. `wanted` has a
// mask for each tile, and only lacks lanes whose radii are zero.
fn typical_within(space: Space, wanted: [u64], min_points: Size, cap: F64) -> Suggestion {
  findings = search(space, wanted, min_points, cap)
  remaining = remaining_points(space, findings)
  if remaining.is_empty() {
    return Suggestion { radius: 0.0, fence: 0.0, findings, remaining }
  }

  bounds = parallel.map(remaining, point => {
    (t, lane) = space.locate(point)
    findings[t].bounds_of(lane)
  })

  typical.Typical { radius, fence } = typical.largest(bounds, i => {
    (t, lane) = space.locate(remaining[i])
    findings[t].measure(lane)
  })

  Suggestion { radius, fence, findings, remaining }
}

// Returns the nearest radius with so many significant digits. If that would leave no more than half
// of the points core, it's rounded up instead, since more are core at the unrounded one.
pub fn Suggestion.rounded(self, space: Space, digits: Int) -> F64 {
  require digits >= 1

  closest = rounding.to_digits(@radius, digits, :half_up)
  if closest >= @radius or 2 * @count_not_core(space, closest) < space.cloud.size { return closest }

  rounding.to_digits(@radius, digits, :up)
}

// Returns how many points aren't core at a radius. The search may have stopped at the suggested
// one, so it can't be more than that.
fn Suggestion.count_not_core(self, space: Space, radius: F64) -> Size {
  require 0.0 <= radius <= @radius

  parallel
    .map(@remaining, point => {
      (t, lane) = space.locate(point)
      @findings[t].is_beyond(lane, radius)
    })
    .count(is_beyond => is_beyond)
}

// Returns the wanted points whose radii aren't zero, in the input's order.
fn remaining_points(space: Space, findings: [Findings]) -> List<Size> {
  left = parallel.map(findings, found => found.lanes_above_zero())
  List<Size>.filled_by(space.cloud.size, point => point).into_filtered(point => {
    (t, lane) = space.locate(point)
    left[t] & bit(lane) != 0
  })
}

const sampled_tiles = 24

// Returns upper bounds on the radii in a few tiles' wanted lanes, or nothing for a small table.
// Each is searched for in just its own patch, and a radius that's zero there is given as zero.
fn sample_radii(space: Space, wanted: [u64], min_points: Size) -> List<F64> {
  if space.tiles.size < 2 * sampled_tiles { return [] }

  tiles = List<Size>.filled_by(wanted.size, t => t).into_filtered(t => wanted[t] != 0)
  count = min(tiles.size, sampled_tiles)
  parallel
    .filled_by(count, i => {
      t = tiles[(2 * i + 1) * tiles.size / (2 * count)]
      home = space.patches[space.patches.partition_point(patch => patch.end <= t)]
      var searcher = Searcher(space.cloud, min_points, F64.infinity()), highs = List<F64>()
      near = List<Size>.filled_by(home.end - home.start, at => home.start + at)
      findings = searcher.run(space, space.tiles[t], wanted[t], near)
      each_lane(wanted[t], lane => {
        is_zero = findings.is_zero(lane)
        highs.push(if is_zero { 0.0 } else { findings.bounds_of(lane).high })
      })

      highs
    })
    .flatten()
}

// Returns a length that's likely to be a little past the fence.
fn guess_fence(sample: [F64]) -> F64 {
  if sample.is_empty() { return F64.infinity() }

  1.15 * typical.largest(sample.map(high => Bounds { low: high, high }), i => sample[i]).fence
}

// Returns what's found for each tile's wanted lanes.
fn search(space: Space, wanted: [u64], rank: Size, cap: F64) -> List<Findings> {
  // The strays' patches are last in the list and take longest, so they start first.
  last = space.patches.size - 1
  var found = parallel.filled_by(
    last + 1,
    i => search_patch(space, space.patches[last - i], wanted, rank, cap),
  )
  var findings = List<Findings>()
  findings.reserve_exact(space.tiles.size)
  while found.pop() is some(more) { findings.append(more) }
  findings
}

fn search_patch(space: Space, home: Patch, wanted: [u64], rank: Size, cap: F64) -> List<Findings> {
  has_enough = space.tiles[home.start..home.end].sum(tile => tile.points.size) >= rank
  reach = if has_enough { min(cap, 2.0 * home.ball.radius) } else { cap }
  is_wanted = wanted[home.start..home.end].any(mask => mask != 0)
  near = space.tiles_near(home, if is_wanted { space.patches.size } else { 0 }, reach)
  var searcher = Searcher(space.cloud, rank, cap)
  List.filled_by(near.size, at => {
    t = home.start + at
    searcher.run(space, space.tiles[t], wanted[t], near[at])
  })
}
