// Works out what radius each point needs to be core, and which of those to suggest.

import parallel
import ./nearest { Findings, Searcher }
import ./patch { Patch }
import ./space { Space }
import ./typical { Bounds }

// Returns, for each point, the least radius at which it has `min_points` neighbors.
pub fn core_radii(space: Space, min_points: Size) -> List<F64> {
  require 1 <= min_points <= space.cloud.size

  findings = search(space, min_points, F64.infinity())
  by_tile = parallel.filled_by(findings.size, t => {
    List.filled_by(
      space.tiles[t].points.size,
      lane => findings[t].measure(space.cloud, space.tiles[t], lane),
    )
  })

  List.filled_by(space.cloud.size, point => {
    (t, lane) = space.locate(point)
    by_tile[t][lane]
  })
}

// Returns the largest of the core radii that's still typical, leaving out those that are zero. If
// they all are, so is the result.
pub fn suggest(space: Space, min_points: Size) -> F64 {
  require 1 <= min_points <= space.cloud.size

  suggest_from(space, min_points, guess_fence(space, min_points))
}

// A stray's nearest points are slow to find, and how far past the fence it is makes no difference.
// So the search stops at a cap. If that proves to be short of the fence, it's done again.
fn suggest_from(space: Space, min_points: Size, cap: F64) -> F64 {
  first = typical_within(space, min_points, cap)
  if first.fence <= cap { return first.radius }

  // Raising the cap can only lower the fence.
  typical_within(space, min_points, first.fence).radius
}

// Returns what's typical if radii that are beyond the cap may be taken as infinite.
fn typical_within(space: Space, min_points: Size, cap: F64) -> typical.Typical {
  findings = search(space, min_points, cap)
  remaining = parallel.filter(List<Size>.filled_by(space.cloud.size, point => point), point => {
    (t, lane) = space.locate(point)
    not findings[t].is_zero(space.cloud, space.tiles[t], lane)
  })

  if remaining.is_empty() { return typical.Typical { radius: 0.0, fence: 0.0 } }

  bounds = parallel.map(remaining, point => {
    (t, lane) = space.locate(point)
    Bounds { low: findings[t].lows[lane], high: findings[t].highs[lane] }
  })

  typical.largest(bounds, i => {
    (t, lane) = space.locate(remaining[i])
    findings[t].measure(space.cloud, space.tiles[t], lane)
  })
}

const sampled_tiles = 24

// Returns a length that's likely to be a little past the fence. It searches for the points of a few
// tiles, each in just its own patch.
fn guess_fence(space: Space, min_points: Size) -> F64 {
  if space.tiles.size < 2 * sampled_tiles { return F64.infinity() }

  highs = parallel
    .filled_by(sampled_tiles, i => {
      t = (2 * i + 1) * space.tiles.size / (2 * sampled_tiles)
      home = space.patches[space.patches.partition_point(patch => patch.end <= t)]
      var searcher = Searcher(space.cloud, min_points, F64.infinity())
      near = List<Size>.filled_by(home.end - home.start, at => home.start + at)
      searcher.run(space, space.tiles[t], near).highs[..space.tiles[t].points.size].list()
    })
    .flatten()

  1.15 * typical.largest(highs.map(high => Bounds { low: high, high }), i => highs[i]).fence
}

// Returns what's found for each tile.
fn search(space: Space, rank: Size, cap: F64) -> List<Findings> {
  // The strays' patches are last in the list and take longest, so they start first.
  last = space.patches.size - 1
  var found =
    parallel.filled_by(last + 1, i => search_patch(space, space.patches[last - i], rank, cap))
  var findings = List<Findings>()
  findings.reserve_exact(space.tiles.size)
  while found.pop() is some(more) { findings.append(more) }
  findings
}

fn search_patch(space: Space, home: Patch, rank: Size, cap: F64) -> List<Findings> {
  has_enough = space.tiles[home.start..home.end].sum(tile => tile.points.size) >= rank
  reach = if has_enough { min(cap, 2.0 * home.ball.radius) } else { cap }
  near = space.tiles_near(home, space.patches.size, reach)
  var searcher = Searcher(space.cloud, rank, cap)
  List.filled_by(near.size, at => searcher.run(space, space.tiles[home.start + at], near[at]))
}
