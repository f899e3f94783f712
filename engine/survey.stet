// Searches a whole table for its core radii, and answers for each point by its index.

import parallel
import ./findings { Findings }
import ./nearest { Searcher }
import ./patch { Patch }
import ./space { Space }
import ./tile { Lane, bit, each_lane }
import ./typical { Bounds }

// Returns, for each point, the least radius at which it has `min_points` neighbors.
pub fn core_radii(space: Space, min_points: Size) -> List<F64> {
  require 1 <= min_points <= space.cloud.size

  Survey(space, space.tiles.map(tile => tile.present), min_points, F64.infinity()).measure_all()
}

// There are findings for each of the space's tiles.
pub type Survey { space: read Space, findings: List<Findings> }

// Searches for the least radius at which each point has `rank` neighbors. `wanted` has a mask of
// lanes for each tile. A radius that isn't wanted is given as infinite, and so may one beyond
// `cap`.
pub fn Survey.new(space: Space, wanted: [u64], rank: Size, cap: F64) -> Survey {
  from space

  // The strays' patches are last in the list and take longest, so they start first.
  last = space.patches.size - 1
  var found = parallel.filled_by(
    last + 1,
    i => search_patch(space, space.patches[last - i], wanted, rank, cap),
  )
  var findings = List<Findings>()
  findings.reserve_exact(space.tiles.size)
  while found.pop() is some(more) { findings.append(more) }
  Survey { space, findings }
}

fn search_patch(space: Space, home: Patch, wanted: [u64], rank: Size, cap: F64) -> List<Findings> {
  from space

  has_enough = space.tiles[home.start..home.end].sum(tile => tile.points.size) >= rank
  reach = if has_enough { min(cap, 2.0 * home.ball.radius) } else { cap }
  is_wanted = wanted[home.start..home.end].any(mask => mask != 0)
  near = space.tiles_near(home, if is_wanted { space.patches.size } else { 0 }, reach)
  var searcher = Searcher(space.cloud, rank, cap)
  List.filled_by(near.size, at => {
    t = home.start + at
    searcher.run(space, space.tiles[t], wanted[t], near[at])
  })
}

// Returns the findings for a point's tile, and its lane there.
inline fn Survey.locate(self, point: Size) -> (read Findings, Lane) {
  (t, lane) = @space.locate(point)
  (@findings[t], lane)
}

pub fn Survey.size(self) -> Size { @space.cloud.size }

pub fn Survey.bounds_of(self, point: Size) -> Bounds {
  (found, lane) = @locate(point)
  found.bounds_of(lane)
}

pub fn Survey.measure(self, point: Size) -> F64 {
  (found, lane) = @locate(point)
  found.measure(lane)
}

pub fn Survey.is_beyond(self, point: Size, radius: F64) -> Bool {
  (found, lane) = @locate(point)
  found.is_beyond(lane, radius)
}

// Returns every point's radius, in the input's order. Going a tile at a time keeps the points that
// are measured in the cache.
fn Survey.measure_all(self) -> List<F64> {
  by_tile = parallel.map(@findings, found => found.measure_all())
  List.filled_by(@space.cloud.size, point => {
    (t, lane) = @space.locate(point)
    by_tile[t][lane]
  })
}

// Returns the wanted points whose radii aren't zero, in the input's order.
pub fn Survey.points_above_zero(self) -> List<Size> {
  by_tile = parallel.map(@findings, found => found.lanes_above_zero())
  List<Size>.filled_by(@space.cloud.size, point => point).into_filtered(point => {
    (t, lane) = @space.locate(point)
    by_tile[t] & bit(lane) != 0
  })
}

const sampled_tiles = 24

// Returns upper bounds on the radii in a few tiles' wanted lanes, or nothing for a small table.
// Each is searched for in just its own patch, and a radius that's zero there is given as zero.
pub fn sample(space: Space, wanted: [u64], rank: Size) -> List<F64> {
  if space.tiles.size < 2 * sampled_tiles { return [] }

  tiles = List<Size>.filled_by(wanted.size, t => t).into_filtered(t => wanted[t] != 0)
  count = min(tiles.size, sampled_tiles)
  parallel
    .filled_by(count, i => {
      t = tiles[(2 * i + 1) * tiles.size / (2 * count)]
      home = space.patches[space.patches.partition_point(patch => patch.end <= t)]
      var searcher = Searcher(space.cloud, rank, F64.infinity()), highs = List<F64>()
      near = List<Size>.filled_by(home.end - home.start, at => home.start + at)
      findings = searcher.run(space, space.tiles[t], wanted[t], near)
      each_lane(wanted[t], lane => {
        is_zero = findings.is_zero(lane)
        highs.push(if is_zero { 0.0 } else { findings.bounds_of(lane).high })
      })

      highs
    })
    .flatten()
}
