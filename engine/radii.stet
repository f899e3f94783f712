// Works out what radius each point needs to be core, and which of those to suggest.

import parallel
import ./nearest { Findings, Searcher }
import ./patch { Patch }
import ./space { Space }

// Returns, for each point, the least radius at which it has `min_points` neighbors.
pub fn core_radii(space: Space, min_points: Size) -> List<F64> {
  require 1 <= min_points <= space.cloud.size

  findings = search(space, min_points, F64.infinity())
  by_tile = parallel.filled_by(findings.size, t => {
    List.filled_by(
      space.tiles[t].points.size,
      lane => findings[t].measure(space.cloud, space.tiles[t], lane),
    )
  })

  List.filled_by(space.cloud.size, point => {
    (t, lane) = space.locate(point)
    by_tile[t][lane]
  })
}

// Returns what's found for each tile.
fn search(space: Space, rank: Size, cap: F64) -> List<Findings> {
  var findings = List<Findings>()
  for found in take parallel.map(space.patches, home => search_patch(space, home, rank, cap)) {
    findings.append(found)
  }

  findings
}

fn search_patch(space: Space, home: Patch, rank: Size, cap: F64) -> List<Findings> {
  has_enough = space.tiles[home.start..home.end].sum(tile => tile.points.size) >= rank
  reach = if has_enough { min(cap, 2.0 * home.ball.radius) } else { cap }
  near = space.tiles_near(home, space.patches.size, reach)
  var searcher = Searcher(space.cloud, rank, cap)
  List.filled_by(near.size, at => searcher.run(space, space.tiles[home.start + at], near[at]))
}

// Returns the largest radius that's still typical, which is one that's at most three median
// absolute deviations above the median. The median itself would leave half of every clump short of
// neighbors, and a mean or a high percentile would be dragged out by the strays.
pub fn largest_typical(radii: [F64]) -> F64 {
  require not radii.is_empty()

  middle = median(radii)
  if middle == F64.infinity() { return middle }

  fence = middle + 3.0 * median(radii.map(radius => (radius - middle).abs()))
  var largest = middle
  for radius in radii {
    if largest < radius <= fence { largest = radius }
  }

  largest
}

// Of two middle values, this is the higher.
fn median(values: [F64]) -> F64 { values.sorted()[values.size / 2] }
