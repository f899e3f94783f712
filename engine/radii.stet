// Works out what radius each point needs to be core, and which of those to suggest.

import parallel
import ./nearest
import ./space { Space }

// Returns, for each point, the least radius at which it has `min_points` neighbors.
pub fn core_radii(space: Space, ids: [Int], min_points: Int) -> List<F64> {
  require 1 <= min_points <= space.cloud.size

  by_tile = parallel.filled_by(space.tiles.size, home => {
    everyone = space.tiles[home].present
    nearest
      .search(space, ids, home, everyone, min_points, F64.infinity(), _ => u64.max_value())
      .map(distance => space.cloud.round_up(distance else panic("there are enough points")))
  })

  var radii = List.filled(space.cloud.size, 0.0)
  for t, tile in space.tiles {
    for lane, point in tile.points { radii[point] = by_tile[t][lane] }
  }

  radii
}

// Returns the largest radius that's still typical, which is one that's at most three median
// absolute deviations above the median. The median itself would leave half of every clump short of
// neighbors, and a mean or a high percentile would be dragged out by the strays.
pub fn largest_typical(radii: [F64]) -> F64 {
  require not radii.is_empty()

  middle = median(radii)
  if middle == F64.infinity() { return middle }

  fence = middle + 3.0 * median(radii.map(radius => (radius - middle).abs()))
  var largest = middle
  for radius in radii {
    if largest < radius <= fence { largest = radius }
  }

  largest
}

// Of two middle values, this is the higher.
fn median(values: [F64]) -> F64 { values.sorted()[values.size / 2] }
