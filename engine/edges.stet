// Finds the core point that each edge point goes with.

import parallel
import ./census { Census }
import ./nearest
import ./space { Space }

// For each point that isn't core, returns the nearest core point within the radius, if there is
// one. The lower ID wins a tie. A copy of a core point is core too, so no distance here is zero.
pub fn nearest_cores(
  space: Space,
  ids: [Int],
  census: Census,
  is_core: [Bool],
  radius: F64,
) -> List<Size?> {
  cores = space.tiles.map(tile => tile.lanes_where(point => is_core[point]))
  by_tile = parallel.filled_by(space.tiles.size, home => {
    wanted = space.tiles[home].lanes_where(point => not is_core[point] and census.counts[point] > 1)
    nearest.search(space, ids, home, wanted, 1, radius, t => {
      if census.do_tiles_touch(home, t) { cores[t] } else { 0 }
    })
  })

  var found = List<Size?>.filled(space.cloud.size, none)
  for distances in by_tile {
    for entry in distances {
      if entry is some(distance) { found[distance.from] = distance.to }
    }
  }

  found
}
