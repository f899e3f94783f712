// Finds repeated rows without a search, since their core radii are zero. It may miss some, which
// only costs the time to search for them.

import parallel
import sorted/numbers
import ./cloud { Cloud }
import ./space { Space }
import ./tile { bit }

// Returns a mask of each tile's lanes, less those that are found to have `least` points in their
// place, counting themselves.
pub fn lanes_without(space: Space, least: Size) -> List<u64> {
  var left = space.tiles.map(tile => tile.present)
  for points in repeated(space.cloud, least) {
    for point in points {
      (t, lane) = space.locate(point)
      left[t] &= ~bit(lane)
    }
  }

  left
}

// Returns lists of at least `least` copies. Of places whose hashes collide, it only tries one.
fn repeated(cloud: Cloud, least: Size) -> List<List<Size>> {
  // A key has a hash of a point's place above its index.
  index_mask = (u64(1) << cloud.size.bit_width()) - 1
  var keys =
    parallel.filled_by(cloud.size, point => (hash(cloud.point(point)) & ~index_mask) | u64(point))
  numbers.sort_u64s(edit keys)

  runs = keys.chunks_by(key => key & ~index_mask).into_filtered(run => run.size >= least)
  parallel
    .map(runs, run => {
      points = run.map(key => Size(key & index_mask))
      points.filter(point => cloud.are_copies(points[0], point))
    })
    .into_filtered(points => points.size >= least)
}

// Adding zero turns -0 into 0, which is the same place. The bits of a round number are all at the
// top, so each step folds those down.
fn hash(place: [F64]) -> u64 {
  var mixed: u64 = 0
  for x in place {
    mixed ^= (x + 0.0).bits()
    mixed = (mixed ^ (mixed >> 32)) *% 0x9e37_79b9_7f4a_7c15
  }

  mixed
}
