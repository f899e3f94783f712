// Joins core points that are neighbors.

import graph { UnionFind }
import parallel
import ./census { Census }
import ./space { Probe, Space }
import ./tile { Tile, each_lane }

// Returns a number for each point. Two core points have the same one exactly when a chain of core
// neighbors joins them.
pub fn roots(space: Space, census: Census, is_core: [Bool], radius: F64) -> List<Size> {
  cores = space.tiles.map(tile => tile.lanes_where(point => is_core[point]))
  var shares = parallel.filled_by(space.share_count(), first => {
    link_share(space, census, cores, radius, first)
  })

  var joined = UnionFind()
  for edit share in shares {
    for point in 0..space.cloud.size {
      root = share.find(point)
      if root != point { _ = joined.union(root, point) }
    }
  }

  List.filled_by(space.cloud.size, point => joined.find(point))
}

fn link_share(space: Space, census: Census, cores: [u64], radius: F64, first: Size) -> UnionFind {
  var joined = UnionFind(), probe = Probe(space, radius)
  for a in first..space.tiles.size by space.share_count() {
    if cores[a] == 0 { continue }

    rows = space.tiles[a]
    for b in reverse 0..a + 1 {
      if cores[b] == 0 or not census.do_tiles_touch(a, b) { continue }

      // Inside a large group, nearly every pair of tiles is joined before its turn comes.
      columns = space.tiles[b]
      wanted = match common_root(edit joined, columns, cores[b]) {
        some(root) => cores[a] & rows.lanes_where(point => joined.find(point) != root)
        none => cores[a]
      }

      if wanted == 0 { continue }
      each_lane(probe.run(space.cloud, rows, wanted, columns), row => {
        each_lane(probe.neighbors(row) & cores[b], column => {
          _ = joined.union(rows.points[row], columns.points[column])
        })
      })
    }
  }

  joined
}

// Returns the root of a tile's core points, if they all have the same one so far.
fn common_root(edit joined: UnionFind, tile: Tile, cores: u64) -> Size? {
  root = joined.find(tile.points[cores.trailing_zeros()])
  if cores & tile.lanes_where(point => joined.find(point) != root) == 0 { root } else { none }
}
