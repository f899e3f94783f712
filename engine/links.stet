// Joins core points that are neighbors.
//
// Inside a group, most pairs are already joined by way of others, and needn't be compared again. So
// the work goes in rounds, from tiles that are close in the list to those that are far apart, and
// each round starts from all that the earlier ones found.

import graph { UnionFind }
import parallel
import ./census { Census }
import ./space { Probe, Space }
import ./tile { Tile, each_lane }

// Returns a number for each point. Two core points have the same one exactly when a chain of core
// neighbors joins them.
pub fn roots(space: Space, census: Census, is_core: [Bool], radius: F64) -> List<Size> {
  cores = space.tiles.map(tile => tile.lanes_where(point => is_core[point]))
  var joined = UnionFind(), least_gap: Size = 0
  while least_gap < space.tiles.size {
    decreases space.tiles.size - least_gap

    end_gap = 4 * least_gap + 2
    shares = parallel.filled_by(space.share_count(), first => {
      var linker = Linker { joined, links: [], probe: Probe(space.cloud, radius) }
      for a in first..space.tiles.size by space.share_count() {
        for gap in least_gap..min(end_gap, a + 1) {
          if census.do_tiles_touch(a, a - gap) { linker.link_tiles(space, cores, a, a - gap) }
        }
      }

      linker.links
    })

    for links in shares {
      for (a, b) in links { _ = joined.union(a, b) }
    }

    least_gap = end_gap
  }

  joined.labels(space.cloud.size)
}

// One share's work in a round. `links` only has the pairs that joined two sets, so there are fewer
// of them than points.
type Linker { joined: UnionFind, links: List<(u32, u32)>, probe: Probe }

// With more points than this to join, it's quicker to compare two tiles whole.
const few_outsiders = 8

fn Linker.link_tiles(edit self, space: Space, cores: [u64], a: Size, b: Size) {
  if cores[a] == 0 or cores[b] == 0 { return }

  // A pair can only join two sets if one of its points is outside this one.
  root = @joined.find(space.tiles[a].points[cores[a].trailing_zeros()])
  outside_a = cores[a] & @lanes_outside(space.tiles[a], root)
  outside_b = cores[b] & @lanes_outside(space.tiles[b], root)
  if outside_a.count_ones() + outside_b.count_ones() <= few_outsiders {
    @link_lanes(space, a, outside_a, b, cores[b])
    @link_lanes(space, b, outside_b, a, cores[a])
  } else {
    @link_lanes(space, a, cores[a], b, cores[b])
  }
}

fn Linker.lanes_outside(edit self, tile: Tile, root: Size) -> u64 {
  tile.lanes_where(point => @joined.find(point) != root)
}

fn Linker.link_lanes(edit self, space: Space, a: Size, rows: u64, b: Size, columns: u64) {
  each_lane(@probe.run(space.cloud, space.tiles[a], rows, space.tiles[b]), row => {
    each_lane(@probe.neighbors(row) & columns, column => {
      (from, to) = (space.tiles[a].points[row], space.tiles[b].points[column])
      if @joined.union(from, to) { @links.push((u32(from), u32(to))) }
    })
  })
}
