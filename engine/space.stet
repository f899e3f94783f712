// The points in both of their forms: exact, and in tiles.

import masks
import parallel
import ./cloud { Cloud }
import ./compare { Comparison, Row }
import ./order
import ./tile { Lane, Tile, bit, each_lane, lanes }

pub type Space { pub readonly cloud: Cloud, pub readonly tiles: List<Tile> }

pub fn Space.new(take cloud: Cloud) -> Space {
  tiles = parallel.map(order.of_points(cloud), points => Tile(cloud, points))
  Space { cloud, tiles }
}

// Work on pairs of tiles is dealt into this many shares. Each keeps a few bytes for every point, so
// there can't be one for each tile.
pub fn Space.share_count(self) -> Size { min(@tiles.size, 32) }

// Finds the pairs that are within a radius, for two tiles at a time.
pub type Probe {
  radius: F64,
  limits: Row,
  // A little less than the radius's square, in the comparison's units.
  sure_square: F32,
  found: Comparison,
  masks: [u64; lanes],
}

pub fn Probe.new(cloud: Cloud, radius: F64) -> Probe {
  scaled = min(radius * cloud.scale, 1e19)
  Probe {
    radius,
    limits: [compare.limit_for(cloud, radius); lanes],
    sure_square: F32(0.999999 * scaled * scaled),
    found: Comparison(cloud),
    masks: [u64(0); lanes],
  }
}

// Returns those of the wanted rows that have a neighbor among the columns. Until the next call,
// `neighbors` says which.
pub simd fn Probe.run(edit self, cloud: Cloud, rows: Tile, wanted: u64, columns: Tile) -> u64 {
  if wanted == 0 or not rows.ball.may_reach(cloud, columns.ball, @radius) { return 0 }
  if @are_all_neighbors(cloud, rows, columns) {
    @masks = [columns.present; lanes]
    return wanted
  }

  var matched = @found.run(cloud, rows, wanted, columns, @limits, @radius)
  sure_below = @sure_square - @found.tolerance
  each_lane(copy matched, row => {
    sure = masks.bitmask_x64(column => @found.squares[row][column] < sure_below)
    var neighbors = @found.candidates(row)
    each_lane(neighbors & ~sure, column => {
      distance = cloud.distance(rows.points[row], columns.points[column])
      if not cloud.is_within(distance, @radius) { neighbors &= ~bit(column) }
    })

    @masks[row] = neighbors
    if neighbors == 0 { matched &= ~bit(row) }
  })

  matched
}

fn Probe.are_all_neighbors(self, cloud: Cloud, rows: Tile, columns: Tile) -> Bool {
  if rows.is_one_place and columns.is_one_place {
    return cloud.is_within(cloud.distance(rows.points[0], columns.points[0]), @radius)
  }

  rows.ball.radius + columns.ball.radius <= @radius
    and rows.ball.farthest(cloud, columns.ball) <= @radius
}

pub inline fn Probe.neighbors(self, row: Lane) -> u64 { @masks[row] }
