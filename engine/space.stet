// The points in all three of their forms: exact, on the grid, and in tiles.

import masks
import parallel
import ./cloud { Cloud }
import ./grid { Grid }
import ./order
import ./tile { Comparison, Lane, Tile, bit, each_lane, lanes }

pub type Space {
  pub readonly cloud: Cloud,
  pub readonly grid: Grid,
  pub readonly tiles: List<Tile>,
}

pub fn Space.new(take cloud: Cloud) -> Space {
  grid = Grid(cloud)
  dimensions = order.of_dimensions(grid)
  tiles = parallel.map(order.of_points(cloud), points => Tile(grid, points, dimensions))
  Space { cloud, grid, tiles }
}

// Work on pairs of tiles is dealt into this many shares. Each keeps a few bytes for every point, so
// there can't be one for each tile.
pub fn Space.share_count(self) -> Size { min(@tiles.size, 32) }

// Finds the pairs that are within a radius, for two tiles at a time.
pub type Probe { radius: F64, near_limit: i32, far_limits: [i32; lanes], found: Comparison }

pub fn Probe.new(space: Space, radius: F64) -> Probe {
  Probe {
    radius,
    near_limit: space.grid.near_limit(radius),
    far_limits: [space.grid.far_limit(radius); lanes],
    found: Comparison {},
  }
}

// Returns those of the wanted rows that have a neighbor among the columns. Until the next call,
// `neighbors` says which.
pub simd fn Probe.run(edit self, cloud: Cloud, rows: Tile, wanted: u64, columns: Tile) -> u64 {
  var matched = tile.compare(rows, wanted, @far_limits, columns, edit @found)
  each_lane(copy matched, row => {
    near = masks.bitmask_x64(column => @found.squares[row][column] <= @near_limit)
    sure = if rows.pulled_in & bit(row) == 0 { near & ~columns.pulled_in } else { 0 }
    each_lane(@found.candidates[row] & ~sure, column => {
      distance = cloud.distance(rows.points[row], columns.points[column])
      if not cloud.is_within(distance, @radius) { @found.candidates[row] &= ~bit(column) }
    })

    if @found.candidates[row] == 0 { matched &= ~bit(row) }
  })

  matched
}

pub inline fn Probe.neighbors(self, row: Lane) -> u64 { @found.candidates[row] }
