// The points in both of their forms: exact, and in tiles.

import masks
import parallel
import ./cloud { Cloud }
import ./compare { Comparison, Row }
import ./order
import ./patch { Patch }
import ./tile { Lane, Tile, bit, each_lane, lanes }

pub type Space {
  pub readonly cloud: Cloud,
  pub readonly tiles: List<Tile>,
  pub readonly patches: List<Patch>,
}

pub fn Space.new(take cloud: Cloud) -> Space {
  tiles = parallel.map(order.of_points(cloud), points => Tile(cloud, points))
  patches = patch.of_tiles(cloud, tiles)
  Space { cloud, tiles, patches }
}

// Returns, for each tile of a patch, the tiles that may hold a point within `reach` of one of its
// own. It only looks in the first `count` patches. The tiles are in rising order.
pub fn Space.tiles_near(self, home: Patch, count: Size, reach: F64) -> List<List<Size>> {
  var near = List.filled(home.end - home.start, List<Size>()), found = Comparison(@cloud)
  var ours = List<Size>(), theirs = List<Size>()
  for other in @patches[..count] {
    if not home.ball.may_reach(@cloud, other.ball, reach) { continue }

    // The wider patch's tiles are the likelier to be ruled out, so they go first.
    if home.ball.radius >= other.ball.radius {
      if not @list_reaching(edit ours, edit found, home, other, reach) { continue }
      _ = @list_reaching(edit theirs, edit found, other, home, reach)
    } else {
      if not @list_reaching(edit theirs, edit found, other, home, reach) { continue }
      _ = @list_reaching(edit ours, edit found, home, other, reach)
    }

    for t in ours { near[t - home.start].extend(theirs) }
  }

  near
}

// Lists the tiles of one patch that may reach another, and returns whether there are any.
fn Space.list_reaching(
  self,
  edit list: List<Size>,
  edit found: Comparison,
  from: Patch,
  to: Patch,
  reach: F64,
) -> Bool {
  list.clear()
  for t in from.start..from.end {
    if found.may_reach(@cloud, @tiles[t], to.ball, reach) { list.push(t) }
  }

  not list.is_empty()
}

// Work on pairs of tiles is dealt into this many shares. Each keeps a few bytes for every point, so
// there can't be one for each patch.
pub fn Space.share_count(self) -> Size { min(@patches.size, 32) }

// Finds the pairs that are within a radius, for two tiles at a time.
pub type Probe {
  radius: F64,
  limits: Row,
  // A little less than the radius's square, in the comparison's units.
  sure_square: F32,
  found: Comparison,
  masks: [u64; lanes],
}

pub fn Probe.new(cloud: Cloud, radius: F64) -> Probe {
  scaled = min(radius * cloud.scale, 1e19)
  Probe {
    radius,
    limits: [compare.limit_for(cloud, radius); lanes],
    sure_square: F32(0.999999 * scaled * scaled),
    found: Comparison(cloud),
    masks: [u64(0); lanes],
  }
}

// Returns those of the wanted rows that have a neighbor among the columns. Until the next call,
// `neighbors` says which.
pub simd fn Probe.run(edit self, cloud: Cloud, rows: Tile, wanted: u64, columns: Tile) -> u64 {
  if wanted == 0 or not rows.ball.may_reach(cloud, columns.ball, @radius) { return 0 }
  if @are_all_neighbors(cloud, rows, columns) {
    @masks = [columns.present; lanes]
    return wanted
  }

  var matched = @found.run(cloud, rows, wanted, columns, @limits, @radius)
  sure_below = @sure_square - @found.tolerance
  each_lane(copy matched, row => {
    sure = masks.bitmask_x64(column => @found.squares[row][column] < sure_below)
    var neighbors = @found.candidates(row)
    each_lane(neighbors & ~sure, column => {
      distance = cloud.distance(rows.points[row], columns.points[column])
      if not cloud.is_within(distance, @radius) { neighbors &= ~bit(column) }
    })

    @masks[row] = neighbors
    if neighbors == 0 { matched &= ~bit(row) }
  })

  matched
}

fn Probe.are_all_neighbors(self, cloud: Cloud, rows: Tile, columns: Tile) -> Bool {
  if rows.is_one_place and columns.is_one_place {
    return cloud.is_within(cloud.distance(rows.points[0], columns.points[0]), @radius)
  }

  rows.ball.radius + columns.ball.radius <= @radius
    and rows.ball.farthest(cloud, columns.ball) <= @radius
}

pub inline fn Probe.neighbors(self, row: Lane) -> u64 { @masks[row] }
