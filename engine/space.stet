// The points in both of their forms: exact, and in tiles.

import parallel
import ./cloud { Cloud }
import ./compare { Comparison, Row }
import ./order
import ./patch { Patch }
import ./sketch { Sketch }
import ./tile { Lane, Tile, bit, each_lane, lanes }

pub type Space {
  pub readonly cloud: Cloud,
  pub readonly tiles: List<Tile>,
  pub readonly patches: List<Patch>,
  is_whole: Bool,
  // Each point's tile times 64, plus its lane.
  pub readonly slots: List<Size>,
}
  claim are_slots(@tiles, @slots) and @slots.size == @cloud.size
  claim patch.are_in_order(@patches, @tiles.size)

// Every point is in exactly one lane, and no lane holds anything else.
pub spec fn are_slots(tiles: [Tile], slots: [Size]) -> Bool {
  (every point, slot in slots {
    slot / lanes < tiles.size and tiles[slot / lanes].points.get(slot % lanes) == point
  })
    and every t, tile in tiles {
      every lane, point in tile.points { slots.get(point) == t * lanes + lane }
    }
}

pub fn Space.new(take cloud: Cloud, take sketches: List<Sketch>) -> Space {
  claim identical(result.cloud, cloud)

  tiles = parallel.map(members_of_tiles(sketches), points => Tile(cloud, points))
  Space.of_tiles(cloud, tiles)
}

fn Space.of_tiles(take cloud: Cloud, take tiles: List<Tile>) -> Space {
  claim identical(result.cloud, cloud)

  patches = patch.of_tiles(cloud, tiles)
  slots = slots_of(tiles, cloud.size)
  Space { cloud, is_whole: tiles.all(tile => tile.is_whole), tiles, patches, slots }
}

// Nothing is proved of how the points are dealt into tiles, so this checks that each is in just
// one.
fn slots_of(tiles: [Tile], size: Size) -> List<Size> {
  claim are_slots(tiles, result) and result.size == size

  nowhere = tiles.size * lanes
  var slots = List<Size>.filled(size, nowhere)
  for t, tile in tiles {
    invariant slots.size == size
    invariant every point, slot in slots {
      slot == nowhere or slot / lanes < t and tiles[slot / lanes].points.get(slot % lanes) == point
    }

    invariant every done in 0..t {
      every lane, point in tiles[done].points { slots.get(point) == done * lanes + lane }
    }

    for lane, point in tile.points {
      invariant slots.size == size
      invariant every other, slot in slots {
        slot == nowhere
          or slot / lanes <= t and tiles[slot / lanes].points.get(slot % lanes) == other
      }

      invariant every done in 0..t {
        every k, other in tiles[done].points { slots.get(other) == done * lanes + k }
      }

      invariant every k in 0..lane { slots.get(tile.points[k]) == t * lanes + k }

      if slots[point] != nowhere { panic("a point is in two lanes") }
      slots[point] = t * lanes + lane
    }
  }

  if slots.has(nowhere) { panic("a point is in no tile") }
  slots
}

// This frees the sketches before the tiles are made.
fn members_of_tiles(take sketches: List<Sketch>) -> List<List<Size>> { order.of_points(sketches) }

// Returns the tile and the lane that a point is in.
pub inline fn Space.locate(self, point: Size) -> (Size, Lane) {
  (@slots[point] / lanes, @slots[point] % lanes)
}

// Returns, for each tile of a patch, the tiles that may hold a point within `reach` of one of its
// own. It only looks in the first `count` patches. The tiles are in rising order.
pub fn Space.tiles_near(self, home: Patch, count: Size, reach: F64) -> List<List<Size>> {
  var near = List.filled(home.end - home.start, List<Size>()), found = Comparison(@cloud)
  var ours = List<Size>(), theirs = List<Size>()
  for other in @patches[..count] {
    if not home.ball.may_reach(@cloud, other.ball, reach) { continue }

    // The wider patch's tiles are the likelier to be ruled out, so they go first.
    if home.ball.radius >= other.ball.radius {
      if not @list_reaching(edit ours, edit found, home, other, reach) { continue }
      _ = @list_reaching(edit theirs, edit found, other, home, reach)
    } else {
      if not @list_reaching(edit theirs, edit found, other, home, reach) { continue }
      _ = @list_reaching(edit ours, edit found, home, other, reach)
    }

    for t in ours { near[t - home.start].extend(theirs) }
  }

  near
}

// Lists the tiles of one patch that may reach another, and returns whether there are any.
fn Space.list_reaching(
  self,
  edit list: List<Size>,
  edit found: Comparison,
  from: Patch,
  to: Patch,
  reach: F64,
) -> Bool {
  list.clear()
  for t in from.start..from.end {
    if found.may_reach(@cloud, @tiles[t], to.ball, reach) { list.push(t) }
  }

  not list.is_empty()
}

// Work on pairs of tiles is dealt into this many shares. Each may keep four bytes for every point,
// so there can only be more of them if the points are large anyway.
pub fn Space.share_count(self) -> Size { min(@patches.size, max(@cloud.dimensions / 2, 32)) }

// Finds the pairs that are within a radius, for two tiles at a time.
pub type Probe {
  radius: F64,
  limits: Row,
  // A little less than the radius's square, in the comparison's units.
  sure_square: F32,
  found: Comparison,
  masks: [u64; lanes],
}

pub fn Probe.new(space: Space, asked: F64) -> Probe {
  cloud = space.cloud
  radius = if space.is_whole { clear_of_ties(asked) } else { asked }
  scaled = min(radius * cloud.scale, 1e19)
  Probe {
    radius,
    limits: [compare.limit_for(cloud, radius); lanes],
    sure_square: F32(0.999999 * scaled * scaled),
    found: Comparison(cloud),
    masks: [u64(0); lanes],
  }
}

// Whole points are a whole square apart, and many pairs may be right on the radius. This returns a
// radius with the same neighbors, whose square is halfway between two whole numbers.
fn clear_of_ties(radius: F64) -> F64 {
  if radius > 1e7 { return radius }

  // A fused multiply-add rounds only once, so its sign is right.
  square = (radius * radius).floor()
  (if radius.mul_add(radius, -square) >= 0.0 { square + 0.5 } else { square - 0.5 }).sqrt()
}

// Returns those of the wanted rows that have a neighbor among the columns. Until the next call,
// `neighbors` says which.
pub fn Probe.run(edit self, cloud: Cloud, rows: Tile, wanted: u64, columns: Tile) -> u64 {
  if not rows.ball.may_reach(cloud, columns.ball, @radius) { return 0 }
  if @are_all_neighbors(cloud, rows, columns) {
    @masks = [columns.present; lanes]
    return wanted & rows.present
  }

  matched = @found.run(cloud, rows, wanted, columns, @limits, @radius)
  @confirm(cloud, rows, matched, columns, u64.max_value())
}

// Does the same for the pairs in one tile. A row only gets the neighbors that come before it.
pub fn Probe.run_within(edit self, cloud: Cloud, tile: Tile) -> u64 {
  if @are_all_neighbors(cloud, tile, tile) {
    for row in 0..lanes { @masks[row] = bit(row) - 1 }
    return tile.present & ~bit(0)
  }

  @confirm(cloud, tile, @found.run_within(cloud, tile, @limits, @radius), tile, 0)
}

// Measures the candidates that are too close to call. `later` masks each row's later columns.
simd fn Probe.confirm(
  edit self,
  cloud: Cloud,
  rows: Tile,
  hopeful: u64,
  columns: Tile,
  later: u64,
) -> u64 {
  sure_below = @sure_square - @found.tolerance
  var matched: u64 = 0
  each_lane(hopeful, row => {
    var neighbors = @found.candidates(row) & (later | (bit(row) - 1))
    each_lane(neighbors & ~@found.columns_below(row, sure_below), column => {
      distance = cloud.distance(rows.points[row], columns.points[column])
      if not cloud.is_within(distance, @radius) { neighbors &= ~bit(column) }
    })

    @masks[row] = neighbors
    matched |= u64(neighbors != 0) << row
  })

  matched
}

fn Probe.are_all_neighbors(self, cloud: Cloud, rows: Tile, columns: Tile) -> Bool {
  if rows.is_one_place and columns.is_one_place {
    return cloud.is_within(cloud.distance(rows.points[0], columns.points[0]), @radius)
  }

  rows.ball.radius + columns.ball.radius <= @radius
    and rows.ball.farthest(cloud, columns.ball) <= @radius
}

pub inline fn Probe.neighbors(self, row: Lane) -> u64 { @masks[row] }
