// The points in both of their forms: exact, and in tiles.

import ./cloud { Cloud }
import ./lookout { Lookout }
import ./patch { Patch }
import ./rules
import ./sketch { Drawing }
import ./tile { Lane, Tile, lanes }
import ./tiling

pub type Space {
  pub readonly cloud: Cloud,
  pub readonly tiles: List<Tile>,
  pub readonly patches: List<Patch>,
  pub readonly is_whole: Bool,
  // Each point's tile times 64, plus its lane.
  pub readonly slots: List<Size>,
}
  claim are_slots(@tiles, @slots) and @slots.size == @cloud.size
  claim patch.are_in_order(@patches, @tiles.size)
  claim @patches.size > 0 or @tiles.size == 0

// Every point is in exactly one lane, and no lane holds anything else.
pub spec fn are_slots(tiles: [Tile], slots: [Size]) -> Bool {
  (every point, slot in slots {
    slot / lanes < tiles.size and tiles[slot / lanes].points.get(slot % lanes) == point
  })
    and every t, tile in tiles {
      every lane, point in tile.points { slots.get(point) == t * lanes + lane }
    }
}

pub fn Space.new(take cloud: Cloud, take drawing: Drawing) -> Space {
  require drawing.sketches.size == cloud.size
  claim identical(result.cloud, cloud)

  // A tile costs as much memory and time however few points it has, so no input makes many of them.
  claim result.tiles.size <= cloud.size.ceil_div(16)

  tiles = tiling.of_cloud(cloud, drawing)
  Space.of_tiles(cloud, tiles)
}

fn Space.of_tiles(take cloud: Cloud, take tiles: List<Tile>) -> Space {
  claim identical(result.cloud, cloud)

  patches = patch.of_tiles(cloud, tiles)
  slots = slots_of(tiles, cloud.size)
  Space { cloud, is_whole: tiles.all(tile => tile.is_whole), tiles, patches, slots }
}

// Nothing is proved of how the points are dealt into tiles, so this checks that each is in just
// one.
fn slots_of(tiles: [Tile], size: Size) -> List<Size> {
  claim are_slots(tiles, result) and result.size == size

  nowhere = tiles.size * lanes
  var slots = List<Size>.filled(size, nowhere)
  for t, tile in tiles {
    for lane, point in tile.points {
      invariant every other, slot in slots {
        slot == nowhere
          or slot / lanes <= t and tiles[slot / lanes].points.get(slot % lanes) == other
      }

      invariant every done in 0..t {
        every k, other in tiles[done].points { slots.get(other) == done * lanes + k }
      }

      invariant every k in 0..lane { slots.get(tile.points[k]) == t * lanes + k }

      if slots[point] != nowhere { panic("a point is in two lanes") }
      slots[point] = t * lanes + lane
    }
  }

  if slots.has(nowhere) { panic("a point is in no tile") }
  slots
}

// Returns the tile and the lane that a point is in.
pub inline fn Space.locate(self, point: Size) -> (Size, Lane) {
  (@slots[point] / lanes, @slots[point] % lanes)
}

// The point in a tile's lane, or -1 if there's none.
pub spec fn Space.point(self, t: Int, lane: Int) -> Int {
  if 0 <= t < @tiles.size and 0 <= lane < @tiles[t].points.size {
    @tiles[t].points[lane]
  } else {
    -1
  }
}

// Lane i of tile a and lane j of tile b hold points that are neighbors.
pub spec fn Space.are_near(self, radius: F64, a: Int, i: Int, b: Int, j: Int) -> Bool {
  opaque

  claim if result {
    0 <= a < @tiles.size and 0 <= b < @tiles.size and 0 <= i < lanes and 0 <= j < lanes
  }

  @point(a, i) >= 0
    and @point(b, j) >= 0
    and rules.are_neighbors(@cloud, radius, @point(a, i), @point(b, j))
}

pub proof fn nearness_is_mutual(space: Space, radius: F64, a: Int, b: Int) {
  claim every i in 0..lanes {
    every j in 0..lanes {
      space.are_near(radius, a, i, b, j) == space.are_near(radius, b, j, a, i)
    }
  } by {
    rules.neighbors_are_mutual(space.cloud, radius, space.point(a, i), space.point(b, j))
  }
}

pub proof fn is_near_itself(space: Space, radius: F64, t: Int, lane: Int) {
  require space.point(t, lane) >= 0
  claim space.are_near(radius, t, lane, t, lane)
}

pub spec fn Space.are_apart(self, radius: F64, a: Int, b: Int) -> Bool {
  every i in 0..lanes {
    every j in 0..lanes { not @are_near(radius, a, i, b, j) }
  }
}

// The list has every tile up to `a` that holds a neighbor of one of a's points.
pub spec fn Space.are_all_near(self, radius: F64, a: Int, near: [Size]) -> Bool {
  every b in 0..a + 1 { near.has(b) or @are_apart(radius, a, b) }
}

// This is part of `probe.is_exact`.
pub spec fn Space.keeps_near_tiles(self, radius: F64) -> Bool {
  opaque

  every p, home in @patches {
    if @tiles_near(home, p + 1, radius) returns lists {
      every at, near in lists { @are_all_near(radius, home.start + at, near) }
    }
  }
}

pub spec fn is_rising(tiles: [Size]) -> Bool {
  every j in 0..tiles.size {
    every i in 0..j { tiles[i] < tiles[j] }
  }
}

// Returns, for each tile of a patch, the tiles that may hold a point within `reach` of one of its
// own. It only looks in the first `count` patches. The tiles are in rising order.
pub fn Space.tiles_near(self, home: Patch, count: Size, reach: F64) -> List<List<Size>> {
  claim result.size == home.end - home.start
  claim every list in result { is_rising(list) }

  var near = List.filled(home.end - home.start, List<Size>()), lookout = Lookout(@cloud)
  var ours = List<Size>(), theirs = List<Size>()
  for p, other in @patches[..count] {
    invariant every list in near {
      is_rising(list) and every t in list { p > 0 and t < @patches[p - 1].end }
    }

    if not home.ball.may_reach(@cloud, other.ball, reach) { continue }

    // The wider patch's tiles are the likelier to be ruled out, so they go first.
    if home.ball.radius >= other.ball.radius {
      if not @list_reaching(edit ours, edit lookout, home, other, reach) { continue }
      _ = @list_reaching(edit theirs, edit lookout, other, home, reach)
    } else {
      if not @list_reaching(edit theirs, edit lookout, other, home, reach) { continue }
      _ = @list_reaching(edit ours, edit lookout, home, other, reach)
    }

    spec before = near
    for done, t in ours {
      invariant every at, list in near {
        list == before[at]
          or list == before[at] + theirs and done > 0 and home.start + at <= ours[done - 1]
      }

      near[t - home.start].extend(theirs)
    }
  }

  near
}

// Lists the tiles of one patch that may reach another, and returns whether there are any.
fn Space.list_reaching(
  self,
  edit list: List<Size>,
  edit lookout: Lookout,
  from: Patch,
  to: Patch,
  reach: F64,
) -> Bool {
  claim is_rising(list) and every t in list { from.start <= t < from.end }

  list.clear()
  for t in from.start..from.end {
    invariant is_rising(list) and every listed in list { from.start <= listed < min(t, from.end) }

    if lookout.may_reach(@cloud, @tiles[t], to.ball, reach) { list.push(t) }
  }

  not list.is_empty()
}

// Work on pairs of tiles is dealt into this many shares. Each may keep four bytes for every point,
// so there can only be more of them if the points are large anyway.
pub fn Space.share_count(self) -> Size { min(@patches.size, max(@cloud.dimensions / 2, 32)) }
