// Finds the pairs that are within a radius, for two tiles at a time.
//
// This is where the proofs stop. They don't follow the floats that settle a pair, so they suppose
// `is_exact`, and probe.tests tries it.

import ./cloud { Cloud }
import ./compare { Comparison }
import ./limits { Limits }
import ./space { Space }
import ./tile { Lane, Tile, bit, each_lane, lanes }

// The pairs that a probe finds are exactly the neighbors, whatever it was used for before, and
// `tiles_near` rules out no tile that has one. Two distances are put in the right order.
pub spec fn is_exact(space: Space, radius: F64) -> Bool {
  opaque

  runs_exactly(space, radius)
    and runs_within_exactly(space, radius)
    and space.keeps_near_tiles(radius)
    and space.cloud.compares_exactly()
}

pub proof fn no_tile_is_missed(space: Space, radius: F64) {
  claim if is_exact(space, radius) { space.keeps_near_tiles(radius) }
}

pub proof fn order_is_exact(space: Space, radius: F64) {
  claim if is_exact(space, radius) { space.cloud.compares_exactly() }
}

spec fn runs_exactly(space: Space, radius: F64) -> Bool {
  opaque

  every probe: Probe {
    every a in 0..space.tiles.size {
      every b in 0..space.tiles.size {
        every wanted: u64 {
          if probe.is_for(space, radius)
              and after_run(probe, space, a, wanted, b) returns (matched, after) {
            after.has_pairs(matched, space, radius, a, wanted, b)
          }
        }
      }
    }
  }
}

spec fn runs_within_exactly(space: Space, radius: F64) -> Bool {
  opaque

  every probe: Probe {
    every a in 0..space.tiles.size {
      if probe.is_for(space, radius)
          and after_run_within(probe, space, a) returns (matched, after) {
        after.has_pairs_within(matched, space, radius, a)
      }
    }
  }
}

// A claim can't call a function that edits, so these two work on a copy.
fn after_run(probe: Probe, space: Space, a: Size, wanted: u64, b: Size) -> (u64, Probe) {
  var after = probe
  matched = after.compare(space.cloud, space.tiles[a], wanted, space.tiles[b])
  (matched, after)
}

fn after_run_within(probe: Probe, space: Space, a: Size) -> (u64, Probe) {
  var after = probe
  matched = after.compare_within(space.cloud, space.tiles[a])
  (matched, after)
}

pub type Probe { pub readonly reach: Reach, found: Comparison, pub readonly masks: [u64; lanes] }

pub type Reach {
  pub readonly asked: F64,
  // This has the same neighbors as the radius that was asked for.
  radius: F64,
}

pub fn Probe.new(space: Space, radius: F64) -> Probe {
  claim result.is_for(space, radius)

  Probe { reach: Reach(space, radius), found: Comparison(space.cloud), masks: [u64(0); lanes] }
}

fn Reach.new(space: Space, asked: F64) -> Reach {
  Reach { asked, radius: if space.is_whole { clear_of_ties(asked) } else { asked } }
}

// Returns a little less than a square. The 1e-44 is for those that underflow, and every
// comparison's tolerance is far more than that.
inline fn square_lower_bound(length: F64) -> F32 {
  claim if 0.0 <= length <= 1e19 { F64(result) <= 0.9999991 * (length * length) + 1e-44 }

  F32(0.999999 * length * length)
}

pub spec fn Probe.is_for(self, space: Space, radius: F64) -> Bool {
  identical(@reach.asked, radius) and @reach.suits(space)
}

pub spec fn Reach.suits(self, space: Space) -> Bool {
  opaque

  identical(self, Reach(space, @asked))
}

pub spec fn Probe.has_pairs(
  self,
  matched: u64,
  space: Space,
  radius: F64,
  a: Int,
  wanted: u64,
  b: Int,
) -> Bool {
  every row in 0..lanes {
    every column in 0..lanes {
      (has_bit(matched, row) and has_bit(@masks[row], column))
        == (has_bit(wanted, row) and space.are_near(radius, a, row, b, column))
    }
  }
}

pub spec fn Probe.has_pairs_within(self, matched: u64, space: Space, radius: F64, a: Int) -> Bool {
  every row in 0..lanes {
    every column in 0..lanes {
      (has_bit(matched, row) and has_bit(@masks[row], column))
        == (column < row and space.are_near(radius, a, row, a, column))
    }
  }
}

// Returns those of tile a's wanted rows that have a neighbor in tile b. Until the next call,
// `neighbors` says which.
pub fn Probe.run(edit self, space: Space, a: Size, wanted: u64, b: Size) -> u64 {
  claim identical(@reach, old @reach)
  claim if @reach.suits(space) and is_exact(space, @reach.asked) {
    @has_pairs(result, space, @reach.asked, a, wanted, b)
  }

  @compare(space.cloud, space.tiles[a], wanted, space.tiles[b])
}

// Does the same for the pairs in one tile. A row only gets the neighbors that come before it.
pub fn Probe.run_within(edit self, space: Space, a: Size) -> u64 {
  claim identical(@reach, old @reach)
  claim if @reach.suits(space) and is_exact(space, @reach.asked) {
    @has_pairs_within(result, space, @reach.asked, a)
  }

  @compare_within(space.cloud, space.tiles[a])
}

// Whole points are a whole square apart, and many pairs may be right on the radius. This returns a
// radius with the same neighbors, whose square is halfway between two whole numbers.
fn clear_of_ties(radius: F64) -> F64 {
  if radius > 1e7 { return radius }

  // A fused multiply-add rounds only once, so its sign is right.
  square = (radius * radius).floor()
  (if radius.mul_add(radius, -square) >= 0.0 { square + 0.5 } else { square - 0.5 }).sqrt()
}

fn Probe.compare(edit self, cloud: Cloud, rows: Tile, wanted: u64, columns: Tile) -> u64 {
  if not rows.ball.may_reach(cloud, columns.ball, @reach.radius) { return 0 }
  if @are_all_neighbors(cloud, rows, columns) {
    @masks = [columns.present; lanes]
    return wanted & rows.present
  }

  // The balls are near each other, so no two points are more than twice this far apart.
  limits = Limits(rows.ball.radius + columns.ball.radius + @reach.radius, @reach.radius)
  matched = @found.run(cloud, rows, wanted, columns, limits)
  @confirm(cloud, limits, rows, matched, columns, u64.max_value())
}

fn Probe.compare_within(edit self, cloud: Cloud, tile: Tile) -> u64 {
  if @are_all_neighbors(cloud, tile, tile) {
    for row in 0..lanes { @masks[row] = bit(row) - 1 }
    return tile.present & ~bit(0)
  }

  limits = Limits(tile.ball.radius, @reach.radius)
  matched = @found.run_within(cloud, tile, limits)
  @confirm(cloud, limits, tile, matched, tile, 0)
}

// Measures the candidates that are too close to call. `later` masks each row's later columns.
simd fn Probe.confirm(
  edit self,
  cloud: Cloud,
  limits: Limits,
  rows: Tile,
  hopeful: u64,
  columns: Tile,
  later: u64,
) -> u64 {
  sure_below = square_lower_bound(min(@reach.radius * limits.scale, 1e19)) - @found.tolerance
  var matched: u64 = 0, measured: u64 = 0, beyond: u64 = 0
  each_lane(hopeful, row => {
    // In a tile that's all one place, what's measured for one point holds for the rest.
    if not rows.is_one_place { (measured, beyond) = (0, 0) }

    candidates = @found.candidates(row) & (later | (bit(row) - 1))
    each_lane(candidates & ~@found.columns_below(row, sure_below), column => {
      if measured & bit(column) != 0 { return }

      alike = if columns.is_one_place { columns.present } else { bit(column) }
      distance = cloud.distance(rows.points[row], columns.points[column])
      measured |= alike
      if not cloud.is_within(distance, @reach.radius) { beyond |= alike }
    })

    neighbors = candidates & ~beyond
    @masks[row] = neighbors
    matched |= u64(neighbors != 0) << row
  })

  matched
}

fn Probe.are_all_neighbors(self, cloud: Cloud, rows: Tile, columns: Tile) -> Bool {
  if rows.is_one_place and columns.is_one_place {
    return cloud.is_within(cloud.distance(rows.points[0], columns.points[0]), @reach.radius)
  }

  rows.ball.radius + columns.ball.radius <= @reach.radius
    and rows.ball.farthest(cloud, columns.ball) <= @reach.radius
}

pub inline fn Probe.neighbors(self, row: Lane) -> u64 { @masks[row] }
