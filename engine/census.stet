// Counts each point's neighbors. Every pair of points is looked at once, and counts for both.
//
// Who neighbors whom is kept too, as far as a small allowance for each tile goes. Past that, only a
// bit says which tiles touch, and a later pass that needs such a pair compares it again.

import bitset { BitSet }
import masks
import parallel
import ./probe { Probe }
import ./space { Space }
import ./tile { Lane, bit, each_lane, lanes }

pub type Census {
  // For each tile's lanes, how many points are within the radius, including the point itself.
  pub readonly counts: List<Counts>,
  pub readonly records: List<Record>,
}

pub type Counts = [u32; lanes]

// The neighbors that a tile has in itself, and in earlier tiles.
pub type Record {
  // The tile's own block is first, if it has one.
  pub readonly blocks: List<Block>,
  // The earlier tiles that hold neighbors, but didn't get a block.
  pub readonly dropped: BitSet,
  masks: List<u64>,
}

// The `rows` that have neighbors in the `other` tile have one mask each, from `start` on. In a
// tile's own block, a row only has the columns before it.
pub data Block { other: Size, rows: u64, start: Size }

pub fn Census.new(space: Space, radius: F64) -> Census {
  // The allowance comes to a byte for each coordinate, or 32 bytes for each point if that's more.
  dimensions = if space.tiles.is_empty() { 0 } else { space.cloud.dimensions }
  Census.with_allowance(space, radius, max(8 * dimensions, 4 * lanes))
}

// `allowance` is how many 8-byte words a tile may keep, apart from its own block.
pub fn Census.with_allowance(space: Space, radius: F64, allowance: Size) -> Census {
  shares = parallel.filled_by(space.share_count(), first => Share(space, radius, allowance, first))

  var counts = List.filled(space.tiles.size, [u32(1); lanes])
  var records = List.filled(space.tiles.size, Record())
  for share in take shares {
    for (t, added) in share.counts { add(edit counts[t], added) }
    for (t, record) in take share.records { records[t] = record }
  }

  Census { counts, records }
}

// Returns, for each tile, the lanes whose points have at least so many neighbors.
pub simd fn Census.lanes_with_at_least(self, space: Space, least: Int) -> List<u64> {
  count = u32.of(least) else return List.filled(@counts.size, u64(0))
  List.filled_by(
    @counts.size,
    t => space.tiles[t].present & masks.bitmask_x64(lane => @counts[t][lane] >= count),
  )
}

fn Record.new() -> Record { Record { blocks: [], dropped: BitSet(), masks: [] } }

// Visits the wanted rows of a block, each with its neighbors among the other tile's lanes.
pub inline fn Record.each_row(self, block: Block, wanted: u64, visit: fn(Lane, u64)) {
  each_lane(block.rows & wanted, row => {
    visit(row, @masks[block.start + (block.rows & (bit(row) - 1)).count_ones()])
  })
}

// What some of the patches add to the counts of the tiles that they touch, and their records.
type Share {
  counts: List<(Size, Counts)>,
  // Where each tile is in `counts`.
  places: Map<Size, Size>,
  records: List<(Size, Record)>,
}

// Later patches have more work, so a share takes patches from all along the list, and the first
// shares take the last ones.
fn Share.new(space: Space, radius: F64, allowance: Size, first: Size) -> Share {
  var share = Share { counts: [], places: Map(), records: [] }, probe = Probe(space, radius)
  for from_end in first..space.patches.size by space.share_count() {
    p = space.patches.size - 1 - from_end
    home = space.patches[p]
    for at, near in space.tiles_near(home, p + 1, radius) {
      share.count_tile(space, edit probe, home.start + at, near, allowance)
    }
  }

  share
}

simd fn Share.count_tile(
  edit self,
  space: Space,
  edit probe: Probe,
  a: Size,
  near: [Size],
  allowance: Size,
) {
  var record = Record(), own = [u32(0); lanes], spent: Size = 0
  for b in reverse near {
    if b > a { continue }

    matched = if b == a {
      probe.run_within(space, a)
    } else {
      probe.run(space, a, u64.max_value(), b)
    }

    if matched == 0 { continue }

    var columns = [u8(0); lanes]
    each_lane(matched, row => {
      neighbors = probe.neighbors(row)
      own[row] += u32(neighbors.count_ones())
      for k in 0..lanes {
        columns[k] = columns[k] +% if (neighbors >> k) & 1 != 0 { 1 } else { 0 }
      }
    })

    var widened = [u32(0); lanes]
    for k in 0..lanes { widened[k] = u32(columns[k]) }
    @add_counts(b, widened)

    if b != a { spent += 3 + matched.count_ones() }
    if spent <= allowance {
      record.blocks.push(Block { other: b, rows: matched, start: record.masks.size })
      each_lane(matched, row => record.masks.push(probe.neighbors(row)))
    } else {
      record.dropped.add(b)
    }
  }

  @add_counts(a, own)
  @records.push((a, record))
}

inline fn Share.add_counts(edit self, t: Size, added: Counts) {
  place = @places.get_or_insert(t, @counts.size)
  if place == @counts.size { @counts.push((t, added)) } else { add(edit @counts[place].1, added) }
}

inline fn add(edit counts: Counts, added: Counts) {
  for k in 0..lanes { counts[k] += added[k] }
}
