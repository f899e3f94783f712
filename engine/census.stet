// Counts each point's neighbors. Every pair of points is looked at once, and counts for both.
//
// Who neighbors whom is kept too, as far as a small allowance for each tile goes. Past that, only a
// bit says which tiles touch, and a later pass that needs such a pair compares it again.

import bitset { BitSet }
import masks
import parallel
import ./probe { Probe, is_exact, no_tile_is_missed }
import ./rules
import ./space { Space, is_near_itself, is_rising, nearness_is_mutual }
import ./tile { Lane, bit, each_lane, lanes }

part proofs/census

pub type Census {
  // For each tile's lanes, how many points are within the radius, including the point itself.
  pub readonly counts: List<Counts>,
  pub readonly records: List<Record>,
}

pub type Counts = [u32; lanes]

// The neighbors that a tile has in itself, and in earlier tiles.
pub type Record {
  // The tile's own block is first, if it has one.
  pub readonly blocks: List<Block>,
  // The earlier tiles that hold neighbors, but didn't get a block.
  pub readonly dropped: BitSet,
  pub readonly masks: List<u64>,
}
  claim every block in @blocks { block.start + rows_before(block.rows, lanes) <= @masks.size }

// The `rows` that have neighbors in the `other` tile have one mask each, from `start` on. In a
// tile's own block, a row only has the columns before it.
pub data Block { other: Size, rows: u64, start: Size }

// Each pair of neighbors is seen once, from the later of its two lanes.
pub spec fn sees(space: Space, radius: F64, a: Int, i: Int, b: Int, j: Int) -> Bool {
  space.are_near(radius, a, i, b, j) and (b < a or b == a and j < i)
}

pub spec fn is_unseen(space: Space, radius: F64, a: Int, b: Int) -> Bool {
  every i in 0..lanes {
    every j in 0..lanes { not sees(space, radius, a, i, b, j) }
  }
}

// A row's neighbors in one of the record's blocks.
pub spec fn Record.mask(self, block: Block, row: Int) -> u64 {
  opaque

  if has_bit(block.rows, row) {
    @masks.get(block.start + rows_before(block.rows, row)) else 0
  } else {
    0
  }
}

pub spec fn Record.has_true_blocks(self, space: Space, radius: F64, a: Int) -> Bool {
  every block in @blocks {
    block.other <= a and every i in 0..lanes {
      every j in 0..lanes {
        has_bit(@mask(block, i), j) == sees(space, radius, a, i, block.other, j)
      }
    }
  }
}

pub spec fn Record.covers(self, space: Space, radius: F64, a: Int, b: Int) -> Bool {
  is_unseen(space, radius, a, b)
    or if b == a {
      @blocks.size > 0 and @blocks[0].other == a
    } else {
      @dropped.has(b) or any block in @blocks { block.other == b }
    }
}

// The blocks have exactly the pairs that tile a sees, apart from those in the dropped tiles.
pub spec fn Record.is_right(self, space: Space, radius: F64, a: Int) -> Bool {
  @has_true_blocks(space, radius, a) and every b in 0..a + 1 { @covers(space, radius, a, b) }
}

// The 8-byte words that the blocks and their masks take.
pub spec fn Record.words(self) -> Int { 3 * @blocks.size + @masks.size }

pub spec fn Census.has_records(self, space: Space, radius: F64) -> Bool {
  every t, record in @records { record.is_right(space, radius, t) }
}

pub spec fn Census.has_counts(self, space: Space, radius: F64) -> Bool {
  @counts.size == space.tiles.size and every t, tile in space.tiles {
    every lane, point in tile.points {
      @counts[t][lane] == rules.neighbor_count(space.cloud, radius, point)
    }
  }
}

pub fn Census.new(space: Space, radius: F64) -> Census {
  claim result.counts.size == space.tiles.size and result.records.size == space.tiles.size
  claim if is_exact(space, radius) {
    result.has_counts(space, radius) and result.has_records(space, radius)
  }

  // However many neighbors there are, what's kept of them only grows with the input.
  claim every record in result.records { record.words() <= 8 * space.cloud.dimensions + 323 }

  // The allowance comes to a byte for each coordinate, or 32 bytes for each point if that's more.
  dimensions = if space.tiles.is_empty() { 0 } else { space.cloud.dimensions }
  Census.with_allowance(space, radius, max(8 * dimensions, 4 * lanes))
}

// `allowance` is how many 8-byte words a tile may keep, apart from its own block.
pub fn Census.with_allowance(space: Space, radius: F64, allowance: Size) -> Census {
  claim result.counts.size == space.tiles.size and result.records.size == space.tiles.size
  claim if is_exact(space, radius) {
    result.has_counts(space, radius) and result.has_records(space, radius)
  }

  claim every record in result.records { record.is_within(allowance) }

  shares = parallel.filled_by(space.share_count(), first => Share(space, radius, allowance, first))

  var counts = List.filled(space.tiles.size, [u32(1); lanes])
  var records = List.filled(space.tiles.size, Record())
  var has_record = List.filled(space.tiles.size, false)

  for share in take shares {
    invariant if is_exact(space, radius) { are_right(space, radius, records, has_record) }
    invariant if is_exact(space, radius) {
      every t in 0..counts.size {
        every lane in 0..lanes {
          counts[t][lane] == 1 + added_so_far(space, radius, has_record, t, lane)
        }
      }
    }

    prove if is_exact(space, radius) { share.is_right(space, radius) }
    share.tally.add_to(edit counts)
    move_records(space, radius, allowance, take share.records, edit records, edit has_record)
  }

  if has_record.has(false) { panic("a tile wasn't counted") }
  prove if is_exact(space, radius) {
    every t, tile in space.tiles {
      every lane, point in tile.points {
        counts[t][lane] == rules.neighbor_count(space.cloud, radius, point)
      }
    }
  } by {
    prove every t in 0..space.tiles.size {
      every lane in 0..space.tiles[t].points.size {
        counts[t][lane] == rules.neighbor_count(space.cloud, radius, space.point(t, lane))
      }
    } by {
      all_records_add_up(space, radius, has_record, t, lane)
    }
  }

  Census { counts, records }
}

// Nothing is proved of how the tiles are dealt into shares, so this checks that none is in two.
fn move_records(
  _space: Space,
  _radius: F64,
  _allowance: Size,
  take found: List<(Size, Record)>,
  edit records: [Record],
  edit has_record: [Bool],
) {
  spec were_right = are_right(_space, _radius, old records, old has_record)
    and every (a, record) in (old found) { record.is_right(_space, _radius, a) }
  proved require every record in records { record.is_within(_allowance) }
  proved require every (_, record) in found { record.is_within(_allowance) }
  claim every record in records { record.is_within(_allowance) }
  claim if were_right { are_right(_space, _radius, records, has_record) }
  claim every t in 0.._space.tiles.size {
    every lane in 0..lanes {
      added_so_far(_space, _radius, has_record, t, lane)
        == added_so_far(_space, _radius, old has_record, t, lane)
          + owed(_space, _radius, found, t, lane)
    }
  }

  for done, (a, record) in take found {
    invariant every t in 0.._space.tiles.size {
      every lane in 0..lanes {
        added_so_far(_space, _radius, has_record, t, lane)
          == added_so_far(_space, _radius, old has_record, t, lane)
            + owed(_space, _radius, (old found)[..done], t, lane)
      }
    }

    if has_record[a] { panic("a tile was counted twice") }
    spec before = has_record
    has_record[a] = true
    records[a] = record
    prove every t in 0.._space.tiles.size {
      every lane in 0..lanes {
        added_so_far(_space, _radius, has_record, t, lane)
          == added_so_far(_space, _radius, before, t, lane) + added_by(_space, _radius, a, t, lane)
      }
    } by {
      one_more_record(_space, _radius, before, a, t, lane)
    }
  }
}

pub fn Census.into_counts(take self) -> List<Counts> { @counts }

// Returns, for each tile, the lanes whose points have at least so many neighbors.
pub simd fn Census.lanes_with_at_least(self, space: Space, least: Int) -> List<u64> {
  claim result.size == @counts.size
  claim if least >= 0 and @counts.size == space.tiles.size {
    every t, mask in result {
      every lane in 0..lanes {
        has_bit(mask, lane) == (lane < space.tiles[t].points.size and @counts[t][lane] >= least)
      }
    }
  }

  count = u32.of(least) else return List.filled(@counts.size, u64(0))
  List.filled_by(
    @counts.size,
    t => space.tiles[t].present & masks.bitmask_x64(lane => @counts[t][lane] >= count),
  )
}

fn Record.new() -> Record { Record { blocks: [], dropped: BitSet(), masks: [] } }

// Adds a block for the matched rows.
inline fn Record.keep(edit self, other: Size, matched: u64, neighbors: [u64; lanes]) {
  spec added = Block { other, rows: matched, start: old @masks.size }
  claim @blocks == old @blocks + [added] and identical(@dropped, old @dropped)
  claim @masks.size == old @masks.size + matched.count_ones()
  claim every i in 0..lanes {
    @mask(added, i) == if has_bit(matched, i) { neighbors[i] } else { 0 }
  }

  claim every block in old @blocks {
    every i in 0..lanes { @mask(block, i) == (old self).mask(block, i) }
  }

  spec before = self
  start = @masks.size
  push_rows(edit @masks, matched, neighbors)
  @blocks.push(Block { other, rows: matched, start })
  prove every block in before.blocks {
    every i in 0..lanes { @mask(block, i) == before.mask(block, i) }
  } by {
    rows_grow(block.rows, i + 1, lanes)
  }
}

inline fn push_rows(edit kept: List<u64>, matched: u64, neighbors: [u64; lanes]) {
  claim kept.size == old kept.size + rows_before(matched, lanes) and (old kept).is_prefix_of(kept)
  claim every i in 0..lanes {
    if has_bit(matched, i) {
      kept.get(old kept.size + rows_before(matched, i)) == neighbors[i]
    }
  }

  each_lane(matched, row => {
    invariant kept.size == old kept.size + rows_before(matched, row)
      and (old kept).is_prefix_of(kept)
    invariant every i in 0..row {
      if has_bit(matched, i) {
        kept.get(old kept.size + rows_before(matched, i)) == neighbors[i]
      }
    }

    kept.push(neighbors[row])
    prove every next in row + 1..lanes + 1 {
      if every i in row + 1..next { not has_bit(matched, i) } {
        rows_before(matched, next) == rows_before(matched, row) + 1
      }
    }
  })
}

// Returns the neighbors that one of a block's rows has among the other tile's lanes.
pub inline fn Record.neighbors(self, block: Block, row: Lane) -> u64 {
  claim if has_bit(block.rows, row) { result == @mask(block, row) }

  proof lower_rows_are_ones(block.rows, row)
  @masks[block.start + (block.rows & (bit(row) - 1)).count_ones()]
}

pub proof fn other_rows_are_empty(record: Record, block: Block) {
  claim every row in 0..lanes { has_bit(block.rows, row) or record.mask(block, row) == 0 }
}

// What some of the patches add to the counts of the tiles that they touch, and their records.
type Share { tally: Tally, records: List<(Size, Record)> }

// Later patches have more work, so a share takes patches from all along the list, and the first
// shares take the last ones.
fn Share.new(space: Space, radius: F64, allowance: Size, first: Size) -> Share {
  claim if is_exact(space, radius) { result.is_right(space, radius) }
  claim every (_, record) in result.records { record.is_within(allowance) }

  var share = Share { tally: Tally { counts: [], places: Map() }, records: [] }
  var probe = Probe(space, radius)
  proof no_tile_is_missed(space, radius)
  for from_end in first..space.patches.size by space.share_count() {
    invariant probe.is_for(space, radius)
    invariant if is_exact(space, radius) { share.is_right(space, radius) }
    invariant every (_, kept) in share.records { kept.is_within(allowance) }

    p = space.patches.size - 1 - from_end
    home = space.patches[p]
    lists = space.tiles_near(home, p + 1, radius)
    prove if is_exact(space, radius) {
      every at, near in lists { space.are_all_near(radius, home.start + at, near) }
    } by {
      unfold space.keeps_near_tiles(radius)
    }

    for at, near in lists {
      invariant probe.is_for(space, radius)
      invariant if is_exact(space, radius) { share.is_right(space, radius) }
      invariant every (_, kept) in share.records { kept.is_within(allowance) }

      record =
        count_tile(space, radius, edit probe, edit share.tally, home.start + at, near, allowance)
      share.records.push((home.start + at, record))
    }
  }

  share
}

simd fn count_tile(
  space: Space,
  _radius: F64,
  edit probe: Probe,
  edit tally: Tally,
  a: Size,
  near: [Size],
  allowance: Size,
) -> Record {
  spec is_sound = is_exact(space, _radius) and space.are_all_near(_radius, a, near)
  proved require probe.is_for(space, _radius), is_rising(near), a < space.tiles.size
  claim probe.is_for(space, _radius)
  claim result.is_within(allowance)
  claim if is_sound { result.is_right(space, _radius, a) }
  claim if is_sound {
    every t in 0..space.tiles.size {
      every lane in 0..lanes {
        total(tally.counts, t, lane)
          == total(old tally.counts, t, lane) + added_by(space, _radius, a, t, lane)
      }
    }
  }

  var record = Record(), own = [u32(0); lanes], spent: Size = 0
  spec var end = a + 1
  proof later_add_nothing(space, _radius, a)
  for at, b in reverse near {
    invariant end == min(near.get(at) else a + 1, a + 1)
    invariant if end > a {
      spent == 0 and record.blocks.size == 0 and record.masks.size == 0
    }

    invariant record.is_within(min(spent, allowance))
    invariant if is_sound { record.has_true_blocks(space, _radius, a) }
    invariant if is_sound {
      every t in end..a + 1 { record.covers(space, _radius, a, t) }
    }

    invariant if is_sound {
      every lane in 0..lanes {
        own[lane] + in_rows(space, _radius, a, lane, end) == in_rows(space, _radius, a, lane, a + 1)
      }
    }

    invariant if is_sound {
      every t in 0..space.tiles.size {
        every lane in 0..lanes {
          total(tally.counts, t, lane)
            == total(old tally.counts, t, lane)
              + if t >= end { in_column(space, _radius, a, t, lane) } else { 0 }
        }
      }
    }

    if b > a { continue }

    proof if is_sound { skipped_add_nothing(space, _radius, a, b + 1, end) }

    spec end = b
    matched = if b == a {
      probe.run_within(space, a)
    } else {
      probe.run(space, a, u64.max_value(), b)
    }

    prove if is_sound { has_block(probe.masks, matched, space, _radius, a, b) }

    if matched == 0 {
      proof if is_sound { unseen_adds_nothing(space, _radius, a, b) }
      continue
    }

    proof if is_sound { block_is_counted(probe.masks, matched, space, _radius, a, b) }
    tally.add(b, count_block(probe.masks, matched, edit own))

    if b != a { spent += 3 + matched.count_ones() }
    if spent <= allowance { record.keep(b, matched, probe.masks) } else { record.dropped.add(b) }
  }

  proof if is_sound { skipped_add_nothing(space, _radius, a, 0, end) }

  tally.add(a, own)
  prove every t in 0..space.tiles.size {
    every lane in 0..lanes {
      added_by(space, _radius, a, t, lane)
        == in_column(space, _radius, a, t, lane)
          + if t == a { in_rows(space, _radius, a, lane, a + 1) } else { 0 }
    }
  }

  record
}

// Adds the matched rows' numbers of neighbors to `rows`, and returns the columns'.
inline fn count_block(neighbors: [u64; lanes], matched: u64, edit rows: Counts) -> Counts {
  claim every i in 0..lanes {
    rows[i] == (old rows)[i] + if has_bit(matched, i) { neighbors[i].count_ones() } else { 0 }
  }

  claim every j in 0..lanes { result[j] == ones_in_column(neighbors, matched, j, lanes) }

  var columns = [u8(0); lanes]
  proof no_rows_between(neighbors, matched, 0, masks.first_set_bit(matched))
  each_lane(matched, row => {
    invariant every i in 0..lanes {
      rows[i]
        == (old rows)[i]
          + if i < row and has_bit(matched, i) { neighbors[i].count_ones() } else { 0 }
    }

    invariant every j in 0..lanes { columns[j] == ones_in_column(neighbors, matched, j, row) }

    mask = neighbors[row]
    rows[row] += u32(mask.count_ones())
    spec before = columns
    for k in 0..lanes {
      invariant every j in 0..lanes { columns[j] == before[j] + Int(j < k and has_bit(mask, j)) }

      columns[k] = columns[k] +% if (mask >> k) & 1 != 0 { 1 } else { 0 }
    }

    prove every j in 0..lanes { columns[j] == ones_in_column(neighbors, matched, j, row + 1) }
    prove every next in row + 1..lanes + 1 {
      if every i in row + 1..next { not has_bit(matched, i) } {
        every j in 0..lanes { columns[j] == ones_in_column(neighbors, matched, j, next) }
      }
    } by {
      no_rows_between(neighbors, matched, row + 1, next)
    }
  })

  var widened = [u32(0); lanes]
  for k in 0..lanes { widened[k] = u32(columns[k]) }
  widened
}

// Counts for just the tiles that a share has touched.
type Tally {
  counts: List<(Size, Counts)>,
  // Where each tile is in `counts`.
  places: Map<Size, Size>,
}
  claim every t, place in @places { place < @counts.size and @counts[place].0 == t }

inline fn Tally.add(edit self, to: Size, added: Counts) {
  claim every t: Int {
    every lane in 0..lanes {
      total(@counts, t, lane)
        == total(old @counts, t, lane) + if t == to { Int(added[lane]) } else { 0 }
    }
  }

  place = @places.get_or_insert(to, @counts.size)
  if place == @counts.size { @counts.push((to, added)) } else { add(edit @counts[place].1, added) }
}

fn Tally.add_to(self, edit counts: [Counts]) {
  claim every t in 0..counts.size {
    every lane in 0..lanes {
      counts[t][lane] == (old counts)[t][lane] + total(@counts, t, lane)
    }
  }

  for (to, added) in @counts { add(edit counts[to], added) }
}

inline fn add(edit counts: Counts, added: Counts) {
  claim every k in 0..lanes { counts[k] == (old counts)[k] + added[k] }

  for k in 0..lanes { counts[k] += added[k] }
}
