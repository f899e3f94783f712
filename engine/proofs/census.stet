// Why counting each pair once, for both of its points, gives each point its neighbor count.

part of census

// The pairs that one row or one column has in a block.
spec fn in_row(space: Space, radius: F64, a: Int, i: Int, b: Int) -> Int {
  opaque

  range_list(0, lanes).count(j => sees(space, radius, a, i, b, j))
}

spec fn in_column(space: Space, radius: F64, a: Int, b: Int, j: Int) -> Int {
  opaque

  range_list(0, lanes).count(i => sees(space, radius, a, i, b, j))
}

// The pairs that a row has with the tiles before `end`.
spec fn in_rows(space: Space, radius: F64, a: Int, i: Int, end: Int) -> Int {
  if end <= 0 {
    0
  } else {
    in_rows(space, radius, a, i, end - 1) + in_row(space, radius, a, i, end - 1)
  }
}

// What counting tile a adds to a lane of tile t.
spec fn added_by(space: Space, radius: F64, a: Int, t: Int, lane: Int) -> Int {
  opaque

  in_column(space, radius, a, t, lane)
    + if t == a { in_rows(space, radius, a, lane, a + 1) } else { 0 }
}

proof fn unseen_adds_nothing(space: Space, radius: F64, a: Int, b: Int) {
  require is_unseen(space, radius, a, b)
  claim every i in 0..lanes { in_row(space, radius, a, i, b) == 0 }

  claim every j in 0..lanes { in_column(space, radius, a, b, j) == 0 }
}

proof fn skipped_add_nothing(space: Space, radius: F64, a: Int, start: Int, end: Int) {
  require 0 <= start <= end, every b in start..end { is_unseen(space, radius, a, b) }
  decreases end - start
  claim every i in 0..lanes {
    in_rows(space, radius, a, i, end) == in_rows(space, radius, a, i, start)
  }

  claim every b in start..end {
    every j in 0..lanes { in_column(space, radius, a, b, j) == 0 }
  }

  if start < end {
    unseen_adds_nothing(space, radius, a, end - 1)
    skipped_add_nothing(space, radius, a, start, end - 1)
  }
}

proof fn later_add_nothing(space: Space, radius: F64, a: Int) {
  claim every b in a + 1..space.tiles.size {
    every j in 0..lanes { in_column(space, radius, a, b, j) == 0 }
  }
}

proof fn ones_are_bits(mask: u64) {
  claim mask.count_ones() == range_list(0, lanes).count(k => has_bit(mask, k))
}

proof fn row_is_counted(space: Space, radius: F64, a: Int, i: Int, b: Int, mask: u64) {
  require every j in 0..lanes { has_bit(mask, j) == sees(space, radius, a, i, b, j) }
  claim mask.count_ones() == in_row(space, radius, a, i, b)

  ones_are_bits(mask)
  unfold in_row(space, radius, a, i, b)
}

// The matched rows' masks have exactly the pairs that tile a sees in tile b.
spec fn has_block(
  neighbors: [u64; lanes],
  matched: u64,
  space: Space,
  radius: F64,
  a: Int,
  b: Int,
) -> Bool {
  every i in 0..lanes {
    every j in 0..lanes {
      (has_bit(matched, i) and has_bit(neighbors[i], j)) == sees(space, radius, a, i, b, j)
    }
  }
}

spec fn ones_in_column(neighbors: [u64; lanes], matched: u64, j: Int, end: Int) -> Int {
  claim 0 <= result <= max(end, 0)

  if end <= 0 { return 0 }
  ones_in_column(neighbors, matched, j, end - 1)
    + Int(has_bit(matched, end - 1) and has_bit(neighbors.get(end - 1) else 0, j))
}

proof fn no_rows_between(neighbors: [u64; lanes], matched: u64, start: Int, end: Int) {
  require 0 <= start <= end, every i in start..end { not has_bit(matched, i) }
  decreases end - start
  claim every j in 0..lanes {
    ones_in_column(neighbors, matched, j, end) == ones_in_column(neighbors, matched, j, start)
  }

  if start < end { no_rows_between(neighbors, matched, start, end - 1) }
}

proof fn block_is_counted(
  neighbors: [u64; lanes],
  matched: u64,
  space: Space,
  radius: F64,
  a: Int,
  b: Int,
) {
  require has_block(neighbors, matched, space, radius, a, b)
  claim every i in 0..lanes {
    in_row(space, radius, a, i, b)
      == if has_bit(matched, i) { neighbors[i].count_ones() } else { 0 }
  } by {
    row_is_counted(space, radius, a, i, b, if has_bit(matched, i) { neighbors[i] } else { 0 })
  }

  claim every j in 0..lanes {
    in_column(space, radius, a, b, j) == ones_in_column(neighbors, matched, j, lanes)
  }
}

// A point's neighbors in the slots before `end`.
spec fn near_before(space: Space, radius: F64, p: Int, end: Int) -> Int {
  opaque

  range_list(0, space.cloud.size).count(q => is_near_before(space, radius, p, end, q))
}

spec fn is_near_before(space: Space, radius: F64, p: Int, end: Int, q: Int) -> Bool {
  rules.are_neighbors(space.cloud, radius, p, q) and (space.slots.get(q) else 0) < end
}

proof fn one_more_slot(space: Space, radius: F64, t: Int, lane: Int, b: Int, j: Int) {
  require space.point(t, lane) >= 0, 0 <= b < space.tiles.size, 0 <= j < lanes

  spec p = space.point(t, lane)
  spec slot = b * lanes + j
  claim near_before(space, radius, p, slot + 1)
    == near_before(space, radius, p, slot) + Int(space.are_near(radius, t, lane, b, j))

  unfold near_before(space, radius, p, slot)
  if space.point(b, j) >= 0 {
    count_differs_at(
      range_list(0, space.cloud.size),
      space.point(b, j),
      q => is_near_before(space, radius, p, slot + 1, q),
      q => is_near_before(space, radius, p, slot, q),
    )
  }
}

// Each pair in two tiles is seen from one side, unless it's a point and itself.
proof fn one_more_tile(space: Space, radius: F64, t: Int, lane: Int, b: Int, end: Int) {
  require space.point(t, lane) >= 0, 0 <= b < space.tiles.size, 0 <= end <= lanes

  spec p = space.point(t, lane)

  decreases end

  claim near_before(space, radius, p, b * lanes + end)
    == near_before(space, radius, p, b * lanes)
      + range_list(0, end).count(j => sees(space, radius, t, lane, b, j))
      + range_list(0, end).count(i => sees(space, radius, b, i, t, lane))
      + Int(b == t and lane < end)

  if end > 0 {
    one_more_tile(space, radius, t, lane, b, end - 1)
    one_more_slot(space, radius, t, lane, b, end - 1)
    nearness_is_mutual(space, radius, t, b)
    is_near_itself(space, radius, t, lane)
  }
}

proof fn first_tiles_add_up(space: Space, radius: F64, t: Int, lane: Int, end: Int) {
  require space.point(t, lane) >= 0, 0 <= end <= space.tiles.size
  decreases end
  claim near_before(space, radius, space.point(t, lane), end * lanes)
    == range_list(0, end).sum(a => added_by(space, radius, a, t, lane))
      + if end > t { 1 } else { in_rows(space, radius, t, lane, end) }

  if end == 0 {} else {
    first_tiles_add_up(space, radius, t, lane, end - 1)
    one_more_tile(space, radius, t, lane, end - 1, lanes)
    unfold in_row(space, radius, t, lane, end - 1)
    unfold in_column(space, radius, end - 1, t, lane)
    unfold added_by(space, radius, end - 1, t, lane)
    if end - 1 > t { unseen_adds_nothing(space, radius, t, end - 1) }
  }
}

proof fn tiles_add_up(space: Space, radius: F64, t: Int, lane: Int) {
  require space.point(t, lane) >= 0
  claim rules.neighbor_count(space.cloud, radius, space.point(t, lane))
    == 1 + range_list(0, space.tiles.size).sum(a => added_by(space, radius, a, t, lane))

  p = space.point(t, lane)
  end = space.tiles.size * lanes
  first_tiles_add_up(space, radius, t, lane, space.tiles.size)
  count_same(
    range_list(0, space.cloud.size),
    q => is_near_before(space, radius, p, end, q),
    q => rules.are_neighbors(space.cloud, radius, p, q),
  )
}

// What a share holds for a lane, and what it should hold for the tiles that it has counted.
spec fn total(counts: [(Size, Counts)], t: Int, lane: Int) -> Int {
  counts.sum(entry => if entry.0 == t { Int(entry.1.get(lane) else 0) } else { 0 })
}

spec fn owed(space: Space, radius: F64, records: [(Size, Record)], t: Int, lane: Int) -> Int {
  records.sum(entry => added_by(space, radius, entry.0, t, lane))
}

spec fn Share.is_right(self, space: Space, radius: F64) -> Bool {
  (every (a, record) in @records { record.is_right(space, radius, a) })
    and every t in 0..space.tiles.size {
      every lane in 0..lanes {
        total(@tally.counts, t, lane) == owed(space, radius, @records, t, lane)
      }
    }
}

// What the tiles that have a record so far add to a lane.
spec fn added_so_far(space: Space, radius: F64, has_record: [Bool], t: Int, lane: Int) -> Int {
  opaque

  range_list(0, has_record.size)
    .sum(a => if has_record.get(a) == true { added_by(space, radius, a, t, lane) } else { 0 })
}

proof fn one_more_record(space: Space, radius: F64, has_record: [Bool], a: Int, t: Int, lane: Int) {
  require 0 <= a < has_record.size, not has_record[a]

  spec after = has_record.with_item_at(a, true)
  claim added_so_far(space, radius, after, t, lane)
    == added_so_far(space, radius, has_record, t, lane) + added_by(space, radius, a, t, lane)

  sum_differs_at(
    range_list(0, has_record.size),
    a,
    b => if after.get(b) == true { added_by(space, radius, b, t, lane) } else { 0 },
    b => if has_record.get(b) == true { added_by(space, radius, b, t, lane) } else { 0 },
  )
}

proof fn all_records_add_up(space: Space, radius: F64, has_record: [Bool], t: Int, lane: Int) {
  require has_record.size == space.tiles.size, not has_record.has(false), space.point(t, lane) >= 0
  claim rules.neighbor_count(space.cloud, radius, space.point(t, lane))
    == 1 + added_so_far(space, radius, has_record, t, lane)

  tiles_add_up(space, radius, t, lane)
}

// A tile's own block doesn't come out of the allowance.
spec fn Record.is_within(self, allowance: Int) -> Bool { @words() <= allowance + 3 + lanes }

spec fn are_right(space: Space, radius: F64, records: [Record], has_record: [Bool]) -> Bool {
  every t, record in records {
    if has_record.get(t) == true { record.is_right(space, radius, t) }
  }
}

spec fn rows_before(rows: u64, end: Int) -> Int {
  claim result >= 0

  if end <= 0 { 0 } else { rows_before(rows, end - 1) + Int(has_bit(rows, end - 1)) }
}

proof fn rows_grow(rows: u64, start: Int, end: Int) {
  require 0 <= start <= end
  decreases end - start
  claim rows_before(rows, start) <= rows_before(rows, end)

  if start < end { rows_grow(rows, start, end - 1) }
}

proof fn rows_stay(rows: u64, start: Int, end: Int) {
  require 0 <= start <= end, every i in start..end { not has_bit(rows, i) }
  decreases end - start
  claim rows_before(rows, start) == rows_before(rows, end)

  if start < end { rows_stay(rows, start, end - 1) }
}

proof fn rows_are_counted(rows: u64, kept: u64, end: Int) {
  require 0 <= end, every k in 0..end { has_bit(kept, k) == has_bit(rows, k) }
  decreases end
  claim rows_before(rows, end) == range_list(0, end).count(k => has_bit(kept, k))

  if end > 0 { rows_are_counted(rows, kept, end - 1) }
}

proof fn rows_are_ones(rows: u64) {
  claim rows_before(rows, lanes) == rows.count_ones()

  ones_are_bits(rows)
  rows_are_counted(rows, rows, lanes)
}

proof fn lower_rows_are_ones(rows: u64, row: Lane) {
  claim rows_before(rows, row) == (rows & (bit(row) - 1)).count_ones()

  lower = rows & (bit(row) - 1)
  rows_are_ones(lower)
  rows_stay(lower, row, lanes)
  rows_are_counted(rows, lower, row)
  rows_are_counted(lower, lower, row)
}
