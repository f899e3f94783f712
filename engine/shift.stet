// The line from a tile's center to another center, and where the tile's points lie along it.

import ./bytes
import ./cloud { Cloud }
import ./dots
import ./grid { Extent }
import ./lanewise { Row }
import ./tile { Sums, Tile, lanes }
import ./words

// One center's offset from another, rounded to a grid, and the most that rounding moved it. The
// cell, the length and the error are all times `scale`.
pub data Shift { scale: F64, cell: F64, length: F64, error: F64 }

pub inline fn Shift.new(
  cloud: Cloud,
  scale: F64,
  to: [F64],
  from: [F64],
  edit cells: [i16],
) -> Shift {
  claim dots.is_short(dots.of_words(cells), to.size.round_up(2))

  var extent = Extent {}
  extent.include(to, from)
  cell = extent.cell(cloud)
  if not cell.is_finite() {
    cells.fill(0)
    _ = words.checked_length(cells, to.size.round_up(2))
    return Shift { scale, cell, length: cell, error: cell }
  }

  Shift.on_grid(cloud, scale, to, from, cell, edit cells)
}

// Returns none if a coordinate of the offset is too large for a byte.
pub inline fn Shift.in_bytes(
  cloud: Cloud,
  scale: F64,
  to: [F64],
  from: [F64],
  edit cells: [i16],
  edit narrow: [i8],
) -> Shift? {
  var extent = Extent {}
  extent.include(to, from)
  if not (extent.widest <= bytes.widest and extent.cell(cloud) <= 1.0) { return none }

  shift = Shift.on_grid(cloud, scale, to, from, 1.0, edit cells)
  for d, x in cells[..to.size] { narrow[d] = i8(x) }
  shift
}

inline fn Shift.on_grid(
  cloud: Cloud,
  scale: F64,
  to: [F64],
  from: [F64],
  cell: F64,
  edit cells: [i16],
) -> Shift {
  claim dots.is_short(dots.of_words(cells), to.size.round_up(2))

  moved = grid.round_into(edit cells, to, from, cell)
  if to.size % 2 == 1 { cells[to.size] = 0 }
  square = words.checked_length(cells, to.size.round_up(2))
  Shift {
    scale,
    cell: cell * scale,
    length: cell * scale * F64(square).sqrt(),
    error: grid.error(cloud, cell, moved) * scale,
  }
}

// For each of a tile's points, its squared distance from the other center, and how far it is from
// its own in the direction away from that one.
pub data Side { squares: Row, along: Row }

// `steps` are the tile's first few, or all of them, and `cells` are the shift's.
pub inline fn Side.of_words(
  cloud: Cloud,
  tile: Tile,
  steps: [words.Step],
  cells: [i16],
  shift: Shift,
  sign: F64,
) -> Side {
  proved require words.are_short(steps), dots.is_short(dots.of_words(cells), 2 * steps.size)

  lengths = if 2 * steps.size >= cloud.dimensions { tile.lengths } else { words.lengths(steps) }
  Side(tile, lengths, words.dots_with(steps, cells), shift, sign)
}

// `products` are the dot products with the shift. The sign is 1 if that points to this tile's
// center, and -1 if it points away.
pub inline fn Side.new(tile: Tile, lengths: Sums, products: Sums, shift: Shift, sign: F64) -> Side {
  cell = tile.cell * shift.scale
  per_length = F32(cell * cell)
  per_dot = F32(2.0 * sign * shift.cell * cell)
  along_per_dot =
    F32(if shift.length > 0.0 { sign * cell * (shift.cell / shift.length) } else { 0.0 })
  between = F32(shift.length * shift.length)
  var side = Side { squares: [F32(0); lanes], along: [F32(0); lanes] }
  for k in 0..lanes {
    side.squares[k] =
      F32(products[k]).mul_add(per_dot, F32(lengths[k]).mul_add(per_length, between))
    side.along[k] = F32(products[k]) * along_per_dot
  }

  side
}
