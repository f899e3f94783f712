// Rounds offsets to 16-bit integers, whose dot products vectors work out quickly and exactly. Each
// grid is as fine as its own offsets allow, and the error that it makes is measured.

import ./cloud { Cloud }

// How large some offsets are: the largest estimated square, and the largest coordinate.
pub data Extent { square: F64 = 0.0, widest: F64 = 0.0 }

// No rounded offset is longer than this many cells, so any dot product of two fits in an i32.
const max_length = 46_340.0
const max_coordinate = 32_767.0

// Takes in the offset of a place from a center.
pub inline fn Extent.include(edit self, place: [F64], center: [F64]) {
  require place.size == center.size

  var squares = [0.0; 16], widths = [0.0; 16], at: Size = 0
  while at + 16 <= place.size {
    for k in 0..16 {
      offset = place[at + k] - center[at + k]
      squares[k] = offset.mul_add(offset, squares[k])
      widths[k] = larger(widths[k], offset.abs())
    }

    at += 16
  }

  var square = total(squares), widest = largest(widths)
  for d in at..place.size {
    offset = place[d] - center[d]
    square = offset.mul_add(offset, square)
    widest = larger(widest, offset.abs())
  }

  @square = larger(@square, square)
  @widest = larger(@widest, widest)
}

// Returns the size of a cell, in the finest grid that has room for the offsets.
pub inline fn Extent.cell(self, cloud: Cloud) -> F64 {
  // Rounding adds at most half a cell to a coordinate, and at most doubles it.
  room = max(max_length - 1.0 - F64(cloud.dimensions).sqrt() / 2.0, max_length / 2.0 - 1.0)
  max(cloud.root_upper_bound(@square) / room, @widest / max_coordinate)
}

// Adding this rounds a small F64 to a whole number, which is then the low bits of the sum.
const rounder = 6_755_399_441_055_744.0

// Rounds a place's offset from a center to whole cells, and returns the square of how many cells
// that moved it. The cell has to be finite, and from an extent that includes the offset.
pub inline fn round_into(edit cells: [i16], place: [F64], center: [F64], cell: F64) -> F64 {
  require place.size == center.size, place.size <= cells.size

  per_unit = 1.0 / cell
  var squares = [0.0; 16], at: Size = 0
  while at + 16 <= place.size {
    var rounded = [i16(0); 16]
    for k in 0..16 {
      (number, moved) = round((place[at + k] - center[at + k]) * per_unit)
      rounded[k] = number
      squares[k] = moved.mul_add(moved, squares[k])
    }

    for k in 0..16 { cells[at + k] = rounded[k] }
    at += 16
  }

  var square = total(squares)
  for d in at..place.size {
    (number, moved) = round((place[d] - center[d]) * per_unit)
    cells[d] = number
    square = moved.mul_add(moved, square)
  }

  square
}

// Returns a length that's more than rounding moved an offset, given what `round_into` returned.
pub inline fn error(cloud: Cloud, cell: F64, moved: F64) -> F64 {
  // The last term is far more than the floats in `round_into` can be off by.
  cell * (cloud.root_upper_bound(moved) + 1e-6)
}

// How far it moved is measured from the number that's stored. So if that ever wrapped, the error
// would show it, and the pairs would be measured one at a time.
inline fn round(x: F64) -> (i16, F64) {
  claim identical(result.1, x - F64(result.0))

  number = i16.wrap((x + rounder).bits())
  (number, x - F64(number))
}

inline fn larger(a: F64, b: F64) -> F64 {
  if a > b { a } else { b }
}

inline fn total(row: [F64; 16]) -> F64 {
  var eight = [0.0; 8], four = [0.0; 4]
  for k in 0..8 { eight[k] = row[k] + row[k + 8] }
  for k in 0..4 { four[k] = eight[k] + eight[k + 4] }
  (four[0] + four[2]) + (four[1] + four[3])
}

inline fn largest(row: [F64; 16]) -> F64 {
  var eight = [0.0; 8], four = [0.0; 4]
  for k in 0..8 { eight[k] = larger(row[k], row[k + 8]) }
  for k in 0..4 { four[k] = larger(eight[k], eight[k + 4]) }
  larger(larger(four[0], four[2]), larger(four[1], four[3]))
}
