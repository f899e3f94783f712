// F32s with one for each of a tile's lanes, and ways to compare them that suit vector instructions.

import ./tile { half, lanes }

// A number for each lane.
pub type Row = [F32; lanes]

pub inline fn largest_of_half(row: Row, side: Int) -> F32 {
  require 0 <= side <= 1

  var sixteen = [F32(0); 16], eight = [F32(0); 8], four = [F32(0); 4]
  for k in 0..16 {
    sixteen[k] = larger(row[half * side + k], row[half * side + 16 + k])
  }

  for k in 0..8 { eight[k] = larger(sixteen[k], sixteen[k + 8]) }
  for k in 0..4 { four[k] = larger(eight[k], eight[k + 4]) }
  larger(larger(four[0], four[2]), larger(four[1], four[3]))
}

// Unlike `min` and `max`, these two return `b` if either is a NaN, as one instruction does.
pub inline fn smaller(a: F32, b: F32) -> F32 {
  if a < b { a } else { b }
}

pub inline fn larger(a: F32, b: F32) -> F32 {
  if a > b { a } else { b }
}
