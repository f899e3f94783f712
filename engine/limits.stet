// How far a comparison has to look from each of its columns.

import ./estimates { scale_for }
import ./lanewise { Row, largest_of_half, smaller }
import ./tile { Lane, lanes }

// The scale, the limits and the reach have to agree, so only this module sets them.
pub type Limits {
  pub readonly scale: F64,
  // Each column's limit, which is a little more than the length that's wanted of it, times `scale`.
  pub readonly columns: Row,
  // No column wants more than this length, which isn't scaled.
  pub readonly reach: F64,
}

// The limit of a column that isn't wanted.
pub const unwanted = -F32.infinity()

// Returns a limit that's a little more than a length.
pub fn limit_for(scale: F64, length: F64) -> F32 {
  spec scaled = length * scale
  claim if 0.0 <= scaled <= 1e37 { F64(result) >= 1.0000009 * scaled + 9e-19 }

  F32(length * scale * 1.000001 + 1e-18)
}

// Gives every column the same reach, at a scale that suits distances of about `span`.
pub inline fn Limits.new(span: F64, reach: F64) -> Limits {
  scale = scale_for(span)
  Limits { scale, columns: [limit_for(scale, reach); lanes], reach }
}

// Lowers one column's limit, and leaves the reach as it is.
pub inline fn Limits.lower(edit self, column: Lane, limit: F32) {
  @columns[column] = smaller(@columns[column], limit)
}

// Replaces every column's limit, and works out the reach from the largest.
pub inline fn Limits.set_all(edit self, columns: Row) {
  @columns = columns
  @reach = 1.000001 * F64(max(largest_of_half(columns, 0), largest_of_half(columns, 1))) / @scale
}
