// What all estimates in F32s share: their scale, their margins and how many dimensions they need.
//
// Such an F32 is a length times a scale, or the square of one. No one scale suits a table whose
// parts are of very different sizes, so each comparison is given its own.

import ./cloud { Cloud }

// Estimates can't tell apart lengths that are under this share of the span of two tiles.
pub const finest_share = 1e-3

// Returns a scale for lengths of about this one, and up to 1e18 times as much. It only affects how
// many pairs are too close to call. Beyond these bounds they all are, since their squares overflow
// or underflow.
pub fn scale_for(length: F64) -> F64 { (1.0 / length).clamp(1e-150, 1e150) }

// Up to here an F32 can hold every term. No term is rounded more than 32 times, each time by at
// most 2^-24 of the span's square, or by far less than `least_square` if it underflows.
const longest_span = 1e18
pub const float_share = 2e-6
pub const least_square = 1e-30

// A tile of bytes has cells of 1 even if its points are all copies, so a cell can be far longer
// than the span. Its square would then be infinite, and that times a sum of zero is a NaN.
pub inline fn fits_f32(span: F64, cell: F64) -> Bool { span < longest_span and cell < longest_span }

// More dimensions can only add to a distance. So if points are usually far beyond reach, as strays
// are, a few dimensions may show that they all are. Returns how many should, if it's worth a try.
pub fn telling_dimensions(cloud: Cloud, usual_square: F64, reach: F64) -> Size? {
  // The length of n normal numbers is seldom more than 3 below the root of n.
  root = reach * (F64(cloud.dimensions) / usual_square).sqrt() + 3.0
  dimensions = (root * root).to_int_clamped(1, cloud.dimensions).round_up(16)
  if 2 * dimensions <= cloud.dimensions { dimensions } else { none }
}
