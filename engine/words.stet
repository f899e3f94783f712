// A tile's offsets in 16 bits, and their dot products. With AVX-512, one instruction multiplies and
// adds two coordinates of 16 pairs.
//
// The sums are exact. They use wrapping operators because vectors do, and the grids make sure that
// they fit.

import ./tile { Lane, Sums, band, half, lanes }

// Two coordinates of every lane, side by side.
pub type Step = [i16; 2 * lanes]

// Fills a band of lanes. `cells` has one lane's coordinates after another's.
pub inline fn put_band(edit steps: [Step], first: Size, cells: [i16]) {
  require first + band <= lanes, cells.size == band * 2 * steps.size

  stride = 2 * steps.size
  for s in 0..steps.size {
    for k in 0..band {
      (steps[s][2 * (first + k)], steps[s][2 * (first + k) + 1]) =
        (cells[k * stride + 2 * s], cells[k * stride + 2 * s + 1])
    }
  }
}

// Returns each lane's dot product with itself.
pub inline fn lengths(steps: [Step]) -> Sums {
  var sums = [i32(0); lanes]
  for step in steps {
    for k in 0..lanes {
      (a, b) = (i32(step[2 * k]), i32(step[2 * k + 1]))
      sums[k] = sums[k] +% (a *% a +% b *% b)
    }
  }

  sums
}

// Returns each lane's dot product with one other offset.
pub inline fn dots_with(steps: [Step], cells: [i16]) -> Sums {
  require cells.size >= 2 * steps.size

  var dots = [i32(0); lanes]
  for s, step in steps {
    (x, y) = (i32(cells[2 * s]), i32(cells[2 * s + 1]))
    for k in 0..lanes {
      dots[k] = dots[k] +% (x *% i32(step[2 * k]) +% y *% i32(step[2 * k + 1]))
    }
  }

  dots
}

// Returns the dot products of the chosen rows with one half of the columns.
pub inline fn block<height>(
  rows: [Step],
  chosen: [Lane; height],
  columns: [Step],
  side: Int,
) -> [[i32; half]; height] {
  require rows.size == columns.size, 0 <= side <= 1

  start = half * side
  var dots = [[i32(0); half]; height]
  for step in 0..rows.size {
    for r in 0..height {
      x = i32(rows[step][2 * chosen[r]])
      y = i32(rows[step][2 * chosen[r] + 1])
      for k in 0..half {
        first = x *% i32(columns[step][2 * (start + k)])
        second = y *% i32(columns[step][2 * (start + k) + 1])
        dots[r][k] = dots[r][k] +% (first +% second)
      }
    }
  }

  dots
}
