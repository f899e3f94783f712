// A tile's offsets in 16 bits, and their dot products. With AVX-512, one instruction multiplies and
// adds two coordinates of 16 pairs.
//
// The sums use wrapping operators because vectors do, and dots.stet says why they're still exact.

import ./dots { dot, is_short, is_wrapped, none_make_zero, of_words, one_more, wrapped_is_exact }
import ./tile { Lane, Sums, band, half, lanes }

part proofs/words

// Two coordinates of every lane, side by side.
pub type Step = [i16; 2 * lanes]

// Fills a band of lanes. `cells` has one lane's coordinates after another's.
pub inline fn put_band(edit steps: [Step], first: Size, cells: [i16]) {
  require first + band <= lanes, cells.size == band * 2 * steps.size

  stride = 2 * steps.size
  for s in 0..steps.size {
    for k in 0..band {
      (steps[s][2 * (first + k)], steps[s][2 * (first + k) + 1]) =
        (cells[k * stride + 2 * s], cells[k * stride + 2 * s + 1])
    }
  }
}

// One lane's coordinates.
pub spec fn offset(steps: [Step], lane: Int) -> [Int] {
  opaque

  claim result.size == 2 * steps.size
  claim if 0 <= lane < lanes {
    every d, x in result { x == steps[d / 2][2 * lane + d % 2] }
  }

  range_list(0, 2 * steps.size).map(d => Int(steps[d / 2].get(2 * lane + d % 2) else 0))
}

pub spec fn are_short(steps: [Step]) -> Bool {
  every lane in 0..lanes { is_short(offset(steps, lane), 2 * steps.size) }
}

// Returns the first dimensions of some offsets.
pub inline fn first_steps(steps: [Step], count: Size) -> [Step] {
  require count <= steps.size
  claim result == steps[..count] and if are_short(steps) { are_short(result) }

  prove if are_short(steps) {
    every lane in 0..lanes { is_short(offset(steps[..count], lane), 2 * count) }
  } by {
    prove every lane in 0..lanes { is_short(offset(steps[..count], lane), 2 * count) } by {
      dots.first_are_shorter(
        offset(steps[..count], lane),
        2 * count,
        offset(steps, lane),
        2 * steps.size,
      )
    }
  }

  steps[..count]
}

// Returns one offset's dot product with itself, and panics if that doesn't fit.
pub inline fn checked_length(cells: [i16], count: Size) -> i32 {
  require count <= cells.size, count < 1 << 32
  claim result == dot(of_words(cells), of_words(cells), count)

  var square = 0
  for d, x in cells[..count] {
    invariant 0 <= square <= d << 30

    square +%= i32(x) * i32(x)
  }

  i32.of(square) else panic("an offset is too long for its grid")
}

// Returns each lane's dot product with itself, and panics if one doesn't fit. The grid leaves room
// for them all, but that rests on floats, and the exactness of every other sum rests on this.
pub inline fn checked_lengths(steps: [Step]) -> Sums {
  claim every k in 0..lanes {
    result[k] == dot(offset(steps, k), offset(steps, k), 2 * steps.size)
  }

  var sums = [u32(0); lanes], seen = [u32(0); lanes]

  for s, step in steps {
    // A step adds at most 2^31, so a sum can't get round to zero without setting its top bit.
    invariant every k in 0..lanes {
      seen[k] >= sums[k]
        and (seen[k] >= 1 << 31 or sums[k] == dot(offset(steps, k), offset(steps, k), 2 * s))
    }

    for k in 0..lanes {
      invariant every j in 0..k {
        seen[j] >= sums[j]
          and (seen[j] >= 1 << 31 or sums[j] == dot(offset(steps, j), offset(steps, j), 2 * s + 2))
      }

      (a, b) = (i32(step[2 * k]), i32(step[2 * k + 1]))
      sums[k] = sums[k] +% u32.wrap(a *% a +% b *% b)
      seen[k] = max(seen[k], sums[k])
    }
  }

  if seen.any(most => most >= 1 << 31) { panic("an offset is too long for its grid") }
  var signed = [i32(0); lanes]
  for k in 0..lanes { signed[k] = i32(sums[k]) }
  signed
}

// Returns each lane's dot product with itself.
pub inline fn lengths(steps: [Step]) -> Sums {
  proved require are_short(steps)
  claim every k in 0..lanes {
    result[k] == dot(offset(steps, k), offset(steps, k), 2 * steps.size)
  }

  var sums = [i32(0); lanes]

  for s, step in steps {
    for k in 0..lanes {
      invariant every j in 0..lanes {
        is_wrapped(
          sums[j],
          dot(offset(steps, j), offset(steps, j), 2 * s + if j < k { 2 } else { 0 }),
        )
      }

      (a, b) = (i32(step[2 * k]), i32(step[2 * k + 1]))
      proof wraps_two_more(sums[k], offset(steps, k), offset(steps, k), s, a, b, a, b)
      sums[k] = sums[k] +% (a *% a +% b *% b)
    }
  }

  sums
}

// Returns each lane's dot product with one other offset.
pub inline fn dots_with(steps: [Step], cells: [i16]) -> Sums {
  spec other = of_words(cells)
  require cells.size >= 2 * steps.size
  proved require are_short(steps), is_short(other, 2 * steps.size)
  claim every k in 0..lanes { result[k] == dot(other, offset(steps, k), 2 * steps.size) }

  var sums = [i32(0); lanes]

  for s, step in steps {
    (x, y) = (i32(cells[2 * s]), i32(cells[2 * s + 1]))
    for k in 0..lanes {
      invariant every j in 0..lanes {
        is_wrapped(sums[j], dot(other, offset(steps, j), 2 * s + if j < k { 2 } else { 0 }))
      }

      proof wraps_two_more(sums[k], other, offset(steps, k), s, x, y, step[2 * k], step[2 * k + 1])
      sums[k] = sums[k] +% (x *% i32(step[2 * k]) +% y *% i32(step[2 * k + 1]))
    }
  }

  prove every k in 0..lanes { sums[k] == dot(other, offset(steps, k), 2 * steps.size) } by {
    wrapped_is_exact(sums[k], other, offset(steps, k), 2 * steps.size)
  }

  sums
}

// Returns the dot products of the chosen rows with one half of the columns.
pub inline fn block<height>(
  rows: [Step],
  chosen: [Lane; height],
  columns: [Step],
  side: Int,
) -> [[i32; half]; height] {
  require rows.size == columns.size, 0 <= side <= 1
  proved require are_short(rows), are_short(columns)
  claim every r in 0..height {
    every k in 0..half {
      result[r][k] == dot(offset(rows, chosen[r]), offset(columns, half * side + k), 2 * rows.size)
    }
  }

  start = half * side
  var sums = [[i32(0); half]; height]

  for step in 0..rows.size {
    for r in 0..height {
      invariant every i in 0..height {
        is_row(
          sums[i],
          offset(rows, chosen[i]),
          columns,
          start,
          2 * step + if i < r { 2 } else { 0 },
        )
      }

      x = i32(rows[step][2 * chosen[r]])
      y = i32(rows[step][2 * chosen[r] + 1])
      spec row = offset(rows, chosen[r])
      for k in 0..half {
        invariant every j in 0..half {
          is_wrapped(
            sums[r][j],
            dot(row, offset(columns, start + j), 2 * step + if j < k { 2 } else { 0 }),
          )
        }

        proof wraps_two_more(
          sums[r][k],
          row,
          offset(columns, start + k),
          step,
          x,
          y,
          columns[step][2 * (start + k)],
          columns[step][2 * (start + k) + 1],
        )
        first = x *% i32(columns[step][2 * (start + k)])
        second = y *% i32(columns[step][2 * (start + k) + 1])
        sums[r][k] = sums[r][k] +% (first +% second)
      }
    }
  }

  prove every r in 0..height {
    every k in 0..half {
      sums[r][k] == dot(offset(rows, chosen[r]), offset(columns, start + k), 2 * rows.size)
    }
  } by {
    wrapped_is_exact(sums[r][k], offset(rows, chosen[r]), offset(columns, start + k), 2 * rows.size)
  }

  sums
}
