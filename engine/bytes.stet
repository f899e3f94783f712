// A tile's offsets in 8 bits, for whole numbers that are all near its center. They take half the
// memory of words, and one instruction covers four coordinates of 16 pairs.
//
// That instruction multiplies unsigned bytes by signed ones. So each offset is stored plus 128, and
// 128 times the other one's sum is taken off their dot product.

import ./tile { Lane, Sums, band, half, lanes }
import ./words

// Four coordinates of every lane, side by side.
pub type Step = [u8; 4 * lanes]

pub const widest = 127.0
const bias = i32(128)

pub data Bytes {
  steps: List<Step>,
  // For each lane, -128 times the sum of its offset's coordinates.
  corrections: Sums,
}

pub inline fn Bytes.new(take steps: List<Step>) -> Bytes {
  // The dot product with an offset of all ones is a sum.
  var corrections = dots_with(steps, List.filled(4 * steps.size, i8(1)))
  for k in 0..lanes { corrections[k] = corrections[k] *% -bias }
  Bytes { steps, corrections }
}

// Fills a band of lanes. `cells` has one lane's coordinates after another's, none over `widest`.
pub inline fn put_band(edit steps: [Step], first: Size, cells: [i16]) {
  require first + band <= lanes, cells.size == band * 4 * steps.size

  biased = cells.map(x => u8(x + 128))
  stride = 4 * steps.size
  for s in 0..steps.size {
    for k in 0..band {
      steps[s].store_le32(4 * (first + k), biased.load_le32(k * stride + 4 * s))
    }
  }
}

// Returns each lane's dot product with itself.
pub inline fn Bytes.lengths(self) -> Sums {
  var sums = copy @corrections
  for step in @steps {
    var signed = [i8(0); 4 * lanes]
    for k in 0..4 * lanes { signed[k] = without_bias(step[k]) }
    for k in 0..lanes {
      (a, b, c, d) =
        (i32(step[4 * k]), i32(step[4 * k + 1]), i32(step[4 * k + 2]), i32(step[4 * k + 3]))
      sums[k] = sums[k] +% (
        a *% i32(signed[4 * k]) +% b *% i32(signed[4 * k + 1]) +% c *% i32(signed[4 * k + 2])
          +% d *% i32(signed[4 * k + 3])
      )
    }
  }

  sums
}

// Returns each lane's dot product with one other offset.
pub inline fn dots_with(steps: [Step], cells: [i8]) -> Sums {
  require cells.size == 4 * steps.size

  var sum: i32 = 0
  for x in cells { sum = sum +% i32(x) }

  var dots = [sum *% -bias; lanes]
  for s, step in steps {
    (a, b, c, d) =
      (i32(cells[4 * s]), i32(cells[4 * s + 1]), i32(cells[4 * s + 2]), i32(cells[4 * s + 3]))
    for k in 0..lanes {
      dots[k] = dots[k] +% (
        a *% i32(step[4 * k]) +% b *% i32(step[4 * k + 1]) +% c *% i32(step[4 * k + 2])
          +% d *% i32(step[4 * k + 3])
      )
    }
  }

  dots
}

// Returns the dot products of the chosen rows with one half of the columns.
pub inline fn block<height>(
  rows: [Step],
  chosen: [Lane; height],
  columns: [Step],
  corrections: Sums,
  side: Int,
) -> [[i32; half]; height] {
  require rows.size == columns.size, 0 <= side <= 1

  start = half * side
  var dots = [[i32(0); half]; height]
  for r in 0..height {
    for k in 0..half { dots[r][k] = corrections[start + k] }
  }

  for step in 0..rows.size {
    var signed = [i8(0); 4 * half]
    for k in 0..4 * half { signed[k] = without_bias(columns[step][4 * start + k]) }
    for r in 0..height {
      at = 4 * chosen[r]
      (a, b, c, d) = (
        i32(rows[step][at]),
        i32(rows[step][at + 1]),
        i32(rows[step][at + 2]),
        i32(rows[step][at + 3]),
      )
      for k in 0..half {
        dots[r][k] = dots[r][k] +% (
          a *% i32(signed[4 * k]) +% b *% i32(signed[4 * k + 1]) +% c *% i32(signed[4 * k + 2])
            +% d *% i32(signed[4 * k + 3])
        )
      }
    }
  }

  dots
}

// Returns the first `count` steps that the same offsets would have as words.
pub simd fn Bytes.to_words(self, count: Size) -> List<words.Step> {
  var wide = List<words.Step>()
  wide.reserve_exact(count + 1)
  for step in @steps[..count.ceil_div(2)] {
    var first = [i16(0); 2 * lanes], second = [i16(0); 2 * lanes]
    for k in 0..lanes {
      (first[2 * k], first[2 * k + 1]) = (i16(step[4 * k]) - 128, i16(step[4 * k + 1]) - 128)
      (second[2 * k], second[2 * k + 1]) = (i16(step[4 * k + 2]) - 128, i16(step[4 * k + 3]) - 128)
    }

    wide.push(first)
    wide.push(second)
  }

  wide.truncate(count)
  wide
}

inline fn without_bias(x: u8) -> i8 { i8.wrap(x ^ 128) }
