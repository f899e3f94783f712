// A tile's offsets in 8 bits, for whole numbers that are all near its center. They take half the
// memory of words, and one instruction covers four coordinates of 16 pairs.
//
// That instruction multiplies unsigned bytes by signed ones. So each offset is stored plus 128, and
// 128 times the other one's sum is taken off their dot product.

import ./dots {
  bytes_are_short, dot, is_wrapped, none_make_zero, of_bytes, one_more, total, wrapped_is_exact,
}
import ./tile { Lane, Sums, band, half, lanes }
import ./words

part proofs/bytes

// Four coordinates of every lane, side by side.
pub type Step = [u8; 4 * lanes]

pub const widest = 127.0
const bias = i32(128)

// Up to here, an i32 holds the dot product of any two offsets.
pub const most_steps = 32_767

pub type Bytes {
  pub readonly steps: List<Step>,
  // For each lane, -128 times the sum of its offset's coordinates.
  corrections: Sums,
} where steps.size <= most_steps
  claim every k in 0..lanes {
    is_wrapped(@corrections[k], -128 * total(offset(@steps, k), 4 * @steps.size))
  }

// One lane's coordinates.
pub spec fn offset(steps: [Step], lane: Int) -> [Int] {
  opaque

  claim result.size == 4 * steps.size and every x in result { -128 <= x < 128 }
  claim if 0 <= lane < lanes {
    every d, x in result { x == Int(steps[d / 4][4 * lane + d % 4]) - 128 }
  }

  range_list(0, 4 * steps.size).map(d => Int(steps[d / 4].get(4 * lane + d % 4) else 0) - 128)
}

pub inline fn Bytes.new(take steps: List<Step>) -> Bytes {
  // The dot product with an offset of all ones is a sum.
  ones = List.filled(4 * steps.size, i8(1))
  sums = wrapped_dots(steps, ones)
  var corrections = [i32(0); lanes]
  for k in 0..lanes {
    invariant every j in 0..k {
      is_wrapped(corrections[j], -128 * total(offset(steps, j), 4 * steps.size))
    }

    proof ones_make_total(of_bytes(ones), offset(steps, k), 4 * steps.size)
    corrections[k] = sums[k] *% -bias
  }

  Bytes { steps, corrections }
}

// Fills a band of lanes. `cells` has one lane's coordinates after another's, none over `widest`.
pub inline fn put_band(edit steps: [Step], first: Size, cells: [i16]) {
  require first + band <= lanes, cells.size == band * 4 * steps.size

  biased = cells.map(x => u8(x + 128))
  stride = 4 * steps.size
  for s in 0..steps.size {
    for k in 0..band {
      steps[s].store_le32(4 * (first + k), biased.load_le32(k * stride + 4 * s))
    }
  }
}

// Returns each lane's dot product with itself.
pub inline fn Bytes.lengths(self) -> Sums {
  spec size = 4 * @steps.size
  claim every k in 0..lanes { result[k] == dot(offset(@steps, k), offset(@steps, k), size) }

  var sums = copy @corrections
  prove every k in 0..lanes { is_partial(sums[k], offset(@steps, k), offset(@steps, k), 0) } by {
    starts_partial(sums[k], offset(@steps, k), offset(@steps, k))
  }

  for s, step in @steps {
    var signed = [i8(0); 4 * lanes]
    for k in 0..4 * lanes { signed[k] = without_bias(step[k]) }

    for k in 0..lanes {
      invariant every j in 0..lanes {
        is_partial(sums[j], offset(@steps, j), offset(@steps, j), s + Int(j < k))
      }

      unsigned = [
        i32(step[4 * k]),
        i32(step[4 * k + 1]),
        i32(step[4 * k + 2]),
        i32(step[4 * k + 3]),
      ]
      others = [
        i32(signed[4 * k]),
        i32(signed[4 * k + 1]),
        i32(signed[4 * k + 2]),
        i32(signed[4 * k + 3]),
      ]
      proof four_more(sums[k], offset(@steps, k), offset(@steps, k), s, unsigned, others)
      sums[k] = add_four(sums[k], unsigned, others)
    }
  }

  prove every k in 0..lanes { sums[k] == dot(offset(@steps, k), offset(@steps, k), size) } by {
    ends_exact(sums[k], offset(@steps, k), offset(@steps, k), @steps.size)
  }

  sums
}

// Returns each lane's dot product with one other offset.
pub inline fn Bytes.dots_with(self, cells: [i8]) -> Sums {
  spec size = 4 * @steps.size
  claim every k in 0..lanes { result[k] == dot(offset(@steps, k), of_bytes(cells), size) }

  sums = wrapped_dots(@steps, cells)
  prove every k in 0..lanes { sums[k] == dot(offset(@steps, k), of_bytes(cells), size) } by {
    bytes_are_short(offset(@steps, k), size)
    wrapped_is_exact(sums[k], offset(@steps, k), of_bytes(cells), size)
  }

  sums
}

inline fn wrapped_dots(steps: [Step], cells: [i8]) -> Sums {
  spec other = of_bytes(cells)
  require cells.size == 4 * steps.size
  claim every k in 0..lanes {
    is_wrapped(result[k], dot(offset(steps, k), other, cells.size))
  }

  var sum: i32 = 0
  for d, x in cells {
    invariant is_wrapped(sum, total(other, d))

    sum = sum +% i32(x)
  }

  var sums = [sum *% -bias; lanes]
  prove every k in 0..lanes { is_partial(sums[k], offset(steps, k), other, 0) }

  for s, step in steps {
    signed = [
      i32(cells[4 * s]),
      i32(cells[4 * s + 1]),
      i32(cells[4 * s + 2]),
      i32(cells[4 * s + 3]),
    ]
    for k in 0..lanes {
      invariant every j in 0..lanes { is_partial(sums[j], offset(steps, j), other, s + Int(j < k)) }

      unsigned = [
        i32(step[4 * k]),
        i32(step[4 * k + 1]),
        i32(step[4 * k + 2]),
        i32(step[4 * k + 3]),
      ]
      proof four_more(sums[k], offset(steps, k), other, s, unsigned, signed)
      sums[k] = add_four(sums[k], unsigned, signed)
    }
  }

  sums
}

// Returns the dot products of the chosen rows with one half of the columns.
pub inline fn block<height>(
  rows: Bytes,
  chosen: [Lane; height],
  columns: Bytes,
  side: Int,
) -> [[i32; half]; height] {
  spec size = 4 * rows.steps.size
  require rows.steps.size == columns.steps.size, 0 <= side <= 1
  claim every r in 0..height {
    every k in 0..half {
      result[r][k]
        == dot(offset(rows.steps, chosen[r]), offset(columns.steps, half * side + k), size)
    }
  }

  (ours, theirs, start) = (rows.steps[..], columns.steps[..], half * side)
  var sums = [[i32(0); half]; height]
  for r in 0..height {
    invariant every i in 0..r {
      every j in 0..half { sums[i][j] == columns.corrections[start + j] }
    }

    for k in 0..half {
      invariant every j in 0..k { sums[r][j] == columns.corrections[start + j] }

      sums[r][k] = columns.corrections[start + k]
    }
  }

  prove every r in 0..height {
    every k in 0..half {
      is_partial(sums[r][k], offset(ours, chosen[r]), offset(theirs, start + k), 0)
    }
  }

  for step in 0..ours.size {
    var signed = [i8(0); 4 * half]
    for k in 0..4 * half { signed[k] = without_bias(theirs[step][4 * start + k]) }

    for r in 0..height {
      invariant every i in 0..height {
        is_row(sums[i], offset(ours, chosen[i]), theirs, start, step + Int(i < r))
      }

      at = 4 * chosen[r]
      unsigned = [
        i32(ours[step][at]),
        i32(ours[step][at + 1]),
        i32(ours[step][at + 2]),
        i32(ours[step][at + 3]),
      ]
      spec row = offset(ours, chosen[r])
      for k in 0..half {
        invariant every j in 0..half {
          is_partial(sums[r][j], row, offset(theirs, start + j), step + Int(j < k))
        }

        others = [
          i32(signed[4 * k]),
          i32(signed[4 * k + 1]),
          i32(signed[4 * k + 2]),
          i32(signed[4 * k + 3]),
        ]
        proof four_more(sums[r][k], row, offset(theirs, start + k), step, unsigned, others)
        sums[r][k] = add_four(sums[r][k], unsigned, others)
      }
    }
  }

  prove every r in 0..height {
    every k in 0..half {
      sums[r][k] == dot(offset(ours, chosen[r]), offset(theirs, start + k), size)
    }
  } by {
    ends_exact(sums[r][k], offset(ours, chosen[r]), offset(theirs, start + k), ours.size)
  }

  sums
}

inline fn add_four(sum: i32, a: [i32; 4], b: [i32; 4]) -> i32 {
  sum +% (a[0] *% b[0] +% a[1] *% b[1] +% a[2] *% b[2] +% a[3] *% b[3])
}

// Returns the first `count` steps that the same offsets would have as words.
pub simd fn Bytes.to_words(self, count: Size) -> List<words.Step> {
  claim result.size == count and words.are_short(result)

  var wide = List<words.Step>()
  wide.reserve_exact(count + 1)
  for s, step in @steps[..count.ceil_div(2)] {
    invariant wide.size == 2 * s and every made in wide { is_narrow(made) }

    var first = [i16(0); 2 * lanes], second = [i16(0); 2 * lanes]
    for k in 0..lanes {
      (first[2 * k], first[2 * k + 1]) = (i16(step[4 * k]) - 128, i16(step[4 * k + 1]) - 128)
      (second[2 * k], second[2 * k + 1]) = (i16(step[4 * k + 2]) - 128, i16(step[4 * k + 3]) - 128)
    }

    wide.push(first)
    wide.push(second)
  }

  wide.truncate(count)
  prove every lane in 0..lanes { dots.is_short(words.offset(wide, lane), 2 * count) } by {
    bytes_are_short(words.offset(wide, lane), 2 * count)
  }

  wide
}

inline fn without_bias(x: u8) -> i8 {
  claim result == Int(x) - 128

  i8.wrap(x ^ 128)
}
