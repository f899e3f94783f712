// Why the vector loops' dot products are exact, although their sums wrap on the way. A wrapping sum
// is right but for a multiple of 2^32, and a dot product is never larger than both of the squared
// lengths. So it's enough that each offset's squared length fits in an i32.

// The exact dot product of the first `count` coordinates of two offsets.
pub spec fn dot(a: [Int], b: [Int], count: Int) -> Int {
  opaque

  if count <= 0 { return 0 }
  dot(a, b, count - 1) + (a.get(count - 1) else 0) * (b.get(count - 1) else 0)
}

pub spec fn is_short(a: [Int], count: Int) -> Bool { dot(a, a, count) < 1 << 31 }

// What a wrapping sum would hold in place of an exact one.
pub spec fn is_wrapped(sum: i32, exact: Int) -> Bool { (exact - sum) % (1 << 32) == 0 }

pub proof fn none_make_zero(a: [Int], b: [Int]) { claim dot(a, b, 0) == 0 }

pub proof fn one_more(a: [Int], b: [Int], at: Int) {
  require 0 <= at < a.size, at < b.size
  claim dot(a, b, at + 1) == dot(a, b, at) + a[at] * b[at]
}

// For each coordinate, 2|xy| is at most x² + y².
proof fn dot_is_bounded(a: [Int], b: [Int], count: Int) {
  decreases count
  claim 2 * dot(a, b, count) <= dot(a, a, count) + dot(b, b, count)
  claim -2 * dot(a, b, count) <= dot(a, a, count) + dot(b, b, count)

  if count > 0 { dot_is_bounded(a, b, count - 1) }
}

pub proof fn wrapped_is_exact(sum: i32, a: [Int], b: [Int], count: Int) {
  require is_short(a, count), is_short(b, count), is_wrapped(sum, dot(a, b, count))
  claim sum == dot(a, b, count)

  dot_is_bounded(a, b, count)
}

// Leaving out the last coordinates can only make an offset shorter.
pub proof fn first_are_shorter(part: [Int], count: Int, whole: [Int], size: Int) {
  require 0 <= count <= size, every d in 0..count { part.get(d) == whole.get(d) }
  decreases size
  claim dot(part, part, count) <= dot(whole, whole, size)

  if size > 0 {
    first_are_shorter(part, min(count, size - 1), whole, size - 1)
  }
}

pub spec fn of_words(cells: [i16]) -> [Int] {
  opaque

  claim result.size == cells.size and every d, x in cells { result[d] == x }

  cells.map(x => Int(x))
}

pub spec fn of_bytes(cells: [i8]) -> [Int] {
  opaque

  claim result.size == cells.size and every d, x in cells { result[d] == x }

  cells.map(x => Int(x))
}

// An offset in bytes is short in any number of dimensions up to 131,071.
pub proof fn bytes_are_short(a: [Int], count: Int) {
  require count >= 0, every x in a { -128 <= x <= 128 }
  decreases count
  claim dot(a, a, count) <= 16_384 * count

  if count > 0 { bytes_are_short(a, count - 1) }
}

// The sum of an offset's first coordinates.
pub spec fn total(a: [Int], count: Int) -> Int {
  if count <= 0 { 0 } else { total(a, count - 1) + (a.get(count - 1) else 0) }
}
