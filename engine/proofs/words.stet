// What one step of a loop over words adds to a sum.

part of words

spec fn is_row(sums: [i32; half], row: [Int], columns: [Step], start: Int, count: Int) -> Bool {
  every k in 0..half {
    is_wrapped(sums[k], dot(row, offset(columns, start + k), count))
  }
}

proof fn wraps_two_more(
  sum: i32,
  row: [Int],
  column: [Int],
  step: Int,
  x: i32,
  y: i32,
  a: i32,
  b: i32,
) {
  require step >= 0,
    row.get(2 * step) == x,
    row.get(2 * step + 1) == y,
    column.get(2 * step) == a,
    column.get(2 * step + 1) == b
  require is_wrapped(sum, dot(row, column, 2 * step))
  claim is_wrapped(sum +% (x *% a +% y *% b), dot(row, column, 2 * step + 2))
}
