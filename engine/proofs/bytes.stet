// Why taking the bias off a wrapping sum of bytes leaves their exact dot product.

part of bytes

// The sum after so many steps. It still lacks the bias of the coordinates that are to come.
spec fn is_partial(sum: i32, row: [Int], column: [Int], steps: Int) -> Bool {
  opaque

  is_wrapped(
    sum,
    dot(row, column, 4 * steps) + 128 * (total(column, 4 * steps) - total(column, column.size)),
  )
}

spec fn is_row(sums: [i32; half], row: [Int], columns: [Step], start: Int, steps: Int) -> Bool {
  every k in 0..half { is_partial(sums[k], row, offset(columns, start + k), steps) }
}

spec fn is_narrow(step: words.Step) -> Bool {
  every x in step { -128 <= x <= 128 }
}

proof fn starts_partial(sum: i32, row: [Int], column: [Int]) {
  require is_wrapped(sum, -128 * total(column, column.size))
  claim is_partial(sum, row, column, 0)
}

proof fn four_more(
  sum: i32,
  row: [Int],
  column: [Int],
  step: Int,
  unsigned: [i32; 4],
  signed: [i32; 4],
) {
  spec at = 4 * step

  require step >= 0, at + 4 <= row.size, at + 4 <= column.size, is_partial(sum, row, column, step)
  require every d in 0..4 {
    unsigned[d] == row[at + d] + 128 and signed[d] == column[at + d]
  }

  claim is_partial(add_four(sum, unsigned, signed), row, column, step + 1)

  one_more(row, column, at + 1)
  prove total(column, at + 4) == total(column, at) + signed[0] + signed[1] + signed[2] + signed[3]
}

proof fn ends_exact(sum: i32, row: [Int], column: [Int], steps: Int) {
  require 0 <= steps <= most_steps, column.size == 4 * steps, is_partial(sum, row, column, steps)
  require every x in row { -128 <= x < 128 }, every x in column { -128 <= x < 128 }
  claim sum == dot(row, column, 4 * steps)

  bytes_are_short(row, 4 * steps)
  wrapped_is_exact(sum, row, column, 4 * steps)
}

proof fn ones_make_total(ones: [Int], a: [Int], count: Int) {
  require 0 <= count <= ones.size, count <= a.size, every x in ones { x == 1 }
  decreases count
  claim dot(a, ones, count) == total(a, count)

  if count == 0 {} else { ones_make_total(ones, a, count - 1) }
}
