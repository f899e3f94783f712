import random

// Returns the cells, and the length that `error` allows for.
fn rounded(place: [F64], cell: F64) -> (List<i16>, F64) {
  var cells = List.filled(place.size, i16(0))
  moved = round_into(edit cells, place, List.filled(place.size, 0.0), cell)
  (cells, error(Cloud(place.list(), place.size), cell, moved))
}

test "a coordinate that wraps counts as error" {
  var place = List.filled(17, 1.0)
  place[each(0, 15, 16)] = each(32_768.0, -32_769.0, 65_537.0)
  expect rounded(place, 1.0).1 >= 65_536.0
}

test "an extent's own grid moves no coordinate by over half a cell, and has room" (seed: u32) {
  var rng = random.new(seed)
  dimensions = [1, 2, 3, 16, 17, 500][rng.below(6)]
  unit = [1.0, 0.1, 1e-160, 5e-324, 1e150][rng.below(5)] * (1.0 + rng.float())

  // Equal coordinates all round the same way, which adds the most to the length.
  is_even = rng.chance(0.7)
  place = List.filled_by(dimensions, _ => unit * if is_even { 1.0 } else { rng.normal() })
  var extent = Extent {}
  extent.include(place, List.filled(dimensions, 0.0))
  cell = extent.cell(Cloud(place, dimensions))
  (cells, allowed) = rounded(place, cell)
  var moved = 0.0
  for d, x in place {
    expect (x / cell - F64(cells[d])).abs() <= 0.500001
    moved = moved.hypot(F64(cells[d]).mul_add(-cell, x))
  }

  expect moved <= allowed
  expect cells.sum(x => Int(x) * x) <= i32.max_value()
}
