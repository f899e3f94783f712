import random

test "a hundredth is left out at each end, once zeros and infinities are" {
  (size, left_out) = each((1, 0), (99, 0), (100, 1), (199, 1), (200, 2))
  radii = List.filled(150, 0.0)
    + List.filled_by(size, i => F64(size - i))
    + List.filled(150, F64.infinity())
  ladder = suggest(radii) else panic("some remain")
  expect ladder.size == 20
  expect ladder[0] == F64(1 + left_out) and ladder[19] == F64(2 * (size - left_out))
}

test "each radius is the same multiple of the one before, at any scale" (seed: u32) {
  var rng = random.new(seed)
  radii = List.filled_by(2, _ => (1.0 + rng.float()).ldexp(rng.below(2044) - 1022)).sorted()
  ladder = suggest(radii) else panic("both remain")
  expect ladder.size == 20 and ladder[0] == radii[0] and ladder[19] == 2.0 * radii[1]
  for rung in 2..20 {
    expect (ladder[rung] / ladder[rung - 1] / (ladder[1] / ladder[0]) - 1.0).abs() < 1e-14
  }
}

test "a ladder can span all of the F64s" {
  ladder = suggest([5e-324, 1e308]) else panic("both remain")
  expect ladder.size == 20 and ladder[0] == 5e-324 and ladder[19] == F64.max_value()
  for rung, radius in ladder {
    expect (radius.log2() - (F64(rung) * 2098.0 / 19.0 - 1074.0)).abs() < 1e-9
  }
}

test "radii that round to the same F64 are only given once" {
  expect suggest([5e-324]) == [5e-324, 1e-323]
  expect suggest([1.5e-323]) == [1.5e-323, 2e-323, 2.5e-323, 3e-323]

  largest = F64.max_value()
  expect suggest([largest]) == [largest]
  expect suggest([largest.nextafter(0.0)]) == [largest.nextafter(0.0), largest]
}
