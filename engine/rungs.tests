import random

test "a hundredth is left out at each end, once zeros and infinities are" {
  (size, left_out) = each((1, 0), (99, 0), (100, 1), (199, 1), (200, 2))
  radii = List.filled(150, 0.0)
    + List.filled_by(size, i => F64(size - i))
    + List.filled(150, F64.infinity())
  ladder = suggest(radii) else panic("some remain")
  expect ladder.size == 20
  expect ladder[0] == F64(1 + left_out) and ladder[19] == F64(2 * (size - left_out))
}

// Returns core radii from the lowest to the highest, with no jump that's cut. Copies of the two
// ends are all that's trimmed.
fn with_no_cut(lowest: F64, highest: F64) -> List<F64> {
  var radii = List.filled(5, lowest) + List.filled(5, highest), radius = 999.0 * lowest
  while radius < highest {
    radii.push(radius)
    radius *= 999.0
  }

  radii
}

test "each radius is the same multiple of the one before, at any scale" (seed: u32) {
  var rng = random.new(seed)
  radii = List.filled_by(2, _ => (1.0 + rng.float()).ldexp(rng.below(2044) - 1022)).sorted()
  ladder = suggest(with_no_cut(radii[0], radii[1])) else panic("both remain")
  expect ladder.size == 20 and ladder[0] == radii[0] and ladder[19] == 2.0 * radii[1]
  for rung in 2..20 {
    expect (ladder[rung] / ladder[rung - 1] / (ladder[1] / ladder[0]) - 1.0).abs() < 1e-14
  }
}

test "a ladder can span all of the F64s" {
  ladder = suggest(with_no_cut(5e-324, 1e308)) else panic("both remain")
  expect ladder.size == 20 and ladder[0] == 5e-324 and ladder[19] == F64.max_value()
  for rung, radius in ladder {
    expect (radius.log2() - (F64(rung) * 2098.0 / 19.0 - 1074.0)).abs() < 1e-9
  }
}

test "radii that round to the same F64 are only given once" {
  expect suggest([5e-324]) == [5e-324, 1e-323]
  expect suggest([1.5e-323]) == [1.5e-323, 2e-323, 2.5e-323, 3e-323]

  largest = F64.max_value()
  expect suggest([largest]) == [largest]
  expect suggest([largest.nextafter(0.0)]) == [largest.nextafter(0.0), largest]
}

// Returns the powers of two from the lowest radius up to a place, less those that are cut out. The
// radii are in order, and none is within rounding of 1,000 times the one before.
fn doublings_to(place: F64, radii: [F64]) -> F64 {
  var doublings = place.log2() - radii[0].log2()
  for i in 1..radii.size {
    if radii[i] / radii[i - 1] > 1000.0 and radii[i] <= place {
      doublings -= radii[i].log2() - (2.0 * radii[i - 1]).log2()
    }
  }

  doublings
}

test "the radii are evenly spaced over what the cuts leave" (seed: u32) {
  var rng = random.new(seed)
  var radii: List<F64> = [(1.0 + rng.float()).ldexp(rng.between(-1022, 900))]
  for _ in 0..rng.below(40) {
    factor = [1.0, 2.0, 999.0, 1001.0, 1024.0, 1.0 + 2000.0 * rng.float(), 1e30][rng.below(7)]
    next = radii[radii.size - 1] * factor
    if next < 1e307 { radii.push(next) }
  }

  ladder = suggest(radii.reversed()) else panic("all remain")
  last = 2.0 * radii[radii.size - 1]
  expect ladder.size == 20 and ladder[0] == radii[0] and ladder[19] == last
  for rung, radius in ladder {
    expect (doublings_to(radius, radii) - F64(rung) / 19.0 * doublings_to(last, radii)).abs() < 1e-9
    for i in 1..radii.size {
      expect not (radii[i] / radii[i - 1] > 1000.0 and 2.0 * radii[i - 1] < radius < radii[i])
    }
  }
}

// 0.3 is a hair less than three tenths, although 1000.0 * 0.3 rounds to 300.
test "a jump is measured exactly" {
  (lower, higher, is_cut) = each((0.3, 300.0, true), (0.1, 100.0, false), (5e-324, 4.95e-321, true))
  ladder = suggest([lower, higher]) else panic("both remain")
  expect ladder.any(radius => 2.0 * lower < radius < higher) != is_cut
}

test "a radius that falls right on a cut is at one end of it" (seed: u32) {
  var rng = random.new(seed)
  radii = List.filled_by(19, i => (1.0 + rng.float()).ldexp(20 * i))
  ladder = suggest(radii) else panic("all remain")
  expect ladder.size == 20
  for rung in 1..19 {
    (below, above) = (ladder[rung] / (2.0 * radii[rung - 1]), ladder[rung] / radii[rung])
    expect 1.0 - 1e-14 < below <= 1.0 or 1.0 <= above < 1.0 + 1e-14
  }
}

test "a cut can span nearly all of the F64s" {
  largest = F64.max_value()
  expect suggest([5e-324, largest]) == [5e-324, 1e-323, largest]

  ladder = suggest([5e-324, 1e300]) else panic("both remain")
  expect ladder.size == 12 and ladder[..2] == [5e-324, 1e-323] and ladder[11] == 2e300
  expect (ladder[2] / 1e300 - (1.0 / 19.0).exp2()).abs() < 1e-14
}
