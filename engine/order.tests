import random
import ./samples

test "the order has each point once" (seed: u32, shape: samples.Shape, size: u8) {
  var rng = random.new(seed)
  sketches = samples.sketches(samples.coordinates(edit rng, shape, 2 * Int(size), 3), 3)
  tiles = of_points(sketches)
  expect tiles.flatten().sorted() == List<Size>.filled_by(sketches.size, i => i)
  expect tiles.all(points => 1 <= points.size <= lanes)
}

test "clumps that were mixed together get tiles of their own" {
  var rng = random.new(1), coordinates = List<F64>()
  for i in 0..4 * lanes {
    coordinates.extend([rng.float(), 50.0 * F64(i % 2), 90.0 * F64(i / 2 % 2)])
  }

  for points in of_points(samples.sketches(coordinates, 3)) {
    expect points.all(point => point % 4 == points[0] % 4)
  }
}

test "strays and rows with a missing reading are kept apart from the rest" {
  var rng = random.new(1), coordinates = List<F64>()
  kinds = List.filled_by(1200, _ => (rng.chance(0.05), rng.chance(0.15)))
  for (is_stray, is_missing) in kinds {
    for _ in 0..39 {
      coordinates.push(rng.normal() * if is_stray { 15.0 } else { 1.0 })
    }

    coordinates.push(if is_missing { -999_999.0 } else { 0.0 })
  }

  tiles = of_points(samples.sketches(coordinates, 40))
  expect tiles.all(points => points.all(point => kinds[point] == kinds[points[0]]))
  expect tiles.size < 30
}

// The marker is the lowest F32, which many files of measurements use.
test "clumps get tiles of their own although every other row has a huge marker" {
  var rng = random.new(1), coordinates = List<F64>()
  for i in 0..272 {
    reading = if i % 2 == 1 { -3.4028235e38 } else { rng.float() }
    coordinates.extend([rng.float(), reading, 90.0 * F64(i / 2 % 2)])
  }

  // Only the 16 rows that are left over from four full tiles may be mixed.
  tiles = of_points(samples.sketches(coordinates, 3))
  mixed = tiles.filter(points => points.any(point => point % 4 != points[0] % 4))
  expect mixed.flatten().size <= 16
}

// Such a table falls into two far clumps, and so does each half, all the way down to single points.
test "every combination of flags on very different scales still fills its tiles" {
  flags = 10
  coordinates = List.filled_by(flags << flags, at => {
    (row, flag) = (at / flags, at % flags)
    F64((row >> flag) & 1) * 8.0.powi(flag)
  })

  tiles = of_points(samples.sketches(coordinates, flags))
  expect tiles.size <= (1 << flags) / 16
  expect tiles.flatten().sorted() == List<Size>.filled_by(1 << flags, i => i)
}

test "a far outlier has a tile to itself" {
  var rng = random.new(1)
  coordinates = List.filled_by(2 * 300, _ => rng.normal()) + [1e12, 0.0]
  expect of_points(samples.sketches(coordinates, 2)).has([300])
}
