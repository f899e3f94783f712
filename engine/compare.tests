import random
import ./limits { limit_for }
import ./samples { tile_of }
import ./tile { bit }

fn length_between(cloud: Cloud, a: Size, b: Size) -> F64 {
  samples.length(cloud.point(a), cloud.point(b))
}

// Each column has a radius, or none if it isn't wanted. The scale is for `stretch` times the length
// across both tiles. Returns how many candidates there were.
fn check_comparison(
  cloud: Cloud,
  rows: Tile,
  wanted: u64,
  columns: Tile,
  radii: [F64?],
  stretch: F64 = 1.0,
) -> Int {
  reach = radii.filter_map(radius => radius).max() else 0.0
  var limits = Limits(stretch * rows.ball.farthest(cloud, columns.ball), reach)
  scale = limits.scale
  for column in 0..lanes {
    limit = if radii.get(column) is some(some(radius)) {
      limit_for(scale, radius)
    } else {
      unwanted
    }

    limits.lower(column, limit)
  }

  // It starts full of stale answers.
  var found = Comparison { ..Comparison(cloud), hits: [[u32.max_value(); lanes]; 2] }
  matched = found.run(cloud, rows, wanted, columns, limits)
  expect matched & ~(wanted & rows.present) == 0

  var count = 0
  for row, from in rows.points {
    if wanted & bit(row) == 0 { continue }
    candidates = if matched & bit(row) == 0 { 0 } else { found.candidates(row) }
    expect candidates & ~columns.present == 0
    count += candidates.count_ones()
    for column, to in columns.points {
      is_candidate = candidates & bit(column) != 0
      radius = radii[column] else {
        expect not is_candidate
        continue
      }

      length = length_between(cloud, from, to)
      if length <= radius * (1.0 + 1e-12) {
        expect is_candidate and rows.ball.may_reach(cloud, columns.ball, length * (1.0 + 1e-12))
      }

      expect length * (1.0 - 1e-12) <= rows.ball.farthest(cloud, columns.ball)
      if is_candidate and found.tolerance.is_finite() {
        estimate = F64(found.squares[row][column])
        expect estimate + F64(found.tolerance) >= (min(length, reach) * scale).powi(2)
        expect length > reach or estimate - F64(found.tolerance) <= (length * scale).powi(2)
      }
    }
  }

  count
}

test "a comparison is never sure of something false" (seed: u32, shape: samples.Shape) {
  var rng = random.new(seed)
  dimensions = [1, 2, 7, 16, 33, 70][rng.below(6)]
  unit = [1.0, 1.0, 1.0, 0.1, 1e-20, 1e-160, 5e-324, 1e150, 1e296][rng.below(9)]
  size = rng.between(65, 128)
  cloud = Cloud(samples.coordinates(edit rng, shape, size, dimensions, unit), dimensions)
  (full, rest) = (tile_of(cloud, 0, 64), tile_of(cloud, 64, size))
  (rows, columns) = [(full, rest), (rest, full), (full, full)][rng.below(3)]

  // Each radius is right on a distance, which is often a short one.
  ranks = if rng.chance(0.5) { rows.points.size } else { min(rows.points.size, 2) }
  radii = List<F64?>.filled_by(columns.points.size, column => {
    lengths = rows.points.map(from => length_between(cloud, from, columns.points[column]))
    if rng.chance(0.1) { none } else { lengths.sorted()[rng.below(ranks)] }
  })

  wanted = if rng.chance(0.5) { u64.max_value() } else { rng.next() & rng.next() }
  stretch = if rng.chance(0.5) { 1.0 } else { 10.0.powi(rng.between(-25, 25)) }
  _ = check_comparison(cloud, rows, wanted, columns, radii, stretch)
}

fn candidates_within(cloud: Cloud, rows: Tile, columns: Tile, radius: F64) -> Int {
  check_comparison(
    cloud,
    rows,
    rows.present,
    columns,
    List<F64?>.filled(columns.points.size, radius),
  )
}

test "a tile sees inside its clump, however far off that is" {
  far = each(0.0, 1e9)
  cloud = Cloud(List.filled_by(64, i => far + F64(i) / 7.0) + [F64.max_value()], 1)
  tile = tile_of(cloud, 0, 64)
  expect candidates_within(cloud, tile, tile, 0.14) == 64
  expect candidates_within(cloud, tile, tile, 0.15) == 64 + 2 * 63
}

test "the longest offsets on a grid don't wrap" {
  for dimensions in [1, 2, 3, 1000] {
    coordinates = [1.5, -0.5, 3.5, 5.5].flat_map(x => List.filled(dimensions, x))
    cloud = Cloud(coordinates, dimensions)
    (first, second) = (tile_of(cloud, 0, 2), tile_of(cloud, 2, 4))
    side = F64(dimensions).sqrt()
    expect candidates_within(cloud, first, first, 1.99 * side) == 2
    expect candidates_within(cloud, first, second, 5.99 * side) == 3
    expect candidates_within(cloud, first, second, 6.0 * side) == 4
  }
}

test "offsets and shifts at the edge of a byte don't wrap" {
  (width, shift, dimensions) = (each(127.0, 128.0), each(127.0, 128.0), each(1, 5, 70))
  cloud = Cloud(
    [width, -width, shift + 127.0, shift - 127.0].flat_map(x => List.filled(dimensions, x)),
    dimensions,
  )
  (first, second) = (tile_of(cloud, 0, 2), tile_of(cloud, 2, 4))
  expect (first.offsets is :bytes(_)) == (width == 127.0) and second.offsets is :bytes(_)

  longest = (width + shift + 127.0) * F64(dimensions).sqrt()
  for (rows, columns) in [(first, second), (second, first)] {
    expect candidates_within(cloud, rows, columns, 0.999 * longest) == 3
    expect candidates_within(cloud, rows, columns, longest) == 4
  }
}

test "a pair isn't dropped early when its first dimensions alone reach the limit" {
  for gap in 1..8 {
    var coordinates = List.filled(4 * 40, 0.0)
    (coordinates[40 + 3], coordinates[80], coordinates[120 + 5]) = (21_001.0, F64(gap), 21_001.0)
    cloud = Cloud(coordinates, 40)
    (first, second) = (tile_of(cloud, 0, 2), tile_of(cloud, 2, 4))
    expect telling_dimensions(cloud, 2.0 * first.ball.radius * second.ball.radius, F64(gap)) == 16
    expect candidates_within(cloud, first, second, F64(gap)) == 1
  }
}

test "two long tiles that meet end to end have their one pair" (seed: u32) {
  var rng = random.new(seed)
  dimensions = rng.between(2, 70)
  (left, right) = (F64(2 * rng.between(30, 63)), F64(2 * rng.between(30, 63)))
  cloud = samples.diagonal([-left, 0.0, 0.0, right], dimensions)
  expect candidates_within(cloud, tile_of(cloud, 0, 2), tile_of(cloud, 2, 4), 0.0) == 1
}

test "a tile that's far too wide for its grid has no candidates but its near points" {
  far = each(1e9, 3.4e38, F64.max_value())
  fine = List.filled_by(64, i => F64(i) / 7.0)
  cloud = Cloud(fine + [far, 4.0] + fine[2..].map(x => x + 20.0), 1)
  (narrow, wide) = (tile_of(cloud, 0, 64), tile_of(cloud, 64, 128))
  expect 1 <= candidates_within(cloud, narrow, wide, 0.1) <= 64
  expect 1 <= candidates_within(cloud, wide, narrow, 0.1) <= 64
}
