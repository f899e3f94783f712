import random
import ./cloud { Cloud }
import ./samples

fn plain_square(grid: Grid, a: Size, b: Size) -> Int {
  var total = 0
  for d, x in grid.point(a) { total += (Int(x) - grid.point(b)[d]).pow(2) }
  total
}

fn tile_of(grid: Grid, points: [Size]) -> Tile {
  Tile(grid, points, List<Size>.filled_by(grid.dimensions, d => d).reversed())
}

fn check_comparison(grid: Grid, rows: Tile, wanted: u64, limits: [i32; lanes], columns: Tile) {
  // It starts full of stale answers.
  var found = Comparison { candidates: [u64.max_value(); lanes] }
  matched = compare(rows, wanted, limits, columns, edit found)

  var expected_rows: u64 = 0
  for row, from in rows.points {
    if wanted & bit(row) == 0 { continue }
    var expected: u64 = 0
    for column, to in columns.points {
      square = plain_square(grid, from, to)
      if square > limits[row] { continue }
      expected |= bit(column)
      expect found.squares[row][column] == square
    }

    if expected == 0 { continue }
    expected_rows |= bit(row)
    expect found.candidates[row] == expected
  }

  expect matched == expected_rows
}

test "tiles compare as a plain loop does" (seed: u32, shape: samples.Shape) {
  var rng = random.new(seed)
  dimensions = [1, 2, 7, 16, 33, 70][rng.below(6)]
  size = rng.between(65, 128)
  grid =
    Grid(Cloud(samples.floats(samples.coordinates(edit rng, shape, size, dimensions)), dimensions))
  full = tile_of(grid, List.filled_by(64, i => i))
  rest = tile_of(grid, List.filled_by(size - 64, i => 64 + i))
  (rows, columns) = [(full, rest), (rest, full), (full, full)][rng.below(3)]

  // Each limit is right on a square, or just under it.
  var limits = [i32(0); lanes]
  for row, from in rows.points {
    to = columns.points[rng.below(columns.points.size)]
    limits[row] = i32(plain_square(grid, from, to) - rng.below(2))
  }

  wanted = if rng.chance(0.5) { u64.max_value() } else { rng.next() & rng.next() }
  check_comparison(grid, rows, wanted, limits, columns)
}

test "the longest distance on the grid doesn't wrap" {
  grid = Grid(Cloud(List.filled_by(30, i => F64(i) / 7.0) + [1e300, -1e300], 1))
  tile = tile_of(grid, List.filled_by(32, i => i))
  expect tile.pulled_in == bit(30) | bit(31)
  for limit in [i32(-1), 0, 2_000_000_000, i32.max_value()] {
    check_comparison(grid, tile, tile.present, [limit; lanes], tile)
  }
}

test "a pair isn't dropped early when its first stage alone reaches the limit" {
  for gap in 1..8 {
    var coordinates = List.filled(3 * 40, 0.0)
    coordinates[40 + 39] = F64(gap)
    coordinates[80 + 39] = 21_001.0
    grid = Grid(Cloud(coordinates, 40))
    for (a, b) in [(0, 1), (1, 0), (0, 2), (2, 0), (1, 2)] {
      limit = i32(plain_square(grid, a, b))
      check_comparison(grid, tile_of(grid, [a]), 1, [limit; lanes], tile_of(grid, [b]))
    }
  }
}
