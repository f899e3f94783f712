test "every round has each column once" {
  (dimensions, round) = (each(1, 31, 32, 33, 70, 1100), each(1..4))
  columns = List.filled_by(dimensions, at => column_at(at, dimensions, round))
  expect columns.sorted() == List<Size>.filled_by(dimensions, d => d)
}

test "no two of 16,384 columns share a sum in every round" {
  dimensions = 16_384
  var sums = List.filled_by(dimensions, d => d % width)
  for round in 1..=3 {
    for at in 0..dimensions {
      edit history = sums[column_at(at, dimensions, round)]
      history = history * width + at % width
    }
  }

  expect Set.of(sums).size == dimensions
}

test "a sample has just one of the rows that a marker fills, wherever they are" {
  (step, is_rare) = (each(2, 3, 32, 125), each(true, false))
  coordinates =
    List.filled_by(8000, row => if (row % step == 0) == is_rare { -3.4e38 } else { F64(row) })
  sample = sample_of(coordinates.size, row => [coordinates[row]])
  expect sample.size >= 8 and sample.count(point => point[0] < 0.0) <= 1
}
