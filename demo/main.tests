test "the suggested radius tells the spirals from each other and from the strays" {
  points = Points(List.filled_by(640, i => i), spirals_and_strays(), dimensions)
  found = points.cluster(points.suggest_radius(min_points), min_points)
  expect found.groups == [List.filled_by(300, i => 2 * i), List.filled_by(300, i => 2 * i + 1)]
  expect found.strays == List.filled_by(40, i => 600 + i)
}
