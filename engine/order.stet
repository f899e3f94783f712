// Chooses an order for the points and the dimensions. Any order gives the same answers, but in a
// good one most pairs of tiles have no neighbors, and their first few dimensions show it.

import ./grid { Grid }
import ./tile { lanes }

// Puts near points in the same tiles.
pub fn of_points(grid: Grid) -> List<Size> {
  var order = List<Size>.filled_by(grid.size, i => i)
  halve(grid, edit order)
  order
}

// Puts the dimensions that vary most first.
pub fn of_dimensions(grid: Grid) -> List<Size> {
  if grid.size == 0 { return [] }

  spread = spreads(grid, List<Size>.filled_by(grid.size, i => i))
  List<Size>.filled_by(grid.dimensions, d => d).sorted_by(d => -spread[d])
}

// Splits the points between two tiles along the dimension that varies most, and then each half.
fn halve(grid: Grid, edit points: [Size]) {
  decreases points.size

  if points.size <= lanes { return }

  widest = spreads(grid, points).find_max_by(spread => spread) else panic("there's a dimension")
  points.sort_by_int(point => grid.point(point)[widest])
  middle = points.size.ceil_div(2 * lanes) * lanes
  halve(grid, edit points[..middle])
  halve(grid, edit points[middle..])
}

// Returns how much each dimension varies among the points.
simd fn spreads(grid: Grid, points: [Size]) -> List<F64> {
  var sums = List.filled(grid.dimensions, 0.0), squares = List.filled(grid.dimensions, 0.0)
  for point in points { add_point(grid.point(point), edit sums, edit squares) }
  List.filled_by(grid.dimensions, d => squares[d] - sums[d] * sums[d] / F64(points.size))
}

inline fn add_point(cells: [i16], edit sums: [F64], edit squares: [F64]) {
  require sums.size == cells.size, squares.size == cells.size

  for d, x in cells {
    sums[d] += F64(x)
    squares[d] += F64(x) * F64(x)
  }
}
