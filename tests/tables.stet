// How the tests make a table, put odd readings in it, and turn it into the package's points.

import dbscan { Points }
import random
import ../bench/scenes { Scene }
import ./plain { Point }

// Each row is a point.
pub data Table { coordinates: List<F64>, dimensions: Size }

pub fn Table.of_scene(
  scene: Scene,
  size: Size,
  dimensions: Size,
  is_uneven: Bool = false,
) -> Table {
  Table { coordinates: scene.sample(size, dimensions, is_uneven).coordinates, dimensions }
}

pub fn Table.of_rows(rows: [List<F64>]) -> Table {
  Table { coordinates: rows.flatten(), dimensions: rows[0].size }
}

pub fn Table.size(self) -> Size { @coordinates.size / @dimensions }

// A point's ID is the number of its row, from 0.
pub fn Table.points(take self) -> Points {
  Points(List.filled_by(@size(), row => row), @coordinates, @dimensions)
}

// Puts a marker in one column of some rows. With no column, it fills those rows.
pub fn Table.marked(take self, marker: F64, column: Size?, is_marked: fn(Size) -> Bool) -> Table {
  var marked = self
  for row in 0..marked.size() {
    if not is_marked(row) { continue }

    edit place = marked.coordinates.chunk(row, marked.dimensions)
    if column is some(d) { place[d] = marker } else { place.fill(marker) }
  }

  marked
}

// Makes some rows zero, but for normal noise of this deviation in their first few columns.
pub fn Table.with_noise(
  take self,
  deviation: F64,
  columns: Size,
  seed: Int,
  is_noisy: fn(Size) -> Bool,
) -> Table {
  var noisy = self, rng = random.new(seed)
  for row in 0..noisy.size() {
    if not is_noisy(row) { continue }

    edit place = noisy.coordinates.chunk(row, noisy.dimensions)
    place.fill(0.0)
    for d in 0..columns { place[d] = deviation * rng.normal() }
  }

  noisy
}

// Returns the plain version's points with their own IDs, and each coordinate times `unit`.
pub fn points_of(points: [Point], unit: F64 = 1.0) -> Points {
  coordinates = points.flat_map(point => point.place.map(x => F64(x) * unit))
  Points(points.map(point => point.id), coordinates, points[0].place.size)
}
