// Checks that odd readings cost little wherever they fall, on tables that are drawn at random. Each
// is timed against the same table with ordinary readings.

import dbscan { Points }
import random
import ../bench/scenes { Scene }
import ../engine/cloud { Cloud }
import ./measured { check_core_radius }
import ./tables { Table }
import ./timing { check_as_fast }

// Evenly spaced samples of 16 to 1,024 rows all fall on multiples of a power of two.
const size = 32_768
const dimensions = 64
const seeds_per_scene = 12

const markers = [-9999.0, -999_999.0, 1e12, 1e20, 9.96921e36, -3.4e38, -3.4e38, -F64.max_value()]

// Which rows have a marker.
type Rows = regular | scattered | in_a_block | around_a_picture

fn Rows.drawn(self, edit rng: random.Rng) -> List<Bool> {
  step = [2, 5, 7, 32, 256, 512, 1024][rng.below(7)]
  share = [0.001, 0.02, 0.3, 0.6][rng.below(4)]
  List.filled_by(size, row => match self {
    :regular => row % step == 0
    :scattered => rng.chance(share)
    :in_a_block => F64(row) < share * F64(size)
    :around_a_picture => (row % 256 - 128).abs() + 2 * (row / 256 - 64).abs() > 128
  })
}

fn any_rows(edit rng: random.Rng) -> List<Bool> {
  Rows.all[rng.below(Rows.all.size)].drawn(edit rng)
}

fn any_marker(edit rng: random.Rng) -> F64 { markers[rng.below(markers.size)] }

fn cluster_as_suggested(points: Points, min_points: Size) {
  _ = points.cluster(points.suggest_radius(min_points), min_points)
}

fn call_all(points: Points, min_points: Size) {
  cluster_as_suggested(points, min_points)
  _ = points.core_radii(min_points)
}

// Checks the time, and the core radius of the first row that has a marker.
fn check_marked(name: Str, marked: Table, usual: Points, rows: [Bool], min_points: Size) {
  points = (copy marked).points()
  check_as_fast(name, () => call_all(points, min_points), () => call_all(usual, min_points))

  row = rows.find(true) else panic("some row has a marker")
  cloud = Cloud(marked.coordinates, dimensions)
  check_core_radius(name, cloud, row, points.core_radii(min_points)[row], min_points)
}

fn check_whole_rows(seed: Int, complete: Table, usual: Points) {
  var rng = random.new(seed)
  rows = any_rows(edit rng)
  marked = complete.marked(any_marker(edit rng), none, row => rows[row])
  check_marked("table {seed} with whole rows marked", marked, usual, rows, 10)
}

// The two markers are the same in most tables.
fn check_two_columns(seed: Int, complete: Table, usual: Points) {
  var rng = random.new(seed)
  first = rng.below(dimensions)
  second = (first + [1, 16, 32, 32, rng.between(1, dimensions - 1)][rng.below(5)]) % dimensions
  (rows, marker) = (any_rows(edit rng), any_marker(edit rng))
  second_rows = any_rows(edit rng)
  second_marker = if rng.chance(0.7) { marker } else { any_marker(edit rng) }
  marked = complete
    .marked(marker, first, row => rows[row])
    .marked(second_marker, second, row => second_rows[row])
  check_marked("table {seed} with two columns marked", marked, usual, rows, 10)
}

// Each marker is in fewer than `min_points` rows, so their nearest are all about as far off.
fn check_few_rows(seed: Int, complete: Table, usual: Points) {
  var rng = random.new(seed), rows = List<Bool>(), marked = copy complete
  (min_points, marker) = ([10, 50, 80][rng.below(3)], any_marker(edit rng))
  columns: List<Size?> = match rng.below(3) {
    0 => [none]
    1 => [rng.below(dimensions)]
    else => [rng.below(dimensions), rng.below(dimensions)]
  }

  for column in columns {
    rows = List.filled(size, false)
    for _ in 0..[1, min_points / 2, min_points - 1][rng.below(3)] { rows[rng.below(size)] = true }
    marked = marked.marked(marker, column, row => rows[row])
  }

  check_marked("table {seed} with a few rows marked", marked, usual, rows, min_points)
}

// The few rows with both markers are as far from those with the one as from those with the other.
fn check_few_with_both(seed: Int, complete: Table, usual: Points) {
  var rng = random.new(seed)
  (min_points, marker) = (50, any_marker(edit rng))
  both = List.filled_by(size, row => row % 1000 == 7)
  marked = complete
    .marked(marker, 3, row => both[row] or row % 4 == 0)
    .marked(marker, 4, row => both[row] or row % 4 == 1)
  check_marked("table {seed} with a few rows marked twice", marked, usual, both, min_points)
}

// Some rows are zero, but for noise of any size in a few columns. The table that it's held against
// has the same draws at a size that's close to the other readings'.
fn check_noise(seed: Int, complete: Table) {
  var rng = random.new(seed)
  (rows, columns) = (any_rows(edit rng), rng.between(1, 3))
  [odd, usual] = [10.0.powi(-rng.between(8, 60)), 0.1].map(noise => {
    complete.with_noise(noise, columns, seed, row => rows[row]).points()
  }) else panic("there are two")

  check_as_fast("table {seed} with noise", () => call_all(odd, 10), () => call_all(usual, 10))
}

// With fewer than `min_points` rows left, the suggestion is right on their distance from all the
// others. The table that it's held against has just enough left.
fn check_nearly_all_rows(seed: Int, complete: Table) {
  var rng = random.new(seed)
  (min_points, marker, first) = (20, any_marker(edit rng), rng.below(size - 20))
  [odd, usual] = [rng.between(10, 19), min_points].map(left => {
    complete.marked(marker, none, row => not (first <= row < first + left)).points()
  }) else panic("there are two")

  check_as_fast(
    "table {seed} with nearly all rows marked",
    () => cluster_as_suggested(odd, min_points),
    () => cluster_as_suggested(usual, min_points),
  )
}

fn main() {
  for scene in [Scene.clumps, Scene.whole] {
    complete = Table.of_scene(scene, size, dimensions, is_uneven: true)
    usual = (copy complete).points()
    for seed in Int(scene) * seeds_per_scene..(Int(scene) + 1) * seeds_per_scene {
      check_whole_rows(seed, complete, usual)
      check_two_columns(seed, complete, usual)
      check_few_rows(seed, complete, usual)
      check_few_with_both(seed, complete, usual)
      check_noise(seed, complete)
      check_nearly_all_rows(seed, complete)
    }
  }
}
