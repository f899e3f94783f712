// Checks the answers for large tables with a few odd readings, and holds each table's times against
// those of one that's barely different.

import dbscan { Points }
import ./checks { check }
import ./plain_rounding
import ./tables { Table }
import ./timing { check_as_fast }

const lowest_f32 = -3.4e38

fn clumps(size: Size, dimensions: Size) -> Table {
  Table.of_scene(:clumps, size, dimensions, is_uneven: true)
}

data Outcome { radius: F64, groups: Size, strays: Size }

fn outcome_of(points: Points) -> Outcome {
  radius = points.suggest_radius(10)
  found = points.cluster(radius, 10)
  Outcome { radius, groups: found.groups.size, strays: found.strays.size }
}

fn check_times(name: Str, odd: Points, usual: Points) {
  check_as_fast(
    "the suggestion for {name}",
    () => { _ = odd.suggest_radius(10) },
    () => { _ = usual.suggest_radius(10) },
  )

  (odd_radius, usual_radius) = (odd.suggest_radius(10), usual.suggest_radius(10))
  check_as_fast(
    "clustering {name}",
    () => { _ = odd.cluster(odd_radius, 10) },
    () => { _ = usual.cluster(usual_radius, 10) },
  )
}

fn every_thousandth_row(first: Int) -> Points {
  clumps(64_000, 128)
    .marked(lowest_f32, none, row => row >= first and (row - first) % 1000 == 0)
    .points()
}

fn check_regular_rows() {
  odd = every_thousandth_row(1000)
  check_times("every 1,000th row", odd, every_thousandth_row(1001))
  check(
    outcome_of(odd) == Outcome { radius: 49.53012546281163, groups: 29, strays: 3177 },
    "every 1,000th row",
  )
}

fn picture(border: F64) -> Points {
  clumps(512 * 512, 64)
    .marked(border, none, row => (row % 512 - 256).abs() + (row / 512 - 256).abs() > 256)
    .points()
}

fn check_picture() {
  (odd, usual) = (picture(lowest_f32), picture(-9999.0))
  check_times("a picture with a border", odd, usual)

  expected = Outcome { radius: 33.778558631135006, groups: 21, strays: 6631 }
  check(outcome_of(odd) == expected and outcome_of(usual) == expected, "a picture with a border")
}

fn two_columns(second: Size) -> Points {
  clumps(200_000, 128)
    .marked(-999_999.0, 3, row => row % 5 == 0)
    .marked(-999_999.0, second, row => row % 7 == 0)
    .points()
}

fn check_two_columns() {
  (name, odd, usual) = ("markers in columns 3 and 35", two_columns(35), two_columns(34))
  check_times(name, odd, usual)
  check_as_fast(
    "finding the core radii of {name}",
    () => { _ = odd.core_radii(10) },
    () => { _ = usual.core_radii(10) },
  )
  check(
    outcome_of(odd) == Outcome { radius: 49.787714861123796, groups: 316, strays: 13_482 },
    name,
  )
}

fn few_rows(count: Int) -> Points {
  clumps(200_000, 128).marked(lowest_f32, 0, row => row % 1000 == 0 and row / 1000 < count).points()
}

fn check_few_rows() {
  (name, odd, usual) = ("a marker in 99 rows", few_rows(99), few_rows(100))
  check_as_fast(
    "finding the core radii of {name}",
    () => { _ = odd.core_radii(100) },
    () => { _ = usual.core_radii(100) },
  )

  var ladder = List<F64>()
  check_as_fast(
    "the ladder for {name}",
    () => { ladder = odd.suggest_ladder(100) },
    () => { _ = usual.suggest_ladder(100) },
  )
  check(
    ladder.size == 20 and ladder[0] == 43.881624569238866 and ladder[19] == 1113.7002063291459,
    "the ladder for {name}",
  )
}

fn noisy_zeros(noise: F64) -> Points {
  clumps(200_000, 128).with_noise(noise, columns: 2, seed: 5, is_noisy: row => row % 5 < 3).points()
}

fn check_noise() {
  (name, odd, usual) = ("noise in place of zeros", noisy_zeros(1e-17), noisy_zeros(1e-12))
  check_times(name, odd, usual)

  (found, expected) = (outcome_of(odd), outcome_of(usual))
  check(found.groups == expected.groups and found.strays == expected.strays, name)
}

// Markers that are scattered over many columns needn't be fast, so only the answer is checked.
fn check_far_outliers() {
  var readings = clumps(20_000, 128)
  for column in 0..128 {
    readings =
      readings.marked(lowest_f32, column, row => row % 50 == 1 and row / 50 % 128 == column)
  }

  points = readings.points()
  ladder = points.suggest_ladder(10)
  check(
    ladder.size == 20 and ladder[0] == 43.41410597687236 and ladder[19] == 6.8e38,
    "the ends of a ladder with a cut",
  )
  check(
    ladder[15..17].map(radius => plain_rounding.nearest(radius, 4)) == [1054.0, 3.593e38],
    "the radii beside the cut",
  )

  found = points.cluster_ladder(ladder, 10, 50)
  check(found.groups.size == 20 and found.strays.size == 1374, "the groups among far outliers")
}

fn main() {
  check_far_outliers()
  check_regular_rows()
  check_picture()
  check_two_columns()
  check_few_rows()
  check_noise()
}
