// Checks the suggestion on tables with many copies, at sizes where it works from samples. Times are
// the processor's, and are held against that for a table of the same size with no copies.

import random
import ../bench/scenes { Scene }
import ./checks { check }
import ./plain
import ./tables { Table }
import ./timing { best_percent }

const size = 100_000
const dimensions = 64
const min_points = 10

// These tables take up to about 150%. If copies drag the search's cap to zero, some take 750%.
const most_percent = 350

type Repeats = most_blank | nearly_all_blank | half_tenfold | all_tenfold | end_to_end

// Returns which row of a table with no copies goes in a row of this one.
fn Repeats.source(self, edit rng: random.Rng, row: Size) -> Size {
  match self {
    :most_blank => if rng.chance(0.6) { 0 } else { row }
    :nearly_all_blank => if rng.chance(0.9995) { 0 } else { row }
    :half_tenfold => if row % 11 == 10 { row } else { row - row % 11 }
    :all_tenfold => row / 10
    :end_to_end => if row < 95_000 { row % 9500 } else { row }
  }
}

fn check_suggestion(name: Str, take rows: List<List<F64>>) {
  points = Table.of_rows(rows).points()
  radius = points.suggest_radius(min_points)
  radii = points.core_radii(min_points)
  check(radii.has(0.0), "the copies in {name}")
  check(radius == plain.suggestion(radii), "the suggestion for {name}")
  check((radius == 0.0) == radii.all(needed => needed == 0.0), "whether it's zero for {name}")

  cores = points.neighbor_counts(radius).count(count => count >= min_points)
  check(2 * cores > rows.size, "the core points of {name}")

  var rng = random.new(1)
  rng.shuffle(edit rows)
  check(
    Table.of_rows(rows).points().suggest_radius(min_points) == radius,
    "the suggestion for {name}, shuffled",
  )
}

// Ten clumps in six dimensions, with readings that are rounded to whole numbers.
fn check_rounded_readings() {
  var rng = random.new(1)
  rows = List.filled_by(20_000, row => {
    List.filled_by(6, d => (F64(20 * (row % 10) * (d % 2)) + 0.5 * rng.normal()).round())
  })

  points = Table.of_rows(rows).points()
  zeros = points.core_radii(min_points).count(radius => radius == 0.0)
  check(2 * zeros > rows.size, "the copies among rounded readings")
  check(points.suggest_radius(min_points) == 1.0, "the suggestion for rounded readings")
  check(points.cluster(1.0, min_points).groups.size == 10, "the groups of rounded readings")
  check_suggestion("rounded readings", rows)
}

fn main() {
  check_rounded_readings()

  coordinates = Scene.clumps.sample(size, dimensions).coordinates
  distinct = List.filled_by(size, row => coordinates.chunk(row, dimensions).list())
  usual = Table.of_rows(distinct).points()
  for repeats in Repeats.all {
    var rng = random.new(1)
    rows = List.filled_by(size, row => distinct[repeats.source(edit rng, row)])
    repeated = Table.of_rows(rows).points()
    percent = best_percent(
      3,
      () => { _ = repeated.suggest_radius(min_points) },
      () => { _ = usual.suggest_radius(min_points) },
    )
    Console.print("{repeats.name}: {percent}% of the time with no copies")
    check(percent <= most_percent, "the time for {repeats.name}")
    check_suggestion(repeats.name, rows)
  }
}
