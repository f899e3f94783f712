// Checks that a marker in about half of the rows doesn't make a table slow, for every marker in one
// column or in whole rows. Each time is held against that for a featureless cloud of the same size,
// in which every pair has to be compared.

import random
import ../bench/scenes { Scene }
import ./checks { check }
import ./tables { Table }
import ./timing { micros_used }

const size = 12_016
const dimensions = 64
const min_points = 10

// The slowest tables are barely changed from the cloud, so they take about 100%.
const most_percent = 400

// The first two are amid the other readings, as a mean would be.
const markers = [0.0, 0.1, -999_999.0, 1e20, 9.96921e36, -3.4028235e38, F64.max_value()]

table Gap     | column: Size? {
  one_reading | 3
  whole_row   | none
}

// Which rows have the gap.
type Rows = scattered | odd | first_half

fn Rows.includes(self, edit rng: random.Rng, row: Size) -> Bool {
  match self {
    :scattered => rng.chance(0.4)
    :odd => row % 2 == 1
    :first_half => row < size / 2
  }
}

fn micros_for_all_calls(take readings: Table) -> Int {
  before = micros_used()
  points = readings.points()
  radius = points.suggest_radius(min_points)
  check(points.core_radii(min_points).has(radius), "the suggestion")
  check(not points.cluster(radius, min_points).groups.is_empty(), "the groups")
  micros_used() - before
}

fn check_scene(scene: Scene, cloud_micros: Int) {
  complete = Table.of_scene(scene, size, dimensions)
  for marker in markers {
    for gap in Gap.all {
      for rows in Rows.all {
        var rng = random.new(1)
        marked = complete.marked(marker, gap.column, row => rows.includes(edit rng, row))
        percent = 100 * micros_for_all_calls(marked) / cloud_micros
        check(
          percent <= most_percent,
          "{scene.name}, {marker}, {gap.name}, {rows.name}: {percent}% of a cloud's time",
        )
      }
    }
  }
}

fn main() {
  cloud_micros = micros_for_all_calls(Table.of_scene(:haze, size, dimensions))
  check_scene(:haze, cloud_micros)
  check_scene(:clumps, cloud_micros)
}
