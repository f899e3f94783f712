// Checks that readings that are missing from one column, or from whole rows, don't make a table
// slow, however they're marked and wherever their rows are. Times are the processor's, and are held
// against that for a featureless cloud of the same size, in which every pair has to be compared. So
// the machine's speed and load hardly matter.

import dbscan { Points }
import random
import ../bench/scenes { Scene }
import ./checks { check }
import ./timing { micros_for }

// At this size, an evenly spaced sample meets odd rows as often as even ones.
const size = 16 * 751
const dimensions = 64
const min_points = 10

// The slowest tables are barely changed from the cloud, so they take about 100%.
const most_percent = 400

// The first two are amid the other readings, as a mean would be.
const markers = [0.0, 0.1, -999_999.0, 1e20, 9.96921e36, -3.4028235e38, F64.max_value()]

type Gap = one_reading | whole_row

fn Gap.covers(self, d: Size) -> Bool { self is :whole_row or d == 3 }

// Which rows have the gap.
type Rows = scattered | odd | first_half

fn Rows.includes(self, edit rng: random.Rng, row: Size) -> Bool {
  match self {
    :scattered => rng.chance(0.4)
    :odd => row % 2 == 1
    :first_half => row < size / 2
  }
}

fn with_gaps(take coordinates: List<F64>, marker: F64, gap: Gap, rows: Rows) -> List<F64> {
  var rng = random.new(1)
  for row in 0..size {
    if not rows.includes(edit rng, row) { continue }

    for d in 0..dimensions {
      if gap.covers(d) { coordinates[row * dimensions + d] = marker }
    }
  }

  coordinates
}

fn micros_for_all_calls(take coordinates: List<F64>) -> Int {
  micros_for(() => {
    points = Points(List.filled_by(size, id => id), coordinates, dimensions)
    radius = points.suggest_radius(min_points)
    check(points.core_radii(min_points).has(radius), "the suggestion")
    check(not points.cluster(radius, min_points).groups.is_empty(), "the groups")
  })
}

fn check_scene(scene: Scene, cloud_micros: Int) {
  complete = scene.sample(size, dimensions).coordinates
  for marker in markers {
    for gap in Gap.all {
      for rows in Rows.all {
        percent = 100 * micros_for_all_calls(with_gaps(complete, marker, gap, rows)) / cloud_micros
        check(
          percent <= most_percent,
          "{scene.name}, {marker}, {gap.name}, {rows.name}: {percent}% of a cloud's time",
        )
      }
    }
  }
}

fn main() {
  cloud_micros = micros_for_all_calls(Scene.haze.sample(size, dimensions).coordinates)
  check_scene(:haze, cloud_micros)
  check_scene(:clumps, cloud_micros)
}
