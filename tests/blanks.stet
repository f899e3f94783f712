// Checks that missing readings don't make a table slow, however they're marked and wherever their
// rows are. Times are the processor's, and are held against that for a featureless cloud of the
// same size, in which every pair has to be compared. So the machine's speed and load hardly matter.

import dbscan { Points }
import random
import unix { Process }
import ../bench/scenes { Scene }
import ./checks { check }

// At this size, an evenly spaced sample meets odd rows as often as even ones.
const size = 16 * 751
const dimensions = 64
const min_points = 10

const markers = [-999_999.0, 1e20, 9.96921e36, -3.4028235e38, F64.max_value()]

type Gap = one_reading | whole_row

fn Gap.covers(self, d: Size) -> Bool { self is :whole_row or d == 3 }

// Which rows have the gap.
type Rows = scattered | odd | first_half

fn Rows.includes(self, edit rng: random.Rng, row: Size) -> Bool {
  match self {
    :scattered => rng.chance(0.4)
    :odd => row % 2 == 1
    :first_half => row < size / 2
  }
}

fn with_gaps(take coordinates: List<F64>, marker: F64, gap: Gap, rows: Rows) -> List<F64> {
  var rng = random.new(1)
  for row in 0..size {
    if not rows.includes(edit rng, row) { continue }

    for d in 0..dimensions {
      if gap.covers(d) { coordinates[row * dimensions + d] = marker }
    }
  }

  coordinates
}

fn micros_used() -> Int {
  :ok(user, system, _) = Process.resource_usage() else panic("the time used can't be read")
  user + system
}

fn micros_to_cluster(take coordinates: List<F64>) -> Int {
  before = micros_used()
  points = Points(List.filled_by(size, id => id), coordinates, dimensions)
  found = points.cluster(points.suggest_radius(min_points), min_points)
  check(not found.groups.is_empty(), "the groups")
  micros_used() - before
}

fn main() {
  limit = micros_to_cluster(Scene.haze.sample(size, dimensions).coordinates)
  clumps = Scene.clumps.sample(size, dimensions).coordinates
  var slow = List<Text>()
  for marker in markers {
    for gap in Gap.all {
      for rows in Rows.all {
        micros = micros_to_cluster(with_gaps(clumps, marker, gap, rows))
        if micros > limit {
          slow.push("{marker} {gap.name} {rows.name}: {100 * micros / limit}%")
        }
      }
    }
  }

  check(slow.is_empty(), "slower than a featureless cloud: {slow.join(", ")}")
}
