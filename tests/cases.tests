// Generated inputs, in the forms that the package and the plain version take.

import dbscan { Points }
import random
import ../engine/samples
import ./plain { Point }
import ./tables

pub data Case { points: List<Point>, quarters: Int, min_points: Int }

pub fn Case.new(seed: u32, shape: samples.Shape) -> Case {
  var rng = random.new(seed)
  dimensions = [1, 2, 2, 3, 3, 8, 35][rng.below(7)]
  size = [2, 9, 63, 64, 65, 100, 128, 150][rng.below(8)]
  coordinates = samples.whole_numbers(edit rng, shape, size, dimensions)

  var ids = List.filled_by(size, i => 7 * i - 100)
  rng.shuffle(edit ids)
  points = List.filled_by(size, i => Point { id: ids[i], place: coordinates.chunk(i, dimensions) })

  // The radius is about the distance from some point to one of its nearest. Half are whole.
  center = points[rng.below(size)]
  square = points.map(other => plain.square(center, other)).sorted()[rng.below(min(size, 10))]
  length = F64(square).sqrt().round().to_int() else panic("the samples are far smaller than an Int")
  quarters = 4 * length + max(rng.below(6) - 2, 0)
  Case { points, quarters, min_points: rng.between(1, 10) }
}

pub fn Case.radius(self) -> F64 { F64(@quarters) / 4.0 }

pub fn Case.prepared(self, unit: F64 = 1.0) -> Points { tables.points_of(@points, unit) }

// The IDs count from 1.
pub fn on_a_line(places: [F64]) -> Points {
  Points(List.filled_by(places.size, i => i + 1), places.list(), 1)
}

// Two tight clumps that are close together, a loose one, and a stray.
pub fn tight_and_loose() -> Points {
  on_a_line([0.0, 1.0, 2.0, 5.0, 6.0, 7.0, 100.0, 110.0, 120.0, 130.0, 500.0])
}
