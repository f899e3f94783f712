// Checks that the peak memory doesn't grow with the ladder, when that has a radius for each point.

import dbscan { Points }
import random
import ./checks { check, peak_bytes }
import ./ladder_checks { has_ordinary_cores }

const size = 4000

// Keeping every radius's counts and groups would take 32,000 bytes for each point.
const most_bytes_per_point = 1500

fn main() {
  var rng = random.new(1)
  coordinates = List.filled_by(2 * size, _ => rng.normal())
  points = Points(List.filled_by(size, id => id), coordinates, 2)
  ladder = points.core_radii(5)

  // Ordinary clustering takes a process to about 10 MB, which would swamp so small a table.
  for radius in ladder { _ = points.cluster(radius, 5) }
  before = peak_bytes()
  found = points.cluster_ladder(ladder, 5, 5)

  per_point = (peak_bytes() - before) / size
  Console.print("a long ladder: {per_point} more bytes for each point")
  check(per_point <= most_bytes_per_point, "the peak memory")
  check(found.groups.size > 1 and has_ordinary_cores(found, points, 5), "the groups")
}
