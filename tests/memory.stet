// Checks that the peak memory is nowhere near a distance table's, on tables that are built to make
// the package keep as much as it can. The peak is a whole process's, so a run takes one table.

import dbscan { Points }
import random
import ./checks { check, peak_bytes }

const size = 40_000

// Even at one bit for each pair, a table would take 2,500 bytes for each point. On two cores, the
// package takes from 330 to 520.
const most_bytes_per_point = 1000

// The radius and `min_points` are for clustering, and the rank is the `min_points` for the radii.
table Strain | dimensions: Size | radius: F64 | min_points: Int | rank: Int {
  // Every point is every other's neighbor.
  crowd      | 4                | 100.0       | 10              | 10
  // About half of all pairs are neighbors, and each has to be compared to tell.
  halves     | 16               | 5.5         | 10              | 10
  // The same, but nearly half of the points are edge points, with thousands of core neighbors.
  fringes    | 16               | 5.5         | 18_000          | 200
  // Few places, with many copies of each, so that a point's nearest are thousands of ties.
  ties       | 6                | 1.0         | 700             | 700
  // Each point has far more neighbors than its tile may keep, and there are several groups.
  islands    | 8                | 4.0         | 10              | 10
  // Each column is a flag on eight times the last one's scale, so each clump is two smaller ones.
  nested     | 16               | 4e10        | 10              | 10
}

fn Strain.coordinate(self, edit rng: random.Rng, point: Size, d: Size) -> F64 {
  match self {
    :crowd | :halves | :fringes => rng.normal()
    :ties => F64(rng.below(2))
    :islands => rng.normal() + 1e6 * F64(point % 8)
    :nested => F64((point >> d) & 1) * 8.0.powi(d)
  }
}

fn main() -> u8 {
  [name] = Env.args() else return 2
  strain = Strain.from_name(name.utf8() else "") else return 2

  var rng = random.new(1)
  coordinates = List.filled_by(
    size * strain.dimensions,
    at => strain.coordinate(edit rng, at / strain.dimensions, at % strain.dimensions),
  )
  before = peak_bytes()
  points = Points(List.filled_by(size, id => id), coordinates, strain.dimensions)
  found = points.cluster(strain.radius, strain.min_points)
  check(found.labels.sum(label => label.neighbor_count) > 2000 * size, "the table's strain")
  check(points.core_radii(strain.rank).has(points.suggest_radius(strain.rank)), "the suggestion")

  per_point = (peak_bytes() - before) / size
  Console.print("{strain.name}: {per_point} bytes for each point")
  check(per_point <= most_bytes_per_point, "the peak memory")
  0
}
