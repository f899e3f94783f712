// Checks the package on more points than the other tests can afford, with real vectors and threads.

import dbscan { Points }
import random
import ../bench/scenes { Scene }
import ./plain { Point }

type Mismatch { what: Text }

Mismatch is Shown {
  fn text(self) -> Text { "wrong: {@what}" }
}

fn check(is_right: Bool, what: Str) {
  if not is_right { fail Mismatch { what } }
}

fn whole_points(coordinates: [F64], dimensions: Size) -> List<Point> {
  List.filled_by(coordinates.size / dimensions, id => {
    place = coordinates.chunk(id, dimensions).map(x => x.round().to_int() else panic("too large"))
    Point { id, place }
  })
}

fn prepare(points: [Point]) -> Points {
  coordinates = points.flat_map(point => point.place.map(x => F64(x)))
  Points(points.map(point => point.id), coordinates, points[0].place.size)
}

// 3,000 points fill more tiles than there are shares, and take four rounds to link.
fn check_against_plain(scene: Scene, dimensions: Size, radius: Int, min_points: Int) {
  points = whole_points(scene.sample(3000, dimensions).coordinates, dimensions)
  found = prepare(points).cluster(F64(radius), min_points)
  counts = found.labels.map(label => label.neighbor_count)
  check(counts == plain.neighbor_counts(points, 4 * radius), "counts of {scene.name}")
  check(found.groups == plain.groups(points, 4 * radius, min_points), "groups of {scene.name}")

  edges = found.labels.count(label => label.role is :edge)
  check(found.groups.size > 1 and edges > 0 and found.strays.size > 0, "variety of {scene.name}")
}

fn check_full_size() {
  sample = Scene.whole.sample(100_000, 64)
  var points = whole_points(sample.coordinates, 64)
  prepared = prepare(points)
  radius = prepared.suggest_radius(10)
  check(radius == plain.largest_typical(prepared.core_radii(10)), "the suggested radius")
  found = prepared.cluster(radius, 10)

  // The suggested radius finds the clumps that the points were made from.
  check(found.groups.size == 20, "the number of groups")
  for ids in found.groups {
    clump = sample.clump_of[ids[0]]
    check(clump is not none and ids.all(id => sample.clump_of[id] == clump), "a group's members")
  }

  check(found.strays.count(id => sample.clump_of[id] is not none) < 100, "members left as strays")

  counts = prepared.neighbor_counts(34.0)
  for i in 0..points.size by 2000 {
    expected = points.count(other => plain.are_neighbors(points[i], other, 4 * 34))
    check(counts[i] == expected, "the count of point {i}")
  }

  var rng = random.new(1)
  rng.shuffle(edit points)
  check(prepare(points).cluster(radius, 10).groups == found.groups, "groups after a shuffle")
}

fn main() {
  check_against_plain(:whole, 40, 32, 6)
  check_against_plain(:islands, 7, 7, 5)
  check_against_plain(:haze, 2, 3, 4)
  check_full_size()
}
