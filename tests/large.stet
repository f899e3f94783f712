// Checks the package on more points than the other tests can afford, with real vectors and threads.

import dbscan { Points }
import random
import ../bench/scenes { Scene }
import ./checks { check }
import ./plain { Point }
import ./tables { points_of }

// The plain version counts in units, of which `per_unit` make 1. It's a power of two, so the
// package gets the very same points.
fn whole_points(coordinates: [F64], dimensions: Size, per_unit: Int = 1) -> List<Point> {
  List.filled_by(coordinates.size / dimensions, id => {
    place = coordinates.chunk(id, dimensions)
      .map(x => (x * F64(per_unit)).round().to_int() else panic("too large"))
    Point { id, place }
  })
}

// 3,000 points fill enough tiles to be set aside, dealt again and gathered into patches.
fn check_against_plain(
  scene: Scene,
  dimensions: Size,
  radius: Int,
  min_points: Int,
  per_unit: Int = 1,
) {
  points = whole_points(scene.sample(3000, dimensions).coordinates, dimensions, per_unit)
  prepared = points_of(points, 1.0 / F64(per_unit))
  found = prepared.cluster(F64(radius), min_points)
  counts = found.labels.map(label => label.neighbor_count)
  quarters = 4 * radius * per_unit
  check(counts == plain.neighbor_counts(points, quarters), "counts of {scene.name}")
  check(found.groups == plain.groups(points, quarters, min_points), "groups of {scene.name}")

  edges = found.labels.count(label => label.role is :edge)
  check(found.groups.size > 1 and edges > 0 and found.strays.size > 0, "variety of {scene.name}")
  check_radii(points, prepared, min_points, per_unit, 7)
}

// Compares every so many points' core radii with the plain distances, and the suggestion with the
// plain rule.
fn check_radii(points: [Point], prepared: Points, min_points: Int, per_unit: Int, stride: Int) {
  radii = prepared.core_radii(min_points)
  for i in 0..points.size by stride {
    square = points.map(other => plain.square(points[i], other)).sorted()[min_points - 1]
    nearest = F64(square).sqrt() / F64(per_unit)
    check(
      nearest.nextafter(0.0) <= radii[i] <= nearest.nextafter(1e99).nextafter(1e99),
      "the core radius of point {i}",
    )
  }

  check(prepared.suggest_radius(min_points) == plain.suggestion(radii), "the suggested radius")
}

// These have the shapes of the benchmark's tables, with fractions. A thick clump has more neighbors
// than the census may keep.
fn check_spots(scene: Scene, size: Size, dimensions: Size) {
  per_unit = 1 << 20
  points =
    whole_points(scene.sample(size, dimensions, is_uneven: true).coordinates, dimensions, per_unit)
  prepared = points_of(points, 1.0 / F64(per_unit))
  check_radii(points, prepared, 10, per_unit, size / 30)

  radius = prepared.suggest_radius(10).round()
  quarters = 4 * per_unit * (radius.to_int() else panic("too large"))
  labels = prepared.cluster(radius, 10).labels
  for i in 0..size by size / 60 {
    neighbors = points.filter(other => plain.are_neighbors(points[i], other, quarters))
    check(labels[i].neighbor_count == neighbors.size, "the count of point {i} in {scene.name}")

    // A core point is its own nearest.
    cores = neighbors.filter(other => labels[other.id].role is :core)
    nearest = cores.min_by(other => (plain.square(points[i], other), other.id))
    group = if nearest is some(core) { labels[core.id].group } else { none }
    check(labels[i].group == group, "the group of point {i} in {scene.name}")
    if labels[i].role is :core {
      check(
        cores.all(core => labels[core.id].group == group),
        "the links of point {i} in {scene.name}",
      )
    }
  }
}

fn check_full_size() {
  sample = Scene.whole.sample(100_000, 64)
  var points = whole_points(sample.coordinates, 64)
  prepared = points_of(points)
  radius = prepared.suggest_radius(10)
  check(radius == plain.suggestion(prepared.core_radii(10)), "the suggested radius")
  found = prepared.cluster(radius, 10)

  // The suggested radius finds the clumps that the points were made from.
  check(found.groups.size == 20, "the number of groups")
  for ids in found.groups {
    clump = sample.clump_of[ids[0]]
    check(clump is not none and ids.all(id => sample.clump_of[id] == clump), "a group's members")
  }

  check(found.strays.count(id => sample.clump_of[id] is not none) < 100, "members left as strays")

  counts = prepared.neighbor_counts(34.0)
  for i in 0..points.size by 2000 {
    expected = points.count(other => plain.are_neighbors(points[i], other, 4 * 34))
    check(counts[i] == expected, "the count of point {i}")
  }

  var rng = random.new(1)
  rng.shuffle(edit points)
  check(points_of(points).cluster(radius, 10).groups == found.groups, "groups after a shuffle")
}

// Bytes are used up to 131,068 dimensions, where their sums come nearest to wrapping.
fn check_widest(dimensions: Size) {
  points = List.filled_by(3, id => Point { id, place: List.filled(dimensions, 127 * (id - 1)) })
  prepared = points_of(points)
  for radius in [45_978, 45_979, 45_980, 91_957, 91_958, 91_959] {
    check(
      prepared.neighbor_counts(F64(radius)) == plain.neighbor_counts(points, 4 * radius),
      "counts in {dimensions} dimensions",
    )
  }
}

fn main() {
  check_widest(131_068)
  check_widest(131_072)
  check_against_plain(:whole, 40, 32, 6)
  check_against_plain(:islands, 7, 7, 5)
  check_against_plain(:haze, 2, 3, 4)
  check_against_plain(:clumps, 40, 32, 6, per_unit: 1024)
  check_against_plain(:gaps, 21, 24, 5, per_unit: 1024)
  check_against_plain(:thick, 5, 9, 70)
  check_spots(:clumps, 20_000, 768)
  check_spots(:gaps, 50_000, 64)
  check_spots(:thick, 100_000, 24)
  check_full_size()
}
