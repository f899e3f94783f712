// Checks that the input's order changes nothing, at sizes where the package works from samples.

import dbscan { Clustering, Points }
import random
import ../bench/scenes { Scene }
import ./checks { check }
import ./plain

// All that a caller can learn of a table, with each point's part in the order of the IDs.
data Answers { suggestion: F64, found: Clustering, radii: List<(Int, F64)> }

// A point's ID is its place in `coordinates`, and `order` is the order to give them in.
fn answers(coordinates: [F64], dimensions: Size, min_points: Int, order: [Int]) -> Answers {
  points =
    Points(order.list(), order.flat_map(id => coordinates.chunk(id, dimensions).list()), dimensions)
  suggestion = points.suggest_radius(min_points)
  var found = points.cluster(suggestion, min_points)
  found.labels.sort_by_int(label => label.id)
  radii = points.core_radii(min_points)
  Answers {
    suggestion,
    found,
    radii: List.filled_by(order.size, i => (order[i], radii[i])).sorted_by(pair => pair.0),
  }
}

// The suggestion samples the tiles from 48 of them on, and the radii from 4,097 points on.
fn check_shuffles(scene: Scene, size: Size, dimensions: Size, min_points: Int = 10) {
  require size > 4096

  coordinates = scene.sample(size, dimensions, is_uneven: true).coordinates
  in_order = List.filled_by(size, id => id)
  first = answers(coordinates, dimensions, min_points, in_order)
  check(
    first.suggestion == plain.suggestion(first.radii.map(pair => pair.1)),
    "the suggestion for {scene.name}",
  )

  var shuffled = in_order, rng = random.new(1)
  rng.shuffle(edit shuffled)
  densest_first = first.radii.sorted_by(pair => pair.1).map(pair => pair.0)
  for order in [shuffled, densest_first, misleading(densest_first)] {
    again = answers(coordinates, dimensions, min_points, order)
    check(again.suggestion == first.suggestion, "the suggestion for {scene.name} in another order")
    check(again.found == first.found, "the clustering of {scene.name} in another order")
    check(again.radii == first.radii, "the core radii of {scene.name} in another order")
  }
}

// Puts the loneliest points in the 1,024 evenly spaced places that the suggestion's sample reads.
fn misleading(densest_first: [Int]) -> List<Int> {
  var order = densest_first.reversed()
  for i in reverse 0..1024 { order.swap(i, i * order.size / 1024) }
  order
}

fn main() {
  check_shuffles(:whole, 30_000, 64)
  check_shuffles(:whole, 20_000, 3)
  check_shuffles(:clumps, 30_000, 40)
  check_shuffles(:gaps, 20_000, 64)
  check_shuffles(:thick, 20_000, 5, min_points: 70)
  check_shuffles(:islands, 10_000, 7)
  check_shuffles(:haze, 6000, 16)
}
