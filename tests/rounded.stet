// Checks the rounded suggestion at sizes where the search is capped. Times are the processor's, and
// are held against that for the unrounded suggestion.

import dbscan { Points }
import ../bench/scenes { Scene }
import ./checks { check }
import ./plain_rounding
import ./timing { best_percent }

const min_points = 10

// These tables take from 85% to 115%.
const most_percent = 150

// The table is scaled to put its suggestion near 1.49, from which the nearest digit is a long way
// down, and near 9.01, from which it's just below.
fn check_scene(scene: Scene, size: Size, dimensions: Size) {
  coordinates = scene.sample(size, dimensions, is_uneven: true).coordinates
  ids = List.filled_by(size, id => id)
  unscaled = Points(ids, coordinates, dimensions).suggest_radius(min_points)
  for target in [1.49, 9.01] {
    points = Points(copy ids, coordinates.map(x => x * target / unscaled), dimensions)
    (unrounded, radii) = (points.suggest_radius(min_points), points.core_radii(min_points))
    for digits in 1..=17 by 4 {
      radius = points.suggest_rounded_radius(min_points, digits)
      check(
        radius == plain_rounding.suggestion(unrounded, radii, digits),
        "the suggestion for {scene.name} to {digits} digits",
      )
    }

    radius = points.suggest_rounded_radius(min_points, 1)
    cores = points.neighbor_counts(radius).count(count => count >= min_points)
    check(2 * cores > size, "the core points of {scene.name}")

    percent = best_percent(
      7,
      () => { _ = points.suggest_rounded_radius(min_points, 1) },
      () => { _ = points.suggest_radius(min_points) },
    )
    Console.print("{scene.name}: {unrounded} is {radius}, in {percent}% of the time")
    check(percent <= most_percent, "the time for {scene.name}")
  }
}

fn main() {
  check_scene(:clumps, 50_000, 64)
  check_scene(:whole, 50_000, 3)
  check_scene(:haze, 10_000, 64)
}
