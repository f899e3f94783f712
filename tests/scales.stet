// Checks what the proofs suppose, on tables whose parts are of wildly different sizes. The answers
// have to be those of measuring every pair.
//
// It takes the number of tables to try.

import parallel
import random
import ../engine/cloud { Cloud }
import ./checks { check }
import ./measured { check_core_radius, count_within }
import ./plain
import ./tables { Table }

// A table has a few parts, each with a unit and a place of its own.
fn any_coordinates(edit rng: random.Rng, dimensions: Size) -> List<F64> {
  usual = [0, 0, rng.between(-90, 90), rng.between(-90, 90), rng.between(-1074, 1000)][rng.below(5)]
  var rows = List<List<F64>>()
  for _ in 0..rng.between(1, 5) {
    unit = any_unit(edit rng, usual)
    distance = if rng.chance(0.4) { 0.0 } else { any_unit(edit rng, usual) }
    center = List.filled_by(dimensions, _ => distance * F64(rng.between(-100, 100)))
    width = [0, 1, 3, 127, 1000][rng.below(5)]
    is_on_grid = rng.chance(0.6)
    varying = if rng.chance(0.7) { dimensions } else { rng.between(1, dimensions) }
    for _ in 0..[1, 20, 70, 140][rng.below(4)] {
      rows.push(List.filled_by(dimensions, d => {
        step = if is_on_grid { F64(rng.between(-width, width)) } else { F64(width) * rng.normal() }
        center[d] + if d < varying { unit * step } else { 0.0 }
      }))
    }
  }

  if rng.chance(0.7) { rng.shuffle(edit rows) }
  rows.flatten()
}

fn any_unit(edit rng: random.Rng, usual: Int) -> F64 {
  exponent = match rng.below(8) {
    0 => 0
    1 => rng.between(-1074, 1000)
    2 | 3 => usual + rng.between(-80, 80)
    4 => usual + rng.between(-12, 12)
    else => usual
  }

  [1.0, 1.0, 0.7][rng.below(3)].ldexp(exponent.clamp(-1074, 1000))
}

fn check_table(seed: Int) {
  var rng = random.new(seed)
  dimensions = [1, 1, 2, 3, 5, 17, 40][rng.below(7)]
  coordinates = any_coordinates(edit rng, dimensions)
  cloud = Cloud(coordinates, dimensions)
  points = Table { coordinates, dimensions }.points()

  min_points = min([2, 5, 30, 90][rng.below(4)], cloud.size)
  radii = points.core_radii(min_points)
  for _ in 0..12 {
    point = rng.below(cloud.size)
    check_core_radius("table {seed}", cloud, point, radii[point], min_points)
  }

  check(
    points.suggest_radius(min_points) == plain.suggestion(radii),
    "table {seed}: the suggestion",
  )

  // Each radius is right on a distance, or one float short of it.
  across = cloud.round_up(cloud.distance(rng.below(cloud.size), rng.below(cloud.size)))
  for length in [across, radii[rng.below(cloud.size)]] {
    radius = if rng.chance(0.5) { length } else { length.nextafter(0.0) }
    counts = points.neighbor_counts(radius)
    for point in rng.below(5)..cloud.size by 5 {
      check(
        counts[point] == count_within(cloud, point, radius),
        "table {seed}: the count of {point}",
      )
    }
  }
}

fn main() -> u8 {
  [argument] = Env.args() else return 2
  tables = argument.to_int() else return 2
  parallel.each_index(tables, seed => check_table(seed))
  0
}
