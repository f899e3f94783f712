// Checks ladders on more points than the other tests can afford, with real vectors and threads.
// Times are the processor's, and are held against clustering at each radius in turn.

import dbscan { Points }
import random
import ../bench/scenes { Sample }
import ./checks { check }
import ./ladder_checks { by_id, has_ordinary_cores, matches_plain }
import ./plain { Point }
import ./tables { Table }
import ./timing { best_percent }

// Four loose clumps, and then three pairs of tight ones, with one point in twenty a stray.
fn ten_clumps(seed: Int, size: Size, dimensions: Size) -> Sample {
  var rng = random.new(seed)
  origin = List.filled(dimensions, 0.0)
  var centers = List.filled_by(7, _ => about(edit rng, origin, 5.0))
  for tight in 4..7 { centers.push(about(edit rng, centers[tight], 1.2)) }

  var sample = Sample { coordinates: [], clump_of: [] }
  for _ in 0..size {
    if rng.below(20) == 0 {
      sample.clump_of.push(none)
      sample.coordinates.append(about(edit rng, origin, 5.0))
    } else {
      clump = rng.below(10)
      sample.clump_of.push(clump)
      sample.coordinates.append(about(edit rng, centers[clump], if clump < 4 { 2.0 } else { 0.25 }))
    }
  }

  sample
}

fn about(edit rng: random.Rng, center: [F64], deviation: F64) -> List<F64> {
  center.map(x => x + deviation * rng.normal())
}

fn check_ten_clumps(seed: Int) {
  sample = ten_clumps(seed, 10_000, 32)
  points = Table { coordinates: sample.coordinates, dimensions: 32 }.points()
  check(points.cluster(points.suggest_radius(10), 10).groups.size == 6, "the groups at one radius")

  ladder = points.suggest_ladder(10)
  found = points.cluster_ladder(ladder, 10, 50)
  check(found.groups.size == 10, "the number of groups")
  homes = List.filled_by(10, clump => {
    size = sample.clump_of.count(of => of == clump)
    found.groups.find_where(ids => 100 * ids.count(id => sample.clump_of[id] == clump) >= 99 * size)
  })

  check(Set.of(homes.filter_map(home => home)).size == 10, "a group for each clump")
  check(has_ordinary_cores(found, points, 10), "the groups' core points")

  var order = List.filled_by(10_000, id => id), rng = random.new(seed)
  rng.shuffle(edit order)
  shuffled = Points(order, order.flat_map(id => sample.coordinates.chunk(id, 32).list()), 32)
  check(shuffled.suggest_ladder(10) == ladder, "the ladder after a shuffle")
  check(by_id(shuffled.cluster_ladder(ladder.reversed(), 10, 50)) == found, "a shuffle's groups")
}

// The ladder is too long for every rung to be kept.
fn check_against_plain(dimensions: Size, min_points: Int, min_size: Int) {
  coordinates = ten_clumps(1, 1200, dimensions).coordinates.map(x => (20.0 * x).round())
  points = List.filled_by(1200, id => Point {
    id,
    place: coordinates.chunk(id, dimensions).map(x => x.to_int() else panic("too large")),
  })

  ladder = List.filled_by(45, rung => 4 + rung * rung / 4 + rung)
  found = Table { coordinates, dimensions }.points()
    .cluster_ladder(ladder.map(quarters => F64(quarters) / 4.0), min_points, min_size)
  check(matches_plain(found, points, ladder, min_points, min_size), "the plain version's answer")
  check(found.radii.min() != found.radii.max() and found.strays.size > 0, "the variety")
}

// These tables take about 90% to 100%.
const most_percent = 150

fn check_time(name: Str, points: Points, min_points: Int, min_size: Int) {
  ladder = points.suggest_ladder(min_points)
  percent = best_percent(
    3,
    () => { _ = points.cluster_ladder(ladder, min_points, min_size) },
    () => {
      for radius in ladder { _ = points.cluster(radius, min_points) }
    },
  )

  Console.print("{name}: {percent}% of the time for each radius in turn")
  check(percent <= most_percent, "the time for {name}")
}

fn main() {
  for seed in 1..=5 { check_ten_clumps(seed) }
  check_against_plain(2, 5, 8)
  check_against_plain(3, 2, 2)
  check_against_plain(6, 12, 3)

  coordinates = ten_clumps(1, 10_000, 32).coordinates
  check_time("ten clumps", Table { coordinates, dimensions: 32 }.points(), 10, 50)
  check_time("many pairs", Table.of_scene(:haze, 100_000, 2).points(), 2, 1)
}
