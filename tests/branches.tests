import dbscan
import random
import ../engine/samples { Shape }
import ./cases { Case }
import ./ladder_checks { by_id, has_ordinary_cores, matches_plain }
import ./plain { Point }

// The ladder is in quarters, in any order and with repeats. The case's own radius isn't used.
data Climb { case: Case, ladder: List<Int>, min_size: Int }

// The radii are on both sides of the case's.
fn Climb.of_shape(seed: u32, shape: Shape) -> Climb {
  var case = Case(seed, shape), rng = random.new(seed)
  case.points.truncate(70)
  ladder = List.filled_by(rng.between(1, 6), _ => max(case.quarters * rng.between(1, 12) / 4, 1))
  Climb { case, ladder, min_size: rng.between(1, 6) }
}

// Short runs on a line, each with a spacing of its own. With whole radii, scores often tie, and a
// point between two runs is often an edge of both.
fn Climb.of_runs(seed: u32) -> Climb {
  var rng = random.new(seed), places = List<Int>(), at = 0
  for _ in 0..rng.between(2, 9) {
    spacing = [0, 1, 1, 1, 2, 3][rng.below(6)]
    for k in 0..[1, 1, 3, 4, 4, 6][rng.below(6)] {
      at += if k == 0 { rng.between(2, 8) } else { spacing }
      places.push(at)
    }
  }

  rng.shuffle(edit places)
  points = List.filled_by(places.size, i => Point { id: i * 37 % 101, place: [places[i]] })
  Climb {
    case: Case { points, quarters: 0, min_points: rng.between(1, 7) },
    ladder: List.filled_by(rng.between(2, 9), _ => 4 * rng.between(1, 9)),
    min_size: rng.between(1, 5),
  }
}

fn Climb.found(self, unit: F64 = 1.0) -> dbscan.LadderClustering {
  radii = @ladder.map(quarters => F64(quarters) / 4.0 * unit)
  @case.prepared(unit).cluster_ladder(radii, @case.min_points, @min_size)
}

fn Climb.is_plain(self) -> Bool {
  matches_plain(@found(), @case.points, @ladder, @case.min_points, @min_size)
}

test "a ladder's answer matches the plain version" (seed: u32, shape: Shape) {
  expect Climb.of_shape(seed, shape).is_plain()
}

test "it matches on runs of mixed spacing" {
  set_time_limit(120s)
  expect Climb.of_runs(u32(each(0..500))).is_plain()
}

test "each group has an ordinary group's core points, even with fractions" (
  seed: u32,
  shape: Shape,
) {
  for climb in [Climb.of_shape(seed, shape), Climb.of_runs(seed)] {
    expect has_ordinary_cores(climb.found(0.1), climb.case.prepared(0.1), climb.case.min_points)
  }
}

test "shuffling the points or the ladder changes nothing" (seed: u32, shape: Shape) {
  var rng = random.new(seed)
  for climb in [Climb.of_shape(seed, shape), Climb.of_runs(seed)] {
    var shuffled = copy climb
    rng.shuffle(edit shuffled.case.points)
    rng.shuffle(edit shuffled.ladder)
    expect by_id(shuffled.found(0.1)) == by_id(climb.found(0.1))
  }
}

test "scaling by a power of two only scales the radii" (seed: u32) {
  unit = 1.0.ldexp([-1074, -1022, 1016][seed % 3])
  climb = Climb.of_runs(seed)
  found = climb.found()
  expect climb.found(unit)
    == dbscan.LadderClustering { ..found, radii: found.radii.map(radius => radius * unit) }
}
