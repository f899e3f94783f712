import masks
import random
import ./samples

fn expect_neighbors(
  space: Space,
  radius: F64,
  a: Size,
  row: Lane,
  b: Size,
  found: u64,
  wanted: u64,
) {
  var neighbors: u64 = 0
  if space.tiles[a].points.get(row) is some(from) {
    for column, to in space.tiles[b].points {
      if space.cloud.is_within(space.cloud.distance(from, to), radius) { neighbors |= bit(column) }
    }
  }

  expect found == neighbors & wanted
}

// This is what the proofs suppose. The radius is right on a distance, or one float short of it.
test "a probe that's used over and over finds exactly the neighbors" (
  seed: u32,
  shape: samples.Shape,
) {
  var rng = random.new(seed)
  dimensions = [1, 2, 3, 7, 33][rng.below(5)]
  unit = [1.0, 1.0, 0.1, 1e-20, 1e100][rng.below(5)]
  size = rng.between(65, 200)
  space = samples.space(samples.coordinates(edit rng, shape, size, dimensions, unit), dimensions)
  length = space.cloud.round_up(space.cloud.distance(rng.below(size), rng.below(size)))
  radius = if rng.chance(0.5) { length } else { length.nextafter(0.0) }

  var probe = Probe(space, radius)
  for _ in 0..3 {
    (a, b) = (rng.below(space.tiles.size), rng.below(space.tiles.size))
    is_within = rng.chance(0.3)
    wanted = if is_within or rng.chance(0.5) { u64.max_value() } else { rng.next() }
    matched = if is_within { probe.run_within(space, a) } else { probe.run(space, a, wanted, b) }
    for row in 0..lanes {
      found = if matched & bit(row) == 0 { 0 } else { probe.neighbors(row) }
      columns = if is_within {
        bit(row) - 1
      } else if wanted & bit(row) == 0 {
        0
      } else {
        u64.max_value()
      }

      expect_neighbors(space, radius, a, row, if is_within { a } else { b }, found, columns)
    }
  }
}

test "a radius that's cleared of ties takes in the same whole squares" (seed: u32) {
  var rng = random.new(seed)
  expect_same_whole_squares(seed)
  for bits in 33..=53 { expect_same_whole_squares(rng.below(1 << bits)) }
}

fn expect_same_whole_squares(n: Int) {
  root = F64(n).sqrt()
  for radius in [root, root.nextafter(0.0), root.nextafter(1e9)] {
    cleared = clear_of_ties(radius)
    for square in [F64(n) - 1.0, F64(n), F64(n) + 1.0] {
      expect (cleared.mul_add(cleared, -square) >= 0.0) == (radius.mul_add(radius, -square) >= 0.0)
    }
  }
}

test "a probe settles most pairs by estimate, in parts of a table that are of any sizes" {
  fine = each(1e-17, 1e-100)
  coordinates =
    [fine, 1.0 / fine].flat_map(unit => List.filled_by(lanes, i => unit * (0.5 + F64(i) / 7.0)))
  space = samples.space(coordinates, 1)
  for t, tile in space.tiles {
    var probe = Probe(space, tile.ball.radius / 9.0)
    _ = probe.run_within(space, t)
    expect probe.found.tolerance < 1e-4
  }
}

test "copies share their answer, but the points that they're held against don't" {
  places = List.filled_by(lanes, i => 7.5 + F64(i % 3 - 1) * 4.0 * F64.epsilon())
  space = samples.space(List.filled(lanes, 0.5) + places, 1)
  tiles = List.filled_by(2, t => Tile(space.cloud, List.filled_by(lanes, lane => t * lanes + lane)))
  (a, b) = each((0, 1), (1, 0))
  var probe = Probe(space, 7.0)
  matched = probe.compare(space.cloud, tiles[a], u64.max_value(), tiles[b])
  for row in 0..lanes {
    found = if matched & bit(row) == 0 { 0 } else { probe.neighbors(row) }
    expect found == masks.bitmask_x64(column => places[if a == 0 { column } else { row }] <= 7.5)
  }
}
