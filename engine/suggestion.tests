import random
import ../tests/plain
import ./samples
import ./tile { bit }

fn expect_plain(suggestion: Suggestion, radii: [F64]) {
  expect suggestion.radius == plain.suggestion(radii)

  // A point's own radius and the one just below it are those that its bounds can't settle.
  for own in radii.filter(radius => radius <= suggestion.radius).first_items(5) {
    for radius in [own, own.nextafter(0.0), 0.9 * own] {
      expect suggestion.count_not_core(radius) == radii.count(needed => needed > radius)
    }
  }
}

test "the suggestion is the plain one, wherever the search is capped" (
  seed: u32,
  shape: samples.Shape,
) {
  var rng = random.new(seed)
  (size, dimensions) = (rng.between(20, 150), rng.between(1, 4))
  unit = [1.0, 0.1][rng.below(2)]
  space = samples.space(samples.coordinates(edit rng, shape, size, dimensions, unit), dimensions)
  min_points = rng.between(1, 10)
  radii = survey.core_radii(space, min_points)
  expected = plain.suggestion(radii)
  cap = [0.0, radii[rng.below(size)], expected, expected.nextafter(0.0), 2.0 * expected][rng.below(
    5
  )]
  expect_plain(suggest_from(space, space.tiles.map(tile => tile.present), min_points, cap), radii)

  // Any of the radii that are zero may have been found beforehand.
  var wanted = space.tiles.map(tile => tile.present)
  for point, radius in radii {
    (t, lane) = space.locate(point)
    if radius == 0.0 and rng.chance(0.7) { wanted[t] &= ~bit(lane) }
  }

  expect_plain(suggest_from(space, wanted, min_points, cap), radii)
}
