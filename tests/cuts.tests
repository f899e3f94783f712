import random
import ./cases { on_a_line }
import ./plain_rounding

fn to_four_digits(radii: [F64]) -> List<F64> {
  radii.map(radius => plain_rounding.nearest(radius, 4))
}

test "a far outlier doesn't cost the loose group its place on the suggested ladder" {
  points = on_a_line([0.0, 1.0, 2.0, 5.0, 6.0, 7.0, 100.0, 110.0, 120.0, 130.0, 1e38])
  ladder = points.suggest_ladder(2)
  found = points.cluster_ladder(ladder, 2, 3)
  expect found.groups == [[1, 2, 3], [4, 5, 6], [7, 8, 9, 10]] and found.strays == [11]
  expect to_four_digits(found.radii) == [1.79, 1.79, 15.15]

  expect ladder.size == 20 and ladder[0] == 1.0 and ladder[19] == 2e38
  expect to_four_digits(ladder[15..19]) == [18.4, 1.117e38, 1.356e38, 1.647e38]
  for rung in 1..16 {
    expect to_four_digits([ladder[rung] / ladder[rung - 1]]) == [1.214]
  }
}

test "a jump of exactly 1,000 times isn't cut" {
  ladder = on_a_line([0.0, 1.0, 1001.0]).suggest_ladder(2)
  expect ladder.size == 20 and ladder[0] == 1.0 and ladder[19] == 2000.0
  for rung in 1..20 {
    expect to_four_digits([ladder[rung] / ladder[rung - 1]]) == [1.492]
  }
}

test "a jump of more than 1,000 times is cut" {
  ladder = on_a_line([0.0, 1.0, 1002.0]).suggest_ladder(2)
  expect ladder.size == 20 and ladder[0] == 1.0 and ladder[19] == 2002.0
  expect to_four_digits(ladder[9..11]) == [1.928, 1038.0]
}

test "a ladder can have two cuts" {
  ladder = on_a_line([0.0, 1.0, 10_001.0, 100_010_001.0]).suggest_ladder(2)
  expect ladder.size == 20 and ladder[0] == 1.0 and ladder[19] == 2e8
  expect to_four_digits(ladder[6..8] + ladder[12..14]) == [1.928, 1.076e4, 1.859e4, 1.037e8]
}

test "far outliers don't change the groups, however far off they are" (seed: u32) {
  var rng = random.new(seed)
  var places: List<F64> = [0.0, 1.0, 2.0, 5.0, 6.0, 7.0, 100.0, 110.0, 120.0, 130.0]
  far = (1.0 + rng.float()).ldexp(rng.between(15, 1020))
  places.extend(if rng.chance(0.5) { [far][..] } else { [far, -1.5 * far][..] })
  points = on_a_line(places)
  found = points.cluster_ladder(points.suggest_ladder(2), 2, 3)
  expect found.groups == [[1, 2, 3], [4, 5, 6], [7, 8, 9, 10]]
}

test "outliers of every size leave no cut, and cost the loose group its place" {
  points = on_a_line([
    0, 1, 2, 5, 6, 7, 100, 110, 120, 130, 1e4, 1e6, 1e8, 1e10, 1e12, 1e14, 1e16, 1e18, 1e20, 1e22,
    1e24, 1e26, 1e28, 1e30, 1e32, 1e34, 1e36, 1e38,
  ])
  ladder = points.suggest_ladder(2)
  expect ladder.size == 20 and ladder[0] == 1.0 and ladder[19] == 1.9800000000000002e38
  expect to_four_digits([ladder[1]]) == [103.7]

  found = points.cluster_ladder(ladder, 2, 3)
  expect found.groups == [[1, 2, 3], [4, 5, 6]] and found.radii == [1.0, 1.0]
  expect found.strays == List.filled_by(22, at => 7 + at)
}
