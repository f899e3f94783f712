import random

// `cores` has a number for each rung.
fn score_of(cores: [Int], ladder: [F64]) -> Score {
  var score = Score.zero()
  for rung, count in cores {
    if count > 0 { score.add_rung(count, ladder, rung) }
  }

  score
}

fn order(a: Score, b: Score, ladder: [F64]) -> Int {
  Int(a.is_more_than(b, ladder)) - Int(b.is_more_than(a, ladder))
}

// At the smallest unit the terms overflow an F64, and at the largest some are subnormal.
test "scores compare as whole numbers of sixtieths do, at any scale" (seed: u32) {
  var rng = random.new(seed)
  radii: List<Int> = [1, 2, 3, 4, 5, 6, 10, 12]
  unit = [1.0, 7.0, 5e-324, 1.0.ldexp(-1022), 1.0.ldexp(1020)][rng.below(5)]
  ladder = radii.map(radius => F64(radius) * unit)
  drawn = List.filled_by(12, _ => List.filled_by(radii.size, _ => rng.below(3)))
  sixtieths = drawn.map(cores => List.filled_by(radii.size, k => 60 * cores[k] / radii[k]).sum())
  for a in 0..drawn.size - 1 {
    var pair = score_of(drawn[a], ladder)
    pair.add(score_of(drawn[a + 1], ladder))
    for b, cores in drawn {
      expect order(pair, score_of(cores.map(count => 2 * count), ladder), ladder)
        == (sixtieths[a] + sixtieths[a + 1] - 2 * sixtieths[b]).sign()
    }
  }
}

test "a tie that floats would break is a tie" {
  ladder: List<F64> = [5.0, 10.0]
  expect 1.0 / 5.0 + 1.0 / 10.0 > 3.0 / 10.0
  expect order(score_of([1, 1], ladder), score_of([0, 3], ladder), ladder) == 0
}

test "the last bit of a radius breaks a tie" {
  (last, expected) = each((6.0, 0), (6.0.nextafter(7.0), 1), (6.0.nextafter(5.0), -1))
  ladder: List<F64> = [1.0, 2.0, 3.0, last]
  expect order(score_of([6, 0, 0, 0], ladder), score_of([0, 6, 6, 6], ladder), ladder) == expected
}

test "the smallest term breaks a tie between the largest" {
  ladder: List<F64> = [5e-324, 1e-323, F64.max_value()]
  expect order(score_of([1, 0, 1], ladder), score_of([0, 2, 0], ladder), ladder) == 1
}

test "a score only grows when its number of core points changes" {
  ladder = List.filled_by(1000, rung => F64(rung + 1))
  expect score_of(List.filled_by(1000, rung => 3 + rung / 500), ladder).runs.size == 2
}
