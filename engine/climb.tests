import random
import ./samples { Shape }

test "the answer doesn't depend on how many rungs are kept" (seed: u32, shape: Shape) {
  var rng = random.new(seed)
  space = samples.space(samples.coordinates(edit rng, shape, 100, 2), 2)
  ids = List.filled_by(100, i => i)
  ladder: List<F64> = [1.0, 2.0, 3.0, 5.0, 9.0]
  (min_points, min_size) = (rng.between(1, 5), rng.between(1, 5))
  expect find_keeping(space, ids, ladder, min_points, min_size, Size(rng.below(5)))
    == find(space, ids, ladder, min_points, min_size)
}
