import random
import ./samples

// Returns the points that are taken out.
fn found_in(space: Space, least: Size) -> List<Size> {
  left = lanes_without(space, least)
  List<Size>.filled_by(space.cloud.size, point => point).filter(point => {
    (t, lane) = space.locate(point)
    left[t] & bit(lane) == 0
  })
}

test "just the places with enough copies are found" (seed: u32, shape: samples.Shape) {
  var rng = random.new(seed), rows = List<List<Int>>()
  (dimensions, least) = (rng.between(1, 12), rng.between(2, 8))
  for at, row in samples.whole_numbers(edit rng, shape, 20, dimensions).chunks(dimensions).list() {
    rows.grow_by(if at == 0 { 4 * least } else { least + rng.between(-1, 1) }, row.list())
  }

  rng.shuffle(edit rows)
  unit = [1.0, 0.1][rng.below(2)]
  space = samples.space(rows.flatten().map(n => F64(n) * unit), dimensions)
  expect found_in(space, least) == List<Size>
    .filled_by(rows.size, point => point)
    .filter(point => rows.count(row => row == rows[point]) >= least)
}

expect found_in(samples.space([0.0, 3.0, -0.0], 1), 2) == [0, 2]

test "places whose hashes collide aren't taken for copies" {
  twin = F64.from_bits(hash([1.0]) ^ hash([2.0]))
  expect twin.is_finite() and hash([1.0, 0.0]) == hash([2.0, twin])

  space = samples.space([1.0, 0.0, 2.0, twin, 7.0, 7.0, 7.0, 7.0], 2)
  expect found_in(space, 2) == [2, 3]
}
