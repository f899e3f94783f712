import random
import ../tests/plain

const infinity = F64.infinity()

fn largest_typical(radii: [F64]) -> F64 {
  largest(radii.map(radius => Bounds { low: radius, high: radius }), i => radii[i]).radius
}

expect largest_typical([4.0]) == 4.0
expect largest_typical([1.0, 9.0]) == 9.0
expect largest_typical([900.0, 10.0, 11.0, 12.0, 18.0]) == 18.0
expect largest_typical([900.0, 10.0, 11.0, 12.0, 18.5]) == 12.0
expect largest_typical([0.0, 0.0, 0.0, 1.0]) == 0.0
expect largest_typical([1.0, 2.0, infinity]) == 2.0
expect largest_typical([1.0, infinity, infinity]) == infinity

test "loose bounds give the plain version's answer" (seed: u32) {
  var rng = random.new(seed)
  size = [1, 2, 7, 50, 300, 4200][rng.below(6)]
  (values, looseness) = ([3, 40, 100_000][rng.below(3)], [0.0, 0.01, 0.5][rng.below(3)])
  radii = List.filled_by(size, _ => {
    if rng.chance(0.1) { infinity } else { (F64(rng.below(values)) / F64(values)).powi(2) }
  })

  bounds = radii.map(radius => {
    Bounds { low: radius * (1.0 - looseness * rng.float()), high: radius + looseness * rng.float() }
  })

  expect largest(bounds, i => radii[i]).radius == plain.largest_typical(radii)
}

test "a sample that misleads doesn't change the nth lowest" {
  count = 8 * sample_size
  rank = each(0, count / 2, count - 1)
  values = List.filled_by(count, i => F64(if i % 8 == 0 { -i } else { i }))
  expect nth_lowest(count, rank, i => values[i]) == values.sorted()[rank]
}
