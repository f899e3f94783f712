// Generated points for tests, in shapes that stress different parts of the package.

import random
import ./cloud { Cloud }
import ./sketch { Drawing, Sketch }
import ./space { Space }
import ./tile { Tile }

pub type Shape =
  // Few different values, so there are many copies and ties.
  | lattice
  // Winding clumps with strays between them.
  | walks
  // The same, but too wide for bytes in some tiles or in all of them.
  | strides
  // Clumps so far apart that no one grid could see inside them all.
  | islands
  // Walks with a few points that are very far off.
  | outliers
  // A lattice so wide that floats round its squared distances, with each point nudged by 1 or 0.
  | vast

// Returns whole-number coordinates, a point at a time.
pub fn whole_numbers(
  edit rng: random.Rng,
  shape: Shape,
  size: Size,
  dimensions: Size,
) -> List<Int> {
  var all = List<Int>(), walker = List.filled(dimensions, 0)
  stride = if shape is :strides { [3, 4, 5, 1009][rng.below(4)] } else { 1 }
  for i in 0..size {
    is_jump = rng.below(12) == 0
    for d in 0..dimensions {
      walker[d] = if is_jump { rng.below(60) } else { walker[d] + rng.below(5) - 2 }
      all.push(match shape {
        :lattice => rng.below(if dimensions <= 3 { 9 } else { 2 })
        :walks => walker[d]
        :strides => walker[d] * stride
        :islands => walker[d] + (i * 3 / size) * 1_000_003
        :outliers => walker[d] + if i % 40 >= 38 { 1_000_000_000_000 } else { 0 }
        :vast => rng.below(4) * 3_000_000_000 + Int(rng.below(2 * dimensions) == 0)
      })
    }
  }

  all
}

// Returns those as floats, each times `unit`.
pub fn coordinates(
  edit rng: random.Rng,
  shape: Shape,
  size: Size,
  dimensions: Size,
  unit: F64 = 1.0,
) -> List<F64> {
  whole_numbers(edit rng, shape, size, dimensions).map(n => F64(n) * unit)
}

pub fn sketches(numbers: [F64], dimensions: Size) -> List<Sketch> {
  drawing(numbers, dimensions).sketches
}

pub fn drawing(numbers: [F64], dimensions: Size) -> Drawing {
  sketch.of_points(numbers, dimensions) else panic("samples are finite")
}

pub fn space(numbers: [F64], dimensions: Size) -> Space {
  Space(Cloud(numbers, dimensions), drawing(numbers, dimensions))
}

pub fn tile_of(cloud: Cloud, start: Size, end: Size) -> Tile {
  Tile(cloud, List.filled_by(end - start, i => start + i))
}

// On a diagonal, every coordinate rounds the same way, so the errors are as large as they can be.
pub fn diagonal(places: [F64], dimensions: Size) -> Cloud {
  Cloud(places.flat_map(x => List.filled(dimensions, x)), dimensions)
}

// Returns the distance between two places, with a little rounding but no overflow on the way.
pub fn length(a: [F64], b: [F64]) -> F64 {
  var total = 0.0
  for d, x in a { total = total.hypot(x - b[d]) }
  total
}
