// A short summary of each point, whose distances are roughly the real ones. Sketches only decide
// which points share a tile, so they affect the time and never an answer.

import parallel
import ./cloud { Cloud, estimate_square }

const width = 32

// Each number is a sum of one coordinate from each run of 32 columns, with random signs. In the
// first drawing that's every 32nd, and in a later one `column_at` chooses them.
pub type Sketch = [F32; width]

// A distance between two of the sketches is roughly the real one times `scale`.
pub data Drawing { sketches: List<Sketch>, scale: F64 }

// This keeps the square of any distance between sketches finite.
const largest = 1e15

const points_per_pass = 256

// Returns none if a coordinate isn't finite.
pub fn of_points(coordinates: [F64], dimensions: Int) -> Drawing? {
  require dimensions >= 1, coordinates.size % dimensions == 0
  claim (result is not none) == coordinates.all(x => x.is_finite())

  size = coordinates.size / dimensions
  if size == 0 { return Drawing { sketches: [], scale: 1.0 } }

  Frame { scale, weights, center } =
    Frame(size, dimensions, point => coordinates.chunk(point, dimensions).list())
  var sketches = List.filled(size, [F32(0); width])
  var are_finite = List.filled(size.ceil_div(points_per_pass), false)
  parallel.each_index(are_finite.size, pass => {
    invariant every done in 0..pass {
      are_finite[done]
        == coordinates.chunk_up_to(done, points_per_pass * dimensions).all(x => x.is_finite())
    }

    points = coordinates.chunk_up_to(pass, points_per_pass * dimensions)
    are_finite[pass] =
      draw(edit sketches.chunk_up_to(pass, points_per_pass), points, weights, center)
  })

  prove every at in 0..coordinates.size {
    if are_finite[at / (points_per_pass * dimensions)] { coordinates[at].is_finite() }
  }

  if are_finite.has(false) { none } else { Drawing { sketches, scale } }
}

// Sketches some of the points afresh, with a center and a scale of their own. In each round,
// different columns share a sum.
pub fn of_some(cloud: Cloud, points: [Size], round: Size) -> Drawing {
  claim result.sketches.size == points.size

  columns = List.filled_by(cloud.dimensions, at => column_at(at, cloud.dimensions, round))
  Frame { scale, weights, center } =
    Frame(points.size, cloud.dimensions, at => rearranged(cloud.point(points[at]), columns))
  sketches = parallel.map(points, point => {
    centered(fold(rearranged(cloud.point(point), columns), weights), center)
  })

  Drawing { sketches, scale }
}

// Returns the column that takes another's place. Each run of 32 is turned by an amount of its own,
// so that two columns whose markers cancel in one round's sum are parted in another.
//
// Write a run's number as low + 32 × high. Modulo 32, its turn is round × low + round² × high. So
// two runs are turned alike in both rounds 1 and 2 only if their highs are a multiple of 16 apart,
// and no two of the first 16,384 columns share a sum in every round. A short last run wraps at its
// own length, so it's left to chance.
fn column_at(at: Size, dimensions: Size, round: Size) -> Size {
  run = at / width
  turn = round * (run + round * (run / width))
  run * width + (at + turn) % min(width, dimensions - run * width)
}

fn rearranged(point: [F64], columns: [Size]) -> List<F64> { columns.map(d => point[d]) }

// How a drawing sees its points: what each coordinate is multiplied by, and the sums to take away.
data Frame { scale: F64, weights: List<F64>, center: [F64; width] }

// Fits a frame to a sample of `size` points, whose coordinates `place` returns.
fn Frame.new(size: Size, dimensions: Size, place: fn(Size) -> List<F64>) -> Frame {
  claim result.weights.size == dimensions

  sample = sample_of(size, place)
  scale = scale_of_sample(sample)
  weights = weights_for(dimensions, scale)
  Frame { scale, center: center_of(sample, weights), weights }
}

fn weights_for(dimensions: Size, scale: F64) -> List<F64> {
  List.filled_by(dimensions, d => {
    if (u64(d) *% 0x9e37_79b9_7f4a_7c15).count_ones() % 2 == 0 { scale } else { -scale }
  })
}

const sample_size = 32
const most_tries = 1024

// Steps of the golden ratio spread evenly over the input, but fall in with no regular pattern.
const stride = 0.6180339887498949

// Returns a few points from all over the input. No two are copies, and a copy doesn't use up a
// place, so rows that were all filled in with the same marker can't outvote the others.
fn sample_of(size: Size, place: fn(Size) -> List<F64>) -> List<List<F64>> {
  var sample = List<List<F64>>()
  for i in 0..min(size, most_tries) {
    sample.push_unique(place((F64(i) * stride % 1.0 * F64(size)).to_int_clamped(0, size - 1)))
    if sample.size == sample_size { break }
  }

  sample
}

// Multiplying by this brings a typical distance to about 1, where an F32 has room to square it.
fn scale_of_sample(sample: [List<F64>]) -> F64 {
  rows = List.filled_by(sample.size, at => squares_to_next_few(sample, at))
  apart = rows.flatten().sorted()
  if apart.is_empty() { return 1.0 }

  // A marker for missing readings can put most pairs so far apart that an F32 would lose the near
  // ones, which are the ones that matter. So the unit is at most a million times their distance.
  nearest = rows.filter_map(row => row.min()).sorted()
  square = min(apart[apart.size / 4], 1e12 * nearest[nearest.size / 2])
  (1.0 / square.sqrt()).clamp(1e-150, 1e150)
}

// Leaves out any that underflows, or that isn't a number because the input hasn't been checked yet.
fn squares_to_next_few(sample: [List<F64>], at: Size) -> List<F64> {
  next = List.filled_by(min(sample.size - 1, 6), k => sample[(at + 1 + k) % sample.size])
  next.map(other => estimate_square(sample[at], other)).filter(square => square > 0.0)
}

// Returns the median sums of a sample. Without taking those away, an F32 would lose the differences
// between points that are all far from the origin.
simd fn center_of(sample: [List<F64>], weights: [F64]) -> [F64; width] {
  folded = sample.map(point => fold(point, weights))
  var center = [0.0; width]
  for k in 0..min(width, weights.size) {
    sums = folded.map(point => point[k]).into_filtered(sum => sum.is_finite()).sorted()
    center[k] = sums.get(sums.size / 2) else 0.0
  }

  center
}

// Writes some points' sketches, and returns whether all of their coordinates are finite.
simd fn draw(edit sketches: [Sketch], points: [F64], weights: [F64], center: [F64; width]) -> Bool {
  proved require points.size == sketches.size * weights.size
  claim result == points.all(x => x.is_finite())

  // A sum is only finite if all of its terms are.
  var totals = [0.0; width]
  for i in 0..sketches.size {
    invariant if every k in 0..width { totals[k].is_finite() } {
      every at in 0..i * weights.size { points[at].is_finite() }
    }

    sums = fold(points.chunk(i, weights.size), weights)
    spec before = totals
    for k in 0..width {
      invariant every j in 0..width {
        identical(totals[j], if j < k { before[j] + sums[j] } else { before[j] })
      }

      totals[k] += sums[k]
    }

    sketches[i] = centered(sums, center)
  }

  // Finite terms can overflow too.
  totals.all(total => total.is_finite()) or points.all(x => x.is_finite())
}

inline fn centered(sums: [F64; width], center: [F64; width]) -> Sketch {
  var sketch = [F32(0); width]
  for k in 0..width {
    x = sums[k] - center[k]
    above = if x > -largest { x } else { -largest }
    sketch[k] = F32(if above < largest { above } else { largest })
  }

  sketch
}

inline fn fold(point: [F64], weights: [F64]) -> [F64; width] {
  require point.size == weights.size
  claim if result.all(sum => sum.is_finite()) { point.all(x => x.is_finite()) }

  var sums = [0.0; width], at: Size = 0
  while at + width <= point.size {
    invariant at % width == 0

    for k in 0..width { sums[k] += point[at + k] * weights[at + k] }

    at += width
  }

  if at < point.size {
    var rest = [0.0; width]
    for k, x in point[at..] { rest[k] = x * weights[at + k] }

    for k in 0..width {
      invariant every i in 0..min(at + k, point.size) {
        if sums[i % width].is_finite() { point[i].is_finite() }
      }

      sums[k] += rest[k]
    }
  }

  sums
}

// Returns the squared distance between two sketches.
pub inline fn square(a: Sketch, b: Sketch) -> F32 {
  var sums = [F32(0); 16]
  for at in 0..width by 16 {
    for k in 0..16 {
      sums[k] = (a[at + k] - b[at + k]).mul_add(a[at + k] - b[at + k], sums[k])
    }
  }

  var eight = [F32(0); 8], four = [F32(0); 4]
  for k in 0..8 { eight[k] = sums[k] + sums[k + 8] }
  for k in 0..4 { four[k] = eight[k] + eight[k + 4] }
  (four[0] + four[2]) + (four[1] + four[3])
}

// Returns the mean of the sketches of some points. A number that they all share comes out exactly,
// since the error in a huge one would drown the others.
pub inline fn mean(sketches: [Sketch], points: [Size]) -> Sketch {
  first = sketches[points[0]]
  var sums = [F32(0); width]
  for point in points {
    for k in 0..width { sums[k] += sketches[point][k] - first[k] }
  }

  share = 1.0 / F32(points.size)
  for k in 0..width { sums[k] = sums[k].mul_add(share, first[k]) }
  sums
}

// Returns how far the farthest of some points is from their middle, going by their sketches.
pub simd fn Drawing.radius_of(self, points: [Size]) -> F64 {
  middle = mean(@sketches, points)
  var farthest = F32(0)
  for point in points { farthest = max(farthest, square(@sketches[point], middle)) }
  F64(farthest).sqrt() / @scale
}

pub const most_pivots = 64

// A few sketches, laid out so that another can be compared with all of them at once.
pub type Pivots { numbers: [[F32; most_pivots]; width] }

// Spreads `count` pivots evenly through the list of points.
pub fn Pivots.new(sketches: [Sketch], points: [Size], count: Size) -> Pivots {
  require 1 <= count <= most_pivots

  var numbers = [[F32.infinity(); most_pivots]; width]
  for pivot in 0..count {
    for k, x in sketches[points[pivot * points.size / count]] { numbers[k][pivot] = x }
  }

  Pivots { numbers }
}

// Returns the number of the pivot that's nearest, or very nearly so.
pub simd fn Pivots.nearest(self, sketch: Sketch) -> u8 {
  var squares = [F32(0); most_pivots]
  for k in 0..width {
    for pivot in 0..most_pivots {
      gap = @numbers[k][pivot] - sketch[k]
      squares[pivot] = gap.mul_add(gap, squares[pivot])
    }
  }

  // Squares are in the same order as their bits, whose lowest few can carry the pivot's number.
  var least = u32.max_value()
  for pivot in 0..most_pivots {
    least = min(least, (squares[pivot].bits() & ~u32(most_pivots - 1)) | u32(pivot))
  }

  u8(least % most_pivots)
}
