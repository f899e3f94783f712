// Picks the largest radius that's still typical, which is one that's at most three median absolute
// deviations above the median. The median itself would leave half of every clump short of
// neighbors, and a mean or a high percentile would be dragged out by the strays.
//
// Radii are only known between bounds, and just those that could change the answer are measured.

import parallel
import sorted/numbers

pub data Bounds { low: F64, high: F64 }

// The fence is where radii stop being typical, and the radius is the largest that's not past it.
pub data Typical { radius: F64, fence: F64 }

// `measure` returns the radius for an index of `radii`.
pub fn largest(radii: [Bounds], measure: pure fn(Size) -> F64) -> Typical {
  require not radii.is_empty()

  middle = median(radii, measure, bounds => bounds)
  if middle == F64.infinity() { return Typical { radius: middle, fence: middle } }

  deviation = median(radii, measure, bounds => Bounds {
    low: max(max(bounds.low - middle, middle - bounds.high), 0.0),
    high: max(bounds.high - middle, middle - bounds.low),
  })

  fence = middle + 3.0 * deviation
  var at_least = middle
  for bounds in radii {
    if bounds.high <= fence and bounds.low > at_least { at_least = bounds.low }
  }

  var radius = middle
  for measured in measure_where(
    radii,
    measure,
    bounds => (bounds.high >= at_least) & (bounds.low <= fence),
  ) {
    if radius < measured <= fence { radius = measured }
  }

  Typical { radius, fence }
}

// Returns the median of something that's worked out from each radius. Of two middle values, that's
// the higher. `value` returns bounds on it, which have to meet if those on the radius do.
fn median(radii: [Bounds], measure: pure fn(Size) -> F64, value: pure fn(Bounds) -> Bounds) -> F64 {
  rank = radii.size / 2
  (low, high) = parallel.both_complete(
    () => nth_lowest(radii.size, rank, i => value(radii[i]).low),
    () => nth_lowest(radii.size, rank, i => value(radii[i]).high),
  )

  if low == high { return low }

  below = radii.count(bounds => value(bounds).high < low)
  measured = measure_where(
    radii,
    measure,
    bounds => (value(bounds).high >= low) & (value(bounds).low <= high),
  )
  nth_lowest(
    measured.size,
    rank - below,
    i => value(Bounds { low: measured[i], high: measured[i] }).low,
  )
}

fn measure_where(
  radii: [Bounds],
  measure: pure fn(Size) -> F64,
  is_wanted: fn(Bounds) -> Bool,
) -> List<F64> {
  var wanted = List<Size>()
  for i, bounds in radii {
    if is_wanted(bounds) { wanted.push(i) }
  }

  parallel.map(wanted, i => measure(i))
}

const sample_size = 1024

// Returns what would be at `rank` if the values were sorted. None of them may be NaN.
fn nth_lowest(count: Size, rank: Size, value: fn(Size) -> F64) -> F64 {
  require rank < count

  // A sample nearly always says which tenth of the values it's among.
  if count > 4 * sample_size {
    var sample = List.filled_by(sample_size, i => value(i * count / sample_size))
    numbers.sort_floats(edit sample)
    at = rank * sample_size / count
    (low, high) = (sample[max(at - 50, 0)], sample[min(at + 50, sample_size - 1)])

    var among = List<F64>(), below: Size = 0
    for i in 0..count {
      x = value(i)
      below += Int(x < low)
      if (low <= x) & (x <= high) { among.push(x) }
    }

    if below <= rank < below + among.size {
      numbers.sort_floats(edit among)
      return among[rank - below]
    }
  }

  var all = List.filled_by(count, i => value(i))
  numbers.sort_floats(edit all)
  all[rank]
}
