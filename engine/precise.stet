// Squared distances to about twice an F64's precision. That's nearly always enough to tell which
// two floats a distance lies between, and takes far less time than an exact sum.

// The square is within `error` of `high + low`.
pub type Square { high: F64, low: F64, error: F64 }

// Returns none if the square is so large or small that its parts could overflow or underflow.
pub simd fn square(a: [F64], b: [F64]) -> Square? {
  require a.size == b.size

  var highs = [0.0; 8], lows = [0.0; 8], at: Size = 0
  while at + 8 <= a.size {
    for k in 0..8 {
      (highs[k], lows[k]) = add_square(highs[k], lows[k], a[at + k], b[at + k])
    }

    at += 8
  }

  var high = 0.0, low = 0.0
  for i in at..a.size { (high, low) = add_square(high, low, a[i], b[i]) }
  for k in 0..8 {
    (sum, lost) = add(high, highs[k])
    (high, low) = (sum, low + (lost + lows[k]))
  }

  // Only `low` is rounded. It's under `drift` times `high`, and is off by under `drift` times that.
  drift = F64(a.size + 32) * F64.epsilon()
  if 1e-250 < high < 1e250 { Square { high, low, error: 4.0 * drift * drift * high } } else { none }
}

// Returns the least F64 that's at least the square's root, or none if that's too close to call.
pub fn Square.root_rounded_up(self) -> F64? {
  nearest = (@high + @low).sqrt()
  root = if try @is_within(nearest) { nearest } else { nearest.nextafter(F64.infinity()) }
  if (try @is_within(root)) and not (try @is_within(root.nextafter(0.0))) { root } else { none }
}

fn Square.is_within(self, radius: F64) -> Bool? {
  excess = radius.mul_add(-radius, @high) + @low
  if excess.abs() > @error { excess < 0.0 } else { none }
}

// Adds (x - y)² to `high + low`.
inline fn add_square(high: F64, low: F64, x: F64, y: F64) -> (F64, F64) {
  (gap, gap_lost) = add(x, -y)
  product = gap * gap
  product_lost = (2.0 * gap).mul_add(gap_lost, gap.mul_add(gap, -product))
  (sum, sum_lost) = add(high, product)
  (sum, low + (sum_lost + product_lost))
}

// Returns the rounded sum, and exactly what the rounding lost.
inline fn add(x: F64, y: F64) -> (F64, F64) {
  sum = x + y
  y_part = sum - x
  (sum, (x - (sum - y_part)) + (y - y_part))
}
