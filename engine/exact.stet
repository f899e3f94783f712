// Sums of squared distances with no rounding at all, for comparisons that are too close for floats.

// The sum is a fixed-point number that's wide enough for the product of any two finite F64s. Digit
// i is worth 2^(32i - 2148). Digits have room to spare, so nothing is carried until `sign`.
pub type Sum { digits: [i128; 130] }

pub fn Sum.new() -> Sum { Sum { digits: [i128(0); 130] } }

// Adds the squared distance between two points whose coordinates are finite.
pub fn Sum.add_square(edit self, a: [F64], b: [F64]) { @add_scaled_square(a, b, 1) }

pub fn Sum.subtract_square(edit self, a: [F64], b: [F64]) { @add_scaled_square(a, b, -1) }

// Returns -1, 0 or 1.
pub fn Sum.sign(self) -> Int {
  var carry: i128 = 0, has_remainder = false
  for digit in @digits {
    total = digit + carry
    carry = total >> 32
    if (total & 0xffff_ffff) != 0 { has_remainder = true }
  }

  if carry < 0 { -1 } else if carry > 0 or has_remainder { 1 } else { 0 }
}

fn Sum.add_scaled_square(edit self, a: [F64], b: [F64], factor: Int) {
  require a.size == b.size

  for i, x in a {
    // x - y may not be an F64, so its square is multiplied out.
    y = b[i]
    if x == y { continue }
    @add_product(x, x, factor)
    @add_product(y, y, factor)
    @add_product(x, y, -2 * factor)
  }
}

fn Sum.add_product(edit self, x: F64, y: F64, factor: Int) {
  (x_mantissa, x_shift) = split(x)
  (y_mantissa, y_shift) = split(y)
  product = i128(x_mantissa) * y_mantissa * factor
  @add_shifted(Int(product & ((1 << 53) - 1)), x_shift + y_shift)
  @add_shifted(Int(product >> 53), x_shift + y_shift + 53)
}

fn Sum.add_shifted(edit self, amount: Int, shift: Size) {
  @digits[shift / 32] += i128(amount) * (1 << (shift % 32))
}

// Returns the mantissa and shift for which x is mantissa * 2^(shift - 1074).
pub fn split(x: F64) -> (Int, Size) {
  bits = x.bits()
  exponent = Int((bits >> 52) & 0x7ff)
  fraction = Int(bits & ((1 << 52) - 1))
  magnitude = if exponent == 0 { fraction } else { fraction + (1 << 52) }
  (if x < 0.0 { -magnitude } else { magnitude }, max(exponent - 1, 0))
}
