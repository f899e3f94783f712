// Rounds a number to so many significant decimal digits, going by its exact value.

import big { Integer }
import ./exact

// This many digits tell any two F64s apart.
const enough_digits = 17

// Returns the F64 that the rounded decimal reads as, or infinity if it's too large for one. With
// 17 digits or more, that's taken to be `x`.
pub fn to_digits(x: F64, digits: Int, direction: Round) -> F64 {
  require digits >= 1

  if x == 0.0 or not x.is_finite() or digits >= enough_digits { return x }

  (whole, exponent) = as_decimal(x)
  dropped = max(whole.magnitude.decimal().size - digits, 0)
  kept = whole.div_rounded(Integer.from_int(10).pow(dropped), direction)?.to_int()
  F64.from_decimal(kept else panic("16 digits fit in an Int"), exponent + dropped)
}

// Returns a whole number and an exponent for which `x` is exactly whole * 10^exponent.
fn as_decimal(x: F64) -> (Integer, Int) {
  (mantissa, shift) = exact.split(x)
  doublings = shift - 1074
  if doublings >= 0 { return (Integer.from_int(mantissa).shl(doublings), 0) }

  // A half is five tenths.
  (Integer.from_int(5).pow(-doublings).mul_int(mantissa), doublings)
}
