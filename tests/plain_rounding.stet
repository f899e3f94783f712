// Rounding as it's done on paper, a decimal digit at a time. It uses nothing of the package's.

// The digits are lowest first, and the lowest is worth 10^exponent.
data Written { digits: List<Int>, exponent: Int }

// Returns what to suggest to `count` digits, given the unrounded suggestion and every core radius.
pub fn suggestion(unrounded: F64, radii: [F64], count: Int) -> F64 {
  if count >= 17 { return unrounded }

  radius = nearest(unrounded, count)
  cores = radii.count(needed => needed <= radius)
  if 2 * cores > radii.size { radius } else { upward(unrounded, count) }
}

// Returns the nearest decimal with `count` significant digits, as a program would read it.
pub fn nearest(x: F64, count: Int) -> F64 { rounded(x, count, rest => rest[rest.size - 1] >= 5) }

// The same for the least such decimal that isn't below `x`.
pub fn upward(x: F64, count: Int) -> F64 { rounded(x, count, rest => rest.any(digit => digit > 0)) }

fn rounded(x: F64, count: Int, goes_up: fn([Int]) -> Bool) -> F64 {
  if x == 0.0 or x == F64.infinity() { return x }

  Written { digits, exponent } = in_full(x)
  cut = digits.size - count
  if cut <= 0 { return x }

  var kept = 0
  for digit in reverse digits[cut..] { kept = 10 * kept + digit }
  if goes_up(digits[..cut]) { kept += 1 }
  "{kept}e{exponent + cut}".to_float() else F64.infinity()
}

fn in_full(x: F64) -> Written {
  (fraction, power) = x.frexp()
  var written = Written { digits: [1], exponent: 0 }
  written.multiply(fraction.ldexp(53).to_int() else panic("an F64 has 53 bits"))
  for _ in 53..power { written.multiply(2) }
  for _ in power..53 {
    written.multiply(5)
    written.exponent -= 1
  }

  written
}

fn Written.multiply(edit self, factor: Int) {
  var carry = 0
  for edit digit in @digits {
    product = digit * factor + carry
    digit = product % 10
    carry = product / 10
  }

  while carry > 0 {
    @digits.push(carry % 10)
    carry /= 10
  }
}
