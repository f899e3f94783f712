import random
import ../tests/plain_rounding

fn expect_plain(x: F64, digits: Int) {
  expect to_digits(x, digits, :half_up) == plain_rounding.nearest(x, digits)
  expect to_digits(x, digits, :up) == plain_rounding.upward(x, digits)
}

// Any bit pattern of a finite F64 above zero.
fn any_radius(edit rng: random.Rng) -> F64 {
  F64.from_bits(u64(rng.between(1, Int(F64.max_value().bits()))))
}

test "rounding is the plain version's, at any scale" (seed: u32) {
  var rng = random.new(seed)
  expect_plain(any_radius(edit rng), rng.between(1, 16))
}

test "rounding is the plain version's on and beside a half" (seed: u32) {
  var rng = random.new(seed)
  digits = rng.between(1, 16)
  kept = rng.between(10.pow(digits - 1), 10.pow(digits) - 1)
  half = F64.from_decimal(10 * kept + 5, rng.between(-4, 4))
  for x in [half.nextafter(0.0), half, half.nextafter(F64.infinity())] { expect_plain(x, digits) }
}

test "rounding is the plain version's on and beside a power of ten" {
  power = F64.from_decimal(1, each(-323, -308, -5, -1, 0, 1, 15, 16, 22, 23, 308))
  expect_plain(each(power.nextafter(0.0), power, power.nextafter(F64.infinity())), each(1, 15, 16))
}

test "a rounded number prints with no more digits, and reads back the same" (seed: u32) {
  var rng = random.new(seed)
  x = any_radius(edit rng)
  for digits in 1..=18 {
    for direction in [Round.half_up, Round.up] {
      rounded = to_digits(x, digits, direction)
      (printed, exponent) = rounded.decimal_digits() else continue
      expect "{printed}".size <= digits and "{printed}e{exponent}".to_float() == rounded
    }

    expect to_digits(x, digits, :up) >= x
  }
}

test "the smallest numbers never round to zero" {
  x = F64.from_bits(u64(each(1..30)))
  digits = each(1, 2, 16)
  expect to_digits(x, digits, :half_up) > 0.0
  expect_plain(x, digits)
}

test "a decimal that's too large for an F64 is infinite" {
  expect to_digits(F64.max_value(), 6, :half_up) == 1.79769e308
  expect to_digits(F64.max_value(), 6, :up) == F64.infinity()
  expect to_digits(F64.max_value(), each(1, 15, 16), :half_up) == F64.infinity()
}

test "zero and infinity stay as they are, and so does any number with 17 digits or more" {
  special = each(0.0, F64.infinity())
  expect to_digits(special, 1, each(Round.half_up, Round.up)) == special

  x = each(5e-324, 0.1 + 0.2, F64.max_value())
  expect to_digits(x, each(17, 18, Int.max_value()), :half_up) == x
}
