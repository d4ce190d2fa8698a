// Numbers from 0 up, of any size, to about 18 significant digits.
//
// A swap divides a trace's share by a strength, and nested premixes can make both as small as they
// like. A fixed number of decimal places would lose them, and exact fractions can run to a hundred
// thousand digits.
import ./materials { FineWeight }

const mantissa_bits = 62
const guard_bits = 60  // kept below a mantissa while two numbers are added or compared

// Numbers that agree to this many bits count as equal, since rounding may be all that parts them.
const trusted_bits = 48

// It stands for mantissa * 2^exponent.
pub type Real { mantissa: Int, exponent: Int }

// Its exponent is below any other number's, so it never costs one its digits in a sum.
const zero = Real { mantissa: 0, exponent: -(1 << 40) }

pub fn Real.new(whole: Int) -> Real {
  require whole >= 0

  rounded(whole, 0)
}

// Returns value * 2^exponent, with a mantissa of full width.
fn rounded(value: i128, exponent: Int) -> Real {
  if value == 0 { return zero }
  high = Int(value >> mantissa_bits)
  extra = if high > 0 { high.bit_width() } else { Int(value).bit_width() - mantissa_bits }
  Real { mantissa: Int(scaled(value, -extra)), exponent: exponent + extra }
}

// Returns value * 2^power, to the nearest whole number.
fn scaled(value: i128, power: Int) -> i128 {
  if power >= 0 { value << power } else { ((value >> min(-power - 1, 127)) + 1) >> 1 }
}

// Returns both numbers as multiples of one power of two, and then that power.
fn aligned(a: Real, b: Real) -> (i128, i128, Int) {
  exponent = max(a.exponent, b.exponent) - guard_bits
  (scaled(a.mantissa, a.exponent - exponent), scaled(b.mantissa, b.exponent - exponent), exponent)
}

pub fn Real.plus(self, other: Real) -> Real {
  (a, b, exponent) = aligned(self, other)
  rounded(a + b, exponent)
}

pub fn Real.times(self, other: Real) -> Real {
  rounded(i128(@mantissa) * other.mantissa, @exponent + other.exponent)
}

pub fn Real.over(self, divisor: Real) -> Real {
  rounded((i128(@mantissa) << 63) / divisor.mantissa, @exponent - divisor.exponent - 63)
}

pub fn Real.exceeds(self, other: Real) -> Bool {
  (a, b, _) = aligned(self, other)
  a - b > (a >> trusted_bits)
}

// Returns none if the other is larger.
pub fn Real.minus(self, other: Real) -> Real? {
  if other.exceeds(self) { return none }
  (a, b, exponent) = aligned(self, other)
  if @exceeds(other) { rounded(a - b, exponent) } else { zero }
}

// Takes this as a number of milligrams. Returns none if it's too large for a FineWeight.
pub fn Real.to_fine_weight(self) -> FineWeight? {
  Real { mantissa, exponent } = @times(Real(FineWeight(1).units))
  if exponent > 0 { return none }
  FineWeight.units(Int(scaled(mantissa, exponent)))
}
