type Whole = Int where 0 <= it <= 1_000_000_000
type Divisor = Int where 1 <= it <= 1_000_000_000

fn is_same(a: Real, b: Real) -> Bool { not a.exceeds(b) and not b.exceeds(a) }

test "whole numbers add, subtract and compare exactly" (a: Whole, b: Whole) {
  expect Real(a).plus(Real(b)).to_fine_weight() == FineWeight(1) * (a + b)
  expect Real(a).exceeds(Real(b)) == (a > b)
  difference: FineWeight? = if a >= b { FineWeight(1) * (a - b) } else { none }
  expect Real(a).minus(Real(b))?.to_fine_weight() == difference
}

test "a share of a weight is right to a millionth of a milligram" (
  weight: Whole,
  parts: Whole,
  other_parts: Divisor,
) {
  all_parts = parts + other_parts
  share = Real(weight).times(Real(parts)).over(Real(all_parts)).to_fine_weight()
    else panic("it's less than the weight")

  // That's half a millionth for the last rounding, and a little for those before it.
  error = i128(share.units) * all_parts - i128(weight) * parts * 1_000_000
  expect error.abs() * 100 <= i128(all_parts) * 51
}

test "a number that's reached in two ways is equal to itself" (a: Divisor, b: Divisor) {
  sum = Real(1).over(Real(a)).plus(Real(1).over(Real(b)))
  at_once = Real(a + b).over(Real(a * b))
  expect is_same(sum, at_once) and sum.minus(at_once) == Real(0) and at_once.minus(sum) == Real(0)
}

test "a trace survives ten thousand dilutions" {
  var trace = Real(7)
  for _ in 0..10_000 { trace = trace.over(Real(999_999_937)) }

  expect trace.exceeds(Real(0)) and trace.to_fine_weight() == FineWeight(0)
  expect Real(1).over(trace).to_fine_weight() is none
  expect is_same(trace.plus(Real(0)), trace) and is_same(trace.plus(Real(1)), Real(1))

  for _ in 0..10_000 { trace = trace.times(Real(999_999_937)) }

  expect is_same(trace, Real(7))
}
