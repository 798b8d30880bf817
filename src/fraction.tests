type Tenths = Decimal(1)
type Divisor = i16 where it != 0

fn ratio(a: Int, b: Int) -> Fraction { whole(a).over(whole(b)) }

test "a tenth and two tenths make exactly three tenths" {
  expect of(Tenths.units(1)).plus(of(Tenths.units(2))) == ratio(3, 10)
  expect percent(Tenths.units(125)) == ratio(1, 8)
}

test "arithmetic agrees with the school rules" (top: i16, b: Divisor, c: Divisor, d: Divisor) {
  a = Int(top)
  left = ratio(a, b)
  right = ratio(c, d)
  expect left.plus(right) == ratio(a * d + Int(c) * b, Int(b) * d)
  expect left.minus(right) == ratio(a * d - Int(c) * b, Int(b) * d)
  expect left.times(right) == ratio(a * c, Int(b) * d)
  expect left.over(right) == ratio(a * d, Int(b) * c)
  expect left.exceeds(right) == (F64(a) / F64(b) > F64(c) / F64(d))
}

test "numbers may outgrow an Int" {
  huge = whole(Int.max_value())
  expect huge.times(huge).plus(huge).over(huge).minus(huge) == whole(1)
}

expect sum([2, 3, 6].map(n => ratio(1, n))) == whole(1)
expect ratio(2, 3).to_fixed(2) == "0.67"
expect ratio(2, 3).to_fixed(2, :floor) == "0.66"
expect ratio(1, 1000).to_fixed(1, :ceiling) == "0.1"
expect ratio(-1, 20).to_fixed(2) == "-0.05"
expect ratio(-1, 1000).to_fixed(2) == "0.00"
expect whole(120).to_fixed(1) == "120.0"
expect "{in_proportion([ratio(2, 3), whole(0), ratio(-4, 5), whole(2)])}" == "[5, 0, -6, 15]"
expect "{in_proportion([whole(0), whole(0)])}" == "[0, 0]"
