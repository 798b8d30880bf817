// Exact fractions of any size. The pond is worked out in these, so that rounding never decides
// whether a mix is allowed.
import big { Integer }

// A fraction is kept in its lowest terms, so `==` compares values.
pub type Fraction { pub readonly numerator: Integer, pub readonly denominator: Integer }

pub fn whole(n: Int) -> Fraction {
  Fraction { numerator: Integer.from_int(n), denominator: Integer.from_int(1) }
}

pub fn of<D: Decimal>(number: D) -> Fraction { whole(number.units).over(whole(10.pow(D.places))) }

pub fn percent<D: Decimal>(number: D) -> Fraction { of(number).over(whole(100)) }

fn gcd(a: Integer, b: Integer) -> Integer { a.magnitude.gcd(b.magnitude).to_integer() }

fn divide(n: Integer, factor: Integer) -> Integer {
  n.div_rounded(factor, :down) else panic("a factor isn't zero")
}

fn reduced(numerator: Integer, denominator: Integer) -> Fraction {
  require not denominator.is_zero()

  common = gcd(numerator, denominator).mul_int(denominator.sign())
  Fraction { numerator: divide(numerator, common), denominator: divide(denominator, common) }
}

pub fn Fraction.plus(self, other: Fraction) -> Fraction {
  numerator = @numerator.mul(other.denominator).add(other.numerator.mul(@denominator))
  reduced(numerator, @denominator.mul(other.denominator))
}

pub fn Fraction.minus(self, other: Fraction) -> Fraction {
  @plus(Fraction { numerator: other.numerator.neg(), denominator: other.denominator })
}

pub fn Fraction.times(self, other: Fraction) -> Fraction {
  reduced(@numerator.mul(other.numerator), @denominator.mul(other.denominator))
}

pub fn Fraction.over(self, divisor: Fraction) -> Fraction {
  reduced(@numerator.mul(divisor.denominator), @denominator.mul(divisor.numerator))
}

pub fn Fraction.sign(self) -> Int { @numerator.sign() }

pub fn Fraction.exceeds(self, other: Fraction) -> Bool { @minus(other).sign() > 0 }

pub fn sum<T>(items: [T], amount: fn(T) -> Fraction) -> Fraction {
  var total = whole(0)
  for item in items { total = total.plus(amount(item)) }
  total
}

// Writes the number with this many decimal places.
pub fn Fraction.to_fixed(self, places: Int, rounding: Round = :half_up) -> Text {
  require 1 <= places <= 18

  units = @numerator.mul_int(10.pow(places)).div_rounded(@denominator, rounding)
    else panic("a denominator isn't zero")
  var digits = units.abs().decimal().pad_start(places + 1, '0')
  digits.insert(digits.size - places, ".")
  if units.negative { "-{digits}" } else { digits }
}

// Returns the smallest whole numbers that are in the same proportions, with the same signs.
pub fn in_proportion(fractions: [Fraction]) -> List<Integer> {
  var multiple = Integer.from_int(1), common = Integer.from_int(0)
  for each in fractions {
    multiple = multiple.mul(divide(each.denominator, gcd(multiple, each.denominator)))
    common = gcd(common, each.numerator)
  }

  if common.is_zero() { return fractions.map(each => each.numerator) }
  fractions.map(each => divide(each.numerator, common).mul(divide(multiple, each.denominator)))
}
