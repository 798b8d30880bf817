// Exact fractions of any size. The pond is worked out in these, so that rounding never decides
// whether a mix is allowed.
part proofs/fraction

import big { Integer }

// A fraction is kept in its lowest terms, so `==` compares values.
pub type Fraction { pub readonly numerator: Integer, pub readonly denominator: Integer }
  claim @denominator.value() > 0

pub fn whole(n: Int) -> Fraction {
  claim result.is_ratio(n, 1)

  Fraction { numerator: Integer.from_int(n), denominator: Integer.from_int(1) }
}

pub fn of<D: Decimal>(number: D) -> Fraction {
  claim result.is_ratio(number.units, 10.power(D.places))

  whole(number.units).over(whole(10.pow(D.places)))
}

pub fn percent<D: Decimal>(number: D) -> Fraction {
  claim result.is_ratio(number.units, 100 * 10.power(D.places))

  of(number).over(whole(100))
}

fn gcd(a: Integer, b: Integer) -> Integer {
  claim result.value() >= 0

  a.magnitude.gcd(b.magnitude).to_integer()
}

// The library's gcd isn't proved, so this checks that nothing is left over.
fn divide(n: Integer, factor: Integer) -> Integer {
  claim factor.value() != 0 and result.value() * factor.value() == n.value()

  division = n.div_rem_truncated(factor) else panic("a factor isn't zero")
  if not division.remainder.is_zero() { panic("a factor leaves no remainder") }
  division.quotient
}

fn reduced(numerator: Integer, denominator: Integer) -> Fraction {
  require not denominator.is_zero()
  claim result.top() * denominator.value() == numerator.value() * result.bottom()

  common = gcd(numerator, denominator).mul_int(denominator.sign())
  Fraction { numerator: divide(numerator, common), denominator: divide(denominator, common) }
}

pub fn Fraction.plus(self, other: Fraction) -> Fraction {
  claim is_sum(result, self, other)

  numerator = @numerator.mul(other.denominator).add(other.numerator.mul(@denominator))
  reduced(numerator, @denominator.mul(other.denominator))
}

pub fn Fraction.minus(self, other: Fraction) -> Fraction {
  claim is_difference(result, self, other)

  @plus(Fraction { numerator: other.numerator.neg(), denominator: other.denominator })
}

pub fn Fraction.times(self, other: Fraction) -> Fraction {
  claim is_product(result, self, other)

  reduced(@numerator.mul(other.numerator), @denominator.mul(other.denominator))
}

pub fn Fraction.over(self, divisor: Fraction) -> Fraction {
  claim is_quotient(result, self, divisor)

  reduced(@numerator.mul(divisor.denominator), @denominator.mul(divisor.numerator))
}

pub fn Fraction.sign(self) -> Int {
  claim result == sign_of(self)

  @numerator.sign()
}

pub fn Fraction.exceeds(self, other: Fraction) -> Bool {
  claim result == is_more(self, other)

  @minus(other).sign() > 0
}

pub fn sum(amounts: [Fraction]) -> Fraction {
  claim is_total(result, amounts)

  var total = whole(0)
  for at, amount in amounts {
    invariant every ratios: Ratios {
      if are_ratios(amounts, ratios.tops, ratios.bottom) {
        total.is_ratio(ratios.tops[..at].sum(), ratios.bottom)
      }
    }

    total = total.plus(amount)
  }

  total
}

// Rounds up to a whole number.
pub fn Fraction.ceiling(self) -> Integer {
  claim (result.value() - 1) * @bottom() < @top() <= result.value() * @bottom()

  @numerator.div_rounded(@denominator, :ceiling) else panic("a denominator isn't zero")
}

// Writes the number with this many decimal places.
pub fn Fraction.to_fixed(self, places: Int, rounding: Round = :half_up) -> Text {
  require 1 <= places <= 18

  units = @numerator.mul_int(10.pow(places)).div_rounded(@denominator, rounding)
    else panic("a denominator isn't zero")
  var digits = units.abs().decimal().pad_start(places + 1, '0')
  digits.insert(digits.size - places, ".")
  if units.negative { "-{digits}" } else { digits }
}

// Returns the smallest whole numbers that are in the same proportions, with the same signs.
pub fn in_proportion(fractions: [Fraction]) -> List<Integer> {
  claim any unit: Unit { are_multiples(fractions, result, unit) }

  var multiple = Integer.from_int(1), common = Integer.from_int(0)
  for each in fractions {
    invariant multiple.value() > 0 and common.value() >= 0

    multiple = multiple.mul(divide(each.denominator, gcd(multiple, each.denominator)))
    common = gcd(common, each.numerator)
  }

  if common.is_zero() { common = Integer.from_int(1) }
  numbers =
    fractions.map(each => divide(each.numerator, common).mul(divide(multiple, each.denominator)))
  prove are_multiples(fractions, numbers, Unit { top: common.value(), bottom: multiple.value() })
  numbers
}

// Claims have only whole numbers, so they give a fraction's value as one over another.
pub spec fn Fraction.is_ratio(self, top: Int, bottom: Int) -> Bool {
  opaque
  bottom > 0 and @top() * bottom == top * @bottom()
}

pub inline spec fn Fraction.top(self) -> Int { @numerator.value() }
pub inline spec fn Fraction.bottom(self) -> Int { @denominator.value() }

pub spec data Ratios { tops: List<Int>, bottom: Int }

pub spec fn are_ratios(fractions: [Fraction], tops: [Int], bottom: Int) -> Bool {
  bottom > 0
    and tops.size == fractions.size
    and every at in 0..tops.size { fractions[at].is_ratio(tops[at], bottom) }
}

pub spec data Unit { top: Int, bottom: Int }

// Each fraction is its whole number of the unit.
pub spec fn are_multiples(fractions: [Fraction], numbers: [Integer], unit: Unit) -> Bool {
  unit.top > 0
    and unit.bottom > 0
    and numbers.size == fractions.size
    and every at in 0..numbers.size {
      fractions[at].is_ratio(numbers[at].value() * unit.top, unit.bottom)
    }
}

pub spec fn is_sum(sum: Fraction, a: Fraction, b: Fraction) -> Bool {
  opaque
  sum.is_ratio(a.top() * b.bottom() + b.top() * a.bottom(), a.bottom() * b.bottom())
}

pub spec fn is_difference(difference: Fraction, a: Fraction, b: Fraction) -> Bool {
  opaque
  difference.is_ratio(a.top() * b.bottom() - b.top() * a.bottom(), a.bottom() * b.bottom())
}

pub spec fn is_product(product: Fraction, a: Fraction, b: Fraction) -> Bool {
  opaque
  product.is_ratio(a.top() * b.top(), a.bottom() * b.bottom())
}

pub spec fn is_quotient(quotient: Fraction, a: Fraction, b: Fraction) -> Bool {
  opaque
  quotient.top() * (a.bottom() * b.top()) == a.top() * b.bottom() * quotient.bottom()
}

pub spec fn is_total(total: Fraction, amounts: [Fraction]) -> Bool {
  opaque
  every ratios: Ratios {
    if are_ratios(amounts, ratios.tops, ratios.bottom) {
      total.is_ratio(ratios.tops.sum(), ratios.bottom)
    }
  }
}

pub spec fn is_more(a: Fraction, b: Fraction) -> Bool {
  opaque
  a.top() * b.bottom() > b.top() * a.bottom()
}

pub spec fn sign_of(a: Fraction) -> Int {
  opaque
  if a.top() < 0 { -1 } else if a.top() == 0 { 0 } else { 1 }
}
