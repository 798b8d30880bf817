part of fraction

// The prover applies these by itself, to follow a calculation from the ratios of its inputs.

pub proof fn same_ratio(a: Fraction, x: Int, d: Int, y: Int, e: Int) {
  about a.is_ratio(x, d), a.is_ratio(y, e)
  claim if a.is_ratio(x, d) { a.is_ratio(y, e) == (e > 0 and x * e == y * d) }
}

pub proof fn ratios_add(sum: Fraction, a: Fraction, b: Fraction, x: Int, d: Int, y: Int, e: Int) {
  about is_sum(sum, a, b), a.is_ratio(x, d), b.is_ratio(y, e)
  claim if is_sum(sum, a, b) and a.is_ratio(x, d) and b.is_ratio(y, e) {
    sum.is_ratio(x * e + y * d, d * e)
  }
}

pub proof fn ratios_subtract(
  difference: Fraction,
  a: Fraction,
  b: Fraction,
  x: Int,
  d: Int,
  y: Int,
  e: Int,
) {
  about is_difference(difference, a, b), a.is_ratio(x, d), b.is_ratio(y, e)
  claim if is_difference(difference, a, b) and a.is_ratio(x, d) and b.is_ratio(y, e) {
    difference.is_ratio(x * e - y * d, d * e)
  }
}

pub proof fn ratios_multiply(
  product: Fraction,
  a: Fraction,
  b: Fraction,
  x: Int,
  d: Int,
  y: Int,
  e: Int,
) {
  about is_product(product, a, b), a.is_ratio(x, d), b.is_ratio(y, e)
  claim if is_product(product, a, b) and a.is_ratio(x, d) and b.is_ratio(y, e) {
    product.is_ratio(x * y, d * e)
  }
}

pub proof fn ratios_divide(
  quotient: Fraction,
  a: Fraction,
  b: Fraction,
  x: Int,
  d: Int,
  y: Int,
  e: Int,
) {
  about is_quotient(quotient, a, b), a.is_ratio(x, d), b.is_ratio(y, e)
  claim if is_quotient(quotient, a, b) and a.is_ratio(x, d) and b.is_ratio(y, e) and y > 0 {
    quotient.is_ratio(x * e, d * y)
  }
}

pub proof fn ratios_compare(a: Fraction, b: Fraction, x: Int, d: Int, y: Int, e: Int) {
  about is_more(a, b), a.is_ratio(x, d), b.is_ratio(y, e)
  claim if a.is_ratio(x, d) and b.is_ratio(y, e) { is_more(a, b) == (x * e > y * d) }
}

pub proof fn ratio_has_sign(a: Fraction, x: Int, d: Int) {
  about sign_of(a), a.is_ratio(x, d)
  claim if a.is_ratio(x, d) { (sign_of(a) > 0) == (x > 0) and (sign_of(a) < 0) == (x < 0) }
}

pub proof fn ratios_total(total: Fraction, amounts: [Fraction], tops: [Int], bottom: Int) {
  about is_total(total, amounts), are_ratios(amounts, tops, bottom)
  claim if is_total(total, amounts) and are_ratios(amounts, tops, bottom) {
    total.is_ratio(tops.sum(), bottom)
  }
}

// Writes the fractions over one bottom, which is a multiple of `factor`.
pub spec fn over_one_bottom(fractions: [Fraction], factor: Int) -> Ratios {
  opaque

  require factor > 0
  claim are_ratios(fractions, result.tops, result.bottom) and result.bottom % factor == 0

  last = fractions.last() else return Ratios { tops: [], bottom: factor }
  rest = over_one_bottom(fractions[..fractions.size - 1], factor)
  Ratios {
    tops: rest.tops.map(top => top * last.bottom()) + [last.top() * rest.bottom],
    bottom: rest.bottom * last.bottom(),
  }
}

pub proof fn what_was_subtracted(
  difference: Fraction,
  a: Fraction,
  b: Fraction,
  x: Int,
  z: Int,
  d: Int,
) {
  require is_difference(difference, a, b), a.is_ratio(x, d), difference.is_ratio(z, d)
  claim b.is_ratio(x - z, d)
}
