// The laws of arithmetic and order.
part of rational

proof fn lowest_terms_agree(a: Int, b: Int, c: Int, d: Int) {
  require b > 0, d > 0, a * d == c * b
  decreases b
  claim lowest_terms(a, b) == lowest_terms(c, d)

  prove a.floor_mod(b) * d == c.floor_mod(d) * b

  if a.floor_mod(b) != 0 { lowest_terms_agree(b, a.floor_mod(b), d, c.floor_mod(d)) }
}

pub proof fn equal_ratios(a: Int, b: Int, c: Int, d: Int) {
  require b > 0, d > 0, a * d == c * b
  claim ratio(a, b) == ratio(c, d)

  lowest_terms_agree(a, b, c, d)
}

proof fn own_ratio(a: Rational) { claim ratio(a.top, a.bottom) == a }

proof fn same_sign(a: Int, a_factor: Int, b: Int, b_factor: Int) {
  require a_factor > 0, b_factor > 0, a * a_factor == b * b_factor
  claim (a > 0) == (b > 0) and (a < 0) == (b < 0)
}

pub proof fn sum_of_ratios(a: Int, b: Int, c: Int, d: Int) {
  require b > 0, d > 0
  claim ratio(a, b).plus(ratio(c, d)) == ratio(a * d + c * b, b * d)

  (x, y) = (ratio(a, b), ratio(c, d))
  equal_ratios(x.top * y.bottom + y.top * x.bottom, x.bottom * y.bottom, a * d + c * b, b * d)
}

pub proof fn product_of_ratios(a: Int, b: Int, c: Int, d: Int) {
  require b > 0, d > 0
  claim ratio(a, b).times(ratio(c, d)) == ratio(a * c, b * d)

  (x, y) = (ratio(a, b), ratio(c, d))
  equal_ratios(x.top * y.top, x.bottom * y.bottom, a * c, b * d)
}

pub proof fn reciprocal_of_ratio(a: Int, b: Int) {
  require a != 0, b > 0
  claim ratio(a, b).reciprocal() == ratio(b * a.sign(), a.abs())

  x = ratio(a, b)
  equal_ratios(x.bottom * x.sign(), x.top.abs(), b * a.sign(), a.abs())
}

pub proof fn order_of_ratios(a: Int, b: Int, c: Int, d: Int) {
  require b > 0, d > 0
  claim is_below(ratio(a, b), ratio(c, d)) == (a * d < c * b)
}

// The prover tries each law that has an `about` by itself.
pub proof fn sum_laws(a: Rational, b: Rational) {
  about a.plus(b)
  claim a.plus(b) == b.plus(a)
  claim if a.sign() == 0 { a.plus(b) == b }
  claim if b.sign() == 0 { a.plus(b) == a }
}

pub proof fn product_laws(a: Rational, b: Rational) {
  about a.times(b)
  claim a.times(b) == b.times(a)
  claim if a == whole(1) { a.times(b) == b }
  claim if b == whole(1) { a.times(b) == a }
  claim (a.times(b).sign() == 0) == (a.sign() == 0 or b.sign() == 0)
  claim if a.sign() != 0 and b.sign() != 0 { (a.times(b).sign() > 0) == (a.sign() == b.sign()) }

  same_sign(a.times(b).top, a.bottom * b.bottom, a.top * b.top, a.times(b).bottom)
}

pub proof fn one_zero(a: Rational) {
  about a.sign()
  claim if a.sign() == 0 { a == whole(0) }
}

pub proof fn reciprocal_laws(a: Rational) {
  about a.reciprocal()
  claim a.reciprocal().sign() == a.sign()
  claim if a.sign() != 0 { a.times(a.reciprocal()) == whole(1) }

  if a.sign() != 0 {
    own_ratio(a)
    product_of_ratios(a.top, a.bottom, a.bottom * a.sign(), a.top.abs())
    equal_ratios(a.top * (a.bottom * a.sign()), a.bottom * a.top.abs(), 1, 1)
  }
}

pub proof fn plus_associates(a: Rational, b: Rational, c: Rational) {
  claim a.plus(b).plus(c) == a.plus(b.plus(c))

  own_ratio(a)
  sum_of_ratios(a.top * b.bottom + b.top * a.bottom, a.bottom * b.bottom, c.top, c.bottom)
  sum_of_ratios(a.top, a.bottom, b.top * c.bottom + c.top * b.bottom, b.bottom * c.bottom)
}

pub proof fn times_associates(a: Rational, b: Rational, c: Rational) {
  claim a.times(b).times(c) == a.times(b.times(c))

  own_ratio(a)
  product_of_ratios(a.top * b.top, a.bottom * b.bottom, c.top, c.bottom)
  product_of_ratios(a.top, a.bottom, b.top * c.top, b.bottom * c.bottom)
}

pub proof fn times_distributes(a: Rational, b: Rational, by: Rational) {
  claim a.plus(b).times(by) == a.times(by).plus(b.times(by))

  (top, bottom) = (a.top * b.bottom + b.top * a.bottom, a.bottom * b.bottom)
  (left, right) = (a.bottom * by.bottom, b.bottom * by.bottom)
  own_ratio(by)
  product_of_ratios(top, bottom, by.top, by.bottom)
  sum_of_ratios(a.top * by.top, left, b.top * by.top, right)
  equal_ratios(
    top * by.top,
    bottom * by.bottom,
    a.top * by.top * right + b.top * by.top * left,
    left * right,
  )
}

pub proof fn minus_undoes_plus(a: Rational, b: Rational) {
  claim a.plus(b).minus(b) == a and a.minus(b).plus(b) == a

  times_distributes(whole(1), whole(-1), b)
  plus_associates(a, b.negated(), b)
}

pub proof fn order_laws(a: Rational, b: Rational) {
  about is_below(a, b)
  claim not (is_below(a, b) and is_below(b, a))
  claim is_below(a, b) or is_below(b, a) or a == b
  claim if b.sign() == 0 { is_below(a, b) == (a.sign() < 0) }
  claim if a.sign() == 0 { is_below(a, b) == (b.sign() > 0) }

  if a.top * b.bottom == b.top * a.bottom { equal_ratios(a.top, a.bottom, b.top, b.bottom) }
}

pub proof fn order_is_transitive(a: Rational, b: Rational, c: Rational) {
  about is_below(a, b), is_below(b, c)
  claim if is_below(a, b) and is_below(b, c) { is_below(a, c) }
}

pub proof fn order_of_sums(a: Rational, b: Rational, by: Rational) {
  claim is_below(a.plus(by), b.plus(by)) == is_below(a, b)
  claim is_below(b.plus(by), a.plus(by)) == is_below(b, a)

  sum_is_below(a, b, by)
}

proof fn sum_is_below(a: Rational, b: Rational, by: Rational) {
  claim is_below(a.plus(by), b.plus(by)) == is_below(a, b)

  (left, right) = (a.top * by.bottom + by.top * a.bottom, b.top * by.bottom + by.top * b.bottom)
  order_of_ratios(left, a.bottom * by.bottom, right, b.bottom * by.bottom)
}

pub proof fn order_of_products(a: Rational, b: Rational, by: Rational) {
  spec order = (is_below(a.times(by), b.times(by)), is_below(b.times(by), a.times(by)))
  claim if by.sign() > 0 { order == (is_below(a, b), is_below(b, a)) }
  claim if by.sign() < 0 { order == (is_below(b, a), is_below(a, b)) }

  product_is_below(a, b, by)
  product_is_below(b, a, by)
}

proof fn product_is_below(a: Rational, b: Rational, by: Rational) {
  claim if by.sign() > 0 { is_below(a.times(by), b.times(by)) == is_below(a, b) }
  claim if by.sign() < 0 { is_below(a.times(by), b.times(by)) == is_below(b, a) }

  order_of_ratios(a.top * by.top, a.bottom * by.bottom, b.top * by.top, b.bottom * by.bottom)
  gap = b.top * a.bottom - a.top * b.bottom
  new_gap = b.top * by.top * (a.bottom * by.bottom) - a.top * by.top * (b.bottom * by.bottom)
  if by.sign() > 0 { same_sign(new_gap, 1, gap, by.top * by.bottom) }
  if by.sign() < 0 { same_sign(new_gap, 1, -gap, -by.top * by.bottom) }
}

// If neither of a and b is above its partner, nor is their sum. It's below if either of them is.
pub spec fn sums_are_ordered(a: Rational, b: Rational, c: Rational, d: Rational) -> Bool {
  (a_b, c_d) = (a.plus(b), c.plus(d))
  is_below(c, a)
    or is_below(d, b)
    or (not is_below(c_d, a_b) and is_below(a_b, c_d) == (is_below(a, c) or is_below(b, d)))
}

pub proof fn order_of_two_sums(a: Rational, b: Rational, c: Rational, d: Rational) {
  claim sums_are_ordered(a, b, c, d)

  order_of_sums(b, d, c)
}

pub proof fn plus_regroups(a: Rational, b: Rational, c: Rational, d: Rational) {
  claim a.plus(b).plus(c.plus(d)) == a.plus(c).plus(b.plus(d))

  plus_associates(b, c, d)
  plus_associates(c, b, d)
}

pub proof fn times_regroups(a: Rational, b: Rational, c: Rational, d: Rational) {
  claim a.times(b).times(c.times(d)) == a.times(c).times(b.times(d))

  times_associates(c, b, d)
}

pub proof fn plus_swaps(a: Rational, b: Rational, c: Rational) {
  claim a.plus(b).plus(c) == a.plus(c).plus(b)

  plus_associates(a, b, c)
}

pub proof fn times_swaps(a: Rational, b: Rational, c: Rational) {
  claim a.times(b).times(c) == a.times(c).times(b)

  times_associates(a, b, c)
}

pub proof fn division_undoes_times(a: Rational, by: Rational) {
  claim if by.sign() != 0 {
    a.times(by).times(by.reciprocal()) == a and a.times(by.reciprocal()).times(by) == a
  }

  times_associates(a, by, by.reciprocal())
}

pub proof fn reciprocal_of_product(a: Rational, b: Rational) {
  claim a.times(b).reciprocal() == a.reciprocal().times(b.reciprocal())

  times_regroups(a, b, a.reciprocal(), b.reciprocal())
  division_undoes_times(a.reciprocal().times(b.reciprocal()), a.times(b))
}

pub proof fn power_laws(a: Rational, exponent: Int) {
  about a.power(exponent)

  decreases exponent.abs()

  claim if exponent == 0 { a.power(exponent) == whole(1) }
  claim if exponent == 1 { a.power(exponent) == a }
  claim if exponent != 0 {
    a.power(exponent).sign() == if exponent % 2 == 0 { a.sign().abs() } else { a.sign() }
  }

  if exponent != 0 { power_laws(a, exponent - exponent.sign()) }
}

// Dividing by zero doesn't cancel a factor of zero.
pub proof fn product_of_powers(a: Rational, m: Int, n: Int) {
  require a.sign() != 0 or (m >= 0 and n >= 0)
  decreases n.abs()
  claim a.power(m + n) == a.power(m).times(a.power(n))

  if n > 0 {
    product_of_powers(a, m, n - 1)
    next_power(a, m + n)
    times_associates(a.power(m), a.power(n - 1), a)
  }

  if n < 0 {
    product_of_powers(a, m, n + 1)
    times_associates(a.power(m), a.power(n), a)
    division_undoes_times(a.power(m + n), a)
    division_undoes_times(a.power(m).times(a.power(n)), a)
  }
}

proof fn next_power(a: Rational, exponent: Int) {
  require a.sign() != 0 or exponent > 0
  claim a.power(exponent) == a.power(exponent - 1).times(a)

  division_undoes_times(a.power(exponent), a)
}

pub proof fn reciprocal_of_power(a: Rational, exponent: Int) {
  claim a.power(exponent).reciprocal() == a.power(-exponent)

  if a.sign() != 0 {
    product_of_powers(a, -exponent, exponent)
    division_undoes_times(a.power(-exponent), a.power(exponent))
  }
}

pub proof fn sign_of_difference(a: Rational, b: Rational) {
  claim a.minus(b).sign() == if is_below(a, b) { -1 } else if a == b { 0 } else { 1 }

  minus_undoes_plus(a, b)
  order_of_sums(a.minus(b), whole(0), b)
}

// `(y - offset) / slope` undoes `x * slope + offset`.
pub proof fn line_is_undone(slope: Rational, offset: Rational, x: Rational) {
  spec per_slope = slope.reciprocal()
  claim if slope.sign() != 0 {
    x.times(slope).plus(offset).times(per_slope).plus(offset.negated().times(per_slope)) == x
  }

  times_distributes(x.times(slope).plus(offset), offset.negated(), per_slope)
  minus_undoes_plus(x.times(slope), offset)
  division_undoes_times(x, slope)
}

pub proof fn line_is_solved(slope: Rational, offset: Rational, x: Rational, y: Rational) {
  claim if slope.sign() != 0 {
    (y.minus(offset).times(slope.reciprocal()) == x) == (x.times(slope).plus(offset) == y)
  }

  minus_undoes_plus(x.times(slope), offset)
  division_undoes_times(x, slope)
  division_undoes_times(y.minus(offset), slope)
}
