// Exact fractions of any size.
import big { Integer }

// A fraction is kept in lowest terms, so `==` compares values.
pub type Fraction { pub readonly numerator: Integer, pub readonly denominator: Integer }
  claim @denominator.value() > 0

pub spec fn Fraction.top(self) -> Int { @numerator.value() }
pub spec fn Fraction.bottom(self) -> Int { @denominator.value() }

// True if the fraction's value is top / bottom.
pub spec fn Fraction.equals_ratio(self, top: Int, bottom: Int) -> Bool {
  @top() * bottom == top * @bottom()
}

pub spec fn is_below(a: Fraction, b: Fraction) -> Bool {
  a.top() * b.bottom() < b.top() * a.bottom()
}

pub spec fn is_sum(a: Fraction, b: Fraction, sum: Fraction) -> Bool {
  sum.equals_ratio(a.top() * b.bottom() + b.top() * a.bottom(), a.bottom() * b.bottom())
}

pub spec fn is_product(a: Fraction, b: Fraction, product: Fraction) -> Bool {
  product.equals_ratio(a.top() * b.top(), a.bottom() * b.bottom())
}

pub fn Fraction.whole(take value: Integer) -> Fraction {
  claim result.top() == (old value).value() and result.bottom() == 1

  Fraction { numerator: value, denominator: Integer.from_int(1) }
}

pub fn Fraction.new(value: Int) -> Fraction {
  claim result.top() == value and result.bottom() == 1

  Fraction.whole(Integer.from_int(value))
}

// The library's gcd isn't proved, so this checks that it divides what it should.
fn divide_exactly(multiple: Integer, divisor: Integer) -> Integer {
  claim result.value() * divisor.value() == multiple.value()

  division = multiple.div_rem_floor(divisor) else panic("a common divisor isn't zero")
  if not division.remainder.is_zero() { panic("a common divisor leaves no remainder") }
  division.quotient
}

pub fn Fraction.ratio(top: Integer, bottom: Integer) -> Fraction {
  require not bottom.is_zero()
  claim result.equals_ratio(top.value(), bottom.value())

  common = Integer.from_sign_and_magnitude(bottom.negative, top.magnitude.gcd(bottom.magnitude))
  Fraction { numerator: divide_exactly(top, common), denominator: divide_exactly(bottom, common) }
}

pub fn Fraction.sign(self) -> Int {
  claim result == @top().sign()

  @numerator.sign()
}

pub fn Fraction.is_zero(self) -> Bool { @sign() == 0 }
pub fn Fraction.is_whole(self) -> Bool { @denominator == Integer.from_int(1) }

// Returns -1, 0 or 1, as this fraction is below, equal to or above the other.
pub fn Fraction.compare(self, other: Fraction) -> Int {
  claim result == if is_below(self, other) { -1 } else if is_below(other, self) { 1 } else { 0 }

  @numerator.mul(other.denominator).compare(other.numerator.mul(@denominator))
}

pub fn Fraction.negated(self) -> Fraction {
  claim result.top() == -@top() and result.bottom() == @bottom()

  Fraction { numerator: @numerator.neg(), denominator: @denominator }
}

pub fn Fraction.plus(self, other: Fraction) -> Fraction {
  claim is_sum(self, other, result)

  top = @numerator.mul(other.denominator).add(other.numerator.mul(@denominator))
  Fraction.ratio(top, @denominator.mul(other.denominator))
}

pub fn Fraction.times(self, other: Fraction) -> Fraction {
  claim is_product(self, other, result)

  Fraction.ratio(@numerator.mul(other.numerator), @denominator.mul(other.denominator))
}

pub fn Fraction.reciprocal(self) -> Fraction {
  require not @is_zero()
  claim result.equals_ratio(@bottom(), @top())

  numerator = if @sign() < 0 { @denominator.neg() } else { @denominator }
  Fraction { numerator, denominator: @numerator.abs() }
}

pub Fraction is Shown {
  fn text(self) -> Text {
    if @is_whole() { "{@numerator}" } else { "{@numerator}/{@denominator}" }
  }
}

// The numerator of b - a, over the product of their denominators.
spec fn gap(a: Fraction, b: Fraction) -> Int { b.top() * a.bottom() - a.top() * b.bottom() }

proof fn same_sign(a: Int, a_factor: Int, b: Int, b_factor: Int) {
  require a_factor > 0, b_factor > 0, a * a_factor == b * b_factor
  claim (a > 0) == (b > 0) and (a < 0) == (b < 0)
}

pub proof fn order_of_sums(
  a: Fraction,
  b: Fraction,
  by: Fraction,
  new_a: Fraction,
  new_b: Fraction,
) {
  require is_sum(a, by, new_a), is_sum(b, by, new_b)
  claim is_below(new_a, new_b) == is_below(a, b) and is_below(new_b, new_a) == is_below(b, a)

  before = a.bottom() * b.bottom() * by.bottom()
  after = new_a.bottom() * new_b.bottom() * by.bottom()
  prove gap(new_a, new_b) * before == gap(a, b) * after
  same_sign(gap(new_a, new_b), before, gap(a, b), after)
}

pub proof fn order_of_products(
  a: Fraction,
  b: Fraction,
  by: Fraction,
  new_a: Fraction,
  new_b: Fraction,
) {
  require is_product(a, by, new_a), is_product(b, by, new_b)
  claim if by.top() > 0 {
    is_below(new_a, new_b) == is_below(a, b) and is_below(new_b, new_a) == is_below(b, a)
  }

  claim if by.top() < 0 {
    is_below(new_a, new_b) == is_below(b, a) and is_below(new_b, new_a) == is_below(a, b)
  }

  before = a.bottom() * b.bottom() * by.bottom()
  after = new_a.bottom() * new_b.bottom()

  // The gap is multiplied by `by`, apart from denominators, which are positive.
  prove gap(new_a, new_b) * before == gap(a, b) * after * by.top()
  if by.top() > 0 {
    same_sign(gap(new_a, new_b), before, gap(a, b), after * by.top())
  }

  if by.top() < 0 {
    same_sign(gap(new_a, new_b), before, -gap(a, b), after * -by.top())
  }
}

// If neither of a and b is above its partner, nor is their sum. It's below if either of them is.
pub spec fn sums_are_ordered(
  a: Fraction,
  b: Fraction,
  a_b: Fraction,
  c: Fraction,
  d: Fraction,
  c_d: Fraction,
) -> Bool {
  is_below(c, a)
    or is_below(d, b)
    or (not is_below(c_d, a_b) and is_below(a_b, c_d) == (is_below(a, c) or is_below(b, d)))
}

pub proof fn order_of_two_sums(
  a: Fraction,
  b: Fraction,
  a_b: Fraction,
  c: Fraction,
  d: Fraction,
  c_d: Fraction,
) {
  require is_sum(a, b, a_b), is_sum(c, d, c_d)
  claim sums_are_ordered(a, b, a_b, c, d, c_d)

  (first, second) = (a.bottom() * c.bottom(), b.bottom() * d.bottom())
  gaps = gap(a, c) * second + gap(b, d) * first

  // The gap between the sums is the sum of the gaps.
  prove gap(a_b, c_d) * (first * second) == gaps * (a_b.bottom() * c_d.bottom())
  same_sign(gap(a_b, c_d), first * second, gaps, a_b.bottom() * c_d.bottom())
}
