// Exact fractions of any size.
import big { Integer }
import ./rational { Rational, is_below, whole }

// A fraction is kept in lowest terms, so `==` compares values.
pub type Fraction { pub readonly numerator: Integer, pub readonly denominator: Integer }
  claim @denominator.value() > 0

spec fn Fraction.top(self) -> Int { @numerator.value() }
spec fn Fraction.bottom(self) -> Int { @denominator.value() }

pub spec fn Fraction.value(self) -> Rational {
  opaque
  rational.ratio(@top(), @bottom())
}

pub fn Fraction.whole(take value: Integer) -> Fraction {
  claim result.value() == whole(value.value())

  Fraction { numerator: value, denominator: Integer.from_int(1) }
}

pub fn Fraction.new(value: Int) -> Fraction {
  claim result.value() == whole(value)

  Fraction.whole(Integer.from_int(value))
}

// The library's gcd isn't proved, so this checks that it divides what it should.
fn divide_exactly(multiple: Integer, divisor: Integer) -> Integer {
  claim result.value() * divisor.value() == multiple.value()

  division = multiple.div_rem_floor(divisor) else panic("a common divisor isn't zero")
  if not division.remainder.is_zero() { panic("a common divisor leaves no remainder") }
  division.quotient
}

pub fn Fraction.ratio(top: Integer, bottom: Integer) -> Fraction {
  require not bottom.is_zero()
  claim result.value() == rational.ratio(top.value() * bottom.value().sign(), bottom.value().abs())

  common = Integer.from_sign_and_magnitude(bottom.negative, top.magnitude.gcd(bottom.magnitude))
  (numerator, denominator) = (divide_exactly(top, common), divide_exactly(bottom, common))
  proof rational.equal_ratios(
    numerator.value(),
    denominator.value(),
    top.value() * bottom.value().sign(),
    bottom.value().abs(),
  )
  Fraction { numerator, denominator }
}

pub fn Fraction.sign(self) -> Int {
  claim result == @value().sign()

  @numerator.sign()
}

pub fn Fraction.is_zero(self) -> Bool { @sign() == 0 }
pub fn Fraction.is_whole(self) -> Bool { @denominator == Integer.from_int(1) }

pub fn Fraction.floor(self) -> Integer {
  claim not is_below(@value(), whole(result.value()))
  claim is_below(@value(), whole(result.value() + 1))

  division = @numerator.div_rem_floor(@denominator) else panic("a denominator isn't zero")
  proof rational.order_of_ratios(@top(), @bottom(), division.quotient.value(), 1)
  proof rational.order_of_ratios(@top(), @bottom(), division.quotient.value() + 1, 1)
  division.quotient
}

// Returns -1, 0 or 1, as this fraction is below, equal to or above the other.
pub fn Fraction.compare(self, other: Fraction) -> Int {
  spec a = @value()
  spec b = other.value()
  claim result == if is_below(a, b) { -1 } else if is_below(b, a) { 1 } else { 0 }

  proof rational.order_of_ratios(@top(), @bottom(), other.top(), other.bottom())
  @numerator.mul(other.denominator).compare(other.numerator.mul(@denominator))
}

pub fn Fraction.negated(self) -> Fraction {
  claim result.value() == @value().negated()

  proof rational.product_of_ratios(@top(), @bottom(), -1, 1)
  Fraction { numerator: @numerator.neg(), denominator: @denominator }
}

pub fn Fraction.plus(self, other: Fraction) -> Fraction {
  claim result.value() == @value().plus(other.value())

  proof rational.sum_of_ratios(@top(), @bottom(), other.top(), other.bottom())
  top = @numerator.mul(other.denominator).add(other.numerator.mul(@denominator))
  Fraction.ratio(top, @denominator.mul(other.denominator))
}

pub fn Fraction.times(self, other: Fraction) -> Fraction {
  claim result.value() == @value().times(other.value())

  proof rational.product_of_ratios(@top(), @bottom(), other.top(), other.bottom())
  Fraction.ratio(@numerator.mul(other.numerator), @denominator.mul(other.denominator))
}

pub fn Fraction.reciprocal(self) -> Fraction {
  require not @is_zero()
  claim result.value() == @value().reciprocal()

  proof rational.reciprocal_of_ratio(@top(), @bottom())
  numerator = if @sign() < 0 { @denominator.neg() } else { @denominator }
  Fraction { numerator, denominator: @numerator.abs() }
}

pub Fraction is Shown {
  fn text(self) -> Text {
    if @is_whole() { "{@numerator}" } else { "{@numerator}/{@denominator}" }
  }
}
