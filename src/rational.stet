// The numbers that claims are about. A Rational can be of any size, so it can stand for the value
// of a formula that the program never works out.
part proofs/rational_laws

// It's in lowest terms, so `==` compares values.
pub spec type Rational { pub readonly top: Int, pub readonly bottom: Int }
  claim @bottom > 0 and lowest_terms(@top, @bottom) == (@top, @bottom)

// Follows the ratio's continued fraction, which depends only on its value.
spec fn lowest_terms(top: Int, bottom: Int) -> (Int, Int) {
  opaque

  require bottom > 0
  decreases bottom
  claim result.1 > 0 and result.0 * bottom == top * result.1

  (whole, rest) = (top.floor_div(bottom), top.floor_mod(bottom))
  if rest == 0 { return (whole, 1) }
  (above, below) = lowest_terms(bottom, rest)
  (whole * above + below, above)
}

pub spec fn ratio(top: Int, bottom: Int) -> Rational {
  opaque

  require bottom > 0
  claim result.top * bottom == top * result.bottom
  claim result.sign() == top.sign()

  (above, below) = lowest_terms(top, bottom)
  proof lowest_terms_agree(top, bottom, above, below)
  proof same_sign(above, bottom, top, below)
  Rational { top: above, bottom: below }
}

pub spec fn whole(number: Int) -> Rational {
  opaque

  claim result.top == number and result.bottom == 1
  claim result == ratio(number, 1)

  proof unfold lowest_terms(number, 1)

  Rational { top: number, bottom: 1 }
}

pub spec fn Rational.sign(self) -> Int { @top.sign() }

pub spec fn Rational.plus(self, other: Rational) -> Rational {
  opaque
  ratio(@top * other.bottom + other.top * @bottom, @bottom * other.bottom)
}

pub spec fn Rational.times(self, other: Rational) -> Rational {
  opaque
  ratio(@top * other.top, @bottom * other.bottom)
}

pub spec fn Rational.negated(self) -> Rational { @times(whole(-1)) }
pub spec fn Rational.minus(self, other: Rational) -> Rational { @plus(other.negated()) }

// Zero is its own reciprocal here, so a claim that relies on a division has to rule zero out.
pub spec fn Rational.reciprocal(self) -> Rational {
  opaque
  if @top == 0 { self } else { ratio(@bottom * @sign(), @top.abs()) }
}

pub spec fn Rational.power(self, exponent: Int) -> Rational {
  opaque

  decreases exponent.abs()

  if exponent == 0 { return whole(1) }
  if exponent > 0 {
    @power(exponent - 1).times(self)
  } else {
    @power(exponent + 1).times(@reciprocal())
  }
}

pub spec fn is_below(a: Rational, b: Rational) -> Bool {
  opaque
  a.top * b.bottom < b.top * a.bottom
}
