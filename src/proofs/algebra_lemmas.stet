// Lemmas about lists of terms and of factors.
part of algebra

pub proof fn one_term(terms: [Term], inputs: Inputs) {
  claim if terms.size == 1 { sum_of(terms, inputs) == terms[0].value(inputs) }
}

pub proof fn next_factor(factors: [Factor], at: Int, inputs: Inputs) {
  require 0 <= at < factors.size
  claim product_of(factors[..at + 1], inputs)
    == product_of(factors[..at], inputs).times(factors[at].value(inputs))
}

proof fn like_terms(terms: [Term], term: Term, inputs: Inputs) {
  require terms.size > 0, terms[terms.size - 1].factors == term.factors

  spec coefficient = terms[terms.size - 1].coefficient.value().plus(term.coefficient.value())
  claim sum_of(terms, inputs).plus(term.value(inputs))
    == sum_of(terms[..terms.size - 1], inputs)
      .plus(coefficient.times(product_of(term.factors, inputs)))

  last = terms[terms.size - 1]
  rational.plus_associates(
    sum_of(terms[..terms.size - 1], inputs),
    last.value(inputs),
    term.value(inputs),
  )
  rational.times_distributes(
    last.coefficient.value(),
    term.coefficient.value(),
    product_of(term.factors, inputs),
  )
}

proof fn sum_of_both(first: [Term], second: [Term], inputs: Inputs) {
  decreases second.size
  claim sum_of(first + second, inputs) == sum_of(first, inputs).plus(sum_of(second, inputs))

  if second.last() is some(last) {
    rest = second[..second.size - 1]
    sum_of_both(first, rest, inputs)
    rational.plus_associates(sum_of(first, inputs), sum_of(rest, inputs), last.value(inputs))
  }
}

proof fn without_term(terms: [Term], at: Int, inputs: Inputs) {
  require 0 <= at < terms.size
  claim sum_of(terms, inputs) == sum_of(terms.without(at), inputs).plus(terms[at].value(inputs))

  sum_of_both(terms[..at + 1], terms[at + 1..], inputs)
  rational.plus_swaps(
    sum_of(terms[..at], inputs),
    terms[at].value(inputs),
    sum_of(terms[at + 1..], inputs),
  )
}

proof fn order_is_ignored(a: [Term], b: [Term], inputs: Inputs) {
  require is_permutation(a, b)
  decreases a.size
  claim sum_of(a, inputs) == sum_of(b, inputs)

  if a.last() is some(last) {
    at = b.find(last) else 0
    without_term(b, at, inputs)
    order_is_ignored(a[..a.size - 1], b.without(at), inputs)
  }
}

proof fn sum_scales(terms: [Term], scaled: [Term], by: Rational, inputs: Inputs) {
  require scaled.size == terms.size
  require every i in 0..terms.size {
    scaled[i].factors == terms[i].factors
      and scaled[i].coefficient.value() == terms[i].coefficient.value().times(by)
  }

  decreases terms.size
  claim sum_of(scaled, inputs) == sum_of(terms, inputs).times(by)

  if terms.last() is some(last) {
    end = terms.size - 1
    sum_scales(terms[..end], scaled[..end], by, inputs)
    rational.times_distributes(sum_of(terms[..end], inputs), last.value(inputs), by)
    rational.times_swaps(last.coefficient.value(), by, product_of(last.factors, inputs))
  }
}

pub spec fn none_is_zero(factors: [Factor], inputs: Inputs) -> Bool {
  every factor in factors { inputs.value_of(factor.atom).sign() != 0 }
}

pub proof fn zero_product(factors: [Factor], inputs: Inputs) {
  decreases factors.size
  claim (product_of(factors, inputs).sign() != 0) == none_is_zero(factors, inputs)

  if factors.size > 0 { zero_product(factors[..factors.size - 1], inputs) }
}

proof fn product_inverts(factors: [Factor], inverted: [Factor], inputs: Inputs) {
  require inverted.size == factors.size
  require every i in 0..factors.size {
    inverted[i].atom == factors[i].atom and inverted[i].power == -factors[i].power
  }

  decreases factors.size
  claim product_of(inverted, inputs) == product_of(factors, inputs).reciprocal()

  if factors.last() is some(last) {
    end = factors.size - 1
    product_inverts(factors[..end], inverted[..end], inputs)
    rational.reciprocal_of_product(product_of(factors[..end], inputs), last.value(inputs))
    rational.reciprocal_of_power(inputs.value_of(last.atom), last.power)
  }
}

proof fn line_scales(line: Linear, by: Rational, inputs: Inputs, x: Rational) {
  spec slope = line.slope.value(inputs)
  spec offset = line.offset.value(inputs)
  spec y = climbed(line.stairs, inputs, x)
  claim y.times(slope.times(by)).plus(offset.times(by)) == line.value(inputs, x).times(by)

  rational.times_associates(y, slope, by)
  rational.times_distributes(y.times(slope), offset, by)
}

// The ways to take the last factor out of a product of two lists.
spec fn product_steps(left: [Factor], right: [Factor], inputs: Inputs) -> Bool {
  (some(a), some(b)) = (left.last(), right.last()) else return true
  (before_a, before_b) = (left[..left.size - 1], right[..right.size - 1])
  product = product_of(left, inputs).times(product_of(right, inputs))
  others = product_of(before_a, inputs).times(product_of(before_b, inputs))
  are_both_defined = are_defined(left, inputs) and are_defined(right, inputs)
  product == product_of(before_a, inputs).times(product_of(right, inputs)).times(a.value(inputs))
    and product
      == product_of(left, inputs).times(product_of(before_b, inputs)).times(b.value(inputs))
    and (not none_is_zero(right, inputs) or none_is_zero(before_b, inputs))
    and (not are_both_defined
      or (are_defined(before_a, inputs)
        and are_defined(before_b, inputs)
        and a.is_defined(inputs)
        and b.is_defined(inputs)))
    and (a.atom != b.atom
      or not (are_both_defined or none_is_zero(right, inputs))
      or product == others.times(inputs.value_of(a.atom).power(a.power + b.power)))
}

proof fn last_factors(left: [Factor], right: [Factor], inputs: Inputs) {
  claim product_steps(left, right, inputs)

  if left.last() is some(a) and right.last() is some(b) {
    before_a = product_of(left[..left.size - 1], inputs)
    before_b = product_of(right[..right.size - 1], inputs)
    rational.times_swaps(before_a, a.value(inputs), product_of(right, inputs))
    rational.times_associates(product_of(left, inputs), before_b, b.value(inputs))
    rational.times_regroups(before_a, a.value(inputs), before_b, b.value(inputs))
    if inputs.value_of(a.atom).sign() != 0 or (a.power > 0 and b.power > 0) {
      rational.product_of_powers(inputs.value_of(a.atom), a.power, b.power)
    }
  }
}

proof fn product_of_both(first: [Factor], second: [Factor], inputs: Inputs) {
  decreases second.size
  claim product_of(first + second, inputs)
    == product_of(first, inputs).times(product_of(second, inputs))

  if second.last() is some(last) {
    rest = second[..second.size - 1]
    product_of_both(first, rest, inputs)
    rational.times_associates(
      product_of(first, inputs),
      product_of(rest, inputs),
      last.value(inputs),
    )
  }
}

pub proof fn without_factor(factors: [Factor], at: Int, inputs: Inputs) {
  require 0 <= at < factors.size
  claim product_of(factors, inputs)
    == product_of(factors.without(at), inputs).times(factors[at].value(inputs))

  (before, after) = (factors[..at], factors[at + 1..])
  product_of_both(factors[..at + 1], after, inputs)
  rational.times_swaps(
    product_of(before, inputs),
    factors[at].value(inputs),
    product_of(after, inputs),
  )
}
