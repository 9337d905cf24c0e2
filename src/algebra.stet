// Formulas that are linear in one unknown, or in one rounded value that depends on it. Their
// coefficients may depend on the function's other inputs, which only get their values when the
// reverse function is called.
part proofs/algebra_lemmas, proofs/atom_values

import ./fraction { Fraction }
import ./inputs { Inputs }
import ./kind { Sources }
import ./rational { Rational, whole }
import ./rounding { Rounding }

// A quantity that the algebra doesn't look inside.
pub type Atom =
  | input(Text)  // The number that another input is, or that the script reads from its text.
  | rounded(Rounding, Known)
  | quotient(Known, Sources)  // A ratio that's rounded toward zero for a Decimal, or else down.
  | sum(Known)  // A sum that's a factor. Products are never multiplied out, so formulas stay small.

// Each atom is stored once, after those that it's made from, and is named by its position.
pub type Atoms { pub readonly all: List<Atom> = [], ids: Map<Atom, Size> = Map() }
  claim every atom, id in @ids { id < @all.size and @all[id] == atom }
  claim every id, atom in @all {
    if atom is :sum(sum) { sum.has_atoms_below(id) }
  }

pub type Power = Int where it != 0
pub data Factor { atom: Size, power: Power }

// The factors are in order of their atoms.
pub data Term { coefficient: Fraction, factors: List<Factor> }

// A quantity that doesn't depend on the unknown. Its terms are in order of their factors, so a
// constant comes first, and no two have the same factors.
pub type Known { pub readonly terms: List<Term> }
  claim every term in @terms { term.coefficient.value().sign() != 0 }

// slope * unknown + offset. If there are stairs, they take the unknown's place. A flat formula has
// none.
pub data Linear { slope: Known, offset: Known, stairs: Frozen<Stairs>? = none }

// A formula in the unknown that's been rounded, so that it rises or falls in steps.
pub data Stairs {
  rounding: Rounding,
  of: Linear,
  // If one of these inputs is a Decimal, it's rounded toward zero instead.
  sources: List<Text> = [],
}

Factor is Ordered

// What a formula is worth on a call. One that divides by zero has a value too, but isn't defined.
pub spec fn Factor.value(self, inputs: Inputs) -> Rational { inputs.value_of(@atom).power(@power) }

pub spec fn product_of(factors: [Factor], inputs: Inputs) -> Rational {
  opaque

  claim if factors.size == 0 { result == whole(1) }

  last = factors.last() else return whole(1)
  product_of(factors[..factors.size - 1], inputs).times(last.value(inputs))
}

pub spec fn Term.value(self, inputs: Inputs) -> Rational {
  @coefficient.value().times(product_of(@factors, inputs))
}

pub spec fn sum_of(terms: [Term], inputs: Inputs) -> Rational {
  opaque

  claim if terms.size == 0 { result == whole(0) }

  last = terms.last() else return whole(0)
  sum_of(terms[..terms.size - 1], inputs).plus(last.value(inputs))
}

pub spec fn Known.value(self, inputs: Inputs) -> Rational { sum_of(@terms, inputs) }

pub spec fn Linear.value(self, inputs: Inputs, unknown: Rational) -> Rational {
  climbed(@stairs, inputs, unknown).times(@slope.value(inputs)).plus(@offset.value(inputs))
}

// What a formula's slope multiplies.
pub spec fn climbed(stairs: Frozen<Stairs>?, inputs: Inputs, unknown: Rational) -> Rational {
  opaque

  claim if stairs is none { result == unknown }

  top = stairs else return unknown
  below = climbed(top.of.stairs, inputs, unknown)
  ratio = below.times(top.of.slope.value(inputs)).plus(top.of.offset.value(inputs))
  whole(top.rounding_on(inputs).of(ratio))
}

pub spec fn Stairs.rounding_on(self, inputs: Inputs) -> Rounding {
  if any source in @sources { inputs.decimals.has(source) } { :truncate } else { @rounding }
}

spec fn Factor.is_defined(self, inputs: Inputs) -> Bool {
  not inputs.undefined.has(@atom) and (@power > 0 or inputs.value_of(@atom).sign() != 0)
}

spec fn are_defined(factors: [Factor], inputs: Inputs) -> Bool {
  opaque
  every factor in factors { factor.is_defined(inputs) }
}

pub spec fn Known.is_defined(self, inputs: Inputs) -> Bool {
  every term in @terms { are_defined(term.factors, inputs) }
}

pub spec fn Linear.is_defined(self, inputs: Inputs) -> Bool {
  @slope.is_defined(inputs) and @offset.is_defined(inputs)
}

// Whether each atom has the value that it should. The algebra holds whatever rounding gives, and
// whatever is read from text.
pub spec fn Atoms.agree_with(self, inputs: Inputs) -> Bool {
  opaque
  every id in 0..@all.size { @all[id].agrees_with(inputs, id) }
}

spec fn Atom.agrees_with(self, inputs: Inputs, id: Size) -> Bool {
  match self {
    :input(name) => not inputs.undefined.has(id)
      and if inputs.given(name) is :number(number) { inputs.value_of(id) == number } else { true }
    :rounded(_, _) | :quotient(_, _) => true
    :sum(sum) => inputs.value_of(id) == sum.value(inputs)
      and inputs.undefined.has(id) != sum.is_defined(inputs)
  }
}

pub fn Known.zero() -> Known { Known { terms: [] } }
pub fn Known.one() -> Known { Known.constant(Fraction(1)) }

pub fn Known.constant(value: Fraction) -> Known {
  claim every inputs: Inputs {
    result.value(inputs) == value.value() and result.is_defined(inputs)
  }

  Known.of_term(Term { coefficient: value, factors: [] })
}

pub fn Known.of_term(take term: Term) -> Known {
  claim every inputs: Inputs { result.value(inputs) == term.value(inputs) }
  claim every inputs: Inputs {
    if are_defined(term.factors, inputs) { result.is_defined(inputs) }
  }

  Known { terms: if term.coefficient.is_zero() { [] } else { [term] } }
}

fn Known.of_terms(take terms: List<Term>) -> Known {
  claim every inputs: Inputs { result.value(inputs) == sum_of(terms, inputs) }
  claim every inputs: Inputs {
    if every term in terms { are_defined(term.factors, inputs) } { result.is_defined(inputs) }
  }

  spec given = terms
  terms.sort_with((a, b) => a.factors < b.factors)
  prove every inputs: Inputs { sum_of(terms, inputs) == sum_of(given, inputs) } by {
    order_is_ignored(terms, given, inputs)
  }

  spec ordered = terms
  var sum = Known.zero()
  for at, term in take terms {
    invariant every inputs: Inputs { sum.value(inputs) == sum_of(ordered[..at], inputs) }

    sum.add_at_end(term)
  }

  sum
}

// No term that's already here may come after this one.
fn Known.add_at_end(edit self, take term: Term) {
  claim every inputs: Inputs {
    @value(inputs) == (old self).value(inputs).plus(term.value(inputs))
  }

  claim every inputs: Inputs {
    if (old self).is_defined(inputs) and are_defined(term.factors, inputs) { @is_defined(inputs) }
  }

  spec added = term
  if @terms.last() is some(last) and last.factors == term.factors {
    prove every inputs: Inputs {
      @value(inputs).plus(term.value(inputs)) == sum_of(@terms[..@terms.size - 1], inputs).plus(
        last.coefficient.value()
          .plus(term.coefficient.value())
          .times(product_of(term.factors, inputs))
      )
    } by {
      like_terms(@terms, term, inputs)
    }

    term.coefficient = last.coefficient.plus(term.coefficient)
    _ = @terms.pop()
  }

  prove every inputs: Inputs {
    sum_of(@terms, inputs).plus(term.value(inputs))
      == (old self).value(inputs).plus(added.value(inputs))
  }

  prove every inputs: Inputs {
    sum_of(@terms + [term], inputs) == sum_of(@terms, inputs).plus(term.value(inputs))
  }

  if not term.coefficient.is_zero() { @terms.push(term) }
}

fn Known.of_atom(atom: Size) -> Known {
  claim every inputs: Inputs { result.value(inputs) == inputs.value_of(atom) }
  claim every inputs: Inputs {
    if not inputs.undefined.has(atom) { result.is_defined(inputs) }
  }

  Known.of_term(Term.of_atom(Fraction(1), atom))
}

fn Term.of_atom(take coefficient: Fraction, atom: Size) -> Term {
  claim result.coefficient == coefficient
  claim every inputs: Inputs {
    result.value(inputs) == coefficient.value().times(inputs.value_of(atom))
  }

  claim every inputs: Inputs {
    if not inputs.undefined.has(atom) { are_defined(result.factors, inputs) }
  }

  Term { coefficient, factors: [Factor { atom, power: 1 }] }
}

pub fn Known.is_zero(self) -> Bool { @terms.is_empty() }

fn Known.has_atoms_below(self, limit: Size) -> Bool {
  @terms.all(term => term.factors.all(factor => factor.atom < limit))
}

fn Known.has_power_beyond(self, limit: Int) -> Bool {
  @terms.any(term => term.factors.any(factor => factor.power.abs() > limit))
}

pub fn Known.constant_part(self) -> Fraction {
  if @terms.first() is some(term) and term.factors.is_empty() {
    term.coefficient
  } else {
    Fraction(0)
  }
}

pub fn Known.as_constant(self) -> Fraction? {
  claim if result is some(constant) {
    every inputs: Inputs { @value(inputs) == constant.value() }
  } by {
    one_term(@terms, inputs)
  }

  if @terms.size <= 1 and @terms.all(term => term.factors.is_empty()) {
    @constant_part()
  } else {
    none
  }
}

pub fn Known.plus(self, other: Known) -> Known {
  claim every inputs: Inputs {
    result.value(inputs) == @value(inputs).plus(other.value(inputs))
  } by {
    sum_of_both(@terms, other.terms, inputs)
  }

  claim every inputs: Inputs {
    if @is_defined(inputs) and other.is_defined(inputs) { result.is_defined(inputs) }
  }

  Known.of_terms(@terms + other.terms)
}

pub fn Known.negated(self) -> Known { @scaled(Fraction(-1)) }

pub fn Known.scaled(self, by: Fraction) -> Known {
  claim every inputs: Inputs { result.value(inputs) == @value(inputs).times(by.value()) }
  claim every inputs: Inputs {
    if @is_defined(inputs) { result.is_defined(inputs) }
  }

  terms = @terms.map(term => Term { ..term, coefficient: term.coefficient.times(by) })
  prove every inputs: Inputs { sum_of(terms, inputs) == @value(inputs).times(by.value()) } by {
    sum_scales(@terms, terms, by.value(), inputs)
  }

  Known.of_terms(terms)
}

pub fn Atoms.new() -> Atoms { Atoms {} }

fn Atoms.id(edit self, atom: Atom) -> Size {
  claim every inputs: Inputs {
    if @agree_with(inputs) {
      (old self).agree_with(inputs) and atom.agrees_with(inputs, result)
    }
  }

  if @ids.get(atom) is some(id) { return id }
  id = @all.size
  if atom is :sum(sum) and not sum.has_atoms_below(id) { panic("a sum is made from earlier atoms") }
  @ids[atom] = id
  @all.push(atom)
  id
}

pub fn Atoms.known(edit self, atom: Atom) -> Known { Known.of_atom(@id(atom)) }

// The input has to have been given an atom.
pub fn Atoms.input(self, name: Str) -> Linear {
  claim result.is_flat()
  claim every inputs: Inputs, x: Rational {
    if @agree_with(inputs) and inputs.given(name) is :number(number) {
      result.value(inputs, x) == number
    }
  }

  Linear.flat(Known.of_atom(@ids[:input(name)]))
}

// Returns the atom's value, in the form that conditions on it have.
pub fn Atoms.content(self, atom: Size) -> Known {
  claim every inputs: Inputs {
    if @agree_with(inputs) { result.value(inputs) == inputs.value_of(atom) }
  }

  claim every inputs: Inputs {
    if @agree_with(inputs) and not inputs.undefined.has(atom) { result.is_defined(inputs) }
  }

  if @all[atom] is :sum(sum) { sum } else { Known.of_atom(atom) }
}

// Writes a quantity as one term. Multiples of one sum share an atom, so that they cancel.
pub fn Atoms.as_term(edit self, known: Known) -> Term {
  require not known.is_zero()
  claim result.coefficient.value().sign() != 0
  claim every inputs: Inputs {
    if @agree_with(inputs) {
      (old self).agree_with(inputs) and result.value(inputs) == known.value(inputs)
    }
  }

  claim every inputs: Inputs {
    if @agree_with(inputs) and known.is_defined(inputs) { are_defined(result.factors, inputs) }
  }

  if known.terms is [term] { return term }

  lead = known.terms.first_where(term => not term.factors.is_empty())
    else panic("only one term is constant")
  keeps_sign = lead.coefficient.sign() == known.terms[0].coefficient.sign()
  coefficient = if keeps_sign { lead.coefficient } else { lead.coefficient.negated() }
  sum = known.scaled(coefficient.reciprocal())
  prove every inputs: Inputs {
    coefficient.value().times(sum.value(inputs)) == known.value(inputs)
  } by {
    rational.division_undoes_times(known.value(inputs), coefficient.value())
  }

  Term.of_atom(coefficient, @id(:sum(sum)))
}

fn Atoms.from_term(self, term: Term) -> Known {
  claim every inputs: Inputs {
    if @agree_with(inputs) { result.value(inputs) == term.value(inputs) }
  }

  claim every inputs: Inputs {
    if @agree_with(inputs) and are_defined(term.factors, inputs) { result.is_defined(inputs) }
  }

  if term.factors is [Factor { atom, power: 1 }] { return @content(atom).scaled(term.coefficient) }
  Known.of_term(term)
}

// Whether it's right to cancel a factor of one quantity against a divisor of the other.
pub spec fn can_cancel(a: Known, b: Known, inputs: Inputs) -> Bool {
  b.value(inputs).sign() != 0 or (a.is_defined(inputs) and b.is_defined(inputs))
}

pub fn Atoms.product(edit self, a: Known, b: Known) -> Known {
  claim every inputs: Inputs {
    if @agree_with(inputs) { (old self).agree_with(inputs) }
  }

  claim every inputs: Inputs {
    if @agree_with(inputs) and can_cancel(a, b, inputs) {
      result.value(inputs) == a.value(inputs).times(b.value(inputs))
    }
  }

  claim every inputs: Inputs {
    if @agree_with(inputs) and a.is_defined(inputs) and b.is_defined(inputs) {
      result.is_defined(inputs)
    }
  }

  if a.as_constant() is some(constant) { return b.scaled(constant) }
  if b.as_constant() is some(constant) { return a.scaled(constant) }

  (left, right) = (@as_term(a), @as_term(b))
  @from_term(left.times(right))
}

fn Term.times(self, other: Term) -> Term {
  claim every inputs: Inputs {
    if other.value(inputs).sign() != 0
        or (are_defined(@factors, inputs) and are_defined(other.factors, inputs)) {
      result.value(inputs) == @value(inputs).times(other.value(inputs))
    }
  } by {
    zero_product(other.factors, inputs)
    rational.times_regroups(
      @coefficient.value(),
      other.coefficient.value(),
      product_of(@factors, inputs),
      product_of(other.factors, inputs),
    )
  }

  claim every inputs: Inputs {
    if are_defined(@factors, inputs) and are_defined(other.factors, inputs) {
      are_defined(result.factors, inputs)
    }
  }

  Term {
    coefficient: @coefficient.times(other.coefficient),
    factors: merged(@factors, other.factors),
  }
}

// Multiplies two lists of factors, and keeps them in order.
fn merged(left: [Factor], right: [Factor]) -> List<Factor> {
  decreases left.size + right.size
  claim every inputs: Inputs {
    if none_is_zero(right, inputs) or (are_defined(left, inputs) and are_defined(right, inputs)) {
      product_of(result, inputs) == product_of(left, inputs).times(product_of(right, inputs))
    }
  }

  claim every inputs: Inputs {
    if are_defined(left, inputs) and are_defined(right, inputs) { are_defined(result, inputs) }
  }

  (some(a), some(b)) = (left.last(), right.last()) else return left + right
  (before_a, before_b) = (left[..left.size - 1], right[..right.size - 1])
  prove every inputs: Inputs { product_steps(left, right, inputs) } by {
    last_factors(left, right, inputs)
  }

  if a.atom > b.atom { return followed_by(merged(before_a, right), a) }
  if a.atom < b.atom { return followed_by(merged(left, before_b), b) }
  power = Power.of(a.power + b.power) else return merged(before_a, before_b)
  followed_by(merged(before_a, before_b), Factor { atom: a.atom, power })
}

fn followed_by(take factors: List<Factor>, last: Factor) -> List<Factor> {
  claim every inputs: Inputs {
    product_of(result, inputs) == product_of(factors, inputs).times(last.value(inputs))
  }

  claim every inputs: Inputs {
    if are_defined(factors, inputs) and last.is_defined(inputs) { are_defined(result, inputs) }
  }

  factors.push(last)
  factors
}

// The result is only defined where the quantity isn't zero, which is for the caller to see to.
pub fn Atoms.reciprocal(edit self, known: Known) -> Known {
  require not known.is_zero()
  claim every inputs: Inputs {
    if @agree_with(inputs) {
      (old self).agree_with(inputs) and result.value(inputs) == known.value(inputs).reciprocal()
    }
  }

  claim every inputs: Inputs {
    if @agree_with(inputs) and known.is_defined(inputs) and known.value(inputs).sign() != 0 {
      result.is_defined(inputs)
    }
  }

  term = @as_term(known)
  @from_term(term.reciprocal())
}

fn Term.reciprocal(self) -> Term {
  claim every inputs: Inputs { result.value(inputs) == @value(inputs).reciprocal() } by {
    product_inverts(@factors, result.factors, inputs)
    rational.reciprocal_of_product(@coefficient.value(), product_of(@factors, inputs))
  }

  claim every inputs: Inputs {
    if are_defined(@factors, inputs) and @value(inputs).sign() != 0 {
      are_defined(result.factors, inputs)
    }
  } by {
    zero_product(@factors, inputs)
  }

  factors = @factors.map(factor => Factor { ..factor, power: -factor.power })
  Term { coefficient: @coefficient.reciprocal(), factors }
}

pub fn Linear.unknown() -> Linear {
  claim every inputs: Inputs, x: Rational { result.value(inputs, x) == x }

  Linear { slope: Known.one(), offset: Known.zero() }
}

pub fn Linear.flat(take offset: Known) -> Linear { Linear { slope: Known.zero(), offset } }
pub fn Linear.constant(value: Fraction) -> Linear { Linear.flat(Known.constant(value)) }
pub fn Linear.is_flat(self) -> Bool { @slope.is_zero() }

pub fn Linear.of_stairs(take stairs: Stairs) -> Linear {
  Linear { ..Linear.unknown(), stairs: Frozen.of(stairs) }
}

// Returns the stairs, if they're the whole formula.
pub fn Linear.as_stairs(self) -> Frozen<Stairs>? {
  claim every inputs: Inputs, x: Rational {
    if result is some(stairs) {
      @value(inputs, x) == whole(stairs.rounding_on(inputs).of(stairs.of.value(inputs, x)))
    }
  }

  stairs = try @stairs
  if @offset.is_zero() and @slope == Known.one() { stairs } else { none }
}

// Returns a formula in the same unknown, or on the same stairs.
pub fn Linear.with_parts(self, take slope: Known, take offset: Known) -> Linear {
  if slope.is_zero() { Linear.flat(offset) } else { Linear { slope, offset, stairs: @stairs } }
}

// Whether their sum is one formula. That of `x` and `round(x)` isn't.
pub fn Linear.mixes_with(self, other: Linear) -> Bool {
  @is_flat() or other.is_flat() or @stairs == other.stairs
}

pub fn Linear.has_power_beyond(self, limit: Int) -> Bool {
  @slope.has_power_beyond(limit) or @offset.has_power_beyond(limit)
}

pub fn Linear.plus(self, other: Linear) -> Linear {
  require @mixes_with(other)
  claim every inputs: Inputs, x: Rational {
    result.value(inputs, x) == @value(inputs, x).plus(other.value(inputs, x))
  } by {
    (a, b) = (@slope.value(inputs), other.slope.value(inputs))
    y = climbed(if @is_flat() { other.stairs } else { @stairs }, inputs, x)
    rational.times_distributes(a, b, y)
    rational.plus_regroups(
      y.times(a),
      y.times(b),
      @offset.value(inputs),
      other.offset.value(inputs),
    )
  }

  claim every inputs: Inputs {
    if @is_defined(inputs) and other.is_defined(inputs) { result.is_defined(inputs) }
  }

  (slope, offset) = (@slope.plus(other.slope), @offset.plus(other.offset))
  if @is_flat() { other.with_parts(slope, offset) } else { @with_parts(slope, offset) }
}

pub fn Linear.minus(self, other: Linear) -> Linear {
  claim every inputs: Inputs, x: Rational {
    result.value(inputs, x) == @value(inputs, x).minus(other.value(inputs, x))
  }

  claim every inputs: Inputs {
    if @is_defined(inputs) and other.is_defined(inputs) { result.is_defined(inputs) }
  }

  @plus(other.negated())
}

pub fn Linear.negated(self) -> Linear { @scaled(Fraction(-1)) }

pub fn Linear.scaled(self, by: Fraction) -> Linear {
  claim every inputs: Inputs, x: Rational {
    result.value(inputs, x) == @value(inputs, x).times(by.value())
  } by {
    line_scales(self, by.value(), inputs, x)
  }

  claim every inputs: Inputs {
    if @is_defined(inputs) { result.is_defined(inputs) }
  }

  @with_parts(@slope.scaled(by), @offset.scaled(by))
}

pub fn Linear.times(self, by: Known, edit atoms: Atoms) -> Linear {
  claim every inputs: Inputs {
    if atoms.agree_with(inputs) { (old atoms).agree_with(inputs) }
  }

  claim every inputs: Inputs, x: Rational {
    if atoms.agree_with(inputs)
        and can_cancel(@slope, by, inputs)
        and can_cancel(@offset, by, inputs) {
      result.value(inputs, x) == @value(inputs, x).times(by.value(inputs))
    }
  } by {
    line_scales(self, by.value(inputs), inputs, x)
  }

  claim every inputs: Inputs {
    if atoms.agree_with(inputs) and @is_defined(inputs) and by.is_defined(inputs) {
      result.is_defined(inputs)
    }
  }

  @with_parts(atoms.product(@slope, by), atoms.product(@offset, by))
}
