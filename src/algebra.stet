// Formulas that are linear in one unknown. Their coefficients may depend on the function's other
// inputs, which only get their values when the reverse function is called.
import ./fraction { Fraction }

pub table Rounding | mode: Round | python: Str {
  floor            | :floor      | "math.floor"
  ceiling          | :ceiling    | "math.ceil"
  truncate         | :down       | "math.trunc"
  nearest          | :half_even  | "round"
}

// A quantity that the algebra doesn't look inside.
pub type Atom =
  | input(Text)  // The number that another input is, or that the script reads from its text.
  | rounded(Rounding, Known)
  | sum(Known)  // A sum that's a factor. Products are never multiplied out, so formulas stay small.

// Each atom is stored once, after those that it's made from, and is named by its position.
pub type Atoms { pub readonly all: List<Atom> = [], ids: Map<Atom, Size> = Map() }

pub data Factor { atom: Size, power: Int }

// The factors are in order of their atoms. No power is zero, and nor is the coefficient.
pub data Term { coefficient: Fraction, factors: List<Factor> }

// A quantity that doesn't depend on the unknown. Its terms are in order of their factors, so a
// constant comes first, and no two have the same factors.
pub type Known { pub readonly terms: List<Term> }

// slope * unknown + offset
pub data Linear { slope: Known, offset: Known }

Factor is Ordered

pub fn Known.zero() -> Known { Known { terms: [] } }
pub fn Known.one() -> Known { Known.constant(Fraction(1)) }

pub fn Known.constant(value: Fraction) -> Known {
  Known.of_terms([Term { coefficient: value, factors: [] }])
}

pub fn Known.of_terms(take terms: List<Term>) -> Known {
  terms.sort_with((a, b) => a.factors < b.factors)
  var combined = List<Term>()
  for term in take terms {
    if edit combined.last() is some(last) and last.factors == term.factors {
      last.coefficient = last.coefficient.plus(term.coefficient)
    } else {
      combined.push(term)
    }
  }

  combined.retain(term => not term.coefficient.is_zero())
  Known { terms: combined }
}

fn Known.of_atom(atom: Size) -> Known {
  Known { terms: [Term { coefficient: Fraction(1), factors: [Factor { atom, power: 1 }] }] }
}

pub fn Known.is_zero(self) -> Bool { @terms.is_empty() }

pub fn Known.constant_part(self) -> Fraction {
  if @terms.first() is some(term) and term.factors.is_empty() {
    term.coefficient
  } else {
    Fraction(0)
  }
}

pub fn Known.as_constant(self) -> Fraction? {
  if @terms.all(term => term.factors.is_empty()) { @constant_part() } else { none }
}

pub fn Known.plus(self, other: Known) -> Known { Known.of_terms(@terms + other.terms) }
pub fn Known.negated(self) -> Known { @scaled(Fraction(-1)) }

pub fn Known.scaled(self, by: Fraction) -> Known {
  Known.of_terms(@terms.map(term => Term { ..term, coefficient: term.coefficient.times(by) }))
}

pub fn Atoms.new() -> Atoms { Atoms {} }

fn Atoms.id(edit self, atom: Atom) -> Size {
  if @ids.get(atom) is some(id) { return id }
  id = @all.size
  @ids[atom] = id
  @all.push(atom)
  id
}

pub fn Atoms.known(edit self, atom: Atom) -> Known { Known.of_atom(@id(atom)) }

// The input has to have been given an atom.
pub fn Atoms.input(self, name: Str) -> Linear { Linear.flat(Known.of_atom(@ids[:input(name)])) }

// Returns the atom's value, in the form that conditions on it have.
pub fn Atoms.content(self, atom: Size) -> Known {
  if @all[atom] is :sum(sum) { sum } else { Known.of_atom(atom) }
}

// Writes a quantity as one term. Multiples of one sum share an atom, so that they cancel.
pub fn Atoms.as_term(edit self, known: Known) -> Term {
  require not known.is_zero()

  if known.terms is [term] { return term }
  lead = known.terms.first_where(term => not term.factors.is_empty())
    else panic("only one term is constant")
  keeps_sign = lead.coefficient.sign() == known.terms[0].coefficient.sign()
  coefficient = if keeps_sign { lead.coefficient } else { lead.coefficient.negated() }
  atom = @id(:sum(known.scaled(coefficient.reciprocal())))
  Term { coefficient, factors: [Factor { atom, power: 1 }] }
}

fn Atoms.from_term(self, term: Term) -> Known {
  if term.factors is [Factor { atom, power: 1 }] { return @content(atom).scaled(term.coefficient) }
  Known { terms: [term] }
}

pub fn Atoms.product(edit self, a: Known, b: Known) -> Known {
  if a.as_constant() is some(constant) { return b.scaled(constant) }
  if b.as_constant() is some(constant) { return a.scaled(constant) }

  (left, right) = (@as_term(a), @as_term(b))
  var powers = Map<Size, Int>()
  for factor in left.factors + right.factors {
    powers.get_or_insert(factor.atom, 0) += factor.power
  }

  factors = powers.map((atom, power) => Factor { atom, power }).filter(factor => factor.power != 0)
  @from_term(Term {
    coefficient: left.coefficient.times(right.coefficient),
    factors: factors.sorted(),
  })
}

// The result only has a value where the quantity isn't zero, which is for the caller to see to.
pub fn Atoms.reciprocal(edit self, known: Known) -> Known {
  require not known.is_zero()

  term = @as_term(known)
  factors = term.factors.map(factor => Factor { ..factor, power: -factor.power })
  @from_term(Term { coefficient: term.coefficient.reciprocal(), factors })
}

pub fn Linear.unknown() -> Linear { Linear { slope: Known.one(), offset: Known.zero() } }
pub fn Linear.flat(take offset: Known) -> Linear { Linear { slope: Known.zero(), offset } }
pub fn Linear.constant(value: Fraction) -> Linear { Linear.flat(Known.constant(value)) }
pub fn Linear.is_flat(self) -> Bool { @slope.is_zero() }

pub fn Linear.plus(self, other: Linear) -> Linear {
  Linear { slope: @slope.plus(other.slope), offset: @offset.plus(other.offset) }
}

pub fn Linear.minus(self, other: Linear) -> Linear { @plus(other.negated()) }
pub fn Linear.negated(self) -> Linear { @scaled(Fraction(-1)) }

pub fn Linear.scaled(self, by: Fraction) -> Linear {
  Linear { slope: @slope.scaled(by), offset: @offset.scaled(by) }
}

pub fn Linear.times(self, by: Known, edit atoms: Atoms) -> Linear {
  Linear { slope: atoms.product(@slope, by), offset: atoms.product(@offset, by) }
}
