// Divides a region by a test of values, as Python would decide it.
import ./algebra { Atoms, Linear }
import ./fraction { Fraction }
import ./inputs { Inputs }
import ./numbers { Relation, Sign }
import ./rational { Rational }
import ./region { Question, Region }
import ./value { Number, Outcome, Value }

pub data Split { yes: List<Region> = [], no: List<Region> = [] }

// Whether a point of the region is on just the side that it should be, and no other is on either.
pub spec fn Split.divides(self, region: Region, inputs: Inputs, x: Rational, is_yes: Bool) -> Bool {
  (any part in @yes { part.holds(inputs, x) }) == (region.holds(inputs, x) and is_yes)
    and (any part in @no { part.holds(inputs, x) }) == (region.holds(inputs, x) and not is_yes)
}

pub fn Split.settled(take region: Region, is_yes: Bool) -> Split {
  if is_yes { Split { yes: [region] } } else { Split { no: [region] } }
}

pub fn Split.swapped(take self) -> Split { Split { yes: take @no, no: take @yes } }

pub fn Split.outcomes<T: Copy>(self, if_yes: T, if_no: T) -> List<Outcome<T>> {
  @yes.map(region => Outcome { region, value: if_yes })
    + @no.map(region => Outcome { region, value: if_no })
}

// Divides a region by whether the value has this relation to zero.
pub fn Split.by_sign(region: Region, value: Linear, relation: Relation, atoms: Atoms) -> Split {
  claim every inputs: Inputs, x: Rational {
    if atoms.agree_with(inputs) {
      result.divides(region, inputs, x, relation.has_sign(value.value(inputs, x).sign()))
    }
  }

  var split = Split {}
  allowed = relation.to_zero()
  if region.restricted(value, allowed, atoms) is some(part) { split.yes.push(part) }
  if region.restricted(value, allowed.complement(), atoms) is some(part) { split.no.push(part) }
  split
}

// Divides a region by whether the two numbers have this relation.
pub fn Split.by_relation(
  region: Region,
  left: Linear,
  relation: Relation,
  right: Linear,
  atoms: Atoms,
) -> Split {
  claim every inputs: Inputs, x: Rational {
    if atoms.agree_with(inputs) {
      result.divides(
        region,
        inputs,
        x,
        relation.relates(left.value(inputs, x), right.value(inputs, x)),
      )
    }
  } by {
    rational.sign_of_difference(left.value(inputs, x), right.value(inputs, x))
  }

  Split.by_sign(region, left.minus(right), relation, atoms)
}

// Divides a region by the answer to a question about another input.
pub fn Split.by_answer(region: Region, question: Question, atoms: Atoms) -> Split {
  claim result.yes.size <= 1
  claim every inputs: Inputs, x: Rational {
    if atoms.agree_with(inputs) {
      result.divides(region, inputs, x, question.answer(inputs, x))
    }
  }

  var split = Split {}
  if region.assuming(question, true, atoms) is some(part) { split.yes.push(part) }
  if region.assuming(question, false, atoms) is some(part) { split.no.push(part) }
  split
}

// Divides a region by whether Python takes the value to be true.
pub fn Split.by_truth(region: Region, value: Value, atoms: Atoms) -> Split {
  claim every inputs: Inputs, x: Rational {
    if atoms.agree_with(inputs) {
      result.divides(region, inputs, x, value.given(inputs, x).is_true())
    }
  }

  match value {
    :number(number) => Split.by_sign(region, number.formula, :unequal, atoms)
    :literal(literal) => Split.settled(region, literal.is_true())
    :input(name) => Split.by_answer(region, :is_true(name), atoms)
  }
}

// Divides a region by whether the values are equal.
pub fn Split.by_equality(region: Region, left: Value, right: Value, atoms: Atoms) -> Split {
  claim every inputs: Inputs, x: Rational {
    if atoms.agree_with(inputs) {
      result.divides(
        region,
        inputs,
        x,
        left.beside(right, inputs, x) == right.beside(left, inputs, x),
      )
    }
  }

  if left.own_infinity() is some(sign) { return Split.by_infinity(region, right, sign, atoms) }
  if right.own_infinity() is some(sign) { return Split.by_infinity(region, left, sign, atoms) }
  match (left, right) {
    (:number(a), :number(b)) => Split.by_relation(region, a.formula, :equal, b.formula, atoms)
    (:literal(a), :literal(b)) => Split.settled(region, a == b)
    (:number(_), :literal(_)) | (:literal(_), :number(_)) => Split.settled(region, false)
    (:input(a), :input(b)) if a == b => Split.settled(region, true)
    (:input(a), :input(b)) =>
      Split.by_answer(region, if a < b { :are_same(a, b) } else { :are_same(b, a) }, atoms)
    (:input(name), :number(number)) | (:number(number), :input(name)) =>
      Split.by_answer(region, :equals(name, number.formula), atoms)
    (:input(name), :literal(literal)) | (:literal(literal), :input(name)) =>
      Split.by_answer(region, :matches(name, literal), atoms)
  }
}

// Divides a region by whether the value is the infinity of this sign.
fn Split.by_infinity(region: Region, value: Value, sign: Sign, atoms: Atoms) -> Split {
  claim every inputs: Inputs, x: Rational {
    if atoms.agree_with(inputs) {
      result.divides(region, inputs, x, value.infinity(inputs) == sign)
    }
  }

  match value {
    :input(name) => Split.by_answer(region, :is_infinity(name, sign), atoms)
    :number(Number { extent: :input(name, flip), .. }) =>
      Split.by_answer(region, :is_infinity(name, sign * flip), atoms)
    else => Split.settled(region, value.own_infinity() == sign)
  }
}

// Does as `by_relation` does, for two numbers whose difference has this sign unless they're equal.
pub fn Split.by_order(
  region: Region,
  left: Value,
  relation: Relation,
  right: Value,
  sign: Sign,
  atoms: Atoms,
) -> Split {
  allowed = relation.to_zero()
  (if_equal, otherwise) = (allowed.has(Fraction(0)), allowed.has(Fraction(sign)))
  if if_equal == otherwise { return Split.settled(region, if_equal) }
  equal = Split.by_equality(region, left, right, atoms)
  if if_equal { equal } else { equal.swapped() }
}
