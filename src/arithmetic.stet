// Python's arithmetic on linear formulas. A step that doesn't depend on the unknown needn't be
// undone, so it may also round or take a power.
import ./algebra { Atoms, Known, Linear, Rounding }
import ./fraction { Fraction }
import ./inputs { Inputs }
import ./numbers { Relation }
import ./rational { Rational }
import ./region { Region }
import ./syntax { Operator }

pub type Obstacle = product | divisor | rounding | power | exponent | free_exponent | either_kind

// Whether Python holds a number as a Decimal, for which // and % round toward zero, and not down.
// It may be either after min or max, if a Decimal can tie with a plain number.
pub type Kind = plain | decimal | either

// Returns the kind that arithmetic on the two gives.
pub fn Kind.combined(self, other: Kind) -> Kind {
  if self == :plain or other == :decimal { other } else { self }
}

pub const max_exponent = 10_000

pub fn Obstacle.reason(self, unknown: Str) -> Text {
  match self {
    :product => "both factors depend on {unknown}"
    :divisor => "the divisor depends on {unknown}"
    :rounding => "it rounds a value that depends on {unknown}"
    :power => "a power isn't linear in {unknown}"
    :exponent => "the exponent isn't a whole number between -{max_exponent} and {max_exponent}"
    :free_exponent => "the exponent depends on another input, which --set can fix"
    :either_kind => "the quotient may be negative, and an operand may or may not be a Decimal"
  }
}

// What Python's +, -, * or / gives in exact arithmetic, or none for a division by zero.
spec fn exact_result(operator: Operator, a: Rational, b: Rational) -> Rational? {
  match operator {
    :add => a.plus(b)
    :subtract => a.minus(b)
    :multiply => a.times(b)
    :divide if b.sign() != 0 => a.times(b.reciprocal())
    else => none
  }
}

// Returns the result, and the part of the region where the step doesn't divide by zero.
pub fn apply(
  operator: Operator,
  kind: Kind,
  left: Linear,
  right: Linear,
  take region: Region,
  edit atoms: Atoms,
) -> (Region, Linear)? fails Obstacle {
  spec is_basic = operator is :add | :subtract | :multiply | :divide
  claim every inputs: Inputs, x: Rational {
    if succeeds and is_basic and atoms.agree_with(inputs) {
      if not region.holds(inputs, x) {
        not (result is some((safe, _)) and safe.holds(inputs, x))
      } else if left.is_defined(inputs) and right.is_defined(inputs) {
        match exact_result(operator, left.value(inputs, x), right.value(inputs, x)) {
          some(number) => result is some((safe, formula))
            and safe.holds(inputs, x)
            and formula.is_defined(inputs)
            and formula.value(inputs, x) == number
          none => not (result is some((safe, _)) and safe.holds(inputs, x))
        }
      }
    }
  }

  // A step is refused just when it isn't linear.
  claim if operator is :add | :subtract { succeeds }
  claim if operator is :multiply { fails == not (left.is_flat() or right.is_flat()) }
  claim if operator is :divide { fails == not right.is_flat() }

  match operator {
    :add => (region, left.plus(right))
    :subtract => (region, left.minus(right))
    :multiply if right.is_flat() => (region, left.times(right.offset, edit atoms))
    :multiply if left.is_flat() => (region, right.times(left.offset, edit atoms))
    :multiply => fail Obstacle.product
    :divide => divide(left, right, region, edit atoms)
    :floor_divide | :modulo => {
      (safe, ratio) = try divide(left, right, region, edit atoms)
      quotient = rounded(ratio, if kind == :decimal { :truncate } else { :floor }, edit atoms)
      if kind == :either and safe.restricted(ratio, Relation.below.to_zero(), atoms) is not none {
        fail Obstacle.either_kind
      }

      if operator == :floor_divide { return (safe, quotient) }
      (safe, left.minus(quotient.times(right.offset, edit atoms)))
    }
    :power => power(left, right, region, edit atoms)
  }
}

fn divide(left: Linear, right: Linear, region: Region, edit atoms: Atoms) -> (Region, Linear)?
    fails Obstacle {
  if not right.is_flat() { fail Obstacle.divisor }
  safe = try region.where_nonzero(right.offset, edit atoms)
  reciprocal = atoms.reciprocal(right.offset)
  (safe, left.times(reciprocal, edit atoms))
}

fn power(
  base: Linear,
  exponent: Linear,
  take region: Region,
  edit atoms: Atoms,
) -> (Region, Linear)? fails Obstacle {
  if not exponent.is_flat() { fail Obstacle.power }
  constant = exponent.offset.as_constant() else fail Obstacle.free_exponent
  if constant == Fraction(1) { return (region, base) }
  if not base.is_flat() { fail Obstacle.power }

  count = constant.numerator.to_int() else fail Obstacle.exponent
  if not (constant.is_whole() and -max_exponent <= count <= max_exponent) { fail Obstacle.exponent }
  raised = Linear.flat(repeated_product(base.offset, count.abs(), edit atoms))
  if count < 0 {
    divide(Linear.constant(Fraction(1)), raised, region, edit atoms)
  } else {
    (region, raised)
  }
}

fn repeated_product(base: Known, count: Int, edit atoms: Atoms) -> Known {
  if count == 0 { return Known.one() }
  half = repeated_product(base, count / 2, edit atoms)
  square = atoms.product(half, half)
  if count % 2 == 0 { square } else { atoms.product(square, base) }
}

pub fn rounded(value: Linear, rounding: Rounding, edit atoms: Atoms) -> Linear fails Obstacle {
  if not value.is_flat() { fail Obstacle.rounding }
  constant = value.offset.as_constant()
    else return Linear.flat(atoms.known(:rounded(rounding, value.offset)))
  whole = constant.numerator.div_rounded(constant.denominator, rounding.mode)
    else panic("a denominator isn't zero")
  Linear.constant(Fraction.whole(whole))
}
