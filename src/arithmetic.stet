// Python's arithmetic and rounding on linear formulas. A step that doesn't depend on the unknown
// needn't be undone, so it may also take a remainder or a power.
import ./algebra { Atoms, Known, Linear, Stairs }
import ./fraction { Fraction }
import ./inputs { Inputs }
import ./kind { Kind, Sources }
import ./numbers { Relation }
import ./obstacle { Obstacle }
import ./rational { Rational }
import ./region { Region }
import ./rounding { Rounding }
import ./syntax { Operator }
import ./ways { check_ways }

pub const max_exponent = 10_000

// What Python's +, -, * or / gives in exact arithmetic, or none for a division by zero.
spec fn exact_result(operator: Operator, a: Rational, b: Rational) -> Rational? {
  match operator {
    :add => a.plus(b)
    :subtract => a.minus(b)
    :multiply => a.times(b)
    :divide if b.sign() != 0 => a.times(b.reciprocal())
    else => none
  }
}

// What a step gives in one part of a region.
pub data Piece { region: Region, formula: Linear }

// The pieces cover the part of the region where the step doesn't divide by zero.
pub fn apply(
  operator: Operator,
  kind: Kind,
  left: Linear,
  right: Linear,
  take region: Region,
  edit atoms: Atoms,
) -> List<Piece> fails Obstacle {
  spec is_basic = operator is :add | :subtract | :multiply | :divide
  claim every inputs: Inputs, x: Rational {
    if succeeds and is_basic and atoms.agree_with(inputs) {
      if not region.holds(inputs, x) {
        every piece in result { not piece.region.holds(inputs, x) }
      } else if left.is_defined(inputs) and right.is_defined(inputs) {
        match exact_result(operator, left.value(inputs, x), right.value(inputs, x)) {
          some(number) => result is [piece]
            and piece.region.holds(inputs, x)
            and piece.formula.is_defined(inputs)
            and piece.formula.value(inputs, x) == number
          none => every piece in result { not piece.region.holds(inputs, x) }
        }
      }
    }
  }

  // A step is refused just when it isn't linear in the unknown, or in one rounded value.
  claim if operator is :add | :subtract {
    succeeds == (left.is_flat() or right.is_flat() or left.stairs == right.stairs)
  }

  claim if operator is :multiply { fails == not (left.is_flat() or right.is_flat()) }
  claim if operator is :divide { fails == not right.is_flat() }

  (safe, formula) = match operator {
    :add | :subtract if not left.mixes_with(right) => fail Obstacle.unmixed
    :add => (region, left.plus(right))
    :subtract => (region, left.minus(right))
    :multiply if right.is_flat() => (region, left.times(right.offset, edit atoms))
    :multiply if left.is_flat() => (region, right.times(left.offset, edit atoms))
    :multiply => fail Obstacle.product
    :divide => divide(left, right, region, edit atoms) else return []
    :floor_divide | :modulo => {
      (nonzero, ratio) = divide(left, right, region, edit atoms) else return []
      if operator == :modulo and not ratio.is_flat() { fail Obstacle.remainder }
      pieces = quotients(ratio, kind, nonzero, edit atoms)
      if operator == :floor_divide { return pieces }
      return pieces.map(piece => {
        Piece { ..piece, formula: left.minus(piece.formula.times(right.offset, edit atoms)) }
      })
    }
    :power => power(left, right, region, edit atoms) else return []
  }

  [Piece { region: safe, formula }]
}

// Rounds a ratio as // does for this kind of number.
fn quotients(ratio: Linear, kind: Kind, region: Region, edit atoms: Atoms) -> List<Piece>
    fails Obstacle {
  formula = rounded(ratio, if kind is :decimal { :truncate } else { :floor }, edit atoms)
  match kind {
    :either(_) if region.restricted(ratio, Relation.below.to_zero(), atoms) is not none =>
      fail Obstacle.either_kind
    :follows(sources) if not sources.is_empty() =>
      quotients_by_call(ratio, sources, region, edit atoms)
    else => [Piece { region, formula }]
  }
}

// Leaves the way of rounding to the reverse function, so that each // doesn't double its cases.
fn quotients_by_call(
  ratio: Linear,
  sources: Sources,
  region: Region,
  edit atoms: Atoms,
) -> List<Piece> fails Obstacle {
  (down, toward_zero) = (rounded(ratio, :floor, edit atoms), rounded(ratio, :truncate, edit atoms))
  if down == toward_zero { return [Piece { region, formula: down }] }

  // An atom can't depend on the unknown, so a tie that does is settled here. Stairs have no ties at
  // all, or the same quotient could look different once a later test has settled one.
  if sources.gaps().first_where(gap => not (gap.is_flat() and ratio.is_flat())) is some(gap) {
    pieces = by_zero(gap, region, atoms).flat_map(((part, is_tied)) => {
      quotients(ratio, :follows(sources.settled(gap, is_tied)), part, edit atoms)
    })

    check_ways(pieces.size)  // Each tie doubles them, so this can't wait for the caller's count.
    return pieces
  }

  if not ratio.is_flat() {
    stairs = Stairs { rounding: :floor, of: ratio, sources: sources.inputs }
    return [Piece { region, formula: Linear.of_stairs(stairs) }]
  }

  quotient = Linear.flat(atoms.known(:quotient(ratio.offset, sources)))
  if ratio.offset.as_constant() is none { return [Piece { region, formula: quotient }] }

  // A constant stays one, since a later step may need that, as an exponent does.
  by_zero(quotient.minus(down), region, atoms).map(((part, is_down)) => {
    Piece { region: part, formula: if is_down { down } else { toward_zero } }
  })
}

// Divides a region by whether the value is zero.
fn by_zero(value: Linear, region: Region, atoms: Atoms) -> List<(Region, Bool)> {
  [Relation.equal, Relation.unequal].filter_map(relation => {
    (try region.restricted(value, relation.to_zero(), atoms), relation == :equal)
  })
}

fn divide(left: Linear, right: Linear, region: Region, edit atoms: Atoms) -> (Region, Linear)?
    fails Obstacle {
  if not right.is_flat() { fail Obstacle.divisor }
  safe = try region.where_nonzero(right.offset, edit atoms)
  reciprocal = atoms.reciprocal(right.offset)
  (safe, left.times(reciprocal, edit atoms))
}

fn power(
  base: Linear,
  exponent: Linear,
  take region: Region,
  edit atoms: Atoms,
) -> (Region, Linear)? fails Obstacle {
  if not exponent.is_flat() { fail Obstacle.power }
  constant = exponent.offset.as_constant() else fail Obstacle.free_exponent
  if constant == Fraction(1) { return (region, base) }
  if not base.is_flat() { fail Obstacle.power }

  count = as_exponent(constant)
  raised = Linear.flat(repeated_product(base.offset, count.abs(), edit atoms))
  if count < 0 {
    divide(Linear.constant(Fraction(1)), raised, region, edit atoms)
  } else {
    (region, raised)
  }
}

pub fn as_exponent(constant: Fraction) -> Int fails Obstacle {
  count = constant.numerator.to_int() else fail Obstacle.exponent
  if not (constant.is_whole() and -max_exponent <= count <= max_exponent) { fail Obstacle.exponent }
  count
}

fn repeated_product(base: Known, count: Int, edit atoms: Atoms) -> Known {
  if count == 0 { return Known.one() }
  half = repeated_product(base, count / 2, edit atoms)
  square = atoms.product(half, half)
  if count % 2 == 0 { square } else { atoms.product(square, base) }
}

pub fn rounded(value: Linear, rounding: Rounding, edit atoms: Atoms) -> Linear {
  claim every inputs: Inputs, x: Rational {
    if not value.is_flat() {
      result.value(inputs, x) == rational.whole(rounding.of(value.value(inputs, x)))
    }
  }

  if not value.is_flat() { return Linear.of_stairs(Stairs { rounding, of: value }) }
  constant = value.offset.as_constant()
    else return Linear.flat(atoms.known(:rounded(rounding, value.offset)))
  whole = constant.numerator.div_rounded(constant.denominator, rounding.mode)
    else panic("a denominator isn't zero")
  Linear.constant(Fraction.whole(whole))
}
