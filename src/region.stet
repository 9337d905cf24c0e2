// The conditions under which one branch of a function is taken.
import ./algebra { Atoms, Factor, Known, Linear, Term }
import ./fraction { Fraction }
import ./numbers { NumberSet, Relation }

// The subject has no constant term and its first coefficient is 1. So `x > 2` and `7 - 3 * x > 0`
// have the same subject, and become one condition.
pub data Condition { subject: Linear, allowed: NumberSet }

// What a script can ask about another input, whether that's a number, text or None.
pub type Question = matches(input: Text, literal: Text)

pub data Fact { question: Question, is_so: Bool }

// The conditions stay in the order in which they arose. The reverse function tests them in that
// order, so it knows that a divisor isn't zero before it divides.
//
// Conditions on different subjects may contradict each other unnoticed. Such a region costs the
// reverse function a test that's never true.
pub type Region { pub readonly conditions: List<Condition>, pub readonly facts: List<Fact> }

pub fn Region.everywhere() -> Region { Region { conditions: [], facts: [] } }

// Keeps the conditions that are only about the other inputs.
pub fn Region.without_unknown(self) -> Region {
  Region { ..self, conditions: @conditions.filter(condition => condition.subject.is_flat()) }
}

pub fn Region.conditions_on_unknown(self) -> List<Condition> {
  @conditions.filter(condition => not condition.subject.is_flat())
}

// Returns the text or None that an input is all through the region, if it's been found to be one.
fn Region.literal_of(self, name: Str) -> Text? {
  for fact in @facts {
    :matches(input, literal) = fact.question
    if fact.is_so and input == name { return literal }
  }

  none
}

// Returns the part of the region where the question has this answer, or none if there's plainly no
// such part.
pub fn Region.assuming(take self, question: Question, is_so: Bool) -> Region? {
  :matches(input, literal) = question
  if @literal_of(input) is some(settled) {
    return if (literal == settled) == is_so { self } else { none }
  }

  if @facts.has(Fact { question, is_so: not is_so }) { return none }
  @facts.push_unique(Fact { question, is_so })
  self
}

// subject * scale + shift
data Parts { subject: Linear, scale: Fraction, shift: Fraction }

// Returns none for a constant.
fn take_apart(value: Linear) -> Parts? {
  shift = value.offset.constant_part()
  varying = value.minus(Linear.constant(shift))
  lead = try (varying.slope.terms.first() else varying.offset.terms.first())
  Parts { subject: varying.scaled(lead.coefficient.reciprocal()), scale: lead.coefficient, shift }
}

// Returns the part of the region where the value is one of those allowed, or none if there's
// plainly no such part.
pub fn Region.restricted(self, value: Linear, allowed: NumberSet, atoms: Atoms) -> Region? {
  parts = take_apart(value) else {
    return if allowed.has(value.offset.constant_part()) { copy self } else { none }
  }

  condition = Condition {
    subject: parts.subject,
    allowed: allowed.before(parts.scale, parts.shift),
  }

  if @without_factor(condition, atoms) is some(simpler) {
    return @restricted(simpler.subject, simpler.allowed, atoms)
  }

  narrowed = @allowed_for(condition.subject).intersection(condition.allowed)
  if narrowed.is_empty() { return none }

  var conditions = copy @conditions
  if edit conditions.first_where(each => each.subject == condition.subject) is some(earlier) {
    earlier.allowed = narrowed
  } else {
    conditions.push(condition)
  }

  Region { conditions, facts: copy @facts }.with_consequences(condition, atoms)
}

// Two conditions with the same slope also limit the other inputs: `x > 10 * days` and
// `x < 20 * days` need days above zero. Without this, tiers that grow with another input would
// give a branch for nearly every combination of them.
fn Region.with_consequences(take self, added: Condition, atoms: Atoms) -> Region? {
  if added.subject.is_flat() { return self }
  [range] = added.allowed.ranges else return self

  var region = self
  for other in @conditions_on_unknown() {
    difference = added.subject.minus(other.subject)
    if not difference.is_flat() or difference.offset.is_zero() { continue }
    [negated] = other.allowed.scaled(Fraction(-1)).ranges else continue
    implied = range.sums(negated)
    if implied == NumberSet.everything() { continue }
    narrowed = try region.restricted(difference, implied, atoms)

    // It follows from the others, so it's only kept if it's short enough to be worth reading.
    if difference.offset.terms.size == 1 { region = narrowed }
  }

  region
}

fn Region.allowed_for(self, subject: Linear) -> NumberSet {
  condition =
    @conditions.first_where(each => each.subject == subject) else return NumberSet.everything()
  condition.allowed
}

// Returns a set that has every number that the value takes in the region, and perhaps more.
pub fn Region.bounds(self, value: Linear) -> NumberSet {
  parts =
    take_apart(value) else return Relation.equal.to_zero().shifted(value.offset.constant_part())
  @allowed_for(parts.subject).scaled(parts.scale).shifted(parts.shift)
}

fn Region.is_sure(self, atom: Size, relation: Relation, atoms: Atoms) -> Bool {
  @bounds(Linear.flat(atoms.content(atom))).without(relation.to_zero()).is_empty()
}

// Returns 1 or -1, if the factor plainly has that sign all through the region.
fn Region.factor_sign(self, factor: Factor, atoms: Atoms) -> Int? {
  if factor.power % 2 == 0 {
    return if @is_sure(factor.atom, :unequal, atoms) { 1 } else { none }
  }

  if @is_sure(factor.atom, :above, atoms) { return 1 }
  if @is_sure(factor.atom, :below, atoms) { -1 } else { none }
}

// Returns 1 or -1, if the term plainly has that sign all through the region.
pub fn Region.sign(self, term: Term, atoms: Atoms) -> Int? {
  var sign = term.coefficient.sign()
  for factor in term.factors { sign *= try @factor_sign(factor, atoms) }
  sign
}

// If a condition is only about the sign of a product, removes one factor that can't change the
// outcome. Where load is above zero, `x / load >= 0` becomes `x >= 0`.
fn Region.without_factor(self, condition: Condition, atoms: Atoms) -> Condition? {
  Condition { subject, allowed } = condition
  [term] = (subject.slope.terms + subject.offset.terms) else return none
  if term.factors.is_empty() or allowed.scaled(Fraction(2)) != allowed { return none }

  ignores_sign = allowed.scaled(Fraction(-1)) == allowed
  for factor in term.factors {
    is_ignored = ignores_sign and @is_sure(factor.atom, :unequal, atoms)
    sign = (if is_ignored { 1 } else { @factor_sign(factor, atoms) }) else continue
    rest = Known.of_terms([
      Term { coefficient: Fraction(sign), factors: term.factors.filter(each => each != factor) },
    ])
    smaller = if subject.is_flat() {
      Linear.flat(rest)
    } else {
      Linear { slope: rest, offset: Known.zero() }
    }

    return Condition { subject: smaller, allowed }
  }

  none
}

// Returns the part of the region where it's safe to divide by this.
pub fn Region.where_nonzero(self, divisor: Known, edit atoms: Atoms) -> Region? {
  if divisor.is_zero() { return none }

  var region = self
  for factor in atoms.as_term(divisor).factors {
    region = try region.restricted(
      Linear.flat(atoms.content(factor.atom)),
      Relation.unequal.to_zero(),
      atoms,
    )
  }

  region
}
