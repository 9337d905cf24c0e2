// The conditions under which one branch of a function is taken.
import ./algebra { Atoms, Factor, Known, Linear, Stairs, Term }
import ./fraction { Fraction }
import ./inputs { Inputs }
import ./literal { Literal, empty_text }
import ./numbers { NumberSet, Relation, Sign }
import ./rational { Rational, whole }
import ./rounding { Rounding }
import ./syntax { Conversion }

// The subject has no constant term and its first coefficient is 1. So `x > 2` and `7 - 3 * x > 0`
// have the same subject, and become one condition.
pub data Condition { subject: Linear, allowed: NumberSet }

// What a script can ask about another input, whether that's a number, text or None.
pub type Question =
  | is_number(Text)  // Infinity is one.
  | is_finite(Text)
  | is_infinity(Text, Sign)
  | converts(Text, Conversion)  // It's a finite number, or text that this reads as one.
  | is_true(Text)
  | matches(input: Text, Literal)
  | are_same(Text, Text)         // two inputs, in order of their names
  | equals(input: Text, Linear)  // A region only has this as a fact that isn't so.

// What a step needs its operands to be. Infinity can be put in order, but has no arithmetic.
pub type Need = number | finite

pub fn Need.question(self, input: Str) -> Question {
  if self == :finite { :is_finite(input) } else { :is_number(input) }
}

pub data Fact { question: Question, is_so: Bool }

// The conditions stay in the order in which they arose. The reverse function tests them in that
// order, so it knows that a divisor isn't zero before it divides.
//
// Conditions on different subjects may contradict each other unnoticed. Such a region costs the
// reverse function a test that's never true.
pub type Region {
  pub readonly conditions: List<Condition> = [],
  pub readonly facts: List<Fact> = [],
  numbers: List<Text> = [],  // The other inputs that are numbers all through the region.
  pub readonly finite: List<Text> = [],  // Those of them that can't be infinite.
}
  claim every fact in @facts { not (fact.is_so and fact.question is :equals(_, _)) }

pub spec fn Condition.holds(self, inputs: Inputs, x: Rational) -> Bool {
  @allowed.holds(@subject.value(inputs, x))
}

pub spec fn Question.answer(self, inputs: Inputs, x: Rational) -> Bool {
  match self {
    :is_number(input) => inputs.is_number(input)
    :is_finite(input) => inputs.is_finite(input)
    :is_infinity(input, sign) => inputs.infinity(input) == sign
    :converts(input, conversion) => inputs.converts(input, conversion)
    :is_true(input) => inputs.given(input).is_true()
    :matches(input, literal) => inputs.given(input) == :literal(literal)
    :are_same(first, second) => inputs.given(first) == inputs.given(second)
    :equals(input, value) => inputs.given(input) == :number(value.value(inputs, x))
  }
}

pub spec fn Fact.holds(self, inputs: Inputs, x: Rational) -> Bool {
  opaque
  @question.answer(inputs, x) == @is_so
}

pub spec fn all_met(conditions: [Condition], inputs: Inputs, x: Rational) -> Bool {
  opaque
  every condition in conditions { condition.holds(inputs, x) }
}

spec fn all_so(facts: [Fact], inputs: Inputs, x: Rational) -> Bool {
  every fact in facts { fact.holds(inputs, x) }
}

// Whether these inputs, with x for the unknown, pass the tests that the reverse function makes.
pub spec fn Region.passes(self, inputs: Inputs, x: Rational) -> Bool {
  all_met(@conditions, inputs, x) and all_so(@facts, inputs, x)
}

pub spec fn Region.has_its_numbers(self, inputs: Inputs) -> Bool {
  (every input in @numbers { inputs.is_number(input) })
    and every input in @finite { inputs.is_finite(input) }
}

// Whether they're in the region.
pub spec fn Region.holds(self, inputs: Inputs, x: Rational) -> Bool {
  @passes(inputs, x) and @has_its_numbers(inputs)
}

pub spec fn is_in(part: Region?, inputs: Inputs, x: Rational) -> Bool {
  part is some(region) and region.holds(inputs, x)
}

pub fn Region.everywhere() -> Region {
  claim every inputs: Inputs, x: Rational { result.holds(inputs, x) }

  Region {}
}

// Returns the other inputs that the region's formulas may have as infinity.
pub fn Region.unbounded(self) -> List<Text> { @numbers.filter(input => not @finite.has(input)) }

// Whether the other inputs pass the tests that don't involve the unknown.
pub spec fn Region.admits(self, inputs: Inputs) -> Bool {
  opaque
  (every condition in @conditions {
    if condition.subject.is_flat() { condition.holds(inputs, whole(0)) }
  })
    and every fact in @facts {
      if not fact.involves_unknown() { fact.holds(inputs, whole(0)) }
    }
}

fn Fact.involves_unknown(self) -> Bool { @question is :equals(_, value) and not value.is_flat() }

// Keeps the conditions and facts that are only about the other inputs.
pub fn Region.without_unknown(self) -> Region {
  claim every inputs: Inputs, x: Rational { result.passes(inputs, x) == @admits(inputs) } by {
    flat_tests_ignore_unknown(self, inputs, x)
  }

  claim every inputs: Inputs { result.has_its_numbers(inputs) == @has_its_numbers(inputs) }

  Region {
    conditions: @conditions.filter(condition => condition.subject.is_flat()),
    facts: @facts.filter(fact => not fact.involves_unknown()),
    numbers: @numbers,
    finite: @finite,
  }
}

proof fn flat_tests_ignore_unknown(region: Region, inputs: Inputs, x: Rational) {
  claim every condition in region.conditions {
    if condition.subject.is_flat() {
      condition.holds(inputs, x) == condition.holds(inputs, whole(0))
    }
  }

  claim every fact in region.facts {
    if not fact.involves_unknown() { fact.holds(inputs, x) == fact.holds(inputs, whole(0)) }
  }
}

// A formula in the unknown that has to differ from an input.
pub data Exclusion { input: Text, value: Linear }

pub spec fn Exclusion.holds(self, inputs: Inputs, x: Rational) -> Bool {
  inputs.given(@input) != :number(@value.value(inputs, x))
}

// All that a region asks of its unknown.
pub data Demands { conditions: List<Condition>, exclusions: List<Exclusion> }

pub spec fn Demands.are_met(self, inputs: Inputs, x: Rational) -> Bool {
  (every condition in @conditions { condition.holds(inputs, x) })
    and every exclusion in @exclusions { exclusion.holds(inputs, x) }
}

pub spec fn Demands.has_no_stairs(self) -> Bool {
  (every condition in @conditions { condition.subject.stairs is none })
    and every exclusion in @exclusions { exclusion.value.stairs is none }
}

// Returns what `without_unknown` leaves out.
pub fn Region.demands(self) -> Demands {
  claim every inputs: Inputs, x: Rational {
    @passes(inputs, x) == (@admits(inputs) and result.are_met(inputs, x))
  } by {
    flat_tests_ignore_unknown(self, inputs, x)
  }

  claim every inputs: Inputs {
    if @is_defined(inputs) { result.is_defined(inputs) }
  }

  claim @has_stairs() or result.has_no_stairs()

  Demands {
    conditions: @conditions.filter(condition => not condition.subject.is_flat()),
    exclusions: @facts.filter_map(fact => {
      :equals(input, value) = fact.question else return none
      if value.is_flat() { none } else { Exclusion { input, value } }
    }),
  }
}

// Whether a test of a rounded value has been left for the reverse function to undo.
pub fn Region.has_stairs(self) -> Bool {
  @conditions.any(condition => condition.subject.stairs is not none)
    or @facts.any(fact => fact.question is :equals(_, value) and value.stairs is not none)
}

// Whether none of the region's formulas divides by zero.
pub spec fn Region.is_defined(self, inputs: Inputs) -> Bool {
  (every condition in @conditions { condition.subject.is_defined(inputs) })
    and every fact in @facts {
      if fact.question is :equals(_, value) { value.is_defined(inputs) }
    }
}

pub spec fn Demands.is_defined(self, inputs: Inputs) -> Bool {
  (every condition in @conditions { condition.subject.is_defined(inputs) })
    and every exclusion in @exclusions { exclusion.value.is_defined(inputs) }
}

// Whether the question would be settled, or become a condition, if this input were a number.
fn Question.awaits(self, name: Str) -> Bool {
  match self {
    :converts(input, _) | :is_true(input) | :equals(input, _) => input == name
    :are_same(first, second) => first == name or second == name
    :is_number(_) | :is_finite(_) | :is_infinity(_, _) | :matches(_, _) => false
  }
}

// Returns the answer, if it's settled by this input being this text or None.
fn Question.answer_for(self, name: Str, literal: Literal) -> Bool? {
  claim every inputs: Inputs, x: Rational {
    if result is some(is_so) and inputs.given(name) == :literal(literal) {
      @answer(inputs, x) == is_so
    }
  }

  match self {
    :is_number(input) | :is_finite(input) | :is_infinity(input, _) | :equals(input, _)
      if input == name => false
    :converts(input, _) if input == name and not literal.is_true() => false
    :is_true(input) if input == name => literal.is_true()
    :matches(input, other) if input == name => other == literal
    else => none
  }
}

// Returns the answer, if it's settled by an input that's been found to be infinite, or some text or
// None.
fn Region.answer_to(self, question: Question) -> Bool? {
  claim every inputs: Inputs, x: Rational {
    if result is some(is_so) and @passes(inputs, x) { question.answer(inputs, x) == is_so }
  }

  for fact in @facts {
    if fact.is_so
        and fact.question is :matches(input, literal)
        and question.answer_for(input, literal) is some(is_so) {
      return is_so
    }

    if fact.is_so and fact.question is :is_infinity(input, _) and question == :is_finite(input) {
      return false
    }
  }

  none
}

// Whether the input plainly isn't this text or None.
fn Region.rules_out(self, input: Str, literal: Literal) -> Bool {
  claim every inputs: Inputs, x: Rational {
    if result and @holds(inputs, x) { inputs.given(input) != :literal(literal) }
  }

  @numbers.has(input)
    or @facts.any(fact => fact.question.answer_for(input, literal) == not fact.is_so)
}

// Returns the part of the region where the question has this answer, or none if there's plainly no
// such part.
pub fn Region.assuming(take self, question: Question, is_so: Bool, atoms: Atoms) -> Region? {
  claim every inputs: Inputs, x: Rational {
    if atoms.agree_with(inputs) {
      is_in(result, inputs, x) == (@holds(inputs, x) and question.answer(inputs, x) == is_so)
    }
  }

  if @answer_to(question) is some(answer) { return @only_if(answer == is_so) }

  to_zero = (if is_so { Relation.equal } else { Relation.unequal }).to_zero()
  match question {
    :is_number(input) if @numbers.has(input) => @only_if(is_so)
    :is_number(input) if is_so => (try @with_fact(question, true)).with_number(input, atoms)
    :is_finite(input) if @finite.has(input) => @only_if(is_so)
    :is_finite(input) if is_so => (try @with_fact(question, true)).with_finite(input, atoms)
    :is_infinity(input, _) if @finite.has(input) => @only_if(not is_so)
    :is_infinity(input, sign) if is_so => {
      number = try (try @with_fact(question, true)).with_number(input, atoms)
      side = if sign > 0 { Relation.above } else { Relation.below }
      number.restricted(atoms.input(input), side.to_zero(), atoms)
    }
    :converts(input, _) if @numbers.has(input) => @assuming(:is_finite(input), is_so, atoms)
    :is_true(input) if @numbers.has(input) =>
      @restricted(atoms.input(input), to_zero.complement(), atoms)
    :matches(input, literal) if @rules_out(input, literal) => @only_if(not is_so)
    :is_true(input) | :converts(input, _) | :matches(input, _) => {
      region = try @with_fact(question, is_so)
      if region.is_zero(input) { region.assuming(:is_number(input), true, atoms) } else { region }
    }
    :are_same(known, other) if @numbers.has(known) =>
      @assuming(:equals(other, atoms.input(known)), is_so, atoms)
    :are_same(other, known) if @numbers.has(known) =>
      @assuming(:equals(other, atoms.input(known)), is_so, atoms)
    :equals(input, value) if is_so or @numbers.has(input) => {
      number = atoms.input(input)
      prove every inputs: Inputs, x: Rational {
        (number.value(inputs, x).minus(value.value(inputs, x)).sign() == 0)
          == (number.value(inputs, x) == value.value(inputs, x))
      } by {
        rational.sign_of_difference(number.value(inputs, x), value.value(inputs, x))
      }

      narrowed = try @restricted(number.minus(value), to_zero, atoms)
      narrowed.assuming(:is_number(input), true, atoms)
    }
    else => @with_fact(question, is_so)
  }
}

fn Region.only_if(take self, is_possible: Bool) -> Region? {
  if is_possible { self } else { none }
}

// An input that's false is zero, unless it's empty text or None.
fn Region.is_zero(self, input: Str) -> Bool {
  claim every inputs: Inputs, x: Rational {
    if result and @holds(inputs, x) { inputs.is_number(input) }
  }

  @facts.has(Fact { question: :is_true(input), is_so: false })
    and @rules_out(input, :none_value)
    and @rules_out(input, empty_text)
}

fn Region.with_fact(take self, question: Question, is_so: Bool) -> Region? {
  proved require not (is_so and question is :equals(_, _))
  claim every inputs: Inputs, x: Rational {
    is_in(result, inputs, x) == (@holds(inputs, x) and question.answer(inputs, x) == is_so)
  }

  if @facts.has(Fact { question, is_so: not is_so }) { return none }
  @facts.push_unique(Fact { question, is_so })
  self
}

// Turns what's known of the input into conditions, now that it's a number.
fn Region.with_number(take self, input: Str, atoms: Atoms) -> Region? {
  claim every inputs: Inputs, x: Rational {
    if atoms.agree_with(inputs) {
      is_in(result, inputs, x) == (@holds(inputs, x) and inputs.is_number(input))
    }
  }

  spec before = self
  waiting = @facts.filter(fact => fact.question.awaits(input))
  @facts.retain(fact => not fact.question.awaits(input))
  @numbers.push_unique(input)

  var region = self
  for at, fact in waiting {
    invariant every inputs: Inputs, x: Rational {
      if atoms.agree_with(inputs) {
        (region.holds(inputs, x) and all_so(waiting[at..], inputs, x))
          == (before.holds(inputs, x) and inputs.is_number(input))
      }
    }

    region = try region.assuming(fact.question, fact.is_so, atoms)
  }

  region
}

fn Region.with_finite(take self, input: Str, atoms: Atoms) -> Region? {
  claim every inputs: Inputs, x: Rational {
    if atoms.agree_with(inputs) {
      is_in(result, inputs, x) == (@holds(inputs, x) and inputs.is_finite(input))
    }
  }

  @finite.push_unique(input)
  @with_number(input, atoms)
}

// Returns the part of the region that gets past a step which needs this of the input. The caller
// has to see that the rest of the region raises the type error. The reverse function then needn't
// test for a number again, unless facts have become conditions, which only stand for them if it is
// one.
pub fn Region.after_step(take self, input: Str, need: Need, atoms: Atoms) -> Region? {
  claim every inputs: Inputs, x: Rational {
    if atoms.agree_with(inputs) {
      is_in(result, inputs, x) == (@holds(inputs, x) and need.question(input).answer(inputs, x))
    }
  }

  question = need.question(input)
  if @answer_to(question) == false { return none }
  if @facts.any(fact => fact.question.awaits(input)) { return @assuming(question, true, atoms) }

  @numbers.push_unique(input)
  if need == :finite { @finite.push_unique(input) }
  self
}

// Whether these inputs plainly can't all be finite numbers, as where `a != 0 and not a`, or where
// `a == math.inf`.
pub fn Region.rules_out_finite(self, names: [Text], atoms: Atoms) -> Bool {
  claim every inputs: Inputs, x: Rational {
    if result and atoms.agree_with(inputs) and @holds(inputs, x) {
      any name in names { not inputs.is_finite(name) }
    }
  }

  var region = copy self
  for name in names {
    invariant every inputs: Inputs, x: Rational {
      if atoms.agree_with(inputs)
          and @holds(inputs, x)
          and every each in names { inputs.is_finite(each) } {
        region.holds(inputs, x)
      }
    }

    region = region.assuming(:is_finite(name), true, atoms) else return true
  }

  false
}

// Whether the input may be the infinity of this sign. The unknown is finite, so no cap is infinite
// where `x > cap`, or where `x > limit > cap`.
pub fn Region.allows_infinity(self, input: Str, sign: Sign, atoms: Atoms) -> Bool {
  var region = copy self, needed: List<(Text, Sign)> = [(input, sign)], done = 0
  while done < needed.size {
    (name, side) = copy needed[done]
    done += 1
    region = region.assuming(:is_infinity(name, side), true, atoms) else return false
    for condition in region.conditions {
      pull = side * condition.slant(name, atoms)
      if pull == 0 or condition.allowed.is_endless(pull) { continue }

      // A condition compares two values, so the other has to be as infinite.
      rival = region.unbounded()
          .first_where(each => each != name and condition.slant(each, atoms) != 0)
        else return false
      needed.push_unique((rival, if pull * condition.slant(rival, atoms) > 0 { -1 } else { 1 }))
    }
  }

  true
}

// Returns the sign of the input's own term in the subject, or 0 if it has none.
fn Condition.slant(self, input: Str, atoms: Atoms) -> Int {
  factors = atoms.input(input).offset.terms[0].factors
  @subject.offset.terms.first_where(term => term.factors == factors)?.coefficient.sign() else 0
}

// Returns the two regions as one, if they differ only in the answer to one question.
pub fn Region.joined(self, other: Region) -> Region? {
  claim every inputs: Inputs, x: Rational {
    if result is some(both) {
      both.passes(inputs, x) == (@passes(inputs, x) or other.passes(inputs, x))
    }
  }

  claim every inputs: Inputs, x: Rational {
    if result is some(both) and (@holds(inputs, x) or other.holds(inputs, x)) {
      both.holds(inputs, x)
    }
  }

  if @facts.size != other.facts.size or @conditions != other.conditions { return none }
  [odd] = @facts.filter(fact => not other.facts.has(fact)) else return none
  opposite = Fact { ..odd, is_so: not odd.is_so }
  if other.facts.filter(fact => not @facts.has(fact)) != [opposite] { return none }
  Region {
    conditions: @conditions,
    facts: @facts.filter(fact => other.facts.has(fact)),
    numbers: @numbers.filter(input => other.numbers.has(input)),
    finite: @finite.filter(input => other.finite.has(input)),
  }
}

// subject * scale + shift
data Parts { subject: Linear, scale: Fraction, shift: Fraction }

// Returns none for a constant.
fn take_apart(value: Linear) -> Parts? {
  claim every inputs: Inputs, x: Rational {
    value.value(inputs, x)
      == if result is some(parts) {
        parts.subject.value(inputs, x).times(parts.scale.value()).plus(parts.shift.value())
      } else {
        value.offset.constant_part().value()
      }
  }

  shift = value.offset.constant_part()
  varying = value.minus(Linear.constant(shift))
  prove every inputs: Inputs, x: Rational {
    varying.value(inputs, x).plus(shift.value()) == value.value(inputs, x)
  } by {
    rational.minus_undoes_plus(value.value(inputs, x), shift.value())
  }

  lead = try (varying.slope.terms.first() else varying.offset.terms.first())
  subject = varying.scaled(lead.coefficient.reciprocal())
  prove every inputs: Inputs, x: Rational {
    subject.value(inputs, x).times(lead.coefficient.value()) == varying.value(inputs, x)
  } by {
    rational.division_undoes_times(varying.value(inputs, x), lead.coefficient.value())
  }

  Parts { subject, scale: lead.coefficient, shift }
}

// Returns the part of the region where the value is one of those allowed, or none if there's
// plainly no such part.
pub fn Region.restricted(self, value: Linear, allowed: NumberSet, atoms: Atoms) -> Region? {
  claim every inputs: Inputs, x: Rational {
    if atoms.agree_with(inputs) {
      is_in(result, inputs, x) == (@holds(inputs, x) and allowed.holds(value.value(inputs, x)))
    }
  }

  if allowed.is_everything() { return copy self }
  parts = take_apart(value) else {
    return if allowed.has(value.offset.constant_part()) { copy self } else { none }
  }

  condition = Condition {
    subject: parts.subject,
    allowed: allowed.before(parts.scale, parts.shift),
  }

  if condition.unrounded() is some(inner) {
    return @restricted(inner.subject, inner.allowed, atoms)
  }

  if @without_factor(condition, atoms) is some(simpler) {
    return @restricted(simpler.subject, simpler.allowed, atoms)
  }

  (try @with_condition(condition)).with_consequences(condition, atoms)
}

// Turns `floor(x) > 2` into `x >= 3`, so that it's joined to the conditions on x, and a region that
// lies between two steps is plainly empty.
fn Condition.unrounded(self) -> Condition? {
  claim every inputs: Inputs, x: Rational {
    if result is some(inner) { inner.holds(inputs, x) == @holds(inputs, x) }
  }

  stairs = try @subject.as_stairs()
  if stairs.sources.is_empty() {
    return Condition { subject: stairs.of, allowed: stairs.rounding.before(@allowed) }
  }

  // Only the call says how this is rounded. But it's whole, so `n > 2` can still become `n >= 3`.
  allowed = Rounding.floor.before(@allowed)
  prove every inputs: Inputs, x: Rational {
    allowed.holds(@subject.value(inputs, x)) == @holds(inputs, x)
  } by {
    step = stairs.rounding_on(inputs).of(stairs.of.value(inputs, x))
    rounding.stays_beside(:floor, whole(step), step)
  }

  if allowed == @allowed { none } else { Condition { subject: @subject, allowed } }
}

// Adds the condition, or joins it to an earlier one on the same subject.
fn Region.with_condition(self, condition: Condition) -> Region? {
  claim every inputs: Inputs, x: Rational {
    is_in(result, inputs, x) == (@holds(inputs, x) and condition.holds(inputs, x))
  }

  narrowed = @allowed_for(condition.subject).intersection(condition.allowed)
  if narrowed.is_empty() { return none }

  var conditions = copy @conditions
  if conditions.find_where(each => each.subject == condition.subject) is some(earlier) {
    conditions[earlier].allowed = narrowed
  } else {
    conditions.push(condition)
  }

  Region { conditions, facts: copy @facts, numbers: copy @numbers, finite: copy @finite }
}

// Two conditions with the same slope also limit the other inputs: `x > 10 * days` and
// `x < 20 * days` need days above zero. Without this, tiers that grow with another input would
// give a branch for nearly every combination of them.
fn Region.with_consequences(take self, added: Condition, atoms: Atoms) -> Region? {
  proved require every inputs: Inputs, x: Rational {
    if @holds(inputs, x) { added.holds(inputs, x) }
  }

  claim every inputs: Inputs, x: Rational {
    if atoms.agree_with(inputs) { is_in(result, inputs, x) == @holds(inputs, x) }
  }

  if added.subject.is_flat() { return self }

  var region = self
  for other in @conditions {
    invariant every inputs: Inputs, x: Rational {
      if atoms.agree_with(inputs) { region.holds(inputs, x) == @holds(inputs, x) }
    }

    implied = added.consequence(other) else continue
    prove every inputs: Inputs, x: Rational {
      if @holds(inputs, x) { implied.holds(inputs, x) }
    }

    narrowed = try region.restricted(implied.subject, implied.allowed, atoms)

    // It follows from the others, so it's only kept if it's short enough to be worth reading.
    if implied.subject.offset.terms.size == 1 { region = narrowed }
  }

  region
}

// Returns what two conditions with the same slope ask of the other inputs, if that's anything.
fn Condition.consequence(self, other: Condition) -> Condition? {
  claim every inputs: Inputs, x: Rational {
    if result is some(implied) and @holds(inputs, x) and other.holds(inputs, x) {
      implied.holds(inputs, x)
    }
  }

  if other.subject.is_flat() or not @subject.mixes_with(other.subject) { return none }
  [range] = @allowed.ranges else return none
  difference = @subject.minus(other.subject)
  if not difference.is_flat() or difference.offset.is_zero() { return none }
  opposite = other.allowed.scaled(Fraction(-1))
  [negated] = opposite.ranges else return none
  prove every inputs: Inputs, x: Rational {
    if other.holds(inputs, x) { opposite.holds(other.subject.value(inputs, x).negated()) }
  }

  allowed = range.sums(negated)
  if allowed.is_everything() { none } else { Condition { subject: difference, allowed } }
}

fn Region.allowed_for(self, subject: Linear) -> NumberSet {
  claim every inputs: Inputs, x: Rational {
    if @passes(inputs, x) { result.holds(subject.value(inputs, x)) }
  }

  condition =
    @conditions.first_where(each => each.subject == subject) else return NumberSet.everything()
  condition.allowed
}

// Returns a set that has every number that the value takes in the region, and perhaps more.
pub fn Region.bounds(self, value: Linear) -> NumberSet {
  claim every inputs: Inputs, x: Rational {
    if @passes(inputs, x) { result.holds(value.value(inputs, x)) }
  }

  parts = take_apart(value) else return NumberSet.only(value.offset.constant_part())
  var allowed = @allowed_for(parts.subject)
  if parts.subject.as_stairs() is some(stairs) {
    allowed = allowed.intersection(steps_from(stairs, @bounds(stairs.of)))
  }

  allowed.scaled(parts.scale).shifted(parts.shift)
}

// Returns a set that has each step that these numbers are rounded to, on any call.
fn steps_from(stairs: Stairs, given: NumberSet) -> NumberSet {
  claim every inputs: Inputs, x: Rational {
    if given.holds(x) { result.holds(whole(stairs.rounding_on(inputs).of(x))) }
  }

  steps = stairs.rounding.after(given)
  if stairs.sources.is_empty() { return steps }
  NumberSet.of(steps.ranges + Rounding.truncate.after(given).ranges)
}

fn Region.is_sure(self, atom: Size, relation: Relation, atoms: Atoms) -> Bool {
  claim every inputs: Inputs, x: Rational {
    if result and atoms.agree_with(inputs) and @passes(inputs, x) {
      relation.has_sign(inputs.value_of(atom).sign())
    }
  }

  @bounds(Linear.flat(atoms.content(atom))).without(relation.to_zero()).is_empty()
}

// Returns 1 or -1, if the factor plainly has that sign all through the region.
fn Region.factor_sign(self, factor: Factor, atoms: Atoms) -> Int? {
  claim if result is some(sign) { sign == 1 or sign == -1 }
  claim every inputs: Inputs, x: Rational {
    if result is some(sign) and atoms.agree_with(inputs) and @passes(inputs, x) {
      factor.value(inputs).sign() == sign
    }
  }

  if factor.power % 2 == 0 {
    return if @is_sure(factor.atom, :unequal, atoms) { 1 } else { none }
  }

  if @is_sure(factor.atom, :above, atoms) { return 1 }
  if @is_sure(factor.atom, :below, atoms) { -1 } else { none }
}

// Returns 1 or -1, if the term plainly has that sign all through the region.
pub fn Region.sign(self, term: Term, atoms: Atoms) -> Int? {
  claim if result is some(sign) { (sign == 0) == (term.coefficient.value().sign() == 0) }
  claim every inputs: Inputs, x: Rational {
    if result is some(sign) and atoms.agree_with(inputs) and @passes(inputs, x) {
      term.value(inputs).sign() == sign
    }
  }

  var sign = 1
  for at, factor in term.factors {
    invariant every inputs: Inputs, x: Rational {
      if atoms.agree_with(inputs) and @passes(inputs, x) {
        algebra.product_of(term.factors[..at], inputs).sign() == sign
      }
    }

    if try @factor_sign(factor, atoms) < 0 { sign = -sign }
  }

  sign * term.coefficient.sign()
}

// If a condition is only about the sign of a product, removes one factor that can't change the
// outcome. Where load is above zero, `x / load >= 0` becomes `x >= 0`.
fn Region.without_factor(self, condition: Condition, atoms: Atoms) -> Condition? {
  claim every inputs: Inputs, x: Rational {
    if result is some(simpler) and atoms.agree_with(inputs) and @passes(inputs, x) {
      simpler.holds(inputs, x) == condition.holds(inputs, x)
    }
  }

  Condition { subject, allowed } = condition
  [term] = (subject.slope.terms + subject.offset.terms) else return none
  if term.factors.is_empty() or not allowed.goes_by_sign() { return none }

  ignores_sign = allowed.has(Fraction(1)) == allowed.has(Fraction(-1))
  for at, factor in term.factors {
    is_ignored = ignores_sign and @is_sure(factor.atom, :unequal, atoms)
    sign = (if is_ignored { 1 } else { @factor_sign(factor, atoms) }) else continue
    smaller = without_factor_at(subject, term, at).scaled(Fraction(sign))
    prove every inputs: Inputs, x: Rational {
      if atoms.agree_with(inputs) and @passes(inputs, x) {
        subject.value(inputs, x).sign() == smaller.value(inputs, x).sign()
          or (ignores_sign and subject.value(inputs, x).sign() == -smaller.value(inputs, x).sign())
      }
    }

    return Condition { subject: smaller, allowed }
  }

  none
}

fn without_factor_at(subject: Linear, term: Term, at: Size) -> Linear {
  proved require subject.slope.terms + subject.offset.terms == [term] and at < term.factors.size
  claim every inputs: Inputs, x: Rational {
    subject.value(inputs, x) == result.value(inputs, x).times(term.factors[at].value(inputs))
  } by {
    algebra.one_term(subject.slope.terms, inputs)
    algebra.without_factor(term.factors, at, inputs)
    others = algebra.product_of(term.factors.without(at), inputs)
    rational.times_associates(term.coefficient.value(), others, term.factors[at].value(inputs))
    rational.times_associates(
      algebra.climbed(subject.stairs, inputs, x),
      term.coefficient.value().times(others),
      term.factors[at].value(inputs),
    )
  }

  var rest = copy term
  _ = rest.factors.remove(at)
  prove rest.factors == term.factors.without(at)
  if subject.is_flat() {
    Linear.flat(Known.of_term(rest))
  } else {
    subject.with_parts(Known.of_term(rest), Known.zero())
  }
}

// Returns the part of the region where it's safe to divide by this.
pub fn Region.where_nonzero(self, divisor: Known, edit atoms: Atoms) -> Region? {
  claim every inputs: Inputs {
    if atoms.agree_with(inputs) { (old atoms).agree_with(inputs) }
  }

  claim every inputs: Inputs, x: Rational {
    if atoms.agree_with(inputs) {
      is_in(result, inputs, x) == (@holds(inputs, x) and divisor.value(inputs).sign() != 0)
    }
  }

  if divisor.is_zero() { return none }

  factors = atoms.as_term(divisor).factors
  prove every inputs: Inputs {
    if atoms.agree_with(inputs) {
      (divisor.value(inputs).sign() != 0) == algebra.none_is_zero(factors, inputs)
    }
  } by {
    algebra.zero_product(factors, inputs)
  }

  var region = self
  for at, factor in factors {
    invariant every inputs: Inputs, x: Rational {
      if atoms.agree_with(inputs) {
        region.holds(inputs, x)
          == (@holds(inputs, x) and algebra.none_is_zero(factors[..at], inputs))
      }
    }

    region = try region.restricted(
      Linear.flat(atoms.content(factor.atom)),
      Relation.unequal.to_zero(),
      atoms,
    )
  }

  region
}
