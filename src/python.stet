// Writes formulas and conditions as Python, for the body of one function.
//
// Python divides two ints as floats. So every name that's used in arithmetic holds a Fraction, and
// a constant that isn't whole is written as one. Another input may be text or None, so what the
// caller gave is kept under a second name.
//
// An input that's compared may be infinite. Its name then holds a number beyond all others, which
// the cases that have done arithmetic on it have to rule out.
import big { Integer }
import ./algebra { Atoms, Factor, Known, Linear, Term }
import ./fraction { Fraction }
import ./kind { Sources }
import ./numbers { Bound, Range, Sign }
import ./region { Condition, Exclusion, Fact, Region }
import ./reverse { End, Limit, Span }
import ./syntax { Conversion }

// The names that a function's body uses, which an input mustn't hide.
const reserved: List<Text> = [
  "Fraction", "Range", "_Flat", "_Sloped", "_Stepped", "_answers_in", "_any_decimal", "_cases",
  "_check_inputs", "_common", "_converts", "_differing", "_exact", "_extended", "_is_finite",
  "_is_number", "_is_range", "_not_a_number", "_number", "_quotient", "_same", "_solve", "_tidy",
  "_unreachable", "_unreachable_by_steps", "_unrounded", "math", "round",
]

// Gives out names, and remembers which atoms have been written, so that they can be prepared.
pub type Namespace {
  atoms: Atoms,
  pub readonly target: Text = "",
  taken: Set<Text>,
  inputs: Map<Text, Text> = Map(),
  unbounded: Set<Text>,  // The inputs that some formula may have as infinity.
  given_names: Map<Text, Text> = Map(),
  conversions: Set<(Text, Conversion)> = Set(),  // Those that have been tested for.
  named_atoms: Map<Size, Text> = Map(),
}

pub fn Namespace.new(take atoms: Atoms, inputs: [Text], unbounded: [Text] = []) -> Namespace {
  var names = Namespace { atoms, taken: Set.of(reserved + inputs), unbounded: Set.of(unbounded) }
  for input in inputs {
    names.inputs[input] = if reserved.has(input) { names.fresh(input) } else { input }
  }

  names.target = names.fresh("target")
  names
}

pub fn Namespace.fresh(edit self, wish: Str) -> Text {
  var name: Text = wish
  while @taken.has(name) { name.add("_") }
  @taken.add(name)
  name
}

pub fn Namespace.input(self, name: Str) -> Text { @inputs[name] }

// Returns the name of the input as the caller gave it.
pub fn Namespace.given(edit self, input: Str) -> Text {
  if @given_names.get(input) is some(name) { return name }
  name = @fresh("given_{input}")
  @given_names[input] = name
  name
}

// Returns the statements that give a value to each name that's been written so far.
pub fn Namespace.preparation(edit self) -> List<Text> {
  var lines = List<Text>()

  // A definition only names earlier atoms, which this loop has yet to reach.
  for atom in reverse 0..@atoms.all.size {
    name = @named_atoms.get(atom) else continue
    value = match copy @atoms.all[atom] {
      :input(input) => {
        tested = @conversions.filter_map(((each, conversion)) => {
          if each == input { ", '{conversion.python}'" } else { none }
        })

        reader = if @unbounded.has(input) { "_extended" } else { "_number" }
        "{reader}({name}{tested.join("")})"
      }
      :rounded(rounding, value) =>
        @unless_undefined("Fraction({rounding.python}({@known(value)}))", [value])
      :quotient(ratio, sources) => @unless_undefined(
        "_quotient({@known(ratio)}, {@decimal_test(sources)})",
        [ratio] + sources.gaps().map(gap => gap.offset),
      )
      :sum(sum) => @unless_undefined(@known(sum), [sum])
    }

    lines.push("{name} = {value}")
  }

  @given_names.map((input, name) => "{name} = {@input(input)}") + lines.reversed()
}

fn Namespace.decimal_test(edit self, sources: Sources) -> Text {
  var tests = sources.ties.map(tie => {
    "({@decimal_test(tie.if_tied)} if {@linear(tie.gap)} == 0 else {@decimal_test(tie.otherwise)})"
  })

  given = sources.inputs.map(input => @given(input))
  if not given.is_empty() { tests.insert(0, "_any_decimal({given.join(", ")})") }
  if tests.is_empty() { "False" } else { tests.join(" or ") }
}

// A definition comes before the conditions, so it may divide by zero. No case that applies then
// reads it, but it mustn't raise an error.
fn Namespace.unless_undefined(edit self, value: Str, parts: [Known]) -> Text {
  factors = parts.flat_map(part => factors_in(part))
  divisors = Set.of(factors.filter(factor => factor.power < 0).map(factor => factor.atom))
  if divisors.is_empty() { return value }
  "{value} if {divisors.map(atom => "{@atom(atom)} != 0").join(" and ")} else Fraction(0)"
}

fn factors_in(known: Known) -> List<Factor> { known.terms.flat_map(term => term.factors) }

// A sum that divides isn't simple, since a definition that it's written out in wouldn't guard it.
fn Namespace.is_simple(self, sum: Known) -> Bool {
  factors_in(sum).all(factor => factor.power > 0 and @atoms.all[factor.atom] is :input(_))
}

// A simple sum is written out. One that has other sums in it gets a name, or else the text could
// double at each level.
fn Namespace.atom(edit self, atom: Size) -> Text {
  if @named_atoms.get(atom) is some(name) { return name }
  name = match @atoms.all[atom] {
    :input(input) => @input(input)
    :sum(sum) if @is_simple(sum) => return "({@known(sum)})"
    :sum(_) | :rounded(_, _) | :quotient(_, _) => @fresh("part_{atom}")
  }

  @named_atoms[atom] = name
  name
}

// Python refuses a decimal literal of more than 4,300 digits.
fn integer(value: Integer) -> Text {
  if value.magnitude.bit_length() <= 14_000 { return "{value}" }
  "{if value.negative { "-" } else { "" }}0x{value.magnitude.to_radix(16)}"
}

pub fn constant(value: Fraction) -> Text {
  if value.is_whole() { return integer(value.numerator) }
  "Fraction({integer(value.numerator)}, {integer(value.denominator)})"
}

pub fn decimal(value: Fraction) -> Text {
  if value.is_whole() { return "Decimal({integer(value.numerator)})" }
  "_DecimalDefault({integer(value.numerator)}, {integer(value.denominator)})"
}

pub fn infinity(sign: Sign) -> Text {
  if sign > 0 { "math.inf" } else { "-math.inf" }
}

data Addend { is_negative: Bool, text: Text }

// `extra` has any factors that aren't atoms.
fn Namespace.addend(edit self, term: Term, take extra: List<Text> = []) -> Addend {
  is_negative = term.coefficient.sign() < 0
  size = if is_negative { term.coefficient.negated() } else { term.coefficient }
  var above = extra, below = List<Text>()
  for Factor { atom, power } in term.factors {
    text = if power.abs() == 1 { @atom(atom) } else { "{@atom(atom)} ** {power.abs()}" }
    if power > 0 { above.push(text) } else { below.push(text) }
  }

  if above.is_empty() and below.is_empty() { return Addend { is_negative, text: constant(size) } }
  if above.is_empty() or size.numerator != Integer.from_int(1) {
    above.insert(0, integer(size.numerator))
  }

  if not size.is_whole() { below.insert(0, integer(size.denominator)) }
  divisor = match below {
    [] => ""
    [only] => " / {only}"
    else => " / ({below.join(" * ")})"
  }

  Addend { is_negative, text: above.join(" * ") + divisor }
}

fn sum_of(addends: [Addend]) -> Text {
  var text = ""
  for addend in addends.sorted_by(each => each.is_negative) {
    if not text.is_empty() {
      text.add(if addend.is_negative { " - " } else { " + " })
    } else if addend.is_negative {
      text.add("-")
    }

    text.add(addend.text)
  }

  if text.is_empty() { "0" } else { text }
}

// The unknown is written as the target.
pub fn Namespace.linear(edit self, formula: Linear) -> Text {
  require formula.stairs is none

  target = @target
  sloped = formula.slope.terms.map(term => @addend(term, [target]))
  sum_of(
    sloped
      + formula.offset.terms.sorted_by(term => term.factors.is_empty()).map(term => @addend(term))
  )
}

pub fn Namespace.known(edit self, known: Known) -> Text { @linear(Linear.flat(known)) }

// Returns the tests that a target and the other inputs have to pass, in order. A fact with a
// formula comes last, since the conditions guard its divisions.
pub fn Namespace.tests(edit self, region: Region) -> List<Text> {
  var facts = region.facts.filter(fact => fact.question is not :equals(_, _))
  for input in region.finite {
    if @unbounded.has(input) {
      facts.push_unique(Fact { question: :is_finite(input), is_so: true })
    }
  }

  facts.map(fact => @fact(fact))
    + region.conditions.map(condition => @condition(condition))
    + region.facts.filter(fact => fact.question is :equals(_, _)).map(fact => @fact(fact))
}

fn Namespace.fact(edit self, fact: Fact) -> Text {
  test = match fact.question {
    :is_number(input) => "_is_number({@given(input)})"
    :is_finite(input) => "_is_finite({@given(input)})"
    :is_infinity(input, sign) => "_same({@given(input)}, {infinity(sign)})"
    :converts(input, conversion) => {
      @conversions.add((input, conversion))
      "_converts({@given(input)}, '{conversion.python}')"
    }
    :is_true(input) => @given(input)
    :matches(input, literal) =>
      return "{@given(input)} {if fact.is_so { "==" } else { "!=" }} {literal.python()}"
    :are_same(first, second) => "_same({@given(first)}, {@given(second)})"
    :equals(input, value) => "_same({@given(input)}, {@linear(value)})"
  }

  if fact.is_so { test } else { "not {test}" }
}

fn Namespace.condition(edit self, condition: Condition) -> Text {
  Condition { subject, allowed } = condition

  // `target <= cap` reads better than `target - cap <= 0`.
  moved = if subject.is_flat() { Known.zero() } else { subject.offset.negated() }
  left = @linear(subject.plus(Linear.flat(moved)))
  if allowed.complement().ranges is [range] and range.only_number() is some(number) {
    return "{left} != {@known(moved.plus(Known.constant(number)))}"
  }

  options = allowed.ranges.map(range => @within(left, range, moved))
  if options is [only] { only } else { "({options.join(" or ")})" }
}

fn Namespace.within(edit self, left: Str, range: Range, moved: Known) -> Text {
  low = range.low.map(bound => (@known(moved.plus(Known.constant(bound.at))), or_equal(bound)))
  high = range.high.map(bound => (@known(moved.plus(Known.constant(bound.at))), or_equal(bound)))
  match (low, high) {
    (some((at, _)), _) if range.only_number() is not none => "{left} == {at}"
    (some((start, from)), some((end, to))) => "{start} <{from} {left} <{to} {end}"
    (some((start, from)), none) => "{left} >{from} {start}"
    (none, some((end, to))) => "{left} <{to} {end}"
    (none, none) => panic("a comparison always rules something out")
  }
}

pub fn or_equal(bound: Bound) -> Text {
  if bound.is_included { "=" } else { "" }
}

// Writes a list of the Ranges that are within all of the limits.
pub fn Namespace.ranges(edit self, limits: [Limit]) -> Text {
  match limits.map(limit => @limit(limit)) {
    [] => "[Range()]"
    [only] => only
    lists => "_common({lists.join(", ")})"
  }
}

fn Namespace.limit(edit self, limit: Limit) -> Text {
  match limit {
    :spans(spans) => @spans(spans)
    :differs(Exclusion { input, value }) =>
      @unrounded(value, "_differing({@line(value)}, {@given(input)})")
    :unsolved(Condition { subject, allowed }) => {
      spans = allowed.ranges.map(range => Span {
        low: range.low.map(b => as_end(b)),
        high: range.high.map(b => as_end(b)),
      })

      @unrounded(subject, "_solve({@line(subject)}, {@spans(spans)})")
    }
  }
}

// Writes the slope and the offset as two arguments.
pub fn Namespace.line(edit self, formula: Linear) -> Text {
  "{@known(formula.slope)}, {@known(formula.offset)}"
}

// Lists the roundings that a formula is linear in, from the first that's done to the last.
pub fn Namespace.stairs(edit self, formula: Linear) -> Text {
  var roundings = List<Text>(), rest = formula.stairs
  while rest is some(stairs) {
    var rounding: Text = stairs.rounding.python
    if not stairs.sources.is_empty() {
      rounding =
        "math.trunc if {@decimal_test(Sources { inputs: copy stairs.sources })} else {rounding}"
    }

    roundings.push("({rounding}, {@line(stairs.of)})")
    rest = stairs.of.stairs
  }

  "[{roundings.reversed().join(", ")}]"
}

// Turns ranges of what the formula's slope multiplies into ranges of the unknown.
fn Namespace.unrounded(edit self, formula: Linear, take ranges: Text) -> Text {
  if formula.stairs is none { ranges } else { "_unrounded({@stairs(formula)}, {ranges})" }
}

fn as_end(bound: Bound) -> End {
  End { at: Known.constant(bound.at), is_included: bound.is_included }
}

fn Namespace.spans(edit self, spans: [Span]) -> Text {
  "[{spans.map(span => @span(span)).join(", ")}]"
}

fn Namespace.span(edit self, span: Span) -> Text {
  var ends = List<Text>()
  if span.low is some(low) {
    ends.push("{if low.is_included { "at_least" } else { "above" }}={@known(low.at)}")
  }

  if span.high is some(high) {
    ends.push("{if high.is_included { "at_most" } else { "below" }}={@known(high.at)}")
  }

  "Range({ends.join(", ")})"
}
