// Writes the reverse function as a Python module, which needs only Python's standard library.
import ./algebra { Atoms, Linear }
import ./numbers { Range }
import ./python { Namespace, or_equal }
import ./region { Region }
import ./reverse { Case, Check, Limit }
import ./value { Constant }

// The code that every module has: its imports, Range, and the helpers that its functions call.
const support: Str = embed "support.py"
const quotes = "\"\"\""

// An input that the reverse function takes besides the target.
pub data Input { name: Text, default_value: Constant? }

pub data Reversal {
  function: Text,
  unknown: Text,
  fixed: Map<Text, Constant>,
  inputs: List<Input>,
  cases: List<Case>,
  checks: List<Check>,
  atoms: Atoms,
  rounds_unknown: Bool,
  may_carry_on: Bool,  // The script may give any result on a call that the cases leave out.
}

pub fn write_module(reversal: Reversal) -> Text {
  summary = "The reverse of {reversal.function}() for {reversal.unknown}, written by backward."
  notes =
    reversal.fixed.map((name, value) => "# This is only for {name} = {written(value)}.\n").join("")
  (prelude, some(helpers)) = support.cut_text("\n\n\n# The functions go here.\n\n\n")
    else panic("support.py has a place for the functions")
  header = "{quotes}{summary}\n\n{reach_report(reversal)}\n{quotes}\n{notes}{prelude}\n"
  var parts: List<Text> = [
    header,
    reverse_function(reversal),
    unreachable_functions(reversal),
    cases_function(reversal),
  ]

  if not reversal.checks.is_empty() { parts.push(check_function(reversal)) }
  parts.push(helpers)
  parts.join("\n\n")
}

// Lists the unreachable targets for a person to read.
pub fn reach_report(reversal: Reversal) -> Text {
  gaps: List<Range> = if reversal.may_carry_on {
    []
  } else {
    reverse.never_reached(reversal.cases).ranges
  }

  var lines = gaps.map(range => "  {describe(range)}")
  if not gaps.is_empty() { lines.insert(0, "No value of {reversal.unknown} gives:") }

  has_steps = reversal.cases.any(case => case.has_gaps())
  if has_steps { lines.push("Targets between steps may be out of reach.") }

  if not reversal.inputs.is_empty() {
    others = reversal.inputs.map(input => input.name).join(", ")
    lines.push(
      "{if gaps.is_empty() { "Some" } else { "Other" }} targets may be out of reach, depending on {others}."
    )
    lines.push(
      if has_steps {
        "unreachable_in() lists all of those within a range."
      } else {
        "unreachable_targets() lists them all."
      }
    )
  }

  if lines.is_empty() { "Every target can be reached." } else { lines.join("\n") }
}

fn describe(range: Range) -> Text {
  if range.only_number() is some(number) { return "target = {number}" }
  match (range.low, range.high) {
    (some(low), some(high)) => "{low.at} <{or_equal(low)} target <{or_equal(high)} {high.at}"
    (some(low), none) => "target >{or_equal(low)} {low.at}"
    (none, some(high)) => "target <{or_equal(high)} {high.at}"
    (none, none) => "any target"
  }
}

fn Reversal.namespace(self) -> Namespace {
  unbounded = @cases.flat_map(case => case.region.unbounded())
    + @checks.flat_map(check => check.region.unbounded())
  Namespace(@atoms, @inputs.map(input => input.name), unbounded)
}

fn reverse_function(reversal: Reversal) -> Text {
  var names = reversal.namespace()
  answers = names.fresh("answers")
  var body: List<Text> = ["{names.target} = _exact({names.target})", "{answers} = []"]
  for case in reversal.cases {
    action = match case.answer {
      :value(formula) => "{answers}.append({names.linear(formula)})"
      :stretch(limits) => "{answers} += {names.ranges(limits)}"
      :stepped(formula, limits) => {
        only = "Range(at_least={names.target}, at_most={names.target})"
        "{answers} += {stepped(formula, limits, edit names)}.answers_in({only})"
      }
    }

    body.push("# line {case.site.line}: {case.site.excerpt}")
    body.append(guarded(names.tests(case.region), action))
  }

  body.push("return _tidy({answers})")
  documentation: List<Text> = [
    "{quotes}Returns every {reversal.unknown} for which {reversal.function}() gives exactly {names.target}.",
    "",
    "The target may be a Range, and then any result in it will do.",
    "The list is in rising order, with a Fraction for a lone value and a Range for a stretch.",
    quotes,
  ]

  for_range = guarded(
    ["_is_range({names.target})"],
    "return _answers_in({names.target}, {passing_inputs("_cases", reversal, names)})",
  )

  arguments = [names.target] + parameters(reversal.inputs, names)
  definition(
    "{reversal.unknown}_for",
    arguments,
    documentation + for_range + opening(reversal, edit names) + body,
  )
}

fn unreachable_functions(reversal: Reversal) -> Text {
  names = reversal.namespace()
  (others, cases) = (parameters(reversal.inputs, names), passing_inputs("_cases", reversal, names))
  lister = if reversal.rounds_unknown { "_unreachable_by_steps" } else { "_unreachable" }
  everywhere = definition("unreachable_targets", others, [
    "{quotes}Returns every target that no value of {reversal.unknown} gives.{quotes}",
    "return {lister}(Range(), {cases})",
  ])

  within = definition("unreachable_in", [names.target] + others, [
    "{quotes}Returns the part of unreachable_targets() that's within this Range.{quotes}",
    "return {lister}({names.target}, {cases})",
  ])

  "{everywhere}\n\n{within}"
}

// Lists the cases as values, for the questions that are about more than one target.
fn cases_function(reversal: Reversal) -> Text {
  var names = reversal.namespace()
  cases = names.fresh("cases")
  var body: List<Text> = ["{cases} = []"]
  for case in reversal.cases {
    tests = names.tests(case.region.without_unknown())
    listed = match case.answer {
      :value(formula) => "_Sloped({names.ranges(case.targets)}, {names.line(formula)})"
      :stretch(limits) => "_Flat({names.ranges(case.targets)}, {names.ranges(limits)})"
      :stepped(formula, limits) => stepped(formula, limits, edit names)
    }

    body.append(guarded(tests, "{cases}.append({listed})"))
  }

  body.push("return {cases}")
  documentation =
    "{quotes}Returns the cases of {reversal.unknown}_for() that the other inputs allow.{quotes}"
  definition(
    "_cases",
    reversal.inputs.map(input => names.input(input.name)),
    [documentation] + opening(reversal, edit names) + body,
  )
}

fn stepped(formula: Linear, limits: [Limit], edit names: Namespace) -> Text {
  "_Stepped({names.ranges(limits)}, {names.stairs(formula)}, {names.line(formula)})"
}

fn check_function(reversal: Reversal) -> Text {
  inputs = reversal.inputs.map(input => input.name)
  var names = reversal.namespace(), body = List<Text>()
  for check in reversal.checks {
    culprit = match check.culprit {
      :input(name) => names.given(name)
      :literal(literal) => literal.python()
      :infinity => "math.inf"
    }

    tests = names.tests(check.region) + tests_for_any(check.limits, check.region, edit names)
    body.push("# line {check.site.line}: {check.site.excerpt}")
    body.append(guarded(tests, "raise _not_a_number({culprit})"))
  }

  documentation = "{quotes}Raises TypeError if any {reversal.unknown} has {reversal.function}() misuse text, None or infinity.{quotes}"
  definition(
    "_check_inputs",
    inputs.map(input => names.input(input)),
    [documentation] + names.preparation() + body,
  )
}

// Returns the statements that come before a function's cases, once those have been written.
fn opening(reversal: Reversal, edit names: Namespace) -> List<Text> {
  if reversal.checks.is_empty() { return names.preparation() }
  [passing_inputs("_check_inputs", reversal, names)] + names.preparation()
}

// Writes a call that passes on the other inputs.
fn passing_inputs(function: Str, reversal: Reversal, names: Namespace) -> Text {
  "{function}({reversal.inputs.map(input => names.input(input.name)).join(", ")})"
}

// Returns the tests that pass if any number is within all of the limits.
fn tests_for_any(limits: [Limit], region: Region, edit names: Namespace) -> List<Text> {
  match limits {
    [] => []
    [:spans(_)] if region.unbounded().is_empty() => []
    [:spans(_)] => ["_tidy({names.ranges(limits)})"]  // Nothing is beyond infinity.
    else => [names.ranges(limits)]
  }
}

fn parameters(inputs: [Input], names: Namespace) -> List<Text> {
  var list = inputs.map(input => {
    name = names.input(input.name)
    if input.default_value is some(value) { "{name}={written(value)}" } else { name }
  })

  // Only a keyword-only parameter may be required after one that has a default.
  for at in 1..inputs.size {
    if inputs[at - 1].default_value is not none and inputs[at].default_value is none {
      list.insert(at, "*")
      break
    }
  }

  list
}

fn written(value: Constant) -> Text {
  match value {
    :number(number) => python.constant(number)
    :decimal(number) => python.decimal(number)
    :infinity(sign) => python.infinity(sign)
    :literal(literal) => literal.python()
  }
}

fn guarded(tests: [Text], action: Text) -> List<Text> {
  if tests.is_empty() { [action] } else { ["if {tests.join(" and ")}:", "    {action}"] }
}

fn definition(name: Str, arguments: [Text], lines: [Text]) -> Text {
  body = lines.map(line => if line.is_empty() { "\n" } else { "    {line}\n" }).join("")
  "def {name}({arguments.join(", ")}):\n{body}"
}
