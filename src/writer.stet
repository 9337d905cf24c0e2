// Writes the reverse function as a Python module, which needs only Python's standard library.
import ./algebra { Atoms, Linear }
import ./python { Namespace }
import ./region { Region }
import ./reverse { Case, Limit }

// The code that every module begins with: Range, and the helpers that the reverse function calls.
const support: Str = embed "support.py"

// An input that the reverse function takes besides the target.
pub data Input { name: Text }

pub data Reversal {
  function: Text,
  unknown: Text,
  inputs: List<Input>,
  cases: List<Case>,
  atoms: Atoms,
}

pub fn Reversal.function_name(self) -> Text { "{@unknown}_for" }

pub fn write_module(reversal: Reversal) -> Text {
  summary = "The reverse of {reversal.function}() for {reversal.unknown}, written by backward."
  "\"\"\"{summary}\"\"\"\n{support}\n\n{reverse_function(reversal)}"
}

fn reverse_function(reversal: Reversal) -> Text {
  var names = Namespace(reversal.atoms, reversal.inputs.map(input => input.name))
  answers = names.fresh("answers")
  var body: List<Text> = ["{answers} = []"]
  for case in reversal.cases {
    action = match case.answer {
      :value(formula) => "{answers}.append({names.linear(formula)})"
      :stretch(limits) => "{answers} += {names.ranges(limits)}"
    }

    body.push("# line {case.site.line}: {case.site.excerpt}")
    body.append(guarded(names.tests(case.region), action))
  }

  body.push("return _tidy({answers})")
  summary =
    "Returns every {reversal.unknown} for which {reversal.function}() gives exactly {names.target}."
  details =
    "The list is in rising order. It has a Fraction for a lone value and a Range for a stretch."
  definition(
    "{reversal.function_name()}({([names.target] + parameters(reversal.inputs, names)).join(", ")})",
    ["\"\"\"{summary}", "", details, "\"\"\"", "{names.target} = _exact({names.target})"]
      + names.preparation()
      + body,
  )
}

fn parameters(inputs: [Input], names: Namespace) -> List<Text> {
  inputs.map(input => names.input(input.name))
}

fn guarded(tests: [Text], action: Text) -> List<Text> {
  if tests.is_empty() { [action] } else { ["if {tests.join(" and ")}:", "    {action}"] }
}

fn definition(signature: Str, lines: [Text]) -> Text {
  "def {signature}:\n"
    + lines.map(line => if line.is_empty() { "\n" } else { "    {line}\n" }).join("")
}
