// From a script and the user's choices to the cases of the reverse function.
import ./branches
import ./inputs { Inputs }
import ./rational { Rational }
import ./reverse
import ./syntax { Assignment, Script }
import ./value { Constant }
import ./writer { Input, Reversal }

pub data Request { function: Text, unknown: Text, settings: List<Assignment> }

// The request names something that the script doesn't have.
pub data BadRequest { message: Text }

pub fn derive(script: Script, request: Request) -> Reversal {
  // No target that the command lists as unreachable has an answer.
  claim every call: Inputs, target: Rational {
    if succeeds
        and result.atoms.agree_with(call)
        and reverse.never_reached(result.cases) returns listed
        and listed.holds(target) {
      every case in result.cases { not case.region.passes(call, target) }
    }
  }

  function = script.functions.get(request.function) else fail not_among(
    "the script has no function named {request.function}",
    script.functions.keys(),
  )

  names = function.parameters.map(parameter => parameter.name)
  if not names.has(request.unknown) {
    fail not_among("{request.function} has no input named {request.unknown}", names)
  }

  fixed = fixed_inputs(script, request, names)
  var explored = branches.explore(script, function, request.unknown, fixed)
  cases = reverse.solve(explored.branches, edit explored.atoms)
  checks = reverse.checks(explored.misuses, edit explored.atoms)

  var inputs = List<Input>()
  for parameter in function.parameters {
    if parameter.name == request.unknown or fixed.has(parameter.name) { continue }
    default_value = if parameter.default_value is some(expr) {
      branches.constant_value(script, expr)
    } else {
      none
    }

    inputs.push(Input { name: parameter.name, default_value })
  }

  Reversal {
    function: request.function,
    unknown: request.unknown,
    fixed,
    inputs,
    cases,
    checks,
    atoms: explored.atoms,
    rounds_unknown: explored.rounds_unknown,
    may_carry_on: explored.may_carry_on,
  }
}

fn fixed_inputs(script: Script, request: Request, names: [Text]) -> Map<Text, Constant> {
  var fixed = Map<Text, Constant>()
  for Assignment { name, value } in request.settings {
    if not names.has(name) {
      fail not_among("{request.function} has no input named {name}", names)
    }

    if name == request.unknown {
      fail BadRequest { message: "{name} is the input to solve for, so it can't be set" }
    }

    if fixed.has(name) { fail BadRequest { message: "{name} is set twice" } }
    if value.form is :unsupported(reason) {
      fail BadRequest { message: "{name} can't be set to {value.site.excerpt}: {reason}" }
    }

    fixed[name] = branches.constant_value(script, value)
      else panic("a setting is a number, infinity or a literal")
  }

  fixed
}

fn not_among(problem: Str, names: [Text]) -> BadRequest {
  BadRequest {
    message: "{problem} (it has {if names.is_empty() { "none" } else { names.join(", ") }})",
  }
}
