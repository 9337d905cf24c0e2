// From a script and the user's choices to the cases of the reverse function.
import ./branches
import ./reverse
import ./syntax { Script }
import ./writer { Input, Reversal }

pub data Request { function: Text, unknown: Text }

// The request names something that the script doesn't have.
pub data BadRequest { message: Text }

pub fn derive(script: Script, request: Request) -> Reversal {
  function = script.functions.get(request.function) else fail not_among(
    "the script has no function named {request.function}",
    script.functions.keys(),
  )

  names = function.parameters.map(parameter => parameter.name)
  if not names.has(request.unknown) {
    fail not_among("{request.function} has no input named {request.unknown}", names)
  }

  var explored = branches.explore(script, function, request.unknown)
  cases = reverse.solve(explored.branches, edit explored.atoms)
  inputs = names.filter(name => name != request.unknown).map(name => Input { name })
  Reversal {
    function: request.function,
    unknown: request.unknown,
    inputs,
    cases,
    atoms: explored.atoms,
  }
}

fn not_among(problem: Str, names: [Text]) -> BadRequest {
  BadRequest {
    message: "{problem} (it has {if names.is_empty() { "none" } else { names.join(", ") }})",
  }
}
