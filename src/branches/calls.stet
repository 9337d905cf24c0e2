// The script's own functions and constants.
part of branches

// Notes that a definition is being worked out, until the caller pops it from `entered`.
fn Explorer.enter(edit self, site: Site, name: Str) fails Refusal {
  if @entered.has(name) { fail @refusal(site, :recursion(name)) }
  @entered.push(name)
}

fn Explorer.constant(edit self, site: Site, name: Str, take region: Region) -> List<Outcome<Value>>
    fails Refusal {
  if @constants.get(name) is some(value) { return only(region, value) }

  @enter(site, name)
  script = @script
  outcomes = @evaluate(script.constants[name], Map(), region)
  _ = @entered.pop()

  // It sees no inputs, so it has this value in every region.
  if outcomes is [outcome] { @constants[name] = outcome.value }
  outcomes
}

fn Explorer.call(
  edit self,
  site: Site,
  name: Str,
  arguments: [Assignment],
  locals: Locals,
  take region: Region,
) -> List<Outcome<Value>> fails Refusal {
  script = @script
  function = script.functions[name]
  var states = @assign(arguments, Outcome { region, value: locals }, into: Map())

  @enter(site, name)
  defaults = function.parameters
    .filter(each => not arguments.any(given => given.name == each.name))
    .map(each => {
      Assignment {
        name: each.name,
        value: each.default_value else panic("syntax.py checks the call"),
      }
    })

  states = states.flat_map(state => @assign(defaults, state, into: state.value))
  var returns = List<Outcome<Returned>>()
  ends = @run(function.body, states, edit returns)
  _ = @entered.pop()

  returns.map(each => Outcome { region: each.region, value: each.value.value })
    + ends.map(end => Outcome { region: end.region, value: Value.literal(:none_value) })
}
