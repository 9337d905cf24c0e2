// Follows every way through a function with its chosen input unknown. Each if, cap and minimum
// splits the region in two, until the result is one linear formula in each part.
part branches/builtins
part branches/calls
part branches/carrying_on
part branches/comparisons
part branches/digits
part branches/expressions
part branches/extremes
part branches/misuse
part branches/statements
part branches/tables

import ./algebra { Atoms, Linear }
import ./arithmetic { max_exponent }
import ./fraction { Fraction }
import ./inputs { Given, Inputs }
import ./kind { Kind }
import ./literal { Literal }
import ./lookup { Entry, look_up }
import ./numbers { Relation, Sign }
import ./obstacle { Obstacle }
import ./rational { Rational }
import ./region { Need, Region }
import ./rounding { Rounding }
import ./split { Split }
import ./syntax {
  Alternative, Arm, Assignment, Builtin, Conversion, Expr, Function, Link, Lookup, Operator,
  Parameter, Script, Site, Statement, Step,
}
import ./value { Constant, Number, Outcome, Value, only, truth_value }
import ./ways { check_ways, max_ways }

// In this region, the `return` at this site gives this formula.
pub data Branch { site: Site, region: Region, formula: Linear }

pub spec fn Branch.gives(self, inputs: Inputs, x: Rational, target: Rational) -> Bool {
  @region.holds(inputs, x) and @formula.value(inputs, x) == target
}

// Whether the formula varies, and it or a condition has a rounded value in it.
pub fn Branch.is_stepped(self) -> Bool {
  not @formula.is_flat() and (@formula.stairs is not none or @region.has_stairs())
}

// Whether the branch's conditions on the other inputs keep it from dividing by zero.
pub spec fn Branch.is_guarded(self, inputs: Inputs) -> Bool {
  not (@region.admits(inputs) and @region.has_its_numbers(inputs))
    or (@region.is_defined(inputs) and @formula.is_defined(inputs))
}

// A step that can't be reversed.
pub data Refusal { site: Site, reason: Text }

// What is assumed on one pass through the function. `explore` says when each is needed.
type Pass =
  // Any other input may be a Decimal. A misuse of the script's own value is refused, if finite
  // numbers may get there.
  | strict

  // The same, but no other input is a Decimal. Its ways are wrong for one that is, so this pass is
  // only run to see whether it's refused.
  | without_decimal_inputs

  // Any other input may be a Decimal. No misuse is refused, and the reverse raises TypeError for
  // each.
  | allowing_misuse

// What one pass has found so far. Each of the parts above follows one kind of step.
type Explorer {
  script: read Script,
  unknown: Text,
  atoms: Atoms,
  pass: Pass,
  entered: List<Text> = [],  // The script's definitions that are being worked out.
  inputs: List<Text> = [],  // The other inputs that aren't fixed.
  defaults: Map<Text, List<Constant>> = Map(),  // What the default of each of those may be.
  misuses: List<Misuse> = [],
  constants: Map<Text, Value> = Map(),     // Those that have been worked out.
  tables: Map<Text, List<Entry>> = Map(),  // The same.
  rounds_unknown: Bool = false,
  may_carry_on: Bool = false,
  ways: Int = 1,  // How many there are so far, with those that have ended in an error.
}

fn Explorer.new(script: Script, unknown: Str, pass: Pass) -> Explorer {
  Explorer { script, unknown, atoms: Atoms(), pass }
}

pub data Explored {
  branches: List<Branch>,
  misuses: List<Misuse>,
  atoms: Atoms,
  rounds_unknown: Bool,  // Some step does, even if no branch shows it.
  may_carry_on: Bool,    // Python may get past a misuse of the script's own infinity or text.
}

// Works out an expression from outside any function. Returns none if it has no value, or isn't one
// that can be followed.
pub fn constant_value(script: Script, expr: Expr) -> Constant? {
  var explorer = Explorer(script, "", :strict)
  outcomes = explorer.evaluate(expr, Map(), Region.everywhere()) catch _ { return none }
  match (try outcomes.first()).value {
    :number(Number { extent: :infinity(sign), .. }) => :infinity(sign)
    :number(Number { formula, kind, .. }) => {
      constant = try formula.offset.as_constant()
      if kind.is_decimal() { :decimal(constant) } else { :number(constant) }
    }
    :literal(literal) => :literal(literal)
    :input(_) => panic("there are no inputs outside a function")
  }
}

// The branches don't overlap, and cover every point at which the function returns a number.
pub fn explore(
  script: Script,
  function: Function,
  unknown: Str,
  fixed: Map<Text, Constant> = Map(),
) -> Explored fails Refusal {
  var explorer = Explorer(script, unknown, :strict)
  returns = explorer.follow(function, fixed) catch refusal {
    if not explorer.may_depend_on_decimals() { fail refusal }

    // Perhaps only a Decimal input's rounding leads to the step. If it's a misuse, it can then wait
    // for such a call. So the function is refused for whatever other numbers would meet, and then
    // for whatever isn't a misuse.
    explorer = Explorer(script, unknown, :without_decimal_inputs)
    _ = explorer.follow(function, fixed)
    explorer = Explorer(script, unknown, :allowing_misuse)
    explorer.follow(function, fixed)
  }

  explorer.finish(returns)
}

// Whether some step so far may be rounded another way for a Decimal input.
fn Explorer.may_depend_on_decimals(self) -> Bool {
  @rounds_unknown or @atoms.all.any(atom => atom is :quotient(_, _))
}

// Returns what the function gives on each way through it that ends in a `return`.
fn Explorer.follow(
  edit self,
  function: Function,
  fixed: Map<Text, Constant>,
) -> List<Outcome<Returned>> fails Refusal {
  var locals: Locals = Map()
  for parameter in function.parameters {
    name = parameter.name
    locals[name] = if fixed.get(name) is some(constant) {
      constant.as_value()
    } else if name == @unknown {
      :number(Number { formula: Linear.unknown(), is_chosen_input: true })
    } else {
      _ = @atoms.known(:input(name))  // Formulas list the inputs in this order.
      @inputs.push(name)
      @defaults[name] = possible_defaults(@script, parameter)
      :input(name)
    }
  }

  var returns = List<Outcome<Returned>>()
  _ = @run(function.body, only(Region.everywhere(), locals), edit returns)
  returns
}

fn Explorer.finish(take self, take returns: List<Outcome<Returned>>) -> Explored {
  var branches = List<Branch>()
  for Outcome { region, value: Returned { site, value } } in take returns {
    if @as_branch(site, value, region) is some(branch) { branches.push(branch) }
  }

  Explored {
    branches,
    misuses: @misuses,
    atoms: @atoms,
    rounds_unknown: @rounds_unknown,
    may_carry_on: @may_carry_on,
  }
}

// Only a finite number is a result. An input may yet be infinite, and then it equals no target.
fn Explorer.as_branch(self, site: Site, value: Value, take region: Region) -> Branch? {
  claim every inputs: Inputs, x: Rational, target: Rational {
    if @atoms.agree_with(inputs) {
      (result is some(branch) and branch.gives(inputs, x, target))
        == (region.holds(inputs, x)
          and value.own_infinity() is none
          and value.given(inputs, x) == :number(target))
    }
  }

  match value {
    :number(Number { extent: :infinity(_), .. }) => none
    :number(number) => Branch { site, region, formula: number.formula }
    :input(name) => Branch {
      site,
      region: try region.assuming(:is_number(name), true, @atoms),
      formula: @atoms.input(name),
    }
    :literal(_) => none
  }
}

fn Explorer.refusal(self, site: Site, obstacle: Obstacle) -> Refusal {
  Refusal { site, reason: obstacle.reason(@unknown, @inputs) }
}

// Every step that splits a way has to call this.
fn Explorer.count_split(edit self, site: Site, parts: Int) fails Refusal {
  if parts > 1 { @ways += parts - 1 }
  check_ways(@ways) catch obstacle { fail @refusal(site, obstacle) }
}
