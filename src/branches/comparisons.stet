// Comparisons, and the conditions that are made from them with `and`, `or`, `not` and `if`.
part of branches

// Divides the regions by whether Python takes the condition to be true.
fn Explorer.decide(edit self, condition: Expr, locals: Locals, regions: [Region]) -> Split
    fails Refusal {
  var split = Split {}
  for region in regions {
    for outcome in @evaluate(condition, locals, region) {
      Split { yes, no } = Split.by_truth(outcome.region, outcome.value, @atoms)
      @count_split(condition.site, yes.size + no.size)
      split.yes.append(yes)
      split.no.append(no)
    }
  }

  split
}

// `and` gives its first false operand, and `or` its first true one, or else the last.
fn Explorer.first_that_is(
  edit self,
  wanted: Bool,
  operands: [Expr],
  locals: Locals,
  take region: Region,
) -> List<Outcome<Value>> fails Refusal {
  var outcomes = List<Outcome<Value>>(), undecided: List<Region> = [region]
  for at, operand in operands {
    reached = undecided.flat_map(part => @evaluate(operand, locals, part))
    if at == operands.size - 1 { return outcomes + reached }

    undecided = reached.flat_map(outcome => {
      split = Split.by_truth(outcome.region, outcome.value, @atoms)
      Split { yes, no } = if wanted { split } else { split.swapped() }
      @count_split(operand.site, yes.size + no.size)
      outcomes.append(yes.map(part => Outcome { region: part, value: outcome.value }))
      no
    })
  }

  panic("`and` and `or` have operands")
}

fn Explorer.choice(
  edit self,
  alternatives: [Alternative],
  otherwise: Expr,
  locals: Locals,
  take region: Region,
) -> List<Outcome<Value>> fails Refusal {
  var outcomes = List<Outcome<Value>>(), undecided: List<Region> = [region]
  for alternative in alternatives {
    Split { yes, no } = @decide(alternative.condition, locals, undecided)
    outcomes.append(yes.flat_map(part => @evaluate(alternative.value, locals, part)))
    undecided = no
  }

  outcomes + undecided.flat_map(part => @evaluate(otherwise, locals, part))
}

// A chain such as `0 < x < 10` stops at its first false link.
fn Explorer.comparison(
  edit self,
  site: Site,
  first: Expr,
  links: [Link],
  locals: Locals,
  take region: Region,
) -> List<Outcome<Value>> fails Refusal {
  var holding = @evaluate(first, locals, region), broken = List<Region>()
  for link in links {
    holding = holding.flat_map(
      left => @evaluate(link.operand, locals, left.region).flat_map(right => {
        Split { yes, no } = @compare(site, left.value, link.relation, right.value, right.region)
        @count_split(site, yes.size + no.size)
        broken.append(no)
        yes.map(part => Outcome { region: part, value: right.value })
      })
    )
  }

  Split { yes: holding.map(each => each.region), no: broken }.outcomes(
    truth_value(true),
    truth_value(false),
  )
}

// What Python's comparison gives, or none for a type error.
spec fn compared(left: Given, relation: Relation, right: Given) -> Bool? {
  if relation is :equal | :unequal { return (left == right) == (relation is :equal) }
  (:number(a), :number(b)) = (left, right) else return none
  relation.relates(a, b)
}

// Divides a region by whether the values have this relation.
fn Explorer.compare(
  edit self,
  site: Site,
  left: Value,
  relation: Relation,
  right: Value,
  region: Region,
) -> Split fails Refusal {
  claim every inputs: Inputs, x: Rational {
    if succeeds and @atoms.agree_with(inputs) {
      match compared(left.beside(right, inputs, x), relation, right.beside(left, inputs, x)) {
        some(is_so) => result.divides(region, inputs, x, is_so)
          and @has_misuse(inputs, x) == (old self).has_misuse(inputs, x)
        none => (every part in result.yes + result.no { not part.holds(inputs, x) })
          and @has_misuse(inputs, x)
            == ((old self).has_misuse(inputs, x) or region.holds(inputs, x))
      }
    }
  }

  @check_mixing(site, [left, right])
  @check_text(site, left, right)
  @check_text(site, right, left)
  if relation is :equal | :unequal {
    equal = Split.by_equality(region, left, right, @atoms)
    return if relation == :equal { equal } else { equal.swapped() }
  }

  @note_order([left, right], region)
  operands = @as_numbers(site, [left, right], :number, region) else return Split {}
  if left.own_infinity() is some(sign) {
    return Split.by_order(operands.region, left, relation, right, sign, @atoms)
  }

  if right.own_infinity() is some(sign) {
    return Split.by_order(operands.region, left, relation, right, -sign, @atoms)
  }

  (a, b) = (operands.value[0], operands.value[1])
  Split.by_relation(operands.region, a.formula, relation, b.formula, @atoms)
}

// Refuses a step that sets two of these numbers against each other, unless their difference is one
// formula.
fn Explorer.check_mixing(self, site: Site, values: [Value]) fails Refusal {
  var varying: read Linear? = none
  for value in values {
    :number(Number { formula, .. }) = value else continue
    if varying is some(earlier) and not earlier.mixes_with(formula) {
      fail @refusal(site, :unmixed)
    }

    if not formula.is_flat() { varying = formula }
  }
}

// Refuses a step that tests the chosen input against text. No number equals text, so the reverse
// would say that nothing gives the results that text does.
fn Explorer.check_text(self, site: Site, value: Value, other: Value) fails Refusal {
  if value is :number(Number { is_chosen_input: true, .. }) and other.is_own_text() {
    fail @refusal(site, :tests_text)
  }
}
