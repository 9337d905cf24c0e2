// Works out an expression. Arithmetic is here, and the other forms have parts of their own.
part of branches

fn Explorer.evaluate(
  edit self,
  expr: Expr,
  locals: Locals,
  take region: Region,
) -> List<Outcome<Value>> fails Refusal {
  match expr.form {
    :number(top, bottom) => only(region, :number(Number.constant(Fraction.ratio(top, bottom))))
    :infinity => only(region, :number(Number.infinity(1)))
    :literal(literal) => only(region, :literal(literal))

    // Python raises an error for a variable that has no value yet.
    :local(name) => if locals.get(name) is some(value) { only(region, value) } else { [] }
    :constant(name) => @constant(expr.site, name, region)
    :negate(operand) => @evaluate_number(expr.site, operand, :number, locals, region)
      .map(each => Outcome { region: each.region, value: Value.number(each.value.negated()) })
    :rounded(rounding, operand) => @evaluate_number(expr.site, operand, :finite, locals, region)
      .map(each => Outcome {
        region: each.region,
        value: Value.number(@rounded(rounding, each.value)),
      })
    :rounded_to_digits(operand, digits) =>
      @round_to_digits(expr.site, operand, digits, locals, region)
    :arithmetic(first, steps) => @arithmetic(first, steps, locals, region)
    :comparison(first, links) => @comparison(expr.site, first, links, locals, region)
    :invert(operand) =>
      @decide(operand, locals, [region]).outcomes(truth_value(false), truth_value(true))
    :conjunction(operands) => @first_that_is(false, operands, locals, region)
    :disjunction(operands) => @first_that_is(true, operands, locals, region)
    :choice(alternatives, otherwise) => @choice(alternatives, otherwise, locals, region)
    :builtin(builtin, arguments) => @evaluate_all(arguments, locals, region)
      .flat_map(outcome => @builtin(expr.site, builtin, outcome.value, outcome.region))
    :call(name, arguments) => @call(expr.site, name, arguments, locals, region)
    :lookup(name, lookup, arguments) => @evaluate_all(arguments, locals, region)
      .flat_map(outcome => @look_in(expr.site, name, lookup, outcome.value, outcome.region))
    :unsupported(reason) => fail @refusal(expr.site, :unsupported(reason))
  }
}

fn Explorer.evaluate_all(
  edit self,
  exprs: [Expr],
  locals: Locals,
  take region: Region,
) -> List<Outcome<List<Value>>> fails Refusal {
  var outcomes = only(region, List<Value>())
  for expr in exprs {
    outcomes = outcomes.flat_map(done => @evaluate(expr, locals, done.region).map(next => {
      Outcome { region: next.region, value: done.value + [next.value] }
    }))
  }

  outcomes
}

fn Explorer.evaluate_number(
  edit self,
  site: Site,
  expr: Expr,
  need: Need,
  locals: Locals,
  take region: Region,
) -> List<Outcome<Number>> fails Refusal {
  @evaluate(expr, locals, region)
    .filter_map(each => @as_number(site, each.value, need, each.region))
}

fn Explorer.arithmetic(
  edit self,
  first: Expr,
  steps: [Step],
  locals: Locals,
  take region: Region,
) -> List<Outcome<Value>> fails Refusal {
  var outcomes = @evaluate(first, locals, region)
  for step in steps {
    outcomes = outcomes.flat_map(
      left => @evaluate(step.operand, locals, left.region).flat_map(
        right => @operate(step.site, left.value, step.operator, right.value, right.region)
      )
    )
  }

  outcomes
}

fn Explorer.operate(
  edit self,
  site: Site,
  left: Value,
  operator: Operator,
  right: Value,
  take region: Region,
) -> List<Outcome<Value>> fails Refusal {
  @note_arithmetic(operator, left, right, region)
  operands = @as_numbers(site, [left, right], :finite, region) else return []
  (a, b) = (operands.value[0], operands.value[1])
  var kind = a.kind.combined(b.kind)
  if @pass == :without_decimal_inputs and kind is :follows(_) { kind = Kind.plain() }
  pieces = arithmetic.apply(
    operator,
    kind,
    a.formula,
    b.formula,
    operands.region,
    edit @atoms,
  ) catch obstacle {
    fail @refusal(site, obstacle)
  }

  @count_split(site, pieces.size)
  var outcomes = List<Outcome<Value>>()
  for piece in take pieces {
    // Step by step, a power could otherwise outgrow an Int.
    if piece.formula.has_power_beyond(max_exponent) { fail @refusal(site, :built_up_power) }
    if piece.formula.stairs is not none { @rounds_unknown = true }
    outcomes.push(Outcome {
      region: piece.region,
      value: :number(Number { formula: piece.formula, kind }),
    })
  }

  outcomes
}

fn Explorer.rounded(edit self, rounding: Rounding, number: Number) -> Number {
  if not number.formula.is_flat() { @rounds_unknown = true }
  Number { formula: arithmetic.rounded(number.formula, rounding, edit @atoms) }
}
