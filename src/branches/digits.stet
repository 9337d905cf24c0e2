// The rules of `round(value, digits)`, which is `round(value * scale) / scale` for a scale of
// `10 ** digits`. Unlike `round(value)`, it leaves a Decimal a Decimal.
part of branches

import big { Integer }

fn Explorer.round_to_digits(
  edit self,
  site: Site,
  operand: Expr,
  digits: Expr,
  locals: Locals,
  take region: Region,
) -> List<Outcome<Value>> fails Refusal {
  values = @evaluate(operand, locals, region)
  scaled = values.flat_map(each => @rescale(site, each, :multiply, digits, locals))
  wholes = scaled.map(each => Outcome { ..each, value: @round_to_units(site, each.value) })
  wholes.flat_map(each => @rescale(site, each, :divide, digits, locals))
}

// Works out the digits in the outcome's region, and multiplies or divides its value by their scale.
fn Explorer.rescale(
  edit self,
  site: Site,
  outcome: Outcome<Value>,
  operator: Operator,
  digits: Expr,
  locals: Locals,
) -> List<Outcome<Value>> fails Refusal {
  @evaluate(digits, locals, outcome.region)
    .filter_map(each => @scale_for(site, each))
    .flat_map(scale => @operate(site, outcome.value, operator, scale.value, scale.region))
}

// Returns none if the digits are a misuse. Python has no `round(a, math.inf)`, so it never carries
// on past one.
fn Explorer.scale_for(edit self, site: Site, digits: Outcome<Value>) -> Outcome<Value>?
    fails Refusal {
  Outcome { region, value: count } = try @as_number(site, digits.value, :finite, digits.region)
  scale = power_of_ten(count.formula) catch obstacle { fail @refusal(site, obstacle) }
  Outcome { region, value: :number(Number { ..Number.constant(scale), kind: count.kind }) }
}

// The digits have to be a constant whole number.
fn power_of_ten(digits: Linear) -> Fraction fails Obstacle {
  if not digits.is_flat() { fail Obstacle.power }
  count = arithmetic.as_exponent(digits.offset.as_constant() else fail Obstacle.free_digits)
  size = Fraction.whole(Integer.from_int(10).pow(count.abs()))
  if count < 0 { size.reciprocal() } else { size }
}

// A half goes to the even side, unless it's a Decimal and the script has set another rounding.
fn Explorer.round_to_units(edit self, site: Site, scaled: Value) -> Value fails Refusal {
  :number(number) = scaled else panic("a product is a number")
  if number.kind.may_be_decimal() and @script.rounding_line is some(line) {
    fail @refusal(site, :decimal_rounding(line))
  }

  :number(Number { ..@rounded(:nearest, number), kind: number.kind })
}
