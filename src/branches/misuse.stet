// Checks that a step has numbers to work on. Where it doesn't, that way through the function ends
// in a Misuse, which the reverse raises TypeError for, or else the step is refused.
part of branches

// In this region, the step at this site does arithmetic on infinity, text or None, or puts text or
// None in order.
pub data Misuse { site: Site, region: Region, culprit: Culprit }

pub type Culprit = input(Text) | literal(Literal) | infinity

spec fn Explorer.has_misuse(self, inputs: Inputs, x: Rational) -> Bool {
  any misuse in @misuses { misuse.region.holds(inputs, x) }
}

spec fn all_meet(values: [Value], need: Need, inputs: Inputs) -> Bool {
  every value in values { value.meets(need, inputs) }
}

// Returns the values as numbers, in the part of the region where they all are what the step needs.
// The rest is misuse.
fn Explorer.as_numbers(
  edit self,
  site: Site,
  values: [Value],
  need: Need,
  take region: Region,
) -> Outcome<List<Number>>? fails Refusal {
  claim identical(@atoms, old @atoms)
  claim every inputs: Inputs, x: Rational {
    if succeeds and @atoms.agree_with(inputs) {
      @has_misuse(inputs, x)
        == ((old self).has_misuse(inputs, x)
          or (region.holds(inputs, x) and not all_meet(values, need, inputs)))
    }
  }

  claim every inputs: Inputs, x: Rational {
    if succeeds and @atoms.agree_with(inputs) {
      (result is some(rest) and rest.region.holds(inputs, x))
        == (region.holds(inputs, x) and all_meet(values, need, inputs))
    }
  }

  claim if succeeds and result is some(rest) {
    rest.value.size == values.size and every inputs: Inputs, x: Rational {
      if @atoms.agree_with(inputs) and all_meet(values, need, inputs) {
        every at, value in values {
          value.given(inputs, x) == :number(rest.value[at].formula.value(inputs, x))
        }
      }
    }
  }

  var rest = region, operands = List<Number>()
  for at, value in values {
    invariant every inputs: Inputs, x: Rational {
      if @atoms.agree_with(inputs) {
        rest.holds(inputs, x)
            == ((old region).holds(inputs, x) and all_meet(values[..at], need, inputs))
          and @has_misuse(inputs, x)
            == ((old self).has_misuse(inputs, x)
              or ((old region).holds(inputs, x) and not rest.holds(inputs, x)))
      }
    }

    invariant operands.size == at and every inputs: Inputs, x: Rational {
      if @atoms.agree_with(inputs) and all_meet(values, need, inputs) {
        every done, operand in operands {
          values[done].given(inputs, x) == :number(operand.formula.value(inputs, x))
        }
      }
    }

    match value {
      :number(Number { extent: :infinity(_), .. }) if need == :finite => {
        @misused(site, :infinity, rest)
        return none
      }
      :number(number) => {
        if need == :finite and number.extent is :input(name, _) {
          rest = try @checked(site, name, need, rest)
        }

        operands.push(Number { ..number, is_chosen_input: false })
      }
      :input(name) => {
        rest = try @checked(site, name, need, rest)
        operands.push(Number.of_input(name, @atoms))
      }
      :literal(literal) => {
        @misused(site, :literal(literal), rest)
        return none
      }
    }
  }

  Outcome { region: rest, value: operands }
}

fn Explorer.as_number(
  edit self,
  site: Site,
  value: Value,
  need: Need,
  take region: Region,
) -> Outcome<Number>? fails Refusal {
  operands = try @as_numbers(site, [value], need, region)
  Outcome { region: operands.region, value: operands.value[0] }
}

// Does as `as_number` does for an input, but also accepts text that the conversion reads.
fn Explorer.as_converted(
  edit self,
  site: Site,
  name: Str,
  conversion: Conversion,
  region: Region,
) -> Outcome<Number>? {
  claim every inputs: Inputs, x: Rational {
    if @atoms.agree_with(inputs) {
      is_read = inputs.converts(name, conversion)
      (result is some(rest) and rest.region.holds(inputs, x))
          == (region.holds(inputs, x) and is_read)
        and @has_misuse(inputs, x)
          == ((old self).has_misuse(inputs, x) or (region.holds(inputs, x) and not is_read))
    }
  }

  Split { yes, no } = Split.by_answer(region, :converts(name, conversion), @atoms)
  @misuses.append(no.map(part => Misuse { site, region: part, culprit: :input(name) }))
  Outcome { region: try yes.first(), value: Number { formula: @atoms.input(name) } }
}

// Refuses a step that misuses a value from the script or --set. But if finite numbers alone never
// get there, the function is still worth reversing.
fn Explorer.misused(edit self, site: Site, culprit: Culprit, take region: Region) fails Refusal {
  if @pass != :allowing_misuse and not region.rules_out_finite(@inputs, @atoms) {
    fail @refusal(site, if culprit == :infinity { :misused_infinity } else { :misused_literal })
  }

  @misuses.push(Misuse { site, region, culprit })
}

// Returns the part of the region where the input is what the step needs. The rest is misuse.
fn Explorer.checked(edit self, site: Site, name: Str, need: Need, take region: Region) -> Region? {
  if (copy region).assuming(need.question(name), false, @atoms) is some(part) {
    @misuses.push(Misuse { site, region: part, culprit: :input(name) })
  }

  region.after_step(name, need, @atoms)
}
