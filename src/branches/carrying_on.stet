// The explorer ends a way through the function at any misuse, but Python carries on past some, such
// as `math.inf - 2` and `"a" < "b"`. The script may then give results that no branch has.
//
// This notes the steps where that may happen on the script's own infinity or text. What only a
// caller can bring doesn't count, or hardly any function could have a list of unreachable targets.
part of branches

// Returns the default, or if that can't be worked out, any infinity or text that it looks like.
fn possible_defaults(script: Script, parameter: Parameter) -> List<Constant> {
  expr = parameter.default_value else return []
  if constant_value(script, expr) is some(constant) { return [constant] }
  parameter.stand_ins.filter_map(each => constant_value(script, each))
}

// Returns what the script has for this input: its default, and whatever it's been found to equal.
fn Explorer.own_values(self, name: Str, region: Region) -> List<Constant> {
  @defaults[name] + region.facts.filter_map(fact => match fact.question {
    :is_infinity(input, sign) if fact.is_so and input == name => Constant.infinity(sign)
    :matches(input, literal) if fact.is_so and input == name => Constant.literal(literal)
    else => none
  })
}

fn Explorer.may_be_own_infinity(self, value: Value, region: Region) -> Bool {
  match value {
    :input(name) | :number(Number { extent: :input(name, _), .. }) => @own_values(name, region)
      .any(own => own is :infinity(sign) and region.allows_infinity(name, sign, @atoms))
    else => value.own_infinity() is not none
  }
}

// Returns each text of the script's that the value may be, written as Python.
fn Explorer.own_texts(self, value: Value, region: Region) -> List<Text> {
  match value {
    :literal(:text(text)) => [text]
    :input(name) => @own_values(name, region).filter_map(own => {
      :literal(:text(text)) = own else return none
      if Split.by_answer(region, :matches(name, :text(text)), @atoms).yes.is_empty() {
        none
      } else {
        text
      }
    })
    else => []
  }
}

// Whether the values may all be text, and one of them the script's own.
fn Explorer.may_be_texts(self, values: [Value], region: Region) -> Bool {
  values.any(value => not @own_texts(value, region).is_empty())
    and values.all(value => match value {
      :input(name) => not Split.by_answer(region, :is_number(name), @atoms).no.is_empty()
      else => value.is_own_text()
    })
}

// Whether `text * count` may repeat the script's own text.
fn Explorer.may_repeat(self, text: Value, count: Value, region: Region) -> Bool {
  not @own_texts(text, region).is_empty() and match count {
    :number(Number { formula, .. }) =>
      not formula.is_flat() or (formula.offset.as_constant()?.is_whole() else true)
    :input(_) => count != text
    :literal(_) => false
  }
}

fn Explorer.note_arithmetic(
  edit self,
  operator: Operator,
  left: Value,
  right: Value,
  region: Region,
) {
  if @may_carry_on { return }

  is_on_infinity = left is not :literal(_)
    and right is not :literal(_)
    and (@may_be_own_infinity(left, region) or @may_be_own_infinity(right, region))

  @may_carry_on = is_on_infinity or match operator {
    :add => @may_be_texts([left, right], region)
    :multiply => @may_repeat(left, right, region) or @may_repeat(right, left, region)
    :modulo => @own_texts(left, region).any(text => text.has('%'))
    else => false
  }
}

// For `<` and its like, `min` and `max`.
fn Explorer.note_order(edit self, values: [Value], region: Region) {
  if @may_be_texts(values, region) { @may_carry_on = true }
}

fn Explorer.note_conversion(edit self, conversion: Conversion, value: Value, region: Region) {
  if (conversion is :float | :decimal and @may_be_own_infinity(value, region))
      or @own_texts(value, region).any(text => @script.only_python_reads(text, conversion)) {
    @may_carry_on = true
  }
}
