// The built-in functions, apart from `round` and `math`'s roundings.
part of branches

fn Explorer.builtin(
  edit self,
  site: Site,
  builtin: Builtin,
  values: [Value],
  take region: Region,
) -> List<Outcome<Value>> fails Refusal {
  match builtin {
    :min => @min_or_max(site, values, :below, region)
    :max => @min_or_max(site, values, :above, region)
    :abs => {
      operand = @as_number(site, values[0], :number, region) else return []
      @pick(site, [operand.value, operand.value.negated()], :above, operand.region)
    }
    :plus => {
      operand = @as_number(site, values[0], :number, region) else return []
      only(operand.region, :number(operand.value))
    }
    :convert(conversion) => @convert(site, conversion, values[0], region)
  }
}

fn Explorer.convert(
  edit self,
  site: Site,
  conversion: Conversion,
  value: Value,
  take region: Region,
) -> List<Outcome<Value>> fails Refusal {
  if value is :literal(:text(text)) and @script.number_in(text, conversion) is some(number) {
    return @evaluate(number, Map(), region)
  }

  @note_conversion(conversion, value, region)
  checked = if value is :input(name) {
    @as_converted(site, name, conversion, region)
  } else {
    @as_number(site, value, :finite, region)
  }

  operand = checked else return []
  only(operand.region, :number(match conversion {
    :int => @rounded(:truncate, operand.value)
    :decimal => Number { formula: operand.value.formula, kind: :decimal }
    :float | :fraction => Number { formula: operand.value.formula }
  }))
}
