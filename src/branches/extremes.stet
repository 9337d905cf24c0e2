// `min` and `max`, which split a way wherever another of their numbers wins.
part of branches

fn Explorer.min_or_max(
  edit self,
  site: Site,
  values: [Value],
  beats: Relation,
  take region: Region,
) -> List<Outcome<Value>> fails Refusal {
  proved require beats is :below | :above

  // Python doesn't look at the only item in min([a]).
  if values is [item] { return only(region, item) }

  @note_order(values, region)
  operands = @as_numbers(site, values, :number, region) else return []
  @check_mixing(site, values)
  @pick(site, operands.value, beats, operands.region)
}

// Finds the number that beats the others, with the kind that Python gives it.
fn Explorer.pick(
  edit self,
  site: Site,
  given: [Number],
  beats: Relation,
  region: Region,
) -> List<Outcome<Value>> fails Refusal {
  proved require beats is :below | :above

  // The script's own infinity beats everything or nothing.
  best = Number.infinity(if beats == :above { 1 } else { -1 })
  if given.any(each => each.extent == best.extent) { return only(region, :number(best)) }
  numbers = given.filter(each => each.extent is not :infinity(_))
  if numbers.is_empty() { return only(region, :number(given[0])) }

  (formulas, kinds) = (numbers.map(each => each.formula), numbers.map(each => each.kind))
  @extreme(site, formulas, beats, region).map(winner => {
    number =
      numbers.first_where(each => each.formula == winner.value) else panic("it's one of them")
    kind = Kind.picked(kinds, formulas, winner.value, winner.region, @atoms)
    Outcome { region: winner.region, value: Value.number(Number { ..number, kind }) }
  })
}

// Whether the best is one of the numbers, and none of them beats it.
spec fn wins(
  best: Linear,
  numbers: [Linear],
  beats: Relation,
  inputs: Inputs,
  x: Rational,
) -> Bool {
  opaque
  numbers.has(best) and every number in numbers {
    not beats.relates(number.value(inputs, x), best.value(inputs, x))
  }
}

spec fn covers(outcomes: [Outcome<Linear>], inputs: Inputs, x: Rational) -> Bool {
  any outcome in outcomes { outcome.region.holds(inputs, x) }
}

spec fn all_win(
  outcomes: [Outcome<Linear>],
  numbers: [Linear],
  beats: Relation,
  inputs: Inputs,
  x: Rational,
) -> Bool {
  every outcome in outcomes {
    if outcome.region.holds(inputs, x) { wins(outcome.value, numbers, beats, inputs, x) }
  }
}

// Finds the number that beats the others.
fn Explorer.extreme(
  edit self,
  site: Site,
  numbers: [Linear],
  beats: Relation,
  region: Region,
) -> List<Outcome<Linear>> fails Refusal {
  proved require beats is :below | :above
  claim every inputs: Inputs, x: Rational {
    if succeeds and @atoms.agree_with(inputs) {
      covers(result, inputs, x) == region.holds(inputs, x)
        and all_win(result, numbers, beats, inputs, x)
    }
  }

  // It's only refused for having too many ways, and none of its ways goes uncounted.
  claim if fails { @ways > max_ways } else { @ways >= old @ways + result.size - 1 }

  var outcomes = only(region, numbers[0])
  for at in 1..numbers.size {
    before = outcomes.size
    outcomes = contest(outcomes, numbers[..at + 1], beats, @atoms)
    @count_split(site, 1 + outcomes.size - before)
  }

  outcomes
}

// Sets the last of the numbers against the best of the others. A tie goes to the flat one, so that
// a cap's range is in one piece in the reverse function.
fn contest(
  leaders: [Outcome<Linear>],
  numbers: [Linear],
  beats: Relation,
  atoms: Atoms,
) -> List<Outcome<Linear>> {
  proved require numbers.size > 0 and beats is :below | :above
  claim every inputs: Inputs, x: Rational {
    if atoms.agree_with(inputs)
        and all_win(leaders, numbers[..numbers.size - 1], beats, inputs, x) {
      covers(result, inputs, x) == covers(leaders, inputs, x)
        and all_win(result, numbers, beats, inputs, x)
    }
  }

  number = numbers[numbers.size - 1]
  var outcomes = List<Outcome<Linear>>()
  for at, best in leaders {
    invariant every inputs: Inputs, x: Rational {
      if atoms.agree_with(inputs)
          and all_win(leaders, numbers[..numbers.size - 1], beats, inputs, x) {
        covers(outcomes, inputs, x) == covers(leaders[..at], inputs, x)
          and all_win(outcomes, numbers, beats, inputs, x)
      }
    }

    (rival, favorite) = if number.is_flat() { (best.value, number) } else { (number, best.value) }
    prove every inputs: Inputs, x: Rational {
      if wins(best.value, numbers[..numbers.size - 1], beats, inputs, x) {
        if beats.relates(rival.value(inputs, x), favorite.value(inputs, x)) {
          wins(rival, numbers, beats, inputs, x)
        } else {
          wins(favorite, numbers, beats, inputs, x)
        }
      }
    }

    outcomes.append(
      Split.by_relation(best.region, rival, beats, favorite, atoms).outcomes(rival, favorite)
    )
  }

  outcomes
}
