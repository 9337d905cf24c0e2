import ./numbers { Relation }

type Quarters = Int where -14 <= it <= 14

fn eighths(count: Int) -> Fraction { Fraction.ratio(Integer.from_int(count), Integer.from_int(8)) }
fn bound(end: (Quarters, Bool)) -> Bound { Bound { at: eighths(2 * end.0), is_included: end.1 } }

// The library's rounding, which shares nothing with the steps' ends.
fn Rounding.applied(self, x: Fraction) -> Fraction {
  Fraction.whole(x.numerator.div_rounded(x.denominator, @mode) else panic("it's a fraction"))
}

test "a half belongs to the even step" {
  (step, is_included) = each((2, true), (3, false), (-2, true), (-3, false))
  expect Rounding.nearest.before(NumberSet.only(Fraction(step))).ranges == [
    Range {
      low: Bound { at: eighths(8 * step - 4), is_included },
      high: Bound { at: eighths(8 * step + 4), is_included },
    },
  ]
}

test "nothing rounds to a number between two steps" {
  (rounding, half) = (each(Rounding.all), NumberSet.only(eighths(4)))
  expect rounding.before(half).is_empty()
  expect rounding.before(half.complement()) == NumberSet.everything()
}

expect Rounding.truncate.before(Relation.at_least.to_zero())
  == Relation.above.to_zero().shifted(Fraction(-1))

test "a range's steps are found in both directions" (
  low: (Quarters, Bool),
  high: (Quarters, Bool),
) {
  rounding = each(Rounding.all)
  set = NumberSet.of([Range { low: bound(low), high: bound(high) }])
  var steps = List<Fraction>()
  for count in -40..=40 {
    x = eighths(count)
    expect rounding.before(set).has(x) == set.has(rounding.applied(x))
    if set.has(x) { steps.push(rounding.applied(x)) }
  }

  ends = rounding.after(set).ranges.map(range => (range.low?.at, range.high?.at))
  expect ends == if steps.is_empty() { [] } else { [(copy steps.first(), copy steps.last())] }
}
