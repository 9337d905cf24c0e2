// With so few ends, generated ranges often touch or share one.
type End = Int where -3 <= it <= 3
data Cut { low: (End, Bool)?, high: (End, Bool)? }

fn bound(end: (End, Bool)) -> Bound { Bound { at: Fraction(end.0), is_included: end.1 } }

fn all_but(cuts: [Cut]) -> NumberSet {
  var set = NumberSet.everything()
  for cut in cuts {
    range = Range { low: cut.low.map(end => bound(end)), high: cut.high.map(end => bound(end)) }
    if not range.is_empty() { set = set.without(NumberSet { ranges: [range] }) }
  }

  set
}

fn is_tidy(set: NumberSet) -> Bool {
  for at, range in set.ranges {
    if range.is_empty() { return false }
    if at == 0 { continue }
    (some(end), some(start)) = (set.ranges[at - 1].high, range.low) else return false
    if Range { low: end.other_side(), high: start.other_side() }.is_empty() { return false }
  }

  true
}

expect Relation.below.to_zero().complement() == Relation.at_least.to_zero()

expect Relation.at_most.to_zero().intersection(Relation.at_least.to_zero())
  == Relation.equal.to_zero()

expect Relation.below.to_zero().intersection(Relation.at_least.to_zero()).is_empty()
expect Relation.equal.to_zero().ranges[0].only_number() == Fraction(0)

test "ranges stay in order, and apart" (first: List<Cut>, second: List<Cut>) {
  (a, b) = (all_but(first), all_but(second))
  expect is_tidy(a.intersection(b)) and is_tidy(a.without(b)) and is_tidy(a.complement())
  expect a.complement().complement() == a
}

type Factor = End where it != 0

expect Relation.above.to_zero().scaled(Fraction(-2)) == Relation.below.to_zero()

test "a shift or a scaling keeps the order, and can be undone" (cuts: List<Cut>, factor: Factor) {
  (set, by) = (all_but(cuts), Fraction(factor))
  expect is_tidy(set.shifted(by)) and set.shifted(by).shifted(by.negated()) == set
  expect is_tidy(set.scaled(by)) and set.scaled(by).scaled(by.reciprocal()) == set
}
