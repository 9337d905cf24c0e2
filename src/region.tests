// The region where value - limit has this relation to zero.
fn Region.given(
  self,
  value: Linear,
  relation: Relation,
  limit: Int,
  atoms: Atoms = Atoms(),
) -> Region? {
  @restricted(value.minus(Linear.constant(Fraction(limit))), relation.to_zero(), atoms)
}

test "conditions on multiples of one formula are combined" {
  x = Linear.unknown()
  region = Region.everywhere().given(x, :at_least, 2) else panic("it has points")
  expect region.given(x.scaled(Fraction(-3)), :above, -6) is none

  point = region.given(x.scaled(Fraction(-3)), :at_least, -6) else panic("it has a point")
  expect point.conditions.size == 1
  expect point.bounds(x.scaled(Fraction(5))) == Relation.equal.to_zero().shifted(Fraction(10))
}

test "a condition on a constant is settled at once" {
  expect Region.everywhere().given(Linear.constant(Fraction(1)), :above, 0) == Region.everywhere()
  expect Region.everywhere().given(Linear.constant(Fraction(1)), :above, 1) is none
}

test "a factor is dropped only if its sign is known, and only the sign matters" {
  var atoms = Atoms()
  load = atoms.known(:input("load"))
  (x, product) = (Linear.unknown(), Linear.unknown().times(load, edit atoms))
  negative =
    Region.everywhere().given(Linear.flat(load), :below, 0, atoms) else panic("it has points")
  expect negative.given(product, :above, 0, atoms) == negative.given(x, :below, 0, atoms)
  expect negative.given(product, :above, 1, atoms)?.bounds(x) == NumberSet.everything()

  nonzero = Region.everywhere().where_nonzero(load, edit atoms) else panic("it has points")
  expect nonzero.given(product, :equal, 0, atoms) == nonzero.given(x, :equal, 0, atoms)
  expect nonzero.given(product, :above, 0, atoms)?.bounds(x) == NumberSet.everything()
}

test "nothing is left where a divisor is zero" {
  var atoms = Atoms()
  sum = atoms.known(:input("load")).plus(Known.one())
  region = Region.everywhere().given(Linear.flat(sum), :equal, 0, atoms) else panic("it has points")
  expect region.where_nonzero(sum, edit atoms) is none
  expect region.where_nonzero(Known.zero(), edit atoms) is none
}

test "two conditions with the same slope limit the other inputs" {
  var atoms = Atoms()
  days = Linear.flat(atoms.known(:input("days")))
  x = Linear.unknown()
  (past_ten, past_twenty) = (x.minus(days.scaled(Fraction(10))), x.minus(days.scaled(Fraction(20))))
  between =
    Region.everywhere().given(past_ten, :above, 0, atoms)?.given(past_twenty, :below, 0, atoms)
  expect between?.bounds(days) == Relation.above.to_zero()
}

fn Region.told(self, question: Question, is_so: Bool) -> Region {
  (copy self).assuming(question, is_so, Atoms()) else panic("it has points")
}

test "regions are joined only if one answer is all that differs" {
  (a, b) = (Question.is_true("a"), Question.is_true("b"))
  with_a = Region.everywhere().told(a, true)
  expect with_a.told(b, true).joined(with_a.told(b, false)) == with_a
  expect with_a.told(b, true).joined(with_a.told(:is_true("c"), false)) is none
  expect with_a.told(b, true).joined(Region.everywhere().told(a, false).told(b, false)) is none
  expect with_a.joined(with_a) is none
}

test "a condition on a rounded value becomes one on the unknown" {
  (all, x) = (Region.everywhere(), Linear.unknown())
  down = Linear.of_stairs(Stairs { rounding: :floor, of: x })
  expect all.given(down, :above, 2) == all.given(x, :at_least, 3)
  expect all.given(down, :above, 2)?.given(down, :below, 3) is none
  expect all.given(down.scaled(Fraction(2)), :unequal, 5) == all
}

test "a rounded value is bounded by its lowest and highest steps" {
  x = Linear.unknown()
  up = Linear.of_stairs(Stairs { rounding: :ceiling, of: x })
  again = Linear.of_stairs(Stairs { rounding: :truncate, of: up.scaled(Fraction(-3)) })
  expect Region.everywhere().given(x, :above, 0)?.bounds(again)
    == Relation.at_most.to_zero().shifted(Fraction(-3))
}
