import ./numbers { Relation }

fn ratio(top: Int, bottom: Int) -> Fraction {
  Fraction.ratio(Integer.from_int(top), Integer.from_int(bottom))
}

test "no int is divided by an int" {
  var atoms = Atoms()
  load = atoms.known(:input("load"))
  per_load = atoms.reciprocal(load)
  var names = Namespace(atoms, ["load"])
  expect names.known(Known.constant(ratio(-1, 3))) == "-Fraction(1, 3)"
  expect names.known(per_load.scaled(ratio(1, 3))) == "1 / (3 * load)"
  expect names.linear(Linear { slope: load.scaled(ratio(-10, 9)), offset: Known.one() })
    == "1 - 10 * target * load / 9"
  expect names.preparation() == ["load = _number(load)"]
}

test "conditions read as comparisons" {
  var names = Namespace(Atoms(), [])
  from_one = Relation.at_least.to_zero().shifted(Fraction(1))
  (allowed, expected) = each(
    (from_one, "target >= 1"),
    (Relation.equal.to_zero(), "target == 0"),
    (Relation.unequal.to_zero(), "target != 0"),
    (Relation.at_least.to_zero().without(from_one), "0 <= target < 1"),
    (Relation.above.to_zero().without(from_one).complement(), "(target <= 0 or target >= 1)"),
  )

  expect names.condition(Condition { subject: Linear.unknown(), allowed }) == expected
}

test "a nested sum is named, and is safe to work out whatever the inputs are" {
  var atoms = Atoms()
  a = atoms.known(:input("a"))
  inner = atoms.reciprocal(a.plus(Known.one()))
  outer = atoms.reciprocal(inner.plus(Known.one()))
  var names = Namespace(atoms, ["a"])
  expect names.known(outer) == "1 / part_2"
  expect names.preparation()
    == ["a = _number(a)", "part_2 = 1 / (a + 1) + 1 if (a + 1) != 0 else Fraction(0)"]
}

test "an input never hides a name that the function needs" {
  names = Namespace(Atoms(), ["target", "Range", "Range_"])
  expect [names.target, names.input("target"), names.input("Range")]
    == ["target_", "target", "Range__"]
}

expect integer(Integer.from_int(-2).pow(20_001)) == "-0x2" + "0".repeat(5_000)
