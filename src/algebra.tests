test "like terms combine and cancel" {
  var atoms = Atoms()
  (a, b) = (atoms.known(:input("a")), atoms.known(:input("b")))
  expect a.plus(b).plus(a) == b.plus(a.scaled(Fraction(2)))
  expect a.plus(Known.one()).plus(a.negated()).as_constant() == Fraction(1)
  expect a.plus(Known.one()).as_constant() is none
  expect atoms.product(a, b) == atoms.product(b, a)
}

test "dividing by a sum cancels any multiple of it" {
  var atoms = Atoms()
  (a, b) = (atoms.known(:input("a")), atoms.known(:input("b")))
  sum = Known.one().plus(a.negated())
  per_sum = atoms.reciprocal(sum.scaled(Fraction(-1)))
  expect atoms.product(sum.scaled(Fraction(3)), per_sum) == Known.constant(Fraction(-3))

  // A sum that's left by itself is a sum again.
  (product, per_b) = (atoms.product(sum, b), atoms.reciprocal(b))
  expect atoms.product(product, per_b) == sum
}

test "repeated products stay small" {
  var atoms = Atoms()
  var value = atoms.known(:input("a"))
  for _ in 0..100 { value = atoms.product(value, value).plus(Known.one()) }
  expect value.terms.size == 2 and atoms.all.size == 100
}

test "a product doesn't depend on the order of its factors" (picks: List<(Bool, Bool, Bool)>) {
  var atoms = Atoms()
  inputs = ["a", "b", "c", "d"].map(name => atoms.known(:input(name)))
  factors = picks.map(((is_odd, is_late, divides)) => {
    input = inputs[(if is_odd { 1 } else { 0 }) + if is_late { 2 } else { 0 }]
    if divides { atoms.reciprocal(input) } else { input }
  })

  var forward = Known.one(), backward = Known.one()
  for factor in factors { forward = atoms.product(forward, factor) }
  for factor in factors.reversed() { backward = atoms.product(factor, backward) }
  expect forward == backward
  inverse = atoms.reciprocal(backward)
  expect atoms.product(forward, inverse) == Known.one()
}

test "a rounded value mixes only with itself, and with what's flat" {
  x = Linear.unknown()
  down = Linear.of_stairs(Stairs { rounding: :floor, of: x })
  other = each(
    x,
    Linear.of_stairs(Stairs { rounding: :ceiling, of: x }),
    Linear.of_stairs(Stairs { rounding: :floor, of: x.scaled(Fraction(2)) }),
    Linear.of_stairs(Stairs { rounding: :floor, of: down }),
  )

  expect not down.mixes_with(other) and down.minus(down).plus(other) == other
  expect down.plus(Linear.of_stairs(Stairs { rounding: :floor, of: x })) == down.scaled(Fraction(2))
  expect down.scaled(Fraction(0)) == Linear.constant(Fraction(0))
}
