import ./fraction { Fraction }
import ./syntax { Syntax }

fn cases_of(body: Str) -> List<Case> {
  script = Syntax.parse("def f(x, a):\n {body}")
  var explored = branches.explore(script, script.functions["f"], "x")
  solve(explored.branches, edit explored.atoms)
}

fn end(at: Int, is_included: Bool) -> End { End { at: Known.constant(Fraction(at)), is_included } }

test "a cap gives a value below it, and a range at it" {
  [sloped, flat] = cases_of("return min(x / 2 + 1, 5)") else panic("there are two cases")
  expect sloped.region.bounds(Linear.unknown()) == Relation.below.to_zero().shifted(Fraction(5))
  expect sloped.answer
    == :value(Linear.unknown().scaled(Fraction(2)).plus(Linear.constant(Fraction(-2))))
  expect flat.region.bounds(Linear.unknown()) == Relation.equal.to_zero().shifted(Fraction(5))
  expect flat.answer == :stretch([:spans([Span { low: end(8, true), high: none }])])
}

test "a falling branch turns its condition around" {
  [falling] = cases_of("if x > 1: return 10 - 3 * x") else panic("there's one case")
  expect falling.region.bounds(Linear.unknown()) == Relation.below.to_zero().shifted(Fraction(7))
}

test "a slope that may be zero gives a flat case too" {
  expect cases_of("return a * x").map(each => each.answer) is [:value(_), :stretch([])]
  expect cases_of("return x / a").map(each => each.answer) is [:value(_)]
}

test "a limit is solved only if its slope's sign is known" {
  expect cases_of("if a * x > 1: return 0")[0].answer is :stretch([:unsolved(_)])
  expect cases_of("if a < 0 and a * x > 1: return 0")[0].answer is :stretch([:spans([span])])
    and span.low is none
}

test "yes-or-no inputs that a step doesn't depend on don't multiply its checks" {
  script = Syntax.parse("""
    def f(x, a, b, c, load):
      if a: x += 1
      if b == c: x += 2
      if c is None: return x
      return x / load
    """)

  var explored = branches.explore(script, script.functions["f"], "x")
  [check] = checks(explored.misuses, edit explored.atoms) else panic("there's one check")
  expect check.region.facts.map(fact => (fact.question, fact.is_so))
    == [(:matches("c", :none_value), false), (:is_finite("load"), false)]
}
