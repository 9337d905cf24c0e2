import ./syntax { Syntax }

fn explore_source(source: Str) -> Explored {
  script = Syntax.parse(source)
  explore(script, script.functions["f"], "x")
}

// Returns what f gives for each x from -2 to 4, with a dash where it gives no number.
fn results(body: Str, before: Str = "") -> Text {
  branches = explore_source("{before}\ndef f(x):\n {body}").branches
  var cells = List<Text>()
  for whole in -2..=4 {
    x = Fraction(whole)
    cells.push(match branches.filter(each => each.region.bounds(Linear.unknown()).has(x)) {
      [] => "-"
      [Branch { formula, .. }] =>
        "{x.times(formula.slope.constant_part()).plus(formula.offset.constant_part())}"
      else => "overlap"
    })
  }

  cells.join(" ")
}

fn refusal(body: Str, before: Str = "") -> Text {
  _ = results(body, before) catch Refusal(e) { return "{e.site.excerpt}: {e.reason}" }
  "not refused"
}

expect results("return 0.1 * (1 - x) / 3") == "1/10 1/15 1/30 0 -1/30 -1/15 -1/10"
expect results("return max(0, min(x, 2.5, 3))") == "0 0 0 1 2 5/2 5/2"
expect results("return abs(x - 1)") == "3 2 1 0 1 2 3"
expect results("return 0 < x <= 2") == "0 0 0 1 1 0 0"
expect results("return x and 7 or -x + 9") == "7 7 9 7 7 7 7"
expect results("return 5 if not x else 6 if x != 2 else +x") == "6 6 5 6 2 6 6"
expect results("a, x = x, 2\n a *= x\n return a") == "-4 -2 0 2 4 6 8"
expect results("if x < 0: y = 1\n elif x < 2: return 2\n else: y = x\n return y") == "1 1 2 2 2 3 4"

test "there's no result where Python raises an error or returns no number" {
  expect results("assert x > -2\n if x == 0: raise ValueError\n if x < 3: return 1")
    == "- 1 - 1 1 - -"
  expect results("if x > 0: y = x\n return y") == "- - - 1 2 3 4"
  expect results("return x / (x > 1)") == "- - - - 2 3 4"
  expect results("return 'low' if x < 0 else None if x < 2 else x") == "- - - - 2 3 4"
}

test "a step that can't be reversed is named" {
  expect refusal("return 1 + x * (x + 1) / 2") == "x * (x + 1): both factors depend on x"
  expect refusal("return 1 / x") == "1 / x: the divisor depends on x"
  expect refusal("while x: pass") == "while x: pass: it's a loop"
  expect refusal("return x + 'a'") == "x + 'a': it uses text or None as a number"
}

expect refusal("if x > 2 and x < 1: return x * x") == "not refused"

test "caps on one formula add branches, and don't multiply them" {
  var source = "def f(x, allowance): return 0"
  for tier in 0..30 { source.add(" + max(x - allowance - {tier}, 0)") }
  expect explore_source(source).branches.size == 31
}

test "a script's constants are read" {
  expect results("return min(x, CAP)", "LOW, HIGH = 1, 3\nCAP: float = HIGH - LOW")
    == "-2 -1 0 1 2 2 2"

  // An assignment anywhere in a function makes the name local.
  expect results("if x > 0: CAP = 1\n return CAP", "CAP = 2") == "- - - 1 1 1 1"
}

test "a name that isn't plainly constant is refused" {
  twice = each(
    "A = 1\nA += 1",
    "A = 1\nif debug: A = 2",
    "A = 1\ndef g(b=(A := 2)): pass",
    "A = 1\ndef g():\n global A\n A = 2",
  )
  expect refusal("return A", twice) == "A: the script sets A in more than one place"
  expect refusal("return A", "from settings import A")
    == "A: it isn't an input, a variable or a constant of this script"
  expect refusal("return A", "A = input()")
    == "input(): it calls a function whose reverse isn't known"
  expect refusal("return A", "A = B\nB = A") == "A: A is defined in terms of itself"
}

test "conversions to exact numbers are followed" {
  imports = "import decimal\nfrom fractions import Fraction as F"
  expect results("return F(x, 2) + F('1/4') + decimal.Decimal('.25') + float(1)", imports)
    == "1/2 1 3/2 2 5/2 3 7/2"
  expect refusal("return float('nan')") == "float('nan'): it can't be read as a finite number"
}

test "infinity is compared and picked as Python does, and is no result" {
  before = "import math as m\nfrom math import inf as TOP"
  top = each("m.inf", "TOP", "float('inf')", "-float('-inf')", "abs(-TOP)", "+TOP")
  expect results("return max(min(x, {top}), -{top}) if {top} else 9", before) == "-2 -1 0 1 2 3 4"
  expect results("return x if x > 0 else max(x, {top})", before) == "- - - 1 2 3 4"
  expect results("return -TOP < x < {top} == TOP != 1", before) == "1 1 1 1 1 1 1"
  expect refusal("return 0 * {top}", before) == "0 * {top}: it does arithmetic on infinity"
}

test "what only looks like infinity is refused" {
  (step, before) = each(
    ("math.inf", ""),
    ("math.inf", "import numpy as math"),
    ("inf", "from math import *"),
    ("inf", "from math import inf\ninf = 5"),
    ("float('inf')", "from numpy import float"),
    ("Decimal('inf')", "from decimal import Decimal"),
  )

  expect refusal("return x < {step}", before).starts_with("{step}: ")
  expect results("inf = 1\n return min(x, inf)", "from math import inf") == "-2 -1 0 1 1 1 1"
}

test "the script's other functions are followed" {
  clamp = "TOP = 3\ndef clamp(v, low=0, *, high=TOP): return max(low, min(v, high))"
  expect results("return clamp(x)", clamp) == "0 0 0 1 2 3 3"
  expect results("TOP = 9\n return clamp(clamp(x, -1), high=2, low=-9)", clamp) == "-1 -1 0 1 2 2 2"
  expect results("return g(x)", "def g(y):\n if y > 0: return y") == "- - - 1 2 3 4"
}

test "a helper sees its own variables, and not its caller's" {
  expect results("y = 5\n return g(x) + y", "def g(x):\n if x > 0: y = 1\n return y")
    == "- - - 6 6 6 6"
  expect results("return g(x + 1, x)", "def g(x, y): return x - y") == "1 1 1 1 1 1 1"
}

test "a call that can't be followed is refused" {
  expect refusal("return f(x - 1)") == "f(x - 1): f is defined in terms of itself"
  expect refusal("return g(x)", "def g(y): return y * y") == "y * y: both factors depend on x"

  call = each("g()", "g(x, 1)", "g(x, y=1)", "g(x, z=1)", "g(**x)")
  expect refusal("return {call}", "def g(y): return y")
    == "{call}: its arguments can't be matched with the parameters of g"
}

test "a step that doesn't depend on the chosen input may round or take a power" {
  (step, expected) = each(
    ("-7 // 2", "-4"),
    ("-7 % 2.5", "1/2"),
    ("int(-3.5)", "-3"),
    ("round(2.5)", "2"),
    ("round(-3.5)", "-4"),
    ("round(0.125, 2)", "3/25"),
    ("math.ceil(-1.5)", "-1"),
    ("math.floor(-1.5)", "-2"),
    ("1.5 ** -3", "8/27"),
    ("0 ** 0", "1"),
    ("0 ** -1", "-"),
    ("1 % 0", "-"),
  )

  expect results("return {step}", "import math").starts_with("{expected} ")
}

test "a rounded value is tested as Python does" {
  expect results("return int(x / 2) == 0") == "0 1 1 1 0 0 0"
  expect results("return round(x / 2) == 0 or round(x / 2) == 2") == "0 1 1 1 0 1 1"
  expect results("return x if x // -3 < 0 else 9") == "9 9 9 1 2 3 4"
  expect results("return x if 0 < round(x // 2 * 0.45, 1) <= 0.4 else 9") == "9 9 9 9 2 3 9"
}

test "a step that only a value between two steps could reach isn't refused" {
  condition = each("0 < int(x) < 1", "int(x) > 30 and x < 31", "round(x // 1 * 2.5) == 1")
  expect refusal("if {condition}: return x * x + None") == "not refused"
}

test "values that aren't from the same rounded value are refused together" {
  (a, b) = each(
    ("x", "int(x)"),
    ("int(x)", "int(x + 1)"),
    ("x // 1", "int(x)"),
    ("int(x)", "round(int(x))"),
  )

  step = each("A + B", "B - A", "A < B", "A == B", "0 <= A != B", "min(A, 1, B)", "max([B, A])")
    .replace("A", a)
    .replace("B", b)
  expect refusal("return {step}")
    == "{step}: two of its values depend on x, but not through the same rounded value"
}

test "a rounded value may be written twice" {
  step =
    each("int(x) + 2 * int(x)", "max(x // 2, 9 - math.floor(x / 2))", "round(x) < -round(x, 0)")
  expect refusal("return {step}", "import math") == "not refused"
}

test "a remainder or a power of the chosen input is refused" {
  step = each("x % 2", "int(x) % 2")
  expect refusal("return 1 + {step}")
    == "{step}: it rounds a value that depends on x to find a remainder"
  expect refusal("return int(x) * int(x)") == "int(x) * int(x): both factors depend on x"
  expect refusal("return 7 // int(x)") == "7 // int(x): the divisor depends on x"
  expect refusal("return round(7, int(x))") == "round(7, int(x)): a power isn't linear in x"
  expect refusal("return x ** 2") == "x ** 2: a power isn't linear in x"
  expect refusal("return 2 ** x") == "2 ** x: a power isn't linear in x"
  expect refusal("return x * 2 ** 0.5")
    == "2 ** 0.5: the exponent isn't a whole number between -10000 and 10000"
}

test "a context may come from a module that isn't Python's own" {
  before =
    each("from money import context", "import money.context as context", "from . import context")
  expect refusal(
    "return round(Decimal(x), 1)",
    "from decimal import Decimal\n{before}\ncontext.rounding = 1",
  ) == "round(Decimal(x), 1): the value may be a Decimal, and line 3 may set Decimal's rounding"
}

test "text and None are compared as Python does" {
  helper = "def g(y):\n if y > 0: return y"
  expect results("return 9 if g(x) is None else g(x)", helper) == "9 9 9 1 2 3 4"
  expect results("return g(x) or '' or 7", helper) == "7 7 7 1 2 3 4"
  expect results("kind = 'a' if x not in (0, 2) else \"b\"\n return kind == 'b'") == "0 0 1 0 1 0 0"
  expect refusal("return 'a' < 'b'") == "'a' < 'b': it uses text or None as a number"
}

test "the only item of a min or a max may be text or None" {
  expect results("return max([None]) or min(['']) or max([x])") == "-2 -1 0 1 2 3 4"
}

test "an input is never two choices at once" {
  var source = "def f(x, kind):"
  for choice in 0..30 { source.add("\n if kind == 'k{choice}': x += {choice}") }
  expect explore_source("{source}\n return x").branches.size == 31
}

test "a test of other inputs splits a branch in two, whatever they may be" {
  condition = each("A", "A == B", "A == 2 * k", "x == A")
  var source = "def f(x, k, a0, a1, a2, a3, a4, a5, b0, b1, b2, b3, b4, b5):"
  for at in 0..6 {
    source.add("\n if {condition.replace("A", "a{at}").replace("B", "b{at}")}: y = {at}")
  }

  expect explore_source("{source}\n return x").branches.size == 64
}

test "tiers that grow with another input don't multiply either" {
  var source = "def f(x, days): return 0"
  for tier in 0..30 { source.add(" + min(max(x - {tier} * days, 0), days)") }
  expect explore_source(source).branches.size <= 3 * 32  // for days above, at and below zero
}

test "a script's own max is followed, unless the built-in one may have been used first" {
  own = "def max(a, b): return 1"
  expect results("return min(x, CAP)", "{own}\nCAP = max(2, 3)") == "-2 -1 0 1 1 1 1"
  expect refusal("return min(x, CAP)", "CAP = max(2, 3)\n{own}")
    == "max(2, 3): the script sets max in more than one place"
}

test "a name is refused if Python may find another meaning for it, or none" {
  expect refusal("return A", "A = round(2.7)\nfrom math import floor as round")
    == "round(2.7): the script sets round in more than one place"
  expect refusal("return math.floor(2.7)")
    == "math.floor(2.7): it calls a function whose reverse isn't known"
  expect refusal("return B", "A, B, C = *(), 1, *(2, 3)")
    == "B: it isn't an input, a variable or a constant of this script"
  expect refusal("return x\nfrom overrides import *")
    == "def f(x): ...: an `import *` may have replaced f"
}

test "the script's own text is the number that a conversion reads from it" {
  before = "from decimal import Decimal\nRATE = '0.5'\ndef g(count=' 3'): return int(count)"
  expect results("return x * Decimal(RATE) + g() + int('1')", before) == "3 7/2 4 9/2 5 11/2 6"
  expect refusal("return int(RATE)", before) == "int(RATE): it uses text or None as a number"
}

test "text isn't read by a conversion that Python would refuse it for" {
  call = each("float('1/2')", "Decimal('1/2')")
  expect refusal("return {call}", "from decimal import Decimal")
    == "{call}: it can't be read as a finite number"
}

test "a power that's built up in steps is refused, and doesn't overflow" {
  steps = each("\n a = a ** 10000".repeat(5), "\n a *= a".repeat(70))
  expect explore_source("def f(x, a):{steps}\n return x * a") fails Refusal {
    reason: "it takes another input to a power beyond 10000",
    ..,
  }
}

type Exponent = Int where -120 <= it <= 120 and it != 0
type Growth = raise(Exponent) | square | times_first | over_first

test "a power is refused at the step that takes it past the limit" (steps: List<Growth>) {
  base = each("a", "a + 1", "round(a)")
  var source = "def f(x, a):\n first = y = {base}", power = 1, line: Int? = none
  for at, step in steps {
    (text, next) = match step {
      :raise(exponent) => ("y **= {exponent}", power * exponent)
      :square => ("y *= y", power * 2)
      :times_first => ("y *= first", power + 1)
      :over_first => ("y /= first", power - 1)
    }

    source.add("\n {text}")
    if line is none { power = next }
    if line is none and power.abs() > 10_000 { line = at + 3 }
  }

  var refused: Int? = none
  _ = explore_source("{source}\n return x * y") catch Refusal(e) { refused = e.site.line }
  expect refused == line
}

// The chosen input itself can't be looked up in a table that has a text key, but `+x` can.
const table_t = `T = {-1: 5, 1.0: 6, '2': 7, None: 8, 1 + 2: 9}`

expect results("return T[+x]", table_t) == "- 5 - 6 - 9 -"
expect results("return T[x // 2]", table_t) == "5 5 - - 6 6 -"
expect results("return T['2' if x < 0 else None if x < 2 else 2]", table_t) == "7 7 8 8 - - -"
expect results("return T[x]", `T = {}`) == "- - - - - - -"

expect results("return T.get(+x)", table_t) == "- 5 - 6 - 9 -"
expect results("return T.get(+x) is None", table_t) == "1 0 1 0 1 0 1"
expect results("return T.get(+x, 2 * x)", table_t) == "-4 5 0 6 4 9 8"
expect results("return (+x in T) + 2 * (x + 2 not in T)", table_t) == "2 1 2 1 2 3 2"
expect results("return T.get(x, 3) + (x in T)", `T = {}`) == "3 3 3 3 3 3 3"

// The fallback is worked out even if it isn't needed.
expect results("return T.get(1, T[+x])", table_t) == "- 6 - 6 - 6 -"
expect refusal("return T.get(1, x * x)", table_t) == "x * x: both factors depend on x"

test "get takes a key and a fallback, by position" {
  call = each("T.get()", "T.get(1, 2, 3)", "T.get(1, default=2)")
  expect refusal("return {call}", table_t) == "{call}: get can't be reversed with these arguments"
}

test "a key that has been found is never missing, or another key" {
  key = each("k", "+x", "int(k)", "round(x)")
  source = "{table_t}\ndef f(x, k):\n if {key} in T: return T.get({key}) + T[{key}]"
  expect explore_source(source).branches.size == if key == "k" { 5 } else { 3 }
}

test "a table may be made from constants, helpers and other tables" {
  before = `A = 2; S, T = {'a': 3}, {A: half(8), S['a']: -A}; B = T[2]`
  expect results(
    "return T[x] + g()",
    "def half(v): return v / 2\n{before}\ndef g(b=T[3]): return b + B",
  ) == "- - - - 6 0 -"
}

test "of equal keys, the last one's value counts" {
  (first, last) = each(
    ("1", "1"),
    ("1", "True"),
    ("1.0", "Decimal(1)"),
    ("Decimal('1.0')", "Fraction(2, 2)"),
    ("None", "None"),
    ("'é'", `"\xe9"`),
    ("math.inf", "-float('-inf')"),
  )

  imports = "import math\nfrom decimal import Decimal\nfrom fractions import Fraction"
  expect results("return T[{first}]", "{imports}\nT = \{{first}: 5, {last}: 6, -math.inf: 7}")
    == "6 6 6 6 6 6 6"
}

test "a table with a row that can't be worked out is refused whole" {
  not_linear = "it isn't linear arithmetic, a comparison, a cap or a minimum"
  (row, step, reason) = each(
    ("2: [3]", "[3]", not_linear),
    (`2: {3: 4}`, `{3: 4}`, not_linear),
    ("(2, 3): 4", "(2, 3)", not_linear),
    ("2: S", "S", "a table can only have a key looked up in it"),
    ("**S", "S", "`**` doesn't write its keys out"),
    ("2: input()", "input()", "it calls a function whose reverse isn't known"),
    ("2: T[1]", "T[1]", "T is defined in terms of itself"),
  )

  expect refusal("return T[1]", "S = \{}\nT = \{1: 1, {row}}")
    == "T[1]: T has `{step}` on line 2, and {reason}"
}

test "only a table at the top level is looked up in" {
  (body, before) = each(
    ("return T[0]", "T = [1]"),
    ("return T[0]", "T = dict(a=1)"),
    ("return T[0]", `T = {n: 1 for n in (0, 1)}`),
    ("T = 1\n return T[0]", `T = {0: 1}`),
  )

  expect refusal(body, before).starts_with("T[0]: it isn't linear arithmetic")
}

test "a table that the script may change is refused" {
  change = each(
    "T[1] = 2",
    "T[1] *= 2",
    "del T[1]",
    "T.update(a=2)",
    "if debug: T.clear()",
    "def g(): T[1] = 2",
    "def g(T=T): T[1] = 2",
    "def g(): return T",
    "class C: t = T",
    "load_overrides(T)",
    "for t in [T]: t[1] = 2",
    "(T or 0)[1] = 2",
    "registry[T]",
    "dict.update(T, a=2)",
    "dict(t=T)['t'][1] = 2",
    `ALL = {'t': T}`,
    "max(T, S, key=len)[1] = 2",
    "from settings import print; print(T)",
    "def g(print): print(T)",
    "U = T; U[1] = 2",
    "if debug: U = T",
    "U, V = both = T, 1",
  )

  expect refusal("return T[1]", "T = \{1: 1}\n{change}")
    == "T[1]: line 2 may change T, or hands it to code that may"
}

test "a table that's set twice is refused" {
  change = each(`T = {1: 2}`, `T |= {1: 2}`, "T = 5", "def g():\n global T")
  expect refusal("return T[1]", "T = \{1: 1}\n{change}")
    == "T[1]: the script sets T in more than one place"
}

test "the rest of the script may read a table" {
  use = each(
    "print('rates', T, len(T), sorted(T), ', '.join(T), *T)",
    "for key, value in T.items(): pass",
    `best = [f'{T} {key}' for key in T if T != {}] + [max(T, key=T.get)]`,
    `S = {**T, 1: 2}; S[1] = 3; show(dict(T), T.copy(), T | S, **T)`,
    "import json; json.dumps(T)",
    "def g(T): T[1] = 2",
    "@cache\ndef g(T): T[1] = 2",
  )

  expect results("return T[x]", "T = \{1: 1}\n{use}") == "- - - 1 - - -"
}

test "a table may have two names, and is changed through either" {
  names = each(`T = U = {1: 1}`, `U = {1: 1}; T = U`, `T = {1: 1}; V = T; U = V`)
  expect results("return T[x] + U[x]", names) == "- - - 2 - - -"
  expect refusal("return T[1]", "{names}\nU[1] = 2")
    == "T[1]: line 2 may change T, or hands it to code that may"

  rebinding = each(`U |= {1: 2}`, "U[1] = 2; U = 0", `U[1] = 2; U = {}`)
  expect refusal("return T[1]", "{names}\n{rebinding}")
    == "T[1]: the script sets U in more than one place"
}

expect refusal("return T[1]", `T, U = both = {1: 1}, {}`).starts_with("T[1]: it isn't linear")

const texts = """
  WORD = 'lfp'
  WORDS = \{1: 2, None: 3, WORD: 4}
  NAMES = \{1: 'lfp'}
  NUMBERS = \{1: 2, None: 3}
  def keep(v): return v
  def name(v='lfp'): return v
  """

// Puts the value in place of V in the step. The input `fixed` is set to text, and `free` isn't set.
fn text_refusal(step: Str, value: Str) -> Refusal? {
  script = Syntax.parse(
    "{texts}\ndef f(x, fixed, free='lfp'):\n y = x\n return {step.replace("V", "({value})")}"
  )

  _ = explore(script, script.functions["f"], "x", Map.of_pairs([
    ("fixed", :literal(:text("'lfp'"))),
  ])) catch e {
    return e
  }

  none
}

test "the chosen input is never tested against the script's text, however the two get there" {
  value = each("x", "y", "keep(x)", "x or 1", "y if free else x", "min([x])", "NUMBERS.get(0, x)")
  text = each("'lfp'", "''", "WORD", "NAMES[1]", "name()", "fixed", "(free or 'lfp')")
  step = each("V == T", "T != V", "V < T", "T >= V", "0 < V == T").replace("T", text)
  expect text_refusal(step, value) is some(Refusal { site, reason })
    and site.excerpt == step.replace("V", "({value})")
    and reason == "it tests x against text, but the chosen input has to be a number"
}

test "the chosen input is never looked up among text" {
  value = each("x", "y", "keep(x)", "x or 1", "y if free else x", "min([x])", "NUMBERS.get(0, x)")
  step = each(
    "WORDS[V]",
    "WORDS.get(V)",
    "WORDS.get(V, 0)",
    "V in WORDS",
    "V not in WORDS",
    "V in (1, 'lfp')",
    "V not in ['lfp']",
  )

  expect text_refusal(step, value) is some(Refusal { site, reason })
    and site.excerpt == step.replace("V", "({value})")
    and reason == "it tests x against text, but the chosen input has to be a number"
}

test "a number that's worked out from the chosen input may be tested against text" {
  value = each("x + 0", "1 * x", "--x", "+x", "abs(x)", "min(x, 5)", "float(x)", "int(x)", "x > 0")
  expect text_refusal(each("V == 'lfp'", "fixed != V", "WORDS[V]", "V in WORDS"), value) is none
}

test "the chosen input may be tested against None or another input" {
  step =
    each("V is None", "V in (1, None)", "V == free", "NUMBERS[V]", "NAMES[V]", "WORDS.get(1, V)")
  expect text_refusal(step, "x") is none
}
