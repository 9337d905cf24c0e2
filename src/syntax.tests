// These tests call the real Python.

fn first_action(source: Str) -> Action { Syntax.parse(source).functions["f"].body[0].action }

fn returned_form(expression: Str, before: Str = "") -> Form {
  :give(value) = first_action("{before}\ndef f(x): return {expression}") else panic("it returns")
  value.form
}

fn number(top: Int, bottom: Int) -> Form {
  :number(Integer.from_int(top), Integer.from_int(bottom))
}

expect returned_form("0.1") == number(1, 10)
expect returned_form("1_2.5e-3") == number(1, 80)
expect returned_form("0.12345678901234567") == number(12345678901234567, 100000000000000000)
expect returned_form("1e999999999") == :unsupported("its exponent is too large")
expect returned_form("x") == :local("x")

test "long chains stay shallow" {
  expect returned_form("x" + " + 1".repeat(500)) is :arithmetic(_, steps) and steps.size == 500
  source = "def f(x):\n  if x: pass\n" + "  elif x: pass\n".repeat(300)
  expect first_action(source) is :branch(arms, _) and arms.size == 301
}

test "a tree that's as deep as Python allows still crosses" {
  (open, close) = each(
    ("-(", ")"),
    ("+(", ")"),
    ("1 + (", ")"),
    ("min(1, ", ")"),
    ("1 < (", ")"),
    ("round(", ", 1)"),
    ("round(1, ", ")"),
    ("(", " not in (1,))"),
    ("T[", "]"),
    ("T.get(1, ", ")"),
    ("(", " not in T)"),
  )
  expect returned_form(open.repeat(150) + "x" + close.repeat(150), `T = {}`) is not :unsupported(_)
}

test "min isn't trusted if the script may have replaced it" {
  expect returned_form("min(x, 1)") is :builtin(:min, _)
  before =
    each("from numpy import *", "from numpy import min", "min = max", "def g():\n global min")
  expect returned_form("min(x, 1)", before) is :unsupported(_)
}

test "a function that may not be what it seems is unsupported" {
  source = each(
    "@double\ndef f(x): return x",
    "async def f(x): return x",
    "def f(x):\n  return x\n  yield",
    "def f(x): return x\nf = abs",
    "def f(x, *rest): return x",
  )

  expect first_action(source) is :unsupported(_)
}

test "the script isn't run" {
  expect first_action("raise SystemExit\ndef f(x): return x") is :give(_)
}

test "what isn't Python is reported" {
  expect Syntax.parse("x = 1\ndef f(:") fails InvalidPython { message: "line 2: invalid syntax" }
  expect Syntax.parse("return 1") fails InvalidPython {
    message: "line 1: 'return' outside function",
  }

  expect Syntax.parse([0xff]) fails InvalidPython { .. }
  expect Syntax.parse("x\0") fails InvalidPython { .. }
  expect Syntax.parse("# coding: hex\nx") fails InvalidPython { .. }
}

test "a value from the command line is text just if it isn't written as a number" {
  digits = each("", "-", " +") + each("0", "1_0", "2.", ".5", "2.5")
  exponent = each("", "e5", "E-99999", "e000000007", "e100000", "E-100_000", "e+12345678 ")
  expect Syntax.parse_value(digits + exponent).form is not :literal(_)
  expect Syntax.parse_value("code" + digits + exponent).form is :literal(_)
  expect Syntax.parse_value(digits + exponent + "th").form is :literal(_)
}

test "a value from the command line keeps a quote mark that has no partner" {
  (value, text) = each(
    (`"`, `'"'`),
    (`'`, `"'"`),
    (`"1`, `'"1'`),
    (`1'`, `"1'"`),
    (`"1'`, `'"1\''`),
    (` "1"`, `' "1"'`),
  )

  expect Syntax.parse_value(value).form == :literal(:text(text))
}

test "True, False or None in any letter case is never text, unless it's in quotes" {
  (word, meaning) =
    each(("True", number(1, 1)), ("False", number(0, 1)), ("None", Form.literal(:none_value)))
  capitals = each(0..(1 << word.size))
  var spelled = ""
  for at in 0..word.size {
    letter = word[at..at + 1]
    spelled.add(if (capitals >> at) & 1 == 1 { letter.upper_ascii() } else { letter.lower_ascii() })
  }

  form = Syntax.parse_value(spelled).form
  if spelled == word {
    expect form == meaning
  } else {
    expect form is :unsupported(advice)
      and advice.contains(word)
      and advice.contains("\"{spelled}\"")
  }

  expect Syntax.parse_value("\"{spelled}\"").form == :literal(:text("'{spelled}'"))
}

test "any other word from the command line is text" {
  word = each("no", "off", "null", "falsey", "nonet", "untrue", "t")
  expect Syntax.parse_value(word).form == :literal(:text("'{word}'"))
}
