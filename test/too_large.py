#!/usr/bin/env python3
"""Tries functions with so many ways through them that their reverses would fill memory."""
import pathlib
from fractions import Fraction

from common.harness import load, refusal, run, run_tests, same

TOO_LARGE = "the function has more than 10,000 ways through it"
TABLE = {f"key {n}": n for n in range(100)}
START = f"T = {TABLE}\ndef capped(v, cap): return v if v < cap else cap\n"
COUNT = 30
INPUTS = [f"{letter}{n}" for n in range(COUNT) for letter in "ab"]

# Each kind of step that splits a way. A and B are inputs that no other step has.
SPLITS = ["min(x, A)", "max(A, B)", "abs(A)", "(x < A)", "(A == B)", "(0 < A < B)", "(A is None)", "(not A)",
          "(A or 1)", "(A and 2)", "(1 if A else 2)", "(A in (1, 2))", "T[A]", "T.get(A, 0)", "(A in T)",
          "capped(x, A)"]


def battery(years):
    lines = "".join(f"    total += min(kwh * (1 - fade) ** {year}, 5000)\n" for year in range(years))
    return f"def output(kwh, fade=0.02):\n    total = 0\n{lines}    return total\n"


def test_twenty_years_are_refused_until_the_fade_is_set():
    result = run(battery(20), "output", "kwh", "-o", "reverse.py", time_limit=10)
    same((result.returncode, result.stderr),
         (1, "backward: script.py:16: can't reverse `min(kwh * (1 - fade) ** 13, 5000)`: "
             f"{TOO_LARGE}, so try fixing fade with --set\n"))
    assert not pathlib.Path("reverse.py").exists()

    back = load(run(battery(20), "output", "kwh", "--set", "fade=0.02").stdout)
    same(back.kwh_for(100_000), [back.Range(at_least=5000 / Fraction("0.98") ** 19)])


def test_twelve_years_are_reversed():
    result = run(battery(12), "output", "kwh")
    assert result.returncode == 0 and "def kwh_for(target, fade=Fraction(1, 50)):" in result.stdout, result.stderr


def copies(template):
    return [template.replace("A", f"a{n}").replace("B", f"b{n}") for n in range(COUNT)]


def check_refused(*lines):
    """The reason names every input but the one that's been set."""
    source = f"{START}def f(x, fixed, {', '.join(INPUTS)}):\n    y = 0\n" + "".join(f"    {line}\n" for line in lines)
    result = run(source, "f", "x", "--set", "fixed=1", time_limit=20)
    same(refusal(result, source)[2], f"{TOO_LARGE}, so try fixing {', '.join(INPUTS)} with --set")


def test_any_step_that_splits_is_counted():
    for split in SPLITS:
        check_refused(*copies(f"y += {split}"), "return y")
    check_refused(*copies("if A: y += 1"), "return y")


def test_the_ways_are_counted_within_one_line():
    check_refused(f"return {' + '.join(copies('min(x, A)'))}")
    check_refused(f"return max({', '.join(copies('min(x, A)'))})")
    check_refused(f"return x / max({', '.join(INPUTS)})")

    # Each tie decides whether the divisor is a Decimal.
    check_refused(*copies("assert A <= B"), *copies("y += min(B, A)"), "return x // y")


def test_ways_that_end_in_an_error_are_counted():
    check_refused("y = T[a0] + T[a1]", "if T[a2] >= 0: raise ValueError")


def test_the_limit_is_exact():
    source = f"{START}def f(x, a, b):\n    GUARD\n    return x + T[a] + T[b]\n"
    same(run(source.replace("GUARD", "pass"), "f", "x").returncode, 0)
    same(refusal(run(source.replace("GUARD", "assert x"), "f", "x"), source),
         (5, "T[b]", f"{TOO_LARGE}, so try fixing a, b with --set"))


def test_set_is_not_offered_if_no_input_is_left():
    source = "def f(x):\n" + "    x = abs(2 * x - 1)\n" * COUNT + "    return x\n"
    same(refusal(run(source, "f", "x", time_limit=20), source)[2], TOO_LARGE)


run_tests(globals())
