#!/usr/bin/env python3
"""Judges the command's list of unreachable targets by running scripts with Python's real infinity and text.

The other judges stop where the reverse raises TypeError, but Python may carry on. Each script here gives at most 10,
unless it gets past such a step. So `target > 10` has to be listed just if it can't.
"""
import itertools
import math

from common.harness import load, run

START = "import math\nfrom decimal import Decimal\nfrom fractions import Fraction\n"
VALUES = {"math.inf": "inf", "-math.inf": "-inf", "'5%s'": "5%s", "'inf'": "'inf'", "None": "None"}  # And for --set.
STEPS = ["v - 2", "2 + v", "v * 2", "x * v", "v * 0.5", "1 / v", "v // 2", "v % 2", "2 % v", "v ** 2", "v + v", "v * v",
         "v + b", "b - v", "v - None", "-v", "abs(v) - 1", "v < v", "v >= b", "v > 2", "v < None", "min(v, v)",
         "max(b, v)", "min(v, 2)", "round(v)", "math.ceil(v)"]
CONVERSIONS = ["int(v)", "float(v)", "Decimal(v)", "Fraction(v)"]

# The ways for a script's own value to become v: lines above f, f's last parameter, an expression and options.
SOURCES = [
    ("T = {'pro': VALUE}", "a=0", "T[plan]", []),
    ("def own(value=VALUE): return value", "a=0", "own()", []),
    ("", "a=0", "a", ["--set", "a=SETTING"]),
    ("OWN = VALUE", "a=OWN", "a", []),
]

# The reverse can't work these out, so it asks for them on each call.
HARD_DEFAULTS = [("Decimal('Infinity')", "a - 1"), ("float('-Inf')", "1 / a"), ("TOP - 1", "a * 2"),
                 ("top()", "a + 1"), ("LIMITS['day']['cap']", "a - 1"), ("YEAR + '-06'", "a < b"),
                 ("f'{2024}-06'", "a * 2"), ("str(2024)", "max(a, b)"), ("math.pi", "a * x"),
                 ("math.sqrt(len(YEAR))", "a + b"), ("RATES['day']['peak']", "x * a")]
HARD_START = ("from math import inf as TOP\nYEAR = '2024'\ndef top(): return [TOP][0]\n"
              "LIMITS = {'day': {'cap': math.inf}}\nRATES = {'day': {'peak': 3}}\n")

GUARDS = ["x > a", "x < a", "x > -a", "a < 100", "abs(a) <= 100", "a != math.inf", "a < math.inf", "a == 7", "not a",
          "a is None", "a == 'none'", "min(x, a) == a", "x > b > a", "x > b and b >= a", "b >= a", "a == b and x > b",
          "max(a, b) < x", "x < min(a, b)"]


def gets_past(source, calls):
    """Whether some call gives more than 10."""
    forward = load(source).f
    for x, others in itertools.product([50, 51], calls):
        try:
            if forward(x, **others) > 10:
                return True
        except (TypeError, ValueError, ArithmeticError):
            pass
    return False


def check(above, parameters, lines, calls, options=()):
    """Returns whether the script gets past its step."""
    body = "".join(f"        {line}\n" for line in lines)
    source = (f"{START}{above}\ndef f(x, plan='pro', {parameters}):\n"
              f"    if plan == 'pro':\n{body}    return min(x, 10)\n")
    result, is_reached = run(source, "f", "x", *options), gets_past(source, calls)
    assert result.returncode == 0, f"{source}{result.stderr}"
    for report in result.stderr, load(result.stdout).__doc__:
        assert ("target > 10" in report) != is_reached, f"{source}with {options}:\n{report}"
    return is_reached


def steps():
    """Each step meets each value, and the sources take turns.

    Only the call says whether another input's text can be converted, so the command never rules out what follows that.
    """
    cases = [*zip(itertools.product(STEPS, VALUES), itertools.cycle(SOURCES)),
             *zip(itertools.product(CONVERSIONS, VALUES), itertools.cycle(SOURCES[:-1])),
             *(((step, "math.inf"), SOURCES[-1]) for step in CONVERSIONS)]
    for (step, value), source in cases:
        above, parameter, own, options = source
        options = [option.replace("SETTING", VALUES[value]) for option in options]
        calls = [{"b": b, **({"a": eval(value)} if options else {})} for b in (2, "b")]
        lines = [f"v = {own}", f"unused = {step}", f"if v == {value}: return x"]
        yield check(above.replace("VALUE", value), f"b=2, {parameter}", lines, calls, options)


def other_ways():
    for default, step in HARD_DEFAULTS:
        lines = [f"unused = {step}", "if a in (math.inf, -math.inf, '2024', '2024-06'): return x"]
        yield check(HARD_START, f"b=2, a={default}", lines, [{"b": 2}, {"b": "b"}])

    yield check("", "a=0", ["unused = round(2, math.inf)", "return x"], [{}])

    # A default only counts where it can get to the step.
    for guard, default in itertools.product(GUARDS, ["math.inf", "-math.inf"]):
        lines = [f"if {guard}:", "    unused = a - 1", f"    if a == {default}: return x"]
        yield check("", f"b=2, a={default}", lines, [{"b": b} for b in (-math.inf, 2, 99, math.inf)])

    # The caller brings a value that the script has itself.
    for value, step in itertools.product(["math.inf", "'ab'"], ["a * 2", "a / 2", "a < a", "round(a)"]):
        yield check("", "a=0", [f"if a == {value}:", f"    unused = {step}", "    return x"], [{"a": eval(value)}])


for endings in list(steps()), list(other_ways()):
    assert min(endings.count(True), endings.count(False)) >= len(endings) // 4, endings
