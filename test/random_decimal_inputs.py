#!/usr/bin/env python3
"""Does as random_decimals.py does, where only the other inputs and their defaults are Decimals.

None of these functions may be refused, whichever input wins a min or a max, and even in a tie with x. For each
seed, a second function does `//` and other rounding on x itself.

usage: random_decimal_inputs.py [COUNT [FIRST_SEED]]
"""
import itertools
import random
import re
import sys
from decimal import Decimal
from fractions import Fraction

from common.harness import load, reverse, showing, try_seeds
from common.judges import has

START = "import math\nfrom decimal import Decimal\nDEBT = Decimal('-3')\ndef keep(v): return v\n"
DEFAULTS = ["-3", "DEBT", "Decimal('-2.5')", "DEBT * 2 + 3", "int(DEBT)", "min(DEBT, -3)", "max(-3, DEBT) + 0"]
OPERANDS = ["a", "a", "b", "b", "c", "held", "2", "-3", "-7"]
STEPS = [*["(K // K)", "(K % K)", "min(K, K)", "max(K, K)"] * 2, "min(K, K, K)", "(K + K)", "(K - K)", "(K * K)",
         "(K * 0 - 3)", "(K ** 1)", "(-K)", "(+K)", "abs(K)", "(K or K)", "(K if a < b else K)", "(K < K)", "keep(K)",
         "int(K)", "round(K)", "round(K, 1)", "math.floor(K)"]

# Each of these gives `held` a value that doesn't vary with x, though at one x it may be x itself.
HOLDS = ["held = a", "held = min(x, a)\n    assert x >= a", "held = max(b, x, a)\n    assert x <= a",
         "held = min(max(x, b), a)\n    assert x >= a", "held = max(x - a, 0) + b\n    assert x <= a"]
VALUES = [kind(number) for kind in (int, Decimal) for number in (-7, -3, 0, 2)]
STEPS_ON_X = [*["(V // K)"] * 4, "(V + K)", "(K - V)", "(V * K)", "min(V, K)", "max(K, V)", "abs(V)", "keep(V)",
              "int(V)", "round(V, -1)", "(V if x // K < K else K)"]
GRID = [-8, -7, -5, -3, 0, 2, 3]


def expression(rng, depth):
    if depth == 0 or rng.random() < 0.2:
        return rng.choice(OPERANDS)
    return re.sub(r"\bK\b", lambda _: expression(rng, depth - 1), rng.choice(STEPS))


def script(rng):
    formula = f"{expression(rng, 2)} {rng.choice(['//', '%'])} {expression(rng, 1)}"
    return f"{START}def f(x, a, b, c={rng.choice(DEFAULTS)}):\n    {rng.choice(HOLDS)}\n    return {formula}\n"


def stepped_script(rng):
    formula = "V"
    for step in rng.choices(STEPS_ON_X, k=rng.randrange(3)) + ["(V // K)", rng.choice(STEPS_ON_X)]:
        formula = formula.replace("V", step)
    formula = re.sub(r"\bK\b", lambda _: expression(rng, rng.choice([0, 0, 1])), formula).replace("V", "x")
    lines = ["assert -8 <= x <= 3", "held = a", f"return {formula}"]
    return f"{START}def f(x, a, b, c={rng.choice(DEFAULTS)}):\n" + "".join(f"    {line}\n" for line in lines)


def result(forward, x, others):
    try:
        return Fraction(forward.f(x, *others))
    except (ArithmeticError, AssertionError):
        return None


def check(source):
    forward, back = load(source), reverse(source)
    for others in itertools.product(VALUES, VALUES):
        results = {x: result(forward, x, others) for x in GRID}
        unreachable = back.unreachable_targets(*others)
        for target in {0, *results.values()} - {None}:
            answers = back.x_for(target, *others)
            where = f"for {target} with {others}, the answers are {answers}"
            assert all(has(answers, x) == (results[x] == target) for x in GRID), f"{where}, but f gives {results}"
            assert has(unreachable, target) == (not answers), f"{where}, but {unreachable} are unreachable"


def check_seed(seed):
    for source in script(random.Random(seed)), stepped_script(random.Random(seed)):
        with showing(source):
            check(source)


def main(count=200, first_seed=0):
    try_seeds(check_seed, count, first_seed)


if __name__ == "__main__":
    main(*map(int, sys.argv[1:]))
