#!/usr/bin/env python3
"""Reverses random arithmetic that mixes ints and Decimals, and runs the originals with Python's real Decimal.

The other random tests put Fraction in its place, though // and % round the two differently.

usage: random_decimals.py [COUNT [FIRST_SEED]]
"""
import itertools
import random
import re
import sys
from decimal import Decimal
from fractions import Fraction

from common.harness import load, run, same, showing, try_seeds

START = "import math\nfrom decimal import Decimal\nSTEP = Decimal('-2.5')\ndef keep(v): return v\n"
OPERANDS = ["a", "b", "2", "3", "-7", "Decimal(a)", "Decimal(b)", "Decimal('2')", "STEP"]
STEPS = [*["(K // K)", "(K % K)"] * 3, "(K + K)", "(K - K)", "(K * K)", "(K / Decimal(4))", "(K ** 1)", "(-K)", "(+K)",
         "abs(K)", "min(K, K)", "max(K, K)", "(K or K)", "(K if a < b else K)", "(K < K)", "keep(K)", "Decimal(K)",
         "int(K)", "round(K)", "round(K, 1)", "math.floor(K)"]
VALUES = [-7, -2, 0, 2, 3, Decimal(-7), Decimal(2)]


def expression(rng, depth):
    if depth == 0 or rng.random() < 0.2:
        return rng.choice(OPERANDS)
    return re.sub(r"\bK\b", lambda _: expression(rng, depth - 1), rng.choice(STEPS))


def check(source):
    """Returns whether the function was reversed."""
    result = run(source, "f", "x")
    if result.returncode == 1 and re.search("min|max", source) and "may or may not be a Decimal" in result.stderr:
        return False

    assert result.returncode == 0, result.stderr
    forward, back = load(source), load(result.stdout)
    for a, b in itertools.product(VALUES, VALUES):
        try:
            answers = [Fraction(forward.f(0, a, b))]
        except ArithmeticError:
            answers = []
        same(back.x_for(0, a, b), answers)
    return True


def check_seed(seed):
    rng = random.Random(seed)
    formula = f"{expression(rng, 2)} {rng.choice(['//', '%'])} {expression(rng, 1)}"
    source = f"{START}def f(x, a, b): return {formula} - x\n"
    with showing(source):
        yield "reversed" if check(source) else "refused"


def main(count=300, first_seed=0):
    refused = try_seeds(check_seed, count, first_seed)["refused"]
    assert refused <= count / 10, f"{refused} of {count} were refused"


if __name__ == "__main__":
    main(*map(int, sys.argv[1:]))
