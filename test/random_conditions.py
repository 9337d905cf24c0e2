#!/usr/bin/env python3
"""Puts a step behind random tests of two other inputs, and checks that it's refused just when it should be.

Each test is about one input, so a few values of each find every way through the original.

usage: random_conditions.py [COUNT [FIRST_SEED]]
"""
import itertools
import random
import sys
from fractions import Fraction

from common.harness import load, run, try_seeds
from common.judges import check_any
from common.originals import Reached, Word, original, reached
from common.watching import lines_that_raise

TESTS = ["I", "I", "I is None", "I == ''", "I == 'red'", "I in ('red', 'blue')", "I in (None, '', 0)",
         "I == 0", "I == 1", "I > 0", "-I"]
VALUES = [None, *map(Word, ["", "red", "blue", "other"]), *map(Fraction, [-1, 0, 1, 2])]
CALLS = [{"a": a, "b": b} for a, b in itertools.product(VALUES, VALUES)]
CALLS_WITH_NUMBERS = [call for call in CALLS if all(isinstance(value, Fraction) for value in call.values())]

# Each step is refused just if one of these calls reaches it.
STEPS = {"x * x": CALLS, "x * None": CALLS_WITH_NUMBERS}


def condition(rng, depth):
    if depth > 0 and rng.random() < 0.7:
        return f"({condition(rng, depth - 1)} {rng.choice(['and', 'and', 'or'])} {condition(rng, depth - 1)})"
    return rng.choice(["", "not "]) + rng.choice(TESTS).replace("I", rng.choice("aaaab"))


def check_seed(seed):
    """Yields the step, with whether it was refused."""
    rng = random.Random(seed)
    step = rng.choice(list(STEPS))
    template = f"def f(x, a, b):\n    if {condition(rng, 2)} and {condition(rng, 1)}: return STEP\n    return x\n"
    source = template.replace("STEP", step)
    marked = original(template.replace("STEP", "reached()"), {"reached": reached})
    is_reached = any(lines_that_raise(Reached, marked, call, tolerated=TypeError) for call in STEPS[step])
    result = run(source, "f", "x")
    assert result.returncode == (1 if is_reached else 0), f"{source}{result.stderr}"
    if not is_reached:
        forward, back = original(source), load(result.stdout)
        for call in rng.sample(CALLS, 6):
            check_any(forward, back, result.stderr, call)
    yield step, is_reached


def main(count=300, first_seed=0):
    endings = try_seeds(check_seed, count, first_seed)
    assert all(endings[step, is_refused] >= count // 20 for step in STEPS for is_refused in (False, True)), endings


if __name__ == "__main__":
    main(*map(int, sys.argv[1:]))
