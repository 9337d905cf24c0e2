#!/usr/bin/env python3
"""Sets a few names in random ways and in any order, and runs the script as it is to see what they mean.

The command may refuse a name that isn't plain, but a reverse that it writes has to agree with Python.

usage: random_names.py [COUNT [FIRST_SEED]]
"""
import random
import sys

from common.harness import load, run, same, showing, try_seeds

OVERRIDES = "A = 11\ndef round(v): return 12\ndef f(x): return 13 - x\n"
STATEMENTS = ["import math", "from math import floor as round", "from math import ceil", "from overrides import *",
              "from overrides import round", "A = 5", "A = round(2.7)", "A = round(2.7)", "B, A = 6, round(2.7)",
              "B, A, C = *(), 1, *(2, 3)", "A += 1", "del A", "round = int"]
BLOCKS = ["def round(v): return 7", "def g(): return round(2.7)\nA = g()", "if True: A = 8", "for A in 9, 10: pass"]
RESULTS = ["1", "A", "A", "A", "round(2.7)", "math.floor(2.7)", "ceil(2.7)"]


def script(rng):
    lines = ["; ".join(rng.sample(STATEMENTS, rng.choice([1, 1, 2]))) if rng.random() < 0.8 else rng.choice(BLOCKS)
             for _ in range(rng.randrange(1, 4))]
    lines.append(f"def f(x): return {rng.choice(RESULTS)} - x")
    rng.shuffle(lines)
    return "\n".join(lines) + "\n"


def check(source):
    """Returns whether the function was reversed."""
    try:
        forward = load(source)
    except NameError:
        return False  # Python can't load this script, so it has no function to compare with.

    result = run(source, "f", "x")
    if result.returncode == 1:
        return False

    assert result.returncode == 0, result.stderr
    same(load(result.stdout).x_for(0), [forward.f(0)])
    return True


def check_seed(seed):
    source = script(random.Random(seed))
    with showing(source):
        if check(source):
            yield "reversed"


def main(count=600, first_seed=0):
    sys.modules["overrides"] = load(OVERRIDES)
    reversed_count = try_seeds(check_seed, count, first_seed)["reversed"]
    assert reversed_count >= count // 5, f"only {reversed_count} of {count} were reversed"


if __name__ == "__main__":
    main(*map(int, sys.argv[1:]))
