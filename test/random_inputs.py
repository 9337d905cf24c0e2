#!/usr/bin/env python3
"""Does as random_formulas.py does, with other inputs that may be numbers, text or None.

The reverse has to raise TypeError just where some x makes the original raise it. That x may be a
lone number, so this finds every way through the original, by watching what it compares x with.

usage: random_inputs.py [COUNT [FIRST_SEED]]
"""
import random
import sys

from common.authors import ANY_VALUES, AnyInputAuthor
from common.harness import load, run, showing, try_seeds
from common.judges import check_any
from common.originals import CONVERSIONS, original


def check_seed(seed):
    rng = random.Random(seed)
    author = AnyInputAuthor(rng)
    source = author.script()
    with showing(source):
        result = run(source, "f", "x")
        assert result.returncode == 0, result.stderr
        forward, back = original(source, CONVERSIONS), load(result.stdout)
        for _ in range(12):
            others = {name: rng.choice(ANY_VALUES) for name in author.others}
            with showing(f"with {others}"):
                check_any(forward, back, result.stderr, others)


def main(count=200, first_seed=0):
    try_seeds(check_seed, count, first_seed)


if __name__ == "__main__":
    main(*map(int, sys.argv[1:]))
