#!/usr/bin/env python3
"""Reverses random functions, and judges the answers by running the originals in Python's fractions.

usage: random_formulas.py [COUNT [FIRST_SEED]]
"""
import random
import sys
from fractions import Fraction

from common.authors import NUMBERS, Author
from common.harness import load, run, showing, try_seeds
from common.judges import check_answers
from common.originals import original


def check_seed(seed):
    rng = random.Random(seed)
    author = Author(rng)
    source = author.script()
    with showing(source):
        result = run(source, "f", "x")
        assert result.returncode == 0, result.stderr
        forward, back = original(source), load(result.stdout)
        for _ in range(3 ** len(author.others)):
            others = {name: Fraction(rng.choice(NUMBERS)) for name in author.others}
            check_answers(forward, back, result.stderr, others, is_complete=not others)


def main(count=300, first_seed=0):
    try_seeds(check_seed, count, first_seed)


if __name__ == "__main__":
    main(*map(int, sys.argv[1:]))
