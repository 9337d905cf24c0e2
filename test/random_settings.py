#!/usr/bin/env python3
"""Fixes an input at random text, in quotes, and checks that it's then just that text.

The original says what the text equals, whether it's true, and what number a conversion reads from it.

usage: random_settings.py [COUNT [FIRST_SEED]]
"""
import random
import re
import sys

from common.authors import IMPORTS
from common.harness import load, refusal, reverse, run, same, try_seeds
from common.judges import MISUSE
from common.originals import CONVERSIONS, Word, original

PIECES = ["1", "0", "02134", "-", ".5", "/2", "e3", "inf", "None", "True", "red",
          "'", '"', "\\", "\\n", "\n", " ", "=", "ö"]


def check_seed(seed):
    rng = random.Random(seed)
    text = "".join(rng.choices(PIECES[:rng.choice([7, len(PIECES)])], k=rng.choice([0, 1, 1, 1, 2, 2, 3])))
    quote = rng.choice("'\"")
    setting = "--set", f"a={quote}{text}{quote}"
    same(reverse(f"def f(x, a): return x + (a == {text!r}) + 2 * (not a)", *setting).x_for(3), [2 if text else 0])

    # This script doesn't have the text in it.
    source = f"{IMPORTS}def f(x, a): return {rng.choice(list(CONVERSIONS))}(a) - x"
    result = run(source, "f", "x", *setting)
    try:
        number = original(source, CONVERSIONS)(0, {"a": Word(text)})
    except TypeError:
        number = None
    if number is None or re.search(r"e\d{6}", text):  # NOTES.md refuses such an exponent.
        same(refusal(result, source)[2], MISUSE)
    else:
        same(load(result.stdout).x_for(0), [number])


def main(count=100, first_seed=0):
    try_seeds(check_seed, count, first_seed)


if __name__ == "__main__":
    main(*map(int, sys.argv[1:]))
