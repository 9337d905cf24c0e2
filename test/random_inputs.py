#!/usr/bin/env python3
"""Does as random_formulas.py does, with other inputs that may be numbers, text or None.

The reverse has to raise TypeError just where some x makes the original raise it. That x may be a
lone number, so this finds every way through the original, by watching what it compares x with.

usage: random_inputs.py [COUNT [FIRST_SEED]]
"""
import random
import sys
from fractions import Fraction

from common.harness import load, run, showing, try_seeds, type_error
from common.originals import CONVERSIONS, Word, original
from common.watching import lines_that_raise
from random_formulas import Author, check

IMPORTS = "import math\nfrom decimal import Decimal\nfrom fractions import Fraction\n"
VALUES = [None, None, *map(Word, ["", "", "red", "blue", "None", "0", "1", "0.5", "1/2"]),
          *map(Fraction, [0, 0, 1, 1, 2, -1, "1/2"])]


class AnyInputAuthor(Author):
    """Also uses the other inputs in the ways that text and None allow."""

    def __init__(self, rng):
        super().__init__(rng)
        self.others = ["a", "b", "c"]

    def choose(self, depth, *templates):
        """As fill. In a template, I is an input or an expression that gives one, and E is == or !=."""
        parts = {"I": lambda: self.rng.choice([*self.others * 4, "(a or b)", "(b and c)", "min([a])"]),
                 "E": lambda: self.rng.choice(["==", "!="])}
        words = self.rng.choice(templates).split(" ")
        return self.fill(depth, " ".join(parts[word]() if word in parts else word for word in words))

    def known(self, depth):
        if self.rng.random() < 0.4:
            return self.rng.choice(["0", "1", "2"])
        if depth > 0 and self.rng.random() < 0.3:
            return self.choose(depth, "( I or K)", "( I and K)", "(K if I is None else I )", "(+ I )", "abs( I )",
                               "float( I )", "int( I )", "Fraction( I )", "Decimal( I )")
        return super().known(depth)

    def condition(self, depth):
        if self.rng.random() < 0.3:
            return super().condition(depth)
        return self.choose(depth, "I", "not I", "I is None", "I is not None", "I E 'red'", "I E ''", "I E 0",
                           "I E K", "I E I", "I E I", "I E V", "V E I", "I E I E I", "I in ('blue', 1, None)",
                           "(C and C)", "(C or C)")

    def statement(self, depth):
        return self.choose(depth, "if C: return V", "if C: return K", "if C: return I",
                           "if C: y = V", "if C: y = V\n    elif C: y = K", "if C: unused = V", "if C: c = I",
                           "assert C", "if C: raise ValueError")

    def script(self):
        lines = [self.statement(self.rng.choice([1, 2, 2, 3])) for _ in range(1 + self.rng.randrange(4))]
        lines = ["y = x", *lines, self.fill(self.rng.randrange(1, 4), "return V")]
        return IMPORTS + "def f(x, a, b, c):\n" + "".join(f"    {line}\n" for line in lines)


def check_any(forward, back, report, others, is_complete=False):
    def number_or_none(x, others):
        result = forward(x, others)
        return None if isinstance(result, str) else result

    if lines_that_raise(TypeError, forward, others):
        assert type_error(back.x_for, 1, **others).endswith("isn't a number")
        assert type_error(back.x_for, back.Range(), **others).endswith("isn't a number")
        assert type_error(back.unreachable_targets, **others).endswith("isn't a number")
    else:
        check(number_or_none, back, report, others, is_complete)


def check_seed(seed):
    rng = random.Random(seed)
    author = AnyInputAuthor(rng)
    source = author.script()
    with showing(source):
        result = run(source, "f", "x")
        assert result.returncode == 0, result.stderr
        forward, back = original(source, CONVERSIONS), load(result.stdout)
        for _ in range(12):
            others = {name: rng.choice(VALUES) for name in author.others}
            with showing(f"with {others}"):
                check_any(forward, back, result.stderr, others)


def main(count=200, first_seed=0):
    try_seeds(check_seed, count, first_seed)


if __name__ == "__main__":
    main(*map(int, sys.argv[1:]))
