#!/usr/bin/env python3
"""Does as random_formulas.py does, with other inputs that may be numbers, text or None.

The reverse has to raise TypeError just where some x makes the original raise it. That x may be a
lone number, so this finds every way through the original, by watching what it compares x with.

usage: random_inputs.py [COUNT [FIRST_SEED]]
"""
import functools
import math
import operator
import random
import sys
import traceback
from decimal import Decimal
from fractions import Fraction

from common.harness import load, run, showing, try_seeds, type_error
from random_formulas import Author, Word, check, original

IMPORTS = "import math\nfrom decimal import Decimal\nfrom fractions import Fraction\n"
VALUES = [None, None, *map(Word, ["", "", "red", "blue", "None", "0", "1", "0.5", "1/2"]),
          *map(Fraction, [0, 0, 1, 1, 2, -1, "1/2"])]
REACH = 3  # The steps of a rounded value are only found for an x within this of zero.


def exactly(convert):
    """Returns the conversion without its rounding, and with TypeError for text that it can't read."""
    def call(value):
        if isinstance(value, str):
            try:
                convert(value)
            except (ValueError, ArithmeticError):
                raise TypeError
        return Fraction(int(value) if convert is int else value)
    return call


CONVERSIONS = {convert.__name__: exactly(convert) for convert in (float, int, Fraction, Decimal)}


class AnyInputAuthor(Author):
    """Also uses the other inputs in the ways that text and None allow."""

    def __init__(self, rng):
        super().__init__(rng)
        self.others = ["a", "b", "c"]

    def choose(self, depth, *templates):
        """As fill. In a template, I is an input or an expression that gives one, and E is == or !=."""
        parts = {"I": lambda: self.rng.choice([*self.others * 4, "(a or b)", "(b and c)", "min([a])"]),
                 "E": lambda: self.rng.choice(["==", "!="])}
        words = self.rng.choice(templates).split(" ")
        return self.fill(depth, " ".join(parts[word]() if word in parts else word for word in words))

    def known(self, depth):
        if self.rng.random() < 0.4:
            return self.rng.choice(["0", "1", "2"])
        if depth > 0 and self.rng.random() < 0.3:
            return self.choose(depth, "( I or K)", "( I and K)", "(K if I is None else I )", "(+ I )", "abs( I )",
                               "float( I )", "int( I )", "Fraction( I )", "Decimal( I )")
        return super().known(depth)

    def condition(self, depth):
        if self.rng.random() < 0.3:
            return super().condition(depth)
        return self.choose(depth, "I", "not I", "I is None", "I is not None", "I E 'red'", "I E ''", "I E 0",
                           "I E K", "I E I", "I E I", "I E V", "V E I", "I E I E I", "I in ('blue', 1, None)",
                           "(C and C)", "(C or C)")

    def statement(self, depth):
        return self.choose(depth, "if C: return V", "if C: return K", "if C: return I",
                           "if C: y = V", "if C: y = V\n    elif C: y = K", "if C: unused = V", "if C: c = I",
                           "assert C", "if C: raise ValueError")

    def script(self):
        lines = [self.statement(self.rng.choice([1, 2, 2, 3])) for _ in range(1 + self.rng.randrange(4))]
        lines = ["y = x", *lines, self.fill(self.rng.randrange(1, 4), "return V")]
        return IMPORTS + "def f(x, a, b, c):\n" + "".join(f"    {line}\n" for line in lines)


@functools.cache
def halves(slope, offset):
    """Returns each x at which slope * x + offset is a whole number or a half. No rounding varies between those."""
    low, high = sorted(slope * x + offset for x in (-REACH, REACH))
    return {(Fraction(n, 2) - offset) / slope for n in range(math.ceil(2 * low), math.floor(2 * high) + 1) if slope}


class Watched:
    """A value that depends on x. Each comparison of it adds the x at which the two sides meet to `turns`."""

    def __init__(self, value, slope, x, turns):
        self.value, self.slope, self.x, self.turns = value, slope, x, turns

    def like(self, value, slope):
        return Watched(value, slope, self.x, self.turns)

    def __add__(self, other):
        if isinstance(other, Watched):
            return self.like(self.value + other.value, self.slope + other.slope)
        return self.like(self.value + other, self.slope)

    def __mul__(self, other):
        return self.like(self.value * other, self.slope * other)

    def __truediv__(self, other):
        return self.like(self.value / other, self.slope / other)

    def compare(self, relation, other):
        if not isinstance(other, (int, Fraction, Watched)):
            return relation(self.value, other)
        difference = self - other
        if difference.slope:
            self.turns.add(self.x - difference.value / difference.slope)
        return relation(difference.value, 0)

    def rounded(self, rounding):
        self.turns.update(halves(self.slope, self.value - self.slope * self.x))
        return rounding(self.value)

    def __round__(self, digits=0):
        scale = Fraction(10) ** digits
        return (self * scale).rounded(round) / scale

    __radd__, __rmul__ = __add__, __mul__
    def __floor__(self): return self.rounded(math.floor)
    def __ceil__(self): return self.rounded(math.ceil)
    def __trunc__(self): return self.rounded(math.trunc)
    def __int__(self): return self.rounded(int)
    def __floordiv__(self, other): return math.floor(self / other)
    def __neg__(self): return self * -1
    def __sub__(self, other): return self + -other
    def __rsub__(self, other): return -self + other
    def __abs__(self): return -self if self < 0 else self
    def __bool__(self): return self != 0
    def __eq__(self, other): return self.compare(operator.eq, other)
    def __lt__(self, other): return self.compare(operator.lt, other)
    def __le__(self, other): return self.compare(operator.le, other)
    def __gt__(self, other): return self.compare(operator.gt, other)
    def __ge__(self, other): return self.compare(operator.ge, other)


class Wary(Watched):
    """An x that can't even be tested for equality with text, though what's worked out from it can."""

    def compare(self, relation, other):
        if isinstance(other, str):
            raise TypeError
        return super().compare(relation, other)


def every_way(kind=Watched):
    """Yields x at, between and beyond the turns, until running the original on them finds no new ones."""
    turns, tried = {Fraction(0)}, set()
    while True:
        points = sorted(turns)
        points += [(low + high) / 2 for low, high in zip(points, points[1:])] + [points[0] - 1, points[-1] + 1]
        if tried.issuperset(points):
            return
        for x in set(points) - tried:
            yield kind(x, Fraction(1), x, turns)
            tried.add(x)


def lines_that_raise(error_type, forward, others, tolerated=(), kind=Watched):
    """Returns each line of the script at which some x causes this error."""
    lines = set()
    for x in every_way(kind):
        try:
            forward(x, others)
        except error_type as error:
            frames = traceback.walk_tb(error.__traceback__)
            lines.add([line for frame, line in frames if frame.f_code.co_filename == "script.py"][-1])
        except tolerated:
            pass
    return lines


def check_any(forward, back, report, others, is_complete=False):
    def number_or_none(x, others):
        result = forward(x, others)
        return None if isinstance(result, str) else result

    if lines_that_raise(TypeError, forward, others):
        assert type_error(back.x_for, 1, **others).endswith("isn't a number")
        assert type_error(back.x_for, back.Range(), **others).endswith("isn't a number")
        assert type_error(back.unreachable_targets, **others).endswith("isn't a number")
    else:
        check(number_or_none, back, report, others, is_complete)


def check_seed(seed):
    rng = random.Random(seed)
    author = AnyInputAuthor(rng)
    source = author.script()
    with showing(source):
        result = run(source, "f", "x")
        assert result.returncode == 0, result.stderr
        forward, back = original(source, CONVERSIONS), load(result.stdout)
        for _ in range(12):
            others = {name: rng.choice(VALUES) for name in author.others}
            with showing(f"with {others}"):
                check_any(forward, back, result.stderr, others)


def main(count=200, first_seed=0):
    try_seeds(check_seed, count, first_seed)


if __name__ == "__main__":
    main(*map(int, sys.argv[1:]))
