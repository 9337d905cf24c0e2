"""Finds every way through an original, by watching what it compares x with."""
import functools
import math
import operator
import traceback
from fractions import Fraction

REACH = 3  # The steps of a rounded value are only found for an x within this of zero.


@functools.cache
def halves(slope, offset):
    """Returns each x at which slope * x + offset is a whole number or a half. No rounding varies between those."""
    low, high = sorted(slope * x + offset for x in (-REACH, REACH))
    return {(Fraction(n, 2) - offset) / slope for n in range(math.ceil(2 * low), math.floor(2 * high) + 1) if slope}


class Watched:
    """A value that depends on x. Each comparison of it adds the x at which the two sides meet to `turns`."""

    def __init__(self, value, slope, x, turns):
        self.value, self.slope, self.x, self.turns = value, slope, x, turns

    def like(self, value, slope):
        return Watched(value, slope, self.x, self.turns)

    def __add__(self, other):
        if isinstance(other, Watched):
            return self.like(self.value + other.value, self.slope + other.slope)
        return self.like(self.value + other, self.slope)

    def __mul__(self, other):
        return self.like(self.value * other, self.slope * other)

    def __truediv__(self, other):
        return self.like(self.value / other, self.slope / other)

    def compare(self, relation, other):
        if not isinstance(other, (int, Fraction, Watched)):
            return relation(self.value, other)
        difference = self - other
        if difference.slope:
            self.turns.add(self.x - difference.value / difference.slope)
        return relation(difference.value, 0)

    def rounded(self, rounding):
        self.turns.update(halves(self.slope, self.value - self.slope * self.x))
        return rounding(self.value)

    def __round__(self, digits=0):
        scale = Fraction(10) ** digits
        return (self * scale).rounded(round) / scale

    __radd__, __rmul__ = __add__, __mul__
    def __floor__(self): return self.rounded(math.floor)
    def __ceil__(self): return self.rounded(math.ceil)
    def __trunc__(self): return self.rounded(math.trunc)
    def __int__(self): return self.rounded(int)
    def __floordiv__(self, other): return math.floor(self / other)
    def __neg__(self): return self * -1
    def __sub__(self, other): return self + -other
    def __rsub__(self, other): return -self + other
    def __abs__(self): return -self if self < 0 else self
    def __bool__(self): return self != 0
    def __eq__(self, other): return self.compare(operator.eq, other)
    def __lt__(self, other): return self.compare(operator.lt, other)
    def __le__(self, other): return self.compare(operator.le, other)
    def __gt__(self, other): return self.compare(operator.gt, other)
    def __ge__(self, other): return self.compare(operator.ge, other)


class Wary(Watched):
    """An x that can't even be tested for equality with text, though what's worked out from it can."""

    def compare(self, relation, other):
        if isinstance(other, str):
            raise TypeError
        return super().compare(relation, other)


def every_way(kind=Watched):
    """Yields x at, between and beyond the turns, until running the original on them finds no new ones."""
    turns, tried = {Fraction(0)}, set()
    while True:
        points = sorted(turns)
        points += [(low + high) / 2 for low, high in zip(points, points[1:])] + [points[0] - 1, points[-1] + 1]
        if tried.issuperset(points):
            return
        for x in set(points) - tried:
            yield kind(x, Fraction(1), x, turns)
            tried.add(x)


def lines_that_raise(error_type, forward, others, tolerated=(), kind=Watched):
    """Returns each line of the script at which some x causes this error."""
    lines = set()
    for x in every_way(kind):
        try:
            forward(x, others)
        except error_type as error:
            frames = traceback.walk_tb(error.__traceback__)
            lines.add([line for frame, line in frames if frame.f_code.co_filename == "script.py"][-1])
        except tolerated:
            pass
    return lines
