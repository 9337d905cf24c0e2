#!/usr/bin/env python3
"""Does as random_inputs.py does, with caps and limits that may be infinite.

usage: random_infinities.py [COUNT [FIRST_SEED]]
"""
import collections
import math
import operator
import random
import re
import sys
import types
from decimal import Decimal
from fractions import Fraction

from harness import load, run, type_error
from random_formulas import Word, check, original
from random_inputs import CONVERSIONS, AnyInputAuthor, Watched, lines_that_raise


class Infinite:
    """Python's infinity, with none of its arithmetic, rounding or conversions."""

    def __init__(self, value):
        self.value = value

    def compare(self, relation, other):
        return relation(self.value, other.value if isinstance(other, (Infinite, Watched)) else other)

    def __repr__(self): return repr(self.value)
    def __neg__(self): return Infinite(-self.value)
    def __pos__(self): return self
    def __abs__(self): return Infinite(math.inf)
    def __eq__(self, other): return self.compare(operator.eq, other)
    def __lt__(self, other): return self.compare(operator.lt, other)
    def __le__(self, other): return self.compare(operator.le, other)
    def __gt__(self, other): return self.compare(operator.gt, other)
    def __ge__(self, other): return self.compare(operator.ge, other)


INFINITY = Infinite(math.inf)
VALUES = [*[INFINITY] * 5, *[-INFINITY] * 3, *map(Fraction, [0, 0, 1, 2, -1, "1/2"]), None, Word("1")]


class LimitAuthor(AnyInputAuthor):
    """Mostly uses the other inputs in the ways that infinity allows. In a template, L is such a use."""

    def fill(self, depth, *templates):
        return re.sub(r"\bL\b", lambda _: self.limit(depth - 1), super().fill(depth, *templates))

    def limit(self, depth):
        if depth <= 0 or self.rng.random() < 0.5:
            return self.rng.choice(self.others)
        return self.choose(depth, "(-L)", "(-L)", "abs(L)", "(+L)", "min(L, L)", "max(L, K)", "min(K, L, L)", "(L or L)")

    def known(self, depth):
        if self.rng.random() < 0.6:
            return self.rng.choice(["0", "1", "2", "-1"])
        return super().known(depth) if self.rng.random() < 0.6 else self.limit(depth)

    def value(self, depth):
        if depth > 0 and self.rng.random() < 0.4:
            return self.fill(depth, "min(V, L)", "min(L, V)", "max(V, -L)", "max(-L, min(V, L))")
        return super().value(depth)

    def condition(self, depth):
        if self.rng.random() < 0.3:
            return super().condition(depth)
        return self.fill(depth + 1, "V R L", "V R L", "L R L", "L R K", "L R V R L", "L")


def with_real_infinities(rng, back):
    """Returns the reverse's functions, which get a float or a Decimal for each Infinite."""
    def real(others):
        return {name: rng.choice([float, Decimal])(given.value) if isinstance(given, Infinite) else given
                for name, given in others.items()}

    return types.SimpleNamespace(x_for=lambda target, **others: back.x_for(target, **real(others)),
                                 unreachable_targets=lambda **others: back.unreachable_targets(**real(others)))


def check_call(forward, back, report, others):
    """Returns how the call ended."""
    def finite_result(x, others):
        result = forward(x, others)
        return None if isinstance(result, (str, Infinite)) else result

    has_infinity = any(isinstance(given, Infinite) for given in others.values())
    has_text = any(given is None or isinstance(given, str) for given in others.values())
    if not lines_that_raise(TypeError, forward, others):
        check(finite_result, back, report, others, is_complete=False)
        return "answered" if has_infinity else "finite"

    for message in type_error(back.x_for, 1, **others), type_error(back.unreachable_targets, **others):
        assert has_infinity if "infinity" in message else has_text and message.endswith("isn't a number"), message
    return "raised"


def main(count=200, first_seed=0):
    endings = collections.Counter()
    for seed in range(first_seed, first_seed + count):
        rng = random.Random(seed)
        author = LimitAuthor(rng)
        source, others = author.script(), None
        try:
            result = run(source, "f", "x")
            assert result.returncode == 0, result.stderr
            forward, back = original(source, CONVERSIONS), with_real_infinities(rng, load(result.stdout))
            for _ in range(12):
                others = {name: rng.choice(VALUES) for name in author.others}
                endings[check_call(forward, back, result.stderr, others)] += 1
        except Exception:
            print(f"seed {seed}, with {others}:\n{source}")
            raise
    assert endings["answered"] >= 3 * count and endings["raised"] >= count, endings


if __name__ == "__main__":
    main(*map(int, sys.argv[1:]))
