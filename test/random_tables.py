#!/usr/bin/env python3
"""Reverses random functions that look keys up in random tables, and judges them as random_infinities.py does.

Keys may repeat, and may be numbers, text, None or infinite, as may values. They're looked up by constants, by other
inputs, by x and by a rounded x, in the function, a helper, a default, a constant and another table.

usage: random_tables.py [COUNT [FIRST_SEED]]
"""
import random
import re
import sys
from fractions import Fraction

from common.authors import NUMBERS, AnyInputAuthor
from common.harness import showing, try_seeds
from common.infinities import Family, check_script
from common.judges import MISUSE, ON_INFINITY, TESTS_TEXT
from common.originals import INFINITY, Word, with_infinite
from common.watching import REACH

KEYS = ["0", "1", "1.0", "True", "2", "1 + 1", "-1", "0.5", "Decimal('0.5')", "'red'", '"red"', "'blue'", "'1'", "''",
        "None", "math.inf", "-math.inf"]
U_VALUES = ["0", "1", "2", "-1.5", "C0", "None", "'red'", "'1'", "math.inf"]
SETTINGS = {"1": Fraction(1), "0.5": Fraction(1, 2), "7": Fraction(7), "'1'": Word("1"), "red": Word("red"),
            "green": Word("green"), "None": None, "inf": INFINITY}
VALUES = [*SETTINGS.values(), *map(Fraction, [0, 1, 2, -1]), Word("blue"), Word(""), -INFINITY]
WITH_TABLES = Family(SETTINGS, VALUES, calls=8, reasons=(MISUSE, TESTS_TEXT, ON_INFINITY), optional=("c",),
                     has_own_infinity=True, has_own_text=True)


class Table:
    """A dict that finds a key by == alone, so that a watched x sees each key. It's made from key, value, key, ..."""

    def __init__(self, *items):
        self.rows = list(zip(items[::2], items[1::2]))

    def get(self, key, fallback=None):
        return [fallback, *(value for each, value in self.rows if key == each)][-1]

    def __contains__(self, key):
        return any([key == each for each, _ in self.rows])

    def __getitem__(self, key):
        if key not in self:
            raise ValueError  # The judges take this for no result.
        return self.get(key)


class TableAuthor(AnyInputAuthor):
    """T holds finite numbers, and U may hold anything."""

    def table(self, values):
        rows = [f"{key}: {self.rng.choice(values)}" for key in self.rng.choices(KEYS, k=self.rng.randrange(8))]
        return f"{{{', '.join(rows)}}}"

    def key(self, depth):
        if depth > 0 and self.rng.random() < 0.3:
            return self.fill(depth, "V", "(V + 0)", "math.floor(x)", "round(x / 2)", "K", f"U.get({self.key(0)})")
        return self.rng.choice([*self.others * 15, *KEYS])

    def known(self, depth):
        if self.rng.random() < 0.5:
            return self.rng.choice(["0", "1", "2", "C0"]) if self.rng.random() < 0.8 else super().known(depth)
        key = self.key(depth)
        return self.fill(0, f"T[{key}]", f"T.get({key}, K)", f"rate({key})", f"(T.get({key}) or 2)", f"({key} in U)",
                         f"U.get({key}, 1)", f"U[{key}]")

    def value(self, depth):
        if depth <= 0 or self.rng.random() < 0.7:
            return super().value(depth)
        key = self.key(depth)
        return self.fill(depth, f"T.get({key}, V)", f"(V + T.get({key}, 0))", f"min(V, U[{key}])",
                         f"(V if U.get({key}) is None else K)")

    def condition(self, depth):
        if self.rng.random() < 0.4:
            return super().condition(depth)
        key = self.key(depth)
        return self.choose(depth, f"{key} in T", f"{key} not in T", f"{key} in U", f"{key} not in U", f"U.get({key})",
                           f"U[{key}] E I", f"U.get({key}, I ) E 'red'")

    def script(self):
        a, b, c = self.rng.choices(KEYS, k=3)
        start = (f"T = {self.table(NUMBERS)}\nC0 = T.get({a}, 3)\n"
                 f"U = {self.table(U_VALUES + [f'T.get({b})'])}\n"
                 f"def rate(key, fallback=T.get({b}, 1)): return T[key] if key in T else fallback\n"
                 f"def f(x, a, b, c=U.get({c})):\n    assert -{REACH} <= x < {REACH}\n")
        return super().script().replace("def f(x, a, b, c):\n", start)


def with_tables(source):
    """Returns the original function, with a Table wherever the script writes a dict."""
    modeled = re.sub(r"\{(.*)\}", lambda rows: f"Table({rows[1].replace(':', ',')})", source)
    return with_infinite(modeled, Table=Table)


def check_seed(seed):
    rng = random.Random(seed)
    source = TableAuthor(rng).script()
    settings = WITH_TABLES.draw_settings(rng)
    with showing(f"with {settings}:\n{source}"):
        yield from check_script(rng, WITH_TABLES, source, with_tables(source), settings)


def main(count=300, first_seed=0):
    endings = try_seeds(check_seed, count, first_seed)
    assert endings["answered"] >= 4 * count and endings["raised"] >= count // 100, endings
    assert count // 100 <= endings["refused"] <= count // 8, endings


if __name__ == "__main__":
    main(*map(int, sys.argv[1:]))
