#!/usr/bin/env python3
"""Does as random_inputs.py does, with caps and limits that may be infinite.

Every other script also has infinity in its own steps, constants and defaults, or gets it from --set.

usage: random_infinities.py [COUNT [FIRST_SEED]]
"""
import random
import sys
from fractions import Fraction

from common.authors import LIMIT_VALUES, LimitAuthor
from common.harness import showing, try_seeds
from common.infinities import Family, check_script
from common.judges import ON_INFINITY
from common.originals import INFINITY, with_infinite

SETTINGS = {"inf": INFINITY, "-inf": -INFINITY, "0": Fraction(0), "2": Fraction(2)}
SPELLINGS = ["math.inf", "-math.inf", "inf", "float('inf')", "float('-inf')", "NO_CAP", "FLOOR"]
START = "from math import inf\nNO_CAP = math.inf\nFLOOR = min(0, -NO_CAP)\n"

IN_INPUTS = Family({}, LIMIT_VALUES, calls=12)
IN_SCRIPT = Family(SETTINGS, LIMIT_VALUES, calls=12, reasons=(ON_INFINITY,), optional=("c",), has_own_infinity=True)


class InfinityAuthor(LimitAuthor):
    def limit(self, depth):
        return self.rng.choice(SPELLINGS) if self.rng.random() < 0.3 else super().limit(depth)

    def script(self):
        header = f"{START}def f(x, a, b, c={self.rng.choice(SPELLINGS)})"
        return super().script().replace("def f(x, a, b, c)", header)


def check_seed(seed):
    rng = random.Random(seed)
    family, author = (IN_SCRIPT, InfinityAuthor(rng)) if seed % 2 else (IN_INPUTS, LimitAuthor(rng))
    source = author.script()
    settings = family.draw_settings(rng)
    with showing(f"with {settings}:\n{source}"):
        yield from check_script(rng, family, source, with_infinite(source), settings)


def main(count=400, first_seed=0):
    endings = try_seeds(check_seed, count, first_seed)
    assert endings["answered"] >= 2 * count and endings["raised"] >= count, endings
    assert count / 50 <= endings["refused"] <= count / 4, endings


if __name__ == "__main__":
    main(*map(int, sys.argv[1:]))
