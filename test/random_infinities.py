#!/usr/bin/env python3
"""Does as random_inputs.py does, with caps and limits that may be infinite.

Every other script also has infinity in its own steps, constants and defaults, or gets it from --set.

usage: random_infinities.py [COUNT [FIRST_SEED]]
"""
import random
import sys
from fractions import Fraction

from common.authors import LIMIT_VALUES, LimitAuthor
from common.harness import load, refusal, run, same, showing, try_seeds
from common.infinities import check_call, with_real_infinities
from common.originals import INFINITY, with_infinite
from common.watching import lines_that_raise

SETTINGS = {"inf": INFINITY, "-inf": -INFINITY, "0": Fraction(0), "2": Fraction(2)}
SPELLINGS = ["math.inf", "-math.inf", "inf", "float('inf')", "float('-inf')", "NO_CAP", "FLOOR"]
START = "from math import inf\nNO_CAP = math.inf\nFLOOR = min(0, -NO_CAP)\n"


class InfinityAuthor(LimitAuthor):
    def limit(self, depth):
        return self.rng.choice(SPELLINGS) if self.rng.random() < 0.3 else super().limit(depth)

    def script(self):
        header = f"{START}def f(x, a, b, c={self.rng.choice(SPELLINGS)})"
        return super().script().replace("def f(x, a, b, c)", header)


def check_script(rng, source, settings):
    """Yields how each call ended, or that the script was refused."""
    fixed = {name: SETTINGS[text] for name, text in settings.items()}
    free = [name for name in "abc" if name not in fixed]
    unfixed = with_infinite(source)

    def forward(x, others):
        return unfixed(x, fixed | others)

    result = run(source, "f", "x", *(word for name, text in settings.items() for word in ("--set", f"{name}={text}")))
    if START in source and result.returncode == 1:
        line, _, reason = refusal(result, source)
        same(reason, "it does arithmetic on infinity")
        assert free or line in lines_that_raise(TypeError, forward, {}), f"line {line} misuses nothing"
        yield "refused"
        return

    assert result.returncode == 0, result.stderr
    back = with_real_infinities(rng, load(result.stdout))
    for _ in range(12 if free else 1):
        others = {name: rng.choice(LIMIT_VALUES) for name in free if name != "c" or START not in source or rng.random() < 0.7}
        ending = check_call(forward, back, result.stderr, others, is_complete=not free,
                            has_own_infinity=START in source)
        is_finite = all(isinstance(others.get(name), Fraction) for name in free)
        assert not (is_finite and ending == "raised"), f"a misuse with {others} wasn't refused"
        yield ending


def check_seed(seed):
    rng = random.Random(seed)
    source = (InfinityAuthor if seed % 2 else LimitAuthor)(rng).script()
    settings = {name: rng.choice(list(SETTINGS)) for name in rng.sample("abc", rng.randrange(4)) if seed % 2}
    with showing(f"with {settings}:\n{source}"):
        yield from check_script(rng, source, settings)


def main(count=400, first_seed=0):
    endings = try_seeds(check_seed, count, first_seed)
    assert endings["answered"] >= 2 * count and endings["raised"] >= count, endings
    assert count / 50 <= endings["refused"] <= count / 4, endings


if __name__ == "__main__":
    main(*map(int, sys.argv[1:]))
