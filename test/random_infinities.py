#!/usr/bin/env python3
"""Does as random_inputs.py does, with caps and limits that may be infinite.

Every other script also has infinity in its own steps, constants and defaults, or gets it from --set.

usage: random_infinities.py [COUNT [FIRST_SEED]]
"""
import random
import sys
import types
from decimal import Decimal
from fractions import Fraction

from common.authors import LIMIT_VALUES, LimitAuthor
from common.harness import load, refusal, run, same, showing, try_seeds, type_error
from common.originals import INFINITY, Infinite, with_infinite
from common.watching import lines_that_raise
from random_formulas import check

SETTINGS = {"inf": INFINITY, "-inf": -INFINITY, "0": Fraction(0), "2": Fraction(2)}
SPELLINGS = ["math.inf", "-math.inf", "inf", "float('inf')", "float('-inf')", "NO_CAP", "FLOOR"]
START = "from math import inf\nNO_CAP = math.inf\nFLOOR = min(0, -NO_CAP)\n"


class InfinityAuthor(LimitAuthor):
    def limit(self, depth):
        return self.rng.choice(SPELLINGS) if self.rng.random() < 0.3 else super().limit(depth)

    def script(self):
        header = f"{START}def f(x, a, b, c={self.rng.choice(SPELLINGS)})"
        return super().script().replace("def f(x, a, b, c)", header)


def with_real_infinities(rng, back):
    """Returns the reverse's functions, which get a float or a Decimal for each Infinite."""
    def real(others):
        return {name: rng.choice([float, Decimal])(given.value) if isinstance(given, Infinite) else given
                for name, given in others.items()}

    def calling(function):
        return lambda *target, **others: function(*target, **real(others))

    return types.SimpleNamespace(Range=back.Range, x_for=calling(back.x_for),
                                 unreachable_in=calling(back.unreachable_in),
                                 unreachable_targets=calling(back.unreachable_targets))


def check_call(forward, back, report, others, is_complete, has_own_infinity, has_own_text=False):
    """Returns how the call ended."""
    def finite_result(x, others):
        result = forward(x, others)
        return None if isinstance(result, (str, Infinite)) else result

    has_infinity = has_own_infinity or any(isinstance(given, Infinite) for given in others.values())
    has_text = has_own_text or any(given is None or isinstance(given, str) for given in others.values())
    if not lines_that_raise(TypeError, forward, others):
        check(finite_result, back, report, others, is_complete)
        return "answered" if has_infinity else "finite"

    for message in type_error(back.x_for, 1, **others), type_error(back.unreachable_targets, **others):
        assert has_infinity if "infinity" in message else has_text and message.endswith("isn't a number"), message
    return "raised"


def check_script(rng, source, settings):
    """Yields how each call ended, or that the script was refused."""
    fixed = {name: SETTINGS[text] for name, text in settings.items()}
    free = [name for name in "abc" if name not in fixed]
    unfixed = with_infinite(source)

    def forward(x, others):
        return unfixed(x, fixed | others)

    result = run(source, "f", "x", *(word for name, text in settings.items() for word in ("--set", f"{name}={text}")))
    if START in source and result.returncode == 1:
        line, _, reason = refusal(result, source)
        same(reason, "it does arithmetic on infinity")
        assert free or line in lines_that_raise(TypeError, forward, {}), f"line {line} misuses nothing"
        yield "refused"
        return

    assert result.returncode == 0, result.stderr
    back = with_real_infinities(rng, load(result.stdout))
    for _ in range(12 if free else 1):
        others = {name: rng.choice(LIMIT_VALUES) for name in free if name != "c" or START not in source or rng.random() < 0.7}
        ending = check_call(forward, back, result.stderr, others, is_complete=not free,
                            has_own_infinity=START in source)
        is_finite = all(isinstance(others.get(name), Fraction) for name in free)
        assert not (is_finite and ending == "raised"), f"a misuse with {others} wasn't refused"
        yield ending


def check_seed(seed):
    rng = random.Random(seed)
    source = (InfinityAuthor if seed % 2 else LimitAuthor)(rng).script()
    settings = {name: rng.choice(list(SETTINGS)) for name in rng.sample("abc", rng.randrange(4)) if seed % 2}
    with showing(f"with {settings}:\n{source}"):
        yield from check_script(rng, source, settings)


def main(count=400, first_seed=0):
    endings = try_seeds(check_seed, count, first_seed)
    assert endings["answered"] >= 2 * count and endings["raised"] >= count, endings
    assert count / 50 <= endings["refused"] <= count / 4, endings


if __name__ == "__main__":
    main(*map(int, sys.argv[1:]))
