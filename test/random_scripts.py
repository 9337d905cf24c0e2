#!/usr/bin/env python3
"""Does as random_inputs.py does, on scripts with constants, helper functions and defaults, and with --set.

The constants and every function's parameters share a few names, so a name from the wrong scope changes an answer.

usage: random_scripts.py [COUNT [FIRST_SEED]]
"""
import random
import sys

from common.authors import ScriptAuthor, loadable
from common.choices import Choices, check_reversed
from common.harness import refusal, run, showing, try_seeds
from common.judges import MISUSE, TESTS_TEXT, check_misuse


def check_seed(seed):
    rng = random.Random(seed)
    author, source, forward = loadable(lambda: ScriptAuthor(rng))
    choices = Choices(rng, author.defaults["f"])
    with showing(f"with {choices.options}:\n{source}"):
        result = run(source, "f", "x", *choices.options)
        if result.returncode == 0:
            check_reversed(result, choices.applied(forward), choices)
        else:
            line, _, reason = refusal(result, source)
            assert reason in (MISUSE, TESTS_TEXT), result.stderr
            check_misuse(line, reason, choices.applied(forward), choices.free)
            yield "refused"


def main(count=300, first_seed=0):
    refused = try_seeds(check_seed, count, first_seed)["refused"]
    assert refused <= 1 + count / 10, f"{refused} of {count} were refused"


if __name__ == "__main__":
    main(*map(int, sys.argv[1:]))
