#!/usr/bin/env python3
"""Does as random_inputs.py does, on scripts with constants, helper functions and defaults, and with --set.

The constants and every function's parameters share a few names, so a name from the wrong scope changes an answer.

usage: random_scripts.py [COUNT [FIRST_SEED]]
"""
import inspect
import random
import sys
from fractions import Fraction

from common.authors import ANY_VALUES, NUMBERS, UNKNOWN_DEFAULT, ScriptAuthor, loadable
from common.harness import load, refusal, run, showing, try_seeds
from common.originals import Word
from common.watching import Wary, Watched, lines_that_raise
from random_inputs import check_any

SETTINGS = {**{text: Fraction(text) for text in [*NUMBERS, "2/3", "1e1"]},
            "True": Fraction(1), "False": Fraction(0), "None": None, "red": Word("red"), "": Word("")}
MISUSE = "it uses text or None as a number"
TESTS_TEXT = "it tests x against text, but the chosen input has to be a number"


class Choices:
    """What a user fixes by --set, and what's left to give on each call."""

    def __init__(self, rng, defaults):
        self.rng = rng
        others = [name for name in defaults if name != "x"]
        settings = {name: rng.choice(list(SETTINGS)) for name in others if rng.random() < 0.35}
        self.options = [word for name, text in settings.items() for word in ("--set", f"{name}={text}")]
        self.fixed = {name: SETTINGS[text] for name, text in settings.items()}
        self.free = [name for name in others if name not in settings]
        self.required = [name for name in self.free if defaults[name] in (None, UNKNOWN_DEFAULT)]

    def calls(self):
        """Returns the other inputs of a few calls, which often leave a default as it is."""
        return [{name: self.rng.choice(ANY_VALUES if self.rng.random() < 0.5 else [*map(Fraction, NUMBERS)])
                 for name in self.free if name in self.required or self.rng.random() < 0.6}
                for _ in range(8 if self.free else 1)]

    def applied(self, forward):
        return lambda x, others: forward(x, self.fixed | others)


def check_reversed(result, forward, choices):
    assert result.returncode == 0, result.stderr
    back = load(result.stdout)
    for function, first in (back.x_for, ["target"]), (back.unreachable_in, ["target"]), (back.unreachable_targets, []):
        parameters = inspect.signature(function).parameters
        assert list(parameters) == first + choices.free
        assert [name for name, each in parameters.items() if each.default is each.empty] == first + choices.required

    for others in choices.calls():
        check_any(forward, back, result.stderr, others, is_complete=not choices.free)
        if all(isinstance(others.get(name), Fraction) for name in choices.free):
            assert not lines_that_raise(TypeError, forward, others), f"a misuse with {others} wasn't refused"


def check_misuse(line, reason, forward, free, tolerated=()):
    """With other inputs left, a misuse may be refused on a path that can't really happen."""
    kind = Wary if reason == TESTS_TEXT else Watched
    assert free or line in lines_that_raise(TypeError, forward, {}, tolerated, kind), f"line {line} misuses nothing"


def check_seed(seed):
    rng = random.Random(seed)
    author, source, forward = loadable(lambda: ScriptAuthor(rng))
    choices = Choices(rng, author.defaults["f"])
    with showing(f"with {choices.options}:\n{source}"):
        result = run(source, "f", "x", *choices.options)
        if result.returncode == 0:
            check_reversed(result, choices.applied(forward), choices)
        else:
            line, _, reason = refusal(result, source)
            assert reason in (MISUSE, TESTS_TEXT), result.stderr
            check_misuse(line, reason, choices.applied(forward), choices.free)
            yield "refused"


def main(count=300, first_seed=0):
    refused = try_seeds(check_seed, count, first_seed)["refused"]
    assert refused <= 1 + count / 10, f"{refused} of {count} were refused"


if __name__ == "__main__":
    main(*map(int, sys.argv[1:]))
