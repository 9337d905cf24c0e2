"""Fixes some of a random function's inputs by --set, and judges its reverse on calls with the rest."""
import inspect
from fractions import Fraction

from common.authors import ANY_VALUES, NUMBERS, UNKNOWN_DEFAULT
from common.harness import load, set_options
from common.judges import check_any
from common.originals import Word
from common.watching import lines_that_raise

SETTINGS = {**{text: Fraction(text) for text in [*NUMBERS, "2/3", "1e1"]},
            "True": Fraction(1), "False": Fraction(0), "None": None, "red": Word("red"), "": Word("")}


class Choices:
    """What a user fixes by --set, and what's left to give on each call."""

    def __init__(self, rng, defaults):
        self.rng = rng
        others = [name for name in defaults if name != "x"]
        settings = {name: rng.choice(list(SETTINGS)) for name in others if rng.random() < 0.35}
        self.options = set_options(settings)
        self.fixed = {name: SETTINGS[text] for name, text in settings.items()}
        self.free = [name for name in others if name not in settings]
        self.required = [name for name in self.free if defaults[name] in (None, UNKNOWN_DEFAULT)]

    def calls(self):
        """Returns the other inputs of a few calls, which often leave a default as it is."""
        return [{name: self.rng.choice(ANY_VALUES if self.rng.random() < 0.5 else [*map(Fraction, NUMBERS)])
                 for name in self.free if name in self.required or self.rng.random() < 0.6}
                for _ in range(8 if self.free else 1)]

    def applied(self, forward):
        return lambda x, others: forward(x, self.fixed | others)


def check_reversed(result, forward, choices):
    assert result.returncode == 0, result.stderr
    back = load(result.stdout)
    for function, first in (back.x_for, ["target"]), (back.unreachable_in, ["target"]), (back.unreachable_targets, []):
        parameters = inspect.signature(function).parameters
        assert list(parameters) == first + choices.free
        assert [name for name, each in parameters.items() if each.default is each.empty] == first + choices.required

    for others in choices.calls():
        check_any(forward, back, result.stderr, others, is_complete=not choices.free)
        if all(isinstance(others.get(name), Fraction) for name in choices.free):
            assert not lines_that_raise(TypeError, forward, others), f"a misuse with {others} wasn't refused"
