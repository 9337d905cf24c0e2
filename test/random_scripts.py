#!/usr/bin/env python3
"""Does as random_inputs.py does, on scripts with constants, helper functions and defaults, and with --set.

The constants and every function's parameters share a few names, so a name from the wrong scope changes an answer.

usage: random_scripts.py [COUNT [FIRST_SEED]]
"""
import inspect
import random
import sys
from fractions import Fraction

from common.harness import load, refusal, run, showing, try_seeds
from common.originals import CONVERSIONS, NO_RESULT, Word, original
from common.watching import Wary, Watched, lines_that_raise
from random_formulas import NUMBERS
from random_inputs import IMPORTS, VALUES, AnyInputAuthor, check_any

SETTINGS = {**{text: Fraction(text) for text in [*NUMBERS, "2/3", "1e1"]},
            "True": Fraction(1), "False": Fraction(0), "None": None, "red": Word("red"), "": Word("")}
UNKNOWN_DEFAULT = "len('ab')"
MISUSE = "it uses text or None as a number"
TESTS_TEXT = "it tests x against text, but the chosen input has to be a number"


class ScriptAuthor(AnyInputAuthor):
    """Writes the constants a, b and c, and functions that each take some of those names as parameters."""

    def __init__(self, rng):
        super().__init__(rng)
        self.constants = []  # Those that no parameter hides.
        self.defaults = {}  # For each function, its parameters in order, each with its default or None.
        self.positional = {}  # For each function, the parameters that come before its `*`.

    def known(self, depth):
        if self.constants and self.rng.random() < 0.1:
            return self.rng.choice(self.constants)
        if self.rng.random() < 0.02:
            return f"{self.rng.choice(list(CONVERSIONS))}(TEXT)"
        if self.defaults and depth > 0 and self.rng.random() < 0.1:
            return self.call("K")
        return super().known(depth)

    def value(self, depth):
        if self.defaults and depth > 0 and self.rng.random() < 0.4:
            return self.call("V")
        return super().value(depth)

    def call(self, kind):
        """Calls a helper with a value of this kind for its x."""
        helper = self.rng.choice(list(self.defaults))
        arguments = {name: self.choose(self.rng.choice([1, 1, 2]), *([kind] if name == "x" else ["K", "I"]))
                     for name in self.defaults[helper]}
        by_position = self.positional[helper][:self.rng.randrange(4)]
        by_keyword = [f"{name}={arguments[name]}" for name, default in self.defaults[helper].items()
                      if name not in by_position and (default is None or self.rng.random() < 0.4)]
        self.rng.shuffle(by_keyword)
        return f"{helper}({', '.join([arguments[name] for name in by_position] + by_keyword)})"

    def default(self, function):
        if function == "f" and self.rng.random() < 0.4:
            return self.rng.choice(["None", "''", "'red'", "True", UNKNOWN_DEFAULT])
        return self.choose(2, *["K"] * 12, "None", "'red'", "'2'", "'1/2'")

    def body(self, function):
        lines = [self.statement(self.rng.choice([1, 2, 2])) for _ in range(self.rng.randrange(3))]
        if function == "f":
            return ["y = x", *lines, self.fill(3, "return V")]
        return ["y = x", *lines[:1], self.fill(2, *["return V"] * 9, "if C: return V")]

    def definition(self, function):
        names = self.rng.sample(["a", "b", "c"], self.rng.randrange(4))
        names.insert(self.rng.randrange(len(names) + 1), "x")
        positional = names[:self.rng.randrange(1, 6)]
        first_optional = self.rng.randrange(len(names) + 1)
        defaults = {}
        for at, name in enumerate(names):
            is_optional = at >= first_optional if name in positional else self.rng.random() < 0.6
            defaults[name] = self.default(function) if is_optional else None

        parameters = [name if default is None else f"{name}={default}" for name, default in defaults.items()]
        if positional != names:
            parameters.insert(len(positional), "*")
        body = "".join(f"    {line}\n" for line in self.body(function))
        self.defaults[function], self.positional[function] = defaults, positional
        return f"def {function}({', '.join(parameters)}):\n{body}"

    def constant(self, name):
        definition = self.fill(3, f"{name} = K\n", f"{name}: float = K\n", f"{name}, _{name} = K, K\n")
        self.constants.append(name)
        return definition

    def script(self):
        a, b, c = (self.rng.choice(NUMBERS) for _ in range(3))
        text = self.rng.choice(["2", "2", "-3", " 1_0 ", "0.5", "1/2"])
        start = f"{IMPORTS}a, b = {a}, {b}\nc = {c}\nTEXT = {text!r}\n"
        return "".join([start, self.constant("LOW"), self.definition("g"), self.constant("HIGH"),
                        self.definition("h"), self.definition("f")])


def loadable(new_author, names=CONVERSIONS):
    """Returns an author, its script and the original function. A script whose top level raises is drawn again."""
    while True:
        author = new_author()
        source = author.script()
        try:
            return author, source, original(source, names)
        except (*NO_RESULT, TypeError):
            pass


class Choices:
    """What a user fixes by --set, and what's left to give on each call."""

    def __init__(self, rng, defaults):
        self.rng = rng
        others = [name for name in defaults if name != "x"]
        settings = {name: rng.choice(list(SETTINGS)) for name in others if rng.random() < 0.35}
        self.options = [word for name, text in settings.items() for word in ("--set", f"{name}={text}")]
        self.fixed = {name: SETTINGS[text] for name, text in settings.items()}
        self.free = [name for name in others if name not in settings]
        self.required = [name for name in self.free if defaults[name] in (None, UNKNOWN_DEFAULT)]

    def calls(self):
        """Returns the other inputs of a few calls, which often leave a default as it is."""
        return [{name: self.rng.choice(VALUES if self.rng.random() < 0.5 else [*map(Fraction, NUMBERS)])
                 for name in self.free if name in self.required or self.rng.random() < 0.6}
                for _ in range(8 if self.free else 1)]

    def applied(self, forward):
        return lambda x, others: forward(x, self.fixed | others)


def check_reversed(result, forward, choices):
    assert result.returncode == 0, result.stderr
    back = load(result.stdout)
    for function, first in (back.x_for, ["target"]), (back.unreachable_in, ["target"]), (back.unreachable_targets, []):
        parameters = inspect.signature(function).parameters
        assert list(parameters) == first + choices.free
        assert [name for name, each in parameters.items() if each.default is each.empty] == first + choices.required

    for others in choices.calls():
        check_any(forward, back, result.stderr, others, is_complete=not choices.free)
        if all(isinstance(others.get(name), Fraction) for name in choices.free):
            assert not lines_that_raise(TypeError, forward, others), f"a misuse with {others} wasn't refused"


def check_misuse(line, reason, forward, free, tolerated=()):
    """With other inputs left, a misuse may be refused on a path that can't really happen."""
    kind = Wary if reason == TESTS_TEXT else Watched
    assert free or line in lines_that_raise(TypeError, forward, {}, tolerated, kind), f"line {line} misuses nothing"


def check_seed(seed):
    rng = random.Random(seed)
    author, source, forward = loadable(lambda: ScriptAuthor(rng))
    choices = Choices(rng, author.defaults["f"])
    with showing(f"with {choices.options}:\n{source}"):
        result = run(source, "f", "x", *choices.options)
        if result.returncode == 0:
            check_reversed(result, choices.applied(forward), choices)
        else:
            line, _, reason = refusal(result, source)
            assert reason in (MISUSE, TESTS_TEXT), result.stderr
            check_misuse(line, reason, choices.applied(forward), choices.free)
            yield "refused"


def main(count=300, first_seed=0):
    refused = try_seeds(check_seed, count, first_seed)["refused"]
    assert refused <= 1 + count / 10, f"{refused} of {count} were refused"


if __name__ == "__main__":
    main(*map(int, sys.argv[1:]))
