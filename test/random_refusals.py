#!/usr/bin/env python3
"""Plants one step that can't be reversed in a random script, and runs the original to see whether it's reached.

If it is, the command has to name it with its line, and write nothing. If the command writes a reverse, that has to
be right. With no other inputs left, it has to write one unless the step is reached.

usage: random_refusals.py [COUNT [FIRST_SEED]]
"""
import pathlib
import random
import sys

from common.authors import ScriptAuthor, loadable
from common.choices import Choices, check_reversed
from common.harness import refusal, run, showing, try_seeds
from common.judges import MISUSE, TESTS_TEXT, check_misuse
from common.originals import CONVERSIONS, Reached, original, reached
from common.watching import lines_that_raise

NOT_LINEAR = "it isn't linear arithmetic, a comparison, a cap or a minimum"
NOT_A_STATEMENT = "it isn't an assignment, if, return, raise or assert"
UNKNOWN_CALL = "it calls a function whose reverse isn't known"
REMAINDER = "it rounds a value that depends on x to find a remainder"
UNMIXED = "two of its values depend on x, but not through the same rounded value"

# In these, w is the chosen input, as f was given it.
EXPRESSIONS = {
    "w * w": "both factors depend on x",
    "(w + 1) * (2 - w)": "both factors depend on x",
    "w * (1 +\nw)": "both factors depend on x",
    "1 / w": "the divisor depends on x",
    "w / (w + 3)": "the divisor depends on x",
    "7 // w": "the divisor depends on x",
    "w // 2 + w // 3": UNMIXED,
    "w % 2": REMAINDER,
    "w == int(w)": UNMIXED,
    "w - round(w, 2)": UNMIXED,
    "min(w, math.floor(w))": UNMIXED,
    "w ** 2": "a power isn't linear in x",
    "2 ** w": "a power isn't linear in x",
    "2 ** 0.5": "the exponent isn't a whole number between -10000 and 10000",
    "2 ** 10001": "the exponent isn't a whole number between -10000 and 10000",
    "1e100000": "its exponent is too large",
    "float('nan')": "it can't be read as a finite number",
    "math.sqrt(w)": UNKNOWN_CALL,
    "math.sqrt(\n\nw)": UNKNOWN_CALL,
    "len('größe')": UNKNOWN_CALL,
    "max(w, 1, key=abs)": "max can't be reversed with keyword arguments",
    "w & 1": NOT_LINEAR,
    "[w][0]": NOT_LINEAR,
    "math.pi": NOT_LINEAR,
    "missing": "it isn't an input, a variable or a constant of this script",
    "TWICE": "the script sets TWICE in more than one place",
    "g(z=w)": "its arguments can't be matched with the parameters of g",
}
STATEMENTS = {
    "for _ in (1, 2): y += 1": "it's a loop",
    "for _ in (1,\n2): y += 1": "it's a loop",
    "while y > 9: y -= 1": "it's a loop",
    "print(y)": NOT_A_STATEMENT,
    "import os": NOT_A_STATEMENT,
    "y.size = 1": "it doesn't give each name a value of its own",
    "y, *_ = 1, 2": "it doesn't give each name a value of its own",
}

# Where STEP may stand in f, and what that needs above f.
PLACES = [(lines, "") for lines in (
    "y = STEP", "y += (STEP)", "unused = STEP", "return STEP", "assert STEP", "return 0 * (STEP)",
    "if (STEP) > 1: return V", "if C: return V\n    elif STEP: y = K", "y = (V if C else STEP)", "y = (C and (STEP))",
    "y = (C or (STEP))", "if V R K R (STEP): y = K", "y = max(\n    V,  # größe\n\n    STEP)",
    "y = ('größe' != 0) + (STEP)", "y = V + \\\n    (STEP)",
)] + [
    ("y = inner(w, y)", "def inner(w, y):\n    if y > 1: return y\n    return STEP\n"),
    ("y = outer(w)", "def outer(v):\n    return 1 + inner(w=v)\ndef inner(w):\n    unused = STEP\n    return w\n"),
]

# Python counts none of these characters as the end of a line, though other programs do.
PADDING = ["", "\n\n", "# größe\n", '"""Two\nlines."""\n', "# a\x0bb\x1cc\x85d\u2028e\n", "\x0c\n"]


class PlantingAuthor(ScriptAuthor):
    """Writes `STEP` once in the script."""

    def __init__(self, rng, is_statement):
        super().__init__(rng)
        self.lines, self.above = ("STEP", "") if is_statement else rng.choice(PLACES)

    def body(self, function):
        lines = super().body(function)
        if function != "f":
            return lines
        guard = self.rng.choice(["", "if C:", "if C:", "if C: y = K\n    elif C:", "if C: pass\n    else:"])
        planted = guard + f"\n    {self.lines}".replace("\n", "\n    ") if guard else self.lines
        lines.insert(self.rng.randrange(1, len(lines)), self.fill(2, planted))
        return ["w = x", *lines]

    def definition(self, function):
        above = self.above + "TWICE = 1\nTWICE += 1\n" if function == "f" else ""
        return self.rng.choice(PADDING) + above + super().definition(function)


def check_seed(seed):
    """Yields how the command ended."""
    rng = random.Random(seed)
    step, reason = rng.choice([*EXPRESSIONS.items(), *STATEMENTS.items()])
    author, template, _ = loadable(lambda: PlantingAuthor(rng, step in STATEMENTS))
    line = template.partition("STEP")[0].count("\n") + 1
    source = template.replace("STEP", step)
    choices = Choices(rng, author.defaults["f"])
    marked = template.replace("STEP", "reached(" + "\n" * step.count("\n") + ")")
    forward = choices.applied(original(marked, {**CONVERSIONS, "reached": reached}))
    excerpt = step.partition("\n")[0] + (" ..." if "\n" in step else "")

    line_end = rng.choice(["\n", "\n", "\r\n", "\r"])
    out = pathlib.Path("out.py")
    out.write_text("as it was")
    with showing(f"with {choices.options}:\n{source}"):
        result = run(source.replace("\n", line_end), "f", "x", *choices.options, "-o", out)
        if result.returncode == 0:
            result.stdout = out.read_text()
            check_reversed(result, forward, choices)  # This raises Reached if the step should have been refused.
            yield "reversed"
            return

        assert out.read_text() == "as it was"
        named = refusal(result, source)
        if named[2] in (MISUSE, TESTS_TEXT):
            check_misuse(named[0], named[2], forward, choices.free, tolerated=Reached)
            yield "misused"
            return

        assert named == (line, excerpt, reason), f"line {line} has {step}, but the command said {result.stderr}"
        assert choices.free or lines_that_raise(Reached, forward, {}, tolerated=TypeError), f"no x reaches line {line}"
        yield "refused"


def main(count=400, first_seed=0):
    endings = try_seeds(check_seed, count, first_seed)
    assert endings["refused"] >= count // 2 and endings["reversed"] >= count // 20, endings


if __name__ == "__main__":
    main(*map(int, sys.argv[1:]))
