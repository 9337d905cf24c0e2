#!/usr/bin/env python3
"""Reverses random functions that round x, test what's rounded, and round it again.

Most of them only accept an x near zero, so the original can be run at and between the ends of every step. Their other
inputs may be text, None or infinite. The rest accept any x, and their other inputs are numbers.

usage: random_steps.py [COUNT [FIRST_SEED]]
"""
import random
import sys
from fractions import Fraction

from common.authors import IMPORTS, LIMIT_VALUES, NUMBERS, AnyInputAuthor, Author, LimitAuthor
from common.harness import load, run, showing, try_seeds, type_error
from common.infinities import with_real_infinities
from common.judges import GRID, check_apart, check_cut, check_range, has, is_listed, probes, ranges_between
from common.originals import CONVERSIONS, Infinite, Reached, original, reached
from common.watching import REACH, every_way, lines_that_raise

ROUNDINGS = ["round(V)", "round(V)", "round(V, 1)", "round(V * 5, -1)", "int(V)", "math.floor(V)", "math.ceil(V)",
             "math.trunc(V)", "(V // K)", "math.ceil(V / K)", "round(V * K + K)", "int(V * 1.5 - 0.5)"]
SAMPLE = 15  # How many results, and how many ends of unreachable targets, each call is asked about.


class Stepping:
    """Keeps each value and each comparison within one family: x and what's worked out from it, or a rounded value."""

    def __init__(self, rng):
        super().__init__(rng)
        self.families = [["x"]]
        self.family = self.families[0]

    def value(self, depth):
        return self.rng.choice(self.family) if depth <= 0 else super().value(depth)

    def condition(self, depth):
        outer, self.family = self.family, self.rng.choice(self.families)
        condition = super().condition(depth)
        self.family = outer
        return condition

    def line(self, name):
        self.family = self.rng.choice([*self.families, self.families[-1]])
        if len(self.families) == 1 or self.rng.random() < 0.3:
            rounded = self.fill(self.rng.choice([1, 2, 2]), *ROUNDINGS)
            self.families.append([name, name, rounded])
            return f"{name} = {rounded}"
        if self.rng.random() < 0.3:
            line = self.fill(3, f"{name} = V")
            self.family.append(name)
            return line
        return self.fill(self.rng.choice([2, 3]), "if C: return V", "if C: return V", "if C: return K", "assert C")

    def script(self, is_bounded):
        lines = [self.line(f"n{at}") for at in range(1 + self.rng.randrange(5))]
        self.family = self.rng.choice([*self.families, *self.families[-1:] * 2])
        lines.append(self.fill(self.rng.randint(1, 3), "return V"))
        if is_bounded:
            lines.insert(0, f"assert -{REACH} <= x < {REACH}")
        return f"{IMPORTS}def f({', '.join(['x', *self.others])}):\n" + "".join(f"    {line}\n" for line in lines)


class NumberSteps(Stepping, Author): pass
class AnyInputSteps(Stepping, AnyInputAuthor): pass
class LimitSteps(Stepping, LimitAuthor): pass


def every_step(forward, others):
    """Returns each x that's at or between the places where the original turns or steps."""
    xs = []
    for x in every_way():
        forward(x, others)
        xs.append(x.value)
    return xs


def check_report(report, target, answers, back, others):
    if answers:
        assert not is_listed(report, target), f"{target} is reached, but the command printed {report}"
    elif not others:
        is_between = back.x_for(back.Range(below=target)) and back.x_for(back.Range(above=target))
        assert is_listed(report, target) or (is_between and "between steps" in report), f"{target} isn't in {report}"


def check(rng, forward, back, report, others, is_bounded):
    results = {x: forward(x, others) for x in [*every_step(forward, others), *GRID]}
    given = sorted(set(results.values()) - {None})
    window = back.Range() if is_bounded else back.Range(above=-6, at_most=6)
    unreachable = back.unreachable_targets(**others) if is_bounded else back.unreachable_in(window, **others)
    check_apart(unreachable)
    assert not any(has(unreachable, result) for result in given), f"f gives {given}, but the list is {unreachable}"

    targets = {0, *given[:1], *given[-1:], *probes(unreachable[:1]), *probes(unreachable[-1:])}
    for numbers in given, probes(unreachable):
        targets.update(rng.sample(numbers, min(SAMPLE, len(numbers))))
    for target in targets:
        answers = back.x_for(target, **others)
        where = f"for {target}, the answers are {answers}"
        check_apart(answers)
        for x in (x for x, result in results.items() if result == target):
            assert has(answers, x), f"{where}, but {x} gives it too"
        for x in probes(answers):
            assert has(answers, x) == (forward(x, others) == target), f"{where}, but {x} gives {forward(x, others)}"
        assert has(unreachable, target) == (target in window and not answers), f"{where}, but the list is {unreachable}"
        check_report(report, target, answers, back, others)

    for target in ranges_between(back, targets):
        check_range(forward, back, others, results, target)
        if is_bounded and len(unreachable) < 50:
            check_cut(unreachable, target, back.unreachable_in(target, **others))


def check_script(rng, author, source, is_bounded):
    """Yields how each call ended."""
    result = run(source, "f", "x")
    assert result.returncode == 0, result.stderr
    exact, back = original(source, CONVERSIONS), with_real_infinities(rng, load(result.stdout))

    def forward(x, others):
        value = exact(x, others)
        return None if isinstance(value, (str, Infinite)) else Fraction(value) if isinstance(value, int) else value

    numbers = [*map(Fraction, NUMBERS)]
    for _ in range(1 + len(author.others)):
        others = {name: rng.choice(numbers if isinstance(author, NumberSteps) else numbers + LIMIT_VALUES)
                  for name in author.others}
        with showing(f"with {others}"):
            if lines_that_raise(TypeError, forward, others):
                type_error(back.x_for, back.Range(), **others)
                type_error(back.unreachable_in, back.Range(), **others)
                yield "raised"
            else:
                check(rng, forward, back, result.stderr, others, is_bounded)
                yield "stepped" if "between steps" in result.stderr else "plain"


def check_refusal(rng):
    """With no other inputs, a step behind tests of rounded values is refused just if some x reaches it."""
    author = NumberSteps(rng)
    author.others = []
    start = author.script(is_bounded=True).rpartition("    return")[0]
    template = start + author.fill(2, "    if C and C: return STEP\n")
    marked = original(template.replace("STEP", "reached()"), {"reached": reached})
    is_reached = bool(lines_that_raise(Reached, marked, {}))
    result = run(template.replace("STEP", "x * x"), "f", "x")
    assert (result.returncode, "x * x" in result.stderr) == (is_reached, is_reached), f"{template}{result.stderr}"
    return "refused" if is_reached else "unreached"


def check_seed(seed):
    rng = random.Random(seed)
    author = [NumberSteps, NumberSteps, AnyInputSteps, LimitSteps][seed % 4](rng)
    is_bounded = seed % 4 != 0
    source = author.script(is_bounded)
    with showing(source):
        yield from check_script(rng, author, source, is_bounded)
    if seed % 2:
        yield check_refusal(rng)


def main(count=200, first_seed=0):
    endings = try_seeds(check_seed, count, first_seed)
    assert endings["stepped"] >= count, endings
    assert all(endings[ending] >= count // 10 for ending in ("plain", "raised", "refused", "unreached")), endings


if __name__ == "__main__":
    main(*map(int, sys.argv[1:]))
