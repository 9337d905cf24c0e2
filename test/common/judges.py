"""Judges what a reverse gives, and what the command prints, by running the original."""
import random
import re
from fractions import Fraction

from common.harness import type_error
from common.watching import Wary, Watched, lines_that_raise

GRID = [Fraction(n, 2) for n in range(-8, 9)] + [Fraction(-10 ** 6), Fraction(10 ** 6)]
NEARBY = Fraction(1, 10 ** 9)
MISUSE = "it uses text or None as a number"
ON_INFINITY = "it does arithmetic on infinity"
TESTS_TEXT = "it tests x against text, but the chosen input has to be a number"


def has(items, number):
    return any(item == number if isinstance(item, Fraction) else number in item for item in items)


def ends(item):
    pair = (item, item) if isinstance(item, Fraction) else (item.low, item.high)
    return [end for end in pair if isinstance(end, Fraction)]


def probes(items):
    """Returns the numbers at, beside and between the ends of these values and ranges."""
    points = [end for item in items for end in ends(item)]
    return ([point + step for point in points for step in (-NEARBY, 0, NEARBY)]
            + [(low + high) / 2 for low, high in zip(points, points[1:])])


def check_apart(items):
    for left, right in zip(items, items[1:]):
        end, start = ends(left)[-1], ends(right)[0]
        assert end < start or (end == start and not has(items, end)), f"{items} is split or out of order"


def is_listed(report, target):
    """Reads the command's list of unreachable targets, whose lines are such as `0 < target <= 1/2`."""
    tests = [re.sub(r"\d+", r"Fraction(\g<0>)", line).replace(" = ", " == ").replace("any target", "True")
             for line in report.splitlines() if line.startswith("  ")]
    return any(eval(test, {"Fraction": Fraction, "target": target}) for test in tests)


def ranges_between(back, numbers):
    """Returns a few Ranges whose ends are among these numbers. They may be empty, a lone number or endless."""
    numbers = sorted(numbers)
    rng = random.Random(str(numbers))
    sides = [("above", "at_least", None), ("below", "at_most", None)]
    return [back.Range(**{name: rng.choice(numbers) for name in map(rng.choice, sides) if name}) for _ in range(3)]


def check_range(forward, back, others, results, target):
    answers = back.x_for(target, **others)
    check_apart(answers)
    for x, result in [*results.items(), *((x, forward(x, others)) for x in probes(answers))]:
        assert has(answers, x) == (result is not None and result in target), \
            f"for {target} with {others}, the answers are {answers}, but {x} gives {result}"


def check_cut(unreachable, target, part):
    check_apart(part)
    for number in {0, *probes(unreachable), *probes([target]), *probes(part)}:
        assert has(part, number) == (number in target and has(unreachable, number)), \
            f"{unreachable} are unreachable, but in {target} the list is {part}"


def check_answers(forward, back, report, others, is_complete):
    """The command's report is complete if the reverse has no other inputs."""
    results = {x: forward(x, others) for x in GRID}
    unreachable = back.unreachable_targets(**others)
    check_apart(unreachable)
    for target in {*results.values(), *GRID, *probes(unreachable)} - {None}:
        answers = back.x_for(target, **others)
        where = f"for {target} with {others}, the answers are {answers}"
        check_apart(answers)
        for x, result in [*results.items(), *((x, forward(x, others)) for x in probes(answers))]:
            assert has(answers, x) == (result == target), f"{where}, but {x} gives {result}"
        assert has(unreachable, target) == (not answers), f"{where}, but {unreachable} are unreachable"
        if answers or is_complete:
            assert is_listed(report, target) == (not answers), f"{where}, but the command printed {report}"
    for target in ranges_between(back, {0, *results.values(), *probes(unreachable)} - {None}):
        check_range(forward, back, others, results, target)
        check_cut(unreachable, target, back.unreachable_in(target, **others))


def check_any(forward, back, report, others, is_complete=False):
    def number_or_none(x, others):
        result = forward(x, others)
        return None if isinstance(result, str) else result

    if lines_that_raise(TypeError, forward, others):
        assert type_error(back.x_for, 1, **others).endswith("isn't a number")
        assert type_error(back.x_for, back.Range(), **others).endswith("isn't a number")
        assert type_error(back.unreachable_targets, **others).endswith("isn't a number")
    else:
        check_answers(number_or_none, back, report, others, is_complete)


def check_misuse(line, reason, forward, free, tolerated=()):
    """With other inputs left, a misuse may be refused on a path that can't really happen."""
    kind = Wary if reason == TESTS_TEXT else Watched
    assert free or line in lines_that_raise(TypeError, forward, {}, tolerated, kind), f"line {line} misuses nothing"
