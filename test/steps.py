#!/usr/bin/env python3
"""Calls the reverses of functions that round the chosen input, whose answers were worked out by hand."""
import math
import pathlib
from decimal import Decimal
from fractions import Fraction

from common.harness import load, raised, reverse, run, run_tests, same, type_error

BETWEEN_STEPS = "Targets between steps may be out of reach.\n"

HOURS = "def hours(wh, load):\n    return round(min(max(wh, 0) / load, 72), 1)\n"
PRICE = (pathlib.Path(__file__).parent / "../examples/packs.py").read_text()
POSTAGE = "import math\n\ndef postage(kg):\n    assert kg > 0\n    return round(math.ceil(kg * 2) * 1.25)\n"
HALF_UP = "from decimal import Decimal, getcontext, ROUND_HALF_UP\n\ngetcontext().rounding = ROUND_HALF_UP\n\n"


def too_many(call, *arguments):
    assert "narrower range" in raised(ValueError, call, *arguments)


def test_hours_are_rounded_to_a_tenth():
    result = run(HOURS, "hours", "wh", "--set", "load=400")
    same(result.stderr, f"No value of wh gives:\n  target < 0\n  target > 72\n{BETWEEN_STEPS}")
    back = load(result.stdout)
    Range = back.Range
    same(back.wh_for(10), [Range(at_least=3980, at_most=4020)])
    same(back.wh_for(10.1), [Range(above=4020, below=4060)])
    same(back.wh_for(10.05), [])
    same(back.wh_for(72), [Range(at_least=28780)])
    same(back.wh_for(Range(at_least=10)), [Range(at_least=3980)])
    between = [Range(above=Fraction(n, 10), below=Fraction(n + 1, 10)) for n in range(720)]
    same(back.unreachable_targets(), [Range(below=0), *between, Range(above=72)])


def test_packs_are_whole():
    result = run(PRICE, "price", "wh")
    same(result.stderr, f"{BETWEEN_STEPS}Some targets may be out of reach, depending on pack.\n"
                        "unreachable_in() lists all of those within a range.\n")
    back = load(result.stdout)
    Range = back.Range
    same(back.wh_for(8100), [Range(above=9600, at_most=14400)])
    same(back.wh_for(1700000001500), [Range(above=4799999995200, at_most=4800000000000)])
    same(back.wh_for(Range(at_most=10000)), [Range(above=0, at_most=14400), Range(above=19200, at_most=24000)])
    same(back.unreachable_in(Range(at_least=8000, at_most=10300)),
         [Range(at_least=8000, below=8100), Range(above=8100, below=10000), Range(above=10000, below=10300)])
    too_many(back.unreachable_targets)
    same(back.unreachable_targets(pack=0), [Range()])


def test_a_quotient_is_rounded_as_the_call_says():
    result = run("def blocks(kwh, size=10):\n    return kwh // size\n", "blocks", "kwh")
    assert BETWEEN_STEPS in result.stderr
    back = load(result.stdout)
    Range = back.Range
    same(back.kwh_for(0), [Range(at_least=0, below=10)])
    same(back.kwh_for(0, size=Decimal(10)), [Range(above=-10, below=10)])
    same(back.kwh_for(0, size=-10), [Range(above=-10, at_most=0)])
    same(back.kwh_for(Range(), size=0), [])


def test_a_quotient_is_rounded_toward_zero_if_the_script_makes_a_decimal():
    for source in "def f(x): return Decimal(x) // 10", "def f(x, size=Decimal(10)): return x // size":
        back = reverse(f"from decimal import Decimal\n{source}")
        same(back.x_for(-1), [back.Range(above=-20, at_most=-10)])


def test_a_quotient_by_a_tie_may_be_written_twice():
    back = reverse("def f(x, a, b):\n n = x // min(a, b)\n return n + x // min(a, b) if a != b else n")
    same(back.x_for(0, Decimal(2), 2), [back.Range(above=-2, below=2)])
    same(back.x_for(-2, Decimal(3), 2), [back.Range(at_least=-2, below=0)])


def test_a_quotient_is_whole_however_it_is_rounded():
    back = reverse("def f(x, size): return x * x + None if -1 < x // size < 0 else 5")
    same(back.x_for(5, Decimal(2)), [back.Range()])
    report = run("def f(x, free): return min(max(x - free, 0) // 10, 7)", "f", "x").stderr
    assert report.startswith("No value of x gives:\n  target < 0\n  target > 7\n"), report


def test_a_misuse_that_only_a_decimal_quotient_reaches_is_a_type_error():
    back = reverse("def f(x, a): return (None if x + a < 0 else 1) + 1 if (x + a) // 2 >= 0 else 0")
    same(back.x_for(2, 3), [back.Range(at_least=-3)])
    same(type_error(back.x_for, 2, Decimal(3)), "None isn't a number")


def test_a_rounded_value_is_rounded_again():
    result = run(POSTAGE, "postage", "kg")
    same(result.stderr, f"No value of kg gives:\n  target < 1\n{BETWEEN_STEPS}")
    back = load(result.stdout)
    same((back.kg_for(2), back.kg_for(3)), ([back.Range(above=Fraction(1, 2), at_most=1)], []))
    same(back.unreachable_in(back.Range(at_least=1, at_most=5)),
         [back.Range(above=low, below=high) for low, high in ((1, 2), (2, 4), (4, 5))])


def test_a_rounded_value_decides_what_is_done_with_the_input():
    source = "def fee(minutes, rate=None):\n    if int(minutes) > 30:\n        return minutes * rate\n    return 5\n"
    result = run(source, "fee", "minutes")
    assert "depending on rate" in result.stderr and BETWEEN_STEPS not in result.stderr
    back = load(result.stdout)
    same(back.minutes_for(5, rate=0.1), [back.Range(below=31), 50])
    same(type_error(back.minutes_for, 5), "None isn't a number")


def test_a_line_between_two_steps_is_no_type_error():
    back = reverse("def f(x, low, high, rate=None): return x * rate if low < round(x) < high else 5")
    same(back.x_for(5, 1, 2), [back.Range()])
    same(type_error(back.x_for, 5, 1, 2.5), "None isn't a number")


def test_a_rounded_value_meets_infinity_and_text():
    back = reverse("def f(x, cap, skip=None): return -1 if int(x) == skip else min(int(x), cap)")
    Range = back.Range
    same(back.x_for(Range(at_least=3), math.inf, "3"), [Range(at_least=3)])
    same(back.x_for(Range(at_least=3), math.inf, 4), [Range(at_least=3, below=4), Range(at_least=5)])
    same(back.x_for(2.5, 2.5), [Range(at_least=3)])
    same(back.x_for(Range(), -math.inf), [])
    same(type_error(reverse("def f(x, a): return round(x / a)").x_for, 1, math.inf), "can't do arithmetic on infinity")


def test_an_empty_range_stays_empty_as_the_steps_are_undone():
    back = reverse("def f(x, free): return -int(x) if x > free else None")
    same(back.x_for(back.Range(at_least=3, at_most=-6), -9), [])
    same((back.x_for(back.Range(), math.inf), back.unreachable_targets(math.inf)), ([], [back.Range()]))


def test_the_command_gives_the_lowest_and_highest_steps():
    source = "def f(x):\n assert -2.5 < x < 3.5\n return 10 - 2 * round(x)"
    same(run(source, "f", "x").stderr, f"No value of x gives:\n  target < 4\n  target > 14\n{BETWEEN_STEPS}")
    same(run("def f(x): return int(x) if 3 <= x < 4 else None", "f", "x").stderr,
         "No value of x gives:\n  target < 3\n  target > 3\n")
    same(run("def f(x): return int(x)", "f", "x").stderr, BETWEEN_STEPS)


def test_a_list_may_have_ten_thousand_entries_and_no_more():
    back = reverse("def f(x): return -int(x)")
    Range = back.Range
    same(len(back.unreachable_in(Range(at_least=0, at_most=10_000))), 10_000)
    same(len(back.unreachable_in(Range(above=-0.5, below=9_999))), 10_000)
    for target in Range(at_least=0, at_most=10_000.5), Range(at_least=0, at_most=10 ** 400), Range(below=0):
        too_many(back.unreachable_in, target)


def test_endless_steps_leave_no_gaps_where_another_branch_fills_them():
    back = reverse("def f(x): return int(x) if x > 0 else 2.5 - x")
    Range = back.Range
    same(back.unreachable_targets(),
         [Range(below=0), Range(above=0, below=1), Range(above=1, below=2), Range(above=2, below=2.5)])


def test_steps_from_two_branches_are_listed_together():
    back = reverse("def f(x): return 2 * int(x) if x > 0 else 3 * int(-x)")
    same([(gap.low, gap.high) for gap in back.unreachable_in(back.Range(at_least=0, at_most=8))],
         [(0, 2), (2, 3), (3, 4), (4, 6), (6, 8)])


def test_halves_to_even_skip_every_other_step():
    back = reverse("def f(x): return round(x // 1 + 0.5)")
    same([(gap.low, gap.high) for gap in back.unreachable_in(back.Range(at_least=-2, at_most=4))],
         [(-2, 0), (0, 2), (2, 4)])


def test_another_input_may_flatten_the_steps():
    back = reverse("def f(x, a, b): return round(x * a + 1.5) * b + 1")
    for others, only in ((0, 3), 7), ((3, 0), 1):
        same(back.x_for(only, *others), [back.Range()])
        same(back.unreachable_targets(*others), [back.Range(below=only), back.Range(above=only)])


def test_an_input_may_be_named_like_what_undoes_the_steps():
    for name in "_Stepped", "_unrounded", "_unreachable_by_steps", "_any_decimal", "math", "round", "bisect":
        back = reverse(f"def f(x, {name}): return x // {name} if int(x) < {name} else 7")
        same(back.x_for(0, 2), [back.Range(at_least=0, below=2)])
        same(back.unreachable_in(back.Range(at_least=0, at_most=7), 2), [back.Range(above=0, below=7)])


def test_values_from_different_roundings_are_refused():
    net = "def net(gross):\n    tax = round(gross * 0.2, 2)\n    return gross - tax\n"
    parts = """import math

def parts(wh):
    packs = math.ceil(wh / 4800)
    inverters = math.ceil(wh / 15000)
    return packs + inverters
"""
    for source, function, unknown, line, step in ((net, "net", "gross", 3, "gross - tax"),
                                                  (parts, "parts", "wh", 6, "packs + inverters")):
        result = run(source, function, unknown, "-o", "reverse.py")
        same((result.returncode, result.stderr),
             (1, f"backward: script.py:{line}: can't reverse `{step}`: "
                 f"two of its values depend on {unknown}, but not through the same rounded value\n"))
        assert not pathlib.Path("reverse.py").exists()


def test_digits_from_another_input_are_refused_until_it_is_set():
    source = "def hours(wh, places):\n    return round(wh / 400, places)\n"
    result = run(source, "hours", "wh", "-o", "reverse.py")
    same((result.returncode, result.stderr),
         (1, "backward: script.py:2: can't reverse `round(wh / 400, places)`: "
             "the digits depend on another input, which --set can fix\n"))
    assert not pathlib.Path("reverse.py").exists()
    back = load(run(source, "hours", "wh", "--set", "places=1").stdout)
    same(back.wh_for(10), [back.Range(at_least=3980, at_most=4020)])
    power = run("def f(x, a): return round(x, 2 ** a)", "f", "x")
    assert "`2 ** a`: the exponent depends on another input" in power.stderr


def test_a_decimal_is_not_rounded_to_digits_if_the_script_sets_how():
    source = HALF_UP + 'def bill(kwh):\n    return round(Decimal(kwh) * Decimal("0.125"), 2)\n'
    result = run(source, "bill", "kwh", "-o", "reverse.py")
    same((result.returncode, result.stderr),
         (1, """backward: script.py:6: can't reverse `round(Decimal(kwh) * Decimal("0.125"), 2)`: """
             "the value may be a Decimal, and line 3 may set Decimal's rounding\n"))
    assert not pathlib.Path("reverse.py").exists()


def test_other_steps_are_reversed_if_the_script_sets_the_rounding():
    source = f'import math\n{HALF_UP}def bill(kwh):\n    return min(math.ceil(Decimal(kwh) * Decimal("0.125")), 50)\n'
    result = run(source, "bill", "kwh")
    assert "target > 50" in result.stderr
    back = load(result.stdout)
    same(back.kwh_for(2), [back.Range(above=8, at_most=16)])


def test_the_tighter_of_two_ends_on_one_side_counts():
    back = load(run(PRICE, "price", "wh", "--set", "pack=4800").stdout)
    Range = back.Range
    for below, at_most in (8000, 10000), (8100, 8100), (9000, 5900):
        same(back.wh_for(Range(below=below, at_most=at_most)), [Range(above=0, at_most=9600)])
    for above, at_least in (5900, 3700), (3700, 8100):
        same(back.wh_for(Range(above=above, at_least=at_least, at_most=8100)), [Range(above=9600, at_most=14400)])
    same(back.unreachable_in(Range(above=8100, at_least=8000, below=9000)), [Range(above=8100, below=9000)])


def test_a_quote_is_rounded_to_hundreds():
    result = run("def quote(wh):\n    assert wh >= 0\n    return min(round(wh * 0.5, -2), 9000)\n", "quote", "wh")
    assert "target > 9000" in result.stderr
    back = load(result.stdout)
    same(back.wh_for(4400), [back.Range(at_least=8700, at_most=8900)])
    same(back.wh_for(4500), [back.Range(above=8900, below=9100)])


run_tests(globals())
