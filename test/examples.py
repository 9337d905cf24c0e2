#!/usr/bin/env python3
"""Calls reverse functions whose answers were worked out by hand."""
import ast
import itertools
import math
import operator
import pathlib
from decimal import Decimal
from fractions import Fraction

from common.harness import load, raised, refuse, reverse, run, run_tests, same, type_error
from common.judges import has


def test_answers_are_exact():
    back = reverse("def f(x, load): return x * 0.9 / load + 0.1")
    for target in 0.3, Decimal("0.3"), Fraction(3, 10):
        same(back.x_for(target, load=1), [Fraction(2, 9)])
    same(back.x_for(1, load=0), [])


def test_separate_solutions_are_all_kept():
    back = reverse("def f(x): return abs(abs(x) - 2)")
    same(back.x_for(1), [-3, -1, 1, 3])
    same(back.x_for(2), [-4, 0, 4])


def test_a_flat_stretch_is_one_range():
    back = reverse("""
def f(x):
    if x <= 1: return x
    if x < 2: return 1
    if x < 3: return min(x, 1)
    if x > 5 and x != 7: return 1
    return x - 3
""")
    Range = back.Range
    same(back.x_for(1), [Range(at_least=1, below=3), 4, Range(above=5, below=7), Range(above=7)])


def test_a_range_knows_its_ends():
    [stretch] = reverse("def f(x): return 0.1 < x <= 2").x_for(1)
    same(repr(stretch), "Range(above=Fraction(1, 10), at_most=2)")
    same([x in stretch for x in (0.1, 1, 2, 3)], [False, True, True, False])
    same((stretch.low, stretch.includes_low, stretch.high, stretch.includes_high), (Fraction(1, 10), False, 2, True))


def test_a_number_is_in_a_range_just_if_every_end_allows_it():
    back = reverse("def f(x): return x")
    relations = {"above": operator.gt, "at_least": operator.ge, "below": operator.lt, "at_most": operator.le}
    for given in itertools.product([None, 0, 0.1, Fraction(1, 10), Decimal(1)], repeat=4):
        ends = {name: end for name, end in zip(relations, given) if end is not None}
        target = back.Range(**ends)
        answers = back.x_for(target)
        for number in (Fraction(n, 20) for n in (-1, 0, 1, 2, 3, 20, 21)):
            is_in = all(relations[name](number, Fraction(str(end))) for name, end in ends.items())
            same((ends, number in target, has(answers, number)), (ends, is_in, is_in))

    for name, end in itertools.product(relations, [math.inf, -math.inf, math.nan]):
        raised(ValueError, back.Range, **{**dict.fromkeys(relations, 0), name: end})


def test_another_input_may_flip_or_flatten_the_slope():
    back = reverse("def f(x, rate): return min(x * rate, 6)")
    same(back.x_for(6, 2), [back.Range(at_least=3)])
    same(back.x_for(6, -2), [back.Range(at_most=-3)])
    same(back.x_for(6, 0), [])
    same(back.x_for(0, 0), [back.Range()])


def test_inputs_may_have_any_names():
    back = reverse("def f(x, target, answers, Range, _exact): return max(x + target, answers * Range * _exact)")
    same(back.x_for(24, 1, 2, 3, 4), [back.Range(at_most=23)])


def test_an_input_may_be_named_like_anything_in_the_module():
    source = """
import math
def read(v): return float(v)
def nearest(v): return round(v) + math.floor(v)
def f(x, NAME, a, b):
    if x == a or a == b or not NAME: return 7
    if x * NAME > 1 and x < 9: return nearest(NAME) + NAME // 2
    return x / (read(b) + 1 / (NAME + 1))
"""
    def outcomes(back):
        lists = [back.x_for(target, 3, 5, "2") for target in (0, 5, 7)] + [back.unreachable_targets(3, 5, "2")]
        lists += [back.x_for(back.Range(above=5), 3, 5, "2"), back.unreachable_in(back.Range(above=5), 3, 5, "2")]
        return repr(lists), type_error(back.x_for, 0, "3", 5, 2)

    text = run(source, "f", "x").stdout
    expected = outcomes(load(text))
    written_part = ast.parse(text.partition("class Range")[0])
    names = {node.id for node in ast.walk(written_part) if isinstance(node, ast.Name)}
    assert {"math", "round", "_solve", "_differing", "_converts", "_extended", "_quotient", "_same",
            "_not_a_number", "given_a"} <= names
    for name in names - {"a", "b"}:
        same(outcomes(reverse(source.replace("NAME", name))), expected)


def test_unreachable_targets_are_listed():
    source = "def f(x): return min(x, 5) if x > 1 else 0.5 if x > 0 else -abs(x + 1) if x != -1 else 3"
    same(run(source, "f", "x").stderr, "No value of x gives:\n  0 <= target < 1/2\n  1/2 < target <= 1\n  target > 5\n")
    same(run("def f(x): return x or None", "f", "x").stderr, "No value of x gives:\n  target = 0\n")
    same(run("def f(x): raise Error", "f", "x").stderr, "No value of x gives:\n  any target\n")
    same(run("def f(x): return -x", "f", "x").stderr, "Every target can be reached.\n")


def test_unreachable_targets_follow_the_other_inputs():
    source = "def f(x, cap): return max(0, min(x, cap))"
    same(run(source, "f", "x").stderr, "No value of x gives:\n  target < 0\n"
         "Other targets may be out of reach, depending on cap.\n"
         "unreachable_targets() lists them all.\n")
    back = reverse(source)
    same(back.unreachable_targets(cap=5), [back.Range(below=0), back.Range(above=5)])


def test_other_inputs_keep_their_defaults():
    back = reverse("LOSS = 0.1\ndef f(x, keep=1 - LOSS, fee=unknown(), *, tax=2): return x * keep + fee + tax")
    same(back.x_for(12, fee=1), [10])
    same(back.x_for(12, 1, fee=0, tax=0), [12])


def test_other_inputs_can_be_fixed():
    source = "def f(x, cap, is_doubled): return min(x, cap) * (2 if is_doubled else 1)"
    settings = "--set", "cap=1/3", "--set", "is_doubled=True"
    same(run(source, "f", "x", *settings).stderr, "No value of x gives:\n  target > 2/3\n")
    same(reverse(source, *settings).x_for(0.5), [Fraction(1, 4)])


def test_another_input_may_be_a_choice():
    source = """
def f(x, chemistry="lead"):
    if chemistry == "lithium": depth = 0.9
    if chemistry in ("lead", "gel"): depth = 0.5
    return x * depth
"""
    back = reverse(source)
    same([back.x_for(9, kind) for kind in ("lithium", "lead", "gel", "other")], [[10], [18], [18], []])
    same(back.x_for(9), [18])
    same(back.unreachable_targets("other"), [back.Range()])
    same(reverse(source, "--set", "chemistry=lithium").x_for(9), [10])


def test_an_input_that_is_used_as_a_number_has_to_be_one():
    source = "def f(x, cap=None): return x if cap is None else min(x, cap)"
    same(reverse(source).x_for(9, cap=5), [])
    same(reverse(source, "--set", "cap=None").x_for(9), [9])
    same(type_error(reverse(source).x_for, 9, cap="5"), "'5' isn't a number")


def test_a_cap_may_be_optional():
    back = reverse("""
def f(x, watts, cap=None):
    h = x / watts
    if cap is not None:
        h = min(h, cap)
    return h
""")
    same(back.x_for(10, watts=100), [1000])
    same(back.unreachable_targets(watts=100), [])
    same(back.x_for(10, watts=100, cap=8), [])
    same(back.x_for(8, watts=100, cap=8), [back.Range(at_least=800)])
    same(type_error(back.x_for, 10, watts="100"), "'100' isn't a number")
    same(type_error(back.unreachable_targets, watts=None), "None isn't a number")


def test_none_and_empty_text_and_zero_are_false():
    back = reverse("def f(x, efficiency=None): return x * (efficiency or 0.9) / 100")
    same([back.x_for(9, efficiency) for efficiency in (None, "", 0, 0.5)], [[1000], [1000], [1000], [1800]])
    same(type_error(back.x_for, 9, "high"), "'high' isn't a number")


def test_other_text_is_true():
    back = reverse("""
def f(x, coupon=""):
    if coupon == "SAVE":
        return x * 0.8
    if coupon:
        return x * 0.9
    return x
""")
    same([back.x_for(72, coupon) for coupon in ("SAVE", "other", True, "", None)], [[90], [80], [80], [72], [72]])


def test_two_inputs_are_compared_as_they_are():
    back = reverse("def f(x, origin, destination): return 5 + x if origin == destination else 5 + 2 * x")
    for pair in ("north", "north"), (None, None), (0.1, Fraction(1, 10)), (True, 1):
        same(back.x_for(11, *pair), [6])
    for pair in ("north", "south"), (1, "1"), (None, "None"), (None, ""), (None, 0), ("", 0):
        same(back.x_for(11, *pair), [3])


def test_a_target_that_only_none_reaches_is_not_called_unreachable():
    source = """
def f(x, cap=None):
    if cap == 0:
        return 0
    if not cap:
        return x / 100
    return max(0, min(x / 100, cap, 72))
"""
    same(run(source, "f", "x").stderr,
         "Some targets may be out of reach, depending on cap.\nunreachable_targets() lists them all.\n")
    back = reverse(source)
    same(back.x_for(80), [8000])
    same(back.x_for(80, cap=100), [])


def test_the_type_error_comes_if_any_value_of_the_chosen_input_would_cause_it():
    source = """
def f(x, is_boosted=False, boost=None):
    if is_boosted and x > 1000:
        return x * boost / 100
    return x / 100
"""
    back = reverse(source)
    same(back.x_for(5), [500])
    same(type_error(back.x_for, 5, is_boosted=True), "None isn't a number")
    same(type_error(back.unreachable_targets, is_boosted=True), "None isn't a number")
    same(back.x_for(30, is_boosted=True, boost=2), [1500])

    fixed = run(source, "f", "x", "--set", "is_boosted=True", "--set", "boost=None")
    same((fixed.returncode, fixed.stdout), (1, ""))
    assert "it uses text or None as a number" in fixed.stderr


def test_a_misuse_is_a_type_error_even_where_it_gives_no_result():
    for step in "unused = a - a", "return -a * 0", "assert a > 0 and False", "return a / 0", "return 'a' if abs(a) else 0":
        back = reverse(f"def f(x, a):\n if x == 1 / 3: {step}\n return x")
        same(type_error(back.x_for, 5, "a"), "'a' isn't a number")
        same(back.x_for(5, 1), [5])


def test_a_misuse_that_no_value_of_the_chosen_input_reaches_is_no_error():
    back = reverse("def f(x, low, high, a): return a + 1 if low < x < high and 1 / low else x")
    same([back.x_for(5, low, high, None) for low, high in ((2, 1), (1, 1), (0, 1))], [[5], [5], [5]])
    same(type_error(back.x_for, 5, 1, 2, None), "None isn't a number")


def test_an_input_that_is_returned_is_only_a_result_if_it_is_a_number():
    back = reverse("def f(x, a): return a if x < 0 else x")
    same([back.x_for(0, a) for a in (0, None, "0")], [[back.Range(at_most=0)], [0], [0]])


def test_the_chosen_input_never_equals_text_or_none():
    back = reverse("def f(x, a): return 1 if x == a else 2")
    same([back.x_for(1, a) for a in (0, None, "")], [[0], [], []])
    same([back.x_for(2, a) for a in (0, None)], [[back.Range(below=0), back.Range(above=0)], [back.Range()]])


def test_a_step_that_only_text_or_none_can_reach():
    source = "def f(x, cap): return 0 if cap == 0 else min(x, cap or None)"
    same(reverse(source).x_for(3, cap=5), [3])
    same(type_error(reverse(source).x_for, 3, cap=""), "None isn't a number")
    same(run("def f(x, cap): return x if cap == 0 or cap else x * x", "f", "x").returncode, 1)


def test_a_way_that_needs_none_to_be_true_is_not_followed():
    back = reverse("""
def f(x, cap=None):
    limit = None if cap is None else cap * 2
    if cap:
        return min(x, limit)
    return x
""")
    same([back.x_for(8, cap) for cap in (None, 0, 4, 3)], [[8], [8], [back.Range(at_least=8)], []])
    same(reverse("def f(x, a): return x * x if float(a) > 0 and a is None else x").x_for(8, "1"), [8])


def test_a_misuse_behind_a_choice_of_text_is_a_type_error():
    source = "def f(x, kind, rate): return x * rate if kind == 'custom' else x"
    back = reverse(source, "--set", "rate=None")
    same(back.x_for(8, "standard"), [8])
    same(type_error(back.x_for, 8, "custom"), "None isn't a number")


def test_a_value_that_is_no_number_or_text_or_none_is_not_taken_for_one():
    same(type_error(reverse("def f(x, a): return x if a == 1 else 0").x_for, 5, 1 + 0j), "(1+0j) isn't a number")


def test_text_that_the_script_converts_is_a_number():
    back = reverse('from decimal import Decimal\ndef f(x, rate="0.1"): return x * Decimal(rate)')
    same([back.x_for(1), back.x_for(1, " 1e-2 "), back.x_for(1, 2)], [[10], [100], [Fraction(1, 2)]])
    for slip in "1/2", "high", "", None:
        same(type_error(back.x_for, 1, slip), f"{slip!r} isn't a number")

    back = reverse("def f(x, a): return x + int(a) if a else x - float(a or 1)")
    same([back.x_for(5, a) for a in ("0", "3", 3.5, "", 0)], [[5], [2], [2], [6], [6]])
    same(type_error(back.x_for, 5, "3.5"), "'3.5' isn't a number")


def test_converting_text_leaves_the_input_as_it_was():
    same(reverse("def f(x, a): return x + (float(a) == a)").x_for(5, "1"), [5])
    same(type_error(reverse("def f(x, a): return x + float(a) + a").x_for, 5, "1"), "'1' isn't a number")


def test_a_decimal_quotient_is_rounded_toward_zero():
    back = reverse("from decimal import Decimal\ndef f(x, balance): return x + Decimal(balance) % 5")
    same([back.x_for(0, balance) for balance in ("7", "-7")], [[-2], [2]])
    same(reverse("from decimal import Decimal\ndef f(x): return x + -7 // Decimal('2')").x_for(0), [3])


def test_a_quotient_is_refused_if_a_tie_decides_how_it_is_rounded():
    source = "from decimal import Decimal\ndef f(x, a): return x + min(Decimal(a), CAP) // 2"
    back = reverse(source.replace("CAP", "7"))
    same([back.x_for(0, a) for a in (-7, 7, 9)], [[3], [-3], [-3]])
    same(run(source.replace("CAP", "-7"), "f", "x").stderr,
         "backward: script.py:2: can't reverse `min(Decimal(a), -7) // 2`: "
         "the quotient may be negative, and an operand may or may not be a Decimal\n")


def test_an_input_that_is_a_decimal_is_rounded_as_one():
    source = """
from decimal import Decimal

def bill(hours, balance=Decimal("-7"), credit=0):
    return hours * 10 + (balance - credit) // 2
"""
    result = run(source, "bill", "hours")
    assert "depending on balance" in result.stderr
    back = load(result.stdout)
    same(back.hours_for(97), [10])
    same(back.hours_for(97, Decimal(7)), [Fraction(47, 5)])
    same(back.hours_for(97, -7, Decimal(6)), [Fraction(103, 10)])
    same(back.hours_for(97, -7, 6), [Fraction(52, 5)])
    for plain in -7, -7.0, Fraction(-7):
        same(back.hours_for(97, plain), [Fraction(101, 10)])
    same(load(run(source, "bill", "hours", "--set", "balance=-7").stdout).hours_for(97), [Fraction(101, 10)])


def test_a_default_that_is_a_decimal_stays_exact():
    totals = {"Decimal(-22) / 3": Fraction(-31, 3), "min(Decimal(-7), -7)": -10, "min(-7, Decimal(-7))": -11}
    for default, total in totals.items():
        same(reverse(f"from decimal import Decimal\ndef f(x, a={default}): return a + a // 2 - x").x_for(0), [total])


def test_a_tie_gives_the_first_input_whether_or_not_it_is_a_decimal():
    back = reverse("def f(x, a, b): return min(a, b) // 2 - x")
    same([back.x_for(0, Decimal(-7), b) for b in (-9, -7, 0)], [[-5], [-3], [-3]])
    same([back.x_for(0, -7, Decimal(b)) for b in (-9, -7, 0)], [[-4], [-4], [-4]])
    same([back.x_for(0, math.inf, Decimal(-7)), back.x_for(0, Decimal("Infinity"), -7)], [[-3], [-4]])

    back = reverse("def f(x, a): return min(x, a) // 2 if x >= a else 0")
    same([back.x_for(target, Decimal(-7)) for target in (-4, -3)], [[-7], [back.Range(above=-7)]])


def test_a_quotient_of_constants_may_still_be_an_exponent():
    back = reverse("def f(x, a): return 2 ** (max(a, -5) // 2) - x if a <= -5 else x")
    same([back.x_for(0, a) for a in (-5, Decimal(-5), Decimal(-6))],
         [[Fraction(1, 8)], [Fraction(1, 4)], [Fraction(1, 8)]])


def test_a_misuse_that_only_a_decimal_input_reaches_is_a_type_error():
    source = """
import math
def f(x, months):
    bonus = 5 if math.floor(months / 12) >= 0 else None
    return STEP if months // 12 >= 0 else x
"""
    back = reverse(source.replace("STEP", "x + bonus"))
    same([back.x_for(9, months) for months in (6, -6, Decimal(6), Decimal(-12))], [[4], [9], [4], [9]])
    same(type_error(back.x_for, 9, Decimal(-6)), "None isn't a number")

    reasons = {"x + None": "it uses text or None as a number", "bonus or x * x": "both factors depend on x"}
    for step, reason in reasons.items():
        result = run(source.replace("STEP", f"({step})"), "f", "x")
        assert result.returncode == 1 and reason in result.stderr, result.stderr


def test_a_cap_may_be_infinite():
    back = reverse("def f(x, cap): return min(x / 100, cap)")
    for cap in math.inf, Decimal("Infinity"):
        same((back.x_for(10, cap), back.unreachable_targets(cap)), ([1000], []))
        same((back.x_for(10, -cap), back.unreachable_targets(-cap)), ([], [back.Range()]))


def test_infinity_is_true_and_equals_only_infinity_of_the_same_sign():
    back = reverse("def f(x, a, b): return x + (a == b) + 2 * (a >= b) + 4 * (not a) + 8 * (-a == abs(b))")
    pairs = (math.inf, Decimal("Infinity")), (math.inf, -math.inf), (-math.inf, math.inf), (math.inf, 10 ** 400)
    same([back.x_for(8, *pair) for pair in pairs], [[5], [6], [0], [6]])
    same(reverse("def f(x, a, b): return x + (a == b)").x_for(8, math.inf, "inf"), [8])


def test_arithmetic_on_an_infinite_input_is_a_type_error():
    source = """
def hours(wh, cap, used):
    if used:
        cap = cap - used
    return min(wh / 100, cap)
"""
    result = run(source, "hours", "wh")
    assert "depending on cap" in result.stderr
    back = load(result.stdout)
    same(back.wh_for(8, 10, 2), [back.Range(at_least=800)])
    same(back.wh_for(8, math.inf, 0), [800])
    same(type_error(back.wh_for, 8, math.inf, 2), "can't do arithmetic on infinity")
    same(type_error(back.unreachable_targets, math.inf, 2), "can't do arithmetic on infinity")

    for step in "a * 0", "a / 0", "a ** 1", "1 / -a", "abs(a) + 1", "max(a, 1) // 2", "round(a)", "float(a)", "int(+a)":
        back = reverse(f"def f(x, a):\n if x == 1 / 3: unused = {step}\n return x")
        same(type_error(back.x_for, 5, math.inf), "can't do arithmetic on infinity")


def test_arithmetic_that_only_an_infinite_chosen_input_would_reach_is_no_error():
    back = reverse("def f(x, free, fee): return (x - free) * 2 + fee if x > free else 0")
    for fee in 1, math.inf, None:
        same([back.x_for(target, math.inf, fee) for target in (0, 5)], [[back.Range()], []])
        same(back.unreachable_targets(math.inf, fee), [back.Range(below=0), back.Range(above=0)])
    same(type_error(back.x_for, 0, -math.inf, 1), "can't do arithmetic on infinity")


def test_a_default_may_be_infinite():
    result = run("import math\n\ndef hours(wh, cap=math.inf):\n    return min(wh / 100, cap)\n", "hours", "wh")
    assert "depending on cap" in result.stderr
    back = load(result.stdout)
    same((back.wh_for(10), back.unreachable_targets()), ([1000], []))
    same(back.wh_for(8, cap=8), [back.Range(at_least=800)])

    source = 'def power(demand, limit=float("inf")):\n    return max(-limit, min(demand / 2, limit))\n'
    result = run(source, "power", "demand")
    assert "depending on limit" in result.stderr
    back = load(result.stdout)
    same((back.demand_for(-40), back.demand_for(-30, limit=30)), ([-80], [back.Range(at_most=-60)]))


def test_a_script_may_start_from_infinity():
    result = run("""
from math import inf

def hours(wh, day=0, night=0):
    worst = inf
    if day:
        worst = min(worst, wh / day)
    if night:
        worst = min(worst, wh / night)
    return worst
""", "hours", "wh")
    assert "depending on day" in result.stderr
    back = load(result.stdout)
    same(back.wh_for(10, day=100, night=250), [2500])
    same((back.wh_for(10), back.unreachable_targets()), ([], [back.Range()]))


def test_an_input_may_be_tested_against_infinity():
    back = reverse("import math\ndef f(x, cap): return x if cap in (None, math.inf) else min(x, cap * 2)")
    same([back.x_for(9, cap) for cap in (None, math.inf, Decimal("Infinity"), 4)], [[9], [9], [9], []])
    same(type_error(back.x_for, 9, -math.inf), "can't do arithmetic on infinity")
    raised(ValueError, reverse("import math\ndef f(x, cap): return x + (cap <= math.inf)").x_for, 9, math.nan)


def test_an_input_can_be_fixed_at_infinity():
    source = "def hours(wh, cap):\n    return min(wh / 100, cap)\n"
    result = run(source, "hours", "wh", "--set", "cap=inf")
    same((result.stderr, load(result.stdout).wh_for(500)), ("Every target can be reached.\n", [50000]))
    same(run(source, "hours", "wh", "--set", "cap=-inf").stderr, "No value of wh gives:\n  any target\n")


def test_arithmetic_on_an_infinity_from_the_script_or_a_setting_is_refused():
    source = "def hours(wh, cap, used):\n    if used:\n        cap = cap - used\n    return min(wh / 100, cap)\n"
    result = run(source, "hours", "wh", "--set", "cap=inf", "--set", "used=2", "-o", "reverse.py")
    same((result.returncode, result.stderr),
         (1, "backward: script.py:3: can't reverse `cap - used`: it does arithmetic on infinity\n"))
    assert not pathlib.Path("reverse.py").exists()

    # It takes None or infinity in another input to get to these steps.
    for size, cap in ("math.inf if cap is None else cap", None), ("min(math.inf, cap)", math.inf):
        back = reverse(f"import math\ndef f(x, cap): return x / ({size})")
        same((back.x_for(3, 2), type_error(back.x_for, 3, cap)), ([6], "can't do arithmetic on infinity"))


def test_a_target_that_the_script_reaches_by_arithmetic_on_its_infinity_is_not_ruled_out():
    result = run("""import math

MAX_HOURS = {"lfp": math.inf, "lead": 24}

def hours(wh, chem="lfp"):
    return min(wh / 400, MAX_HOURS[chem] - 2)
""", "hours", "wh")
    same(result.stderr, "Some targets may be out of reach, depending on chem.\nunreachable_targets() lists them all.\n")
    back = load(result.stdout)
    same(back.__doc__, f"The reverse of hours() for wh, written by backward.\n\n{result.stderr}")
    same(back.wh_for(22, chem="lead"), [back.Range(at_least=8800)])
    same(back.unreachable_targets(chem="lead"), [back.Range(above=22)])
    same(type_error(back.wh_for, 100), "can't do arithmetic on infinity")


def test_a_target_that_the_script_reaches_by_putting_its_text_in_order_is_not_ruled_out():
    result = run("""def bill(kwh, plan="pro", start="2024-06-01"):
    if plan == "pro" and start < "2025-01-01":
        return kwh
    return min(kwh, 10)
""", "bill", "kwh")
    same(result.stderr,
         "Some targets may be out of reach, depending on plan, start.\nunreachable_targets() lists them all.\n")
    back = load(result.stdout)
    same(back.kwh_for(10, plan="basic"), [back.Range(at_least=10)])
    same(type_error(back.kwh_for, 50), "'2024-06-01' isn't a number")


def test_an_infinite_target_and_nan_are_value_errors():
    back = reverse("def f(x, cap): return min(x, cap)")
    for kind in float, Decimal:
        for target in "inf", "-inf", "nan":
            raised(ValueError, back.x_for, kind(target), math.inf)
        raised(ValueError, back.x_for, 1, kind("nan"))
        raised(ValueError, back.unreachable_targets, kind("nan"))


def test_a_setting_in_quotes_is_text():
    source = """
def postage(kg, zone):
    if zone == "1":
        return min(5 + kg, 20)
    return 5 + 2 * kg
"""
    for setting in 'zone="1"', "zone='1'":
        result = run(source, "postage", "kg", "--set", setting)
        same(result.stderr, "No value of kg gives:\n  target > 20\n")
        back = load(result.stdout)
        same((back.kg_for(15), back.kg_for(20)), ([10], [back.Range(at_least=15)]))
    same(load(run(source, "postage", "kg", "--set", "zone=1").stdout).kg_for(15), [5])
    assert """zone='"1"'""" in run(source, "--help").stdout


def test_a_setting_in_quotes_is_read_by_a_conversion():
    source = "def f(x, zone): return x + int(zone)"
    same(reverse(source, "--set", 'zone="02134"').x_for(0), [-2134])
    same(run(source, "f", "x", "--set", 'zone="1.5"').stderr,
         "backward: script.py:1: can't reverse `int(zone)`: it uses text or None as a number\n")


def test_a_range_may_be_the_target():
    result = run("""
import math

def hours(wh, cap=math.inf):
    if wh < 5000:
        return max(wh, 0) / 500
    return min(wh / 400, cap)
""", "hours", "wh")
    assert "depending on cap" in result.stderr
    back = load(result.stdout)
    Range = back.Range
    same(back.wh_for(11), [])
    same(back.wh_for(Range(at_least=11)), [Range(at_least=5000)])
    same(back.wh_for(Range(at_least=10, at_most=12.5)), [5000])
    same(back.wh_for(Range(at_least=9), cap=8), [Range(at_least=4500, below=5000)])
    same(back.wh_for(Range(at_most=20)), [Range(at_most=8000)])
    same(back.wh_for(Range(), cap=-math.inf), [Range(below=5000)])


def test_an_input_with_no_result_is_in_no_range():
    back = reverse("def f(x, a):\n assert x != 1\n return a if x < 0 else 'high' if x > 2 else -x / (a != 0)")
    Range = back.Range
    same(back.x_for(Range(), 7), [Range(below=1), Range(above=1, at_most=2)])
    for a in None, "7", math.inf:
        same(back.x_for(Range(), a), [Range(at_least=0, below=1), Range(above=1, at_most=2)])
    same(back.x_for(Range(), 0), [Range(below=0)])


def test_an_empty_range_has_no_answers_but_hides_no_error():
    back = reverse("def f(x, cap): return min(x, cap)")
    for empty in back.Range(above=3, at_most=3), back.Range(at_least=4, at_most=2):
        same(back.x_for(empty, 3), [])
        same(type_error(back.x_for, empty, None), "None isn't a number")
        raised(ValueError, back.x_for, empty, math.nan)


def test_unreachable_targets_are_cut_to_a_range():
    back = reverse("def f(x, target=5): return min(x, target) if x > 1 else -abs(x) if x else 1 / 2")
    Range = back.Range
    same(back.unreachable_in(Range()), back.unreachable_targets())
    same(back.unreachable_in(Range(above=0.25, at_most=6)),
         [Range(above=0.25, below=0.5), Range(above=0.5, at_most=1), Range(above=5, at_most=6)])
    same(back.unreachable_in(Range(at_least=1, below=6), target=6), [1])
    same(back.unreachable_in(Range(above=7, below=7)), [])
    for other in 7, None, "7", (0, 7), range(7), [Range()], math.inf:
        same(type_error(back.unreachable_in, other), f"{other!r} isn't a Range")
    same(type_error(back.unreachable_in, Range(above=7, below=7), None), "None isn't a number")


def test_a_name_may_be_spelled_as_it_is_in_the_script():
    micro = "\N{MICRO SIGN}"  # Python reads this as a Greek mu.
    source = f"def {micro}f({micro}x, {micro}): return {micro}x * {micro}"
    result = run(source, f"{micro}f", f"{micro}x", "--set", f"{micro}=2")
    same(result.stderr, "Every target can be reached.\n")
    same(eval(f"{micro}x_for(6)", vars(load(result.stdout))), [3])


def test_the_battery_example():
    source = (pathlib.Path(__file__).parent / "../examples/battery.py").read_text()
    text = run(source, "backup_hours", "battery_wh").stdout
    assert "Range(at_least=72 * (load_watts + 15) / efficiency + 200)" in text
    back = load(text)
    same(back.battery_wh_for(10, load_watts=400), [Fraction(43300, 9)])
    same(back.battery_wh_for(72, load_watts=435), [back.Range(at_least=36200)])
    same(back.battery_wh_for(0, load_watts=435), [back.Range(at_least=0, at_most=200)])
    same(back.battery_wh_for(80, load_watts=435), [])
    same(back.unreachable_targets(load_watts=435), [back.Range(below=0), back.Range(above=72)])


def test_a_division_inside_a_nested_sum_is_guarded():
    back = reverse("def f(x, a): return x / (a * (1 / a + 2) + a)")
    same(back.x_for(1, a=1), [4])
    same(back.x_for(1, a=0), [])


def test_the_script_is_not_overwritten_through_a_link():
    source = "def f(x): return x"
    script = pathlib.Path("script.py")
    script.touch()
    pathlib.Path("soft.py").symlink_to(script)
    pathlib.Path("hard.py").hardlink_to(script)
    pathlib.Path("folder").symlink_to(".")
    for out in "soft.py", "hard.py", "folder/script.py", str(script.resolve()):
        result = run(source, "f", "x", "-o", out)
        same((result.returncode, result.stderr), (2, "backward: --out would overwrite the script\n"))
        same(script.read_text(), source)


def test_the_script_is_not_overwritten_by_another_spelling_of_its_name():
    source = "def hours(wh):\n    return min(wh / 400, 72)\n"
    result = run(source, "hours", "wh", "-o", "./script.py")
    same((result.returncode, result.stdout, result.stderr), (2, "", "backward: --out would overwrite the script\n"))
    same(pathlib.Path("script.py").read_text(), source)


def test_a_loop_is_refused():
    source = """def bill(kwh):
    total = 0
    for limit in (100, 200):
        total += min(kwh, limit)
    return total
"""
    same(refuse(source, "bill", "kwh"), (3, "for limit in (100, 200): ...", "it's a loop"))


def test_a_bonus_is_only_missing_for_a_negative_decimal():
    result = run("""import math

def pay(hours, months):
    bonus = 5 if math.floor(months / 12) >= 0 else None
    return hours + bonus if months // 12 >= 0 else hours
""", "pay", "hours")
    assert "depending on months" in result.stderr
    back = load(result.stdout)
    same((back.hours_for(9, 6), back.hours_for(9, -6)), ([4], [9]))
    same(type_error(back.hours_for, 9, Decimal(-6)), "None isn't a number")


def test_an_infinite_default_that_never_gets_to_arithmetic_leaves_the_list():
    result = run("import math\n\ndef hours(wh, cap=math.inf):\n    return min(min(wh, cap) / 400, 72)\n", "hours", "wh")
    assert "target > 72" in result.stderr
    back = load(result.stdout)
    same(back.wh_for(72), [back.Range(at_least=28800)])


def test_a_default_that_only_looks_infinite_empties_the_list():
    result = run("""import math
from decimal import Decimal

def hours(wh, cap=Decimal("Infinity")):
    if cap - 2 > 0 and cap == math.inf:
        return wh / 400
    return min(wh / 400, 24)
""", "hours", "wh")
    same(result.stderr, "Some targets may be out of reach, depending on cap.\nunreachable_targets() lists them all.\n")
    same(load(result.stdout).wh_for(10, cap=5), [4000])


def test_none_in_quotes_is_text():
    result = run("""def price(kwh, coupon):
    if coupon is None:
        return kwh
    return min(kwh * 0.9, 45) if coupon else 0
""", "price", "kwh", "--set", 'coupon="None"')
    same(result.stderr, "No value of kwh gives:\n  target > 45\n")
    back = load(result.stdout)
    same(back.kwh_for(45), [back.Range(at_least=50)])


run_tests(globals())
