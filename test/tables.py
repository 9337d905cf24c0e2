#!/usr/bin/env python3
"""Calls the reverses of functions that look things up in tables, whose answers were worked out by hand."""
import math
import pathlib
from decimal import Decimal

from common.harness import load, refuse, reverse, run, run_tests, same, type_error

HOURS = (pathlib.Path(__file__).parent / "../examples/chemistry.py").read_text()


def test_a_key_may_be_set():
    result = run(HOURS, "hours", "wh", "--set", "chem=lead", "--set", "load=400")
    same(result.stderr, "No value of wh gives:\n  target < 0\n  target > 24\n")
    same(load(result.stdout).wh_for(9), [7200])
    same(run(HOURS, "hours", "wh", "--set", "chem=nicd", "--set", "load=400").stderr,
         "No value of wh gives:\n  any target\n")


def test_a_key_stays_a_parameter():
    result = run(HOURS, "hours", "wh")
    same(result.stderr, "No value of wh gives:\n  target > 72\n"
                        "Other targets may be out of reach, depending on chem, load.\n"
                        "unreachable_targets() lists them all.\n")
    back = load(result.stdout)
    same(back.wh_for(9), [4000])
    same(back.wh_for(24, chem="lead"), [back.Range(at_least=19200)])
    for missing in "nicd", None, "", 0, math.inf:
        same(back.wh_for(0, chem=missing), [])
        same(back.unreachable_targets(chem=missing), [back.Range()])


def test_a_missing_key_gets_the_fallback():
    result = run("""TRADE = 0.25
COUPONS = {"SPRING": 0.1, "TRADE": TRADE, "STAFF": 2 * TRADE}

def discount(coupon):
    return COUPONS.get(coupon, 0)

def price(kwh, coupon=None):
    return kwh * 400 * (1 - discount(coupon))
""", "price", "kwh")
    assert "depending on coupon" in result.stderr
    back = load(result.stdout)
    same([back.kwh_for(1200), back.kwh_for(1200, "spring"), back.kwh_for(1200, "STAFF")], [[3], [3], [6]])


def test_keys_match_as_equal_values_do():
    result = run("""MAX_AMPS = {12: 100, 24: 60, 48: 40}

def watts(amps, volts):
    if volts not in MAX_AMPS:
        return 0
    return volts * min(amps, MAX_AMPS[volts])
""", "watts", "amps")
    assert "depending on volts" in result.stderr
    back = load(result.stdout)
    same([back.amps_for(960, volts) for volts in (48, 48.0, Decimal(48), 36, "48")], [[20], [20], [20], [], []])
    same(back.amps_for(1920, 48), [back.Range(at_least=40)])
    for missing in "48", 36, None, math.inf:
        same(back.amps_for(0, missing), [back.Range()])


def test_a_cap_may_be_infinite_or_missing():
    result = run("""import math

CAPS = {"basic": 50, "pro": math.inf}

def credit(kwh, plan="basic"):
    cap = CAPS.get(plan)
    if cap is None:
        return kwh * 0.02
    return min(kwh * 0.08, cap)
""", "credit", "kwh")
    assert "depending on plan" in result.stderr
    back = load(result.stdout)
    same(back.kwh_for(50), [back.Range(at_least=625)])
    same((back.kwh_for(50, "pro"), back.kwh_for(50, "trial")), ([625], [2500]))


def test_arithmetic_on_a_missing_key_is_refused():
    source = "RATES = {'day': 3}\ndef f(x, plan): return x * RATES.get(plan)"
    same(refuse(source, "f", "x"), (2, "x * RATES.get(plan)", "it uses text or None as a number"))
    same(reverse(source, "--set", "plan=day").x_for(6), [2])


def test_a_key_may_come_from_the_chosen_input():
    result = run("""import math

KITS = {1: 2500, 2: 4600, 3: 6500}

def price(wh):
    return KITS[math.ceil(wh / 4800)]
""", "price", "wh")
    same(result.stderr, "No value of wh gives:\n  target < 2500\n  2500 < target < 4600\n"
                        "  4600 < target < 6500\n  target > 6500\n")
    back = load(result.stdout)
    same(back.wh_for(4600), [back.Range(above=4800, at_most=9600)])
    same(back.wh_for(back.Range()), [back.Range(above=0, at_most=14400)])


def test_a_key_is_rounded_as_the_call_says():
    back = reverse("T = {-1: 5, 0: 6}\ndef f(x, size): return T[x // size]")
    same(back.x_for(6, 10), [back.Range(at_least=0, below=10)])
    same(back.x_for(6, Decimal(10)), [back.Range(above=-10, below=10)])


def test_a_default_may_be_looked_up():
    back = reverse("T = {'a': 4, 'b': 'a'}\ndef f(x, rate=T['a'], key=T['b']): return x * rate + T[key] * (key == 'a')")
    same(back.x_for(12), [2])


def test_a_key_may_be_infinite():
    back = reverse("import math\nT = {0: 1, math.inf: 2, -math.inf: 3, 1: 4}\ndef f(x, a): return x * T[a]")
    same([back.x_for(12, a) for a in (0, math.inf, Decimal("-inf"), True, "inf")], [[12], [6], [4], [3], []])


def test_what_is_looked_up_may_be_a_decimal_text_or_none():
    start = "from decimal import Decimal\nT = {'a': Decimal(2), 'b': 2, 'c': '2.5', 'd': None}\n"
    back = reverse(start + "def f(x, k): return x + -7 // T[k]")
    same((back.x_for(0, "a"), back.x_for(0, "b")), ([3], [4]))
    same(type_error(back.x_for, 0, "c"), "'2.5' isn't a number")
    same(type_error(back.x_for, 0, "d"), "None isn't a number")
    same(reverse(start + "def f(x, k): return x * float(T[k])").x_for(5, "c"), [2])
    same(refuse(start + "def f(x, k): return x * T[k]", "f", "x", "--set", "k=d"),
         (3, "x * T[k]", "it uses text or None as a number"))


def test_a_missing_key_stops_the_script_before_a_later_misuse():
    back = load(run(HOURS, "hours", "wh").stdout)
    same(type_error(back.wh_for, 9, "lfp", "400"), "'400' isn't a number")
    same(back.wh_for(9, "nicd", "400"), [])


def test_digits_may_be_looked_up():
    back = reverse("DIGITS = {'JPY': 0, 'EUR': 2}\ndef f(x, money): return round(x, DIGITS[money])")
    same(back.x_for(2, "JPY"), [back.Range(at_least=1.5, at_most=2.5)])
    same(back.x_for(2, "EUR"), [back.Range(at_least=1.995, at_most=2.005)])


def test_a_table_inside_a_table_is_refused():
    source = """RATES = {"north": {"day": 0.3, "night": 0.1}}

def bill(kwh, zone, period):
    return kwh * RATES[zone][period]
"""
    same(refuse(source, "bill", "kwh"),
         (4, "RATES[zone][period]", "it looks in a list or a table that's inside another"))


def test_the_chosen_input_is_not_looked_up_among_text():
    same(refuse(HOURS, "hours", "chem", "--set", "wh=4000", "--set", "load=400"),
         (7, "DOD[chem]", "it tests chem against text, but the chosen input has to be a number"))


def test_the_chosen_input_is_not_compared_with_text():
    same(refuse('def hours(chem):\n    if chem == "lfp":\n        return 9\n    return 5', "hours", "chem"),
         (2, 'chem == "lfp"', "it tests chem against text, but the chosen input has to be a number"))


def test_a_table_that_the_script_changes_is_refused():
    source = """DOD = {"lfp": 0.9, "lead": 0.5}
DOD["lead"] = 0.6

def hours(wh, chem):
    return wh * DOD[chem] / 400
"""
    same(refuse(source, "hours", "wh"), (5, "DOD[chem]", "line 2 may change DOD, or hands it to code that may"))


run_tests(globals())
