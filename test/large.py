#!/usr/bin/env python3
"""Reverses functions that are far longer than a person would write, and checks a few answers."""
import math
import random
from decimal import Decimal
from fractions import Fraction

from common.harness import load, raised, reverse, same, type_error


def function(parameters, lines):
    return f"def f({parameters}):\n" + "".join(f"    {line}\n" for line in lines)


tiers = reverse(function("x", ["y = 0", *(f"y += max(x - {n}, 0)" for n in range(1000)), "return y"]))
same(tiers.x_for(sum(range(1001))), [1000])
same(tiers.unreachable_targets(), [tiers.Range(below=0)])

steps = reverse(function("x", ["if x < 0: return 0", *(f"elif x < {n}: return {n}" for n in range(1, 900))]))
same(steps.x_for(700), [steps.Range(at_least=699, below=700)])
same(len(steps.unreachable_targets()), 901)

folds = reverse(function("x", ["x = abs(2 * x - 1)"] * 12 + ["return x"]))
same(len(folds.x_for(Fraction(1, 3))), 2 ** 12)

switches = reverse(function("x, " + ", ".join(f"on{n}" for n in range(10)),
                            ["load = 1", *(f"if on{n}: load += {2 ** n}" for n in range(10)), "return x / load"]))
same(switches.x_for(3, *[True] * 10), [3 * 1024])

pairs = reverse(function("x, load, " + ", ".join(f"a{n}, b{n}" for n in range(10)),
                         [*(f"if a{n} == b{n}: x += {2 ** n}" for n in range(10)), "return x / load"]))
same(pairs.x_for(1000, 2, *["north", "north"] * 9, None, 0), [2000 - 511])
same(type_error(pairs.x_for, 1000, "2", *[None] * 20), "'2' isn't a number")

limits = reverse(function("x, " + ", ".join(f"top{n}" for n in range(60)),
                          [*(f"if x < top{n}: return x + {n}" for n in range(60))]))
same(limits.x_for(100, *[-math.inf] * 30, *[math.inf] * 30), [70])

halves = reverse(function("x, " + ", ".join(f"a{n}" for n in range(40)),
                          [*(f"x += a{n} // 2" for n in range(40)), "return x"]))
same(halves.x_for(0, *[-7, Decimal(-7)] * 20), [20 * (4 + 3)])

savings = reverse(function("x, rate", ["x = x + x * rate"] * 120 + ["return x"]))
same(savings.x_for(1, 0.01), [Fraction(100, 101) ** 120])

digits = reverse(function("x", ["return x * 1.0001 ** 10000"]))
same(digits.x_for(1), [Fraction(10000, 10001) ** 10000])

years = "YEAR_0 = 100\n" + "".join(f"YEAR_{n + 1} = YEAR_{n} + YEAR_{n} * 0.05\n" for n in range(40))
same(reverse(years + function("x", ["return x / YEAR_40"])).x_for(1), [100 * Fraction(21, 20) ** 40])

bands = [f"y += min(max(n - {n} * days, 0), days) * {n}" for n in range(30)]
packs = reverse(function("x, days", ["n = round(x)", "y = 0", *bands, "return y"]))
same(packs.x_for(10 * sum(range(20)), 10), [packs.Range(at_least=199.5, at_most=200.5)])

interest = reverse(function("x", ["x = round(x * 1.005, 2)"] * 120 + ["return x"]))
balance = Fraction(10 ** 9)
for _ in range(120):
    balance = round(balance * Fraction("1.005"), 2)
assert 10 ** 9 in interest.x_for(balance)[0]
raised(ValueError, interest.unreachable_in, interest.Range(at_least=0, at_most=10 ** 9))

# Billions of steps lie behind each one of the result.
coarse = reverse(function("x", ["return round(int(x * 1e12) * 1.25) // 1e15"]))
same(len(coarse.unreachable_in(coarse.Range(at_least=0, at_most=10_000))), 10_000)

# Each of 512 branches has the same 9,001 steps.
teeth = reverse(function("x", ["assert 0 <= x <= 9000 * 2 ** 9", "x = int(x)",
                               *(f"x = abs(x - {9000 * 2 ** n})" for n in reversed(range(9))), "return x"]))
same(len(teeth.unreachable_targets()), 9002)

sizes = reverse(function("x, " + ", ".join(f"size{n}" for n in range(40)),
                         [f"if x // size{n} >= 0: return {n}" for n in range(40)]))
same(sizes.x_for(39, *[1] * 39, Decimal(2)), [sizes.Range(above=-2, below=0)])

for spell in repr, lambda n: repr(f"zone {n}"):
    rates = "RATES = {" + ", ".join(f"{spell(n)}: {n + 1}" for n in range(1000)) + "}\n"
    zones = reverse(rates + function("x, zone, load", ["if zone not in RATES: return RATES.get(zone, -1)",
                                                       "return min(x * RATES[zone] / load, 72)"]))
    same(zones.x_for(50, eval(spell(999)), 20), [1])
    same(zones.unreachable_targets(eval(spell(1000)), 20), [zones.Range(below=-1), zones.Range(above=-1)])

kits = reverse("KITS = {" + ", ".join(f"{n}: {n * n}" for n in range(1000)) + "}\n"
               + function("x", ["return KITS.get(x // 10, -1)"]))
same(kits.x_for(999 ** 2), [kits.Range(at_least=9990, below=10_000)])
same(kits.x_for(-1), [kits.Range(below=0), kits.Range(at_least=10_000)])

# Python works out each constant once, however the later ones use it.
for seed in range(10):
    rng, constants = random.Random(seed), "def mean(a, b): return (a + b) // 2\nC0, C1, C2 = 1, 2, 3\n"
    for n in range(3, 300):
        step = rng.choice(["{} + {}", "max({}, {} + 1)", "mean({}, {})", "{} % 7 + 1 if {} else 5", "{} and {}"])
        constants += f"C{n} = {step.format(*(f'C{n - rng.randint(1, 3)}' for _ in range(2)))}\n"
    source = constants + function("x, a=C298", ["return C299 + a - x"])
    same(reverse(source).x_for(0), [load(source).f(0)])
