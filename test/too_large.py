#!/usr/bin/env python3
"""Tries functions with so many ways through them that their reverses would fill memory."""
import pathlib
from fractions import Fraction

from harness import load, run, same

TOO_LARGE = "the function has more than 10,000 ways through it"


def battery(years):
    lines = "".join(f"    total += min(kwh * (1 - fade) ** {year}, 5000)\n" for year in range(years))
    return f"def output(kwh, fade=0.02):\n    total = 0\n{lines}    return total\n"


def test_twenty_years_are_refused_until_the_fade_is_set():
    result = run(battery(20), "output", "kwh", "-o", "reverse.py", time_limit=10)
    same((result.returncode, result.stderr),
         (1, "backward: script.py:16: can't reverse `min(kwh * (1 - fade) ** 13, 5000)`: "
             f"{TOO_LARGE}, so try fixing fade with --set\n"))
    assert not pathlib.Path("reverse.py").exists()

    back = load(run(battery(20), "output", "kwh", "--set", "fade=0.02").stdout)
    same(back.kwh_for(100_000), [back.Range(at_least=5000 / Fraction("0.98") ** 19)])


def test_twelve_years_are_reversed():
    result = run(battery(12), "output", "kwh")
    assert result.returncode == 0 and "def kwh_for(target, fade=Fraction(1, 50)):" in result.stdout, result.stderr


for name, test in list(globals().items()):
    if name.startswith("test_"):
        test()
