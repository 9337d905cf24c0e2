#!/usr/bin/env python3
"""Runs scripts that do things to Decimal's context, with Python's real Decimal, to see which change its rounding.

If one does, a `round` to digits has to be refused just if a Decimal gets there. Everything else has to be reversed,
and its answers have to agree with the script.
"""
import decimal
import itertools
from concurrent.futures import ThreadPoolExecutor
from decimal import Decimal

from common.harness import load, refusal, run, same

START = "import decimal, math\nfrom decimal import Decimal\nUP = decimal.ROUND_UP\n"
HELPERS = "RATES = {1: Decimal(5), 5: 5}\ndef keep(v): return v\n"
SETS_IT = "decimal.getcontext().rounding = UP"
LINES = [
    SETS_IT,
    "from decimal import getcontext as current\nc = current()\nc.prec, c.rounding = 20, 'ROUND_HALF_UP'",
    "c = decimal.getcontext()\nc.rounding: str = decimal.ROUND_CEILING",
    "for decimal.getcontext().rounding in [UP]: pass",
    "def configure(context): context.rounding = UP\nconfigure(decimal.getcontext())",
    "class Till:\n    def __init__(self): self.c = decimal.getcontext(); self.c.rounding = UP\nTill()",
    "getattr(decimal, 'getcontext')().rounding = UP",
    "decimal.DefaultContext.rounding = UP",
    "setattr(decimal.getcontext(), 'rounding', UP)",
    "for key, value in {'rounding': UP}.items(): setattr(decimal.getcontext(), key, value)",
    "decimal.getcontext().__setattr__('rounding', UP)",
    "decimal.setcontext(decimal.Context(rounding=UP))",
    "decimal.setcontext(decimal.Context(20, UP))",
    "decimal.setcontext(decimal.Context(*[20, UP]))",
    "decimal.setcontext(decimal.Context(**{'rounding': UP}))",
    "decimal.setcontext(decimal.BasicContext)",
    "decimal.setcontext(decimal.BasicContext.copy())",
    "c = decimal.Context()\nc = decimal.BasicContext\ndecimal.setcontext(c)",
    "c = decimal.Context()\ndef use(c): decimal.setcontext(c)\nuse(decimal.BasicContext)",
    "c = decimal.Context()\nfrom decimal import BasicContext as c\ndecimal.setcontext(c)",
    "def go():\n    from decimal import setcontext as use, BasicContext\n    use(BasicContext)\ngo()",
    "use = decimal.setcontext\nuse(decimal.BasicContext)",
    "decimal.localcontext(rounding=UP).__enter__()",
    "decimal.localcontext(**{'rounding': UP}).__enter__()",
    "decimal.localcontext(decimal.BasicContext).__enter__()",
    "decimal.localcontext(ctx=decimal.BasicContext, prec=20).__enter__()",

    "decimal.getcontext().prec = 20",
    "setattr(decimal.getcontext(), 'prec', 20)",
    "decimal.setcontext(decimal.Context(prec=20))",
    "c: decimal.Context = decimal.Context(20)\ndecimal.setcontext(c)",
    "c = decimal.getcontext()\nc = c.copy()\nc.prec = 20\ndecimal.setcontext(c)",
    "decimal.DefaultContext.prec = 28\ndecimal.setcontext(decimal.DefaultContext)",
    "from decimal import ExtendedContext\nExtendedContext.prec = 20\ndecimal.setcontext(ExtendedContext)",
    "decimal.localcontext(prec=20).__enter__()",
    "with decimal.localcontext() as c: c.prec = 20",
    "MODE = decimal.getcontext().rounding",
    "CENT = Decimal('0.011').quantize(Decimal('0.01'), rounding=UP)",
    "CENT = decimal.Context(rounding=UP).create_decimal('0.01')",
    "class Till:\n    def __init__(self): self.rounding = UP\nsetattr(Till(), 'rounding', UP)",
    "rounding = UP  # getcontext().rounding = UP",
]

VALUES = ["5", "x", "a", "Decimal(5)", "Decimal(x)", "Decimal(int(a))", "int(a)", "float(a)", "round(a)",
          "math.ceil(a)", "-a", "abs(a) * 0 + 5", "a // 1", "min(a, 7)", "max(2, Decimal(int(a)))", "a or 1",
          "(a > 1) * 5", "RATES[int(a)]", "RATES[5]", "keep(a)"]
STEPS = ["round(V / 8, 2)", "round(V / 2, 0)", "round(V * 5, -1)", "round(V / 2)", "int(V / 2)", "math.floor(V / 2)",
         "V // 2"]
INPUTS = [1, 5, Decimal(1), Decimal(5)]


def in_new_context(function, *arguments):
    """A new thread starts with a copy of DefaultContext."""
    try:
        with ThreadPoolExecutor() as thread:
            return thread.submit(function, *arguments).result()
    finally:
        decimal.DefaultContext.rounding = decimal.ROUND_HALF_EVEN


def observe(source, inputs):
    """Returns the script's results, and whether it rounded a Decimal to digits in a way of its own."""
    forward, changed = load(source), []

    def watched_round(value, *digits):
        changed.append(digits and isinstance(value, Decimal) and decimal.getcontext().rounding != "ROUND_HALF_EVEN")
        return round(value, *digits)

    forward.round = watched_round
    return [forward.f(5, a) for a in inputs], any(changed)


def check(line, step, setting=None):
    """Returns whether the script was refused."""
    source = f"{START}{line}\n{HELPERS}def f(x, a):\n    assert x == 5\n    return {step}\n"
    inputs = [setting] if setting else INPUTS
    results, is_changed = in_new_context(observe, source, inputs)
    result = run(source, "f", "x", *(["--set", f"a={setting}"] if setting else []))
    assert result.returncode == is_changed, f"{source}{result.stderr}"
    if is_changed:
        _, named, reason = refusal(result, source)
        assert named == step and "may set Decimal's rounding" in reason, result.stderr
    else:
        back = load(result.stdout)
        for a, target in zip(inputs, results):
            same(back.x_for(target, *([] if setting else [a])), [5])
    return is_changed


same(sum(check(line, "round(Decimal(x) / 8, 2)") for line in LINES), 26)
for step, value in itertools.product(STEPS, VALUES):
    check(SETS_IT, step.replace("V", f"({value})"))
same(check(SETS_IT, "round(x * a / 8, 2)", setting=1), False)
