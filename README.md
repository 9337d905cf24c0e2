# backward

Writes the reverse of a Python function for one of its inputs. If a script says how long a battery
lasts, the reverse says which batteries last that long. Branches and caps become conditions on the
result that you want, and all arithmetic is in exact fractions.

    backward SCRIPT FUNCTION INPUT [--set NAME=VALUE]... [-o FILE]

Build it with `stet build`, which needs Python 3.11 or later and a C compiler. That writes tmp/main,
and the folder tmp/main.foreign that has to stay beside it.

## An example

    $ tmp/main examples/battery.py backup_hours battery_wh -o tmp/sizing.py
    No value of battery_wh gives:
      target < 0
      target > 72
    Other targets may be out of reach, depending on load_watts, efficiency.
    unreachable_targets() lists them all.

The module that it writes needs only Python's standard library. In tmp/:

    >>> from sizing import battery_wh_for, unreachable_targets
    >>> battery_wh_for(10, load_watts=400)
    [Fraction(43300, 9)]
    >>> battery_wh_for(72, load_watts=435)
    [Range(at_least=36200)]
    >>> battery_wh_for(80, load_watts=435)
    []
    >>> unreachable_targets(load_watts=435)
    [Range(below=0), Range(above=72)]

Answers are in rising order. A `Range` works with `in`, and has `low`, `high`, `includes_low` and
`includes_high`. The function's other inputs stay as parameters, unless you fix them, as in
`--set load_watts=435`. When none is left, the command's own list of unreachable targets is complete.

On any call, each other input may be a number, text or `None`, so an optional `cap=None` or a coupon
code works as it does in the script. If some value of the chosen input would make the script do
arithmetic on text or `None`, or put it in order, both functions raise TypeError:

    >>> battery_wh_for(10, load_watts="400")
    TypeError: '400' isn't a number

A step that can't be reversed is named, and nothing is written:

    $ tmp/main examples/battery.py backup_hours load_watts
    backward: examples/battery.py:12: can't reverse `usable_wh / (load_watts + IDLE_WATTS)`: the divisor depends on load_watts

That exits with 1. A bad command line, invalid Python or trouble with a file exits with 2. Without
`-o`, the module goes to standard output. The list of targets always goes to standard error.

## What it can reverse

- `+`, `-`, `*` and `/` that are linear in the chosen input, and `min`, `max` and `abs`.
- Assignments, `if`, `a if c else b`, comparisons, `and`, `or`, `not`, `return`, `raise` and `assert`.
- The script's own constants and functions, and `float`, `Fraction` and `Decimal`, which may read
  text.
- On values that don't depend on the chosen input: `//`, `%`, whole powers, `round`, `int`, and
  `math.floor`, `ceil` and `trunc`.
- Testing whether another input is true, or equals a number, text, `None` or another input.

Each way through the function gets a case. A thousand tiers take about five seconds, but each
independent yes-or-no input doubles the size of the output, so `--set` those that you know.

## What's proved, and what's tested

Proved, for every input:
- Adding, multiplying, inverting and comparing fractions is exact. That a common divisor leaves no
  remainder is checked on every call.
- Intersecting two sets of numbers, negating one, or carrying one through `x * scale + shift` neither
  adds a number nor loses one, even at the end of a range. Every condition on a number
  is such a set, except that a formula differs from an input that may be text or `None`.
- The gaps that are found among some sets of targets hold exactly the numbers that are in none.
- No module is written unless the function was reversed. The only file that's ever written is the
  one that `-o` names, and not until the system has said that it isn't the script that was read.

Only tested: reading Python, following its branches, the algebra that says which sets to combine,
all that concerns text and `None`, and the Python that's written. So the promises that every answer
is exact, that none is missing, that the unreachable targets are right and that TypeError comes just
when it should rest on tests. test/random_formulas.py reverses 300 random functions of numbers,
test/random_inputs.py 200 whose other inputs may be text or `None`, and test/random_scripts.py 300
with constants, helper functions, defaults and `--set`. They run each original in Python's own
fractions, on a grid and at, beside and between the ends of every answer.
test/random_refusals.py plants a step that can't be reversed in each of 400 more. If the original
reaches it, the command has to name it with its line, and leave the output file as it was.
