# backward

Writes the reverse of a Python function for one of its inputs. If a script says how long a battery
lasts, the reverse says which batteries last that long. Branches and caps become conditions on the
result that you want, and all arithmetic is in exact fractions.

    backward SCRIPT FUNCTION INPUT [--set NAME=VALUE]... [-o FILE]

Build it with `stet build`, which needs Python 3.11 or later and a C compiler. That writes tmp/main,
and the folder tmp/main.foreign that has to stay beside it.

## An example

    $ tmp/main examples/battery.py backup_hours battery_wh -o tmp/sizing.py
    No value of battery_wh gives:
      target < 0
      target > 72
    Other targets may be out of reach, depending on load_watts, efficiency.
    unreachable_targets() lists them all.

The module that it writes needs only Python's standard library. In tmp/:

    >>> from sizing import battery_wh_for, unreachable_targets
    >>> battery_wh_for(10, load_watts=400)
    [Fraction(43300, 9)]
    >>> battery_wh_for(72, load_watts=435)
    [Range(at_least=36200)]
    >>> battery_wh_for(80, load_watts=435)
    []
    >>> unreachable_targets(load_watts=435)
    [Range(below=0), Range(above=72)]

Answers are in rising order. A `Range` works with `in`, and has `low`, `high`, `includes_low` and
`includes_high`. The function's other inputs stay as parameters, unless you fix them, as in
`--set load_watts=435`. When none is left, the command's own list of unreachable targets is complete.

To fix an input at text that looks like something else, put it in quotes, and keep the shell from
removing them: `--set zone='"1"'` is the text `1`, and `--set zone=1` is the number. The same goes for
`'"None"'` and `'"inf"'`.

On any call, each other input may be a number, text or `None`, so an optional `cap=None` or a coupon
code works as it does in the script. If some value of the chosen input would make the script do
arithmetic on text or `None`, or put it in order, both functions raise TypeError:

    >>> battery_wh_for(10, load_watts="400")
    TypeError: '400' isn't a number

Another input may also be infinite, as a float or a Decimal, so `cap=math.inf` means no cap. Infinity
can be compared, tested for truth, changed in sign, and given to `min`, `max` and `abs`. **There's no
other arithmetic, rounding or conversion on it,** even where Python has one, as in `cap - used`. If
some value of the chosen input gets to such a step, both functions raise TypeError. If the infinity
comes from the script or from `--set cap=inf`, the step is refused.

If an input is a Decimal, as a default or on a call, `//` and `%` round it toward zero, as the script
does.

A step that can't be reversed is named, and nothing is written:

    $ tmp/main examples/battery.py backup_hours load_watts
    backward: examples/battery.py:12: can't reverse `usable_wh / (load_watts + IDLE_WATTS)`: the divisor depends on load_watts

That exits with 1. A bad command line, invalid Python or trouble with a file exits with 2. Without
`-o`, the module goes to standard output. The list of targets always goes to standard error.

## What it can reverse

- `+`, `-`, `*` and `/` that are linear in the chosen input, and `min`, `max` and `abs`.
- Assignments, `if`, `a if c else b`, comparisons, `and`, `or`, `not`, `return`, `raise` and `assert`.
- The script's own constants and functions, and `float`, `Fraction` and `Decimal`, which may read
  text.
- Infinity, written as `math.inf`, as `inf` from `math`, or as `float("inf")` or `float("-inf")`.
- On values that don't depend on the chosen input: `//`, `%`, whole powers, `round`, `int`, and
  `math.floor`, `ceil` and `trunc`.
- Testing whether another input is true, or equals a number, text, `None` or another input.

Each way through the function gets a case. A thousand tiers at fixed points take a few seconds. If
the points move with another input, so do eighty, and two hundred take minutes. Each independent
yes-or-no input doubles the size of the output. So `--set` the inputs that you know.

## What's proved, and what's tested

The command reads the script, follows its branches, solves each one, and writes Python. Solving is
proved, and so are the main steps of following. The rest is tested, so no promise is proved all the
way from the script to the module.

Proved, whether each other input is a number, text or `None`. The proofs take an infinite input as a
number of its sign, however large.
- **Solving gives every answer, and no wrong one.** The cases of the reverse list a value for a
  target just when some branch gives that target for it, even at the end of a flat stretch. This
  supposes that a branch's conditions keep it from dividing by zero.
- **No case reaches a target that the command finds unreachable.** The ranges that are worked out
  for `unreachable_targets()` hold just the targets that pass each case's tests.
- **A branch's conditions stay exact.** Adding one, joining it to another, simplifying it or
  dropping it neither adds a value nor loses one. Nor does learning that an input is a number, is
  finite or infinite, is true, can be converted, or equals something.
- **One step does as Python does,** given the right operands. That's proved of `+`, `-`, `*` and `/`,
  of a comparison, of a test for truth, and of picking the least or greatest finite number.
- **One step notes a type error just where it should:** where an operand that has to be a number
  isn't one, where one that has to be finite is infinite, or where a conversion can't read another
  input. Joining those notes into checks neither adds an error nor loses one.
- Arithmetic on fractions, sets of numbers and formulas is exact. That a common divisor leaves no
  remainder, and that no formula is made from itself, is checked on every call.
- No module is written unless the function was reversed. The only file that's ever written is the
  one that `-o` names, and not until the system has said that it isn't the script that was read.

The proofs don't rule out a crash. These are only tested:
- Reading the script without running it, and what each name means.
- Taking the steps in order, with the right operands: variables, `if`, `and`, `or`, helper
  functions, constants, defaults and `--set`.
- Rounding, `//`, `%`, powers, which numbers are Decimals, and the number that's read from text.
- Which numbers may be infinite, which steps need finite ones, and `min`, `max`, `abs` and a change
  of sign on infinity. Also that the module's stand-in for an infinite input gives Python's answers.
- That a step which can't be reversed is refused, and named with its line. Also that a function
  isn't refused needlessly, as for a step that no input reaches.
- That a branch rules out a zero divisor before it divides. Also that a case or a check which takes
  an input for a number, or a finite one, without testing it, only applies after a check that does
  test it.
- That the command's list has every unreachable target when no other input is left.
- The Python that's written, with its helpers, which sort the answers and join ranges that touch.

Ten scripts in test/ reverse random functions. The first seven run each original in Python's own
fractions, mostly on a grid and at, beside and between the ends of every answer. The last three run
it as it's written.

| Script | Functions | What they have |
|-|-:|-|
| random_formulas.py | 300 | numbers only |
| random_inputs.py | 200 | other inputs that may be text or `None` |
| random_infinities.py | 400 | infinity in other inputs, steps, constants, defaults and `--set` |
| random_scripts.py | 300 | constants, helper functions, defaults and `--set` |
| random_refusals.py | 400 | one step that can't be reversed, which has to be named if it's reached |
| random_conditions.py | 300 | a step behind tests of other inputs, which is refused only if it's reached |
| random_settings.py | 100 | an input that's fixed at any text, in quotes |
| random_decimals.py | 300 | `//` and `%` on a mix of ints and Decimals |
| random_decimal_inputs.py | 200 | the same on inputs and defaults, with ties in `min` and `max` |
| random_names.py | 600 | names that are set and imported in any order |

src/inputs.stet and src/rational.stet have the terms that the claims use, and src/proofs/ the lemmas.
