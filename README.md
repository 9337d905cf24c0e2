# backward

This command writes the reverse of a Python function for one of its inputs. If your script says how
long a battery lasts, the reverse says which batteries last that long, and which numbers of hours no
battery gives. All of its arithmetic is in exact fractions, and your script is only read, never run.

The solving is proved. Reading the script and the Python that's written are only tested.
[What's proved, and what's tested](#whats-proved-and-whats-tested) has the details, and
[Known limits](#known-limits) says what can go wrong.

## Reversing a function

Build the command with `stet build`, which needs Python 3.11 or later and a C compiler. That writes
tmp/main, and the folder tmp/main.foreign that has to stay beside it. You give it a script, the name
of a function, and the input to solve for, which this page calls the chosen input:

    tmp/main SCRIPT FUNCTION INPUT [--set NAME=VALUE]... [-o FILE]

In examples/battery.py, `backup_hours(battery_wh, load_watts, efficiency=0.9)` says how many hours a
battery lasts, up to a cap of 72. This reverses it for `battery_wh`, and prints the results, or
targets, that no battery gives:

    $ tmp/main examples/battery.py backup_hours battery_wh -o tmp/sizing.py
    No value of battery_wh gives:
      target < 0
      target > 72
    Other targets may be out of reach, depending on load_watts, efficiency.
    unreachable_targets() lists them all.

The module that it writes needs only Python's standard library. Start `python3` in tmp/, and ask it
which batteries last 10, 72 and 80 hours:

    >>> from sizing import battery_wh_for, unreachable_targets
    >>> battery_wh_for(10, load_watts=400)
    [Fraction(43300, 9)]
    >>> battery_wh_for(72, load_watts=435)
    [Range(at_least=36200)]
    >>> battery_wh_for(80, load_watts=435)
    []
    >>> unreachable_targets(load_watts=435)
    [Range(below=0), Range(above=72)]

So at 400 W, 10 hours take about 4,811 Wh. At 435 W, every battery from 36,200 Wh up reaches the cap,
and none lasts 80 hours. Answers are in rising order. A `Range` works with `in`, and has `low`, `high`,
`includes_low` and `includes_high`. The function's other inputs stay as parameters.

If a step can't be reversed, the command names it, writes nothing, and exits with 1:

    $ tmp/main examples/battery.py backup_hours load_watts
    backward: examples/battery.py:12: can't reverse `usable_wh / (load_watts + IDLE_WATTS)`: the divisor depends on load_watts

A bad command line, invalid Python or trouble with a file exits with 2. Without `-o`, the module goes
to standard output. The list of targets always goes to standard error.

## What it can reverse

It can follow these steps:
- `+`, `-`, `*` and `/` that are linear in the chosen input, and `min`, `max` and `abs`.
- Assignments, `if`, `a if c else b`, comparisons, `and`, `or`, `not`, `return`, `raise` and `assert`.
- The script's own constants, tables and functions, and `float`, `Fraction` and `Decimal`, which may
  read text.
- Infinity, written as `math.inf`, as `inf` from `math`, or as `float("inf")` or `float("-inf")`.
- `round`, `int`, `//`, and `math.floor`, `ceil` and `trunc`, even on a value that's already rounded.
  They're exact, and a half goes to the even side. The divisor can't depend on the chosen input, and
  the digits have to be constant.
- On values that don't depend on the chosen input: `%` and whole powers.
- Testing whether another input is true, or equals a number, text, `None` or another input.

## Asking about a range of targets

The target may be a `Range` with any of `above`, `at_least`, `below` and `at_most`. Every end has
to hold, so of two on one side the tighter counts, and if they're equal, that end is left out. A range
gives every input whose result is in it, so `Range()` gives every input that has a result. And
`unreachable_in` lists just the unreachable targets within a range:

    >>> from sizing import Range, unreachable_in
    >>> battery_wh_for(Range(at_least=10), load_watts=435)
    [Range(at_least=5200)]
    >>> unreachable_in(Range(at_least=48, at_most=96), load_watts=435)
    [Range(above=72, at_most=96)]

## Fixing other inputs

An option such as `--set load_watts=435` fixes another input, so that it's no longer a parameter.

To fix an input at text that looks like something else, put it in quotes, and keep the shell from
removing them: `--set zone='"1"'` is the text `1`, and `--set zone=1` is the number. The same goes for
`'"None"'` and `'"inf"'`.

Spell `True`, `False` and `None` as Python does. In any other letter case, such as `--set member=false`,
they're a bad command line. **Other words are text, so `no` and `off` count as true.**

## Text, `None` and infinity

On any call, each other input may be a number, text or `None`, so an optional `cap=None` or a coupon
code works as it does in the script. If some value of the chosen input would make the script do
arithmetic on text or `None`, or put it in order, the module's three functions all raise TypeError:

    >>> battery_wh_for(10, load_watts="400")
    Traceback (most recent call last):
      ...
    TypeError: '400' isn't a number

Another input may also be infinite, as a float or a Decimal, so `cap=math.inf` means no cap. Infinity
can be compared, tested for truth, changed in sign, and given to `min`, `max` and `abs`. **There's no
other arithmetic, rounding or conversion on it,** even where Python has one, as in `cap - used`. If
some value of the chosen input gets to such a step, they all raise TypeError. If the infinity
comes from the script or from `--set cap=inf`, the step is refused.

## The command's list of unreachable targets

When no other input is left, the list that the command prints is complete, apart from any gaps between
steps. Otherwise, the module's `unreachable_targets()` has the rest.

The command's list, which is also in the module's description, has only the targets of which it's
certain. Python carries on past some of the steps that raise TypeError in the reverse, such as
`math.inf - 2` and `start < "2025-01-01"`. If the script may do that on infinity or text of its own, from
a constant, a table, a default or `--set`, the list is empty. **A list doesn't cover a call on which you
pass other infinity or text to such a step,** or a default that brings those from outside the script.
With `cap=100` as the default, it says nothing of what `cap - used` leads to if you pass `cap=math.inf`.

## Rounding, and whole packs

examples/packs.py sells whole packs, with a discount from the fifth:

    def price(wh, pack=4800):
        assert wh > 0
        packs = math.ceil(wh / pack)
        total = 1500 + packs * 2200
        if packs >= 5:
            total -= packs * 500
        return total

    $ tmp/main examples/packs.py price wh -o tmp/budget.py
    Targets between steps may be out of reach.
    Some targets may be out of reach, depending on pack.
    unreachable_in() lists all of those within a range.

A budget of 10,000 buys up to three packs, or five. Each step comes back as one range, and a price
between two steps has no answer:

    >>> from budget import Range, unreachable_in, wh_for
    >>> wh_for(Range(at_most=10000))
    [Range(above=0, at_most=14400), Range(above=19200, at_most=24000)]
    >>> wh_for(8100)
    [Range(above=9600, at_most=14400)]
    >>> wh_for(9000)
    []
    >>> unreachable_in(Range(at_least=8000, at_most=10300))
    [Range(at_least=8000, below=8100), Range(above=8100, below=10000), Range(above=10000, below=10300)]

**Your script's floats may land on the other side of a step's end,** since the reverse's arithmetic is
exact and theirs isn't. With `math.ceil(wh / 0.7 / 4800)`, three packs cover up to exactly 10,080, but
the script itself gives four for 10080.

The command's own list may leave out the gaps between steps, and then it says so. The module's lists
have them all. Where the script rounds the chosen input, a list that would be endless, or have more
than 10,000 entries, raises ValueError. So here `unreachable_targets()` does.

**Different roundings don't mix.** Two values that both depend on the chosen input may be added, subtracted,
compared, or given to `min` or `max` only if neither has been rounded, or both are worked out from
the same rounded value, with no further rounding. It may be written twice. So `total - packs * 500`
is reversed, but `gross - round(gross * 0.2, 2)` is named and refused, and so is
`math.ceil(wh / 4800) + math.ceil(wh / 15000)`. So is `%` on a value that depends on the chosen input.

## Decimals

If an input is a Decimal, as a default or on a call, `//` and `%` round it toward zero, as the script
does.

**If any line of the script may set Decimal's rounding,** even one that never runs, `round(value, digits)`
is refused wherever the value may be a Decimal. That includes a value that's worked out from another
input, unless you `--set` it. Other steps are reversed as usual, and setting only the precision changes
nothing. These ways of setting it are seen:
- Assigning to `.rounding` on anything, as in `getcontext().rounding = ROUND_HALF_UP`, or a `setattr`
  that may do that. Neither counts in a script that names none of decimal's contexts or their functions,
  and imports only from Python's standard library.
- `localcontext(rounding=...)`, or giving `setcontext` or `localcontext` a context that may have its own
  rounding, such as `BasicContext` or `Context(rounding=...)`.

A change that's made by another module, by `exec`, or by the code that calls your script isn't seen.

## Rates in a table

examples/chemistry.py keeps its rates at the top:

    DOD = {"lfp": 0.9, "lead": 0.5}
    MAX_HOURS = {"lfp": 72, "lead": 24}

    def hours(wh, chem="lfp", load=400):
        return min(max(wh, 0) * DOD[chem] / load, MAX_HOURS[chem])

    $ tmp/main examples/chemistry.py hours wh -o tmp/by_chem.py
    No value of wh gives:
      target > 72
    Other targets may be out of reach, depending on chem, load.
    unreachable_targets() lists them all.

The key stays a parameter, unless you fix it with `--set chem=lead`. For a key that's missing, the
script raises an error, so there's no answer:

    >>> from by_chem import wh_for
    >>> wh_for(9)
    [Fraction(4000, 1)]
    >>> wh_for(24, chem="lead")
    [Range(at_least=19200)]
    >>> wh_for(9, chem="nicd")
    []

A table is written out in braces and named at the top level, and its keys and values may be whatever
a constant may be. `DOD[key]`, `DOD.get(key)`, `DOD.get(key, fallback)`, `key in DOD` and
`key not in DOD` all work. The key may come from any input, even the chosen one, as in
`KITS[math.ceil(wh / 4800)]`. Keys match as `==` does, so 48.0 finds 48, and `"48"` doesn't.

**The chosen input has to be a number.** So `DOD[chem]` is refused if you choose `chem`, as is any lookup
of the chosen input itself in a table that has a text key. So is a test of it against text from the
script or `--set`, such as `chem == "lfp"`.

Lists, and tables inside tables, are refused. So is a table that the script may change, or that it
hands to other code.

## Large functions

Each way through the function gets a case. A thousand tiers at fixed points take a few seconds. If
the points move with another input, as `10 * days` and `20 * days` do, so do eighty, and two hundred
take minutes. Each independent yes-or-no input doubles the size of the output, and each one that's a
key multiplies it by the size of its table. A table of a thousand keys takes under a second, or about
ten if they're numbers and it's looked up again. So `--set` the inputs that you know.

**A function may have at most 10,000 ways through it,** counting those that end in an error. The step
that goes past that is refused, and the message names the inputs that `--set` can fix. Caps whose
order the command can't tell double the ways too. So a sum of `min(kwh * (1 - fade) ** year, 5000)` is
reversed for up to thirteen years, and for more with `--set fade=0.02`.

## Known limits

- **If a script tests for NaN by `a != a`, the reverse gives a wrong answer for NaN, with no error.** It
  takes every input to equal itself.
- A sum of 3,650 powers of another input, such as ten years of `x * (1 - fade) ** day`, writes a module
  that Python can't import. The command gives no warning.
- The limit of 10,000 counts ways, not time or bytes. A 120-month loan that stops at zero takes a minute
  and writes 112 MB, unless its other inputs are fixed.
- A constant that calls the function which uses it is refused as recursive, even if that call never
  reads the constant. This happens with a helper function, as when the function that you reverse calls
  `price`, which uses `REBATE = price(10, False)`.
- A top-level comprehension's variable, or a bare `RATE: float`, counts as setting that name. So a
  constant or a function of the same name is refused, as being set in more than one place.
- Printing an answer of over 4,300 digits raises ValueError, which is Python's own limit. The answer is
  there, and you can still calculate with it.

## What's proved, and what's tested

The command reads the script, follows each way through the function (a branch), solves each branch
to make a case of the reverse, and writes the cases as Python. Its own solving is proved, and so are
the main steps of following. Reading the script and the written Python are only tested, so **no
promise is proved all the way from the script to the module.**

These are proved, whether each other input is a number, text or `None`. The proofs take an infinite
input as a number of its sign, however large.
- **Solving gives every answer, and no wrong one,** even at the end of a flat stretch, so long as the
  branch has ruled out dividing by zero. The ranges that the command works out for
  `unreachable_targets()` agree with those answers.
- **A target that the command finds unreachable has no answer in any case,** with or without steps.
  This leaves out calls on which the reverse raises TypeError. Finding whether the script may carry on
  through one of those, on its own infinity or text, and then listing nothing, is only tested.
- **Where the command undoes a rounding, a step's ends are exact,** halves included. It does that
  when a rounded value is compared with a constant, unless a Decimal input could change the rounding.
- **A branch's conditions stay exact.** Adding, joining, simplifying or dropping one neither adds a
  value nor loses one. Nor does learning that an input is a number, is finite or infinite, is true,
  can be converted, or equals something.
- **One step does as Python would in exact fractions,** given the right operands. That's proved of
  `+`, `-`, `*` and `/`, of rounding to a whole number a value that depends on the chosen input, of
  where a comparison or a test for truth holds, and of picking the least or greatest finite number.
- **A lookup gives its own key's value,** once the table and the key have been worked out. A key
  that's missing never gets another key's value: `get` gives the fallback or `None`, and `TABLE[key]`
  gives nothing. `in` tells a key that's there from one that isn't.
- **One step notes a type error just where it should:** where an operand that has to be a number
  isn't one, where one that has to be finite is infinite, or where a conversion can't read another
  input. Turning those notes into the reverse's checks neither adds an error nor loses one.
- Arithmetic on fractions, sets of numbers and formulas is exact. That a common divisor leaves no
  remainder, and that no formula is made from itself, is checked on every call.
- No module is written unless the function was reversed. The only file that's ever written is the
  one that `-o` names, and not until the system has said that it isn't the script that was read.

Some solving has to wait for the call, and the module does it. There, it's proved that the module is
handed the right formula and conditions, and what it does with them is only tested. That goes for:
- A rounded result, and any test of a rounded value that the command doesn't undo.
- The end of a flat stretch, or of the unreachable targets, when another input's sign decides which
  side it's on. In examples/chemistry.py, `load` might be negative, so the module finds the 19200.
- Every answer for a `Range` as the target, and the gaps between steps.

The proofs don't rule out a crash, or a run that takes too long. These are only tested too:
- Reading the script without running it, and what each name means.
- Taking the steps in order, with the right operands: variables, `if`, `and`, `or`, `not`, helper
  functions, constants, defaults and `--set`. Also turning a comparison, `in` or `not in` into `True`
  or `False`.
- Working out a table's keys and values, that the last of equal keys counts, and that a table which
  the script may change is refused.
- Rounding other values, `round`'s digits, `//`, `%`, powers, which numbers are Decimals, and the
  number that's read from text.
- Which values and keys are infinite, which steps need finite ones, and `min`, `max`, `abs` and a
  change of sign on infinity. Also that the module gives Python's answers for an infinite input.
- That a function with more than 10,000 ways through it is refused, before they fill memory.
- Finding the lines that may set Decimal's rounding, and refusing `round` for them.
- That a step which can't be reversed is refused, and named with its line. Also that a function
  isn't refused needlessly, as for a step that no input reaches.
- That a branch rules out a zero divisor before it divides. Also that the reverse checks that an
  input is a number, or a finite one, before it uses it as one.
- Printing the command's list of unreachable targets. Also that the list is complete when no other
  input is left, or else misses only gaps between steps, and says so.
- The Python that's written, with its helpers, which sort the answers and join ranges that touch.

Twelve scripts in test/ reverse random functions. The first nine run each original in Python's own
fractions, mostly on a grid and at, beside and between the ends of every answer. The last three run
it as it's written.

| Script | Functions | What they have |
|-|-:|-|
| random_formulas.py | 300 | numbers only |
| random_inputs.py | 200 | other inputs that may be text or `None` |
| random_infinities.py | 400 | infinity in other inputs, steps, constants, defaults and `--set` |
| random_scripts.py | 300 | constants, helper functions, defaults and `--set` |
| random_refusals.py | 400 | one step that can't be reversed, which has to be named if it's reached |
| random_conditions.py | 300 | a step behind tests of other inputs, which is refused only if it's reached |
| random_steps.py | 300 | rounding of the chosen input, run at the ends of every step near zero |
| random_tables.py | 300 | tables, with keys from constants, other inputs and the chosen input |
| random_settings.py | 100 | an input that's fixed at any text, in quotes |
| random_decimals.py | 300 | `//` and `%` on a mix of ints and Decimals |
| random_decimal_inputs.py | 400 | the same on inputs and defaults, with ties in `min` and `max`, and `//` on the chosen input |
| random_names.py | 600 | names that are set and imported in any order |

Two more run scripts as they're written, with Python's real Decimal, infinity and text. contexts.py tries
ways of setting Decimal's rounding, and lists.py judges the printed list where Python may carry on past a
step that the reverse raises TypeError for.

## Where things are

- src/syntax.py reads the script, with the help of src/reader/.
- src/branches.stet follows each way through the function, and src/branches/ has a part for each kind
  of step. src/obstacle.stet has its reasons for refusing one.
- src/reverse.stet solves each branch. src/writer.stet writes the module, whose helpers are in
  src/support.py.
- src/inputs.stet, src/rational.stet and src/rounding.stet have the terms that the claims use, and
  src/proofs/ has most of the lemmas.
- The scripts in test/ run the built command, and what they share is in test/common/. Run them with
  `stet test --scripts`, and check the proofs with `stet prove`.
