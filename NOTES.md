# Notes

## Open questions
None.

## Rules that must always hold
1. An input is an answer just when my formula gives exactly the target for it, or a result in the
   target's range, whatever kind of number each other input is. So no answer is wrong, and none is
   lost: separate solutions are all kept, and a flat stretch or a step comes back as one whole range,
   with an end included just when the formula gives that result there.
2. A target is never called unreachable if some input reaches it. What the command prints holds when
   the other inputs are infinite, text or `None` too, unless the reverse raises TypeError for them. Even
   then, no target is called unreachable that my script reaches with its own text or infinity.
3. Every unreachable target can be listed. A list from the module is exact and whole, or it's an
   error. It's never cut short.
4. A step that can't be reversed is named with its line, and no reverse function is written.
5. My script is only read. It's never run or overwritten.
6. Other inputs are numbers, text or `None`. Whichever of those my script accepts, defaults included,
   the reverse accepts too, except NaN and as rule 7 says.
7. If some value of the chosen input would make the script do arithmetic on infinity, text or `None`,
   or put text or `None` in order, the reverse raises TypeError, whatever the target. That never looks
   like "no answer", and if infinity is the trouble, the message says so. Rounding or converting
   infinity counts, and so do `"a" + "b"` and `"a" < "b"`, though Python allows them.
8. A key that's missing from a table never gets another key's value.
9. In a script that sets Decimal's rounding, I get answers that agree with it, or a refusal.

## Other rules

### Numbers and results
- A decimal means what is written, so `0.1` is a tenth, and not the nearest float. That goes for the
  script, and for a float that's given to the reverse.
- `True` and `False` are 1 and 0. `float(x)`, `Fraction(x)` and `Decimal(x)` don't round.
- Where the original raises an error, or returns infinity, text or `None`, it has no result, so that
  input is never an answer. An `assert` counts. What's in the message of a `raise` or an `assert` is
  ignored.
- An infinite target raises ValueError, and so does an infinite end of a `Range`: leave that end out.
  So does NaN, as a target or an input, unless that input is at most tested for truth, or against
  text, `None` or itself.
- A `Range` that's given as a target has to be that module's own.

### The chosen input
- It may be any fraction that the script accepts, even a negative one, but never infinity. An
  annotation such as `int` is ignored.
- It's still itself, and so can't be tested against text, after it's passed through a variable, a
  helper, `and`, `or` or a choice. After any step that needs a number, even `+x`, `float(x)` or
  `min(x, 5)`, it's just a number, which equals no text. It may be tested against `None`, and against
  an input that isn't fixed, even one whose default is text.
- Whether a value depends on it is judged on each way through the function. So
  `max(x, 0) + round(min(x, 0))` is reversed, since one of the two is always 0.

### Other inputs
- A `--set` value is a number if it's written as one, and infinite if it's `inf` or `-inf`. Whatever is
  between two of the same quote mark is text, just as it stands, with no escapes.
- A default becomes a required parameter if it can't be worked out from the script, or has a step that
  would be refused.
- An input named like something that the module needs, such as `Range` or `math`, gains an underscore.

### Text, `None` and infinity
- `None`, empty text and zero are false. Other text is true, and so is infinity. Text equals only the
  same text, so `"1"` isn't 1. `None` equals only `None`, and infinity only infinity of the same sign.
- `+a` counts as a change of sign, but `a * -1` is arithmetic.
- `min([a])` and `max([a])` give `a` as it is, even if it's text or `None`.
- Text that the script converts with `float`, `int`, `Fraction` or `Decimal` is the number that it
  spells. If the conversion can't read it as a finite number, that counts as arithmetic on text.
- Arithmetic on infinity, text or `None` that comes from the script or from `--set` is refused. But
  if it plainly takes one of those in another input to get there, or a Decimal input's rounding, the
  reverse raises TypeError instead. A default of the reversed function counts as part of the call.
- A spelling of infinity that README.md doesn't list, such as `Decimal("Infinity")`, is refused.

### Rounding and Decimals
- Two values are the same rounded value if they round the same formula in the same way. So `x // 2`
  is `math.floor(x / 2)`, and `int(x)` is `math.trunc(x)`. But `math.floor(x + 1)` isn't worked out
  from `math.floor(x)`, and `x // size` isn't `math.floor(x / size)` while `size` may be a Decimal.
- If `round` is refused because its digits depend on another input, the message says that `--set` can
  fix it.
- A Decimal may come from the script, a default or the call, and `//` and `%` round any of them toward
  zero. Whatever is worked out from one is a Decimal too, even with a float or a Fraction, which Python
  wouldn't allow. The chosen input and a `--set` number are never Decimals.
- Of equal numbers, `min` and `max` give the first. But if a Decimal that the script makes can tie
  with a number that may not be one, a quotient that may be negative is refused.
- Setting Decimal's rounding counts even if it's to the default, `ROUND_HALF_EVEN`. A `rounding=` that's
  given to `quantize`, or to a `Context` that's never set, doesn't.

### Lists of unreachable targets
- The module's limit of 10,000 entries holds just if some way through the function rounds the chosen
  input, even only to test it.
- The command says that targets between steps may be out of reach whenever some result goes up or
  down in steps, even if other branches fill the gaps.
- The script's own text or infinity, which can leave the command's list empty, includes an input that
  it has just found to equal one, as after `if cap == math.inf`. It also includes a default that can't
  be worked out, if that's made from an infinity, as `Decimal("Infinity")` is, or is written as text, as
  an f-string is.
- A step doesn't empty that list if Python itself would raise an error there, as for `x * None`,
  `x / "a"` or `round(math.inf)`. Nor does one that an infinite default plainly can't get to, as in
  `min(x, cap) * 2`.

### Names and tables
- A name from outside the function has to be set just once, by a plain top-level assignment, `def`
  or import. If the script has an `import *`, no such name is trusted, and nor is a function above
  it. Changes made at run time, as through `globals()`, an attribute or another module, aren't seen,
  apart from those to Decimal's rounding that README.md lists. Nor is an error that would stop the
  script from loading.
- As in Python, the last of equal keys counts, and the fallback of `get` is worked out even if the key
  is there.
- What's looked up comes from the script, and so does the `None` that `get` gives. So
  `x * RATES.get(plan)` is refused, unless `--set` or an earlier test keeps `plan` in the table.
- Every lookup in a table is refused if one of its keys or values can't be worked out, or if it's
  written with `**`.
- Any line counts as changing a table, even one that never runs, if it sets or deletes a key, calls a
  method such as `update`, or hands the table on, as `show(DOD)` does. A table may be printed, compared,
  copied, looped over, or given a second name at the top level.

### Refusals
- Loops, recursion, decorators and calls such as `print` are refused. So are nesting more than 50 levels
  deep, an exponent beyond 10,000 either way, steps that build up such a power of another input, and a
  number written with an exponent of six digits or more.
- A step is refused even if its value is never used, but not if it plainly can't be reached. One that
  only infinity, text or `None` in another input can reach is refused too, and so is one that only a
  Decimal input's rounding can reach, such as `x * x` behind `a // 2 != math.floor(a / 2)`.
- A way through the function counts toward the limit of 10,000 unless it plainly can't happen. The
  refusal names every other input that isn't fixed, and offers no `--set` if there's none.
