# Notes

## Open questions
None.

## Rules that must always hold
1. Any answer that I put through the original formula gives exactly the result that I asked for,
   whatever kind of number each other input is.
2. No answer is lost: a flat stretch comes back as one whole range, with the right ends, and
   separate solutions are all kept.
3. A target is never called unreachable if some input reaches it, and every unreachable target can
   be listed. What the command prints holds when the other inputs are infinite, text or `None` too,
   unless the reverse raises TypeError for them. Even then, no target is called unreachable that my
   script reaches with its own text or infinity.
4. A step that can't be reversed is named with its line, and no reverse function is written.
5. My script is only read. It's never run or overwritten.
6. Other inputs are numbers, text or `None`. Whichever of those my script accepts, defaults included,
   the reverse accepts too, except NaN and as rules 7 and 8 say, and its answers are exact and complete.
7. If some value of the chosen input would make the script do arithmetic on text or `None`, or put it
   in order, the reverse raises TypeError, whatever the target. That never looks like "no answer".
   It goes for `"a" + "b"` and `"a" < "b"` too, though Python allows them.
8. Arithmetic on infinity never looks like "no answer" either. It follows the rule for text, and the
   message says that infinity is the trouble. Rounding and conversions count as arithmetic.
9. For a range of targets, an input comes back if its result is in that range, and never otherwise.
10. A list of unreachable targets from the module is exact and whole, or it's an error. It's never
    cut short.
11. The ends of a step are exact: an end is included just when my formula gives that step's result
    there.
12. A key that's missing from a table never gets another key's value.
13. In a script that sets Decimal's rounding, I get answers that agree with it, or a refusal.

## Other rules
- A decimal in the script means what is written, so `0.1` is a tenth, and not the nearest float.
- The chosen input may be any fraction that the script accepts, even a negative one, but never
  infinity. An annotation such as `int` is ignored.
- The chosen input is still itself, and so can't be tested against text, after it's passed through a
  variable, a helper, `and`, `or` or a choice. After any step that needs a number, even `+x`, `float(x)`
  or `min(x, 5)`, it's just a number, which equals no text. It may be tested against `None`, and against
  an input that isn't fixed, even one whose default is text.
- Dividing by the chosen input is refused.
- So are digits of `round` that depend on another input. The message says that `--set` can fix it.
- Two values are the same rounded value if they round the same formula in the same way. So `x // 2`
  is `math.floor(x / 2)`, and `int(x)` is `math.trunc(x)`. But `math.floor(x + 1)` isn't worked out
  from `math.floor(x)`, and `x // size` isn't `math.floor(x / size)` while `size` may be a Decimal.
- Whether a value depends on the chosen input is judged on each way through the function. So
  `max(x, 0) + round(min(x, 0))` is reversed, since one of the two is always 0.
- The limit of 10,000 entries holds if any way through the function rounds the chosen input, even
  just to test it. Other functions' lists may be of any length.
- The command says that targets between steps may be out of reach whenever some result goes up or
  down in steps, even if other branches fill the gaps.
- Where the original raises an error, or returns infinity, text or `None`, it has no result, so that
  input is never an answer. An `assert` counts. What's in the message of a `raise` or an `assert` is
  ignored.
- Arithmetic on infinity, text or `None` that comes from the script or from `--set` is refused. But
  if it plainly takes one of those in another input to get there, or a Decimal input's rounding, the
  reverse raises TypeError instead. A default of the reversed function counts as part of the call.
- The script's own text or infinity includes an input that it has just found to equal one, as after
  `if cap == math.inf`. It also includes a default that can't be worked out, if that's made from an
  infinity, as `Decimal("Infinity")` is, or is written as text, as an f-string is.
- The command keeps its list where Python itself would raise an error, as for `x * None`, `x / "a"` or
  `round(math.inf)`. It also keeps it where an infinite default plainly can't get to the step, as in
  `min(x, cap) * 2`.
- `min([a])` and `max([a])` give `a` as it is, even if it's text or `None`.
- `None`, empty text and zero are false, and other text is true. Text equals only the same text, so
  `"1"` isn't 1, and `None` equals only `None`.
- `True` and `False` are 1 and 0. `float(x)`, `Fraction(x)` and `Decimal(x)` don't round.
- `//` and `%` round toward zero on a Decimal, as Python does, and otherwise down. The Decimal may
  come from the script, a default or the call, and whatever is worked out from it is one too, even
  with a float or a Fraction, which Python wouldn't allow. The chosen input and a `--set` number are
  never Decimals.
- Setting Decimal's rounding counts even if it's to the default, `ROUND_HALF_EVEN`. A `rounding=` that's
  given to `quantize`, or to a `Context` that's never set, doesn't. If the `round` that would be refused
  is in a default of the reversed function, that input becomes a required parameter.
- Of equal numbers, `min` and `max` give the first. But if a Decimal that the script makes can tie
  with a number that may not be one, a quotient that may be negative is refused.
- Text that the script converts with `float`, `int`, `Fraction` or `Decimal` is the number that it
  spells. If the conversion can't read it as a finite number, the reverse raises TypeError, or if
  the text comes from the script or from `--set`, the step is refused.
- The reverse function reads a float as it prints, so a target of `0.1` is a tenth.
- An infinite target raises ValueError, and so does an infinite end of a `Range`: leave that end out.
  So does NaN, as a target or an input, unless that input is at most tested for truth, or against
  text or `None`.
- A `Range` that's given as a target has to be that module's own.
- Infinity is true, and equals only infinity of the same sign. `+a` counts as a change of sign, but
  `a * -1` is arithmetic.
- Only the spellings in README.md are infinity in a script. Another, such as `Decimal("Infinity")`,
  is refused in a step, and makes a default a required parameter.
- A `--set` value that isn't a number, `inf`, `-inf`, `True`, `False` or `None` is text, unless it's
  one of the last three in another letter case. Whatever is between two of the same quote mark is text,
  just as it stands, with no escapes.
- A default that can't be worked out from the script becomes a required parameter.
- An input named like something that the module needs, such as `Range` or `math`, gains an underscore.
- A name from outside the function has to be set just once, by a plain top-level assignment, `def`
  or import. If the script has an `import *`, no such name is trusted, and nor is a function above
  it. Changes made at run time, as through `globals()`, an attribute or another module, aren't seen,
  apart from those to Decimal's rounding that README.md lists. Nor is an error that would stop the
  script from loading.
- Of equal keys in a table, the last one's value counts, as in Python.
- The fallback of `get` is worked out even if the key is there, as in Python.
- What's looked up comes from the script, and so does the `None` that `get` gives. So
  `x * RATES.get(plan)` is refused, unless `--set` or an earlier test keeps `plan` in the table.
- If one key or value of a table can't be worked out, every lookup in that table is refused. So is a
  lookup in a table that's written with `**`.
- A lookup is refused if any line of the script may change the table, even one that never runs. That
  is a line that sets or deletes a key, calls a method such as `update`, or hands the table on, as
  `show(DOD)` does. It may be printed, compared, copied, looped over, or given a second name at the
  top level.
- Loops, recursion, decorators and calls such as `print` are refused. A step is refused even if its
  value is never used, but not if it plainly can't be reached. One that only infinity, text or
  `None` in another input can reach is refused too, and so is one that only a Decimal input's
  rounding can reach, such as `x * x` behind `a // 2 != math.floor(a / 2)`.
- A way through the function counts toward the limit of 10,000 unless it plainly can't happen. The
  refusal names every other input that isn't fixed, and offers no `--set` if there's none.
- Also refused: nesting more than 50 levels deep, an exponent beyond 10,000 either way, steps that
  build up such a power of another input, and a number written with an exponent of six digits or
  more.
