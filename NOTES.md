# Notes

## Open questions
- **Is `0.1` a tenth?** The spec asks for exact arithmetic, so a decimal means what is written, and
  not the nearest float. The original function, run in floats, may differ by a rounding error.
- **Should negative or fractional answers be left out?** Only the script knows what makes sense, so
  the chosen input may be any fraction that the script itself accepts. An annotation such as `int`
  is ignored, as Python ignores it.
- **Should dividing by the chosen input be reversed?** The spec lists linear arithmetic, caps and
  minimums, so `100 / x` is refused.

## Rules that must always hold
1. Any answer that I put through the original formula gives exactly the result that I asked for.
2. No answer is lost: a flat stretch comes back as one whole range, with the right ends, and
   separate solutions are all kept.
3. A target is called unreachable only if no input reaches it, and every such target can be listed.
4. A step that can't be reversed is named with its line, and no reverse function is written.
5. My script is only read. It's never run or overwritten.

## Other rules
- Where the original raises an error, or returns text or `None`, it has no result, so that input is
  never an answer. An `assert` counts. Arithmetic on text or `None` is refused.
- `True` and `False` are 1 and 0. `float(x)`, `Fraction(x)` and `Decimal(x)` don't round.
- The reverse function reads a float as it prints, so a target of `0.1` is a tenth.
- An input that's used in arithmetic anywhere has to be a number, or the reverse function raises
  TypeError. For a function with `cap=None`, `--set cap=None` gives the reverse without a cap.
- A `--set` value that isn't a number, `True`, `False` or `None` is text.
- A default that can't be worked out from the script becomes a required parameter.
- An input named like something that the module needs, such as `Range` or `math`, gains an underscore.
- A name from outside the function has to be set just once, by a plain top-level assignment, `def`
  or import. After an `import *`, no such name is trusted. Changes made at run time, as through
  `globals()` or by another module, aren't seen.
- Loops, recursion, decorators and calls such as `print` are refused. A step is refused even if its
  value is never used, but not if it plainly can't be reached.
- Also refused: nesting more than 50 levels deep, an exponent beyond 10,000 either way, and a number
  written with an exponent of six digits or more.
