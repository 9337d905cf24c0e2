# Notes

## Open questions
- **Is `0.1` a tenth?** The spec asks for exact arithmetic, so a decimal means what is written, and
  not the nearest float. The original function, run in floats, may differ by a rounding error.
- **Should negative or fractional answers be left out?** Only the script knows what makes sense, so
  the chosen input may be any fraction that the script itself accepts. An annotation such as `int`
  is ignored, as Python ignores it.
- **Should dividing by the chosen input be reversed?** The spec lists linear arithmetic, caps and
  minimums, so `100 / x` is refused.

## Rules that must always hold
1. Any answer that I put through the original formula gives exactly the result that I asked for.
2. No answer is lost: a flat stretch comes back as one whole range, with the right ends, and
   separate solutions are all kept.
3. A target is called unreachable only if no input reaches it, and every such target can be listed.
4. A step that can't be reversed is named with its line, and no reverse function is written.
5. My script is only read. It's never run or overwritten.
