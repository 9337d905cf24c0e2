# Reviews

## 2027-01-09, at c8b0bf2

I read the code and the claims, and tried these on the built program:
- About 12,000 random scripts that mix tables, steps, text, `None`, infinity, Decimals and `--set`.
  For the 9,900 that were reversed, an interpreter of my own judged answers, ranges of targets, both
  lists of unreachable targets and type errors. It follows NOTES.md's rules, and found nothing wrong.
- Equal and odd keys, a dozen ways to change a table, clashing names, and odd encodings.
- `-o` naming the script through a link or `/dev/stdin`, and a full disk. The script was never harmed.
- Long loans, monthly and hourly sums, and tables of 5,000 keys.

### Bugs, worst first

**1. The command calls targets unreachable that the script reaches with its own default.**

    import math
    MAX_HOURS = {"lfp": math.inf, "lead": 24}
    def hours(wh, chem="lfp"):
        return min(wh / 400, MAX_HOURS[chem] - 2)

`backward script.py hours wh` exits with 0 and prints `No value of wh gives: target > 22`, which also
goes into the module's docstring. But `hours(40000)` is 100. Either the step should be refused, as
README.md says of arithmetic on the script's own infinity, or the list should leave that range out.
By NOTES.md's rules 3 and 8, a target that some input reaches is never called unreachable, and
arithmetic on infinity never looks like "no answer". Only the printed list is wrong: `wh_for(100)`
raises TypeError. It's the same with `cap = math.inf if chem == "lfp" else 24` in place of the table.
With numbers for keys, or with `--set chem=lfp`, the step is refused.

**2. Twenty years of a fading battery, with a yearly cap, can't be reversed in any usable time.**

    def f(x, fade=0.02):
        total = 0
        total += min(x * (1 - fade) ** 0, 5000)
        total += min(x * (1 - fade) ** 1, 5000)
        ...                                        # one line for each year
        return total

`backward script.py f x` should take seconds. README.md says that eighty tiers do, if their points
move with another input, and for any one `fade` twenty years have at most 21 pieces. Instead each
year doubles the work:

| Years | Time | Memory | Module |
|-:|-:|-:|-|
| 12 | 1.5 s | 0.2 GB | 17 MB, which takes 6 s and 2 GB to import |
| 14 | 7.5 s | 0.75 GB | 81 MB |
| 16 | 35 s | 3.6 GB | 373 MB, with 131,070 cases |
| 20 | stopped at 42 s | past 5 GB | none |

`min(x * (1 - n * fade), 5000)` and `max(x - 100 * growth ** n, 0)` do the same. With
`--set fade=0.02`, twenty years take 0.1 s.

**3. The greatest of twenty inputs runs out of memory.** The script is
`def f(x, a0, a1, ..., a19): return x / max(a0, a1, ..., a19)`, as for the peak of a day's hourly
loads. One of twenty inputs is the greatest, so that should take seconds. With 16 inputs it took 6 s
and 1.6 GB, and wrote 32,768 cases in 40 MB. With 18 or 20, I stopped it at 5 GB, within 13 s.
README.md warns of doubling only for yes-or-no inputs and keys.

**4. A `Range` with two ends on the same side silently drops one.** With examples/packs.py,
`wh_for(Range(below=8000, at_most=10000))` gives (0, 14400] and (19200, 24000], where 14400 costs
8,100. README.md allows "any of `above`, `at_least`, `below` and `at_most`", so the answer should be
(0, 9600], or else an error. Likewise `Range(above=10, at_least=5)` is taken as `Range(at_least=5)`.

**5. A script with no recursion is refused as recursive.**

    def price(kwh, net=True):
        return kwh * 3 - REBATE if net else kwh * 3
    REBATE = price(10, False)
    def bill(kwh):
        return price(kwh)

`bill` is `3 * kwh - 30`, and README.md says that the script's own constants and functions can be
reversed. `backward script.py bill kwh` exits with 1, and says of `price(10, False)` that "price is
defined in terms of itself".

### Known gaps, for the owner to decide

- **Should a script that sets Decimal's rounding be refused?** NOTES.md says that changes through an
  attribute or another module aren't seen. Scripts about money often start with
  `getcontext().rounding = ROUND_HALF_UP`. After that, with `bill(kwh)` returning
  `round(Decimal(kwh) * Decimal("0.125"), 2)`, `bill(1)` is 0.13. The reverse lists 1 for a target of
  0.12, and not for 0.13, with no warning. A table that's changed through `globals()` gets wrong
  answers too, though that's far rarer.
- **May another input be something besides a number, text or `None`?** NOTES.md's rule 6 says that the
  reverse accepts whatever the script does, but README.md names just those three. With
  `x if origin == dest else x + 5` and a pair such as `(1, 2)` for each, the script works, and the
  reverse raises "TypeError: (1, 2) isn't a number".
