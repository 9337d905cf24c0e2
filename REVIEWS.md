# Reviews

## 2027-01-09, at c8b0bf2

I read the code and the claims, and tried these on the built program:
- About 12,000 random scripts that mix tables, steps, text, `None`, infinity, Decimals and `--set`.
  For the 9,900 that were reversed, an interpreter of my own judged answers, ranges of targets, both
  lists of unreachable targets and type errors. It follows NOTES.md's rules, and found nothing wrong.
- Equal and odd keys, a dozen ways to change a table, clashing names, and odd encodings.
- `-o` naming the script through a link or `/dev/stdin`, and a full disk. The script was never harmed.
- Long loans, monthly and hourly sums, and tables of 5,000 keys.

### Bugs, worst first

**1. The command calls targets unreachable that the script reaches with its own default.**

    import math
    MAX_HOURS = {"lfp": math.inf, "lead": 24}
    def hours(wh, chem="lfp"):
        return min(wh / 400, MAX_HOURS[chem] - 2)

`backward script.py hours wh` exits with 0 and prints `No value of wh gives: target > 22`, which also
goes into the module's docstring. But `hours(40000)` is 100. Either the step should be refused, as
README.md says of arithmetic on the script's own infinity, or the list should leave that range out.
By NOTES.md's rules 3 and 8, a target that some input reaches is never called unreachable, and
arithmetic on infinity never looks like "no answer". Only the printed list is wrong: `wh_for(100)`
raises TypeError. It's the same with `cap = math.inf if chem == "lfp" else 24` in place of the table.
With numbers for keys, or with `--set chem=lfp`, the step is refused.

**2. Twenty years of a fading battery, with a yearly cap, can't be reversed in any usable time.**

    def f(x, fade=0.02):
        total = 0
        total += min(x * (1 - fade) ** 0, 5000)
        total += min(x * (1 - fade) ** 1, 5000)
        ...                                        # one line for each year
        return total

`backward script.py f x` should take seconds. README.md says that eighty tiers do, if their points
move with another input, and for any one `fade` twenty years have at most 21 pieces. Instead each
year doubles the work:

| Years | Time | Memory | Module |
|-:|-:|-:|-|
| 12 | 1.5 s | 0.2 GB | 17 MB, which takes 6 s and 2 GB to import |
| 14 | 7.5 s | 0.75 GB | 81 MB |
| 16 | 35 s | 3.6 GB | 373 MB, with 131,070 cases |
| 20 | stopped at 42 s | past 5 GB | none |

`min(x * (1 - n * fade), 5000)` and `max(x - 100 * growth ** n, 0)` do the same. With
`--set fade=0.02`, twenty years take 0.1 s.

**3. The greatest of twenty inputs runs out of memory.** The script is
`def f(x, a0, a1, ..., a19): return x / max(a0, a1, ..., a19)`, as for the peak of a day's hourly
loads. One of twenty inputs is the greatest, so that should take seconds. With 16 inputs it took 6 s
and 1.6 GB, and wrote 32,768 cases in 40 MB. With 18 or 20, I stopped it at 5 GB, within 13 s.
README.md warns of doubling only for yes-or-no inputs and keys.

**4. A `Range` with two ends on the same side silently drops one.** With examples/packs.py,
`wh_for(Range(below=8000, at_most=10000))` gives (0, 14400] and (19200, 24000], where 14400 costs
8,100. README.md allows "any of `above`, `at_least`, `below` and `at_most`", so the answer should be
(0, 9600], or else an error. Likewise `Range(above=10, at_least=5)` is taken as `Range(at_least=5)`.

**5. A script with no recursion is refused as recursive.**

    def price(kwh, net=True):
        return kwh * 3 - REBATE if net else kwh * 3
    REBATE = price(10, False)
    def bill(kwh):
        return price(kwh)

`bill` is `3 * kwh - 30`, and README.md says that the script's own constants and functions can be
reversed. `backward script.py bill kwh` exits with 1, and says of `price(10, False)` that "price is
defined in terms of itself".

### Known gaps, for the owner to decide

- **Should a script that sets Decimal's rounding be refused?** NOTES.md says that changes through an
  attribute or another module aren't seen. Scripts about money often start with
  `getcontext().rounding = ROUND_HALF_UP`. After that, with `bill(kwh)` returning
  `round(Decimal(kwh) * Decimal("0.125"), 2)`, `bill(1)` is 0.13. The reverse lists 1 for a target of
  0.12, and not for 0.13, with no warning. A table that's changed through `globals()` gets wrong
  answers too, though that's far rarer.
- **May another input be something besides a number, text or `None`?** NOTES.md's rule 6 says that the
  reverse accepts whatever the script does, but README.md names just those three. With
  `x if origin == dest else x + 5` and a pair such as `(1, 2)` for each, the script works, and the
  reverse raises "TypeError: (1, 2) isn't a number".

## 2027-01-09, at bcb907e

The code is the same as at the review above, so its five bugs stand. I looked elsewhere:
- About 6,900 random scripts with five other inputs, nested division by sums, negative powers, `%`,
  numbers read from text, and helpers with keywords. I ran each original in Python's fractions, and
  compared answers, ranges of targets, `unreachable_in`, and `--set` against the same values on a
  call. Nothing was wrong.
- Tariffs, loans, hourly battery simulations, powers of up to 9,125, chains of 5,000 constants or
  helpers, and tables that are looked up twice.
- Ordinary code around the function, NaN, and odd `-o` paths. Also scripts named like Python's own
  modules, with `PYTHONPATH` set. None was run or overwritten.

### Bugs, worst first

**6. A tariff of ten bands, whose limits are inputs, can't be reversed in 3 GB.**

    def f(x, l0=100, l1=200, ..., l10=1100):
        return max(0, min(x, l1) - l0) * 0.11 + max(0, min(x, l2) - l1) * 0.12 + ...

`backward script.py f x` should take seconds. For any one set of limits there are at most twelve
pieces, and README.md says that eighty tiers take a few seconds if their points move with another
input. Each band more than triples the module. Eight take 7 s, and write 27 MB that takes 12 s to
import. Nine take 20 s and 2.9 GB, and write 96 MB. I stopped ten when they passed 3 GB. With
`assert l0 < l1 < ... < l10` as the first line, ten take 0.1 s.

**7. A ten-year loan that stops at zero takes minutes, and up to a gigabyte of module.**

    def f(x, rate=0.06, pay=200):
        x = max(x * (1 + rate / 12) - pay, 0)
        ...                                        # one line for each month
        return x

`backward script.py f x` should take seconds, since at any real rate the result is just one flat
stretch and one slope. Seven years take 19 s, and the module needs 3.5 GB to import. Ten years take
89 s, and write 7,264 cases in 112 MB. With the balance in cents, as
`max(round(x * (1 + rate / 12), 2) - pay, 0)` in a helper that's called 120 times, it takes 147 s and
writes 1.0 GB. With `--set` for both other inputs, thirty years take under 2 s either way. Unlike
bugs 2, 3 and 6, this doesn't double with each line.

**8. The command succeeds, but writes a module that Python can't import.** Here are ten years of
daily output:

    def f(x, fade=0.0001):
        total = 0
        total += x * (1 - fade) ** 0
        total += x * (1 - fade) ** 1
        ...                                        # up to 3649
        return total

The script runs, and `f(1)` is about 3058.16, so the reverse should give about 1 for that target.
`backward script.py f x -o o.py` exits with 0 after 2 s, with no warning. On Python 3.11, `import o`
then raises "RecursionError: maximum recursion depth exceeded during compilation". A sum of 2,900
such terms works.

**9. A comprehension's variable is taken for setting a name at the top level.**

    def hours(wh, load=400):
        return wh / load
    results = [hours(wh) for wh in (4800, 9600)]
    print([round(hours, 1) for hours in results])

That variable belongs to the comprehension, so `hours` is set just once, as NOTES.md asks, and the
reverse is `target * load`. `backward script.py hours wh` exits with 1, and says that "the script
sets hours in more than one place". A constant is refused in the same way, and so is one that's
declared as `RATE: float` on a line before `RATE = 0.2`.

**10. Python's usual test for NaN gives a wrong answer with no warning.** With
`def price(kwh, member_no): return kwh * 3 if member_no != member_no else kwh * 2`,
`kwh_for(6, math.nan)` gives 3, but `price(3, math.nan)` is 9. It should give 2, or raise ValueError
as NOTES.md says. It does raise if the script also uses that input as a number.

**Bug 1 happens with text too,** and no infinity:

    def bill(kwh, plan="pro", start="2024-06-01"):
        if plan == "pro" and start < "2025-01-01":
            return kwh
        return min(kwh, 10)

The command prints that no value of `kwh` gives `target > 10`, but `bill(50)` is 50.

### Known gaps, for the owner to decide

- **Should `--set member=false` be refused?** NOTES.md makes it text, which is true, and the same
  goes for `no` and `off`. With `kwh * 0.8 if member else kwh`, the reverse then gives 100 for a
  target of 80, where a non-member's answer is 80. The command says nothing about it.
- **Should README.md warn that the script's floats can land on the other side of a step?** The spec
  asks for exact arithmetic, and the reverse keeps to it. But with `math.ceil(wh / 0.7 / 4800)`, it
  says that three packs cover up to 10,080, and the script itself gives four for 10080. The end of
  a step is just the number that an installer would quote.
- **Should an answer with over 4,300 digits be printable?** With 6,000 cycles of fade, as in
  `min(wh * 0.99996 ** 6000 / 435, 72)`, `print(wh_for(72))` raises Python's ValueError about its
  limit on digits. The answer is there, and `float` of its end works.
