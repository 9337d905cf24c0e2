import bisect
import math
from decimal import Decimal
from fractions import Fraction

_MAX_GAPS = 10_000  # The most unreachable targets that are listed for a function that rounds.


class _DecimalDefault(Fraction):
    """A default that's a Decimal in the script. Unlike a real one, it can be exactly a third."""


# The functions go here.


class Range:
    """Every number between two ends, as in Range(above=0, at_most=5). A missing end is infinite."""

    def __init__(self, *, above=None, at_least=None, below=None, at_most=None):
        # Of two ends on one side, the tighter counts.
        if above is not None and at_least is not None and _end(above) >= _end(at_least):
            at_least = None
        if below is not None and at_most is not None and _end(below) <= _end(at_most):
            at_most = None
        low = above if at_least is None else at_least
        high = below if at_most is None else at_most
        self.low = -math.inf if low is None else _end(low)
        self.high = math.inf if high is None else _end(high)
        self.includes_low = at_least is not None and not _is_infinite(self.low)
        self.includes_high = at_most is not None and not _is_infinite(self.high)

    # A cut is a place just before a number, (n, False), or just after it, (n, True).
    def _cuts(self):
        return (self.low, not self.includes_low), (self.high, self.includes_high)

    def __contains__(self, number):
        start, stop = self._cuts()
        return start <= (_exact(number), False) < stop

    def __eq__(self, other):
        return isinstance(other, Range) and self._cuts() == other._cuts()

    def __hash__(self):
        return hash(self._cuts())

    def __repr__(self):
        ends = [f"{name}={end.numerator if end.denominator == 1 else end!r}"
                for name, end in _ends(*self._cuts()).items()]
        return f"Range({', '.join(ends)})"


class _Huge:
    """size * H + rest, where H is beyond every number. An input that's infinite is H or -H.

    Unlike a float, it's exact, and H - H is 0, so two sides can be compared by their difference.
    """

    def __init__(self, size, rest=Fraction(0)):
        self.size, self.rest = size, rest

    def __add__(self, other):
        size, rest = _parts(other)
        return _from_parts(self.size + size, self.rest + rest)

    def __mul__(self, other):
        return self if isinstance(other, _Huge) else _from_parts(self.size * other, self.rest * other)

    __radd__, __rmul__ = __add__, __mul__
    def __neg__(self): return self * -1
    def __sub__(self, other): return self + -other
    def __rsub__(self, other): return -self + other
    def __truediv__(self, other): return self * (Fraction(1) / other)
    def __eq__(self, other): return _parts(self) == _parts(other)
    def __lt__(self, other): return _parts(self) < _parts(other)
    def __le__(self, other): return _parts(self) <= _parts(other)
    def __gt__(self, other): return _parts(self) > _parts(other)
    def __ge__(self, other): return _parts(self) >= _parts(other)

    # These, and H * H, only let formulas be worked out ahead. No case that applies reads them.
    def _unread(self, *_): return Fraction(1)
    __rtruediv__ = __pow__ = __floor__ = __ceil__ = __trunc__ = __round__ = _unread


class _Sloped:
    """A case in which each of these targets has the one answer slope * target + offset."""

    def __init__(self, targets, slope, offset):
        self.targets, self.slope, self.offset = targets, slope, offset

    def answers_in(self, target):
        return _image(self.slope, self.offset, _common([target], self.targets))


class _Flat:
    """A case in which every input in the stretch gives the one target, if it has any."""

    def __init__(self, targets, stretch):
        # The other inputs may leave the stretch empty, and then it reaches nothing.
        self.targets, self.stretch = targets if _joined(stretch) else [], stretch

    def answers_in(self, target):
        return self.stretch if _common([target], self.targets) else []


class _Stepped:
    """A case in which each of these inputs climbs the stairs to n, and gives slope * n + offset.

    Each of the stairs is a (rounding, slope, offset), and takes n to rounding(slope * n + offset).
    """

    def __init__(self, inputs, stairs, slope, offset):
        self.inputs, self.stairs, self.slope, self.offset = inputs, stairs, slope, offset

    def answers_in(self, target):
        return _common(self.inputs, _unrounded(self.stairs, _solve(self.slope, self.offset, [target])))

    def is_flat(self):
        return self.slope == 0 or any(slope == 0 for _, slope, _ in self.stairs)

    @property
    def targets(self):
        """The targets that it reaches, unless those come in steps."""
        if not self.is_flat():
            return [] if self.stairs else _image(self.slope, self.offset, self.inputs)
        step = 0
        for rounding, slope, offset in self.stairs:
            step = rounding(slope * step + offset)
        return [self.slope * step + self.offset] if _joined(self.inputs) else []

    def runs(self):
        """Yields its steps as pairs: the stairs for a _Staircase, and a Range of whole numbers that climb it."""
        if self.is_flat() or not self.stairs:
            return

        # Each slope is made positive, by negating the number that it multiplies.
        rising, sign = [], 1
        for rounding, slope, offset in reversed([*self.stairs, (None, self.slope, self.offset)]):
            if sign < 0:
                rounding = {math.floor: math.ceil, math.ceil: math.floor}.get(rounding, rounding)
            rising.append((rounding, abs(Fraction(slope)), sign * Fraction(offset)))
            sign *= 1 if slope > 0 else -1

        # Whole steps are moved out of the next offset, so that cases which share their steps share a staircase.
        (first_rounding, first_slope, first_offset), (rounding, slope, offset), *later = reversed(rising)
        shift, rest = divmod(offset, slope)
        parts = _rounded(first_rounding, _image(sign * first_slope, first_offset, self.inputs))
        for run in _image(1, shift, parts):
            yield ((rounding, slope, rest), *later), run


class _Staircase:
    """Takes a whole number up stairs whose slopes are positive. The last of them doesn't round.

    The others are worked out in ints, which are far quicker than Fractions.
    """

    def __init__(self, stairs):
        *lower, (_, self.slope, self.offset) = stairs
        self.stairs = tuple((rounding, a.numerator * b.denominator, b.numerator * a.denominator,
                             a.denominator * b.denominator) for rounding, a, b in lower)

    def results(self, first, last, cuts):
        """Yields what the whole numbers from first to last give, but only in the gaps that the cuts start and stop."""
        if first == cuts[0][0] == -math.inf or last == cuts[-1][0] == math.inf:
            raise _too_many()
        step = max(first, self.first_past(cuts[0]))
        while step <= last:
            result = self.result(int(step))
            at = bisect.bisect(cuts, (result, False))
            if at == len(cuts):
                return
            if at % 2:
                yield result
            step = self.first_past((result, True) if at % 2 else cuts[at])

    def result(self, step):
        for rounding, slope, offset, divisor in self.stairs:
            top = slope * step + offset
            step = top // divisor
            step += top >= _least_top(rounding, step + 1, divisor)
        return self.slope * step + self.offset

    def first_past(self, cut):
        """Returns the least whole number whose result is past the cut."""
        if cut[0] == -math.inf:
            return -math.inf
        step = _first_whole((cut[0] - self.offset) / self.slope, cut[1])
        for rounding, slope, offset, divisor in reversed(self.stairs):
            step = -((offset - _least_top(rounding, step, divisor)) // slope)
        return step


def _parts(number):
    return (number.size, number.rest) if isinstance(number, _Huge) else (0, number)


def _from_parts(size, rest):
    return _Huge(size, rest) if size else rest


def _end(number):
    if isinstance(number, _Huge):
        return math.inf if number > 0 else -math.inf
    return _exact(number)


def _is_infinite(given):
    return isinstance(given, (float, Decimal)) and given in (math.inf, -math.inf)


def _exact(number):
    """Reads a float as it prints, so that 0.1 is a tenth."""
    if _is_infinite(number):
        raise ValueError(f"{number!r} isn't finite")
    if isinstance(number, float):
        return Fraction(float.__repr__(number))
    if isinstance(number, (int, Fraction, Decimal)):
        return Fraction(number)
    raise _not_a_number(number)


def _not_a_number(value):
    if _is_infinite(value):
        return TypeError("can't do arithmetic on infinity")
    return TypeError(f"{value!r} isn't a number")


def _is_number(given):
    """Tells a number from text and None. Anything else is an error."""
    if isinstance(given, (float, Decimal)) and math.isnan(given):
        raise ValueError(f"{given!r} isn't a number")
    if isinstance(given, (int, float, Fraction, Decimal)):
        return True
    if given is None or isinstance(given, str):
        return False
    raise _not_a_number(given)


def _is_range(target):
    return isinstance(target, Range)


def _is_finite(given):
    return _is_number(given) and not _is_infinite(given)


def _read(text, conversion):
    """Returns the number that the script's conversion reads, without rounding it, or None."""
    try:
        number = {"float": float, "Fraction": Fraction, "Decimal": Decimal, "int": int}[conversion](text)
        return Fraction(Decimal(text) if conversion == "float" else number)
    except (TypeError, ValueError, ArithmeticError):
        return None


def _converts(given, conversion):
    return _is_finite(given) or _read(given, conversion) is not None


def _number(given, *conversions):
    """Gives 0 if there's no finite number, so that formulas can be worked out ahead. No case that applies reads it."""
    if _is_finite(given):
        return _exact(given)
    return next((_read(given, each) for each in conversions if _converts(given, each)), Fraction(0))


def _extended(given, *conversions):
    """Does as _number does, but keeps infinity."""
    if _is_number(given) and _is_infinite(given):
        return _Huge(1 if given > 0 else -1)
    return _number(given, *conversions)


def _any_decimal(*given):
    return any(isinstance(each, (Decimal, _DecimalDefault)) for each in given)


def _quotient(ratio, is_decimal):
    """Rounds as // does: toward zero for a Decimal, and otherwise down."""
    return Fraction(math.trunc(ratio) if is_decimal else math.floor(ratio))


def _same(first, second):
    first, second = (given if isinstance(given, _Huge) or not _is_number(given) else _extended(given)
                     for given in (first, second))
    return first == second


def _ends(start, stop):
    ends = {"above" if start[1] else "at_least": start[0], "at_most" if stop[1] else "below": stop[0]}
    return {name: end for name, end in ends.items() if abs(end) != math.inf}


def _between(start, stop):
    return [Range(**_ends(start, stop))] if start < stop else []


def _common(first, *others):
    """Returns the numbers that are in every one of these lists of ranges."""
    for other in others:
        pairs = [(a._cuts(), b._cuts()) for a in first for b in other]
        first = [part for a, b in pairs for part in _between(max(a[0], b[0]), min(a[1], b[1]))]
    return first


def _solve(slope, offset, allowed):
    """Returns each x for which slope * x + offset is in one of the allowed ranges."""
    if isinstance(offset, _Huge):
        return [Range()] if any(_end(offset) in (part.low, part.high) for part in allowed) else []
    if slope == 0:
        return [Range()] if any(offset in part for part in allowed) else []

    def back(end, is_after):
        if abs(end) == math.inf:
            return (end if slope > 0 else -end), is_after == (slope > 0)
        return (end - offset) / slope, is_after == (slope > 0)

    pairs = [each._cuts() if slope > 0 else each._cuts()[::-1] for each in allowed]
    return [part for start, stop in pairs for part in _between(back(*start), back(*stop))]


def _image(slope, offset, ranges):
    """Returns slope * x + offset for each x in the ranges. The slope isn't zero."""
    return _solve(1 / Fraction(slope), -offset / Fraction(slope), ranges)


def _differing(slope, offset, given):
    """Returns each x for which slope * x + offset isn't the given number, text or None."""
    if not _is_finite(given):
        return [Range()]
    return _solve(slope, offset - _exact(given), [Range(below=0), Range(above=0)])


def _step_start(rounding, step):
    """Returns the cut after which numbers round to this step or higher. Its number is doubled, to keep it whole."""
    if rounding is round:
        return 2 * step - 1, step % 2 == 1
    if rounding is math.ceil or (rounding is math.trunc and step <= 0):
        return 2 * step - 2, True
    return 2 * step, False


def _first_whole(number, is_after):
    return math.floor(number) + 1 if is_after else math.ceil(number)


def _least_top(rounding, step, divisor):
    """Returns the least whole number that rounds to this step or higher, once it's divided."""
    doubled, is_after = _step_start(rounding, step)
    return (doubled * divisor + is_after + 1) // 2


def _rounded(rounding, ranges):
    """Returns, for each range, the one from its lowest step to its highest."""
    def lowest(number, is_after):
        step = math.floor(number)
        return step + (_step_start(rounding, step + 1) <= (2 * number, is_after))

    def highest(number, is_after):
        step = math.ceil(number)
        return step - (_step_start(rounding, step) >= (2 * number, is_after))

    return [Range(at_least=None if start[0] == -math.inf else lowest(*start),
                  at_most=None if stop[0] == math.inf else highest(*stop)) for start, stop in _joined(ranges)]


def _unrounded(stairs, ranges):
    """Returns each x that climbs the stairs to a number in one of the ranges."""
    def back(rounding, cut):
        if abs(cut[0]) == math.inf:
            return cut
        doubled, is_after = _step_start(rounding, _first_whole(*cut))
        return Fraction(doubled, 2), is_after

    for rounding, slope, offset in reversed(stairs):
        pairs = [[back(rounding, cut) for cut in each._cuts()] for each in ranges]
        ranges = _solve(slope, offset, [part for pair in pairs for part in _between(*pair)])
    return ranges


def _joined(answers):
    """Sorts numbers and ranges into pairs of cuts, joining those that touch. Empty ranges are left out."""
    joined = []
    for start, stop in sorted(answer._cuts() if isinstance(answer, Range) else ((answer, False), (answer, True))
                              for answer in answers):
        if start >= stop:
            continue
        if joined and start <= joined[-1][1]:
            joined[-1] = joined[-1][0], max(stop, joined[-1][1])
        else:
            joined.append((start, stop))
    return joined


def _tidy(answers):
    """Lists the answers in rising order, with each stretch as one Range and each lone number as itself."""
    return [start[0] if start[0] == stop[0] else Range(**_ends(start, stop)) for start, stop in _joined(answers)]


def _gaps(ranges):
    """Lists the numbers that are in none of the ranges, as _tidy does."""
    cuts = [(-math.inf, True), *(cut for pair in _joined(ranges) for cut in pair), (math.inf, False)]
    return _tidy(gap for start, stop in zip(cuts[::2], cuts[1::2]) for gap in _between(start, stop))


def _answers_in(target, cases):
    return _tidy(answer for case in cases for answer in case.answers_in(target))


def _unreachable(target, cases):
    if not _is_range(target):
        raise TypeError(f"{target!r} isn't a Range")
    return _gaps(_gaps([target]) + [part for case in cases for part in case.targets])


def _unreachable_by_steps(target, cases):
    """Finds the gaps that the other cases leave, and then the steps that fall in them."""
    gaps = _unreachable(target, cases)
    steps = {}  # A set that keeps its order, which makes it quicker to sort.
    for step in _steps_in(gaps, [case for case in cases if isinstance(case, _Stepped)]):
        steps[step] = None
        if len(steps) - len(gaps) > _MAX_GAPS:  # There's an entry between every two steps in one gap.
            raise _too_many()

    gaps = _gaps([*_gaps(gaps), *steps])
    if len(gaps) > _MAX_GAPS:
        raise _too_many()
    return gaps


def _steps_in(gaps, cases):
    if not gaps:
        return
    cuts = [cut for pair in _joined(gaps) for cut in pair]
    runs = {}
    for case in cases:
        for stairs, run in case.runs():
            runs.setdefault(stairs, []).append(run)
    for stairs, parts in runs.items():
        staircase = _Staircase(stairs)
        for (first, _), (last, _) in _joined(parts):
            yield from staircase.results(first, last, cuts)


def _too_many():
    return ValueError(f"the list of unreachable targets is endless, or has more than {_MAX_GAPS:,} entries, "
                      "so ask unreachable_in() about a narrower range")
