// Python's ways of rounding to a whole number, and what they do to sets of numbers. The numbers
// that round to the same one are a step.
import big { Integer }
import ./fraction { Fraction }
import ./numbers { Bound, NumberSet, Range, is_above_low, is_under_high }
import ./rational { Rational, is_below, whole }

pub table Rounding | mode: Round | python: Str {
  floor            | :floor      | "math.floor"
  ceiling          | :ceiling    | "math.ceil"
  truncate         | :down       | "math.trunc"
  nearest          | :half_even  | "round"
}

// What Python's rounding gives in exact arithmetic.
pub spec fn Rounding.of(self, x: Rational) -> Int {
  opaque

  (down, rest) = (x.top.floor_div(x.bottom), x.top.floor_mod(x.bottom))
  goes_up = match self {
    :floor => false
    :ceiling => rest > 0
    :truncate => rest > 0 and x.top < 0
    :nearest => 2 * rest > x.bottom or (2 * rest == x.bottom and down % 2 != 0)
  }

  if goes_up { down + 1 } else { down }
}

// No rounding goes past a whole number.
pub proof fn stays_beside(rounding: Rounding, x: Rational, n: Int) {
  claim if not is_below(x, whole(n)) { rounding.of(x) >= n }
  claim if not is_below(whole(n), x) { rounding.of(x) <= n }
}

// How a number stands to n and to n - 1/2, given its whole part and the rest.
proof fn compared_by_parts(x: Rational, n: Int) {
  spec down = x.top.floor_div(x.bottom)
  spec rest = x.top.floor_mod(x.bottom)
  spec half = rational.ratio(2 * n - 1, 2)
  claim is_below(x, whole(n)) == (down < n)
  claim is_below(whole(n), x) == (down > n or (down == n and rest > 0))
  claim is_below(x, half) == (down < n - 1 or (down == n - 1 and 2 * rest < x.bottom))
  claim is_below(half, x) == (down >= n or (down == n - 1 and 2 * rest > x.bottom))

  rational.order_of_ratios(2 * n - 1, 2, x.top, x.bottom)
}

// Returns the low end of the step that rounds to this number.
fn Rounding.start(self, step: Integer) -> Bound {
  claim every x: Rational { is_above_low(x, result) == (@of(x) >= step.value()) } by {
    compared_by_parts(x, step.value())
    compared_by_parts(x, step.value() - 1)
  }

  if self == :nearest {
    two = Integer.from_int(2)
    halved = step.div_rem_floor(two) else panic("two isn't zero")
    Bound {
      at: Fraction.ratio(step.mul_int(2).sub_int(1), two),
      is_included: halved.remainder.is_zero(),
    }
  } else if self == :ceiling or (self == :truncate and step.sign() <= 0) {
    Bound { at: Fraction.whole(step.sub_int(1)), is_included: false }
  } else {
    included(step)
  }
}

fn included(number: Integer) -> Bound { Bound { at: Fraction.whole(number), is_included: true } }

// Returns the least whole number that this low end allows.
fn first_whole(low: Bound) -> Integer {
  claim every n: Int { is_above_low(whole(n), low) == (n >= result.value()) }

  down = low.at.floor()
  if low.is_included and Fraction.whole(down).compare(low.at) == 0 { down } else { down.add_int(1) }
}

// Undoes the rounding: returns each number that rounds to one in the set.
pub fn Rounding.before(self, allowed: NumberSet) -> NumberSet {
  claim every x: Rational { result.holds(x) == allowed.holds(whole(@of(x))) }

  NumberSet.of(allowed.ranges.map(range => @range_before(range)))
}

fn Rounding.range_before(self, range: Range) -> Range {
  claim every x: Rational { result.holds(x) == range.holds(whole(@of(x))) }

  Range {
    low: range.low.map(low => @start(first_whole(low))),
    high: range.high.map(high => @start(first_whole(high.other_side())).other_side()),
  }
}

// Returns a set that has the rounding of each of these numbers. Each range runs from its lowest
// step to its highest, and so has the gaps between them too.
pub fn Rounding.after(self, given: NumberSet) -> NumberSet {
  claim every x: Rational {
    if given.holds(x) { result.holds(whole(@of(x))) }
  }

  NumberSet.of(given.ranges.map(range => @range_after(range)))
}

fn Rounding.range_after(self, range: Range) -> Range {
  claim every x: Rational {
    if range.holds(x) { result.holds(whole(@of(x))) }
  }

  Range {
    low: range.low.map(low => included(@lowest(low))),
    high: range.high.map(high => included(@highest(high))),
  }
}

fn Rounding.lowest(self, low: Bound) -> Integer {
  claim every x: Rational {
    if is_above_low(x, low) { @of(x) >= result.value() }
  }

  down = low.at.floor()
  prove every x: Rational {
    if is_above_low(x, low) { @of(x) >= down.value() }
  } by {
    stays_beside(self, x, down.value())
  }

  below_next = Range { low, high: @start(down.add_int(1)).other_side() }
  if below_next.is_empty() { down.add_int(1) } else { down }
}

fn Rounding.highest(self, high: Bound) -> Integer {
  claim every x: Rational {
    if is_under_high(x, high) { @of(x) <= result.value() }
  }

  up = first_whole(Bound { at: high.at, is_included: true })
  prove every x: Rational {
    if is_under_high(x, high) { @of(x) <= up.value() }
  } by {
    stays_beside(self, x, up.value())
  }

  if Range { low: @start(up), high }.is_empty() { up.sub_int(1) } else { up }
}
