// Sets of numbers, as unions of ranges. Every condition on an input or on a target is one of these.
import ./fraction { Fraction }
import ./rational { Rational, is_below, whole }

pub data Bound { at: Fraction, is_included: Bool }

// A range with no bound on one side goes on forever.
pub data Range { low: Bound?, high: Bound? }

// The ranges are in rising order, and none is empty or touches the next.
pub type NumberSet { pub readonly ranges: List<Range> }

pub spec fn is_above_low(x: Rational, low: Bound?) -> Bool {
  bound = low else return true
  if bound.is_included { not is_below(x, bound.at.value()) } else { is_below(bound.at.value(), x) }
}

pub spec fn is_under_high(x: Rational, high: Bound?) -> Bool {
  bound = high else return true
  if bound.is_included { not is_below(bound.at.value(), x) } else { is_below(x, bound.at.value()) }
}

pub spec fn Range.holds(self, x: Rational) -> Bool {
  is_above_low(x, @low) and is_under_high(x, @high)
}

pub spec fn NumberSet.holds(self, x: Rational) -> Bool {
  any range in @ranges { range.holds(x) }
}

pub fn Range.is_empty(self) -> Bool {
  claim every x: Rational {
    if result { not @holds(x) }
  }

  (some(low), some(high)) = (@low, @high) else return false
  order = low.at.compare(high.at)
  order > 0 or (order == 0 and not (low.is_included and high.is_included))
}

// Returns the range's number, if it has just one.
pub fn Range.only_number(self) -> Fraction? {
  low = try @low
  if @high == low { low.at } else { none }
}

fn higher_low(a: Bound?, b: Bound?) -> Bound? {
  claim every x: Rational {
    is_above_low(x, result) == (is_above_low(x, a) and is_above_low(x, b))
  }

  first = a else return b
  second = b else return a
  order = first.at.compare(second.at)
  if order > 0 or (order == 0 and second.is_included) { a } else { b }
}

fn lower_high(a: Bound?, b: Bound?) -> Bound? {
  claim every x: Rational {
    is_under_high(x, result) == (is_under_high(x, a) and is_under_high(x, b))
  }

  first = a else return b
  second = b else return a
  order = first.at.compare(second.at)
  if order < 0 or (order == 0 and second.is_included) { a } else { b }
}

fn Range.overlap(self, other: Range) -> Range {
  claim every x: Rational { result.holds(x) == (@holds(x) and other.holds(x)) }

  Range { low: higher_low(@low, other.low), high: lower_high(@high, other.high) }
}

pub fn Bound.other_side(self) -> Bound { Bound { at: @at, is_included: not @is_included } }

fn Range.outside(self) -> NumberSet {
  claim every x: Rational { result.holds(x) == not @holds(x) }

  var ranges = List<Range>()
  if @low is some(low) { ranges.push(Range { low: none, high: low.other_side() }) }
  if @high is some(high) { ranges.push(Range { low: high.other_side(), high: none }) }
  NumberSet { ranges }
}

pub fn NumberSet.nothing() -> NumberSet {
  claim every x: Rational { not result.holds(x) }

  NumberSet { ranges: [] }
}

pub fn NumberSet.everything() -> NumberSet {
  claim every x: Rational { result.holds(x) }

  NumberSet { ranges: [Range { low: none, high: none }] }
}

pub fn NumberSet.only(number: Fraction) -> NumberSet {
  claim every x: Rational { result.holds(x) == (x == number.value()) }

  bound = Bound { at: number, is_included: true }
  NumberSet { ranges: [Range { low: bound, high: bound }] }
}

// The ranges may be empty, overlap or be out of order.
pub fn NumberSet.of(ranges: [Range]) -> NumberSet {
  claim every x: Rational {
    result.holds(x) == any range in ranges { range.holds(x) }
  }

  untidy = NumberSet { ranges: ranges.filter(range => not range.is_empty()) }
  untidy.complement().complement()
}

pub type Sign = Int where it == 1 or it == -1

pub type Relation = below | at_most | equal | unequal | at_least | above

// Whether a number with this sign has this relation to zero.
pub spec fn Relation.has_sign(self, sign: Int) -> Bool {
  match self {
    :below => sign < 0
    :at_most => sign <= 0
    :equal => sign == 0
    :unequal => sign != 0
    :at_least => sign >= 0
    :above => sign > 0
  }
}

pub spec fn Relation.relates(self, a: Rational, b: Rational) -> Bool {
  @has_sign(if is_below(a, b) { -1 } else if a == b { 0 } else { 1 })
}

// Returns the numbers that have this relation to zero.
pub fn Relation.to_zero(self) -> NumberSet {
  claim every x: Rational { result.holds(x) == @has_sign(x.sign()) }

  open = Bound { at: Fraction(0), is_included: false }
  closed = open.other_side()
  ranges: List<Range> = match self {
    :below => [Range { low: none, high: open }]
    :at_most => [Range { low: none, high: closed }]
    :equal => [Range { low: closed, high: closed }]
    :unequal => [Range { low: none, high: open }, Range { low: open, high: none }]
    :at_least => [Range { low: closed, high: none }]
    :above => [Range { low: open, high: none }]
  }

  NumberSet { ranges }
}

pub fn NumberSet.is_empty(self) -> Bool {
  claim every x: Rational {
    if result { not @holds(x) }
  }

  @ranges.is_empty()
}

pub fn NumberSet.is_everything(self) -> Bool {
  claim every x: Rational {
    if result { @holds(x) }
  }

  @ranges is [Range { low: none, high: none }]
}

// Whether the set goes on forever on the side of this sign.
pub fn NumberSet.is_endless(self, side: Int) -> Bool {
  @ranges.any(range => (if side > 0 { range.high } else { range.low }) is none)
}

pub fn NumberSet.has(self, x: Fraction) -> Bool {
  claim result == @holds(x.value())

  @ranges.any(range => range.has(x))
}

fn Range.has(self, x: Fraction) -> Bool {
  claim result == @holds(x.value())

  point = Bound { at: x, is_included: true }
  not Range { low: @low, high: point }.is_empty()
    and not Range { low: point, high: @high }.is_empty()
}

// Whether a number's sign is all that decides if it's in the set.
pub fn NumberSet.goes_by_sign(self) -> Bool {
  claim if result {
    every x: Rational { @holds(x) == @holds(whole(x.sign())) }
  }

  @ranges.all(range => range.goes_by_sign())
}

fn Range.goes_by_sign(self) -> Bool {
  claim if result {
    every x: Rational { @holds(x) == @holds(whole(x.sign())) }
  }

  (@low?.at.is_zero() else true) and (@high?.at.is_zero() else true)
}

pub fn NumberSet.intersection(self, other: NumberSet) -> NumberSet {
  claim every x: Rational { result.holds(x) == (@holds(x) and other.holds(x)) }

  var common = NumberSet.nothing()
  for range in @ranges { common.add_overlaps(range, other) }

  common
}

fn NumberSet.add_overlaps(edit self, range: Range, other: NumberSet) {
  claim every x: Rational {
    @holds(x) == ((old self).holds(x) or (range.holds(x) and other.holds(x)))
  }

  for part in other.ranges {
    overlap = range.overlap(part)
    if not overlap.is_empty() { @ranges.push(overlap) }
  }
}

pub fn NumberSet.complement(self) -> NumberSet {
  claim every x: Rational { result.holds(x) == not @holds(x) }

  NumberSet.everything().without(self)
}

pub fn NumberSet.without(self, other: NumberSet) -> NumberSet {
  claim every x: Rational { result.holds(x) == (@holds(x) and not other.holds(x)) }

  var rest = copy self
  for range in other.ranges { rest = rest.intersection(range.outside()) }

  rest
}

fn Bound.shifted(self, by: Fraction) -> Bound {
  claim result.is_included == @is_included
  claim every x: Rational {
    is_below(x.plus(by.value()), result.at.value()) == is_below(x, @at.value())
      and is_below(result.at.value(), x.plus(by.value())) == is_below(@at.value(), x)
  } by {
    rational.order_of_sums(x, @at.value(), by.value())
  }

  Bound { at: @at.plus(by), is_included: @is_included }
}

fn Range.shifted(self, by: Fraction) -> Range {
  claim every x: Rational { result.holds(x.plus(by.value())) == @holds(x) }

  Range { low: @low.map(low => low.shifted(by)), high: @high.map(high => high.shifted(by)) }
}

// Adds `by` to each number of the set.
pub fn NumberSet.shifted(self, by: Fraction) -> NumberSet {
  claim every x: Rational { result.holds(x.plus(by.value())) == @holds(x) }

  NumberSet { ranges: @ranges.map(range => range.shifted(by)) }
}

fn Bound.scaled(self, by: Fraction) -> Bound {
  require not by.is_zero()
  claim result.is_included == @is_included
  claim every x: Rational {
    (y, at) = (x.times(by.value()), result.at.value())
    (below, above) = (is_below(y, at), is_below(at, y))
    (is_below(x, @at.value()), is_below(@at.value(), x))
      == if by.sign() > 0 { (below, above) } else { (above, below) }
  } by {
    rational.order_of_products(x, @at.value(), by.value())
  }

  Bound { at: @at.times(by), is_included: @is_included }
}

fn Range.scaled(self, by: Fraction) -> Range {
  require not by.is_zero()
  claim every x: Rational { result.holds(x.times(by.value())) == @holds(x) }

  low = @low.map(bound => bound.scaled(by))
  high = @high.map(bound => bound.scaled(by))
  if by.sign() > 0 { Range { low, high } } else { Range { low: high, high: low } }
}

// Multiplies each number of the set by `by`.
pub fn NumberSet.scaled(self, by: Fraction) -> NumberSet {
  require not by.is_zero()
  claim every x: Rational { result.holds(x.times(by.value())) == @holds(x) }

  ranges = @ranges.map(range => range.scaled(by))
  NumberSet { ranges: if by.sign() > 0 { ranges } else { ranges.reversed() } }
}

// Undoes linear arithmetic: returns each x for which x * scale + shift is in the set.
pub fn NumberSet.before(self, scale: Fraction, shift: Fraction) -> NumberSet {
  require not scale.is_zero()
  claim every x: Rational {
    result.holds(x) == @holds(x.times(scale.value()).plus(shift.value()))
  }

  moved = @shifted(shift.negated())
  undone = moved.scaled(scale.reciprocal())
  prove every x: Rational {
    undone.holds(x) == @holds(x.times(scale.value()).plus(shift.value()))
  } by {
    rational.minus_undoes_plus(x.times(scale.value()), shift.value())
    rational.times_associates(x, scale.value(), scale.value().reciprocal())
  }

  undone
}

pub fn NumberSet.outside_all(sets: [NumberSet]) -> NumberSet {
  claim every x: Rational {
    result.holds(x) == not any set in sets { set.holds(x) }
  }

  var rest = NumberSet.everything()
  for set in sets { rest = rest.without(set) }

  rest
}

fn add_bounds(a: Bound?, b: Bound?) -> Bound? {
  claim every x: Rational, y: Rational {
    if is_above_low(x, a) and is_above_low(y, b) { is_above_low(x.plus(y), result) }
  }

  claim every x: Rational, y: Rational {
    if is_under_high(x, a) and is_under_high(y, b) { is_under_high(x.plus(y), result) }
  }

  (first, second) = (try a, try b)
  at = first.at.plus(second.at)
  prove every x: Rational, y: Rational {
    rational.sums_are_ordered(x, y, first.at.value(), second.at.value())
      and rational.sums_are_ordered(first.at.value(), second.at.value(), x, y)
  } by {
    rational.order_of_two_sums(x, y, first.at.value(), second.at.value())
  }

  Bound { at, is_included: first.is_included and second.is_included }
}

// Returns the numbers that can be made by adding one from each range.
pub fn Range.sums(self, other: Range) -> NumberSet {
  claim every x: Rational, y: Rational {
    if @holds(x) and other.holds(y) { result.holds(x.plus(y)) }
  }

  NumberSet {
    ranges: [Range { low: add_bounds(@low, other.low), high: add_bounds(@high, other.high) }],
  }
}
