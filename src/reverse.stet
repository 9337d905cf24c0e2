// Solves each branch for the chosen input, and turns its conditions into conditions on the target.
import ./algebra { Atoms, Known, Linear }
import ./branches { Branch, Culprit, Misuse }
import ./inputs { Inputs }
import ./numbers { Bound, NumberSet, Range, Relation }
import ./rational { Rational, is_below }
import ./region { Condition, Exclusion, Question, Region }
import ./syntax { Site }

// One case of the reverse function. The unknown of its region, and of a `value`, is the target.
pub data Case {
  site: Site,
  region: Region,
  targets: List<Limit>,  // The region's conditions on the target, solved for it.
  answer: Answer,
}

pub type Answer =
  | value(Linear)
  | stretch(List<Limit>)  // Every input that's within all of these limits.

pub type Limit =
  | spans(List<Span>)
  | unsolved(Condition)  // The slope's sign isn't known until the other inputs are.
  | differs(Exclusion)   // The input may be text or None, and then this always holds.

// The reverse function raises the type error if the other inputs are in this region, and some value
// of the chosen input is within all of these limits.
pub data Check { site: Site, region: Region, limits: List<Limit>, culprit: Culprit }

// A range whose ends may depend on the other inputs.
pub data Span { low: End?, high: End? }
pub data End { at: Known, is_included: Bool }

spec fn End.is_under(self, inputs: Inputs, x: Rational) -> Bool {
  if @is_included { not is_below(x, @at.value(inputs)) } else { is_below(@at.value(inputs), x) }
}

spec fn End.is_over(self, inputs: Inputs, x: Rational) -> Bool {
  if @is_included { not is_below(@at.value(inputs), x) } else { is_below(x, @at.value(inputs)) }
}

spec fn Span.holds(self, inputs: Inputs, x: Rational) -> Bool {
  (if @low is some(low) { low.is_under(inputs, x) } else { true })
    and (if @high is some(high) { high.is_over(inputs, x) } else { true })
}

spec fn Limit.holds(self, inputs: Inputs, x: Rational) -> Bool {
  opaque
  match self {
    :spans(spans) => any span in spans { span.holds(inputs, x) }
    :unsolved(condition) => condition.holds(inputs, x)
    :differs(exclusion) => exclusion.holds(inputs, x)
  }
}

spec fn is_within(limits: [Limit], inputs: Inputs, x: Rational) -> Bool {
  every limit in limits { limit.holds(inputs, x) }
}

// A branch whose slope depends on the other inputs may give both kinds of case.
pub fn solve(branches: [Branch], edit atoms: Atoms) -> List<Case> {
  var cases = List<Case>()
  for branch in branches {
    if where_sloped(branch, edit atoms) is some(sloped) { cases.push(sloped) }
    if where_flat(branch, edit atoms) is some(flat) { cases.push(flat) }
  }

  cases
}

// Joins the regions of each step, or every yes-or-no input before it would double its checks.
pub fn checks(misuses: [Misuse], edit atoms: Atoms) -> List<Check> {
  var steps = Map<(Site, Culprit), List<Region>>()
  for misuse in misuses {
    edit regions = steps.get_or_insert((misuse.site, misuse.culprit), [])
    var region = copy misuse.region
    while regions.last() is some(last) and last.joined(region) is some(both) {
      region = both
      _ = regions.pop()
    }

    regions.push(region)
  }

  var found = List<Check>()
  for (site, culprit), regions in steps {
    for region in regions {
      found.push(Check {
        site,
        region: region.without_unknown(),
        limits: limits(region, edit atoms),
        culprit,
      })
    }
  }

  found
}

// Returns targets that are out of reach whatever the other inputs are. If there are no others,
// these are all of the unreachable targets.
pub fn never_reached(cases: [Case]) -> NumberSet {
  NumberSet.outside_all(cases.map(case => case.reach()))
}

// Returns a set that has every target that the case can reach.
fn Case.reach(self) -> NumberSet {
  var reach = @region.bounds(Linear.unknown())

  // If the target has to equal another input, such as a cap, it has that input's bounds.
  for limit in @targets {
    if limit is :spans([Span { low: some(low), high: some(high) }]) and low == high {
      reach = reach.intersection(@region.bounds(Linear.flat(low.at)))
    }
  }

  reach
}

// The input is (target - offset) / slope, if that meets the branch's conditions.
fn where_sloped(branch: Branch, edit atoms: Atoms) -> Case? {
  var region = try branch.region.without_unknown().where_nonzero(branch.formula.slope, edit atoms)
  rise = Linear.unknown().minus(Linear.flat(branch.formula.offset))
  per_slope = atoms.reciprocal(branch.formula.slope)
  demands = branch.region.demands()
  for Condition { subject, allowed } in demands.conditions {
    region = try region.restricted(in_target(subject, rise, per_slope, edit atoms), allowed, atoms)
  }

  for Exclusion { input, value } in demands.exclusions {
    question = Question.equals(input, in_target(value, rise, per_slope, edit atoms))
    region = try region.assuming(question, false, atoms)
  }

  answer = Answer.value(rise.times(per_slope, edit atoms))
  Case { site: branch.site, targets: limits(region, edit atoms), region, answer }
}

// Puts rise * per_slope in place of the formula's unknown.
fn in_target(formula: Linear, rise: Linear, per_slope: Known, edit atoms: Atoms) -> Linear {
  ratio = atoms.product(formula.slope, per_slope)
  rise.times(ratio, edit atoms).plus(Linear.flat(formula.offset))
}

// If the target is the offset, every input that meets the branch's conditions gives it.
fn where_flat(branch: Branch, edit atoms: Atoms) -> Case? {
  zero = Relation.equal.to_zero()
  inputs = try branch.region.restricted(Linear.flat(branch.formula.slope), zero, atoms)
  rise = Linear.unknown().minus(Linear.flat(branch.formula.offset))
  region = try inputs.without_unknown().restricted(rise, zero, atoms)
  answer = Answer.stretch(limits(inputs, edit atoms))
  Case { site: branch.site, targets: limits(region, edit atoms), region, answer }
}

// Returns what the region asks of its unknown, given that the other inputs meet their conditions.
fn limits(region: Region, edit atoms: Atoms) -> List<Limit> {
  claim every inputs: Inputs {
    if atoms.agree_with(inputs) { (old atoms).agree_with(inputs) }
  }

  claim every inputs: Inputs, x: Rational {
    if atoms.agree_with(inputs) {
      region.passes(inputs, x) == (region.admits(inputs) and is_within(result, inputs, x))
    }
  }

  (others, demands) = (region.without_unknown(), region.demands())
  var solved = List<Limit>()
  for at, condition in demands.conditions {
    invariant every inputs: Inputs {
      if atoms.agree_with(inputs) { (old atoms).agree_with(inputs) }
    }

    invariant every inputs: Inputs, x: Rational {
      if atoms.agree_with(inputs) and others.passes(inputs, x) {
        is_within(solved, inputs, x)
          == every each in demands.conditions[..at] { each.holds(inputs, x) }
      }
    }

    solved.push(limit(condition, others, edit atoms))
  }

  solved + demands.exclusions.map(exclusion => Limit.differs(exclusion))
}

fn limit(condition: Condition, region: Region, edit atoms: Atoms) -> Limit {
  claim every inputs: Inputs {
    if atoms.agree_with(inputs) { (old atoms).agree_with(inputs) }
  }

  claim every inputs: Inputs, x: Rational {
    if atoms.agree_with(inputs) and region.passes(inputs, x) {
      result.holds(inputs, x) == condition.holds(inputs, x)
    }
  }

  Condition { subject, allowed } = condition
  slope = atoms.as_term(subject.slope)
  sign = region.sign(slope, atoms) else return :unsolved(condition)
  per_slope = atoms.reciprocal(subject.slope)

  // Each part is divided by itself, so that factors cancel.
  undo = Linear { slope: per_slope, offset: atoms.product(subject.offset.negated(), per_slope) }
  prove every inputs: Inputs, x: Rational {
    if atoms.agree_with(inputs) and region.passes(inputs, x) {
      undo.slope.value(inputs).sign() == sign and undo.value(inputs, subject.value(inputs, x)) == x
    }
  } by {
    rational.line_is_undone(subject.slope.value(inputs), subject.offset.value(inputs), x)
  }

  spans = allowed.ranges.map(range => image(range, undo, sign > 0))
  :spans(spans)
}

// Returns the values that the formula takes as its unknown goes through the range.
fn image(range: Range, formula: Linear, is_rising: Bool) -> Span {
  claim every inputs: Inputs, y: Rational {
    if formula.slope.value(inputs).sign() == (if is_rising { 1 } else { -1 }) {
      result.holds(inputs, formula.value(inputs, y)) == range.holds(y)
    }
  }

  low = range.low.map(bound => end_at(bound, formula))
  high = range.high.map(bound => end_at(bound, formula))
  if is_rising { Span { low, high } } else { Span { low: high, high: low } }
}

fn end_at(bound: Bound, formula: Linear) -> End {
  claim result.is_included == bound.is_included
  claim every inputs: Inputs, y: Rational {
    (x, at) = (formula.value(inputs, y), result.at.value(inputs))
    (below, above) = (is_below(y, bound.at.value()), is_below(bound.at.value(), y))
    sign = formula.slope.value(inputs).sign()
    sign == 0
      or (is_below(x, at), is_below(at, x))
        == if sign > 0 { (below, above) } else { (above, below) }
  } by {
    slope = formula.slope.value(inputs)
    rational.order_of_products(y, bound.at.value(), slope)
    rational.order_of_sums(
      y.times(slope),
      bound.at.value().times(slope),
      formula.offset.value(inputs),
    )
  }

  End { at: formula.slope.scaled(bound.at).plus(formula.offset), is_included: bound.is_included }
}
