// Solves each branch for the chosen input, and turns its conditions into conditions on the target.
import ./algebra { Atoms, Known, Linear }
import ./branches { Branch, Culprit, Misuse }
import ./numbers { Bound, NumberSet, Relation }
import ./region { Condition, Question, Region }
import ./syntax { Site }

// One case of the reverse function. The unknown of its region, and of a `value`, is the target.
pub data Case {
  site: Site,
  region: Region,
  targets: List<Limit>,  // The region's conditions on the target, solved for it.
  answer: Answer,
}

pub type Answer =
  | value(Linear)
  | stretch(List<Limit>)  // Every input that's within all of these limits.

pub type Limit =
  | spans(List<Span>)
  | unsolved(Condition)           // The slope's sign isn't known until the other inputs are.
  | differs(input: Text, Linear)  // The input may be text or None, and then this always holds.

// The reverse function raises the type error if the other inputs are in this region, and some value
// of the chosen input is within all of these limits.
pub data Check { site: Site, region: Region, limits: List<Limit>, culprit: Culprit }

// A range whose ends may depend on the other inputs.
pub data Span { low: End?, high: End? }
pub data End { at: Known, is_included: Bool }

// A branch whose slope depends on the other inputs may give both kinds of case.
pub fn solve(branches: [Branch], edit atoms: Atoms) -> List<Case> {
  var cases = List<Case>()
  for branch in branches {
    if where_sloped(branch, edit atoms) is some(sloped) { cases.push(sloped) }
    if where_flat(branch, edit atoms) is some(flat) { cases.push(flat) }
  }

  cases
}

// Joins the regions of each step, or every yes-or-no input before it would double its checks.
pub fn checks(misuses: [Misuse], edit atoms: Atoms) -> List<Check> {
  var steps = Map<(Site, Culprit), List<Region>>()
  for misuse in misuses {
    edit regions = steps.get_or_insert((misuse.site, misuse.culprit), [])
    var region = copy misuse.region
    while regions.last() is some(last) and last.joined(region) is some(both) {
      region = both
      _ = regions.pop()
    }

    regions.push(region)
  }

  var found = List<Check>()
  for (site, culprit), regions in steps {
    for region in regions {
      found.push(Check {
        site,
        region: region.without_unknown(),
        limits: limits(region, edit atoms),
        culprit,
      })
    }
  }

  found
}

// Returns targets that are out of reach whatever the other inputs are. If there are no others,
// these are all of the unreachable targets.
pub fn never_reached(cases: [Case]) -> NumberSet {
  NumberSet.outside_all(cases.map(case => case.reach()))
}

// Returns a set that has every target that the case can reach.
fn Case.reach(self) -> NumberSet {
  var reach = @region.bounds(Linear.unknown())

  // If the target has to equal another input, such as a cap, it has that input's bounds.
  for limit in @targets {
    if limit is :spans([Span { low: some(low), high: some(high) }]) and low == high {
      reach = reach.intersection(@region.bounds(Linear.flat(low.at)))
    }
  }

  reach
}

// The input is (target - offset) / slope, if that meets the branch's conditions.
fn where_sloped(branch: Branch, edit atoms: Atoms) -> Case? {
  var region = try branch.region.without_unknown().where_nonzero(branch.formula.slope, edit atoms)
  rise = Linear.unknown().minus(Linear.flat(branch.formula.offset))
  per_slope = atoms.reciprocal(branch.formula.slope)
  for Condition { subject, allowed } in branch.region.conditions_on_unknown() {
    region = try region.restricted(in_target(subject, rise, per_slope, edit atoms), allowed, atoms)
  }

  for (input, value) in branch.region.exclusions() {
    question = Question.equals(input, in_target(value, rise, per_slope, edit atoms))
    region = try region.assuming(question, false, atoms)
  }

  answer = Answer.value(rise.times(per_slope, edit atoms))
  Case { site: branch.site, targets: limits(region, edit atoms), region, answer }
}

// Puts rise * per_slope in place of the formula's unknown.
fn in_target(formula: Linear, rise: Linear, per_slope: Known, edit atoms: Atoms) -> Linear {
  ratio = atoms.product(formula.slope, per_slope)
  rise.times(ratio, edit atoms).plus(Linear.flat(formula.offset))
}

// If the target is the offset, every input that meets the branch's conditions gives it.
fn where_flat(branch: Branch, edit atoms: Atoms) -> Case? {
  zero = Relation.equal.to_zero()
  inputs = try branch.region.restricted(Linear.flat(branch.formula.slope), zero, atoms)
  rise = Linear.unknown().minus(Linear.flat(branch.formula.offset))
  region = try inputs.without_unknown().restricted(rise, zero, atoms)
  answer = Answer.stretch(limits(inputs, edit atoms))
  Case { site: branch.site, targets: limits(region, edit atoms), region, answer }
}

// Returns what the region asks of its unknown, given that the other inputs meet their conditions.
fn limits(region: Region, edit atoms: Atoms) -> List<Limit> {
  region.conditions_on_unknown().map(condition => limit(condition, region, edit atoms))
    + region.exclusions().map(((input, value)) => Limit.differs(input, value))
}

fn limit(condition: Condition, region: Region, edit atoms: Atoms) -> Limit {
  slope = atoms.as_term(condition.subject.slope)
  sign = region.sign(slope, atoms) else return :unsolved(condition)
  spans = condition.allowed.ranges.map(range => {
    low = range.low.map(bound => crossing(condition.subject, bound, edit atoms))
    high = range.high.map(bound => crossing(condition.subject, bound, edit atoms))
    if sign > 0 { Span { low, high } } else { Span { low: high, high: low } }
  })

  :spans(spans)
}

// Returns the value of the unknown at which the formula meets the bound.
fn crossing(formula: Linear, bound: Bound, edit atoms: Atoms) -> End {
  per_slope = atoms.reciprocal(formula.slope)

  // Each part is divided by itself, so that factors cancel.
  at = per_slope.scaled(bound.at).plus(atoms.product(formula.offset.negated(), per_slope))
  End { at, is_included: bound.is_included }
}
