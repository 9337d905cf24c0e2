// Solves each branch for the chosen input, and turns its conditions into conditions on the target.
import ./algebra { Atoms, Known, Linear }
import ./branches { Branch, Culprit, Misuse }
import ./inputs { Inputs }
import ./numbers { Bound, NumberSet, Range, Relation }
import ./rational { Rational, is_below }
import ./region { Condition, Demands, Exclusion, Question, Region, is_in }
import ./syntax { Site }

// One case of the reverse function. The unknown of its region, and of a `value`, is the target.
pub data Case {
  site: Site,
  region: Region,
  targets: List<Limit>,  // The region's conditions on the target, solved for it.
  answer: Answer,
}

pub type Answer =
  | value(Linear)
  | stretch(List<Limit>)  // Every input that's within all of these limits.

  // Every input within these limits for which the branch's formula gives the target. The reverse
  // function undoes the rounding, and the case's region may have targets that are between steps.
  | stepped(Linear, List<Limit>)

pub type Limit =
  | spans(List<Span>)
  | unsolved(Condition)  // It has stairs, or the slope's sign depends on the other inputs.
  | differs(Exclusion)   // The input may be text or None, and then this always holds.

// The reverse function raises the type error if the other inputs are in this region, and some value
// of the chosen input is within all of these limits.
pub data Check { site: Site, region: Region, limits: List<Limit>, culprit: Culprit }

// A range whose ends may depend on the other inputs.
pub data Span { low: End?, high: End? }
pub data End { at: Known, is_included: Bool }

spec fn End.is_under(self, inputs: Inputs, x: Rational) -> Bool {
  if @is_included { not is_below(x, @at.value(inputs)) } else { is_below(@at.value(inputs), x) }
}

spec fn End.is_over(self, inputs: Inputs, x: Rational) -> Bool {
  if @is_included { not is_below(@at.value(inputs), x) } else { is_below(x, @at.value(inputs)) }
}

spec fn Span.holds(self, inputs: Inputs, x: Rational) -> Bool {
  (if @low is some(low) { low.is_under(inputs, x) } else { true })
    and (if @high is some(high) { high.is_over(inputs, x) } else { true })
}

spec fn Limit.holds(self, inputs: Inputs, x: Rational) -> Bool {
  opaque
  match self {
    :spans(spans) => any span in spans { span.holds(inputs, x) }
    :unsolved(condition) => condition.holds(inputs, x)
    :differs(exclusion) => exclusion.holds(inputs, x)
  }
}

spec fn is_within(limits: [Limit], inputs: Inputs, x: Rational) -> Bool {
  every limit in limits { limit.holds(inputs, x) }
}

spec fn Answer.has(self, inputs: Inputs, target: Rational, x: Rational) -> Bool {
  match self {
    :value(formula) => formula.value(inputs, target) == x
    :stretch(limits) => is_within(limits, inputs, x)
    :stepped(formula, limits) => is_within(limits, inputs, x) and formula.value(inputs, x) == target
  }
}

// Whether the reverse function lists x for this target, by this case.
spec fn Case.lists(self, inputs: Inputs, target: Rational, x: Rational) -> Bool {
  @region.holds(inputs, target) and @answer.has(inputs, target, x)
}

spec fn is_listed_by(case: Case?, inputs: Inputs, target: Rational, x: Rational) -> Bool {
  case is some(found) and found.lists(inputs, target, x)
}

// Whether `unreachable_targets`, which reads `targets`, agrees with the reverse function.
spec fn Case.has_its_targets(self, inputs: Inputs, target: Rational) -> Bool {
  @region.passes(inputs, target) == (@region.admits(inputs) and is_within(@targets, inputs, target))
}

// A branch whose slope depends on the other inputs may give both kinds of case.
pub fn solve(branches: [Branch], edit atoms: Atoms) -> List<Case> {
  claim every inputs: Inputs {
    if atoms.agree_with(inputs) { (old atoms).agree_with(inputs) }
  }

  // Every answer gives exactly the target, and no answer is lost.
  claim every inputs: Inputs, target: Rational, x: Rational {
    if atoms.agree_with(inputs) and every branch in branches { branch.is_guarded(inputs) } {
      (any case in result { case.lists(inputs, target, x) })
        == any branch in branches { branch.gives(inputs, x, target) }
    }
  }

  claim every inputs: Inputs, target: Rational {
    if atoms.agree_with(inputs) {
      every case in result { case.has_its_targets(inputs, target) }
    }
  }

  var cases = List<Case>()
  for branch in branches {
    if branch.is_stepped() {
      if where_stepped(branch, edit atoms) is some(stepped) { cases.push(stepped) }
      continue
    }

    if where_sloped(branch, edit atoms) is some(sloped) { cases.push(sloped) }
    if where_flat(branch, edit atoms) is some(flat) { cases.push(flat) }
  }

  cases
}

// Whether x is a value of the chosen input for which the check raises the type error.
spec fn Check.blames(self, culprit: Culprit, inputs: Inputs, x: Rational) -> Bool {
  @culprit == culprit and @region.passes(inputs, x) and is_within(@limits, inputs, x)
}

spec fn any_passes(regions: [Region], inputs: Inputs, x: Rational) -> Bool {
  any region in regions { region.passes(inputs, x) }
}

spec fn any_blames(misuses: [Misuse], culprit: Culprit, inputs: Inputs, x: Rational) -> Bool {
  any misuse in misuses {
    misuse.culprit == culprit and misuse.region.passes(inputs, x)
  }
}

pub fn checks(misuses: [Misuse], edit atoms: Atoms) -> List<Check> {
  claim every inputs: Inputs {
    if atoms.agree_with(inputs) { (old atoms).agree_with(inputs) }
  }

  // No misuse loses its type error, and no type error is added.
  claim every culprit: Culprit, inputs: Inputs, x: Rational {
    if atoms.agree_with(inputs) {
      (any check in result { check.blames(culprit, inputs, x) })
        == any_blames(misuses, culprit, inputs, x)
    }
  }

  joined = joined_by_step(misuses)
  var found = List<Check>()
  for at, misuse in joined {
    invariant every culprit: Culprit, inputs: Inputs, x: Rational {
      if atoms.agree_with(inputs) {
        (any check in found { check.blames(culprit, inputs, x) })
          == any_blames(joined[..at], culprit, inputs, x)
      }
    }

    found.push(Check {
      site: misuse.site,
      region: misuse.region.without_unknown(),
      limits: limits(misuse.region, edit atoms),
      culprit: misuse.culprit,
    })
  }

  found
}

// Joins the regions of each step, or every yes-or-no input before it would double its checks.
fn joined_by_step(misuses: [Misuse]) -> List<Misuse> {
  claim every culprit: Culprit, inputs: Inputs, x: Rational {
    any_blames(result, culprit, inputs, x) == any_blames(misuses, culprit, inputs, x)
  }

  var steps = Map<(Site, Culprit), List<Region>>()
  for at, misuse in misuses {
    invariant every culprit: Culprit, inputs: Inputs, x: Rational {
      (any step, regions in steps { step.1 == culprit and any_passes(regions, inputs, x) })
        == any_blames(misuses[..at], culprit, inputs, x)
    }

    add_joining(edit steps.get_or_insert((misuse.site, misuse.culprit), []), misuse.region)
  }

  var joined = List<Misuse>()
  for step, regions in steps {
    invariant every culprit: Culprit, inputs: Inputs, x: Rational {
      any_blames(joined, culprit, inputs, x) == any done, parts in steps {
        not _rest.has(done) and done.1 == culprit and any_passes(parts, inputs, x)
      }
    }

    joined.append(regions.map(region => Misuse { site: step.0, region, culprit: step.1 }))
  }

  joined
}

fn add_joining(edit regions: List<Region>, added: Region) {
  claim every inputs: Inputs, x: Rational {
    any_passes(regions, inputs, x)
      == (any_passes(old regions, inputs, x) or added.passes(inputs, x))
  }

  var region = copy added
  while regions.last() is some(last) and last.joined(region) is some(both) {
    // What's popped has become part of `region`.
    invariant every inputs: Inputs, x: Rational {
      (any_passes(regions, inputs, x) or region.passes(inputs, x))
        == (any_passes(old regions, inputs, x) or added.passes(inputs, x))
    }

    region = both
    _ = regions.pop()
  }

  regions.push(region)
}

// Returns targets that are out of reach whatever the other inputs are. It may leave some out: those
// that depend on another input, and the gaps between steps (see `has_gaps`).
pub fn never_reached(cases: [Case]) -> NumberSet {
  claim every inputs: Inputs, target: Rational {
    if result.holds(target) {
      every case in cases {
        if case.has_its_targets(inputs, target) { not case.region.passes(inputs, target) }
      }
    }
  }

  NumberSet.outside_all(cases.map(case => case.reach()))
}

// Whether the case may miss some of the targets in its region, which are between two steps.
pub fn Case.has_gaps(self) -> Bool {
  @answer is :stepped(formula, _)
    and formula.stairs is not none
    and @reach().ranges.any(range => range.only_number() is none)
}

// Returns a set that has every target that the case can reach.
fn Case.reach(self) -> NumberSet {
  claim every inputs: Inputs, target: Rational {
    if @has_its_targets(inputs, target) and @region.passes(inputs, target) { result.holds(target) }
  }

  var reach = @region.bounds(Linear.unknown())

  // If the target has to equal another input, such as a cap, it has that input's bounds.
  for limit in @targets {
    if limit is :spans([Span { low: some(low), high: some(high) }]) and low == high {
      reach = reach.intersection(@region.bounds(Linear.flat(low.at)))
    }
  }

  reach
}

// Leaves the solving to the reverse function. The target has to be within the formula's bounds.
fn where_stepped(branch: Branch, edit atoms: Atoms) -> Case? {
  claim every inputs: Inputs {
    if atoms.agree_with(inputs) { (old atoms).agree_with(inputs) }
  }

  claim every inputs: Inputs, target: Rational, x: Rational {
    if atoms.agree_with(inputs) {
      is_listed_by(result, inputs, target, x) == branch.gives(inputs, x, target)
    }
  }

  claim every inputs: Inputs, target: Rational {
    if atoms.agree_with(inputs) and result is some(case) { case.has_its_targets(inputs, target) }
  }

  bounds = branch.region.bounds(branch.formula)
  region = try branch.region.without_unknown().restricted(Linear.unknown(), bounds, atoms)
  answer = Answer.stepped(branch.formula, limits(branch.region, edit atoms))
  Case { site: branch.site, targets: limits(region, edit atoms), region, answer }
}

// The input is (target - offset) / slope, if that meets the branch's conditions.
fn where_sloped(branch: Branch, edit atoms: Atoms) -> Case? {
  proved require not branch.is_stepped()
  claim every inputs: Inputs {
    if atoms.agree_with(inputs) { (old atoms).agree_with(inputs) }
  }

  claim every inputs: Inputs, target: Rational, x: Rational {
    if atoms.agree_with(inputs) and branch.is_guarded(inputs) {
      is_listed_by(result, inputs, target, x)
        == (branch.formula.slope.value(inputs).sign() != 0 and branch.gives(inputs, x, target))
    }
  }

  claim every inputs: Inputs, target: Rational {
    if atoms.agree_with(inputs) and result is some(case) { case.has_its_targets(inputs, target) }
  }

  Linear { slope, offset, stairs: _ } = branch.formula
  demands = branch.region.demands()
  sloped = try branch.region.without_unknown().where_nonzero(slope, edit atoms)
  inverse = Inverse {
    rise: Linear.unknown().minus(Linear.flat(offset)),
    per_slope: atoms.reciprocal(slope),
  }

  prove every inputs: Inputs, target: Rational, x: Rational {
    if atoms.agree_with(inputs) and slope.value(inputs).sign() != 0 {
      (inverse.value(inputs, target) == x) == (branch.formula.value(inputs, x) == target)
    }
  } by {
    rational.line_is_solved(slope.value(inputs), offset.value(inputs), x, target)
  }

  region = try inverse.carried_over(demands, sloped, edit atoms)
  answer = Answer.value(inverse.rise.times(inverse.per_slope, edit atoms))
  Case { site: branch.site, targets: limits(region, edit atoms), region, answer }
}

// The chosen input in terms of the target, as rise * per_slope. The two are kept apart, so that
// `per_slope` can cancel against a condition's slope.
data Inverse { rise: Linear, per_slope: Known }

spec fn Inverse.value(self, inputs: Inputs, target: Rational) -> Rational {
  @rise.value(inputs, target).times(@per_slope.value(inputs))
}

spec fn Inverse.is_defined(self, inputs: Inputs) -> Bool {
  @rise.is_defined(inputs) and @per_slope.is_defined(inputs)
}

// Turns demands on the chosen input into conditions on the target, and adds them to the region.
fn Inverse.carried_over(self, demands: Demands, start: Region, edit atoms: Atoms) -> Region? {
  proved require demands.has_no_stairs()
  claim every inputs: Inputs {
    if atoms.agree_with(inputs) { (old atoms).agree_with(inputs) }
  }

  claim every inputs: Inputs, target: Rational {
    if atoms.agree_with(inputs)
        and (not start.holds(inputs, target)
          or (@is_defined(inputs) and demands.is_defined(inputs))) {
      is_in(result, inputs, target)
        == (start.holds(inputs, target) and demands.are_met(inputs, @value(inputs, target)))
    }
  }

  var region = copy start
  for at, condition in demands.conditions {
    invariant every inputs: Inputs, target: Rational {
      if atoms.agree_with(inputs)
          and (not start.holds(inputs, target)
            or (@is_defined(inputs) and demands.is_defined(inputs))) {
        region.holds(inputs, target)
          == (start.holds(inputs, target) and every done in demands.conditions[..at] {
            done.holds(inputs, @value(inputs, target))
          })
      }
    }

    region = try region.restricted(@put_in(condition.subject, edit atoms), condition.allowed, atoms)
  }

  for at, exclusion in demands.exclusions {
    invariant every inputs: Inputs, target: Rational {
      if atoms.agree_with(inputs)
          and (not start.holds(inputs, target)
            or (@is_defined(inputs) and demands.is_defined(inputs))) {
        region.holds(inputs, target)
          == (start.holds(inputs, target)
            and (every done in demands.conditions { done.holds(inputs, @value(inputs, target)) })
            and every done in demands.exclusions[..at] {
              done.holds(inputs, @value(inputs, target))
            })
      }
    }

    question = Question.equals(exclusion.input, @put_in(exclusion.value, edit atoms))
    region = try region.assuming(question, false, atoms)
  }

  region
}

// Puts this in place of the formula's unknown.
fn Inverse.put_in(self, formula: Linear, edit atoms: Atoms) -> Linear {
  proved require formula.stairs is none
  claim every inputs: Inputs {
    if atoms.agree_with(inputs) { (old atoms).agree_with(inputs) }
  }

  claim every inputs: Inputs, target: Rational {
    if atoms.agree_with(inputs) and @is_defined(inputs) and formula.is_defined(inputs) {
      result.value(inputs, target) == formula.value(inputs, @value(inputs, target))
    }
  } by {
    rational.times_associates(
      @rise.value(inputs, target),
      @per_slope.value(inputs),
      formula.slope.value(inputs),
    )
  }

  ratio = atoms.product(formula.slope, @per_slope)
  @rise.times(ratio, edit atoms).plus(Linear.flat(formula.offset))
}

// If the target is the offset, every input that meets the branch's conditions gives it.
fn where_flat(branch: Branch, edit atoms: Atoms) -> Case? {
  claim every inputs: Inputs {
    if atoms.agree_with(inputs) { (old atoms).agree_with(inputs) }
  }

  claim every inputs: Inputs, target: Rational, x: Rational {
    if atoms.agree_with(inputs) {
      is_listed_by(result, inputs, target, x)
        == (branch.formula.slope.value(inputs).sign() == 0 and branch.gives(inputs, x, target))
    }
  }

  claim every inputs: Inputs, target: Rational {
    if atoms.agree_with(inputs) and result is some(case) { case.has_its_targets(inputs, target) }
  }

  zero = Relation.equal.to_zero()
  stretch = try branch.region.restricted(Linear.flat(branch.formula.slope), zero, atoms)
  rise = Linear.unknown().minus(Linear.flat(branch.formula.offset))
  prove every inputs: Inputs, target: Rational {
    zero.holds(rise.value(inputs, target)) == (target == branch.formula.offset.value(inputs))
  } by {
    rational.sign_of_difference(target, branch.formula.offset.value(inputs))
  }

  others = stretch.without_unknown()
  prove every inputs: Inputs, x: Rational {
    if stretch.passes(inputs, x) { stretch.admits(inputs) }
  }

  region = try others.restricted(rise, zero, atoms)
  answer = Answer.stretch(limits(stretch, edit atoms))
  Case { site: branch.site, targets: limits(region, edit atoms), region, answer }
}

// Returns what the region asks of its unknown, given that the other inputs meet their conditions.
fn limits(region: Region, edit atoms: Atoms) -> List<Limit> {
  claim every inputs: Inputs {
    if atoms.agree_with(inputs) { (old atoms).agree_with(inputs) }
  }

  claim every inputs: Inputs, x: Rational {
    if atoms.agree_with(inputs) {
      region.passes(inputs, x) == (region.admits(inputs) and is_within(result, inputs, x))
    }
  }

  (others, demands) = (region.without_unknown(), region.demands())
  var solved = List<Limit>()
  for at, condition in demands.conditions {
    invariant every inputs: Inputs, x: Rational {
      if atoms.agree_with(inputs) and others.passes(inputs, x) {
        is_within(solved, inputs, x)
          == every each in demands.conditions[..at] { each.holds(inputs, x) }
      }
    }

    solved.push(limit(condition, others, edit atoms))
  }

  solved + demands.exclusions.map(exclusion => Limit.differs(exclusion))
}

fn limit(condition: Condition, region: Region, edit atoms: Atoms) -> Limit {
  claim every inputs: Inputs {
    if atoms.agree_with(inputs) { (old atoms).agree_with(inputs) }
  }

  claim every inputs: Inputs, x: Rational {
    if atoms.agree_with(inputs) and region.passes(inputs, x) {
      result.holds(inputs, x) == condition.holds(inputs, x)
    }
  }

  Condition { subject, allowed } = condition
  if subject.stairs is not none { return :unsolved(condition) }
  slope = atoms.as_term(subject.slope)
  sign = region.sign(slope, atoms) else return :unsolved(condition)
  per_slope = atoms.reciprocal(subject.slope)

  // Each part is divided by itself, so that factors cancel.
  undo = Linear { slope: per_slope, offset: atoms.product(subject.offset.negated(), per_slope) }
  prove every inputs: Inputs, x: Rational {
    if atoms.agree_with(inputs) and region.passes(inputs, x) {
      undo.slope.value(inputs).sign() == sign and undo.value(inputs, subject.value(inputs, x)) == x
    }
  } by {
    rational.line_is_undone(subject.slope.value(inputs), subject.offset.value(inputs), x)
  }

  spans = allowed.ranges.map(range => image(range, undo, sign > 0))
  :spans(spans)
}

// Returns the values that the formula takes as its unknown goes through the range.
fn image(range: Range, formula: Linear, is_rising: Bool) -> Span {
  proved require formula.stairs is none
  claim every inputs: Inputs, y: Rational {
    if formula.slope.value(inputs).sign() == (if is_rising { 1 } else { -1 }) {
      result.holds(inputs, formula.value(inputs, y)) == range.holds(y)
    }
  }

  low = range.low.map(bound => end_at(bound, formula))
  high = range.high.map(bound => end_at(bound, formula))
  if is_rising { Span { low, high } } else { Span { low: high, high: low } }
}

fn end_at(bound: Bound, formula: Linear) -> End {
  proved require formula.stairs is none
  claim result.is_included == bound.is_included
  claim every inputs: Inputs, y: Rational {
    (x, at) = (formula.value(inputs, y), result.at.value(inputs))
    (below, above) = (is_below(y, bound.at.value()), is_below(bound.at.value(), y))
    sign = formula.slope.value(inputs).sign()
    sign == 0
      or (is_below(x, at), is_below(at, x))
        == if sign > 0 { (below, above) } else { (above, below) }
  } by {
    slope = formula.slope.value(inputs)
    rational.order_of_products(y, bound.at.value(), slope)
    rational.order_of_sums(
      y.times(slope),
      bound.at.value().times(slope),
      formula.offset.value(inputs),
    )
  }

  End { at: formula.slope.scaled(bound.at).plus(formula.offset), is_included: bound.is_included }
}
