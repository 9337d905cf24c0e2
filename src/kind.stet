// Whether Python holds a number as a Decimal, for which // and % round toward zero, and not down.
import ./algebra { Atoms, Known, Linear }
import ./fraction { Fraction }
import ./numbers { Relation }
import ./region { Region }

pub type Kind =
  | decimal           // The script makes it one.
  | follows(Sources)  // Only the call can make it one.

  // After a min or a max in which the script's own Decimal can tie with another kind of number. It
  // says which kind comes first, and so wins if they do tie.
  | either(is_decimal_first: Bool)

// A number is a Decimal if any of these is one. The inputs are in order of their names.
pub data Sources { inputs: List<Text> = [], ties: List<Frozen<Tie>> = [] }

// Of two equal numbers, min and max give the first. They're equal where the gap is zero.
pub data Tie { gap: Linear, if_tied: Sources, otherwise: Sources }

pub fn Kind.plain() -> Kind { :follows(Sources {}) }
pub fn Kind.of_input(name: Str) -> Kind { :follows(Sources { inputs: [name] }) }

// Whether it's a Decimal, for a number that depends on no input.
pub fn Kind.is_decimal(self) -> Bool { self is :decimal | :either(true) }

pub fn Kind.may_be_decimal(self) -> Bool { self != Kind.plain() }

// Returns the kind that arithmetic on the two gives.
pub fn Kind.combined(self, other: Kind) -> Kind {
  match (self, other) {
    (:decimal, _) | (_, :decimal) => :decimal
    (:follows(first), :follows(second)) => :follows(first.union(second))
    else => :either(@is_decimal() or other.is_decimal())
  }
}

// Returns the kind that min or max gives for these numbers, in a region where one of them wins.
pub fn Kind.picked(
  kinds: [Kind],
  numbers: [Linear],
  winner: Linear,
  region: Region,
  atoms: Atoms,
) -> Kind {
  if kinds.all(kind => kind == kinds[0]) { return kinds[0] }

  has_own = kinds.any(kind => kind is not :follows(_))
  var rivals = List<(Linear, Kind)>()
  for at, number in numbers {
    if number == winner {
      rivals.push((Linear.flat(Known.zero()), kinds[at]))
      if has_own { continue } else { break }
    }

    gap = number.minus(winner)

    // The slower test is worth it where a tie may be refused.
    may_tie = if has_own {
      region.restricted(gap, Relation.equal.to_zero(), atoms) is not none
    } else {
      region.bounds(gap).has(Fraction(0))
    }

    if may_tie { rivals.push((gap, kinds[at])) }
  }

  Kind.first_of(rivals)
}

// Returns the kind of the first number whose gap is zero. The winner's own always is.
fn Kind.first_of(rivals: [(Linear, Kind)]) -> Kind {
  first = rivals[0].1
  if rivals.all(rival => rival.1 == first) { return first }

  var sources = Sources {}
  for (gap, kind) in reverse rivals {
    :follows(if_tied) = kind else return :either(first.is_decimal())
    is_winner = gap.is_flat() and gap.offset.is_zero()
    sources = if is_winner { if_tied } else { Sources.of_tie(gap, if_tied, sources) }
  }

  :follows(sources)
}

// What both sides have is kept out of the tie, or it would double at each min or max.
fn Sources.of_tie(gap: Linear, if_tied: Sources, otherwise: Sources) -> Sources {
  if if_tied == otherwise { return otherwise }
  tie = Tie { gap, if_tied: if_tied.without(otherwise), otherwise: otherwise.without(if_tied) }
  otherwise.without(tie.otherwise).union(Sources { ties: [Frozen.of(tie)] })
}

pub fn Sources.is_empty(self) -> Bool { @inputs.is_empty() and @ties.is_empty() }

fn Sources.union(take self, other: Sources) -> Sources {
  if other.is_empty() { return self }
  Sources { inputs, ties } = other.without(self)
  @inputs.append(inputs)
  @inputs.sort()
  @ties.append(ties)
  self
}

fn Sources.without(self, other: Sources) -> Sources {
  Sources {
    inputs: @inputs.filter(input => not other.inputs.has(input)),
    ties: @ties.filter(tie => not other.ties.has(tie)),
  }
}

pub fn Sources.gaps(self) -> List<Linear> {
  @ties.flat_map(tie => [tie.gap] + tie.if_tied.gaps() + tie.otherwise.gaps())
}

// Returns the sources that are left once it's known whether this gap is zero.
pub fn Sources.settled(self, gap: Linear, is_tied: Bool) -> Sources {
  var sources = Sources { inputs: @inputs }
  for tie in @ties {
    (if_tied, otherwise) = (tie.if_tied.settled(gap, is_tied), tie.otherwise.settled(gap, is_tied))
    left = if tie.gap != gap {
      Sources.of_tie(tie.gap, if_tied, otherwise)
    } else if is_tied {
      if_tied
    } else {
      otherwise
    }

    sources = sources.union(left)
  }

  sources
}
