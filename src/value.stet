// What an expression gives on one way through a function.
import ./algebra { Atoms, Linear }
import ./fraction { Fraction }
import ./inputs { Given, Inputs }
import ./kind { Kind }
import ./literal { Literal }
import ./numbers { Sign }
import ./rational { Rational }
import ./region { Need, Region }

// Another input may be a number, even an infinite one, text or None.
pub type Value = number(Number) | literal(Literal) | input(Text)

pub data Number {
  formula: Linear,
  kind: Kind = Kind.plain(),
  extent: Extent = :finite,
  // It's that input itself, and no step has needed it to be a number.
  is_chosen_input: Bool = false,
}

pub type Extent =
  | finite
  | input(Text, Sign)  // It's this input, times the sign, and so is infinite if that is.
  | infinity(Sign)     // It's from the script or --set. Its formula is just the sign.

// A value that depends on no input, as a default or a --set value is.
pub type Constant = number(Fraction) | decimal(Fraction) | infinity(Sign) | literal(Literal)

// A list of outcomes has regions that don't overlap. They leave out the points at which Python
// would raise an error, since the function has no result there.
pub data Outcome<T> { region: Region, value: T }

pub fn only<T>(take region: Region, take value: T) -> List<Outcome<T>> {
  [Outcome { region, value }]
}

// What Python has for this value, when the chosen input is x.
pub spec fn Value.given(self, inputs: Inputs, x: Rational) -> Given {
  match self {
    :number(number) => :number(number.formula.value(inputs, x))
    :literal(literal) => :literal(literal)
    :input(name) => inputs.given(name)
  }
}

// Returns 1 or -1 for a value that's infinite, and 0 for any other.
pub spec fn Value.infinity(self, inputs: Inputs) -> Int {
  match self {
    :number(Number { extent: :infinity(sign), .. }) => sign
    :number(Number { extent: :input(name, sign), .. }) => sign * inputs.infinity(name)
    :input(name) => inputs.infinity(name)
    else => 0
  }
}

// What stands for the value when it's compared with the other. Beside the script's own infinity,
// all that matters of a number is whether it's infinite too.
pub spec fn Value.beside(self, other: Value, inputs: Inputs, x: Rational) -> Given {
  has_infinity = @own_infinity() is not none or other.own_infinity() is not none
  if has_infinity and @given(inputs, x) is :number(_) {
    return :number(rational.whole(@infinity(inputs)))
  }

  @given(inputs, x)
}

pub spec fn Value.meets(self, need: Need, inputs: Inputs) -> Bool {
  match self {
    :number(Number { extent: :input(name, _), .. }) if need == :finite => inputs.is_finite(name)
    :number(Number { extent: :infinity(_), .. }) => need == :number
    :number(_) => true
    :literal(_) => false
    :input(name) => if need == :finite { inputs.is_finite(name) } else { inputs.is_number(name) }
  }
}

// Returns the sign, for an infinity from the script or --set.
pub fn Value.own_infinity(self) -> Sign? {
  if self is :number(Number { extent: :infinity(sign), .. }) { sign } else { none }
}

// Whether it's text from the script or --set.
pub fn Value.is_own_text(self) -> Bool { self is :literal(:text(_)) }

// Equal constants are the same key, even if only one of them is a Decimal.
pub fn Value.as_key(self) -> Value {
  :number(number) = self else return self
  :number(Number { ..number, kind: Kind.plain() })
}

pub fn truth_value(is_true: Bool) -> Value {
  :number(Number.constant(Fraction(if is_true { 1 } else { 0 })))
}

pub fn Number.constant(value: Fraction) -> Number { Number { formula: Linear.constant(value) } }

pub fn Number.of_input(name: Str, atoms: Atoms) -> Number {
  Number { formula: atoms.input(name), kind: Kind.of_input(name), extent: :input(name, 1) }
}

pub fn Number.infinity(sign: Sign) -> Number {
  Number { formula: Linear.constant(Fraction(sign)), extent: :infinity(sign) }
}

pub fn Number.negated(self) -> Number {
  extent: Extent = match @extent {
    :finite => :finite
    :input(name, sign) => :input(name, -sign)
    :infinity(sign) => :infinity(-sign)
  }

  Number { formula: @formula.negated(), kind: @kind, extent }
}

pub fn Constant.as_value(self) -> Value {
  match self {
    :number(number) => :number(Number.constant(number))
    :decimal(number) => :number(Number { formula: Linear.constant(number), kind: :decimal })
    :infinity(sign) => :number(Number.infinity(sign))
    :literal(literal) => :literal(literal)
  }
}
