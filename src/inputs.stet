// One call of the reverse function, as claims see it. None of this is built.
import ./literal { Literal }
import ./rational { Rational, whole }
import ./syntax { Conversion }

// Infinity is only compared, so a number of its sign stands in for it, and claims hold however
// large that is.
pub spec type Given = number(Rational) | literal(Literal)

// What the other inputs are, and what that makes of each atom. `Atoms.agree_with` ties the two.
pub spec data Inputs {
  by_name: SpecMap<Text, Given>,
  infinite: SpecSet<Text>,                // The inputs whose number stands in for infinity.
  decimals: SpecSet<Text>,                // The inputs that are Decimals.
  readable: SpecSet<(Text, Conversion)>,  // The inputs whose text each conversion reads.
  values: SpecMap<Size, Rational>,
  undefined: SpecSet<Size>,  // The atoms that divide by zero.
}

pub spec fn Inputs.given(self, name: Text) -> Given {
  opaque
  @by_name.get(name) else :literal(:none_value)
}

pub spec fn Inputs.value_of(self, atom: Size) -> Rational {
  opaque
  @values.get(atom) else whole(0)
}

pub spec fn Given.is_true(self) -> Bool {
  match self {
    :number(number) => number.sign() != 0
    :literal(:text(text)) => text != "''"
    :literal(:none_value) => false
  }
}

pub spec fn Inputs.is_number(self, name: Text) -> Bool { @given(name) is :number(_) }

// Returns 1 or -1 for an input that's infinite, and 0 for any other.
pub spec fn Inputs.infinity(self, name: Text) -> Int {
  if @infinite.has(name) and @given(name) is :number(number) { number.sign() } else { 0 }
}

pub spec fn Inputs.is_finite(self, name: Text) -> Bool { @is_number(name) and @infinity(name) == 0 }

// No conversion reads infinity, empty text or None.
pub spec fn Inputs.converts(self, name: Text, conversion: Conversion) -> Bool {
  if @is_number(name) { return @is_finite(name) }
  @given(name).is_true() and @readable.has((name, conversion))
}
