// A Python script, as far as it can be reversed. syntax.py reads it with Python's ast module, and
// never runs it. Anything else stays in the tree as `unsupported`, so that it's only refused if the
// function can reach it.
//
// Chains such as `a + b + c` and `elif` are lists here, since a tree from Python can't be deep.
import big { Integer }
import ./literal { Literal }
import ./numbers { Relation }
import ./rounding { Rounding }

// Where a step is, and the start of its text.
pub data Site { line: Int, excerpt: Text }

pub data Expr { site: Site, form: Form }

pub type Form =
  | number(numerator: Integer, denominator: Integer)
  | infinity
  | literal(Literal)
  | local(Text)
  | constant(Text)
  | negate(Expr)
  | arithmetic(Expr, List<Step>)
  | comparison(Expr, List<Link>)
  | invert(Expr)             // not
  | conjunction(List<Expr>)  // and
  | disjunction(List<Expr>)  // or
  | choice(List<Alternative>, otherwise: Expr)
  | rounded(Rounding, Expr)
  | rounded_to_digits(Expr, digits: Expr)  // round(a, digits)
  | builtin(Builtin, List<Expr>)
  | call(Text, List<Assignment>)  // of the script's own function, with the arguments that are given
  | lookup(table: Text, Lookup, List<Expr>)  // The key comes first, and then any fallback.
  | unsupported(reason: Text)

pub type Operator = add | subtract | multiply | divide | floor_divide | modulo | power

// `T[key]`, `T.get(key)` and `key in T`
pub type Lookup = index | get | contains

// `plus` is the sign in `+a`.
pub type Builtin = min | max | abs | plus | convert(Conversion)

// Each of these reads text too. Only `int` changes a number, since arithmetic is exact.
pub table Conversion | python: Str {
  float              | "float"
  fraction           | "Fraction"
  decimal            | "Decimal"
  int                | "int"
}

// The site covers the chain up to this operand.
pub data Step { site: Site, operator: Operator, operand: Expr }
pub data Link { relation: Relation, operand: Expr }
pub data Alternative { condition: Expr, value: Expr }

pub data Statement { site: Site, action: Action }

pub type Action =
  | assign(List<Assignment>)  // Every value is worked out before any name changes.
  | branch(List<Arm>, otherwise: List<Statement>)
  | give(Expr)  // return
  | raise_error
  | unsupported(reason: Text)

pub data Assignment { name: Text, value: Expr }
pub data Arm { condition: Expr, body: List<Statement> }

pub data Parameter {
  name: Text,
  default_value: Expr?,
  stand_ins: List<Expr>,  // Infinities or text, if the default is written as though it may be one.
}

pub data Function { parameters: List<Parameter>, body: List<Statement> }

// One `key: value` of a table.
pub data Row { key: Expr, value: Expr }

// The number that a conversion reads from some text in the script or from --set. It's none if
// it isn't finite, or would take too long to work out.
pub data Reading { conversion: Conversion, number: Expr? }

pub data Script {
  functions: Map<Text, Function>,
  constants: Map<Text, Expr>,
  tables: Map<Text, List<Row>>,
  readings: Map<Text, List<Reading>>,  // by the text, written as Python
  rounding_line: Int?,                 // the first that may set how a Decimal is rounded to digits
}

pub fn Script.number_in(self, text: Str, conversion: Conversion) -> Expr? {
  (try @readings.get(text)).first_where(reading => reading.conversion == conversion)?.number
}

// Whether the conversion reads this text as something that `number_in` doesn't have, such as "inf".
pub fn Script.only_python_reads(self, text: Str, conversion: Conversion) -> Bool {
  @readings.get(text)?.has(Reading { conversion, number: none }) else false
}

pub data InvalidPython { message: Text }

pub port Syntax {
  parse(source: [u8]) readonly -> Script fails InvalidPython

  // Reads a value from the command line: a number such as 0.9 or 2/3, inf, -inf, True, False, None
  // or text, which may be in quotes. A number that's too large is `unsupported`, and so is a word
  // such as `false`, which would be true as text.
  parse_value(text: Str) readonly -> Expr

  // Returns what each conversion reads from text that's written as Python.
  read_numbers(text: Str) readonly -> List<Reading>
}
