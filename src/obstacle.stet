// Every reason for refusing a step, with the words that the user sees.
import ./arithmetic { max_exponent }
import ./syntax { Site }
import ./ways { max_ways }

pub type Obstacle =
  | unsupported(reason: Text)  // The script's reader found it, and has worded it.
  | product
  | divisor
  | remainder
  | unmixed
  | power
  | exponent
  | free_exponent
  | built_up_power
  | free_digits
  | either_kind
  | decimal_rounding(line: Int)
  | misused_infinity
  | misused_literal
  | tests_text
  | recursion(name: Text)
  | bad_row(table: Text, Site, reason: Text)
  | too_many_ways

// `others` are the other inputs that aren't fixed.
pub fn Obstacle.reason(self, unknown: Str, others: [Text]) -> Text {
  match self {
    :unsupported(reason) => reason
    :product => "both factors depend on {unknown}"
    :divisor => "the divisor depends on {unknown}"
    :remainder => "it rounds a value that depends on {unknown} to find a remainder"
    :unmixed => "two of its values depend on {unknown}, but not through the same rounded value"
    :power => "a power isn't linear in {unknown}"
    :exponent => "the exponent isn't a whole number between -{max_exponent} and {max_exponent}"
    :free_exponent => "the exponent depends on another input, which --set can fix"
    :built_up_power => "it takes another input to a power beyond {max_exponent}"
    :free_digits => "the digits depend on another input, which --set can fix"
    :either_kind => "the quotient may be negative, and an operand may or may not be a Decimal"
    :decimal_rounding(line) =>
      "the value may be a Decimal, and line {line} may set Decimal's rounding"
    :misused_infinity => "it does arithmetic on infinity"
    :misused_literal => "it uses text or None as a number"
    :tests_text => "it tests {unknown} against text, but the chosen input has to be a number"
    :recursion(name) => "{name} is defined in terms of itself"
    :bad_row(name, site, reason) => "{name} has `{site.excerpt}` on line {site.line}, and {reason}"
    :too_many_ways => {
      advice = if others.is_empty() { "" } else { ", so try fixing {others.join(", ")} with --set" }
      "the function has more than {max_ways.with_commas()} ways through it{advice}"
    }
  }
}
