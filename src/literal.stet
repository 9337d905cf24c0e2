// The values of a script that aren't numbers.

pub type Literal =
  | text(Text)  // It's written as Python's `ascii` writes it, so equal texts are spelled alike.
  | none_value  // Python's None

pub const empty_text: Literal = :text("''")

// Whether Python takes it to be true.
pub fn Literal.is_true(self) -> Bool { self is :text(_) and self != empty_text }

pub fn Literal.python(self) -> Text {
  match self {
    :text(written) => written
    :none_value => "None"
  }
}
