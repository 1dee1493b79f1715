// The types of arguments, and how two slots agree on one.

// What a caller may pass for an argument. A character is an integer, which is its code point.
pub table ArgumentType | description: Str {
  anything             | "anything"
  number               | "a number"
  text_or_float        | "text or a float"
  text                 | "text"
  integer              | "an integer"
  float                | "a float"
}

// What a caller says that it passes. Its kind decides which slots can take it.
pub table DeclaredType | kind: ArgumentType | description: Str {
  text                 | :text              | "text"
  integer              | :integer           | "an integer"
  integer64            | :integer           | "a 64-bit integer"
  float                | :float             | "a float"
}

// The claims say what a type means by the values that it allows.
pub type Value = a_text | an_integer | a_float

pub spec fn allows(takes: ArgumentType, value: Value) -> Bool {
  match value {
    :a_text => takes is :anything | :text_or_float | :text
    :an_integer => takes is :anything | :number | :integer
    :a_float => takes is :anything | :text_or_float | :number | :float
  }
}

pub spec fn fits(narrow: ArgumentType, wide: ArgumentType) -> Bool {
  [Value.a_text, Value.an_integer, Value.a_float].all(
    value => not allows(narrow, value) or allows(wide, value)
  )
}

// Returns the type of the values that both types allow, or none if there are no such values.
pub fn reconcile(a: ArgumentType, b: ArgumentType) -> ArgumentType? {
  claim every value: Value {
    (result is some(both) and allows(both, value)) == (allows(a, value) and allows(b, value))
  }

  if a == b { return a }
  match (a, b) {
    (:anything, other) | (other, :anything) => other
    (:number, :integer) | (:integer, :number) => :integer
    (:number, :float) | (:float, :number) => :float
    (:text_or_float, :text) | (:text, :text_or_float) => :text
    (:text_or_float, :float | :number) | (:float | :number, :text_or_float) => :float
    else => none
  }
}

// printf needs one exact type, so this chooses it where the slots left it open.
pub table exact(open: ArgumentType) -> ArgumentType {
  :anything or :text_or_float or :text => :text
  :number or :integer                  => :integer
  :float                               => :float
}
