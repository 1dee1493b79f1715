// The types of arguments, and how two slots agree on one.

// What a caller may pass for an argument. A character is an integer, which is its code point.
pub table ArgumentType | description: Str {
  anything             | "anything"
  number               | "a number"
  text_or_float        | "text or a float"
  text                 | "text"
  integer              | "an integer"
  float                | "a float"
}

// Returns the type of the values that both types allow, or none if there are no such values.
pub fn reconcile(a: ArgumentType, b: ArgumentType) -> ArgumentType? {
  if a == b { return a }
  match (a, b) {
    (:anything, other) | (other, :anything) => other
    (:number, :integer) | (:integer, :number) => :integer
    (:number, :float) | (:float, :number) => :float
    (:text_or_float, :text) | (:text, :text_or_float) => :text
    (:text_or_float, :float | :number) | (:float | :number, :text_or_float) => :float
    else => none
  }
}

// printf needs one exact type, so this chooses it where the slots left it open.
pub table exact(open: ArgumentType) -> ArgumentType {
  :anything or :text_or_float or :text => :text
  :number or :integer                  => :integer
  :float                               => :float
}
