// How a slot prints its value, and what that asks of the value's type.
import ./types { ArgumentType }

// Each notation has its letter in printf, unless printf lacks it, and its letter in braces. Where
// rows share a letter, it's read as the first of them.
pub table Notation | in_printf: Str? | in_braces: Str | takes: ArgumentType {
  plain            | none            | ""             | :anything
  string           | "s"             | ""             | :text
  explicit_string  | "s"             | "s"            | :text
  character        | "c"             | "c"            | :integer
  decimal          | "d"             | "d"            | :integer
  integer          | "i"             | "d"            | :integer
  unsigned         | "u"             | "d"            | :integer
  binary           | none            | "b"            | :integer
  octal            | "o"             | "o"            | :integer
  hex              | "x"             | "x"            | :integer
  upper_hex        | "X"             | "X"            | :integer
  fixed            | "f"             | "f"            | :float
  upper_fixed      | "F"             | "F"            | :float
  exponent         | "e"             | "e"            | :float
  upper_exponent   | "E"             | "E"            | :float
  general          | "g"             | "g"            | :float
  upper_general    | "G"             | "G"            | :float
  percentage       | none            | "%"            | :float
  localized        | none            | "n"            | :number
}

pub data Format {
  notation: Notation = :plain,
  length: Text = "",  // This is C's length modifier, such as the "ll" of "%lld".
}

// Returns the widest type whose values can all be printed in this format.
pub fn Format.takes(self) -> ArgumentType { @notation.takes }
