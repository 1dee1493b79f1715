// How a slot prints its value, and what that asks of the value's type.
import scan { Scanner }
import ./outline
import ./template { Style }
import ./types { ArgumentType, DeclaredType, Value }

// Each notation has its letter in printf, unless printf lacks it, and its letter in braces. Where
// rows share a letter, it's read as the first of them.
pub table Notation | in_printf: Str? | in_braces: Str | takes: ArgumentType {
  plain            | none            | ""             | :anything
  string           | "s"             | ""             | :text
  explicit_string  | "s"             | "s"            | :text
  character        | "c"             | "c"            | :integer
  decimal          | "d"             | "d"            | :integer
  integer          | "i"             | "d"            | :integer
  unsigned         | "u"             | "d"            | :integer
  binary           | none            | "b"            | :integer
  octal            | "o"             | "o"            | :integer
  hex              | "x"             | "x"            | :integer
  upper_hex        | "X"             | "X"            | :integer
  fixed            | "f"             | "f"            | :float
  upper_fixed      | "F"             | "F"            | :float
  exponent         | "e"             | "e"            | :float
  upper_exponent   | "E"             | "E"            | :float
  general          | "g"             | "g"            | :float
  upper_general    | "G"             | "G"            | :float
  percentage       | none            | "%"            | :float
  localized        | none            | "n"            | :number
}

pub table Align | symbol: Char {
  left          | '<'
  right         | '>'
  center        | '^'
  after_sign    | '='
}

// What goes before a number that isn't negative. Both styles have "+" and " ".
pub table Sign | symbol: Str {
  plus         | "+"
  space        | " "
  minus_only   | "-"
}

// What separates thousands. The first two are str.format's, and the last is printf's.
pub type Grouping = comma | underscore | by_locale

// An extent is a width or a precision. It has to fit in C's int, since printf fails on a larger one
// or ignores it, and str.format fails on a larger precision for a float.
pub type Extent = Size where it < 1 << 31

// These fields mean what they do in str.format, which can say nearly all that printf can.
pub data Format {
  notation: Notation = :plain,
  length: Text = "",  // This is C's length modifier, such as the "ll" of "%lld".
  fill: Char? = none,
  align: Align? = none,  // By default, text is on the left and numbers are on the right.
  sign: Sign? = none,
  is_alternate: Bool = false,    // This is "#", for a prefix such as "0x" or a point that stays.
  has_octal_zero: Bool = false,  // This is "%#o", whose prefix is "0" and not "0o".
  has_zero_flag: Bool = false,
  width: Extent = 0,
  grouping: Grouping? = none,
  precision: Extent? = none,  // Only printf has one for integers, where it's the fewest digits.
}

// Returns the type of the values that this format is meant for.
pub fn Format.takes(self) -> ArgumentType {
  claim every value: Value { types.allows(result, value) == @is_meant_for(value) }

  if @notation.takes is :text | :integer | :float { return @notation.takes }
  is_numeric =
    @notation.takes == :number or @has_zero_flag or @align == :after_sign or @has_number_marks()
  open_type(is_numeric, @precision is not none)
}

pub fn Format.has_number_marks(self) -> Bool {
  @sign is not none or @is_alternate or @grouping is not none
}

table open_type(is_numeric: Bool, has_precision: Bool) -> ArgumentType {
  false | false => :anything
  false | true  => :text_or_float
  true  | false => :number
  true  | true  => :float
}

// What a length modifier means. The "l" of "%lc" and "%ls" is for wide characters, and not a long.
pub type Length = wide | modifier(Text)

// Slots of one type take the same C type only if they agree on this.
pub fn Format.c_length(self) -> Length {
  if @length == "l" and @notation is :character | :string { return :wide }
  :modifier(if @length == "q" { "ll" } else { @length })
}

// C has no "%llc", so a character's slot can't take a 64-bit integer.
pub fn Format.can_take(self, takes: DeclaredType) -> Bool {
  claim result == @is_meant_for_declared(takes)

  types.reconcile(takes.kind, @takes()) is not none
    and not (takes == :integer64 and @notation == :character)
}

// Returns this format with the length modifier that makes C read the declared type. "%lc" reads a
// value of an int's size, and without its "l" could only print ASCII. "%hx" and "%hhx" read an int
// too, and then narrow it.
pub fn Format.with_length_for(self, takes: DeclaredType) -> Format {
  if takes == :integer64 { return Format { ..self, length: "ll" } }
  if takes == :integer and @length is "h" | "hh" { return self }
  Format { ..self, length: if @notation == :character and @length == "l" { "l" } else { "" } }
}

pub fn Notation.is_unsigned(self) -> Bool { self is :unsigned | :octal | :hex | :upper_hex }

const digits = ascii_set("0123456789")

// Reads a width or a precision. It's 0 if there are no digits, and none if it's too large to hold.
pub fn read_extent(edit scanner: Scanner) -> Extent? {
  spec run = outline.leading_digits(old scanner.rest)
  claim old scanner.rest == run + scanner.rest.bytes
  claim if result is some(extent) {
    extent == value_of_digits(run, 10)
  } else {
    value_of_digits(run, 10) >= 1 << 31
  }

  number = scanner.eat_while(digits)
  if number.is_empty() { 0 } else { Extent.of(try number.to_int()) }
}

// Both styles write a width and a precision alike.
pub fn Format.width_text(self) -> Text {
  if @width == 0 { "" } else { "{@width}" }
}

pub fn Format.precision_text(self) -> Text {
  if @precision is some(precision) { ".{precision}" } else { "" }
}

// A letter settles the type. Without one, a flag for numbers rules out text, and a precision rules
// out an integer.
spec fn Format.is_meant_for(self, value: Value) -> Bool {
  if @notation is not :plain | :localized { return types.allows(@notation.takes, value) }
  match value {
    :a_text => @notation == :plain
      and @sign is none
      and not @is_alternate
      and not @has_zero_flag
      and @align != :after_sign
      and @grouping is none
    :an_integer => @precision is none
    :a_float => true
  }
}

pub spec fn Format.is_meant_for_declared(self, takes: DeclaredType) -> Bool {
  match takes {
    :text => @is_meant_for(:a_text)
    :integer => @is_meant_for(:an_integer)
    :integer64 => @is_meant_for(:an_integer) and @notation != :character
    :float => @is_meant_for(:a_float)
  }
}

// The writers copy a fill and a length modifier as they are, so neither may end a placeholder.
pub spec fn Format.is_safe_to_write(self) -> Bool { @has_safe_fill() and @has_safe_length() }

// A fill is only read as one before an alignment, which an integer with a precision would lose.
pub spec fn Format.has_safe_fill(self) -> Bool {
  fill = @fill else return true
  fill is not '{' | '}'
    and @align is not none
    and (@notation.takes != :integer or @precision is none)
}

pub spec fn Format.has_safe_length(self) -> Bool {
  every byte in @length.bytes { byte is 'h' | 'l' | 'j' | 'z' | 't' | 'q' | 'L' }
}

// Whether a style has an equivalent of this format, for an argument of this exact type. Only the
// sequential style depends on the type.
pub spec fn Format.can_be_in(self, style: Style, takes: ArgumentType) -> Bool {
  match style {
    :sequential => @can_be_in_printf() and not @looks_like_prose(takes)
    :numbered_printf => @can_be_in_printf()
    :numbered | :named => @can_be_in_braces()
  }
}

// Whether str.format can print what this format does.
spec fn Format.can_be_in_braces(self) -> Bool {
  if @has_octal_zero or @grouping == :by_locale { return false }
  fewest = @precision else return true
  @notation.takes != :integer
    or (@notation is :unsigned | :octal | :hex | :upper_hex
      and not @is_alternate
      and fewest > 0
      and fewest >= @width)
}

// Whether printf can print what this format does.
pub spec fn Format.can_be_in_printf(self) -> Bool {
  can_have_sign = @notation is :plain | :decimal | :integer or @notation.takes == :float
  @notation is not :binary | :percentage | :localized
    and (can_have_sign or @sign is not some(:plus | :space))
    and not (@is_alternate and @notation == :octal)
    and @grouping is not some(:comma | :underscore)
    and (@width == 0 or @pads_like_printf())
}

// Whether printf's slot would have only the space flag before its letters, as in "% d". There an
// integer loses its "#", and an untyped float gains a precision.
pub spec fn Format.looks_like_prose(self, takes: ArgumentType) -> Bool {
  opaque
  @sign == :space
    and @width == 0
    and @precision is none
    and @grouping is none
    and (takes == :integer or not (@notation == :plain or @is_alternate or @has_octal_zero))
}

// printf puts spaces on one side, or zeros between a number's sign and its digits.
spec fn Format.pads_like_printf(self) -> Bool {
  if @fill == ' ' or (@fill is none and not @has_zero_flag) {
    return @align is not some(:center | :after_sign)
  }

  (@fill is none or @fill == '0')
    and (@align == :after_sign or (@align is none and @notation.takes != :text))
    and @notation is not :string | :character
}
