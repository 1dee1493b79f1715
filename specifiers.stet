// Says what width, precision and letter a placeholder has. Like outline.stet, it's only for claims,
// and shares no code with the readers and writers.
part proofs/specifiers

import ./formats { Format }
import ./outline
import ./template { Style }
import ./types { ArgumentType, DeclaredType }

// The width is 0 if there isn't one, and the letter is empty.
pub spec data Specifier { width: Int, precision: Int?, letter: List<u8> }

pub spec fn of(placeholder: [u8], style: Style) -> Specifier {
  opaque
  parse(outline.split(placeholder, style).1)
}

pub spec fn parse(specifier: [u8]) -> Specifier {
  opaque

  // A fill can be any character, even a digit or a point, so this starts after the alignment.
  start = (specifier.find_last_where(is_alignment) else -1) + 1
  rest = specifier[specifier.skip(start, ascii_set("-+ #0'"))..]
  Specifier {
    width: leading_number(rest),
    precision: if rest.find('.') is some(at) { some(leading_number(rest[at + 1..])) } else { none },
    letter: if rest.size > 0 and is_letter(rest[rest.size - 1]) {
      rest[rest.size - 1..]
    } else {
      []
    },
  }
}

spec fn leading_number(text: [u8]) -> Int { value_of_digits(outline.leading_digits(text), 10) }

pub spec fn is_alignment(byte: u8) -> Bool { byte is '<' | '>' | '^' | '=' }

pub spec fn is_letter(byte: u8) -> Bool { byte is 'a'..='z' | 'A'..='Z' | '%' }

// Whether a printf placeholder has this length modifier just before its letter, and no other.
pub spec fn has_length(placeholder: [u8], length: [u8]) -> Bool {
  opaque
  start = placeholder.size - 1 - length.size
  start >= 0
    and placeholder[start..placeholder.size - 1] == length
    and every byte in placeholder[..start] { not is_letter(byte) or byte == '%' }
}

// The length modifier that narrows a placeholder's int to a short or a char, if it has one.
pub spec fn narrowing(placeholder: [u8], style: Style) -> [u8] {
  if not style.is_printf { return "" }
  if has_length(placeholder, "h") { "h" } else if has_length(placeholder, "hh") { "hh" } else { "" }
}

pub spec fn narrows_as(placeholder: [u8], style: Style, format: Format) -> Bool {
  narrowing(placeholder, style)
    == if format.length is "h" | "hh" { format.length.bytes } else { [] }
}

// Whether a format has this width, precision and letter.
pub spec fn Specifier.is_of(self, format: Format, style: Style) -> Bool {
  @width == format.width
    and (if format.precision is some(digits) {
      @precision is some(count) and count == digits
    } else {
      @precision is none
    })
    and if style.is_printf {
      format.notation.in_printf is some(letter) and @letter == letter.bytes
    } else {
      @letter == format.notation.in_braces.bytes
    }
}

pub spec fn is_read_as(placeholder: [u8], style: Style, format: Format) -> Bool {
  opaque
  of(placeholder, style).is_of(format, style) and is_native(format, style)
}

// There's no "%hc", a letter that rows of Notation share is read as the first, and braces give an
// integer no precision.
pub spec fn is_native(format: Format, style: Style) -> Bool {
  if format.notation == :character and format.length is "h" | "hh" { return false }
  if style.is_printf { return format.notation != :explicit_string }
  format.notation is not :string | :integer | :unsigned
    and (format.notation.takes != :integer or format.precision is none)
}

// Whether a placeholder is what a style has for this format, when its argument has this type.
pub spec fn is_written_as(
  format: Format,
  takes: ArgumentType,
  style: Style,
  placeholder: [u8],
) -> Bool {
  opaque
  if style.is_printf and not has_length(placeholder, format.length) { return false }
  written = of(placeholder, style)
  if style.is_printf and format.notation == :plain {
    written.width == format.width
      and written.letter == letter_for(takes)
      and if format.precision is some(digits) {
        written.precision is some(count) and count == digits
      } else {
        written.precision == if takes == :float { some(15) } else { none }
      }
  } else if not style.is_printf
      and format.notation.takes == :integer
      and format.precision is some(digits) {
    format.notation is :unsigned | :octal | :hex | :upper_hex
      and digits >= format.width
      and written.width == digits
      and written.precision is none
      and written.letter == format.notation.in_braces.bytes
  } else {
    written.is_of(format, style)
  }
}

spec fn letter_for(takes: ArgumentType) -> [u8] {
  if takes == :integer { "d" } else if takes == :float { "g" } else { "s" }
}

// Whether a placeholder has the width, precision and notation of the one that it was converted
// from.
pub spec fn is_carried_over(
  source: [u8],
  from: Style,
  placeholder: [u8],
  to: Style,
  takes: ArgumentType,
) -> Bool {
  opaque
  before = of(source, from)
  after = of(placeholder, to)
  if from.is_printf == to.is_printf {
    after == before
  } else if to.is_printf {
    // printf has no untyped slot, so "{0}" gets the letter for its type, and a float keeps 15
    // digits.
    is_untyped = before.letter.size == 0
    after.width == before.width
      and after.letter == (if is_untyped { letter_for(takes) } else { before.letter })
      and after.precision
        == if is_untyped and takes == :float {
          some(before.precision else 15)
        } else {
          before.precision
        }
  } else {
    // Braces have no fewest digits for an integer, so "%.2x" becomes "{0:02x}".
    is_padded = is_one_of(before.letter, "uoxX") and before.precision is not none
    after.letter == letter_in_braces(before.letter)
      and if is_padded {
        before.precision == after.width and after.width >= before.width and after.precision is none
      } else {
        after.width == before.width and after.precision == before.precision
      }
  }
}

spec fn letter_in_braces(letter: [u8]) -> [u8] {
  if letter == "s" { [] } else if is_one_of(letter, "iu") { "d" } else { letter }
}

// Whether a placeholder's letter can print every value of a type.
pub spec fn can_print(placeholder: [u8], style: Style, takes: ArgumentType) -> Bool {
  opaque
  letter = of(placeholder, style).letter
  if letter.size == 0 { return not style.is_printf }
  match takes {
    :text => letter == "s"
    :integer => is_one_of(letter, "cdiuboxXn")
    :float => is_one_of(letter, "fFeEgG%n")
    :number => letter == "n"
    :anything | :text_or_float => false
  }
}

// Whether a printf placeholder reads the C type that callers pass for a declared type. C passes a
// short or a char as an int, so that's what "h" and "hh" read.
pub spec fn reads_c_type_of(placeholder: [u8], takes: DeclaredType) -> Bool {
  letter = of(placeholder, :sequential).letter
  if takes == :integer64 { return has_length(placeholder, "ll") and letter != "c" }
  if narrowing(placeholder, :sequential) != "" { return takes == :integer and letter != "c" }
  has_length(placeholder, "") or (has_length(placeholder, "l") and letter == "c")
}

spec fn is_one_of(letter: [u8], letters: [u8]) -> Bool {
  letter.size == 1 and letters.has(letter[0])
}
