// Says what width, precision and letter a placeholder has. Like outline.stet, it's only for claims,
// and shares no code with the readers and writers.
part proofs/specifiers

import ./formats { Format }
import ./outline
import ./template { Style }

// The width is 0 if there isn't one, and the letter is empty.
pub spec data Specifier { width: Int, precision: Int?, letter: List<u8> }

pub spec fn of(placeholder: [u8], style: Style) -> Specifier {
  opaque
  parse(outline.split(placeholder, style).1)
}

pub spec fn parse(specifier: [u8]) -> Specifier {
  opaque

  // A fill can be any character, even a digit or a point, so this starts after the alignment.
  start = (specifier.find_last_where(is_alignment) else -1) + 1
  rest = specifier[specifier.skip(start, ascii_set("-+ #0'"))..]
  Specifier {
    width: leading_number(rest),
    precision: if rest.find('.') is some(at) { some(leading_number(rest[at + 1..])) } else { none },
    letter: if rest.size > 0 and is_letter(rest[rest.size - 1]) {
      rest[rest.size - 1..]
    } else {
      []
    },
  }
}

spec fn leading_number(text: [u8]) -> Int { value_of_digits(outline.leading_digits(text), 10) }

pub spec fn is_alignment(byte: u8) -> Bool { byte is '<' | '>' | '^' | '=' }

pub spec fn is_letter(byte: u8) -> Bool { byte is 'a'..='z' | 'A'..='Z' | '%' }

// Whether a format has this width, precision and letter.
pub spec fn Specifier.is_of(self, format: Format, style: Style) -> Bool {
  @width == format.width
    and (if format.precision is some(digits) {
      @precision is some(count) and count == digits
    } else {
      @precision is none
    })
    and if style.is_printf {
      format.notation.in_printf is some(letter) and @letter == letter.bytes
    } else {
      @letter == format.notation.in_braces.bytes
    }
}

pub spec fn is_read_as(placeholder: [u8], style: Style, format: Format) -> Bool {
  opaque
  of(placeholder, style).is_of(format, style) and is_native(format, style)
}

// A letter that rows of Notation share is read as the first, and braces give an integer no
// precision.
pub spec fn is_native(format: Format, style: Style) -> Bool {
  if style.is_printf { return format.notation != :explicit_string }
  format.notation is not :string | :integer | :unsigned
    and (format.notation.takes != :integer or format.precision is none)
}
