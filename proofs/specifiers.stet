part of specifiers

// A specifier in the pieces that a reader consumes, or a writer joins.
pub spec data Pieces {
  padding: List<u8>,  // This is a fill and an alignment, which only braces have.
  flags: List<u8>,
  width: List<u8>,
  grouping: List<u8>,
  precision: List<u8>,  // This includes its point.
  letters: List<u8>,    // This is any length modifier, and the letter.
}

pub spec fn Pieces.joined(self) -> [u8] {
  @padding + @flags + @width + @grouping + @precision + @letters
}

pub spec fn are_flags(bytes: [u8]) -> Bool {
  every byte in bytes { byte is '-' | '+' | ' ' | '#' | '0' | '\'' }
}

pub spec fn Pieces.are_sound(self) -> Bool {
  (@padding.size == 0 or is_alignment(@padding[@padding.size - 1]))
    and are_flags(@flags)
    and outline.are_digits(@width)
    and (every byte in @grouping { byte is ',' | '_' })
    and (@precision.size == 0 or (@precision[0] == '.' and outline.are_digits(@precision[1..])))
    and every byte in @letters { is_letter(byte) }
}

pub spec fn Pieces.meaning(self) -> Specifier {
  Specifier {
    width: value_of_digits(@width, 10),
    precision: if @precision.size == 0 { none } else { some(value_of_digits(@precision[1..], 10)) },
    letter: @letters[max(@letters.size - 1, 0)..],
  }
}

pub proof fn parses_pieces(pieces: Pieces) {
  require pieces.are_sound()
  claim parse(pieces.joined()) == pieces.meaning()
  decreases pieces.width.size

  if pieces.width.size > 0 and pieces.width[0] == '0' {
    // A leading zero is skipped as a flag, which doesn't change the width.
    shifted = Pieces { ..pieces, flags: pieces.flags + ['0'], width: pieces.width[1..] }
    parses_pieces(shifted)
    leading_zero_is_nothing(shifted.width)
    return
  }

  whole = pieces.joined()
  tail = pieces.grouping + pieces.precision + pieces.letters
  rest = pieces.width + tail
  start = pieces.padding.size
  prove whole.skip(start, ascii_set("-+ #0'")) == start + pieces.flags.size
  prove whole[start + pieces.flags.size..] == rest
  digits_lead(pieces.width, tail)
  if pieces.precision.size > 0 {
    at = pieces.width.size + pieces.grouping.size
    prove rest.find('.') == at
    digits_lead(pieces.precision[1..], pieces.letters)
  } else {
    prove rest.find('.') is none
  }
}

proof fn leading_zero_is_nothing(digits: [u8]) {
  claim value_of_digits(['0'] + digits, 10) == value_of_digits(digits, 10)
  decreases digits.size

  if digits.size > 0 { leading_zero_is_nothing(digits[..digits.size - 1]) }
}

pub proof fn digits_lead(digits: [u8], rest: [u8]) {
  require outline.are_digits(digits), rest.size == 0 or rest[0] is not '0'..='9'
  claim outline.leading_digits(digits + rest) == digits
}

// What a scanner consumed, given what it had left before and after.
pub spec fn eaten(before: [u8], after: [u8]) -> [u8] { before[..max(before.size - after.size, 0)] }

pub spec fn spells_precision(bytes: [u8], precision: Size?) -> Bool {
  digits = precision else return bytes.size == 0
  bytes.size > 0
    and bytes[0] == '.'
    and outline.are_digits(bytes[1..])
    and value_of_digits(bytes[1..], 10) == digits
}

pub proof fn carries_over(
  source: [u8],
  from: Style,
  format: Format,
  placeholder: [u8],
  to: Style,
  takes: ArgumentType,
) {
  require is_read_as(source, from, format), is_written_as(format, takes, to, placeholder)
  require types.fits(takes, format.takes()), not to.is_printf or takes is :text | :integer | :float
  claim is_carried_over(source, from, placeholder, to, takes) by { cases format.notation }
  claim can_print(source, from, takes) by { cases format.notation }
  claim can_print(placeholder, to, takes) by { cases format.notation }
}

// These are the width and the precision as a writer spells them.
pub proof fn spells_extents(format: Format) {
  claim outline.are_digits(format.width_text())
    and value_of_digits(format.width_text(), 10) == format.width
  claim spells_precision(format.precision_text(), format.precision)
}
