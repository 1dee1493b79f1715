part of percent

// This is a number with its dollar sign, such as "2$".
spec fn is_number(label: [u8]) -> Bool {
  label.size > 1 and outline.are_digits(label[..label.size - 1]) and label[label.size - 1] == '$'
}

spec fn are_modifiers(bytes: [u8]) -> Bool {
  every byte in bytes { outline.is_modifier(byte) and byte != '$' }
}

spec fn is_specifier(bytes: [u8]) -> Bool {
  bytes.size > 0
    and are_modifiers(bytes[..bytes.size - 1])
    and outline.is_closing(bytes[bytes.size - 1], :sequential)
}

proof fn joins(label: [u8], specifier: [u8], style: Style) {
  require style.is_printf, label.size == 0 or is_number(label), is_specifier(specifier)
  claim outline.is_placeholder(['%'] + label + specifier, style)
  claim outline.split(['%'] + label + specifier, style)
    == (label[..max(label.size - 1, 0)], specifier)
}

proof fn number_keeps_length(label: [u8], specifier: [u8], length: [u8]) {
  require label.size == 0 or is_number(label), specifiers.has_length(specifier, length)
  claim specifiers.has_length(['%'] + label + specifier, length)
}

proof fn number_keeps_narrowing(label: [u8], specifier: [u8], format: Format) {
  require label.size == 0 or is_number(label), specifiers.narrows_as(specifier, :sequential, format)
  claim specifiers.narrows_as(['%'] + label + specifier, :sequential, format)
}

proof fn writes_what_it_can(format: Format, takes: ArgumentType) {
  spec explicit = made_explicit(format, takes)

  claim if format.has_safe_fill()
      and takes is :text | :integer | :float
      and types.fits(takes, format.takes()) {
    explicit.can_be_in_printf() == format.can_be_in_printf()
      and if format.can_be_in_printf() {
        explicit.looks_like_prose(explicit.notation.takes) == format.looks_like_prose(takes)
      }
  }
}

// What `read_format` consumed, piece by piece, is one specifier with those pieces' meaning.
proof fn pieces_are_a_specifier(
  before: [u8],
  pieces: Pieces,
  precision: Size?,
  length: [u8],
  letter: u8,
  after: [u8],
) {
  require pieces.padding == [], pieces.grouping == [], pieces.letters == length + [letter]
  require specifiers.are_flags(pieces.flags), outline.are_digits(pieces.width)
  require specifiers.spells_precision(pieces.precision, precision)
  require every byte in length { length_letters.has(byte) }
  require outline.is_closing(letter, :sequential)
  require before == pieces.flags + (pieces.width + (pieces.precision + (pieces.letters + after)))

  spec specifier = eaten(before, after)
  claim before == specifier + after and is_specifier(specifier)
  claim specifiers.parse(specifier) == pieces.meaning() and pieces.meaning().letter == [letter]
  claim specifiers.has_length(specifier, "h") == (length == "h")
  claim specifiers.has_length(specifier, "hh") == (length == "hh")

  specifiers.parses_pieces(pieces)
}
