// Reads and writes the templates of C's printf, such as "%s" and "%1$s".
part proofs/percent

import scan { Scanner }
import ./formats { Align, Extent, Format, Notation }
import ./outline
import ./refusal { Feature, Refusal }
import ./simple
import ./specifiers { Pieces, eaten }
import ./template { Slot, Style, Template }
import ./types { ArgumentType }

const flag_symbols = ascii_set("-+ #0'")
const length_letters = ascii_set("hljztqL")

// "{0}" prints all of a float's digits, and a plain "%g" only 6. A float holds 15 exactly.
const float_digits = 15

// Both printf styles are read alike, since "%2$s" is how a translator reorders "%s %s".
pub fn read(text: Str, style: Style) -> Template fails Refusal {
  proved require style.is_printf
  claim if succeeds {
    outline.is_read_as(text, style, result) and result.is_safe_to_write()
  }

  claim if succeeds { outline.narrows_as(text, style, result) }
  claim if simple.is_text(text, style) { succeeds }

  var scanner = scan.new(text), slots = List<Slot>(), literal = "", is_first_bare = false
  spec var found = outline.empty()
  while not scanner.is_at_end() {
    decreases scanner.remaining()
    invariant outline.of(text, style) == outline.continued(found, scanner.rest, style)
    invariant found.ending == literal and outline.are_read_as(found.placeholders, style, slots)
    invariant if slots.size > 0 {
      is_first_bare == simple.is_bare(found.placeholders[0].text, style)
    }

    invariant every at, slot in slots {
      specifiers.narrows_as(found.placeholders[at].text, style, slot.format)
    }

    plain = scanner.eat_until('%')
    literal.add(plain)
    proof outline.passes_plain(found, plain, scanner.rest, style)
    spec found = found.with_literal(plain)
    spec start = scanner.rest
    spec next = simple.next_placeholder(start, style)
    proof simple.next_is_simple(text, found, start, style)
    offset = scanner.offset()
    if scanner.eat("%%") {
      literal.push('%')
      spec found = found.with_literal(['%'])
    } else if scanner.eat("%") {
      spec from_label = scanner.rest
      prove if simple.is_text(text, style) {
        simple.are_printf_parts(from_label, simple.is_bare(next, style))
      } by {
        simple.printf_parts_come_next(start, next, style)
      }

      is_prose = begins_like_prose(scanner.rest)
      index = read_index(edit scanner)
      spec from_specifier = scanner.rest

      // Prose is read as a format too, so that its refusal can quote all that printf would take,
      // such as the "% d" of "50% discount".
      format = read_format(edit scanner) else fail bad_placeholder(scanner, offset)
      if is_prose { fail bad_placeholder(scanner, offset) }

      // Either all of a text's placeholders are bare, as "%s" is, or none of them is.
      is_bare = index is none
      if slots.is_empty() { is_first_bare = is_bare }
      if is_bare != is_first_bare { fail Refusal { reason: :mixed_numbering, offset } }

      key = index else slots.size
      spec label = eaten(from_label, from_specifier)
      spec specifier = eaten(from_specifier, scanner.rest)
      spec placeholder = ['%'] + label + specifier
      prove start == placeholder + scanner.rest.bytes
      proof joins(label, specifier, style)
      prove outline.is_slot(placeholder, slots.size, style, :index(key))
      prove specifiers.is_read_as(placeholder, style, format)
      proof number_keeps_narrowing(label, specifier, format)
      proof outline.passes_placeholder(found, placeholder, scanner.rest, style)
      spec found = found.with_placeholder(placeholder)
      slots.push(Slot { before: replace(edit literal, ""), offset, key: :index(key), format })
    }
  }

  Template { locale: none, slots, ending: literal }
}

// Quotes what has been read since the percent sign at `offset`.
fn bad_placeholder(scanner: Scanner, offset: Size) -> Refusal {
  Refusal { reason: :bad_placeholder(scanner.text_since(offset)), offset }
}

// Whether what follows a percent sign is spaces and then a letter. printf would find "% d" in
// "50% discount", and print a number in its place.
fn begins_like_prose(rest: Str) -> Bool {
  rest.starts_with(" ") and rest.get(rest.skip(0, " ")) is some(byte) and byte.is_letter()
}

// Reads a number such as "2$", which counts from 1. If there isn't one, nothing is consumed.
fn read_index(edit scanner: Scanner) -> Size? {
  spec label = outline.leading_digits(old scanner.rest)
  claim if result is some(index) {
    old scanner.rest == label + ['$'] + scanner.rest.bytes
      and value_of_digits(label, 10) == index + 1
  } else {
    scanner.rest == old scanner.rest
  }

  claim if 0 < value_of_digits(label, 10) < 1 << 31
      and simple.after_digits(old scanner.rest).starts_with("$") {
    result is not none
  }

  // The number has to fit in C's int, just as an extent does.
  var ahead = scanner
  index = try Size.of((try formats.read_extent(edit ahead)) - 1)
  if not ahead.eat("$") { return none }
  scanner = ahead
  index
}

// Reads "[flags][width][.precision][length]letter".
fn read_format(edit scanner: Scanner) -> Format? {
  claim if result is some(format) { format.is_safe_to_write() }
  claim if result is not none {
    old scanner.rest == eaten(old scanner.rest, scanner.rest) + scanner.rest.bytes
      and is_specifier(eaten(old scanner.rest, scanner.rest))
  }

  claim if result is some(format) {
    specifiers.parse(eaten(old scanner.rest, scanner.rest)).is_of(format, :sequential)
      and specifiers.is_native(format, :sequential)
      and specifiers.narrows_as(eaten(old scanner.rest, scanner.rest), :sequential, format)
  }

  spec is_simple = simple.begins_with_specifier(old scanner.rest)
  claim if is_simple { result is not none }

  flags = scanner.eat_while(flag_symbols)
  prove if is_simple { flags.size == 0 and scanner.rest == old scanner.rest }
  spec from_width = scanner.rest
  width = try formats.read_extent(edit scanner)
  spec from_precision = scanner.rest
  precision: Extent? = if scanner.eat(".") { try formats.read_extent(edit scanner) } else { none }
  spec from_length = scanner.rest
  length = scanner.eat_while(length_letters)
  prove if is_simple {
    from_length == simple.after_extents(old scanner.rest)
      and (precision is not none) == simple.has_precision(old scanner.rest)
  }

  prove if is_simple { length.size == 0 and scanner.rest == from_length }
  letter = "{try scanner.next()}"
  prove if is_simple { letter == from_length.bytes[..1] }
  notation = try Notation.all.first_where(notation => notation.in_printf == letter)
  spec pieces = Pieces {
    padding: [],
    flags,
    width: outline.leading_digits(from_width),
    grouping: [],
    precision: eaten(from_precision, from_length),
    letters: length.bytes + letter.bytes,
  }

  prove from_precision == pieces.precision + from_length.bytes
  prove letter.size == 1 and from_length == pieces.letters + scanner.rest.bytes
  proof pieces_are_a_specifier(old scanner.rest, pieces, precision, length, letter[0], scanner.rest)
  if not allows_length(notation, length)
      or not flags.bytes.all(flag => allows_flag(notation, flag)) {
    return none
  }

  if notation == :character and precision is not none { return none }

  // printf puts text on the right, where str.format puts it on the left.
  align: Align? = if width == 0 {
    none
  } else if flags.has('-') {
    :left
  } else if notation == :string {
    :right
  } else {
    none
  }

  ignores_zero_flag = flags.has('-') or (notation.takes == :integer and precision is not none)
  Format {
    notation,
    length: if notation.takes == :float and length == "l" { "" } else { length },  // "%lf" is "%f".
    align,
    sign: if flags.has('+') { :plus } else if flags.has(' ') { :space } else { none },
    is_alternate: flags.has('#') and notation != :octal,
    has_octal_zero: flags.has('#') and notation == :octal,
    has_zero_flag: flags.has('0') and not ignores_zero_flag,
    width,
    grouping: if flags.has('\'') { :by_locale } else { none },
    precision,
  }
}

// C ignores the other combinations or doesn't define them. Most are really a percent sign that
// wasn't doubled, as in "50% off", and would give the message an argument that nobody passes.
fn allows_flag(notation: Notation, flag: u8) -> Bool {
  is_float = notation.takes == :float
  match flag {
    '+' | ' ' => is_float or notation is :decimal | :integer
    '#' => is_float or notation is :octal | :hex | :upper_hex
    '0' => notation is not :string | :character
    '\'' => notation is :decimal | :integer | :unsigned | :fixed | :upper_fixed | :general
      | :upper_general
    else => true
  }
}

fn allows_length(notation: Notation, length: Str) -> Bool {
  if length is "" | "l" { return true }
  if notation.takes == :float { return length == "L" }
  notation.takes == :integer
    and notation != :character
    and length is "hh" | "h" | "ll" | "j" | "z" | "t" | "q"
}

// `takes` has the exact type of each argument. It's a list of its own, since reading the types from
// whole arguments misses the cache in a large group.
pub fn write(template: Template, style: Style, takes: [ArgumentType]) -> Text fails Refusal {
  proved require style.is_printf and template.is_safe_to_write()
  claim if succeeds { outline.is_written_as(template, takes, style, result) }
  claim if template.has_exact_types(takes) {
    succeeds == template.can_be_in(style, key => outline.type_of(key, takes))
  }

  var text = ""
  spec var written = outline.empty()
  for at, slot in template.slots {
    invariant outline.of(text, style) == written and written.ending == []
    invariant outline.are_written_as(template.slots[..at], takes, style, written.placeholders)
    invariant if template.has_exact_types(takes) {
      every done in template.slots[..at] {
        done.format.can_be_in(style, outline.type_of(done.key, takes))
      }
    }

    :index(index) = slot.key else panic("a printf style has no names")
    number = if style == :sequential { "" } else { "{index + 1}$" }
    exact = takes.get(index) else panic("every slot's argument is listed")

    // Giving an untyped slot its letter doesn't change whether printf can say it.
    proof writes_what_it_can(slot.format, exact)
    specifier = write_format(made_explicit(slot.format, exact)) catch missing {
      fail template.refusal(at, :no_equivalent(missing))
    }

    // We couldn't read this back, since no number stands between "%" and the space.
    if style == :sequential and begins_like_prose(specifier) {
      fail template.refusal(at, :no_equivalent(:sign))
    }

    spec placeholder = ['%'] + number.bytes + specifier.bytes
    prove number.bytes[..max(number.size - 1, 0)] == outline.label_for(slot.key, style)
    proof joins(number, specifier, style)
    prove specifiers.of(placeholder, style) == specifiers.parse(specifier)
    proof number_keeps_length(number, specifier, slot.format.length)
    prove specifiers.is_written_as(slot.format, exact, style, placeholder)
    proof outline.adds_slot(text, written, slot.before, placeholder, style)
    spec written = written.with_literal(slot.before).with_placeholder(placeholder)
    text.add("{escape(slot.before)}%{number}{specifier}")
  }

  proof outline.adds_ending(text, written, template.ending, style)
  text + escape(template.ending)
}

// printf has no "{0}", so this gives such a slot the notation that's closest for its type.
fn made_explicit(format: Format, takes: ArgumentType) -> Format {
  if format.notation != :plain { return format }
  match takes {
    :integer => Format { ..format, notation: :decimal }
    :float if format.precision is not none => Format { ..format, notation: :general }
    // Here "#" would pad the value with zeros to all 15 digits, which it doesn't in "{0:#9}".
    :float => Format { ..format, notation: :general, precision: float_digits, is_alternate: false }
    else => Format { ..format, notation: :string }
  }
}

fn write_format(format: Format) -> Text fails Feature {
  claim if format.notation != :plain and (format.fill is none or format.align is not none) {
    succeeds == format.can_be_in_printf()
  }

  claim if succeeds and format.has_safe_length() {
    is_specifier(result) and specifiers.parse(result).is_of(format, :sequential)
  }

  claim if succeeds { specifiers.has_length(result, format.length) }
  claim if succeeds and format.has_safe_length() {
    begins_like_prose(result) == format.looks_like_prose(format.notation.takes)
  }

  letter = format.notation.in_printf else fail Feature.notation
  var flags = ""
  if format.sign is some(sign) and sign != :minus_only {
    if not allows_flag(format.notation, '+') { fail Feature.sign }
    flags.add(sign.symbol)
  }

  if format.is_alternate and format.notation == :octal { fail Feature.prefix }

  // "#" does nothing in "{0:#d}".
  if (format.is_alternate or format.has_octal_zero) and allows_flag(format.notation, '#') {
    flags.push('#')
  }

  if format.grouping is some(grouping) {
    if grouping != :by_locale { fail Feature.grouping }
    flags.push('\'')
  }

  flags.add(padding_flag(format))
  spec pieces = Pieces {
    padding: [],
    flags,
    width: format.width_text(),
    grouping: [],
    precision: format.precision_text(),
    letters: format.length.bytes + letter.bytes,
  }

  proof specifiers.spells_extents(format)

  // Nothing that was added above can be taken for a width or a letter.
  prove specifiers.are_flags(flags)
  prove if format.has_safe_length() { specifiers.parse(pieces.joined()) == pieces.meaning() } by {
    specifiers.parses_pieces(pieces)
  }

  prove pieces.meaning().is_of(format, :sequential)
  "{flags}{format.width_text()}{format.precision_text()}{format.length}{letter}"
}

fn padding_flag(format: Format) -> Str fails Feature {
  if format.width == 0 { return "" }
  fill = format.fill else if format.has_zero_flag { '0' } else { ' ' }
  match (fill, format.align else default_align(format)) {
    (' ', :left) => "-"
    (' ', :right) => ""
    ('0', :after_sign) if allows_flag(format.notation, '0') => "0"
    else => fail Feature.padding
  }
}

fn default_align(format: Format) -> Align {
  if format.notation.takes == :text { return :left }
  if format.has_zero_flag { :after_sign } else { :right }
}

fn escape(literal: Str) -> Text {
  claim result == outline.escaped(literal, :sequential)
    and result == outline.escaped(literal, :numbered_printf)

  proof outline.replacing_doubles(literal, '%')
  literal.replace("%", "%%")
}
