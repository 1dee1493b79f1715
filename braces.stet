// Reads and writes the templates of Python's str.format, such as "{0}" and "{name}".
part proofs/braces

import scan { Scanner }
import ./formats { Align, Format, Notation, Sign }
import ./names
import ./outline
import ./refusal { Feature, Refusal }
import ./simple
import ./specifiers { Pieces, eaten }
import ./template { Key, Slot, Style, Template }

const brace = ascii_set("\{}")
const pattern_symbols = ascii_set("0#.,%")

pub fn read(text: Str, style: Style) -> Template fails Refusal {
  proved require not style.is_printf
  claim if succeeds {
    outline.is_read_as(text, style, result) and result.is_safe_to_write()
  }

  claim if succeeds { outline.narrows_as(text, style, result) }
  claim if simple.is_text(text, style) { succeeds }

  var scanner = scan.new(text), slots = List<Slot>(), literal = "", is_first_bare = false
  spec var found = outline.empty()
  while not scanner.is_at_end() {
    decreases scanner.remaining()
    invariant outline.of(text, style) == outline.continued(found, scanner.rest, style)
    invariant found.ending == literal and outline.are_read_as(found.placeholders, style, slots)
    invariant if slots.size > 0 {
      is_first_bare == simple.is_bare(found.placeholders[0].text, style)
    }

    invariant every slot in slots {
      slot.format.is_safe_to_write() and slot.key.is_safe_to_write() and slot.format.length == ""
    }

    spec ahead = scanner.rest
    plain = scanner.eat_until_one_of(brace)
    literal.add(plain)
    prove ahead == plain.bytes + scanner.rest.bytes
    proof outline.passes_plain(found, plain, scanner.rest, style)
    spec found = found.with_literal(plain)
    spec start = scanner.rest
    spec next = simple.next_placeholder(start, style)
    proof simple.next_is_simple(text, found, start, style)
    offset = scanner.offset()
    if scanner.eat("\{\{") {
      literal.push('{')
      prove start == ['{', '{'] + scanner.rest.bytes
      proof outline.passes_doubled(found, '{', scanner.rest, style)
      spec found = found.with_literal(['{'])
    } else if scanner.eat("}}") {
      literal.push('}')
      prove start == ['}', '}'] + scanner.rest.bytes
      proof outline.passes_doubled(found, '}', scanner.rest, style)
      spec found = found.with_literal(['}'])
    } else if scanner.eat("\{") {
      inside = scanner.eat_until('}')
      (label, specifier) = inside.cut(':')
      prove if simple.is_text(text, style) {
        next == ['{'] + inside.bytes + ['}']
          and scanner.rest.starts_with("}")
          and next[1..next.size - 1] == inside
      } by {
        prove inside.size == next.size - 2
      }

      prove if simple.is_text(text, style) {
        outline.split(next, style) == (label.bytes, (specifier else "").bytes)
      }

      if not scanner.eat("}") { fail Refusal { reason: :stray_brace, offset } }
      (some(key), some(format)) = (
        read_key(label, style, slots.size),
        read_format(specifier else ""),
      ) else fail Refusal { reason: :bad_placeholder(scanner.text_since(offset)), offset }

      // Either all of a text's placeholders are bare, as "{}" is, or none of them is.
      is_bare = label.is_empty()
      if slots.is_empty() { is_first_bare = is_bare }
      if is_bare != is_first_bare { fail Refusal { reason: :mixed_numbering, offset } }

      spec placeholder = ['{'] + inside.bytes + ['}']
      prove start == placeholder + scanner.rest.bytes
      prove outline.is_placeholder(placeholder, style)
      prove placeholder[1..placeholder.size - 1] == inside
      prove outline.is_slot(placeholder, slots.size, style, key)
      prove specifiers.is_read_as(placeholder, style, format)
      proof outline.passes_placeholder(found, placeholder, scanner.rest, style)
      spec found = found.with_placeholder(placeholder)
      slots.push(Slot { before: replace(edit literal, ""), offset, key, format })
    } else if scanner.eat("}") {
      fail Refusal { reason: :stray_brace, offset }
    }
  }

  Template { locale: none, slots, ending: literal }
}

// In the numbered style, "{}" takes the next argument.
fn read_key(label: Str, style: Style, next: Size) -> Key? {
  proved require not style.is_printf
  claim if result is some(key) {
    outline.refers_to(label, next, style, key) and not label.has('{') and key.is_safe_to_write()
  }

  claim if simple.is_label(label, style) { result is not none }

  if style == :named {
    return if names.is_name(label) { :name(label) } else { none }
  }

  if label.is_empty() { return :index(next) }
  :index(try Size.of(try label.parse_digits(10)))
}

// Reads "[[fill]align][sign][#][0][width][grouping][.precision][letter]".
fn read_format(specifier: Str) -> Format? {
  claim if result is some(format) and not specifier.has('}') { format.is_safe_to_write() }
  claim if result is some(format) { not specifier.has('{') and format.length == "" }
  claim if result is some(format) {
    specifiers.parse(specifier).is_of(format, :named) and specifiers.is_native(format, :named)
  }

  spec is_simple = simple.has_plain_extents(specifier)
    and simple.is_letter(simple.after_extents(specifier), simple.has_precision(specifier), :named)
  claim if is_simple { result is not none }

  proof has_no_flags(specifier)

  // A brace would begin a nested placeholder, which takes its width from another argument.
  if specifier.has('{') { return none }
  if is_number_pattern(specifier) { return none }

  var scanner = scan.new(specifier), format = Format {}
  if specifier.chars.get(1) is some(second) and align_of(second) is not none {
    format.fill = scanner.next()
    proof second_char_is_next(specifier, scanner.rest)
    prove scanner.peek() == second
  }

  spec from_align = scanner.rest
  prove specifier == eaten(specifier, from_align) + from_align.bytes
  format.align = read_align(edit scanner)
  spec from_flags = scanner.rest
  spec padding = eaten(specifier, from_flags)
  prove specifier == padding + from_flags.bytes
  prove padding.size == 0 or specifiers.is_alignment(padding[padding.size - 1])
  format.sign = read_sign(edit scanner)
  format.is_alternate = scanner.eat("#")
  format.has_zero_flag = scanner.eat("0")
  spec from_width = scanner.rest
  spec flags = eaten(from_flags, from_width)
  prove from_flags == flags + from_width.bytes and specifiers.are_flags(flags)
  prove if is_simple { from_width == specifier and format == Format {} }
  format.width = try formats.read_extent(edit scanner)
  spec from_grouping = scanner.rest
  if scanner.eat(",") {
    format.grouping = :comma
  } else if scanner.eat("_") {
    format.grouping = :underscore
  }

  spec from_precision = scanner.rest
  spec grouping = eaten(from_grouping, from_precision)
  prove from_grouping == grouping + from_precision.bytes
    and every byte in grouping { byte is ',' | '_' }
  if scanner.eat(".") {
    if scanner.peek() is not some('0'..='9') { return none }
    format.precision = try formats.read_extent(edit scanner)
  }

  spec precision = eaten(from_precision, scanner.rest)
  prove from_precision == precision + scanner.rest.bytes
  prove specifiers.spells_precision(precision, format.precision)
  prove if is_simple {
    scanner.rest == simple.after_extents(specifier)
      and grouping.size == 0
      and (format.precision is not none) == simple.has_precision(specifier)
  }

  format.notation = try Notation.all.first_where(notation => notation.in_braces == scanner.rest)
  spec pieces = Pieces {
    padding,
    flags,
    width: outline.leading_digits(from_width),
    grouping,
    precision,
    letters: scanner.rest,
  }

  prove pieces.joined() == specifier
  prove pieces.are_sound()
  proof specifiers.parses_pieces(pieces)
  prove pieces.meaning().is_of(format, :named)
  if is_valid(format) { format } else { none }
}

// Other platforms write a price as "0.00". str.format would take that too, and print 12.5 as 1e+01.
fn is_number_pattern(specifier: Str) -> Bool {
  specifier.get(0) is some('0' | '#') and specifier.bytes.all(byte => pattern_symbols.has(byte))
}

fn align_of(symbol: Char) -> Align? { Align.all.first_where(align => align.symbol == symbol) }

fn read_align(edit scanner: Scanner) -> Align? {
  claim (result is not none) == ((old scanner).peek() is some('<' | '>' | '^' | '='))
  claim if result is not none {
    (old scanner.rest).size > 0
      and specifiers.is_alignment((old scanner.rest)[0])
      and scanner.rest == (old scanner.rest).bytes[1..]
  } else {
    scanner.rest == old scanner.rest
  }

  align = try align_of(try scanner.peek())
  _ = scanner.next()
  align
}

fn read_sign(edit scanner: Scanner) -> Sign? {
  claim if result is some(sign) {
    old scanner.rest == sign.symbol.bytes + scanner.rest.bytes
  } else {
    scanner.rest == old scanner.rest
  }

  for sign in Sign.all {
    if scanner.eat(sign.symbol) { return sign }
  }

  none
}

// str.format rejects the other formats, whatever value it's given.
fn is_valid(format: Format) -> Bool {
  if format.notation.takes == :integer and format.precision is not none { return false }
  match format.notation {
    :explicit_string => not format.has_number_marks() and format.align != :after_sign
    :character => not format.has_number_marks()
    :binary | :octal | :hex | :upper_hex => format.grouping != :comma
    :localized => format.grouping is none
    else => true
  }
}

pub fn write(template: Template, style: Style) -> Text fails Refusal {
  proved require not style.is_printf and template.is_safe_to_write()
  claim if succeeds { outline.is_written_as(template, [], style, result) }
  claim succeeds == template.can_be_in(style, _ => :anything)

  var text = ""
  spec var written = outline.empty()
  for at, slot in template.slots {
    invariant outline.of(text, style) == written and written.ending == []
    invariant outline.are_written_as(template.slots[..at], [], style, written.placeholders)

    specifier = write_format(without_minimum_digits(slot.format)) catch missing {
      fail template.refusal(at, :no_equivalent(missing))
    }

    colon = if specifier.is_empty() { "" } else { ":" }
    spec label = outline.label_for(slot.key, style)
    spec placeholder = joined(label, specifier)
    proof joins(label, specifier, style)
    prove specifiers.is_written_as(slot.format, :anything, style, placeholder)
    proof outline.adds_slot(text, written, slot.before, placeholder, style)
    spec written = written.with_literal(slot.before).with_placeholder(placeholder)
    text.add("{escape(slot.before)}\{{slot.key}{colon}{specifier}}")
  }

  proof outline.adds_ending(text, written, template.ending, style)
  text + escape(template.ending)
}

// "%.2x" pads just as "{0:02x}" does. "%.2d" doesn't, since a width also counts a minus sign.
fn without_minimum_digits(format: Format) -> Format fails Feature {
  if format.notation.takes != :integer { return format }
  digits = format.precision else return format
  if not format.notation.is_unsigned() or format.is_alternate or digits < max(format.width, 1) {
    fail Feature.minimum_digits
  }

  Format { ..format, align: none, precision: none, has_zero_flag: true, width: digits }
}

fn write_format(format: Format) -> Text fails Feature {
  claim if succeeds and format.is_safe_to_write() {
    has_no_braces(result) and specifiers.parse(result).is_of(format, :named)
  }

  if format.has_octal_zero { fail Feature.prefix }
  grouping = match format.grouping {
    none => ""
    some(:comma) => ","
    some(:underscore) => "_"
    some(:by_locale) => fail Feature.grouping
  }

  var flags = ""
  if format.fill is some(fill) { flags.push_char(fill) }
  if format.align is some(align) { flags.push_char(align.symbol) }
  spec padding = flags
  if format.sign is some(sign) { flags.add(sign.symbol) }
  if format.is_alternate { flags.push('#') }
  if format.has_zero_flag { flags.push('0') }
  spec pieces = Pieces {
    padding,
    flags: flags.bytes[padding.size..],
    width: format.width_text(),
    grouping,
    precision: format.precision_text(),
    letters: format.notation.in_braces,
  }

  proof specifiers.spells_extents(format)
  prove flags == pieces.padding + pieces.flags and specifiers.are_flags(pieces.flags)
  prove if format.is_safe_to_write() { specifiers.parse(pieces.joined()) == pieces.meaning() } by {
    specifiers.parses_pieces(pieces)
  }

  prove pieces.meaning().is_of(format, :named)
  "{flags}{format.width_text()}{grouping}{format.precision_text()}{format.notation.in_braces}"
}

fn escape(literal: Str) -> Text {
  claim result == outline.escaped(literal, :named) and result == outline.escaped(literal, :numbered)

  proof outline.replacing_doubles(outline.doubled(literal, '{'), '}')
  proof outline.doubling_escapes(literal, :named)
  literal.replace("\{", "\{\{").replace("}", "}}")
}
