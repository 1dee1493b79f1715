// Reads and writes the templates of C's printf, such as "%s" and "%1$s".
import scan { Scanner }
import ./formats { Format, Notation }
import ./refusal { Feature, Refusal }
import ./template { Slot, Style, Template }
import ./types { ArgumentType }

const digits = ascii_set("0123456789")
const length_letters = ascii_set("hljztqL")

// Both printf styles are read alike, since "%2$s" is how a translator reorders "%s %s".
pub fn read(text: Str) -> Template fails Refusal {
  var scanner = scan.new(text), slots = List<Slot>(), literal = "", is_counting: Bool? = none
  while not scanner.is_at_end() {
    literal.add(scanner.eat_until('%'))
    offset = scanner.offset()
    if scanner.eat("%%") {
      literal.push('%')
    } else if scanner.eat("%") {
      index = read_index(edit scanner)
      format = read_format(edit scanner)
        else fail Refusal { reason: :bad_placeholder(scanner.text_since(offset)), offset }

      if is_counting == (index is not none) { fail Refusal { reason: :mixed_numbering, offset } }
      is_counting = index is none
      key = index else slots.size
      slots.push(Slot { before: replace(edit literal, ""), offset, key: :index(key), format })
    }
  }

  Template { locale: none, slots, ending: literal }
}

// Reads a number such as "2$", which counts from 1. If there isn't one, nothing is consumed.
fn read_index(edit scanner: Scanner) -> Size? {
  var ahead = scanner
  number = try ahead.eat_while(digits).to_int()
  index = try Size.of(number - 1)
  if not ahead.eat("$") { return none }
  scanner = ahead
  index
}

fn read_format(edit scanner: Scanner) -> Format? {
  length = scanner.eat_while(length_letters)
  letter = "{try scanner.next()}"
  notation = try Notation.all.first_where(notation => notation.in_printf == letter)
  if not allows_length(notation, length) { return none }

  // "%lf" takes the same double as "%f".
  Format { notation, length: if notation.takes == :float and length == "l" { "" } else { length } }
}

fn allows_length(notation: Notation, length: Str) -> Bool {
  if length is "" | "l" { return true }
  if notation.takes == :float { return length == "L" }
  notation.takes == :integer
    and notation != :character
    and length is "hh" | "h" | "ll" | "j" | "z" | "t" | "q"
}

// `takes` has the exact type of each argument.
pub fn write(template: Template, style: Style, takes: [ArgumentType]) -> Text fails Refusal {
  var text = ""
  for at, slot in template.slots {
    :index(index) = slot.key else panic("a printf style has no names")
    number = if style == :sequential { "" } else { "{index + 1}$" }
    specifier = write_format(made_explicit(slot.format, takes[index])) catch missing {
      fail template.refusal(at, :no_equivalent(missing))
    }

    text.add("{escape(slot.before)}%{number}{specifier}")
  }

  text + escape(template.ending)
}

// printf has no "{0}", so this gives such a slot the notation that's closest for its type.
fn made_explicit(format: Format, takes: ArgumentType) -> Format {
  if format.notation != :plain { return format }
  notation: Notation = match takes {
    :integer => :decimal
    :float => :general
    else => :string
  }

  Format { ..format, notation }
}

fn write_format(format: Format) -> Text fails Feature {
  letter = format.notation.in_printf else fail Feature.notation
  "{format.length}{letter}"
}

fn escape(literal: Str) -> Text { literal.replace("%", "%%") }
