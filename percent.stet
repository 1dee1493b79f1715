// Reads and writes the templates of C's printf, such as "%s" and "%1$s".
import scan { Scanner }
import ./refusal { Refusal }
import ./template { Slot, Style, Template }

const digits = ascii_set("0123456789")

// Both printf styles are read alike, since "%2$s" is how a translator reorders "%s %s".
pub fn read(text: Str) -> Template fails Refusal {
  var scanner = scan.new(text), slots = List<Slot>(), literal = "", is_counting: Bool? = none
  while not scanner.is_at_end() {
    literal.add(scanner.eat_until('%'))
    offset = scanner.offset()
    if scanner.eat("%%") {
      literal.push('%')
    } else if scanner.eat("%") {
      index = read_index(edit scanner)
      if scanner.next() != 's' {
        fail Refusal { reason: :bad_placeholder(scanner.text_since(offset)), offset }
      }

      if is_counting == (index is not none) { fail Refusal { reason: :mixed_numbering, offset } }
      is_counting = index is none
      key = index else slots.size
      slots.push(Slot { before: replace(edit literal, ""), offset, key: :index(key) })
    }
  }

  Template { locale: none, slots, ending: literal }
}

// Reads a number such as "2$", which counts from 1. If there isn't one, nothing is consumed.
fn read_index(edit scanner: Scanner) -> Size? {
  var ahead = scanner
  number = try ahead.eat_while(digits).to_int()
  index = try Size.of(number - 1)
  if not ahead.eat("$") { return none }
  scanner = ahead
  index
}

pub fn write(template: Template, style: Style) -> Text {
  var text = ""
  for slot in template.slots {
    :index(index) = slot.key else panic("a printf style has no names")
    number = if style == :sequential { "" } else { "{index + 1}$" }
    text.add("{escape(slot.before)}%{number}s")
  }

  text + escape(template.ending)
}

fn escape(literal: Str) -> Text { literal.replace("%", "%%") }
