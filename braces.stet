// Reads and writes the templates of Python's str.format, such as "{0}" and "{name}".
import scan
import ./formats { Format, Notation }
import ./names
import ./refusal { Refusal }
import ./template { Key, Slot, Style, Template }

const brace = ascii_set("\{}")

pub fn read(text: Str, style: Style) -> Template fails Refusal {
  var scanner = scan.new(text), slots = List<Slot>(), literal = "", is_counting: Bool? = none
  while not scanner.is_at_end() {
    literal.add(scanner.eat_until_one_of(brace))
    offset = scanner.offset()
    if scanner.eat("\{\{") {
      literal.push('{')
    } else if scanner.eat("}}") {
      literal.push('}')
    } else if scanner.eat("\{") {
      (label, specifier) = scanner.eat_until('}').cut(':')
      if not scanner.eat("}") { fail Refusal { reason: :stray_brace, offset } }
      (some(key), some(format)) = (
        read_key(label, style, slots.size),
        read_format(specifier else ""),
      ) else fail Refusal { reason: :bad_placeholder(scanner.text_since(offset)), offset }

      if is_counting == (not label.is_empty()) { fail Refusal { reason: :mixed_numbering, offset } }
      is_counting = label.is_empty()
      slots.push(Slot { before: replace(edit literal, ""), offset, key, format })
    } else if scanner.eat("}") {
      fail Refusal { reason: :stray_brace, offset }
    }
  }

  Template { locale: none, slots, ending: literal }
}

// In the numbered style, "{}" takes the next argument.
fn read_key(label: Str, style: Style, next: Size) -> Key? {
  if style == :named {
    return if names.is_name(label) { :name(label) } else { none }
  }

  if label.is_empty() { return :index(next) }
  :index(try Size.of(try label.parse_digits(10)))
}

fn read_format(specifier: Str) -> Format? {
  Format { notation: try Notation.all.first_where(notation => notation.in_braces == specifier) }
}

pub fn write(template: Template) -> Text {
  var text = ""
  for slot in template.slots {
    specifier = slot.format.notation.in_braces
    colon = if specifier.is_empty() { "" } else { ":" }
    text.add("{escape(slot.before)}\{{slot.key}{colon}{specifier}}")
  }

  text + escape(template.ending)
}

fn escape(literal: Str) -> Text { literal.replace("\{", "\{\{").replace("}", "}}") }
