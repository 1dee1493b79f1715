// Says how a formatter divides a text into literal bytes and placeholders. Only claims use this,
// and it shares no code with the readers and writers that they're about.
part proofs/outline

import ./specifiers
import ./template { Key, Slot, Style, Template }
import ./types { ArgumentType }

// `before` is what prints ahead of the placeholder, and `text` is all of it, such as "%1$s".
pub spec data Placeholder { before: List<u8>, text: List<u8> }

// The ending is what prints after the last placeholder.
pub spec data Outline { placeholders: List<Placeholder>, ending: List<u8> }

pub spec fn empty() -> Outline { Outline { placeholders: [], ending: [] } }

pub spec fn Outline.with_literal(self, literal: [u8]) -> Outline {
  Outline { placeholders: @placeholders, ending: @ending + literal }
}

pub spec fn Outline.with_placeholder(self, text: [u8]) -> Outline {
  Outline { placeholders: @placeholders + [Placeholder { before: @ending, text }], ending: [] }
}

// It's none if some mark is neither doubled nor the start of a placeholder.
pub spec fn of(text: [u8], style: Style) -> Outline? { continued(empty(), text, style) }

pub spec fn continued(so_far: Outline, text: [u8], style: Style) -> Outline? {
  decreases text.size

  if text.size == 0 { return so_far }
  first = text[0]
  if not is_mark(first, style) {
    return continued(so_far.with_literal([first]), text[1..], style)
  }

  if text.size > 1 and text[1] == first {
    return continued(so_far.with_literal([first]), text[2..], style)
  }

  last = try placeholder_end(text, style)
  continued(so_far.with_placeholder(text[..last + 1]), text[last + 1..], style)
}

pub spec fn is_mark(byte: u8, style: Style) -> Bool {
  if style.is_printf { byte == '%' } else { byte is '{' | '}' }
}

// What can stand between a percent sign and its letter.
pub spec fn is_modifier(byte: u8) -> Bool {
  byte is '0'..='9' | '$' | '-' | '+' | ' ' | '#' | '\'' | '.' | 'h' | 'l' | 'j' | 'z' | 't' | 'q'
    | 'L'
}

pub spec fn is_inside(byte: u8, style: Style) -> Bool {
  if style.is_printf { is_modifier(byte) } else { byte is not '{' | '}' }
}

pub spec fn is_closing(byte: u8, style: Style) -> Bool {
  if style.is_printf {
    byte is 'a'..='z' | 'A'..='Z' and not is_modifier(byte)
  } else {
    byte == '}'
  }
}

// The position of the last byte of the placeholder that the text begins with.
pub spec fn placeholder_end(text: [u8], style: Style) -> Int? {
  require text.size > 0
  claim if result is some(last) { 0 < last < text.size }

  last = 1 + (try text[1..].find_where(byte => not is_inside(byte, style)))
  if text[0] != '}' and is_closing(text[last], style) { last } else { none }
}

// The label is the "1" of "%1$5s" or "{1:5}", and is empty in "%5s" or "{:5}". The specifier is
// what follows it, without any "$" or ":".
pub spec fn split(placeholder: [u8], style: Style) -> ([u8], [u8]) {
  if placeholder.size < 2 { return ([], []) }
  if style.is_printf {
    (first, second) = placeholder[1..].cut('$')
    if second is some(specifier) { (first, specifier) } else { ([], first) }
  } else {
    (label, specifier) = placeholder[1..placeholder.size - 1].cut(':')
    (label, specifier else [])
  }
}

// Whether a text's placeholder, which has this label and position, takes the argument with this
// key.
pub spec fn refers_to(label: [u8], position: Int, style: Style, key: Key) -> Bool {
  match key {
    :name(name) => style == :named and label == name
    :index(index) => style != :named
      and if label.size == 0 {
        index == position
      } else {
        are_digits(label)
          and value_of_digits(label, 10) == if style.is_printf { index + 1 } else { index }
      }
  }
}

// Whether the template has the text's literal bytes and the keys and formats of its placeholders.
pub spec fn is_read_as(text: [u8], style: Style, template: Template) -> Bool {
  opaque
  of(text, style) is some(outline)
    and outline.ending == template.ending
    and are_read_as(outline.placeholders, style, template.slots)
}

pub spec fn are_read_as(placeholders: [Placeholder], style: Style, slots: [Slot]) -> Bool {
  placeholders.size == slots.size and every at, slot in slots {
    placeholders[at].before == slot.before
      and is_slot(placeholders[at].text, at, style, slot.key)
      and specifiers.is_read_as(placeholders[at].text, style, slot.format)
  }
}

// Whether the template has each "h" and "hh" of the text's placeholders, and no others.
pub spec fn narrows_as(text: [u8], style: Style, template: Template) -> Bool {
  opaque
  of(text, style) is some(outline)
    and outline.placeholders.size == template.slots.size
    and every at, slot in template.slots {
      specifiers.narrows_as(outline.placeholders[at].text, style, slot.format)
    }
}

pub spec fn is_slot(placeholder: [u8], position: Int, style: Style, key: Key) -> Bool {
  opaque
  refers_to(label_of(placeholder, style), position, style, key)
}

// The one label that a style is written with. The sequential style has none.
pub spec fn label_for(key: Key, style: Style) -> [u8] {
  match key {
    :name(name) => name
    :index(index) if style == :numbered_printf => decimal(index + 1)
    :index(index) => if style == :sequential { [] } else { decimal(index) }
  }
}

// Whether the text has the template's literal bytes, and a placeholder for each of its slots.
pub spec fn is_written_as(
  template: Template,
  takes: [ArgumentType],
  style: Style,
  text: [u8],
) -> Bool {
  opaque
  of(text, style) is some(outline)
    and outline.ending == template.ending
    and are_written_as(template.slots, takes, style, outline.placeholders)
}

pub spec fn are_written_as(
  slots: [Slot],
  takes: [ArgumentType],
  style: Style,
  placeholders: [Placeholder],
) -> Bool {
  placeholders.size == slots.size and every at, slot in slots {
    placeholders[at].before == slot.before
      and label_of(placeholders[at].text, style) == label_for(slot.key, style)
      and specifiers.is_written_as(
        slot.format,
        type_of(slot.key, takes),
        style,
        placeholders[at].text,
      )
  }
}

// Only the printf styles need an argument's type, and their keys are indexes.
pub spec fn type_of(key: Key, takes: [ArgumentType]) -> ArgumentType {
  if key is :index(index) and index < takes.size { takes[index] } else { :anything }
}

pub spec fn label_of(placeholder: [u8], style: Style) -> [u8] {
  opaque
  split(placeholder, style).0
}

pub spec fn are_digits(bytes: [u8]) -> Bool {
  every byte in bytes { '0' <= byte <= '9' }
}

pub spec fn leading_digits(text: [u8]) -> [u8] {
  claim are_digits(result)

  text[..text.skip(0, ascii_set("0123456789"))]
}
