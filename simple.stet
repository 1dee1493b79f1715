// Describes the texts that README.md calls simple, which the readers are proved to accept. They
// accept more, such as flags and length modifiers, but that's only tested.
part proofs/simple

import ./names
import ./outline { Outline }
import ./specifiers
import ./template { Style }

// Its literal marks are doubled, and either all of its placeholders have a label or none does.
pub spec fn is_text(text: [u8], style: Style) -> Bool {
  opaque
  outline.of(text, style) is some(found) and every placeholder in found.placeholders {
    is_placeholder(placeholder.text, style)
      and is_bare(placeholder.text, style) == is_bare(found.placeholders[0].text, style)
  }
}

pub spec fn is_bare(placeholder: [u8], style: Style) -> Bool {
  outline.label_of(placeholder, style).size == 0
}

pub spec fn is_placeholder(placeholder: [u8], style: Style) -> Bool {
  opaque
  (label, specifier) = outline.split(placeholder, style)
  not placeholder.starts_with("%$")
    and is_label(label, style)
    and has_plain_extents(specifier)
    and is_letter(after_extents(specifier), has_precision(specifier), style)
}

pub spec fn is_label(label: [u8], style: Style) -> Bool {
  if style == :named {
    return any name: Text { name == label and names.is_name(name) }
  }

  label.size == 0
    or (outline.are_digits(label)
      and fits_c_int(label)
      and (not style.is_printf or value_of_digits(label, 10) > 0))
}

// Any width and precision are written plainly, with no flag before them.
pub spec fn has_plain_extents(specifier: [u8]) -> Bool {
  not specifier.starts_with("0")
    and fits_c_int(outline.leading_digits(specifier))
    and if has_precision(specifier) {
      digits = outline.leading_digits(after_digits(specifier)[1..])
      digits.size > 0 and fits_c_int(digits)
    } else {
      true
    }
}

pub spec fn is_letter(letter: [u8], has_a_precision: Bool, style: Style) -> Bool {
  if letter.size != 1 { return letter.size == 0 and not style.is_printf }
  letter[0] is 's' | 'f' | 'F' | 'e' | 'E' | 'g' | 'G'
    or (letter[0] is 'c' | 'd' | 'o' | 'x' | 'X' and not has_a_precision)
}

pub spec fn has_precision(specifier: [u8]) -> Bool {
  after_digits(specifier).size > 0 and after_digits(specifier)[0] == '.'
}

pub spec fn after_extents(specifier: [u8]) -> [u8] {
  if has_precision(specifier) {
    after_digits(after_digits(specifier)[1..])
  } else {
    after_digits(specifier)
  }
}

pub spec fn after_digits(text: [u8]) -> [u8] { text[outline.leading_digits(text).size..] }

// This is the largest width that C's printf takes.
spec fn fits_c_int(digits: [u8]) -> Bool { value_of_digits(digits, 10) < 1 << 31 }
