part of braces

spec fn has_no_braces(bytes: [u8]) -> Bool {
  every byte in bytes { byte is not '{' | '}' }
}

spec fn joined(label: [u8], specifier: [u8]) -> [u8] {
  ['{'] + label + (if specifier.size == 0 { [] } else { [':'] + specifier }) + ['}']
}

proof fn joins(label: [u8], specifier: [u8], style: Style) {
  require not style.is_printf, names.can_be_label(label), has_no_braces(specifier)
  claim outline.is_placeholder(joined(label, specifier), style)
  claim outline.split(joined(label, specifier), style) == (label, specifier)

  placeholder = joined(label, specifier)
  inside = if specifier.size == 0 { label } else { label + [':'] + specifier }
  prove placeholder[1..placeholder.size - 1] == inside
  prove not label.has(':')
  prove if specifier.size > 0 { inside.find(':') == label.size }
}

proof fn second_char_is_next(text: Str, rest: Str) {
  require text.size > 0, rest == text.bytes[utf8_width(text[0])..]
  claim text.chars.get(1) == rest.chars.first()

  prove text.chars.remaining()[1..] == rest.chars.remaining()
}
