part of braces

spec fn has_no_braces(bytes: [u8]) -> Bool {
  every byte in bytes { byte is not '{' | '}' }
}

spec fn joined(label: [u8], specifier: [u8]) -> [u8] {
  ['{'] + label + (if specifier.size == 0 { [] } else { [':'] + specifier }) + ['}']
}

proof fn joins(label: [u8], specifier: [u8], style: Style) {
  require not style.is_printf, names.can_be_label(label), has_no_braces(specifier)
  claim outline.is_placeholder(joined(label, specifier), style)
  claim outline.split(joined(label, specifier), style) == (label, specifier)
}

proof fn second_char_is_next(text: Str, rest: Str) {
  require text.size > 0, rest == text.bytes[utf8_width(text[0])..]
  claim text.chars.get(1) == rest.chars.first()
}

proof fn has_no_flags(specifier: Str) {
  claim if simple.is_letter(
    simple.after_extents(specifier),
    simple.has_precision(specifier),
    :named,
  ) {
    (every byte in specifier.bytes { byte is '0'..='9' | '.' | 'a'..='z' | 'A'..='Z' })
      and every char in specifier.chars { char is not '<' | '>' | '^' | '=' }
  }
}
