part of simple

// Whether a text begins with a mark that isn't doubled.
pub spec fn is_at_placeholder(rest: [u8], style: Style) -> Bool {
  rest.size > 0 and outline.is_mark(rest[0], style) and (rest.size == 1 or rest[1] != rest[0])
}

pub spec fn next_placeholder(rest: [u8], style: Style) -> [u8] {
  if rest.size > 0 and outline.placeholder_end(rest, style) is some(last) {
    rest[..last + 1]
  } else {
    []
  }
}

// Partway through a simple text, what comes next is a simple placeholder that's like the first.
pub proof fn next_is_simple(text: [u8], found: Outline, rest: [u8], style: Style) {
  require outline.of(text, style) == outline.continued(found, rest, style)

  spec next = next_placeholder(rest, style)
  claim if is_text(text, style) and is_at_placeholder(rest, style) {
    outline.is_placeholder(next, style)
      and is_placeholder(next, style)
      and next.size <= rest.size
      and rest == next + rest[next.size..]
      and (found.placeholders.size == 0
        or is_bare(next, style) == is_bare(found.placeholders[0].text, style))
  }

  if not is_text(text, style) or not is_at_placeholder(rest, style) { return }
  keeps_placeholders(found.with_placeholder(next), rest[next.size..], style)
}

proof fn keeps_placeholders(so_far: Outline, rest: [u8], style: Style) {
  claim if outline.continued(so_far, rest, style) is some(whole) {
    so_far.placeholders.is_prefix_of(whole.placeholders)
  }

  decreases rest.size

  if rest.size == 0 { return }
  keeps_placeholders(so_far.with_literal([rest[0]]), rest[1..], style)
  if rest.size > 1 {
    keeps_placeholders(so_far.with_literal([rest[0]]), rest[2..], style)
  }

  if outline.placeholder_end(rest, style) is some(last) {
    keeps_placeholders(so_far.with_placeholder(rest[..last + 1]), rest[last + 1..], style)
  }
}

// Whether a text begins with a simple specifier of printf's.
pub spec fn begins_with_specifier(rest: [u8]) -> Bool {
  has_plain_extents(rest)
    and after_extents(rest).size > 0
    and is_letter(after_extents(rest)[..1], has_precision(rest), :sequential)
}

// Whether what follows a percent sign begins with any number, and then a simple specifier.
pub spec fn are_printf_parts(rest: [u8], has_no_number: Bool) -> Bool {
  after = after_digits(rest)
  if has_no_number {
    return not after.starts_with("$") and begins_with_specifier(rest)
  }

  after.starts_with("$")
    and 0 < value_of_digits(outline.leading_digits(rest), 10) < 1 << 31
    and begins_with_specifier(after[1..])
}

// `rest` begins with the percent sign.
pub proof fn printf_parts_come_next(rest: [u8], next: [u8], style: Style) {
  require style.is_printf, outline.is_placeholder(next, style), is_placeholder(next, style)
  require next.size <= rest.size, rest == next + rest[next.size..]
  claim are_printf_parts(rest[1..], is_bare(next, style))

  (written, specifier) = outline.split(next, style)
  others = rest[next.size..]
  prove outline.label_of(next, style) == written
  specifier_comes_next(specifier, others, style)
  if written.size > 0 {
    prove rest[1..] == written + (['$'] + specifier + others)
    specifiers.digits_lead(written, ['$'] + specifier + others)
  }
}

proof fn specifier_comes_next(specifier: [u8], others: [u8], style: Style) {
  require style.is_printf,
    has_plain_extents(specifier),
    is_letter(after_extents(specifier), has_precision(specifier), style)
  claim begins_with_specifier(specifier + others)
    and not after_digits(specifier + others).starts_with("$")
}
