part of outline

pub spec fn is_placeholder(text: [u8], style: Style) -> Bool {
  text.size >= 2
    and text[0] == (if style.is_printf { '%' } else { '{' })
    and (every at in 1..text.size - 1 { is_inside(text[at], style) })
    and is_closing(text[text.size - 1], style)
}

pub proof fn passes_plain(so_far: Outline, plain: [u8], rest: [u8], style: Style) {
  require every byte in plain { not is_mark(byte, style) }
  claim continued(so_far, plain + rest, style) == continued(so_far.with_literal(plain), rest, style)
  decreases plain.size

  if plain.size > 0 {
    passes_plain(so_far.with_literal([plain[0]]), plain[1..], rest, style)
  }
}

pub proof fn passes_doubled(so_far: Outline, mark: u8, rest: [u8], style: Style) {
  require is_mark(mark, style)
  claim continued(so_far, [mark, mark] + rest, style)
    == continued(so_far.with_literal([mark]), rest, style)
}

pub proof fn passes_placeholder(so_far: Outline, placeholder: [u8], rest: [u8], style: Style) {
  require is_placeholder(placeholder, style)
  claim continued(so_far, placeholder + rest, style)
    == continued(so_far.with_placeholder(placeholder), rest, style)
}

// A text that's complete is read the same whatever follows it.
pub proof fn passes_text(so_far: Outline, text: [u8], after: Outline, rest: [u8], style: Style) {
  require continued(so_far, text, style) == after
  claim continued(so_far, text + rest, style) == continued(after, rest, style)
  decreases text.size

  if text.size == 0 { return }
  first = text[0]
  if not is_mark(first, style) {
    passes_text(so_far.with_literal([first]), text[1..], after, rest, style)
  } else if text.size > 1 and text[1] == first {
    passes_text(so_far.with_literal([first]), text[2..], after, rest, style)
  } else if placeholder_end(text, style) is some(last) {
    passes_text(so_far.with_placeholder(text[..last + 1]), text[last + 1..], after, rest, style)
  }
}

pub spec fn escaped(literal: [u8], style: Style) -> [u8] {
  literal.flat_map(byte => if is_mark(byte, style) { [byte, byte] } else { [byte] })
}

pub proof fn passes_escaped(so_far: Outline, literal: [u8], rest: [u8], style: Style) {
  claim continued(so_far, escaped(literal, style) + rest, style)
    == continued(so_far.with_literal(literal), rest, style)
  decreases literal.size

  if literal.size == 0 { return }
  first = literal[0]
  passes_escaped(so_far.with_literal([first]), literal[1..], rest, style)
  prove so_far.with_literal([first]).with_literal(literal[1..]) == so_far.with_literal(literal)
}

pub proof fn adds_slot(text: [u8], so_far: Outline, before: [u8], placeholder: [u8], style: Style) {
  require of(text, style) == so_far, is_placeholder(placeholder, style)
  claim of(text + escaped(before, style) + placeholder, style)
    == so_far.with_literal(before).with_placeholder(placeholder)

  passes_text(empty(), text, so_far, escaped(before, style) + placeholder, style)
  passes_escaped(so_far, before, placeholder, style)
  passes_placeholder(so_far.with_literal(before), placeholder, [], style)
}

pub proof fn adds_ending(text: [u8], so_far: Outline, ending: [u8], style: Style) {
  require of(text, style) == so_far
  claim of(text + escaped(ending, style), style) == so_far.with_literal(ending)

  passes_text(empty(), text, so_far, escaped(ending, style), style)
  passes_escaped(so_far, ending, [], style)
}

pub spec fn doubled(bytes: [u8], mark: u8) -> [u8] {
  bytes.flat_map(byte => if byte == mark { [byte, byte] } else { [byte] })
}

pub proof fn replacing_doubles(bytes: [u8], mark: u8) {
  claim bytes.replace([mark], [mark, mark]) == doubled(bytes, mark)
  decreases bytes.size

  if bytes.find_bytes([mark]) is some(at) {
    nothing_to_double(bytes[..at], mark)
    replacing_doubles(bytes[at + 1..], mark)
  }
}

proof fn nothing_to_double(bytes: [u8], mark: u8) {
  require not bytes.has(mark)
  claim doubled(bytes, mark) == bytes
}

pub proof fn doubling_escapes(bytes: [u8], style: Style) {
  claim escaped(bytes, style)
    == if style.is_printf { doubled(bytes, '%') } else { doubled(doubled(bytes, '{'), '}') }
  decreases bytes.size

  if bytes.size > 0 {
    doubling_escapes(bytes[1..], style)
    prove bytes == [bytes[0]] + bytes[1..]
  }
}
