part of outline

pub spec fn is_placeholder(text: [u8], style: Style) -> Bool {
  text.size >= 2
    and text[0] == (if style.is_printf { '%' } else { '{' })
    and (every at in 1..text.size - 1 { is_inside(text[at], style) })
    and is_closing(text[text.size - 1], style)
}

pub proof fn passes_plain(so_far: Outline, plain: [u8], rest: [u8], style: Style) {
  require every byte in plain { not is_mark(byte, style) }
  claim continued(so_far, plain + rest, style) == continued(so_far.with_literal(plain), rest, style)
  decreases plain.size

  if plain.size > 0 {
    passes_plain(so_far.with_literal([plain[0]]), plain[1..], rest, style)
    prove (plain + rest)[1..] == plain[1..] + rest
    prove so_far.with_literal([plain[0]]).with_literal(plain[1..]) == so_far.with_literal(plain)
  }
}

pub proof fn passes_doubled(so_far: Outline, mark: u8, rest: [u8], style: Style) {
  require is_mark(mark, style)
  claim continued(so_far, [mark, mark] + rest, style)
    == continued(so_far.with_literal([mark]), rest, style)

  prove ([mark, mark] + rest)[2..] == rest
}

pub proof fn passes_placeholder(so_far: Outline, placeholder: [u8], rest: [u8], style: Style) {
  require is_placeholder(placeholder, style)
  claim continued(so_far, placeholder + rest, style)
    == continued(so_far.with_placeholder(placeholder), rest, style)

  text = placeholder + rest
  prove text[1..].find_where(byte => not is_inside(byte, style)) == placeholder.size - 2
  prove placeholder_end(text, style) == placeholder.size - 1
  prove text[..placeholder.size] == placeholder and text[placeholder.size..] == rest
}
