// Says what a generated text is meant to print, for both models. Nothing here uses the package's
// own readers or writers.
import placeholders { Style }
import ./formatters { Value }
import ./generator { Index, Piece, Shape, is_printf, literal, placeholder }

pub type Kind = text | integer | float

pub fn is_meant_for(shape: Shape, style: Style, kind: Kind) -> Bool {
  specifier = if is_printf(style) { shape.in_printf } else { shape.in_braces }
  match (specifier.bytes.last() else 0, kind) {
    ('s', _) => kind == :text
    ('d' | 'x', _) => kind == :integer
    ('f', _) => kind == :float
    (_, :text) => not specifier.starts_with("+") and not specifier.starts_with("0")
    (_, :integer) => not specifier.has('.')
    (_, :float) => true
  }
}

// The value that callers pass for an argument shows which one it is, even when it's cut short.
pub fn value_of(index: Index, kind: Kind) -> Value {
  match kind {
    :text => :text("<{index}>")
    :integer => :integer(40 + index)
    :float => :float(F64(index) + 0.5)
  }
}

// What a source text prints, worked out a piece at a time.
pub fn of(pieces: [Piece], style: Style, values: Map<Index, Value>) -> Text {
  pieces
    .map(piece => {
      :slot(index, shape) = piece else return "{literal(piece)}"
      value = values.get(index) else panic("every slot has a value")
      printed(placeholder("", shape, style), style, [("", value)])
    })
    .join("")
}

pub fn printed(text: Str, style: Style, passed: [(Text, Value)]) -> Text {
  if is_printf(style) {
    return formatters.by_printf(text, passed.map(each => each.1))
  }

  formatters.by_braces(text, Map.of_pairs(copy passed))
}
