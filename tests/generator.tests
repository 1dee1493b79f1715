// Generates the texts that the models of `convert` and `convert_declared` are tried on. Nothing
// here uses the package's own readers or writers.
import placeholders { Key, Style }

pub type Index = Int where 0 <= it < 4
pub type Piece = slot(Index, Shape) | percent | open | close | letter | digit | dollar | accent

// A slot's format in each kind of source. The two in a row needn't mean the same.
pub table Shape | in_printf: Str | in_braces: Str {
  plain         | "s"            | ""
  wide          | "6s"           | "6"
  aligned       | "-6s"          | ">6"
  cut           | "6.2s"         | ".2"
  text          | ".12s"         | "s"
  integer       | "d"            | "d"
  left          | "-5d"          | "<5d"
  zeros         | "05d"          | "05"
  signed        | "+d"           | "+"
  hex           | "12x"          | "12x"
  long          | "ld"           | "+05.3"
  short         | "hd"           | "3d"
  byte          | "02hhx"        | "02x"
  float         | "f"            | "f"
  money         | "8.2f"         | "8.2f"
  native        | ".3d"          | "^7"  // The other formatter has no equivalent of these.
}

// A text that's bare leaves out its numbers, as in "%s" and "{}", if its style can.
pub data Source { pieces: List<Piece>, is_bare: Bool = false }

pub type Draft = numbered(List<Piece>) | bare(List<Piece>)

// The first and the last have one spelling in snake case.
const names = ["d", "cC", "b-B", "D"]
const snake_case_names = ["d", "c_c", "b_b", "d"]

pub table literal(piece: Piece) -> Str {
  :slot(_, _) => ""
  :percent    => "%"
  :open       => `{`
  :close      => `}`
  :letter     => "s"
  :digit      => "1"
  :dollar     => "$"
  :accent     => "é"
}

pub fn is_printf(style: Style) -> Bool { style is :sequential | :numbered_printf }

pub fn placeholder(label: Str, shape: Shape, style: Style) -> Text {
  if is_printf(style) { return "%{label}{shape.in_printf}" }
  if shape == :plain { "\{{label}}" } else { "\{{label}:{shape.in_braces}}" }
}

fn label_of(index: Index, is_bare: Bool, style: Style) -> Text {
  if style == :named { return names[index] }
  if is_bare { "" } else if is_printf(style) { "{index + 1}$" } else { "{index}" }
}

pub fn source_text(source: Source, style: Style) -> Text {
  source.pieces
    .map(piece => match piece {
      :slot(index, shape) => placeholder(label_of(index, source.is_bare, style), shape, style)
      :percent if is_printf(style) => "%%"
      :open | :close if not is_printf(style) => literal(piece).repeat(2)
      else => "{literal(piece)}"
    })
    .join("")
}

// A bare text's slots count from 0, so this renumbers them, and drops any that run out of indexes.
pub fn bare(pieces: [Piece]) -> Source {
  var counted = List<Piece>(), next = 0
  for piece in pieces {
    :slot(_, shape) = piece else {
      counted.push(piece)
      continue
    }

    index = Index.of(next) else continue
    counted.push(:slot(index, shape))
    next += 1
  }

  Source { pieces: counted, is_bare: true }
}

pub fn source_of(draft: Draft) -> Source {
  match draft {
    :numbered(pieces) => Source { pieces }
    :bare(pieces) => bare(pieces)
  }
}

pub fn indexes_in(source: Source) -> List<Index> {
  source.pieces.filter_map(piece => if piece is :slot(index, _) { some(index) } else { none })
}

pub fn source_key(index: Index, style: Style) -> Key {
  if style == :named { :name(names[index]) } else { :index(index) }
}

pub fn own_or_default_name(index: Index, style: Style, snake_case: Bool) -> Text {
  if style != :named { return "arg{index}" }
  if snake_case { snake_case_names[index] } else { names[index] }
}

pub fn every_text(pieces: [Piece], max_size: Int) -> List<List<Piece>> {
  var texts: List<List<Piece>> = [[]]
  if max_size == 0 { return texts }
  for rest in every_text(pieces, max_size - 1) {
    for piece in pieces { texts.push([piece] + rest) }
  }

  texts
}

const symbols = "%%%\{\{}}::$.012<^=+- #',_sdxfcln·\0".char_list()

// Random text seldom has a placeholder, so this makes a text from the styles' own symbols.
pub fn jumble(picks: [u8]) -> Text {
  picks.map(pick => "{symbols[Int(pick) % symbols.size]}").join("")
}
