// Generates groups, and checks what their converted texts print. Nothing here uses the package's
// own readers or writers.
import placeholders { Argument, Key, Refusal, Style, Translation, convert }
import printf

type Index = Int where 0 <= it < 4
type Piece = slot(Index) | percent | open | close | letter | digit | dollar | accent

const names = ["d", "c", "b", "a"]

table literal(piece: Piece) -> Str {
  :slot(_) => ""
  :percent => "%"
  :open    => `{`
  :close   => `}`
  :letter  => "s"
  :digit   => "1"
  :dollar  => "$"
  :accent  => "é"
}

fn source_text(pieces: [Piece], style: Style) -> Text {
  is_printf = style is :sequential | :numbered_printf
  pieces
    .map(piece => match piece {
      :slot(index) if is_printf => "%{index + 1}$s"
      :slot(index) if style == :named => "\{{names[index]}}"
      :slot(index) => "\{{index}}"
      :percent if is_printf => "%%"
      :open | :close if not is_printf => literal(piece).repeat(2)
      else => "{literal(piece)}"
    })
    .join("")
}

fn source_key(index: Index, style: Style) -> Key {
  if style == :named { :name(names[index]) } else { :index(index) }
}

// The value that callers pass for an argument shows which one it is.
fn value_of(source: Key) -> Text { "<{source}>" }

fn meaning(pieces: [Piece], style: Style) -> Text {
  pieces
    .map(piece => {
      if piece is :slot(index) { value_of(source_key(index, style)) } else { "{literal(piece)}" }
    })
    .join("")
}

fn printed(text: Str, style: Style, arguments: [Argument]) -> Text {
  if style is :sequential | :numbered_printf {
    values = arguments.map(argument => value_of(argument.source))
    return printf.format(text, values.map(value => printf.Arg.text(value)))
  }

  var tokens: List<(Text, Text)> = [(`{{`, `{`), (`}}`, `}`)]
  for at, argument in arguments {
    label = if style == :named { argument.name } else { "{at}" }
    tokens.push(("\{{label}}", value_of(argument.source)))
  }

  var rest = text, output = ""
  while not rest.is_empty() {
    if tokens.first_where(token => rest.starts_with(token.0)) is some((token, value)) {
      output.add(value)
      rest = rest[token.size..]
    } else {
      char = rest.next_char() else break
      expect char is not '{' | '}'
      output.push_char(char)
    }
  }

  output
}

fn indexes_in(pieces: [Piece]) -> List<Int> {
  pieces.filter_map(piece => if piece is :slot(index) { some(Int(index)) } else { none })
}

fn expected_order(texts: [List<Piece>], from: Style) -> List<Int> {
  var order = List<Int>()
  for index in texts.flat_map(indexes_in) { order.push_unique(index) }
  if from == :named { order } else { order.sorted() }
}

fn can_be_written(pieces: [Piece], order: [Int], to: Style) -> Bool {
  used = indexes_in(pieces)
  match to {
    :sequential => used == order.first_items(used.size)
    :numbered_printf => Set.of(used) == Set.of(order.first_items(Set.of(used).size))
    :numbered | :named => true
  }
}

fn check_group(texts: [List<Piece>], from: Style, to: Style) {
  order = expected_order(texts, from)
  message = source_text(texts[0], from)
  translations = List.filled_by(texts.size - 1, at => {
    Translation { locale: "{at + 1}", text: source_text(texts[at + 1], from) }
  })

  if texts.find_where(pieces => not can_be_written(pieces, order, to)) is some(at) {
    expect convert(message, translations, from, to) fails Refusal {
      reason: :reordered | :repeated | :skipped,
      locale,
      ..,
    } and (locale else "0") == "{at}"

    return
  }

  converted = convert(message, translations, from, to)
  expect converted.arguments.map(argument => argument.source)
    == order.map(index => source_key(index, from))
  expect printed(converted.message, to, converted.arguments) == meaning(texts[0], from)
  expect converted.translations.size == translations.size
  for at, translation in converted.translations {
    expect translation.locale == "{at + 1}"
    expect printed(translation.text, to, converted.arguments) == meaning(texts[at + 1], from)
  }
}

test "a group prints what it did, unless the target can't reach its arguments" (
  message: List<Piece>,
  translations: List<List<Piece>>,
  from: Style,
  to: Style,
) {
  check_group([message] + translations, from, to)
}

fn every_text(pieces: [Piece], max_size: Int) -> List<List<Piece>> {
  var texts: List<List<Piece>> = [[]]
  if max_size == 0 { return texts }
  for rest in every_text(pieces, max_size - 1) {
    for piece in pieces { texts.push([piece] + rest) }
  }

  texts
}

test "so does every pair of texts with up to three slots" {
  from = each(Style.all)
  to = each(Style.all)
  texts = every_text([:slot(0), :slot(1), :slot(2)], 3)
  for message in texts {
    for translation in texts { check_group([message, translation], from, to) }
  }
}

test "so does every short mix of braces, percent signs and a slot" {
  from = each(Style.all)
  to = each(Style.all)
  for message in every_text([:slot(0), :percent, :open, :close, :letter, :digit], 4) {
    check_group([message], from, to)
  }
}

const symbols = "%%%\{\{}}::$.012<^=+- #',_sdxfcln·".char_list()

test "any text is refused or converted, and what's converted can be read again" (
  picks: List<u8>,
  noise: Text,
  from: Style,
  to: Style,
) {
  likely = picks.map(pick => "{symbols[Int(pick) % symbols.size]}").join("")
  for text in [likely, noise] {
    converted = convert(text, [], from, to) catch _ { continue }
    expect convert(converted.message, [], to, to).message == converted.message
  }
}
