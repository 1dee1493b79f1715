// Generates groups, and checks what their converted texts print. Nothing here uses the package's
// own readers or writers.
import placeholders { Argument, Converted, Key, Reason, Refusal, Style, Translation, convert }
import printf
import ./helpers { texts_of }

type Index = Int where 0 <= it < 4
type Piece = slot(Index) | percent | open | close | letter | digit | dollar | accent

// A text that's bare leaves out its numbers, as in "%s" and "{}", if its style can.
data Source { pieces: List<Piece>, is_bare: Bool = false }

// Two of these are an argument's own or default name, and the last isn't a name.
table Name | spelling: Str {
  user     | "user"
  size     | "größe"
  own      | "d"
  default  | "arg1"
  bad      | "1st"
}

// `preferred` has a name for some indexes, which needn't be in use.
data Case { texts: List<Source>, from: Style, to: Style, preferred: Map<Index, Name> = Map() }

const names = ["d", "c", "b", "a"]

table literal(piece: Piece) -> Str {
  :slot(_) => ""
  :percent => "%"
  :open    => `{`
  :close   => `}`
  :letter  => "s"
  :digit   => "1"
  :dollar  => "$"
  :accent  => "é"
}

fn is_printf(style: Style) -> Bool { style is :sequential | :numbered_printf }

fn source_text(source: Source, style: Style) -> Text {
  source.pieces
    .map(piece => match piece {
      :slot(index) if style == :named => "\{{names[index]}}"
      :slot(_) if source.is_bare => if is_printf(style) { "%s" } else { "\{}" }
      :slot(index) => if is_printf(style) { "%{index + 1}$s" } else { "\{{index}}" }
      :percent if is_printf(style) => "%%"
      :open | :close if not is_printf(style) => literal(piece).repeat(2)
      else => "{literal(piece)}"
    })
    .join("")
}

// A bare text's slots count from 0, so this renumbers them, and drops any that run out of indexes.
fn bare(pieces: [Piece]) -> Source {
  var counted = List<Piece>(), next = 0
  for piece in pieces {
    if piece is not :slot(_) {
      counted.push(piece)
    } else if Index.of(next) is some(index) {
      counted.push(:slot(index))
      next += 1
    }
  }

  Source { pieces: counted, is_bare: true }
}

fn source_key(index: Index, style: Style) -> Key {
  if style == :named { :name(names[index]) } else { :index(index) }
}

// The value that callers pass for an argument shows which one it is.
fn value_of(source: Key) -> Text { "<{source}>" }

fn meaning(pieces: [Piece], style: Style) -> Text {
  pieces
    .map(piece => {
      if piece is :slot(index) { value_of(source_key(index, style)) } else { "{literal(piece)}" }
    })
    .join("")
}

fn printed(text: Str, style: Style, arguments: [Argument]) -> Text {
  if is_printf(style) {
    values = arguments.map(argument => value_of(argument.source))
    return printf.format(text, values.map(value => printf.Arg.text(value)))
  }

  var tokens: List<(Text, Text)> = [(`{{`, `{`), (`}}`, `}`)]
  for at, argument in arguments {
    label = if style == :named { argument.name } else { "{at}" }
    tokens.push(("\{{label}}", value_of(argument.source)))
  }

  var rest = text, output = ""
  while not rest.is_empty() {
    if tokens.first_where(token => rest.starts_with(token.0)) is some((token, value)) {
      output.add(value)
      rest = rest[token.size..]
    } else {
      char = rest.next_char() else break
      expect char is not '{' | '}'
      output.push_char(char)
    }
  }

  output
}

fn indexes_in(source: Source) -> List<Index> {
  source.pieces.filter_map(piece => if piece is :slot(index) { some(index) } else { none })
}

fn Case.order(self) -> List<Index> {
  var order = List<Index>()
  for index in @texts.flat_map(indexes_in) { order.push_unique(index) }
  if @from == :named { order } else { order.sorted() }
}

fn Case.name(self, index: Index) -> Text {
  if @preferred.get(index) is some(name) { return name.spelling }
  if @from == :named { names[index] } else { "arg{index}" }
}

fn Case.can_reach(self, source: Source) -> Bool {
  used = indexes_in(source)
  match @to {
    :sequential => used == @order().first_items(used.size)
    :numbered_printf => Set.of(used) == Set.of(@order().first_items(Set.of(used).size))
    :numbered | :named => true
  }
}

type Fault = unknown_argument | bad_name | duplicate_name | disorder

fn fault_of(reason: Reason) -> Fault? {
  match reason {
    :unknown_argument(_) => :unknown_argument
    :bad_name(_) => :bad_name
    :duplicate_name(_) => :duplicate_name
    :reordered | :repeated | :skipped => :disorder
    else => none
  }
}

// Returns the group's first fault, and the position of the text that has it.
fn Case.first_fault(self) -> (Fault, Int?)? {
  order = @order()
  for index, name in @preferred {
    if not order.has(index) { return (:unknown_argument, none) }
    if name == :bad { return (:bad_name, none) }
  }

  if Set.of(order.map(index => @name(index))).size < order.size { return (:duplicate_name, none) }
  (:disorder, try @texts.find_where(source => not @can_reach(source)))
}

fn Case.convert(self) -> Converted {
  translations = List.filled_by(@texts.size - 1, at => {
    Translation { locale: "{at + 1}", text: source_text(@texts[at + 1], @from) }
  })

  preferred: Map<Key, Text> =
    Map.of_pairs(@preferred.map((index, name) => (source_key(index, @from), "{name.spelling}")))
  convert(source_text(@texts[0], @from), translations, @from, @to, preferred)
}

fn Case.check(self) {
  if @first_fault() is some((fault, text)) {
    expect @convert() fails Refusal { reason, locale, offset }
      and fault_of(reason) == fault
      and offset.map(_ => locale else "0") == text.map(at => "{at}")

    return
  }

  converted = @convert()
  expect converted.arguments.map(argument => (argument.source, argument.name))
    == @order().map(index => (source_key(index, @from), @name(index)))
  expect converted.translations.size == @texts.size - 1
  for at, translation in converted.translations { expect translation.locale == "{at + 1}" }
  for at, text in texts_of(converted) {
    expect printed(text, @to, converted.arguments) == meaning(@texts[at].pieces, @from)
  }
}

type Draft = numbered(List<Piece>) | bare(List<Piece>)

fn source_of(draft: Draft) -> Source {
  match draft {
    :numbered(pieces) => Source { pieces }
    :bare(pieces) => bare(pieces)
  }
}

test "a group prints what it did, or is refused for its first fault" (
  message: Draft,
  translations: List<Draft>,
  from: Style,
  to: Style,
  preferred: Map<Index, Name>,
) {
  texts = ([message] + translations).map(source_of)
  Case { texts, from, to }.check()
  Case { texts, from, to, preferred }.check()
}

fn every_text(pieces: [Piece], max_size: Int) -> List<List<Piece>> {
  var texts: List<List<Piece>> = [[]]
  if max_size == 0 { return texts }
  for rest in every_text(pieces, max_size - 1) {
    for piece in pieces { texts.push([piece] + rest) }
  }

  texts
}

test "so does every pair of texts with up to three slots" {
  from = each(Style.all)
  to = each(Style.all)
  texts = every_text([:slot(0), :slot(1), :slot(2)], 3)
  for message in texts {
    for pieces in texts {
      Case { texts: [Source { pieces: message }, Source { pieces }], from, to }.check()
      Case { texts: [bare(message), Source { pieces }], from, to }.check()
    }
  }
}

test "so does every short mix of braces, percent signs and a slot" {
  from = each(Style.all)
  to = each(Style.all)
  for message in every_text([:slot(0), :percent, :open, :close, :letter, :digit], 4) {
    Case { texts: [Source { pieces: message }], from, to }.check()
    Case { texts: [bare(message)], from, to }.check()
  }
}

test "so does every choice of names for two arguments and one that's unused" {
  from = each(Style.all)
  to = each(Style.all)
  texts = [bare([:slot(0), :slot(1)]), Source { pieces: [:slot(0)] }]
  choices: List<Name?> = [none] + Name.all.map(name => some(name))
  for first in choices {
    for second in choices {
      for unused in choices {
        var preferred = Map<Index, Name>()
        if first is some(name) { preferred[0] = name }
        if second is some(name) { preferred[1] = name }
        if unused is some(name) { preferred[2] = name }
        Case { texts, from, to, preferred }.check()
      }
    }
  }
}

const symbols = "%%%\{\{}}::$.012<^=+- #',_sdxfcln·".char_list()

test "any text is refused or converted, and what's converted can be read again" (
  picks: List<u8>,
  noise: Text,
  from: Style,
  to: Style,
) {
  likely = picks.map(pick => "{symbols[Int(pick) % symbols.size]}").join("")
  for text in [likely, noise] {
    converted = convert(text, [], from, to) catch _ { continue }
    expect convert(converted.message, [], to, to).message == converted.message
  }
}
