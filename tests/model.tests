// Generates groups, and checks what their converted texts print. Nothing here uses the package's
// own readers or writers.
import placeholders { ArgumentType, Converted, Key, Reason, Refusal, Style, Translation, convert }
import ./formatters { Value }
import ./helpers { texts_of }

pub type Index = Int where 0 <= it < 4
pub type Piece = slot(Index, Shape) | percent | open | close | letter | digit | dollar | accent

// A slot's format in each kind of source. The two in a row needn't mean the same.
pub table Shape | in_printf: Str | in_braces: Str {
  plain         | "s"            | ""
  wide          | "6s"           | "6"
  aligned       | "-6s"          | ">6"
  cut           | "6.2s"         | ".2"
  text          | ".12s"         | "s"
  integer       | "d"            | "d"
  left          | "-5d"          | "<5d"
  zeros         | "05d"          | "05"
  signed        | "+d"           | "+"
  hex           | "12x"          | "12x"
  long          | "ld"           | "+05.3"
  short         | "hd"           | "3d"
  byte          | "02hhx"        | "02x"
  float         | "f"            | "f"
  money         | "8.2f"         | "8.2f"
  native        | ".3d"          | "^7"  // The other formatter has no equivalent of these.
}

pub type Kind = text | integer | float

// A text that's bare leaves out its numbers, as in "%s" and "{}", if its style can.
pub data Source { pieces: List<Piece>, is_bare: Bool = false }

// Two of these are an argument's own or default name, and the last isn't a name.
table Name | spelling: Str {
  user     | "user"
  size     | "größe"
  own      | "d"
  default  | "arg1"
  bad      | "1st"
}

// `preferred` has a name for some indexes, which needn't be in use.
data Case {
  texts: List<Source>,
  from: Style,
  to: Style,
  preferred: Map<Index, Name> = Map(),
  snake_case: Bool = false,
}

// The first and the last have one spelling in snake case.
const names = ["d", "cC", "b-B", "D"]
const snake_case_names = ["d", "c_c", "b_b", "d"]

table literal(piece: Piece) -> Str {
  :slot(_, _) => ""
  :percent    => "%"
  :open       => `{`
  :close      => `}`
  :letter     => "s"
  :digit      => "1"
  :dollar     => "$"
  :accent     => "é"
}

pub fn is_printf(style: Style) -> Bool { style is :sequential | :numbered_printf }

fn placeholder(label: Str, shape: Shape, style: Style) -> Text {
  if is_printf(style) { return "%{label}{shape.in_printf}" }
  if shape == :plain { "\{{label}}" } else { "\{{label}:{shape.in_braces}}" }
}

fn label_of(index: Index, is_bare: Bool, style: Style) -> Text {
  if style == :named { return names[index] }
  if is_bare { "" } else if is_printf(style) { "{index + 1}$" } else { "{index}" }
}

pub fn source_text(source: Source, style: Style) -> Text {
  source.pieces
    .map(piece => match piece {
      :slot(index, shape) => placeholder(label_of(index, source.is_bare, style), shape, style)
      :percent if is_printf(style) => "%%"
      :open | :close if not is_printf(style) => literal(piece).repeat(2)
      else => "{literal(piece)}"
    })
    .join("")
}

// A bare text's slots count from 0, so this renumbers them, and drops any that run out of indexes.
pub fn bare(pieces: [Piece]) -> Source {
  var counted = List<Piece>(), next = 0
  for piece in pieces {
    :slot(_, shape) = piece else {
      counted.push(piece)
      continue
    }

    index = Index.of(next) else continue
    counted.push(:slot(index, shape))
    next += 1
  }

  Source { pieces: counted, is_bare: true }
}

pub fn source_key(index: Index, style: Style) -> Key {
  if style == :named { :name(names[index]) } else { :index(index) }
}

pub fn default_name(index: Index, style: Style, snake_case: Bool) -> Text {
  if style != :named { return "arg{index}" }
  if snake_case { snake_case_names[index] } else { names[index] }
}

pub fn is_meant_for(shape: Shape, style: Style, kind: Kind) -> Bool {
  specifier = if is_printf(style) { shape.in_printf } else { shape.in_braces }
  match (specifier.bytes.last() else 0, kind) {
    ('s', _) => kind == :text
    ('d' | 'x', _) => kind == :integer
    ('f', _) => kind == :float
    (_, :text) => not specifier.starts_with("+") and not specifier.starts_with("0")
    (_, :integer) => not specifier.has('.')
    (_, :float) => true
  }
}

table kinds_of(takes: ArgumentType) -> List<Kind> {
  :anything      => [:text, :integer, :float]
  :number        => [:integer, :float]
  :text_or_float => [:text, :float]
  :text          => [:text]
  :integer       => [:integer]
  :float         => [:float]
}

// The value that callers pass for an argument shows which one it is, even when it's cut short.
pub fn value_of(index: Index, kind: Kind) -> Value {
  match kind {
    :text => :text("<{index}>")
    :integer => :integer(40 + index)
    :float => :float(F64(index) + 0.5)
  }
}

// What a source text prints, worked out a piece at a time.
pub fn meaning(pieces: [Piece], style: Style, values: Map<Index, Value>) -> Text {
  pieces
    .map(piece => {
      :slot(index, shape) = piece else return "{literal(piece)}"
      value = values.get(index) else panic("every slot has a value")
      printed(placeholder("", shape, style), style, [("", value)])
    })
    .join("")
}

pub fn printed(text: Str, style: Style, passed: [(Text, Value)]) -> Text {
  if is_printf(style) {
    return formatters.by_printf(text, passed.map(each => each.1))
  }

  formatters.by_braces(text, Map.of_pairs(copy passed))
}

pub fn indexes_in(source: Source) -> List<Index> {
  source.pieces.filter_map(piece => if piece is :slot(index, _) { some(index) } else { none })
}

fn Case.order(self) -> List<Index> {
  var order = List<Index>()
  for index in @texts.flat_map(indexes_in) { order.push_unique(index) }
  if @from == :named { order } else { order.sorted() }
}

fn Case.name(self, index: Index) -> Text {
  if @preferred.get(index) is some(name) { return name.spelling }
  default_name(index, @from, @snake_case)
}

fn Case.can_reach(self, source: Source) -> Bool {
  used = indexes_in(source)
  match @to {
    :sequential => used == @order().first_items(used.size)
    :numbered_printf => Set.of(used) == Set.of(@order().first_items(Set.of(used).size))
    :numbered | :named => true
  }
}

// The shapes of one argument's slots in the first few texts.
fn Case.shapes(self, index: Index, text_count: Int) -> List<Shape> {
  @texts[..text_count].flat_map(source => source.pieces).filter_map(piece => {
    if piece is :slot(used, shape) and used == index { some(shape) } else { none }
  })
}

fn Case.kinds_for(self, shapes: [Shape]) -> List<Kind> {
  Kind.all.filter(kind => shapes.all(shape => is_meant_for(shape, @from, kind)))
}

// printf needs one kind, and takes the first.
fn Case.kinds(self, index: Index) -> List<Kind> {
  kinds = @kinds_for(@shapes(index, @texts.size))
  if is_printf(@to) { copy kinds.first_items(1) } else { kinds }
}

fn Case.lengths_agree(self, shapes: [Shape]) -> Bool {
  lengths = shapes.map(shape => (shape.in_printf.count("l"), shape.in_printf.count("h")))
  not (is_printf(@from) and is_printf(@to) and Set.of(lengths).size > 1)
}

// Returns the position of the first text that makes some argument's shapes disagree.
fn Case.find_conflict(self, agree: fn([Shape]) -> Bool) -> Int? {
  for at in 0..@texts.size {
    if @order().any(index => not agree(@shapes(index, at + 1))) { return at }
  }

  none
}

// Returns the first argument that would get an earlier one's name, after that earlier one.
fn Case.find_clash(self) -> (Index, Index)? {
  order = @order()
  for at, later in order {
    earlier = order[..at].first_where(index => @name(index) == @name(later)) else continue
    return (earlier, later)
  }

  none
}

// Returns the position of the text that has an argument's first slot, and the slot's byte offset.
fn Case.first_slot(self, index: Index) -> (Int, Size) {
  for position, source in @texts {
    at = source.pieces.find_where(piece => piece is :slot(used, _) and used == index) else continue
    return (position, source_text(Source { ..source, pieces: source.pieces[..at] }, @from).size)
  }

  panic("every argument has a slot")
}

type Fault = unknown_argument | bad_name | duplicate_name | types | lengths | disorder | format

fn fault_of(reason: Reason) -> Fault? {
  match reason {
    :unknown_argument(_) => :unknown_argument
    :bad_name(_) => :bad_name
    :duplicate_name(_) => :duplicate_name
    :type_conflict(_, _, _) => :types
    :length_conflict(_) => :lengths
    :reordered | :repeated | :skipped => :disorder
    :no_equivalent(_) => :format
    else => none
  }
}

// Returns the group's first fault, and the position of the text that has it.
fn Case.first_fault(self) -> (Fault, Int?)? {
  order = @order()
  for index, name in @preferred {
    if not order.has(index) { return (:unknown_argument, none) }
    if name == :bad { return (:bad_name, none) }
  }

  // A fault that no preferred name has a part in can only be found in the texts.
  if @find_clash() is some((earlier, later)) {
    if @preferred.has(earlier) or @preferred.has(later) { return (:duplicate_name, none) }
    return (:duplicate_name, @first_slot(later).0)
  }

  if @find_conflict(shapes => not @kinds_for(shapes).is_empty()) is some(at) { return (:types, at) }
  if @find_conflict(shapes => @lengths_agree(shapes)) is some(at) { return (:lengths, at) }
  if @texts.find_where(source => not @can_reach(source)) is some(at) { return (:disorder, at) }
  if is_printf(@from) == is_printf(@to) { return none }
  (:format, try @find_conflict(shapes => not shapes.has(:native)))
}

fn Case.convert(self) -> Converted {
  translations = List.filled_by(@texts.size - 1, at => {
    Translation { locale: "{at + 1}", text: source_text(@texts[at + 1], @from) }
  })

  preferred: Map<Key, Text> =
    Map.of_pairs(@preferred.map((index, name) => (source_key(index, @from), "{name.spelling}")))
  convert(source_text(@texts[0], @from), translations, @from, @to, preferred, @snake_case)
}

fn Case.check(self) {
  if @first_fault() is some((fault, text)) {
    expect @convert() fails Refusal { reason, locale, offset }
      and fault_of(reason) == fault
      and offset.map(_ => locale else "0") == text.map(at => "{at}")

    if text is not none and @find_clash() is some((_, later)) {
      expect @convert() fails Refusal { offset: byte, .. } and byte == @first_slot(later).1
    }

    return
  }

  converted = @convert()
  expect converted.arguments.map(argument => (argument.source, argument.name))
    == @order().map(index => (source_key(index, @from), @name(index)))
  expect converted.translations.size == @texts.size - 1
  for at, translation in converted.translations { expect translation.locale == "{at + 1}" }
  expect converted.arguments.map(argument => kinds_of(argument.takes))
    == @order().map(index => @kinds(index))

  // An argument whose type is open gets each kind of value in turn.
  for turn in 0..Kind.all.size {
    values = Map.of(@order(), index => {
      kinds = @kinds(index)
      (index, value_of(index, kinds[turn % kinds.size]))
    })

    passed = List.filled_by(values.size, at => {
      (if @to == :named { converted.arguments[at].name } else { "{at}" }, values.values()[at])
    })

    for at, text in texts_of(converted) {
      expect printed(text, @to, passed) == meaning(@texts[at].pieces, @from, values)
    }
  }
}

// Random shapes seldom agree, so this gives a slot that conflicts its argument's first shape.
// It also leaves out the shape that can't be carried over.
fn Case.without_conflicts(self) -> Case {
  var case = self, seen = Map<Index, List<Shape>>()
  for edit source in case.texts {
    for edit piece in source.pieces {
      :slot(index, shape) = piece else continue
      edit shapes = seen.get_or_insert(index, [])
      wanted: Shape = if shape == :native { :plain } else { shape }
      agrees = not @kinds_for(shapes + [wanted]).is_empty() and @lengths_agree(shapes + [wanted])
      chosen = if agrees { wanted } else { shapes[0] }
      shapes.push(chosen)
      piece = :slot(index, chosen)
    }
  }

  case
}

pub type Draft = numbered(List<Piece>) | bare(List<Piece>)

pub fn source_of(draft: Draft) -> Source {
  match draft {
    :numbered(pieces) => Source { pieces }
    :bare(pieces) => bare(pieces)
  }
}

test "a group prints what it did, or is refused for its first fault" (
  message: Draft,
  translations: List<Draft>,
  from: Style,
  to: Style,
  preferred: Map<Index, Name>,
) {
  texts = ([message] + translations).map(source_of)
  unnamed = Case { texts, from, to, snake_case: each(false, true) }
  for case in [unnamed, Case { ..unnamed, preferred }] {
    case.check()
    case.without_conflicts().check()
  }
}

pub fn every_text(pieces: [Piece], max_size: Int) -> List<List<Piece>> {
  var texts: List<List<Piece>> = [[]]
  if max_size == 0 { return texts }
  for rest in every_text(pieces, max_size - 1) {
    for piece in pieces { texts.push([piece] + rest) }
  }

  texts
}

test "so does every pair of texts with up to three slots" {
  from = each(Style.all)
  to = each(Style.all)
  texts = every_text([:slot(0, :plain), :slot(1, :plain), :slot(2, :plain)], 3)
  for message in texts {
    for pieces in texts {
      Case { texts: [Source { pieces: message }, Source { pieces }], from, to }.check()
      Case { texts: [bare(message), Source { pieces }], from, to }.check()
    }
  }
}

test "so does every pair of shapes for one argument, in one text or in two" {
  from = each(Style.all)
  to = each(Style.all)
  for first in Shape.all {
    for second in Shape.all {
      texts = [bare([:slot(0, first)]), Source { pieces: [:digit, :slot(0, second), :dollar] }]
      Case { texts, from, to }.check()
      Case { texts: [Source { pieces: [:slot(0, first), :slot(0, second)] }], from, to }.check()
    }
  }
}

test "so does every short mix of braces, percent signs and a slot" {
  from = each(Style.all)
  to = each(Style.all)
  for message in every_text([:slot(0, :plain), :percent, :open, :close, :letter, :digit], 4) {
    Case { texts: [Source { pieces: message }], from, to }.check()
    Case { texts: [bare(message)], from, to }.check()
  }
}

test "so does every choice of names for two arguments and one that's unused" {
  from = each(Style.all)
  to = each(Style.all)
  texts = [bare([:slot(0, :plain), :slot(1, :plain)]), Source { pieces: [:slot(0, :plain)] }]
  snake_case = each(false, true)
  choices: List<Name?> = [none] + Name.all.map(name => some(name))
  for first in choices {
    for second in choices {
      for unused in choices {
        var preferred = Map<Index, Name>()
        if first is some(name) { preferred[0] = name }
        if second is some(name) { preferred[1] = name }
        if unused is some(name) { preferred[2] = name }
        Case { texts, from, to, preferred, snake_case }.check()
      }
    }
  }
}

test "so does every pair of texts whose own names may clash, with a preferred name or none" {
  to = each(Style.all)
  choice: (Index, Name)? = each(none, (0, :own), (0, :user), (1, :own), (3, :own), (3, :user))
  var preferred = Map<Index, Name>()
  if choice is some((index, name)) { preferred[index] = name }
  pieces: List<Piece> = [:slot(0, :plain), :slot(1, :plain), :slot(3, :plain), :accent]
  for message in every_text(pieces, 2) {
    for translation in every_text(pieces, 3) {
      texts = [Source { pieces: message }, Source { pieces: translation }]
      Case { texts, from: :named, to, preferred, snake_case: true }.check()
    }
  }
}

const symbols = "%%%\{\{}}::$.012<^=+- #',_sdxfcln·".char_list()

test "any text is refused or converted, and what's converted can be read again" (
  picks: List<u8>,
  noise: Text,
  from: Style,
  to: Style,
) {
  likely = picks.map(pick => "{symbols[Int(pick) % symbols.size]}").join("")
  for text in [likely, noise] {
    converted = convert(text, [], from, to) catch _ { continue }
    expect convert(converted.message, [], to, to).message == converted.message
  }
}
