// The model of `convert`. A generated group has to print what it did, or be refused for its first
// fault. Nothing here uses the package's own readers or writers.
import placeholders { ArgumentType, Converted, Key, Reason, Refusal, Style, Translation, convert }
import ./generator {
  Draft, Index, Piece, Shape, Source, bare, every_text, indexes_in, is_printf, own_or_default_name,
  source_key, source_of, source_text,
}
import ./helpers { texts_of }
import ./meaning { Kind, is_meant_for, printed, value_of }

// Two of these are an argument's own or default name, and the last isn't a name.
table Name | spelling: Str {
  user     | "user"
  size     | "größe"
  own      | "d"
  default  | "arg1"
  bad      | "1st"
}

// `preferred` has a name for some indexes, which needn't be in use.
data Case {
  texts: List<Source>,
  from: Style,
  to: Style,
  preferred: Map<Index, Name> = Map(),
  snake_case: Bool = false,
}

table kinds_of(takes: ArgumentType) -> List<Kind> {
  :anything      => [:text, :integer, :float]
  :number        => [:integer, :float]
  :text_or_float => [:text, :float]
  :text          => [:text]
  :integer       => [:integer]
  :float         => [:float]
}

fn Case.order(self) -> List<Index> {
  var order = List<Index>()
  for index in @texts.flat_map(indexes_in) { order.push_unique(index) }
  if @from == :named { order } else { order.sorted() }
}

fn Case.name(self, index: Index) -> Text {
  if @preferred.get(index) is some(name) { return name.spelling }
  own_or_default_name(index, @from, @snake_case)
}

fn Case.can_reach(self, source: Source) -> Bool {
  used = indexes_in(source)
  match @to {
    :sequential => used == @order().first_items(used.size)
    :numbered_printf => Set.of(used) == Set.of(@order().first_items(Set.of(used).size))
    :numbered | :named => true
  }
}

// The shapes of one argument's slots in the first few texts.
fn Case.shapes(self, index: Index, text_count: Int) -> List<Shape> {
  @texts[..text_count].flat_map(source => source.pieces).filter_map(piece => {
    if piece is :slot(used, shape) and used == index { some(shape) } else { none }
  })
}

fn Case.kinds_for(self, shapes: [Shape]) -> List<Kind> {
  Kind.all.filter(kind => shapes.all(shape => is_meant_for(shape, @from, kind)))
}

// printf needs one kind, and takes the first.
fn Case.kinds(self, index: Index) -> List<Kind> {
  kinds = @kinds_for(@shapes(index, @texts.size))
  if is_printf(@to) { copy kinds.first_items(1) } else { kinds }
}

fn Case.lengths_agree(self, shapes: [Shape]) -> Bool {
  lengths = shapes.map(shape => (shape.in_printf.count("l"), shape.in_printf.count("h")))
  not (is_printf(@from) and is_printf(@to) and Set.of(lengths).size > 1)
}

// Returns the position of the first text that makes some argument's shapes disagree.
fn Case.find_conflict(self, agree: fn([Shape]) -> Bool) -> Int? {
  for at in 0..@texts.size {
    if @order().any(index => not agree(@shapes(index, at + 1))) { return at }
  }

  none
}

// Returns the first argument that would get an earlier one's name, after that earlier one.
fn Case.find_clash(self) -> (Index, Index)? {
  order = @order()
  for at, later in order {
    earlier = order[..at].first_where(index => @name(index) == @name(later)) else continue
    return (earlier, later)
  }

  none
}

// Returns the position of the text that has an argument's first slot, and the slot's byte offset.
fn Case.first_slot(self, index: Index) -> (Int, Size) {
  for position, source in @texts {
    at = source.pieces.find_where(piece => piece is :slot(used, _) and used == index) else continue
    return (position, source_text(Source { ..source, pieces: source.pieces[..at] }, @from).size)
  }

  panic("every argument has a slot")
}

type Fault = unknown_argument | bad_name | duplicate_name | types | lengths | disorder | format

fn fault_of(reason: Reason) -> Fault? {
  match reason {
    :unknown_argument(_) => :unknown_argument
    :bad_name(_) => :bad_name
    :duplicate_name(_) => :duplicate_name
    :type_conflict(_, _, _) => :types
    :length_conflict(_) => :lengths
    :reordered | :repeated | :skipped => :disorder
    :no_equivalent(_) => :format
    else => none
  }
}

// Returns the group's first fault, and the position of the text that has it.
fn Case.first_fault(self) -> (Fault, Int?)? {
  order = @order()
  for index, name in @preferred {
    if not order.has(index) { return (:unknown_argument, none) }
    if name == :bad { return (:bad_name, none) }
  }

  // A fault that no preferred name has a part in can only be found in the texts.
  if @find_clash() is some((earlier, later)) {
    if @preferred.has(earlier) or @preferred.has(later) { return (:duplicate_name, none) }
    return (:duplicate_name, @first_slot(later).0)
  }

  if @find_conflict(shapes => not @kinds_for(shapes).is_empty()) is some(at) { return (:types, at) }
  if @find_conflict(shapes => @lengths_agree(shapes)) is some(at) { return (:lengths, at) }
  if @texts.find_where(source => not @can_reach(source)) is some(at) { return (:disorder, at) }
  if is_printf(@from) == is_printf(@to) { return none }
  (:format, try @find_conflict(shapes => not shapes.has(:native)))
}

fn Case.convert(self) -> Converted {
  translations = List.filled_by(@texts.size - 1, at => {
    Translation { locale: "{at + 1}", text: source_text(@texts[at + 1], @from) }
  })

  preferred: Map<Key, Text> =
    Map.of_pairs(@preferred.map((index, name) => (source_key(index, @from), "{name.spelling}")))
  convert(source_text(@texts[0], @from), translations, @from, @to, preferred, @snake_case)
}

fn Case.check(self) {
  if @first_fault() is some((fault, text)) {
    expect @convert() fails Refusal { reason, locale, offset }
      and fault_of(reason) == fault
      and offset.map(_ => locale else "0") == text.map(at => "{at}")

    if text is not none and @find_clash() is some((_, later)) {
      expect @convert() fails Refusal { offset: byte, .. } and byte == @first_slot(later).1
    }

    return
  }

  converted = @convert()
  expect converted.arguments.map(argument => (argument.source, argument.name))
    == @order().map(index => (source_key(index, @from), @name(index)))
  expect converted.translations.size == @texts.size - 1
  for at, translation in converted.translations { expect translation.locale == "{at + 1}" }
  expect converted.arguments.map(argument => kinds_of(argument.takes))
    == @order().map(index => @kinds(index))

  // An argument whose type is open gets each kind of value in turn.
  for turn in 0..Kind.all.size {
    values = Map.of(@order(), index => {
      kinds = @kinds(index)
      (index, value_of(index, kinds[turn % kinds.size]))
    })

    passed = List.filled_by(values.size, at => {
      (if @to == :named { converted.arguments[at].name } else { "{at}" }, values.values()[at])
    })

    for at, text in texts_of(converted) {
      expect printed(text, @to, passed) == meaning.of(@texts[at].pieces, @from, values)
    }
  }
}

// Random shapes seldom agree, so this gives a slot that conflicts its argument's first shape.
// It also leaves out the shape that can't be carried over.
fn Case.without_conflicts(self) -> Case {
  var case = self, seen = Map<Index, List<Shape>>()
  for edit source in case.texts {
    for edit piece in source.pieces {
      :slot(index, shape) = piece else continue
      edit shapes = seen.get_or_insert(index, [])
      wanted: Shape = if shape == :native { :plain } else { shape }
      agrees = not @kinds_for(shapes + [wanted]).is_empty() and @lengths_agree(shapes + [wanted])
      chosen = if agrees { wanted } else { shapes[0] }
      shapes.push(chosen)
      piece = :slot(index, chosen)
    }
  }

  case
}

test "a group prints what it did, or is refused for its first fault" (
  message: Draft,
  translations: List<Draft>,
  from: Style,
  to: Style,
  preferred: Map<Index, Name>,
) {
  texts = ([message] + translations).map(source_of)
  unnamed = Case { texts, from, to, snake_case: each(false, true) }
  for case in [unnamed, Case { ..unnamed, preferred }] {
    case.check()
    case.without_conflicts().check()
  }
}

test "convert agrees with its model on every pair of texts with up to three slots" {
  from = each(Style.all)
  to = each(Style.all)
  texts = every_text([:slot(0, :plain), :slot(1, :plain), :slot(2, :plain)], 3)
  for message in texts {
    for pieces in texts {
      Case { texts: [Source { pieces: message }, Source { pieces }], from, to }.check()
      Case { texts: [bare(message), Source { pieces }], from, to }.check()
    }
  }
}

test "convert agrees with its model on every two shapes for an argument, in one text or in two" {
  from = each(Style.all)
  to = each(Style.all)
  for first in Shape.all {
    for second in Shape.all {
      texts = [bare([:slot(0, first)]), Source { pieces: [:digit, :slot(0, second), :dollar] }]
      Case { texts, from, to }.check()
      Case { texts: [Source { pieces: [:slot(0, first), :slot(0, second)] }], from, to }.check()
    }
  }
}

test "convert agrees with its model on every short mix of braces, percent signs and a slot" {
  from = each(Style.all)
  to = each(Style.all)
  for message in every_text([:slot(0, :plain), :percent, :open, :close, :letter, :digit], 4) {
    Case { texts: [Source { pieces: message }], from, to }.check()
    Case { texts: [bare(message)], from, to }.check()
  }
}

test "convert agrees with its model on every choice of names for two arguments and an unused one" {
  from = each(Style.all)
  to = each(Style.all)
  texts = [bare([:slot(0, :plain), :slot(1, :plain)]), Source { pieces: [:slot(0, :plain)] }]
  snake_case = each(false, true)
  choices: List<Name?> = [none] + Name.all.map(name => some(name))
  for first in choices {
    for second in choices {
      for unused in choices {
        var preferred = Map<Index, Name>()
        if first is some(name) { preferred[0] = name }
        if second is some(name) { preferred[1] = name }
        if unused is some(name) { preferred[2] = name }
        Case { texts, from, to, preferred, snake_case }.check()
      }
    }
  }
}

test "convert agrees with its model on own names that may clash, with a preferred name or none" {
  to = each(Style.all)
  choice: (Index, Name)? = each(none, (0, :own), (0, :user), (1, :own), (3, :own), (3, :user))
  var preferred = Map<Index, Name>()
  if choice is some((index, name)) { preferred[index] = name }
  pieces: List<Piece> = [:slot(0, :plain), :slot(1, :plain), :slot(3, :plain), :accent]
  for message in every_text(pieces, 2) {
    for translation in every_text(pieces, 3) {
      texts = [Source { pieces: message }, Source { pieces: translation }]
      Case { texts, from: :named, to, preferred, snake_case: true }.check()
    }
  }
}
