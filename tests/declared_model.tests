// The model of `convert_declared`. Each generated text has to print what it did, or be left out for
// a fault that it really has. The model judges one text at a time, and never sees the others.
import placeholders {
  Declared, DeclaredReason, DeclaredRefusal, DeclaredType, Key, Style, Translation,
  convert_declared,
}
import ./generator {
  Draft, Index, Shape, Source, bare, every_text, indexes_in, is_printf, jumble, own_or_default_name,
  source_key, source_of, source_text,
}
import ./meaning { Kind, is_meant_for, printed, value_of }

// The declaration is in the Map's order.
data Setting {
  declared: Map<Index, DeclaredType>,
  from: Style,
  to: Style,
  snake_case: Bool = false,
}

table kind_of(takes: DeclaredType) -> Kind {
  :text                  => :text
  :integer or :integer64 => :integer
  :float                 => :float
}

// Every fault that a text has, each with its byte offset.
fn Setting.faults(self, source: Source) -> List<(Size, DeclaredReason)> {
  var faults = List<(Size, DeclaredReason)>()
  for at, piece in source.pieces {
    :slot(index, shape) = piece else continue
    before = Source { ..source, pieces: source.pieces[..at] }
    after = Source { ..source, pieces: source.pieces[at + 1..] }
    for reason in @slot_faults(index, shape, indexes_in(before), indexes_in(after)) {
      faults.push((source_text(before, @from).size, reason))
    }
  }

  faults
}

// `before` and `after` are the arguments of the text's other slots.
fn Setting.slot_faults(
  self,
  index: Index,
  shape: Shape,
  before: [Index],
  after: [Index],
) -> List<DeclaredReason> {
  key = source_key(index, @from)
  takes = @declared.get(index) else return [:undeclared(key)]
  var reasons = List<DeclaredReason>()
  if not is_meant_for(shape, @from, kind_of(takes)) { reasons.push(:wrong_type(key, takes)) }
  if shape == :native and is_printf(@from) != is_printf(@to) {
    reasons.push(
      :general(:no_equivalent(if is_printf(@from) { :minimum_digits } else { :padding }))
    )
  }

  earlier = copy @declared.keys()[..@declared.keys().find(index) else panic("it's declared")]
  if is_printf(@to) and earlier.any(other => not before.has(other) and not after.has(other)) {
    reasons.push(:general(:skipped))
  }

  if @to == :sequential {
    if before.has(index) { reasons.push(:general(:repeated)) }
    if earlier.any(other => after.has(other)) { reasons.push(:general(:reordered)) }
  }

  reasons
}

fn Setting.name(self, index: Index) -> Text { own_or_default_name(index, @from, @snake_case) }

fn Setting.shared_name(self) -> Text? {
  names = @declared.map((index, _) => @name(index))
  names.first_where(name => names.count(other => other == name) > 1)
}

fn Setting.check_text(self, source: Source, text: Str) {
  expect @faults(source).is_empty()
  values = Map.of_pairs(@declared.map((index, takes) => (index, value_of(index, kind_of(takes)))))
  passed = List.filled_by(values.size, at => {
    (if @to == :named { @name(values.keys()[at]) } else { "{at}" }, values.values()[at])
  })

  expect printed(text, @to, passed) == meaning.of(source.pieces, @from, values)

  // No literal has an "l" or an "h", so any in the text are length modifiers.
  long_slots = indexes_in(source).count(index => @declared.get(index) == DeclaredType.integer64)
  expect text.count("l") == if is_printf(@to) { 2 * long_slots } else { 0 }
  narrowing = source.pieces.sum(piece => match piece {
    :slot(index, shape) if @declared.get(index) == DeclaredType.integer =>
      shape.in_printf.count("h")
    else => 0
  })

  expect text.count("h") == if is_printf(@from) and is_printf(@to) { narrowing } else { 0 }
}

fn Setting.check_refusal(self, source: Source, locale: Text?, refusal: DeclaredRefusal) {
  expect refusal.locale == locale
  expect refusal.offset is some(offset) and @faults(source).has((offset, refusal.reason))
}

fn Setting.check(self, message: Source, sources: [Source]) {
  declaration =
    @declared.map((index, takes) => Declared { source: source_key(index, @from), takes })
  translations = List.filled_by(sources.size, at => {
    Translation { locale: "{at}", text: source_text(sources[at], @from) }
  })

  converted = convert_declared(
    source_text(message, @from),
    translations,
    @from,
    @to,
    declaration,
    snake_case: @snake_case,
  ) catch refusal {
    if @shared_name() is some(name) {
      expect refusal == DeclaredRefusal { reason: :general(:duplicate_name(name)) }
    } else {
      @check_refusal(message, none, refusal)
    }

    return
  }

  expect @shared_name() is none
  expect converted.arguments.map(argument => (argument.source, argument.name, argument.takes))
    == @declared.map((index, takes) => (source_key(index, @from), @name(index), takes))
  @check_text(message, converted.message)

  positions = List.filled_by(sources.size, at => at)
  good = positions.filter(at => @faults(sources[at]).is_empty())
  expect converted.translations.map(each => each.locale) == good.map(at => "{at}")
  for at, each in converted.translations { @check_text(sources[good[at]], each.text) }

  expect converted.left_out.map(each => Int(each.position))
    == positions.filter(at => not good.has(at))
  for each in converted.left_out {
    @check_refusal(sources[each.position], "{each.position}", each.refusal)
  }
}

// Random slots seldom fit a declaration, so this drops those that are at fault.
fn Setting.without_faults(self, source: Source) -> Source {
  var kept = Source { pieces: [] }
  for piece in source.pieces {
    kept.pieces.push(piece)
    if not @faults(kept).is_empty() { _ = kept.pieces.pop() }
  }

  kept
}

test "under a declaration, each text prints what it did, or has the fault that's reported" (
  message: Draft,
  translations: List<Draft>,
  setting: Setting,
) {
  sources = translations.map(source_of).flat_map(source => [source, setting.without_faults(source)])
  setting.check(source_of(message), sources)
  setting.check(setting.without_faults(source_of(message)), sources)
}

test "convert_declared agrees with its model on up to three slots, under every declared order" {
  from = each(Style.all)
  to = each(Style.all)
  texts = every_text([:slot(0, :plain), :slot(1, :plain), :slot(2, :plain)], 3)
  sources = texts.flat_map(pieces => [Source { pieces }, bare(pieces)])
  for order in texts {
    declared = Map.of(indexes_in(Source { pieces: order }), index => (index, DeclaredType.text))
    setting = Setting { declared, from, to }
    setting.check(Source { pieces: [] }, sources)
    for message in sources { setting.check(message, []) }
  }
}

test "convert_declared agrees with its model on every shape, under every declared type" {
  declared: Map<Index, DeclaredType> = Map.of_pairs([(0, each(DeclaredType.all))])
  setting = Setting { declared, from: each(Style.all), to: each(Style.all) }
  sources = Shape.all.map(shape => Source { pieces: [:accent, :percent, :slot(0, shape), :close] })
  for message in sources { setting.check(message, sources) }
}

test "any translation is converted or left out just as it would be as the message" (
  picks: List<List<u8>>,
  noise: Text,
  setting: Setting,
) {
  Setting { declared, from, to, .. } = setting
  declaration = declared.map((index, takes) => Declared { source: source_key(index, from), takes })
  texts = picks.map(bytes => jumble(bytes)) + [noise]
  group = convert_declared(
    "",
    texts.map(text => Translation { locale: "de", text }),
    from,
    to,
    declaration,
  )

  var converted = List<Text>(), left_out = List<(Size, DeclaredRefusal)>()
  for position, text in texts {
    alone = convert_declared(text, [], from, to, declaration) catch refusal {
      left_out.push((position, DeclaredRefusal { ..refusal, locale: "de" }))
      continue
    }

    expect alone.arguments == group.arguments
    converted.push(alone.message)
  }

  expect group.translations.map(each => each.text) == converted
  expect group.left_out.map(each => (each.position, each.refusal)) == left_out
}
