part of placeholders

// Reading, retargeting and writing add up to a conversion.
proof fn steps_convert(
  source: [u8],
  from: Style,
  parsed: Template,
  retargeted: Template,
  text: [u8],
  to: Style,
  arguments: [Argument],
) {
  require outline.is_read_as(source, from, parsed)
  require group.is_retargeted(parsed, retargeted, arguments, to)
  require outline.is_written_as(retargeted, types_for(to, arguments), to, text),
    are_typed(parsed, arguments, to)
  claim is_converted(source, from, text, to, arguments)

  before = outline.of(source, from) else return
  after = outline.of(text, to) else return
  prove outline.are_written_as(retargeted.slots, types_for(to, arguments), to, after.placeholders)
  prove every at, slot in parsed.slots {
    every number, argument in arguments {
      if argument.source == slot.key
          and (not to.is_printf or retargeted.slots[at].key == :index(number)) {
        specifiers.is_carried_over(
          before.placeholders[at].text,
          from,
          after.placeholders[at].text,
          to,
          argument.takes,
        )
          and specifiers.can_print(before.placeholders[at].text, from, argument.takes)
          and specifiers.can_print(after.placeholders[at].text, to, argument.takes)
      }
    }
  } by {
    specifiers.carries_over(
      before.placeholders[at].text,
      from,
      slot.format,
      after.placeholders[at].text,
      to,
      argument.takes,
    )
  }
}

// Only the writer for printf is told the arguments' types.
spec fn types_for(style: Style, arguments: [Argument]) -> [ArgumentType] {
  if style.is_printf { arguments.map(argument => argument.takes) } else { [] }
}

spec fn are_typed(parsed: Template, arguments: [Argument], to: Style) -> Bool {
  every argument in arguments {
    (not to.is_printf or argument.takes is :text | :integer | :float)
      and every slot in parsed.slots {
        argument.source != slot.key or types.fits(argument.takes, slot.format.takes())
      }
  }
}

spec fn is_retargeted(sources: [Template], converted: Group, to: Style) -> Bool {
  converted.templates.size == sources.size and every at, each in sources {
    group.is_retargeted(each, converted.templates[at], converted.arguments, to)
      and are_typed(each, converted.arguments, to)
  }
}

proof fn formats_are_kept(sources: [Template], converted: Group, to: Style) {
  spec takes = types_for(to, converted.arguments)

  require is_retargeted(sources, converted, to)
  require not to.is_printf or every argument in converted.arguments {
    argument.takes == group.exact_type_of(argument.source, sources)
  }

  claim every at, each in sources {
    converted.templates[at].can_be_in(to, key => outline.type_of(key, takes))
        == each.can_be_in(to, key => group.exact_type_of(key, sources))
      and (not to.is_printf or converted.templates[at].has_exact_types(takes))
  }
}

proof fn texts_are_converted(
  message: Str,
  translations: [Translation],
  from: Style,
  sources: [Template],
  converted: Group,
  texts: [Text],
  to: Style,
) {
  spec arguments = converted.arguments

  require sources.size == translations.size + 1,
    texts.size == sources.size,
    is_retargeted(sources, converted, to)
  require outline.is_read_as(message, from, sources[0])
  require every at, translation in translations {
    outline.is_read_as(translation.text, from, sources[at + 1])
  }

  require every at, each in converted.templates {
    outline.is_written_as(each, types_for(to, arguments), to, texts[at])
  }

  claim is_converted(message, from, texts[0], to, arguments) by {
    steps_convert(message, from, sources[0], converted.templates[0], texts[0], to, arguments)
  }

  claim every at, translation in translations {
    is_converted(translation.text, from, texts[at + 1], to, arguments)
  } by {
    next = at + 1
    steps_convert(
      translation.text,
      from,
      sources[next],
      converted.templates[next],
      texts[next],
      to,
      arguments,
    )
  }
}
