part of placeholders

// Reading, retargeting and writing add up to a conversion.
proof fn steps_convert(
  source: [u8],
  from: Style,
  parsed: Template,
  retargeted: Template,
  text: [u8],
  to: Style,
  arguments: [Argument],
) {
  require outline.is_read_as(source, from, parsed)
  require group.is_retargeted(parsed, retargeted, arguments, to)
  require outline.is_written_as(retargeted, types_for(to, arguments), to, text),
    are_typed(parsed, arguments, to)
  claim is_converted(source, from, text, to, arguments)

  before = outline.of(source, from) else return
  after = outline.of(text, to) else return
  prove outline.are_read_as(before.placeholders, from, parsed.slots)
  prove outline.are_written_as(retargeted.slots, types_for(to, arguments), to, after.placeholders)
  prove every at, slot in parsed.slots {
    every number, argument in arguments {
      if argument.source == slot.key
          and (not to.is_printf or retargeted.slots[at].key == :index(number)) {
        specifiers.is_carried_over(
          before.placeholders[at].text,
          from,
          after.placeholders[at].text,
          to,
          argument.takes,
        )
          and specifiers.can_print(before.placeholders[at].text, from, argument.takes)
          and specifiers.can_print(after.placeholders[at].text, to, argument.takes)
      }
    }
  } by {
    prove specifiers.is_written_as(slot.format, argument.takes, to, after.placeholders[at].text)
    specifiers.carries_over(
      before.placeholders[at].text,
      from,
      slot.format,
      after.placeholders[at].text,
      to,
      argument.takes,
    )
  }
}

// Only the writer for printf is told the arguments' types.
spec fn types_for(style: Style, arguments: [Argument]) -> [ArgumentType] {
  if style.is_printf { arguments.map(argument => argument.takes) } else { [] }
}

spec fn are_typed(parsed: Template, arguments: [Argument], to: Style) -> Bool {
  every argument in arguments {
    (not to.is_printf or argument.takes is :text | :integer | :float)
      and every slot in parsed.slots {
        argument.source != slot.key or types.fits(argument.takes, slot.format.takes())
      }
  }
}

proof fn keeps_formats(parsed: Template, retargeted: Template, arguments: [Argument], to: Style) {
  require group.is_retargeted(parsed, retargeted, arguments, to), are_typed(parsed, arguments, to)
  claim retargeted.can_be_in(to) == parsed.can_be_in(to)
  claim not to.is_printf or retargeted.suits(types_for(to, arguments))

  prove every at, slot in parsed.slots { retargeted.slots[at].format == slot.format }
}
