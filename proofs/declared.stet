part of placeholders

proof fn declared_formats_are_kept(
  source: Template,
  target: Template,
  arguments: [DeclaredArgument],
  to: Style,
) {
  spec takes = arguments.map(argument => argument.takes.kind)

  require signature.is_retargeted(source, target, arguments, to)
  require every argument in arguments {
    argument.takes.kind == signature.exact_type_of(argument.source, arguments)
  }

  claim target.can_be_in(to, key => outline.type_of(key, takes))
    == source.can_be_in(to, key => signature.exact_type_of(key, arguments))
  claim not to.is_printf or target.has_exact_types(takes)
}

// Reading, retargeting and writing add up to a conversion, whatever length modifiers were set.
proof fn declared_steps_convert(
  text: [u8],
  from: Style,
  source: Template,
  target: Template,
  written: [u8],
  to: Style,
  arguments: [DeclaredArgument],
) {
  spec general = signature.generalized(arguments)

  require outline.is_read_as(text, from, source), outline.narrows_as(text, from, source)
  require signature.is_retargeted(source, target, arguments, to)
  require outline.is_written_as(target, types_for(to, general), to, written)

  claim is_converted_as_declared(text, from, written, to, arguments)

  if to.is_printf {
    c_types_are_declared(source, target, written, to, arguments)
    narrowing_is_kept(text, from, source, target, written, to, arguments)
  }

  prove every retyped: Template {
    if signature.has_declared_lengths(source, retyped, arguments)
        and group.is_retargeted(retyped, target, general, to) {
      is_converted(text, from, written, to, general)
    }
  } by {
    prove outline.is_read_as(text, from, retyped)
    prove are_typed(retyped, general, to)
    steps_convert(text, from, retyped, target, written, to, general)
  }
}

proof fn c_types_are_declared(
  source: Template,
  target: Template,
  written: [u8],
  to: Style,
  arguments: [DeclaredArgument],
) {
  spec takes = types_for(to, signature.generalized(arguments))

  require to.is_printf, signature.is_retargeted(source, target, arguments, to)
  require outline.is_written_as(target, takes, to, written)
  require every slot in source.slots {
    slot.format.notation != :character or slot.format.length is not "h" | "hh"
  }

  claim reads_declared_c_types(written, to, arguments)

  found = outline.of(written, to) else return
  prove outline.are_written_as(target.slots, takes, to, found.placeholders)
}

proof fn narrowing_is_kept(
  text: [u8],
  from: Style,
  source: Template,
  target: Template,
  written: [u8],
  to: Style,
  arguments: [DeclaredArgument],
) {
  spec takes = types_for(to, signature.generalized(arguments))

  require outline.narrows_as(text, from, source)
  require to.is_printf, signature.is_retargeted(source, target, arguments, to)
  require outline.is_written_as(target, takes, to, written)

  claim keeps_narrowing(text, from, written, to, arguments)

  found = outline.of(written, to) else return
  prove outline.are_written_as(target.slots, takes, to, found.placeholders)
}
