part of placeholders

// Reading, retargeting and writing add up to a conversion.
proof fn steps_convert(
  source: [u8],
  from: Style,
  parsed: Template,
  retargeted: Template,
  text: [u8],
  to: Style,
  arguments: [Argument],
) {
  require outline.is_read_as(source, from, parsed)
  require group.is_retargeted(parsed, retargeted, arguments, to)
  require outline.is_written_as(retargeted, to, text)
  claim is_converted(source, from, text, to, arguments)
}
