part of names

proof fn ascii_is_a_char(text: Str, at: Int) {
  require 0 <= at < text.size, text[at] < 128
  claim any char in text.chars { Int(char) == text[at] }
  decreases text.size

  width = utf8_width(text[0])
  if at > 0 {
    rest: Str = text.bytes[width..]
    ascii_is_a_char(rest, at - width)
  }
}

proof fn only_ascii_is_respelled(start: [u8], ending: [u8]) {
  require every byte in ending { byte >= 128 }
  claim in_snake_case(start + ending) == in_snake_case(start) + ending

  if ending.size > 0 { only_ascii_is_respelled(start, ending[..ending.size - 1]) }
}

proof fn respells_one_more(done: [u8], char: Char) {
  spec bytes = utf8_of(Int(char))

  claim in_snake_case(done + bytes)
    == in_snake_case(done) + if Int(char) < 128 { respelled(bytes[0], done.last()) } else { bytes }

  if Int(char) >= 128 { only_ascii_is_respelled(done, bytes) }
}
