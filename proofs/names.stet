part of names

proof fn ascii_is_a_char(text: Str, at: Int) {
  require 0 <= at < text.size, text[at] < 128
  claim any char in text.chars { Int(char) == text[at] }
  decreases text.size

  width = utf8_width(text[0])
  if at > 0 {
    rest: Str = text.bytes[width..]
    ascii_is_a_char(rest, at - width)
  }
}

pub proof fn name_is_a_label(key: Key, keys: [Key], preferred: Map<Key, Text>, snake_case: Bool) {
  require can_name(keys, preferred, snake_case), key.is_safe_to_write()
  claim can_be_label(name_for(key, preferred, snake_case))
}
