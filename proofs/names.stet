part of names

proof fn ascii_is_a_char(text: Str, at: Int) {
  require 0 <= at < text.size, text[at] < 128
  claim any char in text.chars { Int(char) == text[at] }
  decreases text.size

  chars = text.chars.remaining()
  width = utf8_width(text[0])
  prove utf8_whole(text, 0)
  prove chars.size > 0 and Int(chars[0]) == utf8_point(text, 0)
  if at > 0 {
    prove width <= at and is_utf8(text.bytes[width..])
    rest: Str = text.bytes[width..]
    ascii_is_a_char(rest, at - width)
    prove chars[1..] == rest.chars.remaining()
  }
}

pub proof fn name_is_a_label(key: Key, keys: [Key], preferred: Map<Key, Text>) {
  require can_name(keys, preferred), key.is_safe_to_write()
  claim can_be_label(name_for(key, preferred))
}
