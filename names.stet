// Chooses the name of each argument.
part proofs/names

import unicode
import ./refusal { Reason }
import ./template { Key }

// A name can't begin with a digit, since it could be taken for a number.
pub fn is_name(text: Str) -> Bool {
  claim if result { can_be_label(text) }

  first = text.chars.first() else return false
  prove if text.chars.all(is_name_char) { can_be_label(text) } by {
    prove every at in 0..text.size { text[at] is not '{' | '}' | ':' } by {
      if text[at] < 128 { ascii_is_a_char(text, at) }
    }
  }

  (first == '_' or unicode.is_letter(first)) and text.chars.all(is_name_char)
}

// Words in scripts such as Devanagari need marks as well as letters.
fn is_name_char(char: Char) -> Bool {
  claim if char is '{' | '}' | ':' { not result }

  char is '_' | '-'
    or unicode.is_letter(char)
    or unicode.category(char) is :decimal_number | :nonspacing_mark | :spacing_mark
}

// If two arguments' own names clash, `later` is the second of them. It's none if a preferred name
// has a part in the fault.
pub data NameFault { reason: Reason, later: Key? = none }

// Returns a name for each key, in the same order.
pub fn choose(keys: Set<Key>, preferred: Map<Key, Text>, snake_case: Bool) -> Set<Text>
    fails NameFault {
  claim succeeds == can_name(keys.keys(), preferred, snake_case)
  claim if succeeds { result.size == keys.size }
  claim if succeeds {
    every at in 0..keys.size {
      result.key_at(at) == name_for(keys.key_at(at), preferred, snake_case)
    }
  }

  for key, name in preferred {
    invariant every done, its_name in preferred {
      _rest.has(done) or (keys.has(done) and is_name(its_name))
    }

    // This is often a count from 1, which would also put the other names on the wrong arguments.
    if not keys.has(key) { fail NameFault { reason: :unknown_argument(key) } }
    if not is_name(name) { fail NameFault { reason: :bad_name(name) } }
  }

  var chosen = Set<Text>()
  for at in 0..keys.size {
    invariant chosen.size == at and every done in 0..at {
      chosen.key_at(done) == name_for(keys.key_at(done), preferred, snake_case)
    }

    key = keys.key_at(at)
    name = preferred.get(key) else own_or_default_name(key, snake_case)
    if not chosen.add(name) {
      earlier = keys.key_at(chosen.position(name) else panic("the name was chosen"))
      later: Key? = if preferred.has(earlier) or preferred.has(key) { none } else { key }
      fail NameFault { reason: :duplicate_name(name), later }
    }
  }

  chosen
}

// A named argument has its own name, and a numbered one gets a default.
fn own_or_default_name(key: Key, snake_case: Bool) -> Text {
  match key {
    :index(index) => "arg{index}"
    :name(name) if snake_case => to_snake_case(name)
    :name(name) => name
  }
}

fn to_snake_case(name: Str) -> Text {
  claim result == in_snake_case(name)

  var spelled = "", follows_small_or_digit = false
  spec var done: [u8] = []
  for char in name.chars {
    invariant done + _rest.bytes == name and spelled == in_snake_case(done)
    invariant follows_small_or_digit == (done.last() is some('a'..='z' | '0'..='9'))

    proof respells_one_more(done, char)
    spec done = done + utf8_of(Int(char))

    if follows_small_or_digit and char is 'A'..='Z' { spelled.push('_') }
    spelled.push_char(if char == '-' { '_' } else { char.lower_ascii() })
    follows_small_or_digit = char is 'a'..='z' | '0'..='9'
  }

  spelled
}

// An argument has the name that's preferred for it, or else its own, or else one from its index.
pub spec fn name_for(key: Key, preferred: Map<Key, Text>, snake_case: Bool) -> [u8] {
  if preferred.get(key) is some(name) { return name }
  match key {
    :index(index) => "arg".bytes + signed_decimal(index)
    :name(name) if snake_case => in_snake_case(name)
    :name(name) => name
  }
}

// This can go by bytes, since no byte of a character outside ASCII is in ASCII.
spec fn in_snake_case(name: [u8]) -> [u8] {
  // The new spelling can't spill into its slot's format or the literal text.
  claim can_be_label(result) == can_be_label(name)
  claim every byte in result { byte is not '-' | 'A'..='Z' }

  // A name that callers already spell this way keeps working.
  claim if every byte in name { byte is not '-' | 'A'..='Z' } { result == name }

  last = name.last() else return []
  before = name[..name.size - 1]
  in_snake_case(before) + respelled(last, before.last())
}

spec fn respelled(byte: u8, previous: u8?) -> [u8] {
  match byte {
    '-' => ['_']
    'A'..='Z' if previous is some('a'..='z' | '0'..='9') => ['_', byte - 'A' + 'a']
    'A'..='Z' => [byte - 'A' + 'a']
    else => [byte]
  }
}

// Whether each preferred name is a name, and is for an argument, and no two arguments would share
// one.
pub spec fn can_name(keys: [Key], preferred: Map<Key, Text>, snake_case: Bool) -> Bool {
  (every key, name in preferred { keys.has(key) and is_name(name) }) and every j in 0..keys.size {
    every i in 0..j {
      name_for(keys[i], preferred, snake_case) != name_for(keys[j], preferred, snake_case)
    }
  }
}

// Whether a name can stand between braces without ending its placeholder or starting a format.
pub spec fn can_be_label(name: [u8]) -> Bool {
  name.size > 0 and every byte in name { byte is not '{' | '}' | ':' }
}
