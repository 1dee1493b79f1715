// Small models of the two formatters, for the formats in generator.tests. Nothing here uses the
// package's own readers or writers.
import printf

pub type Value = text(Text) | integer(Int) | float(F64)

fn Value.as_argument(self) -> printf.Arg {
  match self {
    :text(text) => :text(text)
    :integer(number) => :int(number)
    :float(number) => :float(number)
  }
}

pub fn by_printf(text: Str, values: [Value]) -> Text {
  printf.format(text, values.map(value => value.as_argument()))
}

// Each value is under its name, or its number as text.
pub fn by_braces(text: Text, values: Map<Text, Value>) -> Text {
  var rest: Str = text, output = ""
  while rest.next_char() is some(char) {
    if char is '{' | '}' and rest.strip_prefix("{char}") is some(after) {
      output.push_char(char)
      rest = rest[rest.size - after.size..]
    } else if char == '{' {
      (field, after) = rest.cut('}')
      (label, specifier) = field.cut(':')
      value = values.get(label) else panic("no value is passed for {label}")
      output.add(one_by_braces(specifier else "", value))
      rest = after else panic("a brace isn't closed")
    } else {
      expect char != '}'
      output.push_char(char)
    }
  }

  output
}

// Reads "[align][+][0][width][.precision][letter]".
fn one_by_braces(specifier: Text, value: Value) -> Text {
  unaligned = specifier.trim_chars(ascii_set("<>^"))
  extents = unaligned.trim_chars(ascii_set("+sdxf"))
  (width_digits, digits) = extents.cut('.')
  width = if width_digits.is_empty() { 0 } else { width_digits.to_int() else panic("not a width") }
  sign = if unaligned.starts_with("+") { "+" } else { "" }
  zeros = if extents.starts_with("0") { width_digits } else { "" }
  precision = if digits is some(count) { ".{count}" } else { "" }
  letter = if specifier.bytes.last() is some(last) and last.is_letter() {
    Char(last)
  } else {
    match value {
      :text(_) => 's'
      :integer(_) => 'd'
      :float(_) => 'g'
    }
  }

  shown = by_printf("%{sign}{zeros}{precision}{letter}", [value])
  room = max(width - shown.size, 0)
  on_left = match specifier.get(0) {
    some('<') => 0
    some('>') => room
    some('^') => room / 2
    else => if value is :text(_) { 0 } else { room }
  }

  "{" ".repeat(on_left)}{shown}{" ".repeat(room - on_left)}"
}

// These are Python's own answers.
test "the model of str.format prints what Python does" {
  values: Map<Text, Value> =
    Map.of_pairs([("t", :text("abc")), ("i", :integer(42)), ("f", :float(2.5))])
  expect by_braces(`{{{t:6}|{t:>6.2}|{t:^6}}}`, values) == `{abc   |    ab| abc  }`
  expect by_braces(`{i:6}|{i:<5d}|{i:+05}|{i:x}`, values) == "    42|42   |+0042|2a"
  expect by_braces(`{f}|{f:.2}|{f:05}|{f:8.2f}`, values) == "2.5|2.5|002.5|    2.50"
}
