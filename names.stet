// Chooses the name of each argument.
import unicode
import ./template { Key }

// A name can't begin with a digit, since it could be taken for a number.
pub fn is_name(text: Str) -> Bool {
  first = text.chars.first() else return false
  (first == '_' or unicode.is_letter(first)) and text.chars.all(is_name_char)
}

// Words in scripts such as Devanagari need marks as well as letters.
fn is_name_char(char: Char) -> Bool {
  char is '_' | '-'
    or unicode.is_letter(char)
    or unicode.category(char) is :decimal_number | :nonspacing_mark | :spacing_mark
}

// Returns a name for each key, in the same order.
pub fn choose(keys: Set<Key>) -> List<Text> {
  keys.map(key => match key {
    :index(index) => "arg{index}"
    :name(name) => name
  })
}
