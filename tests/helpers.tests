// Builds the inputs of a conversion, and picks its results apart.
import placeholders {
  Converted, Declared, DeclaredConverted, DeclaredReason, DeclaredType, Key, Style, Translation,
  convert,
}

// Each entry is a locale and its text.
pub fn labeled(texts: [(Str, Str)]) -> List<Translation> {
  texts.map(((locale, text)) => Translation { locale, text })
}

pub fn declare(entries: [(Key, DeclaredType)]) -> List<Declared> {
  entries.map(((source, takes)) => Declared { source, takes })
}

// Converts a message that has no translations.
pub fn alone(message: Str, from: Style, to: Style) -> Text {
  convert(message, [], from, to).message
}

// Converts a message and its translations, whose locales are "t1", "t2" and so on.
pub fn together(texts: [Str], from: Style, to: Style) -> Converted {
  translations = List.filled_by(texts.size - 1, at => {
    Translation { locale: "t{at + 1}", text: texts[at + 1] }
  })

  convert(texts[0], translations, from, to)
}

// Converts a message that has no translations to the named style, with these preferred names.
pub fn with_names(message: Str, from: Style, take names: List<(Key, Text)>) -> Converted {
  convert(message, [], from, :named, Map.of_pairs(names))
}

pub fn texts_of(converted: Converted) -> List<Text> {
  [converted.message] + converted.translations.map(translation => translation.text)
}

pub fn names_of(converted: DeclaredConverted) -> List<Text> {
  converted.arguments.map(argument => argument.name)
}

pub fn faults_of(converted: DeclaredConverted) -> List<(Size, Text?, Size?, DeclaredReason)> {
  converted.left_out.map(each => {
    (each.position, each.refusal.locale, each.refusal.offset, each.refusal.reason)
  })
}

// Returns what a call's refusal says.
pub fn sentence<T, E: Shown>(call: fn() -> T fails E) -> Text {
  _ = call() catch refusal { return "{refusal}" }
  "it was converted"
}
