import placeholders { Converted, Style, Translation, convert }

// Converts a message that has no translations.
pub fn alone(message: Str, from: Style, to: Style) -> Text {
  convert(message, [], from, to).message
}

// Converts a message and its translations, whose locales are "t1", "t2" and so on.
pub fn together(texts: [Str], from: Style, to: Style) -> Converted {
  translations = List.filled_by(texts.size - 1, at => {
    Translation { locale: "t{at + 1}", text: texts[at + 1] }
  })

  convert(texts[0], translations, from, to)
}

pub fn texts_of(converted: Converted) -> List<Text> {
  [converted.message] + converted.translations.map(translation => translation.text)
}
