// Respells a web app's names for code that writes them in snake case.
import placeholders { Translation }

fn main() {
  message = `{userName} sent {file-count:d} files`
  translations = [Translation { locale: "de", text: `{file-count} Dateien von {userName}` }]

  converted = placeholders.convert(message, translations, :named, :named, snake_case: true)
  Console.print(converted.message)
  for each in converted.translations { Console.print("{each.locale}: {each.text}") }
  for argument in converted.arguments { Console.print("{argument.source} is now {argument.name}") }
}
