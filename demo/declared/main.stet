// Converts a message for callers that pass a folder and then a 64-bit count, and reports the
// translation that misspells a name.
import placeholders { Declared, Translation }

fn main() {
  message = `{count} files in {folder}`
  translations = [
    Translation { locale: "de", text: `Eine Datei in {folder}` },
    Translation { locale: "fr", text: `{count} fichiers dans {dossier}` },
  ]

  declaration = [
    Declared { source: :name("folder"), takes: :text },
    Declared { source: :name("count"), takes: :integer64 },
  ]

  converted =
    placeholders.convert_declared(message, translations, :named, :numbered_printf, declaration)
  Console.print(converted.message)
  for each in converted.translations { Console.print("{each.locale}: {each.text}") }
  for each in converted.left_out { Console.print("left out {each.refusal}") }
}
