// Moves a printf message and its German translation to named placeholders, and then shows why they
// can't be sequential.
import placeholders { Key, Translation }

fn main() {
  message = "%s paid %.2f (%d%% off)"
  translations = [Translation { locale: "de", text: "%3$d%% Rabatt: %2$.2f von %1$s" }]
  names: Map<Key, Text> =
    Map.of_pairs([(:index(0), "user"), (:index(1), "amount"), (:index(2), "discount")])

  converted =
    placeholders.convert(message, translations, from: :sequential, to: :named, names: names)
  Console.print(converted.message)
  for each in converted.translations { Console.print("{each.locale}: {each.text}") }
  for position, argument in converted.arguments {
    Console.print("argument {position} is {argument.name}, {argument.takes.description}")
  }

  _ = placeholders.convert(
    converted.message,
    converted.translations,
    from: :named,
    to: :sequential,
  ) catch refusal {
    Console.print("refused: {refusal}")
  }
}
