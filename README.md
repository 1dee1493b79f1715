# placeholders

Converts message templates among sequential, numbered and named placeholder styles, and keeps every argument attached to the right slot across all translations.

Add it to your project with `stet add DIR local/placeholders`, where DIR is this folder. Then:

```stet
import local/placeholders { Key, Translation }

fn main() {
  message = "%s paid %.2f (%d%% off)"
  translations = [Translation { locale: "de", text: "%3$d%% Rabatt: %2$.2f von %1$s" }]
  names: Map<Key, Text> =
    Map.of_pairs([(:index(0), "user"), (:index(1), "amount"), (:index(2), "discount")])

  converted = placeholders.convert(message, translations, :sequential, :named, names)
  Console.print(converted.message)
  for each in converted.translations { Console.print("{each.locale}: {each.text}") }
  for position, argument in converted.arguments {
    Console.print("argument {position} is {argument.name}, {argument.takes.description}")
  }
}
```
```text
{user} paid {amount:.2f} ({discount:d}% off)
de: {discount:d}% Rabatt: {amount:.2f} von {user}
argument 0 is user, text
argument 1 is amount, a float
argument 2 is discount, an integer
```

demo/main.stet also handles a refusal. For Python, `stet build --lib python placeholders.stet -o dist/python` builds a wheel with the same `convert`.

## Styles

| Style | Looks like | Formatter | Literals | As a target, it refuses a text that |
|-|-|-|-|-|
| `:sequential` | `%s`, `%5.2f` | C's printf | `%%` | reorders, repeats or skips arguments |
| `:numbered_printf` | `%1$s`, `%2$5.2f` | POSIX's printf | `%%` | skips an argument |
| `:numbered` | `{0}`, `{1:5.2f}` | Python's `str.format` | `{{`, `}}` | |
| `:named` | `{user}`, `{amount:5.2f}` | Python's `str.format` | `{{`, `}}` | |

Any text may leave off the last arguments. As a source, either printf style accepts both `%s` and `%1$s`, and `:numbered` also accepts `{}`.

## Arguments

`converted.arguments` lists the group's arguments in the order that callers must pass them.

- **Order.** Numbered arguments keep their order. If no text uses a number, it's left out and the later ones move up. Named arguments are listed as they first appear, starting with the message.
- **`source`** is the argument's key in the source: `:name("user")`, or `:index(0)` for the first `%s`, for `%1$s` and for `{0}`.
- **`name`** is the one that you preferred for that key, or else the argument's own, or else `arg0`, `arg1` and so on, by its source index.
- **`takes`** is what callers may pass. An untyped slot such as `{0}` takes its type from the argument's other slots, so with `{0:d}` in any text it becomes `%d`. For braces, a type may stay open, as `:anything`, `:number` or `:text_or_float`. printf needs an exact one, so there an open type becomes `:text`, or `:integer` for a number. Write `{0:f}` in one text if it's really a float.

## Refusals

`convert` converts the whole group or fails with a `Refusal`, which has a `reason`, the translation's `locale` and a byte `offset`, and prints as a sentence. refusal.stet lists the reasons. Besides a bad order, it refuses:

- Texts that disagree about a type, such as `%d` and `%s`.
- A preferred name that's invalid, is used twice, or is for no argument.
- A format that the target can't say, such as `{0:^9}` or `{0:,}` for printf, or `%.2d` or `%'d` for braces.
- Syntax that it doesn't read, such as `%*d`, `%p`, `%@`, `{0!r}`, `{user.name}`, .NET's `{0,5}` and ICU's plurals.

## Where the formatters differ

A converted slot prints what the source did, with these exceptions:

- printf has no untyped slot for a float, so `{0}` becomes `%.15g` and `{0:.3}` becomes `%.3g`. These show the same number to 15 digits, but may spell it differently, as with 3 for 3.0.
- C prints a negative value of `%u`, `%o` or `%x` as unsigned, prints 0 with no prefix in `%#x`, narrows a value for `%hd`, and pads infinity and NaN only with spaces.
- C counts text in bytes and Python in characters, which affects a width, a precision and `%c` outside ASCII. C's decimal point follows the locale.

## What's proved, and what's tested

These are proved for every group that's converted, from the point where its texts have been read to the point where they're written:

- Every slot refers to the same argument as before, and keeps its format and the literal text around it.
- An argument has one name and one number in all the texts, and no two arguments share one. Preferred names are used, and numbered arguments keep their order.
- For the sequential style, each text's slots take the arguments one by one from the first, so nothing is reordered, repeated or skipped. The check of the order refuses a text exactly when the target can't reach its arguments.
- An argument's type suits the type that each of its slots asks for, and two types conflict only if no value has both.

`convert` is also proved to end on any input.

Reading and writing the texts is only tested. That includes escaping braces and percent signs, working out the type that a format asks for, and carrying over width, precision and flags. Generated groups are compared with a model of what they print, and over 45,000 formats with the real `snprintf` and `str.format` (test/hosts.sh). Four internal lookups are checked at run time, and no other index or sum in this package can fail.
