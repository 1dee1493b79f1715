# placeholders

This package converts message templates from one placeholder style to another, such as from "%s sent %s" to "{user} sent {file}". It's for a product that shares its messages between platforms. You give it a *group*, which is a message with all of its translations. It keeps every argument attached to the right slot in each of them, even where a translator has reordered the slots, and tells you the order in which callers must pass the arguments.

## The four styles

| Style | Looks like | Formatter | Literals | As a target, it refuses a text that |
|-|-|-|-|-|
| `:sequential` | `%s`, `%5.2f` | C's printf | `%%` | reorders, repeats or skips arguments |
| `:numbered_printf` | `%1$s`, `%2$5.2f` | POSIX's printf | `%%` | skips an argument |
| `:numbered` | `{0}`, `{1:5.2f}` | Python's `str.format` | `{{`, `}}` | |
| `:named` | `{user}`, `{amount:5.2f}` | Python's `str.format` | `{{`, `}}` | |

Any text may leave off the last arguments. As a source, either printf style accepts both `%s` and `%1$s`, and `:numbered` also accepts `{}`.

## Slots, arguments and keys

A *slot* is one placeholder in a text, and an *argument* is the value that a caller passes for it. Several slots can print the same argument. A slot is *untyped* if it has no letter to say what it prints, as with `{0}` and `{user:8}`.

An argument's *key* is how the source texts refer to it. The key of `{user}` is `:name("user")`. In the other styles a key is an index that counts from 0, so the first `%s`, `%1$s` and `{0}` all have the key `:index(0)`. You use keys to say which names you prefer, and to declare arguments.

## Which function to call

`convert` works out the arguments from the texts, and converts the whole group or refuses all of it. `convert_declared` takes a list of the arguments and their types from you, and leaves out any translation that doesn't fit.

**Choose `convert_declared` if you know what callers pass.** Without a declaration, each of these changes what they must pass, with no warning:

- **An untyped slot can become `%s`.** "{count} files" becomes "%s files", and C can crash if callers go on passing an integer.
- **A misspelled name becomes one more argument.** A translation may use an argument that the message doesn't, as "{count} Datei" does for "One file", and that argument joins the list. So "Hello {name}" with "Hallo {nmae}" has two arguments.
- **An unused number is dropped.** "{0} {2}" becomes "%s %s", so a caller that still passes three values prints the wrong one.

## Converting a group

Add the package to your project with `stet add DIR local/placeholders`, where DIR is this folder. Save this program as main.stet, and run it with `stet run main.stet`. It converts a printf message and its German translation to the named style, with a preferred name for each argument.

```stet
import local/placeholders { Key, Translation }

fn main() {
  message = "%s paid %.2f (%d%% off)"
  translations = [Translation { locale: "de", text: "%3$d%% Rabatt: %2$.2f von %1$s" }]
  names: Map<Key, Text> =
    Map.of_pairs([(:index(0), "user"), (:index(1), "amount"), (:index(2), "discount")])

  converted = placeholders.convert(message, translations, :sequential, :named, names)
  Console.print(converted.message)
  for each in converted.translations { Console.print("{each.locale}: {each.text}") }
  for position, argument in converted.arguments {
    Console.print("argument {position} is {argument.name}, {argument.takes.description}")
  }
}
```
```text
{user} paid {amount:.2f} ({discount:d}% off)
de: {discount:d}% Rabatt: {amount:.2f} von {user}
argument 0 is user, text
argument 1 is amount, a float
argument 2 is discount, an integer
```

To try it in this folder, run `stet run demo/main.stet`, which also handles a refusal.

For Python, `stet build --lib python placeholders.stet -o dist/python` builds a wheel with the same `convert` and `convert_declared`. There the key `:name("user")` is written `Key.name_("user")`. Only callers in Stet and Python are promised that a new option needs no change from them.

## Arguments

`converted.arguments` lists the group's arguments in the order that callers must pass them. This is how `convert` makes that list.

- **Order.** Numbered arguments keep their order. If no text uses a number, it's left out and the later ones move up. Named arguments are listed as they first appear, starting with the message.
- **`source`** is the argument's key.
- **`name`** is the one that you preferred for that key, or else the argument's own (in snake case, if you ask), or else a default name from its key's index, such as `arg0` or `arg1`.
- **`takes`** is what callers may pass. An untyped slot such as `{0}` takes its type from the argument's other slots, so with `{0:d}` in any text it becomes `%d`. For braces, a type may stay open, as `:anything`, `:number` or `:text_or_float`. printf needs an exact one, so there an open type becomes `:text`, or `:integer` for a number. Write `{0:f}` in one text if it's really a float.

## Declaring the arguments

A *declaration* gives each argument's key and type, in the order that callers of the converted texts will pass them. This program, like demo/declared/main.stet, declares a folder and a 64-bit count, and finds that the French translation has the wrong name for one:

```stet
import local/placeholders { Declared, Translation }

fn main() {
  message = `{count} files in {folder}`
  translations = [
    Translation { locale: "de", text: `Eine Datei in {folder}` },
    Translation { locale: "fr", text: `{count} fichiers dans {dossier}` },
  ]

  declaration = [
    Declared { source: :name("folder"), takes: :text },
    Declared { source: :name("count"), takes: :integer64 },
  ]

  converted =
    placeholders.convert_declared(message, translations, :named, :numbered_printf, declaration)
  Console.print(converted.message)
  for each in converted.translations { Console.print("{each.locale}: {each.text}") }
  for each in converted.left_out { Console.print("left out {each.refusal}") }
}
```
```text
%2$lld files in %1$s
de: Eine Datei in %1$s
left out translation fr, at byte 22: argument dossier isn't declared
```

- **The list** is exactly the declared arguments, in that order, even those that no text uses. Slots are numbered by it, and reordering and skipping are judged against it. Keys and names are as under Arguments, and any preferred names are passed after the declaration.
- **Types** are `:text`, `:integer`, `:integer64` and `:float`. An untyped slot takes the declared one. A 64-bit integer can go in any integer's slot except a character's, whatever the target.
- **For printf,** pass a `char *`, an `int`, a `long long` or a `double`. The source's length modifier is replaced, by `ll` for `:integer64` and otherwise by none, except that `%lc` keeps its `l`, and a slot for an `:integer` keeps its own `h` or `hh`, as in `%02hhx`. So `%ls` becomes `%s` and `%Lf` becomes `%f`, and `%hhx` becomes `%llx` for an `:integer64`.
- **A bad translation is left out, so look at `left_out`.** Each entry has the translation's `position`, counted from 0, and a `refusal` with its `reason`, `locale` and `offset`. The reason is `:undeclared` if a slot's argument isn't declared, `:wrong_type` if a slot isn't meant for the declared type, or else `:general`, which holds one of the reasons under Refusals.
- **The call fails** with a `DeclaredRefusal` only for a fault in the message, the preferred names or the declaration. A declaration can't have a key twice (`:declared_twice`), or one that the source style can't have (`:bad_key`).

## Names in snake case

If your code writes `user_name` where the messages have `{userName}`, pass `snake_case: true` to `convert` or `convert_declared`, as demo/snake_case/main.stet does. In Python that's `snake_case=True`. It's off unless you ask for it.

```stet
import local/placeholders { Translation }

fn main() {
  message = `{userName} sent {file-count:d} files`
  translations = [Translation { locale: "de", text: `{file-count} Dateien von {userName}` }]

  converted = placeholders.convert(message, translations, :named, :named, snake_case: true)
  Console.print(converted.message)
  for each in converted.translations { Console.print("{each.locale}: {each.text}") }
  for argument in converted.arguments { Console.print("{argument.source} is now {argument.name}") }
}
```
```text
{user_name} sent {file_count:d} files
de: {file_count} Dateien von {user_name}
userName is now user_name
file-count is now file_count
```

- **The spelling.** Each `-` becomes `_`. Each capital from A to Z becomes its small letter, with a `_` before it if it followed one of a to z or 0 to 9. Everything else stays, including all that's outside ASCII. So `userID` becomes `user_id`, and `HTMLBody` becomes `htmlbody`.
- **Only an argument's own name is respelled,** both in the texts and in the list, whatever the target style. A preferred name is used just as you give it, and `arg0` stays `arg0`.
- **Keys keep the source's spelling,** so write `:name("userName")` in preferred names and in a declaration, and expect it in `source` and in refusals.
- **Two arguments can't get one name.** `{userName} {user_name}` is refused with `:duplicate_name("user_name")`, until you prefer another name for one of them. Without a declaration, and if neither has a preferred name, the refusal has the locale and offset of the first slot of the one that appears later. Other clashes have no place.

## Refusals

`convert` converts the whole group or fails with a `Refusal`, which has a `reason`, the translation's `locale`, and an `offset` that counts bytes in the text that you gave. A refusal prints as a sentence, which gives a numbered argument by its key, so the one in `%2$s` is "argument 1 (counting from 0)". refusal.stet lists the reasons. Besides an order that the target style can't have, `convert` refuses these:

- Texts that disagree about a type, such as `%d` and `%s`.
- A preferred name that's invalid, is used twice, or is for no argument.
- A format that the target can't say, such as `{0:^9}` or `{0:,}` for printf, or `%.2d` or `%'d` for braces.
- A width, a precision or a printf argument's number of 2^31 or more, which C's `int` can't hold.
- A NUL byte, if either style is printf's, since C stops printing there.
- Syntax that it doesn't read, such as `%*d`, `%p`, `%@`, `{0!r}`, `{0:z.1f}`, `{user.name}`, .NET's `{0,5}` and ICU's plurals.
- Another platform's number pattern, such as `{0:0.00}` or `{0:#,##0}`, whatever the target. That's any brace format that begins with `0` or `#`, and has only `0`, `#`, `.`, `,` and `%`.
- A percent sign that wasn't doubled and is followed by spaces and a letter, as in "50% discount". `% 5d`, `% .2f` and `%1$ d` are still read. So that the package can read all that it writes, `{0: d}` and any other slot that would take that form are refused for the sequential style.

Those last two rules can't catch every text that was meant another way. These convert with no warning:

- `{0:.00}` is read as a precision of 0, and not as two decimal places.
- `a%2Fb`, as in a link, is read as having the slot `%2F`.
- `%2s` is read as a width, and not as `%2$s`.
- `{{name}}`, `${name}` and `%{name}` aren't read as other platforms mean them. In the named style, the first is the literal text "{name}", and the others are a slot after a literal `$` or `%`.

## Where the formatters differ

A converted slot prints what the source did, with these exceptions:

- printf has no untyped slot for a float, so `{0}` becomes `%.15g` and `{0:.3}` becomes `%.3g`. These show the same number to 15 digits, but may spell it differently, as with 3 for 3.0.
- Braces don't say how many bits an integer has, so `{0:d}` becomes `%d`, which takes only a C `int`. If a value can pass 32 bits, declare it as `:integer64`, which gives `%lld`.
- C prints a negative value of `%u`, `%o` or `%x` as unsigned, prints 0 with no prefix in `%#x`, narrows a value for `%hd`, may print `-nan`, and pads infinity and NaN only with spaces.
- C counts text in bytes and Python in characters, which affects a width, a precision and `%c` outside ASCII. C's decimal point follows the locale.

## What's proved, and what's tested

What's proved holds for every input, and what's tested has only been tried on some. `stet prove` checks the proofs, and `stet test --scripts` runs the tests.

These are proved of both `convert` and `convert_declared`, from the texts that you pass to the texts that they return:

- **Literals.** Each text prints the same literal bytes as its own source, around the same number of slots. So braces and percent signs still print as themselves.
- **Slots.** Each slot takes the argument that it took before, by the one name or number that the argument has in every text. A sequential text takes the arguments one by one from the first.
- **Formats.** Each slot keeps its width, precision and letter, and that letter can print its argument's type. Those three change only between printf and braces:
  - Going to braces, `%s` loses its letter, `%i` and `%u` become `d`, and the precision of `%.2x` becomes a width.
  - Going to printf, an untyped slot gets its type's letter, and 15 digits if it's a float with no precision.
- **Names.** Each argument is named as described above, with the exact snake case spelling if you ask for it. No two share a name.
- **Reading.** A simple text is never refused as unreadable. A text is simple if all of these hold:
  - Its literal braces or percent signs are doubled, where its style needs that.
  - Its slots all have valid names, all have numbers, or all have neither, as its style allows.
  - Each slot has at most a width, a precision and one of the letters `scdoxXfFeEgG`, as in `%2$8.2f` or `{count:5d}`.
  - Its numbers are below 2^31, and no integer has a precision.
- **Ending.** No input makes a call run forever.

These are proved of `convert`:

- **The list** has just the arguments that some slot uses, once each, in the order that's given under Arguments.
- **Types.** `takes` allows just the values that all of the argument's slots are meant for. For printf, it's the first of text, integer and float among those. Python may print more, such as an integer in `{0:f}` or text in `{0:>05}`.
- **Refusals.** If its texts can be read, a group is refused exactly when it has one of these:
  - A preferred name that's invalid or is for no argument, or two arguments that would get one name.
  - Types that conflict, or length modifiers that conflict for a printf target.
  - A NUL byte, if either style is printf's.
  - An order or a format that the target can't say.

These are proved of `convert_declared`:

- **The list** is exactly the declared arguments, with their order and types.
- **Independence.** No translation can change whether or how another text converts.
- **Translations.** Each one comes back exactly once, converted or left out, and both lists keep the given order.
- **Faults.** A text converts exactly when it can be read and has none of these:
  - An undeclared argument, or a slot that isn't meant for its declared type.
  - A NUL byte, if either style is printf's.
  - An order or a format that the target can't say.
- **Refusals.** The whole group is refused exactly when the message doesn't convert, the declaration or a preferred name has a fault, or two arguments would get one name.
- **Length modifiers.** For a printf target, a 64-bit integer's slot has `ll` and isn't `%c`. An `:integer`'s slot has `h` just when its source did, and likewise `hh`. No other slot has a length modifier, except `%lc`.

All of those hold with `snake_case` on or off. So it never changes literal text, or a slot's width, precision or letter.

The proofs have two limits:

- **They don't rule out a panic.** They say what's true when a call returns or refuses. Six internal lookups of an argument are checked on every call, and would panic if they failed. No other index or sum in this package can fail.
- **They rest on our own description of the formatters,** and it's only tested that the real ones match it. outline.stet and specifiers.stet say how a text divides into literals and slots. formats.stet says which formats a target can say, and errs toward refusing, as with `%+.3d` for braces.

These are only tested:

- That printf or `str.format` accepts each converted text, and that this package can read it again. If the package does read it, it's proved to find the same literals and arguments (proved.stet).
- That fill, alignment, signs, `#`, `0` and thousands separators are read and carried over correctly. So a slot's width is proved, but not which side is padded, or with what. The rules about types, faults and refusals trust what was read.
- That length modifiers besides `h` and `hh` are read correctly, and which of them mean the same C type.
- That `convert` keeps a length modifier, and that under a declaration `%lc` keeps its `l` and `%c` gains none.
- Which texts can be read besides the simple ones. That includes accepting flags, `%lld`, `%i`, `%u`, `%.2x`, `{0:b}`, `{0:n}` and `{0:%}`, and refusing a format that its formatter rejects, a number pattern, a percent sign before a word, or a text that mixes `%s` with `%1$s`.
- Which names are valid. It's proved only that a name isn't empty and has no brace or colon.
- Which reason, locale and offset a refusal has. So it's proved that a translation that's left out has a fault, but only tested that it's the one reported.

The tests compare generated groups with a model of what they print and why they're refused, with a declaration and without, and with `snake_case` on and off. They compare over 45,000 formats with the real `snprintf` and `str.format` (test/hosts.sh), which are also passed values of each declared type.
