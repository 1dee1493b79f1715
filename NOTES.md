# Notes

## Open questions about the spec
- Should "the source style can't have an argument numbered 0" also say "(counting from 0)"? The ticket asks for that where a sentence says "argument" and then a number. This one has a word between them, and is about a named source, where no number is right. So it stays as it was.

## Rules that must always hold
1. Each value prints in the slot where it printed before, in the message and in every translation.
2. An argument has the same name or number in every translation, and no two arguments share one.
3. A text that reorders, repeats or skips arguments is refused for the sequential style. One that skips an argument is refused for `%1$s` too.
4. Literal braces and percent signs still print as themselves.
5. An argument has one type, which every one of its slots can print. It's the declared type, if there's a declaration. Otherwise, for braces, it's no narrower than the slots ask.
6. Width and precision are carried over. What the target style can't say is refused, and never dropped.
7. Under a declaration, the list is exactly the declared arguments, in their order. Otherwise it has just the arguments that some slot uses, where numbered ones keep their order and named ones are listed as they first appear.
8. A group is only refused for one of the faults in refusal.stet. Under a declaration, that fault is in the message, the preferred names or the declaration.
9. Under a declaration, no translation can change the argument list, or whether and how any other text converts.
10. Under a declaration, unless the group is refused whole, every given translation comes back exactly once, either converted or left out with a fault that it really has.
11. Given the declared values in the declared order, no converted text reads a value that wasn't passed, or at the wrong type or size.
12. The snake case option never changes literal text or a slot's format.
13. The package can read again every text that it writes.
14. Between the printf styles, a slot with `h` or `hh` prints a declared integer just as its source did.

## Other rules
- The formatters are C's printf and Python's `str.format`.
- A name begins with a letter or `_`, and goes on with letters, marks, digits, `_` and `-`, in any script. Names are compared byte for byte.
- Preferred names are checked and returned whatever the target style is. One that equals another argument's own or default name is refused.
- Locales are only labels. They aren't checked, and may repeat.
- One text can't mix `%s` with `%1$s`, or `{}` with `{0}`, but texts of one group may differ.
- `%c` and `{0:c}` take an integer, which is a code point. `{0:f}` takes only a float, though Python would also print an integer there.
- Length modifiers, as in `%lld`, are dropped for braces.
- An untyped placeholder with a sign, `#`, `0`, `=` or a thousands separator is taken to be for a number, and one with a precision for text or a float. So `{0:>05}` and `{0:*>05}` are for numbers, though Python pads text there too, and they conflict with `{0:s}`.
- A flag that C ignores or doesn't define for its letter, as in `%05s` or `%+x`, is refused. So is a brace format that Python rejects for every value.
- The sequential style's refusal of `% d` goes by what would be written. So `%1$ ld`, `%- d` and `{0: #d}` are refused for it too, and `{0: }` is for an integer, but not for a float, where it becomes `% .15g`.

### Without a declaration
- `{1} {0}` is reordered even if every translation has that order, since callers already pass those arguments by position. So it's refused for the sequential style.
- A translation may use an argument that the message doesn't, as with "One file" and "{count} Datei", and the argument joins the list. So a misspelled name becomes one more argument.
- `%d` in one text and `%s` or `%f` in another refuse the group. Only a placeholder that leaves its type open takes it from the others.
- Length modifiers are kept between the printf styles, where one argument's slots have to be for the same C type, signed or not. So `%lld` goes with `%qx`, and `%ld` doesn't go with `%lc`. It isn't enough that two types are passed alike, so "%1$lc U+%1$04X", and `%hd` with `%d`, are refused for printf.
- Named arguments are never reordered to fit `%1$s`. "{count} files in {folder}" with "Eine Datei in {folder}" is refused for skipping `count`.
- A number that no text uses is left out, so `{0} {2}` becomes `%s %s`, and callers have to drop the unused value.
- A brace integer is a C `int`, so `{0:d}` and `{0:c}` become `%d` and `%c`, which go wrong past 32 bits and outside ASCII.

### Under a declaration
- Slots are numbered by the declared order, and reordering and skipping are judged against it.
- A slot is a fault in its text if its argument isn't declared, or if it isn't meant for the declared type. A 64-bit integer suits any slot that an integer does, except a character's, whatever the target.
- For printf, the declared type sets the length modifier: `ll` for a 64-bit integer, and otherwise none, except that `%lc` keeps its `l`, and an integer's slot its `h` or `hh`. So `%ls` becomes `%s` and `%Lf` becomes `%f`, and `%hhx` becomes `%llx` for a 64-bit integer, which doesn't narrow its value.
- So one argument's slots may come out with different modifiers, as in "%1$hhx %1$x". That text converts again under the same declaration. Without one it's read, but its modifiers conflict for a printf target.
- A declaration is at fault if it has a key twice, or one that the source style can't have. A preferred name may be for an unused argument, but not for an undeclared one.
- A group with several faults is refused for one in the declaration first, then in the preferred names, and then in the message.
- The reasons and types that only a declaration has aren't cases of `Reason` or `ArgumentType`, since callers of `convert` may match on all of those.

### With snake case names
- Only an argument's own name is respelled. Preferred and default names aren't, keys keep the source's spelling everywhere, and offsets count bytes in the given text.
- Arguments are never merged (rule 2). If two would get one name, as in "{userName} {user_name}", the whole group is refused with `:duplicate_name` and the new spelling. That holds whatever the target style is, and even if one is only in a translation, or is declared and unused. A preferred name for either settles it.
- Of several clashes, the one that's told is at the first argument in the list whose name is taken. If a preferred name has a part in that one, the refusal has no place, even if another clash would have one.
- Under a declaration, a slot has to spell its key as it's declared. So with `userName` declared, a translation that has "{user_name}" is left out.
