# Notes

## Rules that must always hold
1. Each value prints in the slot where it printed before, in the message and in every translation.
2. An argument has the same name or number in every translation, and no two arguments share one.
3. Literal text prints as it did, including braces and percent signs.
4. Width and precision are carried over, and the snake case option never changes a slot's format or literal text.
5. What the target style can't say is refused, and never dropped. So the sequential style refuses a text that reorders, repeats or skips arguments, and `%1$s` refuses one that skips an argument.
6. An argument has one type, which every one of its slots can print. It's the declared type, if there's a declaration. Otherwise, for braces, it's no narrower than the slots ask.
7. Under a declaration, the list is exactly the declared arguments, in their order. Otherwise it has just the arguments that some slot uses, where numbered ones keep their order and named ones are listed as they first appear.
8. A group is only refused for one of the faults in refusal.stet.
9. Under a declaration, no translation can refuse the group, or change whether and how another text converts. Unless the message, the preferred names or the declaration has a fault, each translation comes back exactly once, either converted or left out with a fault that it really has.
10. Given the declared values in the declared order, no converted text reads a value that wasn't passed, or reads one as the wrong C type. Between the printf styles, a slot with `h` or `hh` prints a declared `:integer` just as its source did.
11. The package can read again every text that it writes.

## Other rules
These are the rules that neither SPEC.md nor README.md gives.

### Names
- A name begins with a letter or `_`, and goes on with letters, marks, digits, `_` and `-`, in any script. Names are compared byte for byte.
- Names are chosen, checked and returned whatever the target style is.
- A preferred name may equal another argument's own or default name, unless that argument keeps the name. So two arguments can swap names.
- Two arguments that would get one name refuse the whole group, even if one is only in a translation, or is declared and unused.
- Of several clashes, the one that's told is at the first argument in the list whose name is taken. If a preferred name has a part in that one, the refusal has no place, even if another clash would have one.
- Under a declaration, a preferred name may be for an unused argument, but not for an undeclared one.
- A slot has to spell its key as it's declared, even with snake case on. So with `userName` declared, a translation that has "{user_name}" is left out.

### Numbering and order
- One text can't mix `%s` with `%1$s`, or `{}` with `{0}`, but texts of one group may differ.
- Without a declaration, the list is never reordered to fit the target. So `{1} {0}` is refused for the sequential style even if every translation has that order, since callers already pass those arguments by position. Likewise, "{count} files in {folder}" with "Eine Datei in {folder}" is refused for `%1$s`, for skipping `count`.

### Types and formats
- `%c` and `{0:c}` take an integer, which is a code point. `%f` and `{0:f}` take only a float, so they conflict with `%d` and `{0:d}`.
- An untyped placeholder with a sign, `#`, `0`, `=` or a thousands separator is taken to be for a number, and one with a precision for text or a float. So `{0:>05}` and `{0:*>05}` conflict with `{0:s}`.
- A flag that C ignores or doesn't define for its letter, as in `%05s` or `%+x`, is refused. So is a brace format that Python rejects for every value.
- The sequential style's refusal of `% d` goes by what would be written. So `%1$ ld`, `%- d` and `{0: #d}` are refused for it too, and `{0: }` is for an integer, but not for a float, where it becomes `% .15g`.

### Length modifiers
- Length modifiers, as in `%lld`, are dropped for braces.
- Without a declaration, they're kept between the printf styles, where one argument's slots have to be for the same C type, signed or not. So `%lld` goes with `%qx`, and `%ld` doesn't go with `%lc`. It isn't enough that two types are passed alike, so "%1$lc U+%1$04X", and `%hd` with `%d`, are refused for printf.
- Under a declaration, they never conflict, and one argument's slots may come out with different ones, as in "%1$hhx %1$x". That text converts again under the same declaration. Without one it's read, but its modifiers conflict for a printf target.

### Locales and refusals
- Locales are only labels. They aren't checked, and may repeat.
- Under a declaration, a group with several faults is refused for one in the declaration first, then in the preferred names, and then in the message.
- Callers of `convert` may match on every case of `Reason` and `ArgumentType`, so a reason or a type that only a declaration has is never a case of those.
