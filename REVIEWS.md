# Reviews

## 2027-01-07, at ce4207c

**No bug was found.**

### What was tried
- 300,000 random groups from Python, in every pair of styles, with and without a declaration, preferred names and snake case. They had odd fills, repeated flags, extreme values and literals that look like slots. The 394,000 texts that converted were printed by the real `snprintf` and `str.format`, before and after. They differed only where a float had an untyped slot, as README.md allows, and where glibc drops a zero in `%#.2g` of -99.995, which is glibc's fault.
- Every character that Python 3.11 knows, at the start of a name and inside one. `str.format` takes each name that's accepted.
- Empty and cut-off texts, numbers at each limit, swapped names, and names that clash in snake case.
- 400,000 arguments or translations, with tied keys, long names and mostly bad translations. Time grew about in step with size, to 4 seconds at most. Eight threads at once got the same answers as one.
- README.md's three examples, from another project. A caller that passes or stores `convert` as a function of five parameters still works.

### For the owner to decide
README.md or NOTES.md allows each of these, but each could hurt a user. These convert with no warning:

1. **An untyped slot becomes `%s`.** Without a declaration, "{count} files" gives "%s files". C can crash if callers go on passing an integer.
2. **A translation can add an argument.** Without a declaration, "Hi %s" with "Hallo %s %s" converts, and the second reads a value that callers don't pass today. A misspelled name does the same, and so does "{café}" with its accent typed as a separate mark, though it looks the same.
3. **An unused number is dropped.** Without a declaration, "{0} {2}" gives "%s %s". A caller that still passes three values prints the wrong one.
4. **An undoubled percent sign can become a slot.** "50% discount" gives "50{arg0: d}iscount", and a link with "a%2Fb" gives "a{arg0:2F}b". A declaration doesn't always catch it: with one integer declared, the translation "100% done" is kept as "100{arg0: d}one".
5. **Text outside ASCII can become invalid UTF-8,** even under a declaration. `{n:.3}` gives `%.3s`, which cuts "Zoë" inside its last letter. `{n:c}` gives `%c`, which prints one byte for "€".
6. **A number can change.** Without a declaration, `{0:d}` gives `%d`, which prints 5000000000 as 705032704. With an integer declared, `%02hhx` loses its `hh`, so -1 prints as ffffffff and not ff. With a float declared, `{n}` gives `%.15g`, which prints 1234567890123456.0 as 1.23456789012346e+15.
7. **Some .NET formats are read as Python's.** `{0:0.00}` gives `%.0g`, which prints 12.5 as 1e+01, and `{0:000}` gives `%d`, with no zeros. README.md only mentions .NET for a format that's refused.

These are refused, though they could be converted:

8. Without a declaration, "{count} files in {folder}" with "Eine Datei in {folder}" is refused for `%1$s`. Listing `folder` first would do.
9. With snake case and no declaration, "{userName}" with the translation "{UserName}" refuses the group, and the refusal doesn't say which translation has the other spelling.

### A line of NOTES.md that says too much
It says that a preferred name which "equals another argument's own or default name is refused". That's so only if the other argument keeps that name. "{a} {b}", preferring b for a and a for b, gives "{b} {a}", which seems right.

## 2027-01-07, at e38ae3d

**No bug was found.** This review looked where the one above didn't. The nearest thing to a bug is item 1 below.

### What was tried
- 24,500 real messages with 348,000 translations, from the gettext catalogs of git, PostgreSQL, coreutils and others. They went from printf to every style, with no declaration, and with one made from glibc's own reading of the message. The 2.6 million converted texts that were printed came out as their sources did.
- Every brace text of up to 7 characters from `{}:0é<!`, against `str.format`, and every printf text of up to 6 from `%$01.-lsdé`, against a separate reader, with its reason and offset. Python took more only where a name is invalid here or a slot is nested.
- Every way for up to five slots to use four arguments, in every declared order. Each text that was left out has the reported fault at the reported byte.
- Release builds from before the last two tickets. With snake case off, the real messages get the same answers, and a small group and a large one take the same time, within noise.
- The JavaScript and WebAssembly builds, which answer as Python's does on the real messages, and the Python tests on 3.12 and 3.13.
- From Python: arguments of the wrong type, results and refusals sent between processes, and 600,000 calls with no growth in memory. Texts of 16 MB that are all braces, percent signs, flags or one name took under a second each.

### For the owner to decide
1. **The snake case option broke callers in Go and Rust.** In Go, `Convert("Hi {userName}", nil, StyleNamed, StyleNumbered, nil)` gives "Hi {0}" at e1d8e7e, and now doesn't compile: "not enough arguments". The same call in Rust fails alike, and C's header has the new parameter too. TICKET.md says "Programs that call the package today need no change". README.md only offers Stet and Python, where that holds, so this is a bug only if those other languages count.

These convert with no warning, even under a declaration:

2. **A mistyped position is read as a width.** "%s invited %s" with "%2s wurde von %1s eingeladen" gives "{arg0:>2} wurde von {arg1:>1} eingeladen", which swaps the two people, as printf did. Avahi's Hungarian catalog has this slip, and its Chinese one has `%s$2`, where "$2" stays as literal text.
3. **A translation can lose a slot, and the next slot then takes its value.** With a full-width percent sign, "％s invited %s" gives "％s invited {arg0}". An empty translation is kept too.
4. **A translation can ask for a huge width.** "Hi %s" with "Hallo %2000000000s" gives "Hallo {arg0:>2000000000}", which asks for 2 GB each time it's printed.

And these:

5. **Other platforms' syntax is taken for literal text.** From named to sequential, the web's "Hi {{name}}" gives "Hi {name}", with no slot. "Hi ${name}" gives "Hi $%s", and "Hi %{name}" gives "Hi %%%s". Java's numbered "It''s '{0}' {1}" gives "It''s '%s' %s", so its quoted braces become a slot.
6. **The order of translations can change what callers must pass.** Without a declaration, "One file" with "{count} Datei" and "{user} {count}" lists count, user. With the two translations swapped, it lists user, count.
7. **A refusal's sentence counts from 0 where the text counts from 1.** "%1$s %2$s %2$d" is refused with "argument 1 is an integer here, but text earlier", which is about `%2$`.
8. **In Python, one translation with half a surrogate pair fails the whole call,** even under a declaration. It raises `InvalidArgument`, which names the translation, and isn't left out.
