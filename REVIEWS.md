# Reviews

## 2027-01-07, at ce4207c

**No bug was found.**

### What was tried
- 300,000 random groups from Python, in every pair of styles, with and without a declaration, preferred names and snake case. They had odd fills, repeated flags, extreme values and literals that look like slots. The 394,000 texts that converted were printed by the real `snprintf` and `str.format`, before and after. They differed only where a float had an untyped slot, as README.md allows, and where glibc drops a zero in `%#.2g` of -99.995, which is glibc's fault.
- Every character that Python 3.11 knows, at the start of a name and inside one. `str.format` takes each name that's accepted.
- Empty and cut-off texts, numbers at each limit, swapped names, and names that clash in snake case.
- 400,000 arguments or translations, with tied keys, long names and mostly bad translations. Time grew about in step with size, to 4 seconds at most. Eight threads at once got the same answers as one.
- README.md's three examples, from another project. A caller that passes or stores `convert` as a function of five parameters still works.

### For the owner to decide
README.md or NOTES.md allows each of these, but each could hurt a user. These convert with no warning:

1. **An untyped slot becomes `%s`.** Without a declaration, "{count} files" gives "%s files". C can crash if callers go on passing an integer.
2. **A translation can add an argument.** Without a declaration, "Hi %s" with "Hallo %s %s" converts, and the second reads a value that callers don't pass today. A misspelled name does the same, and so does "{café}" with its accent typed as a separate mark, though it looks the same.
3. **An unused number is dropped.** Without a declaration, "{0} {2}" gives "%s %s". A caller that still passes three values prints the wrong one.
4. **An undoubled percent sign can become a slot.** "50% discount" gives "50{arg0: d}iscount", and a link with "a%2Fb" gives "a{arg0:2F}b". A declaration doesn't always catch it: with one integer declared, the translation "100% done" is kept as "100{arg0: d}one".
5. **Text outside ASCII can become invalid UTF-8,** even under a declaration. `{n:.3}` gives `%.3s`, which cuts "Zoë" inside its last letter. `{n:c}` gives `%c`, which prints one byte for "€".
6. **A number can change.** Without a declaration, `{0:d}` gives `%d`, which prints 5000000000 as 705032704. With an integer declared, `%02hhx` loses its `hh`, so -1 prints as ffffffff and not ff. With a float declared, `{n}` gives `%.15g`, which prints 1234567890123456.0 as 1.23456789012346e+15.
7. **Some .NET formats are read as Python's.** `{0:0.00}` gives `%.0g`, which prints 12.5 as 1e+01, and `{0:000}` gives `%d`, with no zeros. README.md only mentions .NET for a format that's refused.

These are refused, though they could be converted:

8. Without a declaration, "{count} files in {folder}" with "Eine Datei in {folder}" is refused for `%1$s`. Listing `folder` first would do.
9. With snake case and no declaration, "{userName}" with the translation "{UserName}" refuses the group, and the refusal doesn't say which translation has the other spelling.

### A line of NOTES.md that says too much
It says that a preferred name which "equals another argument's own or default name is refused". That's so only if the other argument keeps that name. "{a} {b}", preferring b for a and a for b, gives "{b} {a}", which seems right.
