// Tests the sentences that refusals print as.
import placeholders { DeclaredReason, DeclaredRefusal, Key, Refusal, convert_declared }
import ./helpers { declare, labeled, sentence, together, with_names }

test "a fault in a text is told with that text and the byte where it is" {
  expect sentence(() => together(["é}", ""], :named, :named))
    == "the message, at byte 2: a literal brace has to be doubled"
  expect sentence(() => together(["", "at %5p here"], :sequential, :named))
    == `translation t1, at byte 3: "%5p" isn't a supported placeholder in the source style`
  expect sentence(() => together(["", "%s %1$s"], :sequential, :named))
    == "translation t1, at byte 3: some placeholders are numbered and some aren't"
  expect sentence(() => together(["%s\0", ""], :sequential, :named))
    == "the message, at byte 2: a printf style can't hold a NUL byte"
  expect sentence(() => together([`{0} {0}`, ""], :numbered, :sequential))
    == "the message, at byte 4: the sequential style can't repeat an argument"
  expect sentence(() => together([`{0} {1}`, `x {1}`], :numbered, :numbered_printf))
    == "translation t1, at byte 2: a printf style can't skip an earlier argument"
  expect sentence(() => together([`{a:d}`, `x {a:f}`], :named, :named))
    == "translation t1, at byte 2: argument a is a float here, but an integer earlier"
  expect sentence(() => together(["%s %d", "%s %ld"], :sequential, :sequential))
    == "translation t1, at byte 3: argument 1 (counting from 0) has a different C type earlier"
  expect sentence(() => together([`{0} {1}`, `{0} {1:^9}`], :numbered, :sequential))
    == "translation t1, at byte 4: the target style has no equivalent of this fill or alignment"
  expect sentence(() => together(["%s %d", "%s %.2d"], :sequential, :named))
    == "translation t1, at byte 3: the target style has no equivalent of this precision on an integer"
}

test "a refusal says which translation is at fault, and where" {
  expect sentence(() => together([`{0}`, `{0}`, `Hi {name}`], :numbered, :named))
    == `translation t2, at byte 3: "{name}" isn't a supported placeholder in the source style`
}

test "a fault in the preferred names is told with no place" {
  expect sentence(() => with_names("%s", :sequential, [(:index(1), "a")]))
    == "a name is preferred for argument 1 (counting from 0), which no text uses"
  expect sentence(() => with_names("%s", :sequential, [(:index(0), "a b")]))
    == `"a b" can't be the name of an argument`
  expect sentence(() => with_names("%s %s", :sequential, [(:index(0), "arg1")]))
    == `two arguments would be named "arg1"`
}

test "a fault in the declaration is told with its key and no place" {
  twice = declare([(:index(1), :text), (:index(1), :text)])
  expect sentence(() => convert_declared("", [], :numbered, :named, twice))
    == "argument 1 (counting from 0) is declared twice"
  expect sentence(() => convert_declared("", [], :named, :named, declare([(:index(0), :text)])))
    == "the source style can't have an argument numbered 0"
  expect sentence(() => convert_declared("", [], :named, :named, declare([(:name("x y"), :text)])))
    == `the source style can't have an argument named "x y"`
}

test "under a declaration, a fault in the preferred names is told with no place" {
  (a, b) = (Key.name("a"), Key.name("b"))
  (declaration, key, name, expected) = each(
    (declare([(a, :text)]), b, "c", "a name is preferred for argument b, which isn't declared"),
    (declare([(a, :text)]), a, "1st", `"1st" can't be the name of an argument`),
    (declare([(a, :text), (b, :text)]), a, "b", `two arguments would be named "b"`),
  )

  names: Map<Key, Text> = Map.of_pairs([(key, name)])
  expect sentence(() => convert_declared("", [], :named, :named, declaration, names)) == expected
}

test "an argument's number is said to count from 0, since printf's own count from 1" {
  expect sentence(() => together(["%1$s %2$s %2$d", ""], :numbered_printf, :numbered))
    == "the message, at byte 10: argument 1 (counting from 0) is an integer here, but text earlier"

  german = labeled([("de", "%1$s %2$s")])
  declaration = declare([(:index(0), :text)])
  converted = convert_declared("%1$s", german, :numbered_printf, :numbered, declaration)
  expect converted.left_out.map(each => "{each.refusal}")
    == ["translation de, at byte 5: argument 1 (counting from 0) isn't declared"]
}

// The argument that a reason blames. There's no `else`, so a new reason has to be sorted here.
fn blamed(reason: DeclaredReason) -> Key? {
  match reason {
    :declared_twice(key) | :undeclared(key) | :wrong_type(key, _) => key
    :general(:unknown_argument(key) | :type_conflict(key, _, _) | :length_conflict(key)) => key
    :bad_key(_) => none  // No argument can have this key.
    :general(:stray_brace | :bad_placeholder(_) | :nul_byte | :mixed_numbering) => none
    :general(:reordered | :repeated | :skipped | :no_equivalent(_)) => none
    :general(:bad_name(_) | :duplicate_name(_)) => none
  }
}

test "a refusal says that it counts from 0 just when it blames a numbered argument" (
  refusal: DeclaredRefusal,
) {
  DeclaredRefusal { reason, locale, offset } = refusal
  var sentences: List<Text> = ["{refusal}"]
  if reason is :general(general) {
    sentences.push("{Refusal { reason: general, locale, offset }}")
  }

  // The generator borrows strings from this file, so a name or a locale may have these words.
  if "{reason} {locale else ""}".contains("counting") { return }
  for said in sentences {
    if blamed(reason) is some(:index(index)) {
      expect said.contains("argument {index} (counting from 0)") and said.count("counting") == 1
    } else {
      expect not said.contains("counting")
    }
  }
}

test "a key prints plainly, and so does a name that looks like a number" {
  expect "{Key.index(1)}" == "1"
  expect sentence(() => with_names("%s", :sequential, [(:name("1"), "a")]))
    == "a name is preferred for argument 1, which no text uses"
}
