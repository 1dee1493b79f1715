// Tests `convert_declared`. What a declaration means for one subject, such as snake case or length
// modifiers, is tested in that subject's file.
import placeholders { DeclaredReason, DeclaredRefusal, Key, Reason, Style, convert_declared }
import ./helpers { declare, faults_of, labeled, names_of }

test "order is judged against the declaration" {
  message = `{count} files in {folder}`
  german = labeled([("de", `Eine Datei in {folder}`)])
  declaration = declare([(:name("folder"), :text), (:name("count"), :integer)])
  converted = convert_declared(message, german, :named, :numbered_printf, declaration)
  expect converted.message == "%2$d files in %1$s"
  expect converted.translations == labeled([("de", "Eine Datei in %1$s")])
  expect names_of(converted) == ["folder", "count"]
  expect converted.left_out.is_empty()
  expect convert_declared(message, german, :named, :sequential, declaration) fails DeclaredRefusal {
    reason: :general(:reordered),
    locale: none,
    offset: 0,
  }
}

test "bad translations are left out, and the others convert" {
  translations = labeled([
    ("de", `Hallo {nmae}`),
    ("fr", `Salut }`),
    ("it", `Ciao {name}`),
    ("es", `Hola {name:d}`),
  ])

  converted = convert_declared(`Hello {name}`, translations, :named, :numbered, declare([
    (:name("name"), :text),
  ]))
  expect converted.message == `Hello {0}`
  expect converted.translations == labeled([("it", `Ciao {0}`)])
  expect faults_of(converted) == [
    (0, "de", 6, :undeclared(:name("nmae"))),
    (1, "fr", 6, :general(:stray_brace)),
    (3, "es", 5, :wrong_type(:name("name"), :text)),
  ]

  expect converted.left_out.map(each => "{each.refusal}") == [
    "translation de, at byte 6: argument nmae isn't declared",
    "translation fr, at byte 6: a literal brace has to be doubled",
    "translation es, at byte 5: argument name is text, which this slot isn't meant for",
  ]
}

test "an argument that no text uses keeps its place, and may have a name" {
  message = `{0} of {2}`
  names: Map<Key, Text> = Map.of_pairs([(:index(1), "spare")])
  in_order = declare([(:index(0), :integer), (:index(1), :integer), (:index(2), :integer)])
  numbered = convert_declared(message, [], :numbered, :numbered, in_order, names)
  expect numbered.message == `{0} of {2}`
  expect names_of(numbered) == ["arg0", "spare", "arg2"]
  expect convert_declared(
    message,
    [],
    :numbered,
    :numbered_printf,
    in_order,
    names,
  ) fails DeclaredRefusal { reason: :general(:skipped), locale: none, offset: 7 }

  spare_last = declare([(:index(0), :integer), (:index(2), :integer), (:index(1), :integer)])
  sequential = convert_declared(message, [], :numbered, :sequential, spare_last, names)
  expect sequential.message == "%d of %d"
  expect names_of(sequential) == ["arg0", "arg2", "spare"]
}

test "an untyped slot takes its declared type" {
  translations = labeled([("de", `{size:x}`), ("fr", `{size:c}`), ("it", `{size} {who}`)])
  declaration =
    declare([(:name("size"), :integer64), (:name("ratio"), :float), (:name("who"), :text)])
  converted =
    convert_declared(`{size:8} {ratio} {who:8} 5%`, translations, :named, :sequential, declaration)
  expect converted.message == "%8lld %.15g %-8s 5%%"
  expect converted.translations == labeled([("de", "%llx")])
  expect converted.arguments.map(argument => argument.takes) == [:integer64, :float, :text]
  expect faults_of(converted)
    == [(1, "fr", 0, :wrong_type(:name("size"), :integer64)), (2, "it", 7, :general(:skipped))]
}

test "a 64-bit integer isn't a character, whatever the target" {
  expect convert_declared(
    each("%c", "%lc"),
    [],
    :sequential,
    each(Style.all),
    declare([(:index(0), :integer64)]),
  ) fails DeclaredRefusal { reason: :wrong_type(:index(0), :integer64), locale: none, offset: 0 }
}

test "the declaration may be empty, and locales may repeat" {
  translations = labeled([("de", "100%frei"), ("de", "100%% frei")])
  converted = convert_declared(`Free {now}`, translations, :sequential, :named, [])
  expect converted.message == `Free {{now}}`
  expect converted.arguments.is_empty()
  expect converted.translations == labeled([("de", "100% frei")])
  expect faults_of(converted) == [(0, "de", 3, :undeclared(:index(0)))]
}

test "a translation is left out for each fault that refuses a group without a declaration" {
  translations = labeled([
    ("a", `é {0!r}`),
    ("b", `{0} {}`),
    ("c", "\{0}\0"),
    ("d", `{1} {0}`),
    ("e", `{0} {0}`),
    ("f", `{0} {1:^9}`),
    ("g", `{0} {1:2147483648}`),
    ("h", ""),
  ])

  declaration = declare([(:index(0), :text), (:index(1), :text)])
  converted = convert_declared("", translations, :numbered, :sequential, declaration)
  expect converted.translations == labeled([("h", "")])
  expect faults_of(converted) == [
    (0, "a", 3, :general(:bad_placeholder(`{0!r}`))),
    (1, "b", 4, :general(:mixed_numbering)),
    (2, "c", 3, :general(:nul_byte)),
    (3, "d", 0, :general(:reordered)),
    (4, "e", 4, :general(:repeated)),
    (5, "f", 4, :general(:no_equivalent(:padding))),
    (6, "g", 4, :general(:bad_placeholder(`{1:2147483648}`))),
  ]
}

test "a fault in the declaration or the message refuses the whole group" {
  (a, b, spaced) = (Key.name("a"), Key.name("b"), Key.name("x y"))
  (declaration, expected) = each(
    (declare([(a, :text), (a, :text)]), DeclaredRefusal { reason: :declared_twice(a) }),
    (declare([(a, :text), (:index(0), :text)]), DeclaredRefusal { reason: :bad_key(:index(0)) }),
    (declare([(a, :text), (spaced, :text)]), DeclaredRefusal { reason: :bad_key(spaced) }),
    (declare([(b, :text)]), DeclaredRefusal { reason: :undeclared(a), offset: 0 }),
  )

  expect convert_declared(`{a}`, [], :named, :named, declaration) fails DeclaredRefusal(refusal)
    and refusal == expected
}

test "under a declaration, a fault in the preferred names refuses the whole group" {
  (a, b) = (Key.name("a"), Key.name("b"))
  (declaration, key, name, reason) = each(
    (declare([(a, :text)]), b, "c", Reason.unknown_argument(b)),
    (declare([(a, :text), (b, :text)]), a, "b", Reason.duplicate_name("b")),
  )

  names: Map<Key, Text> = Map.of_pairs([(key, name)])
  expect convert_declared(`{a}`, [], :named, :named, declaration, names) fails DeclaredRefusal(why)
    and why == DeclaredRefusal { reason: :general(reason) }
}

test "a fault in the declaration is told first, and then one in the names" {
  (b, c) = (Key.name("b"), Key.name("c"))
  (declaration, expected) = each(
    (declare([(b, :text), (b, :text)]), DeclaredReason.declared_twice(b)),
    (declare([(b, :text)]), DeclaredReason.general(:unknown_argument(c))),
  )

  names: Map<Key, Text> = Map.of_pairs([(c, "d")])
  expect convert_declared(`{a}`, [], :named, :named, declaration, names) fails DeclaredRefusal(why)
    and why.reason == expected
}
