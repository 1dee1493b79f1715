// Tests which fault is told when a group has several. `convert` looks for one kind of fault at a
// time in all the texts, while `convert_declared` finishes one text before it starts the next.
import placeholders { Key, Refusal, convert, convert_declared }
import ./helpers { declare, faults_of, labeled, sentence }

test "an unreadable translation is told before a NUL byte in the message" {
  expect convert("a\0 %s", labeled([("de", "%p")]), :sequential, :named) fails Refusal {
    reason: :bad_placeholder("%p"),
    locale: "de",
    offset: 0,
  }
}

test "a NUL byte is told before a fault in the preferred names, except under a declaration" {
  names: Map<Key, Text> = Map.of_pairs([(:index(5), "x")])
  expect convert("a\0 %s", [], :sequential, :named, names) fails Refusal {
    reason: :nul_byte,
    locale: none,
    offset: 1,
  }

  declaration = declare([(:index(0), :text)])
  expect sentence(() => convert_declared("a\0 %s", [], :sequential, :named, declaration, names))
    == "a name is preferred for argument 5 (counting from 0), which isn't declared"
}

test "a translation is left out for its syntax, then a NUL byte, then its keys, then its formats" {
  translations = labeled([("de", "\{b} \0"), ("fr", "\0 }"), ("it", `{a:^9} {b}`)])
  declaration = declare([(:name("a"), :text)])
  converted = convert_declared(`{a}`, translations, :named, :sequential, declaration)
  expect converted.message == "%s"
  expect converted.translations.is_empty()
  expect faults_of(converted) == [
    (0, "de", 4, :general(:nul_byte)),
    (1, "fr", 2, :general(:stray_brace)),
    (2, "it", 7, :undeclared(:name("b"))),
  ]
}

test "a translation's order is told before the message's format, except under a declaration" {
  message = `{0:^9} {1}`
  german = labeled([("de", `{1} {0}`)])
  expect convert(message, german, :numbered, :sequential) fails Refusal {
    reason: :reordered,
    locale: "de",
    offset: 0,
  }

  two_texts = declare([(:index(0), :text), (:index(1), :text)])
  expect sentence(() => convert_declared(message, german, :numbered, :sequential, two_texts))
    == "the message, at byte 0: the target style has no equivalent of this fill or alignment"
}
