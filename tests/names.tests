import placeholders { Key, Reason, Refusal, Style, convert }
import ./helpers { labeled, texts_of, with_names }

test "a preferred name follows its argument into a reordered translation" {
  names: Map<Key, Text> = Map.of_pairs([(:index(1), "file"), (:index(0), "user")])
  german = labeled([("de", "%2$s von %1$s")])
  converted = convert("%s sent %s", german, :sequential, :named, names)
  expect texts_of(converted) == [`{user} sent {file}`, `{file} von {user}`]
}

test "an argument with no preferred name keeps its own, or is named for its source index" {
  expect with_names(`{a} {b}`, :named, [(:name("b"), "c")]).message == `{a} {c}`
  expect with_names(`{2} {5}`, :numbered, [(:index(2), "c")]).message == `{c} {arg5}`
}

test "two arguments can swap names" {
  converted = with_names(`{a} {b}`, :named, [(:name("a"), "b"), (:name("b"), "a")])
  expect converted.message == `{b} {a}`
  expect converted.arguments[0].source == :name("a")
}

test "two arguments can swap their default names" {
  expect with_names("%s %s", :sequential, [(:index(0), "arg1"), (:index(1), "arg0")]).message
    == `{arg1} {arg0}`
}

test "two arguments never get one name" {
  expect with_names("%s %s", :sequential, [(:index(0), "x"), (:index(1), "x")]) fails Refusal {
    reason: :duplicate_name("x"),
    ..,
  }

  expect with_names("%s %s", :sequential, [(:index(0), "arg1")]) fails Refusal {
    reason: :duplicate_name("arg1"),
    ..,
  }

  expect with_names(`{a} {b}`, :named, [(:name("b"), "a")]) fails Refusal {
    reason: :duplicate_name("a"),
    ..,
  }
}

test "a name that would be read as something else is refused" {
  expect with_names("%s", :sequential, [
    (:index(0), each("", "1", "a b", "a:5", "a}", "a.b")),
  ]) fails Refusal { reason: :bad_name(_), .. }
}

fn is_accepted(name: Str) -> Bool {
  _ = with_names("%s", :sequential, [(:index(0), name)]) catch _ { return false }
  true
}

// str.format gives some of the others a meaning, as in "{a!r}" and "{a[0]}".
test "of ASCII, a name has only letters and underscores, and after those digits and hyphens" {
  char = Char(u8(each(0..128)))
  can_begin = char is 'a'..='z' | 'A'..='Z' | '_'
  expect is_accepted("{char}a") == can_begin
  expect is_accepted("a{char}") == (can_begin or char is '0'..='9' | '-')
}

test "a name may have marks of either kind, but not begin with one" {
  expect is_accepted("संख्या")
  expect not is_accepted("\u{301}a")
}

test "names that count from 1 are refused" {
  expect with_names("%1$s %2$s", :numbered_printf, [
    (:index(1), "a"),
    (:index(2), "b"),
  ]) fails Refusal { reason: :unknown_argument(:index(2)), locale: none, offset: none }
}

test "preferred names are returned whatever the styles are" {
  (message, from, key) = each(
    ("%s", Style.sequential, Key.index(0)),
    ("%1$s", Style.numbered_printf, Key.index(0)),
    (`{0}`, Style.numbered, Key.index(0)),
    (`{a}`, Style.named, Key.name("a")),
  )

  converted = convert(message, [], from, each(Style.all), Map.of_pairs([(key, "user")]))
  expect converted.arguments.map(argument => argument.name) == ["user"]
}

test "preferred names are checked whatever the target is" {
  (index, name, expected) = each(
    (Size(2), "a", Reason.unknown_argument(:index(2))),
    (Size(0), "a b", Reason.bad_name("a b")),
    (Size(0), "arg1", Reason.duplicate_name("arg1")),
  )

  names: Map<Key, Text> = Map.of_pairs([(:index(index), name)])
  expect convert("%s %s", [], :sequential, each(Style.all), names) fails Refusal { reason, .. }
    and reason == expected
}
