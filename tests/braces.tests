import placeholders { Refusal }
import ./helpers { alone, texts_of, together }

test "a name has the same number in every translation" {
  converted = together([`{user} sent {file}`, `{file} von {user}, {user}`], :named, :numbered)
  expect texts_of(converted) == [`{0} sent {1}`, `{1} von {0}, {0}`]
  expect converted.translations[0].locale == "t1"
  expect converted.arguments.map(argument => argument.name) == ["user", "file"]
}

test "a number has the same name in every translation" {
  converted = together([`{1} got {0}`, `{0} an {1}`], :numbered, :named)
  expect texts_of(converted) == [`{arg1} got {arg0}`, `{arg0} an {arg1}`]
  expect converted.arguments.map(argument => argument.source) == [:index(0), :index(1)]
}

test "an argument that only a translation uses joins the list" {
  converted = together([`One file in {folder}`, `{count} Datei in {folder}`, ""], :named, :numbered)
  expect texts_of(converted) == [`One file in {0}`, `{1} Datei in {0}`, ""]
}

test "a number that no text uses is left out, and the later ones move up" {
  converted = together([`{9000000000} {0}`, `{10} {9}`], :numbered, :numbered)
  expect texts_of(converted) == [`{3} {0}`, `{2} {1}`]
  expect converted.arguments[3].source == :index(9_000_000_000)
}

test "empty braces count from 0 in each text" {
  expect texts_of(together([`{} {}`, `{1} {0}`], :numbered, :numbered)) == [`{0} {1}`, `{1} {0}`]
  expect alone(each(`{0} {}`, `{}  {0}`), :numbered, :named) fails Refusal {
    reason: :mixed_numbering,
    offset: 4,
    ..,
  }
}

test "literal braces stay doubled, even beside a placeholder" {
  expect alone(`{{{name}}} {{name}} }}{{`, :named, :numbered) == `{{{0}}} {{name}} }}{{`
}

test "a name may be in any script" {
  expect alone(`{größe}{नाम}{_a1}{first-name}`, :named, :numbered) == `{0}{1}{2}{3}`
}

test "a brace by itself is refused" {
  expect alone(each(`é{`, `é}`, `é{0`, `é} {0}`), :numbered, :named) fails Refusal {
    reason: :stray_brace,
    locale: none,
    offset: 2,
  }
}

test "a placeholder of another style or dialect is refused" {
  expect alone(
    each(`{a}`, `{+1}`, `{ 0}`, `{0,5}`, `{0!r}`, `{99999999999999999999}`),
    :numbered,
    :named,
  ) fails Refusal { reason: :bad_placeholder(_), .. }

  expect alone(
    each(`{0}`, `{}`, `{٣}`, `{a.b}`, `{a[0]}`, `{n, plural, one {x}}`),
    :named,
    :named,
  ) fails Refusal { reason: :bad_placeholder(_), .. }
}
