// Tests length modifiers, such as the "ll" of "%lld", with a declaration and without.
import placeholders { DeclaredType, Refusal, Style, convert_declared }
import ./helpers { alone, declare, faults_of, labeled, texts_of, together }

// This is the C standard's list of what each letter and length modifier takes. A row is one type,
// with its unsigned twin.
table CType   | specifiers: Str {
  char        | "hhd hhi hhu hho hhx hhX"
  short       | "hd hi hu ho hx hX"
  int         | "d i u o x X c"
  long        | "ld li lu lo lx lX"
  long_long   | "lld lli llu llo llx llX qd qi qu qo qx qX"
  intmax_t    | "jd ji ju jo jx jX"
  size_t      | "zd zi zu zo zx zX"
  ptrdiff_t   | "td ti tu to tx tX"
  wint_t      | "lc"
  double      | "f F e E g G lf lF le lE lg lG"
  long_double | "Lf LF Le LE Lg LG"
  string      | "s"
  wide_string | "ls"
}

fn type_of(specifier: Str) -> CType? {
  CType.all.first_where(row => row.specifiers.words().has(specifier))
}

test "printf's slots can share an argument exactly when they're for one C type, which they keep" {
  first = each(CType.all)
  second = each(CType.all)
  (to, start) = each((Style.sequential, "%"), (Style.numbered_printf, "%1$"))
  for a in first.specifiers.words() {
    for b in second.specifiers.words() {
      if first == second {
        for text in texts_of(together(["%{a}", "%{b}"], :sequential, to)) {
          expect type_of(text.trim_prefix(start)) == first
        }
      } else {
        expect together(["%{a}", "%{b}"], :sequential, to) fails Refusal {
          reason: :length_conflict(_) | :type_conflict(_, _, _),
          locale: "t1",
          offset: 0,
        }
      }
    }
  }
}

test "a length modifier that C doesn't define for its letter is refused" {
  length = each("hh", "h", "l", "ll", "q", "j", "z", "t", "L", "hl", "lll", "LL")
  for letter in "scdiuoxXfFeEgG".chars {
    if type_of("{length}{letter}") is not none { continue }
    expect alone("%{length}{letter}", :sequential, :sequential) fails Refusal {
      reason: :bad_placeholder(_),
      ..,
    }
  }
}

test "a length modifier with the wrong letter, or with none, is refused" {
  expect alone(each("%hs", "%hf", "%Ld", "%llld", "%l"), :sequential, :named) fails Refusal {
    reason: :bad_placeholder(_),
    ..,
  }
}

test "a length modifier can follow a flag, a width and a precision" {
  expect alone("%-8.2Lf %+5.3lld %02hhx %6.2ls", :sequential, :numbered_printf)
    == "%1$-8.2Lf %2$+5.3lld %3$02hhx %4$6.2ls"
}

test "without a declaration, length modifiers are kept for printf, where they have to agree" {
  expect alone("%lld %zu %Lf %ls", :sequential, :numbered_printf) == "%1$lld %2$zu %3$Lf %4$ls"
  expect texts_of(together(["%f", "%lf"], :sequential, :sequential)) == ["%f", "%f"]
  expect texts_of(together(["%d", "%ld"], :sequential, :numbered)) == [`{0:d}`, `{0:d}`]
  expect together(["%d", "%ld"], :sequential, each(:sequential, :numbered_printf)) fails Refusal {
    reason: :length_conflict(:index(0)),
    locale: "t1",
    ..,
  }
}

test "a wide character isn't a long, though both are written with an l" {
  expect alone("%1$ld %1$lc", :numbered_printf, :numbered_printf) fails Refusal {
    reason: :length_conflict(:index(0)),
    offset: 6,
    ..,
  }
}

test "ll and q are the same length" {
  expect texts_of(together(["%lld", "%qd"], :sequential, :numbered_printf)) == ["%1$lld", "%1$qd"]
}

test "the declared type replaces the source's length modifier" {
  translations = labeled([("de", "%hd von %ld"), ("fr", "%d %c %s")])
  declaration = declare([(:index(0), :integer64), (:index(1), :integer)])
  converted =
    convert_declared("%zu of %lc", translations, :sequential, :numbered_printf, declaration)
  expect converted.message == "%1$llu of %2$lc"
  expect converted.translations == labeled([("de", "%1$lld von %2$d")])
  expect faults_of(converted) == [(1, "fr", 6, :undeclared(:index(2)))]
}

test "the declared type sets the length modifier, unless the slot's own also reads that type" {
  (slots, takes, length) = each(
    ("%d %ld %lli %qo %jd %zu %tX %c", DeclaredType.integer, ""),
    ("%hd %hu", DeclaredType.integer, "h"),
    ("%hhd %hhx", DeclaredType.integer, "hh"),
    ("%d %hhx %hu %ld %lli %qo %jd %zu %tX", DeclaredType.integer64, "ll"),
    ("%lc", DeclaredType.integer, "l"),
    ("%s %ls", DeclaredType.text, ""),
    ("%f %lf %Lg", DeclaredType.float, ""),
  )

  for slot in slots.words() {
    converted = convert_declared(slot, [], :sequential, :sequential, declare([(:index(0), takes)]))
    expect converted.message == "%{length}{slot.last_bytes(1)}"
  }
}

test "a declared integer keeps its slot's h or hh, between the printf styles" {
  message = "%02hhx %hd %ld %hd"
  german = labeled([("de", "%1$d")])
  declaration = declare([
    (:index(0), :integer),
    (:index(1), :integer),
    (:index(2), :integer),
    (:index(3), :integer64),
  ])
  converted = convert_declared(message, german, :sequential, :numbered_printf, declaration)
  expect converted.message == "%1$02hhx %2$hd %3$d %4$lld"
  expect converted.translations == german
  expect convert_declared(message, german, :sequential, :numbered, declaration).message
    == `{0:02x} {1:d} {2:d} {3:d}`
}

test "a text that narrows only one of an argument's slots can be read again" {
  declaration = declare([(:index(0), :integer)])
  text = convert_declared("%1$hhx %1$lx", [], :sequential, :numbered_printf, declaration).message
  expect text == "%1$hhx %1$x"
  expect convert_declared(text, [], :numbered_printf, :numbered_printf, declaration).message == text
}

test "under a declaration, length modifiers never conflict, even in one text" {
  declaration = declare([(:index(0), :integer)])
  converted = convert_declared("%1$lc U+%1$04lX", [], :sequential, :numbered_printf, declaration)
  expect converted.message == "%1$lc U+%1$04X"
}
