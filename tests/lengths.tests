// Checks every letter and length modifier against the C standard's list of what each one takes.
import placeholders { Refusal, Style }
import ./helpers { alone, texts_of, together }

// A row is one type, with its unsigned twin.
table CType   | specifiers: Str {
  char        | "hhd hhi hhu hho hhx hhX"
  short       | "hd hi hu ho hx hX"
  int         | "d i u o x X c"
  long        | "ld li lu lo lx lX"
  long_long   | "lld lli llu llo llx llX qd qi qu qo qx qX"
  intmax_t    | "jd ji ju jo jx jX"
  size_t      | "zd zi zu zo zx zX"
  ptrdiff_t   | "td ti tu to tx tX"
  wint_t      | "lc"
  double      | "f F e E g G lf lF le lE lg lG"
  long_double | "Lf LF Le LE Lg LG"
  string      | "s"
  wide_string | "ls"
}

fn type_of(specifier: Str) -> CType? {
  CType.all.first_where(row => row.specifiers.words().has(specifier))
}

test "printf's slots can share an argument exactly when they're for one C type, which they keep" {
  first = each(CType.all)
  second = each(CType.all)
  (to, start) = each((Style.sequential, "%"), (Style.numbered_printf, "%1$"))
  for a in first.specifiers.words() {
    for b in second.specifiers.words() {
      if first == second {
        for text in texts_of(together(["%{a}", "%{b}"], :sequential, to)) {
          expect type_of(text.trim_prefix(start)) == first
        }
      } else {
        expect together(["%{a}", "%{b}"], :sequential, to) fails Refusal {
          reason: :length_conflict(_) | :type_conflict(_, _, _),
          locale: "t1",
          offset: 0,
        }
      }
    }
  }
}

test "any other length modifier is refused" {
  length = each("hh", "h", "l", "ll", "q", "j", "z", "t", "L", "hl", "lll", "LL")
  for letter in "scdiuoxXfFeEgG".chars {
    if type_of("{length}{letter}") is not none { continue }
    expect alone("%{length}{letter}", :sequential, :sequential) fails Refusal {
      reason: :bad_placeholder(_),
      ..,
    }
  }
}

test "a length modifier can follow a flag, a width and a precision" {
  expect alone("%-8.2Lf %+5.3lld %02hhx %6.2ls", :sequential, :numbered_printf)
    == "%1$-8.2Lf %2$+5.3lld %3$02hhx %4$6.2ls"
}
