// Texts that a formatter would take, though their authors meant something else.
import placeholders {
  DeclaredRefusal, DeclaredType, Key, Reason, Refusal, Style, convert, convert_declared,
}
import ./helpers { alone, declare, labeled, texts_of }

// Without a declaration the text refuses its group, and under any it's left out.
fn expect_unsupported(text: Str, from: Style, placeholder: Str, offset: Size) {
  reason = Reason.bad_placeholder(placeholder)
  source: Key = if from == :named { :name("n") } else { :index(0) }
  translations = labeled([("de", text)])
  for to in Style.all {
    expect alone(text, from, to) fails Refusal(refusal) and refusal == Refusal { reason, offset }
    for takes in DeclaredType.all {
      converted = convert_declared("", translations, from, to, declare([(source, takes)]))
      expect converted.left_out.map(each => each.refusal)
        == [DeclaredRefusal { reason: :general(reason), locale: "de", offset }]
    }
  }
}

test "another platform's number pattern is refused, whatever the target" {
  to = each(Style.all)
  expect alone(`Total: {0:0.00}`, :numbered, to) fails Refusal {
    reason: :bad_placeholder(`{0:0.00}`),
    locale: none,
    offset: 7,
  }

  (text, from) = each(
    (`{0:000}`, Style.numbered),
    (`{0:0}`, Style.numbered),
    (`{0:#.00}`, Style.numbered),
    (`{0:0.0%}`, Style.numbered),
    (`{price:0.00}`, Style.named),
  )

  expect alone(text, from, to) fails Refusal { reason, locale: none, offset: 0 }
    and reason == :bad_placeholder(text)
}

// .NET, Java and spreadsheets draw a number, with "0" for a digit and "#" for an optional one.
test "every number pattern of a whole part, a fraction and a percent sign is refused" {
  whole = each("0", "00", "00000", "#", "##", "#0", "0,000", "#,###", "#,##0", "0,", "#,", "0,,")
  (label, from) = each(("0", Style.numbered), ("", Style.numbered), ("n", Style.named))
  for fraction in ["", ".", ".0", ".00", ".000000", ".#", ".##", ".0#"] {
    for percent in ["", "%"] {
      placeholder = "\{{label}:{whole}{fraction}{percent}}"
      expect_unsupported("€ {placeholder}", from, placeholder, 4)
    }
  }
}

test "Python's own formats that resemble a number pattern are kept" {
  text = `{0:05} {1:,} {2:.0%} {3:0.2f} {4:#x}`
  expect alone(text, :numbered, :numbered) == text
}

test "a percent sign that wasn't doubled is refused" {
  expect alone(
    each("50% off", "50% sure", "50% used", "50% complete", "50% done"),
    :sequential,
    :named,
  ) fails Refusal { reason: :bad_placeholder(_), offset: 2, .. }
}

test "a percent sign that wasn't doubled doesn't eat the word after it" {
  expect alone(each("50% discount", "99% des cas"), :sequential, :named) fails Refusal {
    reason: :bad_placeholder("% d"),
    locale: none,
    offset: 2,
  }

  expect alone("50%% discount", :sequential, :named) == "50% discount"
}

test "a translation with an undoubled percent sign is left out, though an integer is declared" {
  translations = labeled([("en-GB", "100% done"), ("de", "%d %% erledigt")])
  declaration = declare([(:index(0), :integer)])
  converted = convert_declared("%d%% done", translations, :sequential, :named, declaration)
  expect converted.message == `{arg0:d}% done`
  expect converted.translations == labeled([("de", `{arg0:d} % erledigt`)])
  expect converted.left_out.map(each => (each.position, each.refusal)) == [
    (0, DeclaredRefusal { reason: :general(:bad_placeholder("% d")), locale: "en-GB", offset: 3 }),
  ]
}

// A word may begin with a length modifier, as in "50% less" and "50% higher".
test "no word loses its first letters to a percent sign, in either printf style" {
  from = each(Style.sequential, Style.numbered_printf)
  spaces = each(" ", "  ", "     ")
  for start in ["", "h", "hh", "l", "ll", "j", "z", "t", "q", "L"] {
    for letter in "abcdefgikmnoprsuvwxyABCDEFGHIJKMNOPQRSTUVWXYZé".chars {
      placeholder = "%{spaces}{start}{letter}"
      expect_unsupported("%%50{placeholder}ess", from, placeholder, 4)
    }
  }
}

test "the space flag is read where it can't be taken for a space before a word" {
  expect alone("% 5d % .2f", :sequential, :numbered) == `{0: 5d} {1: .2f}`
  expect alone("%1$ d", :numbered_printf, :numbered) == `{0: d}`
}

test "the sequential style never writes a slot that would be taken for an undoubled percent sign" {
  expect alone(`{0: d}`, :numbered, :numbered_printf) == "%1$ d"
  expect alone(`{0: d}`, :numbered, :sequential) fails Refusal {
    reason: :no_equivalent(:sign),
    locale: none,
    offset: 0,
  }
}

test "an untyped slot with the space flag can be sequential only if it's for a float" {
  expect alone(`{0: }`, :numbered, :sequential) fails Refusal {
    reason: :no_equivalent(:sign),
    locale: none,
    offset: 0,
  }

  converted = convert(`{0: }`, labeled([("de", `{0:.1f}`)]), :numbered, :sequential)
  expect texts_of(converted) == ["% .15g", "%.1f"]
  expect converted.arguments.map(argument => argument.takes) == [:float]
}

test "the lookalikes that README.md warns of are read as their own formatter reads them" {
  (text, from, to, expected) = each(
    (`{0:.00}`, Style.numbered, Style.numbered, `{0:.0}`),
    ("a%2Fb", Style.sequential, Style.numbered, `a{0:2F}b`),
    ("%2s", Style.sequential, Style.numbered, `{0:>2}`),
    (`{{name}}`, Style.named, Style.sequential, `{name}`),
    (`${name}`, Style.named, Style.sequential, "$%s"),
    (`%{name}`, Style.named, Style.sequential, "%%%s"),
  )

  expect alone(text, from, to) == expected
}
