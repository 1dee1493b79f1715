// Texts that a formatter would take, though their authors meant something else.
import placeholders {
  Declared, DeclaredRefusal, DeclaredType, Key, Reason, Refusal, Style, Translation,
  convert_declared,
}
import ./helpers { alone }

// Without a declaration the text refuses its group, and under any it's left out.
fn expect_unsupported(text: Str, from: Style, placeholder: Str, offset: Size) {
  reason = Reason.bad_placeholder(placeholder)
  source: Key = if from == :named { :name("n") } else { :index(0) }
  translations = [Translation { locale: "de", text }]
  for to in Style.all {
    expect alone(text, from, to) fails Refusal(refusal) and refusal == Refusal { reason, offset }
    for takes in DeclaredType.all {
      converted = convert_declared("", translations, from, to, [Declared { source, takes }])
      expect converted.left_out.map(each => each.refusal)
        == [DeclaredRefusal { reason: :general(reason), locale: "de", offset }]
    }
  }
}

test "another platform's number pattern is refused, whatever the target" {
  to = each(Style.all)
  expect alone(`Total: {0:0.00}`, :numbered, to) fails Refusal {
    reason: :bad_placeholder(`{0:0.00}`),
    locale: none,
    offset: 7,
  }

  (text, from) = each(
    (`{0:000}`, Style.numbered),
    (`{0:0}`, Style.numbered),
    (`{0:#.00}`, Style.numbered),
    (`{0:0.0%}`, Style.numbered),
    (`{price:0.00}`, Style.named),
  )

  expect alone(text, from, to) fails Refusal { reason, locale: none, offset: 0 }
    and reason == :bad_placeholder(text)
}

// .NET, Java and spreadsheets draw a number, with "0" for a digit and "#" for an optional one.
test "so is every pattern of a whole part, a fraction and a percent sign" {
  whole = each("0", "00", "00000", "#", "##", "#0", "0,000", "#,###", "#,##0", "0,", "#,", "0,,")
  (label, from) = each(("0", Style.numbered), ("", Style.numbered), ("n", Style.named))
  for fraction in ["", ".", ".0", ".00", ".000000", ".#", ".##", ".0#"] {
    for percent in ["", "%"] {
      placeholder = "\{{label}:{whole}{fraction}{percent}}"
      expect_unsupported("€ {placeholder}", from, placeholder, 4)
    }
  }
}

test "Python's own formats that resemble a number pattern are kept" {
  text = `{0:05} {1:,} {2:.0%} {3:0.2f} {4:#x}`
  expect alone(text, :numbered, :numbered) == text
}
