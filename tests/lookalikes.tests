// Texts that a formatter would take, though their authors meant something else.
import placeholders { Refusal, Style }
import ./helpers { alone }

test "another platform's number pattern is refused, whatever the target" {
  to = each(Style.all)
  expect alone(`Total: {0:0.00}`, :numbered, to) fails Refusal {
    reason: :bad_placeholder(`{0:0.00}`),
    locale: none,
    offset: 7,
  }

  (text, from) = each(
    (`{0:000}`, Style.numbered),
    (`{0:0}`, Style.numbered),
    (`{0:#.00}`, Style.numbered),
    (`{0:0.0%}`, Style.numbered),
    (`{price:0.00}`, Style.named),
  )

  expect alone(text, from, to) fails Refusal { reason, locale: none, offset: 0 }
    and reason == :bad_placeholder(text)
}

test "Python's own formats that resemble a number pattern are kept" {
  text = `{0:05} {1:,} {2:.0%} {3:0.2f} {4:#x}`
  expect alone(text, :numbered, :numbered) == text
}
