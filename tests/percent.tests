import placeholders { Refusal }
import ./helpers { alone, texts_of, together }

test "a translation may reorder a sequential message by numbering it" {
  texts = ["%s sent %s", "%2$s von %1$s"]
  expect texts_of(together(texts, :sequential, :numbered)) == [`{0} sent {1}`, `{1} von {0}`]
  expect texts_of(together(texts, :sequential, :numbered_printf))
    == ["%1$s sent %2$s", "%2$s von %1$s"]
}

test "texts that keep the order become sequential, and may leave off the last arguments" {
  converted = together([`{a} and {b}`, `{a} und {b}`, `{a}`, ""], :named, :sequential)
  expect texts_of(converted) == ["%s and %s", "%s und %s", "%s", ""]
}

test "a reordered translation is refused for the sequential style" {
  expect together([`{a} {b}`, `{a} {b}`, `x {b} {a}`], :named, :sequential) fails Refusal {
    reason: :reordered,
    locale: "t2",
    offset: 2,
  }
}

test "a message that reorders its own numbers is refused for the sequential style" {
  expect alone(`{1} {0}`, :numbered, :sequential) fails Refusal {
    reason: :reordered,
    locale: none,
    offset: 0,
  }
}

test "a repeated argument is refused for the sequential style" {
  expect alone(`{a} {b} {a}`, :named, :sequential) fails Refusal {
    reason: :repeated,
    offset: 8,
    ..,
  }

  expect alone(`{a} {b} {a}`, :named, :numbered_printf) == "%1$s %2$s %1$s"
}

test "a skipped argument is refused for both printf styles" {
  expect together(
    [`{a} {b} {c}`, `{a} {c}`],
    :named,
    each(:sequential, :numbered_printf),
  ) fails Refusal { reason: :skipped, locale: "t1", offset: 4 }
}

test "a bad order is told at the first slot that can't be written" {
  expect alone(`{0} {2} {1}`, :numbered, :sequential) fails Refusal {
    reason: :reordered,
    offset: 4,
    ..,
  }

  expect together([`{0} {1} {2} {3}`, `{0} {2} {3}`], :numbered, :numbered_printf) fails Refusal {
    reason: :skipped,
    offset: 4,
    ..,
  }
}

test "literal percent signs and braces are escaped for the target style only" {
  expect alone(`{%s} 100%% {0} %%s`, :sequential, :numbered) == `{{{0}}} 100% {{0}} %s`
  expect alone(`{{{0}}} {1}% %s %%`, :numbered, :sequential) == `{%s} %s%% %%s %%%%`
}

test "one text can't number only some placeholders" {
  expect alone(each("%1$s %s", "%s   %1$s"), :sequential, :named) fails Refusal {
    reason: :mixed_numbering,
    offset: 5,
    ..,
  }
}

test "a percent sign that begins no placeholder is refused" {
  expect alone(
    each("5%", "5%!", "5%é", "5%0$s", "5%2147483648$s", "5%1$", "5%n", "5%(a)s"),
    :sequential,
    :named,
  ) fails Refusal { reason: :bad_placeholder(_), offset: 1, .. }
}

test "a text with a NUL byte is refused for printf, which would stop there" {
  expect together([`{0}`, "é\0\{0}"], :numbered, :sequential) fails Refusal {
    reason: :nul_byte,
    locale: "t1",
    offset: 2,
  }
}
