import placeholders { Refusal }
import ./helpers { alone, texts_of, together }

test "a translation may reorder a sequential message by numbering it" {
  texts = ["%s sent %s", "%2$s von %1$s"]
  expect texts_of(together(texts, :sequential, :numbered)) == [`{0} sent {1}`, `{1} von {0}`]
  expect texts_of(together(texts, :sequential, :numbered_printf))
    == ["%1$s sent %2$s", "%2$s von %1$s"]
}

test "literal percent signs and braces are escaped for the target style only" {
  expect alone(`{%s} 100%% {0} %%s`, :sequential, :numbered) == `{{{0}}} 100% {{0}} %s`
  expect alone(`{{{0}}} {1}% %s %%`, :numbered, :sequential) == `{%s} %s%% %%s %%%%`
}

test "one text can't number only some placeholders" {
  expect alone(each("%1$s %s", "%s   %1$s"), :sequential, :named) fails Refusal {
    reason: :mixed_numbering,
    offset: 5,
    ..,
  }
}

test "a percent sign that begins no placeholder is refused" {
  expect alone(
    each("5%", "5%!", "5%é", "5%0$s", "5%2147483648$s", "5%1$", "5%n", "5%(a)s"),
    :sequential,
    :named,
  ) fails Refusal { reason: :bad_placeholder(_), offset: 1, .. }
}
