// Tests which orders of arguments each printf style can have.
import placeholders { Refusal }
import ./helpers { alone, texts_of, together }

test "texts that keep the order become sequential, and may leave off the last arguments" {
  converted = together([`{a} and {b}`, `{a} und {b}`, `{a}`, ""], :named, :sequential)
  expect texts_of(converted) == ["%s and %s", "%s und %s", "%s", ""]
}

test "a reordered translation is refused for the sequential style" {
  expect together([`{a} {b}`, `{a} {b}`, `x {b} {a}`], :named, :sequential) fails Refusal {
    reason: :reordered,
    locale: "t2",
    offset: 2,
  }
}

test "a message that reorders its own numbers is refused for the sequential style" {
  expect alone(`{1} {0}`, :numbered, :sequential) fails Refusal {
    reason: :reordered,
    locale: none,
    offset: 0,
  }
}

test "a repeated argument is refused for the sequential style" {
  expect alone(`{a} {b} {a}`, :named, :sequential) fails Refusal {
    reason: :repeated,
    offset: 8,
    ..,
  }

  expect alone(`{a} {b} {a}`, :named, :numbered_printf) == "%1$s %2$s %1$s"
}

test "a skipped argument is refused for both printf styles" {
  expect together(
    [`{a} {b} {c}`, `{a} {c}`],
    :named,
    each(:sequential, :numbered_printf),
  ) fails Refusal { reason: :skipped, locale: "t1", offset: 4 }
}

test "a bad order is told at the first slot that can't be written" {
  expect alone(`{0} {2} {1}`, :numbered, :sequential) fails Refusal {
    reason: :reordered,
    offset: 4,
    ..,
  }

  expect together([`{0} {1} {2} {3}`, `{0} {2} {3}`], :numbered, :numbered_printf) fails Refusal {
    reason: :skipped,
    offset: 4,
    ..,
  }
}
