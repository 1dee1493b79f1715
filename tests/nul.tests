// Tests the refusal of a NUL byte, which ends a text for printf.
import placeholders { Refusal, Style, convert_declared }
import ./helpers { faults_of, labeled, together }

test "a text with a NUL byte is refused for printf, which would stop there" {
  expect together([`{0}`, "é\0\{0}"], :numbered, :sequential) fails Refusal {
    reason: :nul_byte,
    locale: "t1",
    offset: 2,
  }
}

test "a NUL byte is a fault only if either style is printf's" {
  from = each(Style.all)
  to = each(Style.all)
  converted = convert_declared("", labeled([("de", "a\0b")]), from, to, [])
  if from is :numbered | :named and to is :numbered | :named {
    expect converted.translations == labeled([("de", "a\0b")])
  } else {
    expect faults_of(converted) == [(0, "de", 1, :general(:nul_byte))]
  }
}
