import placeholders { Feature, Refusal, Style }
import ./helpers { alone, texts_of, together }

test "width and precision are carried over in both directions" {
  (printf, braces) = each(
    ("%8.2f", `{0:8.2f}`),
    ("%.0e", `{0:.0e}`),
    ("%5d", `{0:5d}`),
    ("%-5d", `{0:<5d}`),
    ("%05d", `{0:05d}`),
    ("%3c", `{0:3c}`),
    ("%.3s", `{0:.3}`),
    ("%10s", `{0:>10}`),
    ("%-10.3s", `{0:<10.3}`),
  )

  expect alone(printf, :sequential, :numbered) == braces
  expect alone(braces, :numbered, :sequential) == printf
}

test "each slot keeps its own width and precision" {
  converted = together(["%.2f %5s", "%2$-3s %1$8.1f %1$f"], :sequential, :numbered)
  expect texts_of(converted) == [`{0:.2f} {1:>5}`, `{1:<3} {0:8.1f} {0:f}`]
}

test "a bare width pads text on the right and a number on the left" {
  expect texts_of(together([`{a:5} {b:5}`, `{a} {b:d}`], :named, :sequential))
    == ["%-5s %5d", "%s %d"]
}

test "an untyped slot of a float keeps its digits" {
  expect alone(`{0:.0f} {0} {0:.3}`, :numbered, :numbered_printf) == "%1$.0f %1$.15g %1$.3g"
  expect alone(`{0:f} {0:#9} {0:#.3}`, :numbered, :numbered_printf) == "%1$f %1$9.15g %1$#.3g"
}

test "a zero flag means a number, and a precision rules out an integer" {
  expect alone(`{0:02} {1:05.3}`, :numbered, :sequential) == "%02d %05.3g"
  expect alone(`{0:.2} {0:d}`, :numbered, :named) fails Refusal {
    reason: :type_conflict(_, :text_or_float, :integer),
    ..,
  }
}

test "printf's own rules for flags and an empty precision are followed" {
  expect alone("%-05d %.f %-s", :sequential, :numbered) == `{0:<5d} {1:.0f} {2}`
  expect alone("%05.3d", :sequential, :numbered_printf) == "%1$5.3d"
}

test "an integer's precision becomes zeros only where that prints the same" {
  expect alone("%.2x %-2.4u", :sequential, :numbered) == `{0:02x} {1:04d}`
  expect alone(each("%.2d", "%5.2x", "%.0x"), :sequential, :numbered) fails Refusal {
    reason: :no_equivalent(:minimum_digits),
    ..,
  }
}

test "padding that printf lacks is kept for braces and refused for printf" {
  format = each("^9", "·<9", "<<9", ":>9", "0>3d", "<03d", "=5d", "05s", "05c")
  expect alone("\{a:{format}}", :named, :numbered) == "\{0:{format}}"
  expect alone("\{a:{format}}", :named, :sequential) fails Refusal {
    reason: :no_equivalent(:padding),
    ..,
  }
}

test "any character but a brace is kept as a fill" {
  fill = Char(u8(each(0..128)))
  if fill is '{' | '}' { return }
  expect alone("\{a:{fill}>9}", :named, :numbered) == "\{0:{fill}>9}"
}

test "a width from an argument, or a format that its formatter rejects, is refused" {
  printf = each("%*d", "%.*f", "%05s", "%.2c", "%5%", "%99999999999999999999d")
  expect alone(printf, :sequential, :named) fails Refusal { reason: :bad_placeholder(_), .. }
}

test "a precision that the target's formatter would reject isn't carried over" {
  expect alone(`{0:.3000000000}`, :numbered, :sequential) fails Refusal {
    reason: :bad_placeholder(_),
    ..,
  }

  expect alone("%.3000000000f", :sequential, :numbered) fails Refusal {
    reason: :bad_placeholder(_),
    ..,
  }
}

test "a width or a precision is carried over exactly when it fits in C's int" {
  (pattern, from) = each(
    ("%Nd", Style.sequential),
    ("%.Nx", Style.sequential),
    ("%1$.Nf", Style.numbered_printf),
    (`{0:N}`, Style.numbered),
    (`{a:.Nf}`, Style.named),
  )

  to = each(Style.all)
  expect alone(pattern.replace("N", "2147483647"), from, to)
    == alone(pattern.replace("N", "77"), from, to).replace("77", "2147483647")
  expect alone(pattern.replace("N", "2147483648"), from, to) fails Refusal {
    reason: :bad_placeholder(_),
    ..,
  }
}

test "a nested or invalid brace format is refused" {
  braces = each(`{0:{1}}`, `{0:{<5}`, `{0:.f}`, `{0:.2d}`, `{0:=5s}`, `{0:.99999999999999999999}`)
  expect alone(braces, :numbered, :named) fails Refusal { reason: :bad_placeholder(_), .. }
}

test "signs and prefixes are carried over in both directions" {
  (printf, braces) = each(
    ("%+d", `{0:+d}`),
    ("% 06.1f", `{0: 06.1f}`),
    ("%#06x", `{0:#06x}`),
    ("%+#-9.0f", `{0:<+#9.0f}`),
  )

  expect alone(printf, :sequential, :numbered) == braces
  expect alone(braces, :numbered, :sequential) == printf
}

test "a brace flag that does nothing is left out for printf" {
  expect alone(`{0:-d} {1:#d} {2:+}`, :numbered, :sequential) == "%d %d %+d"
}

test "a brace flag that printf lacks is kept for braces and refused for printf" {
  (format, feature) = each(
    (",", Feature.grouping),
    ("9_.2f", Feature.grouping),
    ("#o", Feature.prefix),
    ("+x", Feature.sign),
  )

  expect alone("\{a:{format}}", :named, :numbered) == "\{0:{format}}"
  expect alone("\{a:{format}}", :named, :sequential) fails Refusal {
    reason: :no_equivalent(missing),
    ..,
  } and missing == feature
}

test "a printf flag that braces lack is kept for printf and refused for braces" {
  (format, feature) = each(
    ("'d", Feature.grouping),
    ("'.2u", Feature.grouping),
    ("#o", Feature.prefix),
    ("#.2x", Feature.minimum_digits),
  )

  expect alone("%{format}", :sequential, :numbered_printf) == "%1${format}"
  expect alone("%{format}", :sequential, :named) fails Refusal {
    reason: :no_equivalent(missing),
    ..,
  } and missing == feature
}
