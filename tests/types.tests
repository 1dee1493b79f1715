import placeholders { ArgumentType, Converted, Refusal }
import ./helpers { alone, texts_of, together }

fn types_of(converted: Converted) -> List<ArgumentType> {
  converted.arguments.map(argument => argument.takes)
}

test "each notation is carried over in both directions" {
  letter = each("c", "d", "o", "x", "X", "f", "F", "e", "E", "g", "G")
  expect alone("%{letter}", :sequential, :numbered) == "\{0:{letter}}"
  expect alone("\{0:{letter}}", :numbered, :sequential) == "%{letter}"
}

test "the list of arguments says what callers pass" {
  converted = together(["%s %i %u %f"], :sequential, :numbered)
  expect converted.message == `{0} {1:d} {2:d} {3:f}`
  expect types_of(converted) == [:text, :integer, :integer, :float]
}

test "a slot with no type takes it from another text, earlier or later" {
  converted = together([`{a} {b:x}`, `{a:d} {b}`], :named, :sequential)
  expect texts_of(converted) == ["%d %x", "%d %d"]
  expect types_of(converted) == [:integer, :integer]
}

test "an argument that nothing types stays open for braces, and is text for printf" {
  expect types_of(together([`{a} {b:n}`], :named, :numbered)) == [:anything, :number]
  expect types_of(together([`{a}`], :named, :sequential)) == [:text]
}

test "texts that disagree about a type are refused" {
  expect together(
    ["%s has %d", "%d hat %s"],
    :sequential,
    each(:named, :sequential),
  ) fails Refusal { reason: :type_conflict(:index(0), :text, :integer), locale: "t1", offset: 0 }

  expect together([`{a:f}`, `{a}`, `x {a:d}`], :named, :numbered) fails Refusal {
    reason: :type_conflict(:name("a"), :float, :integer),
    locale: "t2",
    offset: 2,
  }
}

test "a notation that printf lacks is kept for braces and refused for printf" {
  letter = each("b", "%", "n")
  expect alone("\{a:{letter}}", :named, :numbered) == "\{0:{letter}}"
  expect alone("\{a:{letter}}", :named, :sequential) fails Refusal {
    reason: :no_equivalent(:notation),
    ..,
  }
}

test "an unknown notation is refused" {
  expect alone(each("%p", "%a", "%@"), :sequential, :named) fails Refusal {
    reason: :bad_placeholder(_),
    ..,
  }

  expect alone(each(`{0:i}`, `{0:N2}`, `{0:dd}`), :numbered, :named) fails Refusal {
    reason: :bad_placeholder(_),
    ..,
  }
}

test "a zero flag asks for a number, even with a fill" {
  converted = together([`{0:*>05}`], :numbered, :named)
  expect converted.message == `{arg0:*>05}`
  expect types_of(converted) == [:number]
  expect together([`{0:*>05}`, `{0:s}`], :numbered, :named) fails Refusal {
    reason: :type_conflict(:index(0), :number, :text),
    locale: "t1",
    offset: 0,
  }
}
