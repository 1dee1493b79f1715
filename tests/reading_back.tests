// The package has to read every text that it writes, though it refuses some that a formatter takes.
import placeholders {
  DeclaredReason, DeclaredRefusal, DeclaredType, Style, convert, convert_declared,
}
import ./helpers { alone, declare }
import ./generator { jumble }

// Every way to take one choice from each part, in order.
fn combinations(parts: [List<Text>]) -> List<Text> {
  var texts: List<Text> = [""]
  for part in parts {
    texts = texts.flat_map(start => part.map(choice => start + choice))
  }

  texts
}

// A writer leaves out the flags that do nothing, so a slot may come out barer than it went in.
fn slots_of(style: Style) -> List<Text> {
  if style == :numbered_printf {
    flags = combinations([["", "-"], ["", "+"], ["", " "], ["", "#"], ["", "0"], ["", "'"]])
    return combinations([["%1$"], flags, ["", "5"], ["", ".0"], ["s", "d", "hd", "x", "f", "Lf"]])
  }

  flags = combinations([["", "<", "0="], ["", "+", " ", "-"], ["", "#"], ["", "0"]])
  extents = combinations([["", "5"], ["", ","], ["", ".0"]])
  combinations([[`{0:`], flags, extents, ["", "s", "d", "x", "f", "%"], [`}`]])
}

// Converts under a declaration, if there's a type to declare.
fn converted(text: Str, from: Style, to: Style, declared: DeclaredType?) -> Text
    fails DeclaredRefusal {
  if declared is some(takes) {
    return convert_declared(text, [], from, to, declare([(:index(0), takes)])).message
  }

  alone(text, from, to) catch refusal { fail DeclaredRefusal { reason: :general(refusal.reason) } }
}

fn is_readable(text: Str, style: Style) -> Bool {
  _ = alone(text, style, style) catch _ { return false }
  true
}

const declarations: List<DeclaredType?> = [none] + DeclaredType.all.map(takes => some(takes))

test "every slot that's written can be read again" {
  (from, to) = (each(Style.numbered, Style.numbered_printf), each(Style.all))
  declared = each(declarations)
  for slot in slots_of(from) {
    text = converted(slot, from, to, declared) catch _ { continue }
    expect alone(text, to, to) == text
  }
}

test "a slot loses its number for the sequential style, unless it then couldn't be read" {
  from = each(Style.numbered, Style.numbered_printf)
  declared = each(declarations)
  for slot in slots_of(from) {
    numbered = converted(slot, from, :numbered_printf, declared) catch fault {
      expect converted(slot, from, :sequential, declared) fails DeclaredRefusal(same)
        and same == fault

      continue
    }

    bare = numbered.replace("1$", "")
    if is_readable(bare, :sequential) {
      expect converted(slot, from, :sequential, declared) == bare
    } else {
      expect converted(slot, from, :sequential, declared) fails DeclaredRefusal { reason, .. }
        and reason == DeclaredReason.general(:no_equivalent(:sign))
    }
  }
}

test "any text is refused or converted, and what's converted can be read again" (
  picks: List<u8>,
  noise: Text,
  from: Style,
  to: Style,
) {
  // One NUL byte would refuse the whole text for printf, so it's also tried without them.
  for text in [jumble(picks), jumble(picks).replace("\0", ""), noise] {
    converted = convert(text, [], from, to) catch _ { continue }
    expect convert(converted.message, [], to, to).message == converted.message
  }
}
