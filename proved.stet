// Rules that take more than one call to state, and examples of what the claims' definitions mean.
import ./braces
import ./outline
import ./percent
import ./simple
import ./specifiers { Specifier }
import ./template { Key, Style, Template }
import ./types { ArgumentType }

pub proof fn braces_read_back(before: Template, style: Style) {
  require not style.is_printf, before.is_safe_to_write(), has_keys_of(style, before)
  claim if braces.write(before, style) returns text and braces.read(text, style) returns after {
    have_same_slots(before, after)
  }
}

pub proof fn printf_reads_back(before: Template, style: Style, takes: [ArgumentType]) {
  require style.is_printf, before.is_safe_to_write(), has_keys_of(style, before)
  claim if percent.write(before, style, takes) returns text
      and percent.read(text, style) returns after {
    have_same_slots(before, after)
  }
}

// These are the keys that `group.retarget` gives a template.
spec fn has_keys_of(style: Style, before: Template) -> Bool {
  every at, slot in before.slots {
    match slot.key {
      :name(_) => style == :named
      :index(index) => style != :named and (style != :sequential or index == at)
    }
  }
}

spec fn have_same_slots(before: Template, after: Template) -> Bool {
  after.ending == before.ending
    and after.slots.size == before.slots.size
    and every at, slot in before.slots {
      after.slots[at].before == slot.before and after.slots[at].key == slot.key
    }
}

// A definition never runs, so these examples stand in for its tests.
pub proof fn outlines_by_hand() {
  claim outline.of("\{%%%2$5d!", :sequential) is some(found)
    and found.ending == "!"
    and found.placeholders.size == 1
    and found.placeholders[0].before == "\{%"
    and found.placeholders[0].text == "%2$5d"
  claim outline.of(`%{{{a}}}`, :named) is some(found)
    and found.ending == "}"
    and found.placeholders.size == 1
    and found.placeholders[0].before == `%{`
    and found.placeholders[0].text == `{a}`
  claim outline.of("5%", :sequential) is none and outline.of("a}", :named) is none
}

pub proof fn specifiers_by_hand() {
  claim specifiers.of("%2$-08.3lf", :sequential)
    == Specifier { width: 8, precision: 3, letter: "f" }
  claim specifiers.of(`{a:.<12}`, :named) == Specifier { width: 12, precision: none, letter: "" }
  claim specifiers.narrowing("%1$02hhx", :sequential) == "hh"
    and specifiers.narrowing("%hd", :sequential) == "h"
    and specifiers.narrowing("%ld", :sequential) == ""
}

pub proof fn simple_texts_by_hand() {
  claim simple.is_text("%8.2f%%", :sequential)
  claim simple.is_text(`{0:5d}`, :numbered)
}
