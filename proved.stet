// Rules that take more than one call to state, and examples of what the claims' definitions mean.
import ./braces
import ./common
import ./outline
import ./percent
import ./specifiers { Specifier }
import ./template { Key, Style, Template }
import ./types { ArgumentType }

pub proof fn braces_read_back(before: Template, style: Style) {
  require not style.is_printf, before.is_safe_to_write(), has_keys_of(style, before)
  claim if braces.write(before, style) returns text and braces.read(text, style) returns after {
    have_same_slots(before, after)
  }

  if braces.write(before, style) returns text and braces.read(text, style) returns after {
    same_text_has_same_slots(before, [], style, text, after)
  }
}

pub proof fn printf_reads_back(before: Template, style: Style, takes: [ArgumentType]) {
  require style.is_printf, before.is_safe_to_write(), has_keys_of(style, before)
  claim if percent.write(before, style, takes) returns text
      and percent.read(text, style) returns after {
    have_same_slots(before, after)
  }

  if percent.write(before, style, takes) returns text and percent.read(text, style) returns after {
    same_text_has_same_slots(before, takes, style, text, after)
  }
}

// These are the keys that `group.retarget` gives a template.
spec fn has_keys_of(style: Style, before: Template) -> Bool {
  every at, slot in before.slots {
    match slot.key {
      :name(_) => style == :named
      :index(index) => style != :named and (style != :sequential or index == at)
    }
  }
}

spec fn have_same_slots(before: Template, after: Template) -> Bool {
  after.ending == before.ending
    and after.slots.size == before.slots.size
    and every at, slot in before.slots {
      after.slots[at].before == slot.before and after.slots[at].key == slot.key
    }
}

proof fn same_text_has_same_slots(
  before: Template,
  takes: [ArgumentType],
  style: Style,
  text: [u8],
  after: Template,
) {
  require has_keys_of(style, before),
    outline.is_written_as(before, takes, style, text),
    outline.is_read_as(text, style, after)
  claim have_same_slots(before, after)

  found = outline.of(text, style) else return
  prove outline.are_written_as(before.slots, takes, style, found.placeholders)
    and outline.are_read_as(found.placeholders, style, after.slots)
  prove every at, slot in before.slots { after.slots[at].key == slot.key } by {
    label_has_one_key(slot.key, at, style, after.slots[at].key)
  }
}

proof fn label_has_one_key(key: Key, position: Int, style: Style, other: Key) {
  require (key is :name(_)) == (style == :named),
    style != :sequential or (key is :index(index) and index == position)
  require outline.refers_to(outline.label_for(key, style), position, style, other)
  claim other == key

  if key is :index(index) {
    int_reads_back(index, 0)
    int_reads_back(index + 1, 0)
  }
}

// A definition never runs, so these examples stand in for its tests.
pub proof fn outlines_by_hand() {
  claim outline.of("\{%%%2$5d!", :sequential) is some(found)
    and found.ending == "!"
    and found.placeholders.size == 1
    and found.placeholders[0].before == "\{%"
    and found.placeholders[0].text == "%2$5d"
  claim outline.of(`%{{{a}}}`, :named) is some(found)
    and found.ending == "}"
    and found.placeholders.size == 1
    and found.placeholders[0].before == `%{`
    and found.placeholders[0].text == `{a}`
  claim outline.of("5%", :sequential) is none and outline.of("a}", :named) is none
}

pub proof fn specifiers_by_hand() {
  claim specifiers.of("%2$-08.3lf", :sequential)
    == Specifier { width: 8, precision: 3, letter: "f" }
  claim specifiers.of(`{a:.<12}`, :named) == Specifier { width: 12, precision: none, letter: "" }
}

pub proof fn common_texts_by_hand() {
  claim common.is_text("%8.2f%%", :sequential)
  claim common.is_text(`{0:5d}`, :numbered)
}
