// A template that has been taken apart, in a form that belongs to no style.
import ./formats { Format }
import ./names
import ./refusal { Reason, Refusal }
import ./types { ArgumentType }

pub table Style   | is_printf: Bool {
  sequential      | true   // %s, as in C's printf
  numbered_printf | true   // %1$s, as in POSIX's printf
  numbered        | false  // {0}, as in Python's str.format
  named           | false  // {name}, as in Python's str.format
}

// How a template refers to an argument. An index counts from 0, whatever the style.
pub type Key = index(Size) | name(Text)

Key is Shown {
  fn text(self) -> Text {
    match self {
      :index(index) => "{index}"
      :name(name) => name
    }
  }
}

// One placeholder, with the literal text that leads up to it. That text has no escapes, so it's
// just what prints. The offset is where the placeholder began in the text that was read.
pub data Slot { before: Text, offset: Size, key: Key, format: Format }

// The locale is none for the message itself. The ending is the literal text after the last slot.
pub data Template { locale: Text?, slots: List<Slot>, ending: Text }

pub fn Template.refusal(self, slot: Size, take reason: Reason) -> Refusal {
  require slot < @slots.size

  Refusal { reason, locale: @locale, offset: @slots[slot].offset }
}

// Whether nothing that a writer copies into a placeholder could end it early.
pub spec fn Template.is_safe_to_write(self) -> Bool {
  opaque
  every slot in @slots {
    slot.format.is_safe_to_write() and slot.key.is_safe_to_write()
  }
}

pub spec fn Key.is_safe_to_write(self) -> Bool {
  self is not :name(_) or (self is :name(name) and names.can_be_label(name))
}

// Whether a style has an equivalent of each slot's format. `type_of` gives a key's exact type.
pub spec fn Template.can_be_in(self, style: Style, type_of: fn(Key) -> ArgumentType) -> Bool {
  every slot in @slots { slot.format.can_be_in(style, type_of(slot.key)) }
}

// Whether each slot's key is the index of an exact type that the slot can print.
pub spec fn Template.has_exact_types(self, takes: [ArgumentType]) -> Bool {
  every slot in @slots {
    slot.key is :index(index)
      and index < takes.size
      and takes[index] is :text | :integer | :float
      and types.fits(takes[index], slot.format.takes())
  }
}
