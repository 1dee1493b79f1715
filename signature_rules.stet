// The definitions that the claims in signature.stet are written in terms of.
part of signature

// Whether neither the declaration nor the preferred names have a fault.
pub spec fn is_sound(
  declaration: [Declared],
  from: Style,
  preferred: Map<Key, Text>,
  snake_case: Bool,
) -> Bool {
  has_sound_keys(declaration, from)
    and names.can_name(declaration.map(entry => entry.source), preferred, snake_case)
}

spec fn has_sound_keys(declaration: [Declared], from: Style) -> Bool {
  every j, entry in declaration {
    (if entry.source is :name(name) {
      from == :named and names.is_name(name)
    } else {
      from != :named
    }) and every i in 0..j { declaration[i].source != entry.source }
  }
}

pub spec fn is_argument_list(
  arguments: [DeclaredArgument],
  declaration: [Declared],
  preferred: Map<Key, Text>,
  snake_case: Bool,
) -> Bool {
  arguments.size == declaration.size and every j, argument in arguments {
    argument.source == declaration[j].source
      and argument.takes == declaration[j].takes
      and argument.name == names.name_for(argument.source, preferred, snake_case)
      and every i in 0..j {
        arguments[i].source != argument.source and arguments[i].name != argument.name
      }
  }
}

// The arguments as `convert` would list them, so that the claims of both can share definitions.
// There a 64-bit integer is just an integer.
pub spec fn generalized(arguments: [DeclaredArgument]) -> [Argument] {
  arguments.map(argument => Argument {
    source: argument.source,
    name: argument.name,
    takes: argument.takes.kind,
  })
}

spec fn keys_of(arguments: [DeclaredArgument]) -> [Key] {
  arguments.map(argument => argument.source)
}

// Whether a slot's argument is declared, with a type that the slot is meant for.
pub spec fn accepts(arguments: [DeclaredArgument], slot: Slot) -> Bool {
  any argument in arguments {
    argument.source == slot.key and slot.format.is_meant_for_declared(argument.takes)
  }
}

pub spec fn can_retarget(source: Template, arguments: [DeclaredArgument], to: Style) -> Bool {
  (every slot in source.slots { accepts(arguments, slot) })
    and group.can_reach(source, keys_of(arguments), to)
}

// The kind of type that's declared for a key. It's open if the key isn't declared.
pub spec fn exact_type_of(key: Key, arguments: [DeclaredArgument]) -> ArgumentType {
  at = arguments.find_where(argument => argument.source == key) else return :anything
  arguments[at].takes.kind
}

// Whether two templates differ only in their length modifiers, which are for the declared types.
pub spec fn has_declared_lengths(
  before: Template,
  after: Template,
  arguments: [DeclaredArgument],
) -> Bool {
  after.locale == before.locale
    and after.ending == before.ending
    and after.slots.size == before.slots.size
    and every at, slot in after.slots {
      slot.before == before.slots[at].before
        and slot.key == before.slots[at].key
        and slot.format == Format { ..before.slots[at].format, length: slot.format.length }
        and slot.format.has_safe_length()
        and every argument in arguments {
          argument.source != slot.key
            or (slot.format.is_meant_for_declared(argument.takes)
              and has_length_for(slot.format, argument.takes, before.slots[at].format.length))
        }
    }
}

// `own` is the length modifier that the slot had in its source.
pub spec fn has_length_for(format: Format, takes: DeclaredType, own: Str) -> Bool {
  if takes == :integer64 { return format.length == "ll" }
  if takes == :integer and own is "h" | "hh" { return format.length == own }
  format.length == "" or (format.length == "l" and format.notation == :character)
}

pub spec fn is_retargeted(
  before: Template,
  after: Template,
  arguments: [DeclaredArgument],
  to: Style,
) -> Bool {
  any retyped: Template {
    has_declared_lengths(before, retyped, arguments)
      and group.is_retargeted(retyped, after, generalized(arguments), to)
  }
}
