// The definitions that the claims in group.stet are written in terms of.
part of group

pub spec fn is_argument_list(
  arguments: [Argument],
  templates: [Template],
  to: Style,
  preferred: Map<Key, Text>,
  snake_case: Bool,
) -> Bool {
  are_distinct(arguments)
    and is_key_list(arguments.map(argument => argument.source), templates)
    and every argument in arguments {
      argument.name == names.name_for(argument.source, preferred, snake_case)
        and is_type_for(argument.takes, argument.source, templates, to)
    }
}

spec fn are_distinct(arguments: [Argument]) -> Bool {
  every i, a in arguments {
    every j, b in arguments { i == j or (a.source != b.source and a.name != b.name) }
  }
}

// Whether these are just the keys that the slots use, in the order that callers must pass them.
spec fn is_key_list(keys: [Key], templates: [Template]) -> Bool {
  opaque
  (every template in templates {
    every slot in template.slots { keys.has(slot.key) }
  })
    and (every key in keys { is_used(key, templates) })
    and keeps_numbered_order(keys)
    and keeps_named_order(keys, uses_in(templates))
}

spec fn is_used(key: Key, templates: [Template]) -> Bool {
  any template in templates {
    any slot in template.slots { slot.key == key }
  }
}

// The key of every slot, from the start of the message to the end of the last translation.
spec fn uses_in(templates: [Template]) -> [Key] { templates.flat_map(keys_of) }

spec fn keys_of(template: Template) -> [Key] { template.slots.map(slot => slot.key) }

spec fn first_use(key: Key, uses: [Key]) -> Int { uses.find(key) else uses.size }

spec fn keeps_named_order(keys: [Key], uses: [Key]) -> Bool {
  every j in 0..keys.size {
    every i in 0..j {
      if keys[i] is :name(_) and keys[j] is :name(_) {
        first_use(keys[i], uses) < first_use(keys[j], uses)
      }
    }
  }
}

// Whether all of an argument's slots can print a value.
spec fn all_slots_allow(value: Value, key: Key, templates: [Template]) -> Bool {
  every template in templates {
    every slot in template.slots { slot.key != key or types.allows(slot.format.takes(), value) }
  }
}

// printf needs one type for an argument, and takes the first that all of its slots allow.
pub spec fn exact_type_of(key: Key, templates: [Template]) -> ArgumentType {
  if all_slots_allow(:a_text, key, templates) { return :text }
  if all_slots_allow(:an_integer, key, templates) { :integer } else { :float }
}

// Braces take every value that the slots allow, and printf takes one type of those.
spec fn is_type_for(takes: ArgumentType, key: Key, templates: [Template], to: Style) -> Bool {
  opaque
  text = all_slots_allow(:a_text, key, templates)
  integer = all_slots_allow(:an_integer, key, templates)
  float = all_slots_allow(:a_float, key, templates)
  if to.is_printf {
    (text or integer or float) and takes == exact_type_of(key, templates)
  } else {
    types.allows(takes, :a_text) == text
      and types.allows(takes, :an_integer) == integer
      and types.allows(takes, :a_float) == float
  }
}

spec fn keeps_numbered_order(keys: [Key]) -> Bool {
  every j in 0..keys.size {
    every i in 0..j {
      if keys[i] is :index(earlier) and keys[j] is :index(later) { earlier < later }
    }
  }
}

spec fn has_keys_and_names(arguments: [Argument], keys: Set<Key>, chosen: Set<Text>) -> Bool {
  arguments.size == keys.size
    and arguments.size == chosen.size
    and every at, argument in arguments {
      argument.source == keys.key_at(at) and argument.name == chosen.key_at(at)
    }
}

// Whether a key in the target style refers to the argument that the source called `source`.
spec fn refers_to(key: Key, source: Key, arguments: [Argument], to: Style) -> Bool {
  match key {
    :index(index) => to != :named and index < arguments.size and arguments[index].source == source
    :name(name) => to == :named
      and any argument in arguments { argument.name == name and argument.source == source }
  }
}

pub spec fn is_retargeted(
  before: Template,
  after: Template,
  arguments: [Argument],
  to: Style,
) -> Bool {
  after.locale == before.locale
    and after.ending == before.ending
    and after.slots.size == before.slots.size
    and every at, slot in after.slots {
      slot.before == before.slots[at].before
        and slot.format == before.slots[at].format
        and refers_to(slot.key, before.slots[at].key, arguments, to)
        and (to != :sequential or (slot.key is :index(index) and index == at))
    }
}

// Whether a group has none of the faults that it's refused for. `keys` lists its arguments.
pub spec fn can_retarget(
  templates: [Template],
  keys: [Key],
  to: Style,
  preferred: Map<Key, Text>,
  snake_case: Bool,
) -> Bool {
  names.can_name(keys, preferred, snake_case)
    and types_agree(templates)
    and (not to.is_printf or lengths_agree(templates))
    and every template in templates { can_reach(template, keys, to) }
}

spec fn types_agree(templates: [Template]) -> Bool {
  opaque
  every template in templates {
    every slot in template.slots {
      all_slots_allow(:a_text, slot.key, templates)
        or all_slots_allow(:an_integer, slot.key, templates)
        or all_slots_allow(:a_float, slot.key, templates)
    }
  }
}

spec fn lengths_agree(templates: [Template]) -> Bool {
  opaque
  every template in templates {
    every slot in template.slots {
      all_slots_have_length(slot.key, slot.format.c_length(), templates)
    }
  }
}

spec fn all_slots_have_length(key: Key, length: Length, templates: [Template]) -> Bool {
  every template in templates {
    every slot in template.slots { slot.key != key or slot.format.c_length() == length }
  }
}

// The sequential style takes the arguments one by one, and the other printf style can't skip one.
pub spec fn can_reach(template: Template, keys: [Key], to: Style) -> Bool {
  opaque
  match to {
    :sequential => every at, slot in template.slots { at < keys.size and slot.key == keys[at] }
    :numbered_printf => every later in 0..keys.size {
      every earlier in 0..later {
        has_slot(template, keys[earlier]) or not has_slot(template, keys[later])
      }
    }
    :numbered | :named => true
  }
}

spec fn has_slot(template: Template, key: Key) -> Bool {
  any slot in template.slots { slot.key == key }
}

spec fn is_satisfied(slot: Slot, agreed: Map<Key, ArgumentType>) -> Bool {
  agreed.get(slot.key) is some(takes) and types.fits(takes, slot.format.takes())
}
