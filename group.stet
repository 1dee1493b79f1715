// Builds one list of arguments for a message and its translations, and points every slot at it.
part group_rules, proofs/group

import ./formats { Length }
import ./names { NameFault }
import ./order
import ./refusal { Refusal }
import ./template { Key, Slot, Style, Template }
import ./types { ArgumentType, Value }

// An argument's number in the converted templates is its position in the list.
pub data Argument {
  source: Key,  // How the source templates referred to it.
  name: Text,
  takes: ArgumentType,  // What callers may pass.
}

pub data Group { templates: List<Template>, arguments: List<Argument> }

// Returns the same templates, with the keys that their slots have in the target style.
pub fn retarget(
  templates: [Template],
  to: Style,
  preferred: Map<Key, Text>,
  snake_case: Bool,
) -> Group {
  claim if succeeds {
    is_argument_list(result.arguments, templates, to, preferred, snake_case)
  }

  claim if succeeds {
    result.templates.size == templates.size and every at, template in templates {
      is_retargeted(template, result.templates[at], result.arguments, to)
    }
  }

  claim if succeeds {
    every template in templates {
      every slot in template.slots {
        every argument in result.arguments {
          argument.source != slot.key or types.fits(argument.takes, slot.format.takes())
        }
      }
    }
  }

  claim if succeeds and every template in templates { template.is_safe_to_write() } {
    every template in result.templates { template.is_safe_to_write() }
  }

  claim succeeds == can_retarget(templates, list_keys(templates).keys(), to, preferred, snake_case)

  keys = list_keys(templates)
  chosen = names.choose(keys, preferred, snake_case) catch fault { fail located(fault, templates) }
  agreed = reconcile_types(templates)
  if to.is_printf { check_lengths(templates) }

  arguments = List.filled_by(keys.size, at => {
    source = keys.key_at(at)
    open = agreed.get(source) else panic("every listed key has a slot")
    takes = if to.is_printf { types.exact(open) } else { open }
    Argument { source, name: chosen.key_at(at), takes }
  })

  // Taking the claims' parts one at a time keeps the proof quick.
  prove are_distinct(arguments)

  // The list's keys are those that `list_keys` made its claim about.
  prove arguments.map(argument => argument.source) == keys.keys()

  // Each type is the one that its slots agreed on.
  prove every argument in arguments { is_type_for(argument.takes, argument.source, templates, to) }

  prove if every template in templates { template.is_safe_to_write() } {
    every argument in arguments { names.can_be_label(argument.name) }
  }

  Group { templates: relabel_all(templates, keys, chosen, to), arguments }
}

// Numbered arguments stay in their order, and named ones are listed as they first appear.
pub fn list_keys(templates: [Template]) -> Set<Key> {
  claim is_key_list(result.keys(), templates)

  var seen = Set<Key>()
  for done, template in templates {
    invariant are_first_uses(seen.keys(), uses_in(templates[..done]))

    for at, slot in template.slots {
      spec uses = uses_in(templates[..done]) + keys_of(template)[..at]

      invariant are_first_uses(seen.keys(), uses)

      spec before = seen.keys()
      seen.add(slot.key)
      proof one_more_use(before, uses, slot.key, seen.keys())
      prove uses + [slot.key] == uses_in(templates[..done]) + keys_of(template)[..at + 1]
    }
  }

  sorted = seen.keys().sorted_by(rank)
  proof first_uses_are_used(seen.keys(), templates)
  proof sorting_lists_keys(seen.keys(), sorted, uses_in(templates))
  keys = Set.of(sorted)
  prove keys.keys() == sorted
  keys
}

// All names tie, and the sort is stable, so they stay in the order that they first appeared.
fn rank(key: Key) -> Int {
  match key {
    :index(index) => index
    :name(_) => 0
  }
}

// A name in snake case may be in none of the texts, so a clash has to say where to look.
fn located(fault: NameFault, templates: [Template]) -> Refusal {
  key = fault.later else return Refusal { reason: fault.reason }
  for template in templates {
    if template.slots.find_where(slot => slot.key == key) is some(at) {
      return template.refusal(at, fault.reason)
    }
  }

  panic("every listed key has a slot")
}

fn reconcile_types(templates: [Template]) -> Map<Key, ArgumentType> {
  claim if succeeds {
    every template in templates {
      every slot in template.slots { is_satisfied(slot, result) }
    }
  }

  claim if succeeds {
    every key, takes in result {
      every value: Value {
        if all_slots_allow(value, key, templates) { types.allows(takes, value) }
      }
    }
  }

  claim succeeds == types_agree(templates)

  var agreed = Map<Key, ArgumentType>()
  for template in templates {
    for at, slot in template.slots {
      earlier = agreed.get(slot.key) else ArgumentType.anything
      here = slot.format.takes()
      agreed[slot.key] = types.reconcile(earlier, here)
        else fail template.refusal(at, :type_conflict(slot.key, earlier, here))
    }
  }

  agreed
}

fn check_lengths(templates: [Template]) {
  claim succeeds == lengths_agree(templates)

  var lengths = Map<Key, Length>()
  for template in templates {
    invariant every key, length in lengths { has_slot_of_length(key, length, templates) }

    for at, slot in template.slots {
      here = slot.format.c_length()
      if lengths.get_or_insert(slot.key, here) != here {
        fail template.refusal(at, :length_conflict(slot.key))
      }
    }
  }

  prove every template in templates {
    every slot in template.slots {
      lengths.get(slot.key) is some(length) and length == slot.format.c_length()
    }
  }
}

fn relabel_all(
  templates: [Template],
  keys: Set<Key>,
  chosen: Set<Text>,
  to: Style,
) -> List<Template> {
  require keys.size == chosen.size
  claim succeeds == every template in templates { can_reach(template, keys.keys(), to) }

  templates.map(template => relabel(template, keys, chosen, to))
}

// Gives each slot the key that its argument has in the target style. `chosen` has the name for each
// of `keys`, in the same order.
pub fn relabel(template: Template, keys: Set<Key>, chosen: Set<Text>, to: Style) -> Template {
  require keys.size == chosen.size
  claim if succeeds {
    every arguments: List<Argument> {
      if has_keys_and_names(arguments, keys, chosen) {
        is_retargeted(template, result, arguments, to)
      }
    }
  }

  claim succeeds == can_reach(template, keys.keys(), to)
  claim if succeeds
      and template.is_safe_to_write()
      and every name in chosen { names.can_be_label(name) } {
    result.is_safe_to_write()
  }

  uses: List<Size> = template.slots.map(slot => {
    keys.position(slot.key) else panic("every slot's key is listed")
  })

  if order.find_disorder(uses, to) is some(disorder) {
    fail template.refusal(disorder.slot, disorder.reason)
  }

  slots = List.filled_by(uses.size, at => {
    key: Key = if to == :named { :name(chosen.key_at(uses[at])) } else { :index(uses[at]) }
    Slot { ..template.slots[at], key }
  })

  Template { locale: template.locale, slots, ending: template.ending }
}
