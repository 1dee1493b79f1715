// Builds one list of arguments for a message and its translations, and points every slot at it.
import ./names
import ./order
import ./template { Key, Slot, Style, Template }
import ./types { ArgumentType }

// An argument's number in the converted templates is its position in the list.
pub data Argument {
  source: Key,  // How the source templates referred to it.
  name: Text,
  takes: ArgumentType,  // What callers may pass.
}

pub data Group { templates: List<Template>, arguments: List<Argument> }

// Returns the same templates, with the keys that their slots have in the target style.
pub fn retarget(templates: [Template], to: Style, preferred: Map<Key, Text>) -> Group {
  keys = list_keys(templates)
  chosen = names.choose(keys, preferred)
  agreed = reconcile_types(templates)
  if to.is_printf { check_lengths(templates) }

  arguments = List.filled_by(keys.size, at => {
    source = keys.key_at(at)
    takes = if to.is_printf { types.exact(agreed[source]) } else { agreed[source] }
    Argument { source, name: chosen.key_at(at), takes }
  })

  Group { templates: templates.map(template => relabel(template, keys, arguments, to)), arguments }
}

// Numbered arguments stay in their order, and named ones are listed as they first appear.
fn list_keys(templates: [Template]) -> Set<Key> {
  var seen = Set<Key>()
  for template in templates {
    for slot in template.slots { seen.add(slot.key) }
  }

  Set.of(seen.keys().sorted_by(rank))
}

fn rank(key: Key) -> Int {
  match key {
    :index(index) => index
    :name(_) => 0
  }
}

fn reconcile_types(templates: [Template]) -> Map<Key, ArgumentType> {
  var agreed = Map<Key, ArgumentType>()
  for template in templates {
    for at, slot in template.slots {
      earlier = agreed.get(slot.key) else ArgumentType.anything
      here = slot.format.takes()
      agreed[slot.key] = types.reconcile(earlier, here)
        else fail template.refusal(at, :type_conflict(slot.key, earlier, here))
    }
  }

  agreed
}

fn check_lengths(templates: [Template]) {
  var lengths = Map<Key, Text>()
  for template in templates {
    for at, slot in template.slots {
      if lengths.get_or_insert(slot.key, slot.format.length) != slot.format.length {
        fail template.refusal(at, :length_conflict(slot.key))
      }
    }
  }
}

fn relabel(template: Template, keys: Set<Key>, arguments: [Argument], to: Style) -> Template {
  uses: List<Size> = template.slots.map(slot => {
    keys.position(slot.key) else panic("every slot's key is listed")
  })

  if order.find_disorder(uses, to) is some(disorder) {
    fail template.refusal(disorder.slot, disorder.reason)
  }

  slots = List.filled_by(uses.size, at => {
    key: Key = if to == :named { :name(arguments[uses[at]].name) } else { :index(uses[at]) }
    Slot { ..template.slots[at], key }
  })

  Template { locale: template.locale, slots, ending: template.ending }
}
