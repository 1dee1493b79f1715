part of group

// Whether `keys` is `uses` without its repeats.
spec fn are_first_uses(keys: [Key], uses: [Key]) -> Bool {
  opaque
  (every key in uses { keys.has(key) })
    and (every key in keys { uses.has(key) })
    and every j in 0..keys.size {
      every i in 0..j { first_use(keys[i], uses) < first_use(keys[j], uses) }
    }
}

proof fn one_more_use(before: [Key], uses: [Key], key: Key, after: [Key]) {
  require are_first_uses(before, uses)
  require after == if before.has(key) { before } else { before + [key] }
  claim are_first_uses(after, uses + [key])
}

proof fn uses_are_slots(key: Key, templates: [Template]) {
  claim uses_in(templates).has(key) == is_used(key, templates)
}

proof fn first_uses_are_used(keys: [Key], templates: [Template]) {
  require are_first_uses(keys, uses_in(templates))
  claim every key in keys { is_used(key, templates) } by { uses_are_slots(key, templates) }
  claim every template in templates {
    every slot in template.slots { keys.has(slot.key) }
  }
}

// All names have the same rank, so a stable sort leaves them as they first appeared.
proof fn sorting_lists_keys(keys: [Key], sorted: [Key], uses: [Key]) {
  require are_first_uses(keys, uses), keeps_ties(sorted, keys, (a, b) => rank(a) < rank(b))
  claim keeps_named_order(sorted, uses)
}

spec fn has_slot_of_length(key: Key, length: Length, templates: [Template]) -> Bool {
  any template in templates {
    any slot in template.slots { slot.key == key and slot.format.c_length() == length }
  }
}
