// Turns a declaration into a list of arguments, and points each text's slots at that list.
part signature_rules

import ./formats { Format }
import ./group { Argument }
import ./names
import ./refusal { DeclaredReason, DeclaredRefusal }
import ./template { Key, Slot, Style, Template }
import ./types { ArgumentType, DeclaredType }

// One entry of a declaration.
pub data Declared {
  source: Key,  // How the source templates refer to it.
  takes: DeclaredType,
}

// An argument's number in the converted templates is its position in the list.
pub data DeclaredArgument { source: Key, name: Text, takes: DeclaredType }

// A declaration that has no faults, with a name for each argument. The other fields are the columns
// of `arguments`, in the shapes that relabeling and writing take for `convert` too. They're made
// once, so that a text's cost doesn't grow with the declaration.
pub type Signature {
  pub readonly arguments: List<DeclaredArgument>,
  keys: Set<Key>,
  names: Set<Text>,
  pub readonly kinds: List<ArgumentType>,
}
  claim @keys.keys() == keys_of(@arguments)
  claim @names.keys() == @arguments.map(argument => argument.name)
  claim @kinds == @arguments.map(argument => argument.takes.kind)
  claim every argument in @arguments { names.can_be_label(argument.name) }

pub fn of(
  declaration: [Declared],
  from: Style,
  preferred: Map<Key, Text>,
  snake_case: Bool,
) -> Signature fails DeclaredRefusal {
  claim succeeds == is_sound(declaration, from, preferred, snake_case)
  claim if succeeds {
    is_argument_list(result.arguments, declaration, preferred, snake_case)
  }

  keys = list_keys(declaration, from)
  chosen = names.choose(keys, preferred, snake_case) catch fault {
    fail DeclaredRefusal { reason: :general(fault.reason) }
  }

  arguments = List.filled_by(declaration.size, at => {
    Declared { source, takes } = declaration[at]
    DeclaredArgument { source, name: chosen.key_at(at), takes }
  })

  Signature {
    arguments,
    keys,
    names: chosen,
    kinds: arguments.map(argument => argument.takes.kind),
  }
}

// Returns the same template, with the keys that its slots have in the target style, and the
// length modifiers of their declared types.
pub fn Signature.retarget(self, source: Template, to: Style) -> Template fails DeclaredRefusal {
  claim succeeds == can_retarget(source, @arguments, to)
  claim if succeeds { is_retargeted(source, result, @arguments, to) }
  claim if succeeds and source.is_safe_to_write() { result.is_safe_to_write() }

  retyped = @with_declared_lengths(source)
  group.relabel(retyped, @keys, @names, to) catch fault { fail refusal.under_declaration(fault) }
}

fn Signature.with_declared_lengths(self, source: Template) -> Template fails DeclaredRefusal {
  claim succeeds == every slot in source.slots { accepts(@arguments, slot) }
  claim if succeeds { has_declared_lengths(source, result, @arguments) }

  slots = source.slots.map(slot => {
    takes = @type_for(slot) catch reason {
      fail DeclaredRefusal { reason, locale: source.locale, offset: slot.offset }
    }

    Slot { ..slot, format: slot.format.with_length_for(takes) }
  })

  Template { locale: source.locale, slots, ending: source.ending }
}

fn Signature.type_for(self, slot: Slot) -> DeclaredType fails DeclaredReason {
  claim succeeds == accepts(@arguments, slot)
  claim if succeeds {
    every argument in @arguments { argument.source != slot.key or argument.takes == result }
  }

  position = @keys.position(slot.key) else fail DeclaredReason.undeclared(slot.key)
  takes = @arguments[position].takes
  if not slot.format.can_take(takes) { fail DeclaredReason.wrong_type(slot.key, takes) }
  takes
}

fn list_keys(declaration: [Declared], from: Style) -> Set<Key> fails DeclaredRefusal {
  claim succeeds == has_sound_keys(declaration, from)
  claim if succeeds { result.keys() == declaration.map(entry => entry.source) }

  var keys = Set<Key>()
  for entry in declaration {
    if not can_have(from, entry.source) { fail DeclaredRefusal { reason: :bad_key(entry.source) } }
    if not keys.add(entry.source) {
      fail DeclaredRefusal { reason: :declared_twice(entry.source) }
    }
  }

  keys
}

fn can_have(style: Style, key: Key) -> Bool {
  match key {
    :index(_) => style != :named
    :name(name) => style == :named and names.is_name(name)
  }
}
