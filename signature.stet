// Turns a declaration into the list of arguments that every text is converted against.
import ./names
import ./refusal { DeclaredRefusal }
import ./template { Key, Style }
import ./types { DeclaredType }

// One entry of a declaration.
pub data Declared {
  source: Key,  // How the source templates refer to it.
  takes: DeclaredType,
}

// An argument's number in the converted templates is its position in the list.
pub data DeclaredArgument { source: Key, name: Text, takes: DeclaredType }

// A declaration that has no faults, with a name for each argument.
pub type Signature { pub readonly arguments: List<DeclaredArgument> }

pub fn of(declaration: [Declared], from: Style, preferred: Map<Key, Text>) -> Signature
    fails DeclaredRefusal {
  keys = list_keys(declaration, from)
  chosen = names.choose(keys, preferred) catch fault { fail refusal.under_declaration(fault) }
  arguments = List.filled_by(declaration.size, at => {
    Declared { source, takes } = declaration[at]
    DeclaredArgument { source, name: chosen.key_at(at), takes }
  })

  Signature { arguments }
}

fn list_keys(declaration: [Declared], from: Style) -> Set<Key> fails DeclaredRefusal {
  var keys = Set<Key>()
  for entry in declaration {
    if not can_have(from, entry.source) { fail DeclaredRefusal { reason: :bad_key(entry.source) } }
    if not keys.add(entry.source) {
      fail DeclaredRefusal { reason: :declared_twice(entry.source) }
    }
  }

  keys
}

fn can_have(style: Style, key: Key) -> Bool {
  match key {
    :index(_) => style != :named
    :name(name) => style == :named and names.is_name(name)
  }
}
