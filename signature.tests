import ./braces
import ./tests/helpers { declare }

test "the arguments are those declared, in their order, and are named as usual" {
  declaration = declare([(:index(7), :float), (:index(0), :integer64)])
  preferred: Map<Key, Text> = Map.of_pairs([(:index(0), "size")])
  expect of(declaration, :numbered, preferred, snake_case: false).arguments == [
    DeclaredArgument { source: :index(7), name: "arg7", takes: :float },
    DeclaredArgument { source: :index(0), name: "size", takes: :integer64 },
  ]

  expect of([], each(Style.all), Map(), snake_case: false).arguments.is_empty()
}

test "a key can't be declared twice, even with another type" {
  declaration = declare([(:name("a"), :text), (:name("b"), :text), (:name("a"), :float)])
  expect of(declaration, :named, Map(), snake_case: false) fails DeclaredRefusal {
    reason: :declared_twice(:name("a")),
    locale: none,
    offset: none,
  }
}

test "the named style has only valid names, and the others only numbers" {
  (from, key) = each(
    (Style.named, Key.index(0)),
    (Style.named, Key.name("x y")),
    (Style.named, Key.name("")),
    (Style.named, Key.name("0")),
    (Style.numbered, Key.name("a")),
    (Style.numbered_printf, Key.name("a")),
    (Style.sequential, Key.name("a")),
  )

  // A valid preferred name doesn't excuse the key.
  preferred: Map<Key, Text> = Map.of_pairs([(key, "valid")])
  expect of(declare([(key, :text)]), from, preferred, snake_case: false) fails DeclaredRefusal {
    reason,
    locale: none,
    offset: none,
  } and reason == :bad_key(key)
}

// Argument 1 is declared first, as text.
fn retargeted(text: Str, takes: DeclaredType) -> Template {
  declaration = declare([(:index(1), :text), (:index(0), takes)])
  source = braces.read(text, :numbered)
  of(declaration, :numbered, Map(), snake_case: false).retarget(source, :numbered)
}

test "slots are numbered by the declared order" {
  expect retargeted(`{0} {1} {0}`, :float).slots.map(slot => slot.key)
    == [:index(1), :index(0), :index(1)]
}

test "a slot's argument has to be declared" {
  expect retargeted(`{0} {2}`, :text) fails DeclaredRefusal {
    reason: :undeclared(:index(2)),
    offset: 4,
    ..,
  }
}

test "a slot has to be meant for the declared type" {
  (specifiers, meant_for) = each(
    (": :8 :*^8", "text integer integer64 float"),
    (":s :05s", "text"),
    (":.3", "text float"),
    (":+ :#9 :05 :*>05 :=5 :, :n", "integer integer64 float"),
    (":d :b :o :x :X", "integer integer64"),
    (":c :3c", "integer"),
    (":f :F :e :E :g :G :% :+.3 :.3n", "float"),
  )

  takes = each(DeclaredType.all)
  for specifier in specifiers.words() {
    text = "a \{0{specifier}}"
    if meant_for.words().has(takes.name) {
      expect retargeted(text, takes).slots.size == 1
    } else {
      expect retargeted(text, takes) fails DeclaredRefusal { reason, offset: 2, .. }
        and reason == :wrong_type(:index(0), takes)
    }
  }
}
