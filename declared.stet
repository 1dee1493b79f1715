// Converts against the arguments that callers really pass, and leaves out bad translations.
part of placeholders

pub type Declared = signature.Declared
pub type DeclaredArgument = signature.DeclaredArgument
pub type DeclaredType = types.DeclaredType
pub type DeclaredRefusal = refusal.DeclaredRefusal
pub type DeclaredReason = refusal.DeclaredReason

// The position is among the given translations, and counts from 0.
pub data LeftOut { position: Size, refusal: DeclaredRefusal }

// Each given translation is in either `translations` or `left_out`. Both keep the given order.
pub data DeclaredConverted {
  message: Text,
  translations: List<Translation>,
  arguments: List<DeclaredArgument>,
  left_out: List<LeftOut>,
}

// `declaration` has the arguments in the order that callers of the converted templates will pass
// them. A translation with a fault is left out, so this only fails for a fault in the declaration,
// in `names` or in the message. `names` and `snake_case` are as in `convert`.
export fn convert_declared(
  message: Str,
  translations: [Translation],
  from: Style,
  to: Style,
  declaration: [Declared],
  names: Map<Key, Text> = Map(),
  snake_case: Bool = false,
) -> DeclaredConverted fails DeclaredRefusal {
  claim terminates
  claim if succeeds {
    signature.is_argument_list(result.arguments, declaration, names, snake_case)
  }

  claim if succeeds {
    is_converted_as_declared(message, from, result.message, to, result.arguments)
  }

  claim if succeeds {
    accounts_for(translations.size, result.translations.size, result.left_out)
  }

  claim if succeeds {
    every position, translation in translations {
      is_left_out(position, result.left_out)
        or (result.translations.get(place_of(position, result.left_out)) is some(each)
          and each.locale == translation.locale
          and is_converted_as_declared(translation.text, from, each.text, to, result.arguments))
    }
  }

  // What becomes of a text is what `convert_text` says, and that's given no other text.
  claim if signature.of(declaration, from, names, snake_case) returns passed {
    if convert_text(message, none, from, to, passed) returns text {
      succeeds and result.message == text and result.arguments == passed.arguments
    } else {
      fails
    }
  }

  claim if not signature.is_sound(declaration, from, names, snake_case) { fails }
  claim if succeeds and signature.of(declaration, from, names, snake_case) returns passed {
    every position, translation in translations {
      if convert_text(translation.text, translation.locale, from, to, passed) returns text {
        not is_left_out(position, result.left_out)
          and result.translations.get(place_of(position, result.left_out))?.text == text
      } else {
        is_left_out(position, result.left_out)
      }
    }
  }

  passed = signature.of(declaration, from, names, snake_case)
  converted_message = convert_text(message, none, from, to, passed)

  var converted = List<Translation>(), left_out = List<LeftOut>()
  for position, translation in translations {
    text = convert_text(translation.text, translation.locale, from, to, passed) catch fault {
      left_out.push(LeftOut { position, refusal: fault })
      continue
    }

    converted.push(Translation { locale: translation.locale, text })
  }

  DeclaredConverted {
    message: converted_message,
    translations: converted,
    arguments: passed.arguments,
    left_out,
  }
}

fn convert_text(text: Str, locale: Text?, from: Style, to: Style, passed: Signature) -> Text
    fails DeclaredRefusal {
  claim if succeeds {
    is_converted_as_declared(text, from, result, to, passed.arguments)
  }

  claim if read(text, locale, from) returns source {
    succeeds
      == (signature.can_retarget(source, passed.arguments, to)
        and source.can_be_in(to, key => signature.exact_type_of(key, passed.arguments))
        and not is_cut_short_by_nul(text, from, to))
  } else {
    fails
  }

  source = read(text, locale, from) catch fault { fail refusal.under_declaration(fault) }
  check_for_nul(text, locale, from, to) catch fault { fail refusal.under_declaration(fault) }
  target = passed.retarget(source, to)
  proof declared_formats_are_kept(source, target, passed.arguments, to)
  written = write(target, to, passed.kinds) catch fault { fail refusal.under_declaration(fault) }
  proof declared_steps_convert(text, from, source, target, written, to, passed.arguments)
  written
}

// The claims of `convert_declared` are written in terms of these definitions.

spec fn is_converted_as_declared(
  source: [u8],
  from: Style,
  text: [u8],
  to: Style,
  arguments: [DeclaredArgument],
) -> Bool {
  opaque
  is_converted(source, from, text, to, signature.generalized(arguments))
    and (not to.is_printf or reads_declared_c_types(text, to, arguments))
    and (not to.is_printf or keeps_narrowing(source, from, text, to, arguments))
}

spec fn reads_declared_c_types(text: [u8], to: Style, arguments: [DeclaredArgument]) -> Bool {
  opaque
  outline.of(text, to) is some(found) and every at, placeholder in found.placeholders {
    any number, argument in arguments {
      takes_argument(placeholder.text, at, to, number, argument.name)
        and specifiers.reads_c_type_of(placeholder.text, argument.takes)
    }
  }
}

// Whether each slot for an int has "h" or "hh" just when its source did.
spec fn keeps_narrowing(
  source: [u8],
  from: Style,
  text: [u8],
  to: Style,
  arguments: [DeclaredArgument],
) -> Bool {
  opaque
  before = outline.of(source, from) else return false
  after = outline.of(text, to) else return false
  after.placeholders.size == before.placeholders.size
    and every at, placeholder in after.placeholders {
      any number, argument in arguments {
        takes_argument(placeholder.text, at, to, number, argument.name)
          and (argument.takes != :integer
            or specifiers.narrowing(placeholder.text, to)
              == specifiers.narrowing(before.placeholders[at].text, from))
      }
    }
}

// Whether those left out are given translations, once each and in order, and the others are kept.
spec fn accounts_for(given: Int, kept: Int, left_out: [LeftOut]) -> Bool {
  kept + left_out.size == given and every j, each in left_out {
    each.position < given and every i in 0..j { left_out[i].position < each.position }
  }
}

spec fn is_left_out(position: Int, left_out: [LeftOut]) -> Bool {
  any each in left_out { each.position == position }
}

// Where a given translation is among the converted ones.
spec fn place_of(position: Int, left_out: [LeftOut]) -> Int {
  position - left_out.count(each => each.position < position)
}
