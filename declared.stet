// Converts against the arguments that callers really pass, and leaves out bad translations.
part of placeholders

pub type Declared = signature.Declared
pub type DeclaredArgument = signature.DeclaredArgument
pub type DeclaredType = types.DeclaredType
pub type DeclaredRefusal = refusal.DeclaredRefusal
pub type DeclaredReason = refusal.DeclaredReason

// The position is among the given translations, and counts from 0.
pub data LeftOut { position: Size, refusal: DeclaredRefusal }

// Each given translation is in either `translations` or `left_out`. Both keep the given order.
pub data DeclaredConverted {
  message: Text,
  translations: List<Translation>,
  arguments: List<DeclaredArgument>,
  left_out: List<LeftOut>,
}

// `declaration` has the arguments in the order that callers of the converted templates will pass
// them. A translation with a fault is left out, so this only fails for a fault in the declaration,
// in `names` or in the message.
export fn convert_declared(
  message: Str,
  translations: [Translation],
  from: Style,
  to: Style,
  declaration: [Declared],
  names: Map<Key, Text> = Map(),
) -> DeclaredConverted fails DeclaredRefusal {
  passed = signature.of(declaration, from, names)
  converted_message = convert_text(message, none, from, to, passed)

  var converted = List<Translation>(), left_out = List<LeftOut>()
  for position, translation in translations {
    text = convert_text(translation.text, translation.locale, from, to, passed) catch fault {
      left_out.push(LeftOut { position, refusal: fault })
      continue
    }

    converted.push(Translation { locale: translation.locale, text })
  }

  DeclaredConverted {
    message: converted_message,
    translations: converted,
    arguments: passed.arguments,
    left_out,
  }
}

fn convert_text(text: Str, locale: Text?, from: Style, to: Style, passed: Signature) -> Text
    fails DeclaredRefusal {
  source = read(text, locale, from) catch fault { fail refusal.under_declaration(fault) }
  if (from.is_printf or to.is_printf) and text.find('\0') is some(offset) {
    fail DeclaredRefusal { reason: :general(:nul_byte), locale, offset }
  }

  target = passed.retarget(source, to)
  write(target, to, passed.kinds) catch fault { fail refusal.under_declaration(fault) }
}
