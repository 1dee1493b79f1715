// Converts a message and its translations from one placeholder style to another, and keeps every
// argument attached to the right slot.

pub module

must only panic explicitly

import ./braces
import ./group
import ./percent
import ./refusal
import ./template { Template }
import ./types

pub type Style = template.Style
pub type Key = template.Key
pub type Argument = group.Argument
pub type ArgumentType = types.ArgumentType
pub type Refusal = refusal.Refusal
pub type Reason = refusal.Reason
pub type Feature = refusal.Feature

// The locale is only a label, which comes back in the result or in a refusal.
pub data Translation { locale: Text, text: Text }

pub data Converted {
  message: Text,
  translations: List<Translation>,  // These are in the order that they were given.
  arguments: List<Argument>,        // These are in the order that callers must pass them.
}

// Converts the whole group, or refuses all of it with the first fault that it finds. `names`
// has any preferred names, each under the key that its argument has in the source.
export fn convert(
  message: Str,
  translations: [Translation],
  from: Style,
  to: Style,
  names: Map<Key, Text> = Map(),
) -> Converted fails Refusal {
  claim terminates
  claim if succeeds { group.are_distinct(result.arguments) }
  claim if succeeds {
    result.translations.size == translations.size and every at, translation in translations {
      result.translations[at].locale == translation.locale
    }
  }

  var sources: List<Template> = [read(message, none, from)]
  for translation in translations {
    sources.push(read(translation.text, translation.locale, from))
  }

  converted = group.retarget(sources, to, names)
  takes = converted.arguments.map(argument => argument.takes)
  texts = converted.templates.map(each => {
    if to.is_printf { percent.write(each, to, takes) } else { braces.write(each) }
  })

  Converted {
    message: texts[0],
    translations: List.filled_by(translations.size, at => {
      Translation { locale: translations[at].locale, text: texts[at + 1] }
    }),
    arguments: converted.arguments,
  }
}

fn read(text: Str, take locale: Text?, style: Style) -> Template fails Refusal {
  parsed = (if style.is_printf {
    percent.read(text, style)
  } else {
    braces.read(text, style)
  }) catch fault {
    fail Refusal { ..fault, locale }
  }

  Template { ..parsed, locale }
}
