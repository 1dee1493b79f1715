// Converts a message and its translations from one placeholder style to another, and keeps every
// argument attached to the right slot.

pub module

must only panic explicitly

part declared, proofs/declared, proofs/placeholders

import ./braces
import ./group { Group }
import ./outline
import ./percent
import ./refusal
import ./signature { Signature }
import ./simple
import ./specifiers
import ./template { Template }
import ./types

pub type Style = template.Style
pub type Key = template.Key
pub type Argument = group.Argument
pub type ArgumentType = types.ArgumentType
pub type Refusal = refusal.Refusal
pub type Reason = refusal.Reason
pub type Feature = refusal.Feature

// The locale is only a label, which comes back in the result or in a refusal.
pub data Translation { locale: Text, text: Text }

pub data Converted {
  message: Text,
  translations: List<Translation>,  // These are in the order that they were given.
  arguments: List<Argument>,        // These are in the order that callers must pass them.
}

// Converts the whole group, or refuses all of it with the first fault that it finds. `names`
// has any preferred names, each under the key that its argument has in the source. With
// `snake_case`, an argument's own name is respelled, as "userName" is to "user_name", and its key
// stays as it was.
export fn convert(
  message: Str,
  translations: [Translation],
  from: Style,
  to: Style,
  names: Map<Key, Text> = Map(),
  snake_case: Bool = false,
) -> Converted fails Refusal {
  claim terminates
  claim if succeeds {
    is_converted(message, from, result.message, to, result.arguments)
  }

  claim if succeeds {
    result.translations.size == translations.size and every at, translation in translations {
      result.translations[at].locale == translation.locale
        and is_converted(translation.text, from, result.translations[at].text, to, result.arguments)
    }
  }

  claim if succeeds {
    group.is_argument_list(
      result.arguments,
      read_all(message, translations, from),
      to,
      names,
      snake_case,
    )
  }

  claim if are_simple(message, translations, from) {
    read_all(message, translations, from) succeeds
  }

  claim if read_all(message, translations, from) returns parsed {
    succeeds
      == (group.can_retarget(parsed, group.list_keys(parsed).keys(), to, names, snake_case)
        and every each in parsed { each.can_be_in(to, key => group.exact_type_of(key, parsed)) }
        and not is_cut_short_by_nul(message, from, to)
        and every each in translations { not is_cut_short_by_nul(each.text, from, to) })
  }

  sources = read_all(message, translations, from)
  check_for_nul(message, none, from, to)
  for each in translations { check_for_nul(each.text, each.locale, from, to) }
  converted = group.retarget(sources, to, names, snake_case)
  proof formats_are_kept(sources, converted, to)
  texts = write_all(converted, to)
  proof texts_are_converted(message, translations, from, sources, converted, texts, to)

  Converted {
    message: texts[0],
    translations: List.filled_by(translations.size, at => {
      Translation { locale: translations[at].locale, text: texts[at + 1] }
    }),
    arguments: converted.arguments,
  }
}

// The message comes first, and then the translations in their order.
fn read_all(message: Str, translations: [Translation], style: Style) -> List<Template>
    fails Refusal {
  claim if succeeds {
    result.size == translations.size + 1
      and outline.is_read_as(message, style, result[0])
      and every at, translation in translations {
        outline.is_read_as(translation.text, style, result[at + 1])
      }
  }

  claim if succeeds {
    every each in result { each.is_safe_to_write() }
  }

  claim if are_simple(message, translations, style) { succeeds }

  var sources: List<Template> = [read(message, none, style)]
  for translation in translations {
    sources.push(read(translation.text, translation.locale, style))
  }

  sources
}

fn read(text: Str, take locale: Text?, style: Style) -> Template fails Refusal {
  claim if succeeds {
    outline.is_read_as(text, style, result) and result.is_safe_to_write()
  }

  claim if succeeds { outline.narrows_as(text, style, result) }
  claim if simple.is_text(text, style) { succeeds }

  parsed = (if style.is_printf {
    percent.read(text, style)
  } else {
    braces.read(text, style)
  }) catch fault {
    fail Refusal { ..fault, locale }
  }

  Template { ..parsed, locale }
}

// C stops printing at a NUL byte, so a text can't have one if either style is printf's.
fn check_for_nul(text: Str, locale: Str?, from: Style, to: Style) fails Refusal {
  claim fails == is_cut_short_by_nul(text, from, to)

  if (from.is_printf or to.is_printf) and text.find('\0') is some(offset) {
    fail Refusal { reason: :nul_byte, locale, offset }
  }
}

fn write_all(converted: Group, style: Style) -> List<Text> fails Refusal {
  spec exact_types = types_for(style, converted.arguments)

  proved require every each in converted.templates { each.is_safe_to_write() }
  claim if succeeds {
    result.size == converted.templates.size and every at, each in converted.templates {
      outline.is_written_as(each, exact_types, style, result[at])
    }
  }

  claim if not style.is_printf
      or every each in converted.templates { each.has_exact_types(exact_types) } {
    succeeds == every each in converted.templates {
      each.can_be_in(style, key => outline.type_of(key, exact_types))
    }
  }

  takes = converted.arguments.map(argument => argument.takes)
  converted.templates.map(each => write(each, style, takes))
}

fn write(target: Template, style: Style, takes: [ArgumentType]) -> Text fails Refusal {
  proved require target.is_safe_to_write()

  if style.is_printf { percent.write(target, style, takes) } else { braces.write(target, style) }
}

// The claims of `convert` are written in terms of these definitions.

// Whether two texts print the same literal bytes, and between them the same arguments in the
// same formats.
spec fn is_converted(
  source: [u8],
  from: Style,
  text: [u8],
  to: Style,
  arguments: [Argument],
) -> Bool {
  opaque
  before = outline.of(source, from) else return false
  after = outline.of(text, to) else return false
  after.ending == before.ending
    and after.placeholders.size == before.placeholders.size
    and every at, placeholder in before.placeholders {
      after.placeholders[at].before == placeholder.before and any number, argument in arguments {
        outline.is_slot(placeholder.text, at, from, argument.source)
          and takes_argument(after.placeholders[at].text, at, to, number, argument.name)
          and specifiers.is_carried_over(
            placeholder.text,
            from,
            after.placeholders[at].text,
            to,
            argument.takes,
          )
          and specifiers.can_print(placeholder.text, from, argument.takes)
          and specifiers.can_print(after.placeholders[at].text, to, argument.takes)
      }
    }
}

// Whether a placeholder is how the style asks for the argument with this number and name.
spec fn takes_argument(
  placeholder: [u8],
  position: Int,
  to: Style,
  number: Int,
  name: Str,
) -> Bool {
  label = outline.label_of(placeholder, to)
  match to {
    :sequential => label.size == 0 and position == number
    :numbered_printf => label == signed_decimal(number + 1)
    :numbered => label == signed_decimal(number)
    :named => label == name
  }
}

spec fn is_cut_short_by_nul(text: Str, from: Style, to: Style) -> Bool {
  (from.is_printf or to.is_printf) and text.has('\0')
}

spec fn are_simple(message: Str, translations: [Translation], style: Style) -> Bool {
  simple.is_text(message, style)
    and every translation in translations { simple.is_text(translation.text, style) }
}
