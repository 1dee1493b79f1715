// Why a group can't be converted, and where.
import ./template { Key }
import ./types { ArgumentType, DeclaredType }

pub type Reason =
  | stray_brace  // A brace is neither doubled nor part of a placeholder.
  | bad_placeholder(Text)  // This isn't a placeholder that we can read in the source style.
  | nul_byte  // printf takes this for the end of its text, and prints nothing after it.
  | mixed_numbering  // One text numbers some of its placeholders and not others.
  | reordered  // The sequential style can only take arguments in order.
  | repeated  // The sequential style can only take each argument once.
  | skipped  // The printf styles can't use an argument without all those before it.
  | unknown_argument(Key)  // A name is preferred for an argument that no text uses.
  | bad_name(Text)  // A preferred name can't be written as a placeholder.
  | duplicate_name(Text)  // Two arguments would have this name.
  | type_conflict(Key, ArgumentType, ArgumentType)  // The type so far, and then this slot's.
  | length_conflict(Key)  // C would read one argument as two types, as with "%d" and "%ld".
  | no_equivalent(Feature)  // The target style can't print what this slot does.

pub table Feature | description: Str {
  notation        | "this notation"
  padding         | "this fill or alignment"
  minimum_digits  | "this precision on an integer"
  sign            | "this sign flag"
  prefix          | "this number's prefix"
  grouping        | "this thousands separator"
}

// The locale is that of the translation at fault, and the offset counts bytes in its text. A fault
// in the message itself has no locale, and one in the preferred names has neither.
pub data Refusal { reason: Reason, locale: Text? = none, offset: Size? = none }

// These aren't more cases of Reason, since a caller's match on all of those would stop compiling.
pub type DeclaredReason =
  | declared_twice(Key)            // The declaration has this key more than once.
  | bad_key(Key)                   // The declaration has a key that the source style can't have.
  | undeclared(Key)                // A slot takes an argument that isn't declared.
  | wrong_type(Key, DeclaredType)  // A slot isn't meant for its argument's declared type.
  | general(Reason)                // This is a fault with or without a declaration.

// The locale and offset are as in Refusal. A fault in the declaration has neither.
pub data DeclaredRefusal { reason: DeclaredReason, locale: Text? = none, offset: Size? = none }

pub fn under_declaration(refusal: Refusal) -> DeclaredRefusal {
  Refusal { reason, locale, offset } = refusal
  DeclaredRefusal { reason: :general(reason), locale, offset }
}

Refusal is Shown {
  fn text(self) -> Text { with_place(describe(@reason), @locale, @offset) }
}

DeclaredRefusal is Shown {
  fn text(self) -> Text { with_place(describe_declared(@reason), @locale, @offset) }
}

fn with_place(fault: Str, locale: Text?, offset: Size?) -> Text {
  byte = offset else return fault
  source = if locale is some(label) { "translation {label}" } else { "the message" }
  "{source}, at byte {byte}: {fault}"
}

// "%2$s" takes argument 1, so a bare number would seem to blame "%1$s".
fn argument(key: Key) -> Text {
  match key {
    :index(index) => "argument {index} (counting from 0)"
    :name(name) => "argument {name}"
  }
}

fn describe(reason: Reason) -> Text {
  match reason {
    :stray_brace => "a literal brace has to be doubled"
    :bad_placeholder(text) => "\"{text}\" isn't a supported placeholder in the source style"
    :nul_byte => "a printf style can't hold a NUL byte"
    :mixed_numbering => "some placeholders are numbered and some aren't"
    :reordered => "the sequential style can't reorder arguments"
    :repeated => "the sequential style can't repeat an argument"
    :skipped => "a printf style can't skip an earlier argument"
    :unknown_argument(key) => "a name is preferred for {argument(key)}, which no text uses"
    :bad_name(name) => "\"{name}\" can't be the name of an argument"
    :duplicate_name(name) => "two arguments would be named \"{name}\""
    :type_conflict(key, earlier, here) => {
      "{argument(key)} is {here.description} here, but {earlier.description} earlier"
    }
    :length_conflict(key) => "{argument(key)} has a different C type earlier"
    :no_equivalent(feature) => "the target style has no equivalent of {feature.description}"
  }
}

fn describe_declared(reason: DeclaredReason) -> Text {
  match reason {
    :declared_twice(key) => "{argument(key)} is declared twice"
    :bad_key(:index(index)) => "the source style can't have an argument numbered {index}"
    :bad_key(:name(name)) => "the source style can't have an argument named \"{name}\""
    :undeclared(key) => "{argument(key)} isn't declared"
    :wrong_type(key, takes) =>
      "{argument(key)} is {takes.description}, which this slot isn't meant for"
    :general(:unknown_argument(key)) => {
      "a name is preferred for {argument(key)}, which isn't declared"
    }
    :general(other) => describe(other)
  }
}
