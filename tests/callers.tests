// A program that calls `convert` may match on every case of these types, as this file does. One
// more case would stop it from compiling.
import placeholders { ArgumentType, Reason, Refusal, convert }

fn who_mends(reason: Reason) -> Str {
  match reason {
    :unknown_argument(_) | :bad_name(_) | :duplicate_name(_) => "programmer"
    :stray_brace | :bad_placeholder(_) | :nul_byte | :mixed_numbering => "translator"
    :reordered | :repeated | :skipped | :no_equivalent(_) => "translator"
    :type_conflict(_, _, _) | :length_conflict(_) => "both"
  }
}

table c_type(takes: ArgumentType) -> Str? {
  :text                                  => "char *"
  :integer                               => "int"
  :float                                 => "double"
  :anything or :number or :text_or_float => none
}

test "a caller of convert can match on every reason and every type" {
  expect convert("}", [], :named, :named) fails Refusal { reason, .. }
    and who_mends(reason) == "translator"
  expect c_type(convert("%d", [], :sequential, :named).arguments[0].takes) == "int"
}
