// Decides whether a style can reach a text's arguments in the order that the text uses them.
import ./refusal { Reason }
import ./template { Style }

// The slot is the first one that can't be written, counted from 0.
pub data Disorder { slot: Size, reason: Reason }

pub spec fn can_reach(uses: [Size], style: Style) -> Bool {
  match style {
    :sequential => every slot, position in uses { position == slot }
    :numbered_printf => every position in uses {
      every earlier in 0..position { uses.has(earlier) }
    }
    :numbered | :named => true
  }
}

// `uses` has the position of each slot's argument in the group's list.
pub fn find_disorder(uses: [Size], style: Style) -> Disorder? {
  claim (result is none) == can_reach(uses, style)
  claim if result is some(disorder) { disorder.slot < uses.size }

  match style {
    :sequential => find_out_of_sequence(uses)
    :numbered_printf => find_gap(uses)
    :numbered | :named => none
  }
}

// A text may stop before the last arguments, since printf ignores those that are left over.
fn find_out_of_sequence(uses: [Size]) -> Disorder? {
  for slot, position in uses {
    if position < slot { return Disorder { slot, reason: :repeated } }
    if position > slot {
      return Disorder { slot, reason: if uses.has(slot) { :reordered } else { :skipped } }
    }
  }

  none
}

// C's printf needs an argument's type to step over it, so "%2$s" without "%1$s" can crash.
fn find_gap(uses: [Size]) -> Disorder? {
  used = Set.of(uses)
  var first_unused = 0
  while used.has(first_unused) {
    decreases (uses.max() else 0) - first_unused + 1

    first_unused += 1
  }

  Disorder { slot: try uses.find_where(position => position > first_unused), reason: :skipped }
}
