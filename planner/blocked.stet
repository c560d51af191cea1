// Why there's no plan.

pub data Blocked {
  reason: Reason,

  // The rows that have to go and couldn't, at the point where planning stopped.
  stuck: List<StuckRow>,

  // The wanted rules that there was no room for.
  waiting: List<WaitingRule>,

  // With this capacity, and at least as many slots, there would be a plan.
  enough_capacity: Int,
}

pub type Reason =
  // The wanted rules don't fit, even on their own.
  | too_many_rules
  // No plan that's made of the current and the wanted rules is safe.
  | impossible
  // The search used up its effort, so there may be a plan that it didn't find.
  | gave_up

// `slot` is in the current table. Without this row, `input` would have had a third outcome.
pub data StuckRow { slot: Int, name: Text, input: List<Int> }

// `position` is in the list of wanted rules.
pub data WaitingRule { position: Int, name: Text }

pub Blocked is Shown {
  fn text(self) -> Text {
    var text: Text = match @reason {
      :too_many_rules => "the wanted rules don't fit"
      :impossible => "there's no safe plan with just the current and wanted rules"
      :gave_up => "no safe plan was found within the search effort"
    }

    for row in @stuck {
      text.add("; {row.name} in slot {row.slot} is still needed for {row.input}")
    }

    if not @waiting.is_empty() {
      text.add("; there's no room for {@waiting.map(rule => rule.name).join(", ")}")
    }

    slots = if @enough_capacity == 1 { "slot" } else { "slots" }
    "{text}; {@enough_capacity} {slots} and a capacity of {@enough_capacity} would do"
  }
}
