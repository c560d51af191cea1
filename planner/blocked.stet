// Why there's no plan.
import ../model/values { Span }

pub data Blocked {
  reason: Reason,

  // The rows that have to go and couldn't, at the point where planning stopped.
  stuck: List<StuckRow>,

  // The wanted rules that there was no room for.
  waiting: List<WaitingRule>,

  // The rows that are wanted where they are in the list, but couldn't reach their given slots.
  misplaced: List<MisplacedRow> = [],

  // With this capacity, and any slots that it takes to have so many added after the last, there
  // would be a plan. They're none if slots are short elsewhere and no capacity is known to help.
  enough_capacity: Int? = none,
  enough_slots: Int? = none,

  // In that case, the first and last slot of a run that's too short.
  short_run: Span? = none,
}

pub type Reason =
  // The wanted rules don't fit, even on their own.
  | too_many_rules
  // No plan that's made of the current and the wanted rules is safe, and respects the locks and
  // the given slots.
  | impossible
  // The search used up its effort, so there may be a plan that it didn't find.
  | gave_up

// `slot` is in the current table. Without this row, `input` would have had a third outcome.
pub data StuckRow { slot: Int, name: Text, input: List<Int> }

// `position` is in the list of wanted rules.
pub data WaitingRule { position: Int, name: Text }

// `slot` is in the current table, and `given` is where the row is wanted.
pub data MisplacedRow { slot: Int, name: Text, given: Int }

pub Blocked is Shown {
  fn text(self) -> Text {
    var text: Text = match @reason {
      :too_many_rules => "the wanted rules don't fit"
      :impossible => "there's no safe plan with just the current and wanted rules"
      :gave_up => "no safe plan was found within the search effort"
    }

    for row in @stuck {
      text.add("; {row.name} in slot {row.slot} is still needed for {row.input}")
    }

    if not @waiting.is_empty() {
      text.add("; there's no room for {@waiting.map(rule => rule.name).join(", ")}")
    }

    for row in @misplaced {
      text.add("; {row.name} in slot {row.slot} can't reach slot {row.given}")
    }

    if @short_run is some(run) { text.add("; slots {run.low} to {run.high} are too few") }
    if @enough_capacity is some(capacity) and @enough_slots is some(count) {
      slots = if count == 1 { "slot" } else { "slots" }
      text.add("; {count} {slots} and a capacity of {capacity} would do")
    }

    text
  }
}
