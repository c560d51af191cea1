// Plans single-row writes that turn one slotted priority table into another while it's in use, so
// that every input always gets its old or its new outcome.

pub module

import ./model/pattern
import ./model/rules
import ./model/values

pub type Span = values.Span
pub type Values = values.Values
pub type Pattern = pattern.Pattern
pub type Rule<Outcome: Owned> = rules.Rule<Outcome>
pub type Row<Outcome: Owned> = rules.Row<Outcome>
pub type Step<Outcome: Owned> = rules.Step<Outcome>
pub type Table<Outcome: Owned> = rules.Table<Outcome>
pub type SlotUsedTwice = rules.SlotUsedTwice
