// Plans single-row writes that turn one slotted priority table into another while it's in use, so
// that every input always gets its old or its new outcome.

pub module

import ./model/values

pub type Span = values.Span
pub type Values = values.Values
