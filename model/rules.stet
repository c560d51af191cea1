// Rules, the slots that they sit in, and the single-row writes that change them.
import ./pattern { Pattern }
import ./values { Values }

// The name is for the caller, to tell which of its own rows a step is about. It takes no part in
// matching, but a rule with a new name is a different rule, and is written again.
pub data Rule<Outcome: Owned> { name: Text, pattern: Pattern, outcome: Outcome }

// `fields` has the values that the rule accepts in each of the table's fields.
pub fn Rule.new(name: Str, take fields: List<Values>, take outcome: Outcome) -> Rule<Outcome> {
  spec asked = old fields

  claim result.name == name and identical(result.outcome, old outcome)
  claim identical(result.pattern.fields.value, asked)
  claim every input: List<Int> {
    result.pattern.matches(input)
      == (input.size == asked.size and every at, values in asked { values.holds(input[at]) })
  }

  Rule { name, pattern: Pattern.of(fields), outcome }
}

pub data Row<Outcome: Owned> { slot: Size, rule: Rule<Outcome> }

// One write: the slot holds `before`, and is to hold `after`. An empty slot holds none.
pub data Step<Outcome: Owned> { slot: Size, before: Rule<Outcome>?, after: Rule<Outcome>? }

pub Step<Outcome: Owned> is Shown {
  fn text(self) -> Text {
    match (@before?.name, @after?.name) {
      (none, some(added)) => "insert {added} at {@slot}"
      (some(removed), none) => "delete {removed} at {@slot}"
      (some(removed), some(added)) => "replace {removed} with {added} at {@slot}"
      (none, none) => "leave {@slot} empty"
    }
  }
}

pub fn Step.inverse<Outcome: Copy + Owned>(self) -> Step<Outcome> {
  Step { slot: @slot, before: @after, after: @before }
}

// Whether the rule that goes or the one that comes matches this input.
pub fn Step.touches(self, input: [Int]) -> Bool {
  (@before is some(rule) and rule.pattern.matches(input))
    or (@after is some(rule) and rule.pattern.matches(input))
}

// The rows are in order of their slots, and the first that matches an input gives its outcome.
pub type Table<Outcome: Owned> { pub readonly rows: List<Row<Outcome>> }
  claim every i in 0..@rows.size {
    every j in 0..i { @rows[j].slot < @rows[i].slot }
  }

Table is Equal

pub data SlotUsedTwice { slot: Size }

pub SlotUsedTwice is Shown {
  fn text(self) -> Text { "two rows are in slot {@slot}" }
}

// The rows may come in any order.
pub fn Table.of<Outcome: Copy + Owned>(rows: [Row<Outcome>]) -> Table<Outcome> fails SlotUsedTwice {
  claim succeeds == rows.all_distinct(row => row.slot)
  claim if succeeds { is_permutation(result.rows, rows) }
  claim if succeeds and every i in 0..rows.size {
    every j in 0..i { rows[j].slot < rows[i].slot }
  } {
    identical(result.rows, rows)
  }

  sorted = rows.sorted_by(row => row.slot)
  for at in 1..sorted.size {
    if sorted[at - 1].slot == sorted[at].slot { fail SlotUsedTwice { slot: sorted[at].slot } }
  }

  Table { rows: sorted }
}

// Puts the rules in slots 0, 1, 2 and so on.
pub fn Table.packed<Outcome: Copy + Owned>(rules: [Rule<Outcome>]) -> Table<Outcome> {
  claim result.rows.size == rules.size
  claim every at, row in result.rows { row.slot == at and identical(row.rule, rules[at]) }

  Table { rows: List.filled_by(rules.size, slot => Row { slot, rule: rules[slot] }) }
}

pub fn Table.rules<Outcome: Copy + Owned>(self) -> List<Rule<Outcome>> {
  @rows.map(row => row.rule)
}

pub fn Table.get(self, slot: Int) -> read Rule<Outcome>? {
  row = try @rows.get(@count_above(slot))
  if row.slot == slot { row.rule } else { none }
}

// The row that decides this input, which is the one in the lowest slot that matches it.
pub fn Table.winner(self, input: [Int]) -> read Row<Outcome>? {
  claim if result is some(found) {
    found.rule.pattern.holds(input) and any row in @rows { identical(row, found) }
  }

  claim every row in @rows {
    if row.rule.pattern.holds(input) { result is some(found) and found.slot <= row.slot }
  }

  @rows.first_where(row => row.rule.pattern.matches(input))
}

// Just the rows that may match one of the pattern's inputs.
internal fn Table.near<Outcome: Copy + Owned>(self, pattern: Pattern) -> Table<Outcome> {
  claim identical(result.rows, @rows.filter(row => row.rule.pattern.overlaps(pattern)))

  Table { rows: @rows.filter(row => row.rule.pattern.overlaps(pattern)) }
}

// Just the rows that have none of these patterns.
internal fn Table.except<Outcome: Copy + Owned>(
  take self,
  patterns: Set<Pattern>,
) -> Table<Outcome> {
  claim identical(result.rows, (old @rows).filter(row => not patterns.has(row.rule.pattern)))

  @rows.retain(row => not patterns.has(row.rule.pattern))
  self
}

// The number of rows that come before this slot.
pub fn Table.count_above(self, slot: Int) -> Int {
  claim 0 <= result <= @rows.size
  claim every at, row in @rows { (at < result) == (row.slot < slot) }

  @rows.partition_point(row => row.slot < slot)
}

// Makes the slot hold `step.after`, as a device would, whatever it held and whatever the harm.
pub fn Table.apply<Outcome: Copy + Owned>(edit self, step: Step<Outcome>) {
  claim identical(@rows, written(old @rows, step))

  at = @count_above(step.slot)
  is_taken = at < @rows.size and @rows[at].slot == step.slot
  proof splits_at(@rows, step.slot, at, at + Int(is_taken))
  if step.after is some(rule) {
    row = Row { slot: step.slot, rule }
    if is_taken { @rows[at] = row } else { @rows.insert(at, row) }
  } else if is_taken {
    _ = @rows.remove(at)
  }
}

// The claims are written in these terms.

pub spec fn rules_in<Outcome: Owned>(rows: [Row<Outcome>]) -> [Rule<Outcome>] {
  rows.map(row => row.rule)
}

pub spec fn slots_of<Outcome: Owned>(rows: [Row<Outcome>]) -> [Size] { rows.map(row => row.slot) }

// The rows that a table has after a step.
pub spec fn written<Outcome: Owned>(rows: [Row<Outcome>], step: Step<Outcome>) -> [Row<Outcome>] {
  above = rows.filter(row => row.slot < step.slot)
  below = rows.filter(row => row.slot > step.slot)
  if step.after is some(rule) {
    above + [Row { slot: step.slot, rule }] + below
  } else {
    above + below
  }
}

pub spec fn rows_after<Outcome: Owned>(
  rows: [Row<Outcome>],
  steps: [Step<Outcome>],
) -> [Row<Outcome>] {
  last = steps.last() else return rows
  written(rows_after(rows, steps[..steps.size - 1]), last)
}

// Where sorted rows divide into those above a slot and those below it.
pub proof fn splits_at<Outcome: Owned>(rows: [Row<Outcome>], slot: Int, start: Int, end: Int) {
  require 0 <= start <= end <= rows.size
  require every at, row in rows {
    (at < start) == (row.slot < slot) and (at >= end) == (row.slot > slot)
  }

  claim identical(rows.filter(row => row.slot < slot), rows[..start])
  claim identical(rows.filter(row => row.slot > slot), rows[end..])

  filter_all(rows[..start], row => row.slot < slot)
  filter_join(rows[..end], rows[end..], row => row.slot > slot)
  filter_all(rows[end..], row => row.slot > slot)
}
