// The planner only needs to know which outcomes are equal, so it works with numbers in their place.
import ../model/device { Device }
import ../model/rules { Row, Rule, Step, Table, slots_of }

pub type Numbering<Outcome: Key + Copy + Owned> {
  numbers: Map<Outcome, Int>,
  outcomes: List<Outcome>,
}

pub fn Numbering.new() -> Numbering<Outcome> { Numbering { numbers: Map(), outcomes: [] } }

pub fn Numbering.rule(edit self, rule: Rule<Outcome>) -> Rule<Int> {
  Rule { name: rule.name, pattern: rule.pattern, outcome: @number(rule.outcome) }
}

pub fn Numbering.table(edit self, table: Table<Outcome>) -> Table<Int> {
  claim slots_of(result.rows) == slots_of(table.rows)

  rows = table.rows.map(row => Row { slot: row.slot, rule: @rule(row.rule) })
  prove every i in 0..rows.size {
    every j in 0..i { rows[j].slot < rows[i].slot }
  }

  Table.of(rows) catch _ { panic("a table has no slot twice") }
}

pub fn Numbering.device(edit self, device: Device<Outcome>) -> Device<Int> {
  Device {
    capacity: device.capacity,
    fields: device.fields,
    unmatched: @number(device.unmatched),
    first_slot: device.first_slot,
    last_slot: device.last_slot,
    can_replace: device.can_replace,
    locked: device.locked,
  }
}

// Puts the caller's outcomes back.
pub fn Numbering.restore(self, step: Step<Int>) -> Step<Outcome> {
  Step {
    slot: step.slot,
    before: step.before.map(rule => @restore_rule(rule)),
    after: step.after.map(rule => @restore_rule(rule)),
  }
}

fn Numbering.restore_rule(self, rule: Rule<Int>) -> Rule<Outcome> {
  Rule { name: rule.name, pattern: rule.pattern, outcome: @outcomes[rule.outcome] }
}

fn Numbering.number(edit self, outcome: Outcome) -> Int {
  number = @numbers.get_or_insert(outcome, @outcomes.size)
  if number == @outcomes.size { @outcomes.push(outcome) }
  number
}
