// The device and the sample rules that the worked cases share. An input is just a port.
import liverules { Device, Row, Rule, Table, Values }

pub type Action = drop | allow | inspect | deny

pub fn port_rule(name: Str, port: Int, outcome: Action = :allow) -> Rule<Action> {
  range_rule(name, port, port, outcome)
}

pub fn range_rule(name: Str, low: Int, high: Int, outcome: Action) -> Rule<Action> {
  Rule(name, [Values.between(low, high)], outcome)
}

pub fn ssh() -> Rule<Action> { port_rule("ssh", 22) }
pub fn mail() -> Rule<Action> { port_rule("mail", 25) }
pub fn dns() -> Rule<Action> { port_rule("dns", 53) }
pub fn web() -> Rule<Action> { port_rule("web", 80) }
pub fn web2() -> Rule<Action> { port_rule("web2", 80, :inspect) }

// It has as many slots as its capacity, from 0.
pub fn device_of(capacity: Size) -> Device<Action> {
  Device { capacity, fields: [Values.between(0, 65_535)], unmatched: :drop }
}

pub fn numbered_device(first_slot: Size, last_slot: Size, capacity: Size) -> Device<Action> {
  Device { ..device_of(capacity), first_slot, last_slot }
}

pub fn table_of(rows: [(Rule<Action>, Size)]) -> Table<Action> {
  Table.of(rows.map(((rule, slot)) => Row { slot, rule }))
}
