// Each write takes a device some time, so common changes shouldn't need many.
import liverules { Device, Rule, Table, Values, plan }

const row_count = 200

fn port_rule(port: Int, outcome: Int = 1) -> Rule<Int> {
  Rule("{port}", [Values.exactly(port)], outcome)
}

fn ports() -> List<Rule<Int>> { List.filled_by(row_count, port => port_rule(port)) }

fn catch_all() -> Rule<Int> { Rule("the rest", [Values.between(0, 999)], 9) }

// The table is packed, so its spare slots are all at the bottom.
fn writes(
  current: [Rule<Int>],
  wanted: [Rule<Int>],
  spare: Size,
  can_replace: Bool = false,
) -> Int {
  device = Device {
    capacity: current.size + spare,
    fields: [Values.between(0, 999)],
    unmatched: 0,
    can_replace,
  }

  plan(Table.packed(current), wanted, device).size
}

fn with_change(take rules: List<Rule<Int>>, at: Int) -> List<Rule<Int>> {
  rules[at].outcome = 2
  rules
}

test "a changed rule is parked in a far slot, and the rows between stay put" {
  expect writes(ports(), with_change(ports(), 5), 1) == 4
}

test "a catch-all makes way for a parked row, and then goes back" {
  current = ports() + [catch_all()]
  expect writes(current, with_change(current, 5), 1) == 8
}

test "reversing a table with one spare slot takes a few writes for each row" {
  expect writes(ports(), ports().reversed(), 1) <= 3 * row_count
}

test "moving half of a table above a catch-all takes a few writes for each row" {
  moved = ports()[row_count / 2..] + ports()[..row_count / 2]
  expect writes(ports() + [catch_all()], moved + [catch_all()], 1) <= 3 * row_count + 4
}

test "a rule that's added at the top moves each row once" {
  expect writes(ports(), [port_rule(500)].list() + ports(), 1) == 2 * row_count + 1
}

test "rules that all compete are shifted, and not pushed along for each change" {
  current = List.filled_by(row_count, n => Rule("{n}", [Values.between(0, n)], 10 + n))
  wanted =
    current.map(rule => if rule.outcome % 10 == 0 { Rule { ..rule, outcome: 2 } } else { rule })
  expect writes(current, wanted, row_count / 10) <= 2 * row_count + 2 * row_count / 10
}

test "overwriting changes a rule in one write, even in a full table" {
  expect writes(ports(), with_change(ports(), 5), 0, can_replace: true) == 1
}

test "overwriting shifts each row in one write" {
  expect writes(ports(), [port_rule(500)].list() + ports(), 1, can_replace: true) == row_count + 1
}
