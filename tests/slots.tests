// Worked cases with given and locked slots.
import liverules { Blocked, Device, Row, Rule, Step, Table, Unsafe, Values, check, plan }

type Action = drop | allow | inspect | deny

fn port_rule(name: Str, port: Int, outcome: Action = :allow) -> Rule<Action> {
  Rule(name, [Values.exactly(port)], outcome)
}

fn ssh() -> Rule<Action> { port_rule("ssh", 22) }
fn dns() -> Rule<Action> { port_rule("dns", 53) }
fn web() -> Rule<Action> { port_rule("web", 80) }
fn web2() -> Rule<Action> { port_rule("web2", 80, :inspect) }
fn deny() -> Rule<Action> { Rule("deny", [Values.between(0, 65_535)], :deny) }

fn device_of(first_slot: Size, last_slot: Size, capacity: Size) -> Device<Action> {
  Device { capacity, fields: [Values.between(0, 65_535)], unmatched: :drop, first_slot, last_slot }
}

fn table_of(rows: [(Rule<Action>, Size)]) -> Table<Action> {
  Table.of(rows.map(((rule, slot)) => Row { slot, rule }))
}

fn plan_to(
  current: Table<Action>,
  wanted: [(Rule<Action>, Size?)],
  device: Device<Action>,
) -> List<Step<Action>> {
  plan(current, wanted.map(each => each.0), device, given_slots: wanted.map(each => each.1))
}

fn refusal(
  current: Table<Action>,
  wanted: [(Rule<Action>, Size?)],
  device: Device<Action>,
) -> Blocked {
  steps = plan_to(current, wanted, device) catch Blocked(blocked) { return blocked }
  panic("there was a plan: {steps}")
}

test "a new rule goes straight to its given slot, and no other will do" {
  (current, device) = (table_of([(ssh(), 100), (web(), 200)]), device_of(1, 1000, 3))
  expect "{plan_to(current, [(ssh(), 100), (dns(), 150), (web(), 200)], device)}"
    == "[insert dns at 150]"
  expect "{plan_to(current, [(ssh(), none), (dns(), 101), (web(), none)], device)}"
    == "[insert dns at 101]"

  steps = [Step { slot: 160, before: none, after: dns() }]
  expect check(current, [ssh(), dns(), web()], device, steps, [
    100, 150, 200,
  ]) fails Unsafe.missed_slot(150)
}

test "a full table that's already in its given slots takes no writes" {
  current = table_of([(ssh(), 100), (web(), 200)])
  expect plan_to(current, [(ssh(), 100), (web(), each(200, none))], device_of(1, 1000, 2))
    .is_empty()
}

test "renumbering takes two writes for each row" {
  current = Table.packed([ssh(), web(), deny()])
  expect plan_to(current, [(ssh(), 1), (web(), 2), (deny(), 3)], device_of(0, 3, 4)).size == 6
}

test "a row can't change slots without a row of the capacity to spare" {
  current = table_of([(ssh(), 1)])
  expect "{refusal(current, [(ssh(), 10)], device_of(1, 100, 1))}"
    == "there's no safe plan with just the current and wanted rules; ssh in slot 1 can't reach slot 10; 100 slots and a capacity of 2 would do"
  expect "{plan_to(current, [(ssh(), 10)], device_of(1, 100, 2))}"
    == "[insert ssh at 10, delete ssh at 1]"
}

test "a full table is renumbered in the room of a rule that changes nothing" {
  idle = port_rule("idle", 9, :drop)
  steps = plan_to(table_of([(idle, 1), (ssh(), 2)]), [(idle, 1), (ssh(), 10)], device_of(1, 100, 2))
  expect "{steps}" == "[delete idle at 1, insert ssh at 10, delete ssh at 2, insert idle at 1]"
}

test "a row is named if a stuck row keeps it from its given slot" {
  blocked = refusal(Table.packed([web(), ssh()]), [(ssh(), 0), (web2(), 1)], device_of(0, 1, 9))
  expect "{blocked}".ends_with(
    "; web in slot 0 is still needed for [80]; there's no room for web2; ssh in slot 1 can't reach slot 0; 3 slots and a capacity of 9 would do"
  )
}

test "rules that don't fit between two given slots are named, with the run that's too short" {
  empty = table_of([])
  expect "{refusal(empty, [(ssh(), 4), (web(), none), (web2(), none), (dns(), 6)], device_of(0, 9, 10))}"
    == "the wanted rules don't fit; there's no room for web2; slots 5 to 5 are too few"
  expect "{refusal(empty, [(ssh(), 4), (web(), none), (dns(), 5)], device_of(0, 9, 10))}"
    == "the wanted rules don't fit; there's no room for web; slots 4 to 5 are too few"
  expect "{refusal(empty, [(web(), none), (dns(), 0)], device_of(0, 9, 10))}"
    == "the wanted rules don't fit; there's no room for web; slots 0 to 0 are too few"
}

test "rules that don't fit after the last given slot are offered more slots" {
  expect "{refusal(table_of([]), [(ssh(), 9), (web(), none)], device_of(0, 9, 5))}"
    == "the wanted rules don't fit; there's no room for web; 11 slots and a capacity of 5 would do"
}

test "a few edits to a thousand numbered rules take a few writes" {
  var current = List<(Rule<Action>, Size)>(), wanted = List<(Rule<Action>, Size?)>()
  for port in 1..=1000 {
    rule = port_rule("{port}", port)
    current.push((rule, 10 * port))
    if [100, 200, 300, 400, 500].has(port) {
      wanted.push((Rule { ..rule, outcome: :inspect }, 10 * port))
      wanted.push((port_rule("{2000 + port / 100}", 2000 + port / 100), 10 * port + 5))
    } else if not [150, 250, 350, 450, 550].has(port) {
      wanted.push((rule, 10 * port))
    }
  }

  expect plan_to(table_of(current), wanted, device_of(1, 32_766, 1010)).size <= 40
}
