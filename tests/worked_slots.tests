// Worked cases with given and locked slots.
import liverules {
  Blocked, Device, Invalid, Row, Rule, Step, StuckRow, Table, Unsafe, Values, check, plan, undo,
}
import ./ports {
  Action, device_of, dns, numbered_device, port_rule, range_rule, ssh, table_of, web, web2,
}

fn deny() -> Rule<Action> { range_rule("deny", 0, 65_535, :deny) }

fn plan_to(
  current: Table<Action>,
  wanted: [(Rule<Action>, Size?)],
  device: Device<Action>,
) -> List<Step<Action>> {
  plan(current, wanted.map(each => each.0), device, given_slots: wanted.map(each => each.1))
}

fn refusal(
  current: Table<Action>,
  wanted: [(Rule<Action>, Size?)],
  device: Device<Action>,
) -> Blocked {
  steps = plan_to(current, wanted, device) catch Blocked(blocked) { return blocked }
  panic("there was a plan: {steps}")
}

test "a new rule goes straight to its given slot, and no other will do" {
  (current, device) = (table_of([(ssh(), 100), (web(), 200)]), numbered_device(1, 1000, 3))
  expect "{plan_to(current, [(ssh(), 100), (dns(), 150), (web(), 200)], device)}"
    == "[insert dns at 150]"
  expect "{plan_to(current, [(ssh(), none), (dns(), 101), (web(), none)], device)}"
    == "[insert dns at 101]"

  steps = [Step { slot: 160, before: none, after: dns() }]
  expect check(current, [ssh(), dns(), web()], device, steps, [
    100, 150, 200,
  ]) fails Unsafe.missed_slot(150)
}

test "a full table that's already in its given slots takes no writes" {
  current = table_of([(ssh(), 100), (web(), 200)])
  expect plan_to(current, [(ssh(), 100), (web(), each(200, none))], numbered_device(1, 1000, 2))
    .is_empty()
}

test "renumbering takes two writes for each row" {
  current = Table.packed([ssh(), web(), deny()])
  expect plan_to(current, [(ssh(), 1), (web(), 2), (deny(), 3)], numbered_device(0, 3, 4)).size == 6
}

test "a row can't change slots without a row of the capacity to spare" {
  current = table_of([(ssh(), 1)])
  expect "{refusal(current, [(ssh(), 10)], numbered_device(1, 100, 1))}"
    == "there's no safe plan with just the current and wanted rules; ssh in slot 1 can't reach slot 10; 100 slots and a capacity of 2 would do"
  expect "{plan_to(current, [(ssh(), 10)], numbered_device(1, 100, 2))}"
    == "[insert ssh at 10, delete ssh at 1]"
}

test "a full table is renumbered in the room of a rule that changes nothing" {
  idle = port_rule("idle", 9, :drop)
  steps =
    plan_to(table_of([(idle, 1), (ssh(), 2)]), [(idle, 1), (ssh(), 10)], numbered_device(1, 100, 2))
  expect "{steps}" == "[delete idle at 1, insert ssh at 10, delete ssh at 2, insert idle at 1]"
}

test "a row is named if a stuck row keeps it from its given slot" {
  blocked =
    refusal(Table.packed([web(), ssh()]), [(ssh(), 0), (web2(), 1)], numbered_device(0, 1, 9))
  expect "{blocked}".ends_with(
    "; web in slot 0 is still needed for [80]; there's no room for web2; ssh in slot 1 can't reach slot 0; 3 slots and a capacity of 9 would do"
  )
}

test "rules that don't fit between two given slots are named, with the run that's too short" {
  empty = table_of([])
  expect "{refusal(empty, [(ssh(), 4), (web(), none), (web2(), none), (dns(), 6)], numbered_device(0, 9, 10))}"
    == "the wanted rules don't fit; there's no room for web2; slots 5 to 5 are too few"
  expect "{refusal(empty, [(ssh(), 4), (web(), none), (dns(), 5)], numbered_device(0, 9, 10))}"
    == "the wanted rules don't fit; there's no room for web; slots 4 to 5 are too few"
  expect "{refusal(empty, [(web(), none), (dns(), 0)], numbered_device(0, 9, 10))}"
    == "the wanted rules don't fit; there's no room for web; slots 0 to 0 are too few"
}

test "rules that don't fit after the last given slot are offered more slots" {
  expect "{refusal(table_of([]), [(ssh(), 9), (web(), none)], numbered_device(0, 9, 5))}"
    == "the wanted rules don't fit; there's no room for web; 11 slots and a capacity of 5 would do"
}

test "planning again after an interruption can be refused" {
  (a, b) = (port_rule("a", 11, :inspect), range_rule("b", 10, 11, :allow))
  var table = table_of([(range_rule("old", 0, 11, :allow), 1)])
  steps = plan_to(table, [(a, 0), (b, 1)], device_of(2))
  expect steps[0] == Step { slot: 0, before: none, after: a }

  table.apply(steps[0])
  blocked = refusal(table, [(a, 0), (b, 1)], device_of(2))
  expect blocked.reason is :impossible
  expect blocked.stuck == [StuckRow { slot: 1, name: "old", input: [10] }]
  expect blocked.waiting.map(rule => rule.name) == ["b"]
  expect blocked.enough_slots == 3 and blocked.enough_capacity == 3
}

test "a few edits to a thousand numbered rules take a few writes" {
  var current = List<(Rule<Action>, Size)>(), wanted = List<(Rule<Action>, Size?)>()
  for port in 1..=1000 {
    rule = port_rule("{port}", port)
    current.push((rule, 10 * port))
    if [100, 200, 300, 400, 500].has(port) {
      wanted.push((Rule { ..rule, outcome: :inspect }, 10 * port))
      wanted.push((port_rule("{2000 + port / 100}", 2000 + port / 100), 10 * port + 5))
    } else if not [150, 250, 350, 450, 550].has(port) {
      wanted.push((rule, 10 * port))
    }
  }

  expect plan_to(table_of(current), wanted, numbered_device(1, 32_766, 1010)).size <= 40
}

fn locking(device: Device<Action>, low: Int, high: Int) -> Device<Action> {
  Device { ..device, locked: Values.between(low, high) }
}

test "a plan and its undo stay out of a wide locked range, whose row has to be wanted" {
  device = locking(numbered_device(100, 65_500, 6), 4097, 65_500)
  current = table_of([(ssh(), 100), (web(), 200), (deny(), 65_500)])
  tls = port_rule("tls", 443)
  wanted: List<(Rule<Action>, Size?)> = [(ssh(), 100), (web2(), 200), (tls, none), (deny(), 65_500)]
  steps = plan_to(current, wanted, device)

  var table = copy current
  for at, step in steps {
    expect 100 <= step.slot <= 4096
    table.apply(step)
    var undone = copy table
    for back in undo(steps[..=at]) { undone.apply(back) }
    expect undone == current
  }

  slot = table.rows[2].slot
  expect 201 <= slot <= 4096
  expect table == table_of([(ssh(), 100), (web2(), 200), (tls, slot), (deny(), 65_500)])
  expect plan_to(current, wanted[..3], device) fails Invalid.locked_row_not_wanted(65_500)
  expect plan_to(
    current,
    wanted[..3] + [(deny(), none)],
    device,
  ) fails Invalid.locked_row_not_wanted(65_500)
  expect plan_to(current, wanted[..3] + [(dns(), 65_500)], device) fails Invalid.locked_slot_given(
    65_500
  )
}

test "no capacity helps a full stretch above a locked catch-all, though overwriting does" {
  device = locking(numbered_device(0, each(9, 9999), 10), 1, 1)
  current = Table.packed([web(), deny()])
  expect "{refusal(current, [(web2(), none), (deny(), 1)], device)}"
    == "there's no safe plan with just the current and wanted rules; web in slot 0 is still needed for [80]; there's no room for web2; slots 0 to 0 are too few"
  expect "{plan_to(current, [(web2(), none), (deny(), 1)], Device { ..device, can_replace: true })}"
    == "[replace web with web2 at 0]"
}

test "a full stretch borrows a slot from the next, and is offered the room to" {
  current = Table.packed([web(), ssh()])
  wanted: List<(Rule<Action>, Size?)> = [(web2(), none), (ssh(), 1)]
  expect "{plan_to(current, wanted, locking(numbered_device(0, 9, 10), 1, 1))}"
    == "[insert web at 2, delete web at 0, insert web2 at 0, delete web at 2]"
  expect "{refusal(current, wanted, locking(numbered_device(0, 9, 2), 1, 1))}".ends_with(
    "; 10 slots and a capacity of 3 would do"
  )

  // The numbers after the last slot are locked too, so those don't count when they're added.
  expect "{refusal(current, wanted, locking(numbered_device(0, 1, 10), 1, 4))}".ends_with(
    "; 6 slots and a capacity of 10 would do"
  )
  expect "{refusal(current, wanted, locking(numbered_device(0, 1, 10), 1, Int.max_value()))}".ends_with(
    "; slots 0 to 0 are too few"
  )
}

test "an offer allows for locked numbers past the last slot" {
  (current, device) = (Table.packed([web()]), locking(device_of(1), 1, 2))
  blocked = refusal(current, [(web2(), none)], device)
  expect blocked.reason is :impossible
  expect blocked.enough_slots == 4 and blocked.enough_capacity == 4
  expect "{plan(current, [web2()], Device { ..device, capacity: 4 })}"
    == "[insert web2 at 3, delete web at 0]"
}

test "if a locked row's rule is repeated, the copy that's given its slot is that row" {
  (current, device) = (Table.packed([web(), dns(), web()]), locking(device_of(4), 2, 2))
  expect "{plan_to(current, [(dns(), none), (web(), 2), (web(), none)], device)}"
    == "[delete web at 0, insert web at 3]"
}

test "a rule moves to the other side of a locked row" {
  current = table_of([(deny(), 2), (web(), 3)])
  steps = plan_to(current, [(web(), none), (deny(), 2)], locking(numbered_device(0, 4, 5), 2, 2))
  expect steps.size == 2 and steps.any(step => step.after == web() and step.slot <= 1)
}

test "an empty locked slot can't be given, filled or passed through" {
  (empty, device) = (table_of([]), locking(numbered_device(0, 9, 10), 5, 5))
  expect plan_to(empty, [(ssh(), 5)], device) fails Invalid.locked_slot_given(5)
  expect plan_to(empty, [(ssh(), 10)], device) fails Invalid.no_such_given_slot(10)
  expect plan_to(empty, [(ssh(), 3), (web(), 3)], device) fails Invalid.slot_out_of_order(3)
  expect "{refusal(empty, [(ssh(), 4), (web(), none), (dns(), 6)], device)}"
    == "the wanted rules don't fit; there's no room for web; slots 5 to 5 are too few"

  insert = Step { slot: 5, before: none, after: ssh() }
  steps = [insert, Step { ..insert, slot: 4 }, insert.inverse()]
  expect check(empty, [ssh()], device, steps, [4]) fails Unsafe.locked_slot(0)
}

test "a locked row isn't overwritten, and isn't left over when the rules don't fit" {
  device = Device { ..locking(numbered_device(0, 9, 2), 9, 9), can_replace: true }
  current = table_of([(deny(), 9)])
  overwrite = Step { slot: 9, before: deny(), after: deny() }
  expect check(current, [deny()], device, [overwrite], [9]) fails Unsafe.locked_slot(0)
  expect "{refusal(current, [(ssh(), none), (web(), none), (deny(), 9)], device)}"
    == "the wanted rules don't fit; there's no room for web; 10 slots and a capacity of 3 would do"
}

test "a row is parked beyond a locked range of any width" {
  far = 1 << 56
  device = Device { ..numbered_device(0, far, 2), locked: Values.one_of([0, far]).complement() }
  steps = plan_to(Table.packed([web()]), [(web2(), 0)], device)
  expect steps.map(step => Int(step.slot)) == [far, 0, 0, far]
}

test "locking numbers that the device doesn't have changes nothing" {
  device = numbered_device(5, 7, each(1, 3))
  locked = Device { ..device, locked: Values.between(5, 7).complement() }
  current = table_of([(web(), 5)])
  expect ("{plan(current, [web2()], locked)}" catch e { "{e}" })
    == ("{plan(current, [web2()], device)}" catch e { "{e}" })
}
