import ./model/values { Values }

type Action = drop | blue | green

fn rule(port: Int, outcome: Action) -> Rule<Action> {
  Rule("{port} {outcome}", [Values.exactly(port)], outcome)
}

fn device_of(capacity: Size) -> Device<Action> {
  Device { capacity, fields: [Values.between(0, 65_535)], unmatched: :drop }
}

fn insert(slot: Size, outcome: Action) -> Step<Action> {
  Step { slot, before: none, after: rule(80, outcome) }
}

fn delete(slot: Size, outcome: Action) -> Step<Action> { insert(slot, outcome).inverse() }

fn check_switch(device: Device<Action>, steps: [Step<Action>]) {
  check(Table.packed([rule(80, :blue)]), [rule(80, :green)], device, steps)
}

test "the new rule may go in before the old one goes out, but not after" {
  check_switch(device_of(2), [insert(1, :green), delete(0, :blue)])
  expect check_switch(device_of(2), [
    delete(0, :blue),
    insert(1, :green),
  ]) fails Unsafe.third_outcome(0, [80])
}

test "a plan has to stay within the slots and the capacity" {
  steps = [insert(1, :green), delete(0, :blue)]
  expect check_switch(device_of(1), steps) fails Unsafe.no_such_slot(0)
  expect check_switch(Device { ..device_of(1), last_slot: 9 }, steps) fails Unsafe.over_capacity(0)
}

test "a step has to be right about what its slot holds" {
  expect check_switch(device_of(2), [insert(0, :green)]) fails Unsafe.wrong_row(0)
  expect check_switch(device_of(2), [delete(1, :blue)]) fails Unsafe.wrong_row(0)
  expect check_switch(device_of(2), [delete(0, :green)]) fails Unsafe.wrong_row(0)
}

test "a row is only overwritten on a device that can do it" {
  steps = [Step { ..insert(0, :green), before: rule(80, :blue) }]
  expect check_switch(device_of(1), steps) fails Unsafe.cannot_replace(0)
  check_switch(Device { ..device_of(1), can_replace: true }, steps)
}

test "a plan has to end with the wanted rules and no others" {
  expect check_switch(device_of(2), []) fails Unsafe.unfinished
  expect check_switch(device_of(2), [insert(1, :green)]) fails Unsafe.unfinished
}

test "an input that can't arrive doesn't hold a plan up" {
  device = Device { ..device_of(1), fields: [Values.between(443, 444)] }
  check_switch(device, [delete(0, :blue), insert(0, :green)])
}

test "a request that describes no possible table is refused" {
  expect check_switch(device_of(0), []) fails Invalid.over_capacity(1)
  expect check_switch(Device { ..device_of(2), first_slot: 1 }, []) fails Invalid.no_such_slot(0)
  expect check_switch(Device { ..device_of(2), fields: [] }, []) fails Invalid.wrong_field_count(
    "80 blue"
  )
}

test "a step can't write a rule with the wrong number of fields, even for a while" {
  fields = List.filled(each(0, 2), Values.exactly(80))
  odd = Step { slot: 1, before: none, after: Rule<Action>("odd", fields, :blue) }
  steps = [odd, odd.inverse(), insert(1, :green), delete(0, :blue)]
  expect check_switch(device_of(2), steps) fails Invalid.wrong_field_count("odd")
}

fn check_two_insertions(given: [Size?]) {
  wanted = [rule(80, :blue), rule(80, :green)]
  check(
    Table<Action>.packed([]),
    wanted,
    device_of(9),
    [insert(2, :blue), insert(5, :green)],
    given,
  )
}

test "a plan has to end with each rule in the slot that it's given, if any" {
  check_two_insertions([2, 5])
  check_two_insertions([none, 5])
  check_two_insertions([none, none])
  expect check_two_insertions([2, 6]) fails Unsafe.missed_slot(6)
  expect check_two_insertions([5, none]) fails Unsafe.missed_slot(5)
}

test "given slots have to be the device's, rise, and be listed for every rule" {
  expect check_two_insertions([2, 9]) fails Invalid.no_such_given_slot(9)
  expect check_two_insertions([5, 2]) fails Invalid.slot_out_of_order(2)
  expect check_two_insertions([2, 2]) fails Invalid.slot_out_of_order(2)
  expect check_two_insertions([2]) fails Invalid.wrong_slot_count(1)
  expect check_two_insertions([2, 5, none]) fails Invalid.wrong_slot_count(3)
}
