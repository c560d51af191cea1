import ./model/values { Values }
import ./tests/ports { Action, device_of, port_rule }

fn web(outcome: Action) -> Rule<Action> { port_rule("web {outcome}", 80, outcome) }

fn insert(slot: Size, outcome: Action) -> Step<Action> {
  Step { slot, before: none, after: web(outcome) }
}

fn delete(slot: Size, outcome: Action) -> Step<Action> { insert(slot, outcome).inverse() }

fn check_switch(device: Device<Action>, steps: [Step<Action>]) {
  check(Table.packed([web(:allow)]), [web(:inspect)], device, steps)
}

test "the new rule may go in before the old one goes out, but not after" {
  check_switch(device_of(2), [insert(1, :inspect), delete(0, :allow)])
  expect check_switch(device_of(2), [
    delete(0, :allow),
    insert(1, :inspect),
  ]) fails Unsafe.third_outcome(0, [80])
}

test "a plan has to stay within the slots and the capacity" {
  steps = [insert(1, :inspect), delete(0, :allow)]
  expect check_switch(device_of(1), steps) fails Unsafe.no_such_slot(0)
  expect check_switch(Device { ..device_of(1), last_slot: 9 }, steps) fails Unsafe.over_capacity(0)
}

test "a step has to be right about what its slot holds" {
  expect check_switch(device_of(2), [insert(0, :inspect)]) fails Unsafe.wrong_row(0)
  expect check_switch(device_of(2), [delete(1, :allow)]) fails Unsafe.wrong_row(0)
  expect check_switch(device_of(2), [delete(0, :inspect)]) fails Unsafe.wrong_row(0)
}

test "a row is only overwritten on a device that can do it" {
  steps = [Step { ..insert(0, :inspect), before: web(:allow) }]
  expect check_switch(device_of(1), steps) fails Unsafe.cannot_replace(0)
  check_switch(Device { ..device_of(1), can_replace: true }, steps)
}

test "a plan has to end with the wanted rules and no others" {
  expect check_switch(device_of(2), []) fails Unsafe.unfinished
  expect check_switch(device_of(2), [insert(1, :inspect)]) fails Unsafe.unfinished
}

test "an input that can't arrive doesn't hold a plan up" {
  device = Device { ..device_of(1), fields: [Values.between(443, 444)] }
  check_switch(device, [delete(0, :allow), insert(0, :inspect)])
}

test "a request that describes no possible table is refused" {
  expect check_switch(device_of(0), []) fails Invalid.over_capacity(1)
  expect check_switch(Device { ..device_of(2), first_slot: 1 }, []) fails Invalid.no_such_slot(0)
  expect check_switch(Device { ..device_of(2), fields: [] }, []) fails Invalid.wrong_field_count(
    "web allow"
  )
}

test "a step can't write a rule with the wrong number of fields, even for a while" {
  fields = List.filled(each(0, 2), Values.exactly(80))
  odd = Step { slot: 1, before: none, after: Rule<Action>("odd", fields, :allow) }
  steps = [odd, odd.inverse(), insert(1, :inspect), delete(0, :allow)]
  expect check_switch(device_of(2), steps) fails Invalid.wrong_field_count("odd")
}

fn check_two_insertions(given: [Size?]) {
  wanted = [web(:allow), web(:inspect)]
  check(
    Table<Action>.packed([]),
    wanted,
    device_of(9),
    [insert(2, :allow), insert(5, :inspect)],
    given,
  )
}

test "a plan has to end with each rule in the slot that it's given, if any" {
  check_two_insertions([2, 5])
  check_two_insertions([none, 5])
  check_two_insertions([none, none])
  expect check_two_insertions([2, 6]) fails Unsafe.missed_slot(6)
  expect check_two_insertions([5, none]) fails Unsafe.missed_slot(5)
}

test "given slots have to be the device's, rise, and be listed for every rule" {
  expect check_two_insertions([2, 9]) fails Invalid.no_such_given_slot(9)
  expect check_two_insertions([5, 2]) fails Invalid.slot_out_of_order(2)
  expect check_two_insertions([2, 2]) fails Invalid.slot_out_of_order(2)
  expect check_two_insertions([2]) fails Invalid.wrong_slot_count(1)
  expect check_two_insertions([2, 5, none]) fails Invalid.wrong_slot_count(3)
}
