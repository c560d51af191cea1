type Slot = Int where 0 <= it < 5

fn rule_for(low: Int, high: Int, outcome: Int) -> Rule<Int> {
  Rule("{low}-{high}", [Values.between(low, high)], outcome)
}

test "the lowest slot that matches wins, whatever order the rows came in" {
  table =
    Table.of([Row { slot: 20, rule: rule_for(0, 9, 1) }, Row { slot: 10, rule: rule_for(3, 4, 2) }])
  expect table.winner([3])?.slot == 10
  expect table.winner([5])?.slot == 20
  expect table.winner([10]) is none
}

test "a rule matches its fields in the order that they were given" {
  rule = Rule("web", [Values.exactly(6), Values.one_of([80, 443])], 1)
  expect rule.pattern.matches([6, 443])
  expect not rule.pattern.matches([443, 6]) and not rule.pattern.matches([6, 81])
  expect not rule.pattern.matches([6]) and not rule.pattern.matches([6, 443, 0])
}

test "two rows can't share a slot" {
  rows = [7, 3, 7].map(slot => Row { slot, rule: rule_for(0, 9, 1) })
  expect Table.of(rows) fails SlotUsedTwice { slot: 7 }
}

test "a table behaves like an array of slots" (writes: List<(Slot, Int?)>) {
  var table = Table<Int>.packed([]), slots = List<Rule<Int>?>.filled(5, none)
  for (slot, outcome) in writes {
    step = Step { slot, before: slots[slot], after: outcome.map(value => rule_for(0, 9, value)) }
    earlier = copy table
    table.apply(step)
    slots[slot] = step.after
    for at, rule in slots { expect table.get(at) == rule }
    expect table.rules() == slots.filter_map(rule => rule)

    var undone = copy table
    undone.apply(step.inverse())
    expect undone == earlier
  }
}

test "a step says what it does" {
  insert = Step { slot: 4, before: none, after: rule_for(0, 9, 1) }
  expect "{insert}" == "insert 0-9 at 4"
  expect "{insert.inverse()}" == "delete 0-9 at 4"
  expect "{Step { ..insert, before: rule_for(1, 2, 1) }}" == "replace 1-2 with 0-9 at 4"
}
