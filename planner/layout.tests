import ../model/rules { Row }

fn named(n: Int) -> Rule<Int> { Rule("{n}", [], n) }

fn device_of(capacity: Size) -> Device<Int> { Device { capacity, fields: [], unmatched: -1 } }

type Slot = Int where 0 <= it < 8

test "the table passes through the edited lists, and no others" (
  taken: List<Slot>,
  wishes: List<(Bool, Slot)>,
) {
  start = Table.of(Set.of(taken).keys().map(slot => Row { slot, rule: named(slot) }))
  var list = start.rules(), lists: List<List<Rule<Int>>> = [list], edits = List<Edit>()
  for n, (is_insert, pick) in wishes {
    if is_insert and list.size < 8 {
      at = pick % (list.size + 1)
      list.insert(at, named(100 + n))
      edits.push(:insert(at, named(100 + n)))
    } else if not list.is_empty() {
      edits.push(:delete(pick % list.size))
      _ = list.remove(pick % list.size)
    }

    lists.push(list)
  }

  var journal = Journal { table: start, can_replace: false }
  journal.carry_out(edits, device_of(8))

  var table = copy start, seen: List<List<Rule<Int>>> = [start.rules()]
  for step in journal.steps {
    expect 0 <= step.slot < 8 and (step.before is none) != (step.after is none)
    table.apply(step)
    var rules = table.rules()
    rules.dedup()
    seen.push(rules)
  }

  seen.dedup()
  lists.dedup()
  expect seen == lists
}

test "many insertions at the top shift each row only once" {
  var journal = Journal { table: Table.packed(List.filled_by(50, named)), can_replace: false }
  journal.carry_out(List.filled_by(10, at => Edit.insert(at, named(100 + at))), device_of(60))
  expect journal.steps.size == 2 * 50 + 10
}

test "the shorter way to an empty slot is taken, and overwriting saves a write" {
  can_replace = each(false, true)
  table = Table.of(List.filled_by(8, n => Row { slot: n + 1, rule: named(n) }))
  var journal = Journal { table, can_replace }
  journal.carry_out([Edit.insert(1, named(100))], device_of(10))
  expect "{journal.steps}"
    == if can_replace {
      "[insert 0 at 0, replace 0 with 100 at 1]"
    } else {
      "[insert 0 at 0, delete 0 at 1, insert 100 at 1]"
    }
}
