import ../model/rules { Row }
import ../model/values { Values }

fn named(n: Int) -> Rule<Int> { Rule("{n}", [], n) }

fn site_of(capacity: Size) -> Site {
  Site {
    capacity,
    can_replace: false,
    first: 0,
    end: capacity,
    locked: Values.one_of([]),
    given: [],
  }
}

type Slot = Int where 0 <= it < 8

test "the table passes through the edited lists, and no others" (
  taken: List<Slot>,
  wishes: List<(Bool, Slot)>,
) {
  start = Table.of(Set.of(taken).keys().map(slot => Row { slot, rule: named(slot) }))
  var list = start.rules(), lists: List<List<Rule<Int>>> = [list], edits = List<Edit>()
  for n, (is_insert, pick) in wishes {
    if is_insert and list.size < 8 {
      at = pick % (list.size + 1)
      list.insert(at, named(100 + n))
      edits.push(:insert(at, named(100 + n)))
    } else if not list.is_empty() {
      edits.push(:delete(pick % list.size))
      _ = list.remove(pick % list.size)
    }

    lists.push(list)
  }

  var journal = Journal { table: start, can_replace: false }
  journal.carry_out(edits, site_of(8))

  var table = copy start, seen: List<List<Rule<Int>>> = [start.rules()]
  for step in journal.steps {
    expect 0 <= step.slot < 8 and (step.before is none) != (step.after is none)
    table.apply(step)
    var rules = table.rules()
    rules.dedup()
    seen.push(rules)
  }

  seen.dedup()
  lists.dedup()
  expect seen == lists
}

test "many insertions at the top shift each row only once" {
  var journal = Journal { table: Table.packed(List.filled_by(50, named)), can_replace: false }
  journal.carry_out(List.filled_by(10, at => Edit.insert(at, named(100 + at))), site_of(60))
  expect journal.steps.size == 2 * 50 + 10
}

test "the shorter way to an empty slot is taken, and overwriting saves a write" {
  can_replace = each(false, true)
  table = Table.of(List.filled_by(8, n => Row { slot: n + 1, rule: named(n) }))
  var journal = Journal { table, can_replace }
  journal.carry_out([Edit.insert(1, named(100))], site_of(10))
  expect "{journal.steps}"
    == if can_replace {
      "[insert 0 at 0, replace 0 with 100 at 1]"
    } else {
      "[insert 0 at 0, delete 0 at 1, insert 100 at 1]"
    }
}

fn table_in(slots: [Size]) -> Table<Int> {
  Table.of(slots.map(slot => Row { slot, rule: named(slot) }))
}

test "rows shift past an empty locked slot, and never past a locked row" {
  site = Site { ..site_of(9), locked: Values.one_of([1, 4]), given: [none, none, none, 4, none] }
  var journal = Journal { table: table_in([2, 3, 4]), can_replace: false }
  journal.finish([Edit.insert(3, named(100)), Edit.insert(2, named(101))], site)
  expect "{journal.steps}"
    == "[insert 2 at 0, delete 2 at 2, insert 3 at 2, delete 3 at 3, insert 100 at 6, insert 101 at 3]"
}

test "a table that ends full takes its given slots before its last insertion" {
  site = Site { ..site_of(2), end: 10, given: [7, 8] }
  var journal = Journal { table: table_in([0]), can_replace: true }
  journal.finish([Edit.insert(0, named(100)), Edit.replace(1, named(101))], site)
  expect "{journal.steps}"
    == "[insert 0 at 8, delete 0 at 0, insert 100 at 7, replace 0 with 101 at 8]"
}
