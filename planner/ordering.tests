import ../model/pattern { Pattern }
import ../model/rules { Rule }
import ../model/values { Values }

fn rule(low: Int, high: Int, outcome: Int) -> Rule<Int> {
  Rule("{low}-{high}", [Values.between(low, high)], outcome)
}

// Whether there's an order with so many spare rows. It checks each edit, as `plan` would.
fn can_order(current: [Rule<Int>], wanted: [Rule<Int>], spare: Int) -> Bool {
  versions = Versions {
    inputs: Pattern.of([Values.between(0, 999)]),
    unmatched: 0,
    current: Table.packed(current),
    wanted: Table.packed(wanted),
  }

  draft = order(versions, versions.current, current.size + spare)
  var again = Draft(draft.entries, draft.capacity)
  for entry in draft.history {
    expect again.try_flip(versions, entry) is none and again.room() >= 0
  }

  draft.is_finished()
}

test "one spare row is enough to change every outcome" {
  expect can_order(
    List.filled_by(40, n => rule(n, n, 1)),
    List.filled_by(40, n => rule(n, n, 2)),
    1,
  )
  expect can_order(
    List.filled_by(40, n => rule(0, n, 2 * n + 1)),
    List.filled_by(40, n => rule(0, n, 2 * n + 2)),
    1,
  )
}

test "a row that three rules take over needs three spare rows" {
  current = [rule(0, 2, 1), rule(5, 5, 1)]
  wanted = [rule(0, 0, 2), rule(1, 1, 2), rule(2, 2, 2), rule(5, 5, 2)]
  expect can_order(current, wanted, 3)
  expect not can_order(current, wanted, 2)
}

// Two rules that each take half of a square. Neither can go until both of the other kind are in.
fn halves(outcome: Int, is_across: Bool) -> List<Rule<Int>> {
  sets = if is_across { [[10, 11], [12, 13]] } else { [[10, 12], [11, 13]] }
  sets.map(set => Rule("{set}", [Values.one_of(set)], outcome))
}

test "a trade that loses room waits for one that needs that room" {
  current = [rule(0, 1, 1)].list() + halves(1, true)
  wanted = [rule(0, 0, 2), rule(1, 1, 2)].list() + halves(2, false)
  expect can_order(current, wanted, 2)
}

test "a full table borrows the room of a rule that changes nothing" {
  others = List.filled_by(40, n => rule(100 + n, 100 + n, 1))
  (shadowed, needed) = (rule(100, 101, 3), rule(500, 501, 3))
  expect can_order(others + [shadowed, rule(0, 0, 1)], others + [shadowed, rule(0, 0, 2)], 0)
  expect not can_order(others + [needed, rule(0, 0, 1)], others + [needed, rule(0, 0, 2)], 0)
}
