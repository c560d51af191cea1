import random
import ../model/pattern { Pattern }
import ../model/rules { Rule }
import ../model/values { Values }
import ../replay { versions_of }
import ../tests/small
import ../tests/worlds { random_world }
import ./limits { Stretch }

fn rule(low: Int, high: Int, outcome: Int) -> Rule<Int> {
  Rule("{low}-{high}", [Values.between(low, high)], outcome)
}

// Whether there's an order with so many spare rows.
fn can_order(current: [Rule<Int>], wanted: [Rule<Int>], spare: Int) -> Bool {
  capacity = current.size + spare
  stretch = Stretch { slots: capacity, rows: current.size, wanted: wanted.size }
  checked_order(current, wanted, Limits { capacity, stretches: [stretch] }).is_finished()
}

// It checks each edit, as `plan` would.
fn checked_order(current: [Rule<Int>], wanted: [Rule<Int>], limits: Limits) -> Draft {
  versions = Versions {
    inputs: Pattern.of([Values.between(0, 999)]),
    unmatched: 0,
    current: Table.packed(current),
    wanted: Table.packed(wanted),
  }

  draft = order_uncounted(versions, versions.current, limits)
  var again = Draft(draft.entries, draft.capacity), work = Work.unlimited()
  for entry in draft.history {
    expect again.try_flip(versions, entry, edit work) is none and again.room() >= 0
    expect not draft.entries[entry].is_locked
    for n, rows in again.table.rows.split_where(row => draft.entries[row.slot].is_locked) {
      expect rows.size <= limits.stretches[n].slots
    }
  }

  draft
}

test "one spare row is enough to change every outcome" {
  expect can_order(
    List.filled_by(40, n => rule(n, n, 1)),
    List.filled_by(40, n => rule(n, n, 2)),
    1,
  )
  expect can_order(
    List.filled_by(40, n => rule(0, n, 2 * n + 1)),
    List.filled_by(40, n => rule(0, n, 2 * n + 2)),
    1,
  )
}

test "a row that three rules take over needs three spare rows" {
  current = [rule(0, 2, 1), rule(5, 5, 1)]
  wanted = [rule(0, 0, 2), rule(1, 1, 2), rule(2, 2, 2), rule(5, 5, 2)]
  expect can_order(current, wanted, 3)
  expect not can_order(current, wanted, 2)
}

// Two rules that each take half of a square. Neither can go until both of the other kind are in.
fn halves(outcome: Int, is_across: Bool) -> List<Rule<Int>> {
  sets = if is_across { [[10, 11], [12, 13]] } else { [[10, 12], [11, 13]] }
  sets.map(set => Rule("{set}", [Values.one_of(set)], outcome))
}

test "a trade that loses room waits for one that needs that room" {
  current = [rule(0, 1, 1)].list() + halves(1, true)
  wanted = [rule(0, 0, 2), rule(1, 1, 2)].list() + halves(2, false)
  expect can_order(current, wanted, 2)
}

test "a full table borrows the room of a rule that changes nothing" {
  others = List.filled_by(40, n => rule(100 + n, 100 + n, 1))
  (shadowed, needed) = (rule(100, 101, 3), rule(500, 501, 3))
  expect can_order(others + [shadowed, rule(0, 0, 1)], others + [shadowed, rule(0, 0, 2)], 0)
  expect not can_order(others + [needed, rule(0, 0, 1)], others + [needed, rule(0, 0, 2)], 0)
}

// Changes the outcomes of ten rules on each side of a locked row that does nothing.
fn order_around_a_lock(slots_above: Int, slots_below: Int) -> Draft {
  [current, wanted] = [1, 2].map(
    outcome => List.filled_by(21, n => rule(n, n, if n == 10 { 0 } else { outcome }))
  ) else panic("there are two versions")
  stretches = [slots_above, slots_below].map(slots => Stretch { slots, rows: 10, wanted: 10 })
  checked_order(current, wanted, Limits { capacity: 99, stretches })
}

test "each stretch trades within its own slots" {
  expect order_around_a_lock(11, each(11, 20)).is_finished()

  blocked = order_around_a_lock(20, 10)
  expect blocked.waiting().map(entry => entry.position) == List.filled_by(10, n => some(11 + n))
}

test "a trade that takes another stretch's last slot waits for one that needs it" {
  // The top row's inputs go to a rule below the lock, where another trade needs the same slot.
  lock = rule(900, 900, 1)
  current = [rule(0, 0, 1), lock, rule(1, 1, 1), rule(2, 2, 1), rule(3, 3, 1)]
  wanted = [rule(9, 9, 2), lock, rule(0, 0, 2), rule(5, 5, 2), rule(1, 3, 2)]
  stretches: List<Stretch> = [
    Stretch { slots: 1, rows: 1, wanted: 1 },
    Stretch { slots: 4, rows: 3, wanted: 3 },
  ]
  expect checked_order(current, wanted, Limits { capacity: 99, stretches }).is_finished()
}

test "a full table that only has to change slots lends a row that it can do without" {
  (outcome, edit_count) = each((0, 2), (1, 0))
  rules = [rule(0, 0, 1), rule(1, 1, outcome)]
  limits = Limits {
    capacity: 2,
    stretches: [Stretch { slots: 2, rows: 2, wanted: 2 }],
    given: [5, 6],
  }

  draft = checked_order(rules, rules, limits)
  expect draft.edits.size == edit_count and draft.is_finished() == (edit_count > 0)
}

// No old rule can go until the catch-all has changed, and that can't until every new rule is in.
test "rows that wait for the same catch-all don't each work out its price" {
  set_time_limit(120s)

  // The longer list has the lower catch-all, so the rows come to the old one or to the new one.
  (old_count, new_count) = each((200, 201), (201, 200))
  current = List.filled_by(old_count, n => rule(n, n, 1)) + [rule(0, 999, 8)]
  wanted = List.filled_by(new_count, n => rule(500 + n, 500 + n, 2)) + [rule(0, 999, 9)]
  capacity = current.size + 100
  stretch = Stretch { slots: capacity, rows: current.size, wanted: wanted.size }
  draft = checked_order(current, wanted, Limits { capacity, stretches: [stretch] })
  expect not draft.is_finished() and draft.tries <= 20 * current.size
}

// The idle rules match nothing that can arrive, and just put the new catch-all higher or lower.
test "rows behind a bottleneck go on once there's room to get past it" {
  set_time_limit(120s)
  idle = List.filled_by(each(60, 100), n => rule(2000 + n, 2000 + n, 9))
  current = List.filled_by(100, n => rule(n, n, 1)) + [rule(0, 999, 8)]
  wanted = List.filled_by(10, n => rule(500 + n, 500 + n, 2)) + idle + [rule(0, 999, 9)]
  expect can_order(current, wanted, 11)
  expect not can_order(current, wanted, 10)
}

test "a remembered input only refuses a flip if it still strays" {
  for seed in 0..300 {
    world = random_world(seed, 6)
    versions = versions_of(world.table(), world.wanted_rules(), world.device())
    limits = Limits.of(Site.of(world.device(), world.wanted.size, []), versions.current)
    var draft = Draft(align(versions.current, versions.wanted, limits.stretches), 99)
    var bottlenecks = Bottlenecks(draft.entries.size)
    var rng = random.new(seed), work = Work.unlimited()
    for _ in 0..100 {
      entry = rng.below(draft.entries.size)
      var flipped = copy draft.table
      flipped.apply(draft.flip_step(entry))
      strays = small.strays(flipped.rules().map(small.sketch_of), world.current(), world.wanted)
      if bottlenecks.retry_flip(edit draft, versions, entry, edit work) is some(input) {
        expect strays.has(input)
      } else {
        expect strays.is_empty()
      }
    }
  }
}
