// Lines a table up with the wanted rules.
import diff
import ../model/rules { Row, Rule, Table, rules_in }
import ./limits { Stretch }

// A row of the table, one of the wanted rules, or both. `slot` is where it is now, and `position`
// is where it is among the wanted rules.
pub data Entry { rule: Rule<Int>, slot: Int?, position: Int?, is_locked: Bool = false }

// Merges the two lists, keeping the order of each and sharing as many rules as it can. Between
// shared rules, the old and the new take turns, since a changed rule usually keeps its place.
pub fn align(table: Table<Int>, wanted: Table<Int>, stretches: [Stretch]) -> List<Entry> {
  claim rules_now(result) == rules_in(table.rows) and rules_wanted(result) == rules_in(wanted.rows)
  claim result.size <= table.rows.size + wanted.rows.size - (stretches.size - 1)
  claim every entry in result { entry.is_from(table.rows) }

  // Only the shared rules are taken from the diff, so the claims don't depend on what it finds.
  var entries = List<Entry>(), next_row = 0, next_wanted = 0
  for done, (at, position, is_locked) in shared_rules(table, wanted, stretches) {
    invariant rules_now(entries) == rules_in(table.rows[..next_row])
    invariant rules_wanted(entries) == rules_in(wanted.rows[..next_wanted])
    invariant entries.size <= next_row + next_wanted - done

    if table.rows[at].rule != wanted.rows[position].rule { panic("a diff only pairs equal rules") }
    take_turns(edit entries, table.rows[next_row..at], wanted.rows[next_wanted..position])
    entries.push(Entry {
      rule: wanted.rows[position].rule,
      slot: table.rows[at].slot,
      position,
      is_locked,
    })

    (next_row, next_wanted) = (at + 1, position + 1)
  }

  take_turns(edit entries, table.rows[next_row..], wanted.rows[next_wanted..])
  entries
}

// Pairs rows with wanted rules, and says which are locked. A row can't be shifted past a locked
// one, so each stretch is compared by itself.
fn shared_rules(
  table: Table<Int>,
  wanted: Table<Int>,
  stretches: [Stretch],
) -> List<(Int, Int, Bool)> {
  claim result.size >= stretches.size - 1

  (now, then) = (table.rules(), wanted.rules())
  var pairs = List<(Int, Int, Bool)>(), row = 0, position = 0
  for n, stretch in stretches {
    if n > 0 { pairs.push((row - 1, position - 1, true)) }
    for change in diff.items(
      now[row..row + stretch.rows],
      then[position..position + stretch.wanted],
    ) {
      if change is :same(at, other) { pairs.push((row + at, position + other, false)) }
    }

    (row, position) = (row + stretch.rows + 1, position + stretch.wanted + 1)
  }

  pairs
}

// The wanted rules are packed, so the slot of one that's arriving is its position.
fn take_turns(edit entries: List<Entry>, leaving: [Row<Int>], arriving: [Row<Int>]) {
  claim rules_now(entries) == rules_now(old entries) + rules_in(leaving)
  claim rules_wanted(entries) == rules_wanted(old entries) + rules_in(arriving)
  claim entries.size == (old entries).size + leaving.size + arriving.size
  claim every entry in entries { (old entries).has(entry) or entry.is_from(leaving) }

  for at in 0..max(leaving.size, arriving.size) {
    invariant rules_now(entries)
      == rules_now(old entries) + rules_in(leaving[..min(at, leaving.size)])
    invariant rules_wanted(entries)
      == rules_wanted(old entries) + rules_in(arriving[..min(at, arriving.size)])
    invariant entries.size == (old entries).size + min(at, leaving.size) + min(at, arriving.size)

    if leaving.get(at) is some(row) {
      entries.push(Entry { rule: row.rule, slot: row.slot, position: none })
    }

    if arriving.get(at) is some(row) {
      entries.push(Entry { rule: row.rule, slot: none, position: row.slot })
    }
  }
}

pub fn Entry.given_slot(self, given: [Size?]) -> Size? { try given.get(try @position) }

// Whether it's a row that stays in the list, and is given another slot than the one that it has.
pub fn Entry.is_off_its_slot(self, given: [Size?]) -> Bool {
  @slot is some(slot) and @given_slot(given) is some(goal) and goal != slot
}

// If the entry has a slot, one of these rows holds its rule there.
pub spec fn Entry.is_from(self, rows: [Row<Int>]) -> Bool {
  @slot is none or any row in rows { row.slot == @slot and row.rule == @rule }
}

pub spec fn wanted_count(entries: [Entry]) -> Int {
  entries.count(entry => entry.position is not none)
}

pub spec fn rules_now(entries: [Entry]) -> [Rule<Int>] {
  entries.filter(entry => entry.slot is not none).map(entry => entry.rule)
}

pub spec fn rules_wanted(entries: [Entry]) -> [Rule<Int>] {
  entries.filter(entry => entry.position is not none).map(entry => entry.rule)
}
