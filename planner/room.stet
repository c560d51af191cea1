// Why there's always an order when the old rows and the new rules fit together. None of this runs.
part of ordering

spec fn has_row(rows: [Row<Int>], slot: Int) -> Bool {
  any row in rows { row.slot == slot }
}

spec fn is_rising(numbers: [Int]) -> Bool {
  every i in 0..numbers.size {
    every j in 0..i { numbers[j] < numbers[i] }
  }
}

// The wanted entries and the leaving ones are all different, so there are no more than entries.
proof fn room_for_both(entries: [Entry], leaving: [Int]) {
  require is_rising(leaving)
  require every entry in leaving {
    0 <= entry < entries.size and entries[entry].position is none
  }

  claim wanted_count(entries) + leaving.size <= entries.size
  decreases leaving.size

  if leaving.last() is some(last) { room_for_both(entries[..last], leaving[..leaving.size - 1]) }
}

// There's room for every entry, and the edits so far are safe and lead to the draft's table.
spec fn Draft.is_sound(self, versions: Versions<Int>) -> Bool {
  @entries.size <= @capacity
    and rules_wanted(@entries) == rules_in(versions.wanted.rows)
    and rules_after(rules_now(@entries), @edits) == rules_in(@table.rows)
    and is_safe_order(versions, rules_now(@entries), @edits, @capacity)
}

// Flipping the entry makes no new strays.
spec fn Draft.can_flip(self, versions: Versions<Int>, entry: Int) -> Bool {
  0 <= entry < @entries.size and every input: List<Int> {
    if versions.allows(@table.rows, input) {
      versions.allows(written(@table.rows, @flip_step(entry)), input)
    }
  }
}

// The entry is the topmost wanted rule that's missing, or none is missing and it's the lowest row
// that has to go.
spec fn Draft.is_next(self, entry: Int) -> Bool {
  0 <= entry < @entries.size
    and if @is_wanted(entry) {
      not has_row(@table.rows, entry)
        and every other in 0..entry { not @is_wanted(other) or has_row(@table.rows, other) }
    } else {
      has_row(@table.rows, entry) and every other in 0..@entries.size {
        if @is_wanted(other) {
          has_row(@table.rows, other)
        } else {
          other <= entry or not has_row(@table.rows, other)
        }
      }
    }
}

// Flipping the next entry leaves an input's outcome alone, or gives it its new one.
proof fn next_is_safe(draft: Draft, entry: Int, unmatched: Int, input: [Int]) {
  require draft.is_next(entry)

  spec rows = draft.table.rows
  spec after = written(rows, draft.flip_step(entry))

  claim outcome_of(after, unmatched, input) == outcome_of(rows, unmatched, input)
    or outcome_of(after, unmatched, input)
      == wanted_outcome(rules_wanted(draft.entries), unmatched, input)

  start = draft.table.count_above(entry)
  end = draft.table.count_above(entry + 1)
  splits_at(rows, entry, start, end)
  prove every row in after {
    row.slot < draft.entries.size and row.rule == draft.entries[row.slot].rule
  }

  prove every i in 0..after.size {
    every j in 0..i { after[j].slot < after[i].slot }
  }

  prove every other: Int {
    has_row(after, other) == (has_row(rows, other) != (other == entry))
  }

  if after.first_where(row => row.rule.pattern.holds(input)) is some(winner) {
    prove outcome_of(after, unmatched, input) == winner.rule.outcome
    prove every row in after { row.slot >= winner.slot or not row.rule.pattern.holds(input) }
    if winner.slot == entry
        or (not draft.is_wanted(entry)
          and winner.slot > entry
          and draft.entries[entry].rule.pattern.holds(input)) {
      prove every at in 0..winner.slot { draft.entries[at].position is none or has_row(after, at) }
      first_wanted_wins(draft.entries, winner.slot, unmatched, input)
    } else {
      prove has_row(rows, winner.slot)
      prove every row in rows { row.slot == entry or has_row(after, row.slot) }
      lowest_slot_wins(rows, winner, unmatched, input)
    }
  } else if draft.is_wanted(entry) {
    prove every row in rows { has_row(after, row.slot) }
    prove every row in rows { not row.rule.pattern.holds(input) }
  } else {
    prove every at, other in draft.entries { other.position is none or has_row(after, at) }
    first_wanted_wins(draft.entries, draft.entries.size, unmatched, input)
  }
}

// If no wanted entry matches, `first` is the number of entries.
proof fn first_wanted_wins(entries: [Entry], first: Int, unmatched: Int, input: [Int]) {
  require 0 <= first <= entries.size
  require every at in 0..first {
    entries[at].position is none or not entries[at].rule.pattern.holds(input)
  }

  require if entries.get(first) is some(entry) {
    entry.position is not none and entry.rule.pattern.holds(input)
  }

  claim wanted_outcome(rules_wanted(entries), unmatched, input)
    == (entries.get(first)?.rule.outcome else unmatched)

  prove rules_wanted(entries) == rules_wanted(entries[..first]) + rules_wanted(entries[first..])
}

proof fn lowest_slot_wins(rows: [Row<Int>], winner: Row<Int>, unmatched: Int, input: [Int]) {
  require every i in 0..rows.size {
    every j in 0..i { rows[j].slot < rows[i].slot }
  }

  require winner.rule.pattern.holds(input),
    any row in rows { row.slot == winner.slot and row.rule == winner.rule }
  require every row in rows { row.slot >= winner.slot or not row.rule.pattern.holds(input) }
  claim outcome_of(rows, unmatched, input) == winner.rule.outcome
}

proof fn next_can_flip(draft: Draft, entry: Int) {
  require draft.is_next(entry)
  claim every versions: Versions<Int> {
    if draft.is_sound(versions) { draft.can_flip(versions, entry) }
  }

  prove every versions: Versions<Int> {
    if draft.is_sound(versions) { draft.can_flip(versions, entry) }
  } by {
    prove every input: List<Int> {
      if versions.allows(draft.table.rows, input) {
        versions.allows(written(draft.table.rows, draft.flip_step(entry)), input)
      }
    } by {
      next_is_safe(draft, entry, versions.unmatched, input)
    }
  }
}

proof fn slots_play_no_part(versions: Versions<Int>, rows: [Row<Int>]) {
  claim every input: List<Int> {
    outcome_of(rows, versions.unmatched, input)
      == wanted_outcome(rules_in(rows), versions.unmatched, input)
  }
}

proof fn one_more_edit(
  versions: Versions<Int>,
  rules: [Rule<Int>],
  edits: [Edit],
  change: Edit,
  capacity: Int,
) {
  require is_safe_order(versions, rules, edits, capacity)
  require is_safe_list(versions, edited(rules_after(rules, edits), change), capacity)
  claim is_safe_order(versions, rules, edits + [change], capacity)
}

proof fn holds_just_the_wanted(entries: [Entry], rows: [Row<Int>]) {
  require every i in 0..rows.size {
    every j in 0..i { rows[j].slot < rows[i].slot }
  }

  require every row in rows {
    row.slot < entries.size and row.rule == entries[row.slot].rule
  }

  require every at, entry in entries { has_row(rows, at) == (entry.position is not none) }
  claim rules_in(rows) == rules_wanted(entries)
  decreases entries.size

  if entries.last() is some(last) {
    holds_just_the_wanted(
      entries[..entries.size - 1],
      if last.position is none { rows } else { rows[..rows.size - 1] },
    )
  }
}
