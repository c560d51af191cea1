// Finds a safe order for the insertions and deletions, with no thought for slots.
//
// With enough room there's always one. Insert the wanted rules from the top down: when a new rule
// wins an input, the wanted rules above it are all there, so that's the input's new outcome. Then
// delete the others from the bottom up: an input that's let go falls only to wanted rules.
part bottlenecks, room, stretches, trades

import ../model/rules { Row, Rule, Step, Table, rules_in, splits_at, written }
import ../model/versions { Versions, outcome_of }
import ../model/work { Work }
import ../replay { wanted_outcome }
import ./alignment { Entry, align, rules_now, rules_wanted, wanted_count }
import ./layout { Edit, edited, rules_after }
import ./limits { Limits }
import ./site { Site }

// An order that's being worked out. The table is the one that the edits lead to, but a row's slot
// in it is its position among the entries.
pub type Draft {
  capacity: Int,
  entries: List<Entry>,

  // The stretches that could run out of slots, from the top down.
  tight: List<TightStretch> = [],

  // Rows that aren't in their given slots, if the table starts out too full to shift them.
  unmoved: List<Entry> = [],
  pub readonly table: Table<Int>,
  pub readonly edits: List<Edit>,

  // The entry that each edit inserted or deleted.
  history: List<Int>,

  // Wanted rules that have been taken out for a while, to use their room.
  borrowed: Set<Int> = Set(),

  // How many edits have been checked for strays, which is nearly all of the work.
  pub readonly tries: Int = 0,
}
  claim every row in @table.rows {
    row.slot < @entries.size and row.rule == @entries[row.slot].rule
  }

// Goes as far as it can from `start` toward the wanted rules. It starts no trade once it has made
// `most_tries` tries, and drops even the one that it's in if the work is used up. So with either
// limit, a row that's left may not be stuck.
pub fn order(
  versions: Versions<Int>,
  start: Table<Int>,
  limits: Limits,
  edit work: Work,
  most_tries: Int? = none,
) -> Draft {
  spec capacity = limits.capacity
  spec rules = rules_in(start.rows)
  spec has_room = limits.have_room_for_both(start.rows.size, versions.wanted.rows.size)
  spec is_easy = has_room and every input: List<Int> { versions.allows(start.rows, input) }

  claim result.is_from(start)

  // With room for both it gets there, and if `start` is safe, then so is each edit on the way.
  claim if has_room { result.is_finished() }
  claim if is_easy {
    is_safe_order(versions, rules, result.edits, capacity)
      and rules_after(rules, result.edits) == rules_in(versions.wanted.rows)
  }

  var draft = Draft(align(start, versions.wanted, limits.stretches), limits.capacity)
  if not limits.have_room_for_both(start.rows.size, versions.wanted.rows.size) {
    draft.tight = tight_stretches(draft.entries, limits)
    if start.rows.size == limits.capacity {
      draft.unmoved = draft.entries.filter(entry => entry.is_off_its_slot(limits.given))
    }
  }

  // Each entry is a row or a wanted rule, so they all fit at once, and no trade is ever made.
  prove if has_room {
    draft.entries.size <= draft.capacity and draft.tight.is_empty() and draft.unmoved.is_empty()
  }

  // The draft starts out sound, since it has no edits and its table is as safe as `start`.
  prove if is_easy { draft.is_sound(versions) } by { slots_play_no_part(versions, start.rows) }

  // Even if there's room without them, these deletions open slots and so save moves.
  for entry in reverse draft.leaving() {
    // Only safe deletions are made, so it stays sound.
    invariant if is_easy { draft.is_sound(versions) }

    _ = draft.try_flip(versions, entry, edit work)
  }

  var trader = Trader { versions, most_tries, bottlenecks: Bottlenecks(draft.entries.size) }
  untraded = draft.history.size
  trader.trade_for_room(edit draft, :hasty, edit work)
  if not draft.has_room_for_the_rest() { draft.take_back_to(untraded) }

  loop {
    invariant if is_easy { draft.is_sound(versions) }

    trader.trade_for_room(edit draft, :careful, edit work)
    if draft.has_room_for_the_rest() and not draft.has_unmoved_rows() { break }
    if work.is_used_up() or not draft.borrow_room(versions, edit work) { return draft }
  }

  draft.finish()
  proof holds_just_the_wanted(draft.entries, draft.table.rows)
  draft
}

// The same, for a caller whose work doesn't count toward any limit.
pub fn order_uncounted(versions: Versions<Int>, start: Table<Int>, limits: Limits) -> Draft {
  var work = Work.unlimited()
  order(versions, start, limits, edit work)
}

fn Draft.new(take entries: List<Entry>, capacity: Int) -> Draft {
  claim identical(result.entries, old entries) and result.capacity == capacity
  claim rules_in(result.table.rows) == rules_now(old entries) and result.edits.is_empty()
  claim result.tight.is_empty() and result.unmoved.is_empty()

  var table = Table<Int>.packed([])
  for at, entry in entries {
    // The table has the rows among the entries so far.
    invariant rules_in(table.rows) == rules_now(entries[..at])
    invariant every row in table.rows { row.slot < at and row.rule == entries[row.slot].rule }

    if entry.slot is not none {
      table.apply(Step { slot: at, before: none, after: entry.rule })
    }
  }

  Draft { capacity, entries, table, edits: [], history: [] }
}

pub fn Draft.is_finished(self) -> Bool {
  @leaving().is_empty() and @arriving().is_empty() and not @has_unmoved_rows()
}

// Rows have to change slots, and the table has been full all along. Any edit would end that, since
// rows can be shifted while there's a row of the capacity to spare.
pub fn Draft.has_unmoved_rows(self) -> Bool { not @unmoved.is_empty() and @history.is_empty() }

// The rows that couldn't be deleted, each with an input that would have strayed.
pub fn Draft.stuck(self, versions: Versions<Int>) -> List<(Entry, List<Int>)> {
  claim result.size == @leaving().size
  claim every (entry, input) in result { @is_stuck(versions, entry.slot, entry.rule.name, input) }

  var stuck = List<(Entry, List<Int>)>()
  for entry in @leaving() {
    stray = versions.find_stray_uncounted(@table, @flip_step(entry))
      else panic("a row that could go was left")
    stuck.push((@entries[entry], stray))
  }

  stuck
}

// The wanted rules that there was no room for. Borrowed ones only count if there are no others.
pub fn Draft.waiting(self) -> List<Entry> {
  arriving = @arriving()
  unplaced = if @has_capacity_for(@leaving()) { @in_crowded_stretches(arriving) } else { [] }
  absent = (if unplaced.is_empty() { arriving } else { unplaced }).map(entry => @entries[entry])
  new = absent.filter(entry => entry.slot is none)
  if new.is_empty() { absent } else { new }
}

fn Draft.is_present(self, entry: Int) -> Bool {
  claim result == has_row(@table.rows, entry)

  @table.get(entry) is not none
}

fn Draft.is_wanted(self, entry: Int) -> Bool { @entries[entry].position is not none }

// It's a wanted rule that's still to come, or an old row that's still to go.
fn Draft.is_unfinished(self, entry: Int) -> Bool { @is_present(entry) != @is_wanted(entry) }

fn Draft.leaving(self) -> List<Int> {
  claim is_rising(result)
  claim every entry in result {
    0 <= entry < @entries.size and not @is_wanted(entry) and has_row(@table.rows, entry)
  }

  claim every row in @table.rows { @is_wanted(row.slot) or result.has(row.slot) }

  @table.rows.map(row => Int(row.slot)).filter(entry => not @is_wanted(entry))
}

fn Draft.arriving(self) -> List<Int> {
  claim is_rising(result)
  claim every entry in result {
    0 <= entry < @entries.size and @is_wanted(entry) and not has_row(@table.rows, entry)
  }

  claim every entry in 0..@entries.size {
    not @is_wanted(entry) or has_row(@table.rows, entry) or result.has(entry)
  }

  List
    .filled_by(@entries.size, entry => entry)
    .filter(entry => @is_wanted(entry) and not @is_present(entry))
}

fn Draft.has_room_for_the_rest(self) -> Bool {
  claim if @entries.size <= @capacity and @tight.is_empty() { result }

  leaving = @leaving()
  proof room_for_both(@entries, leaving)
  @has_capacity_for(leaving) and not @tight.any(stretch => stretch.is_crowded(leaving))
}

// Whether the capacity holds these rows and all the wanted rules.
fn Draft.has_capacity_for(self, leaving: [Int]) -> Bool {
  @entries.count(entry => entry.position is not none) + leaving.size <= @capacity
}

// Deletes wanted rules that the table can do without for now, and says whether there were any. Each
// call takes as many as all the earlier ones, so there are few calls. No rule is borrowed twice.
fn Draft.borrow_room(edit self, versions: Versions<Int>, edit work: Work) -> Bool {
  before = @borrowed.size
  var lenders = List.filled_by(@entries.size, entry => entry)
  if @has_capacity_for(@leaving()) and not @has_unmoved_rows() {
    lenders = @in_crowded_stretches(lenders)
  }

  for entry in lenders {
    if @borrowed.size > 2 * before { break }
    if @entries[entry].is_locked { continue }
    if not @is_wanted(entry) or not @is_present(entry) or @borrowed.has(entry) { continue }
    if @try_flip(versions, entry, edit work) is none { @borrowed.add(entry) }
  }

  @borrowed.size > before
}

fn Draft.finish(edit self) {
  claim if not (old self).has_unmoved_rows() { @is_finished() }
  claim every entry in 0..@entries.size { has_row(@table.rows, entry) == @is_wanted(entry) }
  claim every versions: Versions<Int> {
    if (old self).is_sound(versions) { @is_sound(versions) }
  }

  arriving = @arriving()
  for done, entry in arriving {
    invariant every other in 0..@entries.size {
      if @is_wanted(other) {
        has_row(@table.rows, other) == not arriving[done..].has(other)
      }
    }

    invariant every versions: Versions<Int> {
      if (old self).is_sound(versions) { @is_sound(versions) }
    }

    proof next_can_flip(self, entry)
    @flip(entry)
  }

  leaving = @leaving()
  for left, entry in reverse leaving {
    invariant every other in 0..@entries.size {
      has_row(@table.rows, other) == (@is_wanted(other) or leaving[..left].has(other))
    }

    invariant every versions: Versions<Int> {
      if (old self).is_sound(versions) { @is_sound(versions) }
    }

    proof next_can_flip(self, entry)
    @flip(entry)
  }
}

// The step that inserts an entry if it's absent, and deletes it if it's present.
fn Draft.flip_step(self, entry: Int) -> Step<Int> {
  insert = Step { slot: entry, before: none, after: @entries[entry].rule }
  if @is_present(entry) { insert.inverse() } else { insert }
}

fn Draft.flip(edit self, entry: Int) {
  claim every versions: Versions<Int> {
    if (old self).is_sound(versions) and (old self).can_flip(versions, entry) {
      @is_sound(versions)
    }
  }

  claim every other: Int {
    has_row(@table.rows, other) == (has_row(old @table.rows, other) != (other == entry))
  }

  step = @flip_step(entry)
  at = @table.count_above(entry)
  change: Edit = if step.after is some(rule) { :insert(at, rule) } else { :delete(at) }
  proof splits_at(@table.rows, entry, at, at + Int(step.after is none))
  prove rules_in(written(@table.rows, step)) == edited(rules_in(@table.rows), change)
  @edits.push(change)
  @history.push(entry)
  @table.apply(step)
  proof pigeonhole_in_range(@table.rows, row => row.slot, 0, @entries.size)
  prove every versions: Versions<Int> {
    if (old self).is_sound(versions) and (old self).can_flip(versions, entry) {
      @is_sound(versions)
    }
  } by {
    slots_play_no_part(versions, old @table.rows)
    slots_play_no_part(versions, @table.rows)
    prove is_safe_list(versions, rules_in(old @table.rows), @capacity)
    prove is_safe_list(versions, rules_in(@table.rows), @capacity)
    one_more_edit(versions, rules_now(@entries), old @edits, @edits[@edits.size - 1], @capacity)
  }
}

// Flips an entry if that's safe, and otherwise returns an input that would stray.
fn Draft.try_flip(edit self, versions: Versions<Int>, entry: Int, edit work: Work) -> List<Int>? {
  claim if (old self).is_sound(versions) { @is_sound(versions) }

  @tries += 1
  stray = versions.find_stray(@table, @flip_step(entry), edit work)
  if stray is none { @flip(entry) }
  stray
}

// The claims are written in these terms.

pub spec fn Draft.is_from(self, start: Table<Int>) -> Bool {
  every entry in @entries { entry.is_from(start.rows) }
}

// A row that has to go came from this slot, and deleting it now would make this input a stray.
pub spec fn Draft.is_stuck(
  self,
  versions: Versions<Int>,
  slot: Int?,
  name: Str,
  input: [Int],
) -> Bool {
  any row in @table.rows {
    entry = @entries[row.slot]
    entry.slot == slot
      and entry.position is none
      and row.rule.name == name
      and not versions.allows(
        written(@table.rows, Step { slot: row.slot, before: row.rule, after: none }),
        input,
      )
  }
}

// Each list that the edits pass through is safe.
pub spec fn is_safe_order(
  versions: Versions<Int>,
  rules: [Rule<Int>],
  edits: [Edit],
  capacity: Int,
) -> Bool {
  every done in 0..=edits.size {
    is_safe_list(versions, rules_after(rules, edits[..done]), capacity)
  }
}

// The rules are within the capacity, and give each input its old or its new outcome.
pub spec fn is_safe_list(versions: Versions<Int>, rules: [Rule<Int>], capacity: Int) -> Bool {
  opaque

  rules.size <= capacity and every input: List<Int> {
    versions.accepts(wanted_outcome(rules, versions.unmatched, input), input)
  }
}
