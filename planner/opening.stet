// The writes that open a plan with an urgent rule. They leave the rest of the change for later.
import ../model/effect { Effect }
import ../model/rules { Row, Step, Table }
import ../model/versions { Versions }
import ../model/work { Work }
import ./site { Site }
import ./writer { Writer, compete }

// Takes a writer through just the slots that an urgent rule has to wait for.
type Opener {
  writer: Writer,

  // Slots that it has set out to fill. Their rules are needed, so they don't make room for others.
  hurried: Set<Int> = Set(),
}

// Gives one slot its rule, and only makes the other writes that this has to wait for. It returns
// none if there's no room for them, or the work runs out.
pub fn put_in(versions: Versions<Int>, site: Site, slot: Int, edit work: Work) -> List<Step<Int>>? {
  var opener = Opener { writer: Writer(versions, versions.current, site) }
  if opener.fill(slot, edit work) { opener.writer.journal.steps } else { none }
}

// What to do about a row that takes the urgent rule's inputs, and that other inputs still need. A
// bypass is quick, but may tie up a spare row. To retire the row takes the rules for those inputs.
pub type Remedy = bypass | retire

// Gives the urgent rule's inputs their new outcome, and only makes the writes that this takes. It
// returns none if there's no room for them, or the work runs out.
pub fn put_in_effect(
  versions: Versions<Int>,
  start: Table<Int>,
  site: Site,
  urgent: Row<Int>,
  effect: Effect,
  remedy: Remedy,
  edit work: Work,
) -> List<Step<Int>>? {
  var opener = Opener { writer: Writer(versions, start, site) }
  while effect.laggard(opener.writer.journal.table, edit work) is some(input) {
    if opener.writer.is_worn_out(work) { return none }
    var missing: Int? = urgent.slot
    if opener.writer.journal.table.winner(input)?.slot is some(slot)
        and not opener.writer.is_right(slot) {
      missing = opener.get_past(slot, urgent, remedy, edit work)
    }

    if missing is some(slot) and not opener.fill(slot, edit work) { return none }
  }

  opener.writer.journal.steps
}

// Bypasses or deletes the row in this slot, or deletes one below it that has to go first. Failing
// that, it returns the slot of a rule that they're waiting for.
fn Opener.get_past(
  edit self,
  start: Int,
  urgent: Row<Int>,
  remedy: Remedy,
  edit work: Work,
) -> Int? {
  var slot = start
  loop {
    _ = @writer.advance(slot, :goal, edit work)
    stray = copy try (try @writer.held_up.get(slot)).last()
    if slot == start and remedy is :bypass and @bypass(slot, urgent, edit work) { return none }
    if @writer.goal.winner(stray) is some(row) and not @writer.is_right(row.slot) {
      return row.slot
    }

    slot = @writer.journal.table.rows.first_where(
      row => row.slot > slot and row.rule.pattern.matches(stray)
    )?.slot else panic("an input whose rule is in only strays to a row that has to go")
  }
}

// Puts a copy of the urgent rule above the row in this slot, or else moves that row below the
// rule's own slot. In a full table it only makes room for that. It says whether it wrote anything.
fn Opener.bypass(edit self, slot: Int, urgent: Row<Int>, edit work: Work) -> Bool {
  if slot >= urgent.slot { return false }
  if @writer.is_full() { return @drop_a_row(urgent.slot, edit work) }
  if @next_empty(slot, -1) is some(above)
      and @writer.try_writes([@writer.step_to(above, urgent.rule)], edit work) is none {
    return true
  }

  @next_empty(urgent.slot, 1) is some(below) and @try_move(slot, below, edit work)
}

// Moves a row to an empty slot, if the table has room and both writes are safe.
fn Opener.try_move(edit self, from: Int, to: Int, edit work: Work) -> Bool {
  not @writer.is_full() and @writer.try_writes(@writer.moves_along([from, to]), edit work) is none
}

fn Opener.next_empty(self, start: Int, direction: Int) -> Int? {
  var slot = @writer.neighbor(start, direction)
  while @writer.held_in(slot) is not none { slot = @writer.neighbor(slot, direction) }
  if @writer.site.first <= slot < @writer.site.end { slot } else { none }
}

// Says whether the slot got its rule.
fn Opener.fill(edit self, target: Int, edit work: Work) -> Bool {
  // Each of these slots waits for the one after it.
  var pending: List<Int> = [target]
  while pending.last() is some(slot) {
    if @writer.is_worn_out(work) { return false }
    @hurried.add(slot)
    _ = @writer.advance(slot, :goal, edit work)
    if @writer.is_right(slot) {
      _ = pending.pop()
    } else if not @writer.held_up.has(slot) {
      continue
    } else if @missing_exception(slot) is some(above) {
      pending.push(above)
    } else if @empty_home_of(slot) is some(home) and @try_move(slot, home, edit work) {
      continue
    } else if not @park(slot, pending, edit work) and not @drop_a_row(target, edit work) {
      return false
    }
  }

  true
}

// An empty slot in which this slot's row is wanted. Moving it there saves parking it.
fn Opener.empty_home_of(self, slot: Int) -> Size? {
  rule = try @writer.held_in(slot)
  @writer.goal.rows.first_where(row => row.rule == rule and @writer.held_in(row.slot) is none)?.slot
}

// Moves a row out of the way, and says whether there was room. A row that's parked in a pending
// slot may have to move again, so those are a last resort.
fn Opener.park(edit self, slot: Int, pending: [Int], edit work: Work) -> Bool {
  if @writer.is_full() { return false }
  chain = (@writer.shortest_chain(slot, kept_empty: pending) else @writer.shortest_chain(slot))
    else return false
  for step in @writer.moves_along(chain) { @writer.write(step, edit work) }
  true
}

// Deletes a row that the table can do without, to make room for the target's rule, and says whether
// there was one. The best is one that has to go anyway, and would take that rule's inputs.
fn Opener.drop_a_row(edit self, target: Int, edit work: Work) -> Bool {
  rule = @writer.goal.get(target) else panic("only a slot that's to hold a rule is filled")
  slots = @writer.journal.table.rows
    .map(row => Int(row.slot))
    .filter(slot => not @writer.held_up.has(slot) and not @writer.site.locked.has(slot))
    .filter(slot => not (@writer.is_right(slot) and @hurried.has(slot)))
    .sorted_by(
      slot => (
        @writer.is_right(slot),
        not (slot < target and compete(@writer.rule_in(slot), rule)),
        @writer.goal.get(slot) is not none,
      )
    )
  for slot in slots {
    if @writer.advance(slot, :empty, edit work) { return true }
  }

  false
}

// The slot of a rule that has to go in above this held-up one, to take some of its inputs first.
fn Opener.missing_exception(self, slot: Int) -> Int? {
  rule = try @writer.goal.get(slot)
  for input in @writer.held_up[slot] {
    if rule.pattern.matches(input)
        and @writer.goal.winner(input) is some(row)
        and row.rule.outcome != rule.outcome {
      return row.slot
    }
  }

  none
}
