// The writes that open a plan with an urgent rule. They leave the rest of the change for later.
part of direct

// Gives one slot its rule, and only makes the other writes that this has to wait for. It returns
// none if there's no room for them, or the work runs out.
pub fn put_in(versions: Versions<Int>, site: Site, slot: Int, edit work: Work) -> List<Step<Int>>? {
  var writer = Writer(versions, versions.current, site)
  if writer.fill(slot, edit work) { writer.journal.steps } else { none }
}

// What to do about a row that takes the urgent rule's inputs, and that other inputs still need. A
// bypass is quick, but may tie up a spare row. To retire the row takes the rules for those inputs.
pub type Remedy = bypass | retire

// Gives the urgent rule's inputs their new outcome, and only makes the writes that this takes. It
// returns none if there's no room for them, or the work runs out.
pub fn put_in_effect(
  versions: Versions<Int>,
  start: Table<Int>,
  site: Site,
  urgent: Row<Int>,
  effect: Effect,
  remedy: Remedy,
  edit work: Work,
) -> List<Step<Int>>? {
  var writer = Writer(versions, start, site)
  if writer.catch_up(urgent, effect, remedy, edit work) { writer.journal.steps } else { none }
}

// Says whether the rule's inputs all got their new outcome.
fn Writer.catch_up(
  edit self,
  urgent: Row<Int>,
  effect: Effect,
  remedy: Remedy,
  edit work: Work,
) -> Bool {
  while effect.laggard(@journal.table, edit work) is some(input) {
    if @is_worn_out(work) { return false }
    var missing: Int? = urgent.slot
    if @journal.table.winner(input)?.slot is some(slot) and not @is_right(slot) {
      missing = @get_past(slot, urgent, remedy, edit work)
    }

    if missing is some(slot) and not @fill(slot, edit work) { return false }
  }

  true
}

// Bypasses or deletes the row in this slot, or deletes one below it that has to go first. Failing
// that, it returns the slot of a rule that they're waiting for.
fn Writer.get_past(
  edit self,
  start: Int,
  urgent: Row<Int>,
  remedy: Remedy,
  edit work: Work,
) -> Int? {
  var slot = start
  loop {
    @advance(slot, edit work)
    stray = copy try (try @held_up.get(slot)).last()
    if slot == start and remedy is :bypass and @bypass(slot, urgent, edit work) { return none }
    if @goal.winner(stray) is some(row) and not @is_right(row.slot) { return row.slot }
    slot = @journal.table.rows.first_where(
      row => row.slot > slot and row.rule.pattern.matches(stray)
    )?.slot else panic("an input whose rule is in only strays to a row that has to go")
  }
}

// Puts a copy of the urgent rule above the row in this slot, or else moves that row below the
// rule's own slot. In a full table it only makes room for that. It says whether it wrote anything.
fn Writer.bypass(edit self, slot: Int, urgent: Row<Int>, edit work: Work) -> Bool {
  if slot >= urgent.slot { return false }
  if @is_full() { return @drop_a_row(urgent.slot, edit work) }
  if @next_empty(slot, -1) is some(above) and @try_write(above, urgent.rule, edit work) is none {
    return true
  }

  @next_empty(urgent.slot, 1) is some(below) and @try_move(slot, below, edit work)
}

// Moves a row to an empty slot, if the table has room and both writes are safe.
fn Writer.try_move(edit self, from: Int, to: Int, edit work: Work) -> Bool {
  if @is_full() { return false }
  rule = copy @rule_in(from)
  move = [
    Step { slot: to, before: none, after: rule },
    Step { slot: from, before: rule, after: none },
  ]
  var table = copy @journal.table
  for step in move {
    if @versions.find_stray(table, step, edit work) is not none { return false }
    table.apply(step)
  }

  for step in move { @write(step, edit work) }
  true
}

fn Writer.next_empty(self, start: Int, direction: Int) -> Int? {
  var slot = @neighbor(start, direction)
  while @journal.table.get(slot) is not none { slot = @neighbor(slot, direction) }
  if @site.first <= slot < @site.end { slot } else { none }
}

// Says whether the slot got its rule.
fn Writer.fill(edit self, target: Int, edit work: Work) -> Bool {
  @pending = [target]
  while @pending.last() is some(slot) {
    if @is_worn_out(work) { return false }
    @hurried.add(slot)
    @advance(slot, edit work)
    if @is_right(slot) {
      _ = @pending.pop()
    } else if not @held_up.has(slot) {
      continue
    } else if @missing_exception(slot) is some(above) {
      @pending.push(above)
    } else if @empty_home_of(slot) is some(home) and @try_move(slot, home, edit work) {
      continue
    } else if @is_full() or @shortest_chain(slot) is none {
      if not @drop_a_row(target, edit work) { return false }
    } else {
      @clear(slot, edit work)
      @lent = Set()  // A pending slot that stayed lent would never get its rule.
    }
  }

  true
}

// An empty slot in which this slot's row is wanted. Moving it there saves parking it.
fn Writer.empty_home_of(self, slot: Int) -> Size? {
  rule = try @journal.table.get(slot)
  @goal.rows.first_where(row => row.rule == rule and @journal.table.get(row.slot) is none)?.slot
}

// Deletes a row that the table can do without, to make room for the target's rule, and says whether
// there was one. The best is one that has to go anyway, and would take that rule's inputs.
fn Writer.drop_a_row(edit self, target: Int, edit work: Work) -> Bool {
  rule = @goal.get(target) else panic("only a slot that's to hold a rule is filled")
  slots = @journal.table.rows
    .map(row => Int(row.slot))
    .filter(slot => not @held_up.has(slot) and not @site.locked.has(slot))
    .filter(slot => not (@is_right(slot) and @hurried.has(slot)))
    .sorted_by(
      slot => (
        @is_right(slot),
        not (slot < target and compete(@rule_in(slot), rule)),
        @goal.get(slot) is not none,
      )
    )
  for slot in slots {
    stray = @try_write(slot, none, edit work) else return true
    @refusals += 1
    @held_up[slot] = [stray]
  }

  false
}

// Makes a write if that's safe, and otherwise returns an input that would stray.
fn Writer.try_write(edit self, slot: Int, rule: Rule<Int>?, edit work: Work) -> List<Int>? {
  step = Step { slot, before: @journal.table.get(slot), after: rule }
  stray = @versions.find_stray(@journal.table, step, edit work)
  if stray is none { @write(step, edit work) }
  stray
}

// The slot of a rule that has to go in above this held-up one, to take some of its inputs first.
fn Writer.missing_exception(self, slot: Int) -> Int? {
  rule = try @goal.get(slot)
  for input in @held_up[slot] {
    if rule.pattern.matches(input)
        and @goal.winner(input) is some(row)
        and row.rule.outcome != rule.outcome {
      return row.slot
    }
  }

  none
}
