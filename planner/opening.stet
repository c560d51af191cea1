// The writes that open a plan with an urgent rule. They leave the rest of the change for later.
part of direct

// Gives one slot its rule, and only makes the other writes that this has to wait for. It returns
// none if there's no room for them.
pub fn write_first(versions: Versions<Int>, site: Site, urgent_slot: Int) -> Journal? {
  var writer = Writer(versions, versions.current, site)
  if writer.fill(versions, urgent_slot) { writer.journal } else { none }
}

// Says whether the slot got its rule.
fn Writer.fill(edit self, versions: Versions<Int>, target: Int) -> Bool {
  @pending = [target]
  while @pending.last() is some(slot) {
    if @is_worn_out(versions) { return false }
    @hurried.add(slot)
    @advance(versions, slot)
    if @is_right(slot) {
      _ = @pending.pop()
    } else if not @held_up.has(slot) {
      continue
    } else if @missing_exception(slot) is some(above) {
      @pending.push(above)
    } else if @is_full() or @shortest_chain(slot) is none {
      if not @drop_a_row(versions, target) { return false }
    } else {
      @clear(versions, slot)
      @lent = Set()  // A pending slot that stayed lent would never get its rule.
    }
  }

  true
}

// Deletes a row that the table can do without, to make room for the target's rule, and says whether
// there was one. The best is one that has to go anyway, and would take that rule's inputs.
fn Writer.drop_a_row(edit self, versions: Versions<Int>, target: Int) -> Bool {
  rule = @goal.get(target) else panic("only a slot that's to hold a rule is filled")
  slots = @journal.table.rows
    .map(row => Int(row.slot))
    .filter(slot => not @held_up.has(slot) and not @site.locked.has(slot))
    .filter(slot => not (@is_right(slot) and @hurried.has(slot)))
    .sorted_by(
      slot => (
        @is_right(slot),
        not (slot < target and compete(@rule_in(slot), rule)),
        @goal.get(slot) is not none,
      )
    )
  for slot in slots {
    stray = @try_write(versions, slot, none) else return true
    @refusals += 1
    @held_up[slot] = [stray]
  }

  false
}

// Makes a write if that's safe, and otherwise returns an input that would stray.
fn Writer.try_write(edit self, versions: Versions<Int>, slot: Int, rule: Rule<Int>?) -> List<Int>? {
  step = Step { slot, before: @journal.table.get(slot), after: rule }
  stray = versions.stray_after(@journal.table, step)
  if stray is none { @write(step) }
  stray
}

// With too few slots, rows could be parked back and forth forever.
fn Writer.is_worn_out(self, versions: Versions<Int>) -> Bool {
  @refusals > tries_per_row * (versions.current.rows.size + versions.wanted.rows.size)
}

// The slot of a rule that has to go in above this held-up one, to take some of its inputs first.
fn Writer.missing_exception(self, slot: Int) -> Int? {
  rule = try @goal.get(slot)
  for input in @held_up[slot] {
    if rule.pattern.matches(input)
        and @goal.winner(input) is some(row)
        and row.rule.outcome != rule.outcome {
      return row.slot
    }
  }

  none
}
