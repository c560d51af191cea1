// Turns edits to a list of rules into writes to numbered slots.
//
// Where there's no empty slot in the right place, rows are shifted to make one. A shifted row only
// passes empty slots, so shifting changes no outcome, and the edits can be ordered without any
// thought for slots, so long as each stretch between locked rows has enough of them.
import ../model/rules { Rule, Step, Table }
import ./site { Site }

// `at` counts the rows above, and isn't a slot.
pub type Edit =
  | insert(at: Size, rule: Rule<Int>)
  | delete(at: Size)
  | replace(at: Size, rule: Rule<Int>)

// A table, and the steps that have led to it.
pub data Journal { table: Table<Int>, can_replace: Bool, steps: List<Step<Int>> = [] }

// If the device can overwrite, two writes in a row to one slot become one. That only skips the
// table that would have come between them, so it's always safe.
pub fn Journal.write(edit self, slot: Size, rule: Rule<Int>?) {
  var step = Step { slot, before: @table.get(slot), after: rule }
  @table.apply(step)
  if @can_replace and @steps.last() is some(last) and last.slot == slot {
    step.before = last.before
    _ = @steps.pop()
  }

  if step.before != step.after { @steps.push(step) }
}

// The copy comes first, so the rule is never missing.
fn Journal.move(edit self, from: Size, to: Size) {
  rule = @table.get(from) else panic("only a row that's there is moved")
  @write(to, rule)
  @write(from, none)
}

// Carries out edits that lead to the wanted rules, and leaves each in the slot that it's given.
// Shifting takes a spare row of the capacity, so a table that ends full is put in its final slots
// before its last insertion. If there's none, its rows have to be in those slots already.
pub fn Journal.finish(edit self, edits: [Edit], site: Site, limit: Int? = none) {
  if not site.has_given_slots() { return @carry_out(edits, site, limit) }

  ends_full = site.given.size == site.capacity
  last = (edits.find_last_where(change => ends_full and change is :insert(_, _))) else edits.size
  @carry_out(edits[..last], site, limit)
  if @is_over(limit) { return }

  var held = @table.rows.map(row => some(Int(row.slot)))
  if edits.get(last) is some(:insert(at, rule)) {
    held.insert(at, none)
    slots = @shift(held, site.given, site)
    @write(slots[at], rule)
    @carry_out(edits[last + 1..], site)
  } else {
    _ = @shift(held, site.given, site)
  }
}

fn Journal.is_over(self, limit: Int?) -> Bool { limit is some(most) and @steps.size > most }

// The edits mustn't take the table over its capacity, or a stretch over its slots. This stops early
// if the journal grows past `limit` steps, for a caller that already has a plan of that length.
fn Journal.carry_out(edit self, edits: [Edit], site: Site, limit: Int? = none) {
  slot_counts = site.stretches().map(stretch => site.unlocked_count(stretch.first, stretch.end))
  var reserved = Deque<Int>()
  for done, change in edits {
    if @is_over(limit) { return }
    match change {
      :insert(_, rule) => {
        if reserved.is_empty() { reserved = @make_room(edits[done..], site, slot_counts) }
        @write(reserved.pop_front() else panic("room was made for this row"), rule)
      }
      :delete(at) => @write(@table.rows[at].slot, none)
      :replace(at, rule) => @write(@table.rows[at].slot, rule)
    }
  }
}

// A row that needs a slot: either it has one, or it's the nth to be inserted.
type Tenant = resident(slot: Int) | newcomer(nth: Int)

// Shifts rows to open a slot for as many of the coming insertions as there are empty slots, and
// returns those slots in turn. Making room for them together moves each row once at most.
fn Journal.make_room(edit self, edits: [Edit], site: Site, slot_counts: [Int]) -> Deque<Int> {
  tenants = tenants_during(@table, edits, site, slot_counts)
  held = tenants.map(tenant => if tenant is :resident(slot) { some(slot) } else { none })
  slots = @shift(held, held.map(slot => site.if_locked(try slot)), site)

  var reserved = Deque<Int>()
  for _ in 0..tenants.count(tenant => tenant is :newcomer(_)) { reserved.push_back(0) }
  for at, tenant in tenants {
    if tenant is :newcomer(nth) { reserved[nth] = slots[at] }
  }

  reserved
}

// Moves as few rows as it can to give a slot to each item of `held`, and returns those slots. An
// item is a row's slot, or none for a row that's to come.
fn Journal.shift(edit self, held: [Int?], pinned: [Size?], site: Site) -> List<Int> {
  slots = site.place(pinned, held)

  // In these orders, a row's way is clear by the time that it moves.
  for at, choice in held {
    if choice is some(slot) and slots[at] < slot { @move(slot, slots[at]) }
  }

  for at, choice in reverse held {
    if choice is some(slot) and slots[at] > slot { @move(slot, slots[at]) }
  }

  slots
}

// Lists, in table order, the rows that are there now and those that the edits add, until a
// stretch's slots run out. A row that's deleted on the way stays in the list, since it needs its
// slot until then.
fn tenants_during(
  table: Table<Int>,
  edits: [Edit],
  site: Site,
  slot_counts: [Int],
) -> List<Tenant> {
  var tenants = table.rows.map(row => Tenant.resident(row.slot))

  // Where each stretch ends among the tenants.
  var ends = site.runs(table.rows.map(row => site.if_locked(row.slot))).map(run => run.to)

  // Where each row of the edited list is among the tenants.
  var positions = List.filled_by(tenants.size, at => at)
  for change in edits {
    match change {
      :insert(at, _) => {
        position = if at == positions.size { tenants.size } else { positions[at] }
        stretch = ends.partition_point(end => end < position)
        start = if stretch == 0 { 0 } else { ends[stretch - 1] + 1 }
        if ends[stretch] - start == slot_counts[stretch] { break }
        for edit end in ends[stretch..] { end += 1 }
        tenants.insert(position, :newcomer(tenants.size - table.rows.size))
        for edit later in positions[at..] { later += 1 }
        positions.insert(at, position)
      }
      :delete(at) => _ = positions.remove(at)
      :replace(_, _) => {}
    }
  }

  tenants
}

// The list of rules that some edits lead to. An edit that's out of range does nothing.
pub spec fn rules_after(rules: [Rule<Int>], edits: [Edit]) -> [Rule<Int>] {
  last = edits.last() else return rules
  edited(rules_after(rules, edits[..edits.size - 1]), last)
}

pub spec fn edited(rules: [Rule<Int>], change: Edit) -> [Rule<Int>] {
  match change {
    :insert(at, rule) if at <= rules.size => rules[..at] + [rule] + rules[at..]
    :delete(at) if at < rules.size => rules[..at] + rules[at + 1..]
    :replace(at, rule) if at < rules.size => rules[..at] + [rule] + rules[at + 1..]
    else => rules
  }
}
