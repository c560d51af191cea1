// Turns edits to a list of rules into writes to numbered slots.
//
// Where there's no empty slot in the right place, rows are shifted to make one. A shifted row only
// passes empty slots, so shifting changes no outcome, and the edits can be ordered without any
// thought for slots.
import ../model/device { Device }
import ../model/rules { Rule, Step, Table }
import ./placement

// `at` counts the rows above, and isn't a slot.
pub type Edit =
  | insert(at: Size, rule: Rule<Int>)
  | delete(at: Size)
  | replace(at: Size, rule: Rule<Int>)

// A table, and the steps that have led to it.
pub data Journal { table: Table<Int>, can_replace: Bool, steps: List<Step<Int>> = [] }

// If the device can overwrite, two writes in a row to one slot become one. That only skips the
// table that would have come between them, so it's always safe.
pub fn Journal.write(edit self, slot: Size, rule: Rule<Int>?) {
  var step = Step { slot, before: @table.get(slot), after: rule }
  @table.apply(step)
  if @can_replace and @steps.last() is some(last) and last.slot == slot {
    step.before = last.before
    _ = @steps.pop()
  }

  if step.before != step.after { @steps.push(step) }
}

// The copy comes first, so the rule is never missing.
fn Journal.move(edit self, from: Size, to: Size) {
  rule = @table.get(from) else panic("only a row that's there is moved")
  @write(to, rule)
  @write(from, none)
}

// The edits mustn't take the table over the device's `max_rows`. This stops early if the journal
// grows past `limit` steps, for a caller that already has a plan of that length.
pub fn Journal.carry_out(edit self, edits: [Edit], device: Device<Int>, limit: Int? = none) {
  var reserved = Deque<Int>()
  for done, change in edits {
    if limit is some(most) and @steps.size > most { return }
    match change {
      :insert(_, rule) => {
        if reserved.is_empty() { reserved = @make_room(edits[done..], device) }
        @write(reserved.pop_front() else panic("room was made for this row"), rule)
      }
      :delete(at) => @write(@table.rows[at].slot, none)
      :replace(at, rule) => @write(@table.rows[at].slot, rule)
    }
  }
}

// A row that needs a slot: either it has one, or it's the nth to be inserted.
type Tenant = resident(slot: Int) | newcomer(nth: Int)

// Shifts rows to open a slot for as many of the coming insertions as there are empty slots, and
// returns those slots in turn. Making room for them together moves each row once at most.
fn Journal.make_room(edit self, edits: [Edit], device: Device<Int>) -> Deque<Int> {
  tenants = tenants_during(@table, edits, device.end_slot() - device.first_slot)
  preferred = tenants.map(tenant => if tenant is :resident(slot) { some(slot) } else { none })
  slots = placement.place(preferred, device.first_slot, device.end_slot())

  // In these orders, a row's way is clear by the time that it moves.
  for at, tenant in tenants {
    if tenant is :resident(slot) and slots[at] < slot { @move(slot, slots[at]) }
  }

  for at, tenant in reverse tenants {
    if tenant is :resident(slot) and slots[at] > slot { @move(slot, slots[at]) }
  }

  var reserved = Deque<Int>()
  for _ in 0..tenants.count(tenant => tenant is :newcomer(_)) { reserved.push_back(0) }
  for at, tenant in tenants {
    if tenant is :newcomer(nth) { reserved[nth] = slots[at] }
  }

  reserved
}

// Lists, in table order, the rows that are there now and those that the edits add, until the slots
// run out. A row that's deleted on the way stays in the list, since it needs its slot until then.
fn tenants_during(table: Table<Int>, edits: [Edit], slot_count: Int) -> List<Tenant> {
  var tenants = table.rows.map(row => Tenant.resident(row.slot))

  // Where each row of the edited list is among the tenants.
  var positions = List.filled_by(tenants.size, at => at)
  for change in edits {
    match change {
      :insert(at, _) => {
        if tenants.size == slot_count { break }
        position = if at == positions.size { tenants.size } else { positions[at] }
        tenants.insert(position, :newcomer(tenants.size - table.rows.size))
        for edit later in positions[at..] { later += 1 }
        positions.insert(at, position)
      }
      :delete(at) => _ = positions.remove(at)
      :replace(_, _) => {}
    }
  }

  tenants
}

// The list of rules that some edits lead to. An edit that's out of range does nothing.
pub spec fn rules_after(rules: [Rule<Int>], edits: [Edit]) -> [Rule<Int>] {
  last = edits.last() else return rules
  edited(rules_after(rules, edits[..edits.size - 1]), last)
}

pub spec fn edited(rules: [Rule<Int>], change: Edit) -> [Rule<Int>] {
  match change {
    :insert(at, rule) if at <= rules.size => rules[..at] + [rule] + rules[at..]
    :delete(at) if at < rules.size => rules[..at] + rules[at + 1..]
    :replace(at, rule) if at < rules.size => rules[..at] + [rule] + rules[at + 1..]
    else => rules
  }
}
