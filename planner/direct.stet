// Writes each rule straight to the slot that it will end up in, and parks a row that's in the way
// in a spare slot. That takes a few writes where shifting could take two for each row of the table.
// It may get stuck, but it only makes safe writes, so an ordering can go on from where it stops.
import ../model/device { Device }
import ../model/rules { Row, Step, Table }
import ../model/versions { Versions }
import ./alignment { align }
import ./layout { Journal }
import ./placement

// Parking takes several writes for each row that's pushed along. Past this many for each row of the
// two versions, shifting is likely to be the shorter way.
const writes_per_row = 8

type Writer {
  journal: Journal,
  device: Device<Int>,

  // The table as it's to end up.
  goal: Table<Int>,

  // Slots that may differ from the goal, and are worth a try.
  due: Deque<Int> = Deque(),

  // Slots whose next write has to wait, each with the input that it would make stray, or with none
  // if it's waiting for the table to have fewer rows.
  held_up: Map<Int, List<Int>?> = Map(),

  // A slot is only cleared by force once, so that this ends.
  cleared: Set<Int> = Set(),
}

pub fn write_directly(versions: Versions<Int>, device: Device<Int>) -> Journal {
  var writer = Writer {
    journal: Journal { table: versions.current },
    device,
    goal: goal_of(versions, device),
  }

  slots =
    (versions.current.rows.map(row => row.slot) + writer.goal.rows.map(row => row.slot)).sorted()
  for slot in slots { writer.due.push_back(slot) }

  limit = writes_per_row * slots.size
  while writer.journal.steps.size < limit {
    if writer.due.pop_front() is some(slot) {
      writer.advance(versions, slot)
    } else {
      writer.clear(writer.next_to_clear() else break)
    }
  }

  writer.journal
}

// A rule prefers the slot that it has, or else the slot of the row that it takes over from.
fn goal_of(versions: Versions<Int>, device: Device<Int>) -> Table<Int> {
  var preferred = List<Int?>(), vacated: Int? = none
  for entry in align(versions.current, versions.wanted) {
    if entry.position is none {
      vacated = entry.slot
    } else {
      preferred.push(entry.slot else vacated)
      vacated = none
    }
  }

  slots = placement.place(preferred, device.first_slot, device.end_slot())
  rows = versions.wanted.rows.map(row => Row { slot: slots[row.slot], rule: row.rule })
  Table.of(rows) catch _ { panic("a placement's slots rise") }
}

// Makes the slot's next write toward the goal, if that's safe.
fn Writer.advance(edit self, versions: Versions<Int>, slot: Int) {
  before = @journal.table.get(slot)
  if before == @goal.get(slot) { return }

  step = Step { slot, before, after: if before is none { @goal.get(slot) } else { none } }
  if before is none and @is_full() {
    @held_up[slot] = none
  } else if versions.stray_after(@journal.table, step) is some(stray) {
    @held_up[slot] = stray
  } else {
    @journal.write(slot, step.after)
    @wake(step)
  }
}

// Makes due whatever a step may have freed, starting with its own slot.
fn Writer.wake(edit self, step: Step<Int>) {
  var woken = List<Int>()
  for slot, obstacle in @held_up {
    is_freed = if obstacle is some(input) { step.touches(input) } else { not @is_full() }
    if is_freed or slot == step.slot { woken.push(slot) }
  }

  for slot in woken {
    _ = @held_up.swap_remove(slot)
    @due.push_back(slot)
  }

  @due.push_front(step.slot)
}

fn Writer.is_full(self) -> Bool { @journal.table.rows.size == @device.max_rows() }

// The topmost slot whose row is in the way of a wanted rule, since rules go in best from the top.
fn Writer.next_to_clear(self) -> Int? {
  if @is_full() { return none }
  @held_up.keys()
    .filter(
      slot => not @cleared.has(slot)
        and @journal.table.get(slot) is not none
        and @goal.get(slot) is not none
    )
    .min()
}

// Empties a slot without changing any outcome, if there's a spare slot above it or below it.
fn Writer.clear(edit self, slot: Int) {
  @cleared.add(slot)
  chains = [1, -1].filter_map(direction => @chain_from(slot, direction))
  chain = copy (chains.min_by(chain => chain.size) else return)

  start = @journal.steps.size
  for link in reverse 1..chain.size { @journal.move(chain[link - 1], chain[link]) }
  for step in copy @journal.steps[start..] { @wake(step) }
}

// Returns slots from this one to a spare one, where each row is to move into the next. A row can
// pass any that it doesn't compete with for an input, and pushes along the first that it does.
fn Writer.chain_from(self, start: Int, direction: Int) -> List<Int>? {
  var chain: List<Int> = [start], slot = start + direction
  while @device.has_slot(slot) {
    if @journal.table.get(slot) is some(rule) {
      moving = @journal.table.get(chain[chain.size - 1]) else panic("a chain is made of rows")
      if rule.outcome != moving.outcome and rule.pattern.overlaps(moving.pattern) {
        chain.push(slot)
      }
    } else if @goal.get(slot) is none {
      return chain + [slot]
    }

    slot += direction
  }

  none
}
