// Writes each rule straight to the slot that it will end up in, and parks a row that's in the way
// in a spare slot. That takes a few writes where shifting could take two for each row of the table.
// It may get stuck, but it only makes safe writes, so an ordering can go on from where it stops.
import ../model/rules { Table }
import ../model/versions { Versions }
import ../model/work { Work }
import ./layout { Journal }
import ./site { Site }
import ./writer { Aim, Writer }

// Takes a writer through every slot of a change.
type Sweep {
  writer: Writer,

  // Slots that may differ from the goal, and are worth a try.
  due: Deque<Int> = Deque(),

  // A slot is only cleared by force once, so that this ends.
  cleared: Set<Int> = Set(),

  // Slots whose rows were already right, but made way to park another. They serve as spare slots
  // until nothing else can be done, or a catch-all would go out and back for each parked row.
  lent: Set<Int> = Set(),

  // Slots in the order that they were given a rule, so those that took the spare room come first.
  filled: Deque<Int> = Deque(),
}

pub fn write_directly(
  versions: Versions<Int>,
  start: Table<Int>,
  site: Site,
  edit work: Work,
) -> Journal {
  var sweep = Sweep { writer: Writer(versions, start, site) }
  slots = (start.rows.map(row => row.slot) + sweep.writer.goal.rows.map(row => row.slot)).sorted()
  for slot in slots { sweep.due.push_back(slot) }

  while not sweep.writer.is_worn_out(work) {
    if sweep.due.pop_front() is some(slot) {
      sweep.advance(slot, edit work)
    } else if sweep.next_to_clear() is some(slot) and sweep.find_room(edit work) {
      sweep.clear(slot, edit work)
    } else if not sweep.lent.is_empty() {
      for slot in replace(edit sweep.lent, Set()) { sweep.due.push_back(slot) }
    } else {
      break
    }
  }

  sweep.writer.journal
}

fn Sweep.advance(edit self, slot: Int, edit work: Work) {
  aim: Aim = if @lent.has(slot) { :empty } else { :goal }
  if @writer.advance(slot, aim, edit work) { @follow_up(slot) }
}

// Has to follow each write. It makes due whatever that may have freed, starting with its own slot.
fn Sweep.follow_up(edit self, written: Int) {
  if @writer.held_in(written) is not none { @filled.push_back(written) }
  for slot in @writer.woken { @due.push_back(slot) }

  // Its neighbors come next, even if they were due already, so that a run of wide rules moves in
  // one go. Each such write wakes every slot, and trying those in between would use up the tries.
  for slot in [@writer.neighbor(written, -1), @writer.neighbor(written, 1), written] {
    if not @writer.held_up.has(slot) { @due.push_front(slot) }
  }
}

// The topmost slot whose row is in the way of a wanted rule, since rules go in best from the top.
fn Sweep.next_to_clear(self) -> Int? {
  @writer.held_up.keys()
    .filter(
      slot => not @cleared.has(slot)
        and @writer.held_in(slot) is not none
        and not @lent.has(slot)
        and @writer.goal.get(slot) is not none
    )
    .min()
}

// Says whether there's room to park a row. If wanted rules have filled the spare slots before they
// were needed, this takes one of them out again, and lends its slot.
fn Sweep.find_room(edit self, edit work: Work) -> Bool {
  while @writer.is_full() { _ = @lend(@filled.pop_front() else return false, edit work) }
  true
}

// The same for one stretch, since the table's empty slots may all be beyond its locked rows.
fn Sweep.find_room_near(edit self, slot: Int, edit work: Work) {
  run = @writer.site.stretches().first_where(run => slot < run.end)
    else panic("a slot is in a stretch")
  for _ in 0..@filled.size {
    other = @filled.pop_front() else panic("no more are taken than there were")
    if other == slot or not (run.first <= other < run.end) {
      @filled.push_back(other)
    } else if @lend(other, edit work) {
      return
    }
  }
}

// Empties a slot for now, if that's safe.
fn Sweep.lend(edit self, slot: Int, edit work: Work) -> Bool {
  if @writer.held_in(slot) is none { return false }
  if @writer.try_writes([@writer.step_to(slot, none)], edit work) is not none { return false }
  @lent.add(slot)
  @follow_up(slot)
  true
}

// Empties a slot without changing any outcome, if there's an empty slot above it or below it.
fn Sweep.clear(edit self, slot: Int, edit work: Work) {
  @cleared.add(slot)
  var found = @writer.shortest_chain(slot)
  if found is none {
    @find_room_near(slot, edit work)
    found = @writer.shortest_chain(slot)
  }

  chain = found else return
  for pushed in chain[1..chain.size - 1] {
    if @writer.is_right(pushed) { @lent.add(pushed) }
  }

  for step in @writer.moves_along(chain) {
    @writer.write(step, edit work)
    @follow_up(step.slot)
  }
}
