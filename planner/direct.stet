// Writes each rule straight to the slot that it will end up in, and parks a row that's in the way
// in a spare slot. That takes a few writes where shifting could take two for each row of the table.
// It may get stuck, but it only makes safe writes, so an ordering can go on from where it stops.
part opening

import ../model/effect { Effect }
import ../model/rules { Row, Rule, Step, Table }
import ../model/versions { Versions }
import ../model/work { Work }
import ./alignment { align }
import ./layout { Journal }
import ./limits { Limits }
import ./site { Site }

// Where many rules compete, parking pushes long chains along and most writes are refused. Past this
// many tries for each row of the two versions, shifting is the better way to finish.
const tries_per_row = 8

type Writer {
  versions: read Versions<Int>,
  journal: Journal,
  site: Site,
  max_rows: Int,
  most_tries: Int,

  // The table as it's to end up.
  goal: Table<Int>,

  // Slots that may differ from the goal, and are worth a try.
  due: Deque<Int> = Deque(),

  // Slots whose next write has to wait, each with the inputs that would stray. There are none if
  // it's only waiting for the table to have fewer rows.
  held_up: Map<Int, List<List<Int>>> = Map(),

  // A slot is only cleared by force once, so that this ends.
  cleared: Set<Int> = Set(),
  refusals: Int = 0,

  // Slots whose rows were already right, but made way to park another. They serve as spare slots
  // until nothing else can be done, or a catch-all would go out and back for each parked row.
  lent: Set<Int> = Set(),

  // Slots in the order that they were given a rule, so those that took the spare room come first.
  filled: Deque<Int> = Deque(),

  // Slots that are to get their rules ahead of the rest. Each waits for the one after it.
  pending: List<Int> = [],

  // Slots that have been pending. Their rules are needed, so they don't make room for others.
  hurried: Set<Int> = Set(),
}

fn Writer.new(versions: Versions<Int>, start: Table<Int>, site: Site) -> Writer {
  Writer {
    versions,
    journal: Journal { table: start, can_replace: site.can_replace },
    site,
    max_rows: site.max_rows(),
    most_tries: tries_per_row * (start.rows.size + versions.wanted.rows.size),
    goal: goal_of(versions, start, site),
  }
}

pub fn write_directly(
  versions: Versions<Int>,
  start: Table<Int>,
  site: Site,
  edit work: Work,
) -> Journal {
  var writer = Writer(versions, start, site)
  slots = (start.rows.map(row => row.slot) + writer.goal.rows.map(row => row.slot)).sorted()
  for slot in slots { writer.due.push_back(slot) }

  while not writer.is_worn_out(work) {
    if writer.due.pop_front() is some(slot) {
      writer.advance(slot, edit work)
    } else if writer.next_to_clear() is some(slot) and writer.find_room(edit work) {
      writer.clear(slot, edit work)
    } else if not writer.lent.is_empty() {
      for slot in replace(edit writer.lent, Set()) { writer.due.push_back(slot) }
    } else {
      break
    }
  }

  writer.journal
}

// A rule prefers the slot that it has, or else the slot of the row that it takes over from.
fn goal_of(versions: Versions<Int>, start: Table<Int>, site: Site) -> Table<Int> {
  var preferred = List<Int?>(), vacated: Int? = none
  for entry in align(start, versions.wanted, Limits.of(site, start).stretches) {
    if entry.position is none {
      vacated = entry.slot
    } else {
      preferred.push(entry.slot else vacated)
      vacated = none
    }
  }

  slots = site.place(site.given, preferred)
  rows = versions.wanted.rows.map(row => Row { slot: slots[row.slot], rule: row.rule })
  Table.of(rows) catch _ { panic("a placement's slots rise") }
}

// Makes the slot's next write toward the goal, if that's safe.
fn Writer.advance(edit self, slot: Int, edit work: Work) {
  before = @journal.table.get(slot)
  goal = @goal_for(slot)
  if before == goal { return }

  var choices = List<Step<Int>>()
  can_fill = if before is none { not @is_full() } else { @site.can_replace }
  if goal is not none and can_fill { choices.push(Step { slot, before, after: goal }) }
  if before is not none { choices.push(Step { slot, before, after: none }) }

  var obstacles = List<List<Int>>()
  for step in choices {
    stray =
      @versions.find_stray(@journal.table, step, edit work) else return @write(step, edit work)
    obstacles.push(stray)
  }

  @refusals += 1
  @held_up[slot] = obstacles
}

// Makes a write, and makes due whatever it may have freed, starting with its own slot.
fn Writer.write(edit self, step: Step<Int>, edit work: Work) {
  @journal.write(step.slot, step.after)
  if step.after is not none { @filled.push_back(step.slot) }
  work.spend(:held_up_slot, @held_up.size)
  var woken = List<Int>()
  for slot, obstacles in @held_up {
    is_freed = if obstacles.is_empty() {
      not @is_full()
    } else {
      obstacles.any(input => step.touches(input))
    }

    if is_freed or slot == step.slot { woken.push(slot) }
  }

  for slot in woken {
    _ = @held_up.swap_remove(slot)
    @due.push_back(slot)
  }

  // Its neighbors come next, even if they were due already, so that a run of wide rules moves in
  // one go. Each such write wakes every slot, and trying those in between would use up the tries.
  for slot in [@neighbor(step.slot, -1), @neighbor(step.slot, 1), step.slot] {
    if not @held_up.has(slot) { @due.push_front(slot) }
  }
}

fn Writer.neighbor(self, slot: Int, direction: Int) -> Int {
  @site.neighbor(@journal.table, slot, direction)
}

// What a slot is to hold for now.
fn Writer.goal_for(self, slot: Int) -> read Rule<Int>? {
  if @lent.has(slot) { none } else { @goal.get(slot) }
}

fn Writer.is_worn_out(self, work: Work) -> Bool {
  @journal.steps.size + @refusals >= @most_tries or work.is_used_up()
}

fn Writer.is_right(self, slot: Int) -> Bool { @journal.table.get(slot) == @goal.get(slot) }

fn Writer.is_full(self) -> Bool { @journal.table.rows.size == @max_rows }

// The topmost slot whose row is in the way of a wanted rule, since rules go in best from the top.
fn Writer.next_to_clear(self) -> Int? {
  @held_up.keys()
    .filter(
      slot => not @cleared.has(slot)
        and @journal.table.get(slot) is not none
        and @goal_for(slot) is not none
    )
    .min()
}

// Says whether there's room to park a row. If wanted rules have filled the spare slots before they
// were needed, this takes one of them out again, and lends its slot.
fn Writer.find_room(edit self, edit work: Work) -> Bool {
  while @is_full() { _ = @lend(@filled.pop_front() else return false, edit work) }
  true
}

// The same for one stretch, since the table's empty slots may all be beyond its locked rows.
fn Writer.find_room_near(edit self, slot: Int, edit work: Work) {
  run = @site.stretches().first_where(run => slot < run.end) else panic("a slot is in a stretch")
  for _ in 0..@filled.size {
    other = @filled.pop_front() else panic("no more are taken than there were")
    if other == slot or not (run.first <= other < run.end) {
      @filled.push_back(other)
    } else if @lend(other, edit work) {
      return
    }
  }
}

// Empties a slot for now, if that's safe.
fn Writer.lend(edit self, slot: Int, edit work: Work) -> Bool {
  rule = @journal.table.get(slot) else return false
  step = Step { slot, before: rule, after: none }
  if @versions.find_stray(@journal.table, step, edit work) is not none { return false }
  @lent.add(slot)
  @write(step, edit work)
  true
}

// Empties a slot without changing any outcome, if there's an empty slot above it or below it.
fn Writer.clear(edit self, slot: Int, edit work: Work) {
  @cleared.add(slot)
  var found = @shortest_chain(slot)
  if found is none {
    @find_room_near(slot, edit work)
    found = @shortest_chain(slot)
  }

  chain = found else return
  for pushed in chain[1..chain.size - 1] {
    if @is_right(pushed) { @lent.add(pushed) }
  }

  for link in reverse 1..chain.size {
    rule = copy @rule_in(chain[link - 1])
    @write(Step { slot: chain[link], before: none, after: rule }, edit work)
    @write(Step { slot: chain[link - 1], before: rule, after: none }, edit work)
  }
}

// A row that's parked in a pending slot may have to move again, so those are a last resort.
fn Writer.shortest_chain(self, slot: Int) -> List<Int>? {
  found = @shortest_chain_past(slot, @pending)
  if found is none and not @pending.is_empty() { @shortest_chain_past(slot, []) } else { found }
}

fn Writer.shortest_chain_past(self, slot: Int, kept_empty: [Int]) -> List<Int>? {
  [1, -1]
    .filter_map(direction => @chain_from(slot, direction, kept_empty))
    .min_by(chain => chain.size)
}

// Returns slots from this one to an empty one, where each row is to move into the next. A row can
// pass any that it doesn't compete with for an input, and pushes along the first that it does,
// unless that one is locked.
// By now an empty slot is spare, lent, or waiting for a rule that can't go in, so any will do that
// isn't to be kept empty.
fn Writer.chain_from(self, start: Int, direction: Int, kept_empty: [Int]) -> List<Int>? {
  var chain: List<Int> = [start], slot = @neighbor(start, direction)
  while @site.first <= slot < @site.end {
    if @journal.table.get(slot) is some(rule) {
      if compete(rule, @rule_in(chain[chain.size - 1])) {
        if @site.locked.has(slot) { return none }
        chain.push(slot)
      }
    } else if not kept_empty.has(slot) {
      return chain + [slot]
    }

    slot = @neighbor(slot, direction)
  }

  none
}

fn Writer.rule_in(self, slot: Int) -> read Rule<Int> {
  @journal.table.get(slot) else panic("the slot has a row")
}

// Whether it can matter which of the two comes first.
fn compete(a: Rule<Int>, b: Rule<Int>) -> Bool {
  a.outcome != b.outcome and a.pattern.overlaps(b.pattern)
}
