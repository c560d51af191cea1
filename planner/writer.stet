// Makes safe writes toward the table as it's to end up, and keeps track of the slots that have to
// wait. Its users choose which slot to try next: direct.stet for a whole change, and opening.stet
// for an urgent rule.
import ../model/rules { Row, Rule, Step, Table }
import ../model/versions { Versions }
import ../model/work { Work }
import ./alignment { align }
import ./layout { Journal }
import ./limits { Limits }
import ./site { Site }

// Where many rules compete, parking pushes long chains along and most writes are refused. Past this
// many tries for each row of the two versions, shifting is the better way to finish.
const tries_per_row = 8

pub type Writer {
  versions: read Versions<Int>,
  pub readonly site: read Site,
  pub readonly journal: Journal,
  max_rows: Int,
  most_tries: Int,
  refusals: Int = 0,

  // The table as it's to end up.
  pub readonly goal: Table<Int>,

  // Slots whose next write has to wait, each with the inputs that would stray. There are none if
  // it's only waiting for the table to have fewer rows.
  pub readonly held_up: Map<Int, List<List<Int>>> = Map(),

  // The slots that were held up until the last write, which may have freed them.
  pub readonly woken: List<Int> = [],
}

pub fn Writer.new(versions: Versions<Int>, start: Table<Int>, site: Site) -> Writer {
  Writer {
    versions,
    site,
    journal: Journal { table: start, can_replace: site.can_replace },
    max_rows: site.max_rows(),
    most_tries: tries_per_row * (start.rows.size + versions.wanted.rows.size),
    goal: goal_of(versions, start, site),
  }
}

// A rule prefers the slot that it has, or else the slot of the row that it takes over from.
fn goal_of(versions: Versions<Int>, start: Table<Int>, site: Site) -> Table<Int> {
  var preferred = List<Int?>(), vacated: Int? = none
  for entry in align(start, versions.wanted, Limits.of(site, start).stretches) {
    if entry.position is none {
      vacated = entry.slot
    } else {
      preferred.push(entry.slot else vacated)
      vacated = none
    }
  }

  slots = site.place(site.given, preferred)
  rows = versions.wanted.rows.map(row => Row { slot: slots[row.slot], rule: row.rule })
  Table.of(rows) catch _ { panic("a placement's slots rise") }
}

// Whether a slot is to get what the goal has there, or is to be empty for now.
pub type Aim = goal | empty

// Makes the slot's next write toward the aim, which may be to empty it first, and says whether it
// wrote anything. If a write is needed and none can be made, the slot is held up.
pub fn Writer.advance(edit self, slot: Int, aim: Aim, edit work: Work) -> Bool {
  target = if aim is :goal { @goal.get(slot) } else { none }
  held = @held_in(slot)
  if held == target { return false }

  is_taken = held is not none
  can_fill = if is_taken { @site.can_replace } else { not @is_full() }
  var obstacles = List<List<Int>>()
  if target is not none and can_fill {
    obstacles.push(@try_writes([@step_to(slot, target)], edit work) else return true)
  }

  if is_taken {
    obstacles.push(@try_writes([@step_to(slot, none)], edit work) else return true)
  }

  @refusals += 1
  @held_up[slot] = obstacles
  false
}

// Makes the writes if they're all safe. Otherwise it makes none, and returns an input that would
// stray. The table has to have room for them.
pub fn Writer.try_writes(edit self, steps: [Step<Int>], edit work: Work) -> List<Int>? {
  if first_stray(@versions, @journal.table, steps, edit work) is some(stray) { return stray }
  for step in steps { @write(step, edit work) }
  none
}

fn first_stray(
  versions: Versions<Int>,
  table: Table<Int>,
  steps: [Step<Int>],
  edit work: Work,
) -> List<Int>? {
  // Nearly every try is a single write, and that needs no copy of the table.
  if steps is [only] { return versions.find_stray(table, only, edit work) }

  var next = copy table
  for step in steps {
    if versions.find_stray(next, step, edit work) is some(stray) { return stray }
    next.apply(step)
  }

  none
}

// Makes a write that's known to be safe, and wakes the slots that it may have freed.
pub fn Writer.write(edit self, step: Step<Int>, edit work: Work) {
  @journal.write(step.slot, step.after)
  work.spend(:held_up_slot, @held_up.size)
  @woken.clear()
  for slot, obstacles in @held_up {
    is_freed = if obstacles.is_empty() {
      not @is_full()
    } else {
      obstacles.any(input => step.touches(input))
    }

    if is_freed or slot == step.slot { @woken.push(slot) }
  }

  for slot in @woken { _ = @held_up.swap_remove(slot) }
}

pub fn Writer.step_to(self, slot: Int, rule: Rule<Int>?) -> Step<Int> {
  Step { slot, before: @held_in(slot), after: rule }
}

// The writes that move the row in each of these slots into the next. The last slot has to be empty.
pub fn Writer.moves_along(self, chain: [Int]) -> List<Step<Int>> {
  var steps = List<Step<Int>>()
  for link in reverse 1..chain.size {
    rule = @rule_in(chain[link - 1])
    steps.push(Step { slot: chain[link], before: none, after: rule })
    steps.push(Step { slot: chain[link - 1], before: rule, after: none })
  }

  steps
}

// The slots along which to park this slot's row. Moving rows along them changes no outcome.
pub fn Writer.shortest_chain(self, slot: Int, kept_empty: [Int] = []) -> List<Int>? {
  [1, -1]
    .filter_map(direction => @chain_from(slot, direction, kept_empty))
    .min_by(chain => chain.size)
}

// Returns slots from this one to an empty one, where each row is to move into the next. A row can
// pass any that it doesn't compete with for an input, and pushes along the first that it does,
// unless that one is locked.
// By now an empty slot is spare, lent, or waiting for a rule that can't go in, so any will do that
// isn't to be kept empty.
fn Writer.chain_from(self, start: Int, direction: Int, kept_empty: [Int]) -> List<Int>? {
  var chain: List<Int> = [start], slot = @neighbor(start, direction)
  while @site.first <= slot < @site.end {
    if @held_in(slot) is some(rule) {
      if compete(rule, @rule_in(chain[chain.size - 1])) {
        if @site.locked.has(slot) { return none }
        chain.push(slot)
      }
    } else if not kept_empty.has(slot) {
      return chain + [slot]
    }

    slot = @neighbor(slot, direction)
  }

  none
}

// Whether it can matter which of the two comes first.
pub fn compete(a: Rule<Int>, b: Rule<Int>) -> Bool {
  a.outcome != b.outcome and a.pattern.overlaps(b.pattern)
}

pub fn Writer.neighbor(self, slot: Int, direction: Int) -> Int {
  @site.neighbor(@journal.table, slot, direction)
}

pub fn Writer.held_in(self, slot: Int) -> read Rule<Int>? { @journal.table.get(slot) }

pub fn Writer.rule_in(self, slot: Int) -> read Rule<Int> {
  @held_in(slot) else panic("the slot has a row")
}

pub fn Writer.is_right(self, slot: Int) -> Bool { @held_in(slot) == @goal.get(slot) }

pub fn Writer.is_full(self) -> Bool { @journal.table.rows.size == @max_rows }

pub fn Writer.is_worn_out(self, work: Work) -> Bool {
  @journal.steps.size + @refusals >= @most_tries or work.is_used_up()
}
