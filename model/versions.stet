// Decides whether a write gives any input an outcome that's neither its old one nor its new one.
// Such an input is called a stray.
import ./pattern { Pattern }
import ./region { Region }
import ./rules { Row, Rule, Step, Table, splits_at, written }
import ./work { Work }

// The two versions of a table. `inputs` is everything that can arrive, and `unmatched` is the
// outcome of an input that no row matches.
pub data Versions<Outcome: Owned> {
  inputs: Pattern,
  unmatched: Outcome,
  current: Table<Outcome>,
  wanted: Table<Outcome>,
}

// Returns an input that would be a stray after this step, or none if the step makes no new strays.
// For a catch-all, that can take hundreds of times the work that it does for another rule.
pub fn Versions.find_stray<Outcome: Equal + Copy + Owned>(
  self,
  table: Table<Outcome>,
  step: Step<Outcome>,
  edit work: Work,
) -> List<Int>? {
  spec after = written(table.rows, step)

  claim if result is some(input) {
    not @allows(after, input)
  } else {
    every input: List<Int> {
      if @allows(table.rows, input) { @allows(after, input) }
    }
  }

  split = split_for(table, step)

  // Most steps of a long plan only shift a row, so those get a short cut.
  if split.is_idle(step) { return none }

  work.spend(:row, table.rows.size)
  if step.after is some(rule) and @stray_among_gained(rule, split.above, edit work) is some(input) {
    return input
  }

  @stray_among_lost(try split.held, step.after, split.above, split.below, edit work)
}

// The same, for a caller whose work doesn't count toward any limit.
pub fn Versions.find_stray_uncounted<Outcome: Equal + Copy + Owned>(
  self,
  table: Table<Outcome>,
  step: Step<Outcome>,
) -> List<Int>? {
  var work = Work.unlimited()
  @find_stray(table, step, edit work)
}

// Whether a step plainly changes no outcome, as when it's half of a shift past empty slots.
internal fn is_idle_step<Outcome: Equal + Copy + Owned>(
  table: Table<Outcome>,
  step: Step<Outcome>,
) -> Bool {
  claim if result {
    every unmatched: Outcome {
      every input: List<Int> {
        outcome_of(written(table.rows, step), unmatched, input)
          == outcome_of(table.rows, unmatched, input)
      }
    }
  }

  split_for(table, step).is_idle(step)
}

// A table's rows above a slot, the rule that the slot holds, and the rows below it.
type Split<Outcome: Owned> {
  above: [Row<Outcome>],
  held: read Rule<Outcome>?,
  below: [Row<Outcome>],
}

// Splits a table at a step's slot. The outcomes before and after the step can be read from that.
fn split_for<Outcome: Equal + Copy + Owned>(
  table: Table<Outcome>,
  step: Step<Outcome>,
) -> Split<Outcome> {
  claim every unmatched: Outcome {
    every input: List<Int> {
      outcome_of(table.rows, unmatched, input)
          == outcome_around(result.above, result.held, result.below, unmatched, input)
        and outcome_of(written(table.rows, step), unmatched, input)
          == outcome_around(result.above, step.after, result.below, unmatched, input)
    }
  }

  start = table.count_above(step.slot)
  end = table.count_above(step.slot + 1)
  (above, below) = (table.rows[..start], table.rows[end..])
  held: read Rule<Outcome>? = if start < end { table.rows[start].rule } else { none }
  proof splits_at(table.rows, step.slot, start, end)
  prove every unmatched: Outcome {
    every input: List<Int> {
      outcome_of(table.rows, unmatched, input)
          == outcome_around(above, held, below, unmatched, input)
        and outcome_of(written(table.rows, step), unmatched, input)
          == outcome_around(above, step.after, below, unmatched, input)
    }
  } by {
    // The two tables only differ in what lies between `above` and `below`.
    reads_in_parts(above, step.slot, held, below, unmatched, input)
    reads_in_parts(above, step.slot, step.after, below, unmatched, input)
  }

  Split { above, held, below }
}

// Whether the slot does nothing before the step, and nothing after it.
fn Split.is_idle<Outcome: Equal + Copy + Owned>(self, step: Step<Outcome>) -> Bool {
  @is_idle_with(@held) and @is_idle_with(step.after)
}

// A slot does nothing if it's empty, or its rule is the same as its neighbor's.
fn Split.is_idle_with<Outcome: Equal + Owned>(self, rule: read Rule<Outcome>?) -> Bool {
  some(own) = rule else return true
  (@above.last() is some(row) and row.rule == own)
    or (@below.first() is some(row) and row.rule == own)
}

// Looks among the inputs that a new rule takes.
fn Versions.stray_among_gained<Outcome: Equal + Copy + Owned>(
  self,
  added: Rule<Outcome>,
  above: [Row<Outcome>],
  edit work: Work,
) -> List<Int>? {
  claim if result is some(input) {
    reaches(added, above, input) and not @accepts(added.outcome, input)
  } else {
    every input: List<Int> {
      if reaches(added, above, input) { @accepts(added.outcome, input) }
    }
  }

  gained = try @reaching(added, above)
  if gained.example() is none { return none }
  @near(gained, edit work).stray_in(gained, added.outcome, edit work)
}

// Looks among the inputs that a removed rule lets fall to the rows below it.
fn Versions.stray_among_lost<Outcome: Equal + Copy + Owned>(
  self,
  removed: Rule<Outcome>,
  added: Rule<Outcome>?,
  above: [Row<Outcome>],
  below: [Row<Outcome>],
  edit work: Work,
) -> List<Int>? {
  claim if result is some(input) {
    reaches(removed, above, input)
      and not (added is some(rule) and rule.pattern.holds(input))
      and not @allows(below, input)
  } else {
    every input: List<Int> {
      if reaches(removed, above, input)
          and not (added is some(rule) and rule.pattern.holds(input)) {
        @allows(below, input) or outcome_of(below, @unmatched, input) == removed.outcome
      }
    }
  }

  var lost = try @reaching(removed, above)
  if added is some(rule) { lost.exclude(rule.pattern) }
  if lost.example() is none { return none }
  @near(lost, edit work).stray_below(lost, below, removed.outcome, edit work)
}

// Lets a region's inputs fall through these rows, and looks among those whose outcome that changes.
fn Versions.stray_below<Outcome: Equal + Copy + Owned>(
  self,
  region: Region,
  rows: [Row<Outcome>],
  before: Outcome,
  edit work: Work,
) -> List<Int>? {
  claim if result is some(input) {
    region.holds(input) and not @is_old_or_new(outcome_of(rows, @unmatched, input), input)
  } else {
    every input: List<Int> {
      outcome = outcome_of(rows, @unmatched, input)
      if region.holds(input) { outcome == before or @is_old_or_new(outcome, input) }
    }
  }

  // Most rows are far from the region, and passing over those is quicker in a loop of its own.
  var rest = copy region, at = 0
  while rows[at..].find_where(row => row.rule.pattern.overlaps(rest.bounds)) is some(skipped) {
    invariant every input: List<Int> {
      rest.holds(input) == (region.holds(input) and misses(rows[..at], input))
    }

    invariant every input: List<Int> {
      outcome = outcome_of(rows, @unmatched, input)
      if region.holds(input) and not rest.holds(input) {
        outcome == before or @is_old_or_new(outcome, input)
      }
    }

    rule = rows[at + skipped].rule
    at += skipped + 1
    if rule.outcome != before
        and part_within(rest, rule, edit work) is some(won)
        and @stray_in(won, rule.outcome, edit work) is some(input) {
      return input
    }

    if rule.pattern.covers(rest.bounds) { return none }
    rest.exclude(rule.pattern)
  }

  if @unmatched == before { none } else { @stray_in(rest, @unmatched, edit work) }
}

// Leaves out the rows that play no part for these inputs, so that they're only passed over once.
fn Versions.near<Outcome: Equal + Copy + Owned>(
  self,
  region: Region,
  edit work: Work,
) -> Versions<Outcome> {
  claim result.unmatched == @unmatched
  claim every input: List<Int> {
    if region.holds(input) {
      outcome_of(result.current.rows, @unmatched, input)
          == outcome_of(@current.rows, @unmatched, input)
        and outcome_of(result.wanted.rows, @unmatched, input)
          == outcome_of(@wanted.rows, @unmatched, input)
    }
  }

  Versions {
    inputs: @inputs,
    unmatched: @unmatched,
    current: near_region(@current, region, edit work),
    wanted: near_region(@wanted, region, edit work),
  }
}

// With fewer, hashing a rule that has thousands of values costs more than it saves.
const many_holes = 32

// A catch-all's region has most rows as holes, so looking them up saves comparing each with each.
internal fn near_region<Outcome: Equal + Copy + Owned>(
  table: Table<Outcome>,
  region: Region,
  edit work: Work,
) -> Table<Outcome> {
  claim every unmatched: Outcome {
    every input: List<Int> {
      if region.holds(input) {
        outcome_of(result.rows, unmatched, input) == outcome_of(table.rows, unmatched, input)
      }
    }
  }

  work.spend(:row, table.rows.size)
  near = table.near(region.bounds)
  if region.holes.size < many_holes { return near }
  work.spend(:lookup, region.holes.size + near.rows.size)
  near.except(Set.of(region.holes))
}

// The inputs that can arrive, and that a rule wins if it's below these rows.
internal fn Versions.reaching(self, rule: Rule<Outcome>, above: [Row<Outcome>]) -> Region? {
  claim every input: List<Int> {
    (result is some(region) and region.holds(input))
      == (@inputs.holds(input) and reaches(rule, above, input))
  }

  var region = try Region.of(@inputs).within(rule.pattern)
  for row in above { region.exclude(row.rule.pattern) }
  region
}

// Returns an input in the region for which this outcome is neither the old one nor the new one.
fn Versions.stray_in<Outcome: Equal + Copy + Owned>(
  self,
  region: Region,
  outcome: Outcome,
  edit work: Work,
) -> List<Int>? {
  claim if result is some(input) {
    region.holds(input) and not @is_old_or_new(outcome, input)
  } else {
    every input: List<Int> {
      if region.holds(input) { @is_old_or_new(outcome, input) }
    }
  }

  input_without_outcome(
    region,
    [@current.rows[..], @wanted.rows[..]],
    @unmatched,
    outcome,
    edit work,
  )
}

// Returns an input in the region to which none of the tables gives this outcome.
// allow(deep-input): it goes one level deeper for each table, and there are at most two.
internal fn input_without_outcome<Outcome: Equal + Copy + Owned>(
  region: Region,
  tables: [[Row<Outcome>]],
  unmatched: Outcome,
  outcome: Outcome,
  edit work: Work,
) -> List<Int>? {
  claim if result is some(input) {
    region.holds(input) and not any_gives(tables, unmatched, outcome, input)
  } else {
    every input: List<Int> {
      if region.holds(input) { any_gives(tables, unmatched, outcome, input) }
    }
  }

  decreases tables.size

  example = try region.example()
  rows = tables.first() else return example
  work.spend(:row, rows.size)
  var rest = copy region
  for at, row in rows {
    invariant every input: List<Int> {
      rest.holds(input) == (region.holds(input) and misses(rows[..at], input))
    }

    invariant every input: List<Int> {
      if region.holds(input) and not rest.holds(input) {
        any_gives(tables, unmatched, outcome, input)
      }
    }

    rule = row.rule
    if not rule.pattern.overlaps(rest.bounds) { continue }
    if rule.outcome != outcome
        and part_within(rest, rule, edit work) is some(won)
        and input_without_outcome(won, tables[1..], unmatched, outcome, edit work) is some(input) {
      return input
    }

    if rule.pattern.covers(rest.bounds) { return none }
    rest.exclude(rule.pattern)
  }

  if unmatched == outcome {
    none
  } else {
    input_without_outcome(rest, tables[1..], unmatched, outcome, edit work)
  }
}

fn part_within<Outcome: Owned>(region: Region, rule: Rule<Outcome>, edit work: Work) -> Region? {
  work.spend(:cut)
  work.spend(:hole, region.holes.size)
  region.within(rule.pattern)
}

// The claims are written in these terms.

// What some rows do with an input: the first that matches decides.
pub spec fn outcome_of<Outcome: Owned>(
  rows: [Row<Outcome>],
  unmatched: Outcome,
  input: [Int],
) -> Outcome {
  if rows.find_where(row => row.rule.pattern.holds(input)) is some(at) {
    rows[at].rule.outcome
  } else {
    unmatched
  }
}

pub spec fn Versions.is_old_or_new<Outcome: Equal + Owned>(
  self,
  outcome: Outcome,
  input: [Int],
) -> Bool {
  outcome == outcome_of(@current.rows, @unmatched, input)
    or outcome == outcome_of(@wanted.rows, @unmatched, input)
}

// Any outcome will do for an input that can't arrive.
pub spec fn Versions.accepts<Outcome: Equal + Owned>(self, outcome: Outcome, input: [Int]) -> Bool {
  if @inputs.holds(input) { @is_old_or_new(outcome, input) }
}

pub spec fn Versions.allows<Outcome: Equal + Owned>(
  self,
  rows: [Row<Outcome>],
  input: [Int],
) -> Bool {
  @accepts(outcome_of(rows, @unmatched, input), input)
}

spec fn misses<Outcome: Owned>(rows: [Row<Outcome>], input: [Int]) -> Bool {
  every row in rows { not row.rule.pattern.holds(input) }
}

spec fn reaches<Outcome: Owned>(rule: Rule<Outcome>, above: [Row<Outcome>], input: [Int]) -> Bool {
  rule.pattern.holds(input) and misses(above, input)
}

spec fn any_gives<Outcome: Equal + Owned>(
  tables: [[Row<Outcome>]],
  unmatched: Outcome,
  outcome: Outcome,
  input: [Int],
) -> Bool {
  any rows in tables { outcome_of(rows, unmatched, input) == outcome }
}

spec fn outcome_around<Outcome: Owned>(
  above: [Row<Outcome>],
  middle: Rule<Outcome>?,
  below: [Row<Outcome>],
  unmatched: Outcome,
  input: [Int],
) -> Outcome {
  if not misses(above, input) { return outcome_of(above, unmatched, input) }
  if middle is some(rule) and rule.pattern.holds(input) { return rule.outcome }
  outcome_of(below, unmatched, input)
}

proof fn reads_in_parts<Outcome: Equal + Owned>(
  above: [Row<Outcome>],
  slot: Size,
  middle: Rule<Outcome>?,
  below: [Row<Outcome>],
  unmatched: Outcome,
  input: [Int],
) {
  spec rows = if middle is some(rule) {
    above + [Row { slot, rule }] + below
  } else {
    above + below
  }

  claim outcome_of(rows, unmatched, input) == outcome_around(above, middle, below, unmatched, input)
}
