// Works out when a wanted rule takes effect. That's from the write after which every input that it
// wins in the wanted table has its new outcome until the plan ends.
import ./region { Region }
import ./rules { Row, Rule, Step, Table, rows_after, written }
import ./versions { Versions, input_without_outcome, is_idle_step, near_region, outcome_of }
import ./work { Work }

// What a wanted rule is there to do. `won` is none if it plainly wins no input.
pub type Effect { won: Region?, outcome: Int, unmatched: Int }

pub fn Effect.of(versions: Versions<Int>, position: Int) -> Effect {
  claim every rows: List<Row<Int>> {
    result.holds_in(rows) == is_in_effect(versions, position, rows)
  }

  rule = versions.wanted.rows[position].rule
  won = versions.reaching(rule, versions.wanted.rows[..position])
  Effect { won, outcome: rule.outcome, unmatched: versions.unmatched }
}

// Returns one of the rule's inputs to which the table doesn't give its new outcome.
pub fn Effect.laggard(self, table: Table<Int>, edit work: Work) -> List<Int>? {
  claim if result is some(input) { @lags(table.rows, input) } else { @holds_in(table.rows) }

  @laggard_in(try @won, table, edit work)
}

// The same, among the inputs that another rule matches.
fn Effect.laggard_under(self, rule: Rule<Int>?, table: Table<Int>, edit work: Work) -> List<Int>? {
  claim if result is some(input) {
    @lags(table.rows, input)
  } else {
    every input: List<Int> {
      if rule is some(own) and own.pattern.holds(input) { not @lags(table.rows, input) }
    }
  }

  @laggard_in(try (try @won).within((try rule).pattern), table, edit work)
}

fn Effect.laggard_in(self, region: Region, table: Table<Int>, edit work: Work) -> List<Int>? {
  claim if result is some(input) {
    region.holds(input) and outcome_of(table.rows, @unmatched, input) != @outcome
  } else {
    every input: List<Int> {
      if region.holds(input) { outcome_of(table.rows, @unmatched, input) == @outcome }
    }
  }

  near = near_region(table, region, edit work)
  input_without_outcome(region, [near.rows[..]], @unmatched, @outcome, edit work)
}

// How many of the steps it takes. That's one more than there are, if they don't get there.
pub fn Effect.writes_needed(self, start: Table<Int>, steps: [Step<Int>]) -> Int {
  claim 0 <= result <= steps.size + 1
  claim every done in result..=steps.size { @holds_in(rows_after(start.rows, steps[..done])) }
  claim result == 0 or not @holds_in(rows_after(start.rows, steps[..result - 1]))

  var work = Work.unlimited()
  var table = copy start, laggard = @laggard(start, edit work)
  var needed = Int(laggard is not none)
  for at, step in steps {
    invariant identical(table.rows, rows_after(start.rows, steps[..at]))

    // `needed` is the answer for the steps so far.
    invariant every done in needed..=at { @holds_in(rows_after(start.rows, steps[..done])) }
    invariant needed == 0 or not @holds_in(rows_after(start.rows, steps[..needed - 1]))

    laggard = @laggard_after(edit table, step, laggard, edit work)
    if laggard is not none { needed = at + 2 }
  }

  needed
}

// Makes a write, and returns a laggard, given one from before it. That's quicker than a fresh look.
fn Effect.laggard_after(
  self,
  edit table: Table<Int>,
  step: Step<Int>,
  last: List<Int>?,
  edit work: Work,
) -> List<Int>? {
  proved require if last is some(input) { @lags(table.rows, input) } else { @holds_in(table.rows) }
  claim identical(table.rows, written(old table.rows, step))
  claim if result is some(input) { @lags(table.rows, input) } else { @holds_in(table.rows) }

  before: Rule<Int>? = table.get(step.slot)
  is_idle = is_idle_step(table, step)
  table.apply(step)
  if is_idle { return last }
  input = last else {
    return @laggard_under(before, table, edit work)
      else @laggard_under(step.after, table, edit work)
  }

  outcome = table.winner(input)?.rule.outcome else @unmatched
  if outcome == @outcome { @laggard(table, edit work) } else { input }
}

// The claims are written in these terms.

spec fn Effect.lags(self, rows: [Row<Int>], input: [Int]) -> Bool {
  @won is some(region) and region.holds(input) and outcome_of(rows, @unmatched, input) != @outcome
}

pub spec fn Effect.holds_in(self, rows: [Row<Int>]) -> Bool {
  every input: List<Int> { not @lags(rows, input) }
}

// Whenever these steps leave the rule out of effect, the others do too, then or later.
pub spec fn takes_effect_as_soon(
  versions: Versions<Int>,
  position: Int,
  steps: [Step<Int>],
  others: [Step<Int>],
) -> Bool {
  start = versions.current.rows
  every done in 0..=steps.size {
    is_in_effect(versions, position, rows_after(start, steps[..done]))
      or any later in done..=others.size {
        not is_in_effect(versions, position, rows_after(start, others[..later]))
      }
  }
}

// Each input that the wanted rule at this position wins gets its new outcome from these rows.
pub spec fn is_in_effect(versions: Versions<Int>, position: Int, rows: [Row<Int>]) -> Bool {
  wanted = versions.wanted.rows
  every input: List<Int> {
    if versions.inputs.holds(input)
        and wanted.find_where(row => row.rule.pattern.holds(input)) == position {
      outcome_of(rows, versions.unmatched, input) == outcome_of(wanted, versions.unmatched, input)
    }
  }
}
