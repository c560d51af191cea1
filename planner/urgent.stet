// Gets one rule into its slot, and into effect, ahead of the rest of the change.
//
// An opening is the first writes of a plan. `best_plan` says which ones are tried, opening.stet
// works out their writes, and remainder.stet adds the rest of the change to each.
part of planner

// No write can be made until there's a plan, so the work of hurrying a rule is limited. This is
// about 4 s of it. A large or tangled change gets twice the work of its usual plan, if that's more.
const least_work_limit = 700_000_000

// Each time that the effort goes this far beyond the default, the limit grows by as much again.
// That has to be steep, since more effort also lets each attempt that fails go on for longer.
const effort_per_work_limit = 1_000_000

fn work_limit(effort: Int, usual_work: Int) -> Int {
  multiple = 1 + max(effort - default_effort, 0) / effort_per_work_limit
  max(least_work_limit, 2 * usual_work).saturating_mul(multiple)
}

// A request with an urgent rule.
type Rush { versions: Versions<Int>, site: Site, effort: Int, urgent: Row<Int>, effect: Effect }

// The best plan so far, and the openings that have been tried for a better one.
type Contest { best: List<Step<Int>>, timing: Timing, tried: Set<List<Step<Int>>> = Set() }

// How many writes it takes for the urgent rule to be in, and to take effect.
data Timing { slot: Int, effect: Int }

fn Timing.is_as_soon_as(self, other: Timing) -> Bool {
  @slot <= other.slot and @effect <= other.effect
}

fn Timing.beats(self, other: Timing) -> Bool { @is_as_soon_as(other) and self != other }

// Returns a plan in which the rule at this position is in sooner or takes effect sooner than in the
// usual one, and does neither later. If it finds none, it returns the usual one.
pub fn hurry(
  versions: Versions<Int>,
  site: Site,
  effort: Int,
  position: Int,
  usual: Proposal,
) -> List<Step<Int>> {
  claim if site.given[position] is some(slot) { settles_as_soon(result, usual.steps, slot) }
  claim takes_effect_as_soon(versions, position, result, usual.steps)

  slot = site.given[position] else panic("an urgent rule is given a slot")
  urgent = Row { slot, rule: versions.wanted.rows[position].rule }
  rush = Rush { versions, site, effort, urgent, effect: Effect.of(versions, position) }
  timing = rush.timing(usual.steps)
  if timing.effect == 0 and rush.is_in(versions.current) { return usual.steps }

  // Only this last comparison is proved, so the ways of finding a plan can change freely.
  var work = Work.limited_to(work_limit(effort, usual.work))
  best = rush.best_plan(Contest { best: usual.steps, timing }, edit work)
  if rush.timing(best).beats(timing) { best } else { usual.steps }
}

// What an opening does before it puts the rule in, in the order that they're tried.
type Lead =
  // The rule goes in as soon as it can.
  | nothing
  // Going in first can put off the effect, if another row gives the rule's inputs the same outcome.
  // So this gets the effect first, by each remedy.
  | effect
  // The usual plan's writes until the rule is in or in effect. Hurrying the other can't put that
  // off.
  | usual_writes

// After each lead, it puts the rule in, and then into effect by each remedy. Failing that, it tries
// to hurry just the slot, and last of all just the effect.
//
// It stops once the best plan has the rule in and in effect as soon as such a full opening does.
// It doesn't stop when the work is used up, since the openings then fail quickly, and those that
// it already has can still be completed.
fn Rush.best_plan(self, take contest: Contest, edit work: Work) -> List<Step<Int>> {
  usual_writes = copy contest.best[..min(contest.timing.slot, contest.timing.effect)]
  var started = Set<List<Step<Int>>>(), just_the_effect = List<List<Step<Int>>>()
  for lead in Lead.all {
    starts: List<List<Step<Int>>> = match lead {
      :nothing => [[]]
      :effect => Remedy.all.filter_map(remedy => @with_effect([], remedy, edit work))
      :usual_writes => [usual_writes]
    }

    for start in starts {
      if started.has(start) { continue }
      started.add(start)
      just_the_slot = @with_rule_in(start, edit work) else continue
      for remedy in Remedy.all {
        full = @with_effect(just_the_slot, remedy, edit work) else continue
        @try_opening(full, edit contest, edit work)
        if contest.timing.is_as_soon_as(Timing { slot: just_the_slot.size, effect: full.size }) {
          return contest.best
        }
      }

      @try_opening(just_the_slot, edit contest, edit work)
    }

    if lead is :effect { just_the_effect = starts }
  }

  // If another row can give the effect, that needn't wait until there's room for the rule.
  for opening in just_the_effect { @try_opening(opening, edit contest, edit work) }
  contest.best
}

// Adds the writes that put the rule in its slot. No input goes back from its new outcome in them.
fn Rush.with_rule_in(self, start: [Step<Int>], edit work: Work) -> List<Step<Int>>? {
  start + try put_in(@one_way_from(@table_after(start)), @site, @urgent.slot, edit work)
}

// Adds the writes that put the rule into effect.
fn Rush.with_effect(self, start: [Step<Int>], remedy: Remedy, edit work: Work) -> List<Step<Int>>? {
  table = @table_after(start)
  site = @site_for(table)
  start + try put_in_effect(@versions, table, site, @urgent, @effect, remedy, edit work)
}

// Completes an opening that may beat the best plan, and keeps the result if it does.
fn Rush.try_opening(self, opening: [Step<Int>], edit contest: Contest, edit work: Work) {
  if contest.tried.has(opening) or not @earliest_after(opening).beats(contest.timing) { return }
  contest.tried.add(opening)
  steps = @completed(opening, contest.best, edit work) else return
  timing = @timing(steps)
  if timing.beats(contest.timing) { (contest.best, contest.timing) = (steps, timing) }
}

fn Rush.timing(self, steps: [Step<Int>]) -> Timing {
  Timing {
    slot: writes_until_settled(steps, @urgent.slot),
    effect: @effect.writes_needed(@versions.current, steps),
  }
}

// No plan that starts with these writes can do better than this.
fn Rush.earliest_after(self, opening: [Step<Int>]) -> Timing {
  var timing = @timing(opening)
  if not @is_in(@table_after(opening)) { timing.slot = opening.size + 1 }
  timing
}

// With a safe table as the old version, no input that has its new outcome there can go back.
fn Rush.one_way_from(self, table: Table<Int>) -> Versions<Int> {
  Versions { ..@versions, current: table }
}

// Once the rule is in, its slot is locked, so that later writes leave it there.
fn Rush.site_for(self, table: Table<Int>) -> Site {
  if not @is_in(table) { return @site }
  Site { ..@site, locked: @site.locked.union(Values.exactly(@urgent.slot)) }
}

fn Rush.is_in(self, table: Table<Int>) -> Bool { table.get(@urgent.slot) == @urgent.rule }

fn Rush.table_after(self, steps: [Step<Int>]) -> Table<Int> {
  var table = copy @versions.current
  for step in steps { table.apply(step) }
  table
}

// How many steps there are, up to and including the last that writes to this slot.
fn writes_until_settled(steps: [Step<Int>], slot: Int) -> Int {
  if steps.find_last_where(step => step.slot == slot) is some(last) { last + 1 } else { 0 }
}

// These steps make their last write to the slot no later than the others do.
pub spec fn settles_as_soon<Outcome: Owned>(
  steps: [Step<Outcome>],
  others: [Step<Outcome>],
  slot: Int,
) -> Bool {
  every at, step in steps {
    if step.slot == slot {
      any later in at..others.size { others[later].slot == slot }
    }
  }
}
