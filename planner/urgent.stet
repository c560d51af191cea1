// Gets one rule into its slot, and into effect, ahead of the rest of the change.
part of planner

// No write can be made until there's a plan, so the work of hurrying a rule is limited. This is
// about 4 s of it. A large or tangled change gets twice the work of its usual plan, if that's more.
const least_work_limit = 700_000_000

// Each time that the effort goes this far beyond the default, the limit grows by as much again.
// That has to be steep, since more effort also lets each attempt that fails go on for longer.
const effort_per_work_limit = 1_000_000

fn work_limit(effort: Int, usual_work: Int) -> Int {
  multiple = 1 + max(effort - default_effort, 0) / effort_per_work_limit
  max(least_work_limit, 2 * usual_work).saturating_mul(multiple)
}

// A request with an urgent rule.
type Rush { versions: Versions<Int>, site: Site, effort: Int, urgent: Row<Int>, effect: Effect }

// The best plan so far, and the openings that have been tried for a better one.
type Contest { best: List<Step<Int>>, timing: Timing, tried: Set<List<Step<Int>>> = Set() }

// How many writes it takes for the urgent rule to be in, and to take effect.
data Timing { slot: Int, effect: Int }

fn Timing.beats(self, other: Timing) -> Bool {
  @slot <= other.slot and @effect <= other.effect and self != other
}

// Returns a plan in which the rule at this position is in sooner or takes effect sooner than in the
// usual one, and does neither later. If it finds none, it returns the usual one.
pub fn hurry(
  versions: Versions<Int>,
  site: Site,
  effort: Int,
  position: Int,
  usual: Proposal,
) -> List<Step<Int>> {
  claim if site.given[position] is some(slot) { settles_as_soon(result, usual.steps, slot) }
  claim takes_effect_as_soon(versions, position, result, usual.steps)

  slot = site.given[position] else panic("an urgent rule is given a slot")
  urgent = Row { slot, rule: versions.wanted.rows[position].rule }
  rush = Rush { versions, site, effort, urgent, effect: Effect.of(versions, position) }
  timing = rush.timing(usual.steps)
  if timing.effect == 0 and rush.is_in(versions.current) { return usual.steps }

  // Only this last comparison is proved, so the ways of finding a plan can change freely.
  var work = Work.limited_to(work_limit(effort, usual.work))
  best = rush.best_plan(Contest { best: usual.steps, timing }, edit work)
  if rush.timing(best).beats(timing) { best } else { usual.steps }
}

// Tries the ways to start a plan, best first.
fn Rush.best_plan(self, take contest: Contest, edit work: Work) -> List<Step<Int>> {
  lead = copy contest.best[..min(contest.timing.slot, contest.timing.effect)]
  if @try_from([], edit contest, edit work) { return contest.best }

  // Going in first can put off the effect, if another row gives the rule's inputs the same outcome.
  // With that row, the effect doesn't even have to wait until there's room for the rule.
  effective = Remedy.all.filter_map(remedy => @with_effect([], remedy, edit work))

  // Once the usual plan has the rule in or in effect, hurrying the other can't put that off.
  for start in Set.of(effective + [lead]) {
    if not start.is_empty() and @try_from(start, edit contest, edit work) { return contest.best }
  }

  for opening in effective { @try_opening(opening, edit contest, edit work) }
  contest.best
}

// Goes on from these writes until the rule is in, and then in effect. It says whether the best plan
// now does both as soon as that.
fn Rush.try_from(self, start: [Step<Int>], edit contest: Contest, edit work: Work) -> Bool {
  versions = @one_way_from(@table_after(start))
  inserted = start + (put_in(versions, @site, @urgent.slot, edit work) else return false)
  for remedy in Remedy.all {
    opening = @with_effect(inserted, remedy, edit work) else continue
    @try_opening(opening, edit contest, edit work)
    if contest.timing.slot <= inserted.size and contest.timing.effect <= opening.size {
      return true
    }
  }

  @try_opening(inserted, edit contest, edit work)
  false
}

fn Rush.with_effect(self, start: [Step<Int>], remedy: Remedy, edit work: Work) -> List<Step<Int>>? {
  table = @table_after(start)
  site = @site_for(table)
  start + try put_in_effect(@versions, table, site, @urgent, @effect, remedy, edit work)
}

fn Rush.try_opening(self, opening: [Step<Int>], edit contest: Contest, edit work: Work) {
  if contest.tried.has(opening) or not @earliest_after(opening).beats(contest.timing) { return }
  contest.tried.add(opening)
  reordered = if work.is_used_up() { @brought_forward(opening, contest.best) } else { none }
  steps = (reordered else @plan_after(opening, edit work)) else return
  timing = @timing(steps)
  if timing.beats(contest.timing) { (contest.best, contest.timing) = (steps, timing) }
}

fn Rush.timing(self, steps: [Step<Int>]) -> Timing {
  Timing {
    slot: writes_until_settled(steps, @urgent.slot),
    effect: @effect.writes_needed(@versions.current, steps),
  }
}

// No plan that starts with these writes can do better than this.
fn Rush.earliest_after(self, opening: [Step<Int>]) -> Timing {
  var timing = @timing(opening)
  if not @is_in(@table_after(opening)) { timing.slot = opening.size + 1 }
  timing
}

// Adds the rest of the change to an opening, if there's room.
fn Rush.plan_after(self, opening: [Step<Int>], edit work: Work) -> List<Step<Int>>? {
  table = @table_after(opening)
  steps = opening + try @rest_from(@versions, table, edit work)
  is_lifted = @effect.laggard(table, edit work) is none and @timing(steps).effect > opening.size
  if not is_lifted { return steps }
  rest = @rest_from(@one_way_from(table), table, edit work) else return steps
  opening + rest
}

// Moves an opening's writes to the front of a plan that has them, if that's safe and there's room.
// It takes no planning, and from the last of those writes on, the two plans have the same tables.
fn Rush.brought_forward(self, opening: [Step<Int>], steps: [Step<Int>]) -> List<Step<Int>>? {
  var rest = copy steps, passed = 0
  for step in opening {
    at = try rest.find_where(other => other.slot == step.slot)
    if rest.remove(at) != step { return none }
    passed = max(passed - 1, at)
  }

  var table = @table_after(opening)
  for step in rest[..passed] {
    if @versions.find_stray_uncounted(table, step) is not none { return none }
    table.apply(step)
    if table.rows.size > @site.capacity { return none }
  }

  opening + rest
}

// With a safe table as the old version, no input that has its new outcome there can go back.
fn Rush.one_way_from(self, table: Table<Int>) -> Versions<Int> {
  Versions { ..@versions, current: table }
}

// Where there's room for both versions, this finds a plan even if no work is left.
fn Rush.rest_from(
  self,
  versions: Versions<Int>,
  table: Table<Int>,
  edit work: Work,
) -> List<Step<Int>>? {
  // The lock can leave a stretch short on a roomy device. Trying every trade there could take
  // longer than making all of the usual plan's writes.
  site = @site_for(table)
  tries = spare_tries(@versions, @effort)

  // Direct writes get the first call on the work, since they're the likelier to find room.
  direct = direct_plan(versions, table, site, edit work, tries)
  draft = order(versions, table, Limits.of(site, table), edit work, tries)
  plan_from(versions, table, site, draft, direct, @effort) catch _ { return none }
}

// Once the rule is in, its slot is locked, so that later writes leave it there.
fn Rush.site_for(self, table: Table<Int>) -> Site {
  if not @is_in(table) { return @site }
  Site { ..@site, locked: @site.locked.union(Values.exactly(@urgent.slot)) }
}

fn Rush.is_in(self, table: Table<Int>) -> Bool { table.get(@urgent.slot) == @urgent.rule }

fn Rush.table_after(self, steps: [Step<Int>]) -> Table<Int> {
  var table = copy @versions.current
  for step in steps { table.apply(step) }
  table
}

// How many steps there are, up to and including the last that writes to this slot.
fn writes_until_settled(steps: [Step<Int>], slot: Int) -> Int {
  if steps.find_last_where(step => step.slot == slot) is some(last) { last + 1 } else { 0 }
}

// These steps make their last write to the slot no later than the others do.
pub spec fn settles_as_soon<Outcome: Owned>(
  steps: [Step<Outcome>],
  others: [Step<Outcome>],
  slot: Int,
) -> Bool {
  every at, step in steps {
    if step.slot == slot {
      any later in at..others.size { others[later].slot == slot }
    }
  }
}
