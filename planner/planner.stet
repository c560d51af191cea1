// Proposes a plan. Nothing here is trusted, since every plan is replayed before it's returned.
part offers, remainder, urgent

import ../model/device { largest_slot }
import ../model/effect { Effect, takes_effect_as_soon }
import ../model/rules { Row, Step, Table, slots_of }
import ../model/values { Span, Values }
import ../model/versions { Versions }
import ../model/work { Work }
import ./blocked { Blocked, MisplacedRow, Reason, StuckRow, WaitingRule }
import ./direct { write_directly }
import ./layout { Journal }
import ./limits { Limits, Stretch }
import ./opening { Remedy, put_in, put_in_effect }
import ./ordering { Draft, order, order_uncounted }
import ./search { search }
import ./site { Site, unlocked_between }

pub const default_effort = 10_000_000

// A plan, and the work that went into it, apart from any search.
pub data Proposal { steps: List<Step<Int>>, work: Int }

pub fn propose(versions: Versions<Int>, site: Site, effort: Int) -> Proposal fails Blocked {
  require site.given.size == versions.wanted.rows.size

  spec taken = slots_of(versions.current.rows)

  claim if site.is_valid_for(taken) and site.holds_both(taken) { succeeds }

  // Together these say that a device with the room that a refusal asks for isn't refused.
  claim if is_enough(versions, site) { succeeds }
  claim if fails Blocked(blocked) { has_true_advice(versions, site, blocked) }

  // With no given or locked slots, it always offers a capacity, and as many slots.
  claim if not site.has_given_slots() and site.locked.spans.is_empty() and fails Blocked(blocked) {
    offers_as_one(blocked)
  }

  claim if fails Blocked(blocked) {
    not blocked.stuck.is_empty()
      or not blocked.waiting.is_empty()
      or not blocked.misplaced.is_empty()
  }

  claim if fails Blocked(blocked) and not site.has_given_slots() { blocked.misplaced.is_empty() }
  claim if fails Blocked(blocked) { (blocked.reason is :too_many_rules) == not site.fits() }

  claim if fails Blocked(blocked) {
    every row in blocked.stuck { versions.inputs.holds(row.input) }
  }

  // A stuck row is one that the current table has, in that slot and by that name.
  claim if fails Blocked(blocked) {
    every row in blocked.stuck {
      any held in versions.current.rows { held.slot == row.slot and held.rule.name == row.name }
    }
  }

  if not site.fits() { fail overflow(versions, site, effort) }

  // Each has a count of its own, so that the prover sees the same calls as `is_enough` makes.
  var ordering_work = Work.unlimited(), direct_work = Work.unlimited()
  draft = order(versions, versions.current, Limits.of(site, versions.current), edit ordering_work)
  direct = direct_plan(versions, versions.current, site, edit direct_work)
  prove draft.is_finished()
    == order_uncounted(versions, versions.current, Limits.of(site, versions.current)).is_finished()
  prove (direct is not none) == has_direct_plan(versions, site)
  prove if is_enough(versions, site) { draft.is_finished() or direct is not none }
  steps = plan_from(versions, versions.current, site, draft, direct, effort) catch reason {
    fail blockage(versions, site, draft, effort, reason)
  }

  Proposal { steps, work: ordering_work.spent + direct_work.spent }
}

// Plans from a safe table of current and wanted rules, given the ordering and any direct plan that
// start there.
fn plan_from(
  versions: Versions<Int>,
  start: Table<Int>,
  site: Site,
  draft: Draft,
  direct: List<Step<Int>>?,
  effort: Int,
) -> List<Step<Int>> fails Reason {
  var edits = copy draft.edits
  if not draft.is_finished() {
    if direct is some(steps) { return steps }
    match search(versions, start, site, draft, effort) {
      :found(rest) => edits.extend(rest)
      :impossible => fail :impossible
      :gave_up => fail :gave_up
    }
  }

  var shifting = Journal { table: start, can_replace: site.can_replace }
  shifting.finish(edits, site, limit: direct?.size)
  if direct is some(steps) and steps.size < shifting.steps.size { steps } else { shifting.steps }
}

// Writes what it can directly, and shifts rows for the rest.
fn direct_plan(
  versions: Versions<Int>,
  start: Table<Int>,
  site: Site,
  edit work: Work,
  most_tries: Int? = none,
) -> List<Step<Int>>? {
  var journal = write_directly(versions, start, site, edit work)
  rest = order(versions, journal.table, Limits.of(site, journal.table), edit work, most_tries)
  if not rest.is_finished() { return none }
  journal.finish(rest.edits, site)
  journal.steps
}

// The rules left over are the last of each gap that's too short, and the last beyond the capacity.
// A locked row is already there, so it's never one of them.
fn overflow(versions: Versions<Int>, site: Site, effort: Int) -> Blocked {
  claim has_true_advice(versions, site, result)
  claim result.reason is :too_many_rules and result.stuck.is_empty() and result.misplaced.is_empty()
  claim if result.waiting.is_empty() {
    site.given.size <= site.capacity and every gap in site.gaps() { site.excess(gap) <= 0 }
  }

  var left_over = List<Int>()
  gaps = site.gaps()
  for at, gap in gaps {
    invariant left_over.is_empty() == gaps[..at].all(other => site.excess(other) <= 0)

    excess = site.excess(gap)
    if excess > 0 {
      left_over.append(List.filled_by(excess, n => gap.to - excess + n))
    }
  }

  is_left_over = Set.of(left_over)
  kept = List
    .filled_by(site.given.size, position => position)
    .filter(position => not is_left_over.has(position))
    .sorted_by(position => not (site.given[position] is some(slot) and site.locked.has(slot)))
  if kept.size > site.capacity { left_over.extend(kept[site.capacity..]) }
  waiting = left_over.sorted()
    .map(position => WaitingRule { position, name: versions.wanted.rows[position].rule.name })

  with_advice(versions, site, effort, Blocked { reason: :too_many_rules, stuck: [], waiting })
}

fn blockage(
  versions: Versions<Int>,
  site: Site,
  draft: Draft,
  effort: Int,
  reason: Reason,
) -> Blocked {
  claim result.reason == reason and has_true_advice(versions, site, result)
  claim if not site.has_given_slots() and site.locked.spans.is_empty() { offers_as_one(result) }
  claim draft.is_finished()
    or not result.stuck.is_empty()
    or not result.waiting.is_empty()
    or not result.misplaced.is_empty()
  claim every row in result.stuck { draft.is_stuck(versions, row.slot, row.name, row.input) }
  claim site.has_given_slots() or result.misplaced.is_empty()
  claim if draft.is_from(versions.current) {
    every row in result.stuck {
      any held in versions.current.rows { held.slot == row.slot and held.rule.name == row.name }
    }
  }

  stuck = draft.stuck(versions).map(((entry, input)) => StuckRow {
    slot: entry.slot else panic("a row that's leaving came from the table"),
    name: entry.rule.name,
    input,
  })

  waiting = draft.waiting().map(entry => WaitingRule {
    position: entry.position else panic("a rule that's waiting is wanted"),
    name: entry.rule.name,
  })

  misplaced = draft.misplaced(site).map(entry => MisplacedRow {
    slot: entry.slot else panic("a row that's misplaced came from the table"),
    name: entry.rule.name,
    given: entry.given_slot(site.given) else panic("a row that's misplaced is given a slot"),
  })

  with_advice(versions, site, effort, Blocked { reason, stuck, waiting, misplaced })
}
