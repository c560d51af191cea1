// Gets one rule into its slot ahead of the rest of the change.
part of planner

// Returns a plan that has the rule at this position in sooner than the usual one does, or else the
// usual one. Once the rule is in, its slot is locked, so the rest of the plan leaves it there.
pub fn hurry(
  versions: Versions<Int>,
  site: Site,
  effort: Int,
  position: Int,
  take usual: List<Step<Int>>,
) -> List<Step<Int>> {
  claim if site.given[position] is some(slot) { settles_as_soon(result, old usual, slot) }
  claim takes_effect_as_soon(versions, position, result, old usual)

  slot = site.given[position] else panic("an urgent rule is given a slot")
  rule = versions.wanted.rows[position].rule
  if versions.current.get(slot) == rule { return usual }

  opening = write_first(versions, site, slot) else return usual
  if writes_until_settled(opening.steps, slot) >= writes_until_settled(usual, slot) { return usual }

  held = Site { ..site, locked: site.locked.union(Values.exactly(slot)) }

  // The lock can leave a stretch short on a roomy device. Trying every trade there could take
  // longer than making all of the usual plan's writes.
  tries = spare_tries(versions, effort)
  draft = order(versions, opening.table, Limits.of(held, opening.table), tries)
  rest = plan_from(versions, opening.table, held, draft, effort, tries) catch _ { return usual }
  if rest.any(step => step.slot == slot) { panic("the planner wrote to a slot that it had locked") }
  opening.steps + rest
}

// How many steps there are, up to and including the last that writes to this slot.
fn writes_until_settled(steps: [Step<Int>], slot: Int) -> Int {
  if steps.find_last_where(step => step.slot == slot) is some(last) { last + 1 } else { 0 }
}

// These steps make their last write to the slot no later than the others do.
pub spec fn settles_as_soon<Outcome: Owned>(
  steps: [Step<Outcome>],
  others: [Step<Outcome>],
  slot: Int,
) -> Bool {
  every at, step in steps {
    if step.slot == slot {
      any later in at..others.size { others[later].slot == slot }
    }
  }
}
