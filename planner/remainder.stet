// Adds the rest of the change to an opening, which is the first writes of an urgent rule's plan.
part of planner

// Returns a whole plan that starts with the opening, or none if it finds no room for one. `known`
// is a plan for the same change. With no work left, reordering that is better than planning again,
// since a plan that's cut short tends to put off the rule's effect.
fn Rush.completed(
  self,
  opening: [Step<Int>],
  known: [Step<Int>],
  edit work: Work,
) -> List<Step<Int>>? {
  if work.is_used_up() and @brought_forward(opening, known) is some(steps) { return steps }
  @plan_after(opening, edit work)
}

// The first try lets each input go back to its old outcome, which gives the most ways to find room.
// But that can lift a rule that the opening had put into effect. If it does, a second try forbids
// going back. It may find no room, and then the first try stands.
fn Rush.plan_after(self, opening: [Step<Int>], edit work: Work) -> List<Step<Int>>? {
  table = @table_after(opening)
  steps = opening + try @rest_from(@versions, table, edit work)
  is_lifted = @effect.laggard(table, edit work) is none and @timing(steps).effect > opening.size
  if not is_lifted { return steps }
  rest = @rest_from(@one_way_from(table), table, edit work) else return steps
  opening + rest
}

// Where there's room for both versions, this finds a plan even if no work is left.
fn Rush.rest_from(
  self,
  versions: Versions<Int>,
  table: Table<Int>,
  edit work: Work,
) -> List<Step<Int>>? {
  // The lock can leave a stretch short on a roomy device. Trying every trade there could take
  // longer than making all of the usual plan's writes.
  site = @site_for(table)
  tries = spare_tries(@versions, @effort)

  // Direct writes get the first call on the work, since they're the likelier to find room.
  direct = direct_plan(versions, table, site, edit work, tries)
  draft = order(versions, table, Limits.of(site, table), edit work, tries)
  plan_from(versions, table, site, draft, direct, @effort) catch _ { return none }
}

// Moves an opening's writes to the front of a plan that has them, if that's safe and there's room.
fn Rush.brought_forward(self, opening: [Step<Int>], steps: [Step<Int>]) -> List<Step<Int>>? {
  // The first `overtaken` of the rest used to come before one of the opening's writes. Once they're
  // made, the two plans have the same tables, so only they have to be checked again.
  var rest = copy steps, overtaken = 0
  for step in opening {
    at = try rest.find_where(other => other.slot == step.slot)
    if rest.remove(at) != step { return none }

    // If this write was itself overtaken, that leaves one fewer. If not, it overtakes `at` others.
    overtaken = max(overtaken - 1, at)
  }

  var table = @table_after(opening)
  for step in rest[..overtaken] {
    if @versions.find_stray_uncounted(table, step) is not none { return none }
    table.apply(step)
    if table.rows.size > @site.capacity { return none }
  }

  opening + rest
}
