// Proposes a plan. Nothing here is trusted, since every plan is replayed before it's returned.
import ../model/rules { Step }
import ../model/versions { Versions }
import ./blocked { Blocked, Reason, StuckRow, WaitingRule }
import ./direct { write_directly }
import ./layout { Journal }
import ./limits { Limits, Stretch }
import ./ordering { Draft, order }
import ./search { search }
import ./site { Site }

// With only a few stuck rows, a capacity fails in a try or two for each row of the table. So this
// lets `enough_capacity` finish for such a table, however large it is and whatever the effort.
const failed_tries_per_row = 16

pub fn propose(versions: Versions<Int>, site: Site, effort: Int) -> List<Step<Int>> fails Blocked {
  claim if versions.current.rows.size + versions.wanted.rows.size <= site.max_rows() { succeeds }

  // Together these say that a device with the room that a refusal asks for isn't refused.
  claim if is_enough(versions, site.max_rows()) { succeeds }
  claim if fails Blocked(blocked) { is_enough(versions, blocked.enough_capacity) }

  claim if fails Blocked(blocked) {
    not blocked.stuck.is_empty() or not blocked.waiting.is_empty()
  }

  claim if fails Blocked(blocked) { (blocked.reason is :too_many_rules) == not site.fits() }

  claim if fails Blocked(blocked) {
    every row in blocked.stuck { versions.inputs.holds(row.input) }
  }

  // A stuck row is one that the current table has, in that slot and by that name.
  claim if fails Blocked(blocked) {
    every row in blocked.stuck {
      any held in versions.current.rows { held.slot == row.slot and held.rule.name == row.name }
    }
  }

  capacity = site.max_rows()
  if versions.wanted.rows.size > capacity { fail overflow(versions, capacity, effort) }

  direct = direct_plan(versions, site)
  draft = order(versions, versions.current, Limits.of(site, versions.current))
  var edits = copy draft.edits
  if not draft.is_finished() {
    if direct is some(steps) { return steps }
    match search(versions, site, draft, effort) {
      :found(rest) => edits.extend(rest)
      :impossible => fail blockage(versions, draft, capacity, effort, :impossible)
      :gave_up => fail blockage(versions, draft, capacity, effort, :gave_up)
    }
  }

  var shifting = Journal { table: versions.current, can_replace: site.can_replace }
  shifting.finish(edits, site, limit: direct?.size)
  if direct is some(steps) and steps.size < shifting.steps.size { steps } else { shifting.steps }
}

// Writes what it can directly, and shifts rows for the rest.
fn direct_plan(versions: Versions<Int>, site: Site) -> List<Step<Int>>? {
  var journal = write_directly(versions, site)
  rest = order(versions, journal.table, Limits.of(site, journal.table))
  if not rest.is_finished() { return none }
  journal.finish(rest.edits, site)
  journal.steps
}

fn overflow(versions: Versions<Int>, capacity: Int, effort: Int) -> Blocked {
  claim is_enough(versions, result.enough_capacity)

  Blocked {
    reason: :too_many_rules,
    stuck: [],
    waiting: versions.wanted.rows[capacity..].map(row => WaitingRule {
      position: row.slot,
      name: row.rule.name,
    }),
    enough_capacity: enough_capacity(versions, versions.wanted.rows.size - 1, effort),
  }
}

fn blockage(
  versions: Versions<Int>,
  draft: Draft,
  capacity: Int,
  effort: Int,
  reason: Reason,
) -> Blocked {
  require versions.wanted.rows.size <= capacity
  claim result.reason == reason and is_enough(versions, result.enough_capacity)
  claim draft.is_finished() or not result.stuck.is_empty() or not result.waiting.is_empty()
  claim every row in result.stuck { draft.is_stuck(versions, row.slot, row.name, row.input) }

  stuck = draft.stuck(versions).map(((entry, input)) => StuckRow {
    slot: entry.slot else panic("a row that's leaving came from the table"),
    name: entry.rule.name,
    input,
  })

  waiting = draft.waiting().map(entry => WaitingRule {
    position: entry.position else panic("a rule that's waiting is wanted"),
    name: entry.rule.name,
  })

  Blocked { reason, stuck, waiting, enough_capacity: enough_capacity(versions, capacity, effort) }
}

// Room for both versions at once always works, but a row or two more is usually enough. So this
// goes up in doubling strides, and bisects once it has found a capacity that works. A capacity that
// fails can cost a try for each pair of a stuck row and a spare one, so once failures have used up
// the tries, it settles for the least that's known to work.
fn enough_capacity(versions: Versions<Int>, too_small: Int, effort: Int) -> Int {
  require too_small >= versions.wanted.rows.size - 1
  claim is_enough(versions, result)

  both = versions.current.rows.size + versions.wanted.rows.size
  var low = too_small, high = both, tries_left = failed_tries_per_row * both + effort / both
  while high - low > 1 and tries_left > 0 {
    invariant low >= too_small and is_enough(versions, high)

    trial = low + min(1 + low - too_small, (high - low) / 2)
    draft = order(versions, versions.current, limits_at(versions, trial))
    if draft.is_finished() {
      high = trial
    } else {
      low = trial
      tries_left -= draft.tries
    }
  }

  high
}

fn limits_at(versions: Versions<Int>, capacity: Int) -> Limits {
  (rows, wanted) = (versions.current.rows.size, versions.wanted.rows.size)
  Limits { capacity, stretches: [Stretch { slots: capacity, rows, wanted }] }
}

spec fn is_enough(versions: Versions<Int>, capacity: Int) -> Bool {
  versions.current.rows.size + versions.wanted.rows.size <= capacity
    or (versions.wanted.rows.size <= capacity
      and order(versions, versions.current, limits_at(versions, capacity)).is_finished())
}
