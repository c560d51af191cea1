// Proposes a plan. Nothing here is trusted, since every plan is replayed before it's returned.
import ../model/device { Device }
import ../model/rules { Step }
import ../model/versions { Versions }
import ./blocked { Blocked, Reason, StuckRow, WaitingRule }
import ./layout { Journal }
import ./ordering { Draft, order }
import ./search { search }

pub fn propose(versions: Versions<Int>, device: Device<Int>, effort: Int) -> List<Step<Int>>
    fails Blocked {
  capacity = device.max_rows()
  if versions.wanted.rows.size > capacity { fail overflow(versions, capacity) }

  draft = order(versions, versions.current, capacity)
  var edits = copy draft.edits
  if not draft.is_finished() {
    match search(versions, draft.table, capacity, effort) {
      :found(rest) => edits.extend(rest)
      :impossible => fail blockage(versions, draft, capacity, :impossible)
      :gave_up => fail blockage(versions, draft, capacity, :gave_up)
    }
  }

  var journal = Journal { table: versions.current }
  journal.carry_out(edits, device)
  journal.steps
}

fn overflow(versions: Versions<Int>, capacity: Int) -> Blocked {
  Blocked {
    reason: :too_many_rules,
    stuck: [],
    waiting: versions.wanted.rows[capacity..].map(row => WaitingRule {
      position: row.slot,
      name: row.rule.name,
    }),
    enough_capacity: enough_capacity(versions, versions.wanted.rows.size - 1),
  }
}

fn blockage(versions: Versions<Int>, draft: Draft, capacity: Int, reason: Reason) -> Blocked {
  stuck = draft.stuck(versions).map(((entry, input)) => StuckRow {
    slot: entry.slot else panic("a row that's leaving came from the table"),
    name: entry.rule.name,
    input,
  })

  waiting = draft.waiting().map(entry => WaitingRule {
    position: entry.position else panic("a rule that's waiting is wanted"),
    name: entry.rule.name,
  })

  Blocked { reason, stuck, waiting, enough_capacity: enough_capacity(versions, capacity) }
}

// Bisects for a capacity that works. Room for both versions at once always does.
fn enough_capacity(versions: Versions<Int>, too_small: Int) -> Int {
  var low = too_small, high = versions.current.rows.size + versions.wanted.rows.size
  while high - low > 1 {
    middle = low + (high - low) / 2
    if order(versions, versions.current, middle).is_finished() {
      high = middle
    } else {
      low = middle
    }
  }

  high
}
