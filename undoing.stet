// Takes a table back through the states that it came through.
import ./model/device { Device }
import ./model/rules { Row, Rule, Step, rows_after, splits_at, written }
import ./replay { can_take, is_safe_plan, is_safe_table }

pub fn undo<Outcome: Copy + Owned>(done: [Step<Outcome>]) -> List<Step<Outcome>> {
  claim undoes(result, done)

  done.reversed().map(step => step.inverse())
}

pub spec fn undoes<Outcome: Owned>(back: [Step<Outcome>], done: [Step<Outcome>]) -> Bool {
  back.size == done.size
    and every at, step in back { identical(step, inverse_of(done[done.size - 1 - at])) }
}

spec fn inverse_of<Outcome: Owned>(step: Step<Outcome>) -> Step<Outcome> {
  Step { slot: step.slot, before: step.after, after: step.before }
}

// Wherever a safe plan is stopped, undoing it makes only writes that the device can take, passes
// only through safe tables, and ends with the rows that it began with.
pub proof fn undoing_is_safe<Outcome: Equal + Copy + Owned>(
  current: [Row<Outcome>],
  wanted: [Rule<Outcome>],
  device: Device<Outcome>,
  steps: [Step<Outcome>],
  given: [Size?],
  done: Int,
) {
  require is_safe_plan(current, wanted, device, steps, given), 0 <= done <= steps.size

  spec stopped = rows_after(current, steps[..done])
  spec back = undo(steps[..done])

  claim every undone in 0..=done {
    is_safe_table(rows_after(stopped, back[..undone]), current, wanted, device)
  }

  claim every undone in 0..done {
    can_take(rows_after(stopped, back[..undone]), device, back[undone])
  }

  claim rows_after(stopped, back) == current

  prove every undone in 0..=done {
    rows_after(stopped, back[..undone]) == rows_after(current, steps[..done - undone])
  } by {
    retraces(current, wanted, device, steps, given, back, undone)
  }

  prove every undone in 0..done {
    can_take(rows_after(stopped, back[..undone]), device, back[undone])
  } by {
    // Each step back starts where the step that it undoes ended.
    retraces(current, wanted, device, steps, given, back, undone)

    // The device took that step, so it can take its inverse.
    inverse_restores(
      rows_after(current, steps[..done - 1 - undone]),
      device,
      steps[done - 1 - undone],
    )
  }
}

proof fn retraces<Outcome: Equal + Copy + Owned>(
  current: [Row<Outcome>],
  wanted: [Rule<Outcome>],
  device: Device<Outcome>,
  steps: [Step<Outcome>],
  given: [Size?],
  back: [Step<Outcome>],
  undone: Int,
) {
  require is_safe_plan(current, wanted, device, steps, given)
  require 0 <= undone <= back.size <= steps.size, undoes(back, steps[..back.size])
  claim rows_after(rows_after(current, steps[..back.size]), back[..undone])
    == rows_after(current, steps[..back.size - undone])
  decreases undone

  if undone > 0 {
    retraces(current, wanted, device, steps, given, back, undone - 1)
    at = back.size - undone
    rows = rows_after(current, steps[..at])
    inverse_restores(rows, device, steps[at])
  }
}

proof fn inverse_restores<Outcome: Equal + Copy + Owned>(
  rows: [Row<Outcome>],
  device: Device<Outcome>,
  step: Step<Outcome>,
) {
  require every i in 0..rows.size {
    every j in 0..i { rows[j].slot < rows[i].slot }
  }

  require can_take(rows, device, step), every row in rows { device.can_hold(row.rule) }
  claim written(written(rows, step), inverse_of(step)) == rows
  claim can_take(written(rows, step), device, inverse_of(step))

  start = rows.find_where(row => row.slot >= step.slot) else rows.size
  end = if step.before is none { start } else { start + 1 }
  splits_at(rows, step.slot, start, end)
  splits_at(
    written(rows, step),
    step.slot,
    start,
    if step.after is none { start } else { start + 1 },
  )
}
