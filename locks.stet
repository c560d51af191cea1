// What follows for locked and given slots from the promises that a plan makes. None of this runs.
import ./model/device { Device }
import ./model/rules { Row, Rule, Step, rows_after }
import ./model/values { Values }
import ./planner/site { Site, is_run, unlocked_between }
import ./replay { is_safe_plan }

// However far a safe plan has got, no locked row is lost or changed, and no locked slot is filled.
pub proof fn locked_slots_keep_what_they_hold<Outcome: Equal + Copy + Owned>(
  current: [Row<Outcome>],
  wanted: [Rule<Outcome>],
  device: Device<Outcome>,
  steps: [Step<Outcome>],
  given: [Size?],
  done: Int,
) {
  require is_safe_plan(current, wanted, device, steps, given), 0 <= done <= steps.size

  spec rows = rows_after(current, steps[..done])

  claim every row in current {
    if device.locked.holds(row.slot) { rows.has(row) }
  }

  claim every row in rows {
    if device.locked.holds(row.slot) { current.has(row) }
  }

  decreases done

  if done > 0 {
    locked_slots_keep_what_they_hold(current, wanted, device, steps, given, done - 1)
  }
}

// If any steps are safe, the wanted rules fit. So it's right to refuse rules that outnumber the
// unlocked slots between their neighbors.
pub proof fn a_short_gap_has_no_plan<Outcome: Equal + Copy + Owned>(
  current: [Row<Outcome>],
  wanted: [Rule<Outcome>],
  device: Device<Outcome>,
  steps: [Step<Outcome>],
  given: [Size?],
  site: Site,
) {
  require is_safe_plan(current, wanted, device, steps, given)
  require site.capacity == device.capacity, site.locked == device.locked
  require site.first == device.first_slot, site.end == device.end_slot()
  require site.given.size == wanted.size
  require site.given == given or (given.is_empty() and site.given.all(slot => slot is none))
  claim site.holds_the_wanted()

  rows = rows_after(current, steps)
  locked_slots_keep_what_they_hold(current, wanted, device, steps, given, steps.size)
  prove rows.size == site.given.size
  prove every at, row in rows {
    site.first <= row.slot < site.end and (site.given[at] is none or site.given[at] == row.slot)
  }

  // A row that ends in a locked slot was there all along, so it's the one that's given that slot.
  prove every at, row in rows {
    site.given[at] is not none or not site.locked.holds(row.slot)
  } by {
    if site.locked.holds(row.slot) { prove given.has(row.slot) }
  }

  prove every from in 0..=rows.size {
    every to in from..=rows.size {
      if is_run(site.given, from, to) {
        to - from <= unlocked_between(
          site.locked,
          site.slot_before(site.given, from) + 1,
          site.slot_after(site.given, to),
        )
      }
    }
  } by {
    if is_run(site.given, from, to) { gap_needs_slots(rows, site, from, to) }
  }
}

proof fn gap_needs_slots<Outcome: Owned>(rows: [Row<Outcome>], site: Site, from: Int, to: Int) {
  require rows.size == site.given.size, is_run(site.given, from, to)
  require every i in 0..rows.size {
    every j in 0..i { rows[j].slot < rows[i].slot }
  }

  require every at, row in rows {
    site.first <= row.slot < site.end and (site.given[at] is none or site.given[at] == row.slot)
  }

  require every at, row in rows {
    site.given[at] is not none or not site.locked.holds(row.slot)
  }

  spec first = site.slot_before(site.given, from) + 1
  spec end = site.slot_after(site.given, to)

  claim to - from <= unlocked_between(site.locked, first, end)

  rows_need_slots(rows[from..to], site.locked, first, end)
}

proof fn rows_need_slots<Outcome: Owned>(
  rows: [Row<Outcome>],
  locked: Values,
  first: Int,
  end: Int,
) {
  require every i in 0..rows.size {
    every j in 0..i { rows[j].slot < rows[i].slot }
  }

  require every row in rows { first <= row.slot < end and not locked.holds(row.slot) }
  claim rows.size <= unlocked_between(locked, first, end)
  decreases rows.size

  if rows.last() is some(last) {
    rows_need_slots(rows[..rows.size - 1], locked, first, last.slot)
  }
}
