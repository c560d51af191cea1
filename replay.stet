// Replays a list of steps, and accepts it only if it keeps every promise that a plan makes.
import ./model/device { Device, Invalid }
import ./model/pattern { Pattern }
import ./model/rules { Row, Rule, Step, Table, rows_after, written }
import ./model/versions { Versions, outcome_of }

// What's wrong with a list of steps. `step` is a position in that list.
pub type Unsafe =
  | no_such_slot(step: Size)
  | wrong_row(step: Size)
  | cannot_replace(step: Size)
  | over_capacity(step: Size)
  | third_outcome(step: Size, input: List<Int>)
  | unfinished
  | missed_slot(given: Size)
  | locked_slot(step: Size)

pub Unsafe is Shown {
  fn text(self) -> Text {
    match self {
      :no_such_slot(step) => "step {step} writes to a slot that the device doesn't have"
      :wrong_row(step) => "step {step} is wrong about what its slot holds"
      :cannot_replace(step) => "step {step} overwrites a row, which the device can't do"
      :over_capacity(step) => "step {step} takes the table over its capacity"
      :third_outcome(step, input) =>
        "after step {step}, the input {input} gets neither its old outcome nor its new one"
      :unfinished => "the steps don't end with the wanted rules in order"
      :missed_slot(given) => "the rule that's given slot {given} ends in another"
      :locked_slot(step) => "step {step} writes to a locked slot"
    }
  }
}

pub fn versions_of<Outcome: Copy + Owned>(
  current: Table<Outcome>,
  wanted: [Rule<Outcome>],
  device: Device<Outcome>,
) -> Versions<Outcome> {
  Versions {
    inputs: Pattern.of(device.fields),
    unmatched: device.unmatched,
    current,
    wanted: Table.packed(wanted),
  }
}

pub fn check<Outcome: Equal + Copy + Owned>(
  current: Table<Outcome>,
  wanted: [Rule<Outcome>],
  device: Device<Outcome>,
  steps: [Step<Outcome>],
  given: [Size?] = [],
) fails Invalid | Unsafe {
  claim succeeds == is_safe_plan(current.rows, wanted, device, steps, given)

  device.validate(current, wanted, given)
  versions = versions_of(current, wanted, device)
  prove every input: List<Int> {
    outcome_of(versions.wanted.rows, device.unmatched, input)
      == wanted_outcome(wanted, device.unmatched, input)
  }

  var table = copy current
  for at, step in steps {
    invariant identical(table.rows, rows_after(current.rows, steps[..at]))
    invariant every input: List<Int> { versions.allows(table.rows, input) }
    invariant every done in 0..=at {
      is_safe_table(rows_after(current.rows, steps[..done]), current.rows, wanted, device)
    }

    invariant every done in 0..at {
      can_take(rows_after(current.rows, steps[..done]), device, steps[done])
    }

    // A safe plan says this much of the step, so it's never refused below.
    spec next = written(table.rows, step)
    prove identical(next, rows_after(current.rows, steps[..at + 1]))
    prove if is_safe_plan(current.rows, wanted, device, steps, given) {
      can_take(table.rows, device, step) and is_safe_table(next, current.rows, wanted, device)
    }

    if step.after is some(rule) { device.validate_rule(rule) }
    if not device.has_slot(step.slot) { fail Unsafe.no_such_slot(at) }
    if device.locked.has(step.slot) { fail Unsafe.locked_slot(at) }
    if table.get(step.slot) != step.before { fail Unsafe.wrong_row(at) }
    if step.before is not none and step.after is not none and not device.can_replace {
      fail Unsafe.cannot_replace(at)
    }

    if versions.find_stray_uncounted(table, step) is some(input) {
      fail Unsafe.third_outcome(at, input)
    }

    table.apply(step)
    if table.rows.size > device.capacity { fail Unsafe.over_capacity(at) }

    // The table is now the one after this step, and it keeps the promises.
    prove identical(table.rows, rows_after(current.rows, steps[..at + 1]))
    prove every row in table.rows { device.has_slot(row.slot) and device.can_hold(row.rule) }
    prove every input: List<Int> { versions.allows(table.rows, input) }
    prove is_safe_table(table.rows, current.rows, wanted, device)
  }

  if table.rules() != wanted { fail Unsafe.unfinished }
  for at, choice in given {
    if choice is some(slot) and table.rows[at].slot != slot { fail Unsafe.missed_slot(slot) }
  }
}

// No steps are safe if the device has no room for the wanted rules, so it's right to refuse those.
pub proof fn too_many_rules_have_no_plan<Outcome: Equal + Copy + Owned>(
  current: [Row<Outcome>],
  wanted: [Rule<Outcome>],
  device: Device<Outcome>,
  steps: [Step<Outcome>],
  given: [Size?],
) {
  require not device.has_room_for(wanted.size)
  claim not is_safe_plan(current, wanted, device, steps, given)

  if is_safe_plan(current, wanted, device, steps, given) {
    rows = rows_after(current, steps)
    pigeonhole_in_range(rows, row => row.slot, device.first_slot, device.end_slot())
  }
}

// The promises, as the claims state them.

pub spec fn is_safe_plan<Outcome: Equal + Owned>(
  current: [Row<Outcome>],
  wanted: [Rule<Outcome>],
  device: Device<Outcome>,
  steps: [Step<Outcome>],
  given: [Size?],
) -> Bool {
  (every done in 0..=steps.size {
    is_safe_table(rows_after(current, steps[..done]), current, wanted, device)
  })
    and (every done in 0..steps.size {
      can_take(rows_after(current, steps[..done]), device, steps[done])
    })
    and rows_after(current, steps).map(row => row.rule) == wanted
    and are_in_given_slots(rows_after(current, steps), given)
    and device.keeps_locked_rows(current, wanted, given)
}

pub spec fn are_in_given_slots<Outcome: Owned>(rows: [Row<Outcome>], given: [Size?]) -> Bool {
  given.is_empty()
    or (given.size == rows.size and every at, choice in given {
      if choice is some(slot) { rows[at].slot == slot }
    })
}

// The rows fit in the device, in order of their slots, and give each input its old or its new
// outcome.
pub spec fn is_safe_table<Outcome: Equal + Owned>(
  rows: [Row<Outcome>],
  current: [Row<Outcome>],
  wanted: [Rule<Outcome>],
  device: Device<Outcome>,
) -> Bool {
  rows.size <= device.capacity
    and (every row in rows { device.has_slot(row.slot) and device.can_hold(row.rule) })
    and (every i in 0..rows.size {
      every j in 0..i { rows[j].slot < rows[i].slot }
    })
    and every input: List<Int> {
      outcome = outcome_of(rows, device.unmatched, input)
      not can_arrive(device, input)
        or outcome == outcome_of(current, device.unmatched, input)
        or outcome == wanted_outcome(wanted, device.unmatched, input)
    }
}

// The step is right about what its slot holds, and is a write that the device can make.
pub spec fn can_take<Outcome: Equal + Owned>(
  rows: [Row<Outcome>],
  device: Device<Outcome>,
  step: Step<Outcome>,
) -> Bool {
  device.has_slot(step.slot)
    and not device.locked.holds(step.slot)
    and (if step.after is some(rule) { device.can_hold(rule) })
    and (device.can_replace or step.before is none or step.after is none)
    and if step.before is some(rule) {
      any row in rows { row.slot == step.slot and row.rule == rule }
    } else {
      every row in rows { row.slot != step.slot }
    }
}

pub spec fn can_arrive<Outcome: Owned>(device: Device<Outcome>, input: [Int]) -> Bool {
  input.size == device.fields.size and every at, values in device.fields { values.holds(input[at]) }
}

pub spec fn wanted_outcome<Outcome: Owned>(
  wanted: [Rule<Outcome>],
  unmatched: Outcome,
  input: [Int],
) -> Outcome {
  if wanted.find_where(rule => rule.pattern.holds(input)) is some(at) {
    wanted[at].outcome
  } else {
    unmatched
  }
}
