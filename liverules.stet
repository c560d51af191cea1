// Plans single-row writes that turn one slotted priority table into another while it's in use, so
// that every input always gets its old or its new outcome.

pub module

import ./model/device as devices
import ./model/pattern
import ./model/rules
import ./model/values
import ./planner/blocked
import ./planner/numbering { Numbering }
import ./planner/planner
import ./planner/site { Site }
import ./replay
import ./undoing

pub type Span = values.Span
pub type Values = values.Values
pub type Pattern = pattern.Pattern
pub type Rule<Outcome: Owned> = rules.Rule<Outcome>
pub type Row<Outcome: Owned> = rules.Row<Outcome>
pub type Step<Outcome: Owned> = rules.Step<Outcome>
pub type Table<Outcome: Owned> = rules.Table<Outcome>
pub type SlotUsedTwice = rules.SlotUsedTwice
pub type Device<Outcome: Owned> = devices.Device<Outcome>
pub type Invalid = devices.Invalid
pub type Unsafe = replay.Unsafe
pub type Blocked = blocked.Blocked
pub type Reason = blocked.Reason
pub type StuckRow = blocked.StuckRow
pub type WaitingRule = blocked.WaitingRule
pub type MisplacedRow = blocked.MisplacedRow

// Returns the writes that turn `current` into the wanted rules, to be made one at a time and in
// order.
//
// If the usual ways of finding room fail, it searches. `search_effort` limits that search, and its
// default of 10,000,000 is about a second's work on most tables. It also limits the work that goes
// into making a refusal's `enough_capacity` small.
//
// `given_slots` is empty, or has an item for each wanted rule: the slot that it has to end in, or
// none if the planner may pick.
//
// `urgent` is the position of a wanted rule that's to go in and take effect as early as it can. It
// has to be given a slot. The effort also limits the work of hurrying it, which by default takes
// about 4 s at most, or twice the work of the plan with no mark if that's more. Each 1,000,000
// above the default allows as much again.
pub fn plan<Outcome: Key + Copy + Owned>(
  current: Table<Outcome>,
  wanted: [Rule<Outcome>],
  device: Device<Outcome>,
  search_effort: Size = planner.default_effort,
  given_slots: [Size?] = [],
  urgent: Int? = none,
) -> List<Step<Outcome>> fails Invalid | Blocked {
  claim if succeeds {
    replay.is_safe_plan(current.rows, wanted, device, result, given_slots)
  }

  claim (fails Invalid)
    == not (device.is_valid_request(current.rows, wanted, given_slots)
      and devices.is_valid_mark(urgent, wanted.size, given_slots))

  spec site = Site.of(device, wanted.size, given_slots)
  spec has_no_given_or_locked_slots = site.given.all(slot => slot is none)
    and every slot: Int { not (device.has_slot(slot) and device.locked.holds(slot)) }

  // With room for both versions, it never refuses. That it doesn't panic is only tested.
  claim if site.holds_both(rules.slots_of(current.rows)) { never fails Blocked }
  claim if has_no_given_or_locked_slots and device.has_room_for(current.rows.size + wanted.size) {
    never fails Blocked
  }

  // A refusal names some row or rule, and only says that the rules don't fit if they don't.
  claim if fails Blocked(why) {
    not why.stuck.is_empty() or not why.waiting.is_empty() or not why.misplaced.is_empty()
  }

  claim if fails Blocked(why) {
    (why.reason is :too_many_rules) == not site.holds_the_wanted()
  }

  claim if has_no_given_or_locked_slots and fails Blocked(why) { why.misplaced.is_empty() }
  claim if has_no_given_or_locked_slots and fails Blocked(why) {
    (why.reason is :too_many_rules) == not device.has_room_for(wanted.size)
  }

  claim if fails Blocked(why) {
    every row in why.stuck { replay.can_arrive(device, row.input) }
  }

  device.validate(current, wanted, given_slots)
  devices.validate_urgent(urgent, wanted.size, given_slots)
  prove site.is_valid_for(rules.slots_of(current.rows))
  var numbering = Numbering<Outcome>.new()
  numbered = numbering.device(device)
  versions =
    replay.versions_of(numbering.table(current), wanted.map(rule => numbering.rule(rule)), numbered)
  room = Site.of(device, wanted.size, given_slots)
  usual = planner.propose(versions, room, search_effort)
  proposed = if urgent is some(position) {
    planner.hurry(versions, room, search_effort, position, usual)
  } else {
    usual.steps
  }

  steps = proposed.map(step => numbering.restore(step))
  replay.check(current, wanted, device, steps, given_slots) catch e {
    panic("the planner made a bad plan: {e}")
  }

  steps
}

// Checks steps that came from somewhere else, such as a plan that was saved or edited by hand.
pub fn check<Outcome: Equal + Copy + Owned>(
  current: Table<Outcome>,
  wanted: [Rule<Outcome>],
  device: Device<Outcome>,
  steps: [Step<Outcome>],
  given_slots: [Size?] = [],
) fails Invalid | Unsafe {
  claim succeeds == replay.is_safe_plan(current.rows, wanted, device, steps, given_slots)

  replay.check(current, wanted, device, steps, given_slots)
}

// Returns the steps that take a table back to where it began, given those that have been made.
pub fn undo<Outcome: Copy + Owned>(done: [Step<Outcome>]) -> List<Step<Outcome>> {
  claim undoing.undoes(result, done)

  undoing.undo(done)
}
