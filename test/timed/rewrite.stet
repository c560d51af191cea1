// Rewrites the firewall of 1,000 rows on a device with room for both versions, and times a mark.
import liverules { Device, Row, Rule, Step, Table, Unsafe, check, plan, undo }
import random
import ../firewalls { Action, Surprise, fields, firewall, follow_packets }
import ./limit { plan_within_10s }

pub const size = 1000

// With `:shifted`, the current rows are packed from slot 0, and wanted rule n is given slot n plus
// the shift. With `:tens`, row n and wanted rule n both have slot 10 * (n + 1).
pub type Slots = shifted(Size) | tens

pub data Rewrite {
  current: Table<Action>,
  wanted: List<Rule<Action>>,
  given: List<Size>,
  device: Device<Action>,
}

// How many writes it takes for a rule to be in, and to take effect.
pub data Timing { slot: Int, effect: Int }

// The old catch-all forwards to 99, and the new one to `default`.
pub fn Rewrite.new(slots: Slots, default: Int, seed: Int = 1) -> Rewrite {
  var rng = random.new(seed)
  rules = firewall(edit rng, size, "old")
  var wanted = firewall(edit rng, size, "new")
  wanted[size - 1].outcome = :forward(default)
  device = Device<Action> { capacity: 2 * size, fields: fields(), unmatched: :deny }
  match slots {
    :shifted(shift) => Rewrite {
      current: Table.packed(rules),
      wanted,
      given: List<Size>.filled_by(size, n => n + shift),
      device: Device { ..device, last_slot: if shift == 0 { none } else { 2 * size + shift } },
    }
    :tens => Rewrite {
      current: Table.of(List.filled_by(size, n => Row { slot: 10 * (n + 1), rule: rules[n] })),
      wanted,
      given: List<Size>.filled_by(size, n => 10 * (n + 1)),
      device: Device { ..device, first_slot: 1, last_slot: 32_766 },
    }
  }
}

pub fn Rewrite.unmarked(self) -> List<Step<Action>> {
  plan(@current, @wanted, @device, given_slots: @given_slots())
}

// Fails unless there's a plan within 10 s, at the default effort.
pub fn Rewrite.marked(self, title: Str, mark: Size) -> Timing {
  start = Clock.monotonic()
  steps = plan_within_10s("{title}, rule {mark}", @current, @wanted, @device, @given_slots(), mark)
  took = Clock.monotonic() - start
  follow_packets(@current, @wanted, steps)
  timing = @timing(steps, mark)
  Console.print("{title}, rule {mark}: {timing} in {took}")
  timing
}

pub fn Rewrite.given_slots(self) -> List<Size?> { @given.map(slot => some(slot)) }

pub fn Rewrite.timing(self, steps: [Step<Action>], mark: Size) -> Timing {
  last = steps.find_last_where(step => step.slot == @given[mark])
  Timing { slot: (last else -1) + 1, effect: @in_effect_after(steps, mark) }
}

// Has `check` undo the plan, with the wanted table as both versions and only the rule's own inputs.
// The first write that it refuses is then the last one that the effect waited for.
fn Rewrite.in_effect_after(self, steps: [Step<Action>], mark: Size) -> Int {
  // The rules above it get slots of their own at the top, so that their inputs never change.
  above = List.filled_by(mark, n => Row { slot: n, rule: @wanted[n] })
  table =
    Table.of(above + List.filled_by(size, n => Row { slot: mark + @given[n], rule: @wanted[n] }))
  device = Device<Action> {
    capacity: 1 << 20,
    fields: copy @wanted[mark].pattern.fields.value,
    unmatched: :deny,
    can_replace: true,
  }

  back = undo(steps).map(step => Step { ..step, slot: mark + step.slot })
  check(table, table.rules(), device, back) catch Unsafe(fault) {
    if fault is :third_outcome(at, _) { return steps.size - at }
    if fault is not :unfinished { fail fault }
  }

  0
}

pub fn Timing.expect_no_later_than(self, other: Timing) {
  if @slot > other.slot or @effect > other.effect {
    fail Surprise { what: "{self} is later than {other}" }
  }
}
