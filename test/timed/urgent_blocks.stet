// Times plans that have an urgent block among a thousand edits.
import liverules { Device, Row, Rule, Table, plan }
import ../firewalls { Action, Surprise, fields, numbered_device, port_rule }

// A thousand rules change in their slots, and so do a few rows below them. The one that denies is
// urgent, and has to be in within `writes`. tests/worked_urgent.tests says more about the plans.
fn run_urgent(
  title: Str,
  capacity: Size,
  before: [Row<Action>],
  after: [Row<Action>],
  writes: Size,
  field_count: Size = 1,
) {
  rows = List.filled_by(1000, n => Row {
    slot: 10 * (n + 1),
    rule: port_rule(1001 + n, 1001 + n, :allow),
  })

  rest = port_row(32_766, 0, 65_535, :allow)
  wanted =
    rows.map(row => Row { ..row, rule: Rule { ..row.rule, outcome: :forward(1) } }) + after + [rest]
  urgent = wanted.find_where(row => row.rule.outcome is :deny) else panic("a block is wanted")

  start = Clock.monotonic()
  steps = plan(
    Table.of((rows + before + [rest]).map(row => Row {
      ..row,
      rule: on_last_fields(row.rule, field_count),
    })),
    wanted.map(row => on_last_fields(row.rule, field_count)),
    Device { ..numbered_device(), capacity, fields: fields().last_items(field_count) },
    given_slots: wanted.map(row => some(row.slot)),
    urgent: urgent,
  )
  took = Clock.monotonic() - start
  Console.print("1,000 edits and {title}: {steps.size} writes in {took}")
  if steps[writes..].any(step => step.slot == wanted[urgent].slot) {
    fail Surprise { what: "the block wasn't in by write {writes}" }
  }

  if steps.size > 2010 or took >= 1s { fail Surprise { what: "{steps.size} writes took {took}" } }
}

fn on_last_fields(rule: Rule<Action>, count: Size) -> Rule<Action> {
  Rule(rule.name, rule.pattern.fields.last_items(count), rule.outcome)
}

fn port_row(slot: Size, low: Int, high: Int, outcome: Action) -> Row<Action> {
  Row { slot, rule: port_rule(low, high, outcome) }
}

fn main() {
  (telnet, block) = (port_row(15_000, 23, 23, :allow), port_row(20_000, 23, 23, :deny))
  run_urgent("an urgent block", 1010, [], [block], 1, field_count: 4)
  run_urgent("a hidden block", 1010, [telnet], [block], 1)
  run_urgent("a hidden block that's in", 1010, [telnet, block], [block], 0)
  run_urgent("a block in a full table", 1002, [port_row(25_000, 99, 99, :allow)], [block], 2)

  (web, dns) = (port_row(20_000, 80, 80, :forward(1)), port_row(20_001, 53, 53, :forward(1)))
  after = [
    port_row(20_000, 22, 22, :allow),
    port_row(20_001, 22, 23, :deny),
    Row { ..web, slot: 20_100 },
    Row { ..dns, slot: 20_110 },
  ]
  run_urgent("a block with an exception", 5000, [web, dns], after, 6)
}
