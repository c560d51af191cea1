// Plans changes to a large firewall, and prints how many writes and how long each took. It follows
// a sample of packets through every step. An argument sets the number of rows.
import liverules { Blocked, Device, Row, Rule, Table, Values, plan }
import random
import ./firewalls { Action, Surprise, edited, fields, firewall, follow_packets }

fn run(title: Str, current: [Rule<Action>], wanted: [Rule<Action>], spare: Size) {
  table = Table.packed(current)
  start = Clock.monotonic()
  device = Device<Action> { capacity: current.size + spare, fields: fields(), unmatched: :deny }
  steps = plan(table, wanted, device)
  Console.print("{title}, {spare} spare: {steps.size} writes in {Clock.monotonic() - start}")
  follow_packets(table, wanted, steps)
}

fn port_rule(low: Int, high: Int, outcome: Action) -> Rule<Action> {
  Rule("ports {low}-{high}", fields()[..3] + [Values.between(low, high)], outcome)
}

// Every row is needed, and two spare rows aren't enough for the one that splits in three.
fn run_blocked(size: Int) {
  others = List.filled_by(size, n => port_rule(10 + n, 10 + n, :allow))
  current = Table.packed(others + [port_rule(0, 2, :allow)])
  wanted = others + List.filled_by(3, n => port_rule(n, n, :forward(n)))
  device = Device<Action> { capacity: size + 3, fields: fields(), unmatched: :deny }

  start = Clock.monotonic()
  _ = plan(current, wanted, device) catch Blocked(blocked) {
    Console.print("blocked in {Clock.monotonic() - start}: {blocked}")
    if blocked.stuck.map(row => row.slot) == [size] and blocked.enough_capacity == size + 4 {
      return
    }

    fail Surprise { what: "the wrong rows were blamed" }
  }

  fail Surprise { what: "a plan was found where there's none" }
}

// Rules by source become rules by destination, so no row can go until every new rule is in.
fn crossed(size: Int) -> (List<Rule<Action>>, List<Rule<Action>>) {
  (hosts, rest) = (Values.between(0, size - 1), fields()[2..].list())
  current =
    List.filled_by(size, n => Rule<Action>("from {n}", [Values.exactly(n), hosts] + rest, :allow))
  wanted = List.filled_by(
    size,
    n => Rule<Action>("to {n}", [hosts, Values.exactly(n)] + rest, :forward(1)),
  )
  (current, wanted)
}

fn run_crossed(size: Int) {
  (current, wanted) = crossed(size)
  device = Device<Action> { capacity: size + 1, fields: fields(), unmatched: :deny }

  start = Clock.monotonic()
  _ = plan(Table.packed(current), wanted, device) catch Blocked(blocked) {
    took = Clock.monotonic() - start
    Console.print("crossed, and blocked in {took}")
    if blocked.enough_capacity != 2 * size {
      fail Surprise { what: "the wrong capacity was given" }
    }

    // It takes a few seconds, so this leaves room for a slow machine.
    if took > 30s { fail Surprise { what: "the refusal took {took}" } }
    return
  }

  fail Surprise { what: "a plan was found where there's none" }
}

// The device has room for both versions, but the slots above the urgent catch-all haven't. Finding
// that out by trying every trade would take minutes.
fn run_crossed_above_urgent(size: Int) {
  (current, wanted) = crossed(size)
  device = Device<Action> { capacity: 3 * size, fields: fields(), unmatched: :deny }
  given = List<Size?>.filled_by(size + 1, at => if at == size { size + size / 2 } else { none })
  rules = wanted + [Rule<Action>("the rest", fields(), :forward(99))]

  start = Clock.monotonic()
  steps = plan(Table.packed(current), rules, device, 100_000, given, urgent: size)
  took = Clock.monotonic() - start
  Console.print("crossed, above an urgent rule: {steps.size} writes in {took}")
  if took > 30s { fail Surprise { what: "the marked plan took {took}" } }
}

// The rows are numbered in tens. Each number that ends in 5 is locked, and so is every 50th row,
// which takes the place of that wanted rule. The others are to end `offset` slots after their tens.
fn run_numbered(title: Str, current: [Rule<Action>], wanted: [Rule<Action>], offset: Size) {
  var rules = copy wanted, given = List<Size?>(), locked = List<Int>()
  for at, rule in current {
    locked.push(10 * at + 5)
    if at % 50 == 0 {
      rules[at] = rule
      locked.push(10 * at)
    }

    given.push(10 * at + if at % 50 == 0 { 0 } else { offset })
  }

  table = Table.of(List.filled_by(current.size, at => Row { slot: 10 * at, rule: current[at] }))
  device = Device<Action> {
    capacity: current.size + current.size / 10,
    fields: fields(),
    unmatched: :deny,
    last_slot: 1 << 40,
    locked: Values.one_of(locked).union(Values.between(10 * current.size, 1 << 40)),
  }

  start = Clock.monotonic()
  steps = plan(table, rules, device, given_slots: given)
  Console.print("{title}, numbered: {steps.size} writes in {Clock.monotonic() - start}")
  follow_packets(table, rules, steps)
}

fn numbered_device() -> Device<Action> {
  Device<Action> {
    capacity: 1010,
    fields: fields(),
    unmatched: :deny,
    first_slot: 1,
    last_slot: 32_766,
  }
}

// Five rules change in their slots, five go and five come, among a thousand with given slots.
fn run_numbered_edits() {
  var rows = List<Row<Action>>(), wanted = List<Row<Action>>()
  for port in 1..=1000 {
    row = Row { slot: 10 * port, rule: port_rule(port, port, :allow) }
    rows.push(row)
    if port <= 500 and port % 100 == 0 {
      added = 2000 + port / 100
      wanted.push(Row { ..row, rule: port_rule(port, port, :forward(1)) })
      wanted.push(Row { slot: row.slot + 5, rule: port_rule(added, added, :allow) })
    } else if not [150, 250, 350, 450, 550].has(port) {
      wanted.push(row)
    }
  }

  start = Clock.monotonic()
  steps = plan(
    Table.of(rows),
    wanted.map(row => row.rule),
    numbered_device(),
    given_slots: wanted.map(row => some(row.slot)),
  )
  took = Clock.monotonic() - start
  Console.print("15 edits, numbered: {steps.size} writes in {took}")
  if steps.size > 40 or took >= 1s { fail Surprise { what: "{steps.size} writes took {took}" } }
}

// A thousand rules change in their slots, and so do a few rows below them. The one that denies is
// urgent, and has to be in within `writes`. tests/urgent.tests says more about these plans.
fn run_urgent(
  title: Str,
  capacity: Size,
  before: [Row<Action>],
  after: [Row<Action>],
  writes: Size,
  field_count: Size = 1,
) {
  rows = List.filled_by(1000, n => Row {
    slot: 10 * (n + 1),
    rule: port_rule(1001 + n, 1001 + n, :allow),
  })

  rest = port_row(32_766, 0, 65_535, :allow)
  wanted =
    rows.map(row => Row { ..row, rule: Rule { ..row.rule, outcome: :forward(1) } }) + after + [rest]
  urgent = wanted.find_where(row => row.rule.outcome is :deny) else panic("a block is wanted")

  start = Clock.monotonic()
  steps = plan(
    Table.of((rows + before + [rest]).map(row => Row {
      ..row,
      rule: on_last_fields(row.rule, field_count),
    })),
    wanted.map(row => on_last_fields(row.rule, field_count)),
    Device { ..numbered_device(), capacity, fields: fields().last_items(field_count) },
    given_slots: wanted.map(row => some(row.slot)),
    urgent: urgent,
  )
  took = Clock.monotonic() - start
  Console.print("1,000 edits and {title}: {steps.size} writes in {took}")
  if steps[writes..].any(step => step.slot == wanted[urgent].slot) {
    fail Surprise { what: "the block wasn't in by write {writes}" }
  }

  if steps.size > 2010 or took >= 1s { fail Surprise { what: "{steps.size} writes took {took}" } }
}

fn on_last_fields(rule: Rule<Action>, count: Size) -> Rule<Action> {
  Rule(rule.name, rule.pattern.fields.last_items(count), rule.outcome)
}

fn port_row(slot: Size, low: Int, high: Int, outcome: Action) -> Row<Action> {
  Row { slot, rule: port_rule(low, high, outcome) }
}

fn run_urgent_blocks() {
  (telnet, block) = (port_row(15_000, 23, 23, :allow), port_row(20_000, 23, 23, :deny))
  run_urgent("an urgent block", 1010, [], [block], 1, field_count: 4)
  run_urgent("a hidden block", 1010, [telnet], [block], 1)
  run_urgent("a hidden block that's in", 1010, [telnet, block], [block], 0)
  run_urgent("a block in a full table", 1002, [port_row(25_000, 99, 99, :allow)], [block], 2)

  (web, dns) = (port_row(20_000, 80, 80, :forward(1)), port_row(20_001, 53, 53, :forward(1)))
  after = [
    port_row(20_000, 22, 22, :allow),
    port_row(20_001, 22, 23, :deny),
    Row { ..web, slot: 20_100 },
    Row { ..dns, slot: 20_110 },
  ]
  run_urgent("a block with an exception", 5000, [web, dns], after, 6)
}

fn main() {
  size = if Env.args().first() is some(arg) {
    arg.to_int() else fail Surprise { what: "not a number" }
  } else {
    1000
  }

  var rng = random.new(1)
  current = firewall(edit rng, size, "old")
  var shuffled = copy current
  rng.shuffle(edit shuffled[..size - 1])

  // The last has room for both versions, so there has to be a plan.
  for spare in [size / 10, 1, 0, size] {
    run("3 edits", current, edited(edit rng, current, 1), spare)
    run("15% edited", current, edited(edit rng, current, size / 20), spare)
    run("shuffled", current, shuffled, spare)
    run("all new", current, firewall(edit rng, size, "new"), spare)
  }

  run_numbered("renumbered", current, current, 7)
  run_numbered("shuffled", current, shuffled, 0)
  run_numbered("all new", current, firewall(edit rng, size, "new"), 0)
  run_numbered_edits()
  run_urgent_blocks()
  run_blocked(size)
  run_crossed(size / 5)
  run_crossed_above_urgent(300)
}
