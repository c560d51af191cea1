// Plans changes to a large firewall, and prints how many writes and how long each took. It follows
// a sample of packets through every step. An argument sets the number of rows.
import liverules { Blocked, Device, Row, Rule, Table, Values, plan }
import random
import ./firewalls {
  Action, Surprise, edited, fields, firewall, follow_packets, numbered_device, port_rule,
}

fn run(title: Str, current: [Rule<Action>], wanted: [Rule<Action>], spare: Size) {
  table = Table.packed(current)
  start = Clock.monotonic()
  device = Device<Action> { capacity: current.size + spare, fields: fields(), unmatched: :deny }
  steps = plan(table, wanted, device)
  Console.print("{title}, {spare} spare: {steps.size} writes in {Clock.monotonic() - start}")
  follow_packets(table, wanted, steps)
}

// Every row is needed, and two spare rows aren't enough for the one that splits in three.
fn run_blocked(size: Int) {
  others = List.filled_by(size, n => port_rule(10 + n, 10 + n, :allow))
  current = Table.packed(others + [port_rule(0, 2, :allow)])
  wanted = others + List.filled_by(3, n => port_rule(n, n, :forward(n)))
  device = Device<Action> { capacity: size + 3, fields: fields(), unmatched: :deny }

  start = Clock.monotonic()
  _ = plan(current, wanted, device) catch Blocked(blocked) {
    Console.print("blocked in {Clock.monotonic() - start}: {blocked}")
    if blocked.stuck.map(row => row.slot) == [size] and blocked.enough_capacity == size + 4 {
      return
    }

    fail Surprise { what: "the wrong rows were blamed" }
  }

  fail Surprise { what: "a plan was found where there's none" }
}

// Rules by source become rules by destination, so no row can go until every new rule is in.
fn crossed(size: Int) -> (List<Rule<Action>>, List<Rule<Action>>) {
  (hosts, rest) = (Values.between(0, size - 1), fields()[2..].list())
  current =
    List.filled_by(size, n => Rule<Action>("from {n}", [Values.exactly(n), hosts] + rest, :allow))
  wanted = List.filled_by(
    size,
    n => Rule<Action>("to {n}", [hosts, Values.exactly(n)] + rest, :forward(1)),
  )
  (current, wanted)
}

fn run_crossed(size: Int) {
  (current, wanted) = crossed(size)
  device = Device<Action> { capacity: size + 1, fields: fields(), unmatched: :deny }

  start = Clock.monotonic()
  _ = plan(Table.packed(current), wanted, device) catch Blocked(blocked) {
    took = Clock.monotonic() - start
    Console.print("crossed, and blocked in {took}")
    if blocked.enough_capacity != 2 * size {
      fail Surprise { what: "the wrong capacity was given" }
    }

    // It takes a few seconds, so this leaves room for a slow machine.
    if took > 30s { fail Surprise { what: "the refusal took {took}" } }
    return
  }

  fail Surprise { what: "a plan was found where there's none" }
}

// The device has room for both versions, but the slots above the urgent catch-all haven't. Finding
// that out by trying every trade would take minutes.
fn run_crossed_above_urgent(size: Int) {
  (current, wanted) = crossed(size)
  device = Device<Action> { capacity: 3 * size, fields: fields(), unmatched: :deny }
  given = List<Size?>.filled_by(size + 1, at => if at == size { size + size / 2 } else { none })
  rules = wanted + [Rule<Action>("the rest", fields(), :forward(99))]

  start = Clock.monotonic()
  steps = plan(Table.packed(current), rules, device, 100_000, given, urgent: size)
  took = Clock.monotonic() - start
  Console.print("crossed, above an urgent rule: {steps.size} writes in {took}")
  if took > 30s { fail Surprise { what: "the marked plan took {took}" } }
}

// The rows are numbered in tens. Each number that ends in 5 is locked, and so is every 50th row,
// which takes the place of that wanted rule. The others are to end `offset` slots after their tens.
fn run_numbered(title: Str, current: [Rule<Action>], wanted: [Rule<Action>], offset: Size) {
  var rules = copy wanted, given = List<Size?>(), locked = List<Int>()
  for at, rule in current {
    locked.push(10 * at + 5)
    if at % 50 == 0 {
      rules[at] = rule
      locked.push(10 * at)
    }

    given.push(10 * at + if at % 50 == 0 { 0 } else { offset })
  }

  table = Table.of(List.filled_by(current.size, at => Row { slot: 10 * at, rule: current[at] }))
  device = Device<Action> {
    capacity: current.size + current.size / 10,
    fields: fields(),
    unmatched: :deny,
    last_slot: 1 << 40,
    locked: Values.one_of(locked).union(Values.between(10 * current.size, 1 << 40)),
  }

  start = Clock.monotonic()
  steps = plan(table, rules, device, given_slots: given)
  Console.print("{title}, numbered: {steps.size} writes in {Clock.monotonic() - start}")
  follow_packets(table, rules, steps)
}

// Five rules change in their slots, five go and five come, among a thousand with given slots.
fn run_numbered_edits() {
  var rows = List<Row<Action>>(), wanted = List<Row<Action>>()
  for port in 1..=1000 {
    row = Row { slot: 10 * port, rule: port_rule(port, port, :allow) }
    rows.push(row)
    if port <= 500 and port % 100 == 0 {
      added = 2000 + port / 100
      wanted.push(Row { ..row, rule: port_rule(port, port, :forward(1)) })
      wanted.push(Row { slot: row.slot + 5, rule: port_rule(added, added, :allow) })
    } else if not [150, 250, 350, 450, 550].has(port) {
      wanted.push(row)
    }
  }

  start = Clock.monotonic()
  steps = plan(
    Table.of(rows),
    wanted.map(row => row.rule),
    numbered_device(),
    given_slots: wanted.map(row => some(row.slot)),
  )
  took = Clock.monotonic() - start
  Console.print("15 edits, numbered: {steps.size} writes in {took}")
  if steps.size > 40 or took >= 1s { fail Surprise { what: "{steps.size} writes took {took}" } }
}

fn main() {
  size = if Env.args().first() is some(arg) {
    arg.to_int() else fail Surprise { what: "not a number" }
  } else {
    1000
  }

  var rng = random.new(1)
  current = firewall(edit rng, size, "old")
  var shuffled = copy current
  rng.shuffle(edit shuffled[..size - 1])

  // The last has room for both versions, so there has to be a plan.
  for spare in [size / 10, 1, 0, size] {
    run("3 edits", current, edited(edit rng, current, 1), spare)
    run("15% edited", current, edited(edit rng, current, size / 20), spare)
    run("shuffled", current, shuffled, spare)
    run("all new", current, firewall(edit rng, size, "new"), spare)
  }

  run_numbered("renumbered", current, current, 7)
  run_numbered("shuffled", current, shuffled, 0)
  run_numbered("all new", current, firewall(edit rng, size, "new"), 0)
  run_numbered_edits()
  run_blocked(size)
  run_crossed(size / 5)
  run_crossed_above_urgent(300)
}
