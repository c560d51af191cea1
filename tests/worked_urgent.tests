// Worked cases with a rule that's marked as urgent.
import liverules { Blocked, Device, Invalid, Row, Rule, Step, Table, Values, plan }
import ./ports {
  Action, device_of, dns, numbered_device, port_rule, range_rule, ssh, table_of, web, web2,
}

fn telnet() -> Rule<Action> { port_rule("telnet", 23) }
fn block() -> Rule<Action> { port_rule("block", 23, :deny) }
fn rest() -> Rule<Action> { range_rule("rest", 0, 65_535, :allow) }

data Request {
  capacity: Size,
  current: List<(Rule<Action>, Size)>,
  wanted: List<(Rule<Action>, Size?)>,
  last_slot: Size = 1000,
  can_replace: Bool = false,
  locked: Values = Values.one_of([]),
}

fn Request.plan(self, urgent: Int? = none) -> List<Step<Action>> {
  device = Device {
    ..numbered_device(1, @last_slot, @capacity),
    can_replace: @can_replace,
    locked: @locked,
  }

  given = @wanted.map(each => each.1)
  plan(table_of(@current), @wanted.map(each => each.0), device, given_slots: given, urgent: urgent)
}

// The plan or the failure, as text.
fn Request.answer(self, urgent: Int? = none) -> Text {
  "{@plan(urgent)}" catch e { "{e}" }
}

fn expect_block_first(steps: [Step<Action>], slot: Int) {
  expect steps[0] == Step { slot, before: none, after: block() }
  expect steps[1..].all(step => step.slot != slot)
}

test "the first write inserts an urgent rule in its empty slot" {
  request = Request {
    capacity: 8,
    current: [(ssh(), 100), (web(), 200), (rest(), 900)],
    wanted: [(dns(), 50), (ssh(), 100), (web2(), 200), (block(), 300), (rest(), 900)],
  }

  expect_block_first(request.plan(urgent: 3), 300)
}

test "the first write replaces a row that's no longer wanted" {
  request = Request {
    capacity: 2,
    can_replace: true,
    current: [(web(), 200), (telnet(), 300)],
    wanted: [(web2(), 200), (block(), 300)],
  }

  expect request.answer(urgent: 1)
    == "[replace telnet with block at 300, replace web with web2 at 200]"
}

test "an urgent rule that wins no input still goes in first" {
  (current, wanted) = (Table.packed([web()]), [web(), ssh(), port_rule("hidden", 80, :deny)])
  expect "{plan(current, wanted, device_of(3), given_slots: [0, 1, 2])}"
    == "[insert ssh at 1, insert hidden at 2]"
  expect "{plan(current, wanted, device_of(3), given_slots: [0, 1, 2], urgent: 2)}"
    == "[insert hidden at 2, insert ssh at 1]"
}

fn partly_locked() -> Request {
  Request {
    capacity: 6,
    locked: Values.between(500, 1000),
    current: [(ssh(), 100), (rest(), 1000)],
    wanted: [(dns(), none), (web2(), none), (block(), 300), (rest(), 1000)],
  }
}

test "an urgent rule goes in ahead of rules with no slots, above a locked row" {
  expect_block_first(partly_locked().plan(urgent: 2), 300)
}

test "marking a locked row changes nothing" {
  expect partly_locked().plan(urgent: 3) == partly_locked().plan()
}

test "marking a rule that's in its slot changes nothing, even if the plan borrows its room" {
  idle = port_rule("idle", 9, :drop)
  request = Request {
    capacity: 2,
    current: [(idle, 1), (ssh(), 2)],
    wanted: [(idle, 1), (ssh(), 10)],
  }

  expect request.plan(urgent: 0) == request.plan()
  expect request.answer().starts_with("[delete idle at 1")
}

test "an urgent rule waits if the rest of the change needs its room" {
  var request = Request {
    capacity: 3,
    current: [(web(), 200)],
    wanted: [(web2(), 200), (block(), 300)],
  }

  expect_block_first(request.plan(urgent: 1), 300)

  request.capacity = 2
  expect request.answer(urgent: 1).ends_with(", insert block at 300]")

  request.capacity = 1
  expect request.plan(urgent: 1) fails Blocked { reason: :too_many_rules, .. }
  expect request.answer(urgent: 1) == request.answer()
}

// Written first, the wide block would deny port 22, which is allowed both before and after.
test "an urgent rule waits for its exception, and for nothing else" {
  wide = range_rule("wide block", 22, 23, :deny)
  request = Request {
    capacity: 8,
    current: [(web(), 200), (rest(), 900)],
    wanted: [(dns(), 50), (ssh(), 100), (web2(), 200), (wide, 300), (rest(), 900)],
  }

  expect request.answer(urgent: 3).starts_with("[insert ssh at 100, insert wide block at 300, ")
}

test "a row in an urgent rule's slot is deleted first, or parked if it's still needed" {
  var request = Request {
    capacity: 8,
    current: [(web(), 200), (telnet(), 300)],
    wanted: [(web2(), 200), (block(), 300)],
  }

  expect request.answer(urgent: 1)
    .starts_with("[insert telnet at 301, delete telnet at 300, insert block at 300, ")

  request.current.push((rest(), 900))
  request.wanted.push((rest(), 900))
  expect request.answer(urgent: 1).starts_with("[delete telnet at 300, insert block at 300, ")
}

test "an urgent rule has to be given a slot" {
  expect partly_locked().plan(urgent: 1) fails Invalid.urgent_rule_without_slot(1)
  expect partly_locked().answer(urgent: 1)
    == "the rule at position 1 is marked as urgent, and isn't given a slot"

  device = device_of(1)
  empty = Table<Action>.packed([])
  expect plan(empty, [block()], device, urgent: 0) fails Invalid.urgent_rule_without_slot(0)
}

test "an urgent rule has to be in the list" {
  position = each(4, -1, Int.max_value(), Int.min_value())
  expect partly_locked().plan(urgent: position) fails Invalid.no_such_urgent_rule(position)
  expect partly_locked().answer(urgent: position)
    == "position {position} is marked as urgent, and no wanted rule is there"
}

// A change to many rows that have nothing to do with the urgent rule, and these below them.
fn long_change(
  capacity: Size,
  current: [(Rule<Action>, Size)],
  wanted: [(Rule<Action>, Size?)],
  count: Size = 1000,
) -> Request {
  var request = Request { capacity, last_slot: 32_766, current: [], wanted: [] }
  for n in 1..=count {
    request.current.push((port_rule("{1000 + n}", 1000 + n), 10 * n))
    request.wanted.push((port_rule("{1000 + n}", 1000 + n, :inspect), 10 * n))
  }

  request.current.extend(current + [(rest(), 32_766)])
  request.wanted.extend(wanted + [(rest(), 32_766)])
  request
}

// The port's outcome at the start, and after each write.
fn Request.outcomes(self, steps: [Step<Action>], port: Int) -> List<Action> {
  var table = table_of(@current)
  List.filled_by(steps.size + 1, done => {
    if done > 0 { table.apply(steps[done - 1]) }
    table.winner([port])?.rule.outcome else :drop
  })
}

fn Request.denies_from(self, steps: [Step<Action>], write: Int) -> Bool {
  @outcomes(steps, 23)[write..].all(outcome => outcome is :deny)
}

// test/timed/urgent_blocks.stet times this change, and those of the next four tests.
test "an urgent rule goes in ahead of changes to a thousand rows" {
  steps = long_change(1010, [], [(block(), 20_000)]).plan(urgent: 1000)
  expect_block_first(steps, 20_000)
  expect steps.size <= 2010
}

test "an urgent rule and its exception take neighboring slots that are in use" {
  count = each(2, 1000)
  (wide, dns2) = (range_rule("block", 22, 23, :deny), port_rule("dns", 53, :inspect))
  request = long_change(
    5000,
    [(web2(), 20_000), (dns2, 20_001)],
    [(ssh(), 20_000), (wide, 20_001), (web2(), 20_100), (dns2, 20_110)],
    count,
  )

  steps = request.plan(urgent: count + 1)
  expect steps[6..].all(step => step.slot != 20_001) and steps.size <= 2020
  expect request.denies_from(steps, 6) and not request.outcomes(steps, 22).has(:deny)
}

test "a full table deletes a retired row to make room for an urgent rule" {
  request = long_change(1002, [(port_rule("retired", 99), 25_000)], [(block(), 20_000)])
  steps = request.plan(urgent: 1000)
  expect "{steps[..2]}" == "[delete retired at 25000, insert block at 20000]"
  expect_block_first(steps[1..], 20_000)
  expect request.denies_from(steps, 2) and steps.size <= 2020
}

test "a retired row that hides an urgent rule is deleted next" {
  request = long_change(1010, [(telnet(), 15_000)], [(block(), 20_000)])
  steps = request.plan(urgent: 1000)
  expect "{steps[..2]}" == "[insert block at 20000, delete telnet at 15000]"
  expect request.denies_from(steps, 2) and steps.size <= 2020
}

test "an urgent rule that's already in its slot is put into effect" {
  request = long_change(1010, [(telnet(), 15_000), (block(), 20_000)], [(block(), 20_000)])
  steps = request.plan(urgent: 1000)
  expect "{steps[0]}" == "delete telnet at 15000" and steps.all(step => step.slot != 20_000)
  expect request.denies_from(steps, 1) and steps.size <= 2020
}

test "the rest of the change doesn't lift an urgent block" {
  request = Request {
    capacity: 4,
    last_slot: 4,
    current: [(range_rule("old", 20, 25, :allow), 3)],
    wanted: [(block(), 3), (range_rule("new", 22, 23, :inspect), 4)],
  }

  steps = request.plan(urgent: 0)
  expect steps[4..].all(step => step.slot != 3) and request.denies_from(steps, 5)
}

test "a full table deletes the row that hides an urgent rule, and so makes room for it" {
  request = long_change(22, [(telnet(), 15_000)], [(block(), 20_000)], count: 20)
  expect request.answer(urgent: 20).starts_with("[delete telnet at 15000, insert block at 20000, ")
}

// Deleting the wide row would uncover the old rules below it, so it has to outlast them all.
test "a copy of an urgent rule goes above a row that the rest of the change still needs" {
  request =
    long_change(30, [(range_rule("wide", 0, 5000, :drop), 5)], [(block(), 20_000)], count: 20)
  steps = request.plan(urgent: 20)
  expect "{steps[..2]}" == "[insert block at 20000, insert block at 4]"
  expect request.denies_from(steps, 2)
}

test "a row that's still needed moves below an urgent rule, if there's no slot above it" {
  request = long_change(30, [(range_rule("wide", 0, 5000, :drop), 1)], [(block(), 2)], count: 20)
  ordered = Request { ..request, wanted: request.wanted.sorted_by(each => each.1 else 0) }
  steps = ordered.plan(urgent: 0)
  expect "{steps[..3]}" == "[insert block at 2, insert wide at 3, delete wide at 1]"
  expect request.denies_from(steps, 3)
}

// With no mark, the first write deletes telnet, which is enough to close the port.
test "an urgent rule goes in second, if going first would put off its effect" {
  closed = range_rule("closed", 0, 65_535, :deny)
  request = Request {
    capacity: 8,
    current: [(telnet(), 100), (web(), 200), (closed, 900)],
    wanted: [(web2(), 200), (block(), 300), (closed, 900)],
  }

  expect request.answer(urgent: 1).starts_with("[delete telnet at 100, insert block at 300, ")
}
