// Each write takes a device some time, so common changes shouldn't need many.
import liverules { Device, Row, Rule, Table, Values, plan }
import random

const row_count = 200

fn port_rule(port: Int, outcome: Int = 1) -> Rule<Int> {
  Rule("{port}", [Values.exactly(port)], outcome)
}

fn ports() -> List<Rule<Int>> { List.filled_by(row_count, port => port_rule(port)) }

fn catch_all() -> Rule<Int> { Rule("the rest", [Values.between(0, 999)], 9) }

// The table is packed, so its spare slots are all at the bottom.
fn writes(
  current: [Rule<Int>],
  wanted: [Rule<Int>],
  spare: Size,
  can_replace: Bool = false,
) -> Int {
  device = Device {
    capacity: current.size + spare,
    fields: [Values.between(0, 999)],
    unmatched: 0,
    can_replace,
  }

  plan(Table.packed(current), wanted, device).size
}

fn with_change(take rules: List<Rule<Int>>, at: Int) -> List<Rule<Int>> {
  rules[at].outcome = 2
  rules
}

test "a changed rule is parked in a far slot, and the rows between stay put" {
  expect writes(ports(), with_change(ports(), 5), 1) == 4
}

test "a catch-all makes way for a parked row, and then goes back" {
  current = ports() + [catch_all()]
  expect writes(current, with_change(current, 5), 1) == 8
}

test "reversing a table with one spare slot takes a few writes for each row" {
  expect writes(ports(), ports().reversed(), 1) <= 3 * row_count
}

test "moving half of a table above a catch-all takes a few writes for each row" {
  moved = ports()[row_count / 2..] + ports()[..row_count / 2]
  expect writes(ports() + [catch_all()], moved + [catch_all()], 1) <= 3 * row_count + 4
}

test "a rule that's added at the top moves each row once" {
  expect writes(ports(), [port_rule(500)].list() + ports(), 1) == 2 * row_count + 1
}

test "rules that all compete are shifted, and not pushed along for each change" {
  current = List.filled_by(row_count, n => Rule("{n}", [Values.between(0, n)], 10 + n))
  wanted =
    current.map(rule => if rule.outcome % 10 == 0 { Rule { ..rule, outcome: 2 } } else { rule })
  expect writes(current, wanted, row_count / 10) <= 2 * row_count + 2 * row_count / 10
}

test "overwriting changes a rule in one write, even in a full table" {
  expect writes(ports(), with_change(ports(), 5), 0, can_replace: true) == 1
}

test "overwriting shifts each row in one write" {
  expect writes(ports(), [port_rule(500)].list() + ports(), 1, can_replace: true) == row_count + 1
}

test "a long run of wide rules makes way for a new rule, and a reordering stays short" {
  (wide, added) = (wide_rules(20, 900), [port_rule(500)].list())
  expect writes(ports() + wide, ports().reversed() + added + wide, 2, can_replace: true)
    <= 3 * row_count
}

test "a reordering stays short if a rule is added while the catch-all changes" {
  var rng = random.new(0), mixed = ports() + [port_rule(500)]
  rng.shuffle(edit mixed)
  expect writes(ports() + [catch_all()], mixed + with_change([catch_all()], 0), 2) <= 4 * row_count
}

// Rules that trade places are the hardest to reorder, since each pair needs the spare slot afresh.
fn reorder(edit rng: random.Rng, edit rules: List<Rule<Int>>) {
  half = rules.size / 2
  match rng.below(4) {
    0 => rules.reverse()
    1 => rules = rules[half..] + rules[..half]
    2 => rng.shuffle(edit rules)
    else => {
      var places = List.filled_by(rules.size, at => at)
      rng.shuffle(edit places)
      for pair in 0..half { rules.swap(places[pair], places[half + pair]) }
    }
  }
}

// Each overlaps the ports below `end` and the rules before it, and has an outcome of its own.
fn wide_rules(count: Int, end: Int) -> List<Rule<Int>> {
  List.filled_by(count, n => Rule("up to {end + n}", [Values.between(0, end + n)], end + n))
}

// The spare slots are together, at the top, at the bottom or somewhere between.
fn with_gap(edit rng: random.Rng, rules: [Rule<Int>], spare: Int) -> Table<Int> {
  gap = [0, rules.size, rng.below(rules.size)][rng.below(3)]
  Table.of(List.filled_by(rules.size, at => Row {
    slot: at + spare * Int(at >= gap),
    rule: rules[at],
  }))
}

test "separate rules take a few writes each to reorder, whatever wide rules are around them" {
  set_time_limit(120s)
  for seed in 0..400 {
    var rng = random.new(seed)
    (above, below) = (wide_rules(rng.below(3), 20), wide_rules(rng.below(12), 900))
    narrow = List.filled_by(60, port => port_rule(port, rng.between(1, 2)))

    var new_narrow = copy narrow, new_below = copy below
    reorder(edit rng, edit new_narrow)
    share_changed = [0.0, 0.1, 1.0][rng.below(3)]
    for edit rule in new_narrow {
      if rng.chance(share_changed) { rule.outcome = 3 }
    }

    if rng.chance(0.3) { _ = new_narrow.remove(rng.below(new_narrow.size)) }

    // To drop a rule, add one and change a wide one all at once can need two spare slots.
    if rng.chance(0.3) {
      new_narrow.insert(rng.below(new_narrow.size), port_rule(500))
    } else if not below.is_empty() and rng.chance(0.5) {
      new_below[rng.below(below.size)].outcome = 4
    }

    (current, wanted) = (above + narrow + below, above + new_narrow + new_below)
    device = Device {
      capacity: max(current.size, wanted.size) + rng.between(1, 2),
      fields: [Values.between(0, 999)],
      unmatched: 0,
      can_replace: rng.chance(0.3),
    }

    // To park a row and put it back takes four writes, and a shift of the whole table two more.
    table = with_gap(edit rng, current, device.capacity - current.size)
    expect plan(table, wanted, device).size <= 6 * current.size
  }
}

// Returns the current and the wanted rules. The narrow ones are reordered and a few are added,
// above wide ones of which the first may change.
fn reordering_with_additions(edit rng: random.Rng) -> (List<Rule<Int>>, List<Rule<Int>>) {
  wide = wide_rules([1, 2, 8, 30][rng.below(4)], 900)
  narrow = List.filled_by(60, port => port_rule(port, rng.between(1, 2)))

  var wanted = copy narrow
  reorder(edit rng, edit wanted)
  for n in 0..rng.between(1, 3) {
    wanted.insert(rng.below(wanted.size + 1), port_rule(500 + n))
  }

  wanted += if rng.chance(0.5) { with_change(wide, 0) } else { wide }
  (narrow + wide, wanted)
}

// The table is packed and needs every row, so the wide rules have to move and the room is scarce.
test "a rule can be added during a reordering in a few writes for each row" {
  set_time_limit(120s)
  for seed in 0..300 {
    var rng = random.new(seed)
    (current, wanted) = reordering_with_additions(edit rng)
    spare = wanted.size - current.size + rng.between(1, 2)
    expect writes(current, wanted, spare, can_replace: rng.chance(0.5)) <= 6 * wanted.size
  }
}

// The device has room to spare, but it's below a locked catch-all, where no rule can be parked.
test "a reordering that adds rules stays short in a tight stretch, with or without given slots" {
  set_time_limit(120s)
  for seed in 0..300 {
    var rng = random.new(seed)
    (current, wanted) = reordering_with_additions(edit rng)
    lock = wanted.size + rng.between(1, 2)
    table = Table.of(Table.packed(current).rows + [Row { slot: lock, rule: catch_all() }])
    is_numbered = rng.chance(0.5)
    given = List<Size?>.filled_by(wanted.size, slot => if is_numbered { slot } else { none })
    device = Device {
      capacity: 2 * lock,
      fields: [Values.between(0, 999)],
      unmatched: 0,
      can_replace: rng.chance(0.5),
      locked: Values.exactly(lock),
    }

    steps = plan(table, wanted + [catch_all()], device, given_slots: given + [some(lock)])
    expect steps.size <= 6 * wanted.size
  }
}
